# Notes

## Open questions
- **Should a cancellation cost the latest pickup their vehicle, or the latest to book?** Today it's
  the latest pickup, so a customer can take a branch's last vehicle from someone who booked it long
  ago. They book a one-way trip to that branch, book the vehicle that it would bring for a pickup
  just before the other customer's, and cancel the first trip, at no cost. If a higher class is
  spare, the same steps get an upgrade. Flagging the latest to book or change would stop the first,
  but staff could get less notice. A fee for canceling would discourage both.
- **Should a booking be limited in length, or need a payment?** Today anyone can join and confirm
  100 bookings of up to ten years each, which keep their vehicles until they lapse or are canceled.
- **Should the service try the reshuffles that README.md leaves out?** Today a flagged compact from
  north to south and a flagged van back both stay flagged, though one van would serve both. A pair
  that was upgraded to a van out and back keeps it after the compact is on time again, so a new hold
  for the van is refused. Staff have no route to assign a class by hand.
- **Does a transfer give way to a waiting booking even if another flagged booking needs that
  transfer?** Yes. The waiting booking keeps its place, so rule 8 counts the vehicle as theirs, and
  the other booking stays flagged even if it picks up first.
- **Must the choice of which flagged trips go together always be the best for those next in order?**
  Today it is among bookings that compete for one class. It can miss when there's a choice of
  transfers to help, when a transfer that was counted on has to give way, or when a trip is wanted
  in groups of two higher classes. It can also miss when hundreds of trips are waiting, since the
  planner then saves time. A trip can then stay flagged while one behind it is served. Rules 1 to 9
  still hold. An exact choice would need a search that can be too slow for one change.

## Rules that must always hold
1. No branch promises a vehicle that it won't have. A hold, change or transfer that would take any
   projected stock below zero, at any future moment, is refused.
2. I pay the price that I was quoted for my itinerary, whatever class I'm given.
3. If my vehicle won't be there, I get a higher class if one can be spared, and otherwise staff are
   told. I'm never given a lower class.
4. Nobody else's hold, change, confirmation, pickup, transfer or upgrade takes my vehicle. Only a
   setback can: a delay, a return, a confirmed trip that's canceled or lapses, a retired vehicle or
   a new rank.
5. A hold that has expired can't be confirmed, and keeps no vehicle.
6. A vehicle is never handed to two people at once.
7. Only staff and I can see or cancel my booking, and only I can confirm or change it. Only staff
   record what happens at the counter, and only managers change prices, ranks, the fleet and
   transfers.
8. I don't stay flagged when I could have the class that I booked, alone or together with other
   flagged trips, without taking anyone else's vehicle.
9. Clearing flags takes no projected stock below zero, takes nobody's vehicle and changes no price.

## Other rules that a user would notice
- A flagged booking is outside the projected stock, but it keeps its place: nothing new may take a
  vehicle that it's waiting for. Nor may a change to a flagged booking that's behind it.
- Nobody counts on the vehicle that a one-way hold would bring until the hold is confirmed.
- There's no late fee.
- When a stock runs short, the trips that have its vehicles at that moment are tried for another
  class, from the latest pickup. If none can move, a transfer that nobody counts on is flagged, or
  else a hold, then an upgraded booking, then the latest pickup, then the latest to book.
- A vehicle that comes free is offered to flagged and upgraded trips: bookings before transfers,
  confirmed before held, then by pickup time, then in the order that they were made.
- A flagged trip that needs other flagged trips keeps its turn, and they go with it, even ahead of
  their own turns. If it has a choice of them, the choice that serves those next in order is made,
  apart from the open question above.
- A flagged transfer doesn't get a vehicle that a flagged booking is waiting for, unless that
  vehicle can only come at all if the transfer takes it away again.
- Flagged bookings are upgraded together when one higher class can be spared for them all, using the
  lowest such class. Nobody who can have their booked class is upgraded for another's sake.
- An upgrade is the lowest class that can be spared. Until the pickup, it's taken back if a lower
  class comes free. A class of equal rank isn't an upgrade, and a transfer is never upgraded.
- When hundreds of trips are waiting, some upgrades may be taken back in the seconds after a change,
  and not in the change itself. A booking that needs one of their vehicles is flagged until then.
- A class can't be spared for an upgrade while a flagged booking is waiting for it at that time,
  unless the vehicle is only there because bookings that are upgraded together bring it.
- A hold or a change needs the class that was quoted. Neither is met by an upgrade.
- A flagged hold can't be confirmed, and a flagged trip can't be picked up.
- Changing a hold gives it no more time. Nothing can be changed or canceled after its pickup.
- A cancellation, a delay, a return to another branch and retiring a vehicle are never refused for
  lack of stock. A vehicle that's out can't be retired until its return is recorded.
- A vehicle may be picked up an hour early, if that leaves nobody short.
- A confirmed trip lapses if it isn't picked up within two hours, or by its return time. If it was
  flagged, the two hours start when it gets a vehicle, and it waits until its return time for one.
- An overdue vehicle is expected to be as late again as it already is, and at least 30 minutes.
- A pickup time may be up to 5 minutes in the past. A return must be within ten years.
- A customer may have 1,000 live quotes, 100 upcoming bookings, and 10,000 bookings in all.
- Branches, classes and accounts can't be deleted. An agent may work at any branch.
