# Notes

## Rules that must always hold
1. No branch promises a vehicle that it won't have. A hold, change or transfer that would take any
   projected stock below zero, at any future moment, is refused.
2. I pay the price that I was quoted for my itinerary, whatever class I'm given and whatever vehicle
   the agent hands me. If I return on time at the booked branch, my total is exactly the price that
   I last accepted.
3. If my vehicle won't be there, I get a higher class if one can be spared, and otherwise staff are
   told. I'm never given a lower class.
4. Nobody else's hold, change, confirmation, pickup, transfer or upgrade takes my vehicle. Only a
   setback can: a delay, a return, a confirmed trip that's canceled or lapses, a retired vehicle or
   a new rank. A new delay to an earlier time can only as rule 15 says.
5. A hold that has expired can't be confirmed, and keeps no vehicle.
6. A vehicle is never handed to two people at once.
7. Only staff and I can see my booking or my name on it, or cancel it, and only I can confirm,
   change or extend it. Only staff record what happens at the counter, and only managers change
   prices, ranks, the fleet and transfers, or waive a charge.
8. I don't stay flagged when I could have the class that I booked, alone or together with other
   flagged trips, without taking anyone else's vehicle.
9. Clearing flags takes no projected stock below zero and changes no price. It takes nobody's
   vehicle, except by rule 15.
10. When a cancellation or a lapse leaves a stock short, I'm not the one flagged while a trip that
    was promised after mine has one of that stock's vehicles at that moment. But where sparing me
    would only flag another customer who was also promised before the trips that are served, I may
    stay flagged.
11. Whoever goes without, no projected stock drops below zero and no price changes.
12. Nobody's extension takes a vehicle that I have or am waiting for, even by counting on a booking
    of their own that they can still cancel.
13. Once made, my bill changes only by a manager's waiver, and never falls below the price that I
    last accepted.
14. I'm never handed a lower class than the one that I was assigned.
15. If my vehicle is back in time, I'm not left flagged for one later trip that could give way. When
    a return or a new delay brings a vehicle to a branch sooner than expected, a confirmed booking
    that's flagged there for that class gets it, if just one trip is in its way. That trip hasn't
    been picked up, nobody is counting on it, and it's a transfer, or a booking that was both
    promised later and picks up later. This may be skipped when hundreds of trips are waiting.
16. While I'm flagged and waiting for a flagged transfer to bring my vehicle, no hold, change,
    extension or better vehicle at the counter takes the vehicle that the transfer is waiting for.

## Other rules that a user would notice
- A flagged booking is outside the projected stock, but it keeps its place: nothing new may take a
  vehicle that it's waiting for. Nor may a change to a flagged booking that's behind it.
- A flagged transfer keeps its place while a flagged booking of its class is to leave from its
  destination, at any time, or another transfer that keeps its place is. New transfers, changes to
  flagged bookings, upgrades, early pickups in the assigned class and the waiting order ignore that.
- Nobody counts on the vehicle that a one-way hold would bring until the hold is confirmed.
- When a stock runs short, the trips that have its vehicles at that moment are tried for another
  class, from the latest pickup. If none can move, a transfer that nobody counts on is flagged.
- If that isn't enough after a confirmed trip is canceled or lapses, the one that was promised last
  is flagged, at further branches too. After any other setback it's a hold, then an upgraded
  booking, then the latest pickup, then the latest to book.
- A booking is promised when its hold is accepted, and afresh at each accepted change, even to the
  same itinerary. A transfer is promised when it's scheduled. Nothing else moves a trip in that
  order. Trips that were stored before it was kept come first, in the order that they were made.
- A booking that a cancellation leaves short is still upgraded, even if the same customer canceled.
- If a shortage ends in the same cancellation that flagged a booking for it, the booking gets its
  vehicle back from any later promise that has just been offered it. If it couldn't go even then,
  rule 8 lets later promises use the vehicle. When hundreds of trips are waiting, the offers that
  follow a giving back aren't reviewed again, so that the cancellation is saved in time.
- Rules 8 and 10 win over time. A cancellation that can't meet them within the store's limit is
  refused, and the trip stays until it lapses.
- There's no payment, canceling is free, and a booking may be as long as the ten years below allow.
- The reshuffles that README.md leaves out aren't made, and staff can't assign a class by hand
  before the pickup.
- Once an upgrade has been taken back, someone else can book its vehicle, and keeps it even if a
  cancellation then flags the first customer.
- A vehicle that comes free is offered to flagged and upgraded trips: bookings before transfers,
  confirmed before held, then by pickup time, then in the order that they were made.
- By rule 15, flagged bookings go in the waiting order, and ahead of their own upgrade. Given a
  choice, a transfer gives way first, then the latest pickup, then the latest promise. A booking
  that gives way is upgraded if possible, and otherwise flagged.
- A return to another branch is sooner than that branch expected. Rule 15 then helps any booking
  that's flagged there for that class, even one that wasn't flagged for this vehicle's sake.
- A flagged trip that needs other flagged trips keeps its turn, and they go with it, even ahead of
  their own turns. If it has a choice of them, the choice that serves those next in order is made.
- That choice may miss the best order in these situations, and no others: there's a choice of
  transfers to help, a transfer that was counted on has to give way, a trip is wanted in groups of
  two higher classes, or hundreds of trips are waiting. A trip can then stay flagged while one behind
  it is served. The tests' list of seven known misses mustn't grow.
- A transfer gives way to a waiting booking, even if another flagged booking needs that transfer.
  Rule 8 counts the vehicle as the waiting booking's.
- A flagged transfer doesn't get a vehicle that a flagged booking is waiting for, unless that
  vehicle can only come at all if the transfer takes it away again.
- Flagged bookings are upgraded together when one higher class can be spared for them all, using the
  lowest such class. Nobody who can have their booked class is upgraded for another's sake.
- An upgrade is the lowest class that can be spared. Until the pickup, it's taken back if a lower
  class comes free. A class of equal rank isn't an upgrade, and a transfer is never upgraded.
- When hundreds of trips are waiting, some upgrades may be taken back in the seconds after a change,
  and not in the change itself. A booking that needs one of their vehicles is flagged until then.
  So is one whose upgrade is still to be made after a change has flagged or served 16,000 trips.
- A class can't be spared for an upgrade while a flagged booking is waiting for it at that time,
  unless the vehicle is only there because bookings that are upgraded together bring it.
- A hold or a change needs the class that was quoted. Neither is met by an upgrade.
- A flagged hold can't be confirmed, and a flagged trip can't be picked up.
- Changing a hold gives it no more time. After its pickup, a booking can only be extended.
- A booking keeps its booked class's rates from the quote that it was held or last changed with.
  Extensions and the bill use those. If that quote predates kept rates, the booking is billed its
  price alone and can't be extended.
- An extension needs room in the class being driven, as a change does, and nobody is upgraded or
  flagged to make it. It also needs room as though no delay had been recorded or assumed for it,
  with everyone else as they are now, even if its delay changed their class or flagged them.
- Wherever an extension lowers a stock, with its delay or without, it also needs room without the
  vehicles that its customer's own one-way bookings, not yet picked up, are to bring. What those
  bookings take still counts as taken. Holds, changes and pickups don't get this test.
- Any quote expires at its return time, if that's under 15 minutes away, and then gets 404.
- An extended vehicle is expected at its new return, or at a later time that an agent last recorded.
  A time that was only assumed, because it was overdue, is dropped.
- An extension may keep the return time, and lowers the price if it drops the one-way fee.
- An extension is refused for the first of these that applies: someone else's booking,
  `wrong_status`, `overdue`, `no_rates`, a wrong or expired quote, `bad_time`, `no_vehicle`.
- A bill goes by the booked return and branch, which extensions move and delays don't.
  `GET /trips/:id` shows it too. A waiver replaces the last, and covers only the extra charges.
- A cancellation, a delay, a return to another branch and retiring a vehicle are never refused for
  lack of stock. A vehicle that's out can't be retired until its return is recorded.
- A vehicle may be picked up an hour early, if that leaves nobody short.
- A booking may be handed any class that ranks above its assigned one, which then becomes its
  assigned class. That needs room as a change does, from the pickup on and at both branches, so it
  takes no vehicle that anyone has or a flagged booking is waiting for. It isn't a new promise.
  It's refused even if the two could swap, as when the van is the other booking's upgrade.
- A plate of another class gets `wrong_vehicle` before it can get `no_vehicle` for lack of room. For
  an early pickup in the assigned class, it's the other way round.
- A confirmed trip lapses if it isn't picked up within two hours, or by its return time. If it was
  flagged, the two hours start when it gets a vehicle, and it waits until its return time for one.
- An overdue vehicle is expected to be as late again as it already is, and at least 30 minutes.
- A pickup time may be up to 5 minutes in the past. A return must be within ten years.
- A customer may have 1,000 live quotes, 100 upcoming bookings, and 10,000 bookings in all.
- Branches, classes and accounts can't be deleted. An agent may work at any branch.
