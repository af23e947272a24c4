# Notes

## Rules that must always hold
1. No branch promises a vehicle that it won't have. A hold, change or transfer that would take any
   projected stock below zero, at any future moment, is refused. Nor does a stock drop below zero
   when flags are cleared, or whoever goes without.
2. I pay the price that I was quoted for my itinerary, whoever is upgraded, flagged or served, and
   whatever vehicle the agent hands me. If I return on time at the booked branch, my total is
   exactly the price that I last accepted.
3. If my vehicle won't be there, whoever caused that, I get a higher class if one can be spared, and
   otherwise staff are told. I'm never given a lower class than I booked, or handed a lower one than
   I was assigned.
4. Nobody else's hold, change, confirmation, pickup, extension, transfer, upgrade or cleared flag
   takes my vehicle. Only a setback can, or my giving way. A setback is a delay to a later time, a
   return, a confirmed trip that's canceled or lapses, a retired vehicle or a new rank.
   - **Giving way.** When a return or a new delay brings a vehicle to a branch sooner than expected,
     as any return to another branch does, each confirmed booking that's flagged there for that
     class gets it if just one trip is in its way. It needn't have been flagged for this vehicle's
     sake. That trip hasn't been picked up, nobody is counting on it, and it's a transfer, or a
     booking that was both promised later and picks up later. Flagged bookings go in the waiting
     order, and ahead of their own upgrade. Given a choice, a transfer gives way first, then the
     latest pickup, then the latest promise. It's then flagged, unless it's a booking that can be
     upgraded. This may be skipped when hundreds of trips are waiting.
   - **Extensions.** Nobody's extension takes a vehicle that I have or am waiting for, even by
     counting on a booking of their own that they can still cancel.
   - **A transfer's place.** A flagged transfer keeps its place while a flagged booking of its class
     is to leave from its destination, at any time, or another transfer that keeps its place is. No
     hold, change, extension or better vehicle at the counter then takes the vehicle that it's
     waiting for. New transfers, changes to flagged bookings, upgrades, early pickups in the
     assigned class and the waiting order ignore its place.
5. A hold that has expired can't be confirmed, and keeps no vehicle.
6. A vehicle is never handed to two people at once.
7. Only staff and I can see my booking or my name on it, or cancel it, and only I can confirm,
   change or extend it. Only staff record what happens at the counter, and only managers change
   prices, ranks, the fleet and transfers, or waive a charge.
8. I don't stay flagged when I could have the class that I booked, alone or together with other
   flagged trips, without taking anyone else's vehicle.
9. Once made, my bill changes only by a manager's waiver, and never falls below the price that I
   last accepted.
10. When a cancellation or a lapse leaves a stock short, I'm not the one flagged while a trip that
    was promised after mine has one of that stock's vehicles at that moment, at further branches
    too. But where sparing me would only flag another customer who was also promised before the
    trips that are served, I may stay flagged.

## Other rules that a user would notice

### Holds and changes
- A flagged booking is outside the projected stock, but it keeps its place: nothing new may take a
  vehicle that it's waiting for. Nor may a change to a flagged booking that's behind it.
- Nobody counts on the vehicle that a one-way hold would bring until the hold is confirmed.
- A hold or a change needs the class that was quoted. Neither is met by an upgrade.
- A flagged hold can't be confirmed, and a flagged trip can't be picked up.
- Changing a hold gives it no more time. After its pickup, a booking can only be extended.
- A booking is promised when its hold is accepted, and afresh at each accepted change, even to the
  same itinerary. A transfer is promised when it's scheduled. Nothing else moves a trip in that
  order. Trips that were stored before it was kept come first, in the order that they were made.

### Who goes without
- A cancellation, a delay, a return to another branch and retiring a vehicle are never refused for
  lack of stock. A vehicle that's out can't be retired until its return is recorded.
- When a stock runs short, the trips that have its vehicles at that moment are tried for another
  class, from the latest pickup. If none can move, a transfer that nobody counts on is flagged.
- If that isn't enough after a cancellation or a lapse, the trip that was promised last is flagged.
  After any other setback it's a hold, then an upgraded booking, then the latest pickup, then the
  latest to book.
- If a shortage ends in the same cancellation that flagged a booking for it, the booking gets its
  vehicle back from any later promise that has just been offered it. If it couldn't go even then,
  rule 8 lets later promises use the vehicle. When hundreds of trips are waiting, the offers that
  follow a giving back aren't reviewed again, so that the cancellation is saved in time.

### Who is served
- A vehicle that comes free is offered to flagged and upgraded trips in the waiting order: bookings
  before transfers, confirmed before held, then by pickup time, then as they were made.
- A flagged trip that needs other flagged trips keeps its turn, and they go with it, even ahead of
  their own turns. If it has a choice of them, the choice that serves those next in order is made.
- That choice may miss the best order in these situations, and no others: there's a choice of
  transfers to help, a transfer that was counted on has to yield to a booking, a trip is wanted in
  groups of two higher classes, or hundreds of trips are waiting. A trip can then stay flagged while
  one behind it is served. The tests' list of seven known misses mustn't grow.
- A flagged transfer doesn't get a vehicle that a flagged booking is waiting for, even if another
  flagged booking needs that transfer. Rule 8 counts the vehicle as the waiting booking's. The
  exception is a vehicle that can only come at all if the transfer takes it away again.
- An upgrade is the lowest class that can be spared. Until the pickup, it's taken back if a lower
  class comes free. A class of equal rank isn't an upgrade, and a transfer is never upgraded.
- Flagged bookings that are upgraded together get the lowest class that can be spared for them all.
  Nobody who can have their booked class is upgraded for another's sake.
- A class can't be spared for an upgrade while a flagged booking is waiting for it at that time,
  unless the vehicle is only there because bookings that are upgraded together bring it.

### At the counter
- A vehicle may be picked up an hour early, if that leaves nobody short.
- A better vehicle needs room as a change does, from the pickup on and at both branches. It isn't a
  new promise, and the vehicle that it frees is offered at once to those who are waiting.
- A plate of another class gets `wrong_vehicle` before it can get `no_vehicle` for lack of room. For
  an early pickup with any other plate, it's the other way round.
- A confirmed trip lapses if it isn't picked up within two hours, or by its return time. If it was
  flagged, the two hours start when it gets a vehicle, and it waits until its return time for one.
- An overdue vehicle is expected to be as late again as it already is, and at least 30 minutes.

### Extensions
- An extension needs room in the class being driven, as a change does, and nobody is upgraded or
  flagged to make it. It also needs room as though no delay had been recorded or assumed for it,
  with everyone else as they are now, even if its delay changed their class or flagged them.
- Wherever an extension lowers a stock, with its delay or without, it also needs room without the
  vehicles that its customer's own one-way bookings, not yet picked up, are to bring. What those
  bookings take still counts as taken.
- An extended vehicle is expected at its new return, or at a later time that an agent last recorded.
  A time that was only assumed, because it was overdue, is dropped.
- An extension may keep the return time, and lowers the price if it drops the one-way fee.
- An extension is refused for the first of these that applies: someone else's booking,
  `wrong_status`, `overdue`, `no_rates`, a wrong or expired quote, `bad_time`, `no_vehicle`.

### Times and accounts
- Any quote expires at its return time, if that's under 15 minutes away.
- A pickup time may be up to 5 minutes in the past.
- Branches, classes and accounts can't be deleted. An agent may work at any branch.
