# One Way Fleet Rental
This is an HTTP service for a rental company whose customers may pick up a vehicle at one branch and
leave it at another. Customers get a quote, place a hold and confirm it. Agents record pickups,
delays and returns. Managers set prices, rank the vehicle classes and schedule transfers between
branches.

The service projects the stock of each class at each branch through time, and accepts a hold, change
or transfer only if no stock would drop below zero. If a late return or a cancellation leaves
someone without a vehicle, it gives them a higher class at the price that they were quoted. If it
can't spare one, it *flags* their booking for staff. NOTES.md has the rules in full, such as who is
served first.

## Running it
Build the server and start it. The two `ADMIN` settings add the first manager.

    stet build
    ADMIN_NAME=owner ADMIN_PASSWORD='a long password' tmp/main

It listens on 127.0.0.1:8080 and keeps its data in data/, unless you set `HOST`, `PORT` or `DATA`.

In this example, Ann is late with the compact that Bob has booked next, so he gets a van. Run it in
another shell, on a server that has no data yet. It needs curl, Python and GNU date.

```sh
call() { curl -s -X "$2" "127.0.0.1:8080$3" -H "Authorization: Bearer $1" --json "${4:-"{}"}"; echo; }
field() { python3 -c "import json, sys; print(json.load(sys.stdin)['$1'])"; }
in_hours() { date -u -d "+$1 hours" +%FT%TZ; }
owner=$(curl -s 127.0.0.1:8080/login --json '{"name":"owner","password":"a long password"}' | field token)
ann=$(curl -s 127.0.0.1:8080/join --json '{"name":"ann","password":"her own password"}' | field token)
bob=$(curl -s 127.0.0.1:8080/join --json '{"name":"bob","password":"his own password"}' | field token)

# The owner opens two branches, with a compact at north and a van at south.
call $owner PUT /branches/north '{"name":"North"}'
call $owner PUT /branches/south '{"name":"South"}'
call $owner PUT /classes/compact '{"name":"Compact","rank":1,"daily_cents":4000,"one_way_cents":2500}'
call $owner PUT /classes/van '{"name":"Van","rank":2,"daily_cents":9000,"one_way_cents":5000}'
call $owner POST /vehicles '{"plate":"C-1","class":"compact","branch":"north"}'
call $owner POST /vehicles '{"plate":"V-1","class":"van","branch":"south"}'

# Ann gets a quote to drive the compact south, holds it and confirms. Her price is 6500 cents.
times='"pickup_at":"'$(in_hours 0)'","return_at":"'$(in_hours 4)'"'
quote=$(call $ann POST /quotes '{"class":"compact","from":"north","to":"south",'$times'}' | field id)
anns=$(call $ann POST /bookings '{"quote":"'$quote'"}' | field id)
call $ann POST /bookings/$anns/confirm

# Bob books it at south, for two hours after she's due. His price is 4000.
times='"pickup_at":"'$(in_hours 6)'","return_at":"'$(in_hours 24)'"'
quote=$(call $bob POST /quotes '{"class":"compact","from":"south","to":"south",'$times'}' | field id)
bobs=$(call $bob POST /bookings '{"quote":"'$quote'"}' | field id)
call $bob POST /bookings/$bobs/confirm

# Ann picks it up, and is delayed. Bob's assigned_class is now van, and his price is still 4000.
call $owner POST /trips/$anns/pickup '{"plate":"C-1"}'
call $owner POST /trips/$anns/delay '{"expected_at":"'$(in_hours 8)'"}'
call $bob GET /bookings/$bobs

# She turns back, and returns it to north. Her bill adds 2500 for the wrong branch, so it's 9000.
call $owner POST /trips/$anns/return '{"branch":"north"}' | field bill
```

## Routes
Send `Authorization: Bearer TOKEN`. Each role can also use the routes of those above it here.

| Who | Route | Body, or what it does |
|-|-|-|
| Anyone | `POST /join`, `POST /login` | `name`, `password`. Returns the member's `id` and a `token` |
| Customer | `POST /logout`, `GET /branches`, `GET /classes` | |
| | `POST /quotes` | `class`, `from`, `to`, `pickup_at`, `return_at`. Returns `id`, `price_cents`, `expires_at` and `available` |
| | `POST /bookings` | `quote`. Places a hold |
| | `POST /bookings/:id/confirm`, `…/cancel` | |
| | `POST /bookings/:id/change` | `quote`, for the new itinerary and its price |
| | `POST /bookings/:id/quote` | `return_at`, `to`. Quotes an extension, at the booking's whole new price |
| | `POST /bookings/:id/extend` | `quote`, from the route above |
| | `GET /bookings`, `GET /bookings/:id` | Their own. Staff can get any by its id |
| Agent | `POST /trips/:id/pickup` | `plate`, of its assigned class or for a booking a higher one. A trip is a booking or a transfer, and has its id |
| | `POST /trips/:id/delay` | `expected_at`, the new time of its return |
| | `POST /trips/:id/return` | `branch`, where it really came back. A booking's reply has its `bill` |
| | `GET /flagged`, `GET /branches/:code/trips` | The trips that have no vehicle, and a branch's open trips |
| | `GET /trips/:id`, `GET /vehicles` | |
| | `GET /stock/:branch/:class` | The projected stock, as `levels` of `from` and `stock` |
| Manager | `PUT /branches/:code` | `name` |
| | `PUT /classes/:code` | `name`, `rank` (greater is higher), `daily_cents`, `one_way_cents` |
| | `POST /vehicles`, `DELETE /vehicles/:plate` | `plate`, `class`, `branch` |
| | `POST /transfers`, `POST /transfers/:id/cancel` | The same body as a quote. Moves one vehicle |
| | `POST /bookings/:id/waive` | `cents`, up to the bill's extra charges. Replaces any earlier waiver |
| | `PUT /members/:id/role` | `role`: customer, agent or manager. Only the first manager can demote a manager |

- A trip's `status` is held, confirmed, picked_up, returned, expired, lapsed or canceled. Its
  `assigned_class` is what it gets, and is left out when it's `flagged`.
- `GET /flagged`, `GET /branches/:code/trips`, `GET /trips/:id` and `GET /bookings/:id` show each
  booking's `customer`, which is the member's id, and the `customer_name` that they joined with. A
  transfer has neither.
- An agent may hand a booking any clean vehicle at its branch that ranks above its `assigned_class`,
  unless someone else needs it. That becomes its assigned class, and its price and rates stay.
- Times are RFC 3339. Codes are lower-case letters, digits and hyphens, and plates are in capitals.
- Lists of bookings, trips and vehicles take `?limit=` and `?cursor=`, which is the last page's
  `next`.
- A refusal has an `error`, such as `no_vehicle` or `wrong_status` with 409. An expired or used
  quote gets 404, as does one that was made for something else.
- Send an `idempotency-key` header to make a write safe to retry.

## Prices and bills
A rental costs the class's daily rate for each 24 hours begun, plus its one-way fee if it ends at
another branch. Quotes and holds last 15 minutes, and cleaning a returned vehicle takes an hour.

A booking keeps the rates that its booked class had in the quote that it was held or last changed
with. From its pickup until 30 minutes after its booked return, its customer can extend it at those
rates to a later time or another branch, if that takes nobody else's vehicle. That moves the booked
return and branch, and a delay doesn't.

Once it's returned, a booking has a `bill` at the same rates, which `GET /trips/:id` shows too.

| Line | What it is |
|-|-|
| `rental_cents` | The price that was last accepted. An early return refunds nothing |
| `extra_days_cents` | If it's over 30 minutes late, the daily rate for each further day begun since the booked pickup |
| `late_cents` | If it's over 30 minutes late, half the daily rate, rounded down, for each 24 hours begun since the booked return |
| `wrong_branch_cents` | The one-way fee, if it came back anywhere but its booked branch |
| `waived_cents` | What a manager has waived of those three charges |
| `total_cents` | The first four, less what's waived |

A booking that was quoted before the service kept rates is billed its price alone, and can't be
extended.

## What's proved, checked and tested
`stet prove --thorough` makes the proofs, and `stet test --thorough --scripts` runs the tests.

**These are proved for every route and job,** from any saved data:
- No change takes a projected stock below zero, at any moment from then on. The stock is the sum
  over every vehicle and trip in src/ledger.stet, and leaves out flagged trips.
- A trip that's still to come is given only its own class, or if it's a booking, a higher one, even
  when ranks change. It leaves in a vehicle of the class that it was given, or if it's a booking,
  of one that ranks above that. Its assigned class is then that vehicle's for as long as it's out.
- Before your pickup, only a setback can cost you your vehicle, or move you out of the class that
  you booked, unless a vehicle is now expected sooner at your pickup branch. A setback is a delay to
  a later time, any return, a retired vehicle, a new rank, or a confirmed trip that lapses or is
  canceled, even by its own customer. Who goes without in a setback is only tested.
- Apart from a trip that gives way (rule 4 in NOTES.md), offering a free vehicle to those who are
  waiting takes nobody else's.
- When an extension is accepted, nobody loses their vehicle or the class that they booked.
- A quote lasts at most 15 minutes and is priced by the formula above, at its class's rates, or for
  an extension at its booking's.
- Only a booking's customer can set its price, rates or itinerary, and they all come from one live
  quote of theirs, which is used up. So an upgrade can't change a price, even at the counter. An
  extension's quote is used only to extend its own booking, and no other quote does that.
- After a return, nothing that the bill is worked out from changes, except the waiver. Nothing is
  waived before the return, and no waiver is negative or takes the total below the price.
- Only its customer confirms a booking, and only they or staff cancel it.
- A hold gets at most 15 minutes, is never given more, and can't be confirmed after that. No trip
  expires or lapses before its deadline, and one that's over counts for nothing in the stock. That a
  confirmed trip's deadline is the one in NOTES.md is only tested.
- No vehicle is handed to a second trip while it's out.

Those proofs have limits:
- They judge one change at a time. That an extension counts on no trip that its customer could then
  cancel is only tested.
- They don't say that a request succeeds. Even a return is refused if it takes too long to work out
  (see Limits).
- They cover what's saved. That a reply shows it rightly, that a quote is for what was asked, and
  that jobs run on time are only tested.
- They trust the store, and that sign-in found the right member and role.
- Two rest on a check that's made on every call: that a trip which a job ends is past its deadline,
  and that a returned vehicle was out with that trip.

**These are proved too:**
- Given a stock's arrivals and departures, the tests for a shortage and for whether a change fits
  are exact. Confirming, canceling or expiring a hold leaves nobody short.
- A new delay to an earlier time takes a vehicle only from a trip that's still to leave the branch
  where it's due. That trip is a transfer, or was promised later and picks up later than some
  confirmed booking there. That this booking was flagged and gets the vehicle is only tested, and
  so is who gives way after a return.
- At the same rates and between the same branches, a shorter rental is never quoted more.
- A bill's total is the price plus the extra charges, less the waiver. No charge is negative, and
  there are none for a return to the booked branch that's at most 30 minutes late. How much each
  comes to otherwise is only tested.
- A customer who asks to see, confirm, change, extend or cancel someone else's booking is refused
  just as if it didn't exist, and their list has only their own bookings. That the routes make this
  check, and that no other reply gives anything away, is only tested. A quote does say whether a
  vehicle is free, and the start of an id is a counter.

**These aren't proved, but are checked on every change,** which isn't saved if it breaks one. The
proved rules have checks of this kind too.
- Only staff record pickups, delays and returns.
- Only managers change the catalog, add or retire vehicles, schedule or cancel transfers, or waive a
  charge.
- A quote is made for its caller, and is never edited.
- An extension takes no vehicle that a flagged booking is waiting for.
- A new or changed trip is promised last, and no other moves in that order.

**These are only tested:**
- A request is accepted whenever there's room, and a pickup accepts just the plates that it should.
- Nothing new gets ahead of a flagged booking, or of a transfer that one is waiting for.
- An extension has room without its delay, and without its customer's own trips.
- The right trips are upgraded, flagged or made to give way, and nobody stays flagged without need.
- Deadlines pass on time, and a booking can be extended only when it should be.
- Each route admits the right roles, and only staff and a booking's customer see their name on it.
- Races, crashes and disk faults lose no acknowledged hold, and overbook nothing.

The tests in src/model/ compare random days and drawn schedules with a slow model, which tries every
set of flagged trips. Where transfers or several higher classes compete, 7 of 24,000 drawn contests
were served out of order, as NOTES.md explains.

## Limits
**Customers pay nothing in advance,** and canceling is free. So anyone who joins can tie up
vehicles, with up to 100 upcoming bookings that each end within ten years. The remedy is for staff
to cancel their bookings. A customer may also have 1,000 live quotes, and 10,000 bookings in all.

**The service doesn't try every reshuffle,** and staff can't assign a class by hand before the
pickup.
- Flagged trips that need each other, such as one out and one back, are cleared together, however
  many they are. But they all get their booked class, or else all are bookings and get one higher
  class. No reshuffle uses several classes at once, mixes upgraded trips with others, or moves
  someone who has a vehicle, apart from one trip that gives way. So a booking that only such a
  reshuffle would serve stays flagged, and bookings that could only give up their upgrades together
  keep them.
- After a cancellation or a lapse, a customer may stay flagged while later promises are served, if
  sparing them would only flag another who was promised before those.
- Once an upgrade has been taken back, someone else can book its vehicle, and keeps it even if a
  cancellation then flags the first customer.
- A better vehicle at the counter gets `no_vehicle` if another trip or a flagged booking needs it,
  or needs the one that this trip was to bring to another branch. That's so even if the two could
  swap.
- A new transfer, an upgrade, an early pickup or a change to a flagged booking may take a vehicle
  that a flagged transfer is waiting to bring to a customer.
- An extension may count on another account's trip to bring a vehicle, and a pickup on anyone's.
  That trip may then be canceled, which can leave someone else flagged.

**The store refuses any change that takes about a second,** even a delay or a return, with 422
`over_cpu`. A write takes time in proportion to the open trips in the stocks that it touches, and in
any that flagged or upgraded trips link those to. With 1,000 vehicles and 10,000 bookings, a hold
takes about 20 ms, and the server uses about 45 MB.
- The service doesn't suit a single stock, or linked ones, of much over 11,000 trips.
- Up to 12 classes are safe at that size, and a cancellation was refused with 40. With 100 classes,
  3,000 flagged bookings are enough to get unrelated returns refused.
- A cancellation that flags thousands of trips, and then has to give most of them a vehicle again,
  can be refused. The service won't skip that work, since rules 8 and 10 in NOTES.md need it, so the
  trip then stays until it lapses. In schedules that were made for this, it happened in one of
  twenty at 11,000 trips, and in none at 4,000.
- When hundreds of trips are waiting, a trip that should give way may keep its vehicle.
- When hundreds are waiting, a job may also take some upgrades back in the seconds after a change,
  and a booking that needs one of their vehicles is flagged until then. The same job makes the rest
  of the upgrades once a change has flagged or served 16,000 trips.

The scripts in test/ keep changes to long schedules within that second. slow/long_chain.stet books a
chain of 11,000 through the server. That takes about eight minutes, so it's run by hand:

    stet build && stet build slow/long_chain.stet -o tmp/long_chain
    mkdir tmp/chain && cd tmp/chain
    PROGRAM=$PWD/../main PORT=8090 URL=http://127.0.0.1:8090 ../long_chain
