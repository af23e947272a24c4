# One Way Fleet Rental
An HTTP service for vehicle rentals that may end at another branch. It projects the stock of each
class at each branch through time, and accepts a hold, change or transfer only if none would drop
below zero. If a late return or a cancellation leaves someone without a vehicle, it gives them a
higher class at the price they were quoted, or flags the booking for staff. After a cancellation or a
lapse, the trip that's flagged is the one that was promised last: held, changed or scheduled last.
But where sparing one customer would only flag another who was also promised before the trips that
are served, the first may stay flagged.

When a return or a new delay brings a vehicle to a branch sooner than expected, a confirmed booking
that's flagged there for that class gets it, if just one trip is in its way. That trip gives way if
it hasn't been picked up, nobody is counting on it, and it's a transfer, or a booking that was both
promised later and picks up later. A booking that gives way is upgraded if possible, and otherwise
the trip is flagged. This may be skipped when hundreds of trips are waiting.

A flagged booking keeps its place, and so does a flagged transfer that's to bring one its vehicle,
directly or through other flagged transfers. No hold, change, extension or better vehicle at the
counter takes a vehicle that such a transfer is waiting for. A new transfer, an upgrade, an early
pickup or a change to a flagged booking still may.

Flagged trips that need each other, such as one out and one back, are cleared together, however many
they are. They all get their booked class, or else, if they're bookings, all get one higher class.
The service makes no reshuffle that needs several classes at once, that mixes upgraded trips with
others, or that moves someone who already has a vehicle, apart from the one trip that gives way as
above. So a booking that only one of those would serve stays flagged, and bookings that could only
give up their upgrades together keep them. Once an upgrade has been taken back, its vehicle can be
booked by someone else, who keeps it even if a cancellation then flags the first customer.

At the counter, an agent may hand a booking any clean vehicle at its branch whose class ranks above
its `assigned_class`. That becomes its assigned class, its price and rates stay, and the vehicle
that it would have had is offered at once to those who are waiting. The pickup gets `no_vehicle` if
another trip or a flagged booking needs the better vehicle, or the one that this trip was to bring
to another branch. That's so even if the two could swap.

There's no payment, so anyone who joins can tie up vehicles, with up to 100 bookings of up to ten
years each. The remedy is for staff to cancel their bookings.

A rental costs the class's daily rate for each 24 hours begun, plus its one-way fee if it ends
elsewhere. Quotes and holds last 15 minutes, and cleaning takes an hour. NOTES.md has the other
rules, such as who is upgraded first.

A booking keeps the rates that its booked class had when it was quoted. From its pickup until 30
minutes after its booked return, its customer can extend it to a later time or another branch, if
that takes no vehicle that anyone has or a flagged booking is waiting for. A delay makes no room for
that, and nor does a one-way booking of the same customer's that hasn't been picked up. But an
extension may count on another account's trip, and a pickup on anyone's. That trip may then be
canceled, which can leave someone else flagged.

Once it's returned, a booking has a `bill`, at the rates that it kept:

| Line | What it is |
|-|-|
| `rental_cents` | The price that was last accepted. An early return refunds nothing |
| `extra_days_cents` | If it's over 30 minutes late, the daily rate for each further day begun since the booked pickup |
| `late_cents` | If it's over 30 minutes late, half the daily rate, rounded down, for each 24 hours begun since the booked return |
| `wrong_branch_cents` | The one-way fee, if it came back anywhere but its booked branch |
| `waived_cents` | What a manager has waived of those three charges |
| `total_cents` | The first four, less what's waived |

A booking whose quote predates kept rates is billed its price alone, and can't be extended.

## Running it
    stet build
    ADMIN_NAME=owner ADMIN_PASSWORD='a long password' tmp/main

That adds the first manager. `HOST`, `PORT` and `DATA` default to 127.0.0.1, 8080 and data/.
In another shell, with curl, Python and GNU date:

```sh
call() { curl -s -X "$2" "127.0.0.1:8080$3" -H "Authorization: Bearer $1" --json "${4:-"{}"}"; echo; }
field() { python3 -c "import json, sys; print(json.load(sys.stdin)['$1'])"; }
owner=$(curl -s 127.0.0.1:8080/login --json '{"name":"owner","password":"a long password"}' | field token)
ann=$(curl -s 127.0.0.1:8080/join --json '{"name":"ann","password":"her own password"}' | field token)

call $owner PUT /branches/north '{"name":"North"}'
call $owner PUT /branches/south '{"name":"South"}'
call $owner PUT /classes/compact '{"name":"Compact","rank":1,"daily_cents":4000,"one_way_cents":2500}'
call $owner PUT /classes/van '{"name":"Van","rank":2,"daily_cents":9000,"one_way_cents":5000}'
call $owner POST /vehicles '{"plate":"C-1","class":"compact","branch":"north"}'
call $owner POST /vehicles '{"plate":"V-1","class":"van","branch":"north"}'

times='"pickup_at":"'$(date -u +%FT%TZ)'","return_at":"'$(date -u -d tomorrow +%FT%TZ)'"'
quote=$(call $ann POST /quotes '{"class":"compact","from":"north","to":"south",'$times'}' | field id)
id=$(call $ann POST /bookings '{"quote":"'$quote'"}' | field id)
call $ann POST /bookings/$id/confirm

call $owner DELETE /vehicles/C-1                       # The compact breaks down,
call $owner POST /trips/$id/pickup '{"plate":"V-1"}'   # so Ann gets the van,
call $ann GET /bookings/$id                            # at the compact's price.
```

## Routes
Send `Authorization: Bearer TOKEN`. Each role can also use the routes of those above it here.

| Who | Route | Body, or what it does |
|-|-|-|
| Anyone | `POST /join`, `POST /login` | `name`, `password`. Returns the member's `id` and a `token` |
| Customer | `POST /logout`, `GET /branches`, `GET /classes` | |
| | `POST /quotes` | `class`, `from`, `to`, `pickup_at`, `return_at`. Returns `id`, `price_cents`, `expires_at` and `available` |
| | `POST /bookings` | `quote`. Places a hold |
| | `POST /bookings/:id/confirm`, `…/cancel` | |
| | `POST /bookings/:id/change` | `quote`, for the new itinerary and its price |
| | `POST /bookings/:id/quote` | `return_at`, `to`. Quotes an extension, at the booking's whole new price |
| | `POST /bookings/:id/extend` | `quote`, from the route above |
| | `GET /bookings`, `GET /bookings/:id` | Their own. Staff can get any by its id |
| Agent | `POST /trips/:id/pickup` | `plate`, of its assigned class or for a booking a higher one. A trip is a booking or a transfer, and has its id |
| | `POST /trips/:id/delay` | `expected_at`, the new time of its return |
| | `POST /trips/:id/return` | `branch`, where it really came back. A booking's reply has its `bill` |
| | `GET /flagged`, `GET /branches/:code/trips` | The trips that have no vehicle, and a branch's open trips |
| | `GET /trips/:id`, `GET /vehicles` | |
| | `GET /stock/:branch/:class` | The projected stock, as `levels` of `from` and `stock` |
| Manager | `PUT /branches/:code` | `name` |
| | `PUT /classes/:code` | `name`, `rank` (greater is higher), `daily_cents`, `one_way_cents` |
| | `POST /vehicles`, `DELETE /vehicles/:plate` | `plate`, `class`, `branch` |
| | `POST /transfers`, `POST /transfers/:id/cancel` | The same body as a quote. Moves one vehicle |
| | `POST /bookings/:id/waive` | `cents`, up to the bill's extra charges. Replaces any earlier waiver |
| | `PUT /members/:id/role` | `role`: customer, agent or manager. Only the first manager can demote a manager |

- A trip's `status` is held, confirmed, picked_up, returned, expired, lapsed or canceled. Its
  `assigned_class` is what it gets, and is left out when it's `flagged`.
- `GET /flagged`, `GET /branches/:code/trips`, `GET /trips/:id` and `GET /bookings/:id` show each
  booking's `customer`, which is the member's id, and the `customer_name` that they joined with. A
  transfer has neither.
- Times are RFC 3339. Codes are lower-case letters, digits and hyphens, and plates are in capitals.
- Lists of bookings, trips and vehicles take `?limit=` and `?cursor=`, which is the last page's `next`.
- A refusal has an `error`, such as `no_vehicle` or `wrong_status` with 409. An expired or used
  quote gets 404, as does one that was made for something else.
- Send an `idempotency-key` header to make a write safe to retry.

## What's proved, checked and tested
**Proved for every route and job,** from any saved data:
- No change takes a projected stock below zero, at any moment from then on. The stock is the sum over
  every vehicle and trip in src/ledger.stet, and leaves out flagged trips.
- A trip that's still to come is given only its own class, or if it's a booking, a higher one, even
  when ranks change. It leaves in a vehicle of the class that it was given, or if it's a booking,
  of one that ranks above that. Its assigned class is then that vehicle's for as long as it's out.
- Before your pickup, only a setback can cost you your vehicle, or move you out of the class that you
  booked, unless a vehicle is now expected sooner at your pickup branch. A setback is a delay to a
  later time, any return, a retired vehicle, a new rank, or a confirmed trip that lapses or is
  canceled, even by its own customer. Who goes without in a setback is only tested.
- Apart from a trip that gives way as above, offering a free vehicle to those who are waiting takes
  nobody else's.
- When an extension is accepted, nobody loses their vehicle or the class that they booked.
- A quote lasts at most 15 minutes and is priced by the formula above, at its class's rates, or for
  an extension at its booking's.
- Only a booking's customer can set its price, rates or itinerary, and they all come from one live
  quote of theirs, which is used up. So an upgrade can't change a price, even at the counter. An
  extension's quote is used only to extend its own booking, and no other quote does that.
- After a return, nothing that the bill is worked out from changes, except the waiver. Nothing is
  waived before the return, and no waiver is negative or takes the total below the price.
- Only its customer confirms a booking, and only they or staff cancel it.
- A hold gets at most 15 minutes, is never given more, and can't be confirmed after that. No trip
  expires or lapses before its deadline, and one that's over counts for nothing in the stock. That a
  confirmed trip's deadline is the one in NOTES.md is only tested.
- No vehicle is handed to a second trip while it's out.

Where these proofs stop:
- They judge one change at a time. That an extension counts on no trip that its customer could then
  cancel is only tested.
- They don't say that a request succeeds. Even a return is refused if it takes too long to work out
  (see Size).
- They cover what's saved. That a reply shows it rightly, that a quote is for what was asked, and
  that jobs run on time are only tested.
- They trust the store, and that sign-in found the right member and role.
- Two rest on a check that's made on every call: that a trip which a job ends is past its deadline,
  and that a returned vehicle was out with that trip.

**Also proved:**
- Given a stock's arrivals and departures, the tests for a shortage and for whether a change fits
  are exact. Confirming, canceling or expiring a hold leaves nobody short.
- A new delay to an earlier time takes a vehicle only from a trip that's still to leave the branch
  where it's due. That trip is a transfer, or was promised later and picks up later than some
  confirmed booking there. That this booking was flagged and gets the vehicle is only tested, and
  so is who gives way after a return.
- At the same rates and between the same branches, a shorter rental is never quoted more.
- A bill's total is the price plus the extra charges, less the waiver. No charge is negative, and
  there are none for a return to the booked branch that's at most 30 minutes late. How much each
  comes to otherwise is only tested.
- A customer who asks to see, confirm, change, extend or cancel someone else's booking is refused
  just as if it didn't exist, and their list has only their own bookings. That the routes make this
  check, and that no other reply gives anything away, is only tested. A quote does say whether a
  vehicle is free, and the start of an id is a counter.

**Checked on every change,** which isn't saved if it fails, but not proved: only staff record
pickups, delays and returns, only managers change the catalog, add or retire vehicles, schedule or
cancel transfers, or waive a charge, a quote is made for its caller and never edited, an extension
takes no vehicle that a flagged booking is waiting for, and a new or changed trip is promised last
while no other moves in that order. The proved rules have checks of this kind too.

**Only tested:** that a request is accepted whenever there's room, that nothing new gets ahead of a
flagged booking or a transfer that one is waiting for, who is upgraded or flagged, that nobody stays
flagged without need, and that only staff and a booking's customer see their name on it. Random days
at two and four branches, and delayed schedules, are compared with a slow model and then played out
to the last pickup. The model tries every set of flagged trips, to check that none is left that
could go together, and that bookings, transfers and upgrades are served in their order. Where
transfers or several higher classes compete, 7 of 24,000 drawn contests were served out of order,
as NOTES.md explains. After each cancellation or lapse, it checks that no newly flagged customer
could have kept their vehicle at the cost of later promises that are still to be picked up. After a
vehicle comes sooner, it checks that nobody there is flagged for one trip that could give way. It
also checks that an extension has room without its delay and its customer's own trips, which plates
a pickup accepts, and that a better vehicle is none that a flagged booking is waiting for. Other
tests cover deadlines, when a booking can be extended and to what time, access to each route, races,
crashes and disk faults.

## Size
A write takes time in proportion to the open trips in the stocks that it touches, and in any that
flagged or upgraded trips link those to. It takes a little more for each of them whenever it changes
a trip's class or flag. With 1,000 vehicles and 10,000 bookings, most of one class and at one
branch, a hold took about 20 ms, and with 1,700 of them flagged the server used 45 MB.

The store refuses a change that takes about a second, even a delay or a return, with 422 `over_cpu`.
So this doesn't suit a single stock, or linked ones, of much over 11,000 trips. A return, delay,
cancellation or retirement that flags a chain of 11,000 took 350 to 500 ms. If a higher class can
serve the chain, the change took up to 750 ms, and a job made the last of the upgrades a second
later.

**Up to 12 classes are safe** at that size. Each higher class is tried for each flagged booking, in
every change at its branches. With 11,000 flagged, a cancellation took 570 ms with 20 classes and
890 ms with 30, and was refused with 40. With 100 classes, 3,000 flagged bookings are enough to get
unrelated returns refused.

A cancellation is slowest when it flags thousands of trips and then has to give most of them a
vehicle again, as when another trip can bring it. In 100 drawn schedules of 4,000 trips that were
made for that, the worst took 520 ms. At 11,000, one in twenty had a cancellation that took over a
second, and so would be refused.

With 1,000 vehicles and 1,700 of 10,000 bookings flagged, an early return took 50 ms. One that made
199 trips give way, with 12 classes, took 490 ms.

With 6,500 one-way bookings of one class, an extension's quote took up to 60 ms. Accepting one that
brought a vehicle to a flagged chain of them took 160 ms.

With 7,200 bookings of one class, handing over a better vehicle took up to 420 ms, when the one that
it freed took back 3,600 upgrades.

A long chain of upgrades is taken back by a job, a part at a time. One of 1,200 took 3 seconds.
test/ has the scripts that keep changes to long schedules within the limit.
slow/long_chain.stet books a chain of 11,000 through the server, which takes about eight minutes:

    stet build && stet build slow/long_chain.stet -o tmp/long_chain
    mkdir tmp/chain && cd tmp/chain
    PROGRAM=$PWD/../main PORT=8090 URL=http://127.0.0.1:8090 ../long_chain
