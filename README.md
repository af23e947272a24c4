# One Way Fleet Rental
An HTTP service for vehicle rentals that may end at another branch. It projects the stock of each
class at each branch through time, and accepts a hold, change or transfer only if none would drop
below zero. If a late return or a cancellation leaves someone without a vehicle, it gives them a
higher class at the price they were quoted, or flags the booking for staff.

Flagged trips that need each other, such as one out and one back, are cleared together, however many
they are. They all get their booked class, or else, if they're bookings, all get one higher class.
The service makes no reshuffle that needs several classes at once, that mixes upgraded trips with
others, or that moves someone who already has a vehicle. So a booking that only one of those would
serve stays flagged, and bookings that could only give up their upgrades together keep them.

A rental costs the class's daily rate for each 24 hours begun, plus its one-way fee if it ends
elsewhere. Quotes and holds last 15 minutes, and cleaning takes an hour. NOTES.md has the other
rules, such as who is upgraded first.

## Running it
    stet build
    ADMIN_NAME=owner ADMIN_PASSWORD='a long password' tmp/main

That adds the first manager. `HOST`, `PORT` and `DATA` default to 127.0.0.1, 8080 and data/.
In another shell, with curl, Python and GNU date:

```sh
call() { curl -s -X "$2" "127.0.0.1:8080$3" -H "Authorization: Bearer $1" --json "${4:-"{}"}"; echo; }
field() { python3 -c "import json, sys; print(json.load(sys.stdin)['$1'])"; }
owner=$(curl -s 127.0.0.1:8080/login --json '{"name":"owner","password":"a long password"}' | field token)
ann=$(curl -s 127.0.0.1:8080/join --json '{"name":"ann","password":"her own password"}' | field token)

call $owner PUT /branches/north '{"name":"North"}'
call $owner PUT /branches/south '{"name":"South"}'
call $owner PUT /classes/compact '{"name":"Compact","rank":1,"daily_cents":4000,"one_way_cents":2500}'
call $owner PUT /classes/van '{"name":"Van","rank":2,"daily_cents":9000,"one_way_cents":5000}'
call $owner POST /vehicles '{"plate":"C-1","class":"compact","branch":"north"}'
call $owner POST /vehicles '{"plate":"V-1","class":"van","branch":"north"}'

times='"pickup_at":"'$(date -u +%FT%TZ)'","return_at":"'$(date -u -d tomorrow +%FT%TZ)'"'
quote=$(call $ann POST /quotes '{"class":"compact","from":"north","to":"south",'$times'}' | field id)
id=$(call $ann POST /bookings '{"quote":"'$quote'"}' | field id)
call $ann POST /bookings/$id/confirm

call $owner DELETE /vehicles/C-1                       # The compact breaks down,
call $owner POST /trips/$id/pickup '{"plate":"V-1"}'   # so Ann gets the van,
call $ann GET /bookings/$id                            # at the compact's price.
```

## Routes
Send `Authorization: Bearer TOKEN`. Each role can also use the routes of those above it here.

| Who | Route | Body, or what it does |
|-|-|-|
| Anyone | `POST /join`, `POST /login` | `name`, `password`. Returns the member's `id` and a `token` |
| Customer | `POST /logout`, `GET /branches`, `GET /classes` | |
| | `POST /quotes` | `class`, `from`, `to`, `pickup_at`, `return_at`. Returns `id`, `price_cents`, `expires_at` and `available` |
| | `POST /bookings` | `quote`. Places a hold |
| | `POST /bookings/:id/confirm`, `…/cancel` | |
| | `POST /bookings/:id/change` | `quote`, for the new itinerary and its price |
| | `GET /bookings`, `GET /bookings/:id` | Their own. Staff can get any by its id |
| Agent | `POST /trips/:id/pickup` | `plate`. A trip is a booking or a transfer, and has its id |
| | `POST /trips/:id/delay` | `expected_at`, the new time of its return |
| | `POST /trips/:id/return` | `branch`, where it really came back |
| | `GET /flagged`, `GET /branches/:code/trips` | The trips that have no vehicle, and a branch's open trips |
| | `GET /trips/:id`, `GET /vehicles` | |
| | `GET /stock/:branch/:class` | The projected stock, as `levels` of `from` and `stock` |
| Manager | `PUT /branches/:code` | `name` |
| | `PUT /classes/:code` | `name`, `rank` (greater is higher), `daily_cents`, `one_way_cents` |
| | `POST /vehicles`, `DELETE /vehicles/:plate` | `plate`, `class`, `branch` |
| | `POST /transfers`, `POST /transfers/:id/cancel` | The same body as a quote. Moves one vehicle |
| | `PUT /members/:id/role` | `role`: customer, agent or manager. Only the first manager can demote a manager |

- A trip's `status` is held, confirmed, picked_up, returned, expired, lapsed or canceled. Its
  `assigned_class` is what it gets, and is left out when it's `flagged`.
- Times are RFC 3339. Codes are lower-case letters, digits and hyphens, and plates are in capitals.
- Lists of bookings, trips and vehicles take `?limit=` and `?cursor=`, which is the last page's `next`.
- A refusal has an `error`, such as `no_vehicle` or `wrong_status` with 409. An expired or used
  quote gets 404. Send an `idempotency-key` header to make a write safe to retry.

## What's proved, checked and tested
**Proved,** for every input:
- Given a stock's arrivals and departures, the tests for a shortage and for whether a change fits
  are exact, for every future moment. Gathering those from the stored rows is only tested.
- A confirmed trip that isn't flagged takes one vehicle at its pickup, and gives it to the return
  branch an hour after its return. One that's over counts for nothing. Confirming, canceling or
  expiring a hold lowers no stock.
- No route or job can save a booking's price, other than its own customer's from a live quote of
  theirs. So an upgrade can't change it. Showing that price in a reply is only tested.
- The price formula is as above, and a shorter rental never costs more. Giving it the right rates
  and times is only tested.
- A booking's price can be read only for its customer or for staff. Keeping the rest of a booking
  from other customers is only tested.

**Checked on every change,** which isn't saved if it fails: no stock that it touches drops below
zero, nobody is given a lower class, an expired hold isn't confirmed, no vehicle is on two trips,
only staff record pickups and returns, and only managers change the catalog, the fleet's vehicles
or transfers.

**Only tested:** that a request is accepted whenever there's room, who is upgraded or flagged, and
that neither takes anyone else's vehicle. Random days and delayed schedules are compared with a slow
model and then played out to the last pickup. The model tries every set of flagged trips, to check
that none is left that could go together, and that competing bookings are served in their order.
Where transfers or several higher classes compete, that order has only example tests. Other tests
cover deadlines, access to each route, races, crashes and disk faults.

## Size
A write takes time in proportion to the open trips in the stocks that it touches, and in any that
flagged or upgraded trips link those to. With 1,000 vehicles and 10,000 bookings, most of one class
and at one branch, a hold took about 20 ms. With 1,700 of them flagged, the slowest delay took
170 ms, and the server used 45 MB. With as many at three branches, mostly one way, clearing 1,000
flags at once took 110 ms. The store refuses a change that takes about a second, so it doesn't suit
a single stock, or linked ones, of several times that size.
