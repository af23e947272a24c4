// When a vehicle comes to a branch sooner than expected, a flagged booking there may have it in
// place of one trip that was given it in the meantime.
part of planner

// Whether a trip that's out would bring its vehicle to that branch sooner than it's expected there,
// if it came at that time. Any branch but its own isn't expecting it at all.
pub fn is_sooner(trip: Trip, branch: Str, time: Moment) -> Bool {
  trip.stage is :picked_up(outing) and (time < outing.expected or branch != trip.itinerary.to)
}

// Call this after a new delay that brings this stock a vehicle sooner. That leaves no stock short.
pub fn offer_sooner(edit fleet: Fleet, pool: Pool, now: Moment) {
  claim ledger.only_makes_way(old fleet, fleet, pool.branch, now)

  var planner = Planner([pool], now)
  planner.offer_with_giving_way(edit fleet, pool)
}

// Call this after the return of a trip, which is given as it was while it was out. `pool` is the
// stock that its vehicle came back to.
pub fn settle_return(edit fleet: Fleet, trip: Trip, pool: Pool, now: Moment) {
  spec changed = trip.pools() + [pool]
  claim only_reassigns(old fleet, fleet)
  claim every each: Pool { ledger.stays_above(fleet, each, now, old fleet, changed) }

  var planner = end_shortages(edit fleet, trip.pools() + [pool], :other, now)
  if is_sooner(trip, pool.branch, now) {
    planner.offer_with_giving_way(edit fleet, pool)
  } else {
    planner.offer_all(edit fleet)
  }
}

// The trip that gives way is behind the booking in the waiting order, so the rounds end.
fn Planner.offer_with_giving_way(edit self, edit fleet: Fleet, pool: Pool) {
  proved require @is_current(fleet)
  claim @now() == old @now() and @is_current(fleet)
  claim ledger.only_makes_way(old fleet, fleet, pool.branch, @now())

  while not @unoffered.is_empty() {
    invariant @now() == old @now() and @is_current(fleet)
    invariant ledger.only_makes_way(old fleet, fleet, pool.branch, @now())

    if @offer_round_for_sooner(edit fleet, pool) is some(id) { @make_way(edit fleet, id, pool) }
  }

  @schedule_postponed(edit fleet)
}

// A round of offers that returns the first booking which one trip in the stock is in the way of.
// Nobody behind that booking is offered any of its classes until the next round.
fn Planner.offer_round_for_sooner(edit self, edit fleet: Fleet, pool: Pool) -> Text? {
  proved require @is_current(fleet)
  claim @now() == old @now() and @is_current(fleet) and only_offers(old fleet, fleet, @now())

  var round = @start_round(fleet), blocked: Text? = none
  for place in 0..round.waiting.size {
    classes = @classes_for(fleet, round.trip(place))
    if @offer_booked_class(edit fleet, edit round, place, classes) { continue }

    (id, trip) = round.waiting[place]
    if not @effort.skips_giving_way(round.waiting.size)
        and @in_the_way(fleet, id, trip, pool) is not none {
      blocked = id
      @put_off(edit round, place, classes)
    } else {
      @offer_upgrades(edit fleet, edit round, place, classes)
    }
  }

  blocked
}

// Flags the trip that's in this booking's way, if one still is, and serves the booking.
fn Planner.make_way(edit self, edit fleet: Fleet, id: Str, pool: Pool) {
  proved require @is_current(fleet)
  claim @now() == old @now() and @is_current(fleet)
  claim ledger.only_makes_way(old fleet, fleet, pool.branch, @now())

  booking = fleet.known_trip(id)
  other = @in_the_way(fleet, id, booking, pool) else return
  trip = fleet.known_trip(other)

  // This isn't `try_assign`, which wouldn't add an upgraded trip to the queue for its own class.
  if not @stocks.fit(fleet, [(trip, Trip { ..trip, stage: :canceled })]) {
    panic("nobody is counting on a trip that gives way")
  }

  @save(edit fleet, other, none)
  if not @try_assign(edit fleet, Set.of([copy id]), pool.class) {
    panic("no other trip was in the way")
  }
}

// If this is a confirmed booking that's flagged for the stock, and one trip could give way to it,
// returns that trip. Of several, it's a transfer, then the latest pickup, then the latest promise.
fn Planner.in_the_way(edit self, fleet: Fleet, id: Str, booking: Trip, pool: Pool) -> Text? {
  proved require @is_current(fleet)
  claim @now() == old @now() and @is_current(fleet)
  claim if result is some(other) {
    booking.itinerary.class == pool.class
      and fleet.trips.row(other) is some(trip)
      and trip.takes_from(pool)
      and ledger.ranks_behind(other, trip, id, booking)
  }

  Itinerary { class, from, starts, .. } = booking.itinerary
  may_ask = booking.kind is :booking and booking.stage is :confirmed and booking.is_flagged()
  if not may_ask or from != pool.branch or class != pool.class { return none }

  // The other trip has to have a vehicle from the first moment that there's none, until the last.
  (first, end) = try @shortfall(fleet, booking, pool)
  holders = @unneeded_holders(fleet, pool, first, (other, trip) => {
    is_later = trip.starts > starts
      and promise_order(other, trip.promise) > promise_order(id, booking.promise)
    (trip.kind is :transfer or is_later) and trip.has_vehicle_until(end)
  })

  holders
    .max_by(((other, trip)) => (trip.kind is :transfer, trip.starts, trip.promise, other[..]))
    .map(((other, _)) => copy other)
}

// The stretch that covers each moment at which the stock has no vehicle for this flagged booking.
// It has no end if the booking would leave the stock short for good.
fn Planner.shortfall(edit self, fleet: Fleet, booking: Trip, pool: Pool) -> (Moment, Moment?)? {
  proved require @is_current(fleet)
  claim @now() == old @now() and @is_current(fleet)

  pickup = max(booking.itinerary.starts, @now())
  promised = @stocks.of(fleet, pool).promised
  first = try promised.runs_out(pickup)
  back = booking.ready_again() else return (first, promised.spare_since(none))
  if back <= first { return none }
  (first, promised.spare_since(back - 1us) else back)
}
