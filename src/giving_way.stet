// When a vehicle comes to a branch sooner than expected, a flagged booking there may have it in
// place of one trip that was given it in the meantime.
part of planner

// Makes the offers for a change that brings this stock a vehicle sooner. A round stops offering its
// class at the first booking that one trip is in the way of, and the next starts from the top. The
// trip that gives way is behind that booking in the waiting order, so the rounds end.
fn Planner.offer_sooner(edit self, edit fleet: Fleet, pool: Pool) {
  proved require @is_current(fleet)
  claim @now() == old @now() and @is_current(fleet)
  claim ledger.only_makes_way(old fleet, fleet, pool.branch, @now())

  while not @unoffered.is_empty() {
    invariant @now() == old @now() and @is_current(fleet)
    invariant ledger.only_makes_way(old fleet, fleet, pool.branch, @now())

    if @offer_round(edit fleet, pool) is some(id) { @make_way(edit fleet, id, pool) }
  }
}

// Flags the trip that's in this booking's way, if one still is, and serves the booking.
fn Planner.make_way(edit self, edit fleet: Fleet, id: Str, pool: Pool) {
  proved require @is_current(fleet)
  claim @now() == old @now() and @is_current(fleet)
  claim ledger.only_makes_way(old fleet, fleet, pool.branch, @now())

  booking = fleet.known_trip(id)
  other = @in_the_way(fleet, id, booking, pool) else return
  trip = fleet.known_trip(other)

  // This isn't `try_assign`, which wouldn't add an upgraded trip to the queue for its own class.
  if not @stocks.fit(fleet, [(trip, Trip { ..trip, stage: :canceled })]) {
    panic("nobody is counting on a trip that gives way")
  }

  @save(edit fleet, other, none)
  if not @try_assign(edit fleet, Set.of([copy id]), pool.class) {
    panic("no other trip was in the way")
  }
}

// If this is a confirmed booking that's flagged for the stock, and one trip could give way to it,
// returns that trip. Of several, it's a transfer, then the latest pickup, then the latest promise.
fn Planner.in_the_way(edit self, fleet: Fleet, id: Str, booking: Trip, pool: Pool) -> Text? {
  proved require @is_current(fleet)
  claim @now() == old @now() and @is_current(fleet)
  claim if result is some(other) {
    booking.itinerary.class == pool.class
      and fleet.trips.row(other) is some(trip)
      and trip.takes_from(pool)
      and ledger.ranks_behind(other, trip, id, booking)
  }

  Itinerary { class, from, starts, .. } = booking.itinerary
  may_ask = booking.kind is :booking and booking.stage is :confirmed and booking.is_flagged()
  if not may_ask or from != pool.branch or class != pool.class { return none }

  // The other trip has to have a vehicle from the first moment that there's none, until the last.
  (first, end) = try @shortfall(fleet, booking, pool)
  holders = @unneeded_holders(fleet, pool, first, (other, trip) => {
    is_later = trip.starts > starts
      and promise_order(other, trip.promise) > promise_order(id, booking.promise)
    (trip.kind is :transfer or is_later) and trip.has_vehicle_until(end)
  })

  holders
    .max_by(((other, trip)) => (trip.kind is :transfer, trip.starts, trip.promise, other[..]))
    .map(((other, _)) => copy other)
}

// The stretch that covers each moment at which the stock has no vehicle for this flagged booking.
// It has no end if the booking would leave the stock short for good.
fn Planner.shortfall(edit self, fleet: Fleet, booking: Trip, pool: Pool) -> (Moment, Moment?)? {
  proved require @is_current(fleet)
  claim @now() == old @now() and @is_current(fleet)

  pickup = max(booking.itinerary.starts, @now())
  promised = @stocks.of(fleet, pool).promised
  first = try promised.runs_out(pickup)
  back = booking.ready_again() else return (first, promised.spare_since(none))
  if back <= first { return none }
  (first, promised.spare_since(back - 1us) else back)
}
