// A trip takes one vehicle from a branch and leaves it at one. This says what each counts for in
// the projected stock. Who booked it, and at what price, is kept apart in a `Booking`.
import ./itinerary { Itinerary }
import ./stock { Move, Pool, stock_at }

// A vehicle can't go out again for this long after it's returned.
pub const cleaning_time = 1h

pub type Stage = held(until: Moment) | confirmed | expired

pub data Trip { itinerary: Itinerary, stage: Stage }

// Whether its vehicle has yet to be picked up.
pub fn Trip.is_upcoming(self) -> Bool { @stage is :held(_) | :confirmed }

// When it changes by itself, unless something else happens first.
pub fn Trip.deadline(self) -> Moment? {
  match @stage {
    :held(until) => until
    :confirmed | :expired => none
  }
}

// The stocks that it can count in. They may be the same one twice.
pub fn Trip.pools(self) -> List<Pool> {
  if not @is_upcoming() { return [] }
  class = @itinerary.class
  [Pool { branch: @itinerary.from, class }, Pool { branch: @itinerary.to, class }]
}

// When others can count on having its vehicle. They can't count on a one-way hold's, since that
// would strand them if the hold ran out.
fn Trip.ready_again(self) -> Moment? {
  match @stage {
    :held(_) => if @itinerary.is_one_way() { none } else { @itinerary.ends + cleaning_time }
    :confirmed => @itinerary.ends + cleaning_time
    :expired => none
  }
}

pub fn Trip.moves(self, pool: Pool) -> List<Move> {
  var moves = List<Move>()
  if pool.class != @itinerary.class { return moves }
  if @is_upcoming() and pool.branch == @itinerary.from {
    moves.push(Move { at: @itinerary.starts, count: -1 })
  }

  if pool.branch == @itinerary.to and @ready_again() is some(at) {
    moves.push(Move { at, count: 1 })
  }

  moves
}

// The pickup branch is a vehicle short from the pickup on, and the return branch has one more from
// an hour after the return. No other stock changes.
pub proof fn confirmed_trip_moves_one_vehicle(trip: Trip, pool: Pool, time: Moment) {
  require trip.stage is :confirmed

  spec plan = trip.itinerary
  spec has_left = pool.class == plan.class and pool.branch == plan.from and time >= plan.starts
  spec is_back = pool.class == plan.class and pool.branch == plan.to and time >= plan.ends + 1h
  claim stock_at(trip.moves(pool), time)
    == (if is_back { 1 } else { 0 }) - (if has_left { 1 } else { 0 })
}

// Nobody depends on a hold: however it ends, no stock is lower at any moment.
pub proof fn ending_a_hold_strands_nobody(hold: Trip, next: Stage, pool: Pool, time: Moment) {
  require hold.stage is :held(_)
  claim stock_at(Trip { ..hold, stage: next }.moves(pool), time) >= stock_at(hold.moves(pool), time)
}

pub proof fn expired_hold_keeps_no_vehicle(trip: Trip, pool: Pool) {
  claim if trip.stage is :expired { trip.moves(pool).is_empty() }
}
