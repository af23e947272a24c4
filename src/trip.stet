// A trip takes one vehicle from a branch and leaves it at one. This says what each counts for in
// the projected stock. Who booked it, and at what price, is kept apart in a `Booking`.
import ./itinerary { Itinerary }
import ./ledger { brought }
import ./stock { Move, Pool, stock_at }

// A vehicle can't go out again for this long after it's returned.
pub const cleaning_time = 1h

const latest_pickup = 2h  // after the booked time
const shortest_assumed_delay = 30m

pub type Stage =
  | held(until: Moment)
  | confirmed
  | picked_up(Outing)
  | returned(Return)
  | expired
  | lapsed  // confirmed, but never picked up
  | canceled

// `due` is the booked return, or the last one that an agent recorded. The stock counts on
// `expected`, which is later if the vehicle is overdue.
pub data Outing { plate: Text, due: Moment, expected: Moment }
pub data Return { plate: Text, branch: Text, at: Moment }

// A transfer is the company's own trip. It's never held, and never changes its class.
pub type Kind = booking | transfer

pub data Trip {
  kind: Kind,
  itinerary: Itinerary,
  stage: Stage,
  assigned: Text?,  // the class that it gets, or none if there's no vehicle for it
  unflagged_at: Moment = Moment.epoch(),  // when it last got a vehicle after having none
  promise: Int = 0,  // the number of its latest promise
}

// Sorts trips by when they were last promised. Those that were saved before promises had numbers
// come first, in the order that they were made, which is that of their ids.
pub fn promise_order(id: Str, promise: Int) -> (Int, Str) { (promise, id) }

// Sorts the trips that are waiting: bookings before transfers, confirmed before held, by pickup,
// and then as they were made.
pub fn waiting_order(id: Str, trip: Trip) -> (Bool, Bool, Moment, Str) {
  (trip.kind is :transfer, trip.is_held(), trip.itinerary.starts, id)
}

// Whether its vehicle has yet to be picked up.
pub fn Trip.is_upcoming(self) -> Bool { @stage is :held(_) | :confirmed }

pub fn Trip.is_open(self) -> Bool { @is_upcoming() or @stage is :picked_up(_) }

pub fn Trip.is_held(self) -> Bool { @stage is :held(_) }

pub fn Trip.is_flagged(self) -> Bool { @is_upcoming() and @assigned is none }

// Whether it's flagged or upgraded, and so is waiting for the class that was asked for.
pub fn Trip.is_waiting(self) -> Bool { @is_upcoming() and @assigned != @itinerary.class }

pub fn Trip.with_class(self, take assigned: Text?) -> Trip { Trip { ..self, assigned } }

// The trip once the planner has given it this class, or none.
pub fn Trip.given(self, take assigned: Text?, now: Moment) -> Trip {
  Trip { ..self, assigned, unflagged_at: if @is_flagged() { now } else { @unflagged_at } }
}

// When it changes by itself, unless something else happens first. No trip stays open past the time
// that it's expected back, so the stock never counts a vehicle that should have come but hasn't.
pub fn Trip.deadline(self) -> Moment? {
  claim (result is not none) == @is_open()
  claim if result is some(time) and @stage is :confirmed { time <= @itinerary.ends }

  match @stage {
    :held(until) => until
    :confirmed if @is_flagged() => @itinerary.ends  // It isn't the customer's fault that they wait.
    :confirmed => min(max(@itinerary.starts, @unflagged_at) + latest_pickup, @itinerary.ends)
    :picked_up(outing) => outing.expected
    :returned(_) | :expired | :lapsed | :canceled => none
  }
}

pub fn Trip.is_past_deadline(self, now: Moment) -> Bool {
  @deadline() is some(time) and now >= time
}

// An overdue vehicle is taken to be as late again as it already is, so that one that's days late
// isn't promised to anyone for this afternoon.
pub fn Outing.overdue(self, now: Moment) -> Outing {
  Outing { ..self, expected: now + max(now - @due, shortest_assumed_delay) }
}

// A later time that an agent recorded still stands, but one that was only assumed doesn't.
pub fn Outing.extended_to(self, ends: Moment) -> Outing {
  due = max(@due, ends)
  Outing { ..self, due, expected: due }
}

// The stock that's `promised` leaves out flagged trips, and is never below zero. The stock that's
// `wanted` also takes off the vehicles that flagged bookings are waiting for, so that nobody gets
// ahead of them.
pub type Basis = promised | wanted

fn Trip.counted_class(self, basis: Basis) -> Str? {
  if not @is_open() { return none }
  if @assigned is some(class) { return class }
  if basis is :wanted and @kind is :booking { @itinerary.class } else { none }
}

// The stocks that it can count in. They may be the same one twice.
pub fn Trip.pools(self) -> List<Pool> {
  if not @is_open() { return [] }
  class = @assigned else @itinerary.class
  [Pool { branch: @itinerary.from, class }, Pool { branch: @itinerary.to, class }]
}

// When others can count on having its vehicle. If it goes one way, they can't while it's flagged,
// or only held, since they'd be stranded if the hold ran out.
pub fn Trip.ready_again(self) -> Moment? {
  if @stage is :picked_up(outing) { return outing.expected + cleaning_time }
  is_sure = @stage is :confirmed and @assigned is not none
  if is_sure or not @itinerary.is_one_way() { @itinerary.ends + cleaning_time } else { none }
}

pub fn Trip.moves(self, pool: Pool, basis: Basis) -> List<Move> {
  claim if basis is :promised {
    every time: Moment { stock_at(result, time) == brought(self, pool, time) }
  }

  var moves = List<Move>()
  if @counted_class(basis) != pool.class { return moves }
  if pool.branch == @itinerary.from and @is_upcoming() {
    moves.push(Move { at: @itinerary.starts, count: -1 })
  }

  if pool.branch == @itinerary.to and @ready_again() is some(at) {
    moves.push(Move { at, count: 1 })
  }

  moves
}

// Whether it's to pick up one of the stock's vehicles.
pub fn Trip.takes_from(self, pool: Pool) -> Bool {
  @is_upcoming() and @itinerary.from == pool.branch and @assigned == pool.class
}

// The pickup branch is a vehicle short from the pickup on, and the return branch has one more from
// an hour after the return. No other stock changes.
pub proof fn confirmed_trip_moves_one_vehicle(trip: Trip, pool: Pool, time: Moment) {
  require trip.stage is :confirmed

  spec plan = trip.itinerary
  spec has_left = trip.assigned == pool.class and pool.branch == plan.from and time >= plan.starts
  spec is_back = trip.assigned == pool.class and pool.branch == plan.to and time >= plan.ends + 1h
  claim stock_at(trip.moves(pool, :promised), time)
    == (if is_back { 1 } else { 0 }) - (if has_left { 1 } else { 0 })
}

// Once a vehicle is out, it's in no stock until an hour after it's expected back.
pub proof fn vehicle_on_the_road_is_not_counted(trip: Trip, pool: Pool, time: Moment) {
  claim if trip.stage is :picked_up(outing) {
    stock_at(trip.moves(pool, :promised), time)
      == if trip.assigned == pool.class
          and pool.branch == trip.itinerary.to
          and time >= outing.expected + 1h {
            1
          } else {
            0
          }
  }
}

// Nobody depends on a hold: however it ends, no stock is lower at any moment.
pub proof fn ending_a_hold_strands_nobody(hold: Trip, next: Stage, pool: Pool, time: Moment) {
  require hold.stage is :held(_) and next is :confirmed | :expired | :canceled
  claim stock_at(Trip { ..hold, stage: next }.moves(pool, :promised), time)
    >= stock_at(hold.moves(pool, :promised), time)
}

pub proof fn ended_trip_keeps_no_vehicle(trip: Trip, pool: Pool, basis: Basis) {
  claim if trip.stage is :returned(_) | :expired | :lapsed | :canceled {
    trip.moves(pool, basis).is_empty()
  }
}

// So a stock that's worked out from the trips in its index misses none.
pub proof fn trip_counts_only_in_its_pools(trip: Trip, pool: Pool, basis: Basis) {
  claim trip.pools().has(pool) or trip.moves(pool, basis).is_empty()
}
