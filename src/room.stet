// What "room" means for each request. All of them have to leave the vehicles that other trips have
// or that flagged bookings are waiting for, and some have to leave more.
import ./awaited_transfers
import ./fleet { Fleet, timeline_of }
import ./itinerary { Itinerary }
import ./ledger { stock_of }
import ./projections { difference, gain, pools_of, Projections }
import ./stock { Move, Pool, Timeline }
import ./trip { Outing, Trip, waiting_order }

pub fn for_hold(fleet: Fleet, hold: Trip, now: Moment) -> Bool {
  claim if result { leaves_enough(fleet, (none, hold), now) }

  var request = Request(none, hold, now)
  request.leaves_other_trips(fleet) and request.leaves_awaited_transfers(fleet)
}

pub fn for_change(fleet: Fleet, id: Str, booking: Trip, changed: Trip, now: Moment) -> Bool {
  claim if result { leaves_enough(fleet, (booking, changed), now) }

  var request = Request(booking, changed, now)
  request.leaves_other_trips(fleet)
    and if booking.is_flagged() {
      request.leaves_bookings_ahead_of(fleet, id, booking)
    } else {
      request.leaves_awaited_transfers(fleet)
    }
}

pub fn for_transfer(fleet: Fleet, transfer: Trip, now: Moment) -> Bool {
  claim if result { leaves_enough(fleet, (none, transfer), now) }

  var request = Request(none, transfer, now)
  request.leaves_other_trips(fleet)
}

// A trip that leaves early or in a better class may take a vehicle that's promised to someone else,
// or fail to bring one to another branch.
pub fn for_pickup(fleet: Fleet, trip: Trip, class: Str, now: Moment) -> Bool {
  is_as_assigned = trip.assigned == class
  if is_as_assigned and now >= trip.itinerary.starts { return true }

  leaving = Trip { ..trip, itinerary: Itinerary { ..trip.itinerary, starts: now }, assigned: class }
  var request = Request(trip, leaving, now)
  request.leaves_other_trips(fleet) and (is_as_assigned or request.leaves_awaited_transfers(fleet))
}

// A delay can't be refused, and an extension within one changes no stock. So it has to fit without
// the delay too, or being late would get a customer the vehicle of whoever that had flagged.
//
// Nor can a cancellation be refused. So it can't count on the vehicles that are to be brought by
// `own`, which are its customer's bookings.
pub fn for_extension(
  fleet: Fleet,
  id: Str,
  booking: Trip,
  extended: Trip,
  own: [Text],
  now: Moment,
) -> Bool {
  claim if result { leaves_enough(fleet, (booking, extended), now) }

  cancelable = own
    .map(other => fleet.known_trip(other))
    .filter(other => other.is_upcoming() and other.itinerary.is_one_way())
  var request = Request(booking, extended, now)
  if not request.leaves_both_without(fleet, cancelable) { return false }

  var undelayed = copy fleet

  // allow(lost-edit): This only asks what would fit.
  undelayed.trips.put(id, on_time(booking))
  request = Request(on_time(booking), on_time(extended), now)
  request.leaves_both_without(undelayed, cancelable)
}

// The trip as though its vehicle were expected at its booked return.
fn on_time(trip: Trip) -> Trip {
  :picked_up(outing) = trip.stage else panic("only a trip that's out is extended")
  due = trip.itinerary.ends
  Trip { ..trip, stage: :picked_up(Outing { ..outing, due, expected: due }) }
}

spec fn leaves_enough(fleet: Fleet, change: (Trip?, Trip), now: Moment) -> Bool {
  every pool: Pool, time: Moment {
    time < now
      or stock_of(fleet, pool, time) + gain(change, pool, time)
        >= min(0, stock_of(fleet, pool, time))
  }
}

// The trip that's wanted, and any that it would replace. It remembers the stocks that it has read,
// so all of its tests have to be of the same fleet.
type Request { replaced: Trip?, wanted: Trip, stocks: Projections }

fn Request.new(take replaced: Trip?, take wanted: Trip, now: Moment) -> Request {
  Request { replaced, wanted, stocks: Projections(now) }
}

// It takes no vehicle that another trip has, or that a flagged booking is waiting for.
fn Request.leaves_other_trips(edit self, fleet: Fleet) -> Bool {
  @stocks.fit(fleet, [(@replaced, @wanted)])
}

// It takes no vehicle that a flagged transfer is to bring to a customer.
fn Request.leaves_awaited_transfers(edit self, fleet: Fleet) -> Bool {
  @can_spare(fleet, pool => awaited_transfers.moves(fleet, pool))
}

// It passes both of the tests above, and would even if these trips never brought their vehicles.
fn Request.leaves_both_without(edit self, fleet: Fleet, trips: [Trip]) -> Bool {
  @leaves_other_trips(fleet)
    and @can_spare(fleet, pool => awaited_transfers.moves(fleet, pool) + lost_arrivals(trips, pool))
}

// Whether it would fit even if each stock that's wanted also lost these vehicles.
fn Request.can_spare(edit self, fleet: Fleet, withheld: fn(Pool) -> List<Move>) -> Bool {
  now = @stocks.now
  for pool in pools_of(@replaced, @wanted) {
    moves = withheld(pool)
    if moves.is_empty() { continue }
    left = Timeline(@stocks.of(fleet, pool).wanted.moves + moves, now)
    if not left.can_absorb(difference(@replaced, @wanted, pool, :wanted)) { return false }
  }

  true
}

// The moves that undo what these trips bring to a stock. What they take from it stays taken.
fn lost_arrivals(trips: [Trip], pool: Pool) -> List<Move> {
  arrivals = trips.flat_map(trip => trip.moves(pool, :wanted)).filter(move => move.count > 0)
  arrivals.map(move => Move { at: move.at, count: -1 })
}

// It takes no vehicle that a booking ahead of this flagged one is waiting for. `leaves_other_trips`
// misses that, since this one was waiting for the vehicle too.
fn Request.leaves_bookings_ahead_of(self, fleet: Fleet, id: Str, booking: Trip) -> Bool {
  now = @stocks.now
  pool = Pool { branch: @wanted.itinerary.from, class: @wanted.itinerary.class }
  ahead = fleet.trips_in(pool).filter((other, trip) => {
    not trip.is_flagged() or waiting_order(other, trip) < waiting_order(id, booking)
  })

  left = timeline_of(fleet.vehicle_moves(pool, now), ahead, pool, :wanted, now)
  left.can_absorb(@wanted.moves(pool, :wanted))
}
