// What the rules mean for the stored rows. Only proofs use this. It reads every vehicle and every
// trip, and shares no index and no helper with the code that it's used to judge.
import server/store
import ./fleet { Class, Fleet, Vehicle }
import ./itinerary { Itinerary }
import ./stock { Pool, stock_at, Timeline }
import ./trip { Trip }

// The projected stock.
pub spec fn stock_of(fleet: Fleet, pool: Pool, time: Moment) -> Int {
  fleet.vehicles.sum(vehicle => on_the_lot(vehicle, pool, time))
    + fleet.trips.sum(trip => brought(trip, pool, time))
}

// A vehicle counts at the branch where it stands, once it's clean.
pub spec fn on_the_lot(vehicle: Vehicle, pool: Pool, time: Moment) -> Int {
  is_ready = match vehicle.place {
    :parked(branch) => branch == pool.branch
    :cleaning(branch, until) => branch == pool.branch and until <= time
    :out(_) => false
  }

  if is_ready and vehicle.class == pool.class { 1 } else { 0 }
}

// What a trip has brought to the stock by then, less what it has taken. A vehicle is clean an hour
// after its return, and nobody counts on one that's only held for a one-way trip.
pub spec fn brought(trip: Trip, pool: Pool, time: Moment) -> Int {
  plan = trip.itinerary
  has_left =
    trip.stage is :held(_) | :confirmed and plan.from == pool.branch and plan.starts <= time
  is_back = plan.to == pool.branch and match trip.stage {
    :held(_) => plan.from == plan.to and plan.ends + 1h <= time
    :confirmed => plan.ends + 1h <= time
    :picked_up(outing) => outing.expected + 1h <= time
    :returned(_) | :expired | :lapsed | :canceled => false
  }

  if trip.assigned != pool.class { return 0 }
  (if is_back { 1 } else { 0 }) - (if has_left { 1 } else { 0 })
}

pub spec fn shows_stock(timeline: Timeline, fleet: Fleet, pool: Pool) -> Bool {
  every time: Moment {
    time < timeline.now or stock_at(timeline.moves, time) == stock_of(fleet, pool, time)
  }
}

// No stock drops below zero at any moment from now on, and one that's there already gets no lower.
pub spec fn overbooks_nothing(before: Fleet, after: Fleet, now: Moment) -> Bool {
  opaque
  every pool: Pool, time: Moment {
    time < now or stock_of(after, pool, time) >= min(0, stock_of(before, pool, time))
  }
}

// A trip may have its own class, or if it's a booking, one that ranks higher.
pub spec fn may_have(classes: Classes, trip: Trip, class: Str) -> Bool {
  class == trip.itinerary.class
    or (trip.kind is :booking and ranks_higher(classes, class, trip.itinerary.class))
}

pub type Classes = store.Table<Text, Class>

pub spec fn ranks_higher(classes: Classes, class: Str, other: Str) -> Bool {
  classes.row(class) is some(high) and classes.row(other) is some(low) and high.rank > low.rank
}

// The trip is still to come, and may have this class. Any such trip may be flagged.
pub spec fn may_get(fleet: Fleet, id: Str, class: Text?) -> Bool {
  fleet.trips.row(id) is some(trip)
    and trip.stage is :held(_) | :confirmed
    and if class is some(code) { may_have(fleet.classes, trip, code) } else { true }
}

// From now on, a stock that was settled isn't below zero, and no other has dropped below it.
pub spec fn stays_above(
  fleet: Fleet,
  pool: Pool,
  now: Moment,
  before: Fleet,
  settled: [Pool],
) -> Bool {
  every time: Moment {
    time < now
      or stock_of(fleet, pool, time)
        >= if settled.has(pool) { 0 } else { min(0, stock_of(before, pool, time)) }
  }
}

pub spec fn is_same_trip(a: Trip, b: Trip) -> Bool {
  a.kind == b.kind and a.itinerary == b.itinerary and a.stage == b.stage and a.promise == b.promise
}

// All that has changed is that some upcoming trips were flagged, or given a class that they may
// have.
pub spec fn only_reassigns(before: Fleet, after: Fleet) -> Bool {
  opaque
  identical(after.branches, before.branches)
    and identical(after.classes, before.classes)
    and identical(after.vehicles, before.vehicles)
    and after.trips.has_same_origin(before.trips)
    and every id: Text {
      is_reassigned(before, before.trips.row(id), after.trips.row(id))
    }
}

pub spec fn is_reassigned(fleet: Fleet, before: Trip?, after: Trip?) -> Bool {
  before == after
    or (before is some(was)
      and after is some(trip)
      and was.stage is :held(_) | :confirmed
      and is_same_trip(was, trip)
      and if trip.assigned is some(class) { may_have(fleet.classes, was, class) } else { true })
}

pub spec fn takes_no_vehicle(before: Fleet, after: Fleet) -> Bool {
  opaque
  every id: Text { keeps_vehicle(before.trips.row(id), after.trips.row(id)) }
}

// If it had a vehicle it still has one, and if it had the class that was booked it still has that.
pub spec fn keeps_vehicle(before: Trip?, after: Trip?) -> Bool {
  some(was) = before else return true
  some(had) = was.assigned else return true
  after is some(trip)
    and trip.assigned is some(has)
    and (had != was.itinerary.class or has == trip.itinerary.class)
}

pub spec fn downgrades_nobody(before: Fleet, after: Fleet) -> Bool {
  opaque
  every id: Text {
    if has_wrong_class(after, id) { has_wrong_class(before, id) }
  }
}

pub spec fn has_wrong_class(fleet: Fleet, id: Str) -> Bool {
  fleet.trips.row(id) is some(trip)
    and trip.stage is :held(_) | :confirmed
    and trip.assigned is some(class)
    and not may_have(fleet.classes, trip, class)
}

pub spec fn lends_nothing_twice(before: Fleet, after: Fleet) -> Bool {
  opaque
  every id: Text {
    if has_its_vehicle(before, id) { has_its_vehicle(after, id) }
  }
}

// If the trip is out, its vehicle is of its class and names that trip, and so no other.
pub spec fn has_its_vehicle(fleet: Fleet, id: Str) -> Bool {
  some(trip) = fleet.trips.row(id) else return true
  :picked_up(outing) = trip.stage else return true
  fleet.vehicles.row(outing.plate) is some(vehicle)
    and vehicle.place is :out(holder)
    and holder == id
    and trip.assigned == vehicle.class
}

// What every change to the fleet has to do.
pub spec fn keeps_promises(before: Fleet, after: Fleet, now: Moment) -> Bool {
  overbooks_nothing(before, after, now)
    and downgrades_nobody(before, after)
    and lends_nothing_twice(before, after)
}

// One trip was saved, and then the planner ran.
pub spec fn saves_trip(before: Fleet, after: Fleet, id: Str, trip: Trip) -> Bool {
  identical(after.branches, before.branches)
    and identical(after.classes, before.classes)
    and identical(after.vehicles, before.vehicles)
    and after.trips.has_same_origin(before.trips)
    and is_reassigned(before, trip, after.trips.row(id))
    and every other: Text {
      other == id or is_reassigned(before, before.trips.row(other), after.trips.row(other))
    }
}

// This trip has that itinerary, and no other's has changed.
pub spec fn sets_itinerary(before: Fleet, after: Fleet, id: Str, itinerary: Itinerary) -> Bool {
  after.trips.row(id)?.itinerary == itinerary and every other: Text {
    other == id or after.trips.row(other)?.itinerary == before.trips.row(other)?.itinerary
  }
}

// All that clearing flags and taking back upgrades may do.
pub spec fn only_offers(before: Fleet, after: Fleet, now: Moment) -> Bool {
  only_reassigns(before, after)
    and takes_no_vehicle(before, after)
    and overbooks_nothing(before, after, now)
}

// All that may follow when a vehicle comes to this branch sooner than expected.
pub spec fn only_makes_way(before: Fleet, after: Fleet, branch: Str, now: Moment) -> Bool {
  only_reassigns(before, after)
    and overbooks_nothing(before, after, now)
    and takes_only_from_latecomers(before, after, branch)
}

pub spec fn takes_only_from_latecomers(before: Fleet, after: Fleet, branch: Str) -> Bool {
  opaque
  every id: Text {
    keeps_vehicle(before.trips.row(id), after.trips.row(id)) or is_latecomer(before, id, branch)
  }
}

// It's to leave this branch, and ranks behind some booking.
pub spec fn is_latecomer(fleet: Fleet, id: Str, branch: Str) -> Bool {
  fleet.trips.row(id) is some(trip) and trip.itinerary.from == branch and any other: Text {
    fleet.trips.row(other) is some(booking) and ranks_behind(id, trip, other, booking)
  }
}

// The booking is confirmed, and both are still to leave the same branch. The trip is a transfer, or
// was promised later and picks up later.
pub spec fn ranks_behind(id: Str, trip: Trip, booking_id: Str, booking: Trip) -> Bool {
  is_promised_later =
    trip.promise > booking.promise or (trip.promise == booking.promise and id > booking_id)
  booking.kind is :booking
    and booking.stage is :confirmed
    and trip.stage is :held(_) | :confirmed
    and trip.itinerary.from == booking.itinerary.from
    and (trip.kind is :transfer
      or (is_promised_later and trip.itinerary.starts > booking.itinerary.starts))
}

pub spec fn puts_trip(before: Fleet, after: Fleet, id: Str, trip: Trip) -> Bool {
  identical(after.branches, before.branches)
    and identical(after.classes, before.classes)
    and identical(after.vehicles, before.vehicles)
    and after.trips.differs_only_at(before.trips, id)
    and after.trips.row(id) == trip
}

// Rows that add nothing to a sum can be left out of it, and the order doesn't matter.
pub proof fn part_has_the_same_sum<V: Copy + Owned>(
  whole: SpecMap<Text, V>,
  part: SpecMap<Text, V>,
  amount: pure fn(V) -> Int,
) {
  require every key: Text {
    identical(part.get(key), whole.get(key))
      or (part.get(key) is none and whole.get(key) is some(row) and amount(row) == 0)
  }

  claim whole.entry_list().sum(entry => amount(entry.value))
    == part.entry_list().sum(entry => amount(entry.value))
  decreases whole.size()

  if whole.keys().first() is some(key) {
    part_has_the_same_sum(whole.without(key), part.without(key), amount)
  } else if part.keys().first() is some(key) {
    prove part.has(key)  // which the `require` rules out, since `whole` is empty
  }
}
