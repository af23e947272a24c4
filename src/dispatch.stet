// What can happen to the fleet, and to a trip before its pickup. Each function fails with the reply
// for the client if it's refused.
import error
import ./fleet { Class, Fleet, Vehicle }
import ./itinerary { Itinerary }
import ./planner
import ./stock { Pool }
import ./trip { Stage, Trip }

const hold_lifetime = 15m

pub fn no_vehicle() -> error.Error {
  error.conflict("a branch would be left short of a vehicle", code: "no_vehicle")
}

pub fn wrong_status() -> error.Error {
  error.conflict("its status doesn't allow that", code: "wrong_status")
}

// The job that acts on a deadline can run late, so each action checks the deadline too.
pub fn upcoming(fleet: Fleet, id: Str, now: Moment) -> Trip {
  claim if succeeds {
    result.is_upcoming() and not (result.stage is :held(until) and now >= until)
  }

  trip = error.found(fleet.trips.get(id))
  if not trip.is_upcoming() or trip.is_past_deadline(now) { fail wrong_status() }
  trip
}

// Saves a change that leaves no stock short, and offers any vehicle that it frees.
pub fn save(edit fleet: Fleet, id: Str, trip: Trip, now: Moment) {
  pools = put(edit fleet, id, trip)
  planner.offer(edit fleet, pools, now)
}

// Saves a change that can't be refused, and first mends any shortage that it causes.
pub fn save_setback(edit fleet: Fleet, id: Str, trip: Trip, now: Moment) {
  pools = put(edit fleet, id, trip)
  planner.settle(edit fleet, pools, now)
}

// Returns the stocks that may have changed.
fn put(edit fleet: Fleet, id: Str, trip: Trip) -> List<Pool> {
  var pools = trip.pools()
  if fleet.trips.get(id) is some(before) { pools += before.pools() }
  fleet.trips.put(id, trip)
  pools
}

fn new_hold(itinerary: Itinerary, now: Moment) -> Trip {
  Trip {
    kind: :booking,
    itinerary,
    stage: :held(min(now + hold_lifetime, itinerary.ends)),
    assigned: itinerary.class,
  }
}

pub fn can_hold(fleet: Fleet, itinerary: Itinerary, now: Moment) -> Bool {
  planner.fits(fleet, none, new_hold(itinerary, now), now)
}

pub fn hold(edit fleet: Fleet, id: Str, itinerary: Itinerary, now: Moment) {
  if not can_hold(fleet, itinerary, now) { fail no_vehicle() }
  save(edit fleet, id, new_hold(itinerary, now), now)
}

pub fn transfer(edit fleet: Fleet, id: Str, itinerary: Itinerary, now: Moment) {
  trip = Trip { kind: :transfer, itinerary, stage: :confirmed, assigned: itinerary.class }
  if not planner.fits(fleet, none, trip, now) { fail no_vehicle() }
  save(edit fleet, id, trip, now)
}

// This needs no test of the stock, since confirming a hold lowers none.
pub fn confirm(edit fleet: Fleet, id: Str, now: Moment) {
  trip = upcoming(fleet, id, now)
  if trip.is_flagged() and trip.is_held() { fail no_vehicle() }
  save(edit fleet, id, Trip { ..trip, stage: :confirmed }, now)
}

// A hold that's changed gets no more time.
pub fn change(edit fleet: Fleet, id: Str, itinerary: Itinerary, now: Moment) {
  trip = upcoming(fleet, id, now)
  stage = if trip.stage is :held(until) {
    Stage.held(min(until, itinerary.ends))
  } else {
    trip.stage
  }

  changed = Trip { ..trip, itinerary, stage, assigned: itinerary.class }
  if not planner.fits(fleet, trip, changed, now) { fail no_vehicle() }
  save(edit fleet, id, changed, now)
}

// This isn't refused for the sake of someone who was counting on the vehicle at the other end.
pub fn cancel(edit fleet: Fleet, id: Str, now: Moment) {
  trip = upcoming(fleet, id, now)
  break_off(edit fleet, id, trip, :canceled, now)
}

// Nobody counts on a hold, so only the others are a setback.
fn break_off(edit fleet: Fleet, id: Str, trip: Trip, stage: Stage, now: Moment) {
  if trip.is_held() {
    save(edit fleet, id, Trip { ..trip, stage }, now)
  } else {
    save_setback(edit fleet, id, Trip { ..trip, stage }, now)
  }
}

pub fn pass_deadline(edit fleet: Fleet, id: Str, now: Moment) {
  trip = fleet.trips.get(id) else panic("a trip that's due is there")
  stage: Stage = match trip.stage {
    :held(_) => :expired
    :confirmed => :lapsed
    :picked_up(outing) => :picked_up(outing.overdue(now))
    :returned(_) | :expired | :lapsed | :canceled => panic("a trip that's over has no deadline")
  }

  break_off(edit fleet, id, trip, stage, now)
}

pub fn add_vehicle(edit fleet: Fleet, plate: Str, pool: Pool, now: Moment) {
  if fleet.vehicles.has(plate) {
    fail error.conflict("a vehicle already has that plate", code: "plate_taken")
  }

  fleet.vehicles.insert(plate, Vehicle { class: pool.class, place: :parked(pool.branch) })
  planner.offer(edit fleet, [pool], now)
}

// A wreck is a fact, so this isn't refused for the sake of a booking that needs the vehicle.
pub fn retire_vehicle(edit fleet: Fleet, plate: Str, now: Moment) {
  pool = error.found(fleet.vehicles.get(plate)).pool()
    else fail error.conflict("that vehicle is out, so record its return first", code: "vehicle_out")
  fleet.vehicles.remove(plate)
  planner.settle(edit fleet, [pool], now)
}

// A new rank can turn an upgrade into a downgrade, or make one possible.
pub fn set_class(edit fleet: Fleet, code: Str, class: Class, now: Moment) {
  is_same_rank = fleet.classes.get(code)?.rank == class.rank
  fleet.classes.put(code, class)
  if is_same_rank { return }

  var pools = Set<Pool>()
  for id, trip in fleet.waiting_trips() {
    pools.extend(trip.pools())
    if fleet.is_downgraded(trip) { fleet.trips.put(id, trip.with_class(none)) }
  }

  planner.settle(edit fleet, pools.keys(), now)
}
