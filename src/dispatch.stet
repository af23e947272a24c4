// What can happen to the fleet, and to a trip before its pickup. Each function fails with the reply
// for the client if it's refused.
import error
import ./fleet { Class, Fleet, Vehicle }
import ./itinerary { Itinerary }
import ./ledger { keeps_promises, overbooks_nothing, stock_of }
import ./planner
import ./projections { gain }
import ./room
import ./stock { Pool }
import ./trip { Stage, Trip }

const hold_lifetime = 15m

pub fn no_vehicle() -> error.Error {
  error.conflict("a branch would be left short of a vehicle", code: "no_vehicle")
}

pub fn wrong_status() -> error.Error {
  error.conflict("its status doesn't allow that", code: "wrong_status")
}

// The job that acts on a deadline can run late, so each action checks the deadline too.
pub fn upcoming(fleet: Fleet, id: Str, now: Moment) -> Trip {
  claim if succeeds {
    result.is_upcoming() and not (result.stage is :held(until) and now >= until)
  }

  trip = error.found(fleet.trips.get(id))
  if not trip.is_upcoming() or trip.is_past_deadline(now) { fail wrong_status() }
  trip
}

// Saves a trip, and offers any vehicle that it frees. If it's a setback, which can't be refused,
// this first mends any shortage that it causes. Anything else has to have been tested for room.
pub fn save(edit fleet: Fleet, id: Str, trip: Trip, now: Moment) {
  spec was = (old fleet).trips.row(id)
  claim ledger.saves_trip(old fleet, fleet, id, trip)
  claim if setback_of(was, trip) is not none {
    overbooks_nothing(old fleet, fleet, now)
  } else {
    ledger.keeps_vehicle(trip, fleet.trips.row(id))
      and (every other: Text {
        other == id or ledger.keeps_vehicle((old fleet).trips.row(other), fleet.trips.row(other))
      })
      and every pool: Pool, time: Moment {
        time < now
          or stock_of(fleet, pool, time)
            >= min(0, stock_of(old fleet, pool, time) + gain((was, trip), pool, time))
      }
  }

  before = fleet.trips.get(id)
  var pools = trip.pools()
  if before is some(replaced) { pools += replaced.pools() }
  fleet.trips.put(id, trip)
  if setback_of(before, trip) is some(setback) {
    planner.settle(edit fleet, pools, setback, now)
  } else {
    planner.offer(edit fleet, pools, now)
  }
}

// Nobody counts on a hold, so its end isn't one.
fn setback_of(before: Trip?, after: Trip) -> planner.Setback? {
  match (before?.stage, after.stage) {
    (some(:confirmed), :lapsed | :canceled) => :cancellation
    (some(:picked_up(was)), :picked_up(outing)) if outing.expected > was.expected => :other
    else => none
  }
}

// Saves a trip that has been tested for room, as the latest to be promised.
fn promise(edit fleet: Fleet, id: Str, trip: Trip, now: Moment) {
  claim ledger.sets_itinerary(old fleet, fleet, id, trip.itinerary)

  fleet.last_promise += 1
  save(edit fleet, id, Trip { ..trip, promise: fleet.last_promise }, now)
}

fn new_hold(itinerary: Itinerary, now: Moment) -> Trip {
  Trip {
    kind: :booking,
    itinerary,
    stage: :held(min(now + hold_lifetime, itinerary.ends)),
    assigned: itinerary.class,
  }
}

pub fn can_hold(fleet: Fleet, itinerary: Itinerary, now: Moment) -> Bool {
  room.for_hold(fleet, new_hold(itinerary, now), now)
}

pub fn hold(edit fleet: Fleet, id: Str, itinerary: Itinerary, now: Moment) {
  claim if succeeds { keeps_promises(old fleet, fleet, now) }
  claim if succeeds { ledger.sets_itinerary(old fleet, fleet, id, itinerary) }
  claim if succeeds { (old fleet).trips.row(id) is none }

  if fleet.trips.has(id) { panic("a new trip has a new id") }
  if not can_hold(fleet, itinerary, now) { fail no_vehicle() }
  promise(edit fleet, id, new_hold(itinerary, now), now)
}

pub fn transfer(edit fleet: Fleet, id: Str, itinerary: Itinerary, now: Moment) {
  claim if succeeds { keeps_promises(old fleet, fleet, now) }

  if fleet.trips.has(id) { panic("a new trip has a new id") }
  trip = Trip { kind: :transfer, itinerary, stage: :confirmed, assigned: itinerary.class }
  if not room.for_transfer(fleet, trip, now) { fail no_vehicle() }
  promise(edit fleet, id, trip, now)
}

// This needs no test of the stock, since confirming a hold lowers none.
pub fn confirm(edit fleet: Fleet, id: Str, now: Moment) {
  claim if succeeds { keeps_promises(old fleet, fleet, now) }

  trip = upcoming(fleet, id, now)
  if trip.is_flagged() and trip.is_held() { fail no_vehicle() }
  save(edit fleet, id, Trip { ..trip, stage: :confirmed }, now)
}

// A hold that's changed gets no more time.
pub fn change(edit fleet: Fleet, id: Str, itinerary: Itinerary, now: Moment) {
  claim if succeeds { keeps_promises(old fleet, fleet, now) }
  claim if succeeds { ledger.sets_itinerary(old fleet, fleet, id, itinerary) }
  claim if succeeds {
    (old fleet).trips.row(id)?.stage is some(:held(_) | :confirmed)
  }

  trip = upcoming(fleet, id, now)
  stage = if trip.stage is :held(until) {
    Stage.held(min(until, itinerary.ends))
  } else {
    trip.stage
  }

  changed = Trip { ..trip, itinerary, stage, assigned: itinerary.class }
  if not room.for_change(fleet, id, trip, changed, now) { fail no_vehicle() }
  promise(edit fleet, id, changed, now)
}

// This isn't refused for the sake of someone who was counting on the vehicle at the other end.
pub fn cancel(edit fleet: Fleet, id: Str, now: Moment) {
  claim if succeeds { keeps_promises(old fleet, fleet, now) }

  trip = upcoming(fleet, id, now)
  save(edit fleet, id, Trip { ..trip, stage: :canceled }, now)
}

pub fn pass_deadline(edit fleet: Fleet, id: Str, now: Moment) {
  claim if succeeds { keeps_promises(old fleet, fleet, now) }

  trip = fleet.known_trip(id)
  if not trip.is_past_deadline(now) { panic("a trip that's due is past its deadline") }
  stage: Stage = match trip.stage {
    :held(_) => :expired
    :confirmed => :lapsed
    :picked_up(outing) => :picked_up(outing.overdue(now))
    :returned(_) | :expired | :lapsed | :canceled => panic("a trip that's over has no deadline")
  }

  save(edit fleet, id, Trip { ..trip, stage }, now)
}

pub fn resume_offers(edit fleet: Fleet, branch: Str, now: Moment) {
  claim keeps_promises(old fleet, fleet, now)

  planner.resume(edit fleet, branch, now)
}

pub fn add_vehicle(edit fleet: Fleet, plate: Str, pool: Pool, now: Moment) {
  claim if succeeds { keeps_promises(old fleet, fleet, now) }

  if fleet.vehicles.has(plate) {
    fail error.conflict("a vehicle already has that plate", code: "plate_taken")
  }

  fleet.vehicles.insert(plate, Vehicle { class: pool.class, place: :parked(pool.branch) })
  planner.offer(edit fleet, [pool], now)
}

// A wreck is a fact, so this isn't refused for the sake of a booking that needs the vehicle.
pub fn retire_vehicle(edit fleet: Fleet, plate: Str, now: Moment) {
  claim if succeeds { keeps_promises(old fleet, fleet, now) }

  pool = error.found(fleet.vehicles.get(plate)).pool()
    else fail error.conflict("that vehicle is out, so record its return first", code: "vehicle_out")
  fleet.vehicles.remove(plate)
  planner.settle(edit fleet, [pool], :other, now)
}

// A new rank can turn an upgrade into a downgrade, or make one possible.
pub fn set_class(edit fleet: Fleet, code: Str, class: Class, now: Moment) {
  claim keeps_promises(old fleet, fleet, now)

  is_same_rank = fleet.classes.get(code)?.rank == class.rank
  fleet.classes.put(code, class)
  if is_same_rank { return }

  pools = flag_downgraded(edit fleet)
  planner.settle(edit fleet, pools, :other, now)
}

// Returns the stocks of all the trips that were waiting.
fn flag_downgraded(edit fleet: Fleet) -> List<Pool> {
  claim ledger.only_reassigns(old fleet, fleet)
  claim every id: Text {
    not (fleet.trips.row(id) is some(trip) and fleet.is_downgraded(trip))
  }

  claim every pool: Pool, time: Moment {
    result.has(pool) or stock_of(fleet, pool, time) == stock_of(old fleet, pool, time)
  }

  var pools = Set<Pool>()
  waiting = fleet.waiting_trips()
  for id, trip in waiting {
    invariant ledger.only_reassigns(old fleet, fleet)
    invariant every each: Text {
      if _rest.has(each) {
        fleet.trips.row(each) == (old fleet).trips.row(each)
      } else {
        not (fleet.trips.row(each) is some(row) and fleet.is_downgraded(row))
      }
    }

    invariant every pool: Pool, time: Moment {
      pools.has(pool) or stock_of(fleet, pool, time) == stock_of(old fleet, pool, time)
    }

    pools.extend(trip.pools())
    if fleet.is_downgraded(trip) { fleet.trips.put(id, trip.with_class(none)) }
  }

  pools.keys()
}
