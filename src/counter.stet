// What happens to a trip and its vehicle from the pickup on.
import error
import ./dispatch { no_vehicle, wrong_status }
import ./fleet { Fleet, has_setback, Vehicle }
import ./itinerary
import ./ledger { keeps_promises }
import ./planner
import ./room
import ./stock { Pool }
import ./trip { cleaning_time, Outing, Return, Trip }

const earliest_pickup = 1h  // before the booked time

// A booking may be handed a class that ranks above its assigned one, and then has that class.
pub fn pick_up(edit fleet: Fleet, id: Str, plate: Str, now: Moment) {
  claim if succeeds { keeps_promises(old fleet, fleet, now) }

  trip = dispatch.upcoming(fleet, id, now)
  if trip.is_held() { fail wrong_status() }
  assigned = trip.assigned else fail no_vehicle()
  if now < trip.itinerary.starts - earliest_pickup {
    fail error.conflict("the pickup is more than an hour away", code: "too_early")
  }

  // Until the booked time, its assigned class may have nothing to spare, whatever is on the lot. So
  // that's the answer to any plate, unless it's a vehicle of another class.
  found = fleet.vehicles.get(plate)
  class = found?.class else assigned
  is_suitable = found is some(offered) and suits(fleet, trip, assigned, offered, now)
  if (is_suitable or class == assigned) and not room.for_pickup(fleet, trip, class, now) {
    fail no_vehicle()
  }

  vehicle = error.check_field("plate", found, "isn't a vehicle")
  if not is_suitable {
    fail error.conflict(
      "it needs a clean vehicle at its branch, of its assigned class or for a booking a higher one",
      code: "wrong_vehicle",
    )
  }

  fleet.vehicles.put(plate, Vehicle { ..vehicle, place: :out(id) })
  outing = Outing { plate, due: trip.itinerary.ends, expected: trip.itinerary.ends }
  dispatch.save(edit fleet, id, Trip { ..trip, stage: :picked_up(outing), assigned: class }, now)
}

fn suits(fleet: Fleet, trip: Trip, assigned: Str, vehicle: Vehicle, now: Moment) -> Bool {
  class = vehicle.class
  is_allowed = class == assigned or (trip.kind is :booking and fleet.can_stand_in(assigned, class))
  is_here = vehicle.pool() == Pool { branch: trip.itinerary.from, class }
  is_allowed and is_here and now >= vehicle.ready_at(now)
}

pub fn picked_up(fleet: Fleet, id: Str) -> (Trip, Outing) {
  trip = error.found(fleet.trips.get(id))
  :picked_up(outing) = trip.stage else fail wrong_status()
  (trip, outing)
}

// Records a new time for the return, which may also be earlier than the last one.
pub fn delay(edit fleet: Fleet, id: Str, due: Moment, now: Moment) {
  claim if succeeds { keeps_promises(old fleet, fleet, now) }
  claim if succeeds and (old fleet).trips.row(id) is some(was) and was.stage is :picked_up(out) {
    due > out.expected or ledger.takes_only_from_latecomers(old fleet, fleet, was.itinerary.to)
  }

  (trip, outing) = picked_up(fleet, id)
  itinerary.check_return_time(due, now)
  delayed = Trip { ..trip, stage: :picked_up(Outing { ..outing, due, expected: due }) }
  branch = trip.itinerary.to
  if not planner.is_sooner(trip, branch, due) { return dispatch.save(edit fleet, id, delayed, now) }

  class = trip.assigned else panic("a trip that's out has its vehicle's class")
  fleet.trips.put(id, delayed)
  planner.offer_sooner(edit fleet, Pool { branch, class }, now)
}

// A return is recorded whenever and wherever it happens, even if that leaves a branch short.
pub fn take_back(edit fleet: Fleet, id: Str, branch: Str, now: Moment) {
  claim if succeeds { keeps_promises(old fleet, fleet, now) }
  claim if succeeds { has_setback(old fleet, fleet) }
  claim if succeeds {
    (old fleet).trips.row(id) is some(was)
      and was.stage is :picked_up(out)
      and fleet.trips.row(id)
        == Trip { ..was, stage: :returned(Return { plate: out.plate, branch, at: now }) }
      and every other: Text {
        other == id
          or ledger.is_reassigned(old fleet, (old fleet).trips.row(other), fleet.trips.row(other))
      }
  }

  (trip, outing) = picked_up(fleet, id)
  vehicle = fleet.vehicles.get(outing.plate) else panic("a vehicle that's out can't be retired")
  if vehicle.place != :out(id) { panic("a vehicle is on one trip at a time") }
  fleet.vehicles.put(outing.plate, Vehicle {
    ..vehicle,
    place: :cleaning(branch, now + cleaning_time),
  })

  fleet.trips.put(id, Trip {
    ..trip,
    stage: :returned(Return { plate: outing.plate, branch, at: now }),
  })

  prove every pool: Pool, time: Moment {
    trip.pools().has(pool)
      or ledger.stock_of(fleet, pool, time) >= ledger.stock_of(old fleet, pool, time)
  }

  planner.settle_return(edit fleet, trip, Pool { branch, class: vehicle.class }, now)
}

// This changes no stock, but it's when a flagged customer who's at the counter can have the
// vehicle.
pub fn finish_cleaning(edit fleet: Fleet, plate: Str, now: Moment) {
  claim if succeeds { keeps_promises(old fleet, fleet, now) }

  vehicle = fleet.vehicles.get(plate) else panic("a vehicle that's due is there")
  pool = vehicle.pool() else panic("a vehicle is cleaned at a branch")
  fleet.vehicles.put(plate, Vehicle { ..vehicle, place: :parked(pool.branch) })
  planner.offer(edit fleet, [pool], now)
}
