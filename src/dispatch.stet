// What can happen to a trip. Each function fails with the reply for the client if it's refused.
import error
import ./fleet { Fleet }
import ./itinerary { Itinerary }
import ./planner
import ./trip { Stage, Trip }

const hold_lifetime = 15m

fn no_vehicle() -> error.Error {
  error.conflict("a branch would be left short of a vehicle", code: "no_vehicle")
}

fn wrong_status() -> error.Error {
  error.conflict("its status doesn't allow that", code: "wrong_status")
}

// The job that acts on a deadline can run late, so each action checks the deadline too.
fn upcoming(fleet: Fleet, id: Str, now: Moment) -> Trip {
  claim if succeeds {
    result.is_upcoming() and not (result.stage is :held(until) and now >= until)
  }

  trip = error.found(fleet.trips.get(id))
  is_past_deadline = trip.deadline() is some(deadline) and now >= deadline
  if not trip.is_upcoming() or is_past_deadline { fail wrong_status() }
  trip
}

fn new_hold(itinerary: Itinerary, now: Moment) -> Trip {
  Trip { itinerary, stage: :held(min(now + hold_lifetime, itinerary.ends)) }
}

pub fn can_hold(fleet: Fleet, itinerary: Itinerary, now: Moment) -> Bool {
  planner.fits(fleet, none, new_hold(itinerary, now), now)
}

pub fn hold(edit fleet: Fleet, id: Str, itinerary: Itinerary, now: Moment) {
  if not can_hold(fleet, itinerary, now) { fail no_vehicle() }
  fleet.trips.insert(id, new_hold(itinerary, now))
}

// This needs no test of the stock, since confirming a hold lowers none.
pub fn confirm(edit fleet: Fleet, id: Str, now: Moment) {
  trip = upcoming(fleet, id, now)
  fleet.trips.put(id, Trip { ..trip, stage: :confirmed })
}

// A hold that's changed gets no more time.
pub fn change(edit fleet: Fleet, id: Str, itinerary: Itinerary, now: Moment) {
  trip = upcoming(fleet, id, now)
  stage = if trip.stage is :held(until) {
    Stage.held(min(until, itinerary.ends))
  } else {
    trip.stage
  }

  changed = Trip { ..trip, itinerary, stage }
  if not planner.fits(fleet, trip, changed, now) { fail no_vehicle() }
  fleet.trips.put(id, changed)
}

pub fn pass_deadline(edit fleet: Fleet, id: Str) {
  trip = fleet.trips.get(id) else panic("a trip that's due is there")
  fleet.trips.put(id, Trip { ..trip, stage: :expired })
}
