// What can happen to a trip. Each function fails with the reply for the client if it's refused.
import error
import ./fleet { Fleet }
import ./itinerary { Itinerary }
import ./planner
import ./trip { Trip }

const hold_lifetime = 15m

fn no_vehicle() -> error.Error {
  error.conflict("a branch would be left short of a vehicle", code: "no_vehicle")
}

fn new_hold(itinerary: Itinerary, now: Moment) -> Trip {
  Trip { itinerary, stage: :held(min(now + hold_lifetime, itinerary.ends)) }
}

pub fn can_hold(fleet: Fleet, itinerary: Itinerary, now: Moment) -> Bool {
  planner.fits(fleet, none, new_hold(itinerary, now), now)
}

pub fn hold(edit fleet: Fleet, id: Str, itinerary: Itinerary, now: Moment) {
  if not can_hold(fleet, itinerary, now) { fail no_vehicle() }
  fleet.trips.insert(id, new_hold(itinerary, now))
}
