// A customer who's on the road may move their return to a later time or another branch.
import error
import ./counter
import ./dispatch { no_vehicle }
import ./fleet { Fleet }
import ./itinerary { check_return_time, Itinerary }
import ./ledger { keeps_promises }
import ./planner
import ./room
import ./trip { Outing, Trip }

// Fails unless the trip is out, and isn't yet late.
pub fn extendable(fleet: Fleet, id: Str, now: Moment) -> (Trip, Outing) {
  (trip, outing) = counter.picked_up(fleet, id)
  if trip.itinerary.is_late_at(now) {
    fail error.conflict("it's more than 30 minutes past its return", code: "overdue")
  }

  (trip, outing)
}

// Fails with a 400 unless the return may be moved to that time.
pub fn with_return(booked: Itinerary, to: Str, ends: Moment, now: Moment) -> Itinerary {
  check_return_time(ends, now)
  error.check(ends >= booked.ends, "the return is before the booked one", code: "bad_time")
  Itinerary { ..booked, to, ends }
}

fn extended(trip: Trip, outing: Outing, itinerary: Itinerary) -> Trip {
  Trip { ..trip, itinerary, stage: :picked_up(outing.extended_to(itinerary.ends)) }
}

// `own` are its customer's bookings.
pub fn has_room(fleet: Fleet, id: Str, itinerary: Itinerary, own: [Text], now: Moment) -> Bool {
  (trip, outing) = counter.picked_up(fleet, id)
  room.for_extension(fleet, id, trip, extended(trip, outing, itinerary), own, now)
}

pub fn extend(edit fleet: Fleet, id: Str, itinerary: Itinerary, own: [Text], now: Moment) {
  claim if succeeds { keeps_promises(old fleet, fleet, now) }
  claim if succeeds { ledger.sets_itinerary(old fleet, fleet, id, itinerary) }
  claim if succeeds { ledger.takes_no_vehicle(old fleet, fleet) }
  claim if succeeds {
    (old fleet).trips.row(id) is some(was)
      and was.stage is :picked_up(out)
      and ledger.saves_trip(old fleet, fleet, id, extended(was, out, itinerary))
  }

  (trip, outing) = extendable(fleet, id, now)
  if itinerary != with_return(trip.itinerary, itinerary.to, itinerary.ends, now) {
    panic("an extension moves only the return")
  }

  if not has_room(fleet, id, itinerary, own, now) { fail no_vehicle() }

  // `dispatch.save` would take a later return for a delay, which may upgrade or flag others.
  wanted = extended(trip, outing, itinerary)
  fleet.trips.put(id, wanted)
  planner.offer(edit fleet, trip.pools() + wanted.pools(), now)
}
