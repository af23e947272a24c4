// Helpers for the tests that work on a Fleet directly, with no server.
import ./dispatch
import ./fleet { Class, Fleet }
import ./itinerary { Itinerary }
import ./pricing { Rates }
import ./stock { Pool }

pub fn hour(n: Int) -> Moment { Moment.epoch() + 1h * n }

pub fn ranked(rank: Int) -> Class {
  Class { name: "A class", rank, rates: Rates { daily_cents: 1, one_way_cents: 1 } }
}

// Has the classes compact, sedan and van. Each vehicle is a class and a branch, and its plate is
// its place in the list.
pub fn fleet_of(vehicles: [(Str, Str)]) -> Fleet {
  var fleet = Fleet {}
  for rank, code in ["compact", "sedan", "van"] { fleet.classes.put(code, ranked(rank)) }
  for plate, (class, branch) in vehicles {
    dispatch.add_vehicle(edit fleet, "{plate}", Pool { branch, class }, hour(0))
  }

  fleet
}

pub fn plan(class: Str, from: Str, to: Str, starts: Int, ends: Int) -> Itinerary {
  Itinerary { class, from, to, starts: hour(starts), ends: hour(ends) }
}

pub fn book(edit fleet: Fleet, id: Str, itinerary: Itinerary) {
  dispatch.hold(edit fleet, id, itinerary, hour(0))
  dispatch.confirm(edit fleet, id, hour(0))
}

// The class that each of these trips will get, or "flagged".
pub fn classes(fleet: Fleet, ids: [Str]) -> Text {
  ids
    .map(id => ((fleet.trips.get(id) else panic("there's no such trip")).assigned else "flagged"))
    .join(" ")
}
