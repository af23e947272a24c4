// Helpers for the scenes about who has a vehicle, which are written as the tickets' cases are.
import server/scenarios { kill, start, TestClient }
import ./scenes { Company, open_company, quote_json }

pub const this_hour = 9  // The hours here are counted from the start of the scene.

// Each vehicle is a class and a branch, and its plate is its place in the list.
pub fn company_with(vehicles: [(Str, Str)]) -> Company {
  company = open_company()
  expect company.manager.put("/branches/west", `{"name":"West"}`).status() == 200
  for plate, (class, branch) in vehicles { company.add_vehicle("{plate}", class, branch) }
  company
}

pub fn two_compacts() -> Company { company_with([("compact", "north"), ("compact", "south")]) }

pub fn book(
  by: TestClient,
  from: Str,
  to: Str,
  starts: Int,
  ends: Int,
  class: Str = "compact",
) -> Text {
  scenes.book(by, class, from, to, this_hour + starts, this_hour + ends)
}

pub fn transfer(company: Company, from: Str, to: Str, starts: Int, ends: Int) -> Text {
  scenes.transfer(company.manager, "compact", from, to, this_hour + starts, this_hour + ends)
    .text_at("id")
}

// These two are for a compact, from north to north.
pub fn hold(by: TestClient, starts: Int, ends: Int) -> Text {
  scenes.hold(by, "compact", "north", "north", this_hour + starts, this_hour + ends).text_at("id")
}

pub fn change(by: TestClient, id: Str, starts: Int, ends: Int) -> Int {
  quoted = scenes.quote(by, "compact", "north", "north", this_hour + starts, this_hour + ends)
  by.post("/bookings/{id}/change", quote_json(quoted)).status()
}

pub fn cancel(by: TestClient, id: Str) {
  expect by.post("/bookings/{id}/cancel", "").status() == 200
}

pub fn restart() {
  kill()
  start([])
}

// The class that each of these trips will get, or "flagged".
pub fn classes(company: Company, ids: [Str]) -> Text {
  trips = ids.map(id => company.agent.get("/trips/{id}"))
  trips
    .map(trip => {
      if trip.json_at("flagged") == "true" { "flagged" } else { trip.text_at("assigned_class") }
    })
    .join(" ")
}

pub fn pick_up(company: Company, id: Str, plate: Str) {
  expect company.pick_up(id, plate).status() == 200
}

pub fn delay(company: Company, id: Str, until: Int) {
  expect company.delay(id, this_hour + until).status() == 200
}
