// Helpers for the scenes about who has a vehicle, which are written as the tickets' cases are.
import server/scenarios { kill, start, TestClient }
import ./scenes { Company, open_company, quote_json }

// Each vehicle is a class and a branch, and its plate is its place in the list.
pub fn company_with(vehicles: [(Str, Str)]) -> Company {
  company = open_company()
  expect company.manager.put("/branches/west", `{"name":"West"}`).status() == 200
  for plate, (class, branch) in vehicles { company.add_vehicle("{plate}", class, branch) }
  company
}

pub fn two_compacts() -> Company { company_with([("compact", "north"), ("compact", "south")]) }

pub fn book(
  by: TestClient,
  from: Str,
  to: Str,
  starts: Duration,
  ends: Duration,
  class: Str = "compact",
) -> Text {
  scenes.book(by, class, from, to, starts, ends)
}

pub fn transfer(company: Company, from: Str, to: Str, starts: Duration, ends: Duration) -> Text {
  scenes.transfer(company.manager, "compact", from, to, starts, ends).text_at("id")
}

// These two are for a compact, from north to north.
pub fn hold(by: TestClient, starts: Duration, ends: Duration) -> Text {
  scenes.hold(by, "compact", "north", "north", starts, ends).text_at("id")
}

pub fn change(by: TestClient, id: Str, starts: Duration, ends: Duration) -> Int {
  quoted = scenes.quote(by, "compact", "north", "north", starts, ends)
  by.post("/bookings/{id}/change", quote_json(quoted)).status()
}

pub fn cancel(by: TestClient, id: Str) {
  expect by.post("/bookings/{id}/cancel", "").status() == 200
}

pub fn restart() {
  kill()
  start([])
}

// The class that each of these trips will get, or "flagged".
pub fn classes(company: Company, ids: [Str]) -> Text {
  trips = ids.map(id => company.agent.get("/trips/{id}"))
  trips
    .map(trip => {
      if trip.json_at("flagged") == "true" { "flagged" } else { trip.text_at("assigned_class") }
    })
    .join(" ")
}

pub fn pick_up(company: Company, id: Str, plate: Str) {
  expect company.pick_up(id, plate).status() == 200
}

pub fn delay(company: Company, id: Str, until: Duration) {
  expect company.delay(id, until).status() == 200
}
