// Who goes without when a confirmed trip is canceled or lapses, as customers see it.
import server/scenarios { TestClient }
import ./scenes { Company, open_company, sign_up, with_server }

with scenarios

const this_hour = 9  // The hours here are counted from the start of the scene.

// Each vehicle is a class and a branch, and its plate is its place in the list.
fn company_with(vehicles: [(Str, Str)]) -> Company {
  company = open_company()
  expect company.manager.put("/branches/west", `{"name":"West"}`).status() == 200
  for plate, (class, branch) in vehicles { company.add_vehicle("{plate}", class, branch) }
  company
}

fn two_compacts() -> Company { company_with([("compact", "north"), ("compact", "south")]) }

fn book(
  by: TestClient,
  from: Str,
  to: Str,
  starts: Int,
  ends: Int,
  class: Str = "compact",
) -> Text {
  scenes.book(by, class, from, to, this_hour + starts, this_hour + ends)
}

// The class that each of these trips will get, or "flagged".
fn classes(company: Company, ids: [Str]) -> Text {
  trips = ids.map(id => company.agent.get("/trips/{id}"))
  trips
    .map(trip => {
      if trip.json_at("flagged") == "true" { "flagged" } else { trip.text_at("assigned_class") }
    })
    .join(" ")
}

test "a latecomer who cancels the trip that was to bring their vehicle goes without" {
  with_server(() => {
    (company, ann, bob) = (two_compacts(), sign_up("ann"), sign_up("bob"))
    anns = book(ann, "north", "north", 30, 50)
    inbound = book(bob, "south", "north", 1, 5)
    bobs = book(bob, "north", "north", 29, 49)
    expect bob.post("/bookings/{inbound}/cancel", "").status() == 200
    expect classes(company, [anns, bobs]) == "compact flagged"
  })
}
