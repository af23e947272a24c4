import server/scenarios
import ./scenes { book, open_company, post_vehicle, sign_up, with_server }

with scenarios

test "managers add and retire vehicles, and staff see them in the stock" {
  with_server(() => {
    company = open_company()
    company.add_vehicle("C-1", "compact", "north")
    company.add_vehicle("C-2", "compact", "north")
    company.add_vehicle("V-1", "van", "south")
    expect company.stock("north", "compact") == [2] and company.stock("north", "van") == [0]

    expect company.agent.delete("/vehicles/C-1").status() == 403
    expect company.manager.delete("/vehicles/C-1").status() == 204
    expect company.manager.delete("/vehicles/C-1").status() == 404
    expect company.stock("north", "compact") == [1]

    first = company.agent.get("/vehicles?limit=1")
    expect first.json_at("vehicles.0")
      == `{"plate":"C-2","class":"compact","status":"ready","branch":"north"}`
    second = company.agent.get("/vehicles?cursor={first.text_at("next")}")
    expect second.text_at("vehicles.0.plate") == "V-1"
    expect sign_up("ann").get("/stock/north/compact").status() == 403
    expect company.agent.get("/stock/west/compact").status() == 404
  })
}

test "a vehicle needs a plate of its own, and a class and a branch that exist" {
  with_server(() => {
    company = open_company()
    company.add_vehicle("C-1", "compact", "north")
    expect post_vehicle(company.manager, "C-1", "van", "south").status() == 409
    expect post_vehicle(company.manager, "c-1", "van", "south").text_at("field") == "plate"
    expect post_vehicle(company.manager, "B-1", "bus", "south").text_at("field") == "class"
    expect post_vehicle(company.manager, "V-1", "van", "west").text_at("field") == "branch"
    expect post_vehicle(company.agent, "V-1", "van", "south").status() == 403
  })
}

test "retiring a vehicle upgrades its trips out and back together, at their quoted prices" {
  with_server(() => {
    (company, ann) = (open_company(), sign_up("ann"))
    company.add_vehicle("C-1", "compact", "north")
    company.add_vehicle("V-1", "van", "north")
    out = book(ann, "north", "south", 6h, 30h)
    back = book(ann, "south", "north", 48h, 72h)
    last = book(ann, "north", "north", 96h, 120h, class: "van")
    expect company.manager.delete("/vehicles/C-1").status() == 204
    for (id, cents) in [(out, 6_500), (back, 6_500), (last, 8_000)] {
      booking = ann.get("/bookings/{id}")
      expect booking.text_at("assigned_class") == "van" and booking.int_at("price_cents") == cents
    }
  })
}
