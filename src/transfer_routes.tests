import server/scenarios
import ./scenes { book, open_company, sign_up, transfer, with_server }

with scenarios

test "a manager schedules a transfer, unless it would leave its branch short" {
  with_server(() => {
    (company, ann) = (open_company(), sign_up("ann"))
    company.add_vehicle("C-1", "compact", "north")
    booking = book(ann, "north", "north", 91h, 93h)
    expect transfer(company.agent, "north", "south", 94h, 96h).status() == 403
    expect transfer(company.manager, "north", "north", 94h, 96h).status() == 400
    expect transfer(company.manager, "north", "south", 1h, 3h).text_at("error") == "no_vehicle"

    id = transfer(company.manager, "north", "south", 94h, 96h).text_at("id")
    expect company.stock("south", "compact") == [0, 1]
    expect company.manager.post("/bookings/{id}/cancel", "").status() == 404
    expect company.manager.post("/transfers/{booking}/cancel", "").status() == 404
    expect company.manager.post("/transfers/{id}/cancel", "").text_at("status") == "canceled"
    expect company.stock("south", "compact") == [0]
  })
}

test "a transfer rescues a flagged booking, and is picked up and returned like one" {
  with_server(() => {
    (company, ann) = (open_company(), sign_up("ann"))
    company.add_vehicle("C-1", "compact", "north")
    company.add_vehicle("C-2", "compact", "south")
    booking = book(ann, "south", "south", 11h, 13h)
    expect company.manager.delete("/vehicles/C-2").status() == 204
    expect ann.get("/bookings/{booking}").json_at("flagged") == "true"

    id = transfer(company.manager, "north", "south", 0h, 3h).text_at("id")
    expect ann.get("/bookings/{booking}").json_at("flagged") == "false"
    expect company.pick_up(id, "C-1").text_at("kind") == "transfer"
    expect company.take_back(id, "south").status() == 200
    expect company.stock("south", "compact") == [0, 1, 0, 1]
  })
}
