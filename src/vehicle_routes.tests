import server/scenarios
import ./scenes { open_company, post_vehicle, sign_up, with_server }

with scenarios

test "managers add and retire vehicles, and staff see them in the stock" {
  with_server(() => {
    company = open_company()
    company.add_vehicle("C-1", "compact", "north")
    company.add_vehicle("C-2", "compact", "north")
    company.add_vehicle("V-1", "van", "south")
    expect company.stock("north", "compact") == [2] and company.stock("north", "van") == [0]

    expect company.agent.delete("/vehicles/C-1").status() == 403
    expect company.manager.delete("/vehicles/C-1").status() == 204
    expect company.manager.delete("/vehicles/C-1").status() == 404
    expect company.stock("north", "compact") == [1]

    first = company.agent.get("/vehicles?limit=1")
    expect first.json_at("vehicles.0")
      == `{"plate":"C-2","class":"compact","status":"ready","branch":"north"}`
    second = company.agent.get("/vehicles?cursor={first.text_at("next")}")
    expect second.text_at("vehicles.0.plate") == "V-1"
    expect sign_up("ann").get("/stock/north/compact").status() == 403
    expect company.agent.get("/stock/west/compact").status() == 404
  })
}

test "a vehicle needs a plate of its own, and a class and a branch that exist" {
  with_server(() => {
    company = open_company()
    company.add_vehicle("C-1", "compact", "north")
    expect post_vehicle(company.manager, "C-1", "van", "south").status() == 409
    expect post_vehicle(company.manager, "c-1", "van", "south").text_at("field") == "plate"
    expect post_vehicle(company.manager, "B-1", "bus", "south").text_at("field") == "class"
    expect post_vehicle(company.manager, "V-1", "van", "west").text_at("field") == "branch"
    expect post_vehicle(company.agent, "V-1", "van", "south").status() == 403
  })
}
