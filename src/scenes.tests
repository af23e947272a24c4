// Helpers for the tests that run the real server on a simulated network, disk and clock.
import json
import time
import server/scenarios { Reply, TestClient, anonymous, as_user, kill, move_clock, start }
import ./main

pub fn with_server(scene: fn()) {
  scenarios.run(main.main, settings: ["ADMIN_NAME=owner", "ADMIN_PASSWORD=owner password"], scene)
}

pub fn restart() {
  kill()
  start([])
}

pub fn refusal(reply: Reply) -> Text { "{reply.status()} {reply.text_at("error")}" }

// ---- People

pub fn sign_up(name: Str) -> TestClient {
  as_user(name).with_login(anonymous().post("/join", "name={name}&password={name}+password", :form))
}

pub fn sign_in_as(name: Str) -> TestClient {
  as_user(name)
    .with_login(anonymous().post("/login", "name={name}&password={name}+password", :form))
}

pub fn member_id(name: Str) -> Text {
  anonymous().post("/login", "name={name}&password={name}+password", :form).text_at("id")
}

pub fn appoint(by: TestClient, name: Str, role: Str) -> Int {
  by.put("/members/{member_id(name)}/role", json.object().put("role", role).finish()).status()
}

// Signs someone up, and has the owner give them a role.
pub fn hire(name: Str, role: Str) -> TestClient {
  person = sign_up(name)
  expect appoint(sign_in_as("owner"), name, role) == 204
  person
}

// ---- The company

pub fn put_class(
  by: TestClient,
  code: Str,
  rank: Int,
  daily_cents: Int,
  one_way_cents: Int = 2_500,
) -> Reply {
  body = json.object().put("name", code).put("rank", rank).put("daily_cents", daily_cents)
  by.put("/classes/{code}", body.put("one_way_cents", one_way_cents).finish())
}

pub data Company { manager: TestClient, agent: TestClient }

// Opens the branches north and south, with the classes compact, sedan and van, and no vehicles.
pub fn open_company() -> Company {
  manager = sign_in_as("owner")
  for code in ["north", "south"] {
    expect manager.put("/branches/{code}", `{"name":"A branch"}`).status() == 200
  }

  for at, code in ["compact", "sedan", "van"] {
    expect put_class(manager, code, at + 1, 4_000 + 2_000 * at).status() == 200
  }

  Company { manager, agent: hire("agent", "agent") }
}

// Opens west too. Each vehicle is a class and a branch, and its plate is its place in the list.
pub fn company_with(vehicles: [(Str, Str)]) -> Company {
  company = open_company()
  expect company.manager.put("/branches/west", `{"name":"West"}`).status() == 200
  for plate, (class, branch) in vehicles { company.add_vehicle("{plate}", class, branch) }
  company
}

pub fn two_compacts() -> Company { company_with([("compact", "north"), ("compact", "south")]) }

pub fn post_vehicle(by: TestClient, plate: Str, class: Str, branch: Str) -> Reply {
  by.post(
    "/vehicles",
    json.object().put("plate", plate).put("class", class).put("branch", branch).finish(),
  )
}

pub fn Company.add_vehicle(self, plate: Str, class: Str, branch: Str) {
  expect post_vehicle(@manager, plate, class, branch).status() == 201
}

// The projected stock, level by level.
pub fn Company.stock(self, branch: Str, class: Str) -> List<Int> {
  reply = @agent.get("/stock/{branch}/{class}")
  List.filled_by(reply.int_at("levels.size"), i => reply.int_at("levels.{i}.stock"))
}

// The class that each of these trips will get, or "flagged".
pub fn Company.classes(self, ids: [Str]) -> Text {
  trips = ids.map(id => @agent.get("/trips/{id}"))
  trips
    .map(trip => {
      if trip.json_at("flagged") == "true" { "flagged" } else { trip.text_at("assigned_class") }
    })
    .join(" ")
}

// ---- The clock

// The helpers count every time from the start of the scene, which is just after `at(0h)`.
pub fn at(since_start: Duration) -> Moment {
  (time.parse("2027-03-01T09:00:00Z") else panic("that's a time")) + since_start
}

pub fn elapsed() -> Duration { Clock.now() - at(0h) }

pub fn skip_to(since_start: Duration) { move_clock(since_start - elapsed()) }

// ---- Trips

fn itinerary_json(from: Str, to: Str, starts: Duration, ends: Duration, class: Str) -> Text {
  places = json.object().put("class", class).put("from", from).put("to", to)
  places.put("pickup_at", "{at(starts)}").put("return_at", "{at(ends)}").finish()
}

pub fn quote(
  by: TestClient,
  from: Str,
  to: Str,
  starts: Duration,
  ends: Duration,
  class: Str = "compact",
) -> Reply {
  by.post("/quotes", itinerary_json(from, to, starts, ends, class))
}

pub fn quote_json(quoted: Reply) -> Text {
  json.object().put("quote", quoted.text_at("id")).finish()
}

pub fn hold(
  by: TestClient,
  from: Str,
  to: Str,
  starts: Duration,
  ends: Duration,
  class: Str = "compact",
) -> Reply {
  by.post("/bookings", quote_json(quote(by, from, to, starts, ends, class)))
}

// Holds and confirms, and returns the booking's id.
pub fn book(
  by: TestClient,
  from: Str,
  to: Str,
  starts: Duration,
  ends: Duration,
  class: Str = "compact",
) -> Text {
  id = hold(by, from, to, starts, ends, class).text_at("id")
  expect by.post("/bookings/{id}/confirm", "").text_at("status") == "confirmed"
  id
}

pub fn change(
  by: TestClient,
  id: Str,
  from: Str,
  to: Str,
  starts: Duration,
  ends: Duration,
  class: Str = "compact",
) -> Reply {
  by.post("/bookings/{id}/change", quote_json(quote(by, from, to, starts, ends, class)))
}

pub fn cancel(by: TestClient, id: Str) {
  expect by.post("/bookings/{id}/cancel", "").status() == 200
}

pub fn transfer(
  by: TestClient,
  from: Str,
  to: Str,
  starts: Duration,
  ends: Duration,
  class: Str = "compact",
) -> Reply {
  by.post("/transfers", itinerary_json(from, to, starts, ends, class))
}

pub fn extension_json(to: Str, time: Duration) -> Text {
  json.object().put("return_at", "{at(time)}").put("to", to).finish()
}

pub fn Company.pick_up(self, id: Str, plate: Str) -> Reply {
  @agent.post("/trips/{id}/pickup", json.object().put("plate", plate).finish())
}

pub fn Company.take_back(self, id: Str, branch: Str) -> Reply {
  @agent.post("/trips/{id}/return", json.object().put("branch", branch).finish())
}

pub fn Company.delay(self, id: Str, until: Duration) -> Reply {
  @agent.post("/trips/{id}/delay", json.object().put("expected_at", "{at(until)}").finish())
}
