// Helpers for the tests that run the real server on a simulated network, disk and clock.
import json
import server/scenarios { Reply, TestClient, anonymous, as_user }
import ./main

pub fn with_server(scene: fn()) {
  scenarios.run(main.main, settings: ["ADMIN_NAME=owner", "ADMIN_PASSWORD=owner password"], scene)
}

pub fn sign_up(name: Str) -> TestClient {
  as_user(name).with_login(anonymous().post("/join", "name={name}&password={name}+password", :form))
}

pub fn sign_in_as(name: Str) -> TestClient {
  as_user(name)
    .with_login(anonymous().post("/login", "name={name}&password={name}+password", :form))
}

pub fn member_id(name: Str) -> Text {
  anonymous().post("/login", "name={name}&password={name}+password", :form).text_at("id")
}

pub fn appoint(by: TestClient, name: Str, role: Str) -> Int {
  by.put("/members/{member_id(name)}/role", json.object().put("role", role).finish()).status()
}

// Signs someone up, and has the owner give them a role.
pub fn hire(name: Str, role: Str) -> TestClient {
  person = sign_up(name)
  expect appoint(sign_in_as("owner"), name, role) == 204
  person
}

pub fn put_class(by: TestClient, code: Str, rank: Int, daily_cents: Int) -> Reply {
  body = json.object().put("name", code).put("rank", rank).put("daily_cents", daily_cents)
  by.put("/classes/{code}", body.put("one_way_cents", 2_500).finish())
}
