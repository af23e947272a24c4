// A customer who's waiting for a flagged transfer to bring their vehicle keeps their place.
import server/scenarios { TestClient }
import ./cases { book, cancel, change, classes, company_with, delay, pick_up, this_hour, transfer }
import ./rentals { extension_json, refusal }
import ./scenes { Company, hold, hour, quote, quote_json, sign_up, with_server }

with scenarios

data Scene {
  company: Company,
  bob: TestClient,
  bobs: Text,
  move: Text,
  cyd: TestClient,
  cyds: Text,
}

// Bob has north's only compact until 4. A transfer is to take it south, where Cyd has booked it, or
// else where another is to take it on to her.
fn awaited(at: Str = "south") -> Scene {
  (company, bob, cyd) = (company_with([("compact", "north")]), sign_up("bob"), sign_up("cyd"))
  bobs = book(bob, "north", "north", 0, 4)
  pick_up(company, bobs, "0")
  move = transfer(company, "north", "south", 6, 20)
  if at != "south" { _ = transfer(company, "south", at, 22, 24) }
  cyds = book(cyd, at, at, 30, 40)
  delay(company, bobs, 10)
  expect classes(company, [move]) == "flagged"
  Scene { company, bob, bobs, move, cyd, cyds }
}

fn hold_later(by: TestClient) -> Int {
  hold(by, "compact", "north", "north", this_hour + 50, this_hour + 60).status()
}

test "no hold or extension takes the vehicle that a transfer is to bring me" {
  with_server(() => {
    Scene { company, bob, bobs, move, cyds, .. } = awaited(at: each("south", "west"))
    expect classes(company, [cyds]) == "flagged"
    ann = sign_up("ann")
    asked = quote(ann, "compact", "north", "north", this_hour + 50, this_hour + 60)
    expect asked.json_at("available") == "false"
    expect refusal(ann.post("/bookings", quote_json(asked))) == "409 no_vehicle"

    // The delay covers the first of these.
    for until in [8, 60] {
      quoted = bob.post("/bookings/{bobs}/quote", extension_json("north", hour(this_hour + until)))
      expect quoted.json_at("available") == "false"
      expect refusal(bob.post("/bookings/{bobs}/extend", quote_json(quoted))) == "409 no_vehicle"
    }

    delay(company, bobs, 4)
    expect classes(company, [move, cyds]) == "compact compact"
  })
}

test "nor does a change" {
  with_server(() => {
    (scene, ann) = (awaited(), sign_up("ann"))
    scene.company.add_vehicle("V-1", "van", "west")
    anns = book(ann, "west", "west", 50, 60, "van")
    expect change(ann, anns, 50, 60) == 409
  })
}

test "nor does a better vehicle at the counter" {
  with_server(() => {
    company =
      company_with([("van", "north"), ("van", "north"), ("compact", "north"), ("van", "south")])
    (ann, cyd) = (sign_up("ann"), sign_up("cyd"))
    bobs = book(sign_up("bob"), "north", "north", 0, 4, "van")
    pick_up(company, bobs, "0")
    anns = book(ann, "north", "north", 0, 7)
    _ = book(ann, "north", "north", 8, 9, "van")
    moved = scenes.transfer(company.manager, "van", "north", "south", this_hour + 6, this_hour + 20)
    cyds = book(cyd, "south", "south", 30, 40, "van")

    // The other van is needed at 8, so the transfer can't have it. It's waiting for one from 6.
    delay(company, bobs, 10)
    expect company.manager.delete("/vehicles/3").status() == 204
    expect classes(company, [moved.text_at("id"), cyds]) == "flagged flagged"
    expect refusal(company.pick_up(anns, "1")) == "409 no_vehicle"
    cancel(cyd, cyds)
    expect company.pick_up(anns, "1").status() == 200
  })
}

test "a transfer keeps no place once it's canceled, or nobody is waiting for it" {
  with_server(() => {
    Scene { company, move, cyd, cyds, .. } = awaited(at: each("south", "west"))
    if each(false, true) {
      expect company.manager.post("/transfers/{move}/cancel", "").status() == 200
    } else {
      cancel(cyd, cyds)
    }

    expect hold_later(sign_up("ann")) == 201
  })
}

test "a new transfer, or a change to a flagged booking, may still take that vehicle" {
  with_server(() => {
    Scene { company, cyd, cyds, .. } = awaited()
    if each(false, true) {
      expect classes(company, [transfer(company, "north", "west", 50, 60)]) == "compact"
    } else {
      expect change(cyd, cyds, 50, 60) == 200
    }
  })
}

test "transfers that only wait for each other keep no place" {
  with_server(() => {
    expect awaited(at: "north").company.agent.get("/flagged").int_at("trips.size") == 2
    expect hold_later(sign_up("ann")) == 201
  })
}
