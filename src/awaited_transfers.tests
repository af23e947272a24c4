// A customer who's waiting for a flagged transfer to bring their vehicle keeps their place.
import server/scenarios { TestClient }
import ./cases { book, cancel, change, classes, company_with, delay, pick_up, transfer }
import ./rentals { extension_json, refusal }
import ./scenes { Company, hold, quote, quote_json, sign_up, with_server }

with scenarios

data Scene {
  company: Company,
  bob: TestClient,
  bobs: Text,
  move: Text,
  cyd: TestClient,
  cyds: Text,
}

// Bob has north's only compact until 4. A transfer is to take it south, where Cyd has booked it, or
// else where another is to take it on to her.
fn awaited(at: Str = "south") -> Scene {
  (company, bob, cyd) = (company_with([("compact", "north")]), sign_up("bob"), sign_up("cyd"))
  bobs = book(bob, "north", "north", 0h, 4h)
  pick_up(company, bobs, "0")
  move = transfer(company, "north", "south", 6h, 20h)
  if at != "south" { _ = transfer(company, "south", at, 22h, 24h) }
  cyds = book(cyd, at, at, 30h, 40h)
  delay(company, bobs, 10h)
  expect classes(company, [move]) == "flagged"
  Scene { company, bob, bobs, move, cyd, cyds }
}

fn hold_later(by: TestClient) -> Int { hold(by, "compact", "north", "north", 50h, 60h).status() }

test "no hold or extension takes the vehicle that a transfer is to bring me" {
  with_server(() => {
    Scene { company, bob, bobs, move, cyds, .. } = awaited(at: each("south", "west"))
    expect classes(company, [cyds]) == "flagged"
    ann = sign_up("ann")
    asked = quote(ann, "compact", "north", "north", 50h, 60h)
    expect asked.json_at("available") == "false"
    expect refusal(ann.post("/bookings", quote_json(asked))) == "409 no_vehicle"

    // The delay covers the first of these.
    for until in [8h, 60h] {
      quoted = bob.post("/bookings/{bobs}/quote", extension_json("north", until))
      expect quoted.json_at("available") == "false"
      expect refusal(bob.post("/bookings/{bobs}/extend", quote_json(quoted))) == "409 no_vehicle"
    }

    delay(company, bobs, 4h)
    expect classes(company, [move, cyds]) == "compact compact"
  })
}

test "nor does a change" {
  with_server(() => {
    (scene, ann) = (awaited(), sign_up("ann"))
    scene.company.add_vehicle("V-1", "van", "west")
    anns = book(ann, "west", "west", 50h, 60h, "van")
    expect change(ann, anns, 50h, 60h) == 409
  })
}

test "nor does a better vehicle at the counter" {
  with_server(() => {
    company =
      company_with([("van", "north"), ("van", "north"), ("compact", "north"), ("van", "south")])
    (ann, cyd) = (sign_up("ann"), sign_up("cyd"))
    bobs = book(sign_up("bob"), "north", "north", 0h, 4h, "van")
    pick_up(company, bobs, "0")
    anns = book(ann, "north", "north", 0h, 7h)
    _ = book(ann, "north", "north", 8h, 9h, "van")
    moved = scenes.transfer(company.manager, "van", "north", "south", 6h, 20h)
    cyds = book(cyd, "south", "south", 30h, 40h, "van")

    // The other van is needed at 8, so the transfer can't have it. It's waiting for one from 6.
    delay(company, bobs, 10h)
    expect company.manager.delete("/vehicles/3").status() == 204
    expect classes(company, [moved.text_at("id"), cyds]) == "flagged flagged"
    expect refusal(company.pick_up(anns, "1")) == "409 no_vehicle"
    cancel(cyd, cyds)
    expect company.pick_up(anns, "1").status() == 200
  })
}

test "a transfer keeps no place once it's canceled, or nobody is waiting for it" {
  with_server(() => {
    Scene { company, move, cyd, cyds, .. } = awaited(at: each("south", "west"))
    if each(false, true) {
      expect company.manager.post("/transfers/{move}/cancel", "").status() == 200
    } else {
      cancel(cyd, cyds)
    }

    expect hold_later(sign_up("ann")) == 201
  })
}

test "a new transfer, or a change to a flagged booking, may still take that vehicle" {
  with_server(() => {
    Scene { company, cyd, cyds, .. } = awaited()
    if each(false, true) {
      expect classes(company, [transfer(company, "north", "west", 50h, 60h)]) == "compact"
    } else {
      expect change(cyd, cyds, 50h, 60h) == 200
    }
  })
}

test "transfers that only wait for each other keep no place" {
  with_server(() => {
    expect awaited(at: "north").company.agent.get("/flagged").int_at("trips.size") == 2
    expect hold_later(sign_up("ann")) == 201
  })
}
