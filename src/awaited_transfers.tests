// A customer who's waiting for a flagged transfer to bring their vehicle keeps their place.
import server/scenarios { TestClient }
import ./scenes {
  book, cancel, change, Company, company_with, extension_json, hold, quote, quote_json, refusal,
  sign_up, transfer, with_server,
}

with scenarios

data Scene {
  company: Company,
  bob: TestClient,
  bobs: Text,
  move: Text,
  cyd: TestClient,
  cyds: Text,
}

// Bob has north's only compact until 4. A transfer is to take it south, where Cyd has booked it, or
// else where another is to take it on to her.
fn awaited(at: Str = "south") -> Scene {
  (company, bob, cyd) = (company_with([("compact", "north")]), sign_up("bob"), sign_up("cyd"))
  bobs = book(bob, "north", "north", 0h, 4h)
  expect company.pick_up(bobs, "0").status() == 200
  move = transfer(company.manager, "north", "south", 6h, 20h).text_at("id")
  if at != "south" {
    expect transfer(company.manager, "south", at, 22h, 24h).status() == 201
  }

  cyds = book(cyd, at, at, 30h, 40h)
  expect company.delay(bobs, 10h).status() == 200
  expect company.classes([move]) == "flagged"
  Scene { company, bob, bobs, move, cyd, cyds }
}

fn hold_later(by: TestClient) -> Int { hold(by, "north", "north", 50h, 60h).status() }

test "no hold or extension takes the vehicle that a transfer is to bring me" {
  with_server(() => {
    Scene { company, bob, bobs, move, cyds, .. } = awaited(at: each("south", "west"))
    expect company.classes([cyds]) == "flagged"
    ann = sign_up("ann")
    asked = quote(ann, "north", "north", 50h, 60h)
    expect asked.json_at("available") == "false"
    expect refusal(ann.post("/bookings", quote_json(asked))) == "409 no_vehicle"

    // The delay covers the first of these.
    for until in [8h, 60h] {
      quoted = bob.post("/bookings/{bobs}/quote", extension_json("north", until))
      expect quoted.json_at("available") == "false"
      expect refusal(bob.post("/bookings/{bobs}/extend", quote_json(quoted))) == "409 no_vehicle"
    }

    expect company.delay(bobs, 4h).status() == 200
    expect company.classes([move, cyds]) == "compact compact"
  })
}

test "nor does a change" {
  with_server(() => {
    (scene, ann) = (awaited(), sign_up("ann"))
    scene.company.add_vehicle("V-1", "van", "west")
    anns = book(ann, "west", "west", 50h, 60h, class: "van")
    expect change(ann, anns, "north", "north", 50h, 60h).status() == 409
  })
}

test "nor does a better vehicle at the counter" {
  with_server(() => {
    company =
      company_with([("van", "north"), ("van", "north"), ("compact", "north"), ("van", "south")])
    (ann, cyd) = (sign_up("ann"), sign_up("cyd"))
    bobs = book(sign_up("bob"), "north", "north", 0h, 4h, class: "van")
    expect company.pick_up(bobs, "0").status() == 200
    anns = book(ann, "north", "north", 0h, 7h)
    _ = book(ann, "north", "north", 8h, 9h, class: "van")
    moved = transfer(company.manager, "north", "south", 6h, 20h, class: "van")
    cyds = book(cyd, "south", "south", 30h, 40h, class: "van")

    // The other van is needed at 8, so the transfer can't have it. It's waiting for one from 6.
    expect company.delay(bobs, 10h).status() == 200
    expect company.manager.delete("/vehicles/3").status() == 204
    expect company.classes([moved.text_at("id"), cyds]) == "flagged flagged"
    expect refusal(company.pick_up(anns, "1")) == "409 no_vehicle"
    cancel(cyd, cyds)
    expect company.pick_up(anns, "1").status() == 200
  })
}

test "a transfer keeps no place once it's canceled, or nobody is waiting for it" {
  with_server(() => {
    Scene { company, move, cyd, cyds, .. } = awaited(at: each("south", "west"))
    if each(false, true) {
      expect company.manager.post("/transfers/{move}/cancel", "").status() == 200
    } else {
      cancel(cyd, cyds)
    }

    expect hold_later(sign_up("ann")) == 201
  })
}

test "a new transfer, or a change to a flagged booking, may still take that vehicle" {
  with_server(() => {
    Scene { company, cyd, cyds, .. } = awaited()
    if each(false, true) {
      expect company.classes([transfer(company.manager, "north", "west", 50h, 60h).text_at("id")])
        == "compact"
    } else {
      expect change(cyd, cyds, "north", "north", 50h, 60h).status() == 200
    }
  })
}

test "transfers that only wait for each other keep no place" {
  with_server(() => {
    expect awaited(at: "north").company.agent.get("/flagged").int_at("trips.size") == 2
    expect hold_later(sign_up("ann")) == 201
  })
}

test "a transfer keeps its place for a booking of its own class, even if it would come too late" {
  with_server(() => {
    class = each("compact", "van")
    company = company_with([("compact", "north"), (class, "south")])
    bobs = book(sign_up("bob"), "north", "north", 0h, 4h)
    expect company.pick_up(bobs, "0").status() == 200
    move = transfer(company.manager, "north", "south", 6h, 20h).text_at("id")
    cyds = book(sign_up("cyd"), "south", "south", 2h, 5h, class)
    expect company.manager.delete("/vehicles/1").status() == 204
    expect company.delay(bobs, 10h).status() == 200
    expect company.classes([cyds, move]) == "flagged flagged"

    held = hold(sign_up("ann"), "north", "north", 50h, 60h)
    expect if class == "van" { held.status() == 201 } else { refusal(held) == "409 no_vehicle" }
  })
}
