// Who gets a vehicle that comes back sooner than expected, as customers see it.
import server/scenarios { TestClient, wait }
import ./scenes {
  book, cancel, Company, company_with, elapsed, hold, refusal, sign_up, transfer, two_compacts,
  with_server,
}

with scenarios

fn two_at_north() -> Company { company_with([("compact", "north"), ("compact", "north")]) }

// Books north to north until 4, and picks that plate up.
fn send_out(company: Company, by: TestClient, plate: Str) -> Text {
  id = book(by, "north", "north", 0h, 4h)
  expect company.pick_up(id, plate).status() == 200
  id
}

// By a new delay until 4, or by its return.
fn bring_back(company: Company, id: Str) {
  if each(false, true) {
    expect company.take_back(id, "north").status() == 200
  } else {
    expect company.delay(id, 4h).status() == 200
  }
}

test "when a delay is withdrawn, I get my vehicle back from a latecomer, at the same price" {
  with_server(() => {
    (company, ann, bob, cyd) = (two_at_north(), sign_up("ann"), sign_up("bob"), sign_up("cyd"))
    bobs = send_out(company, bob, "0")
    anns = book(ann, "north", "north", 6h, 30h)
    cyds = book(cyd, "north", "north", 10h, 40h)
    expect company.manager.delete("/vehicles/1").status() == 204
    expect company.classes([anns, cyds]) == "compact flagged"
    expect company.delay(bobs, 6h).status() == 200
    expect company.classes([anns, cyds]) == "flagged compact"

    bring_back(company, bobs)
    expect company.classes([anns, cyds]) == "compact flagged"
    expect ann.get("/bookings/{anns}").int_at("price_cents") == 4_000
    expect cyd.get("/bookings/{cyds}").int_at("price_cents") == 8_000
  })
}

test "a later pickup keeps the vehicle if it was promised first, or someone is counting on it" {
  with_server(() => {
    (company, ann, bob, cyd) = (two_at_north(), sign_up("ann"), sign_up("bob"), sign_up("cyd"))
    bobs = send_out(company, bob, "0")
    (anns, cyds) = if each(false, true) {
      first = book(cyd, "north", "north", 10h, 40h)
      (book(ann, "north", "north", 6h, 30h), first)
    } else {
      both = (book(ann, "north", "north", 6h, 30h), book(cyd, "north", "south", 10h, 40h))
      _ = book(sign_up("dee"), "south", "south", 50h, 60h)
      both
    }

    expect company.manager.delete("/vehicles/1").status() == 204
    expect company.delay(bobs, 6h).status() == 200
    bring_back(company, bobs)
    expect company.classes([anns, cyds]) == "flagged compact"
  })
}

test "a return that's two seconds late ends as one that's a second early does" {
  with_server(() => {
    (company, ann, bob, cyd) = (two_compacts(), sign_up("ann"), sign_up("bob"), sign_up("cyd"))
    due = elapsed() + 4s
    bobs = book(bob, "north", "north", 0h, due)
    expect company.pick_up(bobs, "0").status() == 200
    anns = book(ann, "north", "north", 75m, 30h)
    inbound = book(cyd, "south", "north", 0h, 30m)
    cyds = book(cyd, "north", "north", 2h, 40h)
    cancel(cyd, inbound)

    is_late = each(false, true)
    wait((if is_late { due + 2s } else { due - 1s }) - elapsed())
    expect company.classes([anns, cyds])
      == if is_late { "flagged compact" } else { "compact flagged" }
    expect company.take_back(bobs, "north").status() == 200
    expect company.classes([anns, cyds]) == "compact flagged"
  })
}

test "a transfer gives up a vehicle that's back in time, unless someone is counting on it" {
  with_server(() => {
    company = two_at_north()
    out = [("bob", "0"), ("cyd", "1")].map(((name, plate)) => {
      id = book(sign_up(name), "north", "north", 0h, 3h)
      expect company.pick_up(id, plate).status() == 200
      id
    })

    anns = book(sign_up("ann"), "north", "north", 5h, 30h)
    move = transfer(company.manager, "north", "south", 10h, 20h).text_at("id")
    is_needed = each(false, true)
    if is_needed { _ = book(sign_up("dee"), "south", "south", 30h, 40h) }
    expect company.delay(out[0], 6h).status() == 200
    expect company.delay(out[1], 50h).status() == 200
    expect company.classes([anns, move]) == "flagged compact"

    expect company.take_back(out[0], "north").status() == 200
    expect company.classes([anns, move])
      == if is_needed { "flagged compact" } else { "compact flagged" }
  })
}

test "a transfer gives way first, then the latest pickup, and then the latest promise" {
  (is_transfer, starts, expected) = each(
    (false, 10h, "compact flagged compact"),
    (false, 12h, "compact compact flagged"),
    (true, 10h, "compact compact flagged"),
  )

  with_server(() => {
    company = company_with([("compact", "north"), ("compact", "north"), ("compact", "north")])
    bob = sign_up("bob")
    bobs = List.filled_by(3, _ => book(bob, "north", "north", 0h, 3h))
    for plate, id in bobs { expect company.pick_up(id, "{plate}").status() == 200 }
    anns = book(sign_up("ann"), "north", "north", 5h, 30h)
    dees = book(sign_up("dee"), "north", "north", 12h, 40h)
    last = if is_transfer {
      transfer(company.manager, "north", "south", starts, 40h).text_at("id")
    } else {
      book(sign_up("cyd"), "north", "north", starts, 40h)
    }

    for n, until in [6h, 6h, 50h] { expect company.delay(bobs[n], until).status() == 200 }
    expect company.classes([anns, dees, last]) == "flagged compact compact"
    expect company.delay(bobs[0], 3h).status() == 200
    expect company.classes([anns, dees, last]) == expected
  })
}

test "a hold that gives way is still held, but can't be confirmed" {
  with_server(() => {
    (company, cyd) = (two_at_north(), sign_up("cyd"))
    bobs = send_out(company, sign_up("bob"), "0")
    anns = book(sign_up("ann"), "north", "north", 6h, 30h)
    cyds = hold(cyd, "north", "north", 10h, 40h).text_at("id")
    expect company.manager.delete("/vehicles/1").status() == 204
    expect company.delay(bobs, 6h).status() == 200
    expect company.classes([anns, cyds]) == "flagged compact"

    expect company.delay(bobs, 4h).status() == 200
    expect company.classes([anns, cyds]) == "compact flagged"
    expect refusal(cyd.post("/bookings/{cyds}/confirm", "")) == "409 no_vehicle"
    expect cyd.get("/bookings/{cyds}").text_at("status") == "held"
  })
}
