// Who gets a vehicle that comes back sooner than expected, as customers see it.
import server/scenarios { TestClient, wait }
import ./cases {
  book, cancel, classes, company_with, delay, pick_up, this_hour, transfer, two_compacts,
}
import ./scenes { Company, hour, itinerary_json, quote_json, sign_up, with_server }

with scenarios

fn two_at_north() -> Company { company_with([("compact", "north"), ("compact", "north")]) }

// Books north to north until 4, and picks that plate up.
fn send_out(company: Company, by: TestClient, plate: Str) -> Text {
  id = book(by, "north", "north", 0, 4)
  pick_up(company, id, plate)
  id
}

// By a new delay until 4, or by its return.
fn bring_back(company: Company, id: Str) {
  if each(false, true) {
    expect company.take_back(id, "north").status() == 200
  } else {
    delay(company, id, 4)
  }
}

test "when a delay is withdrawn, I get my vehicle back from a latecomer, at the same price" {
  with_server(() => {
    (company, ann, bob, cyd) = (two_at_north(), sign_up("ann"), sign_up("bob"), sign_up("cyd"))
    bobs = send_out(company, bob, "0")
    anns = book(ann, "north", "north", 6, 30)
    cyds = book(cyd, "north", "north", 10, 40)
    expect company.manager.delete("/vehicles/1").status() == 204
    expect classes(company, [anns, cyds]) == "compact flagged"
    delay(company, bobs, 6)
    expect classes(company, [anns, cyds]) == "flagged compact"

    bring_back(company, bobs)
    expect classes(company, [anns, cyds]) == "compact flagged"
    expect ann.get("/bookings/{anns}").int_at("price_cents") == 4_000
    expect cyd.get("/bookings/{cyds}").int_at("price_cents") == 8_000
  })
}

test "a later pickup keeps the vehicle if it was promised first, or someone is counting on it" {
  with_server(() => {
    (company, ann, bob, cyd) = (two_at_north(), sign_up("ann"), sign_up("bob"), sign_up("cyd"))
    bobs = send_out(company, bob, "0")
    (anns, cyds) = if each(false, true) {
      first = book(cyd, "north", "north", 10, 40)
      (book(ann, "north", "north", 6, 30), first)
    } else {
      both = (book(ann, "north", "north", 6, 30), book(cyd, "north", "south", 10, 40))
      _ = book(sign_up("dee"), "south", "south", 50, 60)
      both
    }

    expect company.manager.delete("/vehicles/1").status() == 204
    delay(company, bobs, 6)
    bring_back(company, bobs)
    expect classes(company, [anns, cyds]) == "flagged compact"
  })
}

fn book_between(by: TestClient, from: Str, starts: Moment, ends: Moment) -> Text {
  quoted = by.post("/quotes", itinerary_json("compact", from, "north", starts, ends))
  id = by.post("/bookings", quote_json(quoted)).text_at("id")
  expect by.post("/bookings/{id}/confirm", "").status() == 200
  id
}

test "a return that's two seconds late ends as one that's a second early does" {
  with_server(() => {
    (company, ann, bob, cyd) = (two_compacts(), sign_up("ann"), sign_up("bob"), sign_up("cyd"))
    (start, due) = (hour(this_hour), Clock.now() + 4s)
    bobs = book_between(bob, "north", start, due)
    pick_up(company, bobs, "0")
    anns = book_between(ann, "north", start + 75m, start + 30h)
    inbound = book_between(cyd, "south", start, start + 30m)
    cyds = book(cyd, "north", "north", 2, 40)
    cancel(cyd, inbound)

    is_late = each(false, true)
    wait((if is_late { due + 2s } else { due - 1s }) - Clock.now())
    expect classes(company, [anns, cyds])
      == if is_late { "flagged compact" } else { "compact flagged" }
    expect company.take_back(bobs, "north").status() == 200
    expect classes(company, [anns, cyds]) == "compact flagged"
  })
}

test "a transfer gives up a vehicle that's back in time, unless someone is counting on it" {
  with_server(() => {
    company = two_at_north()
    out = [("bob", "0"), ("cyd", "1")].map(((name, plate)) => {
      id = book(sign_up(name), "north", "north", 0, 3)
      pick_up(company, id, plate)
      id
    })

    anns = book(sign_up("ann"), "north", "north", 5, 30)
    move = transfer(company, "north", "south", 10, 20)
    is_needed = each(false, true)
    if is_needed { _ = book(sign_up("dee"), "south", "south", 30, 40) }
    delay(company, out[0], 6)
    delay(company, out[1], 50)
    expect classes(company, [anns, move]) == "flagged compact"

    expect company.take_back(out[0], "north").status() == 200
    expect classes(company, [anns, move])
      == if is_needed { "flagged compact" } else { "compact flagged" }
  })
}
