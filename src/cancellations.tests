// Who goes without when a confirmed trip is canceled or lapses, as customers see it.
import server/scenarios { wait }
import ./scenes {
  book, cancel, change, company_with, hold, restart, sign_up, transfer, two_compacts, with_server,
}

with scenarios

test "a latecomer who cancels the trip that was to bring their vehicle goes without" {
  with_server(() => {
    (company, ann, bob) = (two_compacts(), sign_up("ann"), sign_up("bob"))
    anns = book(ann, "north", "north", 30h, 50h)
    inbound = book(bob, "south", "north", 1h, 5h)
    bobs = book(bob, "north", "north", 29h, 49h)
    cancel(bob, inbound)
    expect company.classes([anns, bobs]) == "compact flagged"
  })
}

test "it's the same if that trip is someone else's, is a transfer, or lapses" {
  with_server(() => {
    (company, ann, bob, cyd) = (two_compacts(), sign_up("ann"), sign_up("bob"), sign_up("cyd"))
    way = each("Cyd's", "transfer", "lapse")
    anns = book(ann, "north", "north", 30h, 50h)
    inbound = match way {
      "Cyd's" => book(cyd, "south", "north", 1h, 5h)
      "transfer" => transfer(company.manager, "south", "north", 1h, 5h).text_at("id")
      else => book(bob, "south", "north", 1h, 5h)
    }

    bobs = book(bob, "north", "north", 29h, 49h)
    match way {
      "Cyd's" => cancel(cyd, inbound)
      "transfer" => expect company.manager.post("/transfers/{inbound}/cancel", "").status() == 200
      else => wait(4h)
    }

    expect company.classes([anns, bobs]) == "compact flagged"
  })
}

test "a booking that's changed is promised afresh, and a restart keeps the order" {
  with_server(() => {
    (company, ann, bob) = (two_compacts(), sign_up("ann"), sign_up("bob"))
    bobs = book(bob, "north", "north", 100h, 110h)
    anns = book(ann, "north", "north", 30h, 50h)
    if each(false, true) { restart() }
    inbound = book(bob, "south", "north", 1h, 5h)
    expect change(bob, bobs, "north", "north", 29h, 49h).status() == 200
    restart()
    cancel(bob, inbound)
    expect company.classes([anns, bobs]) == "compact flagged"
  })
}

test "neither confirming nor a refused change is a new promise, but a change to the same times is" {
  with_server(() => {
    (company, ann, bob) = (two_compacts(), sign_up("ann"), sign_up("bob"))
    anns = hold(ann, "north", "north", 30h, 50h).text_at("id")
    inbound = book(bob, "south", "north", 1h, 5h)
    bobs = book(bob, "north", "north", 29h, 49h)
    _ = book(bob, "north", "north", 1h, 2h)
    expect ann.post("/bookings/{anns}/confirm", "").status() == 200
    expect change(ann, anns, "north", "north", 1h, 50h).status() == 409

    is_changed = each(false, true)
    if is_changed {
      expect change(ann, anns, "north", "north", 30h, 50h).status() == 200
    }

    cancel(bob, inbound)
    expect company.classes([anns, bobs])
      == if is_changed { "flagged compact" } else { "compact flagged" }
  })
}

test "an upgraded customer keeps the higher class from a latecomer who booked it" {
  with_server(() => {
    company = company_with([("compact", "north"), ("van", "north"), ("van", "south")])
    (ann, bob) = (sign_up("ann"), sign_up("bob"))
    anns = book(ann, "north", "north", 30h, 50h)
    expect company.manager.delete("/vehicles/0").status() == 204
    inbound = book(bob, "south", "north", 1h, 5h, class: "van")
    bobs = book(bob, "north", "north", 31h, 49h, class: "van")
    cancel(bob, inbound)
    expect company.classes([anns, bobs]) == "van flagged"
    expect ann.get("/bookings/{anns}").int_at("price_cents") == 4_000
  })
}

test "the latecomer goes without at a further branch too" {
  with_server(() => {
    company = company_with([("compact", "north"), ("compact", "west")])
    (ann, bob) = (sign_up("ann"), sign_up("bob"))
    anns = book(ann, "north", "north", 30h, 50h)
    first = book(bob, "west", "south", 1h, 5h)
    second = book(bob, "south", "north", 10h, 15h)
    third = book(bob, "north", "north", 29h, 49h)
    cancel(bob, first)
    expect company.classes([anns, second, third]) == "compact flagged flagged"
  })
}

test "a hold keeps its vehicle from a latecomer, who gets it if the hold ends" {
  with_server(() => {
    (company, ann, bob) = (two_compacts(), sign_up("ann"), sign_up("bob"))
    anns = hold(ann, "north", "north", 30h, 50h).text_at("id")
    inbound = book(bob, "south", "north", 1h, 5h)
    bobs = book(bob, "north", "north", 29h, 49h)
    cancel(bob, inbound)
    expect company.classes([anns, bobs]) == "compact flagged"
    cancel(ann, anns)
    expect company.classes([bobs]) == "compact"
  })
}

test "if a higher class is spare, it goes to the latest pickup, and nobody is flagged" {
  with_server(() => {
    (company, ann, bob) = (two_compacts(), sign_up("ann"), sign_up("bob"))
    company.add_vehicle("V-1", "van", "north")
    anns = book(ann, "north", "north", 30h, 50h)
    inbound = book(bob, "south", "north", 1h, 5h)
    bobs = book(bob, "north", "north", 29h, 49h)
    cancel(bob, inbound)
    expect company.classes([anns, bobs]) == "van compact"
    expect ann.get("/bookings/{anns}").int_at("price_cents") == 4_000
  })
}

test "a transfer gives way if nobody counts on it, and otherwise by when it was scheduled" {
  with_server(() => {
    (company, ann, bob) = (two_compacts(), sign_up("ann"), sign_up("bob"))
    (is_first, is_needed) = (each(false, true), each(false, true))
    inbound = book(bob, "south", "north", 1h, 5h)
    anns = book(ann, "north", "north", 30h, 50h)
    move = transfer(company.manager, "north", "west", 10h, 15h).text_at("id")
    if is_first {
      expect change(ann, anns, "north", "north", 31h, 50h).status() == 200
    }

    if is_needed { _ = book(bob, "west", "west", 20h, 25h) }
    cancel(bob, inbound)
    expect company.classes([move, anns])
      == if is_first and is_needed { "compact flagged" } else { "flagged compact" }
  })
}

test "after a delay, an overdue vehicle or a return elsewhere, the latest pickup goes without" {
  with_server(() => {
    (company, ann, bob, cyd) = (two_compacts(), sign_up("ann"), sign_up("bob"), sign_up("cyd"))
    anns = book(ann, "north", "north", 30h, 50h)
    inbound = book(cyd, "south", "north", 0h, 5h)
    bobs = book(bob, "north", "north", 29h, 49h)
    expect company.pick_up(inbound, "1").status() == 200
    match each("delay", "return", "overdue") {
      "delay" => expect company.delay(inbound, 60h).status() == 200
      "return" => expect company.take_back(inbound, "west").status() == 200
      else => wait(24h)
    }

    expect company.classes([anns, bobs]) == "flagged compact"
  })
}

test "I may stay flagged if sparing me would only flag another who was promised before the rest" {
  with_server(() => {
    company = company_with([("compact", "north"), ("compact", "west")])
    (ann, bob, cyd, dee) = (sign_up("ann"), sign_up("bob"), sign_up("cyd"), sign_up("dee"))
    dees = book(dee, "west", "south", 22h, 23h)
    anns = book(ann, "south", "west", 40h, 41h)
    out = book(cyd, "north", "south", 17h, 18h)
    back = book(cyd, "south", "north", 19h, 20h)
    bobs = book(bob, "north", "north", 59h, 83h)
    for (id, from, to, starts) in [(out, "north", "south", 17h), (back, "south", "north", 19h)] {
      expect change(cyd, id, from, to, starts, starts + 1h).status() == 200
    }

    cancel(dee, dees)
    expect company.classes([anns, bobs, out, back]) == "flagged compact compact compact"
  })
}
