import tasks
import server/scenarios { move_clock, Reply, wait }
import ./scenes {
  book, company_with, hold, member_id, open_company, quote, quote_json, restart, sign_up, transfer,
  with_server,
}

with scenarios

test "a vehicle is picked up, returned, cleaned and picked up again" {
  with_server(() => {
    (company, ann, bo) = (open_company(), sign_up("ann"), sign_up("bo"))
    company.add_vehicle("C-1", "compact", "north")
    first = book(ann, "north", "south", 0h, 1h)
    second = book(bo, "south", "south", 2h, 3h)
    expect company.agent.get("/branches/north/trips").int_at("trips.size") == 1
    expect company.agent.get("/branches/south/trips").int_at("trips.size") == 2

    expect ann.post("/trips/{first}/pickup", `{"plate":"C-1"}`).status() == 403
    expect company.take_back(first, "south").text_at("error") == "wrong_status"
    expect company.pick_up(first, "C-1").text_at("status") == "picked_up"
    expect ann.post("/bookings/{first}/cancel", "").text_at("error") == "wrong_status"
    expect company.manager.delete("/vehicles/C-1").text_at("error") == "vehicle_out"
    expect company.stock("north", "compact") == [0]

    move_clock(30m)
    expect company.take_back(first, "west").text_at("field") == "branch"
    expect company.take_back(first, "south").text_at("status") == "returned"
    expect company.take_back(first, "south").status() == 409
    expect company.agent.get("/vehicles").text_at("vehicles.0.status") == "cleaning"
    expect company.pick_up(second, "C-1").text_at("error") == "too_early"

    move_clock(45m)
    expect company.pick_up(second, "C-1").text_at("error") == "no_vehicle"
    wait(16m)
    expect company.agent.get("/vehicles").text_at("vehicles.0.status") == "ready"
    expect company.pick_up(second, "C-1").text_at("plate") == "C-1"
  })
}

test "a pickup needs a confirmed booking, and a clean vehicle at its branch" {
  with_server(() => {
    (company, ann) = (open_company(), sign_up("ann"))
    for plate in ["C-1", "C-2"] { company.add_vehicle(plate, "compact", "north") }
    company.add_vehicle("C-3", "compact", "south")
    company.add_vehicle("V-1", "van", "south")
    earlier = book(ann, "north", "north", 0h, 1h)
    expect company.pick_up(earlier, "C-1").status() == 200
    expect company.take_back(earlier, "north").status() == 200

    id = hold(ann, "north", "south", 0h, 3h).text_at("id")
    expect company.pick_up(id, "C-2").text_at("error") == "wrong_status"
    expect ann.post("/bookings/{id}/confirm", "").status() == 200
    for plate in ["C-1", "C-3", "V-1"] {
      expect company.pick_up(id, plate).text_at("error") == "wrong_vehicle"
    }

    expect company.pick_up(id, "X-1").text_at("field") == "plate"
    expect company.pick_up(id, "C-2").status() == 200
  })
}

test "a return to the wrong branch upgrades whoever was counting on it" {
  with_server(() => {
    (company, ann, bo) = (open_company(), sign_up("ann"), sign_up("bo"))
    company.add_vehicle("C-1", "compact", "north")
    company.add_vehicle("V-1", "van", "south")
    first = book(ann, "north", "south", 0h, 3h)
    second = book(bo, "south", "south", 11h, 13h)
    expect company.pick_up(first, "C-1").status() == 200
    expect company.take_back(first, "north").text_at("returned_to") == "north"
    expect company.agent.get("/trips/{second}").text_at("assigned_class") == "van"
    expect company.stock("north", "compact") == [0, 1]
  })
}

test "when two agents hand over the same vehicle at once, one is refused" {
  with_server(() => {
    (company, ann) = (open_company(), sign_up("ann"))
    for plate in ["C-1", "C-2"] { company.add_vehicle(plate, "compact", "north") }
    ids = List.filled_by(2, _ => book(ann, "north", "south", 0h, 3h))
    statuses =
      simulate(only: [], () => tasks.map_index(2, i => company.pick_up(ids[i], "C-1").status()))
    expect statuses.sorted() == [200, 409]
  })
}

test "a late return upgrades the next customer, who pays what they were quoted" {
  with_server(() => {
    (company, ann, bo) = (open_company(), sign_up("ann"), sign_up("bo"))
    company.add_vehicle("C-1", "compact", "north")
    company.add_vehicle("V-1", "van", "south")
    first = book(ann, "north", "south", 0h, 1h)
    second = book(bo, "south", "south", 2h, 5h)
    expect company.delay(first, 4h).text_at("error") == "wrong_status"
    expect company.pick_up(first, "C-1").status() == 200
    expect company.delay(first, -1h).text_at("error") == "bad_time"
    expect company.delay(first, 4h).text_at("expected_at") == "2027-03-01T13:00:00.000Z"

    move_clock(2h)
    expect company.pick_up(second, "V-1").status() == 200
    expect company.take_back(second, "south").status() == 200
    done = bo.get("/bookings/{second}")
    expect done.text_at("assigned_class") == "van" and done.int_at("price_cents") == 4_000
  })
}

test "an overdue vehicle is noticed with no word, and its next customer waits for it" {
  with_server(() => {
    (company, ann, bo) = (open_company(), sign_up("ann"), sign_up("bo"))
    company.add_vehicle("C-1", "compact", "north")
    first = book(ann, "north", "south", 0h, 1h)
    second = book(bo, "south", "south", 2h, 21h)
    expect company.pick_up(first, "C-1").status() == 200
    wait(61m, jumps: 5)
    expect company.agent.get("/flagged").text_at("trips.0.id") == second

    wait(4h, jumps: 10)
    expect company.take_back(first, "south").status() == 200
    expect company.pick_up(second, "C-1").text_at("error") == "no_vehicle"
    expect hold(ann, "south", "south", 7h, 8h).text_at("error") == "no_vehicle"

    // Bo has two hours from when it's clean, though his booked time is long past.
    wait(2h, jumps: 10)
    expect company.pick_up(second, "C-1").status() == 200
  })
}

test "a flagged customer can't change their booking to get ahead of another in the queue" {
  with_server(() => {
    (company, ann, bo) = (open_company(), sign_up("ann"), sign_up("bo"))
    late = ["C-1", "C-2"].map(plate => {
      company.add_vehicle(plate, "compact", "north")
      id = book(ann, "north", "north", 0h, 1h)
      expect company.pick_up(id, plate).status() == 200
      id
    })

    first = book(ann, "north", "north", 2h, 21h)
    second = book(bo, "north", "north", 3h, 21h)
    expect company.delay(late[0], 4h).status() == 200
    expect company.delay(late[1], 90h).status() == 200
    expect company.agent.get("/flagged").int_at("trips.size") == 2

    // One vehicle is ready at 14, and Ann is first in line for it.
    for_bo = quote_json(quote(bo, "north", "north", 5h, 21h))
    expect bo.post("/bookings/{second}/change", for_bo).status() == 409
    for_ann = quote_json(quote(ann, "north", "north", 5h, 21h))
    expect ann.post("/bookings/{first}/change", for_ann).text_at("assigned_class") == "compact"
  })
}

test "a booking lapses two hours after its pickup time, or if it's flagged, at its return time" {
  with_server(() => {
    (company, ann, bo) = (open_company(), sign_up("ann"), sign_up("bo"))
    company.add_vehicle("C-1", "compact", "north")
    first = book(ann, "north", "south", 1h, 11h)
    second = book(bo, "south", "south", 12h, 21h)
    wait(179m, jumps: 5)
    expect ann.get("/bookings/{first}").text_at("status") == "confirmed"

    wait(2m)
    expect ann.get("/bookings/{first}").text_at("status") == "lapsed"
    expect company.stock("north", "compact") == [1]
    wait(17h, jumps: 5)
    expect bo.get("/bookings/{second}").json_at("flagged") == "true"
    wait(1h, jumps: 5)
    expect bo.get("/bookings/{second}").text_at("status") == "lapsed"
  })
}

test "a trip out and a trip back are cleared together, at their quoted prices" {
  with_server(() => {
    (company, ann) = (open_company(), sign_up("ann"))
    company.add_vehicle("C-1", "compact", "north")
    first = book(ann, "north", "north", 0h, 4h)
    out = book(ann, "north", "south", 6h, 30h)
    back = book(ann, "south", "north", 48h, 72h)
    last = book(ann, "north", "north", 96h, 120h)
    expect company.pick_up(first, "C-1").status() == 200
    expect company.delay(first, 8h).status() == 200
    expect company.agent.get("/flagged").int_at("trips.size") == 2

    is_returned = each(false, true)
    reply = if is_returned { company.take_back(first, "north") } else { company.delay(first, 4h) }
    expect reply.status() == 200
    expect company.agent.get("/flagged").int_at("trips.size") == 0
    for (id, cents) in [(out, 6_500), (back, 6_500), (last, 4_000)] {
      booking = ann.get("/bookings/{id}")
      expect booking.text_at("assigned_class") == "compact"
      expect booking.int_at("price_cents") == cents
    }

    if not is_returned { expect company.take_back(first, "north").status() == 200 }
    wait(6h, jumps: 5)
    expect company.pick_up(out, "C-1").status() == 200
  })
}

test "staff see whose booking it is, and no other customer does" {
  with_server(() => {
    (company, ann, bob) = (open_company(), sign_up("ann"), sign_up("bob"))
    for plate in ["C-1", "C-2"] { company.add_vehicle(plate, "compact", "north") }
    anns = book(ann, "north", "north", 5h, 9h)
    move = transfer(company.manager, "north", "south", 20h, 30h).text_at("id")
    for plate in ["C-1", "C-2"] {
      expect company.manager.delete("/vehicles/{plate}").status() == 204
    }

    if each(false, true) { restart() }

    customer = member_id("ann")
    for (by, path, row) in [
      (company.agent, "/flagged", "trips.0."),
      (company.agent, "/branches/north/trips", "trips.0."),
      (company.agent, "/trips/{anns}", ""),
      (company.agent, "/bookings/{anns}", ""),
      (ann, "/bookings/{anns}", ""),
    ] {
      reply = by.get(path)
      expect reply.text_at("{row}id") == anns and reply.text_at("{row}customer") == customer
      expect reply.text_at("{row}customer_name") == "ann"
      expect bob.get(path).status() == if path.starts_with("/bookings") { 404 } else { 403 }
    }

    for shown in [
      company.agent.get("/flagged").json_at("trips.1"),
      company.agent.get("/branches/north/trips").json_at("trips.1"),
      company.agent.get("/trips/{move}").body,
    ] {
      expect shown.contains(move) and not shown.contains("customer")
    }
  })
}

test "a customer's name is shown as they wrote it when they joined" {
  with_server(() => {
    (company, ann) = (open_company(), sign_up("Ann-Marie"))
    company.add_vehicle("C-1", "compact", "north")
    anns = book(ann, "north", "north", 5h, 9h)
    expect company.agent.get("/trips/{anns}").text_at("customer_name") == "Ann-Marie"
  })
}

test "both lists of trips come in pages, from the earliest pickup, with each customer's name" {
  with_server(() => {
    company = company_with([("compact", "north")])
    for (name, starts) in [("cyd", 30h), ("ann", 10h), ("bob", 20h)] {
      _ = book(sign_up(name), "north", "north", starts, starts + 2h)
    }

    expect company.manager.delete("/vehicles/0").status() == 204
    for path in ["/flagged", "/branches/north/trips"] {
      first = company.agent.get("{path}?limit=2")
      expect customer_names(first) == "ann bob"
      second = company.agent.get("{path}?limit=2&cursor={first.text_at("next")}")
      expect customer_names(second) == "cyd" and not second.contains(`"next"`)
      for (limit, status) in [(200, 200), (0, 400), (201, 400)] {
        expect company.agent.get("{path}?limit={limit}").status() == status
      }
    }

    expect company.agent.get("/branches/south/trips").json_at("trips") == "[]"
    expect company.agent.get("/branches/east/trips").status() == 404
  })
}

fn customer_names(page: Reply) -> Text {
  List.filled_by(page.int_at("trips.size"), n => page.text_at("trips.{n}.customer_name")).join(" ")
}
