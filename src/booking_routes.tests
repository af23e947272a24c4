import tasks
import server/scenarios { kill, move_clock, Reply, start, TestClient, wait }
import ./scenes { book, open_company, put_class, quote, quote_json, sign_up, with_server }

with scenarios

test "a hold keeps its vehicle until it's back and clean, and for good if it goes one way" {
  with_server(() => {
    (company, ann) = (open_company(), sign_up("ann"))
    company.add_vehicle("C-1", "compact", "north")
    expect scenes.hold(ann, "north", "north", 11h, 13h).text_at("status") == "held"
    expect company.stock("north", "compact") == [1, 0, 1]

    expect quote(ann, "north", "north", 13h, 15h).json_at("available") == "false"
    expect scenes.hold(ann, "north", "north", 13h, 15h).text_at("error") == "no_vehicle"
    expect scenes.hold(ann, "north", "north", 9h, 11h).status() == 409
    expect scenes.hold(ann, "north", "south", 1h, 3h).status() == 409
    expect scenes.hold(ann, "north", "north", 1h, 3h, class: "van").status() == 409

    expect quote(ann, "north", "north", 9h, 10h).json_at("available") == "true"
    expect scenes.hold(ann, "north", "north", 9h, 10h).status() == 201
    expect scenes.hold(ann, "north", "south", 14h, 16h).status() == 201
    expect ann.get("/bookings").int_at("bookings.size") == 3
    expect ann.get("/bookings").text_at("bookings.0.to") == "south"
  })
}

test "a quote keeps its price, and is good once, for its own customer, for 15 minutes" {
  with_server(() => {
    (company, ann, bo) = (open_company(), sign_up("ann"), sign_up("bo"))
    for plate in ["C-1", "C-2"] { company.add_vehicle(plate, "compact", "north") }
    first = quote_json(quote(ann, "north", "south", 1h, 3h))
    second = quote_json(quote(ann, "north", "south", 1h, 3h))
    expect put_class(company.manager, "compact", 1, 99_000).status() == 200

    expect bo.post("/bookings", first).status() == 404
    expect ann.post("/bookings", first).int_at("price_cents") == 6_500
    expect ann.post("/bookings", first).status() == 404
    wait(15m)
    expect ann.post("/bookings", second).status() == 404
  })
}

test "a booking is seen by its customer and by staff" {
  with_server(() => {
    (company, ann, bo) = (open_company(), sign_up("ann"), sign_up("bo"))
    company.add_vehicle("C-1", "compact", "north")
    path = "/bookings/{scenes.hold(ann, "north", "south", 1h, 3h).text_at("id")}"
    expect ann.get(path).status() == 200 and company.agent.get(path).status() == 200
    expect bo.get(path).status() == 404 and bo.get("/bookings").int_at("bookings.size") == 0
  })
}

test "when three customers go for the last vehicle, one gets it" {
  with_server(() => {
    company = open_company()
    company.add_vehicle("C-1", "compact", "north")
    people = [sign_up("ann"), sign_up("bo"), sign_up("cy")]
    quotes = people.map(person => quote_json(quote(person, "north", "south", 1h, 3h)))
    statuses = simulate(only: [], () => {
      tasks.map_index(3, i => people[i].post("/bookings", quotes[i]).status())
    })

    expect statuses.sorted() == [201, 409, 409]
  })
}

test "a one-way booking's vehicle can be held at the other end once it's confirmed" {
  with_server(() => {
    (company, ann, bo) = (open_company(), sign_up("ann"), sign_up("bo"))
    company.add_vehicle("C-1", "compact", "north")
    id = scenes.hold(ann, "north", "south", 1h, 3h).text_at("id")
    expect scenes.hold(bo, "south", "south", 4h, 6h).status() == 409

    expect bo.post("/bookings/{id}/confirm", "").status() == 404
    expect company.agent.post("/bookings/{id}/confirm", "").status() == 403
    for _ in 0..2 {
      expect ann.post("/bookings/{id}/confirm", "").text_at("status") == "confirmed"
    }

    expect scenes.hold(bo, "south", "south", 3h, 6h).status() == 409
    expect scenes.hold(bo, "south", "south", 4h, 6h).status() == 201
  })
}

test "a hold expires after 15 minutes and frees its vehicle, but a confirmed booking stays" {
  with_server(() => {
    (company, ann) = (open_company(), sign_up("ann"))
    for plate in ["C-1", "C-2"] { company.add_vehicle(plate, "compact", "north") }
    held = scenes.hold(ann, "north", "south", 1h, 3h).text_at("id")
    confirmed = book(ann, "north", "south", 1h, 3h)
    wait(14m)
    expect company.stock("north", "compact") == [2, 0]

    wait(2m)
    expect ann.get("/bookings/{held}").text_at("status") == "expired"
    expect ann.post("/bookings/{held}/confirm", "").text_at("error") == "wrong_status"
    expect ann.get("/bookings/{confirmed}").text_at("status") == "confirmed"
    expect company.stock("north", "compact") == [2, 1]
  })
}

test "a change takes a new quote's price, unless it would strand someone at either end" {
  with_server(() => {
    (company, ann, bo) = (open_company(), sign_up("ann"), sign_up("bo"))
    company.add_vehicle("C-1", "compact", "north")
    company.add_vehicle("V-1", "van", "north")
    id = book(ann, "north", "south", 11h, 31h)
    _ = book(bo, "north", "north", 1h, 3h)
    _ = book(bo, "south", "south", 41h, 51h)

    for (class, to, starts, ends) in [
      ("compact", "south", 3h, 31h),
      ("compact", "south", 11h, 41h),
      ("compact", "north", 11h, 31h),
      ("van", "south", 11h, 31h),
    ] {
      wanted = quote_json(quote(ann, "north", to, starts, ends, class))
      expect ann.post("/bookings/{id}/change", wanted).text_at("error") == "no_vehicle"
    }

    expect ann.get("/bookings/{id}").int_at("price_cents") == 6_500
    longer = quote_json(quote(ann, "north", "south", 4h, 40h))
    changed = ann.post("/bookings/{id}/change", longer)
    expect changed.int_at("price_cents") == 10_500 and changed.text_at("status") == "confirmed"
  })
}

test "changing a hold doesn't give it more time" {
  with_server(() => {
    (company, ann) = (open_company(), sign_up("ann"))
    company.add_vehicle("C-1", "compact", "north")
    held = scenes.hold(ann, "north", "south", 1h, 3h)
    wait(5m)
    later = quote_json(quote(ann, "north", "south", 2h, 4h))
    changed = ann.post("/bookings/{held.text_at("id")}/change", later)
    expect changed.text_at("hold_expires_at") == held.text_at("hold_expires_at")
  })
}

test "a customer has at most 100 upcoming bookings" {
  with_server(() => {
    (company, ann) = (open_company(), sign_up("ann"))
    company.add_vehicle("C-1", "compact", "north")
    for i in 0..100 {
      expect scenes.hold(ann, "north", "north", 1h + 2h * i, 2h + 2h * i).status() == 201
    }

    expect scenes.hold(ann, "north", "north", 491h, 492h).text_at("error") == "quota"
    wait(16m)
    expect scenes.hold(ann, "north", "north", 491h, 492h).status() == 201
  })
}

test "a cancellation flags whoever was counting on its vehicle, until there's another" {
  with_server(() => {
    (company, ann, bo) = (open_company(), sign_up("ann"), sign_up("bo"))
    company.add_vehicle("C-1", "compact", "north")
    first = book(ann, "north", "south", 1h, 3h)
    second = book(bo, "south", "south", 11h, 13h)

    expect bo.post("/bookings/{first}/cancel", "").status() == 404
    expect ann.post("/bookings/{first}/cancel", "").text_at("status") == "canceled"
    expect ann.post("/bookings/{first}/cancel", "").status() == 409
    expect bo.get("/bookings/{second}").json_at("flagged") == "true"
    expect company.agent.get("/flagged").text_at("trips.0.id") == second

    _ = book(ann, "north", "south", 2h, 4h)
    expect company.agent.get("/flagged").int_at("trips.size") == 0
    expect company.manager.delete("/vehicles/C-1").status() == 204
    expect company.agent.get("/flagged").int_at("trips.size") == 2
    expect company.agent.post("/bookings/{second}/cancel", "").text_at("status") == "canceled"
  })
}

test "a cancellation upgrades whoever was counting on its vehicle, at the price they were quoted" {
  with_server(() => {
    (company, ann, bo) = (open_company(), sign_up("ann"), sign_up("bo"))
    company.add_vehicle("C-1", "compact", "north")
    company.add_vehicle("V-1", "van", "south")
    first = book(ann, "north", "south", 1h, 3h)
    second = book(bo, "south", "south", 11h, 13h)
    expect ann.post("/bookings/{first}/cancel", "").status() == 200

    upgraded = bo.get("/bookings/{second}")
    expect upgraded.text_at("class") == "compact" and upgraded.text_at("assigned_class") == "van"
    expect upgraded.int_at("price_cents") == 4_000 and upgraded.json_at("flagged") == "false"
    expect company.stock("south", "van") == [1, 0, 1]
  })
}

test "a hold that runs out while the server is down can't be confirmed" {
  with_server(() => {
    (company, ann) = (open_company(), sign_up("ann"))
    company.add_vehicle("C-1", "compact", "north")
    id = scenes.hold(ann, "north", "south", 1h, 3h).text_at("id")
    kill()
    move_clock(1h)
    start([])
    expect ann.post("/bookings/{id}/confirm", "").text_at("error") == "wrong_status"
    wait(5s)
    expect company.stock("north", "compact") == [1]
  })
}

fn hold_with_key(client: TestClient, quoted: Str, key: Int) -> Reply {
  client.with_header("idempotency-key", "key-{key}").post("/bookings", quoted)
}

// This runs many times, with a crash, a power loss, a full disk or a failed sync at each write.
test "whatever fails, an acknowledged hold is kept, and retries don't overbook" {
  with_server(() => {
    (company, ann) = (open_company(), sign_up("ann"))
    for plate in ["C-1", "C-2"] { company.add_vehicle(plate, "compact", "north") }
    quotes = List.filled_by(3, _ => quote_json(quote(ann, "north", "south", 1h, 3h)))
    replies = simulate(() => tasks.map_index(3, i => hold_with_key(ann, quotes[i], i)))

    saved = ann.get("/bookings")
    for reply in replies {
      if reply.end is :status(201) { expect saved.contains(reply.text_at("id")) }
    }

    retries = tasks.map_index(3, i => hold_with_key(ann, quotes[i], i).status())
    expect retries.sorted() == [201, 201, 409]
    expect ann.get("/bookings").int_at("bookings.size") == 2
    expect company.stock("north", "compact") == [2, 0]
  })
}

test "whatever fails, a cancellation and the upgrade that it causes are saved together" {
  with_server(() => {
    (company, ann, bo) = (open_company(), sign_up("ann"), sign_up("bo"))
    company.add_vehicle("C-1", "compact", "north")
    company.add_vehicle("V-1", "van", "south")
    first = book(ann, "north", "south", 1h, 3h)
    second = book(bo, "south", "south", 11h, 13h)
    reply = simulate(() => ann.post("/bookings/{first}/cancel", ""))

    is_canceled = ann.get("/bookings/{first}").text_at("status") == "canceled"
    if reply.end is :status(200) { expect is_canceled }
    expect bo.get("/bookings/{second}").text_at("assigned_class")
      == if is_canceled { "van" } else { "compact" }
  })
}
