// An agent hands over a better vehicle than the one that a booking was assigned.
import tasks
import server/scenarios { kill, start }
import ./rentals { booked, lines, Rental }
import ./scenes {
  at, book, change, company_with, elapsed, hold, open_company, put_class, quote, quote_json,
  refusal, sign_up, skip_to, transfer, with_server,
}

with scenarios

// North has a compact and a van, and Ann has booked the compact from 0 to 4.
fn with_van() -> Rental {
  rental = booked()
  rental.company.add_vehicle("V-1", "van", "north")
  rental
}

// Changes Ann's booking to one from north.
fn Rental.rebook(self, class: Str, to: Str, starts: Duration, ends: Duration) {
  expect change(@ann, @id, "north", to, starts, ends, class).status() == 200
}

fn Rental.expect_van(self, price_cents: Int) {
  before = @show()
  reply = @company.pick_up(@id, "V-1")
  expect reply.status() == 200 and reply.text_at("assigned_class") == "van"

  after = @show()
  expect after.text_at("status") == "picked_up" and after.text_at("plate") == "V-1"
  expect after.text_at("assigned_class") == "van" and after.int_at("price_cents") == price_cents
  for field in ["class", "from", "to", "pickup_at", "return_at"] {
    expect after.text_at(field) == before.text_at(field)
  }
}

fn Rental.expect_van_from(self, branch: Str, time: Duration) {
  expect @company.stock(branch, "van") == [0, 1]
  expect @company.agent.get("/stock/{branch}/van").text_at("levels.1.from") == "{at(time)}"
}

// The pickup gets a 409 with this code, and changes nothing.
fn Rental.expect_refused(self, id: Str, plate: Str, code: Str) {
  paths = ["/branches/north/trips", "/branches/south/trips", "/vehicles"]
  before = paths.map(path => @company.agent.get(path).body)
  expect refusal(@company.pick_up(id, plate)) == "409 {code}"
  expect paths.map(path => @company.agent.get(path).body) == before
}

test "a customer who's handed the van pays for the compact, and leaves it free" {
  with_server(() => {
    rental = with_van()
    rental.expect_van(4_000)
    expect rental.company.stock("north", "compact") == [1]
    rental.expect_van_from("north", 5h)
    expect lines(rental.return_to("north", 4h)) == [4_000, 0, 0, 0, 0, 4_000]
  })
}

test "a van that's handed over one way counts as a van at the other end" {
  with_server(() => {
    rental = with_van()
    company = rental.company
    rental.rebook("compact", "south", 0h, 4h)
    rental.expect_van(6_500)
    expect company.stock("north", "compact") == [1] and company.stock("north", "van") == [0]
    expect company.stock("south", "compact") == [0]
    rental.expect_van_from("south", 5h)
  })
}

test "a van that was handed over is extended as a van, and billed as a compact" {
  with_server(() => {
    rental = with_van()
    rental.expect_van(4_000)
    bob = book(sign_up("bob"), "north", "north", 1h, 30h)
    expect rental.company.classes([bob]) == "compact"

    rental.expect_extension("north", 30h, 8_000)
    rental.expect_van_from("north", 31h)
    expect lines(rental.return_to("south", 54h)) == [8_000, 4_000, 2_000, 2_500, 0, 16_500]
  })
}

test "the compact that a customer would have had goes at once to one who's flagged" {
  with_server(() => {
    (rental, cyd) = (with_van(), sign_up("cyd"))
    rental.company.add_vehicle("C-2", "compact", "north")
    bob = book(sign_up("bob"), "north", "north", 3h, 30h)
    early = book(cyd, "north", "north", 0h, 4h, class: "van")
    late = book(cyd, "north", "north", 10h, 50h, class: "van")
    expect rental.company.manager.delete("/vehicles/C-2").status() == 204
    expect rental.company.classes([bob]) == "flagged"
    expect cyd.post("/bookings/{early}/cancel", "").status() == 200
    expect rental.company.classes([bob]) == "flagged"

    rental.expect_van(4_000)
    expect rental.company.classes([bob]) == "compact" and rental.company.classes([late]) == "van"
  })
}

test "the van can be handed over up to an hour early, while the compact is being cleaned" {
  with_server(() => {
    (company, ann, starts) = (open_company(), sign_up("ann"), each(2h, 3h))
    company.add_vehicle("C-1", "compact", "north")
    company.add_vehicle("V-1", "van", "north")
    bob = book(sign_up("bob"), "north", "north", 0h, 1h)
    expect company.pick_up(bob, "C-1").status() == 200
    skip_to(1h - 1s)  // A call takes a moment, and the compact has to be clean by 2.
    expect company.take_back(bob, "north").status() == 200
    rental = Rental { company, ann, id: book(ann, "north", "north", starts, starts + 4h) }

    skip_to(1h + 30m)
    if starts == 3h { return rental.expect_refused(rental.id, "V-1", "too_early") }
    rental.expect_refused(rental.id, "C-1", "no_vehicle")
    rental.expect_van(4_000)
    rental.expect_van_from("north", 7h)
  })
}

test "a customer who was upgraded can be handed a higher class still" {
  with_server(() => {
    rental = with_van()
    rental.company.add_vehicle("S-1", "sedan", "north")
    expect rental.company.manager.delete("/vehicles/C-1").status() == 204
    expect rental.company.classes([rental.id]) == "sedan"
    rental.expect_van(4_000)
    expect rental.company.stock("north", "sedan") == [1]
  })
}

test "a better vehicle has to be clean and at the branch, and of a rank that's really higher" {
  with_server(() => {
    rental = with_van()
    company = rental.company
    company.add_vehicle("V-2", "van", "south")
    rental.expect_refused(rental.id, "V-2", "wrong_vehicle")

    company.add_vehicle("V-3", "van", "north")
    bob = book(sign_up("bob"), "north", "north", 0h, 4h, class: "van")
    expect company.pick_up(bob, "V-3").status() == 200
    rental.expect_refused(rental.id, "V-3", "wrong_vehicle")
    expect company.take_back(bob, "north").status() == 200
    rental.expect_refused(rental.id, "V-3", "wrong_vehicle")

    expect put_class(company.manager, "coupe", 1, 4_000, 2_500).status() == 200
    company.add_vehicle("K-1", "coupe", "north")
    rental.expect_refused(rental.id, "K-1", "wrong_vehicle")

    rental.rebook("van", "north", 0h, 4h)
    rental.expect_refused(rental.id, "C-1", "wrong_vehicle")
  })
}

test "a transfer leaves only in its own class" {
  with_server(() => {
    rental = with_van()
    rental.company.add_vehicle("C-2", "compact", "north")
    id = transfer(rental.company.manager, "north", "south", 0h, 4h).text_at("id")
    rental.expect_refused(id, "V-1", "wrong_vehicle")
  })
}

test "the van needs a confirmed booking and an agent, and outlasts a restart" {
  with_server(() => {
    first = with_van()
    ann = first.ann
    expect ann.post("/bookings/{first.id}/cancel", "").status() == 200
    rental = Rental { ..first, id: hold(ann, "north", "north", 0h, 4h).text_at("id") }
    rental.expect_refused(rental.id, "V-1", "wrong_status")
    expect ann.post("/bookings/{rental.id}/confirm", "").status() == 200
    expect ann.post("/trips/{rental.id}/pickup", `{"plate":"V-1"}`).status() == 403
    rental.expect_van(4_000)

    before = rental.show().body
    kill()
    start([])
    expect rental.show().body == before
  })
}

test "the van isn't handed over if someone else needs it before it's clean again" {
  with_server(() => {
    (rental, starts) = (with_van(), each(0h, 4h, 5h))
    cyd = book(sign_up("cyd"), "north", "north", starts, 30h, class: "van")
    if starts < 5h { rental.expect_refused(rental.id, "V-1", "no_vehicle") }
    if starts == 5h { rental.expect_van(4_000) }
    expect rental.company.classes([cyd]) == "van"
  })
}

test "the van isn't handed over early if the only other one is still being cleaned" {
  with_server(() => {
    (rental, cyd) = (with_van(), sign_up("cyd"))
    company = rental.company
    company.add_vehicle("V-2", "van", "north")
    earlier = book(cyd, "north", "north", 0h, 1h, class: "van")
    expect company.pick_up(earlier, "V-2").status() == 200
    skip_to(45m)
    expect company.take_back(earlier, "north").status() == 200

    // Cyd is due at 1, and the second van would be clean for Ann's own time.
    _ = book(cyd, "north", "north", 1h, 30h, class: "van")
    rental.rebook("compact", "north", 2h, 6h)
    skip_to(1h + 30m)
    rental.expect_refused(rental.id, "V-1", "no_vehicle")
    skip_to(1h + 46m)
    rental.expect_van(4_000)
  })
}

test "the van isn't handed over one way if either branch is counting on the plan" {
  with_server(() => {
    rental = with_van()
    rental.rebook("compact", "south", 0h, 4h)
    (class, branch) = each(("van", "north"), ("compact", "south"))
    cyd = book(sign_up("cyd"), branch, branch, 100h, 104h, class)
    rental.expect_refused(rental.id, "V-1", "no_vehicle")
    expect rental.company.pick_up(rental.id, "C-1").status() == 200
    expect rental.company.classes([cyd]) == class
  })
}

test "the van isn't handed over if a flagged booking is waiting for it" {
  with_server(() => {
    (rental, cyd) = (with_van(), sign_up("cyd"))
    company = rental.company

    // Cyd's hold goes without, though the van is on the lot until her other booking starts.
    company.add_vehicle("V-2", "van", "north")
    waiting = hold(cyd, "north", "north", 2h, 12h, class: "van").text_at("id")
    _ = book(cyd, "north", "north", 10h, 20h, class: "van")
    expect company.manager.delete("/vehicles/V-2").status() == 204
    expect rental.company.classes([waiting]) == "flagged"
    rental.expect_refused(rental.id, "V-1", "no_vehicle")

    expect cyd.post("/bookings/{waiting}/cancel", "").status() == 200
    rental.expect_van(4_000)
  })
}

test "the van isn't handed over if it's someone else's upgrade" {
  with_server(() => {
    rental = with_van()
    rental.company.add_vehicle("C-2", "compact", "north")
    bob = book(sign_up("bob"), "north", "north", 3h, 30h)
    expect rental.company.manager.delete("/vehicles/C-2").status() == 204
    rental.expect_refused(rental.id, "V-1", "no_vehicle")
    expect rental.company.classes([bob]) == "van"
  })
}

test "an upgraded customer isn't handed less than their upgrade, even if it's what they booked" {
  with_server(() => {
    rental = with_van()
    company = rental.company

    // Bob needs a compact and a sedan at 2, and then one of the two compacts is retired.
    bob = sign_up("bob")
    for (plate, class) in [("C-2", "compact"), ("S-1", "sedan")] {
      company.add_vehicle(plate, class, "north")
      _ = book(bob, "north", "north", 2h, 30h, class)
    }

    _ = book(bob, "north", "north", 10h, 30h, class: "van")  // So it's Ann who can move to the van.
    expect company.manager.delete("/vehicles/C-1").status() == 204
    expect rental.company.classes([rental.id]) == "van"
    for plate in ["C-2", "S-1"] { rental.expect_refused(rental.id, plate, "wrong_vehicle") }
  })
}

test "when a pickup and a hold want the van at once, one is refused" {
  with_server(() => {
    (rental, cyd) = (with_van(), sign_up("cyd"))
    for_cyd = quote_json(quote(cyd, "north", "north", 2h, 10h, class: "van"))
    statuses = simulate(only: [], () => tasks.map_index(2, i => {
      if i == 0 { return rental.company.pick_up(rental.id, "V-1").status() }
      cyd.post("/bookings", for_cyd).status()
    }))

    expect statuses == [200, 409] or statuses == [409, 201]
  })
}

test "an early pickup with no room is told so, unless the plate is of another class" {
  with_server(() => {
    company = company_with([("compact", "north"), ("compact", "south"), ("van", "south")])
    ann = sign_up("ann")
    bobs = book(sign_up("bob"), "north", "north", 0h, 4h)
    expect company.pick_up(bobs, "0").status() == 200
    expect company.take_back(bobs, "north").status() == 200
    rental = Rental { company, ann, id: book(ann, "north", "north", elapsed() + 1h + 2s, 5h) }

    skip_to(elapsed() + 4s)
    for plate in ["0", "1", "X-1"] { rental.expect_refused(rental.id, plate, "no_vehicle") }
    rental.expect_refused(rental.id, "2", "wrong_vehicle")
  })
}
