import tasks
import server/scenarios { Reply, TestClient }
import ./rentals { booked, lines, on_the_road, Rental }
import ./scenes {
  at, book, extension_json, put_class, quote, quote_json, refusal, sign_up, skip_to, with_server,
}

with scenarios

fn Rental.expect_no_room(self, to: Str, time: Duration) {
  (before, quoted) = (@show().body, @quote(to, time))
  expect quoted.json_at("available") == "false"
  expect refusal(@accept(quoted)) == "409 no_vehicle"
  expect @show().body == before
}

fn Rental.expect_compact_from(self, branch: Str, time: Duration) {
  expect @company.stock(branch, "compact") == [0, 1]
  expect @company.agent.get("/stock/{branch}/compact").text_at("levels.1.from") == "{at(time)}"
}

test "a rental is extended twice at the rates that it kept, and an early return refunds nothing" {
  with_server(() => {
    rental = on_the_road()
    expect put_class(rental.company.manager, "compact", 1, 7_000, 3_000).status() == 200
    rental.expect_extension("north", 30h, 8_000)
    rental.expect_compact_from("north", 31h)

    rental.expect_extension("south", 30h, 10_500)
    rental.expect_compact_from("south", 31h)
    expect rental.company.stock("north", "compact") == [0]
    expect lines(rental.return_to("south", 20h)) == [10_500, 0, 0, 0, 0, 10_500]
  })
}

test "an extension can't have the next customer's vehicle, even if they could be upgraded" {
  with_server(() => {
    rental = on_the_road()
    bob = book(sign_up("bob"), "north", "north", 30h, 50h)
    if each(false, true) { rental.company.add_vehicle("V-1", "van", "north") }
    rental.expect_no_room("north", 29h + 1s)
    rental.expect_no_room("south", 4h)
    expect rental.company.classes([bob]) == "compact"

    rental.expect_extension("north", 29h, 8_000)
    expect rental.company.classes([bob]) == "compact"
  })
}

test "a delay earns nothing, and outlasts a shorter extension" {
  with_server(() => {
    rental = on_the_road()
    bob = book(sign_up("bob"), "north", "north", 30h, 50h)
    expect rental.company.delay(rental.id, 60h).status() == 200
    expect rental.company.classes([bob]) == "flagged"
    rental.expect_no_room("north", 55h)
    rental.expect_no_room("south", 20h)

    rental.expect_extension("north", 20h, 4_000)
    expect rental.show().text_at("expected_at") == "{at(60h)}"
    expect rental.company.classes([bob]) == "flagged"
  })
}

test "an upgraded customer needs room in the class that they drive, and pays for the booked one" {
  with_server(() => {
    rental = booked()
    company = rental.company
    company.add_vehicle("V-1", "van", "north")
    expect company.manager.delete("/vehicles/C-1").status() == 204
    expect company.pick_up(rental.id, "V-1").status() == 200
    company.add_vehicle("C-2", "compact", "north")
    _ = book(sign_up("bob"), "north", "north", 40h, 50h, class: "van")

    rental.expect_no_room("north", 45h)
    rental.expect_extension("north", 30h, 8_000)
    expect lines(rental.return_to("north", 30h)) == [8_000, 0, 0, 0, 0, 8_000]
  })
}

test "a vehicle that now goes to another branch is offered to those who are waiting there" {
  with_server(() => {
    rental = on_the_road()
    rental.company.add_vehicle("C-2", "compact", "south")
    bob = book(sign_up("bob"), "south", "south", 30h, 50h)
    expect rental.company.manager.delete("/vehicles/C-2").status() == 204
    expect rental.company.classes([bob]) == "flagged"

    rental.expect_extension("south", 4h, 6_500)
    expect rental.company.classes([bob]) == "compact"
    rental.expect_no_room("north", 4h)
  })
}

test "an extension's quote is for nothing else, and is used once" {
  with_server(() => {
    rental = on_the_road()
    (short, long) = (rental.quote("north", 30h), rental.quote("north", 50h))
    for quoted in [short, long] {
      expect rental.ann.post("/bookings", quote_json(quoted)).status() == 404
    }

    expect rental.accept(quote(rental.ann, "north", "north", 0h, 30h)).status() == 404
    expect rental.accept(long).int_at("price_cents") == 12_000
    expect refusal(rental.accept(short)) == "400 bad_time"
    expect rental.accept(long).status() == 404

    skip_to(50h + 30m + 1s)
    expect refusal(rental.quote("north", 60h)) == "409 overdue"
  })
}

test "an extension's quote neither changes nor extends its customer's other booking" {
  with_server(() => {
    rental = on_the_road()
    rental.company.add_vehicle("C-2", "compact", "north")
    other = Rental { ..rental, id: book(rental.ann, "north", "north", 0h, 4h) }
    quoted = rental.quote("north", 30h)
    expect rental.ann.post("/bookings/{other.id}/change", quote_json(quoted)).status() == 404
    expect rental.company.pick_up(other.id, "C-2").status() == 200
    expect other.accept(quoted).status() == 404
    expect rental.accept(quoted).status() == 200
  })
}

test "only its customer extends a booking" {
  with_server(() => {
    rental = on_the_road()
    quoted = quote_json(rental.quote("north", 30h))
    asked = extension_json("north", 30h)
    company = rental.company
    for (by, status) in [(sign_up("bob"), 404), (company.agent, 403), (company.manager, 403)] {
      expect by.post("/bookings/{rental.id}/quote", asked).status() == status
      expect by.post("/bookings/{rental.id}/extend", quoted).status() == status
    }
  })
}

test "a booking can be extended from its pickup until it's back, or over 30 minutes late" {
  with_server(() => {
    rental = booked()
    expect refusal(rental.quote("north", 30h)) == "409 wrong_status"
    expect rental.company.pick_up(rental.id, "C-1").status() == 200
    expect rental.company.delay(rental.id, 60h).status() == 200

    skip_to(4h + 30m)
    quoted = rental.quote("north", 30h)
    expect quoted.json_at("available") == "true"
    skip_to(4h + 30m + 1s)
    expect refusal(rental.accept(quoted)) == "409 overdue"

    expect rental.company.take_back(rental.id, "north").status() == 200
    expect refusal(rental.quote("north", 30h)) == "409 wrong_status"
    expect refusal(rental.accept(quoted)) == "409 wrong_status"
  })
}

test "being overdue earns nothing, and an extension drops the time that was only assumed" {
  with_server(() => {
    rental = on_the_road()
    starts = each(5h, 6h)
    bob = book(sign_up("bob"), "north", "north", starts, 9h)
    skip_to(4h)
    scenarios.wait(5s)
    expect rental.show().text_at("expected_at") >= "{at(4h + 30m)}"
    if starts == 5h {
      expect rental.company.classes([bob]) == "flagged"
      rental.expect_no_room("north", 4h + 10m)
    } else {
      rental.expect_extension("north", 4h + 10m, 4_000)
      expect rental.show().text_at("expected_at") == "{at(4h + 10m)}"
    }
  })
}

test "an extension needs a real branch, and a return that's to come and no earlier than booked" {
  with_server(() => {
    rental = on_the_road()
    expect rental.quote("west", 30h).text_at("field") == "to"
    for time in [-1h, 4h - 1s, 24h * 3_654] {
      expect refusal(rental.quote("north", time)) == "400 bad_time"
    }

    skip_to(4h + 10m)
    expect refusal(rental.quote("north", 4h + 5m)) == "400 bad_time"
    rental.expect_extension("north", 24h * 3_653, 3_653 * 4_000)
  })
}

test "an extension's quote counts toward the quota, and expires" {
  set_time_limit(120s)
  with_server(() => {
    rental = on_the_road()
    quoted = rental.quote("north", 30h)
    expect quoted.is_time_near("expires_at", 15m)
    for _ in 1..1_000 { expect rental.quote("north", 30h).status() == 201 }
    expect refusal(rental.quote("north", 30h)) == "409 quota"
    expect refusal(quote(rental.ann, "north", "north", 10h, 12h, class: "van")) == "409 quota"

    scenarios.move_clock(15m)
    expect rental.accept(quoted).status() == 404
  })
}

test "a late return is billed from the extended time and branch" {
  with_server(() => {
    rental = on_the_road()
    rental.expect_extension("south", 30h, 10_500)
    expect lines(rental.return_to("north", 49h)) == [10_500, 4_000, 2_000, 2_500, 0, 19_000]
  })
}

test "when an extension and a hold want the same vehicle at once, one is refused" {
  with_server(() => {
    (rental, bob) = (on_the_road(), sign_up("bob"))
    for_ann = rental.quote("north", 40h)
    for_bob = quote_json(quote(bob, "north", "north", 30h, 50h))
    statuses = simulate(only: [], () => tasks.map_index(2, i => {
      reply = if i == 0 { rental.accept(for_ann) } else { bob.post("/bookings", for_bob) }
      reply.status()
    }))

    expect statuses == [200, 409] or statuses == [409, 201]
  })
}

// South has a compact too, and Ann books it to north from 0 to 10. Bob has north's from 30 to 50.
fn with_trip_in(by: Str) -> (Rental, Text, Text) {
  rental = on_the_road()
  rental.company.add_vehicle("C-2", "compact", "south")
  bob = book(sign_up("bob"), "north", "north", 30h, 50h)
  rental.expect_no_room("north", 60h)
  customer = if by == "ann" { copy rental.ann } else { sign_up(by) }
  (rental, bob, book(customer, "south", "north", 0h, 10h))
}

test "an extension can't count on a trip that its own customer could cancel" {
  with_server(() => {
    (rental, bob, inbound) = with_trip_in(by: "ann")
    is_delayed = each(false, true)
    if is_delayed { expect rental.company.delay(rental.id, 60h).status() == 200 }

    rental.expect_no_room("north", 60h)
    rental.expect_no_room("south", 4h)

    if is_delayed { expect rental.company.delay(rental.id, 4h).status() == 200 }

    expect rental.ann.post("/bookings/{inbound}/cancel", "").status() == 200
    expect rental.company.classes([bob]) == "compact"
  })
}

test "that trip doesn't stop an extension which is over before anyone needs its vehicle" {
  with_server(() => {
    (rental, _, _) = with_trip_in(by: "ann")
    if each(false, true) { _ = book(sign_up("dee"), "north", "north", 30h, 50h) }
    rental.expect_extension("north", 20h, 4_000)
  })
}

test "an extension can count on a trip that's been picked up, or that's someone else's" {
  with_server(() => {
    by = each("ann", "cyd")
    (rental, _, inbound) = with_trip_in(by)
    if by == "ann" {
      expect rental.company.pick_up(inbound, "C-2").status() == 200
    }

    rental.expect_extension("north", 60h, 12_000)
  })
}

// Posts this twice with one key, and returns the reply, which has to be the same both times.
fn post_twice(by: TestClient, path: Str, body: Str) -> Reply {
  with_key = by.with_header("idempotency-key", "one key")
  (first, again) = (with_key.post(path, body), with_key.post(path, body))
  expect first.status() == 200 and again.status() == 200 and again.body == first.body
  again
}

test "an extension or a return can be sent again, but only with its key" {
  with_server(() => {
    rental = on_the_road()
    (id, quoted) = (rental.id, rental.quote("north", 30h))
    extended = post_twice(rental.ann, "/bookings/{id}/extend", quote_json(quoted))
    expect extended.int_at("price_cents") == 8_000
    expect rental.accept(quoted).status() == 404

    returned = post_twice(rental.company.agent, "/trips/{id}/return", `{"branch":"north"}`)
    expect returned.int_at("bill.total_cents") == 8_000
    expect refusal(rental.company.take_back(id, "north")) == "409 wrong_status"
  })
}
