import tasks
import server/scenarios
import ./rentals {
  at, book_at, booked, extension_json, lines, on_the_road, refusal, Rental, set_rates, skip_to,
}
import ./scenes { book, quote, quote_json, sign_up, with_server }

with scenarios

fn Rental.expect_no_room(self, to: Str, time: Moment) {
  (before, quoted) = (@show().body, @quote(to, time))
  expect quoted.json_at("available") == "false"
  expect refusal(@accept(quoted)) == "409 no_vehicle"
  expect @show().body == before
}

fn Rental.expect_compact_from(self, branch: Str, time: Moment) {
  expect @company.stock(branch, "compact") == [0, 1]
  expect @company.agent.get("/stock/{branch}/compact").text_at("levels.1.from") == "{time}"
}

test "a rental is extended twice at the rates that it kept, and an early return refunds nothing" {
  with_server(() => {
    rental = on_the_road()
    set_rates(rental.company, "compact", 1, 7_000, 3_000)
    rental.expect_extension("north", at(30), 8_000)
    rental.expect_compact_from("north", at(31))

    rental.expect_extension("south", at(30), 10_500)
    rental.expect_compact_from("south", at(31))
    expect rental.company.stock("north", "compact") == [0]
    expect lines(rental.return_to("south", at(20))) == [10_500, 0, 0, 0, 0, 10_500]
  })
}

test "an extension can't have the next customer's vehicle, even if they could be upgraded" {
  with_server(() => {
    rental = on_the_road()
    bob = book_at(sign_up("bob"), "compact", "north", 30, 50)
    if each(false, true) { rental.company.add_vehicle("V-1", "van", "north") }
    rental.expect_no_room("north", at(29) + 1s)
    rental.expect_no_room("south", at(4))
    expect rental.class_of(bob) == "compact"

    rental.expect_extension("north", at(29), 8_000)
    expect rental.class_of(bob) == "compact"
  })
}

test "a delay earns nothing, and outlasts a shorter extension" {
  with_server(() => {
    rental = on_the_road()
    bob = book_at(sign_up("bob"), "compact", "north", 30, 50)
    expect rental.company.delay(rental.id, 10 + 60).status() == 200
    expect rental.class_of(bob) == "flagged"
    rental.expect_no_room("north", at(55))
    rental.expect_no_room("south", at(20))

    rental.expect_extension("north", at(20), 4_000)
    expect rental.show().text_at("expected_at") == "{at(60)}"
    expect rental.class_of(bob) == "flagged"
  })
}

test "an upgraded customer needs room in the class that they drive, and pays for the booked one" {
  with_server(() => {
    rental = booked()
    company = rental.company
    company.add_vehicle("V-1", "van", "north")
    expect company.manager.delete("/vehicles/C-1").status() == 204
    expect company.pick_up(rental.id, "V-1").status() == 200
    company.add_vehicle("C-2", "compact", "north")
    _ = book_at(sign_up("bob"), "van", "north", 40, 50)

    rental.expect_no_room("north", at(45))
    rental.expect_extension("north", at(30), 8_000)
    expect lines(rental.return_to("north", at(30))) == [8_000, 0, 0, 0, 0, 8_000]
  })
}

test "a vehicle that now goes to another branch is offered to those who are waiting there" {
  with_server(() => {
    rental = on_the_road()
    rental.company.add_vehicle("C-2", "compact", "south")
    bob = book_at(sign_up("bob"), "compact", "south", 30, 50)
    expect rental.company.manager.delete("/vehicles/C-2").status() == 204
    expect rental.class_of(bob) == "flagged"

    rental.expect_extension("south", at(4), 6_500)
    expect rental.class_of(bob) == "compact"
    rental.expect_no_room("north", at(4))
  })
}

test "an extension's quote is for nothing else, and is used once" {
  with_server(() => {
    rental = on_the_road()
    (short, long) = (rental.quote("north", at(30)), rental.quote("north", at(50)))
    for quoted in [short, long] {
      expect rental.ann.post("/bookings", quote_json(quoted)).status() == 404
    }

    expect rental.accept(quote(rental.ann, "compact", "north", "north", 10, 40)).status() == 404
    expect rental.accept(long).int_at("price_cents") == 12_000
    expect refusal(rental.accept(short)) == "400 bad_time"
    expect rental.accept(long).status() == 404

    skip_to(at(50) + 30m + 1s)
    expect refusal(rental.quote("north", at(60))) == "409 overdue"
  })
}

test "an extension's quote neither changes nor extends its customer's other booking" {
  with_server(() => {
    rental = on_the_road()
    rental.company.add_vehicle("C-2", "compact", "north")
    other = Rental { ..rental, id: book_at(rental.ann, "compact", "north", 0, 4) }
    quoted = rental.quote("north", at(30))
    expect rental.ann.post("/bookings/{other.id}/change", quote_json(quoted)).status() == 404
    expect rental.company.pick_up(other.id, "C-2").status() == 200
    expect other.accept(quoted).status() == 404
    expect rental.accept(quoted).status() == 200
  })
}

test "only its customer extends a booking" {
  with_server(() => {
    rental = on_the_road()
    quoted = quote_json(rental.quote("north", at(30)))
    asked = extension_json("north", at(30))
    company = rental.company
    for (by, status) in [(sign_up("bob"), 404), (company.agent, 403), (company.manager, 403)] {
      expect by.post("/bookings/{rental.id}/quote", asked).status() == status
      expect by.post("/bookings/{rental.id}/extend", quoted).status() == status
    }
  })
}

test "a booking can be extended from its pickup until it's back, or over 30 minutes late" {
  with_server(() => {
    rental = booked()
    expect refusal(rental.quote("north", at(30))) == "409 wrong_status"
    expect rental.company.pick_up(rental.id, "C-1").status() == 200
    expect rental.company.delay(rental.id, 10 + 60).status() == 200

    skip_to(at(4) + 30m)
    quoted = rental.quote("north", at(30))
    expect quoted.json_at("available") == "true"
    skip_to(at(4) + 30m + 1s)
    expect refusal(rental.accept(quoted)) == "409 overdue"

    expect rental.company.take_back(rental.id, "north").status() == 200
    expect refusal(rental.quote("north", at(30))) == "409 wrong_status"
    expect refusal(rental.accept(quoted)) == "409 wrong_status"
  })
}

test "being overdue earns nothing, and an extension drops the time that was only assumed" {
  with_server(() => {
    rental = on_the_road()
    starts = each(5, 6)
    bob = book_at(sign_up("bob"), "compact", "north", starts, 9)
    skip_to(at(4))
    scenarios.wait(5s)
    expect rental.show().text_at("expected_at") >= "{at(4) + 30m}"
    if starts == 5 {
      expect rental.class_of(bob) == "flagged"
      rental.expect_no_room("north", at(4) + 10m)
    } else {
      rental.expect_extension("north", at(4) + 10m, 4_000)
      expect rental.show().text_at("expected_at") == "{at(4) + 10m}"
    }
  })
}

test "an extension needs a real branch, and a return that's to come and no earlier than booked" {
  with_server(() => {
    rental = on_the_road()
    expect rental.quote("west", at(30)).text_at("field") == "to"
    for time in [at(-1), at(4) - 1s, at(24 * 3_654)] {
      expect refusal(rental.quote("north", time)) == "400 bad_time"
    }

    skip_to(at(4) + 10m)
    expect refusal(rental.quote("north", at(4) + 5m)) == "400 bad_time"
    rental.expect_extension("north", at(24 * 3_653), 3_653 * 4_000)
  })
}

test "an extension's quote counts toward the quota, and expires" {
  set_time_limit(120s)
  with_server(() => {
    rental = on_the_road()
    quoted = rental.quote("north", at(30))
    expect quoted.is_time_near("expires_at", 15m)
    for _ in 1..1_000 { expect rental.quote("north", at(30)).status() == 201 }
    expect refusal(rental.quote("north", at(30))) == "409 quota"
    expect refusal(quote(rental.ann, "van", "north", "north", 20, 22)) == "409 quota"

    scenarios.move_clock(15m)
    expect rental.accept(quoted).status() == 404
  })
}

test "a late return is billed from the extended time and branch" {
  with_server(() => {
    rental = on_the_road()
    rental.expect_extension("south", at(30), 10_500)
    expect lines(rental.return_to("north", at(49))) == [10_500, 4_000, 2_000, 2_500, 0, 19_000]
  })
}

test "when an extension and a hold want the same vehicle at once, one is refused" {
  with_server(() => {
    (rental, bob) = (on_the_road(), sign_up("bob"))
    for_ann = rental.quote("north", at(40))
    for_bob = quote_json(quote(bob, "compact", "north", "north", 40, 60))
    statuses = simulate(only: [], () => tasks.map_index(2, i => {
      reply = if i == 0 { rental.accept(for_ann) } else { bob.post("/bookings", for_bob) }
      reply.status()
    }))

    expect statuses == [200, 409] or statuses == [409, 201]
  })
}

// South has a compact too, and Ann books it to north from 0 to 10. Bob has north's from 30 to 50.
fn with_trip_in(by: Str) -> (Rental, Text, Text) {
  rental = on_the_road()
  rental.company.add_vehicle("C-2", "compact", "south")
  bob = book_at(sign_up("bob"), "compact", "north", 30, 50)
  rental.expect_no_room("north", at(60))
  customer = if by == "ann" { copy rental.ann } else { sign_up(by) }
  (rental, bob, book(customer, "compact", "south", "north", 10, 20))
}

test "an extension can't count on a trip that its own customer could cancel" {
  with_server(() => {
    (rental, bob, inbound) = with_trip_in(by: "ann")
    is_delayed = each(false, true)
    if is_delayed {
      expect rental.company.delay(rental.id, 10 + 60).status() == 200
    }

    rental.expect_no_room("north", at(60))
    rental.expect_no_room("south", at(4))

    if is_delayed {
      expect rental.company.delay(rental.id, 10 + 4).status() == 200
    }

    expect rental.ann.post("/bookings/{inbound}/cancel", "").status() == 200
    expect rental.class_of(bob) == "compact"
  })
}

test "that trip doesn't stop an extension which is over before anyone needs its vehicle" {
  with_server(() => {
    (rental, _, _) = with_trip_in(by: "ann")
    if each(false, true) { _ = book_at(sign_up("dee"), "compact", "north", 30, 50) }
    rental.expect_extension("north", at(20), 4_000)
  })
}

test "an extension can count on a trip that's been picked up, or that's someone else's" {
  with_server(() => {
    by = each("ann", "cyd")
    (rental, _, inbound) = with_trip_in(by)
    if by == "ann" {
      expect rental.company.pick_up(inbound, "C-2").status() == 200
    }

    rental.expect_extension("north", at(60), 12_000)
  })
}
