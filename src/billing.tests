import server/scenarios
import ./itinerary { Itinerary }
import ./pricing { Rates }
import ./rentals { booked, lines, on_the_road }
import ./scenes { at, Company, put_class, quote, quote_json, transfer, with_server }
import ./trip { Return }

test "a return is billed for when and where it happened, whatever delay was recorded"
    with scenarios {
  (branch, time, expected) = each(
    ("north", 4h + 30m, [4_000, 0, 0, 0, 0, 4_000]),
    ("north", 4h + 30m + 1s, [4_000, 0, 2_000, 0, 0, 6_000]),
    ("north", 28h, [4_000, 4_000, 2_000, 0, 0, 10_000]),
    ("south", 2h, [4_000, 0, 0, 2_500, 0, 6_500]),
    ("south", 244h, [4_000, 40_000, 20_000, 2_500, 0, 66_500]),
  )

  with_server(() => {
    rental = on_the_road()
    if each(false, true) { expect rental.company.delay(rental.id, 290h).status() == 200 }
    expect lines(rental.return_to(branch, time)) == expected
  })
}

test "every reply that shows a returned booking has its bill, and no other has one" with scenarios {
  with_server(() => {
    rental = on_the_road()
    (company, id) = (rental.company, rental.id)
    expect not rental.show().contains(`"bill"`)
    expect not company.agent.get("/trips/{id}").contains(`"bill"`)

    billed = lines(rental.return_to("south", 2h))
    expect lines(rental.show()) == billed
    expect lines(rental.ann.get("/bookings"), "bookings.0.bill") == billed
    expect lines(company.agent.get("/bookings/{id}")) == billed
    expect lines(company.agent.get("/trips/{id}")) == billed

    company.add_vehicle("V-1", "van", "north")
    moved = transfer(company.manager, "north", "south", 2h, 3h, class: "van").text_at("id")
    expect company.pick_up(moved, "V-1").status() == 200
    back = company.take_back(moved, "north")
    expect back.text_at("status") == "returned" and not back.contains(`"bill"`)
  })
}

test "a bill is at the booked class's rates, as they were at the last change" with scenarios {
  with_server(() => {
    rental = booked()
    company = rental.company
    expect put_class(company.manager, "compact", 1, 5_000, 1_000).status() == 200
    quoted = quote_json(quote(rental.ann, "north", "north", 0h, 4h))
    expect put_class(company.manager, "compact", 1, 7_000, 3_000).status() == 200
    expect rental.ann.post("/bookings/{rental.id}/change", quoted).status() == 200

    company.add_vehicle("V-1", "van", "north")
    expect company.manager.delete("/vehicles/C-1").status() == 204
    expect company.pick_up(rental.id, "V-1").status() == 200
    expect lines(rental.return_to("south", 27h)) == [5_000, 5_000, 2_500, 1_000, 0, 13_500]
  })
}

test "a bill outlasts new rates and a restart, and only a manager's waiver changes it"
    with scenarios {
  with_server(() => {
    rental = on_the_road()
    Company { manager, agent } = rental.company
    billed = lines(rental.return_to("south", 244h))
    expect put_class(rental.company.manager, "compact", 1, 7_000, 3_000).status() == 200
    scenarios.kill()
    scenarios.start([])
    expect lines(rental.show()) == billed

    for by in [rental.ann, agent] { expect rental.waive(by, 1).status() == 403 }
    for cents in [62_501, -1, Int.max_value(), Int.min_value()] {
      expect rental.waive(manager, cents).status() == 400
    }

    expect lines(rental.show()) == billed
    for (cents, total) in [(62_500, 4_000), (2_500, 64_000), (2_500, 64_000), (0, 66_500)] {
      expected: List<Int> = [4_000, 40_000, 20_000, 2_500, cents, total]
      expect lines(rental.waive(manager, cents)) == expected and lines(rental.show()) == expected
    }
  })
}

test "only a returned booking has anything to waive" with scenarios {
  with_server(() => {
    rental = on_the_road()
    manager = rental.company.manager
    for cents in [0, 1] {
      refused = rental.waive(manager, cents)
      expect refused.status() == 409 and refused.text_at("error") == "wrong_status"
    }

    moved = transfer(manager, "north", "south", 10h, 11h).text_at("id")
    expect manager.post("/bookings/{moved}/waive", `{"cents":0}`).status() == 404
  })
}

// The extra charges for a trip from north to south, given how long it was booked for and kept.
fn charges(rates: Rates?, booked_for: Duration, kept_for: Duration, branch: Str) -> List<Int> {
  itinerary = Itinerary {
    class: "van",
    from: "north",
    to: "south",
    starts: at(0h),
    ends: at(booked_for),
  }

  back = Return { plate: "V-1", branch, at: at(kept_for) }
  trip = Trip { kind: :booking, itinerary, stage: :returned(back), assigned: "van" }
  made = bill(Booking { quote: "q", price_cents: 108, rates }, trip) else panic("it's back")
  [made.extra_days_cents, made.late_cents, made.wrong_branch_cents]
}

const odd_rates = Rates { daily_cents: 101, one_way_cents: 7 }

test "the half hour of grace covers a further day too, and half a rate is rounded down each day" {
  expect charges(odd_rates, 24h, 24h + 30m, "south") == [0, 0, 0]
  expect charges(odd_rates, 24h, 24h + 30m + 1us, "south") == [101, 50, 0]
  expect charges(odd_rates, 24h, 48h, "south") == [101, 50, 0]
  expect charges(odd_rates, 24h, 48h + 1us, "south") == [202, 100, 0]
}

test "the wrong branch costs a second one-way fee, even before the booked pickup" {
  expect charges(odd_rates, 24h, each(1h, 0s, -30m), each("north", "west")) == [0, 0, 7]
}

test "a booking that has no rates is billed its price alone" {
  expect charges(none, 4h, 244h, "west") == [0, 0, 0]
}
