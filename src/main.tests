// Tests that find every route by themselves.
import json
import server/access_test { Customer }
import server/request_search
import server/scenarios { anonymous }
import server/two_worlds
import ./scenes {
  at, book, extension_json, hold, open_company, post_vehicle, put_class, quote, quote_json,
  sign_in_as, sign_up, transfer, with_server,
}

with scenarios

fn set_up_customer(name: Str) -> Customer {
  (customer, spare, owner) = (sign_up(name), sign_in_as(name), sign_in_as("owner"))
  _ = owner.put("/branches/north", `{"name":"North"}`)
  _ = owner.put("/branches/south", `{"name":"South"}`)
  _ = put_class(owner, "compact", 1, 4_000)
  _ = put_class(owner, "van", 2, 8_000)
  _ = post_vehicle(owner, "C-{name.upper_ascii()}", "compact", "north")
  _ = owner.get("/stock/north/compact")
  booking = hold(customer, "north", "south", 1h, 3h).text_at("id")
  _ = customer.post("/bookings/{booking}/confirm", "")
  longer = quote_json(quote(customer, "north", "south", 1h, 4h))
  _ = customer.post("/bookings/{booking}/change", longer)

  plate = "V-{name.upper_ascii()}"
  _ = post_vehicle(owner, plate, "van", "north")
  walk_in = book(customer, "north", "south", 0h, 3h, class: "van")
  _ = owner.post("/trips/{walk_in}/pickup", json.object().put("plate", plate).finish())
  _ = owner.post("/trips/{walk_in}/delay", json.object().put("expected_at", "{at(24h)}").finish())
  _ = owner.post("/trips/{walk_in}/return", `{"branch":"south"}`)
  _ = owner.post("/bookings/{walk_in}/waive", `{"cents":0}`)

  // This one stays out, so that there's always a trip to extend, delay or return.
  _ = post_vehicle(owner, "{plate}-2", "van", "north")
  on_the_road = book(customer, "north", "north", 0h, 3h, class: "van")
  _ = owner.post("/trips/{on_the_road}/pickup", json.object().put("plate", "{plate}-2").finish())
  extension =
    quote_json(customer.post("/bookings/{on_the_road}/quote", extension_json("north", 6h)))
  _ = customer.post("/bookings/{on_the_road}/extend", extension)

  _ = post_vehicle(owner, "T-{name.upper_ascii()}", "van", "south")
  moved = transfer(owner, "south", "north", 21h, 23h, class: "van").text_at("id")
  _ = owner.post("/transfers/{moved}/cancel", "")
  Customer {
    people: [customer],
    staff: [owner],
    staff_only: [
      "PUT /branches/:code",
      "PUT /classes/:code",
      "POST /bookings/:id/waive",
      "/members/*",
      "/vehicles/*",
      "/stock/*",
      "/flagged",
      "/trips/*",
      "/transfers/*",
      "GET /branches/:code/trips",
    ],
    leavers: [(spare, spare.new_request("POST", "/logout", ""))],
  }
}

test "each route keeps customers apart" {
  set_time_limit(5m)
  access_test.run(with_server, set_up_customer, [
    :shared_reply("GET /branches"),
    :shared_reply("GET /classes"),
  ])
}

// This fails if a generated request breaks a rule in state.stet, causes a panic or gets a 500.
test "no sequence of requests breaks a rule" (seed: request_search.Seed) {
  request_search.run(with_server, seed, set_up_customer)
}

// The stock is no secret, since a quote says whether there's a vehicle. So there are plenty.
test "a customer can't tell what another has booked, at what price, or what became of it" {
  set_time_limit(5m)
  two_worlds.run(with_server, worlds => {
    (company, ann, bo) = (open_company(), sign_up("ann"), sign_up("bo"))
    for class in ["compact", "van"] {
      for n in 0..6 {
        company.add_vehicle("{class.upper_ascii()}-{n}", class, "north")
      }
    }

    _ = book(bo, "north", "north", 1h, 3h)
    outsiders = [bo, anonymous()]
    id = worlds
      .secretly_either(
        owner: ann,
        outsiders,
        () => hold(ann, "north", "north", 11h, 13h),
        () => hold(ann, "north", "north", 21h, 71h, class: "van"),
      )
      .text_at("id")

    _ = worlds.secretly_either(
      owner: ann,
      outsiders,
      () => ann.post("/bookings/{id}/confirm", ""),
      () => ann.post("/bookings/{id}/cancel", ""),
    )

    own_quote = quote_json(quote(bo, "north", "north", 1h, 4h))
    expect bo.post("/bookings/{id}/change", own_quote).status() == 404
    expect bo.post("/bookings/{id}/extend", own_quote).status() == 404
    expect bo.post("/bookings/{id}/quote", extension_json("north", 6h)).status() == 404
    worlds.also_get(["/bookings?limit=1"])
  })
}
