// Tests that find every route by themselves.
import json
import server/access_test { Customer }
import server/request_search
import server/scenarios
import ./scenes {
  book, hold, post_vehicle, put_class, quote, quote_json, sign_in_as, sign_up, transfer,
  with_server,
}

with scenarios

fn set_up_customer(name: Str) -> Customer {
  (customer, spare, owner) = (sign_up(name), sign_in_as(name), sign_in_as("owner"))
  _ = owner.put("/branches/north", `{"name":"North"}`)
  _ = owner.put("/branches/south", `{"name":"South"}`)
  _ = put_class(owner, "compact", 1, 4_000)
  _ = put_class(owner, "van", 2, 8_000)
  _ = post_vehicle(owner, "C-{name.upper_ascii()}", "compact", "north")
  _ = owner.get("/stock/north/compact")
  booking = hold(customer, "compact", "north", "south", 10, 12).text_at("id")
  _ = customer.post("/bookings/{booking}/confirm", "")
  longer = quote_json(quote(customer, "compact", "north", "south", 10, 13))
  _ = customer.post("/bookings/{booking}/change", longer)

  plate = "V-{name.upper_ascii()}"
  _ = post_vehicle(owner, plate, "van", "north")
  walk_in = book(customer, "van", "north", "south", 9, 12)
  _ = owner.post("/trips/{walk_in}/pickup", json.object().put("plate", plate).finish())
  _ = owner.post("/trips/{walk_in}/delay", `{"expected_at":"2027-03-02T09:00:00Z"}`)
  _ = owner.post("/trips/{walk_in}/return", `{"branch":"south"}`)

  // This one stays out, so that there's always a trip to delay or return.
  _ = post_vehicle(owner, "{plate}-2", "van", "north")
  on_the_road = book(customer, "van", "north", "north", 9, 12)
  _ = owner.post("/trips/{on_the_road}/pickup", json.object().put("plate", "{plate}-2").finish())

  _ = post_vehicle(owner, "T-{name.upper_ascii()}", "van", "south")
  moved = transfer(owner, "van", "south", "north", 30, 32).text_at("id")
  _ = owner.post("/transfers/{moved}/cancel", "")
  Customer {
    people: [customer],
    staff: [owner],
    staff_only: [
      "PUT /branches/:code",
      "PUT /classes/:code",
      "/members/*",
      "/vehicles/*",
      "/stock/*",
      "/flagged",
      "/trips/*",
      "/transfers/*",
      "GET /branches/:code/trips",
    ],
    leavers: [(spare, spare.new_request("POST", "/logout", ""))],
  }
}

test "each route keeps customers apart" {
  set_time_limit(5m)
  access_test.run(with_server, set_up_customer, [
    :shared_reply("GET /branches"),
    :shared_reply("GET /classes"),
  ])
}

// This fails if a generated request breaks a rule in state.stet, causes a panic or gets a 500.
test "no sequence of requests breaks a rule" (seed: request_search.Seed) {
  request_search.run(with_server, seed, set_up_customer)
}
