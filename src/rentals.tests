// Helpers for the scenes about a rental that's on the road, and its bill.
import json
import server/scenarios { Reply, TestClient }
import ./scenes { at, Company, open_company, quote_json, sign_up, skip_to }

pub fn set_rates(company: Company, class: Str, rank: Int, daily_cents: Int, one_way_cents: Int) {
  rates = json.object().put("daily_cents", daily_cents).put("one_way_cents", one_way_cents)
  body = rates.put("name", class).put("rank", rank).finish()
  expect company.manager.put("/classes/{class}", body).status() == 200
}

// Books a round trip, and returns its id.
pub fn book_at(by: TestClient, class: Str, branch: Str, starts: Duration, ends: Duration) -> Text {
  scenes.book(by, class, branch, branch, starts, ends)
}

pub data Rental { company: Company, ann: TestClient, id: Text }

// Ann has booked north's one compact from 0 to 4, at 4,000 a day and 2,500 one way.
pub fn booked() -> Rental {
  (company, ann) = (open_company(), sign_up("ann"))
  set_rates(company, "van", 3, 9_000, 5_000)
  company.add_vehicle("C-1", "compact", "north")
  Rental { company, ann, id: book_at(ann, "compact", "north", 0h, 4h) }
}

// She has picked it up too.
pub fn on_the_road() -> Rental {
  rental = booked()
  expect rental.company.pick_up(rental.id, "C-1").status() == 200
  rental
}

pub fn Rental.show(self) -> Reply { @ann.get("/bookings/{@id}") }

// The class that a trip will get, or "flagged".
pub fn Rental.class_of(self, id: Str) -> Text {
  trip = @company.agent.get("/trips/{id}")
  if trip.json_at("flagged") == "true" { "flagged" } else { trip.text_at("assigned_class") }
}

pub fn refusal(reply: Reply) -> Text { "{reply.status()} {reply.text_at("error")}" }

pub fn extension_json(to: Str, time: Duration) -> Text {
  json.object().put("return_at", "{at(time)}").put("to", to).finish()
}

pub fn Rental.quote(self, to: Str, time: Duration) -> Reply {
  @ann.post("/bookings/{@id}/quote", extension_json(to, time))
}

pub fn Rental.accept(self, quoted: Reply) -> Reply {
  @ann.post("/bookings/{@id}/extend", quote_json(quoted))
}

pub fn Rental.expect_extension(self, to: Str, time: Duration, price_cents: Int) {
  quoted = @quote(to, time)
  expect quoted.status() == 201 and quoted.json_at("available") == "true"
  expect quoted.int_at("price_cents") == price_cents

  booking = @accept(quoted)
  expect booking.status() == 200 and booking.int_at("price_cents") == price_cents
  expect booking.text_at("to") == to and booking.text_at("return_at") == "{at(time)}"
}

pub fn Rental.return_to(self, branch: Str, time: Duration) -> Reply {
  skip_to(time)
  @company.take_back(@id, branch)
}

pub fn Rental.waive(self, by: TestClient, cents: Int) -> Reply {
  by.post("/bookings/{@id}/waive", json.object().put("cents", cents).finish())
}

// The rental, the three extra charges, what's waived and the total.
pub fn lines(reply: Reply, path: Str = "bill") -> List<Int> {
  ["rental", "extra_days", "late", "wrong_branch", "waived", "total"].map(
    line => reply.int_at("{path}.{line}_cents")
  )
}
