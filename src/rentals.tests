// Helpers for the scenes about a rental that's on the road, and its bill.
import json
import server/scenarios { Reply, TestClient }
import ./scenes {
  at, book, Company, extension_json, open_company, put_class, quote_json, sign_up, skip_to,
}

pub data Rental { company: Company, ann: TestClient, id: Text }

// Ann has booked north's one compact from 0 to 4, at 4,000 a day and 2,500 one way.
pub fn booked() -> Rental {
  (company, ann) = (open_company(), sign_up("ann"))
  expect put_class(company.manager, "van", 3, 9_000, 5_000).status() == 200
  company.add_vehicle("C-1", "compact", "north")
  Rental { company, ann, id: book(ann, "north", "north", 0h, 4h) }
}

// She has picked it up too.
pub fn on_the_road() -> Rental {
  rental = booked()
  expect rental.company.pick_up(rental.id, "C-1").status() == 200
  rental
}

pub fn Rental.show(self) -> Reply { @ann.get("/bookings/{@id}") }

pub fn Rental.quote(self, to: Str, time: Duration) -> Reply {
  @ann.post("/bookings/{@id}/quote", extension_json(to, time))
}

pub fn Rental.accept(self, quoted: Reply) -> Reply {
  @ann.post("/bookings/{@id}/extend", quote_json(quoted))
}

pub fn Rental.expect_extension(self, to: Str, time: Duration, price_cents: Int) {
  quoted = @quote(to, time)
  expect quoted.status() == 201 and quoted.json_at("available") == "true"
  expect quoted.int_at("price_cents") == price_cents

  booking = @accept(quoted)
  expect booking.status() == 200 and booking.int_at("price_cents") == price_cents
  expect booking.text_at("to") == to and booking.text_at("return_at") == "{at(time)}"
}

pub fn Rental.return_to(self, branch: Str, time: Duration) -> Reply {
  skip_to(time)
  @company.take_back(@id, branch)
}

pub fn Rental.waive(self, by: TestClient, cents: Int) -> Reply {
  by.post("/bookings/{@id}/waive", json.object().put("cents", cents).finish())
}

// The rental, the three extra charges, what's waived and the total.
pub fn lines(reply: Reply, path: Str = "bill") -> List<Int> {
  ["rental", "extra_days", "late", "wrong_branch", "waived", "total"].map(
    line => reply.int_at("{path}.{line}_cents")
  )
}
