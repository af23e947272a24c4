import server/scenarios
import ./rentals { on_the_road }
import ./scenes { with_server }

with scenarios

// Which of the fields that only some routes show are in this JSON, in the order that they come.
fn extras(shown: Str) -> Text {
  fields = ["bill", "customer", "customer_name", "price_cents"].filter_map(field => {
    (try shown.find_bytes("\"{field}\":"), field)
  })

  fields.sorted().map(((_, field)) => field).join(" ")
}

test "each route shows its own part of a returned booking" {
  with_server(() => {
    rental = on_the_road()
    (company, id) = (rental.company, rental.id)
    expect extras(company.take_back(id, "south").body) == "bill"

    waived = rental.waive(company.manager, 500)
    expect waived.int_at("bill.total_cents") == 6_000
    expect extras(waived.body) == "customer price_cents bill"
    expect extras(rental.ann.get("/bookings").body) == "customer price_cents bill"
    expect extras(rental.show().body) == "customer price_cents bill customer_name"
    expect extras(company.agent.get("/trips/{id}").body) == "bill customer customer_name"
  })
}
