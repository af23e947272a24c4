// North's last compact is to go south, so a thousand later bookings are upgraded to the sedan. They
// all get it back when its driver is handed a van, within the store's limit on a change.
import web
import ./served { add_class, book, book_many, Booking, open_company, record, start, stop }

const days = 1_000

fn check_class(staff: web.Client, ids: [Text], class: Str) {
  for id in ids {
    booking = staff.get_json<Booking>("/bookings/{id}")
    if booking.assigned_class != class { panic("a booking doesn't have a {class}") }
    if booking.price_cents != 4_000 { panic("a price has changed") }
  }
}

fn main() {
  server = start()
  staff = open_company()
  add_class(staff, "compact", 1, 2)
  add_class(staff, "sedan", 2, 1)
  add_class(staff, "van", 3, 1)

  now = Clock.now()
  first = book(staff, now, "compact", "north", "south")
  ids = book_many("rider", days, (customer, day) => book(customer, now + 24h * (1 + day)))

  _ = staff.request("/vehicles/1-1", web.Request { method: "DELETE" })
  check_class(staff, ids, "sedan")
  record(staff, first, "pickup", "plate", "3-0")
  check_class(staff, [first], "van")
  check_class(staff, ids, "compact")

  stop(server)
}
