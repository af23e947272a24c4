// Runs a bad day at a busy branch through the built server, on real sockets and files. A third of
// its compacts are delayed for months, so hundreds of bookings are upgraded or flagged. The server
// is then killed, and the vehicles come back. Last, a shuttle's delay flags hundreds of one-way
// trips, which can only be cleared together.
import exec
import web
import ./served { add_class, book, book_many, check_outcome, open_company, record, start, stop }

const compacts = 150
const vans = 10
const late = 50
const rounds = 10  // Every compact is booked this many times, one after another.
const shuttle_trips = 600

fn delay_the_shuttle(staff: web.Client) {
  add_class(staff, "shuttle", 3, 1)
  now = Clock.now()
  first = book(staff, now, "shuttle")
  record(staff, first, "pickup", "plate", "3-0")

  var ids = book_many("rider", shuttle_trips, (customer, n) => {
    (from, to) = if n % 2 == 0 { ("north", "south") } else { ("south", "north") }
    book(customer, now + 24h * (1 + n), "shuttle", from, to)
  })

  ids.push(book(staff, now + 24h * (1 + shuttle_trips), "shuttle"))
  record(staff, first, "delay", "expected_at", "{now + 24h * shuttle_trips}")
  check_outcome(staff, ids, upgraded: 0, flagged: shuttle_trips, cents: 12_000)
  record(staff, first, "delay", "expected_at", "{now + 20h}")
  check_outcome(staff, ids, upgraded: 0, flagged: 0, cents: 12_000)
}

fn main() {
  var server = start()
  staff = open_company()
  add_class(staff, "compact", 1, compacts)
  add_class(staff, "van", 2, vans)

  now = Clock.now()
  on_the_road = List.filled_by(late, _ => book(staff, now))
  for n, id in on_the_road { record(staff, id, "pickup", "plate", "1-{n}") }

  ids = book_many("customer", compacts * rounds, (customer, n) => {
    book(customer, now + 24h * (1 + n / compacts))
  })

  for id in on_the_road {
    record(staff, id, "delay", "expected_at", "{now + 24h * 100}")
  }

  _ = exec.stop(server, :kill, 0s)
  server = start()
  check_outcome(staff, ids, upgraded: vans * rounds, flagged: (late - vans) * rounds)

  for id in on_the_road { record(staff, id, "return", "branch", "north") }
  check_outcome(staff, ids, upgraded: 0, flagged: 0)

  delay_the_shuttle(staff)
  stop(server)
}
