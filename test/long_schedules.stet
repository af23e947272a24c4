// Three vehicles are booked back and forth for years, so one delay or return changes a thousand
// bookings. The built server has to record each of them within the store's limit on a change.
import tasks
import web
import ./served {
  add_class, add_vehicle, book, book_many, Booking, extend, open_company, record, start, stop,
}

const days = 1_000
const vehicles: List<(Text, Text)> = [("1-0", "compact"), ("1-1", "compact"), ("3-0", "van")]

// How many of these bookings are flagged, and how many have a compact, a sedan and a van.
fn tally(staff: web.Client, ids: [Text]) -> List<Int> {
  given = ids.map(id => staff.get_json<Booking>("/bookings/{id}").assigned_class)
  classes: List<Text?> = [none, "compact", "sedan", "van"]
  classes.map(class => given.count(each => each == class))
}

fn check_tally(staff: web.Client, ids: [Text], expected: [Int]) {
  found = tally(staff, ids)
  if found != expected { panic("the bookings have {found}, and not {expected}") }
}

fn main() {
  server = start()
  staff = open_company()
  add_class(staff, "compact", 1, 2)
  add_class(staff, "sedan", 2, 0)
  add_class(staff, "van", 3, 1)

  now = Clock.now()
  out = vehicles.map(((_, class)) => book(staff, now, class))
  for n, (plate, _) in vehicles { record(staff, out[n], "pickup", "plate", plate) }

  ids = book_many("rider", days * vehicles.size, (customer, n) => {
    day = n / vehicles.size
    (from, to) = if day % 2 == 0 { ("north", "south") } else { ("south", "north") }
    book(customer, now + 24h * (1 + day), vehicles[n % vehicles.size].1, from, to)
  })

  // The van comes back to its own bookings, and each compact's booking in between asks for it too.
  (late, on_time) = ("{now + 24h * (days + 5)}", "{now + 20h}")
  for id in out.reversed() { record(staff, id, "delay", "expected_at", late) }
  record(staff, out[2], "return", "branch", "north")
  check_tally(staff, ids, [2 * days, 0, 0, days])

  // A late compact can be extended only until the first of those bookings wants it.
  if extend(staff, out[0], "north", now + 24h) or not extend(staff, out[0], "north", now + 23h) {
    panic("an extension got the wrong answer")
  }

  for id in out[..2] { record(staff, id, "delay", "expected_at", on_time) }

  // One compact is late. Other classes are spare, but each trip is counted on by the next.
  for branch in ["north", "south"] {
    for class in ["sedan", "van"] {
      add_vehicle(staff, "{class}-{branch}".upper_ascii(), class, branch)
    }
  }

  record(staff, out[0], "delay", "expected_at", late)
  check_tally(staff, ids, [0, days, days, days])

  // It comes back. With another at the far end, the upgrades can be given up, from the last one on.
  add_vehicle(staff, "COMPACT-SOUTH", "compact", "south")
  record(staff, out[0], "return", "branch", "north")
  give_up_at = Clock.monotonic() + 60s
  while tally(staff, ids[..2]) != [0, 2, 0, 0] and Clock.monotonic() < give_up_at {
    _ = tasks.sleep(200ms)
  }

  check_tally(staff, ids, [0, 2 * days, 0, days])

  stop(server)
}
