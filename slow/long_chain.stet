// West's only compact is to go north, and 11,000 bookings then take it south and back. The built
// server has to save each setback that flags them all. Booking them takes minutes, so the gate
// doesn't run this. README.md says how to.
import io
import json { Json }
import tasks
import web
import /test/served {
  add_class, add_vehicle, book, book_many, client, open_company, owner, record, start, stop,
}

const chain = 11_000
const classes = 12  // README.md says that this many are safe.

type Setback = cancel | cancel_and_upgrade | retire | delay | return_elsewhere

data Listed is Json { id: Text }
data Page is Json { trips: List<Listed>, next: Text? }
data Bill is Json { total_cents: Int }
data Billed is Json { bill: Bill }

fn check_flagged(staff: web.Client, expected: Int) {
  var found = 0, next: Text? = ""
  while next is some(cursor) {
    page = staff.get_json<Page>("/flagged?limit=200&cursor={cursor}")
    found += page.trips.size
    next = page.next
  }

  if found != expected { panic("{found} trips are flagged, and not {expected}") }
}

fn timed<E>(what: Str, change: fn() fails E) {
  began = Clock.monotonic()
  change()
  Console.print("{what} took {Clock.monotonic() - began}")
}

fn copy_folder(from: Path, to: Path) {
  io.make_private_folders(to)
  for name in io.list_names(from) { io.copy_file("{from}/{name}", "{to}/{name}") }
}

// Returns the id of the booking that's to bring the compact.
fn book_chain(now: Moment) -> Text {
  staff = open_company()
  _ = staff.request("/branches/west", web.Request { method: "PUT", body: :json(`{"name":"West"}`) })
  compact = `{"name":"Compact","rank":0,"daily_cents":4000,"one_way_cents":2500}`
  _ = staff.request("/classes/compact", web.Request { method: "PUT", body: :json(compact) })
  for rank in 1..classes { add_class(staff, "class-{rank}", rank, 0) }
  add_vehicle(staff, "C-1", "compact", "west")
  first = book(staff, now + 50m, "compact", "west", "north", 4h)

  _ = book_many("rider", chain, (customer, n) => {
    (from, to) = if n % 2 == 0 { ("north", "south") } else { ("south", "north") }
    book(customer, now + 8h + 7h * n, "compact", from, to, 6h)
  })

  first
}

fn upset(staff: web.Client, first: Str, setback: Setback, now: Moment) {
  if setback is :delay | :return_elsewhere { record(staff, first, "pickup", "plate", "C-1") }
  if setback is :return_elsewhere { record(staff, first, "delay", "expected_at", "{now + 12h}") }
  if setback is :cancel_and_upgrade { add_vehicle(staff, "V-1", "class-1", "north") }
  timed(setback.name, () => match setback {
    :cancel | :cancel_and_upgrade => _ = staff.post("/bookings/{first}/cancel", :json("\{}"))
    :retire => _ = staff.request("/vehicles/C-1", web.Request { method: "DELETE" })
    :delay => record(staff, first, "delay", "expected_at", "{now + 87_000h}")
    :return_elsewhere => record(staff, first, "return", "branch", "west")
  })

  if setback is :cancel_and_upgrade {
    _ = tasks.sleep(5s)  // A job makes the upgrades that the change had no time for.
    return check_flagged(staff, 0)
  }

  check_flagged(staff, if setback is :retire { chain + 1 } else { chain })
  if setback is :delay {
    timed("its return", () => record(staff, first, "return", "branch", "north"))
    check_flagged(staff, 0)
  }

  if setback is :return_elsewhere
      and staff.get_json<Billed>("/bookings/{first}").bill.total_cents != 9_000 {
    panic("the bill is wrong")
  }
}

fn main() {
  var server = start()
  now = Clock.now()
  first = book_chain(now)
  stop(server)
  copy_folder("data", "booked")

  for setback in Setback.all {
    io.remove_tree("data")
    copy_folder("booked", "data")
    server = start()
    upset(client(owner, is_new: false), first, setback, now)
    stop(server)
  }
}
