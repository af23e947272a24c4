// Runs a bad day at a busy branch through the built server, on real sockets and files. A third of
// its compacts are delayed for months, so hundreds of bookings are upgraded or flagged. The server
// is then killed, and the vehicles come back. Last, a shuttle's delay flags hundreds of one-way
// trips, which can only be cleared together.
import exec
import json { Json }
import settings
import web

const compacts = 150
const vans = 10
const late = 50
const rounds = 10  // Every compact is booked this many times, one after another.
const shuttle_trips = 600

data Login is Json { name: Text, password: Text }
data Joined is Json { token: Text }
data Row is Json { id: Text }
data Booking is Json { flagged: Bool, assigned_class: Text?, price_cents: Int }

const owner = Login { name: "owner", password: "a long password" }

// Starts the server, and waits until it says that it's ready.
fn start() -> exec.Child {
  program = settings.program("PROGRAM") else panic("PROGRAM isn't set")
  options = exec.Start {
    output: :pipe,
    settings: [
      exec.EnvVar { name: "ADMIN_NAME", value: "owner" },
      exec.EnvVar { name: "ADMIN_PASSWORD", value: "a long password" },
    ],
    overrides: exec.any_environment(),
  }

  :started(server) = exec.start(program, options) else panic("the server didn't start")
  if Exec.stream(server, :output)?.next() is none { panic("the server didn't start") }
  server
}

fn client(login: Login, is_new: Bool) -> web.Client {
  url = settings.url("URL") else panic("URL isn't set")
  var api = web.Client { site: web.site(url) }
  token = api.post_json<Joined>(if is_new { "/join" } else { "/login" }, json.encode(login)).token
  api.auth = web.bearer_from_secret(copy token, url)
  api
}

fn add_class(staff: web.Client, code: Str, rank: Int, vehicles: Int) {
  class = json.object().put("name", code).put("rank", rank).put("daily_cents", 4_000 * rank)
  body = class.put("one_way_cents", 0).finish()
  _ = staff.request("/classes/{code}", web.Request { method: "PUT", body: :json(body) })
  for n in 0..vehicles {
    vehicle = json.object().put("plate", "{rank}-{n}").put("class", code).put("branch", "north")
    _ = staff.post("/vehicles", :json(vehicle.finish()))
  }
}

fn book(
  customer: web.Client,
  starts: Moment,
  class: Str = "compact",
  from: Str = "north",
  to: Str = "north",
) -> Text {
  places = json.object().put("class", class).put("from", from).put("to", to)
  wanted = places.put("pickup_at", "{starts}").put("return_at", "{starts + 20h}").finish()
  quote = customer.post_json<Row>("/quotes", wanted).id
  id = customer.post_json<Row>("/bookings", json.object().put("quote", quote).finish()).id
  customer.post_json<Row>("/bookings/{id}/confirm", json.object().finish()).id
}

fn record(staff: web.Client, id: Str, action: Str, field: Str, value: Str) {
  _ = staff.post("/trips/{id}/{action}", :json(json.object().put(field, value).finish()))
}

fn check_outcome(staff: web.Client, ids: [Text], upgraded: Int, flagged: Int, cents: Int = 4_000) {
  bookings = ids.map(id => staff.get_json<Booking>("/bookings/{id}"))
  if bookings.any(booking => booking.price_cents != cents) { panic("a price has changed") }
  if bookings.count(booking => booking.assigned_class == "van") != upgraded {
    panic("the wrong number of bookings are upgraded")
  }

  if bookings.count(booking => booking.flagged) != flagged {
    panic("the wrong number of bookings are flagged")
  }
}

fn delay_the_shuttle(staff: web.Client) {
  add_class(staff, "shuttle", 3, 1)
  now = Clock.now()
  first = book(staff, now, "shuttle")
  record(staff, first, "pickup", "plate", "3-0")

  var ids = List<Text>(), customer = copy staff
  for n in 0..shuttle_trips {
    if n % 100 == 0 {
      customer = client(Login { ..owner, name: "rider{n}" }, is_new: true)
    }

    (from, to) = if n % 2 == 0 { ("north", "south") } else { ("south", "north") }
    ids.push(book(customer, now + 24h * (1 + n), "shuttle", from, to))
  }

  ids.push(book(staff, now + 24h * (1 + shuttle_trips), "shuttle"))
  record(staff, first, "delay", "expected_at", "{now + 24h * shuttle_trips}")
  check_outcome(staff, ids, upgraded: 0, flagged: shuttle_trips, cents: 12_000)
  record(staff, first, "delay", "expected_at", "{now + 20h}")
  check_outcome(staff, ids, upgraded: 0, flagged: 0, cents: 12_000)
}

fn main() {
  var server = start()
  staff = client(owner, is_new: false)
  for code in ["north", "south"] {
    body = json.object().put("name", code).finish()
    _ = staff.request("/branches/{code}", web.Request { method: "PUT", body: :json(body) })
  }

  add_class(staff, "compact", 1, compacts)
  add_class(staff, "van", 2, vans)

  now = Clock.now()
  on_the_road = List.filled_by(late, _ => book(staff, now))
  for n, id in on_the_road { record(staff, id, "pickup", "plate", "1-{n}") }

  // Each customer books up to their quota.
  var ids = List<Text>(), customer = copy staff
  for n in 0..compacts * rounds {
    if n % 100 == 0 {
      customer = client(Login { ..owner, name: "customer{n}" }, is_new: true)
    }

    ids.push(book(customer, now + 24h * (1 + n / compacts)))
  }

  for id in on_the_road {
    record(staff, id, "delay", "expected_at", "{now + 24h * 100}")
  }

  _ = exec.stop(server, :kill, 0s)
  server = start()
  check_outcome(staff, ids, upgraded: vans * rounds, flagged: (late - vans) * rounds)

  for id in on_the_road { record(staff, id, "return", "branch", "north") }
  check_outcome(staff, ids, upgraded: 0, flagged: 0)

  delay_the_shuttle(staff)
  if exec.stop(server, :term, 10s) is not :exited(0) { panic("the server didn't stop cleanly") }
}
