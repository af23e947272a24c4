// Helpers for the scripts that run the built server.
import exec
import json { Json }
import settings
import web

pub data Login is Json { name: Text, password: Text }
data Joined is Json { token: Text }
data Row is Json { id: Text }
data Quoted is Json { id: Text, available: Bool }
pub data Booking is Json { flagged: Bool, assigned_class: Text?, price_cents: Int }

pub const owner = Login { name: "owner", password: "a long password" }

const bookings_per_customer = 100  // The server allows no more that are upcoming.

// Starts the server, and waits until it says that it's ready.
pub fn start() -> exec.Child {
  program = settings.program("PROGRAM") else panic("PROGRAM isn't set")
  options = exec.Start {
    output: :pipe,
    settings: [
      exec.EnvVar { name: "ADMIN_NAME", value: "owner" },
      exec.EnvVar { name: "ADMIN_PASSWORD", value: "a long password" },
    ],
    overrides: exec.any_environment(),
  }

  :started(server) = exec.start(program, options) else panic("the server didn't start")
  if Exec.stream(server, :output)?.next() is none { panic("the server didn't start") }
  server
}

pub fn stop(take server: exec.Child) {
  if exec.stop(server, :term, 10s) is not :exited(0) { panic("the server didn't stop cleanly") }
}

pub fn client(login: Login, is_new: Bool) -> web.Client {
  url = settings.url("URL") else panic("URL isn't set")
  var api = web.Client { site: web.site(url) }
  token = api.post_json<Joined>(if is_new { "/join" } else { "/login" }, json.encode(login)).token
  api.auth = web.bearer_from_secret(copy token, url)
  api
}

// Signs the owner in, and opens the branches north and south.
pub fn open_company() -> web.Client {
  staff = client(owner, is_new: false)
  for code in ["north", "south"] {
    body = json.object().put("name", code).finish()
    _ = staff.request("/branches/{code}", web.Request { method: "PUT", body: :json(body) })
  }

  staff
}

pub fn add_vehicle(staff: web.Client, plate: Str, class: Str, branch: Str) {
  vehicle = json.object().put("plate", plate).put("class", class).put("branch", branch)
  _ = staff.post("/vehicles", :json(vehicle.finish()))
}

pub fn add_class(staff: web.Client, code: Str, rank: Int, vehicles: Int) {
  class = json.object().put("name", code).put("rank", rank).put("daily_cents", 4_000 * rank)
  body = class.put("one_way_cents", 0).finish()
  _ = staff.request("/classes/{code}", web.Request { method: "PUT", body: :json(body) })
  for n in 0..vehicles { add_vehicle(staff, "{rank}-{n}", code, "north") }
}

pub fn book(
  customer: web.Client,
  starts: Moment,
  class: Str = "compact",
  from: Str = "north",
  to: Str = "north",
  length: Duration = 20h,
) -> Text {
  places = json.object().put("class", class).put("from", from).put("to", to)
  wanted = places.put("pickup_at", "{starts}").put("return_at", "{starts + length}").finish()
  quote = customer.post_json<Row>("/quotes", wanted).id
  id = customer.post_json<Row>("/bookings", json.object().put("quote", quote).finish()).id
  customer.post_json<Row>("/bookings/{id}/confirm", json.object().finish()).id
}

// Makes this many bookings, and returns their ids. A new customer joins whenever the last has used
// up their quota, and `name` is how their names begin.
pub fn book_many<E>(
  name: Str,
  count: Int,
  book_nth: fn(web.Client, Int) -> Text fails E,
) -> List<Text> {
  var ids = List<Text>()
  for first in 0..count by bookings_per_customer {
    customer = client(Login { ..owner, name: "{name}{first}" }, is_new: true)
    for n in first..min(first + bookings_per_customer, count) { ids.push(book_nth(customer, n)) }
  }

  ids
}

// Returns whether there was room.
pub fn extend(customer: web.Client, id: Str, to: Str, ends: Moment) -> Bool {
  wanted = json.object().put("to", to).put("return_at", "{ends}").finish()
  quote = customer.post_json<Quoted>("/bookings/{id}/quote", wanted)
  if quote.available {
    _ = customer.post("/bookings/{id}/extend", :json(json.object().put("quote", quote.id).finish()))
  }

  quote.available
}

pub fn record(staff: web.Client, id: Str, action: Str, field: Str, value: Str) {
  _ = staff.post("/trips/{id}/{action}", :json(json.object().put(field, value).finish()))
}

pub fn check_outcome(
  staff: web.Client,
  ids: [Text],
  upgraded: Int,
  flagged: Int,
  cents: Int = 4_000,
) {
  bookings = ids.map(id => staff.get_json<Booking>("/bookings/{id}"))
  if bookings.any(booking => booking.price_cents != cents) { panic("a price has changed") }
  if bookings.count(booking => booking.assigned_class == "van") != upgraded {
    panic("the wrong number of bookings are upgraded")
  }

  if bookings.count(booking => booking.flagged) != flagged {
    panic("the wrong number of bookings are flagged")
  }
}
