// The routes by which a customer turns a quote into a booking, and looks after it, and by which
// a manager waives its extra charges.
import error
import json { Json }
import server/http { Request, Response, SignedIn }
import server/private_rows { Private }
import server/verbs { Verbs }
import ./access { Manager, Viewer }
import ./dispatch
import ./extension
import ./itinerary { Itinerary }
import ./paging { Paging }
import ./pricing { Rates }
import ./state { Booking, database, State, uses_live_quote }
import ./views { BookingView }

const max_upcoming_per_customer = 100
const max_bookings_per_customer = 10_000

pub fn add_routes(edit router: http.Router<Text>) {
  router.read("GET /bookings", list)
  router.read("GET /bookings/:id", show)
  router.write("POST /bookings", hold)
  router.write("POST /bookings/:id/confirm", confirm)
  router.write("POST /bookings/:id/change", change)
  router.write("POST /bookings/:id/extend", extend)
  router.write("POST /bookings/:id/cancel", cancel)
  router.write("POST /bookings/:id/waive", waive)
}

data Bookings is Json { bookings: List<BookingView>, next: Text? }

fn list(caller: SignedIn<Text>, request: Request, paging: Paging) -> Bookings {
  database.read(request, state => own_bookings(state, access.viewer_for(caller), paging))
}

// From the newest.
fn own_bookings(state: State, viewer: Viewer, paging: Paging) -> Bookings {
  claim if succeeds {
    every shown in result.bookings {
      state.bookings.row(shown.trip.value.id)?.owner == viewer.id()
    }
  }

  rows = state.bookings.all_with_key(it => it.customer, viewer.id()).reversed()
  page = rows.page(paging.cursor, paging.limit, (id, _) => copy id)
  Bookings { bookings: page.items.map(id => views.of_booking(state, viewer, id)), next: page.next }
}

fn show(caller: SignedIn<Text>, request: Request, id: Str) -> BookingView {
  database
    .read(request, state => views.of_booking(state, access.viewer_for(caller), id))
    .with_name()
}

data QuoteForm is Json { quote: Text where it.size <= 100 }

// Returns the itinerary and the booking that a quote is for. It can be used once, for what it was
// made for. The job that deletes an expired one may run late.
fn use_quote(
  edit state: State,
  viewer: Viewer,
  id: Str,
  now: Moment,
  extends: Text? = none,
) -> (Itinerary, Booking) {
  quote = access.quote(state, viewer, id)
  if now >= quote.expires or quote.extends != extends { fail error.not_found() }
  state.quotes.remove((viewer.id(), id))
  (quote.itinerary, Booking { quote: id, price_cents: quote.price_cents, rates: quote.rates })
}

fn check_quota(state: State, customer: Str) {
  ids = state.bookings_of(customer)
  upcoming = ids.count(id => state.fleet.trips.get(id) is some(trip) and trip.is_upcoming())
  if upcoming >= max_upcoming_per_customer or ids.size >= max_bookings_per_customer {
    fail error.conflict("you have too many bookings", code: "quota")
  }
}

fn hold(caller: SignedIn<Text>, request: Request, form: QuoteForm) -> Response {
  database.write(request, caller, (state, tx) => {
    viewer = access.writer_for(tx)
    (itinerary, booking) = use_quote(edit state, viewer, form.quote, tx.now)
    check_quota(state, tx.user_id)
    id = tx.new_id()
    dispatch.hold(edit state.fleet, id, itinerary, tx.now)
    state.bookings.insert(id, Private(tx.user_id, booking))
    http.json_of(201, views.of_booking(state, viewer, id))
  })
}

fn confirm(caller: SignedIn<Text>, request: Request, id: Str) -> Response {
  database.write(request, caller, (state, tx) => {
    viewer = access.writer_for(tx)
    access.check_is_own_booking(state, viewer, id)
    dispatch.confirm(edit state.fleet, id, tx.now)
    http.json_of(200, views.of_booking(state, viewer, id))
  })
}

fn change(caller: SignedIn<Text>, request: Request, id: Str, form: QuoteForm) -> Response {
  database.write(request, caller, (state, tx) => {
    viewer = access.writer_for(tx)
    access.check_is_own_booking(state, viewer, id)
    rebook(edit state, viewer, id, form.quote, tx.now)
    http.json_of(200, views.of_booking(state, viewer, id))
  })
}

// Gives a booking the itinerary and the price of a new quote. The proofs of the rules on prices and
// bills need these claims.
fn rebook(edit state: State, viewer: Viewer, id: Str, quote: Str, now: Moment) {
  claim if succeeds {
    uses_live_quote(old state, state, id, private_rows.read_as(viewer.id()), now)
  }

  claim if succeeds {
    state.bookings.differs_only_at((old state).bookings, id)
      and state.bookings.row(id) is some(stored)
      and stored.owner == viewer.id()
      and stored.read(private_rows.read_as(stored.owner)) is some(saved)
      and saved.waived_cents == 0
  }

  (itinerary, booking) = use_quote(edit state, viewer, quote, now)
  dispatch.change(edit state.fleet, id, itinerary, now)
  state.bookings.put(id, Private(viewer.id(), booking))
}

// Returns what a booking's extension is priced from, or fails if the viewer can't extend it now.
pub fn extension_terms(state: State, viewer: Viewer, id: Str, now: Moment) -> (Itinerary, Rates) {
  access.check_is_own_booking(state, viewer, id)
  (trip, _) = extension.extendable(state.fleet, id, now)
  (_, booking) = access.booking(state, viewer, id)
  rates =
    booking.rates else fail error.conflict("it was booked before rates were kept", code: "no_rates")
  (trip.itinerary, rates)
}

fn extend(caller: SignedIn<Text>, request: Request, id: Str, form: QuoteForm) -> Response {
  database.write(request, caller, (state, tx) => {
    viewer = access.writer_for(tx)
    _ = extension_terms(state, viewer, id, tx.now)
    (itinerary, booking) = use_quote(edit state, viewer, form.quote, tx.now, extends: id)
    own = state.bookings_of(tx.user_id)
    extension.extend(edit state.fleet, id, itinerary, own, tx.now)
    state.bookings.put(id, Private(tx.user_id, booking))
    http.json_of(200, views.of_booking(state, viewer, id))
  })
}

// Staff may cancel any booking.
fn cancel(caller: SignedIn<Text>, request: Request, id: Str) -> Response {
  database.write(request, caller, (state, tx) => {
    viewer = access.writer_for(tx)
    _ = access.booking(state, viewer, id)
    dispatch.cancel(edit state.fleet, id, tx.now)
    http.json_of(200, views.of_booking(state, viewer, id))
  })
}

data WaiverForm is Json { cents: Int }

// This replaces any earlier waiver.
fn waive(caller: Manager, request: Request, id: Str, form: WaiverForm) -> Response {
  database.write(request, caller, (state, tx) => {
    viewer = access.writer_for(tx)
    (customer, booking) = access.booking(state, viewer, id)
    bill = views.of_booking(state, viewer, id).bill else fail dispatch.wrong_status()
    error.check(0 <= form.cents <= bill.extra_charges(), "a waiver is from 0 to the extra charges")
    state.bookings.put(id, Private(customer, Booking { ..booking, waived_cents: form.cents }))
    http.json_of(200, views.of_booking(state, viewer, id))
  })
}
