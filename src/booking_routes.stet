// The routes by which a customer turns a quote into a booking, and looks after it, and by which
// a manager waives its extra charges.
import error
import format
import json { Json }
import server/http { Request, Response, SignedIn }
import server/private_rows { Private }
import server/verbs { Verbs }
import ./access { Manager, Viewer }
import ./accounts
import ./billing { Bill }
import ./dispatch
import ./extension
import ./itinerary { Itinerary }
import ./paging { Paging }
import ./pricing { Rates }
import ./state { Booking, database, Quote, State, uses_live_quote }
import ./trip_view { TripView }

const max_upcoming_per_customer = 100
const max_bookings_per_customer = 10_000

pub fn add_routes(edit router: http.Router<Text>) {
  router.read("GET /bookings", list)
  router.read("GET /bookings/:id", show)
  router.write("POST /bookings", hold)
  router.write("POST /bookings/:id/confirm", confirm)
  router.write("POST /bookings/:id/change", change)
  router.write("POST /bookings/:id/extend", extend)
  router.write("POST /bookings/:id/cancel", cancel)
  router.write("POST /bookings/:id/waive", waive)
}

pub data BookingView is Json {
  trip: format.Flat<TripView>,
  customer: Text,
  price_cents: Int,
  bill: Bill?,
}

data Bookings is Json { bookings: List<BookingView>, next: Text? }

pub fn view(state: State, viewer: Viewer, id: Str) -> BookingView {
  (customer, booking) = access.booking(state, viewer, id)
  trip = state.fleet.known_trip(id)
  BookingView {
    trip: format.Flat(trip_view.view(id, trip)),
    customer,
    price_cents: booking.price_cents,
    bill: billing.bill(booking, trip),
  }
}

fn list(caller: SignedIn<Text>, request: Request, paging: Paging) -> Bookings {
  database.read(request, state => own_bookings(state, access.viewer_for(caller), paging))
}

// From the newest.
fn own_bookings(state: State, viewer: Viewer, paging: Paging) -> Bookings {
  claim if succeeds {
    every shown in result.bookings {
      state.bookings.row(shown.trip.value.id)?.owner == viewer.id()
    }
  }

  rows = state.bookings.all_with_key(it => it.customer, viewer.id()).reversed()
  page = rows.page(paging.cursor, paging.limit, (id, _) => copy id)
  Bookings { bookings: page.items.map(id => view(state, viewer, id)), next: page.next }
}

data NamedBooking is Json { booking: format.Flat<BookingView>, customer_name: Text }

fn show(caller: SignedIn<Text>, request: Request, id: Str) -> NamedBooking {
  booking = database.read(request, state => view(state, access.viewer_for(caller), id))
  NamedBooking { customer_name: accounts.name_of(booking.customer), booking: format.Flat(booking) }
}

data QuoteForm is Json { quote: Text where it.size <= 100 }

// A quote can be used once, for what it was made for. The job that deletes an expired one may run
// late.
fn use_quote(
  edit state: State,
  viewer: Viewer,
  id: Str,
  now: Moment,
  extends: Text? = none,
) -> Quote {
  quote = access.quote(state, viewer, id)
  if now >= quote.expires or quote.extends != extends { fail error.not_found() }
  state.quotes.remove((viewer.id(), id))
  quote
}

fn check_quota(state: State, customer: Str) {
  ids = state.bookings_of(customer)
  upcoming = ids.count(id => state.fleet.trips.get(id) is some(trip) and trip.is_upcoming())
  if upcoming >= max_upcoming_per_customer or ids.size >= max_bookings_per_customer {
    fail error.conflict("you have too many bookings", code: "quota")
  }
}

fn hold(caller: SignedIn<Text>, request: Request, form: QuoteForm) -> Response {
  database.write(request, caller, (state, tx) => {
    viewer = access.writer_for(tx)
    spec before = state
    quote = use_quote(edit state, viewer, form.quote, tx.now)
    check_quota(state, tx.user_id)
    id = tx.new_id()
    dispatch.hold(edit state.fleet, id, quote.itinerary, tx.now)
    booking = Booking { quote: form.quote, price_cents: quote.price_cents, rates: quote.rates }
    state.bookings.insert(id, Private(tx.user_id, booking))
    prove state.fleet.trips.get(id)?.itinerary == quote.itinerary
    prove not state.quotes.has((tx.user_id, form.quote))
    prove before.quotes.has((tx.user_id, form.quote))
    prove uses_live_quote(before, state, id, private_rows.read_as(tx.user_id), tx.now)
    http.json_of(201, view(state, viewer, id))
  })
}

fn confirm(caller: SignedIn<Text>, request: Request, id: Str) -> Response {
  database.write(request, caller, (state, tx) => {
    viewer = access.writer_for(tx)
    access.check_is_own_booking(state, viewer, id)
    dispatch.confirm(edit state.fleet, id, tx.now)
    http.json_of(200, view(state, viewer, id))
  })
}

// Gives a booking the itinerary and the price of a new quote.
fn change(caller: SignedIn<Text>, request: Request, id: Str, form: QuoteForm) -> Response {
  database.write(request, caller, (state, tx) => {
    viewer = access.writer_for(tx)
    access.check_is_own_booking(state, viewer, id)
    quote = use_quote(edit state, viewer, form.quote, tx.now)
    dispatch.change(edit state.fleet, id, quote.itinerary, tx.now)
    booking = Booking { quote: form.quote, price_cents: quote.price_cents, rates: quote.rates }
    state.bookings.put(id, Private(tx.user_id, booking))
    http.json_of(200, view(state, viewer, id))
  })
}

// Returns what a booking's extension is priced from, or fails if the viewer can't extend it now.
pub fn extension_terms(state: State, viewer: Viewer, id: Str, now: Moment) -> (Itinerary, Rates) {
  access.check_is_own_booking(state, viewer, id)
  (trip, _) = extension.extendable(state.fleet, id, now)
  (_, booking) = access.booking(state, viewer, id)
  rates =
    booking.rates else fail error.conflict("it was booked before rates were kept", code: "no_rates")
  (trip.itinerary, rates)
}

fn extend(caller: SignedIn<Text>, request: Request, id: Str, form: QuoteForm) -> Response {
  database.write(request, caller, (state, tx) => {
    viewer = access.writer_for(tx)
    _ = extension_terms(state, viewer, id, tx.now)
    quote = use_quote(edit state, viewer, form.quote, tx.now, extends: id)
    own = state.bookings_of(tx.user_id)
    extension.extend(edit state.fleet, id, quote.itinerary, own, tx.now)
    booking = Booking { quote: form.quote, price_cents: quote.price_cents, rates: quote.rates }
    state.bookings.put(id, Private(tx.user_id, booking))
    http.json_of(200, view(state, viewer, id))
  })
}

// Staff may cancel any booking.
fn cancel(caller: SignedIn<Text>, request: Request, id: Str) -> Response {
  database.write(request, caller, (state, tx) => {
    viewer = access.writer_for(tx)
    _ = access.booking(state, viewer, id)
    dispatch.cancel(edit state.fleet, id, tx.now)
    http.json_of(200, view(state, viewer, id))
  })
}

data WaiverForm is Json { cents: Int }

// This replaces any earlier waiver.
fn waive(caller: Manager, request: Request, id: Str, form: WaiverForm) -> Response {
  database.write(request, caller, (state, tx) => {
    viewer = access.writer_for(tx)
    (customer, booking) = access.booking(state, viewer, id)
    bill = view(state, viewer, id).bill else fail dispatch.wrong_status()
    error.check(0 <= form.cents <= bill.extra_charges(), "a waiver is from 0 to the extra charges")
    state.bookings.put(id, Private(customer, Booking { ..booking, waived_cents: form.cents }))
    http.json_of(200, view(state, viewer, id))
  })
}
