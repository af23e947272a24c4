// A quote fixes a price for a short while. It keeps no vehicle.
import error
import json { Json }
import server/http { Created, Reply, Request, Response, SignedIn }
import server/private_rows { Private }
import server/saved_state { Tx }
import server/verbs { Verbs }
import ./access
import ./booking_routes
import ./dispatch
import ./extension
import ./fleet { Code }
import ./itinerary { Itinerary, ItineraryForm }
import ./pricing { Rates }
import ./state { database, Quote, State }

const quote_lifetime = 15m
const max_quotes_per_customer = 1_000

pub fn add_routes(edit router: http.Router<Text>) {
  router.write("POST /quotes", create)
  router.write("POST /bookings/:id/quote", create_for_extension)
}

data QuoteView is Json { id: Text, price_cents: Int, expires_at: Moment, available: Bool }

fn priced(itinerary: Itinerary, rates: Rates, now: Moment) -> Quote {
  Quote {
    itinerary,
    price_cents: pricing.price(rates, itinerary.ends - itinerary.starts, itinerary.is_one_way()),
    expires: min(now + quote_lifetime, itinerary.ends),
    rates,
  }
}

fn issue(edit state: State, edit tx: Tx, quote: Quote) -> Response {
  if state.quotes.count_under(tx.user_id) >= max_quotes_per_customer {
    fail error.conflict("you have too many quotes, so wait for some to expire", code: "quota")
  }

  id = tx.new_id()
  state.quotes.insert((tx.user_id, id), Private(tx.user_id, quote))
  available = if quote.extends is some(booking) {
    extension.has_room(state.fleet, booking, quote.itinerary, state.bookings_of(tx.user_id), tx.now)
  } else {
    dispatch.can_hold(state.fleet, quote.itinerary, tx.now)
  }

  shown = QuoteView { id, price_cents: quote.price_cents, expires_at: quote.expires, available }
  Created(shown).respond()
}

fn create(caller: SignedIn<Text>, request: Request, form: ItineraryForm) -> Response {
  database.write(request, caller, (state, tx) => {
    itinerary = form.checked(state.fleet, tx.now)
    rates = state.fleet.named_class(itinerary.class).rates
    issue(edit state, edit tx, priced(itinerary, rates, tx.now))
  })
}

data ExtensionForm is Json { return_at: Moment, to: Code }

fn create_for_extension(
  caller: SignedIn<Text>,
  request: Request,
  id: Str,
  form: ExtensionForm,
) -> Response {
  database.write(request, caller, (state, tx) => {
    (booked, rates) = booking_routes.extension_terms(state, access.writer_for(tx), id, tx.now)
    state.fleet.check_branch("to", form.to)
    itinerary = extension.with_return(booked, form.to, form.return_at, tx.now)
    issue(edit state, edit tx, Quote { ..priced(itinerary, rates, tx.now), extends: id })
  })
}
