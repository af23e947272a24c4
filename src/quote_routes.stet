// A quote fixes a price for a short while. It keeps no vehicle.
import error
import json { Json }
import server/http { Created, Reply, Request, Response, SignedIn }
import server/private_rows { Private }
import server/verbs { Verbs }
import ./dispatch
import ./itinerary { ItineraryForm }
import ./pricing
import ./state { database, Quote }

const quote_lifetime = 15m
const max_quotes_per_customer = 1_000

pub fn add_routes(edit router: http.Router<Text>) { router.write("POST /quotes", create) }

data QuoteView is Json { id: Text, price_cents: Int, expires_at: Moment, available: Bool }

fn create(caller: SignedIn<Text>, request: Request, form: ItineraryForm) -> Response {
  database.write(request, caller, (state, tx) => {
    itinerary = form.checked(state.fleet, tx.now)
    if state.quotes.count_under(tx.user_id) >= max_quotes_per_customer {
      fail error.conflict("you have too many quotes, so wait for some to expire", code: "quota")
    }

    rates = state.fleet.named_class(itinerary.class).rates
    price_cents = pricing.price(rates, itinerary.ends - itinerary.starts, itinerary.is_one_way())
    expires = min(tx.now + quote_lifetime, itinerary.ends)
    id = tx.new_id()
    state.quotes.insert((tx.user_id, id), Private(tx.user_id, Quote {
      itinerary,
      price_cents,
      expires,
      rates,
    }))

    available = dispatch.can_hold(state.fleet, itinerary, tx.now)
    Created(QuoteView { id, price_cents, expires_at: expires, available }).respond()
  })
}
