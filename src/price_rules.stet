// The rules about quotes, prices and bills.
part of state

inline fn check_quotes(before: State, after: State, edit tx: Tx) {
  are_fixed = after.quotes.all_changes(before.quotes, ((customer, _), old_row, new_row) => {
    new_row is none or (old_row is none and customer == tx.user_id and new_row?.owner == customer)
  })

  tx.guard_rule("a quote is made for its caller, and never edited", are_fixed)

  reader = private_rows.read_as(tx.user_id)
  at_list_price = after.quotes.all_changes(before.quotes, (_, _, new_row) => {
    stored = new_row else return true
    stored.read(reader) is some(quote) and is_at_list_price(quote, before, tx.now)
  })

  kept_list_price = tx.keeps_rule("a quote is at its class's rates, for 15 minutes", at_list_price)
  proved require kept_list_price
}

inline fn check_prices(before: State, after: State, edit tx: Tx) {
  reader = private_rows.read_as(tx.user_id)
  price_was_quoted = after.bookings.all_changes(before.bookings, (id, old_row, new_row) => {
    if is_same_but_for_waiver(old_row, new_row) { return true }
    (old_row is none or old_row?.owner == tx.user_id)
      and uses_live_quote(before, after, id, reader, tx.now)
  })

  kept_price = tx.keeps_rule("only its customer sets a price, from a live quote", price_was_quoted)
  proved require kept_price

  plan_was_quoted = after.fleet.trips.all_changes(before.fleet.trips, (id, old_trip, new_trip) => {
    new_trip?.kind != some(:booking)
      or new_trip?.itinerary == old_trip?.itinerary
      or uses_live_quote(before, after, id, reader, tx.now)
  })

  kept_plan =
    tx.keeps_rule("only its customer sets an itinerary, with its quote's price", plan_was_quoted)
  proved require kept_plan
}

inline fn check_bills(before: State, after: State, edit tx: Tx) {
  bills_stand = after.bookings.all_changes(before.bookings, (id, old_row, new_row) => {
    keeps_bill(old_row, new_row, before.fleet.trips.get(id))
  })

  kept_bills = tx.keeps_rule("a bill changes only by a waiver of its extra charges", bills_stand)
  proved require kept_bills

  only_managers = tx.role >= access.manager_role
    or after.bookings.all_changes(before.bookings, (_, old_row, new_row) => {
      old_row is none or contents(old_row)?.waived_cents == contents(new_row)?.waived_cents
    })

  tx.guard_rule("only a manager waives a charge", only_managers)
}

// An extension is at the rates that its booking kept.
fn is_at_list_price(quote: Quote, state: State, now: Moment) -> Bool {
  Itinerary { class, from, to, starts, ends } = quote.itinerary
  listed = if quote.extends is some(id) {
    contents(state.bookings.get(id))?.rates
  } else {
    state.fleet.classes.get(class)?.rates
  }

  rates = listed else return false
  quote.rates == rates
    and quote.price_cents == pricing.price(rates, ends - starts, from != to)
    and quote.expires <= now + 15m
}

// The booking is the reader's, and has the price, the rates and the itinerary of one live quote of
// theirs, which this change uses up. It's a quote to extend this booking just if its vehicle is
// out.
pub fn uses_live_quote(before: State, after: State, id: Str, reader: Reader, now: Moment) -> Bool {
  after.bookings.get(id) is some(stored)
    and stored.read(reader) is some(booking)
    and before.quotes.get((reader.owner, booking.quote)) is some(stored_quote)
    and stored_quote.read(reader) is some(quote)
    and booking.price_cents == quote.price_cents
    and booking.rates == quote.rates
    and after.fleet.trips.get(id)?.itinerary == quote.itinerary
    and (if is_out(before, id) { quote.extends == id } else { quote.extends is none })
    and now < quote.expires
    and not after.quotes.has((reader.owner, booking.quote))
}

// Reads anyone's booking, so it's only for the rules.
fn contents(row: Private<Booking>?) -> Booking? {
  stored = try row
  stored.read(private_rows.read_as(stored.owner))
}

fn is_same_but_for_waiver(before: Private<Booking>?, after: Private<Booking>?) -> Bool {
  before?.owner == after?.owner
    and contents(before) is some(was)
    and contents(after) is some(booking)
    and booking == Booking { ..was, waived_cents: booking.waived_cents }
}

// Nothing is waived before the return, and nothing else changes after it. That the trip doesn't
// either is left to `may_follow`.
fn keeps_bill(before: Private<Booking>?, after: Private<Booking>?, trip: Trip?) -> Bool {
  booking = contents(after) else return false
  if trip is some(made) and billing.bill(booking, made) is some(bill) {
    is_same_but_for_waiver(before, after)
      and booking.waived_cents >= 0
      and bill.total_cents >= booking.price_cents
  } else {
    booking.waived_cents == 0
  }
}

// The bookings that were held, changed or extended. A change or an extension can leave the
// itinerary as it was, so it's known by the booking's new quote.
fn requoted(before: State, after: State) -> Set<Text> {
  var quoted = Set<Text>()
  for_each_change(before.bookings, after.bookings, (id, old_row, new_row) => {
    if not is_same_but_for_waiver(old_row, new_row) { quoted.add(id) }
  })

  quoted
}

// The bookings that were extended.
fn extensions(before: State, after: State) -> Set<Text> {
  requoted(before, after).filter(id => is_out(before, id))
}
