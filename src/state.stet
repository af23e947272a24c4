// The stored data, and the rules that every change to it has to pass.
import server/private_rows { Private, Reader }
import server/saved_state { Tx }
import server/store
import ./access
import ./billing
import ./fleet { Fleet, has_setback }
import ./itinerary { Itinerary }
import ./ledger
import ./pricing { Rates }
import ./stock { Pool }
import ./trip { Trip }

pub data Quote {
  itinerary: Itinerary,
  price_cents: Int,
  expires: Moment,
  rates: Rates? = none,   // what it was priced at, unless it was saved before rates were kept
  extends: Text? = none,  // the booking that it's for, if it's for an extension
}

pub data QuoteIndexes { expires: store.Due }

pub QuoteIndexes is store.Indexes<(Text, Text), Private<Quote>> {
  fn add_keys(edit self, _key: (Text, Text), stored: Private<Quote>) {
    @expires.add(stored.read_for_index(@expires).expires)
  }
}

// The customer's side of a trip. It's outside `Fleet`, so what assigns vehicles can't touch a
// price.
pub data Booking {
  quote: Text,
  price_cents: Int,
  rates: Rates? = none,  // those of the quote that it was held or last changed with
  waived_cents: Int = 0,
}

pub data BookingIndexes { customer: store.Index<Text> }

pub BookingIndexes is store.Indexes<Text, Private<Booking>> {
  fn add_keys(edit self, _id: Text, stored: Private<Booking>) { @customer.add(stored.owner) }
}

pub type State {
  pub fleet: Fleet = Fleet {},

  // By the id of the booking's trip.
  pub bookings: store.Table<Text, Private<Booking>, store.InMemory, BookingIndexes> = store.Table(),

  // By customer and id.
  pub quotes: store.Table<(Text, Text), Private<Quote>, store.InMemory, QuoteIndexes> =
    store.Table(),
}

pub State is store.Tables

pub fn State.bookings_of(self, customer: Str) -> List<Text> {
  @bookings.all_with_key(it => it.customer, customer).keys()
}

pub const database = saved_state.Database<State>.new()

pub State is saved_state.Stored {
  keeps_members = true

  // This runs after every change, whichever route or job made it. If a rule is broken, nothing is
  // saved. state.tests breaks each one on purpose.
  fn rules(before: State, after: State, edit tx: Tx) {
    // A new table won't compile until it's listed here. `postponed` only says when to run a job.
    State {
      fleet: Fleet { branches, classes, vehicles, trips, postponed: _, last_promise: _ },
      bookings,
      quotes,
    } = after

    is_manager = tx.role >= access.manager_role
    only_managers = branches.all_changes(before.fleet.branches, (_, _, _) => is_manager)
      and classes.all_changes(before.fleet.classes, (_, _, _) => is_manager)
    tx.guard_rule("only a manager changes the catalog", only_managers)

    // An agent moves vehicles, but doesn't add or remove them.
    same_vehicles = vehicles.all_changes(before.fleet.vehicles, (_, was, now) => {
      is_manager or was?.class == now?.class
    })

    tx.guard_rule("only a manager adds or retires a vehicle", same_vehicles)

    quotes_are_fixed = quotes.all_changes(before.quotes, ((customer, _), was, now) => {
      now is none or (was is none and customer == tx.user_id and now?.owner == customer)
    })

    tx.guard_rule("a quote is made for its caller, and never edited", quotes_are_fixed)

    reader = private_rows.read_as(tx.user_id)
    at_list_price = quotes.all_changes(before.quotes, (_, _, now) => {
      stored = now else return true
      stored.read(reader) is some(quote) and is_at_list_price(quote, before, tx.now)
    })

    kept_list_price =
      tx.keeps_rule("a quote is at its class's rates, for 15 minutes", at_list_price)
    proved require kept_list_price

    price_was_quoted = bookings.all_changes(before.bookings, (id, was, now) => {
      if is_same_but_for_waiver(was, now) { return true }
      (was is none or was?.owner == tx.user_id)
        and uses_live_quote(before, after, id, reader, tx.now)
    })

    kept_price =
      tx.keeps_rule("only its customer sets a price, from a live quote", price_was_quoted)
    proved require kept_price

    bills_stand = bookings.all_changes(before.bookings, (id, was, now) => {
      keeps_bill(was, now, before.fleet.trips.get(id))
    })

    kept_bills = tx.keeps_rule("a bill changes only by a waiver of its extra charges", bills_stand)
    proved require kept_bills

    only_managers_waive = is_manager or bookings.all_changes(before.bookings, (_, was, now) => {
      was is none or contents(was)?.waived_cents == contents(now)?.waived_cents
    })

    tx.guard_rule("only a manager waives a charge", only_managers_waive)

    plan_was_quoted = trips.all_changes(before.fleet.trips, (id, was, now) => {
      now?.kind != some(:booking)
        or now?.itinerary == was?.itinerary
        or uses_live_quote(before, after, id, reader, tx.now)
    })

    kept_plan =
      tx.keeps_rule("only its customer sets an itinerary, with its quote's price", plan_was_quoted)
    proved require kept_plan

    by_the_right_person = trips.all_changes(before.fleet.trips, (id, was, now) => {
      is_own = before.bookings.get(id)?.owner == tx.user_id
      match (was?.kind, was?.stage, now?.stage) {
        (some(:booking), some(:held(_)), some(:confirmed)) => is_own
        (some(:booking), _, some(:canceled)) => is_own or tx.role >= access.agent_role
        else => true
      }
    })

    kept_person = tx.keeps_rule(
      "only its customer confirms a booking, and only they or staff cancel it",
      by_the_right_person,
    )
    proved require kept_person

    in_order = trips.all_changes(before.fleet.trips, (_, was, now) => may_follow(was, now, tx.now))
    kept_order = tx.keeps_rule("a trip's stages come in order", in_order)
    proved require kept_order

    extended = requoted(before, after).filter(id => is_out(before, id))
    only_staff = tx.role >= access.agent_role
      or trips.all_changes(
        before.fleet.trips,
        (id, was, now) => is_same_at_counter(was, now, extended.has(id), tx.now),
      )
    tx.guard_rule("only staff record a pickup, a delay or a return", only_staff)

    in_given_class = trips.all_changes(before.fleet.trips, (_, was, now) => {
      plate = plate_out(now) else return true
      (now?.assigned == was?.assigned or is_upgraded_at_pickup(before.fleet, was, now))
        and (plate_out(was) == plate or vehicles.get(plate)?.class == now?.assigned)
    })

    kept_class = tx.keeps_rule(
      "a trip leaves in the class that it was given, or a booking in a higher one",
      in_given_class,
    )
    proved require kept_class

    only_managers_transfer = is_manager or trips.all_changes(before.fleet.trips, (_, was, now) => {
      now?.kind != some(:transfer)
        or (was?.itinerary == now?.itinerary and now?.stage != some(:canceled))
    })

    tx.guard_rule("only a manager schedules or cancels a transfer", only_managers_transfer)
    tx.guard_rule("a vehicle is on one trip at a time", is_lent_once(before.fleet, after.fleet))
    tx.guard_rule("no stock drops below zero", has_no_shortage(before.fleet, after.fleet, tx.now))
    tx.guard_rule("nobody is given a lower class", has_no_downgrade(before.fleet, after.fleet))

    has_own_vehicle =
      has_setback(before.fleet, after.fleet) or takes_only_where_sooner(before.fleet, after.fleet)
    kept_vehicles = tx.keeps_rule(
      "only a setback, or a vehicle that comes sooner, takes someone's vehicle",
      has_own_vehicle,
    )
    proved require kept_vehicles

    // `has_setback` can't tell an extension's later return from a delay.
    extends_fairly = bookings.all_changes(before.bookings, (id, _, _) => not is_out(before, id))
      or takes_no_vehicle(before.fleet, after.fleet)
    kept_fair = tx.keeps_rule("an extension takes nobody's vehicle", extends_fairly)
    proved require kept_fair

    waits_its_turn = extended.all(id => keeps_queue(before.fleet, after.fleet, id, tx.now))
    tx.guard_rule("an extension gets ahead of no flagged booking", waits_its_turn)

    in_promise_order = keeps_promise_order(before, after)
    tx.guard_rule("a new or changed trip is promised last, and no other moves", in_promise_order)

    // The rules on stocks, classes and vehicles again, as they're proved: for every row, with no
    // index. This leaves out only the tests that break a rule on purpose.
    if not tx.skips_proof {
      proved require ledger.keeps_promises(before.fleet, after.fleet, tx.now)
    }
  }
}

// An extension is at the rates that its booking kept.
fn is_at_list_price(quote: Quote, state: State, now: Moment) -> Bool {
  Itinerary { class, from, to, starts, ends } = quote.itinerary
  listed = if quote.extends is some(id) {
    contents(state.bookings.get(id))?.rates
  } else {
    state.fleet.classes.get(class)?.rates
  }

  rates = listed else return false
  quote.rates == rates
    and quote.price_cents == pricing.price(rates, ends - starts, from != to)
    and quote.expires <= now + 15m
}

// The booking is the reader's, and has the price, the rates and the itinerary of one live quote of
// theirs, which this change uses up. It's a quote to extend this booking just if its vehicle is
// out.
pub fn uses_live_quote(before: State, after: State, id: Str, reader: Reader, now: Moment) -> Bool {
  after.bookings.get(id) is some(stored)
    and stored.read(reader) is some(booking)
    and before.quotes.get((reader.owner, booking.quote)) is some(stored_quote)
    and stored_quote.read(reader) is some(quote)
    and booking.price_cents == quote.price_cents
    and booking.rates == quote.rates
    and after.fleet.trips.get(id)?.itinerary == quote.itinerary
    and (if is_out(before, id) { quote.extends == id } else { quote.extends is none })
    and now < quote.expires
    and not after.quotes.has((reader.owner, booking.quote))
}

// Reads anyone's booking, so it's only for the rules.
fn contents(row: Private<Booking>?) -> Booking? {
  stored = try row
  stored.read(private_rows.read_as(stored.owner))
}

fn is_same_but_for_waiver(before: Private<Booking>?, after: Private<Booking>?) -> Bool {
  before?.owner == after?.owner
    and contents(before) is some(was)
    and contents(after) is some(booking)
    and booking == Booking { ..was, waived_cents: booking.waived_cents }
}

// Nothing is waived before the return, and nothing else changes after it. That the trip doesn't
// either is left to `may_follow`.
fn keeps_bill(before: Private<Booking>?, after: Private<Booking>?, trip: Trip?) -> Bool {
  booking = contents(after) else return false
  if trip is some(made) and billing.bill(booking, made) is some(bill) {
    is_same_but_for_waiver(before, after)
      and booking.waived_cents >= 0
      and bill.total_cents >= booking.price_cents
  } else {
    booking.waived_cents == 0
  }
}

// A hold gets 15 minutes and never any more. Nothing runs out before its time, or anyone could end
// a booking that way. A trip keeps its kind, since that decides which rules apply to it.
fn may_follow(before: Trip?, after: Trip?, now: Moment) -> Bool {
  next = after else return false
  previous = before else return match next.kind {
    :booking => next.stage is :held(until) and until <= now + 15m
    :transfer => next.stage is :confirmed
  }

  next.kind == previous.kind and match (previous.stage, next.stage) {
    (:held(until), :held(next_until)) => next_until <= until
    (:held(until), :confirmed) => now < until
    (:held(_), :expired) | (:confirmed, :lapsed) => previous.is_past_deadline(now)
    (:held(_) | :confirmed, :canceled) => true
    (:confirmed, :confirmed | :picked_up(_)) => true
    (:picked_up(_), :picked_up(_) | :returned(_)) => true
    else => false
  }
}

// The bookings that were held, changed or extended. A change or an extension can leave the
// itinerary as it was, so it's known by the booking's new quote.
fn requoted(before: State, after: State) -> Set<Text> {
  var quoted = Set<Text>()
  _ = after.bookings.all_changes(before.bookings, (id, was, now) => {
    if not is_same_but_for_waiver(was, now) { quoted.add(id) }
    true
  })

  quoted
}

// An extension isn't a new promise.
fn keeps_promise_order(before: State, after: State) -> Bool {
  quoted = requoted(before, after).filter(id => not is_out(before, id))
  after.fleet.last_promise >= before.fleet.last_promise
    and quoted.all(id => is_promised_last(before.fleet, after.fleet, id))
    and after.fleet.trips.all_changes(before.fleet.trips, (id, was, now) => {
      if was is none { return is_promised_last(before.fleet, after.fleet, id) }
      now?.promise == was?.promise or quoted.has(id)
    })
}

fn is_promised_last(before: Fleet, after: Fleet, id: Str) -> Bool {
  after.trips.get(id)?.promise == after.last_promise and after.last_promise > before.last_promise
}

fn plate_out(trip: Trip?) -> Text? {
  if trip?.stage is some(:picked_up(outing)) { outing.plate } else { none }
}

fn is_out(state: State, id: Str) -> Bool { plate_out(state.fleet.trips.get(id)) is not none }

// A booking is being picked up, in a class that ranks above the one that it was assigned.
fn is_upgraded_at_pickup(fleet: Fleet, before: Trip?, after: Trip?) -> Bool {
  before is some(Trip { kind: :booking, stage: :confirmed, assigned: some(had), .. })
    and after is some(Trip { stage: :picked_up(_), assigned: some(has), .. })
    and fleet.classes.get(had) is some(low)
    and fleet.classes.get(has) is some(high)
    and high.rank > low.rank
}

// A vehicle that's overdue or extended is expected later without an agent's word.
fn is_same_at_counter(before: Trip?, after: Trip?, is_extended: Bool, now: Moment) -> Bool {
  some(:picked_up(was)) = before?.stage else return plate_out(after) is none
  if is_extended {
    return after is some(trip) and trip.stage == :picked_up(was.extended_to(trip.itinerary.ends))
  }

  after?.stage == before?.stage
    or (now >= was.expected and after?.stage == some(:picked_up(was.overdue(now))))
}

// A trip that's out has a vehicle that names that trip, and so no other.
fn is_lent_once(before: Fleet, after: Fleet) -> Bool {
  has_its_vehicle = after.trips.all_changes(before.trips, (id, _, now) => {
    plate = plate_out(now) else return true
    after.vehicles.get(plate)?.place == some(:out(id))
  })

  has_its_vehicle and after.vehicles.all_changes(before.vehicles, (plate, was, now) => {
    some(:out(id)) = was?.place else return true
    now?.place == was?.place or plate_out(after.trips.get(id)) != plate
  })
}

// Works out again each stock that a changed vehicle or trip counts in, or did before.
fn has_no_shortage(before: Fleet, after: Fleet, now: Moment) -> Bool {
  var pools = Set<Pool>()
  _ = after.vehicles.all_changes(before.vehicles, (_, was, _) => {
    if was?.pool() is some(pool) { pools.add(pool) }
    true
  })

  _ = after.trips.all_changes(before.trips, (_, was, is_now) => {
    if was is some(trip) { pools.extend(trip.pools()) }
    if is_now is some(trip) { pools.extend(trip.pools()) }
    true
  })

  pools.all(pool => after.timeline(pool, :promised, now).shortage() is none)
}

// Counting flagged bookings too, no stock that this trip was in has become short, or any shorter.
fn keeps_queue(before: Fleet, after: Fleet, id: Str, now: Moment) -> Bool {
  trip = before.trips.get(id) else return false
  Set.of(trip.pools()).all(pool => {
    (had, has) = (before.timeline(pool, :wanted, now), after.timeline(pool, :wanted, now))
    (had.levels() + has.levels()).all(level => {
      has.lowest(level.from, level.from) >= min(0, had.lowest(level.from, level.from))
    })
  })
}

fn has_no_downgrade(before: Fleet, after: Fleet) -> Bool {
  same_ranks = after.classes.all_changes(before.classes, (_, was, now) => was?.rank == now?.rank)
  after.trips.all_changes(
    before.trips,
    (_, _, now) => not (now is some(trip) and after.is_downgraded(trip)),
  ) and (same_ranks or not after.waiting_trips().any((_, trip) => after.is_downgraded(trip)))
}

fn takes_no_vehicle(before: Fleet, after: Fleet) -> Bool {
  after.trips.all_changes(before.trips, (_, was, now) => keeps_vehicle(before, was, now))
}

// Nobody loses their vehicle, except at a branch where one is now expected sooner.
fn takes_only_where_sooner(before: Fleet, after: Fleet) -> Bool {
  after.trips.all_changes(before.trips, (_, was, now) => {
    keeps_vehicle(before, was, now)
      or (was is some(trip) and expects_one_sooner(before, after, trip.itinerary.from))
  })
}

fn expects_one_sooner(before: Fleet, after: Fleet, branch: Str) -> Bool {
  not after.trips.all_changes(before.trips, (_, was, now) => match (was?.stage, now?.stage) {
    (some(:picked_up(had)), some(:picked_up(has))) =>
      now?.itinerary.to != branch or has.expected >= had.expected
    else => true
  })
}

// If it had a vehicle it still has one, and if it had the class that was booked it still has that,
// or is driving off in a better one.
fn keeps_vehicle(fleet: Fleet, was: Trip?, now: Trip?) -> Bool {
  some(had) = was?.assigned else return true
  some(has) = now?.assigned else return false
  had != was?.itinerary.class
    or has == now?.itinerary.class
    or is_upgraded_at_pickup(fleet, was, now)
}
