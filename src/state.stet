// The stored data, and the rules that every change to it has to pass.
part fleet_rules, price_rules, trip_rules

import server/private_rows { Private, Reader }
import server/saved_state { Tx }
import server/store
import ./access
import ./billing
import ./fleet { Fleet, has_setback }
import ./itinerary { Itinerary }
import ./ledger
import ./pricing { Rates }
import ./stock { Pool }
import ./trip { Trip }

pub data Quote {
  itinerary: Itinerary,
  price_cents: Int,
  expires: Moment,
  rates: Rates? = none,   // what it was priced at, unless it was saved before rates were kept
  extends: Text? = none,  // the booking that it's for, if it's for an extension
}

pub data QuoteIndexes { expires: store.Due }

pub QuoteIndexes is store.Indexes<(Text, Text), Private<Quote>> {
  fn add_keys(edit self, _key: (Text, Text), stored: Private<Quote>) {
    @expires.add(stored.read_for_index(@expires).expires)
  }
}

// The customer's side of a trip. It's outside `Fleet`, so what assigns vehicles can't touch a
// price.
pub data Booking {
  quote: Text,
  price_cents: Int,
  rates: Rates? = none,  // those of the quote that it was held or last changed with
  waived_cents: Int = 0,
}

pub data BookingIndexes { customer: store.Index<Text> }

pub BookingIndexes is store.Indexes<Text, Private<Booking>> {
  fn add_keys(edit self, _id: Text, stored: Private<Booking>) { @customer.add(stored.owner) }
}

pub type State {
  pub fleet: Fleet = Fleet {},

  // By the id of the booking's trip.
  pub bookings: store.Table<Text, Private<Booking>, store.InMemory, BookingIndexes> = store.Table(),

  // By customer and id.
  pub quotes: store.Table<(Text, Text), Private<Quote>, store.InMemory, QuoteIndexes> =
    store.Table(),
}

pub State is store.Tables

pub fn State.bookings_of(self, customer: Str) -> List<Text> {
  @bookings.all_with_key(it => it.customer, customer).keys()
}

pub const database = saved_state.Database<State>.new()

pub State is saved_state.Stored {
  keeps_members = true

  // This runs after every change, whichever route or job made it. If a rule is broken, nothing is
  // saved. state.tests breaks each one on purpose.
  fn rules(before: State, after: State, edit tx: Tx) {
    // A new table won't compile until it's listed here. `postponed` only says when to run a job.
    State {
      fleet: Fleet {
        branches: _,
        classes: _,
        vehicles: _,
        trips: _,
        postponed: _,
        last_promise: _,
      },
      bookings: _,
      quotes: _,
    } = after

    // Those that have a `proved require` are inline, so that it's proved for each route and job.
    check_catalog(before.fleet, after.fleet, edit tx)
    check_quotes(before, after, edit tx)
    check_prices(before, after, edit tx)
    check_bills(before, after, edit tx)
    check_stages(before, after, edit tx)
    check_counter(before, after, edit tx)
    check_stocks(before.fleet, after.fleet, edit tx)
    check_extensions(before, after, edit tx)
    check_promise_order(before, after, edit tx)

    // The rules on stocks, classes and vehicles again, as they're proved: for every row, with no
    // index. This leaves out only the tests that break a rule on purpose.
    if not tx.skips_proof {
      proved require ledger.keeps_promises(before.fleet, after.fleet, tx.now)
    }
  }
}

// The store's only way to go through just the rows that changed is `all_changes`, which stops at
// the first that fails its test. So this gives it one that they all pass.
fn for_each_change<V: Copy + Owned + Equal, By: store.Indexes<Text, V>>(
  before: store.Table<Text, V, store.InMemory, By>,
  after: store.Table<Text, V, store.InMemory, By>,
  visit: fn(Text, V?, V?),
) {
  _ = after.all_changes(before, (key, old_row, new_row) => {
    visit(key, old_row, new_row)
    true
  })
}
