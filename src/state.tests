// These tests break each rule in `State.rules` on purpose. The routes never do, so nothing else
// would notice if a rule were weakened or removed.
import ./fleet { Branch, Class, Vehicle }
import ./pricing { Rates }

fn sample_state() -> State {
  var state = State {}
  state.quotes.put(("ann", "q"), Private("ann", sample_quote(9_000)))
  state
}

// Returns the name of the rule that refuses this edit, or "" if none does.
fn refusal(user_id: Str, role: Int, make_edit: fn(edit State)) -> Text {
  before = sample_state()
  var after = copy before, tx = saved_state.fake_tx(user_id, Moment.epoch(), role: role)
  make_edit(edit after)
  saved_state.run_rules(before, after, edit tx)
  if tx.broken_rule is some(broken) { "{broken.text()}" } else { "" }
}

test "only a manager changes the catalog" {
  branch = Branch { name: "West" }
  expect refusal("max", 2, state => state.fleet.branches.put("west", branch)) == ""
  expect refusal("al", 1, state => state.fleet.branches.put("west", branch))
    == "only a manager changes the catalog"

  class = Class { name: "Van", rank: 1, rates: Rates { daily_cents: 1, one_way_cents: 1 } }
  expect refusal("al", 1, state => state.fleet.classes.put("van", class))
    == "only a manager changes the catalog"
}

test "only a manager adds or retires a vehicle" {
  vehicle = Vehicle { class: "van", place: :parked("north") }
  expect refusal("max", 2, state => state.fleet.vehicles.put("V-9", vehicle)) == ""
  expect refusal("al", 1, state => state.fleet.vehicles.put("V-9", vehicle))
    == "only a manager adds or retires a vehicle"
}

fn hour(n: Int) -> Moment { Moment.epoch() + 1h * n }

fn sample_quote(price_cents: Int) -> Quote {
  itinerary = Itinerary { class: "van", from: "north", to: "south", starts: hour(1), ends: hour(5) }
  Quote { itinerary, price_cents, expires: hour(1) }
}

test "a quote is made for its caller, and never edited" {
  rule = "a quote is made for its caller, and never edited"
  quote = Private("ann", sample_quote(1))
  expect refusal("ann", 0, state => state.quotes.put(("ann", "new"), quote)) == ""
  expect refusal("bo", 0, state => state.quotes.put(("ann", "new"), quote)) == rule
  expect refusal("bo", 0, state => state.quotes.put(("bo", "new"), quote)) == rule
  expect refusal("ann", 0, state => state.quotes.put(("ann", "q"), quote)) == rule
}
