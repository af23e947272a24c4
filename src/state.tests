// These tests break each rule in `State.rules` on purpose. The routes never do, so nothing else
// would notice if a rule were weakened or removed.
import ./fleet { Branch, Class, Vehicle }
import ./pricing { Rates }

// Returns the name of the rule that refuses this edit, or "" if none does.
fn refusal(user_id: Str, role: Int, make_edit: fn(edit State)) -> Text {
  before = State {}
  var after = copy before, tx = saved_state.fake_tx(user_id, Moment.epoch(), role: role)
  make_edit(edit after)
  saved_state.run_rules(before, after, edit tx)
  if tx.broken_rule is some(broken) { "{broken.text()}" } else { "" }
}

test "only a manager changes the catalog" {
  branch = Branch { name: "West" }
  expect refusal("max", 2, state => state.fleet.branches.put("west", branch)) == ""
  expect refusal("al", 1, state => state.fleet.branches.put("west", branch))
    == "only a manager changes the catalog"

  class = Class { name: "Van", rank: 1, rates: Rates { daily_cents: 1, one_way_cents: 1 } }
  expect refusal("al", 1, state => state.fleet.classes.put("van", class))
    == "only a manager changes the catalog"
}

test "only a manager adds or retires a vehicle" {
  vehicle = Vehicle { class: "van", place: :parked("north") }
  expect refusal("max", 2, state => state.fleet.vehicles.put("V-9", vehicle)) == ""
  expect refusal("al", 1, state => state.fleet.vehicles.put("V-9", vehicle))
    == "only a manager adds or retires a vehicle"
}
