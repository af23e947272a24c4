// These tests break each rule in `State.rules` on purpose. The routes never do, so nothing else
// would notice if a rule were weakened or removed.
import error
import ./booking_routes
import ./fleet { Branch, Vehicle }
import ./small_fleet { hour, plan, ranked }
import ./trip { Outing, Return, Stage }

// North's one van is on hold for Ann, who also has a quote for 9,000.
fn sample_state() -> State {
  var state = State {}
  state.fleet.classes.put("van", ranked(2))
  state.fleet.vehicles.put("V-1", Vehicle { class: "van", place: :parked("north") })
  state.fleet.trips.put("t", sample_trip(:held(hour(1))))
  state.bookings.put("t", Private("ann", Booking { quote: "used", price_cents: 5_000 }))
  state.quotes.put(("ann", "q"), Private("ann", sample_quote(9_000)))
  state
}

// Returns the name of the rule that refuses this edit, or "" if none does.
fn refusal(user_id: Str, role: Int, make_edit: fn(edit State)) -> Text {
  refusal_from(sample_state(), hour(0), user_id, role, make_edit)
}

fn refusal_from(
  before: State,
  now: Moment,
  user_id: Str,
  role: Int,
  make_edit: fn(edit State),
) -> Text {
  var after = copy before, tx = saved_state.fake_tx(user_id, now, role: role)
  make_edit(edit after)
  saved_state.run_rules(before, after, edit tx)
  if tx.broken_rule is some(broken) { "{broken.text()}" } else { "" }
}

test "only a manager changes the catalog" {
  branch = Branch { name: "West" }
  expect refusal("max", 2, state => state.fleet.branches.put("west", branch)) == ""
  expect refusal("al", 1, state => state.fleet.branches.put("west", branch))
    == "only a manager changes the catalog"

  expect refusal("al", 1, state => state.fleet.classes.put("van", ranked(1)))
    == "only a manager changes the catalog"
}

test "only a manager adds or retires a vehicle" {
  vehicle = Vehicle { class: "van", place: :parked("north") }
  expect refusal("max", 2, state => state.fleet.vehicles.put("V-9", vehicle)) == ""
  expect refusal("al", 1, state => state.fleet.vehicles.put("V-9", vehicle))
    == "only a manager adds or retires a vehicle"
}

fn sample_quote(price_cents: Int) -> Quote {
  itinerary = Itinerary { class: "van", from: "north", to: "south", starts: hour(1), ends: hour(5) }
  Quote { itinerary, price_cents, expires: hour(1) }
}

// One day's rate and the one-way fee, which are a cent each.
fn list_quote() -> Quote {
  Quote { ..sample_quote(2), expires: hour(0) + 15m, rates: ranked(2).rates }
}

// These give the same price for one day, one way.
const other_rates = Rates { daily_cents: 2, one_way_cents: 0 }

test "a quote is at its class's rates, for 15 minutes" {
  fair = list_quote()
  quote = each(
    Quote { ..fair, price_cents: 1 },
    Quote { ..fair, price_cents: 3 },
    Quote { ..fair, rates: none },
    Quote { ..fair, rates: other_rates },
    Quote { ..fair, expires: fair.expires + 1us },
    Quote { ..fair, itinerary: Itinerary { ..fair.itinerary, class: "bus" } },
  )

  expect refusal("ann", 0, state => state.quotes.put(("ann", "new"), Private("ann", quote)))
    == "a quote is at its class's rates, for 15 minutes"
}

test "a quote is made for its caller, and never edited" {
  rule = "a quote is made for its caller, and never edited"
  quote = Private("ann", list_quote())
  expect refusal("ann", 0, state => state.quotes.put(("ann", "new"), quote)) == ""
  expect refusal("bo", 0, state => state.quotes.put(("ann", "new"), quote)) == rule
  expect refusal("bo", 0, state => state.quotes.put(("bo", "new"), quote)) == rule
  expect refusal("ann", 0, state => state.quotes.put(("ann", "q"), quote)) == rule
}

fn sample_trip(stage: Stage) -> Trip {
  Trip { kind: :booking, itinerary: sample_quote(0).itinerary, stage, assigned: "van" }
}

fn promise(edit state: State, id: Str, trip: Trip) {
  state.fleet.last_promise += 1
  state.fleet.trips.put(id, Trip { ..trip, promise: state.fleet.last_promise })
}

fn reprice(edit state: State, owner: Str, price_cents: Int) {
  promise(edit state, "t", sample_trip(:held(hour(1))))
  state.bookings.put("t", Private(owner, Booking { quote: "q", price_cents }))
  state.quotes.remove(("ann", "q"))
}

test "only its customer sets a price, from a live quote" {
  rule = "only its customer sets a price, from a live quote"
  expect refusal("ann", 0, state => reprice(edit state, "ann", 9_000)) == ""
  expect refusal("ann", 0, state => reprice(edit state, "ann", 1)) == rule
  expect refusal("max", 2, state => reprice(edit state, "ann", 9_000)) == rule
  expect refusal("bo", 0, state => reprice(edit state, "bo", 9_000)) == rule
  expect refusal("ann", 0, state => state.bookings.remove("t")) == rule
  expect refusal_from(sample_state(), hour(1), "ann", 0, state => reprice(edit state, "ann", 9_000))
    == rule
}

test "a quote is used up by the booking that takes its price" {
  booking = Private("ann", Booking { quote: "q", price_cents: 9_000 })
  expect refusal("ann", 0, state => state.bookings.put("t", booking))
    == "only its customer sets a price, from a live quote"
}

test "a booking keeps the rates of its quote" {
  var state = sample_state()
  state.quotes.put(("ann", "q"), Private("ann", list_quote()))
  rates: Rates? = each(list_quote().rates, other_rates, none)
  refused = refusal_from(state, hour(0), "ann", 0, next => {
    reprice(edit next, "ann", 2)
    next.bookings.put("t", Private("ann", Booking { quote: "q", price_cents: 2, rates }))
  })

  is_quoted = rates == list_quote().rates
  expect refused == if is_quoted { "" } else { "only its customer sets a price, from a live quote" }
}

test "a booking can't have one quote's price with another itinerary" {
  quoted = sample_quote(0).itinerary
  other = each(
    Itinerary { ..quoted, class: "bus" },
    Itinerary { ..quoted, from: "west" },
    Itinerary { ..quoted, to: "west" },
    Itinerary { ..quoted, starts: hour(2) },
    Itinerary { ..quoted, ends: hour(50) },
  )

  moved = Trip { ..sample_trip(:held(hour(1))), itinerary: other }
  expect refusal("ann", 0, state => state.fleet.trips.put("t", moved))
    == "only its customer sets an itinerary, with its quote's price"

  expect refusal("ann", 0, state => {
    reprice(edit state, "ann", 9_000)
    state.fleet.trips.put("t", moved)
  }) == "only its customer sets a price, from a live quote"
}

test "a new booking needs a quote" {
  expect refusal("max", 2, state => state.fleet.trips.put("u", sample_trip(:held(hour(1)))))
    == "only its customer sets an itinerary, with its quote's price"
}

fn set_stage(edit state: State, stage: Stage) { state.fleet.trips.put("t", sample_trip(stage)) }

test "a trip's stages come in order" {
  rule = "a trip's stages come in order"
  var state = sample_state()
  expect refusal_from(state, hour(0), "ann", 0, next => set_stage(edit next, :confirmed)) == ""
  expect refusal_from(state, hour(1), "ann", 0, next => set_stage(edit next, :confirmed)) == rule
  expect refusal("ann", 0, next => next.fleet.trips.remove("t")) == rule

  set_stage(edit state, :expired)
  expect refusal_from(state, hour(0), "ann", 0, next => set_stage(edit next, :confirmed)) == rule
}

test "a hold gets 15 minutes and no more, and no trip runs out early or changes its kind" {
  rule = "a trip's stages come in order"
  var state = sample_state()
  expect refusal("ann", 0, next => hold_again(edit next, hour(0) + 15m + 1us)) == rule
  expect refusal("ann", 0, next => set_stage(edit next, :held(hour(1) + 1us))) == rule
  expect refusal("bo", 0, next => set_stage(edit next, :expired)) == rule
  expect refusal_from(state, hour(1), "", 0, next => set_stage(edit next, :expired)) == ""

  set_stage(edit state, :confirmed)
  expect refusal_from(state, hour(2), "bo", 0, next => set_stage(edit next, :lapsed)) == rule
  expect refusal_from(state, hour(3), "", 0, next => set_stage(edit next, :lapsed)) == ""

  transfer = Trip { ..sample_trip(:confirmed), kind: :transfer }
  expect refusal_from(state, hour(0), "max", 2, next => next.fleet.trips.put("t", transfer)) == rule
}

test "only its customer confirms a booking, and only they or staff cancel it" {
  rule = "only its customer confirms a booking, and only they or staff cancel it"
  for (user, role, may_confirm, may_cancel) in [
    ("ann", 0, true, true),
    ("bo", 0, false, false),
    ("", 0, false, false),
    ("al", 1, false, true),
    ("max", 2, false, true),
  ] {
    for (stage, is_allowed) in [(Stage.confirmed, may_confirm), (Stage.canceled, may_cancel)] {
      expect refusal(user, role, state => set_stage(edit state, stage))
        == if is_allowed { "" } else { rule }
    }
  }
}

// Ann uses her quote for a second hold.
fn hold_again(edit state: State, until: Moment) {
  promise(edit state, "u", sample_trip(:held(until)))
  state.bookings.put("u", Private("ann", Booking { quote: "q", price_cents: 9_000 }))
  state.quotes.remove(("ann", "q"))
}

test "no stock drops below zero" {
  rule = "no stock drops below zero"
  expect refusal("ann", 0, state => hold_again(edit state, hour(0) + 15m)) == rule
  expect refusal("max", 2, state => state.fleet.vehicles.remove("V-1")) == rule
}

test "nobody is given a lower class" {
  rule = "nobody is given a lower class"
  in_bus = sample_trip(:confirmed).with_class("bus")
  var state = sample_state()
  state.fleet.vehicles.put("B-1", Vehicle { class: "bus", place: :parked("north") })
  state.fleet.classes.put("van", ranked(2))
  state.fleet.trips.put("t", in_bus.with_class(none))
  for (rank, expected) in [(1, rule), (2, rule), (3, "")] {
    state.fleet.classes.put("bus", ranked(rank))
    expect refusal_from(state, hour(0), "ann", 0, next => next.fleet.trips.put("t", in_bus))
      == expected
  }

  state.fleet.trips.put("t", in_bus)
  expect refusal_from(state, hour(0), "max", 2, next => next.fleet.classes.put("van", ranked(3)))
    == rule
}

const picked_up = Stage.picked_up(Outing { plate: "V-1", due: hour(5), expected: hour(5) })

fn hand_over(edit state: State, id: Str) {
  state.fleet.trips.put(id, sample_trip(picked_up))
  state.fleet.vehicles.put("V-1", Vehicle { class: "van", place: :out(id) })
}

test "only staff hand over a vehicle, and to one trip at a time" {
  rule = "a vehicle is on one trip at a time"
  var state = sample_state()
  set_stage(edit state, :confirmed)
  expect refusal_from(state, hour(1), "al", 1, next => hand_over(edit next, "t")) == ""
  expect refusal_from(state, hour(1), "ann", 0, next => hand_over(edit next, "t"))
    == "only staff record a pickup, a delay or a return"

  hand_over(edit state, "other")
  expect refusal_from(state, hour(1), "al", 1, next => hand_over(edit next, "t")) == rule
  expect refusal_from(state, hour(1), "al", 1, next => set_stage(edit next, picked_up)) == rule
}

test "only a manager schedules or cancels a transfer" {
  rule = "only a manager schedules or cancels a transfer"
  transfer = Trip { ..sample_trip(:confirmed), kind: :transfer }
  var state = sample_state()
  set_stage(edit state, :canceled)
  expect refusal_from(state, hour(0), "max", 2, next => promise(edit next, "u", transfer)) == ""
  expect refusal_from(state, hour(0), "al", 1, next => promise(edit next, "u", transfer)) == rule

  state.fleet.trips.put("u", transfer)
  canceled = Trip { ..transfer, stage: :canceled }
  expect refusal_from(state, hour(0), "al", 1, next => next.fleet.trips.put("u", canceled)) == rule

  moved = Trip { ..transfer, itinerary: Itinerary { ..transfer.itinerary, to: "west" } }
  expect refusal_from(state, hour(0), "al", 1, next => next.fleet.trips.put("u", moved)) == rule
}

// Ann is confirmed for the van, and each branch has a bus. Another trip is out, and one is flagged.
fn busy_state() -> State {
  var state = sample_state()
  set_stage(edit state, :confirmed)
  for rank, class in ["van", "bus"] { state.fleet.classes.put(class, ranked(rank)) }
  state.fleet.vehicles.put("B-1", Vehicle { class: "bus", place: :parked("north") })
  state.fleet.vehicles.put("B-2", Vehicle { class: "bus", place: :parked("south") })
  state.fleet.vehicles.put("V-2", Vehicle { class: "van", place: :out("out") })
  state.fleet.trips.put("out", out_until(5))
  state.fleet.trips.put("other", sample_trip(:confirmed).with_class(none))
  state
}

fn out_until(n: Int) -> Trip {
  sample_trip(:picked_up(Outing { plate: "V-2", due: hour(n), expected: hour(n) }))
}

const loss_rule = "only a setback, or a vehicle that comes sooner, takes someone's vehicle"

test "only a setback, or a vehicle that comes sooner, takes someone's vehicle" {
  var state = busy_state()
  (had, has) = each((some("van"), none), ("van", some("bus")), ("bus", none))
  state.fleet.trips.put("t", sample_trip(:confirmed).with_class(had.map(class => copy class)))
  event =
    each("nothing", "new vehicle", "new price", "sooner", "delay", "cancel", "wreck", "new rank")
  refused = refusal_from(state, hour(0), "max", 2, next => {
    next.fleet.trips.put("t", sample_trip(:confirmed).with_class(has.map(class => copy class)))
    match event {
      "new vehicle" =>
        next.fleet.vehicles.put("V-9", Vehicle { class: "van", place: :parked("west") })
      "new price" => _ = next.fleet.classes.update("bus", class => class.rates.daily_cents = 9)
      "sooner" => next.fleet.trips.put("out", out_until(4))
      "delay" => next.fleet.trips.put("out", out_until(9))
      "cancel" => next.fleet.trips.put("other", sample_trip(:canceled).with_class(none))
      "wreck" => next.fleet.vehicles.remove("B-2")
      "new rank" => next.fleet.classes.put("bus", ranked(5))
      else => {}
    }
  })

  is_setback = event is "delay" | "cancel" | "wreck" | "new rank"
  expect refused == if is_setback { "" } else { loss_rule }
}

test "a vehicle that comes sooner takes only the vehicle of a trip from that branch" {
  var state = busy_state()
  to = each("north", "south")
  _ = state.fleet.trips.update("out", trip => trip.itinerary.to = to)
  refused = refusal_from(state, hour(0), "al", 1, next => {
    _ = next.fleet.trips.update("out", trip => trip.stage = out_until(4).stage)
    _ = next.fleet.trips.update("t", trip => trip.assigned = none)
  })

  expect refused == if to == "north" { "" } else { loss_rule }
}

test "only staff record a delay, but an overdue vehicle is expected later by itself" {
  rule = "only staff record a pickup, a delay or a return"
  state = busy_state()
  expect refusal_from(state, hour(0), "al", 1, next => next.fleet.trips.put("out", out_until(9)))
    == ""
  for n in [0, 5] {
    expect refusal_from(state, hour(n), "bo", 0, next => next.fleet.trips.put("out", out_until(9)))
      == rule
  }

  overdue = sample_trip(:picked_up(Outing { plate: "V-2", due: hour(5), expected: hour(5) + 30m }))
  expect refusal_from(state, hour(5), "", 0, next => next.fleet.trips.put("out", overdue)) == ""
}

const class_rule = "a trip leaves in the class that it was given, or a booking in a higher one"

// An agent puts Ann's trip on the road in north's bus, and records it as having this class.
fn refusal_of_bus(state: State, class: Str) -> Text {
  trip = state.fleet.trips.get("t") else panic("Ann has a trip")
  stage = Stage.picked_up(Outing { plate: "B-1", due: hour(5), expected: hour(5) })
  refusal_from(state, hour(1), "al", 1, next => {
    next.fleet.trips.put("t", Trip { ..trip, stage, assigned: class })
    next.fleet.vehicles.put("B-1", Vehicle { class: "bus", place: :out("t") })
  })
}

test "a booking leaves in another class only if it ranks higher, and is recorded" {
  var state = busy_state()
  expect refusal_of_bus(state, "bus") == ""
  expect refusal_of_bus(state, "van") == class_rule

  state.fleet.classes.put("bus", ranked(each(-1, 0)))
  expect refusal_of_bus(state, "bus") == class_rule
}

test "a transfer, a flagged booking or a trip that's out can't leave in a higher class" {
  var state = busy_state()
  trip = each(
    Trip { ..sample_trip(:confirmed), kind: :transfer },
    sample_trip(:confirmed).with_class(none),
    sample_trip(picked_up),
  )

  state.fleet.trips.put("t", trip)
  expect refusal_of_bus(state, "bus") == class_rule
}

test "an upgraded booking can't leave in less than its upgrade" {
  var state = busy_state()
  state.fleet.classes.put("coach", ranked(2))
  state.fleet.trips.put("t", sample_trip(:confirmed).with_class("coach"))
  expect refusal_of_bus(state, "bus") == class_rule
}

test "a new or changed trip is promised last, and no other moves" {
  rule = "a new or changed trip is promised last, and no other moves"
  expect refusal("ann", 0, state => promise(edit state, "t", sample_trip(:confirmed))) == rule
  expect refusal("ann", 0, state => state.fleet.last_promise -= 1) == rule

  transfer = Trip { ..sample_trip(:confirmed), kind: :transfer, assigned: none }
  expect refusal("max", 2, state => state.fleet.trips.put("u", transfer)) == rule

  expect refusal("ann", 0, state => {
    reprice(edit state, "ann", 9_000)
    _ = state.fleet.trips.update("t", trip => trip.promise = 0)
  }) == rule
}

const billed = Booking {
  quote: "used",
  price_cents: 5_000,
  rates: Rates { daily_cents: 9, one_way_cents: 7 },
}

// Ann's van came back on time, but to the wrong branch, which cost her 7 cents.
fn billed_state() -> State {
  var state = sample_state()
  set_stage(edit state, :returned(Return { plate: "V-1", branch: "north", at: hour(5) }))
  state.bookings.put("t", Private("ann", billed))
  state
}

fn waive(edit state: State, waived_cents: Int) {
  state.bookings.put("t", Private("ann", Booking { ..billed, waived_cents }))
}

test "a bill changes only by a waiver of its extra charges" {
  rule = "a bill changes only by a waiver of its extra charges"
  var state = billed_state()
  for (cents, expected) in [(-1, rule), (0, ""), (7, ""), (8, rule)] {
    expect refusal_from(state, hour(0), "max", 2, next => waive(edit next, cents)) == expected
  }

  expect refusal_from(state, hour(0), "ann", 0, next => {
    next.bookings.put("t", Private("ann", Booking { quote: "q", price_cents: 9_000 }))
    next.quotes.remove(("ann", "q"))
  }) == rule

  sooner = Stage.returned(Return { plate: "V-1", branch: "north", at: hour(4) })
  expect refusal_from(state, hour(0), "max", 2, next => set_stage(edit next, sooner))
    == "a trip's stages come in order"

  set_stage(edit state, :confirmed)
  expect refusal_from(state, hour(0), "max", 2, next => waive(edit next, 1)) == rule
}

test "only a manager waives a charge, and a waiver changes nothing else" {
  state = billed_state()
  for (user, role) in [("ann", 0), ("al", 1)] {
    expect refusal_from(state, hour(0), user, role, next => waive(edit next, 1))
      == "only a manager waives a charge"
  }

  waived = Booking { ..billed, waived_cents: 1 }
  row = each(
    Private("bo", waived),
    Private("ann", Booking { ..waived, price_cents: 1 }),
    Private("ann", Booking { ..waived, rates: ranked(2).rates }),
  )

  expect refusal_from(state, hour(0), "max", 2, next => next.bookings.put("t", row))
    == "only its customer sets a price, from a live quote"
}

// Ann's van is out until 5, and she has a quote to keep it until 9. Another trip needs it at 7.
fn road_state(other_has: Text?) -> State {
  var state = sample_state()
  hand_over(edit state, "t")
  state.bookings.put("t", Private("ann", billed))
  state.quotes.put(("ann", "q"), Private("ann", extension_quote()))
  itinerary = plan("van", "south", "south", 7, 8)
  state.fleet.trips.put("other", Trip { ..sample_trip(:confirmed), itinerary, assigned: other_has })
  state
}

fn extension_quote() -> Quote {
  itinerary = plan("van", "north", "south", 1, 9)
  Quote { ..list_quote(), itinerary, price_cents: 16, rates: billed.rates, extends: "t" }
}

fn extend(edit state: State, due: Moment = hour(9)) {
  stage = Stage.picked_up(Outing { plate: "V-1", due, expected: due })
  state.fleet.trips.put("t", Trip { ..sample_trip(stage), itinerary: extension_quote().itinerary })
  state.bookings.put("t", Private("ann", Booking { ..billed, quote: "q", price_cents: 16 }))
  state.quotes.remove(("ann", "q"))
}

test "an extension takes no vehicle that anyone has or is waiting for" {
  expect refusal_from(road_state("van"), hour(0), "ann", 0, next => {
    extend(edit next)
    _ = next.fleet.trips.update("other", trip => trip.assigned = none)
  }) == "an extension takes nobody's vehicle"

  expect refusal_from(road_state(none), hour(0), "ann", 0, next => extend(edit next))
    == "an extension gets ahead of no flagged booking"
}

test "an extension needs its own booking's quote, and records no delay" {
  rule = "only its customer sets a price, from a live quote"
  var state = road_state(none)
  state.fleet.trips.remove("other")
  expect refusal_from(state, hour(0), "ann", 0, next => extend(edit next)) == ""
  expect refusal_from(state, hour(0), "ann", 0, next => extend(edit next, hour(10)))
    == "only staff record a pickup, a delay or a return"

  extends: Text? = each(none, "u")
  state.quotes.put(("ann", "q"), Private("ann", Quote { ..extension_quote(), extends }))
  expect refusal_from(state, hour(0), "ann", 0, next => extend(edit next)) == rule

  state = sample_state()
  state.quotes.put(("ann", "q"), Private("ann", Quote { ..sample_quote(9_000), extends: "t" }))
  expect refusal_from(state, hour(0), "ann", 0, next => reprice(edit next, "ann", 9_000)) == rule
}

test "an extension is quoted at its booking's rates" {
  (quote, expected) = each(
    (extension_quote(), ""),
    (Quote { ..list_quote(), extends: "t" }, "a quote is at its class's rates, for 15 minutes"),
  )

  expect refusal_from(road_state(none), hour(0), "ann", 0, next => {
    next.quotes.put(("ann", "new"), Private("ann", quote))
  }) == expected
}

// No route makes such a booking any more, so a scene can't test this.
test "a booking that has no rates can't be extended" {
  var state = sample_state()
  hand_over(edit state, "t")
  ann = access.writer_for(saved_state.fake_tx("ann", hour(1)))
  expect booking_routes.extension_terms(state, ann, "t", hour(1)) fails error.Error {
    status: 409,
    code: "no_rates",
    ..,
  }
}
