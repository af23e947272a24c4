// Takes random steps with the real code, and checks each one against the model.
import error
import random
import /src/counter
import /src/dispatch
import /src/extension
import /src/fleet { Fleet }
import /src/itinerary { Itinerary }
import /src/planner
import /src/small_fleet { book, fleet_of, hour, plan, ranked }
import /src/stock { Pool }
import /src/trip { Kind, Outing, Stage, Trip }
import ./model { Answer, classes, expected_at, History, is_to_come, Model, sooner_at, tick }

type World {
  fleet: Fleet,
  now: Moment,
  rng: random.Rng,
  branches: List<Text> = ["a", "b", "c"],
  made: Int = 0,
  history: History = History {},
}

fn World.trips(self) -> Map<Text, Trip> { @fleet.trips.all().to_map() }

fn World.model(self) -> Model {
  Model {
    trips: @trips(),
    vehicles: @fleet.vehicles.all().to_map(),
    ranks: Map.of(@fleet.classes.all().to_list(), ((code, class)) => (copy code, class.rank)),
    branches: @branches,
    now: @now,
    history: @history,
  }
}

// The rows pass the model's checks, and the real code projects the stocks that the model does.
fn World.check(self) {
  model = @model()
  model.check()
  for pool, stock in model.stocks(queued: false) {
    levels = @fleet.timeline(pool, :promised, @now).levels()
    for i, time in model.times() {
      expect levels.last_where(level => level.from <= time)?.stock == stock[i]
    }
  }
}

// ---- Draws

fn World.one_of(edit self, choices: [Text]) -> Text? { copy @rng.choice(choices) }

fn World.any_branch(edit self) -> Text { @branches[@rng.below(@branches.size)] }

fn World.any_pool(edit self) -> Pool {
  Pool { branch: @any_branch(), class: classes[min(@rng.below(3), @rng.below(3))] }
}

fn World.any_itinerary(edit self) -> Itinerary {
  Pool { branch, class } = @any_pool()
  starts = @now + tick * @rng.below(24)
  ends = starts + tick * (1 + @rng.below(16))
  Itinerary { class, from: branch, to: @any_branch(), starts, ends }
}

fn World.any_trip(edit self, is_wanted: fn(Trip) -> Bool) -> (Text, Trip)? {
  trips = @fleet.trips.all().to_list().filter(((_, trip)) => is_wanted(trip))
  copy @rng.choice(trips)
}

// If it becomes a booking's, it's Ann's and Bob's by turns.
fn World.new_id(edit self) -> Text {
  @made += 1
  id = @made.zero_pad(4)
  @history.customers[id] = if @made % 2 == 0 { :ann } else { :bob }
  id
}

fn World.shuffled_plates(edit self) -> List<Text> {
  var plates = @fleet.vehicles.all().keys()
  @rng.shuffle(edit plates)
  plates
}

// ---- Steps

fn worked(action: fn() fails error.Error) -> Bool {
  action() catch _ { return false }
  true
}

// Tries these plates until one is accepted. A pickup, early or not, takes no vehicle that anyone
// else has or is waiting for, and if it's refused it changes nothing.
fn World.try_pickup(edit self, id: Str, plates: [Text]) -> Bool {
  before = @model()
  for plate in plates {
    may_pick_up = before.may_pick_up(id, plate)
    expect worked(() => counter.pick_up(edit @fleet, id, plate, @now)) == may_pick_up
    after = @model()
    if not may_pick_up {
      expect after == before
      continue
    }

    trip = before.trips[id]
    stage =
      Stage.picked_up(Outing { plate, due: trip.itinerary.ends, expected: trip.itinerary.ends })
    expect after.trips[id] == Trip { ..trip, stage, assigned: before.vehicles[plate].class }
    after.check_nobody_lost(before.trips.filter((other, _) => other != id))
    expect after.worse_than(before, queued: true) == []
    return true
  }

  false
}

// Does what the server's jobs would.
fn World.run_jobs(edit self) {
  for (plate, vehicle) in @fleet.vehicles.all().to_list() {
    if vehicle.place is :cleaning(_, until) and until <= @now {
      counter.finish_cleaning(edit @fleet, plate, @now)
    }
  }

  while @fleet.trips.all_by(it => it.deadline.index).through(@now).keys().first() is some(id) {
    before = @trips()
    dispatch.pass_deadline(edit @fleet, id, @now)
    if before[id].stage is :confirmed { _ = @model().check_no_latecomer_won(before) }
  }

  // Nobody has been given a vehicle when it was too late to use it.
  for _, trip in @trips() {
    if trip.stage is :expired | :lapsed { expect trip.unflagged_at < @now }
  }
}

// A hold, a change or a transfer is accepted exactly when there's room, and hurts nobody.
fn World.ask(edit self, itinerary: Itinerary) {
  (before, now) = (@model(), @now)
  var id = @new_id()
  hold = Trip { kind: :booking, itinerary, stage: :held(now + 15m), assigned: itinerary.class }
  match @rng.below(8) {
    0 => {
      has_room = before.has_room(id, Trip { ..hold, kind: :transfer, stage: :confirmed })
      expect worked(() => dispatch.transfer(edit @fleet, id, itinerary, now)) == has_room
      if has_room { @history.promises.push(id) }
    }
    1 | 2 => {
      (changed, trip) = @any_trip(trip => is_to_come(trip) and trip.kind is :booking) else return
      id = changed
      has_room = before.may_change(id, Trip { ..hold, stage: trip.stage })
      expect worked(() => dispatch.change(edit @fleet, id, itinerary, now)) == has_room
      if has_room { @history.promises.push(id) }
    }
    else => {
      has_room = before.as_customers_find_it().has_room(id, hold)
      expect worked(() => dispatch.hold(edit @fleet, id, itinerary, now)) == has_room
      if has_room { @history.promises.push(id) }
      if has_room and @rng.below(5) > 0 { dispatch.confirm(edit @fleet, id, now) }
    }
  }

  @model().check_nobody_lost(before.trips.filter((other, _) => other != id))
}

fn World.delay(edit self, id: Str, due: Moment) {
  before = @trips()
  counter.delay(edit @fleet, id, due, @now)
  @history.delays[id] = due
  if sooner_at(before[id], before[id].itinerary.to, due) is some(pool) {
    @model().check_nobody_is_blocked(pool)
    @model().check_only_latecomers_lost(before, pool)
  }
}

fn World.take_back(edit self, id: Str, branch: Str) {
  before = @trips()
  counter.take_back(edit @fleet, id, branch, @now)
  pool = sooner_at(before[id], branch, @now) else return
  @model().check_nobody_is_blocked(pool)
  if branch == before[id].itinerary.to { @model().check_only_latecomers_lost(before, pool) }
}

// An extension is accepted just when the model says. It hurts nobody, and if it's refused it
// changes nothing.
fn World.ask_to_extend(edit self, id: Str) -> Answer {
  (before, now) = (@model(), @now)
  booked = before.trips[id].itinerary
  to = if @rng.below(3) == 0 { @any_branch() } else { copy booked.to }
  ends = max(booked.ends, now + tick * (1 + @rng.below(40)))
  itinerary = Itinerary { ..booked, to, ends }
  (wanted, own) = (before.extended(id, itinerary), before.own_bookings(id))
  is_accepted = worked(() => extension.extend(edit @fleet, id, itinerary, own, now))
  if is_accepted { before.check_canceling_gains_nothing(id, wanted) }

  (answer, after) = (before.answer_to_extension(id, itinerary), @model())
  expect is_accepted == (answer is :accepted)
  expect if is_accepted { after.trips[id] == wanted } else { after == before }
  after.check_nobody_lost(before.trips)
  expect after.worse_than(before, queued: true) == []
  answer
}

fn World.step(edit self) {
  now = @now
  before = @trips()
  match @rng.below(22) {
    0..=8 => @ask(@any_itinerary())
    9..=11 => {
      (id, _) =
        @any_trip(trip => is_to_come(trip) and trip.itinerary.starts <= now + 75m) else return
      _ = @try_pickup(id, @shuffled_plates())
    }
    12 => {
      (id, _) = @any_trip(trip => trip.stage is :picked_up(_)) else return
      @delay(id, now + tick * (1 + @rng.below(40)))
    }
    13 => {
      (id, _) = @any_trip(trip => trip.stage is :picked_up(_)) else return
      branch = @any_branch()
      @take_back(id, branch)
    }
    14 => {
      (id, trip) = @any_trip(is_to_come) else return
      dispatch.cancel(edit @fleet, id, now)
      if trip.stage is :held(_) { @model().check_nobody_lost(before) }
      _ = @model().check_no_latecomer_won(before)
    }
    15 => {
      plate = @one_of(@fleet.vehicles.all().keys()) else return
      _ = worked(() => dispatch.retire_vehicle(edit @fleet, plate, now))
    }
    16 => {
      (plate, pool) = (@new_id(), @any_pool())
      dispatch.add_vehicle(edit @fleet, plate, pool, now)
      @model().check_nobody_lost(before)
    }
    17 => {
      (class, rank) = (classes[@rng.below(3)], @rng.below(3))
      if @rng.below(3) == 0 { dispatch.set_class(edit @fleet, class, ranked(rank), now) }
    }
    18 => {
      (id, trip) = @any_trip(trip => trip.stage is :held(_)) else return
      expect worked(() => dispatch.confirm(edit @fleet, id, now)) == (trip.assigned is not none)
      @model().check_nobody_lost(before)
    }
    19 => {
      (id, _) = @any_trip(trip => trip.stage is :picked_up(_) and trip.kind is :booking) else return
      _ = @ask_to_extend(id)
    }
    else => for _ in 0..=@rng.below(4) {
      @now += tick
      @run_jobs()
    }
  }
}

// The harm itself, with no counting: if everyone keeps to time from here on, then everyone who's
// confirmed and isn't flagged finds a real vehicle of their assigned class at the counter.
fn World.play_out(edit self) {
  var promised = @trips().filter_map((id, trip) => {
    if trip.stage is :confirmed and trip.assigned is not none { id } else { none }
  })

  while not promised.is_empty() {
    for id, trip in @trips() {
      if trip.stage is :confirmed and trip.assigned is not none and trip.itinerary.starts <= @now {
        class = @fleet.trips.get(id)?.assigned  // An earlier pickup may have ended its upgrade.
        vehicles = @fleet.vehicles.all().to_map().filter((_, vehicle) => vehicle.class == class)
        expect @try_pickup(id, vehicles.keys())
        promised.retain(each => each != id)
      }
    }

    @now += tick
    for id, trip in @trips() {
      if trip.stage is :picked_up(outing) and outing.expected <= @now {
        counter.take_back(edit @fleet, id, trip.itinerary.to, @now)
      }
    }

    @run_jobs()
    trips = @trips()
    expect promised.all(id => trips[id].stage is :confirmed and trips[id].assigned is not none)
  }
}

// Returns how many steps ended with someone flagged, and how many with someone upgraded.
fn run_day(seed: Int, branches: List<Text>) -> (Int, Int) {
  var vehicles: List<(Str, Str)> = [("compact", "a")]
  for branch in branches {
    for class in classes { vehicles.push((class, branch)) }
  }

  var world = World { fleet: fleet_of(vehicles), now: hour(0), rng: random.new(seed), branches }
  var flagged = 0, upgraded = 0
  for _ in 0..40 * branches.size {
    world.step()
    world.check()
    waiting = world.fleet.waiting_trips()
    if waiting.any((_, trip) => trip.assigned is none) { flagged += 1 }
    if waiting.any((_, trip) => trip.assigned is not none) { upgraded += 1 }
  }

  world.play_out()
  (flagged, upgraded)
}

test "random days agree with the model, and have plenty of flags and upgrades" {
  set_time_limit(5m)
  days = List.filled_by(150, seed => run_day(seed, ["a", "b"]))
  expect days.sum(day => day.0) > 5 * days.size and days.sum(day => day.1) > 5 * days.size
}

test "random days at four branches agree with the model too" {
  set_time_limit(5m)
  days = List.filled_by(40, seed => run_day(seed, ["a", "b", "c", "d"]))
  expect days.sum(day => day.0) > 5 * days.size and days.sum(day => day.1) > 5 * days.size
}

// ---- Full schedules, where most trips count on another to bring their vehicle

// Sends a vehicle of each of these classes on a short round trip, whose id is its plate, and books
// whatever fits after that. Then it delays them all.
fn delayed_schedule(seed: Int, vehicles: [Text], has_transfers: Bool) -> World {
  now = hour(0)
  var world = World { fleet: fleet_of([]), now, rng: random.new(seed) }
  for class in vehicles {
    (id, branch) = (world.new_id(), world.any_branch())
    dispatch.add_vehicle(edit world.fleet, id, Pool { branch, class }, now)
    book(edit world.fleet, id, plan(class, branch, branch, 0, 1))
    counter.pick_up(edit world.fleet, id, id, now)
  }

  var accepted = 0
  for _ in 0..100 {
    (id, class) = (world.new_id(), vehicles[world.rng.below(vehicles.size)])
    (from, to) = (world.any_branch(), world.any_branch())
    starts = hour(2) + tick * world.rng.below(44)
    itinerary = Itinerary {
      class,
      from,
      to,
      starts,
      ends: starts + tick * (1 + world.rng.below(4)),
    }

    kind = world.rng.below(8)
    is_accepted = worked(() => {
      if kind == 0 {
        dispatch.hold(edit world.fleet, id, itinerary, now)
      } else if kind <= 3 and has_transfers and from != to {
        dispatch.transfer(edit world.fleet, id, itinerary, now)
      } else {
        book(edit world.fleet, id, itinerary)
      }
    })

    if is_accepted { accepted += 1 }
    if accepted == 11 { break }  // Each one doubles the work of `best_group`.
  }

  for id in world.fleet.vehicles.all().keys() {
    due = hour(2) + tick * world.rng.below(48)
    world.delay(id, due)
  }

  world.check()
  world
}

fn World.withdraw_delay(edit self, id: Str) {
  @delay(id, hour(1))
  @check()
}

test "once its delays are withdrawn, a schedule of one class goes ahead as it was accepted" {
  set_time_limit(5m)
  for seed in 0..200 {
    var world = delayed_schedule(seed, List.filled(1 + seed % 3, "compact"), has_transfers: true)
    for id in world.fleet.vehicles.all().keys() { world.withdraw_delay(id) }
    expect world.model().flagged(_ => true) == []
    world.play_out()
  }
}

test "whatever is held during its delays, no customer is left flagged once they're withdrawn" {
  set_time_limit(5m)
  var accepted = 0
  for seed in 0..200 {
    var world = delayed_schedule(seed, List.filled(1 + seed % 3, "compact"), has_transfers: true)
    for _ in 0..10 {
      (id, branch, starts) = (world.new_id(), world.any_branch(), 2 + world.rng.below(13))
      itinerary = plan("compact", branch, branch, starts, starts + 1)
      if worked(() => dispatch.hold(edit world.fleet, id, itinerary, hour(0))) { accepted += 1 }
    }

    for id in world.fleet.vehicles.all().keys() { world.delay(id, hour(1)) }
    expect world.model().flagged(trip => trip.kind is :booking) == []
  }

  expect accepted > 25
}

test "a schedule of several classes agrees with the model as its delays are withdrawn" {
  set_time_limit(5m)
  for seed in 0..100 {
    var world = delayed_schedule(seed, ["compact", "compact", "sedan", "van"], has_transfers: true)
    var ids = world.fleet.vehicles.all().keys()
    world.rng.shuffle(edit ids)
    for id in ids { world.withdraw_delay(id) }
    world.play_out()
  }
}

test "extensions in a delayed schedule agree with the model, and a delay earns them nothing" {
  set_time_limit(5m)
  var answers = List<Answer>()
  for seed in 0..100 {
    var world = delayed_schedule(seed, ["compact", "compact", "sedan", "van"], has_transfers: true)
    ids = world.fleet.vehicles.all().keys()
    for id in ids + ids {
      answers.push(world.ask_to_extend(id))
      world.check()

      // After an extension, this leaves the vehicle expected before its booked return.
      if world.rng.below(3) == 0 { world.withdraw_delay(id) }
    }

    world.play_out()
  }

  for answer in [Answer.accepted, :no_room, :only_room_by_delay] {
    expect answers.count(given => given == answer) > 40
  }
}

test "in a full schedule, no extension counts on a trip that its customer could cancel" {
  set_time_limit(5m)
  var answers = List<Answer>()
  for seed in 0..100 {
    fleet = fleet_of([("compact", "a"), ("compact", "b"), ("compact", "b")])
    var world = World { fleet, now: hour(0), rng: random.new(seed), branches: ["a", "b"] }
    world.history.customers["out"] = :ann
    book(edit world.fleet, "out", plan("compact", "a", "a", 0, 1))
    counter.pick_up(edit world.fleet, "out", "0", hour(0))
    for n in 0..2 { world.ask(plan("compact", "b", "a", n, n + 1)) }
    for _ in 0..10 { world.ask(world.likely_itinerary("compact")) }
    if seed % 3 == 0 { world.delay("out", hour(6)) }
    for _ in 0..3 { answers.push(world.ask_to_extend("out")) }
  }

  for answer in [Answer.accepted, :only_room_by_own_trip] {
    expect answers.count(given => given == answer) > 20
  }
}

test "when flagged bookings compete for their own class, the waiting order decides" {
  set_time_limit(5m)
  for seed in 0..150 {
    var world = delayed_schedule(seed, List.filled(2 + seed % 2, "compact"), has_transfers: false)

    // Later pickups were promised first, so that no trip has to give way.
    for id, trip in world.trips() {
      world.fleet.trips.put(id, Trip { ..trip, promise: -trip.itinerary.starts.seconds() })
    }

    for id in world.fleet.vehicles.all().keys() {
      // The model sees the vehicle on time, and nothing else changed.
      model = world.model().with_trip(id, expected_at(world.trips()[id], hour(1)))
      waiting = model.flagged(_ => true)
      served = model.best_group(waiting, "compact")

      world.withdraw_delay(id)
      expect world.model().flagged(_ => true) == waiting.filter(each => not served.has(each))
    }
  }
}

test "when flagged bookings compete for a higher class, the waiting order decides" {
  set_time_limit(5m)
  for seed in 0..150 {
    var world = delayed_schedule(seed, List.filled(3, "compact"), has_transfers: false)

    // Two branches have a van that they need at the end, but a van isn't an upgrade yet.
    dispatch.set_class(edit world.fleet, "van", ranked(0), hour(0))
    for branch in ["a", "b"] {
      dispatch.add_vehicle(edit world.fleet, branch, Pool { branch, class: "van" }, hour(0))
      book(edit world.fleet, branch, plan("van", branch, branch, 15, 16))
    }

    waiting = world.model().flagged(_ => true)
    served = world.model().best_group(waiting, "van")
    dispatch.set_class(edit world.fleet, "van", ranked(2), hour(0))
    expect world.model().flagged(_ => true) == waiting.filter(each => not served.has(each))
  }
}

// These compete far more than trips that were once all accepted do.
test "whatever trips are flagged, none that could go together are left so" {
  set_time_limit(5m)
  for seed in 0..300 {
    now = hour(0)
    var world = World { fleet: fleet_of([]), now, rng: random.new(seed) }
    var pools = List<Pool>()
    for _ in 0..4 {
      (id, pool, needed_at) = (world.new_id(), world.any_pool(), world.rng.below(14))
      dispatch.add_vehicle(edit world.fleet, id, pool, now)
      book(
        edit world.fleet,
        id,
        plan(pool.class, pool.branch, pool.branch, needed_at, needed_at + 1),
      )
    }

    for _ in 0..11 {
      (id, drawn) = (world.new_id(), world.any_itinerary())
      itinerary = Itinerary { ..drawn, ends: drawn.starts + tick * (1 + world.rng.below(4)) }
      kind: Kind = if itinerary.is_one_way() and world.rng.below(2) == 0 {
        :transfer
      } else {
        :booking
      }

      trip = Trip { kind, itinerary, stage: :confirmed, assigned: none }
      pools += trip.pools()
      world.fleet.trips.put(id, trip)
    }

    before = world.trips()
    planner.settle(edit world.fleet, pools, :other, now)
    world.check()
    world.model().check_nobody_lost(before)
    world.play_out()
  }
}

// ---- The waiting order, where transfers or several higher classes compete

// Has these vehicles, most of which are needed again later, and nine flagged trips for a compact.
fn contest(seed: Int, vehicles: [Text], has_transfers: Bool) -> World {
  var world = World { fleet: fleet_of([]), now: hour(0), rng: random.new(seed) }
  if seed % 2 == 0 { world.branches = ["a", "b"] }
  for class in vehicles {
    (id, branch, needed_at) = (world.new_id(), world.any_branch(), 6 + world.rng.below(8))
    dispatch.add_vehicle(edit world.fleet, id, Pool { branch, class }, hour(0))
    if world.rng.below(4) > 0 {
      book(edit world.fleet, id, plan(class, branch, branch, needed_at, needed_at + 1))
    }
  }

  for _ in 0..9 {
    (id, drawn) = (world.new_id(), world.any_itinerary())
    ends = drawn.starts + tick * (1 + world.rng.below(4))
    itinerary = Itinerary { ..drawn, class: "compact", ends }
    var trip = Trip { kind: :booking, itinerary, stage: :confirmed, assigned: none }
    match world.rng.below(8) {
      0 => trip.stage = :held(hour(0) + 15m)
      1..=4 if has_transfers and itinerary.is_one_way() => trip.kind = :transfer
      else => {}
    }

    world.fleet.trips.put(id, trip)
  }

  world
}

// Returns the class that each of these trips has once everything has been offered.
fn World.offered(self, ids: [Text]) -> Map<Text, Text?> {
  var after = copy self
  planner.offer(edit after.fleet, @branches.map(branch => Pool { branch, class: "compact" }), @now)
  after.check()
  Map.of(ids, id => (copy id, after.fleet.trips.get(id)?.assigned))
}

// NOTES.md lets a transfer take a vehicle that a booking is waiting for in just one case, so the
// model has a strict answer and a lenient one. They're nearly always the same.
test "when bookings and transfers compete, the waiting order decides" {
  set_time_limit(5m)
  var exact = 0, with_transfers = 0, out_of_order = List<Int>()
  for seed in List.filled_by(1_000, n => n) + inexact_with_transfers {
    world = contest(seed, List.filled(1 + seed % 3, "compact"), has_transfers: true)
    waiting = world.model().flagged(_ => true)
    given = world.offered(waiting)
    strict = world.model().best_group(waiting, "compact", is_strict: true)
    lenient = world.model().best_group(waiting, "compact")

    // Lists compare by their first difference, which is the first trip that only one serves.
    served = waiting.map(id => given[id] is not none)
    expect served <= waiting.map(id => lenient.has(id))
    if served < waiting.map(id => strict.has(id)) { out_of_order.push(seed) }
    if strict == lenient { exact += 1 }
    if world.model().flagged(trip => trip.kind is :transfer).any(id => given[id] is not none) {
      with_transfers += 1
    }
  }

  expect out_of_order == inexact_with_transfers
  expect exact > 850 and with_transfers > 200
}

// Of the first 12,000 contests of each kind, these are all in which the planner's choice of trips
// to go together isn't the best for those next in order. NOTES.md says that these mustn't grow.
const inexact_with_transfers: List<Int> = [2_537, 3_623, 8_189, 10_051, 10_684]
const inexact_with_classes: List<Int> = [7_402, 10_864]

test "when bookings compete for several higher classes, the waiting order decides" {
  set_time_limit(5m)
  var with_both = 0, out_of_order = List<Int>()
  for seed in List.filled_by(1_000, n => n) + inexact_with_classes {
    world = contest(seed, ["sedan", "van", classes[1 + seed % 4 / 2]], has_transfers: false)
    waiting = world.model().flagged(_ => true)
    given = world.offered(waiting)

    // Nobody is left flagged for the sake of someone behind them.
    for class in classes[1..] {
      rivals = waiting.filter(id => given[id] is none or given[id] == class)
      if world.model().best_group(rivals, class) != waiting.filter(id => given[id] == class) {
        out_of_order.push(seed)
      }
    }

    // The first to get a van was pulled along by nobody, so they couldn't have had a sedan.
    first = waiting.first_where(id => given[id] == "van") else continue
    expect not world.model().best_group(waiting, "sedan").has(first)
    if waiting.any(id => given[id] == "sedan") { with_both += 1 }
  }

  expect out_of_order == inexact_with_classes
  expect with_both > 600
}

test "whatever is asked for while many are flagged, it gets ahead of none of them" {
  set_time_limit(5m)
  for seed in 0..150 {
    var world = contest(seed, List.filled(1 + seed % 3, "compact"), has_transfers: true)
    for _ in 0..12 { world.ask(world.any_itinerary()) }
  }
}

// ---- Who goes without after a cancellation

// A short one-way trip or a round trip of any length, which there's nearly always room for.
fn World.likely_itinerary(edit self, class: Str) -> Itinerary {
  drawn = List.filled_by(20, _ => {
    (from, to, starts) = (@any_branch(), @any_branch(), @now + tick * @rng.below(36))
    length = 1 + @rng.below(if from == to and @rng.below(2) == 0 { 22 } else { 2 })
    Itinerary { class, from, to, starts, ends: starts + tick * length }
  })

  drawn.first_where(itinerary => dispatch.can_hold(@fleet, itinerary, @now)) else drawn[0]
}

// Keeps a few vehicles booked up, and cancels the trips that others may be counting on. Returns how
// many customers lost their vehicle.
fn run_cancellations(seed: Int) -> Int {
  var vehicles: List<(Str, Str)> = [("compact", "a"), ("compact", "a"), ("compact", "b")]
  if seed % 3 == 0 { vehicles.extend([("van", "a"), ("van", "b")]) }
  var world = World { fleet: fleet_of(vehicles), now: hour(0), rng: random.new(seed) }, losers = 0
  if seed % 2 == 0 { world.branches = ["a", "b"] }
  for _ in 0..8 {
    for _ in 0..6 {
      (class, _) = vehicles[world.rng.below(vehicles.size)]
      world.ask(world.likely_itinerary(class))
    }

    (id, _) = world.any_trip(trip => {
      trip.stage is :confirmed and trip.assigned is not none and trip.itinerary.is_one_way()
    }) else continue

    before = world.trips()
    dispatch.cancel(edit world.fleet, id, hour(0))
    world.check()
    losers += world.model().check_no_latecomer_won(before)
  }

  losers
}

test "whatever is canceled, nobody loses their vehicle to a trip that was promised after theirs" {
  set_time_limit(5m)
  expect List.filled_by(150, seed => run_cancellations(seed)).sum() > 300
}

// ---- Better vehicles at the counter

type Handover = refused | accepted | accepted_and_served_another

// Tries the ready vehicles that rank above a booking's assigned class, if it's due and there are
// any.
fn World.try_better_vehicle(edit self, id: Str) -> Handover? {
  before = @trips()
  trip = before[id]
  assigned = try trip.assigned
  if trip.kind is :transfer or trip.stage is not :confirmed or trip.itinerary.starts > @now + 1h {
    return none
  }

  ranks = @model().ranks
  better = @fleet.vehicles.all().to_map().filter((_, vehicle) => {
    vehicle.place == :parked(trip.itinerary.from) and ranks[vehicle.class] > ranks[assigned]
  })

  if better.is_empty() { return none }
  if not @try_pickup(id, better.keys()) { return :refused }
  @check()
  served = @trips().any((other, after) => other != id and after.assigned != before[other].assigned)
  if served { :accepted_and_served_another } else { :accepted }
}

// Books a small fleet up, retires two compacts, and has the agents hand over whatever is better.
fn run_handovers(seed: Int) -> List<Handover> {
  var vehicles: List<(Str, Str)> = [("compact", "a"), ("compact", "b")]
  for class in classes { vehicles.extend([(class, "a"), (class, "b")]) }
  var world = World { fleet: fleet_of(vehicles), now: hour(0), rng: random.new(seed) }
  world.branches = ["a", "b"]
  for _ in 0..20 { world.ask(world.likely_itinerary(world.any_pool().class)) }
  for plate in ["0", "1"] { dispatch.retire_vehicle(edit world.fleet, plate, hour(0)) }

  var answers = List<Handover>()
  for _ in 0..16 {
    answers += world.trips().keys().filter_map(id => world.try_better_vehicle(id))
    world.now += tick
    world.run_jobs()
  }

  world.play_out()
  answers
}

test "better vehicles are handed over as the model says, and that strands nobody" {
  set_time_limit(5m)
  answers = List.filled_by(100, seed => seed).flat_map(seed => run_handovers(seed))
  for (answer, least) in [
    (Handover.refused, 100),
    (:accepted, 100),
    (:accepted_and_served_another, 5),
  ] {
    expect answers.count(given => given == answer) > least
  }
}

// ---- Vehicles that come back sooner

// Three compacts are out until late, and a few others are parked. The trips that there's room for
// were promised in any order, and the rest are flagged. With `is_simple`, there's no van and no
// trip brings a vehicle that another flagged one could use.
fn crowded_schedule(seed: Int, is_simple: Bool) -> World {
  now = hour(0)
  var world = World { fleet: fleet_of([]), now, rng: random.new(seed), branches: ["a", "b"] }
  for id in ["x", "y", "z"] {
    dispatch.add_vehicle(edit world.fleet, id, Pool { branch: "a", class: "compact" }, now)
    book(edit world.fleet, id, plan("compact", "a", "a", 0, 1))
    counter.pick_up(edit world.fleet, id, id, now)
    due = hour(1) + tick * (1 + world.rng.below(24))
    world.delay(id, due)
  }

  for _ in 0..if is_simple { 0 } else { world.rng.below(3) } {
    (plate, pool) = (world.new_id(), world.any_pool())
    dispatch.add_vehicle(edit world.fleet, plate, pool, now)
  }

  for promise in 0..10 {
    (id, starts) = (world.new_id(), hour(2) + tick * world.rng.below(28))
    from = if is_simple or world.rng.below(4) > 0 { "a" } else { "b" }
    to = if world.rng.below(4) == 0 { "b" } else { "a" }
    ends = starts + tick * (1 + world.rng.below(20))
    itinerary = Itinerary { class: "compact", from, to, starts, ends }
    var trip = Trip { kind: :booking, itinerary, stage: :confirmed, assigned: "compact", promise }
    match world.rng.below(8) {
      0 => trip.stage = :held(now + 15m)
      1..=4 if from != to => trip.kind = :transfer
      else => {}
    }

    if not planner.fits(world.fleet, none, trip, now) or world.rng.below(3) == 0 {
      trip.assigned = none
    }

    world.fleet.trips.put(id, trip)
  }

  planner.offer(
    edit world.fleet,
    world.branches.map(branch => Pool { branch, class: "compact" }),
    now,
  )
  world
}

test "when a vehicle comes sooner, the waiting order says who has it, and who gives way" {
  set_time_limit(5m)
  var gave_way = 0
  for seed in 0..200 {
    var world = crowded_schedule(seed, is_simple: true)
    for id in ["x", "y", "z"] {
      var model = world.model().with_trip(id, expected_at(world.trips()[id], hour(1)))
      gave_way += model.serve_in_order()
      world.delay(id, hour(1))
      expect world.model().flagged(_ => true) == model.flagged(_ => true)
    }
  }

  expect gave_way > 50
}

test "wherever a vehicle comes sooner, nobody is left flagged for one trip that could give way" {
  set_time_limit(5m)
  for seed in 0..100 {
    var world = crowded_schedule(seed, is_simple: false)
    for id in ["x", "y", "z"] {
      branch = world.any_branch()
      if world.rng.below(2) == 0 { world.take_back(id, branch) } else { world.delay(id, hour(1)) }
      world.check()
    }

    world.play_out()
  }
}
