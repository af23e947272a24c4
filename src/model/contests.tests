// Many flagged trips compete for a few vehicles.
import random
import /src/dispatch
import /src/itinerary { Itinerary }
import /src/planner
import /src/small_fleet { book, fleet_of, hour, plan }
import /src/stock { Pool }
import /src/trip { Kind, Trip }
import ./model { classes, tick }
import ./steps { World }

// These compete far more than trips that were once all accepted do.
test "whatever trips are flagged, none that could go together are left so" {
  set_time_limit(5m)
  for seed in 0..300 {
    now = hour(0)
    var world = World { fleet: fleet_of([]), now, rng: random.new(seed) }
    var pools = List<Pool>()
    for _ in 0..4 {
      (id, pool, needed_at) = (world.new_id(), world.any_pool(), world.rng.below(14))
      dispatch.add_vehicle(edit world.fleet, id, pool, now)
      book(
        edit world.fleet,
        id,
        plan(pool.class, pool.branch, pool.branch, needed_at, needed_at + 1),
      )
    }

    for _ in 0..11 {
      (id, drawn) = (world.new_id(), world.any_itinerary())
      itinerary = Itinerary { ..drawn, ends: drawn.starts + tick * (1 + world.rng.below(4)) }
      kind: Kind = if itinerary.is_one_way() and world.rng.below(2) == 0 {
        :transfer
      } else {
        :booking
      }

      trip = Trip { kind, itinerary, stage: :confirmed, assigned: none }
      pools += trip.pools()
      world.fleet.trips.put(id, trip)
    }

    before = world.trips()
    planner.settle(edit world.fleet, pools, :other, now)
    world.check()
    world.model().check_nobody_lost(before)
    world.play_out()
  }
}

// Has these vehicles, most of which are needed again later, and nine flagged trips for a compact.
fn contest(seed: Int, vehicles: [Text], has_transfers: Bool) -> World {
  var world = World { fleet: fleet_of([]), now: hour(0), rng: random.new(seed) }
  if seed % 2 == 0 { world.branches = ["a", "b"] }
  for class in vehicles {
    (id, branch, needed_at) = (world.new_id(), world.any_branch(), 6 + world.rng.below(8))
    dispatch.add_vehicle(edit world.fleet, id, Pool { branch, class }, hour(0))
    if world.rng.below(4) > 0 {
      book(edit world.fleet, id, plan(class, branch, branch, needed_at, needed_at + 1))
    }
  }

  for _ in 0..9 {
    (id, drawn) = (world.new_id(), world.any_itinerary())
    ends = drawn.starts + tick * (1 + world.rng.below(4))
    itinerary = Itinerary { ..drawn, class: "compact", ends }
    var trip = Trip { kind: :booking, itinerary, stage: :confirmed, assigned: none }
    match world.rng.below(8) {
      0 => trip.stage = :held(hour(0) + 15m)
      1..=4 if has_transfers and itinerary.is_one_way() => trip.kind = :transfer
      else => {}
    }

    world.fleet.trips.put(id, trip)
  }

  world
}

// Returns the class that each of these trips has once everything has been offered.
fn World.offered(self, ids: [Text]) -> Map<Text, Text?> {
  var after = copy self
  planner.offer(edit after.fleet, @branches.map(branch => Pool { branch, class: "compact" }), @now)
  after.check()
  Map.of(ids, id => (copy id, after.fleet.trips.get(id)?.assigned))
}

// NOTES.md lets a transfer take a vehicle that a booking is waiting for in just one case, so the
// model has a strict answer and a lenient one. They're nearly always the same.
test "when bookings and transfers compete, the waiting order decides" {
  set_time_limit(5m)
  var exact = 0, with_transfers = 0, out_of_order = List<Int>()
  for seed in List.filled_by(1_000, n => n) + inexact_with_transfers {
    world = contest(seed, List.filled(1 + seed % 3, "compact"), has_transfers: true)
    waiting = world.model().flagged(_ => true)
    given = world.offered(waiting)
    strict = world.model().best_group(waiting, "compact", is_strict: true)
    lenient = world.model().best_group(waiting, "compact")

    // Lists compare by their first difference, which is the first trip that only one serves.
    served = waiting.map(id => given[id] is not none)
    expect served <= waiting.map(id => lenient.has(id))
    if served < waiting.map(id => strict.has(id)) { out_of_order.push(seed) }
    if strict == lenient { exact += 1 }
    if world.model().flagged(trip => trip.kind is :transfer).any(id => given[id] is not none) {
      with_transfers += 1
    }
  }

  expect out_of_order == inexact_with_transfers
  expect exact > 850 and with_transfers > 200
}

// Of the first 12,000 contests of each kind, these are all in which the planner's choice of trips
// to go together isn't the best for those next in order. NOTES.md says that these mustn't grow.
const inexact_with_transfers: List<Int> = [2_537, 3_623, 8_189, 10_051, 10_684]
const inexact_with_classes: List<Int> = [7_402, 10_864]

test "when bookings compete for several higher classes, the waiting order decides" {
  set_time_limit(5m)
  var with_both = 0, out_of_order = List<Int>()
  for seed in List.filled_by(1_000, n => n) + inexact_with_classes {
    world = contest(seed, ["sedan", "van", classes[1 + seed % 4 / 2]], has_transfers: false)
    waiting = world.model().flagged(_ => true)
    given = world.offered(waiting)

    // Nobody is left flagged for the sake of someone behind them.
    for class in classes[1..] {
      rivals = waiting.filter(id => given[id] is none or given[id] == class)
      if world.model().best_group(rivals, class) != waiting.filter(id => given[id] == class) {
        out_of_order.push(seed)
      }
    }

    // The first to get a van was pulled along by nobody, so they couldn't have had a sedan.
    first = waiting.first_where(id => given[id] == "van") else continue
    expect not world.model().best_group(waiting, "sedan").has(first)
    if waiting.any(id => given[id] == "sedan") { with_both += 1 }
  }

  expect out_of_order == inexact_with_classes
  expect with_both > 600
}

test "whatever is asked for while many are flagged, it gets ahead of none of them" {
  set_time_limit(5m)
  for seed in 0..150 {
    var world = contest(seed, List.filled(1 + seed % 3, "compact"), has_transfers: true)
    for _ in 0..12 { world.ask(world.any_itinerary()) }
  }
}
