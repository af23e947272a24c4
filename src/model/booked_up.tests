// A few vehicles are booked up, and then trips are canceled, handed better vehicles or extended.
import random
import /src/counter
import /src/dispatch
import /src/small_fleet { book, fleet_of, hour, plan }
import ./model { Answer, classes, tick }
import ./steps { Handover, World }

// ---- Who goes without after a cancellation

// Keeps a few vehicles booked up, and cancels the trips that others may be counting on. Returns how
// many customers lost their vehicle.
fn run_cancellations(seed: Int) -> Int {
  var vehicles: List<(Str, Str)> = [("compact", "a"), ("compact", "a"), ("compact", "b")]
  if seed % 3 == 0 { vehicles.extend([("van", "a"), ("van", "b")]) }
  var world = World { fleet: fleet_of(vehicles), now: hour(0), rng: random.new(seed) }, losers = 0
  if seed % 2 == 0 { world.branches = ["a", "b"] }
  for _ in 0..8 {
    for _ in 0..6 {
      (class, _) = vehicles[world.rng.below(vehicles.size)]
      world.ask(world.likely_itinerary(class))
    }

    (id, _) = world.any_trip(trip => {
      trip.stage is :confirmed and trip.assigned is not none and trip.itinerary.is_one_way()
    }) else continue

    before = world.trips()
    dispatch.cancel(edit world.fleet, id, hour(0))
    world.check()
    losers += world.model().check_no_latecomer_won(before)
  }

  losers
}

test "whatever is canceled, nobody loses their vehicle to a trip that was promised after theirs" {
  set_time_limit(5m)
  expect List.filled_by(150, seed => run_cancellations(seed)).sum() > 300
}

// ---- Better vehicles at the counter

// Books a small fleet up, retires two compacts, and has the agents hand over whatever is better.
fn run_handovers(seed: Int) -> List<Handover> {
  var vehicles: List<(Str, Str)> = [("compact", "a"), ("compact", "b")]
  for class in classes { vehicles.extend([(class, "a"), (class, "b")]) }
  var world = World { fleet: fleet_of(vehicles), now: hour(0), rng: random.new(seed) }
  world.branches = ["a", "b"]
  for _ in 0..20 { world.ask(world.likely_itinerary(world.any_pool().class)) }
  for plate in ["0", "1"] { dispatch.retire_vehicle(edit world.fleet, plate, hour(0)) }

  var answers = List<Handover>()
  for _ in 0..16 {
    answers += world.trips().keys().filter_map(id => world.try_better_vehicle(id))
    world.now += tick
    world.run_jobs()
  }

  world.play_out()
  answers
}

test "better vehicles are handed over as the model says, and that strands nobody" {
  set_time_limit(5m)
  answers = List.filled_by(100, seed => seed).flat_map(seed => run_handovers(seed))
  for (answer, least) in [
    (Handover.refused, 100),
    (:accepted, 100),
    (:accepted_and_served_another, 5),
  ] {
    expect answers.count(given => given == answer) > least
  }
}

// ---- Extensions

test "in a full schedule, no extension counts on a trip that its customer could cancel" {
  set_time_limit(5m)
  var answers = List<Answer>()
  for seed in 0..100 {
    fleet = fleet_of([("compact", "a"), ("compact", "b"), ("compact", "b")])
    var world = World { fleet, now: hour(0), rng: random.new(seed), branches: ["a", "b"] }
    world.history.customers["out"] = :ann
    book(edit world.fleet, "out", plan("compact", "a", "a", 0, 1))
    counter.pick_up(edit world.fleet, "out", "0", hour(0))
    for n in 0..2 { world.ask(plan("compact", "b", "a", n, n + 1)) }
    for _ in 0..10 { world.ask(world.likely_itinerary("compact")) }
    if seed % 3 == 0 { world.delay("out", hour(6)) }
    for _ in 0..3 { answers.push(world.ask_to_extend("out")) }
  }

  for answer in [Answer.accepted, :only_room_by_own_trip] {
    expect answers.count(given => given == answer) > 20
  }
}
