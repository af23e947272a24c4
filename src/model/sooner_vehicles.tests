// Vehicles come back sooner than expected, to a branch where trips are waiting for them.
import random
import /src/counter
import /src/dispatch
import /src/itinerary { Itinerary }
import /src/planner
import /src/room
import /src/small_fleet { book, fleet_of, hour, plan }
import /src/stock { Pool }
import /src/trip { Trip }
import ./model { expected_at, tick }
import ./steps { World }

// Three compacts are out until late, and a few others are parked. The trips that there's room for
// were promised in any order, and the rest are flagged. With `is_simple`, there's no van and no
// trip brings a vehicle that another flagged one could use.
fn crowded_schedule(seed: Int, is_simple: Bool) -> World {
  now = hour(0)
  var world = World { fleet: fleet_of([]), now, rng: random.new(seed), branches: ["a", "b"] }
  for id in ["x", "y", "z"] {
    dispatch.add_vehicle(edit world.fleet, id, Pool { branch: "a", class: "compact" }, now)
    book(edit world.fleet, id, plan("compact", "a", "a", 0, 1))
    counter.pick_up(edit world.fleet, id, id, now)
    due = hour(1) + tick * (1 + world.rng.below(24))
    world.delay(id, due)
  }

  for _ in 0..if is_simple { 0 } else { world.rng.below(3) } {
    (plate, pool) = (world.new_id(), world.any_pool())
    dispatch.add_vehicle(edit world.fleet, plate, pool, now)
  }

  for promise in 0..10 {
    (id, starts) = (world.new_id(), hour(2) + tick * world.rng.below(28))
    from = if is_simple or world.rng.below(4) > 0 { "a" } else { "b" }
    to = if world.rng.below(4) == 0 { "b" } else { "a" }
    ends = starts + tick * (1 + world.rng.below(20))
    itinerary = Itinerary { class: "compact", from, to, starts, ends }
    var trip = Trip { kind: :booking, itinerary, stage: :confirmed, assigned: "compact", promise }
    match world.rng.below(8) {
      0 => trip.stage = :held(now + 15m)
      1..=4 if from != to => trip.kind = :transfer
      else => {}
    }

    // A transfer's test is the one that every trip has to pass.
    if not room.for_transfer(world.fleet, trip, now) or world.rng.below(3) == 0 {
      trip.assigned = none
    }

    world.fleet.trips.put(id, trip)
  }

  planner.offer(
    edit world.fleet,
    world.branches.map(branch => Pool { branch, class: "compact" }),
    now,
  )
  world
}

test "when a vehicle comes sooner, the waiting order says who has it, and who gives way" {
  set_time_limit(5m)
  var gave_way = 0
  for seed in 0..200 {
    var world = crowded_schedule(seed, is_simple: true)
    for id in ["x", "y", "z"] {
      var model = world.model().with_trip(id, expected_at(world.trips()[id], hour(1)))
      gave_way += model.serve_in_order()
      world.delay(id, hour(1))
      expect world.model().flagged(_ => true) == model.flagged(_ => true)
    }
  }

  expect gave_way > 50
}

test "wherever a vehicle comes sooner, nobody is left flagged for one trip that could give way" {
  set_time_limit(5m)
  for seed in 0..100 {
    var world = crowded_schedule(seed, is_simple: false)
    for id in ["x", "y", "z"] {
      branch = world.any_branch()
      if world.rng.below(2) == 0 { world.take_back(id, branch) } else { world.delay(id, hour(1)) }
      world.check()
    }

    world.play_out()
  }
}
