// Full schedules, where most trips count on another to bring their vehicle, and all the vehicles
// are delayed.
import random
import /src/counter
import /src/dispatch
import /src/itinerary { Itinerary }
import /src/small_fleet { book, fleet_of, hour, plan, ranked }
import /src/stock { Pool }
import /src/trip { Trip }
import ./model { Answer, expected_at, tick }
import ./steps { worked, World }

// Sends a vehicle of each of these classes on a short round trip, whose id is its plate, and books
// whatever fits after that. Then it delays them all.
fn delayed_schedule(seed: Int, vehicles: [Text], has_transfers: Bool) -> World {
  now = hour(0)
  var world = World { fleet: fleet_of([]), now, rng: random.new(seed) }
  for class in vehicles {
    (id, branch) = (world.new_id(), world.any_branch())
    dispatch.add_vehicle(edit world.fleet, id, Pool { branch, class }, now)
    book(edit world.fleet, id, plan(class, branch, branch, 0, 1))
    counter.pick_up(edit world.fleet, id, id, now)
  }

  var accepted = 0
  for _ in 0..100 {
    (id, class) = (world.new_id(), vehicles[world.rng.below(vehicles.size)])
    (from, to) = (world.any_branch(), world.any_branch())
    starts = hour(2) + tick * world.rng.below(44)
    itinerary = Itinerary {
      class,
      from,
      to,
      starts,
      ends: starts + tick * (1 + world.rng.below(4)),
    }

    kind = world.rng.below(8)
    is_accepted = worked(() => {
      if kind == 0 {
        dispatch.hold(edit world.fleet, id, itinerary, now)
      } else if kind <= 3 and has_transfers and from != to {
        dispatch.transfer(edit world.fleet, id, itinerary, now)
      } else {
        book(edit world.fleet, id, itinerary)
      }
    })

    if is_accepted { accepted += 1 }
    if accepted == 11 { break }  // Each one doubles the work of `best_group`.
  }

  for id in world.fleet.vehicles.all().keys() {
    due = hour(2) + tick * world.rng.below(48)
    world.delay(id, due)
  }

  world.check()
  world
}

fn World.withdraw_delay(edit self, id: Str) {
  @delay(id, hour(1))
  @check()
}

test "once its delays are withdrawn, a schedule of one class goes ahead as it was accepted" {
  set_time_limit(5m)
  for seed in 0..200 {
    var world = delayed_schedule(seed, List.filled(1 + seed % 3, "compact"), has_transfers: true)
    for id in world.fleet.vehicles.all().keys() { world.withdraw_delay(id) }
    expect world.model().flagged(_ => true) == []
    world.play_out()
  }
}

test "whatever is held during its delays, no customer is left flagged once they're withdrawn" {
  set_time_limit(5m)
  var accepted = 0
  for seed in 0..200 {
    var world = delayed_schedule(seed, List.filled(1 + seed % 3, "compact"), has_transfers: true)
    for _ in 0..10 {
      (id, branch, starts) = (world.new_id(), world.any_branch(), 2 + world.rng.below(13))
      itinerary = plan("compact", branch, branch, starts, starts + 1)
      if worked(() => dispatch.hold(edit world.fleet, id, itinerary, hour(0))) { accepted += 1 }
    }

    for id in world.fleet.vehicles.all().keys() { world.delay(id, hour(1)) }
    expect world.model().flagged(trip => trip.kind is :booking) == []
  }

  expect accepted > 25
}

test "a schedule of several classes agrees with the model as its delays are withdrawn" {
  set_time_limit(5m)
  for seed in 0..100 {
    var world = delayed_schedule(seed, ["compact", "compact", "sedan", "van"], has_transfers: true)
    var ids = world.fleet.vehicles.all().keys()
    world.rng.shuffle(edit ids)
    for id in ids { world.withdraw_delay(id) }
    world.play_out()
  }
}

test "extensions in a delayed schedule agree with the model, and a delay earns them nothing" {
  set_time_limit(5m)
  var answers = List<Answer>()
  for seed in 0..100 {
    var world = delayed_schedule(seed, ["compact", "compact", "sedan", "van"], has_transfers: true)
    ids = world.fleet.vehicles.all().keys()
    for id in ids + ids {
      answers.push(world.ask_to_extend(id))
      world.check()

      // After an extension, this leaves the vehicle expected before its booked return.
      if world.rng.below(3) == 0 { world.withdraw_delay(id) }
    }

    world.play_out()
  }

  for answer in [Answer.accepted, :no_room, :only_room_by_delay] {
    expect answers.count(given => given == answer) > 40
  }
}

test "when flagged bookings compete for their own class, the waiting order decides" {
  set_time_limit(5m)
  for seed in 0..150 {
    var world = delayed_schedule(seed, List.filled(2 + seed % 2, "compact"), has_transfers: false)

    // Later pickups were promised first, so that no trip has to give way.
    for id, trip in world.trips() {
      world.fleet.trips.put(id, Trip { ..trip, promise: -trip.itinerary.starts.seconds() })
    }

    for id in world.fleet.vehicles.all().keys() {
      // The model sees the vehicle on time, and nothing else changed.
      model = world.model().with_trip(id, expected_at(world.trips()[id], hour(1)))
      waiting = model.flagged(_ => true)
      served = model.best_group(waiting, "compact")

      world.withdraw_delay(id)
      expect world.model().flagged(_ => true) == waiting.filter(each => not served.has(each))
    }
  }
}

test "when flagged bookings compete for a higher class, the waiting order decides" {
  set_time_limit(5m)
  for seed in 0..150 {
    var world = delayed_schedule(seed, List.filled(3, "compact"), has_transfers: false)

    // Two branches have a van that they need at the end, but a van isn't an upgrade yet.
    dispatch.set_class(edit world.fleet, "van", ranked(0), hour(0))
    for branch in ["a", "b"] {
      dispatch.add_vehicle(edit world.fleet, branch, Pool { branch, class: "van" }, hour(0))
      book(edit world.fleet, branch, plan("van", branch, branch, 15, 16))
    }

    waiting = world.model().flagged(_ => true)
    served = world.model().best_group(waiting, "van")
    dispatch.set_class(edit world.fleet, "van", ranked(2), hour(0))
    expect world.model().flagged(_ => true) == waiting.filter(each => not served.has(each))
  }
}
