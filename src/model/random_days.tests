// Random days at a small company, on which anything may happen.
import random
import /src/small_fleet { fleet_of, hour }
import ./model { classes }
import ./steps { World }

// Returns how many steps ended with someone flagged, and how many with someone upgraded.
fn run_day(seed: Int, branches: List<Text>) -> (Int, Int) {
  var vehicles: List<(Str, Str)> = [("compact", "a")]
  for branch in branches {
    for class in classes { vehicles.push((class, branch)) }
  }

  var world = World { fleet: fleet_of(vehicles), now: hour(0), rng: random.new(seed), branches }
  var flagged = 0, upgraded = 0
  for _ in 0..40 * branches.size {
    world.step()
    world.check()
    waiting = world.fleet.waiting_trips()
    if waiting.any((_, trip) => trip.assigned is none) { flagged += 1 }
    if waiting.any((_, trip) => trip.assigned is not none) { upgraded += 1 }
  }

  world.play_out()
  (flagged, upgraded)
}

test "random days agree with the model, and have plenty of flags and upgrades" {
  set_time_limit(5m)
  days = List.filled_by(150, seed => run_day(seed, ["a", "b"]))
  expect days.sum(day => day.0) > 5 * days.size and days.sum(day => day.1) > 5 * days.size
}

test "random days at four branches agree with the model too" {
  set_time_limit(5m)
  days = List.filled_by(40, seed => run_day(seed, ["a", "b", "c", "d"]))
  expect days.sum(day => day.0) > 5 * days.size and days.sum(day => day.1) > 5 * days.size
}
