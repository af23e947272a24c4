// Runs random days at a small company, and checks each step against a slow model. The model reads
// the stored rows, but counts vehicles its own way: a quarter of an hour at a time, with no index.
import error
import random
import ./counter
import ./dispatch
import ./fleet { Fleet }
import ./itinerary { Itinerary }
import ./small_fleet { fleet_of, hour, ranked }
import ./stock { Pool }
import ./trip { Trip }

const branches: List<Text> = ["a", "b"]
const classes: List<Text> = ["compact", "sedan", "van"]
const tick = 15m
const ticks_ahead = 64  // Nothing is planned further off than this, but an overdue return may be.

type World { fleet: Fleet, now: Moment, rng: random.Rng, made: Int = 0 }

// ---- The model

fn World.trips(self) -> Map<Text, Trip> { @fleet.trips.all().to_map() }

fn is_to_come(trip: Trip) -> Bool { trip.stage is :held(_) | :confirmed }

// What a trip adds to a stock at a time. With `queued`, a flagged booking takes its own class.
fn effect(trip: Trip, branch: Str, class: Str, time: Moment, queued: Bool) -> Int {
  plan = trip.itinerary
  is_queued = queued and trip.assigned is none and trip.kind is :booking and plan.class == class
  if trip.assigned != class and not is_queued { return 0 }
  if trip.stage is :picked_up(outing) {
    return if plan.to == branch and time >= outing.expected + 1h { 1 } else { 0 }
  }

  if not is_to_come(trip) { return 0 }
  is_relied_on = plan.from == plan.to or (trip.stage is :confirmed and not is_queued)
  has_left = plan.from == branch and time >= plan.starts
  is_back = plan.to == branch and time >= plan.ends + 1h and is_relied_on
  (if is_back { 1 } else { 0 }) - (if has_left { 1 } else { 0 })
}

// Every stock at every tick from now, in a fixed order.
fn World.stocks(self, trips: Map<Text, Trip>, queued: Bool) -> List<Int> {
  vehicles = @fleet.vehicles.all().values()
  live = trips.values().filter(trip => is_to_come(trip) or trip.stage is :picked_up(_))
  times = List.filled_by(ticks_ahead, i => @now + tick * i)
  var stocks = List<Int>()
  for branch in branches {
    for class in classes {
      for time in times {
        on_the_lot = vehicles.count(
          vehicle => vehicle.class == class and match vehicle.place {
            :parked(at) => at == branch
            :cleaning(at, until) => at == branch and until <= time
            :out(_) => false
          }
        )

        stocks.push(on_the_lot + live.sum(trip => effect(trip, branch, class, time, queued)))
      }
    }
  }

  stocks
}

// Whether saving this trip leaves every stock at zero or more, and gets ahead of no flagged
// booking.
fn World.has_room(self, id: Str, trip: Trip) -> Bool {
  before = @trips()
  var after = copy before
  after[id] = trip
  if @stocks(after, false).any(stock => stock < 0) { return false }
  (queue_before, queue_after) = (@stocks(before, true), @stocks(after, true))
  every i in 0..queue_after.size { queue_after[i] >= min(0, queue_before[i]) }
}

fn World.rank(self, class: Str) -> Int { (@fleet.classes.get(class) else panic("no class")).rank }

fn World.check(self) {
  trips = @trips()
  stocks = @stocks(trips, false)
  expect stocks.all(stock => stock >= 0)
  for b, branch in branches {
    for c, class in classes {
      levels = @fleet.timeline(Pool { branch, class }, :promised, @now).levels
      for i in 0..ticks_ahead {
        expect levels.last_where(level => level.from <= @now + tick * i)?.stock
          == stocks[(b * classes.size + c) * ticks_ahead + i]
      }
    }
  }

  // Nobody has a lower class, is flagged while there's a vehicle, or has a needless upgrade.
  for id, trip in trips {
    booked = trip.itinerary.class
    if not is_to_come(trip) or trip.assigned == booked { continue }
    allowed = classes.filter(
      class => class == booked or (trip.kind is :booking and @rank(class) > @rank(booked))
    )
    if trip.assigned is some(given) { expect allowed.has(given) }
    for class in allowed {
      is_better = if trip.assigned is some(given) { @rank(class) < @rank(given) } else { true }
      if is_better { expect not @has_room(id, Trip { ..trip, assigned: class }) }
    }
  }
}

// ---- The steps

fn World.one_of(edit self, choices: [Text]) -> Text? { copy @rng.choice(choices) }

fn World.any_pool(edit self) -> Pool {
  Pool { branch: branches[@rng.below(2)], class: classes[min(@rng.below(3), @rng.below(3))] }
}

fn World.any_itinerary(edit self) -> Itinerary {
  Pool { branch, class } = @any_pool()
  starts = @now + tick * @rng.below(24)
  ends = starts + tick * (1 + @rng.below(16))
  Itinerary { class, from: branch, to: branches[@rng.below(2)], starts, ends }
}

fn World.any_trip(edit self, is_wanted: fn(Trip) -> Bool) -> (Text, Trip)? {
  trips = @fleet.trips.all().to_list().filter(((_, trip)) => is_wanted(trip))
  copy @rng.choice(trips)
}

fn World.new_id(edit self) -> Text {
  @made += 1
  @made.zero_pad(4)
}

fn worked(action: fn() fails error.Error) -> Bool {
  action() catch _ { return false }
  true
}

fn World.try_pickup(edit self, id: Str) -> Bool {
  @fleet.vehicles.all()
    .keys()
    .any(plate => worked(() => counter.pick_up(edit @fleet, id, plate, @now)))
}

// Does what the server's jobs would.
fn World.run_jobs(edit self) {
  for (plate, vehicle) in @fleet.vehicles.all().to_list() {
    if vehicle.place is :cleaning(_, until) and until <= @now {
      counter.finish_cleaning(edit @fleet, plate, @now)
    }
  }

  while @fleet.trips.all_by(it => it.deadline.index).through(@now).keys().first() is some(id) {
    dispatch.pass_deadline(edit @fleet, id, @now)
  }
}

// A hold, a change or a transfer is accepted exactly when there's room, and hurts nobody.
fn World.ask(edit self) {
  (before, itinerary, now) = (@trips(), @any_itinerary(), @now)
  var id = @new_id()
  hold = Trip { kind: :booking, itinerary, stage: :held(now + 15m), assigned: itinerary.class }
  match @rng.below(8) {
    0 => {
      has_room = @has_room(id, Trip { ..hold, kind: :transfer, stage: :confirmed })
      expect worked(() => dispatch.transfer(edit @fleet, id, itinerary, now)) == has_room
    }
    1 | 2 => {
      (changed, trip) = @any_trip(trip => is_to_come(trip) and trip.kind is :booking) else return
      id = changed
      has_room = @has_room(id, Trip { ..hold, stage: trip.stage })
      expect worked(() => dispatch.change(edit @fleet, id, itinerary, now)) == has_room
    }
    else => {
      has_room = @has_room(id, hold)
      expect worked(() => dispatch.hold(edit @fleet, id, itinerary, now)) == has_room
      if has_room and @rng.below(5) > 0 { dispatch.confirm(edit @fleet, id, now) }
    }
  }

  after = @trips()
  for other, trip in before {
    if other != id and is_to_come(trip) and trip.assigned is some(had) {
      expect after[other].assigned is some(has) and @rank(has) <= @rank(had)
    }
  }
}

fn World.step(edit self) {
  now = @now
  match @rng.below(20) {
    0..=8 => @ask()
    9..=11 => {
      (id, _) =
        @any_trip(trip => is_to_come(trip) and trip.itinerary.starts <= now + 1h) else return
      _ = @try_pickup(id)
    }
    12 => {
      (id, _) = @any_trip(trip => trip.stage is :picked_up(_)) else return
      counter.delay(edit @fleet, id, now + tick * (1 + @rng.below(40)), now)
    }
    13 => {
      (id, _) = @any_trip(trip => trip.stage is :picked_up(_)) else return
      counter.take_back(edit @fleet, id, branches[@rng.below(2)], now)
    }
    14 => {
      (id, _) = @any_trip(is_to_come) else return
      dispatch.cancel(edit @fleet, id, now)
    }
    15 => {
      plate = @one_of(@fleet.vehicles.all().keys()) else return
      _ = worked(() => dispatch.retire_vehicle(edit @fleet, plate, now))
    }
    16 => {
      (plate, pool) = (@new_id(), @any_pool())
      dispatch.add_vehicle(edit @fleet, plate, pool, now)
    }
    17 => {
      (class, rank) = (classes[@rng.below(3)], @rng.below(3))
      if @rng.below(3) == 0 { dispatch.set_class(edit @fleet, class, ranked(rank), now) }
    }
    else => for _ in 0..=@rng.below(4) {
      @now += tick
      @run_jobs()
    }
  }
}

// The harm itself, with no counting: if everyone keeps to time from here on, then everyone who's
// confirmed and isn't flagged finds a real vehicle at the counter.
fn World.play_out(edit self) {
  var promised = @trips().filter_map((id, trip) => {
    if trip.stage is :confirmed and trip.assigned is not none { id } else { none }
  })

  while not promised.is_empty() {
    for id, trip in @trips() {
      if trip.stage is :confirmed and trip.assigned is not none and trip.itinerary.starts <= @now {
        expect @try_pickup(id)
        promised.retain(each => each != id)
      }
    }

    @now += tick
    for id, trip in @trips() {
      if trip.stage is :picked_up(outing) and outing.expected <= @now {
        counter.take_back(edit @fleet, id, trip.itinerary.to, @now)
      }
    }

    @run_jobs()
    trips = @trips()
    expect promised.all(id => trips[id].stage is :confirmed and trips[id].assigned is not none)
  }
}

// Returns how many steps ended with someone flagged, and how many with someone upgraded.
fn run_day(seed: Int) -> (Int, Int) {
  fleet = fleet_of([
    ("compact", "a"),
    ("compact", "a"),
    ("compact", "b"),
    ("sedan", "a"),
    ("sedan", "b"),
    ("van", "a"),
    ("van", "b"),
  ])
  var world = World { fleet, now: hour(0), rng: random.new(seed) }, flagged = 0, upgraded = 0
  for _ in 0..80 {
    world.step()
    world.check()
    waiting = world.fleet.waiting_trips()
    if waiting.any((_, trip) => trip.assigned is none) { flagged += 1 }
    if waiting.any((_, trip) => trip.assigned is not none) { upgraded += 1 }
  }

  world.play_out()
  (flagged, upgraded)
}

test "random days agree with the model, and have plenty of flags and upgrades" {
  set_time_limit(5m)
  days = List.filled_by(150, seed => run_day(seed))
  expect days.sum(day => day.0) > 5 * days.size and days.sum(day => day.1) > 5 * days.size
}
