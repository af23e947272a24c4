// Takes random steps with the real code, and checks each one against the model.
import error
import random
import /src/counter
import /src/dispatch
import /src/extension
import /src/fleet { Fleet }
import /src/itinerary { Itinerary }
import /src/small_fleet { ranked }
import /src/stock { Pool }
import /src/trip { Outing, Stage, Trip }
import ./model { Answer, classes, History, is_to_come, Model, sooner_at, tick }

pub data World {
  fleet: Fleet,
  now: Moment,
  rng: random.Rng,
  branches: List<Text> = ["a", "b", "c"],
  made: Int = 0,
  history: History = History {},
}

pub fn World.trips(self) -> Map<Text, Trip> { @fleet.trips.all().to_map() }

pub fn World.model(self) -> Model {
  Model {
    trips: @trips(),
    vehicles: @fleet.vehicles.all().to_map(),
    ranks: Map.of(@fleet.classes.all().to_list(), ((code, class)) => (copy code, class.rank)),
    branches: @branches,
    now: @now,
    history: @history,
  }
}

// The rows pass the model's checks, and the real code projects the stocks that the model does.
pub fn World.check(self) {
  model = @model()
  model.check()
  for pool, stock in model.stocks(queued: false) {
    levels = @fleet.timeline(pool, :promised, @now).levels()
    for i, time in model.times() {
      expect levels.last_where(level => level.from <= time)?.stock == stock[i]
    }
  }
}

// ---- Draws

fn World.one_of(edit self, choices: [Text]) -> Text? { copy @rng.choice(choices) }

pub fn World.any_branch(edit self) -> Text { @branches[@rng.below(@branches.size)] }

pub fn World.any_pool(edit self) -> Pool {
  Pool { branch: @any_branch(), class: classes[min(@rng.below(3), @rng.below(3))] }
}

pub fn World.any_itinerary(edit self) -> Itinerary {
  Pool { branch, class } = @any_pool()
  starts = @now + tick * @rng.below(24)
  ends = starts + tick * (1 + @rng.below(16))
  Itinerary { class, from: branch, to: @any_branch(), starts, ends }
}

// A short one-way trip or a round trip of any length, which there's nearly always room for.
pub fn World.likely_itinerary(edit self, class: Str) -> Itinerary {
  drawn = List.filled_by(20, _ => {
    (from, to, starts) = (@any_branch(), @any_branch(), @now + tick * @rng.below(36))
    length = 1 + @rng.below(if from == to and @rng.below(2) == 0 { 22 } else { 2 })
    Itinerary { class, from, to, starts, ends: starts + tick * length }
  })

  drawn.first_where(itinerary => dispatch.can_hold(@fleet, itinerary, @now)) else drawn[0]
}

pub fn World.any_trip(edit self, is_wanted: fn(Trip) -> Bool) -> (Text, Trip)? {
  trips = @fleet.trips.all().to_list().filter(((_, trip)) => is_wanted(trip))
  copy @rng.choice(trips)
}

// If it becomes a booking's, it's Ann's and Bob's by turns.
pub fn World.new_id(edit self) -> Text {
  @made += 1
  id = @made.zero_pad(4)
  @history.customers[id] = if @made % 2 == 0 { :ann } else { :bob }
  id
}

fn World.shuffled_plates(edit self) -> List<Text> {
  var plates = @fleet.vehicles.all().keys()
  @rng.shuffle(edit plates)
  plates
}

// ---- Steps

pub fn worked(action: fn() fails error.Error) -> Bool {
  action() catch _ { return false }
  true
}

// Tries these plates until one is accepted. A pickup, early or not, takes no vehicle that anyone
// else has or is waiting for, and if it's refused it changes nothing.
fn World.try_pickup(edit self, id: Str, plates: [Text]) -> Bool {
  before = @model()
  for plate in plates {
    may_pick_up = before.may_pick_up(id, plate)
    expect worked(() => counter.pick_up(edit @fleet, id, plate, @now)) == may_pick_up
    after = @model()
    if not may_pick_up {
      expect after == before
      continue
    }

    trip = before.trips[id]
    stage =
      Stage.picked_up(Outing { plate, due: trip.itinerary.ends, expected: trip.itinerary.ends })
    expect after.trips[id] == Trip { ..trip, stage, assigned: before.vehicles[plate].class }
    after.check_nobody_lost(before.trips.filter((other, _) => other != id))
    expect after.worse_than(before, queued: true) == []
    return true
  }

  false
}

// Does what the server's jobs would.
pub fn World.run_jobs(edit self) {
  for (plate, vehicle) in @fleet.vehicles.all().to_list() {
    if vehicle.place is :cleaning(_, until) and until <= @now {
      counter.finish_cleaning(edit @fleet, plate, @now)
    }
  }

  while @fleet.trips.all_by(it => it.deadline.index).through(@now).keys().first() is some(id) {
    before = @trips()
    dispatch.pass_deadline(edit @fleet, id, @now)
    if before[id].stage is :confirmed { _ = @model().check_no_latecomer_won(before) }
  }

  // Nobody has been given a vehicle when it was too late to use it.
  for _, trip in @trips() {
    if trip.stage is :expired | :lapsed { expect trip.unflagged_at < @now }
  }
}

// A hold, a change or a transfer is accepted exactly when there's room, and hurts nobody.
pub fn World.ask(edit self, itinerary: Itinerary) {
  (before, now) = (@model(), @now)
  var id = @new_id()
  hold = Trip { kind: :booking, itinerary, stage: :held(now + 15m), assigned: itinerary.class }
  match @rng.below(8) {
    0 => {
      has_room = before.has_room(id, Trip { ..hold, kind: :transfer, stage: :confirmed })
      expect worked(() => dispatch.transfer(edit @fleet, id, itinerary, now)) == has_room
      if has_room { @history.promises.push(id) }
    }
    1 | 2 => {
      (changed, trip) = @any_trip(trip => is_to_come(trip) and trip.kind is :booking) else return
      id = changed
      has_room = before.may_change(id, Trip { ..hold, stage: trip.stage })
      expect worked(() => dispatch.change(edit @fleet, id, itinerary, now)) == has_room
      if has_room { @history.promises.push(id) }
    }
    else => {
      has_room = before.as_customers_find_it().has_room(id, hold)
      expect worked(() => dispatch.hold(edit @fleet, id, itinerary, now)) == has_room
      if has_room { @history.promises.push(id) }
      if has_room and @rng.below(5) > 0 { dispatch.confirm(edit @fleet, id, now) }
    }
  }

  @model().check_nobody_lost(before.trips.filter((other, _) => other != id))
}

pub fn World.delay(edit self, id: Str, due: Moment) {
  before = @trips()
  counter.delay(edit @fleet, id, due, @now)
  @history.delays[id] = due
  if sooner_at(before[id], before[id].itinerary.to, due) is some(pool) {
    @model().check_nobody_is_blocked(pool)
    @model().check_only_latecomers_lost(before, pool)
  }
}

pub fn World.take_back(edit self, id: Str, branch: Str) {
  before = @trips()
  counter.take_back(edit @fleet, id, branch, @now)
  pool = sooner_at(before[id], branch, @now) else return
  @model().check_nobody_is_blocked(pool)
  if branch == before[id].itinerary.to { @model().check_only_latecomers_lost(before, pool) }
}

// An extension is accepted just when the model says. It hurts nobody, and if it's refused it
// changes nothing.
pub fn World.ask_to_extend(edit self, id: Str) -> Answer {
  (before, now) = (@model(), @now)
  booked = before.trips[id].itinerary
  to = if @rng.below(3) == 0 { @any_branch() } else { copy booked.to }
  ends = max(booked.ends, now + tick * (1 + @rng.below(40)))
  itinerary = Itinerary { ..booked, to, ends }
  (wanted, own) = (before.extended(id, itinerary), before.own_bookings(id))
  is_accepted = worked(() => extension.extend(edit @fleet, id, itinerary, own, now))
  if is_accepted { before.check_canceling_gains_nothing(id, wanted) }

  (answer, after) = (before.answer_to_extension(id, itinerary), @model())
  expect is_accepted == (answer is :accepted)
  expect if is_accepted { after.trips[id] == wanted } else { after == before }
  after.check_nobody_lost(before.trips)
  expect after.worse_than(before, queued: true) == []
  answer
}

pub type Handover = refused | accepted | accepted_and_served_another

// Tries the ready vehicles that rank above a booking's assigned class, if it's due and there are
// any.
pub fn World.try_better_vehicle(edit self, id: Str) -> Handover? {
  before = @trips()
  trip = before[id]
  assigned = try trip.assigned
  if trip.kind is :transfer or trip.stage is not :confirmed or trip.itinerary.starts > @now + 1h {
    return none
  }

  ranks = @model().ranks
  better = @fleet.vehicles.all().to_map().filter((_, vehicle) => {
    vehicle.place == :parked(trip.itinerary.from) and ranks[vehicle.class] > ranks[assigned]
  })

  if better.is_empty() { return none }
  if not @try_pickup(id, better.keys()) { return :refused }
  @check()
  served = @trips().any((other, after) => other != id and after.assigned != before[other].assigned)
  if served { :accepted_and_served_another } else { :accepted }
}

pub fn World.step(edit self) {
  now = @now
  before = @trips()
  match @rng.below(22) {
    0..=8 => @ask(@any_itinerary())
    9..=11 => {
      (id, _) =
        @any_trip(trip => is_to_come(trip) and trip.itinerary.starts <= now + 75m) else return
      _ = @try_pickup(id, @shuffled_plates())
    }
    12 => {
      (id, _) = @any_trip(trip => trip.stage is :picked_up(_)) else return
      @delay(id, now + tick * (1 + @rng.below(40)))
    }
    13 => {
      (id, _) = @any_trip(trip => trip.stage is :picked_up(_)) else return
      branch = @any_branch()
      @take_back(id, branch)
    }
    14 => {
      (id, trip) = @any_trip(is_to_come) else return
      dispatch.cancel(edit @fleet, id, now)
      if trip.stage is :held(_) { @model().check_nobody_lost(before) }
      _ = @model().check_no_latecomer_won(before)
    }
    15 => {
      plate = @one_of(@fleet.vehicles.all().keys()) else return
      _ = worked(() => dispatch.retire_vehicle(edit @fleet, plate, now))
    }
    16 => {
      (plate, pool) = (@new_id(), @any_pool())
      dispatch.add_vehicle(edit @fleet, plate, pool, now)
      @model().check_nobody_lost(before)
    }
    17 => {
      (class, rank) = (classes[@rng.below(3)], @rng.below(3))
      if @rng.below(3) == 0 { dispatch.set_class(edit @fleet, class, ranked(rank), now) }
    }
    18 => {
      (id, trip) = @any_trip(trip => trip.stage is :held(_)) else return
      expect worked(() => dispatch.confirm(edit @fleet, id, now)) == (trip.assigned is not none)
      @model().check_nobody_lost(before)
    }
    19 => {
      (id, _) = @any_trip(trip => trip.stage is :picked_up(_) and trip.kind is :booking) else return
      _ = @ask_to_extend(id)
    }
    else => for _ in 0..=@rng.below(4) {
      @now += tick
      @run_jobs()
    }
  }
}

// The harm itself, with no counting: if everyone keeps to time from here on, then everyone who's
// confirmed and isn't flagged finds a real vehicle of their assigned class at the counter.
pub fn World.play_out(edit self) {
  var promised = @trips().filter_map((id, trip) => {
    if trip.stage is :confirmed and trip.assigned is not none { id } else { none }
  })

  while not promised.is_empty() {
    for id, trip in @trips() {
      if trip.stage is :confirmed and trip.assigned is not none and trip.itinerary.starts <= @now {
        class = @fleet.trips.get(id)?.assigned  // An earlier pickup may have ended its upgrade.
        vehicles = @fleet.vehicles.all().to_map().filter((_, vehicle) => vehicle.class == class)
        expect @try_pickup(id, vehicles.keys())
        promised.retain(each => each != id)
      }
    }

    @now += tick
    for id, trip in @trips() {
      if trip.stage is :picked_up(outing) and outing.expected <= @now {
        counter.take_back(edit @fleet, id, trip.itinerary.to, @now)
      }
    }

    @run_jobs()
    trips = @trips()
    expect promised.all(id => trips[id].stage is :confirmed and trips[id].assigned is not none)
  }
}
