// The store refuses a change that takes about a second, and a delay or a return that's refused can
// never be recorded. So this draws long schedules, upsets them, and gives each change that second.
// It's a script because a plain test counts steps, which says little about the real time.
import random
import tasks
import /src/counter
import /src/dispatch
import /src/fleet { Class, Fleet }
import /src/itinerary { Itinerary }
import /src/pricing { Rates }
import /src/stock { Pool }
import /src/trip { Trip }

const schedules = 100
const long_chains = 20  // An argument asks for more, which the gate has no time for.
const trips_in_chain = 11_000
const trips_in_all = 3_000
const trips_if_canceled = 1_200  // One cancellation can flag them all, and serve them again twice.
const store_limit = tasks.Limits { cpu: :total(1s) }

// The gate makes a development build, which takes up to four times as long over a chain. So this
// only catches work that grows too fast, and slow/long_chain.stet tests the store's own limit.
const chain_limit = tasks.Limits { cpu: :total(4s) }

const classes: List<Text> = ["compact", "sedan", "van"]
const branches: List<Text> = ["north", "south"]
const now = Moment.epoch()

// A vehicle's plate is also the id of its first trip.
type Change =
  | delay(Text)
  | cancel(Text)
  | take_back(plate: Text, branch: Text)
  | retire(Text)
  | add(plate: Text, pool: Pool)
  | resume(Text)

fn changed(take fleet: Fleet, change: Change) -> Fleet {
  match change {
    :delay(plate) => counter.delay(edit fleet, plate, now + 87_000h, now)
    :cancel(plate) => dispatch.cancel(edit fleet, plate, now)
    :take_back(plate, branch) => counter.take_back(edit fleet, plate, branch, now)
    :retire(plate) => dispatch.retire_vehicle(edit fleet, plate, now)
    :add(plate, pool) => dispatch.add_vehicle(edit fleet, plate, pool, now)
    :resume(branch) => dispatch.resume_offers(edit fleet, branch, now)
  }

  fleet
}

// Sends a new vehicle on a round trip, and fills its diary after that.
fn add_busy_vehicle(edit fleet: Fleet, edit rng: random.Rng, plate: Str, trips: Int) {
  class = classes[min(rng.below(3), rng.below(3))]
  first = Itinerary { class, from: "north", to: "north", starts: now, ends: now + 1h }
  dispatch.add_vehicle(edit fleet, plate, Pool { branch: "north", class }, now)
  dispatch.hold(edit fleet, plate, first, now)
  dispatch.confirm(edit fleet, plate, now)
  counter.pick_up(edit fleet, plate, plate, now)
  fill_diary(edit fleet, edit rng, plate, first, trips)
}

// Schedules a transfer to bring a new vehicle, and fills its diary after that.
fn add_awaited_vehicle(edit fleet: Fleet, edit rng: random.Rng, plate: Str, trips: Int) {
  class = classes[min(rng.below(3), rng.below(3))]
  first = Itinerary { class, from: "west", to: "north", starts: now, ends: now + 1h }
  dispatch.add_vehicle(edit fleet, plate, Pool { branch: "west", class }, now)
  dispatch.transfer(edit fleet, plate, first, now)
  fill_diary(edit fleet, edit rng, plate, first, trips)
}

// The rows are written directly, since booking each one would take most of this script's time.
fn fill_diary(edit fleet: Fleet, edit rng: random.Rng, plate: Str, first: Itinerary, trips: Int) {
  class = first.class
  var last = copy first
  (one_way_percent, transfer_percent) = ([0, 80, 100][rng.below(3)], [0, 0, 30][rng.below(3)])
  for n in 0..trips {
    is_one_way = rng.below(100) < one_way_percent
    to = if is_one_way == (last.to == "north") { "south" } else { "north" }
    starts = last.ends + 1h * (1 + rng.below(4))
    last = Itinerary { class, from: last.to, to, starts, ends: starts + 1h * (1 + rng.below(16)) }
    fleet.trips.put("{plate} {n.zero_pad(4)}", Trip {
      kind: if is_one_way and rng.below(100) < transfer_percent { :transfer } else { :booking },
      itinerary: last,
      stage: :confirmed,
      assigned: class,
    })
  }
}

fn new_vehicles(edit rng: random.Rng, name: Str) -> List<Change> {
  List.filled_by(rng.below(4), n => {
    Change.add("{name} {n}", Pool { branch: branches[rng.below(2)], class: classes[rng.below(3)] })
  })
}

fn resumption(fleet: Fleet) -> Change? { :resume(try fleet.postponed.all().keys().first()) }

// Changes can leave the promises in any order.
fn draw_promises(edit fleet: Fleet, edit rng: random.Rng) {
  var ids = fleet.trips.all().keys()
  match rng.below(3) {
    0 => rng.shuffle(edit ids)
    1 => ids.reverse()
    else => {}
  }

  for n, id in ids { _ = fleet.trips.update(id, trip => trip.promise = n) }
}

// Each of these three adds a schedule, and returns the changes that upset it.
fn draw_delays(edit fleet: Fleet, edit rng: random.Rng) -> List<Change> {
  plates = List.filled_by(2 + rng.below(3), n => "busy {n}")
  for plate in plates {
    add_busy_vehicle(edit fleet, edit rng, plate, trips_in_all / plates.size)
  }

  var late = copy plates[..1 + rng.below(plates.size)]
  changes = new_vehicles(edit rng, "early") + late.map(plate => Change.delay(plate))
  rng.shuffle(edit late)
  changes + new_vehicles(edit rng, "late") + late.map(plate => Change.take_back(plate, "north"))
}

fn draw_cancellations(edit fleet: Fleet, edit rng: random.Rng) -> List<Change> {
  plates = List.filled_by(1 + rng.below(4), n => "busy {n}")
  for plate in plates {
    add_awaited_vehicle(edit fleet, edit rng, plate, trips_if_canceled / plates.size)
  }

  // A flagged transfer may be waiting to bring the vehicle instead.
  for plate in plates {
    first = fleet.trips.get(plate) else panic("it was just scheduled")
    if rng.below(2) == 0 { fleet.trips.put("{plate} again", first.with_class(none)) }
  }

  draw_promises(edit fleet, edit rng)
  new_vehicles(edit rng, "early") + plates.map(plate => Change.cancel(plate))
}

// One setback takes away the vehicle that all of the trips need, or half of them.
fn draw_chain(edit fleet: Fleet, edit rng: random.Rng) -> List<Change> {
  plates = List.filled_by(1 + rng.below(3) / 2, n => "busy {n}")
  plate = plates[0]
  setback = rng.below(4)
  for each in plates {
    if setback < 2 {
      add_awaited_vehicle(edit fleet, edit rng, each, trips_in_chain / plates.size)
    } else {
      add_busy_vehicle(edit fleet, edit rng, each, trips_in_chain / plates.size)
    }
  }

  draw_promises(edit fleet, edit rng)
  changes: List<Change> = match setback {
    0 => [:cancel(plate)]
    1 => [:retire(plate)]
    2 => [:take_back(plate, "west")]
    else => [:delay(plate), :take_back(plate, "north")]
  }

  new_vehicles(edit rng, "early") + changes
}

type Upset = delays | cancellations | chain

// Returns the first change that takes too long, if any does.
fn slow_change(seed: Int, kind: Upset) -> Change? {
  var rng = random.new(seed), fleet = Fleet {}
  for rank, code in classes {
    rates = Rates { daily_cents: 1, one_way_cents: 1 }
    dispatch.set_class(edit fleet, code, Class { name: "A class", rank, rates }, now)
  }

  var changes = match kind {
    :delays => draw_delays(edit fleet, edit rng)
    :cancellations => draw_cancellations(edit fleet, edit rng)
    :chain => draw_chain(edit fleet, edit rng)
  }

  // What a change postpones is done before the next, as the server's job would.
  changes.reverse()
  while (resumption(fleet) else changes.pop()) is some(change) {
    fleet = tasks.isolated(
      limits: if kind is :chain { chain_limit } else { store_limit },
      () => changed(copy fleet, change),
    ) catch tasks.StopReport(_) {
      return change
    }
  }

  none
}

fn main() -> u8 {
  chains = if Env.args() is [count] {
    count.to_int() else panic("it takes a number")
  } else {
    long_chains
  }

  var code: u8 = 0
  for kind in Upset.all {
    for seed in 0..if kind is :chain { chains } else { schedules } {
      if slow_change(seed, kind) is some(change) {
        Log.line("{kind} {seed}: {change} takes too long")
        code = 1
      }
    }
  }

  code
}
