// Decides whether the fleet has a vehicle for a trip, and who is upgraded or flagged when it has
// too few.
part offers

import ./fleet { Fleet, timeline_of }
import ./groups { Leg }
import ./itinerary { Itinerary }
import ./stock { Move, Pool, Timeline }
import ./trip { Basis, Trip }

// Returns whether `wanted` can be added, or take the place of `replaced`, without taking a vehicle
// that anyone else has or is waiting for.
pub fn fits(fleet: Fleet, replaced: Trip?, wanted: Trip, now: Moment) -> Bool {
  var planner = Planner { now }
  planner.fits(fleet, [(replaced, wanted)])
}

// Call this after a setback to these stocks. It first ends each shortage, which can cause
// others at the branches that a trip would have taken its vehicle to. Then it offers what's spare
// to those who are waiting.
pub fn settle(edit fleet: Fleet, pools: [Pool], now: Moment) {
  var planner = Planner { now }
  for pool in pools { planner.note_change(pool) }

  while planner.unchecked.pop() is some(pool) {
    if planner.projection(fleet, pool).promised.shortage() is some(time) {
      planner.relieve(edit fleet, pool, time)
    }
  }

  planner.offer_all(edit fleet)
}

// Call this after any other change to these stocks. It only offers what's spare, so it takes
// nobody's vehicle.
pub fn offer(edit fleet: Fleet, pools: [Pool], now: Moment) {
  var planner = Planner { now }
  for pool in pools { planner.note_change(pool) }
  planner.offer_all(edit fleet)
}

// This lasts for one call of `fits`, `settle` or `offer`. It reads each stock from the tables once,
// so all of that call's edits have to go through `save`.
type Planner {
  now: Moment,
  projections: Map<Pool, Projection> = Map(),
  stand_ins: Map<Text, List<Text>> = Map(),
  unchecked: List<Pool> = [],  // stocks that may be short
  unoffered: List<Text> = [],  // branches that may have something for those who are waiting
}

type Projection { trips: Map<Text, Trip>, promised: Timeline, wanted: Timeline }

fn Projection.timeline(self, basis: Basis) -> edit Timeline {
  match basis {
    :promised => @promised
    :wanted => @wanted
  }
}

fn Planner.projection(edit self, fleet: Fleet, pool: Pool) -> edit Projection {
  now = @now
  @projections.get_or_insert_by(pool, () => {
    (vehicles, trips) = (fleet.vehicle_moves(pool, now), fleet.trips_in(pool))
    promised = timeline_of(vehicles, trips, pool, :promised, now)
    wanted = timeline_of(vehicles, trips, pool, :wanted, now)
    Projection { trips, promised, wanted }
  })
}

fn Planner.note_change(edit self, pool: Pool) {
  @unchecked.push_unique(pool)
  @unoffered.push_unique(pool.branch)
}

fn Planner.save(edit self, edit fleet: Fleet, id: Str, before: Trip, after: Trip) {
  for pool in pools_of(before, after) {
    @note_change(pool)
    edit projection = @projections.get(pool) else continue
    if after.pools().has(pool) {
      projection.trips[id] = after
    } else {
      _ = projection.trips.swap_remove(id)
    }

    for basis in Basis.all {
      for move in difference(before, after, pool, basis) { projection.timeline(basis).add(move) }
    }
  }

  fleet.trips.put(id, after)
}

// Each change is a trip to replace, if any, and the one that's wanted. They're tested as a whole.
fn Planner.fits(edit self, fleet: Fleet, changes: [(Trip?, Trip)]) -> Bool {
  var moves = Map<(Pool, Basis), List<Move>>()
  for (replaced, wanted) in changes {
    for pool in pools_of(replaced, wanted) {
      for basis in Basis.all {
        moves.get_or_insert((pool, basis), []) += difference(replaced, wanted, pool, basis)
      }
    }
  }

  moves.all(((pool, basis), change) => @projection(fleet, pool).timeline(basis).can_absorb(change))
}

fn pools_of(replaced: Trip?, wanted: Trip) -> List<Pool> {
  var pools = wanted.pools()
  if replaced is some(trip) { pools += trip.pools() }
  Set.of(pools).keys()
}

// The moves that undo one trip and make the other.
fn difference(replaced: Trip?, wanted: Trip, pool: Pool, basis: Basis) -> List<Move> {
  var moves = wanted.moves(pool, basis)
  if replaced is some(trip) {
    for move in trip.moves(pool, basis) { moves.push(Move { at: move.at, count: -move.count }) }
  }

  moves
}

// Takes one trip out of a stock that's short at `time`. Nobody is flagged if anyone can be moved
// to another class instead.
fn Planner.relieve(edit self, edit fleet: Fleet, pool: Pool, time: Moment) {
  var takers = @projection(fleet, pool).trips.filter_map((id, trip) => {
    if trip.has_vehicle_from(pool, time) { (id, trip) } else { none }
  })

  // The latest pickup is the one that would find no vehicle.
  takers.sort_by(((id, trip)) => (time - trip.itinerary.starts, trip.is_held(), id[..]))
  spare = fleet.classes.all().keys().filter(class => {
    @projection(fleet, Pool { ..pool, class }).promised.has_at_least(1, time, time + 1us)
  })

  for (id, trip) in takers {
    for class in @classes_for(fleet, trip) {
      if spare.has(class) and @try_assign(edit fleet, [(id, trip)], class) { return }
    }
  }

  // A transfer that nobody is counting on gives way to a customer.
  for (id, trip) in takers {
    if trip.kind is :transfer and @try_assign(edit fleet, [(id, trip)], none) { return }
  }

  // Holds go without first, then upgrades, which never booked this class, then the latest pickup.
  (id, trip) = takers.max_by(
    ((id, trip)) => (trip.is_held(), trip.is_waiting(), trip.itinerary.starts, id[..])
  ) else panic("a stock is only short if a trip takes from it")
  @save(edit fleet, id, trip, trip.with_class(none))
}

fn Planner.classes_for(edit self, fleet: Fleet, trip: Trip) -> List<Text> {
  booked = trip.itinerary.class
  if trip.kind is :transfer { return [booked] }
  @stand_ins.get_or_insert_by(booked, () => fleet.stand_ins(booked))
}

// Gives the class to all of these trips, or to none of them.
fn Planner.try_assign(edit self, edit fleet: Fleet, trips: [(Text, Trip)], class: Text?) -> Bool {
  changes = trips.map(((_, trip)) => {
    unflagged_at = if trip.is_flagged() { @now } else { trip.unflagged_at }
    (some(trip), Trip { ..trip, assigned: class, unflagged_at })
  })

  if not @fits(fleet, changes) { return false }
  for i, (id, trip) in trips { @save(edit fleet, id, trip, changes[i].1) }
  true
}
