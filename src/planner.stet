// Decides whether the fleet has a vehicle for a trip, and who goes without when it has too few.
import ./fleet { Fleet }
import ./stock { Move, Pool, Timeline }
import ./trip { Basis, Trip }

// Returns whether `wanted` can be added, or take the place of `replaced`, without taking a vehicle
// that anyone else has or is waiting for.
pub fn fits(fleet: Fleet, replaced: Trip?, wanted: Trip, now: Moment) -> Bool {
  var planner = Planner { now }
  planner.fits(fleet, replaced, wanted)
}

// Call this after changing what's in these stocks. It first ends each shortage, which can cause
// others at the branches that a trip would have taken its vehicle to. Then it offers what's spare
// to those who are waiting.
pub fn settle(edit fleet: Fleet, pools: [Pool], now: Moment) {
  var planner = Planner { now }
  for pool in pools { planner.note_change(pool) }

  while planner.unchecked.pop() is some(pool) {
    if planner.timeline(fleet, pool, :promised).shortage() is some(time) {
      planner.relieve(edit fleet, pool, time)
    }
  }

  while planner.unoffered.pop() is some(branch) {
    for (id, trip) in waiting_at(fleet, branch) { planner.improve(edit fleet, id, trip) }
  }
}

// This lasts for one call of `fits` or `settle`, and all of that call's edits go through `save`.
type Planner {
  now: Moment,
  timelines: Map<(Pool, Basis), Timeline> = Map(),  // those that are worked out and still true
  unchecked: List<Pool> = [],  // stocks that may be short
  unoffered: List<Text> = [],  // branches that may have something for those who are waiting
}

fn Planner.timeline(edit self, fleet: Fleet, pool: Pool, basis: Basis) -> edit Timeline {
  now = @now
  @timelines.get_or_insert_by((pool, basis), () => fleet.timeline(pool, basis, now))
}

fn Planner.note_change(edit self, pool: Pool) {
  for basis in Basis.all { _ = @timelines.swap_remove((pool, basis)) }
  @unchecked.push_unique(pool)
  @unoffered.push_unique(pool.branch)
}

fn Planner.save(edit self, edit fleet: Fleet, id: Str, before: Trip, after: Trip) {
  for pool in before.pools() + after.pools() { @note_change(pool) }
  fleet.trips.put(id, after)
}

fn Planner.fits(edit self, fleet: Fleet, replaced: Trip?, wanted: Trip) -> Bool {
  var pools = wanted.pools()
  if replaced is some(trip) { pools += trip.pools() }
  for pool in pools {
    for basis in Basis.all {
      change = difference(replaced, wanted, pool, basis)
      if not @timeline(fleet, pool, basis).can_absorb(change) { return false }
    }
  }

  true
}

// The moves that undo one trip and make the other.
fn difference(replaced: Trip?, wanted: Trip, pool: Pool, basis: Basis) -> List<Move> {
  var moves = wanted.moves(pool, basis)
  if replaced is some(trip) {
    for move in trip.moves(pool, basis) { moves.push(Move { at: move.at, count: -move.count }) }
  }

  moves
}

// Takes one trip out of a stock that's short at `time`.
fn Planner.relieve(edit self, edit fleet: Fleet, pool: Pool, time: Moment) {
  trips = fleet.trips.all_with_key(it => it.pool, pool).to_list()
  takers = trips.filter(((_, trip)) => trip.has_vehicle_from(pool, time))

  // Holds give way first, and then the latest pickup, which is the one that would find no vehicle.
  (id, trip) = takers.max_by(
    ((id, trip)) => (trip.stage is :held(_), trip.itinerary.starts, id[..])
  ) else panic("a stock is only short if a trip takes from it")
  @save(edit fleet, id, trip, trip.with_class(none))
}

// In the order that they're served: confirmed before held, then by pickup, then as they were made.
fn waiting_at(fleet: Fleet, branch: Str) -> List<(Text, Trip)> {
  trips = fleet.trips.all_with_key(it => it.waiting_at, branch).to_list()
  trips.sorted_by(((_, trip)) => (trip.stage is :held(_), trip.itinerary.starts))
}

fn Planner.improve(edit self, edit fleet: Fleet, id: Str, trip: Trip) {
  better = trip.with_class(trip.itinerary.class)
  if @fits(fleet, trip, better) { @save(edit fleet, id, trip, better) }
}
