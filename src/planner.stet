// Decides whether the fleet has a vehicle for a trip.
import ./fleet { Fleet }
import ./stock { Move, Pool }
import ./trip { Trip }

// Returns whether `wanted` can be added, or take the place of `replaced`, without any stock
// dropping below zero.
pub fn fits(fleet: Fleet, replaced: Trip?, wanted: Trip, now: Moment) -> Bool {
  var pools = wanted.pools()
  if replaced is some(trip) { pools += trip.pools() }
  pools.all(pool => fleet.timeline(pool, now).can_absorb(difference(replaced, wanted, pool)))
}

// The moves that undo one trip and make the other.
fn difference(replaced: Trip?, wanted: Trip, pool: Pool) -> List<Move> {
  var moves = wanted.moves(pool)
  if replaced is some(trip) {
    for move in trip.moves(pool) { moves.push(Move { at: move.at, count: -move.count }) }
  }

  moves
}
