// A flagged transfer keeps its place while its destination has a flagged booking of its class, or
// another transfer that keeps its place.
import ./fleet { Fleet }
import ./stock { Move, Pool }
import ./trip { Trip }

// The moves that keep this stock's vehicles for the transfers that are waiting for them.
pub fn moves(fleet: Fleet, pool: Pool) -> List<Move> {
  transfers = flagged_at(fleet, pool.branch, pool.class).filter(trip => trip.kind is :transfer)
  awaiting = awaiting_branches(fleet, transfers.map(trip => copy trip.itinerary.to), pool.class)
  transfers
    .filter(trip => awaiting.has(trip.itinerary.to))
    .map(trip => Move { at: trip.itinerary.starts, count: -1 })
}

// Of these branches, and those that flagged transfers lead on to, the ones where a vehicle of the
// class is awaited. A ring of transfers that reaches no booking awaits none.
fn awaiting_branches(fleet: Fleet, take unvisited: List<Text>, class: Str) -> Set<Text> {
  var visited = Set<Text>(), found = List<Text>(), senders = Map<Text, Set<Text>>()
  while unvisited.pop() is some(branch) {
    if not visited.add(branch) { continue }
    trips = flagged_at(fleet, branch, class)
    if trips.any(trip => trip.kind is :booking) {
      found.push(branch)
      continue
    }

    for trip in trips {
      senders.get_or_insert(trip.itinerary.to, Set()).add(branch)
      unvisited.push(trip.itinerary.to)
    }
  }

  var awaiting = Set<Text>()
  while found.pop() is some(branch) {
    if awaiting.add(branch) and senders.get(branch) is some(branches) { found += branches.keys() }
  }

  awaiting
}

// The flagged trips of that class that are to leave the branch.
fn flagged_at(fleet: Fleet, branch: Str, class: Str) -> List<Trip> {
  var trips = fleet.trips.all_with_key(it => it.waiting_at, branch).values()
  trips.retain(
    trip => trip.is_flagged() and trip.itinerary.from == branch and trip.itinerary.class == class
  )
  trips
}
