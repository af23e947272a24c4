// The stocks that the planner has read, kept up to date as it edits trips.
import ./fleet { Fleet, timeline_of }
import ./ledger { brought, shows_stock, stock_of }
import ./stock { Move, Pool, stock_at, Timeline }
import ./trip { Basis, Kind, Trip }

pub type Projection {
  pub readonly departures: Map<Text, Departure>,  // by trip
  pub readonly promised: Timeline,
  pub readonly wanted: Timeline,
  pub readonly destinations: Set<Text>,  // of its departures, and of any that have since left it
}

// A trip that's to take one of a stock's vehicles. Each shortage goes through all of these, and a
// setback can cause one for each trip in a chain. So this is small, and has no text to compare.
pub data Departure {
  starts: Moment,
  ready: Moment?,    // when others can count on its vehicle
  destination: Int,  // its place in `destinations`
  promise: Int,
  kind: Kind,
  is_one_way: Bool,
  is_held: Bool,
  is_upgraded: Bool,
}

// Whether the stock would have one more vehicle at that time without it.
pub fn Departure.has_vehicle_at(self, time: Moment) -> Bool {
  @starts <= time and (@is_one_way or (@ready is some(back) and time < back))
}

// Whether it keeps the vehicle from its pickup until that time, or else for good.
pub fn Departure.has_vehicle_until(self, time: Moment?) -> Bool {
  @is_one_way or (@ready is some(back) and time is some(end) and end <= back)
}

// Its promised stock and its departures are those of the rows.
pub spec fn Projection.mirrors(self, fleet: Fleet, pool: Pool, now: Moment) -> Bool {
  opaque
  @promised.now == now
    and shows_stock(@promised, fleet, pool)
    and every id, departure in @departures { departure.mirrors(fleet.trips.row(id), pool) }
}

pub spec fn Departure.mirrors(self, row: Trip?, pool: Pool) -> Bool {
  row is some(trip)
    and trip.takes_from(pool)
    and @starts == trip.itinerary.starts
    and @promise == trip.promise
    and @kind == trip.kind
}

pub spec fn counts_in(trip: Trip, pool: Pool) -> Bool {
  trip.is_open()
    and pool.class == (trip.assigned else trip.itinerary.class)
    and (pool.branch == trip.itinerary.from or pool.branch == trip.itinerary.to)
}

fn Projection.new(fleet: Fleet, pool: Pool, now: Moment) -> Projection {
  claim result.mirrors(fleet, pool, now)

  (vehicles, trips) = (fleet.vehicle_moves(pool, now), fleet.trips_in(pool))
  promised = timeline_of(vehicles, trips, pool, :promised, now)
  wanted = timeline_of(vehicles, trips, pool, :wanted, now)
  var departures = Map<Text, Departure>(), destinations = Set<Text>()
  for id, trip in trips {
    if trip.takes_from(pool) { departures[id] = departure_of(trip, edit destinations) }
  }

  Projection { departures, promised, wanted, destinations }
}

fn departure_of(trip: Trip, edit destinations: Set<Text>) -> Departure {
  claim every pool: Pool, time: Moment {
    if trip.takes_from(pool) {
      result.has_vehicle_at(time) == (brought(trip, pool, time) < 0)
    }
  }

  destinations.add(trip.itinerary.to)
  Departure {
    starts: trip.itinerary.starts,
    ready: trip.ready_again(),
    destination: destinations.position(trip.itinerary.to) else panic("it was just added"),
    promise: trip.promise,
    kind: trip.kind,
    is_one_way: trip.itinerary.is_one_way(),
    is_held: trip.is_held(),
    is_upgraded: trip.is_waiting(),
  }
}

pub fn Projection.timeline(self, basis: Basis) -> read Timeline {
  match basis {
    :promised => @promised
    :wanted => @wanted
  }
}

fn Projection.replace(edit self, pool: Pool, id: Str, before: Trip, after: Trip) {
  claim @promised.now == old @promised.now
  claim every time: Moment {
    stock_at(@promised.moves, time)
      == stock_at(old @promised.moves, time) + gain((before, after), pool, time)
  }

  claim every other: Text {
    other == id or @departures.get(other) == (old @departures).get(other)
  }

  claim if @departures.get(id) is some(departure) { departure.mirrors(after, pool) }

  if after.takes_from(pool) {
    @departures[id] = departure_of(after, edit @destinations)
  } else {
    _ = @departures.swap_remove(id)
  }

  @promised.add_all(difference(before, after, pool, :promised))
  @wanted.add_all(difference(before, after, pool, :wanted))
}

// Each stock is read from the tables once, so edits to trips have to go through `put`.
pub type Projections { pub readonly now: Moment, known: Map<Pool, Projection> = Map() }

pub spec fn Projections.mirror(self, fleet: Fleet) -> Bool {
  opaque
  every pool, projection in @known { projection.mirrors(fleet, pool, @now) }
}

pub fn Projections.new(now: Moment) -> Projections {
  claim result.now == now
  claim every fleet: Fleet { result.mirror(fleet) }

  Projections { now }
}

pub fn Projections.of(edit self, fleet: Fleet, pool: Pool) -> edit Projection {
  at = @load(fleet, pool)
  @known.value_at(at)
}

// Reads a stock if it isn't known yet, and returns its position.
fn Projections.load(edit self, fleet: Fleet, pool: Pool) -> Int {
  claim @now == old @now and 0 <= result < @known.size
  claim if (old self).mirror(fleet) {
    @mirror(fleet) and @known.value_at(result).mirrors(fleet, pool, @now)
  }

  @known.position(pool) else @known.position_or_insert(pool, Projection(fleet, pool, @now))
}

// Replaces a trip, and returns the stocks that it was in or is now.
pub fn Projections.put(edit self, edit fleet: Fleet, id: Str, after: Trip) -> List<Pool> {
  claim @now == old @now
  claim if (old self).mirror(old fleet) { @mirror(fleet) }
  claim ledger.puts_trip(old fleet, fleet, id, after)
  claim (old fleet).trips.row(id) is some(before) and every pool: Pool {
    result.has(pool) == (counts_in(before, pool) or counts_in(after, pool))
  }

  spec was = fleet
  before = fleet.known_trip(id)
  fleet.trips.put(id, after)
  pools = pools_of(before, after)
  for done, pool in pools {
    invariant if (old self).mirror(was) {
      every each, projection in @known {
        if pools[done..].has(each) {
          projection.mirrors(was, each, @now)
        } else {
          projection.mirrors(fleet, each, @now)
        }
      }
    }

    if edit @known.get(pool) is some(projection) { projection.replace(pool, id, before, after) }
  }

  pools
}

// Each change is a trip to replace, if any, and the one that's wanted. They're tested as a whole.
pub fn Projections.fit(edit self, fleet: Fleet, changes: [(Trip?, Trip)]) -> Bool {
  claim @now == old @now
  claim if (old self).mirror(fleet) { @mirror(fleet) }
  claim if (old self).mirror(fleet) and result {
    every pool: Pool, time: Moment {
      time < @now
        or stock_of(fleet, pool, time) + total_gain(changes, pool, time)
          >= min(0, stock_of(fleet, pool, time))
    }
  }

  moves = differences(changes)
  for done in 0..moves.size {
    invariant if (old self).mirror(fleet) { @mirror(fleet) }
    invariant if (old self).mirror(fleet) {
      every i in 0..done {
        moves.key_at(i).1 is :wanted
          or is_harmless(fleet, moves.key_at(i).0, moves.value_at(i), @now)
      }
    }

    (pool, basis) = moves.key_at(done)
    if not @of(fleet, pool).timeline(basis).can_absorb(moves.value_at(done)) { return false }
  }

  true
}

spec fn is_harmless(fleet: Fleet, pool: Pool, change: [Move], now: Moment) -> Bool {
  every time: Moment {
    time < now
      or stock_of(fleet, pool, time) + stock_at(change, time) >= min(0, stock_of(fleet, pool, time))
  }
}

// What replacing one trip, if any, with another adds to a stock at that time.
pub spec fn gain(change: (Trip?, Trip), pool: Pool, time: Moment) -> Int {
  brought(change.1, pool, time) - if change.0 is some(was) { brought(was, pool, time) } else { 0 }
}

pub spec fn total_gain(changes: [(Trip?, Trip)], pool: Pool, time: Moment) -> Int {
  changes.sum(change => gain(change, pool, time))
}

type Differences = Map<(Pool, Basis), List<Move>>

spec fn promised_by(moves: Differences, pool: Pool, time: Moment) -> Int {
  if moves.get((pool, :promised)) is some(some_moves) { stock_at(some_moves, time) } else { 0 }
}

fn differences(changes: [(Trip?, Trip)]) -> Differences {
  claim every pool: Pool, time: Moment {
    promised_by(result, pool, time) == total_gain(changes, pool, time)
  }

  var moves = Differences()
  for (replaced, wanted) in changes { add_difference(edit moves, replaced, wanted) }

  moves
}

fn add_difference(edit moves: Differences, replaced: Trip?, wanted: Trip) {
  claim every pool: Pool, time: Moment {
    promised_by(moves, pool, time)
      == promised_by(old moves, pool, time) + gain((replaced, wanted), pool, time)
  }

  pools = pools_of(replaced, wanted)
  for done, pool in pools {
    invariant every each: Pool, time: Moment {
      promised_by(moves, each, time)
        == promised_by(old moves, each, time)
          + if pools[..done].has(each) { gain((replaced, wanted), each, time) } else { 0 }
    }

    moves.get_or_insert((pool, :promised), []) += difference(replaced, wanted, pool, :promised)
    moves.get_or_insert((pool, :wanted), []) += difference(replaced, wanted, pool, :wanted)
  }
}

pub fn pools_of(replaced: Trip?, wanted: Trip) -> List<Pool> {
  claim every pool: Pool {
    result.has(pool)
      == (counts_in(wanted, pool) or (replaced is some(trip) and counts_in(trip, pool)))
  }

  claim every j in 0..result.size {
    every i in 0..j { result[i] != result[j] }
  }

  var pools = wanted.pools()
  if replaced is some(trip) { pools += trip.pools() }
  Set.of(pools).keys()
}

// The moves that undo one trip and make the other.
pub fn difference(replaced: Trip?, wanted: Trip, pool: Pool, basis: Basis) -> List<Move> {
  claim if basis is :promised {
    every time: Moment {
      stock_at(result, time) == gain((replaced, wanted), pool, time)
    }
  }

  var moves = wanted.moves(pool, basis)
  if replaced is some(trip) {
    undone = trip.moves(pool, basis)
    for done, move in undone {
      invariant if basis is :promised {
        every time: Moment {
          stock_at(moves, time) == brought(wanted, pool, time) - stock_at(undone[..done], time)
        }
      }

      moves.push(Move { at: move.at, count: -move.count })
    }
  }

  moves
}
