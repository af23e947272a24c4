// The company's branches, vehicle classes and vehicles, and the trips that move them.
import error
import server/store
import ./ledger { brought, on_the_lot }
import ./pricing { Rates }
import ./stock { Move, Pool, stock_at, Timeline }
import ./trip { Basis, Trip }

// Names a branch or a class. It has one spelling, so that "LHR" and "lhr" can't be two branches.
pub type Code = Text
  where 1 <= it.size <= 32 and it.bytes.all(c => c is 'a'..='z' | '0'..='9' | '-'),
    "must be 1 to 32 lower-case letters, digits or hyphens"

pub type Plate = Text
  where 1 <= it.size <= 32 and it.bytes.all(c => c is 'A'..='Z' | '0'..='9' | '-'),
    "must be 1 to 32 capital letters, digits or hyphens"

pub type Name = Text where 1 <= it.size <= 200

pub data Branch { name: Name }

// A class with a greater rank is an upgrade. Two of the same rank never stand in for each other.
pub data Class { name: Name, rank: Int, rates: Rates }

pub type Place = parked(branch: Text) | cleaning(branch: Text, until: Moment) | out(trip: Text)
pub data Vehicle { class: Text, place: Place }

// The stock that the vehicle is part of. One that's out is counted by its trip instead.
pub fn Vehicle.pool(self) -> Pool? {
  match @place {
    :parked(branch) | :cleaning(branch, _) => Pool { branch, class: @class }
    :out(_) => none
  }
}

// When a vehicle that's at a branch can go out.
pub fn Vehicle.ready_at(self, now: Moment) -> Moment {
  if @place is :cleaning(_, until) { until } else { now }
}

pub data VehicleIndexes { pool: store.Index<Pool>, cleaned: store.Due }

pub VehicleIndexes is store.Indexes<Text, Vehicle> {
  fn add_keys(edit self, _plate: Text, vehicle: Vehicle) {
    if vehicle.pool() is some(pool) { @pool.add(pool) }
    if vehicle.place is :cleaning(_, until) { @cleaned.add(until) }
  }
}

pub data TripIndexes {
  pool: store.Index<Pool>,
  deadline: store.Due,
  open_at: store.Index<(Text, Moment)>,  // by either branch, and pickup
  flagged: store.Index<Moment>,          // by pickup
  // the branches where a change might get it a vehicle, or a lower class
  waiting_at: store.Index<Text>,
}

pub TripIndexes is store.Indexes<Text, Trip> {
  fn add_keys(edit self, _id: Text, trip: Trip) {
    if trip.pools() is [from, to] {
      @pool.add(from)
      @pool.add(to)
    }

    @deadline.add(trip.deadline())
    if trip.is_open() {
      @open_at.add((trip.itinerary.from, trip.itinerary.starts))
      @open_at.add((trip.itinerary.to, trip.itinerary.starts))
    }

    if trip.is_flagged() { @flagged.add(trip.itinerary.starts) }
    if trip.is_waiting() {
      @waiting_at.add(trip.itinerary.from)
      @waiting_at.add(trip.itinerary.to)
    }
  }
}

pub data PostponedIndexes { due: store.Due }

pub PostponedIndexes is store.Indexes<Text, Moment> {
  fn add_keys(edit self, _branch: Text, due: Moment) { @due.add(due) }
}

pub type Fleet {
  pub branches: store.Table<Text, Branch> = store.Table(),
  pub classes: store.Table<Text, Class> = store.Table(),
  pub vehicles: store.Table<Text, Vehicle, store.InMemory, VehicleIndexes> = store.Table(),
  pub trips: store.Table<Text, Trip, store.InMemory, TripIndexes> = store.Table(),

  // The branches where a change may have left upgrades to make or take back, and when a job is to
  // do that.
  pub postponed: store.Table<Text, Moment, store.InMemory, PostponedIndexes> = store.Table(),

  // Each hold, change or transfer that's accepted is a promise. They're numbered from 1, since two
  // can be made at the same time, and the clock can go back.
  pub last_promise: Int = 0,
}

pub Fleet is store.Tables

// These two are for a code in a request's body.
pub fn Fleet.named_class(self, code: Str) -> Class {
  error.check_field("class", @classes.get(code), "isn't a class")
}

pub fn Fleet.check_branch(self, field: Str, code: Str) {
  _ = error.check_field(field, @branches.get(code), "isn't a branch")
}

// This is for an id that came from the tables, and not from a request.
pub fn Fleet.known_trip(self, id: Str) -> Trip {
  @trips.get(id) else panic("a trip is never deleted")
}

// Whether a customer who booked one class may be given the other.
pub fn Fleet.can_stand_in(self, booked: Str, given: Str) -> Bool {
  given == booked
    or (@classes.get(booked) is some(low)
      and @classes.get(given) is some(high)
      and high.rank > low.rank)
}

// The classes that a booking may be given, in the order to try them: its own, and then upward.
pub fn Fleet.stand_ins(self, booked: Str) -> List<Text> {
  claim every code in result { @can_stand_in(booked, code) }

  allowed = @classes.all().to_list().filter(((code, _)) => @can_stand_in(booked, code))
  allowed.sorted_by(((_, class)) => class.rank).map(((code, _)) => code)
}

pub fn Fleet.is_downgraded(self, trip: Trip) -> Bool {
  trip.is_upcoming()
    and trip.assigned is some(given)
    and not @can_stand_in(trip.itinerary.class, given)
}

pub fn Fleet.waiting_trips(self) -> Map<Text, Trip> {
  claim every id: Text {
    result.get(id)
      == if @trips.row(id) is some(trip) and trip.is_waiting() { some(trip) } else { none }
  }

  Map.of_pairs(@trips.all_by(it => it.waiting_at).to_list())
}

pub fn Fleet.vehicle_moves(self, pool: Pool, now: Moment) -> List<Move> {
  claim every time: Moment {
    time < now
      or stock_at(result, time) == @vehicles.sum(vehicle => on_the_lot(vehicle, pool, time))
  }

  rows = @vehicles.all_with_key(it => it.pool, pool).to_map()
  prove every time: Moment {
    @vehicles.sum(vehicle => on_the_lot(vehicle, pool, time))
      == rows.entry_list().sum(entry => on_the_lot(entry.value, pool, time))
  } by {
    ledger.part_has_the_same_sum(
      @vehicles.contents(),
      SpecMap.of(rows),
      vehicle => on_the_lot(vehicle, pool, time),
    )
    unfold @vehicles.sum(vehicle => on_the_lot(vehicle, pool, time))
  }

  var moves = List<Move>()
  for done in 0..rows.size {
    invariant every time: Moment {
      time < now
        or stock_at(moves, time)
          == rows.entry_list()[..done].sum(entry => on_the_lot(entry.value, pool, time))
    }

    prove rows.value_at(done).pool() == pool
    moves.push(Move { at: rows.value_at(done).ready_at(now), count: 1 })
  }

  moves
}

// The trips that can count in a stock.
pub fn Fleet.trips_in(self, pool: Pool) -> Map<Text, Trip> {
  claim every id, trip in result { @trips.row(id) == trip and trip.pools().has(pool) }
  claim every time: Moment {
    @trips.sum(trip => brought(trip, pool, time))
      == result.entry_list().sum(entry => brought(entry.value, pool, time))
  } by {
    ledger.part_has_the_same_sum(
      @trips.contents(),
      SpecMap.of(result),
      trip => brought(trip, pool, time),
    )
    unfold @trips.sum(trip => brought(trip, pool, time))
  }

  @trips.all_with_key(it => it.pool, pool).to_map()
}

pub fn Fleet.timeline(self, pool: Pool, basis: Basis, now: Moment) -> Timeline {
  claim result.now == now
  claim if basis is :promised { ledger.shows_stock(result, self, pool) }

  timeline_of(@vehicle_moves(pool, now), @trips_in(pool), pool, basis, now)
}

// Adds these trips' moves to those of a stock's vehicles.
pub fn timeline_of(
  take moves: List<Move>,
  trips: Map<Text, Trip>,
  pool: Pool,
  basis: Basis,
  now: Moment,
) -> Timeline {
  claim result.now == now
  claim if basis is :promised {
    every time: Moment {
      stock_at(result.moves, time)
        == stock_at(old moves, time)
          + trips.entry_list().sum(entry => brought(entry.value, pool, time))
    }
  }

  for done in 0..trips.size {
    invariant if basis is :promised {
      every time: Moment {
        stock_at(moves, time)
          == stock_at(old moves, time)
            + trips.entry_list()[..done].sum(entry => brought(entry.value, pool, time))
      }
    }

    moves += trips.value_at(done).moves(pool, basis)
  }

  Timeline(moves, now)
}

// A delay, a return, the end of a confirmed trip that wasn't picked up, a retired vehicle or a new
// rank. Those can't be refused, though they may leave someone short.
pub fn has_setback(before: Fleet, after: Fleet) -> Bool {
  is_on_plan = after.trips.all_changes(
    before.trips,
    (_, old_trip, new_trip) => match old_trip?.stage {
      some(:confirmed) => new_trip?.stage is some(:confirmed | :picked_up(_))
      some(:picked_up(had)) =>
        new_trip?.stage is some(:picked_up(has)) and has.expected <= had.expected
      else => true
    },
  )

  not (is_on_plan
    and after.vehicles.all_changes(before.vehicles, (_, _, new_vehicle) => new_vehicle is not none)
    and after.classes.all_changes(
      before.classes,
      (_, old_class, new_class) => old_class?.rank == new_class?.rank,
    ))
}
