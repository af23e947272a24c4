// Decides whether the fleet has a vehicle for a trip, and who is upgraded or flagged when it has
// too few.
part offers

import ./fleet { Fleet }
import ./groups { Leg }
import ./itinerary { Itinerary }
import ./projections { Projections }
import ./stock { Pool }
import ./trip { Basis, Trip }

// Returns whether `wanted` can be added, or take the place of `replaced`, without taking a vehicle
// that anyone else has or is waiting for.
pub fn fits(fleet: Fleet, replaced: Trip?, wanted: Trip, now: Moment) -> Bool {
  var stocks = Projections(now)
  stocks.fit(fleet, [(replaced, wanted)])
}

// Call this after a setback to these stocks. It first ends each shortage, which can cause
// others at the branches that a trip would have taken its vehicle to. Then it offers what's spare
// to those who are waiting.
pub fn settle(edit fleet: Fleet, pools: [Pool], now: Moment) {
  var planner = Planner { stocks: Projections(now) }
  for pool in pools { planner.note_change(pool) }

  while planner.unchecked.pop() is some(pool) {
    if planner.stocks.of(fleet, pool).promised.shortage() is some(time) {
      planner.relieve(edit fleet, pool, time)
    }
  }

  planner.offer_all(edit fleet)
}

// Call this after any other change to these stocks. It only offers what's spare, so it takes
// nobody's vehicle.
pub fn offer(edit fleet: Fleet, pools: [Pool], now: Moment) {
  var planner = Planner { stocks: Projections(now) }
  for pool in pools { planner.note_change(pool) }
  planner.offer_all(edit fleet)
}

// This lasts for one call of `settle` or `offer`, all of whose edits have to go through `save`.
type Planner {
  stocks: Projections,
  stand_ins: Map<Text, List<Text>> = Map(),
  unchecked: List<Pool> = [],  // stocks that may be short
  unoffered: List<Text> = [],  // branches that may have something for those who are waiting
}

fn Planner.now(self) -> Moment { @stocks.now }

fn Planner.note_change(edit self, pool: Pool) {
  @unchecked.push_unique(pool)
  @unoffered.push_unique(pool.branch)
}

fn Planner.save(edit self, edit fleet: Fleet, id: Str, trip: Trip) {
  for pool in @stocks.put(edit fleet, id, trip) { @note_change(pool) }
}

// Takes one trip out of a stock that's short at `time`. Nobody is flagged if anyone can be moved
// to another class instead.
fn Planner.relieve(edit self, edit fleet: Fleet, pool: Pool, time: Moment) {
  var takers = @stocks.of(fleet, pool).trips.filter_map((id, trip) => {
    if trip.has_vehicle_from(pool, time) { (id, trip) } else { none }
  })

  // The latest pickup is the one that would find no vehicle.
  takers.sort_by(((id, trip)) => (time - trip.itinerary.starts, trip.is_held(), id[..]))
  spare = fleet.classes.all().keys().filter(class => {
    @stocks.of(fleet, Pool { ..pool, class }).promised.has_at_least(1, time, time + 1us)
  })

  for (id, trip) in takers {
    for class in @classes_for(fleet, trip) {
      if spare.has(class) and @try_assign(edit fleet, [(id, trip)], class) { return }
    }
  }

  // A transfer that nobody is counting on gives way to a customer.
  for (id, trip) in takers {
    if trip.kind is :transfer and @try_assign(edit fleet, [(id, trip)], none) { return }
  }

  // Holds go without first, then upgrades, which never booked this class, then the latest pickup.
  (id, trip) = takers.max_by(
    ((id, trip)) => (trip.is_held(), trip.is_waiting(), trip.itinerary.starts, id[..])
  ) else panic("a stock is only short if a trip takes from it")
  @save(edit fleet, id, trip.with_class(none))
}

fn Planner.classes_for(edit self, fleet: Fleet, trip: Trip) -> List<Text> {
  booked = trip.itinerary.class
  if trip.kind is :transfer { return [booked] }
  @stand_ins.get_or_insert_by(booked, () => fleet.stand_ins(booked))
}

// Gives the class to all of these trips, or to none of them.
fn Planner.try_assign(edit self, edit fleet: Fleet, trips: [(Text, Trip)], class: Text?) -> Bool {
  now = @now()
  changes = trips.map(((_, trip)) => (some(trip), trip.given(class, now)))
  if not @stocks.fit(fleet, changes) { return false }
  for i, (id, _) in trips { @save(edit fleet, id, changes[i].1) }
  true
}
