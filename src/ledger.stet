// What "projected stock" means for the stored rows. Only proofs use this. It adds up every vehicle
// and every trip, and shares no index and no helper with the code that it's used to judge.
import ./fleet { Fleet, Vehicle }
import ./stock { Pool, stock_at, Timeline }
import ./trip { Trip }

pub spec fn stock_of(fleet: Fleet, pool: Pool, time: Moment) -> Int {
  fleet.vehicles.sum(vehicle => on_the_lot(vehicle, pool, time))
    + fleet.trips.sum(trip => brought(trip, pool, time))
}

// A vehicle counts at the branch where it stands, once it's clean.
pub spec fn on_the_lot(vehicle: Vehicle, pool: Pool, time: Moment) -> Int {
  is_ready = match vehicle.place {
    :parked(branch) => branch == pool.branch
    :cleaning(branch, until) => branch == pool.branch and until <= time
    :out(_) => false
  }

  if is_ready and vehicle.class == pool.class { 1 } else { 0 }
}

// What a trip has brought to the stock by then, less what it has taken. A vehicle is clean an hour
// after its return, and nobody counts on one that's only held for a one-way trip.
pub spec fn brought(trip: Trip, pool: Pool, time: Moment) -> Int {
  plan = trip.itinerary
  has_left =
    trip.stage is :held(_) | :confirmed and plan.from == pool.branch and plan.starts <= time
  is_back = plan.to == pool.branch and match trip.stage {
    :held(_) => plan.from == plan.to and plan.ends + 1h <= time
    :confirmed => plan.ends + 1h <= time
    :picked_up(outing) => outing.expected + 1h <= time
    :returned(_) | :expired | :lapsed | :canceled => false
  }

  if trip.assigned != pool.class { return 0 }
  (if is_back { 1 } else { 0 }) - (if has_left { 1 } else { 0 })
}

pub spec fn shows_stock(timeline: Timeline, fleet: Fleet, pool: Pool) -> Bool {
  every time: Moment {
    time < timeline.now or stock_at(timeline.moves, time) == stock_of(fleet, pool, time)
  }
}

// Rows that add nothing to a sum can be left out of it, and the order doesn't matter.
pub proof fn part_has_the_same_sum<V: Copy + Owned>(
  whole: SpecMap<Text, V>,
  part: SpecMap<Text, V>,
  amount: pure fn(V) -> Int,
) {
  require every key: Text {
    identical(part.get(key), whole.get(key))
      or (part.get(key) is none and whole.get(key) is some(row) and amount(row) == 0)
  }

  claim whole.entry_list().sum(entry => amount(entry.value))
    == part.entry_list().sum(entry => amount(entry.value))
  decreases whole.size()

  if whole.keys().first() is some(key) {
    part_has_the_same_sum(whole.without(key), part.without(key), amount)
  } else if part.keys().first() is some(key) {
    prove part.has(key)
  }
}
