// Decides who is upgraded or flagged when the fleet has too few vehicles, and who gets one that
// comes free.
part giving_way, losses, offers

import ./effort { Effort }
import ./fleet { Fleet }
import ./groups { Leg }
import ./itinerary { Itinerary }
import ./ledger { may_have, only_offers, only_reassigns, overbooks_nothing, stock_of }
import ./projections { Departure, Projections, total_gain }
import ./stock { Pool }
import ./trip { Basis, promise_order, Trip, waiting_order }

// A cancellation is the end of a confirmed trip that wasn't picked up, so a lapse is one too.
// Anyone can cause one, so it mustn't get them a vehicle that was promised to someone else first.
pub type Setback = cancellation | other

// Call this after a setback to these stocks. It first ends each shortage, and then offers what's
// spare to those who are waiting. giving_way.stet has the calls for a vehicle that comes sooner.
pub fn settle(edit fleet: Fleet, pools: [Pool], setback: Setback, now: Moment) {
  claim only_reassigns(old fleet, fleet)
  claim every pool: Pool { ledger.stays_above(fleet, pool, now, old fleet, pools) }

  var planner = end_shortages(edit fleet, pools, setback, now)
  planner.offer_all(edit fleet)
  planner.review_losses(edit fleet)
}

// Call this after any other change to these stocks. It only offers what's spare, so it takes
// nobody's vehicle.
pub fn offer(edit fleet: Fleet, pools: [Pool], now: Moment) {
  claim only_offers(old fleet, fleet, now)

  var planner = Planner(pools, now)
  planner.offer_all(edit fleet)
}

// Goes on with the offers that an earlier change postponed.
pub fn resume(edit fleet: Fleet, branch: Str, now: Moment) {
  claim only_offers(old fleet, fleet, now)

  fleet.postponed.remove(branch)
  var planner = Planner([], now)
  planner.unoffered.push(branch)
  planner.offer_all(edit fleet)
}

// This lasts for one call of a public function, all of whose edits have to go through `save`.
type Planner {
  stocks: Projections,
  stand_ins: Map<Text, List<Text>> = Map(),
  unchecked: List<Pool> = [],  // stocks that may be short
  unoffered: List<Text> = [],  // branches that may have something for those who are waiting
  postponed: List<Text> = [],  // branches whose upgrades it had no time to look at again
  effort: Effort = Effort {},

  losses: Map<Text, Loss> = Map(),       // by booking
  retried: Set<(Text, Moment)> = Set(),  // the losses that it has undone once, by booking and time
  unflagged: Set<Text> = Set(),          // the trips that it has given a vehicle when they had none
}

fn Planner.new(changed: [Pool], now: Moment) -> Planner {
  claim result.now() == now
  claim every pool in changed { result.unchecked.has(pool) }
  claim every fleet: Fleet { result.is_current(fleet) }

  var planner = Planner { stocks: Projections(now) }
  planner.note_changes(changed)
  planner
}

fn Planner.now(self) -> Moment { @stocks.now }

// What it remembers is true of this fleet.
spec fn Planner.is_current(self, fleet: Fleet) -> Bool {
  @stocks.mirror(fleet) and rank_higher(@stand_ins, fleet.classes)
}

spec fn rank_higher(stand_ins: Map<Text, List<Text>>, classes: ledger.Classes) -> Bool {
  opaque
  every booked, codes in stand_ins {
    every code in codes { code == booked or ledger.ranks_higher(classes, code, booked) }
  }
}

fn Planner.note_changes(edit self, pools: [Pool]) {
  claim every pool: Pool {
    @unchecked.has(pool) == ((old @unchecked).has(pool) or pools.has(pool))
  }

  for pool in pools {
    @unchecked.push_unique(pool)
    @unoffered.push_unique(pool.branch)
  }
}

// Gives an upcoming trip a class, or flags it.
fn Planner.save(edit self, edit fleet: Fleet, id: Str, class: Text?) {
  proved require @is_current(fleet) and ledger.may_get(fleet, id, class)
  claim @now() == old @now() and @is_current(fleet) and only_reassigns(old fleet, fleet)
  claim (old fleet).trips.row(id) is some(was)
    and ledger.puts_trip(old fleet, fleet, id, was.given(class, @now()))
  claim @has_noted(old @unchecked, old fleet, fleet)
  claim (old fleet).trips.row(id) is some(was) and every pool: Pool {
    if projections.counts_in(was, pool) { @unchecked.has(pool) }
  }

  trip = fleet.known_trip(id)
  if trip.is_flagged() { @unflagged.add(id) }
  @effort.saves += 1
  pools = @stocks.put(edit fleet, id, trip.given(class, @now()))
  @note_changes(pools)
}

// Every stock that was to be checked still is, and so is any that has changed.
spec fn Planner.has_noted(self, unchecked: [Pool], before: Fleet, after: Fleet) -> Bool {
  every pool: Pool {
    @unchecked.has(pool)
      or (not unchecked.has(pool)
        and every time: Moment { stock_of(after, pool, time) == stock_of(before, pool, time) })
  }
}

// Ending one shortage can cause others, at the branches that a trip would have taken its vehicle
// to. Returns the planner that's to make the offers.
fn end_shortages(edit fleet: Fleet, pools: [Pool], setback: Setback, now: Moment) -> Planner {
  claim result.now() == now and result.is_current(fleet) and only_reassigns(old fleet, fleet)
  claim every pool: Pool { ledger.stays_above(fleet, pool, now, old fleet, pools) }

  var planner = Planner(pools, now)
  while planner.unchecked.pop() is some(pool) {
    invariant every each: Pool {
      planner.unchecked.has(each) or ledger.stays_above(fleet, each, now, old fleet, pools)
    }

    if planner.stocks.of(fleet, pool).promised.shortage() is some(time) {
      planner.relieve(edit fleet, pool, time, setback)
    }
  }

  planner
}

// Takes one trip out of a stock that's short at `time`. Nobody is flagged if anyone can be moved
// to another class instead.
fn Planner.relieve(edit self, edit fleet: Fleet, pool: Pool, time: Moment, setback: Setback) {
  proved require @is_current(fleet)
  claim @now() == old @now() and @is_current(fleet) and only_reassigns(old fleet, fleet)
  claim @unchecked.has(pool) and @has_noted(old @unchecked, old fleet, fleet)

  spares = @spares(fleet, pool.branch, time)
  movable = @movable(fleet, pool, time, spares)
  for (id, trip, departure) in movable {
    for class in @classes_for(fleet, trip) {
      if spares.any(spare => spare.class == class and spare.covers(departure, @now()))
          and @try_assign(edit fleet, Set.of([copy id]), class) {
        return
      }
    }
  }

  // A transfer that nobody is counting on gives way to a customer.
  for (id, trip, _) in movable {
    invariant @now() == old @now()
      and @is_current(fleet)
      and identical(fleet, old fleet)
      and @unchecked == old @unchecked

    if trip.kind is :transfer and @try_assign(edit fleet, Set.of([copy id]), none) { return }
  }

  id = first_to_go_without(@stocks.of(fleet, pool).departures, time, setback)
    else panic("a stock is only short if a trip takes from it")
  if setback is :cancellation and fleet.trips.get(id)?.kind is some(:booking) {
    @losses[id] = Loss { pool, time }
  }

  @save(edit fleet, id, none)
}

// Of the trips that have a stock's vehicles at that time, the one that was promised last goes
// without after a cancellation. Otherwise holds go without first, then upgrades, which never booked
// this class, then the latest pickup, and then the latest to book.
fn first_to_go_without(departures: Map<Text, Departure>, time: Moment, setback: Setback) -> Text? {
  claim if result is some(id) {
    departures.get(id) is some(departure) and departure.has_vehicle_at(time)
  }

  match setback {
    :cancellation => last_holder(departures, time, (_, each) => each.promise)
    :other =>
      last_holder(departures, time, (_, each) => (each.is_held, each.is_upgraded, each.starts))
  }
}

// Of the trips that have a stock's vehicles at that time, the last by this key, and then by id.
fn last_holder<K: Ordered + Plain>(
  departures: Map<Text, Departure>,
  time: Moment,
  key_of: fn(Str, Departure) -> K,
) -> Text? {
  claim if result is some(id) {
    departures.get(id) is some(departure) and departure.has_vehicle_at(time)
  }

  var last: (K, Str)? = none
  for id, departure in departures {
    if departure.has_vehicle_at(time) {
      key = (key_of(id, departure), id[..])
      if last is not some(best) or key > best { last = key }
    }
  }

  copy (try last).1
}

// A stretch of time in which a branch has a vehicle of a class that nobody has or is waiting for.
data Spare { class: Text, since: Moment, until: Moment? }

fn Spare.covers(self, trip: Departure, now: Moment) -> Bool {
  if max(trip.starts, now) < @since { return false }
  until = @until else return true
  not trip.is_one_way and trip.ready is some(back) and back <= until
}

// Those that include this time.
fn Planner.spares(edit self, fleet: Fleet, branch: Str, time: Moment) -> List<Spare> {
  proved require @is_current(fleet)
  claim @now() == old @now() and @is_current(fleet)

  fleet.classes.all().keys().filter_map(class => {
    wanted = @stocks.of(fleet, Pool { branch, class }).wanted
    Spare { class, since: try wanted.spare_since(time), until: wanted.runs_out(time) }
  })
}

// The trips that have a stock's vehicles at that time, and could give them up without flagging any
// booking. They're from the latest pickup, which is the one that would find no vehicle.
fn Planner.movable(
  edit self,
  fleet: Fleet,
  pool: Pool,
  time: Moment,
  spares: [Spare],
) -> List<(Text, Trip, Departure)> {
  proved require @is_current(fleet)
  claim @now() == old @now() and @is_current(fleet)
  claim every (id, trip, _) in result { fleet.trips.row(id) == trip and trip.takes_from(pool) }

  now = @now()
  var movable = List<(Text, Trip, Departure)>()
  for (id, departure) in @unneeded_holders(fleet, pool, time, (_, _) => true) {
    trip = fleet.known_trip(id)
    can_move = trip.kind is :transfer or spares.any(spare => {
      spare.covers(departure, now) and fleet.can_stand_in(trip.itinerary.class, spare.class)
    })

    if can_move { movable.push((id, trip, departure)) }
  }

  movable.sort_by(((id, trip, _)) => (time - trip.itinerary.starts, trip.is_held(), id[..]))
  movable
}

// The trips that have a stock's vehicles at that time, that nobody is counting on, and that pass
// this test.
fn Planner.unneeded_holders(
  edit self,
  fleet: Fleet,
  pool: Pool,
  time: Moment,
  is_wanted: pure fn(Str, Departure) -> Bool,
) -> List<(Text, Departure)> {
  proved require @is_current(fleet)
  claim @now() == old @now() and @is_current(fleet)
  claim every (id, departure) in result {
    departure.mirrors(fleet.trips.row(id), pool) and is_wanted(id, departure)
  }

  // At each destination, nobody counts on a vehicle that arrives from this time on.
  var unneeded_since = List<Moment?>()
  for branch in @stocks.of(fleet, pool).destinations.keys() {
    unneeded_since.push(
      @stocks.of(fleet, Pool { branch, class: pool.class }).wanted.spare_since(none)
    )
  }

  now = @now()
  @stocks.of(fleet, pool).departures.filter_map((id, departure) => {
    if not departure.has_vehicle_at(time) { return none }
    if departure.is_one_way and departure.ready is some(ready) {
      if max(ready, now) < try unneeded_since[departure.destination] { return none }
    }

    if is_wanted(id, departure) { (id, departure) } else { none }
  })
}

fn Planner.classes_for(edit self, fleet: Fleet, trip: Trip) -> List<Text> {
  proved require rank_higher(@stand_ins, fleet.classes)
  claim rank_higher(@stand_ins, fleet.classes)
  claim every class in result { may_have(fleet.classes, trip, class) }

  booked = trip.itinerary.class
  if trip.kind is :transfer { return [booked] }
  @stand_ins.get_or_insert_by(booked, () => fleet.stand_ins(booked))
}

// Gives the class to all of these trips, or to none of them.
fn Planner.try_assign(edit self, edit fleet: Fleet, group: Set<Text>, class: Text?) -> Bool {
  proved require @is_current(fleet) and every id in group { ledger.may_get(fleet, id, class) }
  claim @now() == old @now() and @is_current(fleet)
  claim if not result { identical(fleet, old fleet) and @unchecked == old @unchecked }
  claim only_reassigns(old fleet, fleet) and overbooks_nothing(old fleet, fleet, @now())
  claim @has_noted(old @unchecked, old fleet, fleet)
  claim if result {
    every id: Text {
      if group.has(id) {
        fleet.trips.row(id) is some(trip) and trip.assigned == class
      } else {
        fleet.trips.row(id) == (old fleet).trips.row(id)
      }
    }
  }

  claim if result {
    every id in group {
      (old fleet).trips.row(id) is some(was) and every pool: Pool {
        if projections.counts_in(was, pool) { @unchecked.has(pool) }
      }
    }
  }

  (ids, now) = (group.keys(), @now())
  changes = ids.map(id => {
    trip = fleet.known_trip(id)
    (some(trip), trip.given(class, now))
  })

  if not @stocks.fit(fleet, changes) { return false }
  for done, id in ids {
    invariant every each: Text {
      if ids[..done].has(each) {
        fleet.trips.row(each) is some(trip) and trip.assigned == class
      } else {
        fleet.trips.row(each) == (old fleet).trips.row(each)
      }
    }

    invariant every each in ids[..done] {
      (old fleet).trips.row(each) is some(was) and every pool: Pool {
        if projections.counts_in(was, pool) { @unchecked.has(pool) }
      }
    }

    invariant every pool: Pool, time: Moment {
      stock_of(fleet, pool, time)
        == stock_of(old fleet, pool, time) + total_gain(changes[..done], pool, time)
    }

    @save(edit fleet, id, class)
  }

  true
}
