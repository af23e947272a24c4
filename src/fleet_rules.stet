// The rules about the fleet, and about keeping its vehicles for those who were promised them.
part of state

fn check_catalog(before: Fleet, after: Fleet, edit tx: Tx) {
  is_manager = tx.role >= access.manager_role
  only_managers = after.branches.all_changes(before.branches, (_, _, _) => is_manager)
    and after.classes.all_changes(before.classes, (_, _, _) => is_manager)
  tx.guard_rule("only a manager changes the catalog", only_managers)

  // An agent moves vehicles, but doesn't add or remove them.
  same_vehicles = after.vehicles.all_changes(before.vehicles, (_, old_vehicle, new_vehicle) => {
    is_manager or old_vehicle?.class == new_vehicle?.class
  })

  tx.guard_rule("only a manager adds or retires a vehicle", same_vehicles)
}

inline fn check_stocks(before: Fleet, after: Fleet, edit tx: Tx) {
  tx.guard_rule("no stock drops below zero", has_no_shortage(before, after, tx.now))
  tx.guard_rule("nobody is given a lower class", has_no_downgrade(before, after))

  has_own_vehicle = has_setback(before, after) or takes_only_where_sooner(before, after)
  kept_vehicles = tx.keeps_rule(
    "only a setback, or a vehicle that comes sooner, takes someone's vehicle",
    has_own_vehicle,
  )
  proved require kept_vehicles
}

inline fn check_extensions(before: State, after: State, edit tx: Tx) {
  // `has_setback` can't tell an extension's later return from a delay.
  is_fair = after.bookings.all_changes(before.bookings, (id, _, _) => not is_out(before, id))
    or takes_no_vehicle(before.fleet, after.fleet)
  kept_fair = tx.keeps_rule("an extension takes nobody's vehicle", is_fair)
  proved require kept_fair

  waits_its_turn =
    extensions(before, after).all(id => keeps_queue(before.fleet, after.fleet, id, tx.now))
  tx.guard_rule("an extension gets ahead of no flagged booking", waits_its_turn)
}

fn check_promise_order(before: State, after: State, edit tx: Tx) {
  in_order = keeps_promise_order(before, after)
  tx.guard_rule("a new or changed trip is promised last, and no other moves", in_order)
}

// Works out again each stock that a changed vehicle or trip counts in, or did before.
fn has_no_shortage(before: Fleet, after: Fleet, now: Moment) -> Bool {
  var pools = Set<Pool>()
  for_each_change(before.vehicles, after.vehicles, (_, old_vehicle, _) => {
    if old_vehicle?.pool() is some(pool) { pools.add(pool) }
  })

  for_each_change(before.trips, after.trips, (_, old_trip, new_trip) => {
    if old_trip is some(trip) { pools.extend(trip.pools()) }
    if new_trip is some(trip) { pools.extend(trip.pools()) }
  })

  pools.all(pool => after.timeline(pool, :promised, now).shortage() is none)
}

// Counting flagged bookings too, no stock that this trip was in has become short, or any shorter.
fn keeps_queue(before: Fleet, after: Fleet, id: Str, now: Moment) -> Bool {
  trip = before.trips.get(id) else return false
  Set.of(trip.pools()).all(pool => {
    (had, has) = (before.timeline(pool, :wanted, now), after.timeline(pool, :wanted, now))
    (had.levels() + has.levels()).all(level => {
      has.lowest(level.from, level.from) >= min(0, had.lowest(level.from, level.from))
    })
  })
}

fn has_no_downgrade(before: Fleet, after: Fleet) -> Bool {
  same_ranks = after.classes.all_changes(
    before.classes,
    (_, old_class, new_class) => old_class?.rank == new_class?.rank,
  )
  after.trips.all_changes(
    before.trips,
    (_, _, new_trip) => not (new_trip is some(trip) and after.is_downgraded(trip)),
  ) and (same_ranks or not after.waiting_trips().any((_, trip) => after.is_downgraded(trip)))
}

fn takes_no_vehicle(before: Fleet, after: Fleet) -> Bool {
  after.trips.all_changes(
    before.trips,
    (_, old_trip, new_trip) => keeps_vehicle(before, old_trip, new_trip),
  )
}

// Nobody loses their vehicle, except at a branch where one is now expected sooner.
fn takes_only_where_sooner(before: Fleet, after: Fleet) -> Bool {
  after.trips.all_changes(before.trips, (_, old_trip, new_trip) => {
    keeps_vehicle(before, old_trip, new_trip)
      or (old_trip is some(trip) and expects_one_sooner(before, after, trip.itinerary.from))
  })
}

fn expects_one_sooner(before: Fleet, after: Fleet, branch: Str) -> Bool {
  not after.trips.all_changes(
    before.trips,
    (_, old_trip, new_trip) => match (old_trip?.stage, new_trip?.stage) {
      (some(:picked_up(had)), some(:picked_up(has))) =>
        new_trip?.itinerary.to != branch or has.expected >= had.expected
      else => true
    },
  )
}

// If it had a vehicle it still has one, and if it had the class that was booked it still has that,
// or is driving off in a better one.
fn keeps_vehicle(fleet: Fleet, old_trip: Trip?, new_trip: Trip?) -> Bool {
  some(had) = old_trip?.assigned else return true
  some(has) = new_trip?.assigned else return false
  had != old_trip?.itinerary.class
    or has == new_trip?.itinerary.class
    or is_upgraded_at_pickup(fleet, old_trip, new_trip)
}

// An extension isn't a new promise.
fn keeps_promise_order(before: State, after: State) -> Bool {
  quoted = requoted(before, after).filter(id => not is_out(before, id))
  after.fleet.last_promise >= before.fleet.last_promise
    and quoted.all(id => is_promised_last(before.fleet, after.fleet, id))
    and after.fleet.trips.all_changes(before.fleet.trips, (id, old_trip, new_trip) => {
      if old_trip is none { return is_promised_last(before.fleet, after.fleet, id) }
      new_trip?.promise == old_trip?.promise or quoted.has(id)
    })
}

fn is_promised_last(before: Fleet, after: Fleet, id: Str) -> Bool {
  after.trips.get(id)?.promise == after.last_promise and after.last_promise > before.last_promise
}
