// A slow model of the fleet's rules. It has a copy of the stored rows, but counts vehicles its own
// way: a quarter of an hour at a time, with no index. It uses only the rows' types, and mustn't
// call the code that it checks.
import /src/fleet { Vehicle }
import /src/itinerary { Itinerary }
import /src/stock { Pool }
import /src/trip { Outing, Trip }

pub const classes: List<Text> = ["compact", "sedan", "van"]
pub const tick = 15m
const ticks_ahead = 64  // Nothing is planned further off than this, but an overdue return may be.

pub type Customer = ann | bob

// What was asked of the real code, which the model doesn't take its word for.
pub data History {
  promises: List<Text> = [],               // the trip of each request that was accepted, in order
  delays: Map<Text, Moment> = Map(),       // the last time that an agent recorded for each trip
  customers: Map<Text, Customer> = Map(),  // whose each booking is
}

pub data Model {
  trips: Map<Text, Trip>,
  vehicles: Map<Text, Vehicle>,
  ranks: Map<Text, Int>,
  branches: List<Text>,
  now: Moment,
  history: History,
}

pub fn Model.with_trip(self, id: Str, trip: Trip) -> Model {
  var changed = copy self
  changed.trips[id] = trip
  changed
}

pub fn Model.with_class(self, id: Str, take assigned: Text?) -> Model {
  @with_trip(id, Trip { ..@trips[id], assigned })
}

pub fn is_to_come(trip: Trip) -> Bool { trip.stage is :held(_) | :confirmed }

fn is_flagged(trip: Trip) -> Bool { is_to_come(trip) and trip.assigned is none }

// In the order that they wait in.
pub fn Model.flagged(self, is_wanted: fn(Trip) -> Bool) -> List<Text> {
  trips = @trips.filter((_, trip) => is_flagged(trip) and is_wanted(trip))
  trips.keys().sorted_by(id => {
    (trips[id].kind is :transfer, trips[id].stage is :held(_), trips[id].itinerary.starts)
  })
}

fn Model.is_upgrade(self, trip: Trip, class: Str) -> Bool {
  trip.kind is :booking and @ranks[class] > @ranks[trip.itinerary.class]
}

fn Model.last_promise(self, id: Str) -> Int {
  @history.promises.find_last_where(each => each == id) else panic("it was never promised")
}

pub fn expected_at(trip: Trip, time: Moment) -> Trip {
  :picked_up(outing) = trip.stage else panic("it isn't out")
  Trip { ..trip, stage: :picked_up(Outing { ..outing, due: time, expected: time }) }
}

// ---- Stocks

// What a trip adds to a stock at a time. With `queued`, a flagged booking takes its own class.
fn effect(trip: Trip, branch: Str, class: Str, time: Moment, queued: Bool) -> Int {
  plan = trip.itinerary
  is_queued = queued and trip.assigned is none and trip.kind is :booking and plan.class == class
  if trip.assigned != class and not is_queued { return 0 }
  if trip.stage is :picked_up(outing) {
    return if plan.to == branch and time >= outing.expected + 1h { 1 } else { 0 }
  }

  if not is_to_come(trip) { return 0 }
  is_relied_on = plan.from == plan.to or (trip.stage is :confirmed and not is_queued)
  has_left = plan.from == branch and time >= plan.starts
  is_back = plan.to == branch and time >= plan.ends + 1h and is_relied_on
  (if is_back { 1 } else { 0 }) - (if has_left { 1 } else { 0 })
}

pub fn Model.times(self) -> List<Moment> { List.filled_by(ticks_ahead, i => @now + tick * i) }

// Each stock, at each of those times.
pub fn Model.stocks(self, queued: Bool) -> Map<Pool, List<Int>> {
  vehicles = @vehicles.values()
  live = @trips.values().filter(trip => is_to_come(trip) or trip.stage is :picked_up(_))
  times = @times()
  var stocks = Map<Pool, List<Int>>()
  for branch in @branches {
    for class in classes {
      stocks[Pool { branch, class }] = times.map(time => {
        on_the_lot = vehicles.count(
          vehicle => vehicle.class == class and match vehicle.place {
            :parked(at) => at == branch
            :cleaning(at, until) => at == branch and until <= time
            :out(_) => false
          }
        )

        on_the_lot + live.sum(trip => effect(trip, branch, class, time, queued))
      })
    }
  }

  stocks
}

fn Model.has_shortage(self) -> Bool {
  @stocks(queued: false).any((_, stock) => stock.any(count => count < 0))
}

// The stocks that are short at some time when they weren't before, or are shorter than they were.
pub fn Model.worse_than(self, before: Model, queued: Bool) -> List<Pool> {
  (had, has) = (before.stocks(queued), @stocks(queued))
  has.keys().filter(pool => any i in 0..ticks_ahead { has[pool][i] < min(0, had[pool][i]) })
}

// ---- Which requests are accepted

// Whether saving this trip leaves every stock at zero or more, and gets ahead of no flagged
// booking.
pub fn Model.has_room(self, id: Str, trip: Trip) -> Bool {
  after = @with_trip(id, trip)
  not after.has_shortage() and after.worse_than(self, queued: true) == []
}

// The fleet as a customer finds it, where each flagged transfer that keeps its place waits just as
// a booking does. That's so if a flagged booking of its class leaves from its destination, or
// another such transfer does.
pub fn Model.as_customers_find_it(self) -> Model {
  var found = copy self
  loop {
    waiting = found.trips.filter((_, trip) => is_flagged(trip))
    id = waiting.keys().first_where(id => {
      plan = waiting[id].itinerary
      waiting[id].kind is :transfer and waiting.any((_, next) => {
        next.kind is :booking
          and next.itinerary.from == plan.to
          and next.itinerary.class == plan.class
      })
    }) else return found

    found.trips[id].kind = :booking
  }
}

pub fn Model.may_change(self, id: Str, wanted: Trip) -> Bool {
  queue = @flagged(_ => true)
  place = queue.find(id) else return @as_customers_find_it().has_room(id, wanted)

  // A flagged booking also needs room as a new trip would, if the queue ended just ahead of it.
  ahead = Model { ..self, trips: @trips.filter((other, _) => not queue[place..].has(other)) }
  @has_room(id, wanted) and ahead.has_room(id, wanted)
}

// Whether it's on time or up to an hour early, the vehicle is ready, it's of the assigned class or
// for a booking a higher one, and there's room for that.
pub fn Model.may_pick_up(self, id: Str, plate: Str) -> Bool {
  (trip, vehicle) = (@trips[id], @vehicles[plate])
  assigned = trip.assigned else return false
  Itinerary { from, starts, .. } = trip.itinerary
  is_better = trip.kind is :booking and @ranks[vehicle.class] > @ranks[assigned]
  itinerary = Itinerary { ..trip.itinerary, starts: min(starts, @now) }
  leaving = Trip { ..trip, itinerary, assigned: vehicle.class }
  trip.stage is :confirmed
    and starts <= @now + 1h
    and vehicle.place == :parked(from)
    and (vehicle.class == assigned or is_better)
    and if is_better {
      @as_customers_find_it().has_room(id, leaving)
    } else {
      @has_room(id, leaving)
    }
}

// ---- Extensions

pub type Answer = accepted | too_late | no_room | only_room_by_delay | only_room_by_own_trip

// The trip once it has this itinerary. A later time that an agent recorded still stands.
pub fn Model.extended(self, id: Str, itinerary: Itinerary) -> Trip {
  due = max(itinerary.ends, @history.delays.get(id) else itinerary.ends)
  expected_at(Trip { ..@trips[id], itinerary }, due)
}

// An extension is accepted exactly when it's in time and has room, both as things are and as they
// would be with no delay, and without its customer's own trips.
pub fn Model.answer_to_extension(self, id: Str, itinerary: Itinerary) -> Answer {
  booked = @trips[id].itinerary
  wanted = @extended(id, itinerary)
  on_time = expected_at(wanted, itinerary.ends)
  found = @as_customers_find_it()
  undelayed = found.with_trip(id, expected_at(@trips[id], booked.ends))
  if @now - booked.ends > 30m {
    :too_late
  } else if not found.has_room(id, wanted) {
    :no_room
  } else if not undelayed.has_room(id, on_time) {
    :only_room_by_delay
  } else if found.counts_on_own_trip(id, wanted) or undelayed.counts_on_own_trip(id, on_time) {
    :only_room_by_own_trip
  } else {
    :accepted
  }
}

// All the bookings of this one's customer.
pub fn Model.own_bookings(self, id: Str) -> List<Text> {
  customers = @history.customers
  @trips.filter((other, trip) => trip.kind is :booking and customers[other] == customers[id]).keys()
}

// Whether saving this trip would leave a stock short, or shorter, if the one-way bookings that its
// customer could still cancel took their vehicles away and never brought them anywhere.
fn Model.counts_on_own_trip(self, id: Str, trip: Trip) -> Bool {
  var before = copy self
  for own in @own_bookings(id) {
    plan = @trips[own].itinerary
    if is_to_come(@trips[own]) and plan.from != plan.to {
      before.trips[own].itinerary.to = "nowhere"
    }
  }

  before.with_trip(id, trip).worse_than(before, queued: true) != []
}

// The harm: whichever booking its customer cancels next, no stock is short for the extension's
// sake.
pub fn Model.check_canceling_gains_nothing(self, id: Str, extended: Trip) {
  for own in @own_bookings(id) {
    if not is_to_come(@trips[own]) { continue }
    before = @with_trip(own, Trip { ..@trips[own], stage: :canceled })
    expect before.with_trip(id, extended).worse_than(before, queued: false) == []
  }
}

// ---- Who is served

// Tries every set of these flagged trips, and returns one that has room in the class together, in
// the sense of `has_room`. It has the first trip if any such set does, then the second, and so on.
// With `is_strict`, no transfer in it takes a vehicle that a flagged booking is waiting for, even
// one that the set itself brings.
pub fn Model.best_group(self, ids: [Text], class: Str, is_strict: Bool = false) -> List<Text> {
  if ids.is_empty() { return [] }

  // For each stock and tick, what it has, and what each trip would add to it.
  var limits = Set<(Int, List<Int>)>()
  for queued in [false, true] {
    stocks = @stocks(queued)
    for branch in @branches {
      stock = stocks[Pool { branch, class }]
      for i, time in @times() {
        adds = ids.map(id => {
          effect(Trip { ..@trips[id], assigned: class }, branch, class, time, queued)
            - effect(@trips[id], branch, class, time, queued)
        })

        limits.add((stock[i], adds))
      }
    }
  }

  places = List.filled_by(ids.size, i => i)
  is_transfer = ids.map(id => @trips[id].kind is :transfer)
  for set in reverse 0..(1 << ids.size) {
    members = places.filter(i => (set >> (ids.size - 1 - i)) % 2 == 1)
    has_room = limits.all(((stock, adds)) => {
      left = stock + members.sum(i => adds[i])
      left >= 0
        or (left >= stock and not (is_strict and members.any(i => is_transfer[i] and adds[i] < 0)))
    })

    if has_room { return members.map(i => copy ids[i]) }
  }

  panic("there's always room for nobody")
}

// What has to be so after every change.
pub fn Model.check(self) {
  expect not @has_shortage()

  // Trips are saved in the order that they were last accepted.
  promised = Set.of(@history.promises).keys()
  expect promised.sorted_by(id => @trips[id].promise) == promised.sorted_by(id => @last_promise(id))

  // Nobody has a lower class, is flagged while there's a vehicle, or has a needless upgrade.
  for id, trip in @trips {
    booked = trip.itinerary.class
    if not is_to_come(trip) or trip.assigned == booked { continue }
    allowed = classes.filter(class => class == booked or @is_upgrade(trip, class))
    if trip.assigned is some(given) { expect allowed.has(given) }
    for class in allowed {
      is_better = if trip.assigned is some(given) { @ranks[class] < @ranks[given] } else { true }
      if is_better { expect not @has_room(id, Trip { ..trip, assigned: class }) }
    }
  }

  // Nor could any flagged trips have their own class together, or one higher class together.
  for class in classes {
    expect @best_group(@flagged(trip => trip.itinerary.class == class), class) == []
    expect @best_group(@flagged(trip => @is_upgrade(trip, class)), class) == []
  }
}

// Each of these trips that had a vehicle still has one, and of no higher a class.
pub fn Model.check_nobody_lost(self, before: Map<Text, Trip>) {
  for id, trip in before {
    if is_to_come(trip) and trip.assigned is some(had) {
      expect @trips[id].assigned is some(has) and @ranks[has] <= @ranks[had]
    }
  }
}

// ---- Who goes without after a cancellation

// Whether the trip could have this class if some of these others, or none, were flagged.
fn Model.has_room_without(self, id: Str, class: Str, others: [Trip]) -> Bool {
  (stocks, served) = (@stocks(queued: false), Trip { ..@trips[id], assigned: class })

  // For each stock and tick, what it would have, and what each of the others adds to that.
  var limits = Set<(Int, List<Int>)>()
  for branch in @branches {
    stock = stocks[Pool { branch, class }]
    for i, time in @times() {
      adds = others.map(other => effect(other, branch, class, time, false))
      limits.add((stock[i] + effect(served, branch, class, time, false), adds))
    }
  }

  places = List.filled_by(others.size, i => i)
  for set in 0..(1 << others.size) {
    flagged = places.filter(i => (set >> i) % 2 == 1)
    if limits.all(((stock, adds)) => stock >= flagged.sum(i => adds[i])) { return true }
  }

  false
}

// The harm that a cancellation or a lapse mustn't do: no customer who lost their vehicle could have
// kept it at the cost of trips that were promised after theirs. Returns how many lost one.
pub fn Model.check_no_latecomer_won(self, before: Map<Text, Trip>) -> Int {
  losers = @flagged(trip => trip.kind is :booking).filter(id => before[id].assigned is not none)
  for id in losers {
    had = before[id].assigned else panic("it had a vehicle")
    later = @trips.filter((other, trip) => {
      is_to_come(trip) and trip.assigned == had and @last_promise(other) > @last_promise(id)
    })

    expect not @has_room_without(id, had, later.values())
  }

  losers.size
}

// ---- Who gives way when a vehicle comes sooner

// The stock that gets this trip's vehicle sooner than it expected to, if it comes there and then.
pub fn sooner_at(trip: Trip, branch: Str, time: Moment) -> Pool? {
  :picked_up(outing) = trip.stage else panic("it isn't out")
  if branch == trip.itinerary.to and time >= outing.expected { return none }
  Pool { branch, class: trip.assigned else panic("a trip that's out has a class") }
}

// Whether anyone would be short at the far end, or wait longer there, without this trip.
fn Model.is_counted_on(self, id: Str) -> Bool {
  Itinerary { from, to, .. } = @trips[id].itinerary
  from != to and @with_class(id, none).worse_than(self, queued: true).any(pool => pool.branch == to)
}

// Whether a trip is of a kind that may have to give way to this confirmed booking.
fn Model.ranks_behind(self, other: Str, id: Str) -> Bool {
  (trip, booking) = (@trips[other], @trips[id])
  is_later = (trip.promise, other) > (booking.promise, id)
    and trip.itinerary.starts > booking.itinerary.starts
  booking.kind is :booking
    and booking.stage is :confirmed
    and is_to_come(trip)
    and trip.itinerary.from == booking.itinerary.from
    and (trip.kind is :transfer or is_later)
}

// The trips that could each give way to this flagged booking, with the first choice last.
fn Model.could_give_way(self, id: Str) -> List<Text> {
  class = @trips[id].itinerary.class
  others = @trips.keys().filter(other => {
    @trips[other].assigned == class
      and @ranks_behind(other, id)
      and not @with_class(id, class).with_class(other, none).has_shortage()
      and not @is_counted_on(other)
  })

  others.sorted_by(other => {
    (@trips[other].kind is :transfer, @trips[other].itinerary.starts, @trips[other].promise)
  })
}

// The harm that a vehicle which comes sooner mustn't leave: nobody who's flagged there for its
// class has just one trip in their way that could give way.
pub fn Model.check_nobody_is_blocked(self, pool: Pool) {
  waiting =
    @flagged(trip => trip.itinerary.from == pool.branch and trip.itinerary.class == pool.class)
  for id in waiting { expect @could_give_way(id) == [] }
}

// Whoever lost their vehicle or their class did so to a booking that has now been served there.
pub fn Model.check_only_latecomers_lost(self, before: Map<Text, Trip>, pool: Pool) {
  served = @trips.filter((id, trip) => {
    trip.itinerary.from == pool.branch
      and trip.itinerary.class == pool.class
      and before[id].assigned is none
      and trip.assigned == pool.class
  })

  @check_nobody_lost(
    before.filter((other, _) => not served.any((id, _) => @ranks_behind(other, id)))
  )
}

// Gives a compact to the first flagged trip that has room or can be given way to, and starts again
// from the top. Returns how many trips gave way.
pub fn Model.serve_in_order(edit self) -> Int {
  var gave_way = 0
  while @flagged(_ => true).first_where(id => @can_be_served(id)) is some(id) {
    served = Trip { ..@trips[id], assigned: "compact" }
    if not @has_room(id, served) and @could_give_way(id).last() is some(other) {
      @trips[other].assigned = none
      gave_way += 1
    }

    @trips[id] = served
  }

  gave_way
}

fn Model.can_be_served(self, id: Str) -> Bool {
  @has_room(id, Trip { ..@trips[id], assigned: "compact" }) or @could_give_way(id) != []
}
