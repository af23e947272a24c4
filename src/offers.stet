// Offers what's spare to the trips that are flagged or upgraded.
part of planner

// One pass through those who are waiting, in which a trip is known by its place in the list.
type Round {
  waiting: List<(Text, Trip)>,
  plans: Map<(Text, Offer), Frozen<Plan>> = Map(),
  closed: Set<Text> = Set(),  // classes that wait for the next round, which starts from the top
  start: ProofOnly<Fleet>,    // as the round found it
}

// Each trip in the list was waiting when the round began, and each plan is for a class that its
// trips may have.
spec fn Round.is_sound(self) -> Bool {
  were_waiting(@waiting, @start) and are_allowed(@plans, @waiting, @start.classes)
}

spec fn were_waiting(waiting: [(Text, Trip)], fleet: Fleet) -> Bool {
  opaque
  every (id, trip) in waiting {
    fleet.trips.row(id) is some(was) and was.is_waiting() and ledger.is_same_trip(was, trip)
  }
}

spec fn are_allowed(
  plans: Map<(Text, Offer), Frozen<Plan>>,
  waiting: [(Text, Trip)],
  classes: ledger.Classes,
) -> Bool {
  opaque
  every key, plan in plans { plan.is_allowed(waiting, classes, key.0) }
}

spec fn Plan.is_allowed(
  self,
  waiting: [(Text, Trip)],
  classes: ledger.Classes,
  class: Str,
) -> Bool {
  (every leg in @possible { may_offer(waiting, classes, leg.place, class) })
    and every leg in @chosen { may_offer(waiting, classes, leg.place, class) }
}

spec fn may_offer(
  waiting: [(Text, Trip)],
  classes: ledger.Classes,
  place: Int,
  class: Str,
) -> Bool {
  waiting.get(place) is some((_, trip)) and may_have(classes, trip, class)
}

spec fn Round.may_offer(self, place: Int, class: Str) -> Bool {
  may_offer(@waiting, @start.classes, place, class)
}

// What holds all through a round.
spec fn Planner.is_offering(self, fleet: Fleet, round: Round) -> Bool {
  @is_current(fleet)
    and round.is_sound()
    and identical(fleet.classes, round.start.classes)
    and only_offers(round.start, fleet, @now())
}

// The same, along with what no step of a round changes.
spec fn Planner.goes_on(self, fleet: Fleet, round: Round, now: Moment, was: Round) -> Bool {
  @now() == now
    and @is_offering(fleet, round)
    and identical(round.start, was.start)
    and lists_the_same(round.waiting, was.waiting)
}

spec fn lists_the_same(a: [(Text, Trip)], b: [(Text, Trip)]) -> Bool {
  a.size == b.size
    and every i in 0..a.size { a[i].0 == b[i].0 and ledger.is_same_trip(a[i].1, b[i].1) }
}

fn Round.trip(self, place: Int) -> edit Trip { @waiting[place].1 }

// `places` are the flagged trips that should get a class in one way, by the waiting order. `chosen`
// are those of them that bring another branch a vehicle, from the first to arrive, and `possible`
// are all that might.
type Plan { places: Set<Int>, chosen: List<Leg>, possible: List<Leg> }

fn Plan.has(self, place: Int) -> Bool { @places.has(place) }

// The ways to get a class. Trips that get it in different ways don't get it together, except that
// a transfer may go with bookings of its class. Only a flagged booking that gets its own class may
// take a vehicle that flagged bookings are waiting for.
table Offer | basis: Basis {
  booked    | :promised
  changed   | :wanted  // an upgrade, or one that's taken back
  transfer  | :wanted
}

fn offer_of(trip: Trip, class: Str) -> Offer {
  if trip.kind is :transfer { return :transfer }
  if trip.is_flagged() and trip.itinerary.class == class { :booked } else { :changed }
}

const pause_before_resuming = 250ms

fn Planner.offer_all(edit self, edit fleet: Fleet) {
  proved require @is_current(fleet)
  claim @now() == old @now() and @is_current(fleet) and only_offers(old fleet, fleet, @now())

  while not @unoffered.is_empty() { @offer_round(edit fleet) }
  @schedule_postponed(edit fleet)
}

// Has a job go on with the offers that there was no time for.
fn Planner.schedule_postponed(self, edit fleet: Fleet) {
  for branch in @postponed { fleet.postponed.put(branch, @now() + pause_before_resuming) }
}

// Gives each trip the lowest class that fits. An upgrade that's no longer needed is taken back,
// since a flagged booking may need that class. A trip only ever moves down its list, so the offers
// end.
fn Planner.offer_round(edit self, edit fleet: Fleet) {
  proved require @is_current(fleet)
  claim @now() == old @now() and @is_current(fleet) and only_offers(old fleet, fleet, @now())

  var round = @start_round(fleet)
  for place in 0..round.waiting.size {
    classes = @classes_for(fleet, round.trip(place))
    if not @offer_booked_class(edit fleet, edit round, place, classes) {
      @offer_upgrades(edit fleet, edit round, place, classes)
    }
  }
}

fn Planner.start_round(edit self, fleet: Fleet) -> Round {
  proved require @is_current(fleet)
  claim @now() == old @now() and @is_offering(fleet, result) and identical(result.start, fleet)

  var waiting = waiting_near(fleet, replace(edit @unoffered, []))

  // The job that ends a trip can run late, and it would strand whoever had come to count on it.
  waiting.retain(((_, trip)) => not trip.is_past_deadline(@now()))
  if @effort.postpones_taking_back() {
    for (_, trip) in waiting {
      if not trip.is_flagged() { @postponed.push_unique(trip.itinerary.from) }
    }

    waiting.retain(((_, trip)) => trip.is_flagged())
  }

  @effort.visits += waiting.size
  Round { waiting, start: proof_only(fleet) }
}

// Those at these branches, and at any that waiting trips link them to, since they may need each
// other. They're in the order that they're served.
fn waiting_near(fleet: Fleet, take branches: List<Text>) -> List<(Text, Trip)> {
  claim every (id, trip) in result { fleet.trips.row(id) == trip and trip.is_waiting() }

  var seen = Set<Text>(), trips = List<(Text, Trip)>()
  while branches.pop() is some(branch) {
    if not seen.add(branch) { continue }
    for row in fleet.trips.all_with_key(it => it.waiting_at, branch) {
      Itinerary { from, to, .. } = row.value().itinerary
      if from == branch { trips.push((row.key(), row.value())) }
      if from != to {
        branches.push(if from == branch { to } else { from })
      }
    }
  }

  trips.sort_by(((id, trip)) => waiting_order(id, trip))
  trips
}

// These two are the halves of a trip's turn, and `classes` are all that it may have. This one
// returns whether the turn is over.
fn Planner.offer_booked_class(
  edit self,
  edit fleet: Fleet,
  edit round: Round,
  place: Int,
  classes: [Text],
) -> Bool {
  proved require @is_offering(fleet, round)
    and every class in classes { round.may_offer(place, class) }
  claim @goes_on(fleet, round, old @now(), old round)

  not round.trip(place).is_waiting() or @offer_lowest(edit fleet, edit round, place, classes)
}

fn Planner.offer_upgrades(
  edit self,
  edit fleet: Fleet,
  edit round: Round,
  place: Int,
  classes: [Text],
) {
  proved require @is_offering(fleet, round)
    and every class in classes { round.may_offer(place, class) }
  claim @goes_on(fleet, round, old @now(), old round)

  for at in 1..classes.size {
    invariant @goes_on(fleet, round, old @now(), old round)

    if round.trip(place).assigned == classes[at] { return }
    if @effort.postpones_upgrades() {
      @postponed.push_unique(round.trip(place).itinerary.from)
      return
    }

    if @offer_lowest(edit fleet, edit round, place, classes[at..]) { return }
  }
}

// Offers a trip the first of these classes. Returns whether it got it, or has to wait for the next
// round to be offered it.
fn Planner.offer_lowest(
  edit self,
  edit fleet: Fleet,
  edit round: Round,
  place: Int,
  classes: [Text],
) -> Bool {
  proved require @is_offering(fleet, round)
    and every class in classes { round.may_offer(place, class) }
  claim @goes_on(fleet, round, old @now(), old round)

  class = classes[0]
  if round.closed.has(class) {
    @put_off(edit round, place, classes)
    return true
  }

  (had, offer) = (copy round.trip(place).assigned, offer_of(round.trip(place), class))
  is_served = @try_alone(edit fleet, edit round, place, class)
    or @try_together(edit fleet, edit round, place, class)
  if is_served {
    if not @effort.keeps_stale_plans() { round.drop_other_plans(class, offer) }
    round.close_freed_classes(place, had, classes[1..])
  }

  is_served
}

// Once a trip has got a class in one way, the plans to give it out in other ways are out of date.
fn Round.drop_other_plans(edit self, class: Str, offer: Offer) {
  @plans.retain((key, _) => key.0 != class or key.1 == offer)
}

// A higher class that a trip had, or that was planned for it, has come free for those ahead of it.
fn Round.close_freed_classes(edit self, place: Int, had: Text?, higher: [Text]) {
  for class in higher {
    was_planned = @plans.get((class, :changed)) is some(plan) and plan.has(place)
    if had == class or was_planned { @closed.add(class) }
  }
}

// Leaves a trip for the next round. Nobody gets these classes ahead of it in the meantime.
fn Planner.put_off(edit self, edit round: Round, place: Int, classes: [Text]) {
  round.closed.extend(classes)
  @unoffered.push_unique(round.trip(place).itinerary.from)
}

fn Planner.try_alone(
  edit self,
  edit fleet: Fleet,
  edit round: Round,
  place: Int,
  class: Str,
) -> Bool {
  proved require @is_offering(fleet, round) and round.may_offer(place, class)
  claim @goes_on(fleet, round, old @now(), old round)

  // Most offers fail these quick tests, which `try_assign` implies.
  if @is_counted_on(fleet, round.trip(place)) { return false }
  Itinerary { from, starts, ends, .. } = round.trip(place).itinerary
  pickup = max(starts, @now())
  is_free = @stocks.of(fleet, Pool { branch: from, class }).promised.has_at_least(1, pickup, ends)
  is_free and @try_group(edit fleet, edit round, [place], class)
}

// Whether anyone has, or is waiting for, the vehicle that this trip is to bring to another branch.
fn Planner.is_counted_on(edit self, fleet: Fleet, trip: Trip) -> Bool {
  proved require @is_current(fleet)
  claim @now() == old @now() and @is_current(fleet)

  if not trip.itinerary.is_one_way() { return false }
  class = trip.assigned else return false
  ready = max(trip.ready_again() else return false, @now())
  not @stocks.of(fleet, Pool { branch: trip.itinerary.to, class }).wanted
    .has_at_least(1, ready, none)
}

fn Planner.try_together(
  edit self,
  edit fleet: Fleet,
  edit round: Round,
  place: Int,
  class: Str,
) -> Bool {
  proved require @is_offering(fleet, round) and round.may_offer(place, class)
  claim @goes_on(fleet, round, old @now(), old round)

  if not round.trip(place).is_flagged() { return false }
  offer = offer_of(round.trip(place), class)
  plan = @plan(fleet, edit round, class, offer)
  if not plan.has(place) { return false }
  if @try_with(edit fleet, edit round, place, class, plan.chosen) { return true }

  // A plan can count on a transfer that turns out to have to give way, or on a vehicle that has
  // since gone to an upgraded trip. Some other group may still have room.
  round.plans.swap_remove((class, offer))
  @try_with(edit fleet, edit round, place, class, plan.possible)
}

// Serves a trip after the helper that would be first to bring its branch a vehicle, and that one
// after its own helper, and so on. If that leads round in a ring, the ring is served at once. No
// larger group is, so a vehicle that a ring doesn't need is left for whoever is waiting for it.
fn Planner.try_with(
  edit self,
  edit fleet: Fleet,
  edit round: Round,
  place: Int,
  class: Str,
  helpers: [Leg],
) -> Bool {
  proved require @is_offering(fleet, round)
    and round.may_offer(place, class)
    and every leg in helpers { round.may_offer(leg.place, class) }
  claim @goes_on(fleet, round, old @now(), old round)

  var path: List<Int> = [place]
  while path.last() is some(last) {
    invariant @goes_on(fleet, round, old @now(), old round)
    invariant every each in path { round.may_offer(each, class) }

    branch = copy round.trip(last).itinerary.from
    if @try_alone(edit fleet, edit round, last, class) {
      _ = path.pop()
    } else if path.find_last_where(each => round.trip(each).itinerary.to == branch) is some(first)
        and @try_group(edit fleet, edit round, path[first..], class) {
      path.truncate(first)
    } else {
      helper = helpers.first_where(
        leg => round.trip(leg.place).is_flagged() and leg.to == branch
      )?.place else return false
      if path.has(helper) { return false }
      path.push(helper)
    }
  }

  true
}

fn Planner.try_group(
  edit self,
  edit fleet: Fleet,
  edit round: Round,
  places: [Int],
  class: Str,
) -> Bool {
  proved require @is_offering(fleet, round)
    and every place in places { round.may_offer(place, class) }
  claim @goes_on(fleet, round, old @now(), old round)

  if not @try_assign(edit fleet, Set.of(places.map(place => copy round.waiting[place].0)), class) {
    return false
  }

  for place in places {
    invariant were_waiting(round.waiting, round.start)
      and lists_the_same(round.waiting, old round.waiting)

    round.trip(place) = fleet.known_trip(round.waiting[place].0)
  }

  true
}

// allow(may-not-terminate): A plan asks only for those of lower classes.
fn Planner.plan(
  edit self,
  fleet: Fleet,
  edit round: Round,
  class: Str,
  offer: Offer,
) -> Frozen<Plan> {
  proved require @is_offering(fleet, round)
  claim @goes_on(fleet, round, old @now(), old round)
  claim result.is_allowed(round.waiting, round.start.classes, class)
  claim round.waiting == old round.waiting

  if round.plans.get((class, offer)) is some(known) { return known }

  @effort.visits += round.waiting.size
  var legs = List<Leg>()
  for place in 0..round.waiting.size {
    invariant @goes_on(fleet, round, old @now(), old round) and round.waiting == old round.waiting
    invariant every leg in legs { round.may_offer(leg.place, class) }

    if @is_offered(fleet, edit round, place, class, offer) {
      has_lower = offer is :changed and @has_lower_upgrade(fleet, edit round, place, class)
      legs.push(Leg { ..@leg(fleet, place, round.trip(place), class, offer), has_lower })
    }
  }

  possible = groups.possible(legs)
  chosen = groups.choose(possible, (branch, from, until) => {
    invariant @now() == old @now() and @is_current(fleet)

    max(0, @stocks.of(fleet, Pool { branch, class }).timeline(offer.basis).lowest(from, until))
  })

  places = Set.of(chosen.map(leg => leg.place))
  plan = Plan { places, chosen: groups.by_arrival(chosen), possible: groups.by_arrival(possible) }
  round.plans.get_or_insert((class, offer), Frozen.of(plan))
}

fn Planner.is_offered(
  edit self,
  fleet: Fleet,
  edit round: Round,
  place: Int,
  class: Str,
  offer: Offer,
) -> Bool {
  proved require @is_offering(fleet, round)
  claim @goes_on(fleet, round, old @now(), old round)
  claim if result { round.may_offer(place, class) }
  claim round.waiting == old round.waiting

  trip = round.trip(place)
  own = offer_of(trip, class)
  if not trip.is_flagged() or (own != offer and (own, offer) is not (:transfer, :booked)) {
    return false
  }

  if offer is not :changed { return trip.itinerary.class == class }

  // Nobody is upgraded for another's sake when they can have the class that they booked.
  booked = copy trip.itinerary.class
  @classes_for(fleet, trip).has(class) and not @plan(fleet, edit round, booked, :booked).has(place)
}

// Whether it's planned for an upgrade that comes before this class, and so won't need this one.
fn Planner.has_lower_upgrade(
  edit self,
  fleet: Fleet,
  edit round: Round,
  place: Int,
  class: Str,
) -> Bool {
  proved require @is_offering(fleet, round)
  claim @goes_on(fleet, round, old @now(), old round)
  claim round.waiting == old round.waiting

  classes = @classes_for(fleet, round.trip(place))
  for lower in classes[1..] {
    if lower == class { break }
    if @plan(fleet, edit round, lower, :changed).has(place) { return true }
  }

  false
}

fn Planner.leg(edit self, fleet: Fleet, place: Int, trip: Trip, class: Str, offer: Offer) -> Leg {
  proved require @is_current(fleet)
  claim @now() == old @now() and @is_current(fleet) and result.place == place

  Itinerary { from, to, starts, .. } = trip.itinerary
  own = offer_of(trip, class)
  pickup = max(starts, @now())
  ready = trip.with_class(class).ready_again()
  runs_out = @stocks.of(fleet, Pool { branch: from, class }).timeline(own.basis).runs_out(pickup)
  is_back = from == to and ready is some(back) and runs_out is some(time) and back <= time
  short_at = if is_back { none } else { runs_out }
  Leg { place, from, to, pickup, ready, short_at, only_helps: own != offer }
}
