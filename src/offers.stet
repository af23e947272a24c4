// Offers what's spare to the trips that are flagged or upgraded.
part of planner

// One pass through those who are waiting, in which a trip is known by its place in the list.
type Round { waiting: List<(Text, Trip)>, plans: Map<(Text, Offer), List<Leg>> = Map() }

fn Round.trip(self, place: Int) -> edit Trip { @waiting[place].1 }

// The ways to get a class. Trips that get it in different ways don't get it together, except that
// a transfer may go with bookings of its class.
type Offer = booked | changed | transfer

fn offer_of(trip: Trip, class: Str) -> Offer {
  if trip.kind is :transfer { return :transfer }
  if trip.is_flagged() and trip.itinerary.class == class { :booked } else { :changed }
}

fn Planner.offer_round(edit self, edit fleet: Fleet) {
  var round = Round { waiting: waiting_near(fleet, replace(edit @unoffered, [])) }
  for place in 0..round.waiting.size { @improve(edit fleet, edit round, place) }
}

// Those at these branches, and at any that waiting trips link them to, since they may need each
// other. They're in the order that they're served: bookings before transfers, confirmed before
// held, by pickup, and then as they were made.
fn waiting_near(fleet: Fleet, take branches: List<Text>) -> List<(Text, Trip)> {
  var seen = Set<Text>(), trips = List<(Text, Trip)>()
  while branches.pop() is some(branch) {
    if not seen.add(branch) { continue }
    for row in fleet.trips.all_with_key(it => it.waiting_at, branch) {
      Itinerary { from, to, .. } = row.value().itinerary
      if from == branch { trips.push((row.key(), row.value())) }
      if from != to {
        branches.push(if from == branch { to } else { from })
      }
    }
  }

  trips.sort_by(
    ((id, trip)) => (trip.kind is :transfer, trip.is_held(), trip.itinerary.starts, id[..])
  )
  trips
}

// Gives a trip the lowest class that fits. An upgrade that's no longer needed is taken back, since
// a flagged booking may need that class. A trip only ever moves down its list, so `settle` ends.
fn Planner.improve(edit self, edit fleet: Fleet, edit round: Round, place: Int) {
  for class in @classes_for(fleet, round.trip(place)) {
    if round.trip(place).assigned == class { return }
    if @try_alone(edit fleet, edit round, place, class)
        or @try_together(edit fleet, edit round, place, class) {
      return
    }
  }
}

fn Planner.try_alone(
  edit self,
  edit fleet: Fleet,
  edit round: Round,
  place: Int,
  class: Str,
) -> Bool {
  // Most classes fail this quick test, which `try_assign` implies.
  Itinerary { from, starts, ends, .. } = round.trip(place).itinerary
  pickup = max(starts, @now)
  is_free = @projection(fleet, Pool { branch: from, class }).promised.has_at_least(1, pickup, ends)
  is_free and @try_group(edit fleet, edit round, [place], class)
}

fn Planner.try_together(
  edit self,
  edit fleet: Fleet,
  edit round: Round,
  place: Int,
  class: Str,
) -> Bool {
  if not round.trip(place).is_flagged() { return false }
  offer = offer_of(round.trip(place), class)
  plan = round.plans.get_or_insert_by(
    (class, offer),
    () => @possible_legs(fleet, round.waiting, class, offer),
  )
  plan.any(leg => leg.place == place) and @try_with(edit fleet, edit round, place, class, copy plan)
}

// Serves a trip after the helper that would be first to bring its branch a vehicle, and that one
// after its own helper, and so on. If that leads round in a ring, the ring is served at once. No
// larger group is, so a vehicle that a ring doesn't need is left for whoever is waiting for it.
fn Planner.try_with(
  edit self,
  edit fleet: Fleet,
  edit round: Round,
  place: Int,
  class: Str,
  helpers: [Leg],
) -> Bool {
  var path: List<Int> = [place]
  while path.last() is some(last) {
    branch = copy round.trip(last).itinerary.from
    if @try_alone(edit fleet, edit round, last, class) {
      _ = path.pop()
    } else if path.find_last_where(each => round.trip(each).itinerary.to == branch) is some(first)
        and @try_group(edit fleet, edit round, path[first..], class) {
      path.truncate(first)
    } else {
      arrivals = helpers.filter_map(leg => {
        if leg.to == branch and round.trip(leg.place).is_flagged() {
          (try leg.arrival(), leg.place)
        } else {
          none
        }
      })

      (_, helper) = arrivals.min() else return false
      if path.has(helper) { return false }
      path.push(helper)
    }
  }

  true
}

fn Planner.try_group(
  edit self,
  edit fleet: Fleet,
  edit round: Round,
  places: [Int],
  class: Str,
) -> Bool {
  if not @try_assign(edit fleet, places.map(place => copy round.waiting[place]), class) {
    return false
  }

  for place in places {
    round.trip(place) = fleet.trips.get(round.waiting[place].0) else panic("it was just saved")
  }

  true
}

// The flagged trips that could be part of a group that gets the class in this way.
fn Planner.possible_legs(
  edit self,
  fleet: Fleet,
  waiting: [(Text, Trip)],
  class: Str,
  offer: Offer,
) -> List<Leg> {
  var legs = List<Leg>()
  for place, (_, trip) in waiting {
    own = offer_of(trip, class)
    is_offered = own == offer or (own is :transfer and offer is :booked)
    if trip.is_flagged() and is_offered and @classes_for(fleet, trip).has(class) {
      legs.push(@leg(fleet, place, trip, class))
    }
  }

  groups.possible(legs)
}

fn Planner.leg(edit self, fleet: Fleet, place: Int, trip: Trip, class: Str) -> Leg {
  Itinerary { from, to, starts, .. } = trip.itinerary
  (pickup, ready) = (max(starts, @now), trip.with_class(class).ready_again())

  // Only a booking of this class may take a vehicle that flagged bookings are waiting for.
  basis: Basis = if offer_of(trip, class) is :booked { :promised } else { :wanted }
  runs_out = @projection(fleet, Pool { branch: from, class }).timeline(basis).runs_out(pickup)
  is_back = from == to and ready is some(back) and runs_out is some(time) and back <= time
  Leg { place, from, to, ready, short_at: if is_back { none } else { runs_out } }
}
