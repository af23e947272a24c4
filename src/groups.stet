// Works out which flagged trips could have one class together. This only proposes them, and the
// planner tests the stock before it saves any.
import ./circuit { Circuit }

// A flagged trip, as it would be with that class.
pub data Leg {
  place: Int,  // in the waiting order
  from: Text,
  to: Text,
  pickup: Moment,
  ready: Moment?,     // when others could count on its vehicle
  short_at: Moment?,  // when its branch would first be short, if it went alone
  only_helps: Bool,   // It goes only if another needs it to.

  // It can have a lower class, so it goes only if one that's ahead of it needs it to.
  has_lower: Bool = false,
}

// When it would give another branch a vehicle.
fn Leg.arrival(self) -> Moment? {
  if @from == @to { none } else { @ready }
}

// Those that bring another branch a vehicle, from the first to arrive.
pub fn by_arrival(legs: [Leg]) -> List<Leg> {
  claim every leg in result { legs.has(leg) }

  arrivals = legs.filter_map(leg => (try leg.arrival(), leg))
  arrivals.sorted_by(((time, leg)) => (time, leg.place)).map(((_, leg)) => leg)
}

// Leaves out each leg whose branch would be short before any of the remaining ones could arrive.
pub fn possible(legs: [Leg]) -> List<Leg> {
  claim every leg in result { legs.has(leg) }

  // By branch, with the earliest last. Only that one matters, until it's left out itself.
  var arrivals = Map<Text, List<(Moment, Leg)>>()
  for leg in legs {
    if leg.arrival() is some(time) { arrivals.get_or_insert(leg.to, []).push((time, leg)) }
  }

  for i in 0..arrivals.size { arrivals.value_at(i).sort_with((a, b) => a.0 > b.0) }

  var is_settled = false
  while not is_settled {
    is_settled = true
    for i in 0..arrivals.size {
      while arrivals.value_at(i).last() is some((_, leg)) and not leg.is_covered(arrivals) {
        _ = arrivals.value_at(i).pop()
        is_settled = false
      }
    }
  }

  legs.filter(leg => leg.is_covered(arrivals))
}

fn Leg.is_covered(self, arrivals: Map<Text, List<(Moment, Leg)>>) -> Bool {
  short_at = @short_at else return true
  arrivals.get(@from)?.last() is some((time, _)) and time <= short_at
}

// Chooses legs that have room together. They include the first if any such set does, then the
// second if it can go too, and so on, though one that has a lower class is left out if it can be.
// Those that only help come last in the list. `spare` is the least that a branch can spare from one
// moment until another, or else for good.
pub fn choose(legs: [Leg], spare: fn(Str, Moment, Moment?) -> Int) -> List<Leg> {
  var times = Map<Text, Set<Moment>>()
  for leg in legs {
    times.get_or_insert(leg.from, Set()).add(leg.pickup)
    if leg.ready is some(time) { times.get_or_insert(leg.to, Set()).add(time) }
  }

  // Vehicles flow along legs, and along each branch's lot to the end of time. The flow on a lot is
  // the change in its stock, so it can run backward as far as there are vehicles to spare.
  var network = Circuit.new(), nodes = Map<(Text, Moment), Int>()
  end_of_time = network.add_node()
  for branch, moments in times {
    var later = end_of_time, until: Moment? = none
    for time in reverse moments.keys().sorted() {
      node = network.add_node()
      nodes[(branch, time)] = node
      _ = network.add_edge(node, later, forward: legs.size, back: spare(branch, time, until))
      later = node
      until = time
    }
  }

  edges = legs.map(leg => {
    end = if leg.ready is some(time) { nodes[(leg.to, time)] } else { end_of_time }
    network.add_edge(nodes[(leg.from, leg.pickup)], end, forward: 1, back: 0)
  })

  var chosen = List<Leg>()
  for i, leg in legs {
    if not leg.only_helps and network.decide(edges[i], is_wanted: not leg.has_lower) {
      chosen.push(leg)
    }
  }

  for i, leg in reverse legs {
    invariant every each in chosen { legs.has(each) }

    if leg.only_helps and network.decide(edges[i], is_wanted: false) { chosen.push(leg) }
  }

  chosen
}
