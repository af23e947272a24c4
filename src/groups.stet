// Works out which flagged trips could have one class together. This only proposes them, and the
// planner tests the stock before it saves any.

// A flagged trip, as it would be with that class.
pub data Leg {
  place: Int,  // in the waiting order
  from: Text,
  to: Text,
  ready: Moment?,     // when others could count on its vehicle
  short_at: Moment?,  // when its branch would first be short, if it went alone
}

// When it would give another branch a vehicle.
pub fn Leg.arrival(self) -> Moment? {
  if @from == @to { none } else { @ready }
}

// Leaves out each leg whose branch would be short before any of the remaining ones could arrive.
pub fn possible(legs: [Leg]) -> List<Leg> {
  // By branch, with the earliest last. Only that one matters, until it's left out itself.
  var arrivals = Map<Text, List<(Moment, Leg)>>()
  for leg in legs {
    if leg.arrival() is some(time) { arrivals.get_or_insert(leg.to, []).push((time, leg)) }
  }

  for i in 0..arrivals.size { arrivals.value_at(i).sort_with((a, b) => a.0 > b.0) }

  var is_settled = false
  while not is_settled {
    is_settled = true
    for i in 0..arrivals.size {
      while arrivals.value_at(i).last() is some((_, leg)) and not leg.is_covered(arrivals) {
        _ = arrivals.value_at(i).pop()
        is_settled = false
      }
    }
  }

  legs.filter(leg => leg.is_covered(arrivals))
}

fn Leg.is_covered(self, arrivals: Map<Text, List<(Moment, Leg)>>) -> Bool {
  short_at = @short_at else return true
  arrivals.get(@from)?.last() is some((time, _)) and time <= short_at
}
