// A trip as clients see it.
import json { Json }
import ./trip { Stage, Trip }

pub data TripView is Json {
  id: Text,
  kind: Text,
  status: Text,
  flagged: Bool,
  class: Text,
  assigned_class: Text?,
  from: Text,
  to: Text,
  pickup_at: Moment,
  return_at: Moment,
  hold_expires_at: Moment?,
  plate: Text? = none,
  expected_at: Moment? = none,
  returned_at: Moment? = none,
  returned_to: Text? = none,
}

table status(stage: Stage) -> Str {
  :held(_)      => "held"
  :confirmed    => "confirmed"
  :picked_up(_) => "picked_up"
  :returned(_)  => "returned"
  :expired      => "expired"
  :lapsed       => "lapsed"
  :canceled     => "canceled"
}

pub fn view(id: Str, trip: Trip) -> TripView {
  shown = TripView {
    id,
    kind: trip.kind.name,
    status: status(trip.stage),
    flagged: trip.is_flagged(),
    class: trip.itinerary.class,
    assigned_class: trip.assigned,
    from: trip.itinerary.from,
    to: trip.itinerary.to,
    pickup_at: trip.itinerary.starts,
    return_at: trip.itinerary.ends,
    hold_expires_at: if trip.stage is :held(until) { until } else { none },
  }

  match trip.stage {
    :picked_up(outing) => TripView { ..shown, plate: outing.plate, expected_at: outing.expected }
    :returned(back) => TripView {
      ..shown,
      plate: back.plate,
      returned_at: back.at,
      returned_to: back.branch,
    }
    :held(_) | :confirmed | :expired | :lapsed | :canceled => shown
  }
}
