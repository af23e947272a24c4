// What each route shows of a trip. They all have the fields of a TripView, and some add to those.
//
// | Routes                                    | Reply       | Adds                                |
// | /transfers                                | TripView    |                                     |
// | A pickup, a delay or a return             | CounterView | bill                                |
// | GET /trips/:id, and both lists of trips   | CounterView | bill, customer, customer_name       |
// | GET /bookings, and each write to one      | BookingView | bill, customer, price_cents         |
// | GET /bookings/:id                         | BookingView | the same, and customer_name         |
//
// Only a returned booking has a bill, and a transfer has no customer.
import error
import format
import json { Json }
import ./access { Viewer }
import ./accounts
import ./billing { Bill }
import ./state { State }
import ./trip { Stage, Trip }

pub data TripView is Json {
  id: Text,
  kind: Text,
  status: Text,
  flagged: Bool,
  class: Text,
  assigned_class: Text?,
  from: Text,
  to: Text,
  pickup_at: Moment,
  return_at: Moment,
  hold_expires_at: Moment?,
  plate: Text? = none,
  expected_at: Moment? = none,
  returned_at: Moment? = none,
  returned_to: Text? = none,
}

pub data CounterView is Json {
  trip: format.Flat<TripView>,
  bill: Bill? = none,
  customer: Text? = none,
  customer_name: Text? = none,
}

pub data BookingView is Json {
  trip: format.Flat<TripView>,
  customer: Text,
  price_cents: Int,
  bill: Bill?,
  customer_name: Text? = none,
}

table status(stage: Stage) -> Str {
  :held(_)      => "held"
  :confirmed    => "confirmed"
  :picked_up(_) => "picked_up"
  :returned(_)  => "returned"
  :expired      => "expired"
  :lapsed       => "lapsed"
  :canceled     => "canceled"
}

pub fn of_trip(id: Str, trip: Trip) -> TripView {
  shown = TripView {
    id,
    kind: trip.kind.name,
    status: status(trip.stage),
    flagged: trip.is_flagged(),
    class: trip.itinerary.class,
    assigned_class: trip.assigned,
    from: trip.itinerary.from,
    to: trip.itinerary.to,
    pickup_at: trip.itinerary.starts,
    return_at: trip.itinerary.ends,
    hold_expires_at: if trip.stage is :held(until) { until } else { none },
  }

  match trip.stage {
    :picked_up(outing) => TripView { ..shown, plate: outing.plate, expected_at: outing.expected }
    :returned(back) => TripView {
      ..shown,
      plate: back.plate,
      returned_at: back.at,
      returned_to: back.branch,
    }
    :held(_) | :confirmed | :expired | :lapsed | :canceled => shown
  }
}

pub fn at_counter(state: State, viewer: Viewer, id: Str) -> CounterView {
  trip = error.found(state.fleet.trips.get(id))
  shown = CounterView { trip: format.Flat(of_trip(id, trip)) }
  if trip.kind is :transfer { return shown }
  (customer, booking) = access.booking(state, viewer, id)
  CounterView { ..shown, bill: billing.bill(booking, trip), customer }
}

pub fn of_booking(state: State, viewer: Viewer, id: Str) -> BookingView {
  (customer, booking) = access.booking(state, viewer, id)
  trip = state.fleet.known_trip(id)
  BookingView {
    trip: format.Flat(of_trip(id, trip)),
    customer,
    price_cents: booking.price_cents,
    bill: billing.bill(booking, trip),
  }
}

pub fn CounterView.without_customer(take self) -> CounterView {
  CounterView { ..self, customer: none }
}

// Names aren't in the State, so call these two once the rows have been read.
pub fn CounterView.with_name(take self) -> CounterView {
  customer_name = @customer.map(id => accounts.name_of(id))
  CounterView { ..self, customer_name }
}

pub fn BookingView.with_name(take self) -> BookingView {
  customer_name = accounts.name_of(@customer)
  BookingView { ..self, customer_name }
}
