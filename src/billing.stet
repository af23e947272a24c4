// What a booking costs once its vehicle is back. A bill isn't stored, since it follows from the
// booking and its trip, and only a waiver changes either after the return.
import json { Json }
import ./pricing { days_charged }
import ./state { Booking }
import ./trip { Trip }

pub data Bill is Json {
  rental_cents: Int,
  extra_days_cents: Int,
  late_cents: Int,
  wrong_branch_cents: Int,
  waived_cents: Int,
  total_cents: Int,
}

pub fn Bill.extra_charges(self) -> Int { @extra_days_cents + @late_cents + @wrong_branch_cents }

// A booking that has no rates is billed its price alone.
pub fn bill(booking: Booking, trip: Trip) -> Bill? {
  claim (result is not none) == (trip.stage is :returned(_))
  claim if result is some(made) {
    made.rental_cents == booking.price_cents
      and made.total_cents == booking.price_cents + made.extra_charges() - booking.waived_cents
      and made.waived_cents == booking.waived_cents
      and made.extra_days_cents >= 0
      and made.late_cents >= 0
      and made.wrong_branch_cents >= 0
  }

  // Someone who keeps to what they booked pays nothing more.
  claim if trip.stage is :returned(back)
      and back.at <= trip.itinerary.ends + 30m
      and back.branch == trip.itinerary.to {
    result is some(made) and made.extra_charges() == 0
  }

  :returned(back) = trip.stage else return none
  booked = trip.itinerary
  var extra_days_cents = 0, late_cents = 0, wrong_branch_cents = 0
  if booking.rates is some(rates) {
    if booked.is_late_at(back.at) {
      extra_days = days_charged(back.at - booked.starts) - days_charged(booked.ends - booked.starts)
      extra_days_cents = extra_days * rates.daily_cents
      late_cents = days_charged(back.at - booked.ends) * (rates.daily_cents / 2)
    }

    if back.branch != booked.to { wrong_branch_cents = rates.one_way_cents }
  }

  extra_charges = extra_days_cents + late_cents + wrong_branch_cents
  Bill {
    rental_cents: booking.price_cents,
    extra_days_cents,
    late_cents,
    wrong_branch_cents,
    waived_cents: booking.waived_cents,
    total_cents: booking.price_cents + extra_charges - booking.waived_cents,
  }
}
