// Which class of vehicle goes where, and when.
import error
import json { Json }
import ./fleet { Code, Fleet }

pub data Itinerary { class: Text, from: Text, to: Text, starts: Moment, ends: Moment }
  where starts < ends

pub fn Itinerary.is_one_way(self) -> Bool { @from != @to }

const grace_period = 30m

// Whether a return at this time would be charged as late.
pub fn Itinerary.is_late_at(self, time: Moment) -> Bool { time > @ends + grace_period }

// Someone at the counter asks for "now", which has passed by the time that the request arrives.
const clock_slack = 5m

// A generous bound, which keeps every time that's worked out from a return printable.
const horizon = 24h * 3_653

pub fn check_return_time(time: Moment, now: Moment) {
  claim succeeds == (now < time <= now + horizon)

  error.check(now < time, "the return is in the past", code: "bad_time")
  error.check(time <= now + horizon, "the return must be within ten years", code: "bad_time")
}

pub data ItineraryForm is Json {
  class: Code,
  from: Code,
  to: Code,
  pickup_at: Moment,
  return_at: Moment,
}

// Fails with a 400 that says what's wrong.
pub fn ItineraryForm.checked(self, fleet: Fleet, now: Moment) -> Itinerary {
  _ = fleet.named_class(@class)
  fleet.check_branch("from", @from)
  fleet.check_branch("to", @to)
  error.check(@pickup_at >= now - clock_slack, "the pickup is in the past", code: "bad_time")
  error.check(@pickup_at < @return_at, "the return must be after the pickup", code: "bad_time")
  check_return_time(@return_at, now)
  Itinerary { class: @class, from: @from, to: @to, starts: @pickup_at, ends: @return_at }
}
