// What a rental costs.

// A million in whole units, which keeps every total exact for a client that reads JSON as floats.
pub type Cents = Int where 0 <= it <= 100_000_000

pub data Rates { daily_cents: Cents, one_way_cents: Cents }

const day = 24h

// Each 24 hours that's begun is charged as a day.
pub fn days_charged(length: Duration) -> Int {
  require length > 0s
  claim result >= 1
  claim (result - 1) * 86_400_000_000 < length.micros() <= result * 86_400_000_000

  length.micros().ceil_div(day.micros())
}

pub fn price(rates: Rates, length: Duration, is_one_way: Bool) -> Int {
  require length > 0s
  claim result
    == days_charged(length) * rates.daily_cents + if is_one_way { rates.one_way_cents } else { 0 }

  fee = if is_one_way { rates.one_way_cents } else { 0 }
  days_charged(length) * rates.daily_cents + fee
}

// Nobody is paid to rent, and nobody pays more for asking for less time.
pub proof fn shorter_never_costs_more(
  rates: Rates,
  short: Duration,
  long: Duration,
  one_way: Bool,
) {
  require 0s < short <= long
  claim 0 <= price(rates, short, one_way) <= price(rates, long, one_way)
}

const sample = Rates { daily_cents: 4_000, one_way_cents: 2_500 }

expect price(sample, 1us, false) == 4_000
expect price(sample, 24h, false) == 4_000
expect price(sample, 24h + 1s, true) == 10_500
