fn hour(n: Int) -> Moment { Moment.epoch() + 1h * n }

fn north_to(to: Str, stage: Stage) -> Trip {
  itinerary = Itinerary { class: "van", from: "north", to, starts: hour(10), ends: hour(12) }
  Trip { kind: :booking, itinerary, stage, assigned: "van" }
}

fn vans_at(branch: Str) -> Pool { Pool { branch, class: "van" } }

const leaves = Move { at: hour(10), count: -1 }
const is_clean = Move { at: hour(13), count: 1 }

test "a one-way trip's vehicle is counted at the other end only once it's confirmed" {
  hold = north_to("south", :held(hour(1)))
  expect hold.moves(vans_at("north"), :promised) == [leaves]
    and hold.moves(vans_at("south"), :promised).is_empty()
  expect north_to("south", :confirmed).moves(vans_at("south"), :promised) == [is_clean]
}

test "a held round trip gives its vehicle back, and touches no other class" {
  hold = north_to("north", :held(hour(1)))
  expect hold.moves(vans_at("north"), :promised) == [leaves, is_clean]
  expect hold.moves(Pool { branch: "north", class: "compact" }, :promised).is_empty()
}

test "a flagged trip is promised nothing and brings nothing, but still wants its class" {
  flagged = north_to("south", :confirmed).with_class(none)
  expect flagged.moves(vans_at("north"), :promised).is_empty()
  expect flagged.moves(vans_at("north"), :wanted) == [leaves]
  expect flagged.moves(vans_at("south"), :wanted).is_empty()
}

test "an overdue vehicle is expected half an hour from now, or as late again as it is" {
  outing = Outing { plate: "V-1", due: hour(10), expected: hour(10) }
  expect outing.overdue(hour(10)).expected == hour(10) + 30m
  expect outing.overdue(hour(34)).expected == hour(58)
}
