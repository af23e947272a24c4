fn hour(n: Int) -> Moment { Moment.epoch() + 1h * n }
fn arrives(n: Int) -> Move { Move { at: hour(n), count: 1 } }
fn leaves(n: Int) -> Move { Move { at: hour(n), count: -1 } }

test "past moves count as now, and moves at one time make one level" {
  timeline =
    Timeline([leaves(9), arrives(1), leaves(7), arrives(9), arrives(2), leaves(3)], hour(5))
  expect timeline.levels() == [
    Level { from: hour(5), stock: 1 },
    Level { from: hour(7), stock: 0 },
    Level { from: hour(9), stock: 0 },
  ]

  expect timeline.shortage() is none
}

test "the first shortage is found, and one that's over is ignored" {
  moves = [leaves(8), leaves(1), arrives(2), leaves(6)]
  expect Timeline(moves, hour(0)).shortage() == hour(1)
  expect Timeline(moves, hour(2)).shortage() == hour(6)
  expect Timeline([], hour(0)).shortage() is none
}

test "a vehicle can be lent until it's needed, and no longer" {
  timeline = Timeline([arrives(0), leaves(10)], hour(0))
  expect timeline.can_absorb([leaves(1), arrives(10)])
  expect not timeline.can_absorb([leaves(1), arrives(11)])
  expect not timeline.can_absorb([leaves(1)])
}

test "a change that eases a shortage is absorbed, and one that deepens it isn't" {
  timeline = Timeline([leaves(1), leaves(2)], hour(0))
  expect timeline.can_absorb([arrives(3)])
  expect not timeline.can_absorb([leaves(3), arrives(4)])
}

type Hour = Int where 0 <= it <= 6

test "adding moves one by one gives the timeline of them all" (steps: List<(Hour, Step)>) {
  moves = steps.map(((n, count)) => Move { at: hour(n), count })
  var timeline = Timeline([], hour(2))
  for move in moves { timeline.add(move) }
  expect timeline.levels() == Timeline(moves, hour(2)).levels()
}

test "a vehicle is spare since the last hour that had none" (
  steps: List<(Hour, Step)>,
  through: Hour?,
) {
  moves = steps.map(((n, count)) => Move { at: hour(n), count })
  var since: Moment? = none
  for n in reverse 0..(through else 6) + 1 {
    if total_by(moves, hour(n)) < 1 { break }
    since = hour(n)
  }

  expect Timeline(moves, hour(0)).spare_since(through.map(n => hour(n))) == since
}
