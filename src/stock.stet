// Projects the stock of one class at one branch through time.

// Stock is counted separately for each class at each branch.
pub data Pool { branch: Text, class: Text }
pub Pool is Ordered

// A vehicle becomes ready at the branch (1) or leaves it (-1).
pub data Move { at: Moment, count: Step }
pub type Step = Int where -1 <= it <= 1

// What "projected stock" means. A vehicle that's ready at a moment can leave at that same moment.
pub spec fn stock_at(moves: [Move], time: Moment) -> Int {
  moves.sum(move => if move.at <= time { move.count } else { 0 })
}

// The stock from this moment until the next level's.
pub data Level { from: Moment, stock: Int }

// The stock from `now` on. It has a level for now, and one for each later time that has a move.
//
// A move changes every later level, and a setback can add thousands, each close to the one before.
// So the levels from `cut` on are stored without `owed`, and a move only has to shift the cut.
pub type Timeline {
  pub readonly now: Moment,
  pub readonly moves: List<Move>,
  stored: List<Level>,
  cut: Int = 0,
  owed: Int = 0,
}
  claim every i in 0..@stored.size {
    @stored[i].from >= @now
      and @stored[i].stock + (if i >= @cut { @owed } else { 0 })
        == stock_at(@moves, @stored[i].from)
  }
  claim every j in 0..@stored.size {
    every i in 0..j { @stored[i].from < @stored[j].from }
  }
  claim @stored.size > 0 and @stored[0].from == @now and 0 <= @cut <= @stored.size
  claim every move in @moves {
    move.at <= @now or any level in @stored { level.from == move.at }
  }

fn Timeline.stock(self, level: Int) -> Int {
  @stored[level].stock + if level >= @cut { @owed } else { 0 }
}

pub fn Timeline.levels(self) -> List<Level> {
  claim result.size == @stored.size and every i in 0..result.size {
    result[i].from == @stored[i].from and result[i].stock == stock_at(@moves, result[i].from)
  }

  List.filled_by(@stored.size, i => Level { from: @stored[i].from, stock: @stock(i) })
}

pub fn Timeline.new(moves: [Move], now: Moment) -> Timeline {
  claim result.now == now and result.moves == moves

  sorted = moves.sorted_by(move => move.at)
  var levels = List<Level>(), from = now, stock = 0
  for done, move in sorted {
    invariant stock == sorted[..done].sum(each => each.count)
    invariant from == if done == 0 { now } else { max(now, sorted[done - 1].at) }
    invariant if levels.is_empty() {
      from == now
    } else {
      levels[0].from == now and levels[levels.size - 1].from < from
    }

    invariant every j in 0..levels.size {
      every i in 0..j { levels[i].from < levels[j].from }
    }

    invariant every level in levels {
      level.from >= now and level.stock == stock_at(moves, level.from)
    }

    invariant every i in 0..done {
      sorted[i].at <= now
        or sorted[i].at == from
        or any level in levels { level.from == sorted[i].at }
    }

    if move.at > from {
      proof adds_up(moves, sorted, done, from)
      levels.push(Level { from, stock })
      from = move.at
    }

    stock += move.count
  }

  proof adds_up(moves, sorted, sorted.size, from)
  levels.push(Level { from, stock })
  Timeline { now, moves: copy moves, stored: levels }
}

// Returns a moment at which the stock is below zero, or none if it never is.
pub fn Timeline.shortage(self) -> Moment? {
  claim if result is some(time) { time >= @now and stock_at(@moves, time) < 0 }
  claim if result is none {
    every time: Moment { time < @now or stock_at(@moves, time) >= 0 }
  } by {
    if time >= @now { prove stock_at(@moves, time) == @stock(@level_at(time)) }
  }

  for i in 0..@stored.size {
    if @stock(i) < 0 { return @stored[i].from }
  }

  none
}

// A change is harmless at a moment if it doesn't lower the stock, or leaves it at zero or above.
pub spec fn is_harmless_at(moves: [Move], change: [Move], time: Moment) -> Bool {
  stock_at(change, time) >= 0 or stock_at(moves, time) + stock_at(change, time) >= 0
}

// Returns whether these further moves are harmless at every moment from now on. That's so of a
// change that only helps with a shortage, even if it doesn't end it.
pub fn Timeline.can_absorb(self, change: [Move]) -> Bool {
  claim result == every time: Moment { time < @now or is_harmless_at(@moves, change, time) }

  // What the change takes stays the same from each of its moves until the next.
  for move in change {
    if not @can_absorb_from(change, max(move.at, @now)) { return false }
  }

  prove every time: Moment { time < @now or is_harmless_at(@moves, change, time) } by {
    if time >= @now and stock_at(change, time) < 0 {
      spec last = last_move(change, @now, time)
      prove any move in change { move.at <= time }
      prove any move in change { max(move.at, @now) == last }
      prove @can_absorb_from(change, last)
    }
  }

  true
}

// Tests the stretch from `from` until the change's next move.
fn Timeline.can_absorb_from(self, change: [Move], from: Moment) -> Bool {
  require from >= @now
  claim result == every time: Moment {
    time < from or not is_quiet(change, from, time) or is_harmless_at(@moves, change, time)
  }

  taken = -total_by(change, from)
  taken <= 0 or @has_at_least(taken, from, next_move(change, from))
}

// Returns whether the stock is at least `count` from one moment until another, or else for good.
pub fn Timeline.has_at_least(self, count: Int, from: Moment, until: Moment?) -> Bool {
  require from >= @now
  claim result == every time: Moment {
    time < from or (until is some(end) and time >= end) or stock_at(@moves, time) >= count
  }

  if until is some(end) and end <= from { return true }
  first = @level_at(from)
  for i in first..@stored.size {
    if until is some(end) and @stored[i].from >= end { break }
    if @stock(i) < count { return false }
  }

  prove every time: Moment {
    time < from or (until is some(end) and time >= end) or stock_at(@moves, time) >= count
  } by {
    if time >= from { prove stock_at(@moves, time) == @stock(@level_at(time)) }
  }

  true
}

// Returns the first moment from this one on at which there's no vehicle, if there is one.
pub fn Timeline.runs_out(self, from: Moment) -> Moment? {
  require from >= @now
  claim if result is some(end) { end >= from and stock_at(@moves, end) < 1 }
  claim every time: Moment {
    time < from or (result is some(end) and time >= end) or stock_at(@moves, time) >= 1
  } by {
    if time >= from { prove stock_at(@moves, time) == @stock(@level_at(time)) }
  }

  for i in @level_at(from)..@stored.size {
    if @stock(i) < 1 { return max(from, @stored[i].from) }
  }

  none
}

// Returns the earliest moment from which there's always a vehicle, up to and at this one, or else
// for good. It's none if there's no vehicle then.
pub fn Timeline.spare_since(self, through: Moment?) -> Moment? {
  require if through is some(end) { end >= @now }
  claim if result is some(since) {
    since >= @now and every time: Moment {
      time < since or (through is some(end) and time > end) or stock_at(@moves, time) >= 1
    }
  }

  last = if through is some(end) { @level_at(end) } else { @stored.size - 1 }
  var first = last + 1
  while first > 0 and @stock(first - 1) >= 1 { first -= 1 }
  if first <= last { @stored[first].from } else { none }
}

// The least that the stock is from one moment until a later one, or else for good.
pub fn Timeline.lowest(self, from: Moment, until: Moment?) -> Int {
  require from >= @now
  claim every time: Moment {
    time < from or (until is some(end) and time >= end) or stock_at(@moves, time) >= result
  } by {
    if time >= from { prove stock_at(@moves, time) == @stock(@level_at(time)) }
  }

  first = @level_at(from)
  var lowest = @stock(first)
  for i in first..@stored.size {
    invariant every j in first..i { @stock(j) >= lowest }

    if until is some(end) and @stored[i].from >= end { break }
    lowest = min(lowest, @stock(i))
  }

  lowest
}

// Adds a move. That's much quicker than making the timeline again.
pub fn Timeline.add(edit self, move: Move) {
  claim @now == old @now and @moves == old @moves + [move]

  from = max(move.at, @now)
  first = @level_at(from)
  @shift_cut(first)
  if @stored[first].from < from {
    @stored.insert(first + 1, Level { from, stock: @stored[first].stock })
    @shift_cut(first + 1)
  }

  @owed += move.count
  @moves.push(move)
}

fn Timeline.shift_cut(edit self, to: Int) {
  require 0 <= to <= @stored.size
  claim @cut == to and @now == old @now and @moves == old @moves
  claim @stored.size == (old @stored).size
    and every i in 0..@stored.size { @stored[i].from == (old @stored)[i].from }

  owed = @owed
  if to > @cut {
    for edit level in @stored[@cut..to] { level.stock += owed }
  } else {
    for edit level in @stored[to..@cut] { level.stock -= owed }
  }

  @cut = to
}

pub fn Timeline.add_all(edit self, moves: [Move]) {
  claim @now == old @now and @moves == old @moves + moves

  for move in moves { @add(move) }
}

// The position of the level that's in force at that time.
fn Timeline.level_at(self, time: Moment) -> Int {
  require time >= @now
  claim 0 <= result < @stored.size
  claim every i in 0..@stored.size { (@stored[i].from <= time) == (i <= result) }
  claim stock_at(@moves, time) == @stock(result)

  @stored.partition_point(level => level.from <= time) - 1
}

fn next_move(moves: [Move], after: Moment) -> Moment? {
  claim every time: Moment {
    is_quiet(moves, after, time) == not (result is some(at) and at <= time)
  }

  var next: Moment? = none
  for move in moves {
    if move.at > after { next = min(move.at, next else move.at) }
  }

  next
}

// The harm that `can_absorb` is there to stop: a branch that had enough never comes to have too
// few.
pub proof fn absorbing_leaves_no_shortage(timeline: Timeline, change: [Move], time: Moment) {
  require time >= timeline.now
  claim if timeline.shortage() is none and timeline.can_absorb(change) {
    stock_at(timeline.moves + change, time) >= 0
  }
}

fn total_by(moves: [Move], time: Moment) -> Int {
  claim result == stock_at(moves, time)

  var total = 0
  for move in moves {
    if move.at <= time { total += move.count }
  }

  total
}

// The running total of the sorted moves is the stock, once it has taken in all that are due.
proof fn adds_up(moves: [Move], sorted: [Move], done: Int, time: Moment) {
  require is_permutation(moves, sorted) and 0 <= done <= sorted.size
  require every i in 0..sorted.size { (sorted[i].at <= time) == (i < done) }
  claim stock_at(moves, time) == sorted[..done].sum(move => move.count)

  sum_same(sorted[..done], move => if move.at <= time { move.count } else { 0 }, move => move.count)
}

// The latest move up to `time`, or `start` if that's later.
spec fn last_move(moves: [Move], start: Moment, time: Moment) -> Moment {
  claim result >= start and (result == start or result <= time)
  claim result == start or any move in moves { move.at == result }
  claim every move in moves { move.at <= result or move.at > time }

  last = moves.last() else return start
  earlier = last_move(moves[..moves.size - 1], start, time)
  if earlier < last.at <= time { last.at } else { earlier }
}

spec fn is_quiet(moves: [Move], after: Moment, through: Moment) -> Bool {
  every move in moves { move.at <= after or move.at > through }
}
