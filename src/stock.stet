// Projects the stock of one class at one branch through time.

// Stock is counted separately for each class at each branch.
pub data Pool { branch: Text, class: Text }
pub Pool is Ordered

// A vehicle becomes ready at the branch (1) or leaves it (-1).
pub data Move { at: Moment, count: Step }
pub type Step = Int where -1 <= it <= 1

// What "projected stock" means. A vehicle that's ready at a moment can leave at that same moment.
pub spec fn stock_at(moves: [Move], time: Moment) -> Int {
  moves.sum(move => if move.at <= time { move.count } else { 0 })
}

// The stock from this moment until the next level's.
pub data Level { from: Moment, stock: Int }

// The stock from `now` on. It has a level for now, and one for each later time that has a move.
pub type Timeline {
  pub readonly now: Moment,
  pub readonly moves: List<Move>,
  pub readonly levels: List<Level>,
}
  claim every level in @levels {
    level.from >= @now and level.stock == stock_at(@moves, level.from)
  }
  claim every i in 1..@levels.size { @levels[i - 1].from < @levels[i].from }
  claim @levels.size > 0 and @levels[0].from == @now
  claim every move in @moves {
    move.at <= @now or any level in @levels { level.from == move.at }
  }

pub fn Timeline.new(moves: [Move], now: Moment) -> Timeline {
  claim result.now == now and result.moves == moves

  sorted = moves.sorted_by(move => move.at)
  var levels = List<Level>(), from = now, stock = 0
  for done, move in sorted {
    invariant stock == sorted[..done].sum(each => each.count)
    invariant from == if done == 0 { now } else { max(now, sorted[done - 1].at) }
    invariant if levels.is_empty() {
      from == now
    } else {
      levels[0].from == now and levels[levels.size - 1].from < from
    }

    invariant every i in 1..levels.size { levels[i - 1].from < levels[i].from }
    invariant every level in levels {
      level.from >= now and level.stock == stock_at(moves, level.from)
    }

    invariant every i in 0..done {
      sorted[i].at <= now
        or sorted[i].at == from
        or any level in levels { level.from == sorted[i].at }
    }

    if move.at > from {
      proof adds_up(moves, sorted, done, from)
      levels.push(Level { from, stock })
      from = move.at
    }

    stock += move.count
  }

  proof adds_up(moves, sorted, sorted.size, from)
  levels.push(Level { from, stock })
  Timeline { now, moves: copy moves, levels }
}

// Returns a moment at which the stock is below zero, or none if it never is.
pub fn Timeline.shortage(self) -> Moment? {
  claim if result is some(time) { time >= @now and stock_at(@moves, time) < 0 }
  claim if result is none {
    every time: Moment { time < @now or stock_at(@moves, time) >= 0 }
  } by {
    if time >= @now { same_since_last_move(@moves, [], @now, time) }
  }

  @levels.first_where(level => level.stock < 0)?.from
}

// A change is harmless at a moment if it doesn't lower the stock, or leaves it at zero or above.
pub spec fn is_harmless_at(moves: [Move], change: [Move], time: Moment) -> Bool {
  stock_at(change, time) >= 0 or stock_at(moves, time) + stock_at(change, time) >= 0
}

// Returns whether these further moves are harmless at every moment from now on. That's so of a
// change that only helps with a shortage, even if it doesn't end it.
pub fn Timeline.can_absorb(self, change: [Move]) -> Bool {
  claim result == every time: Moment { time < @now or is_harmless_at(@moves, change, time) }

  for level in @levels {
    if is_overdrawn(level.stock, total_by(change, level.from)) { return false }
  }

  for move in change {
    time = max(move.at, @now)
    if is_overdrawn(total_by(@moves, time), total_by(change, time)) { return false }
  }

  prove every time: Moment { time < @now or is_harmless_at(@moves, change, time) } by {
    if time >= @now { same_since_last_move(@moves, change, @now, time) }
  }

  true
}

// The harm that `can_absorb` is there to stop: a branch that had enough never comes to have too
// few.
pub proof fn absorbing_leaves_no_shortage(timeline: Timeline, change: [Move], time: Moment) {
  require time >= timeline.now
  claim if timeline.shortage() is none and timeline.can_absorb(change) {
    stock_at(timeline.moves + change, time) >= 0
  }
}

fn is_overdrawn(stock: Int, difference: Int) -> Bool { difference < 0 and stock + difference < 0 }

pub fn total_by(moves: [Move], time: Moment) -> Int {
  claim result == stock_at(moves, time)

  var total = 0
  for move in moves {
    if move.at <= time { total += move.count }
  }

  total
}

// The running total of the sorted moves is the stock, once it has taken in all that are due.
proof fn adds_up(moves: [Move], sorted: [Move], done: Int, time: Moment) {
  require is_permutation(moves, sorted) and 0 <= done <= sorted.size
  require every i in 0..sorted.size { (sorted[i].at <= time) == (i < done) }
  claim stock_at(moves, time) == sorted[..done].sum(move => move.count)

  permutation_sum(moves, sorted, move => if move.at <= time { move.count } else { 0 })
  sum_same(sorted[..done], move => if move.at <= time { move.count } else { 0 }, move => move.count)
  sum_same(sorted[done..], move => if move.at <= time { move.count } else { 0 }, _ => 0)
  prove sorted == sorted[..done] + sorted[done..]
}

// The latest move up to `time`, or `start` if that's later.
spec fn last_move(moves: [Move], start: Moment, time: Moment) -> Moment {
  claim result >= start and (result == start or result <= time)
  claim result == start or any move in moves { move.at == result }
  claim every move in moves { move.at <= result or move.at > time }

  last = moves.last() else return start
  earlier = last_move(moves[..moves.size - 1], start, time)
  if earlier < last.at <= time { last.at } else { earlier }
}

// Stock only changes at a move, so testing now and each move's time tests every moment.
proof fn same_since_last_move(moves: [Move], change: [Move], now: Moment, time: Moment) {
  require now <= time

  spec last = last_move(change, last_move(moves, now, time), time)
  claim stock_at(moves, time) == stock_at(moves, last)
  claim stock_at(change, time) == stock_at(change, last)

  sum_same(
    moves,
    move => if move.at <= time { move.count } else { 0 },
    move => if move.at <= last { move.count } else { 0 },
  )
  sum_same(
    change,
    move => if move.at <= time { move.count } else { 0 },
    move => if move.at <= last { move.count } else { 0 },
  )
}
