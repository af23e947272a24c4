// The store refuses a change that takes too long, so the planner counts its work, and hurries once
// it has done a lot. Each way in which it does is a method here.

// Each round and each plan goes through everyone who's waiting.
const max_visits = 50_000
const long_queue = 200

// Most of the time for a very long chain is the store's, which goes by the trips that are changed.
pub const max_saves = 16_000

pub data Effort {
  visits: Int = 0,  // how many waiting trips it has gone through, with repeats
  saves: Int = 0,   // how many times it has changed a trip
}

fn Effort.is_hurried(self) -> Bool { @visits >= max_visits }

// A round keeps a plan that's out of date for as long as it works. That can only affect the order,
// since the last round serves nobody, and so its plans are fresh.
pub fn Effort.keeps_stale_plans(self) -> Bool { @is_hurried() }

// Later rounds serve only flagged trips, and a job takes back the other upgrades. A chain of those
// may only be given up from its end, one in each round.
pub fn Effort.postpones_taking_back(self) -> Bool { @is_hurried() }

// There's no time to flag each trip of a very long chain and then upgrade it too, so that job makes
// the rest of the upgrades.
pub fn Effort.postpones_upgrades(self) -> Bool { @saves >= max_saves }

// If this many trips are waiting, no more give way to a booking, since that takes a round for each.
pub fn Effort.skips_giving_way(self, waiting: Int) -> Bool {
  @is_hurried() and waiting >= long_queue
}

// When a cancellation has given vehicles back, the offers that follow aren't reviewed in their
// turn.
pub fn Effort.skips_further_reviews(self) -> Bool { @is_hurried() }
