import ./counter
import ./dispatch
import ./small_fleet { book, classes, fleet_of, hour, plan, ranked }

test "a shortage is followed down a chain of one-way trips, and so is its cure" {
  var fleet = fleet_of([("van", "a")])
  book(edit fleet, "ann", plan("van", "a", "b", 1, 2))
  book(edit fleet, "bo", plan("van", "b", "c", 5, 6))
  book(edit fleet, "cy", plan("van", "c", "c", 9, 10))
  dispatch.cancel(edit fleet, "ann", hour(0))
  expect classes(fleet, ["bo", "cy"]) == "flagged flagged"

  dispatch.add_vehicle(edit fleet, "new", Pool { branch: "b", class: "van" }, hour(0))
  expect classes(fleet, ["bo", "cy"]) == "van van"
}

test "a hold goes without first, then the latest pickup, and then the latest to book" {
  var fleet = fleet_of([("van", "a"), ("van", "a"), ("van", "a"), ("van", "a")])
  book(edit fleet, "1", plan("van", "a", "a", 3, 9))
  book(edit fleet, "2", plan("van", "a", "a", 2, 9))
  book(edit fleet, "3", plan("van", "a", "a", 2, 9))
  dispatch.hold(edit fleet, "4", plan("van", "a", "a", 1, 9), hour(0))

  for plate, expected in [
    "van van van flagged",
    "flagged van van flagged",
    "flagged van flagged flagged",
  ] {
    dispatch.retire_vehicle(edit fleet, "{plate}", hour(0))
    expect classes(fleet, ["1", "2", "3", "4"]) == expected
  }

  expect dispatch.confirm(edit fleet, "4", hour(0)) fails e and e.client_code() == "no_vehicle"
}

test "a new hold can't take the vehicle that a flagged booking is waiting for" {
  var fleet = fleet_of([("van", "a"), ("van", "b")])
  book(edit fleet, "ann", plan("van", "a", "a", 1, 9))
  book(edit fleet, "bo", plan("van", "b", "a", 1, 2))
  dispatch.retire_vehicle(edit fleet, "0", hour(0))
  expect classes(fleet, ["ann"]) == "flagged"

  expect not dispatch.can_hold(fleet, plan("van", "a", "a", 5, 6), hour(0))
  expect dispatch.can_hold(fleet, plan("van", "a", "a", 10, 11), hour(0))
  dispatch.change(edit fleet, "ann", plan("van", "a", "a", 3, 9), hour(0))
  expect classes(fleet, ["ann"]) == "van"
}

test "an upgrade is the lowest class that nobody else needs, and lasts only while it's needed" {
  var fleet = fleet_of([("compact", "a"), ("sedan", "a"), ("van", "a")])
  book(edit fleet, "ann", plan("compact", "a", "a", 1, 5))
  book(edit fleet, "bo", plan("sedan", "a", "a", 5, 9))
  dispatch.retire_vehicle(edit fleet, "0", hour(0))
  expect classes(fleet, ["ann", "bo"]) == "van sedan"

  dispatch.cancel(edit fleet, "bo", hour(0))
  expect classes(fleet, ["ann"]) == "sedan"
  dispatch.add_vehicle(edit fleet, "new", Pool { branch: "a", class: "compact" }, hour(0))
  expect classes(fleet, ["ann"]) == "compact"
}

test "a one-way upgrade doesn't take a vehicle that's needed long after" {
  var fleet = fleet_of([("compact", "a"), ("van", "a")])
  book(edit fleet, "ann", plan("compact", "a", "b", 1, 2))
  book(edit fleet, "bo", plan("van", "a", "a", 9_000, 9_001))
  dispatch.retire_vehicle(edit fleet, "0", hour(0))
  expect classes(fleet, ["ann", "bo"]) == "flagged van"
}

test "whoever was counting on an upgraded trip's vehicle gets the one that it brings" {
  var fleet = fleet_of([("compact", "a"), ("van", "a")])
  book(edit fleet, "ann", plan("compact", "a", "b", 1, 2))
  book(edit fleet, "bo", plan("compact", "b", "b", 5, 6))
  dispatch.retire_vehicle(edit fleet, "0", hour(0))
  expect classes(fleet, ["ann", "bo"]) == "van van"
}

test "an earlier pickup is upgraded if that saves flagging a later one" {
  var fleet = fleet_of([("compact", "a"), ("compact", "a"), ("van", "a")])
  book(edit fleet, "ann", plan("compact", "a", "a", 1, 3))
  book(edit fleet, "bo", plan("compact", "a", "a", 2, 20))
  book(edit fleet, "cy", plan("van", "a", "a", 10, 11))
  dispatch.retire_vehicle(edit fleet, "0", hour(0))
  expect classes(fleet, ["ann", "bo", "cy"]) == "van compact van"
}

test "an upgrade gives way to someone who booked that class, who is never downgraded" {
  var fleet = fleet_of([("compact", "a"), ("van", "a"), ("van", "a")])
  book(edit fleet, "ann", plan("compact", "a", "a", 1, 5))
  book(edit fleet, "bo", plan("van", "a", "a", 2, 5))
  for plate in ["0", "1"] { dispatch.retire_vehicle(edit fleet, plate, hour(0)) }
  expect classes(fleet, ["ann", "bo"]) == "flagged van"

  dispatch.retire_vehicle(edit fleet, "2", hour(0))
  dispatch.add_vehicle(edit fleet, "new", Pool { branch: "a", class: "sedan" }, hour(0))
  expect classes(fleet, ["ann", "bo"]) == "sedan flagged"
}

test "upgrades follow a change of rank, and an equal rank isn't one" {
  var fleet = fleet_of([("sedan", "a"), ("van", "a"), ("compact", "a")])
  book(edit fleet, "ann", plan("sedan", "a", "a", 1, 5))
  dispatch.retire_vehicle(edit fleet, "0", hour(0))
  expect classes(fleet, ["ann"]) == "van"

  dispatch.set_class(edit fleet, "van", ranked(1), hour(0))
  expect classes(fleet, ["ann"]) == "flagged"
  dispatch.set_class(edit fleet, "compact", ranked(5), hour(0))
  expect classes(fleet, ["ann"]) == "compact"
}

test "a chain of upgrades that's too long for one change is taken back later, for whoever needs it" {
  var fleet = fleet_of([("compact", "a"), ("van", "a")])
  for n in 0..400 {
    (from, to) = if n % 2 == 0 { ("a", "b") } else { ("b", "a") }
    book(edit fleet, n.zero_pad(3), plan("compact", from, to, 2 * n + 1, 2 * n + 2))
  }

  // The chain gets the van, which Ann is waiting for during its first trip.
  dispatch.retire_vehicle(edit fleet, "0", hour(0))
  itinerary = plan("van", "a", "a", 1, 2)
  fleet.trips.put("ann", Trip { kind: :booking, itinerary, stage: :confirmed, assigned: none })

  for branch in ["b", "a"] {
    dispatch.add_vehicle(edit fleet, branch, Pool { branch, class: "compact" }, hour(0))
  }

  expect classes(fleet, ["000", "399", "ann"]) == "van compact flagged"
  while fleet.postponed.all().keys().first() is some(branch) {
    dispatch.resume_offers(edit fleet, branch, hour(0))
  }

  expect fleet.waiting_trips().is_empty()
}

test "a transfer gives way to a customer, unless another is counting on it, and is never upgraded" {
  for is_needed in [false, true] {
    var fleet = fleet_of([("compact", "a"), ("compact", "a"), ("van", "a")])
    dispatch.transfer(edit fleet, "move", plan("compact", "a", "b", 1, 2), hour(0))
    book(edit fleet, "ann", plan("compact", "a", "a", 5, 9))
    book(edit fleet, "bo", plan("van", "a", "a", 5, 9))
    if is_needed { book(edit fleet, "cy", plan("compact", "b", "b", 5, 9)) }
    dispatch.retire_vehicle(edit fleet, "0", hour(0))
    expect classes(fleet, ["move", "ann"])
      == if is_needed { "compact flagged" } else { "flagged compact" }

    dispatch.cancel(edit fleet, "bo", hour(0))
    expect classes(fleet, ["move", "ann"])
      == if is_needed { "compact van" } else { "flagged compact" }
  }
}

test "trips from before promises had numbers count as they were made, ahead of new promises" {
  var fleet = fleet_of([("van", "a"), ("van", "b"), ("van", "b")])
  for (id, starts) in [("2", 12), ("3", 11)] {
    itinerary = plan("van", "a", "a", starts, 20)
    fleet.trips.put(id, Trip { kind: :booking, itinerary, stage: :confirmed, assigned: "van" })
  }

  for id in ["in 1", "in 2"] { book(edit fleet, id, plan("van", "b", "a", 1, 2)) }
  book(edit fleet, "1", plan("van", "a", "a", 10, 20))
  dispatch.cancel(edit fleet, "in 1", hour(0))
  expect classes(fleet, ["1", "2", "3"]) == "flagged van van"
  dispatch.cancel(edit fleet, "in 2", hour(0))
  expect classes(fleet, ["1", "2", "3"]) == "flagged van flagged"
}

test "a latecomer doesn't get my vehicle when the shortage that flagged me turns out to be over" {
  var fleet = fleet_of([("compact", "a"), ("van", "a"), ("van", "b")])
  book(edit fleet, "in", plan("van", "b", "a", 1, 5))
  book(edit fleet, "cy", plan("van", "a", "a", 45, 50))
  book(edit fleet, "di", plan("van", "a", "a", 31, 52))
  book(edit fleet, "ann", plan(each("van", "compact"), "a", "a", 27, 35))
  dispatch.retire_vehicle(edit fleet, "0", hour(0))
  book(edit fleet, "bo", plan("van", "a", "a", 24, 29))

  // Bo goes without at 27, Ann at 31 and Di at 45. That leaves room for one of Ann and Bo.
  dispatch.cancel(edit fleet, "in", hour(0))
  expect classes(fleet, ["cy", "di", "ann", "bo"]) == "van flagged van flagged"
}

test "nor does a flagged latecomer, when another trip brings the canceled one's vehicle" {
  var fleet = fleet_of([("van", "b"), ("van", "c")])
  book(edit fleet, "in", plan("van", "b", "a", 10, 15))
  book(edit fleet, "ann", plan("van", "a", "a", 30, 50))
  book(edit fleet, "bo 1", plan("van", "c", "b", 1, 5))
  book(edit fleet, "bo 2", plan("van", "b", "a", 10, 15))
  book(edit fleet, "bo 3", plan("van", "a", "a", 29, 49))
  for id in ["bo 1", "in"] { dispatch.cancel(edit fleet, id, hour(0)) }
  expect classes(fleet, ["ann", "bo 2", "bo 3"]) == "van van flagged"
}

test "a vehicle that a cancellation frees goes by the waiting order, and not by promise" {
  var fleet = fleet_of([("van", "a"), ("van", "a"), ("van", "a")])
  for (id, starts) in [("ann", 20), ("bo", 30), ("cy", 29)] {
    book(edit fleet, id, plan("van", "a", "a", starts, 50))
  }

  for plate in ["0", "1"] { dispatch.retire_vehicle(edit fleet, plate, hour(0)) }
  dispatch.cancel(edit fleet, "ann", hour(0))
  expect classes(fleet, ["bo", "cy"]) == "flagged van"
}

test "if my vehicle is offered to someone who was promised before me, I take nobody else's" {
  var fleet = fleet_of([("van", "a"), ("van", "a"), ("van", "a"), ("van", "b")])
  book(edit fleet, "in", plan("van", "b", "a", 1, 30))
  for (id, starts, ends) in [
    ("waiting", 24, 29),
    ("cy", 45, 50),
    ("di", 31, 52),
    ("ed", 31, 52),
    ("ann", 23, 35),
    ("bo", 20, 29),
  ] {
    dispatch.hold(edit fleet, id, plan("van", "a", "a", starts, ends), hour(0))
    if id != "ann" { dispatch.confirm(edit fleet, id, hour(0)) }
  }

  _ = fleet.trips.update("waiting", trip => trip.assigned = none)
  dispatch.retire_vehicle(edit fleet, "0", hour(0))
  expect classes(fleet, ["waiting", "ed", "ann", "bo"]) == "flagged van van van"

  // Ann goes without at 31 and Ed at 45. The stock isn't short while Bo has his van.
  dispatch.cancel(edit fleet, "in", hour(0))
  expect classes(fleet, ["waiting", "ed", "ann", "bo"]) == "van flagged flagged van"
}

test "once a change has no time left, upgrades are left to the job, but booked classes aren't" {
  var fleet = fleet_of([("compact", "a"), ("compact", "b"), ("van", "b")])
  for branch in ["a", "b"] {
    itinerary = plan("compact", branch, branch, 1, 5)
    for n in 0..2 { put_booking(edit fleet, "{branch}{n}", itinerary, none, n) }
  }

  var planner = Planner(["a", "b"].map(branch => Pool { branch, class: "compact" }), hour(0))
  planner.effort.saves = effort.max_saves
  planner.offer_all(edit fleet)
  expect classes(fleet, ["a0", "a1", "b0", "b1"]) == "compact flagged compact flagged"

  for branch in fleet.postponed.all().keys() { dispatch.resume_offers(edit fleet, branch, hour(0)) }
  expect classes(fleet, ["a0", "a1", "b0", "b1"]) == "compact flagged compact van"
}

// A compact is out until 9, and Ann is flagged for 5 to 30. Her promise is number 5.
fn ann_is_waiting(vehicles: [(Str, Str)]) -> Fleet {
  var fleet = fleet_of(vehicles)
  book(edit fleet, "out", plan("compact", "a", "a", 0, 9))
  counter.pick_up(edit fleet, "out", "0", hour(0))
  put_booking(edit fleet, "ann", plan("compact", "a", "a", 5, 30), none, 5)
  fleet
}

fn put_booking(edit fleet: Fleet, id: Str, itinerary: Itinerary, assigned: Text?, promise: Int) {
  fleet.trips.put(id, Trip { kind: :booking, itinerary, stage: :confirmed, assigned, promise })
}

test "a latecomer who gives way is upgraded if a higher class can be spared" {
  var fleet = ann_is_waiting([("compact", "a"), ("van", "a")])
  book(edit fleet, "van", plan("van", "a", "a", 1, 8))
  put_booking(edit fleet, "cyd", plan("compact", "a", "a", 10, 40), "compact", 6)
  counter.delay(edit fleet, "out", hour(4), hour(0))
  expect classes(fleet, ["ann", "cyd", "van"]) == "compact van van"
}

test "an upgraded latecomer gives way too" {
  var fleet = ann_is_waiting([("compact", "a")])
  dispatch.set_class(edit fleet, "mini", ranked(-1), hour(0))
  put_booking(edit fleet, "cyd", plan("mini", "a", "a", 10, 40), "compact", 6)
  counter.delay(edit fleet, "out", hour(4), hour(0))
  expect classes(fleet, ["ann", "cyd"]) == "compact flagged"
}

test "nobody gives way if two trips are in the way, or for a hold, or for a vehicle that's no sooner" {
  var fleet = ann_is_waiting([("compact", "a")])
  put_booking(edit fleet, "cyd", plan("compact", "a", "a", 12, 20), "compact", 6)
  why = each("two", "hold", "same", "later")
  match why {
    "two" => put_booking(edit fleet, "dee", plan("compact", "a", "a", 25, 40), "compact", 7)
    "hold" => _ = fleet.trips.update("ann", trip => trip.stage = :held(hour(1)))
    else => _ = fleet.trips.update("ann", trip => trip.itinerary.starts = hour(11))
  }

  due = match why {
    "same" => 9
    "later" => 10
    else => 4
  }

  counter.delay(edit fleet, "out", hour(due), hour(0))
  expect classes(fleet, ["ann", "cyd"]) == "flagged compact"
}

test "with under two hundred waiting, each of them is given way to, though the planner is hurried" {
  set_time_limit(120s)
  var fleet = ann_is_waiting([("compact", "a")])
  for n in 0..150 {
    put_booking(edit fleet, "first {n}", plan("compact", "a", "a", 40 + 8 * n, 44 + 8 * n), none, 6)
    put_booking(
      edit fleet,
      "later {n}",
      plan("compact", "a", "a", 41 + 8 * n, 45 + 8 * n),
      "compact",
      7,
    )
  }

  counter.delay(edit fleet, "out", hour(4), hour(0))
  flagged = fleet.waiting_trips().keys()
  expect flagged.size == 150 and flagged.all(id => id.starts_with("later"))
}
