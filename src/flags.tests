// Flagged trips that can only get a vehicle together, as when one brings back what another took.
import ./counter
import ./dispatch
import ./fleet { Fleet }
import ./itinerary { Itinerary }
import ./planner
import ./small_fleet { book, classes, fleet_of, hour, plan }
import ./stock { Pool }
import ./trip { Kind, Trip }

// Sends a compact on a round trip from hour 0 to hour 4.
fn send_out(edit fleet: Fleet, id: Str, plate: Str, branch: Str) {
  book(edit fleet, id, plan("compact", branch, branch, 0, 4))
  counter.pick_up(edit fleet, id, plate, hour(0))
}

fn delay(edit fleet: Fleet, id: Str, until: Int) {
  counter.delay(edit fleet, id, hour(until), hour(0))
}

// Makes this the latest promise, so that no booking has to give way to it.
fn promise_afresh(edit fleet: Fleet, id: Str) {
  itinerary = fleet.trips.get(id)?.itinerary else panic("there's no such trip")
  dispatch.change(edit fleet, id, itinerary, hour(0))
}

// North's one compact is out with A, and B is to take it south.
fn out_and_then_south() -> Fleet {
  var fleet = fleet_of([("compact", "north")])
  send_out(edit fleet, "A", "0", "north")
  book(edit fleet, "B", plan("compact", "north", "south", 6, 30))
  fleet
}

test "a ring of three trips gets its vehicle back" {
  var fleet = out_and_then_south()
  book(edit fleet, "C1", plan("compact", "south", "east", 32, 46))
  book(edit fleet, "C2", plan("compact", "east", "north", 48, 72))
  book(edit fleet, "D", plan("compact", "north", "north", 96, 120))
  delay(edit fleet, "A", 8)
  expect classes(fleet, ["B", "C1", "C2", "D"]) == "flagged flagged flagged compact"
  delay(edit fleet, "A", 4)
  expect classes(fleet, ["B", "C1", "C2", "D"]) == "compact compact compact compact"
}

test "a booking gets its vehicle back with the transfer that returns it" {
  var fleet = out_and_then_south()
  dispatch.transfer(edit fleet, "C", plan("compact", "south", "north", 48, 72), hour(0))
  book(edit fleet, "D", plan("compact", "north", "north", 96, 120))
  delay(edit fleet, "A", 8)
  expect classes(fleet, ["B", "C", "D"]) == "flagged flagged compact"
  delay(edit fleet, "A", 4)
  expect classes(fleet, ["B", "C", "D"]) == "compact compact compact"
}

test "a trip stays flagged once nothing would bring its vehicle back, unless it was promised first" {
  var fleet = out_and_then_south()
  book(edit fleet, "C", plan("compact", "south", "north", 48, 72))
  book(edit fleet, "D", plan("compact", "north", "north", 96, 120))
  is_first = each(false, true)
  if not is_first { promise_afresh(edit fleet, "B") }
  delay(edit fleet, "A", 8)
  dispatch.cancel(edit fleet, "C", hour(0))
  delay(edit fleet, "A", 4)
  expect classes(fleet, ["B", "D"]) == if is_first { "compact flagged" } else { "flagged compact" }
}

test "two trips that swap their branches' vehicles need both to be on time" {
  var fleet = fleet_of([("compact", "north"), ("compact", "south")])
  send_out(edit fleet, "N", "0", "north")
  send_out(edit fleet, "S", "1", "south")
  book(edit fleet, "P", plan("compact", "north", "south", 6, 30))
  book(edit fleet, "Q", plan("compact", "south", "north", 6, 30))
  for branch in ["north", "south"] {
    book(edit fleet, branch, plan("compact", branch, branch, 96, 120))
  }

  for id in ["P", "Q"] { promise_afresh(edit fleet, id) }
  for id in ["N", "S"] { delay(edit fleet, id, 8) }
  expect classes(fleet, ["P", "Q"]) == "flagged flagged"
  delay(edit fleet, "N", 4)
  expect classes(fleet, ["P", "Q"]) == "flagged flagged"
  delay(edit fleet, "S", 4)
  expect classes(fleet, ["P", "Q", "north", "south"]) == "compact compact compact compact"
}

test "two bookings are upgraded together" {
  var fleet = fleet_of([("compact", "north"), ("van", "north")])
  book(edit fleet, "B", plan("compact", "north", "south", 6, 30))
  book(edit fleet, "C", plan("compact", "south", "north", 48, 72))
  book(edit fleet, "D", plan("van", "north", "north", 96, 120))
  dispatch.retire_vehicle(edit fleet, "0", hour(0))
  expect classes(fleet, ["B", "C", "D"]) == "van van van"
}

test "of two trips that need the same one back, the earlier pickup gets the vehicle" {
  var fleet = fleet_of([("compact", "north"), ("compact", "north")])
  for plate in ["0", "1"] { send_out(edit fleet, "A{plate}", plate, "north") }
  book(edit fleet, "1 E", plan("compact", "north", "south", 7, 30))
  book(edit fleet, "2 B", plan("compact", "north", "south", 6, 30))
  book(edit fleet, "3 C", plan("compact", "south", "north", 48, 72))
  book(edit fleet, "4 D", plan("compact", "north", "north", 96, 120))
  for id in ["A0", "A1"] { delay(edit fleet, id, 8) }
  expect classes(fleet, ["1 E", "2 B", "3 C", "4 D"]) == "flagged flagged flagged compact"

  counter.take_back(edit fleet, "A0", "east", hour(0))
  delay(edit fleet, "A1", 4)
  expect classes(fleet, ["1 E", "2 B", "3 C", "4 D"]) == "flagged compact compact compact"
}

// Has these vehicles, and each of these branches needs one of its class at hour 96.
fn needed_later(vehicles: [(Str, Str)]) -> Fleet {
  var fleet = fleet_of(vehicles)
  for (class, branch) in vehicles {
    book(edit fleet, "{class} {branch}", plan(class, branch, branch, 96, 120))
  }

  fleet
}

// Adds these trips as flagged, and returns what each has once they've been offered what's spare.
fn offer(take fleet: Fleet, trips: [(Kind, Itinerary)]) -> Text {
  var ids = List<Text>(), pools = List<Pool>()
  for n, (kind, itinerary) in trips {
    trip = Trip { kind, itinerary, stage: :confirmed, assigned: none }
    ids.push(n.zero_pad(4))
    pools += trip.pools()
    fleet.trips.put(ids[n], trip)
  }

  planner.settle(edit fleet, pools, :other, hour(0))
  classes(fleet, ids.map(id => id[..]))
}

test "a trip is brought back by a later one, if that leaves room for someone ahead of both" {
  expect offer(needed_later([("compact", "north")]), [
    (:booking, plan("compact", "north", "south", 6, 30)),
    (:booking, plan("compact", "south", "south", 35, 40)),
    (:booking, plan("compact", "south", "north", 36, 72)),
    (each(:booking, :transfer), plan("compact", "south", "north", 48, 72)),
  ]) == "compact compact flagged compact"
}

test "a booking is chosen over a transfer to bring the vehicle back" {
  expect offer(needed_later([("compact", "north")]), [
    (:booking, plan("compact", "north", "south", 6, 30)),
    (:transfer, plan("compact", "south", "north", 36, 72)),
    (:booking, plan("compact", "south", "north", 48, 72)),
  ]) == "compact flagged compact"
}

test "a transfer in a swap gives way to a booking that's waiting for its vehicle" {
  is_awaited = each(false, true)
  var fleet = needed_later([("compact", "north"), ("compact", "south")])
  send_out(edit fleet, "A", "1", "south")
  expect offer(fleet, [
    (:booking, plan("compact", "south", "south", 3, if is_awaited { 10 } else { 4 })),
    (each(:booking, :transfer), plan("compact", "north", "south", 6, 30)),
    (:transfer, plan("compact", "south", "north", 6, 30)),
  ]) == if is_awaited { "flagged flagged flagged" } else { "flagged compact compact" }
}

test "when one transfer has to give way, another brings the vehicle back" {
  var fleet = needed_later([("compact", "north"), ("compact", "south")])
  send_out(edit fleet, "A", "1", "south")
  expect offer(fleet, [
    (:booking, plan("compact", "south", "south", 3, 25)),
    (:booking, plan("compact", "north", "south", 6, 30)),
    (:transfer, plan("compact", "north", "south", 7, 10)),
    (:transfer, plan("compact", "south", "north", 20, 60)),
    (:transfer, plan("compact", "south", "north", 48, 72)),
  ]) == "flagged compact flagged flagged compact"
}

test "nobody who can have their own class is upgraded for another's sake" {
  var fleet = needed_later([("van", "north")])
  dispatch.add_vehicle(edit fleet, "new", Pool { branch: "south", class: "compact" }, hour(0))
  expect offer(fleet, [
    (:booking, plan("compact", "north", "south", 6, 30)),
    (:booking, plan("compact", "south", "north", 48, 72)),
  ]) == "flagged compact"
}

test "bookings are upgraded to the lowest class that can be spared for them all" {
  trips: List<(Kind, Itinerary)> = [
    (:booking, plan("compact", "north", "south", 6, 30)),
    (:booking, plan("compact", "south", "north", 48, 72)),
  ]

  // The first could have the van alone.
  var fleet = needed_later([("sedan", "north")])
  dispatch.add_vehicle(edit fleet, "new", Pool { branch: "north", class: "van" }, hour(0))
  expect offer(fleet, trips) == "sedan sedan"

  // The second could have the sedan alone.
  fleet = needed_later([("van", "north")])
  dispatch.add_vehicle(edit fleet, "new", Pool { branch: "south", class: "sedan" }, hour(0))
  expect offer(fleet, trips) == "van van"
}

test "an upgrade goes with other upgrades, and not with a trip of the higher class" {
  (kind, class) =
    each((Kind.booking, "sedan"), (:booking, "van"), (:transfer, "van"), (:transfer, "compact"))
  expect offer(needed_later([("van", "north")]), [
    (:booking, plan("compact", "north", "south", 6, 30)),
    (kind, plan(class, "south", "north", 48, 72)),
  ]) == if class == "sedan" { "van van" } else { "flagged flagged" }
}

test "when one pair has the sedan, the van goes to the next pair, ahead of a later pickup" {
  expect offer(needed_later([("sedan", "north"), ("van", "north")]), [
    (:booking, plan("compact", "east", "east", 1, 2)),
    (:booking, plan("compact", "north", "south", 6, 30)),
    (:booking, plan("compact", "north", "south", 7, 30)),
    (:booking, plan("compact", "north", "north", 8, 30)),
    (:booking, plan("compact", "south", "north", 48, 72)),
    (:booking, plan("compact", "south", "north", 48, 72)),
  ]) == "flagged sedan van flagged sedan van"
}

test "a van isn't kept for someone who gets a sedan, at the cost of the next in line" {
  expect offer(needed_later([("sedan", "south"), ("van", "north"), ("van", "south")]), [
    (:booking, plan("compact", "north", "south", 6, 12)),
    (:booking, plan("compact", "south", "south", 7, 13)),
    (:booking, plan("compact", "south", "north", 8, 14)),
    (:booking, plan("compact", "south", "north", 20, 27)),
  ]) == "van sedan van flagged"
}

test "the vehicle of an upgrade that's taken back is offered from the top of the waiting order" {
  var fleet = needed_later([("van", "north")])
  for class in ["compact", "sedan"] {
    dispatch.add_vehicle(edit fleet, class, Pool { branch: "north", class }, hour(0))
  }

  dispatch.add_vehicle(edit fleet, "other", Pool { branch: "north", class: "sedan" }, hour(0))
  book(edit fleet, "B", plan("sedan", "north", "south", 6, 30))
  book(edit fleet, "U", plan("compact", "north", "north", 7, 30))
  book(edit fleet, "E", plan("sedan", "north", "north", 8, 30))
  book(edit fleet, "C", plan("sedan", "south", "north", 48, 72))
  for plate in ["compact", "sedan", "other"] { dispatch.retire_vehicle(edit fleet, plate, hour(0)) }
  expect classes(fleet, ["B", "U", "E", "C"]) == "flagged van flagged flagged"

  dispatch.add_vehicle(edit fleet, "new", Pool { branch: "north", class: "compact" }, hour(0))
  expect classes(fleet, ["B", "U", "E", "C"]) == "van compact flagged van"
}

test "a ring of hundreds of trips gets its vehicle, unless one of them is missing" {
  (class, is_whole) = (each("compact", "van"), each(true, false))
  var fleet = fleet_of([(class, "0")])
  book(edit fleet, "last", plan(class, "0", "0", 1_000, 1_001))
  trips = List.filled_by(if is_whole { 300 } else { 299 }, n => {
    (Kind.booking, plan("compact", "{n}", "{(n + 1) % 300}", 2 * n, 2 * n + 1))
  })

  expect offer(fleet, trips).words().all(has => has == if is_whole { class } else { "flagged" })
}

test "an upgrade that's taken back at one branch doesn't leave someone waiting at another" {
  var fleet = fleet_of([("van", "north"), ("van", "south"), ("compact", "north")])
  itinerary = plan("compact", "north", "north", 1, 2)
  fleet.trips.put("U", Trip { kind: :booking, itinerary, stage: :confirmed, assigned: "van" })
  expect offer(fleet, [
    (:booking, plan("van", "north", "north", 6, 30)),
    (:booking, plan("van", "south", "south", 6, 30)),
  ]) == "van van"
}

test "nobody counts on a flagged trip whose time has run out, even if its job hasn't run yet" {
  var fleet = out_and_then_south()
  south = Pool { branch: "south", class: "compact" }
  dispatch.add_vehicle(edit fleet, "old", south, hour(0))
  book(edit fleet, "C", plan("compact", "south", "north", 1, 3))
  book(edit fleet, "D", plan("compact", "north", "north", 96, 120))
  promise_afresh(edit fleet, "B")
  delay(edit fleet, "A", 8)
  dispatch.retire_vehicle(edit fleet, "old", hour(0))
  delay(edit fleet, "A", 4)
  expect classes(fleet, ["B", "C", "D"]) == "flagged flagged compact"

  dispatch.add_vehicle(edit fleet, "new", south, hour(3))
  dispatch.pass_deadline(edit fleet, "C", hour(3))
  expect classes(fleet, ["B", "D"]) == "flagged compact"
}
