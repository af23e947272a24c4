import ./dispatch
import ./small_fleet { book, classes, fleet_of, hour, plan }

test "a shortage is followed down a chain of one-way trips, and so is its cure" {
  var fleet = fleet_of([("van", "a")])
  book(edit fleet, "ann", plan("van", "a", "b", 1, 2))
  book(edit fleet, "bo", plan("van", "b", "c", 5, 6))
  book(edit fleet, "cy", plan("van", "c", "c", 9, 10))
  dispatch.cancel(edit fleet, "ann", hour(0))
  expect classes(fleet, ["bo", "cy"]) == "flagged flagged"

  dispatch.add_vehicle(edit fleet, "new", Pool { branch: "b", class: "van" }, hour(0))
  expect classes(fleet, ["bo", "cy"]) == "van van"
}

test "a hold goes without first, then the latest pickup, and then the latest to book" {
  var fleet = fleet_of([("van", "a"), ("van", "a"), ("van", "a"), ("van", "a")])
  book(edit fleet, "1", plan("van", "a", "a", 3, 9))
  book(edit fleet, "2", plan("van", "a", "a", 2, 9))
  book(edit fleet, "3", plan("van", "a", "a", 2, 9))
  dispatch.hold(edit fleet, "4", plan("van", "a", "a", 1, 9), hour(0))

  for plate, expected in [
    "van van van flagged",
    "flagged van van flagged",
    "flagged van flagged flagged",
  ] {
    dispatch.retire_vehicle(edit fleet, "{plate}", hour(0))
    expect classes(fleet, ["1", "2", "3", "4"]) == expected
  }

  expect dispatch.confirm(edit fleet, "4", hour(0)) fails e and e.client_code() == "no_vehicle"
}

test "a new hold can't take the vehicle that a flagged booking is waiting for" {
  var fleet = fleet_of([("van", "a"), ("van", "b")])
  book(edit fleet, "ann", plan("van", "a", "a", 1, 9))
  book(edit fleet, "bo", plan("van", "b", "a", 1, 2))
  dispatch.retire_vehicle(edit fleet, "0", hour(0))
  expect classes(fleet, ["ann"]) == "flagged"

  expect not dispatch.can_hold(fleet, plan("van", "a", "a", 5, 6), hour(0))
  expect dispatch.can_hold(fleet, plan("van", "a", "a", 10, 11), hour(0))
  dispatch.change(edit fleet, "ann", plan("van", "a", "a", 3, 9), hour(0))
  expect classes(fleet, ["ann"]) == "van"
}
