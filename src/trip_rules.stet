// The rules about how a trip goes from one stage to the next, and who may take it there.
part of state

inline fn check_stages(before: State, after: State, edit tx: Tx) {
  by_the_right_person = after.fleet.trips.all_changes(
    before.fleet.trips,
    (id, old_trip, new_trip) => {
      is_own = before.bookings.get(id)?.owner == tx.user_id
      match (old_trip?.kind, old_trip?.stage, new_trip?.stage) {
        (some(:booking), some(:held(_)), some(:confirmed)) => is_own
        (some(:booking), _, some(:canceled)) => is_own or tx.role >= access.agent_role
        else => true
      }
    },
  )

  kept_person = tx.keeps_rule(
    "only its customer confirms a booking, and only they or staff cancel it",
    by_the_right_person,
  )
  proved require kept_person

  in_order = after.fleet.trips.all_changes(before.fleet.trips, (_, old_trip, new_trip) => {
    may_follow(old_trip, new_trip, tx.now)
  })

  kept_order = tx.keeps_rule("a trip's stages come in order", in_order)
  proved require kept_order

  only_managers = tx.role >= access.manager_role
    or after.fleet.trips.all_changes(before.fleet.trips, (_, old_trip, new_trip) => {
      new_trip?.kind != some(:transfer)
        or (old_trip?.itinerary == new_trip?.itinerary and new_trip?.stage != some(:canceled))
    })

  tx.guard_rule("only a manager schedules or cancels a transfer", only_managers)
}

inline fn check_counter(before: State, after: State, edit tx: Tx) {
  only_staff = tx.role >= access.agent_role or leaves_counter_alone(before, after, tx.now)
  tx.guard_rule("only staff record a pickup, a delay or a return", only_staff)

  in_given_class = after.fleet.trips.all_changes(before.fleet.trips, (_, old_trip, new_trip) => {
    plate = plate_out(new_trip) else return true
    (new_trip?.assigned == old_trip?.assigned
        or is_upgraded_at_pickup(before.fleet, old_trip, new_trip))
      and (plate_out(old_trip) == plate
        or after.fleet.vehicles.get(plate)?.class == new_trip?.assigned)
  })

  kept_class = tx.keeps_rule(
    "a trip leaves in the class that it was given, or a booking in a higher one",
    in_given_class,
  )
  proved require kept_class

  tx.guard_rule("a vehicle is on one trip at a time", is_lent_once(before.fleet, after.fleet))
}

fn leaves_counter_alone(before: State, after: State, now: Moment) -> Bool {
  extended = extensions(before, after)
  after.fleet.trips.all_changes(before.fleet.trips, (id, old_trip, new_trip) => {
    is_same_at_counter(old_trip, new_trip, extended.has(id), now)
  })
}

// A hold gets 15 minutes and never any more. Nothing runs out before its time, or anyone could end
// a booking that way. A trip keeps its kind, since that decides which rules apply to it.
fn may_follow(before: Trip?, after: Trip?, now: Moment) -> Bool {
  next = after else return false
  previous = before else return match next.kind {
    :booking => next.stage is :held(until) and until <= now + 15m
    :transfer => next.stage is :confirmed
  }

  next.kind == previous.kind and match (previous.stage, next.stage) {
    (:held(until), :held(next_until)) => next_until <= until
    (:held(until), :confirmed) => now < until
    (:held(_), :expired) | (:confirmed, :lapsed) => previous.is_past_deadline(now)
    (:held(_) | :confirmed, :canceled) => true
    (:confirmed, :confirmed | :picked_up(_)) => true
    (:picked_up(_), :picked_up(_) | :returned(_)) => true
    else => false
  }
}

fn plate_out(trip: Trip?) -> Text? {
  if trip?.stage is some(:picked_up(outing)) { outing.plate } else { none }
}

fn is_out(state: State, id: Str) -> Bool { plate_out(state.fleet.trips.get(id)) is not none }

// A booking is being picked up, in a class that ranks above the one that it was assigned.
fn is_upgraded_at_pickup(fleet: Fleet, before: Trip?, after: Trip?) -> Bool {
  before is some(Trip { kind: :booking, stage: :confirmed, assigned: some(had), .. })
    and after is some(Trip { stage: :picked_up(_), assigned: some(has), .. })
    and fleet.classes.get(had) is some(low)
    and fleet.classes.get(has) is some(high)
    and high.rank > low.rank
}

// A vehicle that's overdue or extended is expected later without an agent's word.
fn is_same_at_counter(before: Trip?, after: Trip?, is_extended: Bool, now: Moment) -> Bool {
  some(:picked_up(was)) = before?.stage else return plate_out(after) is none
  if is_extended {
    return after is some(trip) and trip.stage == :picked_up(was.extended_to(trip.itinerary.ends))
  }

  after?.stage == before?.stage
    or (now >= was.expected and after?.stage == some(:picked_up(was.overdue(now))))
}

// A trip that's out has a vehicle that names that trip, and so no other.
fn is_lent_once(before: Fleet, after: Fleet) -> Bool {
  has_its_vehicle = after.trips.all_changes(before.trips, (id, _, new_trip) => {
    plate = plate_out(new_trip) else return true
    after.vehicles.get(plate)?.place == some(:out(id))
  })

  has_its_vehicle
    and after.vehicles.all_changes(before.vehicles, (plate, old_vehicle, new_vehicle) => {
      some(:out(id)) = old_vehicle?.place else return true
      new_vehicle?.place == old_vehicle?.place or plate_out(after.trips.get(id)) != plate
    })
}
