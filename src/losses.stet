// Keeps the offers that follow a cancellation from giving anyone's vehicle to a latecomer.
//
// A shortage that flags a booking can end later in the same change, as when a longer trip is
// flagged too. The waiting order may then offer that booking's vehicle to one promised after it.
part of planner

// The shortage for which a cancellation flagged a booking.
data Loss { pool: Pool, time: Moment }

// Call this after the offers. Giving vehicles back leads to more offers, which are reviewed in turn
// if there's time.
fn Planner.review_losses(edit self, edit fleet: Fleet) {
  proved require @is_current(fleet)
  claim only_reassigns(old fleet, fleet) and overbooks_nothing(old fleet, fleet, old @now())

  loop {
    invariant only_reassigns(old fleet, fleet) and overbooks_nothing(old fleet, fleet, @now())

    doubtful = @doubtful_losses(fleet)
    if doubtful.is_empty() { return }
    @give_back(edit fleet, doubtful)
    @offer_all(edit fleet)
    if @effort.skips_further_reviews() { return }
  }
}

// Returns the bookings that have a case for getting their vehicle back, with its class. Each has
// one try for each shortage, so the tries end.
fn Planner.doubtful_losses(edit self, fleet: Fleet) -> List<(Text, Text)> {
  proved require @is_current(fleet)
  claim @now() == old @now() and @is_current(fleet)
  claim every (id, class) in result { ledger.may_get(fleet, id, class) }

  var doubtful = List<(Text, Text)>()
  for id, loss in copy @losses {
    trip = fleet.known_trip(id)
    if trip.is_flagged()
        and not trip.is_past_deadline(@now())
        and @classes_for(fleet, trip).has(loss.pool.class)
        and not @is_still_fair(fleet, id, trip, loss)
        and @retried.add((id, loss.time)) {
      doubtful.push((id, loss.pool.class))
    }
  }

  doubtful
}

// Whether all of the stock's vehicles at that moment are with trips that were promised earlier.
fn Planner.is_still_fair(edit self, fleet: Fleet, id: Str, trip: Trip, loss: Loss) -> Bool {
  proved require @is_current(fleet)
  claim @now() == old @now() and @is_current(fleet)

  stock = @stocks.of(fleet, loss.pool)
  stock.promised.runs_out(loss.time) == loss.time and not stock.departures.any((other, holder) => {
    holder.has_vehicle_at(loss.time)
      and promise_order(other, holder.promise) > promise_order(id, trip.promise)
  })
}

// Gives these bookings their vehicles back, and ends the shortages that follow by the order of
// promise. Only trips that were flagged before go without, since there's room for all the others.
fn Planner.give_back(edit self, edit fleet: Fleet, bookings: [(Text, Text)]) {
  proved require @is_current(fleet)
    and every (id, class) in bookings { ledger.may_get(fleet, id, class) }
  claim @now() == old @now() and @is_current(fleet) and only_reassigns(old fleet, fleet)
  claim overbooks_nothing(old fleet, fleet, @now())

  for (id, class) in bookings {
    invariant @now() == old @now() and @is_current(fleet) and only_reassigns(old fleet, fleet)
    invariant @has_noted(old @unchecked, old fleet, fleet)

    @save(edit fleet, id, class)
  }

  while @unchecked.pop() is some(pool) {
    invariant @now() == old @now() and @is_current(fleet) and only_reassigns(old fleet, fleet)
    invariant every each: Pool {
      @unchecked.has(each) or ledger.stays_above(fleet, each, @now(), old fleet, [])
    }

    time = @stocks.of(fleet, pool).promised.shortage() else continue
    id = last_holder(
      @stocks.of(fleet, pool).departures,
      time,
      (each, departure) => (@unflagged.has(each), departure.promise),
    ) else panic("a stock is only short if a trip takes from it")
    if @losses.has(id) { @losses[id] = Loss { pool, time } }
    @save(edit fleet, id, none)
  }
}
