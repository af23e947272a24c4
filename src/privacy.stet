// Proves that asking for someone else's booking tells a customer nothing. Nothing calls this code.
import error
import server/private_rows { Private }
import ./access { Viewer }
import ./state { Booking, State }
import ./trip { Trip }
import ./views { BookingView }

// What each of a customer's routes under /bookings/:id does first.
pub type Ask = show | cancel | confirm_change_or_extend

type Outcome = shown(BookingView) | admitted | refused(error.Error)

fn outcome_of(state: State, viewer: Viewer, ask: Ask, id: Str) -> Outcome {
  {
    match ask {
      :show => return :shown(views.of_booking(state, viewer, id))
      :cancel => _ = access.booking(state, viewer, id)
      :confirm_change_or_extend => access.check_is_own_booking(state, viewer, id)
    }
  } catch refusal {
    return :refused(refusal)
  }

  :admitted
}

// Making, changing or removing another customer's booking makes no difference to the outcome,
// whichever booking is asked for. So they can't even tell that it exists.
pub fn hidden_booking_changes_no_outcome(
  edit state: State,
  viewer: Viewer,
  ask: Ask,
  asked_id: Str,
  id: Str,
  other: (Private<Booking>, Trip)?,
) -> ProofOnly<Bool> fails nothing {
  claim result

  is_own = state.bookings.get(id)?.owner == viewer.id()
    or (other is some((booking, _)) and booking.owner == viewer.id())
  if is_own or viewer.role >= 1 { return proof_only(true) }

  before = outcome_of(state, viewer, ask, asked_id)
  if other is some((booking, trip)) {
    state.bookings.put(id, booking)
    state.fleet.trips.put(id, trip)
  } else {
    state.bookings.remove(id)
    state.fleet.trips.remove(id)
  }

  proof_only(identical(before, outcome_of(state, viewer, ask, asked_id)))
}
