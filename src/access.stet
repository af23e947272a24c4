// Who may do what. A route names the least role that may call it by its first parameter.
import error
import server/http
import server/private_rows { Reader }
import server/saved_state { Tx }
import server/verbs
import ./state { Booking, Quote, State }

// Each role includes the ones below it.
pub const customer_role = 0
pub const agent_role = 1
pub const manager_role = 2

// The first manager, who is added at startup. Only a higher role can demote a manager.
pub const owner_role = 3

pub type Agent = verbs.HasRole<Text, agent_role>
pub type Manager = http.Staff<Text>

// Who is asking. The reader is private, so that handlers can't read a row themselves.
pub check Viewer { reader: Reader, pub readonly role: Int }

pub fn viewer_for(caller: http.SignedIn<Text>) -> Viewer {
  claim result.reader.owner == caller.id and result.role == caller.role

  Viewer { reader: private_rows.read_as(caller.id), role: caller.role }
}

// Who a change is for. Use this inside a change, so that a proof of the rules knows it too.
pub fn writer_for(tx: Tx) -> Viewer {
  claim result.reader.owner == tx.user_id and result.role == tx.role

  Viewer { reader: private_rows.read_as(tx.user_id), role: tx.role }
}

pub fn Viewer.id(self) -> Str { @reader.owner }

// Nobody else's quote is found, even by staff.
pub fn quote(state: State, viewer: Viewer, id: Str) -> Quote {
  stored = error.found(state.quotes.get((viewer.id(), id)))
  error.found(stored.read(viewer.reader))
}

// Returns a booking and its customer. To other customers, it doesn't exist.
pub fn booking(state: State, viewer: Viewer, id: Str) -> (Text, Booking) {
  claim succeeds
    == (state.bookings.row(id) is some(stored)
      and (stored.owner == viewer.reader.owner or viewer.role >= 1))

  stored = error.found(state.bookings.get(id))
  if stored.owner != viewer.id() and viewer.role < agent_role { fail error.not_found() }
  (stored.owner, error.found(stored.read(private_rows.read_as(stored.owner))))
}

// Staff can see a customer's booking, but can't agree to a price for them.
pub fn check_is_own_booking(state: State, viewer: Viewer, id: Str) {
  claim succeeds == (state.bookings.row(id)?.owner == viewer.reader.owner)

  (customer, _) = booking(state, viewer, id)
  if customer != viewer.id() { fail error.forbidden("only its customer can do that") }
}
