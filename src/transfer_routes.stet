// The routes by which managers move a vehicle between branches. Agents then record its pickup and
// its return as they do a booking's.
import error
import server/http { Request, Response }
import server/verbs { Verbs }
import ./access { Manager }
import ./dispatch
import ./itinerary { ItineraryForm }
import ./state { database, State }
import ./views { TripView }

pub fn add_routes(edit router: http.Router<Text>) {
  router.write("POST /transfers", schedule)
  router.write("POST /transfers/:id/cancel", cancel)
}

// A booking's id isn't found here.
fn view(state: State, id: Str) -> TripView {
  trip = error.found(state.fleet.trips.get(id))
  if trip.kind is not :transfer { fail error.not_found() }
  views.of_trip(id, trip)
}

fn schedule(caller: Manager, request: Request, form: ItineraryForm) -> Response {
  database.write(request, caller, (state, tx) => {
    itinerary = form.checked(state.fleet, tx.now)
    error.check(itinerary.is_one_way(), "a transfer must go to another branch")
    id = tx.new_id()
    dispatch.transfer(edit state.fleet, id, itinerary, tx.now)
    http.json_of(201, view(state, id))
  })
}

fn cancel(caller: Manager, request: Request, id: Str) -> Response {
  database.write(request, caller, (state, tx) => {
    _ = view(state, id)
    dispatch.cancel(edit state.fleet, id, tx.now)
    http.json_of(200, view(state, id))
  })
}
