// The routes for the staff at the counter.
import error
import format
import json { Json }
import server/http { Request, Response }
import server/verbs { Verbs }
import ./access { Agent, Viewer }
import ./accounts
import ./billing { Bill }
import ./counter
import ./fleet { Code, Plate }
import ./paging { Paging }
import ./state { database, State }
import ./trip_view { TripView }

pub fn add_routes(edit router: http.Router<Text>) {
  router.read("GET /flagged", list_flagged)
  router.read("GET /branches/:code/trips", list_open)
  router.read("GET /trips/:id", show)
  router.write("POST /trips/:id/pickup", pick_up)
  router.write("POST /trips/:id/delay", delay)
  router.write("POST /trips/:id/return", take_back)
}

// A transfer has no customer.
data NamedTrip is Json { trip: format.Flat<BilledTrip>, customer: Text?, customer_name: Text? }

data Trips is Json { trips: List<NamedTrip>, next: Text? }

// Those that have no vehicle, from the earliest pickup.
fn list_flagged(agent: Agent, request: Request, paging: Paging) -> Trips {
  viewer = access.viewer_for(agent.caller)
  (trips, next) = database.read(request, state => {
    rows = state.fleet.trips.all_by(it => it.flagged)
    page = rows.page(paging.cursor, paging.limit, (id, _) => copy id)
    (page.items.map(id => with_customer(state, viewer, id)), page.next)
  })

  Trips { trips: trips.map(((trip, customer)) => named(trip, customer)), next }
}

// Those that start or end at the branch and aren't over, from the earliest pickup.
fn list_open(agent: Agent, request: Request, code: Code, paging: Paging) -> Trips {
  viewer = access.viewer_for(agent.caller)
  (trips, next) = database.read(request, state => {
    _ = error.found(state.fleet.branches.get(code))
    rows = state.fleet.trips.all_by(it => it.open_at).under(code)
    page = rows.page(paging.cursor, paging.limit, (id, _) => copy id)
    (page.items.map(id => with_customer(state, viewer, id)), page.next)
  })

  Trips { trips: trips.map(((trip, customer)) => named(trip, customer)), next }
}

data BilledTrip is Json { trip: format.Flat<TripView>, bill: Bill? = none }

fn view(state: State, viewer: Viewer, id: Str) -> BilledTrip {
  trip = error.found(state.fleet.trips.get(id))
  shown = BilledTrip { trip: format.Flat(trip_view.view(id, trip)) }
  if trip.kind is :transfer { return shown }
  (_, booking) = access.booking(state, viewer, id)
  BilledTrip { ..shown, bill: billing.bill(booking, trip) }
}

fn with_customer(state: State, viewer: Viewer, id: Str) -> (BilledTrip, Text?) {
  (
    view(state, viewer, id),
    if state.bookings.has(id) { access.booking(state, viewer, id).0 } else { none },
  )
}

fn named(trip: BilledTrip, customer: Text?) -> NamedTrip {
  NamedTrip {
    trip: format.Flat(trip),
    customer,
    customer_name: customer.map(id => accounts.name_of(id)),
  }
}

fn show(agent: Agent, request: Request, id: Str) -> NamedTrip {
  viewer = access.viewer_for(agent.caller)
  (trip, customer) = database.read(request, state => with_customer(state, viewer, id))
  named(trip, customer)
}

data PickupForm is Json { plate: Plate }

fn pick_up(agent: Agent, request: Request, id: Str, form: PickupForm) -> Response {
  database.write(request, agent.caller, (state, tx) => {
    counter.pick_up(edit state.fleet, id, form.plate, tx.now)
    http.json_of(200, view(state, access.writer_for(tx), id))
  })
}

data DelayForm is Json { expected_at: Moment }

fn delay(agent: Agent, request: Request, id: Str, form: DelayForm) -> Response {
  database.write(request, agent.caller, (state, tx) => {
    counter.delay(edit state.fleet, id, form.expected_at, tx.now)
    http.json_of(200, view(state, access.writer_for(tx), id))
  })
}

data ReturnForm is Json { branch: Code }

fn take_back(agent: Agent, request: Request, id: Str, form: ReturnForm) -> Response {
  database.write(request, agent.caller, (state, tx) => {
    state.fleet.check_branch("branch", form.branch)
    counter.take_back(edit state.fleet, id, form.branch, tx.now)
    http.json_of(200, view(state, access.writer_for(tx), id))
  })
}
