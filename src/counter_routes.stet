// The routes for the staff at the counter.
import error
import json { Json }
import server/http { Request, Response }
import server/saved_state { Tx }
import server/store
import server/verbs { Verbs }
import ./access { Agent }
import ./counter
import ./fleet { Code, Plate }
import ./paging { Paging }
import ./state { database, State }
import ./views { CounterView }

pub fn add_routes(edit router: http.Router<Text>) {
  router.read("GET /flagged", list_flagged)
  router.read("GET /branches/:code/trips", list_open)
  router.read("GET /trips/:id", show)
  router.write("POST /trips/:id/pickup", pick_up)
  router.write("POST /trips/:id/delay", delay)
  router.write("POST /trips/:id/return", take_back)
}

data Trips is Json { trips: List<CounterView>, next: Text? }

// Those that have no vehicle, from the earliest pickup.
fn list_flagged(agent: Agent, request: Request, paging: Paging) -> Trips {
  list(agent, request, state => {
    state.fleet.trips.all_by(it => it.flagged).page(paging.cursor, paging.limit, (id, _) => copy id)
  })
}

// Those that start or end at the branch and aren't over, from the earliest pickup.
fn list_open(agent: Agent, request: Request, code: Code, paging: Paging) -> Trips {
  list(agent, request, state => {
    _ = error.found(state.fleet.branches.get(code))
    rows = state.fleet.trips.all_by(it => it.open_at).under(code)
    rows.page(paging.cursor, paging.limit, (id, _) => copy id)
  })
}

fn list(
  agent: Agent,
  request: Request,
  find_ids: readonly fn(State) -> store.Page<Text> fails error.Error,
) -> Trips {
  viewer = access.viewer_for(agent.caller)
  page = database.read(request, state => {
    ids = find_ids(state)
    Trips { trips: ids.items.map(id => views.at_counter(state, viewer, id)), next: ids.next }
  })

  Trips { trips: page.trips.map(trip => trip.with_name()), next: page.next }
}

fn show(agent: Agent, request: Request, id: Str) -> CounterView {
  viewer = access.viewer_for(agent.caller)
  database.read(request, state => views.at_counter(state, viewer, id)).with_name()
}

// The reply to a pickup, a delay or a return.
fn recorded(state: State, tx: Tx, id: Str) -> Response {
  http.json_of(200, views.at_counter(state, access.writer_for(tx), id).without_customer())
}

data PickupForm is Json { plate: Plate }

fn pick_up(agent: Agent, request: Request, id: Str, form: PickupForm) -> Response {
  database.write(request, agent.caller, (state, tx) => {
    counter.pick_up(edit state.fleet, id, form.plate, tx.now)
    recorded(state, tx, id)
  })
}

data DelayForm is Json { expected_at: Moment }

fn delay(agent: Agent, request: Request, id: Str, form: DelayForm) -> Response {
  database.write(request, agent.caller, (state, tx) => {
    counter.delay(edit state.fleet, id, form.expected_at, tx.now)
    recorded(state, tx, id)
  })
}

data ReturnForm is Json { branch: Code }

fn take_back(agent: Agent, request: Request, id: Str, form: ReturnForm) -> Response {
  database.write(request, agent.caller, (state, tx) => {
    state.fleet.check_branch("branch", form.branch)
    counter.take_back(edit state.fleet, id, form.branch, tx.now)
    recorded(state, tx, id)
  })
}
