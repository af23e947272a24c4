// The routes for the staff at the counter.
import json { Json }
import server/http { Request }
import server/verbs { Verbs }
import ./access { Agent }
import ./paging { Paging }
import ./state { database }
import ./trip_view { TripView }

pub fn add_routes(edit router: http.Router<Text>) { router.read("GET /flagged", list_flagged) }

data Trips is Json { trips: List<TripView>, next: Text? }

// Those that have no vehicle, from the earliest pickup.
fn list_flagged(_: Agent, request: Request, paging: Paging) -> Trips {
  database.read(request, state => {
    rows = state.fleet.trips.all_by(it => it.flagged)
    page = rows.page(paging.cursor, paging.limit, (id, trip) => trip_view.view(id, trip))
    Trips { trips: page.items, next: page.next }
  })
}
