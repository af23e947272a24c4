// The changes that happen by themselves as time passes.
import server/http
import server/jobs
import server/saved_state { Tx }
import ./counter
import ./dispatch
import ./state { database, State }

pub fn add_jobs(edit router: http.Router<Text>) {
  router.background(
    () => jobs.when_due(database, s => s.quotes.times(it => it.expires), forget_quote)
  )
  router.background(
    () => jobs.when_due(database, s => s.fleet.trips.times(it => it.deadline), pass_deadline)
  )

  router.background(
    () => jobs.when_due(database, s => s.fleet.vehicles.times(it => it.cleaned), finish_cleaning)
  )

  router.background(
    () => jobs.when_due(database, s => s.fleet.postponed.times(it => it.due), resume_offers)
  )
}

fn forget_quote(edit state: State, edit _tx: Tx, key: (Text, Text)) { state.quotes.remove(key) }

fn pass_deadline(edit state: State, edit tx: Tx, id: Str) {
  dispatch.pass_deadline(edit state.fleet, id, tx.now)
}

fn finish_cleaning(edit state: State, edit tx: Tx, plate: Str) {
  counter.finish_cleaning(edit state.fleet, plate, tx.now)
}

fn resume_offers(edit state: State, edit tx: Tx, branch: Str) {
  dispatch.resume_offers(edit state.fleet, branch, tx.now)
}
