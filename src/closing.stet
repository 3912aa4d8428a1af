// Closing a trial, which opens its reports and marks them together.
import error
import server/http { Request, Response, SignedIn }
import server/jobs
import server/saved_state { Tx }
import server/verbs { Verbs }
import ./access
import ./marking
import ./state { database, State }
import ./trial_view

pub fn add_routes(edit router: http.Router<Text>) {
  router.background(
    () => jobs.when_due(database, state => state.trials.times(it => it.closes), close)
  )
  router.write("POST /trials/:id/close", close_early)
}

fn close(edit state: State, edit _tx: Tx, id: Str) {
  var trial = state.trials.get(id) else panic("a trial is never removed")
  trial.stage = :review
  state.trials.put(id, trial)  // The reports can't be opened until this is done.

  reports = access.opened_reports(state, id)
  trial.queries = marking.queries(trial.terms.passage.size, reports.map(((_, report)) => report))
  state.trials.put(id, trial)
  for (place, report) in reports { state.marks.put(place, marking.marks(report, Set())) }
}

fn close_early(caller: SignedIn<Text>, request: Request, id: Str) -> Response {
  database.write(request, caller, (state, tx) => {
    if access.own_trial(state, tx.user_id, id).stage != :open {
      fail error.conflict("the trial has closed", code: "closed")
    }

    if not state.may_close(id, tx.now) {
      fail error.conflict(
        "a trial closes early only once everyone invited has reported",
        code: "reports_due",
      )
    }

    close(edit state, edit tx, id)
    http.json_of(200, trial_view.for_examiner(state, tx.user_id, id))
  })
}
