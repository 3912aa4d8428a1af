// Closing a trial, which opens its reports and marks them together, and then making the marks
// final.
import error
import json { Json }
import server/http { Request, Response, SignedIn }
import server/jobs
import server/saved_state { Tx }
import server/verbs { Verbs }
import ./access
import ./marking
import ./state { database, Ruling, State }
import ./trial_view

pub fn add_routes(edit router: http.Router<Text>) {
  router.background(
    () => jobs.when_due(database, state => state.trials.times(it => it.closes), close)
  )

  // The largest trial has half a million flags to go through, and a ruling on each of 2,500 words.
  router.with(http.Options { max_body: 1 << 20, cpu: 2s }, group => {
    group.write("POST /trials/:id/close", close_early)
    group.write("POST /trials/:id/finalize", finalize)
  })
}

fn close(edit state: State, edit tx: Tx, id: Str) {
  var trial = state.trials.get(id) else panic("a trial is never removed")
  if trial.stage != :open { fail error.conflict("the trial has closed", code: "closed") }
  if not state.may_close(id, tx.now) {
    fail error.conflict(
      "a trial closes early only once everyone invited has reported",
      code: "reports_due",
    )
  }

  trial.stage = :review
  state.trials.put(id, trial)  // The reports can't be opened until this is done.

  reports = access.opened_reports(state, id)
  trial.queries = marking.queries(trial.terms.passage.size, reports.map(((_, report)) => report))
  state.trials.put(id, trial)
  for (place, report) in reports { state.marks.put(place, marking.marks(report, Set())) }
}

fn close_early(caller: SignedIn<Text>, request: Request, id: Str) -> Response {
  database.write(request, caller, (state, tx) => {
    _ = access.own_trial(state, tx.user_id, id)
    close(edit state, edit tx, id)
    http.json_of(200, trial_view.for_examiner(state, tx.user_id, id))
  })
}

data NewRuling is Json { position: Size, original: Ruling }
data NewRulings is Json { rulings: List<NewRuling> }

fn finalize(caller: SignedIn<Text>, request: Request, id: Str, new: NewRulings) -> Response {
  rulings = Map.of(new.rulings, one => (one.position, one.original))
  database.write(request, caller, (state, tx) => {
    var trial = access.own_trial(state, tx.user_id, id)
    match trial.stage {
      :open => fail error.conflict("the trial hasn't closed", code: "still_open")
      :review => {}
      :final => fail error.conflict("the marks are already final", code: "final")
    }

    trial.rulings = rulings
    if rulings.size != new.rulings.size or not trial.has_all_rulings() {
      fail error.bad_request("send one ruling for each query, and no others", code: "wrong_rulings")
    }

    wrong_words = trial.wrong_words()
    for (place, report) in access.opened_reports(state, id) {
      state.marks.put(place, marking.marks(report, wrong_words))
    }

    trial.stage = :final
    state.trials.put(id, trial)
    http.json_of(200, trial_view.for_examiner(state, tx.user_id, id))
  })
}
