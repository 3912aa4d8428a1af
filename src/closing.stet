// Closing a trial, which opens its reports and marks them together, and then making the marks
// final.
import error
import json { Json }
import tasks
import server/http { Request, Response, SignedIn }
import server/jobs
import server/saved_state { Tx }
import server/verbs { Verbs }
import ./access { Opened }
import ./agreement { Sheet }
import ./braille { Cell, WordStart }
import ./marking
import ./state { database, Ruling, State, Trial }
import ./trial_view

pub fn add_routes(edit router: http.Router<Text>) {
  router.background(
    () => jobs.when_due(database, state => state.trials.times(it => it.closes), close)
  )

  // The largest trial has half a million flags to go through, and a ruling on each of 2,500 words.
  router.with(http.Options { max_body: 1 << 20, cpu: 2s }, group => {
    // Closing may wait, and a time limit keeps it from taking an ordinary request's slot meanwhile.
    group.with(
      http.Options { time_limit: 30s },
      slow => slow.write("POST /trials/:id/close", close_early),
    )
    group.write("POST /trials/:id/finalize", finalize)
  })
}

fn close(edit state: State, edit tx: Tx, id: Str) {
  claim if succeeds {
    any access.opened_reports(_, trial_id) returned opened {
      trial_id == id and are_marked(state, id, opened)
    }
  }

  // The queries come from all of the trial's reports.
  claim if succeeds {
    any access.opened_reports(_, trial_id) returned opened {
      trial_id == id
        and state.trials.row(id) is some(closed)
        and closed.stage == :review
        and closed.queries
          == marking.queries(closed.terms.passage.size, opened.map(one => one.compared))
    }
  }

  var trial = state.trials.get(id) else panic("a trial is never removed")
  if trial.stage != :open { fail error.conflict("the trial has closed", code: "closed") }
  if not state.may_close(id, tx.now) {
    fail error.conflict(
      "a trial closes early only once everyone who isn't withdrawn has reported",
      code: "reports_due",
    )
  }

  // At the closing time, `jobs.when_due` tries again until this passes.
  if state.is_comparing(id) {
    fail error.conflict("the reports are still being marked, so try again", code: "still_marking")
  }

  trial.stage = :review
  state.trials.put(id, trial)  // The reports can't be opened until this is done.

  reports = access.opened_reports(state, id)
  trial.queries = marking.queries(trial.terms.passage.size, reports.map(one => one.compared))
  state.trials.put(id, trial)
  mark(edit state, trial.terms.passage, reports, trial.wrong_words())
}

fn mark(edit state: State, passage: [Cell], reports: [Opened], wrong_words: Set<WordStart>) {
  proved require reports.all_distinct(one => one.seat)
  claim have_marks(state, passage, reports, wrong_words)

  agreed = agreement.agreed_words(passage, sheets_of(state, passage, reports), wrong_words)
  for index, Opened { seat, compared, .. } in reports {
    invariant every i in 0..index {
      state.marks.row(reports[i].seat) == marking.marks(reports[i].compared, wrong_words, agreed[i])
    }

    state.marks.put(seat, marking.marks(compared, wrong_words, agreed[index]))
  }
}

fn sheets_of(state: State, passage: [Cell], reports: [Opened]) -> List<Sheet> {
  reports.map(one => Sheet(passage, state.copy_at(one.seat).mistakes, one.corrected, one.compared))
}

spec fn have_marks(
  state: State,
  passage: [Cell],
  reports: [Opened],
  wrong_words: Set<WordStart>,
) -> Bool {
  agreed = agreement.agreed_words(passage, sheets_of(state, passage, reports), wrong_words)
  every i, one in reports {
    state.marks.row(one.seat) == marking.marks(one.compared, wrong_words, agreed[i])
  }
}

// Each of the trial's `reports` has the marks that it earns beside them all, under the rulings.
spec fn are_marked(state: State, id: Str, reports: [Opened]) -> Bool {
  state.trials.row(id) is some(trial)
    and have_marks(state, trial.terms.passage, reports, trial.wrong_words())
}

fn close_early(caller: SignedIn<Text>, request: Request, id: Str) -> Response {
  wait_for_comparisons(caller.id, id)
  database.write(request, caller, (state, tx) => {
    _ = access.own_trial(state, tx.user_id, id)
    close(edit state, edit tx, id)
    http.json_of(200, trial_view.for_examiner(state, tx.user_id, id))
  })
}

// The last report may have only just come in, so this gives its job a few seconds.
fn wait_for_comparisons(user_id: Str, id: Str) {
  _ = access.own_trial(database.state(), user_id, id)
  until = Clock.monotonic() + 5s
  while database.state().is_comparing(id) and Clock.monotonic() < until {
    if tasks.sleep(20ms) is not :woke { return }
  }
}

data NewRuling is Json { position: Size, original: Ruling }
data NewRulings is Json { rulings: List<NewRuling> }

fn finalize(caller: SignedIn<Text>, request: Request, id: Str, new: NewRulings) -> Response {
  rulings = Map.of(new.rulings, one => (one.position, one.original))
  database.write(request, caller, (state, tx) => {
    var trial = access.own_trial(state, tx.user_id, id)
    if trial.stage == :open {
      fail error.conflict("the trial hasn't closed", code: "still_open")
    }

    trial.check_not_final()

    trial.rulings = rulings
    if rulings.size != new.rulings.size or not trial.has_all_rulings() {
      fail error.bad_request("send one ruling for each query, and no others", code: "wrong_rulings")
    }

    make_final(edit state, id, trial)
    http.json_of(200, trial_view.for_examiner(state, tx.user_id, id))
  })
}

fn make_final(edit state: State, id: Str, ruled: Trial) {
  claim any access.opened_reports(_, trial_id) returned opened {
    trial_id == id and are_marked(state, id, opened)
  }

  claim state.trials.row(id) == Trial { ..ruled, stage: :final }

  mark(edit state, ruled.terms.passage, access.opened_reports(state, id), ruled.wrong_words())
  state.trials.put(id, Trial { ..ruled, stage: :final })
}
