// The routes by which a candidate enters a trial and sits it.
import error
import json { Json }
import sha256
import server/http { Created, Reply, Request, Response, SignedIn }
import server/private_rows { Private }
import server/verbs { Verbs }
import ./access
import ./comparing
import ./entry_view { EntryView }
import ./state { database, Name, Report }
import ./submissions { NewReport }

pub fn add_routes(edit router: http.Router<Text>) {
  // The code mustn't be kept with the request's idempotency key.
  router.with(http.Options { sensitive: true }, group => group.write("POST /entries", enter))
  router.read("GET /entries/:id", show)
  router.read("GET /entries/:id/copy", show_copy)

  // There's room to correct every cell of the longest passage one at a time.
  router.with(http.Options { max_body: 1 << 20 }, group => {
    group.write("POST /entries/:id/report", seal_report)
  })
}

data NewEntry is Json { code: Text, name: Name }

fn enter(caller: SignedIn<Text>, request: Request, new: NewEntry) -> Response {
  code_hash = sha256.sha256(new.code)
  database.write(request, caller, (state, tx) => {
    invitation = state.invitations.get(code_hash) else fail unusable_code()
    (id, alias) = (copy invitation.trial_id, copy invitation.alias)
    trial = state.trials.get(id) else panic("an invitation's trial is never removed")
    access.check_may_enter(state, tx.user_id, id, trial)
    trial.check_open(tx.now)

    // This comes last, so that the examiner can't try the codes to see who has entered.
    if state.names.has((id, alias)) or state.withdrawals.has((id, alias)) { fail unusable_code() }

    state.entries.insert((id, tx.user_id), alias)
    state.names.insert((id, alias), Private(id, new.name))
    Created(entry_view.for_candidate(state, access.own_entry(state, tx.user_id, id))).respond()
  })
}

fn unusable_code() -> error.Error { error.not_found("that code is wrong, or has been used") }

fn show(caller: SignedIn<Text>, request: Request, id: Str) -> EntryView {
  database.read(
    request,
    state => entry_view.for_candidate(state, access.own_entry(state, caller.id, id)),
  )
}

fn show_copy(caller: SignedIn<Text>, request: Request, id: Str) -> Response {
  http.text(200, show(caller, request, id).brf else fail submissions.no_layout())
}

fn seal_report(caller: SignedIn<Text>, request: Request, id: Str, new: NewReport) -> Response {
  submission = new.submission()

  // A copy and a layout never change, so they can be read ahead of the write.
  (planted, layout) = database.read(request, state => {
    entry = access.own_entry(state, caller.id, id)
    (state.copy_at(entry.seat), entry.trial.terms.layout)
  })

  corrected = submission.corrected(planted, layout)
  database.write(request, caller, (state, tx) => {
    entry = access.own_entry(state, tx.user_id, id)
    if state.withdrawals.has(entry.seat) {
      fail error.conflict("you have been withdrawn from this trial", code: "withdrawn")
    }

    if state.reports.has(entry.seat) {
      fail error.conflict("your report is already sealed", code: "already_sealed")
    }

    entry.trial.check_open(tx.now)
    report = Report { sealed_at: tx.now, corrected, comparison: none }
    state.reports.insert(entry.seat, Private(id, report))
    comparing.enqueue(edit tx, entry.trial.terms.examiner, entry.seat)
    Created(entry_view.for_candidate(state, entry)).respond()
  })
}
