// The routes by which a candidate enters a trial and sits it.
import error
import json { Json }
import sha256
import server/http { Created, Reply, Request, Response, SignedIn }
import server/private_rows { Private }
import server/verbs { Verbs }
import ./access { Entry }
import ./braille
import ./state { database, Name, State }

pub fn add_routes(edit router: http.Router<Text>) {
  // The code mustn't be kept with the request's idempotency key.
  router.with(http.Options { sensitive: true }, group => group.write("POST /entries", enter))
  router.read("GET /entries/:id", show)
}

// `id` is the trial's.
data EntryView is Json { id: Text, title: Text, closes_at: Moment, passage: Text }

fn view(state: State, entry: Entry) -> EntryView {
  planted = state.copies.get(entry.place) else panic("every place has a copy")
  EntryView {
    id: entry.place.0,
    title: entry.trial.terms.title,
    closes_at: entry.trial.terms.closes_at,
    passage: braille.text(planted.cells),
  }
}

data NewEntry is Json { code: Text, name: Name }

fn enter(caller: SignedIn<Text>, request: Request, new: NewEntry) -> Response {
  code_hash = sha256.sha256(new.code)
  database.write(request, caller, (state, tx) => {
    invitation = state.invitations.get(code_hash)
      else fail error.not_found("that code is wrong, or has been used")
    (id, alias) = (copy invitation.trial_id, copy invitation.alias)
    trial = state.trials.get(id) else panic("an invitation's trial is never removed")
    access.check_may_enter(state, tx.user_id, id, trial)
    trial.check_open(tx.now)

    state.invitations.remove(code_hash)
    state.entries.insert((id, tx.user_id), alias)
    state.names.insert((id, alias), Private(id, new.name))
    Created(view(state, access.own_entry(state, tx.user_id, id))).respond()
  })
}

fn show(caller: SignedIn<Text>, request: Request, id: Str) -> EntryView {
  database.read(request, state => view(state, access.own_entry(state, caller.id, id)))
}
