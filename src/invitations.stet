// The routes by which an examiner invites a candidate, and withdraws one who drops out.
import clock
import codec
import error
import json { Json }
import random
import sha256
import server/http { Created, Reply, Request, Response, SignedIn }
import server/rules
import server/verbs { Verbs }
import ./access
import ./planting { PlantedCopy }
import ./state { database, Invitation, State, Withdrawal }
import ./trial_view

pub fn add_routes(edit router: http.Router<Text>) {
  router.write("POST /trials/:id/invitations", invite)

  // This request holds a code.
  router.with(http.Options { sensitive: true }, group => {
    group.write("POST /trials/:id/withdrawals", withdraw)
  })
}

const max_candidates = 200

data Code is Json { code: Text }

// The copy is made now, so that if the passage has none left, it's the examiner who is told.
fn invite(caller: SignedIn<Text>, request: Request, id: Str) -> Response {
  database.write(request, caller, (state, tx) => {
    trial = access.own_trial(state, tx.user_id, id)
    trial.check_open(tx.now)
    terms = trial.terms

    earlier = state.copies.all().under(id).values()
    if earlier.size >= max_candidates {
      fail error.conflict("a trial has at most {max_candidates} candidates", code: "full")
    }

    var rng = random.new(clock.random_id(Int.max_value()))
    planted = planting.new_copy(
      terms.passage,
      terms.mistakes_per_kind,
      earlier,
      edit rng,
      terms.layout,
    ) else fail error.conflict("the passage is too short for another copy", code: "no_more_copies")

    code = add_seat(edit state, id, planted)
    tx.mark_response_secret()
    Created(Code { code }).respond()
  })
}

// Returns the code that lets someone take the new seat.
fn add_seat(edit state: State, trial_id: Str, take planted: PlantedCopy) -> Text {
  // The examiner knows who is sent which code, and in what order. So the alias is a random draw of
  // its own, with nothing else in it, and the code is another.
  claim any Random.bytes(size) returned drawn {
    alias = codec.hex(drawn)
    size == 8
      and state.invitations.row(sha256.sha256(result)) == Invitation { trial_id, alias }
      and state.copies.row((trial_id, alias)) == planted
  }

  claim any Random.bytes(size) returned drawn { size == 16 and result == codec.hex(drawn) }

  (alias, code) = (codec.hex(Random.bytes(8)), codec.hex(Random.bytes(16)))
  state.copies.insert((trial_id, alias), planted)
  state.invitations.insert(sha256.sha256(code), Invitation { trial_id, alias })
  code
}

// This never looks at whether the code was used, so it can't tell the examiner who has entered.
fn withdraw(caller: SignedIn<Text>, request: Request, id: Str, sent: Code) -> Response {
  code_hash = sha256.sha256(sent.code)

  // A repeat is harmless, so it runs again. Otherwise it would get 409, as no response is kept.
  database.write(request, rules.caller(caller).ignore_idempotency_key(), (state, tx) => {
    trial = access.own_trial(state, tx.user_id, id)
    invitation = error.found(state.invitations.get(code_hash))
    if invitation.trial_id != id { fail error.not_found() }
    trial.check_not_final()

    seat = (invitation.trial_id, invitation.alias)
    if not state.withdrawals.has(seat) { state.withdrawals.insert(seat, Withdrawal {}) }
    http.json_of(200, trial_view.for_examiner(state, tx.user_id, id))
  })
}
