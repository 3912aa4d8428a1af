// The route by which an examiner invites a candidate.
import clock
import codec
import error
import json { Json }
import random
import sha256
import server/http { Created, Reply, Request, Response, SignedIn }
import server/verbs { Verbs }
import ./access
import ./planting
import ./state { database, Invitation }

pub fn add_routes(edit router: http.Router<Text>) {
  router.write("POST /trials/:id/invitations", invite)
}

const max_candidates = 200

data Code is Json { code: Text }

// The copy is made now, so that if the passage has none left, it's the examiner who is told.
fn invite(caller: SignedIn<Text>, request: Request, id: Str) -> Response {
  database.write(request, caller, (state, tx) => {
    trial = access.own_trial(state, tx.user_id, id)
    trial.check_open(tx.now)
    terms = trial.terms

    earlier = state.copies.all().under(id).values()
    if earlier.size >= max_candidates {
      fail error.conflict("a trial has at most {max_candidates} candidates", code: "full")
    }

    var rng = random.new(clock.random_id(Int.max_value()))
    planted = planting.new_copy(terms.passage, terms.mistakes_per_kind, earlier, edit rng)
      else fail error.conflict("the passage is too short for another copy", code: "no_more_copies")

    // The alias is random, so that it says nothing of the order in which people were invited.
    (alias, code) = (codec.hex(Random.bytes(8)), codec.hex(Random.bytes(16)))
    state.copies.insert((id, alias), planted)
    state.invitations.insert(sha256.sha256(code), Invitation { trial_id: id, alias })
    tx.mark_response_secret()
    Created(Code { code }).respond()
  })
}
