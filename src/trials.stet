// The routes by which an examiner sets a trial and follows it.
import error
import json { Json }
import server/http { Created, Reply, Request, Response, SignedIn }
import server/verbs { Verbs }
import ./braille { Braille }
import ./planting
import ./state { database, PerKind, Terms, Title, Trial }
import ./trial_view { TrialView }

pub fn add_routes(edit router: http.Router<Text>) {
  router.write("POST /trials", create)
  router.read("GET /trials/:id", show)
}

data NewTrial is Json {
  title: Title,
  passage: Braille,
  mistakes_per_kind: PerKind,
  closes_at: Moment,
}

fn create(caller: SignedIn<Text>, request: Request, new: NewTrial) -> Response {
  passage = braille.cells(new.passage)
  if passage.size > braille.max_cells {
    fail error.bad_request("a passage has at most {braille.max_cells} cells", code: "too_long")
  }

  if planting.shortage(passage, new.mistakes_per_kind) is some(short) {
    fail error.bad_request(
      "{short.needed} words have to be able to take a {short.kind}, and only {short.found} can",
      code: "too_short",
    )
  }

  database.write(request, caller, (state, tx) => {
    if new.closes_at <= tx.now {
      fail error.bad_request("closes_at has to be in the future", code: "already_past")
    }

    id = tx.new_id()
    terms = Terms {
      examiner: tx.user_id,
      title: new.title,
      passage,
      mistakes_per_kind: new.mistakes_per_kind,
      closes_at: new.closes_at,
    }

    state.trials.insert(id, Trial { terms })
    Created(trial_view.for_examiner(state, tx.user_id, id)).respond()
  })
}

fn show(caller: SignedIn<Text>, request: Request, id: Str) -> TrialView {
  database.read(request, state => trial_view.for_examiner(state, caller.id, id))
}
