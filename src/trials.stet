// The routes by which an examiner sets a trial and follows it.
import error
import json { Json }
import settings
import server/http { Created, Reply, Request, Response, SignedIn }
import server/saved_state
import server/verbs { Verbs }
import ./access { ExaminerKey }
import ./braille { Braille, Cell }
import ./brf
import ./layout { Layout, Width }
import ./planting
import ./state { database, PerKind, State, Terms, Title, Trial }
import ./trial_view { TrialView }

pub fn add_routes(edit router: http.Router<Text>) {
  router.write("POST /trials", create)
  router.read("GET /trials/:id", show)
}

data NewTrial is Json {
  title: Title,
  passage: Text?,  // not Braille, since a wrong key is refused ahead of a wrong passage
  brf: Text?,
  width: Width?,
  mistakes_per_kind: PerKind,
  closes_at: Moment,
  examiner_key: Text?,
}

// The passage as it was sent, before any of it has been read.
type Source = typed(Text) | file(Text, Width)

const default_width = 40

fn NewTrial.source(self) -> Source {
  if @brf is some(file) {
    if @passage is not none { fail error.bad_request("send passage or brf, but not both") }
    return :file(file, @width else default_width)
  }

  if @width is not none { fail error.bad_request("width only goes with brf") }
  :typed(error.check_field("passage", @passage, "is needed, or else brf"))
}

fn Source.read(self) -> (List<Cell>, Layout?) {
  match self {
    :typed(text) => {
      why: Literal = "must be six-dot braille cells and spaces"
      (braille.cells(error.check_field("passage", Braille.of(text), why)), none)
    }
    :file(text, width) => {
      file = brf.read(text) catch bad { fail bad.refusal() }
      layout = Layout { width, pages: file.pages }
      if layout.first_spill() is some(at) {
        fail error.bad_request(
          "page {at.page}, line {at.line} has more than {width} cells",
          code: "line_too_long",
        )
      }

      (file.passage, layout)
    }
  }
}

fn create(caller: SignedIn<Text>, request: Request, new: NewTrial) -> Response {
  claim before saved_state.Database<State>.write(_, _, _, _) {
    access.check_may_examine(offered: new.examiner_key) returned _
  }

  source = new.source()
  access.check_may_examine(settings.Given<ExaminerKey>.get(), new.examiner_key)
  (passage, layout) = source.read()
  if passage.size > braille.max_cells {
    fail error.bad_request("a passage has at most {braille.max_cells} cells", code: "too_long")
  }

  if planting.shortage(passage, new.mistakes_per_kind, layout) is some(short) {
    fail error.bad_request(
      "{short.needed} words have to be able to take a {short.kind}, and only {short.found} can",
      code: "too_short",
    )
  }

  // A hash of the request is saved with its idempotency key, and could be used to test guesses.
  keyless = json.encode(NewTrial { ..new, examiner_key: none })
  database.write(request.with_body(keyless), caller, (state, tx) => {
    if new.closes_at <= tx.now {
      fail error.bad_request("closes_at has to be in the future", code: "already_past")
    }

    id = tx.new_id()
    terms = Terms {
      examiner: tx.user_id,
      title: new.title,
      passage,
      mistakes_per_kind: new.mistakes_per_kind,
      closes_at: new.closes_at,
      layout,
    }

    state.trials.insert(id, Trial { terms })
    Created(trial_view.for_examiner(state, tx.user_id, id)).respond()
  })
}

fn show(caller: SignedIn<Text>, request: Request, id: Str) -> TrialView {
  database.read(request, state => trial_view.for_examiner(state, caller.id, id))
}
