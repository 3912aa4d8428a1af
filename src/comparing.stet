// Comparing each sealed report with the original, in the background.
//
// The longest take about a second each. If a report had to wait for that, and for everyone else's,
// a rush or a rival could make it late.
import cores
import error
import json { Json }
import server/http
import server/jobs { Job }
import server/saved_state { Tx }
import ./access
import ./comparison { Comparison }
import ./reading/stages
import ./state { database, Seat, State }

data Sealed { trial_id: Text, alias: Text }
Sealed is Json { is_saved = true }

fn Sealed.seat(self) -> Seat { (@trial_id, @alias) }

data Comparisons {}

Comparisons is jobs.Queue {
  name = "comparisons"
  Value = Sealed
}

// Each may take 60 MB. A trial can't close without them, so none is ever given up.
const options = jobs.Options { max_concurrent: 4, give_up: :not_ever }

pub fn add_routes(edit router: http.Router<Text>) {
  router.background(() => Comparisons {}.run(database, :exact, compare, save, options))
}

// Examiners take turns, so that one's backlog doesn't keep another's trial from closing.
pub fn enqueue(edit tx: Tx, examiner: Str, seat: Seat) {
  Comparisons {}.add(edit tx, examiner, Sealed { trial_id: seat.0, alias: seat.1 })
}

fn compare(job: Job<Sealed>) -> Comparison {
  state = database.state()
  seat = job.value.seat()
  trial = state.trials.get(seat.0) else panic("a trial is never removed")
  (original, planted) = (copy trial.terms.passage, state.copy_at(seat).mistakes)
  corrected = access.text_to_compare(state, seat)
  cores.compute(() => stages.compare(original, planted, corrected))
    else fail error.unavailable(code: "busy")
}

fn save(edit state: State, edit _tx: Tx, sealed: Sealed, compared: Comparison) {
  access.add_comparison(edit state, sealed.seat(), compared)
}
