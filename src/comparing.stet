// Comparing each sealed report with the original, in the background.
//
// The longest take about a second each. If a report had to wait for that, and for everyone else's,
// a rush or a rival could make it late.
import cores
import error
import json { Json }
import server/http
import server/jobs { Job }
import server/saved_state { Tx }
import ./access
import ./comparison { Comparison }
import ./reading/stages
import ./state { database, Place, State }

data Sealed { trial_id: Text, alias: Text }
Sealed is Json { is_saved = true }

fn Sealed.place(self) -> Place { (@trial_id, @alias) }

data Comparisons {}

Comparisons is jobs.Queue {
  name = "comparisons"
  Value = Sealed
}

// Each may take 60 MB. A trial can't close without them, so none is ever given up.
const options = jobs.Options { max_concurrent: 4, give_up: :not_ever }

pub fn add_routes(edit router: http.Router<Text>) {
  router.background(() => Comparisons {}.run(database, :exact, compare, save, options))
}

// Examiners take turns, so that one's backlog doesn't keep another's trial from closing.
pub fn enqueue(edit tx: Tx, examiner: Str, place: Place) {
  Comparisons {}.add(edit tx, examiner, Sealed { trial_id: place.0, alias: place.1 })
}

fn compare(job: Job<Sealed>) -> Comparison {
  state = database.state()
  place = job.value.place()
  trial = state.trials.get(place.0) else panic("a trial is never removed")
  (original, planted) = (copy trial.terms.passage, state.copy_at(place).mistakes)
  corrected = access.text_to_compare(state, place)
  cores.compute(() => stages.compare(original, planted, corrected))
    else fail error.unavailable(code: "busy")
}

fn save(edit state: State, edit _tx: Tx, sealed: Sealed, compared: Comparison) {
  access.add_comparison(edit state, sealed.place(), compared)
}
