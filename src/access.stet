// Who may see and do what. Handlers find rows through these functions, and don't test the caller
// themselves. Whoever has no part in a trial gets 404, as if it didn't exist.
import error
import ./state { State, Trial }

pub fn own_trial(state: State, user_id: Str, trial_id: Str) -> Trial {
  claim if succeeds { result.terms.examiner == user_id }

  trial = error.found(state.trials.get(trial_id))
  if trial.terms.examiner != user_id { fail error.not_found() }
  trial
}
