// The stored data, and the rules that every change to it has to follow.
import server/saved_state { Tx }
import server/store
import ./braille { Cell }

pub type Title = Text where not it.is_blank() and it.char_count() <= 200
pub type PerKind = Int where 1 <= it <= 100

// What the examiner set, which never changes.
pub data Terms {
  examiner: Text,
  title: Title,
  passage: List<Cell>,
  mistakes_per_kind: PerKind,
  closes_at: Moment,
}

pub data Trial { terms: Terms }
pub data TrialIndexes { examiner: store.Index<Text> }

pub TrialIndexes is store.Indexes<Text, Trial> {
  fn add_keys(edit self, _id: Text, trial: Trial) { @examiner.add(trial.terms.examiner) }
}

pub type State {
  pub trials: store.Table<Text, Trial, store.InMemory, TrialIndexes> = store.Table(),
}

pub State is store.Tables

pub const database = saved_state.Database<State>.new()

pub State is saved_state.Stored {
  keeps_members = true

  fn rules(before: State, after: State, edit tx: Tx) {
    // A new table won't compile until it's listed here.
    State { trials } = after

    terms_are_fixed = trials.all_changes(before.trials, (_, was, now) => match was {
      some(trial) => now?.terms == trial.terms
      none => now?.terms.examiner == tx.user_id
    })

    tx.guard_rule("a trial keeps the terms that its examiner set", terms_are_fixed)

    trial_count = trials.count_by(it => it.examiner, tx.user_id)
    tx.guard_rule(
      "an examiner has at most 1,000 trials",
      trial_count <= 1_000,
      message: "You have too many trials.",
    )
  }
}
