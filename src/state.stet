// The stored data, and the rules that every change to it has to follow.
import error
import json { Json }
import sha256
import server/private_rows { Private }
import server/saved_state { Tx }
import server/store
import ./access
import ./braille { Cell, WordStart }
import ./comparison { Comparison }
import ./layout { Layout }
import ./marking { Marks, Query }
import ./mistakes
import ./planting { PlantedCopy }

pub type Title = Text where not it.is_blank() and it.char_count() <= 200
pub type Name = Text where not it.is_blank() and it.char_count() <= 200
pub type PerKind = Int where 1 <= it <= 100

// What the examiner set, which never changes.
pub data Terms {
  examiner: Text,
  title: Title,
  passage: List<Cell>,
  mistakes_per_kind: PerKind,
  closes_at: Moment,
  layout: Layout? = none,  // only if the trial was set from a file
}

fn Terms.allows(self, planted: PlantedCopy) -> Bool {
  claim if result {
    mistakes.has_equal_numbers(planted.mistakes, @mistakes_per_kind)
      and mistakes.are_well_planted(@passage, planted.mistakes)
      and planted.cells == mistakes.copied(@passage, planted.mistakes, @passage.size)
  }

  claim if result and @layout is some(layout) { layout.has_room_for(planted.mistakes) }

  mistakes.is_fair(@passage, @mistakes_per_kind, planted.mistakes)
    and planted.cells == mistakes.copy_with(@passage, planted.mistakes)
    and if @layout is some(layout) { layout.has_room_for(planted.mistakes) } else { true }
}

// In `review`, the reports have been marked, and the examiner has to answer the queries.
pub type Stage = open | review | final
pub Stage is Json

// What the examiner says of the original, at a word that was queried.
pub type Ruling = right | wrong
pub Ruling is Json

pub data Trial {
  terms: Terms,
  stage: Stage = :open,
  queries: List<Query> = [],
  rulings: Map<WordStart, Ruling> = Map(),
}

pub fn Trial.has_all_rulings(self) -> Bool {
  claim if result {
    every query in @queries { @rulings.has(query.word) }
  }

  @rulings.size == @queries.size and @queries.all(query => @rulings.has(query.word))
}

pub fn Trial.wrong_words(self) -> Set<WordStart> {
  claim every word: WordStart { result.has(word) == (@rulings.get(word) == :wrong) }

  Set.of(@rulings.keys().filter(word => @rulings.get(word) == :wrong))
}

// The job that closes a trial may run late, so this looks at the time as well.
pub fn Trial.is_open(self, now: Moment) -> Bool {
  // The rules and the routes both call this, so only this claim would notice a slip in it.
  claim if now >= @terms.closes_at or @stage != :open { not result }

  @stage == :open and now < @terms.closes_at
}

pub fn Trial.check_open(self, now: Moment) {
  if not @is_open(now) { fail error.conflict("the trial has closed", code: "closed") }
}

pub fn Trial.check_not_final(self) {
  if @stage == :final {
    fail error.conflict("the marks are already final", code: "final")
  }
}

pub data TrialIndexes { examiner: store.Index<Text>, closes: store.Due }

pub TrialIndexes is store.Indexes<Text, Trial> {
  fn add_keys(edit self, _id: Text, trial: Trial) {
    @examiner.add(trial.terms.examiner)
    if trial.stage == :open { @closes.add(trial.terms.closes_at) }
  }
}

// A seat in a trial is a copy and all that follows from it. Its key is the trial's id and an
// alias, which is all that the examiner knows a candidate by until the marks are final.
pub type Seat = (Text, Text)

pub data CopyIndexes { cells: store.Index<(Text, [u8; 32])> }

pub CopyIndexes is store.Indexes<Seat, PlantedCopy> {
  // No two copies in a trial are the same.
  fn add_keys(edit self, seat: Seat, planted: PlantedCopy) {
    @cells.add_unique((seat.0, sha256.sha256(braille.text(planted.cells))))
  }
}

// An invitation has been used once its seat has a name.
pub data Invitation { trial_id: Text, alias: Text }

// A seat that has one of these was withdrawn by the examiner, and keeps all of its other rows.
pub data Withdrawal {}

// An entry's key is a trial's id and a member's, and its row is that candidate's alias.
pub data EntryIndexes { member: store.Index<Text> }

pub EntryIndexes is store.Indexes<(Text, Text), Text> {
  fn add_keys(edit self, key: (Text, Text), _alias: Text) { @member.add(key.1) }
}

// The comparison is slow, so a job adds it after the report is sealed, and closing waits for that.
pub data Report { sealed_at: Moment, corrected: List<Cell>, comparison: Comparison? }

pub fn Report.compared(self) -> Comparison {
  @comparison else panic("a trial doesn't close until every report has been compared")
}

// A report is found by its trial's id until it has been compared.
pub data ReportIndexes { uncompared: store.Index<Text> }

pub ReportIndexes is store.Indexes<Seat, Private<Report>> {
  fn add_keys(edit self, seat: Seat, stored: Private<Report>) {
    if stored.read_for_index(@uncompared).comparison is none { @uncompared.add(seat.0) }
  }
}

pub type State {
  pub trials: store.Table<Text, Trial, store.InMemory, TrialIndexes> = store.Table(),
  pub copies: store.Table<Seat, PlantedCopy, store.InMemory, CopyIndexes> = store.Table(),
  pub invitations: store.Table<[u8; 32], Invitation> = store.Table(),  // by the hash of its code
  pub entries: store.Table<(Text, Text), Text, store.InMemory, EntryIndexes> = store.Table(),
  pub marks: store.Table<Seat, Marks> = store.Table(),
  pub withdrawals: store.Table<Seat, Withdrawal> = store.Table(),

  // These can only be read through access.stet. Their owner is the trial.
  pub names: store.Table<Seat, Private<Name>> = store.Table(),
  pub reports: store.Table<Seat, Private<Report>, store.InMemory, ReportIndexes> = store.Table(),
}

pub State is store.Tables

pub fn State.copy_at(self, seat: Seat) -> PlantedCopy {
  @copies.get(seat) else panic("every seat has a copy")
}

pub fn State.is_comparing(self, trial_id: Str) -> Bool {
  @reports.count_by(it => it.uncompared, trial_id) > 0
}

// The seat was invited, and hasn't been withdrawn.
spec fn State.is_in_trial(self, seat: Seat) -> Bool {
  @copies.row(seat) is not none and @withdrawals.row(seat) is none
}

spec fn State.is_due(self, seat: Seat) -> Bool { @is_in_trial(seat) and @reports.row(seat) is none }

// A trial may close early if that cuts nobody short.
pub fn State.may_close(self, trial_id: Str, now: Moment) -> Bool {
  spec nobody_is_due = every alias: Text { not @is_due((trial_id, alias)) }
  spec someone_is_left = any alias: Text { @is_in_trial((trial_id, alias)) }
  claim if result and @trials.row(trial_id) is some(trial) and now < trial.terms.closes_at {
    nobody_is_due and someone_is_left
  }

  // It doesn't wait for anyone who was withdrawn.
  claim if @trials.row(trial_id) is not none and nobody_is_due and someone_is_left { result }

  trial = @trials.get(trial_id) else return false
  if now >= trial.terms.closes_at { return true }

  // Counts wouldn't do, since a seat may have both a report and a withdrawal.
  remaining = @copies.all().under(trial_id).keys().filter(seat => not @withdrawals.has(seat))
  not remaining.is_empty() and remaining.all(seat => @reports.has(seat))
}

pub const database = saved_state.Database<State>.new()

pub State is saved_state.Stored {
  keeps_members = true
  keeps_jobs = true

  fn rules(before: State, after: State, edit tx: Tx) {
    // A new table won't compile until it's listed here.
    State { trials, copies, invitations: _, entries, marks, withdrawals, names, reports } = after

    terms_are_fixed = trials.all_changes(before.trials, (_, was, now) => match was {
      some(trial) => now?.terms == trial.terms
      none => now?.terms.examiner == tx.user_id
    })

    kept_terms_are_fixed =
      tx.keeps_rule("a trial keeps the terms that its examiner set", terms_are_fixed)
    proved require kept_terms_are_fixed

    stages_in_order = trials.all_changes(before.trials, (id, was, now) => {
      trial = now else return false
      earlier = was else return trial.stage == :open
      match (earlier.stage, trial.stage) {
        (:open, :review) => before.may_close(id, tx.now)
        (:review, :final) => tx.user_id == trial.terms.examiner
          and trial.queries == earlier.queries
          and trial.has_all_rulings()
        else => earlier == trial
      }
    })

    kept_stages_in_order = tx.keeps_rule(
      "a trial closes when it's due, and is final once its examiner has ruled on every query",
      stages_in_order,
    )
    proved require kept_stages_in_order

    copies_are_fair = copies.all_changes(before.copies, ((trial_id, _), was, now) => {
      was is none
        and now is some(planted)
        and trials.get(trial_id) is some(trial)
        and trial.terms.allows(planted)
    })

    tx.guard_rule("a copy is fair, and never changes", copies_are_fair)

    entries_are_own = entries.all_changes(before.entries, ((trial_id, user_id), was, _) => {
      was is none
        and user_id == tx.user_id
        and before.trials.get(trial_id) is some(trial)
        and trial.is_open(tx.now)
        and trial.terms.examiner != user_id
    })

    kept_entries_are_own = tx.keeps_rule(
      "a candidate enters once, before closing, and isn't the examiner",
      entries_are_own,
    )
    proved require kept_entries_are_own

    seats_are_free = entries.all_changes(before.entries, ((trial_id, _), _, now) => {
      now is some(alias)
        and not before.names.has((trial_id, alias))
        and names.has((trial_id, alias))
    })

    kept_seats_are_free = tx.keeps_rule("a candidate takes a seat that nobody has", seats_are_free)
    proved require kept_seats_are_free

    names_are_fixed = names.all_old_rows(before.names, _ => false)
    kept_names_are_fixed = tx.keeps_rule("a seat never passes to someone else", names_are_fixed)
    proved require kept_names_are_fixed

    reports_are_sealed = reports.all_changes(before.reports, ((trial_id, alias), was, now) => {
      if was is some(sealed) {
        return now is some(compared) and access.only_gains_comparison(sealed, compared)
      }

      before.entries.get((trial_id, tx.user_id)) == alias
        and before.trials.get(trial_id) is some(trial)
        and trial.is_open(tx.now)
    })

    kept_reports_are_sealed =
      tx.keeps_rule("a report is sealed once, by its candidate, before closing", reports_are_sealed)
    proved require kept_reports_are_sealed

    withdrawn_for_good = withdrawals.all_changes(before.withdrawals, (seat, was, _) => {
      was is none
        and before.trials.get(seat.0) is some(trial)
        and trial.terms.examiner == tx.user_id
        and trial.stage != :final
    })

    kept_withdrawn_for_good = tx.keeps_rule(
      "a seat is withdrawn for good, by its examiner, before the marks are final",
      withdrawn_for_good,
    )
    proved require kept_withdrawn_for_good

    withdrawn_cannot_enter = entries.all_changes(before.entries, ((trial_id, _), _, now) => {
      now is some(alias) and not withdrawals.has((trial_id, alias))
    })

    kept_withdrawn_cannot_enter =
      tx.keeps_rule("nobody takes a seat that was withdrawn", withdrawn_cannot_enter)
    proved require kept_withdrawn_cannot_enter

    // A report that was sealed earlier still has to gain its comparison.
    withdrawn_cannot_report = reports.all_changes(before.reports, (seat, was, _) => {
      was is not none or not withdrawals.has(seat)
    })

    kept_withdrawn_cannot_report =
      tx.keeps_rule("a withdrawn candidate hands in no report", withdrawn_cannot_report)
    proved require kept_withdrawn_cannot_report

    marked_in_turn = marks.all_changes(before.marks, ((trial_id, _), _, _) => {
      trials.get(trial_id)?.stage != :open and before.trials.get(trial_id)?.stage != :final
    })

    kept_marked_in_turn = tx.keeps_rule(
      "there are no marks before closing, and final marks never change",
      marked_in_turn,
    )
    proved require kept_marked_in_turn

    trial_count = trials.count_by(it => it.examiner, tx.user_id)
    tx.guard_rule(
      "an examiner has at most 1,000 trials",
      trial_count <= 1_000,
      message: "You have too many trials.",
    )
  }
}
