// These tests break each rule in `State.rules` on purpose. The routes never do, so nothing else
// would notice if a rule were weakened or removed.
import random
import ./mistakes { Mistake }
import ./samples

const closing = Moment.epoch() + 1h

fn trial_of(examiner: Str) -> Trial {
  passage = braille.cells("⠓⠑ ⠙⠊⠙ ⠝⠕⠞ ⠎⠑⠑ ⠓⠑⠗ ⠙⠕⠛")
  Trial {
    terms: Terms { examiner, title: "A trial", passage, mistakes_per_kind: 1, closes_at: closing },
  }
}

// Eve has set the trial "t".
fn with_trial() -> State {
  var state = State {}
  state.trials.put("t", trial_of("eve"))
  state
}

// Returns whether the rules let `user_id` make this edit.
fn allows(
  before: State,
  user_id: Str,
  now: Moment = Moment.epoch(),
  make_edit: fn(edit State),
) -> Bool {
  var after = copy before, tx = saved_state.fake_tx(user_id, now)
  make_edit(edit after)
  saved_state.run_rules(before, after, edit tx)
  tx.broken_rule is none
}

test "a trial keeps the terms that its examiner set" {
  before = with_trial()
  expect allows(before, "ann", state => state.trials.put("u", trial_of("ann")))
  expect not allows(before, "ann", state => state.trials.put("u", trial_of("eve")))
  expect not allows(before, "eve", state => state.trials.remove("t"))
  expect not allows(before, "eve", state => {
    _ = state.trials.update("t", trial => { trial.terms.closes_at += 1h })
  })
}

test "an examiner has at most 1,000 trials" {
  before = with_trial()
  expect allows(
    before,
    "eve",
    state => for i in 1..1_000 { state.trials.put("{i}", trial_of("eve")) },
  )
  expect not allows(
    before,
    "eve",
    state => for i in 1..1_001 { state.trials.put("{i}", trial_of("eve")) },
  )
}

fn some_copy(seed: Int) -> PlantedCopy {
  var rng = random.new(seed)
  samples.first_copy(trial_of("eve").terms.passage, 1, edit rng)
}

test "a copy is fair, and never changes" {
  var before = with_trial()
  before.copies.put(("t", "a"), some_copy(1))
  fair = some_copy(2)
  fewer = copy fair.mistakes[1..]
  short = PlantedCopy {
    mistakes: fewer,
    cells: mistakes.copy_with(trial_of("eve").terms.passage, fewer),
  }

  expect allows(before, "eve", state => state.copies.put(("t", "b"), fair))
  expect not allows(before, "eve", state => state.copies.put(("t", "b"), short))
  expect not allows(before, "eve", state => state.copies.put(("t", "b"), PlantedCopy {
    ..fair,
    cells: short.cells,
  }))

  expect not allows(before, "eve", state => state.copies.put(("t", "a"), fair))
  expect not allows(before, "eve", state => state.copies.remove(("t", "a")))
  expect before.copies.has_conflict(("t", "b"), some_copy(1))
}

// The first line is full, and the second has one cell to spare.
test "a copy loses no line end, and a line takes no more doubled cells than it has cells to spare" {
  file = "EE E E E E\nE E E E E\nE E E E E\nE E E"
  (passage, layout) = samples.laid_out(file, 10)
  terms = Terms { ..trial_of("eve").terms, passage, layout, mistakes_per_kind: 2 }
  var before = State {}
  before.trials.put("t", Trial { terms })

  (space, doubled, is_allowed) = each(
    (4, [11, 21], true),
    (10, [13, 21], false),  // The first line's end goes missing.
    (4, [7, 21], false),    // The space that the first line loses makes no room.
    (4, [11, 19], false),
  )

  var planted = List<Mistake>()
  for at in [space, 32] {
    planted.push(Mistake { kind: :missing_space, at, planted: [] })
  }

  for at in doubled {
    planted.push(Mistake { kind: :doubled_cell, at, planted: [17, 17] })
  }

  for at in [0, 23] {
    planted.push(Mistake { kind: :mirrored_cell, at, planted: [10] })
  }

  for at in [25, 27] {
    planted.push(Mistake { kind: :dropped_dot, at, planted: [1] })
  }

  planted.sort_by(one => one.at)
  made = PlantedCopy { mistakes: planted, cells: mistakes.copy_with(passage, planted) }
  expect mistakes.is_fair(passage, 2, planted)
  expect allows(before, "eve", state => state.copies.put(("t", "a"), made)) == is_allowed
}

// Ann has entered Eve's trial, with the alias "a".
fn with_entry() -> State {
  var state = with_trial()
  state.copies.put(("t", "a"), some_copy(1))
  state.entries.put(("t", "ann"), "a")
  state.names.put(("t", "a"), Private("t", "Ann"))
  state
}

fn State.enter(edit self, user_id: Str, alias: Str) {
  @entries.put(("t", user_id), alias)
  if not @names.has(("t", alias)) { @names.put(("t", alias), Private("t", "A Candidate")) }
}

test "a candidate enters once, before closing, and isn't the examiner" {
  before = with_entry()
  expect allows(before, "bo", closing - 1ms, state => state.enter("bo", "b"))
  expect not allows(before, "bo", closing, state => state.enter("bo", "b"))
  expect not allows(before, "ann", state => state.enter("bo", "b"))
  expect not allows(before, "ann", state => state.enter("ann", "b"))
  expect not allows(before, "eve", state => state.enter("eve", "b"))
}

test "a candidate takes a seat that nobody has" {
  before = with_entry()
  expect not allows(before, "bo", state => state.enter("bo", "a"))
  expect not allows(before, "bo", state => state.entries.put(("t", "bo"), "b"))
}

test "a seat never passes to someone else" {
  expect not allows(with_entry(), "bo", state => state.names.put(("t", "a"), Private("t", "Bo")))
}

fn report_of(
  cells: List<Cell>,
  comparison: Comparison? = none,
  sealed_at: Moment = Moment.epoch(),
) -> Private<Report> {
  Private("t", Report { sealed_at, corrected: cells, comparison })
}

test "a report is sealed once, by its candidate, before closing" {
  var before = with_entry()
  seat: Seat = ("t", "a")
  report = report_of([1])
  expect allows(before, "ann", closing - 1ms, state => state.reports.put(seat, report))
  expect not allows(before, "ann", closing, state => state.reports.put(seat, report))
  expect not allows(before, "eve", state => state.reports.put(seat, report))

  before.reports.put(seat, report)
  expect not allows(before, "ann", state => state.reports.put(seat, report_of([2])))
  expect not allows(before, "ann", state => state.reports.remove(seat))
}

test "a sealed report gains its comparison once, even after the closing time, and nothing else" {
  var before = with_entry()
  seat: Seat = ("t", "a")
  before.reports.put(seat, report_of([1]))
  compared = report_of([1], Comparison {})
  expect allows(before, "", closing, state => state.reports.put(seat, compared))
  for changed in [report_of([2], Comparison {}), report_of([1], Comparison {}, closing)] {
    expect not allows(before, "", state => state.reports.put(seat, changed))
  }

  before.reports.put(seat, compared)
  flagged = Comparison { flags: Map.of_pairs([(0, [1])]) }
  for changed in [report_of([1]), report_of([1], flagged)] {
    expect not allows(before, "", state => state.reports.put(seat, changed))
  }
}

fn State.set_stage(edit self, stage: Stage) {
  _ = @trials.update("t", trial => { trial.stage = stage })
}

test "a trial closes once, and cuts nobody short" {
  var before = with_entry()
  expect allows(before, "", closing, state => state.set_stage(:review))
  expect not allows(before, "eve", closing - 1ms, state => state.set_stage(:review))
  expect not allows(with_trial(), "eve", state => state.set_stage(:review))

  before.reports.put(("t", "a"), report_of([1]))
  expect allows(before, "eve", state => state.set_stage(:review))

  before.set_stage(:review)
  expect not allows(before, "eve", state => state.set_stage(:open))
}

fn State.withdraw(edit self, alias: Str) { @withdrawals.put(("t", alias), Withdrawal {}) }

test "a seat is withdrawn for good, by its examiner, before the marks are final" {
  var before = with_entry()
  expect allows(before, "eve", state => state.withdraw("a"))
  expect not allows(before, each("ann", ""), state => state.withdraw("a"))

  var withdrawn = with_entry()
  withdrawn.withdraw("a")
  expect not allows(withdrawn, "eve", state => state.withdrawals.remove(("t", "a")))

  before.set_stage(:review)
  expect allows(before, "eve", closing, state => state.withdraw("a"))
  before.set_stage(:final)
  expect not allows(before, "eve", state => state.withdraw("a"))
}

test "nobody takes a seat that was withdrawn" {
  var before = with_entry()
  before.withdraw("b")
  expect allows(before, "bo", state => state.enter("bo", "c"))
  expect not allows(before, "bo", state => state.enter("bo", "b"))
}

test "a withdrawn candidate hands in no report, but one that they had sealed is compared" {
  var before = with_entry()
  seat: Seat = ("t", "a")
  before.withdraw("b")
  expect allows(before, "ann", state => state.reports.put(seat, report_of([1])))
  before.withdraw("a")
  expect not allows(before, "ann", state => state.reports.put(seat, report_of([1])))

  before.reports.put(seat, report_of([1]))
  expect allows(before, "", state => state.reports.put(seat, report_of([1], Comparison {})))
}

type Progress = due | reported | withdrawn | withdrawn_after_reporting

test "a trial closes early exactly when nobody is due, and someone who reported is still in it" {
  var before = with_trial()
  seats = [each(Progress.all), each(Progress.all), each(Progress.all)]
  for i, progress in seats {
    before.copies.put(("t", "{i}"), some_copy(i))
    if progress is :reported | :withdrawn_after_reporting {
      before.reports.put(("t", "{i}"), report_of([1]))
    }

    if progress is :withdrawn | :withdrawn_after_reporting { before.withdraw("{i}") }
  }

  expect allows(before, "eve", closing - 1ms, state => state.set_stage(:review))
    == (seats.has(:reported) and not seats.has(:due))
  expect allows(before, "", closing, state => state.set_stage(:review))
}

const no_marks = Marks {
  finds: 0,
  repairs: 0,
  false_alarms: 0,
  upheld_flags: 0,
  excused: 0,
  score: 0,
}

test "there are no marks before closing, and final marks never change" {
  var before = with_entry()
  expect not allows(before, "eve", state => state.marks.put(("t", "a"), no_marks))
  before.set_stage(:review)
  expect allows(before, "eve", state => state.marks.put(("t", "a"), no_marks))
  before.set_stage(:final)
  expect not allows(before, "eve", state => state.marks.put(("t", "a"), no_marks))
  expect not allows(before, "eve", state => state.set_stage(:review))
}

test "a trial is final once its examiner has ruled on every query" {
  var before = with_entry()
  expect not allows(before, "eve", closing, state => state.set_stage(:final))

  query = Query { word: 3, flagged_by: 2, suggestions: [] }
  asked = Trial { ..trial_of("eve"), stage: :review, queries: [query] }
  ruled = Trial { ..asked, stage: :final, rulings: Map.of_pairs([(3, :right)]) }
  before.trials.put("t", asked)
  expect allows(before, "eve", state => state.trials.put("t", ruled))
  expect not allows(before, "ann", state => state.trials.put("t", ruled))
  expect not allows(before, "eve", state => state.set_stage(:final))
  expect not allows(before, "eve", state => state.trials.put("t", Trial {
    ..asked,
    stage: :final,
    queries: [],
  }))
}
