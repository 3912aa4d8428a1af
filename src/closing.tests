// These tests choose each candidate's copy, which the server's tests can't, and take the trial from
// its sealed reports to its final marks.
import json
import random
import server/private_rows { Private }
import server/saved_state
import ./braille { Braille, Cell }
import ./brf
import ./comparison { Outcome }
import ./entry_view
import ./layout { Layout }
import ./marking { Marks, Query }
import ./mistakes { Kind, Mistake }
import ./planting { PlantedCopy }
import ./reading/stages
import ./samples { mistake }
import ./state { Seat, Report, Terms }
import ./submissions { NewReport }

// One candidate's mistakes, and the text that they handed in.
data Sitting { planted: List<Mistake>, corrected: List<Cell> }

// Returns Eve's trial "t", just closed. Each candidate's alias is their index.
fn closed_trial(passage: List<Cell>, sittings: [Sitting], layout: Layout? = none) -> State {
  now = Moment.epoch()
  var state = State {}, tx = saved_state.fake_tx("eve", now)
  terms = Terms {
    examiner: "eve",
    title: "A trial",
    passage,
    mistakes_per_kind: 1,
    closes_at: now,
    layout,
  }

  state.trials.put("t", Trial { terms })
  for index, Sitting { planted, corrected } in sittings {
    seat: Seat = ("t", "{index}")
    cells = mistakes.copy_with(passage, planted)
    compared = stages.compare(passage, planted, corrected)
    report = Report { sealed_at: now, corrected, comparison: compared }
    state.copies.put(seat, PlantedCopy { mistakes: planted, cells })
    state.reports.put(seat, Private("t", report))
    state.entries.put(("t", "member {index}"), seat.1)
    state.names.put(seat, Private("t", "Candidate {index}"))
  }

  close(edit state, edit tx, "t")
  state
}

fn State.trial(self) -> Trial { @trials.get("t") else panic("it was set") }

// Gives every query the same ruling, and returns each candidate's marks.
fn final_marks(take closed: State, ruling: Ruling) -> List<Marks> {
  var state = closed, trial = state.trial()
  trial.rulings = Map.of(trial.queries, query => (query.word, ruling))
  make_final(edit state, "t", trial)
  List.filled_by(state.marks.size(), i => state.marks.get(("t", "{i}")) else panic("it's marked"))
}

fn Marks.counts(self) -> [Int; 6] {
  [@finds, @repairs, @false_alarms, @upheld_flags, @excused, @score]
}

// These are in BRF. The candidate's copy has the four `typos`, and they hand in `corrected`.
fn sitting(original: Str, typos: [Str], corrected: Str) -> Sitting {
  planted = samples.planted_as(brf.cells(original), typos)
  expect mistakes.is_fair(brf.cells(original), 1, planted)
  Sitting { planted, corrected: brf.cells(corrected) }
}

fn State.queried(self) -> List<WordStart> { @trial().queries.map(query => query.word) }

// What became of each of a candidate's mistakes.
fn State.outcomes(self, candidate: Size) -> List<Outcome> {
  access.opened_reports(self, "t")[candidate].compared.findings.map(finding => finding.outcome)
}

fn State.counts_if(self, ruling: Ruling) -> List<[Int; 6]> {
  final_marks(copy self, ruling).map(marks => marks.counts())
}

// The original has "ovir" for "over". Ann's mistake there is a dropped dot, and Bo's mirrors the
// cell back to the true one. Ann writes `anns_word`, and all eight hand in the rest as it should
// be.
fn trial_with_a_slip(anns_word: Str = "⠕⠧⠑⠗") -> State {
  original = "⠞⠓⠑ ⠟⠥⠊⠉⠅ ⠃⠗⠕⠺⠝ ⠋⠕⠭ ⠚⠥⠍⠏⠎ ⠕⠧⠊⠗ ⠞⠓⠑ ⠇⠁⠵⠽ ⠙⠕⠛"
  meant = braille.cells(original.replace("⠕⠧⠊⠗", "⠕⠧⠑⠗"))
  (space, mirrored, dropped) = (
    mistake(:missing_space, 3, ""),
    mistake(:mirrored_cell, 10, "⠘"),
    mistake(:dropped_dot, 16, "⠃"),
  )

  doubled = mistake(:doubled_cell, 40, "⠙⠙")
  ann = Sitting {
    planted: [space, mirrored, mistake(:dropped_dot, 28, "⠈"), doubled],
    corrected: braille.cells(original.replace("⠕⠧⠊⠗", anns_word)),
  }

  bo = Sitting {
    planted: [space, dropped, mistake(:mirrored_cell, 28, "⠑"), doubled],
    corrected: meant,
  }

  passage = braille.cells(original)
  others = [20, 21, 22, 31, 32, 35].map(at => Sitting {
    planted: [
      space,
      mirrored,
      dropped,
      Mistake { kind: :doubled_cell, at, planted: [passage[at], passage[at]] },
    ],
    corrected: meant,
  })

  sittings = [ann, bo] + others
  expect sittings.all(one => mistakes.is_fair(passage, 1, one.planted))
  closed_trial(passage, sittings)
}

test "a mistake planted on the original's fault doesn't cost its candidate the upheld flag" {
  closed = trial_with_a_slip()
  expect closed.trial().queries.map(query => (query.word, query.flagged_by)) == [(26, 7)]
  expect final_marks(closed, :wrong).map(marks => marks.counts())
    == List.filled(2, [3, 3, 0, 1, 1, 9]) + List.filled(6, [4, 4, 0, 1, 0, 9])
}

test "where the original is ruled right, agreeing with a flag earns and costs nothing" {
  expect final_marks(trial_with_a_slip(), :right).map(marks => marks.counts())
    == [[4, 3, 0, 0, 0, 7], [3, 3, 0, 0, 0, 6]] + List.filled(6, [4, 4, 1, 0, 0, 6])
}

test "a guess that nobody flagged is excused, but isn't upheld" {
  expect final_marks(trial_with_a_slip("⠕⠧⠁⠗"), :wrong)[0].counts() == [3, 3, 0, 0, 1, 8]
}

test "a trial that was made final under an earlier rule keeps its marks" {
  var state = trial_with_a_slip()
  earlier = Marks { finds: 3, repairs: 3, false_alarms: 0, upheld_flags: 0, excused: 1, score: 8 }
  state.marks.put(("t", "0"), earlier)
  state.trials.put("t", Trial {
    ..state.trial(),
    stage: :final,
    rulings: Map.of_pairs([(26, :wrong)]),
  })

  anns = entry_view.for_candidate(state, access.own_entry(state, "member 0", "t"))
  expect anns.result?.marks == earlier
  listed =
    trial_view.for_examiner(state, "eve", "t").candidates.first_where(one => one.alias == "0")
  expect listed?.marks == earlier
}

test "a candidate with no flag is upheld only if they left the word as a flagger did" {
  (typed, meant) = (braille.cells("⠕⠧⠊⠗ ⠊⠞"), braille.cells("⠕⠧⠑⠗ ⠊⠞"))
  (true_copy, worn_copy) = ([mistake(:mirrored_cell, 2, "⠑")], [mistake(:dropped_dot, 2, "⠈")])
  flagger = Sitting { planted: [], corrected: meant }
  sittings = [
    flagger,
    flagger,
    Sitting { planted: true_copy, corrected: meant },                     // an empty report
    Sitting { planted: worn_copy, corrected: braille.cells("⠕⠧⠑⠗ ⠊⠎") },  // with a slip next door
    Sitting { planted: worn_copy, corrected: braille.cells("⠕⠧⠈⠗ ⠊⠞") },  // an empty report
    Sitting { planted: true_copy, corrected: typed },
    Sitting { planted: [], corrected: typed },
  ]

  expect final_marks(closed_trial(typed, sittings), :wrong).map(marks => marks.upheld_flags)
    == [1, 1, 1, 1, 0, 0, 0]
}

const true_text = "⠁ ⠛⠕⠕⠙ ⠙⠕⠛ ⠊⠎ ⠁ ⠏⠁⠇"

// There's a candidate for every possible mistake, and they all hand in `true_text`. Their scores
// differ only by a mistake that could have been left in.
fn expect_one_score(fault: samples.Fault) {
  meant = braille.cells(true_text)
  faulty = meant[..fault.at] + fault.typed + meant[fault.at + fault.length..]
  sittings =
    samples.possible_mistakes(faulty).map(one => Sitting { planted: [one], corrected: meant })
  var scores = Set<Int>()
  for index, marks in final_marks(closed_trial(faulty, sittings), :wrong) {
    is_missed = marks.finds + marks.excused == 0
    is_left_in = is_missed and could_be_left_in(faulty, sittings[index].planted[0], meant)
    scores.add(marks.score + if is_left_in { 2 } else { 0 })
  }

  expect scores.size == 1
}

// Whether deleting a cell beside the mistake is all that it takes to turn the copy into
// `corrected`.
fn could_be_left_in(passage: [Cell], one: Mistake, corrected: [Cell]) -> Bool {
  given = mistakes.copy_with(passage, [one])
  beside: List<Int> = [one.at - 1, one.at + one.planted.size]
  beside.any(at => 0 <= at < given.size and given[..at] + given[at + 1..] == corrected)
}

test "a mistake is missed if even the true text reads just as well with it left in" {
  (original, typo) = each(("A G OD DOG", "G OOD"), ("A GOOD D DOG", "GOOD DDOG"))
  (passage, corrected) = (brf.cells(original), brf.cells("A GOOD DOG"))
  ann = Sitting { planted: samples.planted_as(passage, [typo]), corrected }
  rival = Sitting { planted: samples.planted_as(passage, ["DOGG"]), corrected }
  expect closed_trial(passage, [ann, rival, rival]).counts_if(:wrong)
    == [[0, 0, 0, 1, 0, 1], [1, 1, 0, 1, 0, 3], [1, 1, 0, 1, 0, 3]]
}

test "whatever the original's fault, all who hand in the true text get one score" (seed: Int) {
  var rng = random.new(seed)
  expect_one_score(samples.some_fault(braille.cells(true_text), edit rng))
}

test "whichever two cells the original has swapped, all who hand in the true text get one score" {
  meant = braille.cells(true_text)
  at = each(0..meant.size - 1)
  expect_one_score(samples.Fault { at, length: 2, typed: [meant[at + 1], meant[at]] })
}

test "mending a misplaced space is upheld at both words, whatever was planted on it" {
  (typed, meant) = (braille.cells("⠛⠕⠕ ⠙⠙⠕⠛"), braille.cells("⠛⠕⠕⠙ ⠙⠕⠛"))
  flagger = Sitting { planted: [], corrected: meant }
  planted = each(mistake(:missing_space, 3, ""), mistake(:mirrored_cell, 4, "⠋"))
  closed = closed_trial(typed, [flagger, flagger, Sitting { planted: [planted], corrected: meant }])
  expect final_marks(closed, :wrong).map(marks => marks.upheld_flags) == [2, 2, 2]
}

test "adding a missing word doesn't cost the repair beside it" {
  original = "PLEASE DELIVER ANOTHER TOMORROW MORNING BEFORE WORK"
  meant = "PLEASE DELIVER ANOTHER LETTER TOMORROW MORNING BEFORE WORK"
  ann = sitting(original, ["PLEAIE", "TTOMORROW", "MORNINGBEFORE", "W[RK"], meant)
  rival = sitting(original, ["PLEAIE", "DDELIVER", "MORNINGBEFORE", "W[RK"], meant)
  closed = closed_trial(brf.cells(original), [ann, rival, rival])
  expect closed.queried() == [15]
  expect closed.counts_if(:wrong) == List.filled(3, [4, 4, 0, 1, 0, 9])
  expect closed.counts_if(:right) == List.filled(3, [4, 4, 1, 0, 0, 6])
}

test "deleting a repeated word doesn't cost the repair of the one that's left" {
  original = "THERE THERE WE FOUND OUR MISSING BAGS AGAIN"
  meant = "THERE WE FOUND OUR MISSING BAGS AGAIN"
  ann = sitting(original, ["THERE THEWE", "WEFOUND", "O*R", "AAGAIN"], meant)
  rival = sitting(original, ["DOUND", "O*R", "MISSINGBAGS", "AAGAIN"], meant)
  closed = closed_trial(brf.cells(original), [ann, rival, rival])
  expect closed.queried() == [0]
  expect closed.counts_if(:wrong) == List.filled(3, [4, 4, 0, 1, 0, 9])
  expect closed.counts_if(:right) == List.filled(3, [4, 4, 1, 0, 0, 6])
}

test "putting back a second space doesn't cost the repair of a doubled cell beside it" {
  (start, counts) = each(("FOX 4", [4, 4, 0, 2, 0, 10]), ("FOX4", [4, 4, 0, 1, 0, 9]))
  original = "THE QUICK BROWN {start} JUMPS OVER THE LAZY DOG"
  meant = "THE QUICK BROWN FOX4  JUMPS OVER THE LAZY DOG"
  ann = sitting(original, ["THEQUICK", "JJUMPS", "OVIR", "BAZY"], meant)
  rival = sitting(original, ["THEQUICK", "OVIR", "BAZY", "DDOG"], meant)
  expect closed_trial(brf.cells(original), [ann, rival, rival]).counts_if(:wrong)
    == List.filled(3, counts)
}

// The original has `typed` for "TOMORROW MORNING". Ann's copy has `typo` there, and she hands in
// `left`. Her two rivals hand in the true text.
fn letter_trial(typed: Str, typo: Str, left: Str) -> State {
  original = samples.letter.replace("TOMORROW MORNING", typed)
  other_kind = if typo.size < typed.size { "DDELIVER" } else { "DELIVERTHE" }
  anns_text = samples.letter.replace("TOMORROW MORNING", left)
  ann = sitting(original, ["PLEAIE", other_kind, typo, "W[RK"], anns_text)
  rival = sitting(original, ["PLEAIE", "DELIVERTHE", "BEFFORE", "W[RK"], samples.letter)
  closed_trial(brf.cells(original), [ann, rival, rival])
}

test "a doubled cell that's left in is missed, though the space before it was deleted" {
  closed = letter_trial("TOMORROW MORNING", "TOMORROW MMORNING", "TOMORROWMMORNING")
  expect closed.queried().is_empty()
  expect closed.counts_if(:right)[0] == [3, 3, 1, 0, 0, 4]
}

test "a mistake that's left in is missed, though the original's fault beside it was mended" {
  (typed, typo, left, query) = each(
    ("TO MORROW MORNING", "TO MMORROW MORNING", "TOMMORROW MORNING", 26),
    ("TOMORROW OMRNING", "TOMORROWOMRNING", "TOMORROWMORNING", 35),
    ("TOMORROW TOMORROW MORNING", "TOMORROW TTOMORROW MORNING", "TTOMORROW MORNING", 26),
  )

  closed = letter_trial(typed, typo, left)
  expect closed.queried() == [query]
  expect closed.counts_if(:wrong) == [[3, 3, 0, 1, 0, 7], [4, 4, 0, 1, 0, 9], [4, 4, 0, 1, 0, 9]]
}

// The original has "OVIR" for "OVER". Only Ann and Bob report, and she hands in the true text.
fn trial_of_two(bobs_mirrored_cell: Str, bobs_word: Str) -> State {
  original = "THE QUICK BROWN FOX JUMPS OVIR THE LAZY DOG"
  ann = sitting(original, ["THEQUICK", "BRORN", "BAZY", "DDOG"], original.replace("OVIR", "OVER"))
  bobs_typos = ["THEQUICK", bobs_mirrored_cell, "BAZY", "DDOG"]
  bob = sitting(original, bobs_typos, original.replace("OVIR", bobs_word))
  closed_trial(brf.cells(original), [ann, bob])
}

test "any flag on a word that's ruled wrong is upheld, even one that spoils it further" {
  closed = trial_of_two("BRORN", "XVIR")
  expect closed.trial().queries == [Query { word: 26, flagged_by: 2, suggestions: [] }]
  expect closed.counts_if(:wrong) == List.filled(2, [4, 4, 0, 1, 0, 9])
  expect closed.counts_if(:right) == List.filled(2, [4, 4, 1, 0, 0, 6])
}

test "a copy that happens to read correctly doesn't count toward a query" {
  closed = trial_of_two("OVER", "OVER")
  expect closed.queried().is_empty()
  expect closed.counts_if(:right) == [[4, 4, 1, 0, 0, 6], [3, 3, 0, 0, 0, 6]]
  expect closed.outcomes(1) == [:repaired, :missed, :repaired, :repaired]
}

test "mending a word's last cell beside a missed space reads as a failed repair" {
  original = samples.letter.replace("LETTER", "LETTE")
  anns_text = samples.letter.replace("LETTER ", "LETTER")
  ann = sitting(original, ["PLEAIE", "DDELIVER", "LETTETOMORROW", "W[RK"], anns_text)
  rival = sitting(original, ["PLEAIE", "DDELIVER", "MORNINGBEFORE", "W[RK"], samples.letter)
  closed = closed_trial(brf.cells(original), [ann, rival, rival])
  expect closed.trial().queries.map(query => (query.word, query.flagged_by)) == [(19, 2)]
  expect closed.outcomes(0) == [:repaired, :repaired, :found, :repaired]
  expect closed.counts_if(:wrong) == [[3, 3, 0, 0, 1, 8], [4, 4, 0, 1, 0, 9], [4, 4, 0, 1, 0, 9]]
  expect closed.counts_if(:right) == [[4, 3, 0, 0, 0, 7], [4, 4, 1, 0, 0, 6], [4, 4, 1, 0, 0, 6]]
}

test "a mistake that's left in is repaired if that takes fewer wrong edits" {
  anns_text = samples.letter.replace("LETTER TOMORROW", "LTTOMORROW")
  ann = sitting(samples.letter, ["PLEAIE", "DELIVERTHE", "TTOMORROW", "W[RK"], anns_text)
  closed = closed_trial(brf.cells(samples.letter), [ann])
  expect closed.outcomes(0) == List.filled(4, Outcome.repaired)
  expect closed.counts_if(:right) == [[4, 4, 1, 0, 0, 6]]
}

test "deleting a repeated word repairs the mistakes in both, though only one is left" {
  original = "THERE THERE WE FOUND OUR MISSING BAGS AGAIN"
  meant = "THERE WE FOUND OUR MISSING BAGS AGAIN"
  ann = sitting(original, ["THEWE THERE", "THERE TTHERE", "O*R", "MISSINGBAGS"], meant)
  rival = sitting(original, ["DOUND", "O*R", "MISSINGBAGS", "AAGAIN"], meant)
  closed = closed_trial(brf.cells(original), [ann, rival, rival])
  expect closed.trial().queries.map(query => (query.word, query.flagged_by)) == [(0, 3)]
  expect closed.counts_if(:right) == List.filled(3, [4, 4, 1, 0, 0, 6])
}

// The original has its middle two lines the wrong way round, and all three candidates swap them.
// Only Ann, who is first, has a mistake there.
fn trial_with_swapped_lines() -> State {
  (first, last) = ("WITH SEVERAL PASSENGERS ON BOARD AND", "WHERE THE FERRY WAS ALREADY WAITING")
  (until, travelled) = ("UNTIL IT REACHED THE SMALL HARBOUR", "TRAVELLED NORTH THROUGH THE HILLS")
  (original, meant) = ("{first} {until} {travelled} {last}", "{first} {travelled} {until} {last}")
  ann = sitting(original, ["RITH", "ONBOARD", "THEE SMALL", "BERRY"], meant)
  rival = sitting(original, ["RITH", "ONBOARD", "BERRY", "WWAS"], meant)
  closed_trial(brf.cells(original), [ann, rival, rival])
}

test "all who put two lines back in order have the same upheld flags and score" {
  expect trial_with_swapped_lines().counts_if(:wrong) == List.filled(3, [4, 4, 0, 10, 0, 18])
}

test "whatever the text, all who hand it in have the same number of upheld flags" (seed: Int) {
  var rng = random.new(seed), sittings = List<Sitting>()
  passage = samples.confusing_cells(20, edit rng)
  texts = [samples.confusing_cells(16, edit rng), passage[8..] + passage[..8]]
  for one in samples.possible_mistakes(passage) {
    sittings.push(Sitting { planted: [one], corrected: texts[rng.below(2)] })
  }

  var upheld_by_text = Map<List<Cell>, Size>()
  for index, marks in final_marks(closed_trial(passage, sittings), :wrong) {
    expect upheld_by_text.get_or_insert(sittings[index].corrected, marks.upheld_flags)
      == marks.upheld_flags
  }
}

// Ann alone sits a trial that was set from a file, and sends `body`. Returns her final result.
fn anns_result(body: Str) -> entry_view.ResultView {
  (passage, layout) = samples.laid_out(samples.fox_file, 20)
  planted = [
    mistake(:missing_space, 9, ""),
    mistake(:doubled_cell, 23, "⠍⠍"),
    mistake(:mirrored_cell, 29, "⠊"),
    mistake(:dropped_dot, 38, "⠃"),
  ]

  given = PlantedCopy { mistakes: copy planted, cells: mistakes.copy_with(passage, planted) }
  corrected = json.decode<NewReport>(body).submission().corrected(given, layout)
  var state = closed_trial(passage, [Sitting { planted: given.mistakes, corrected }], layout)
  make_final(edit state, "t", state.trial())
  view = entry_view.for_candidate(state, access.own_entry(state, "member 0", "t"))
  expect view.brf == anns_copy
  view.result else panic("it's final")
}

const anns_copy = "THE QUICKBROWN FOX4\r\nJUMMPS OVIR THE\r\n\u{c}  BAZY DOG\r\n\u{c}"

test "corrections and the mistakes in a result have their places in the candidate's copy" {
  written = [
    `{"page": 1, "line": 1, "cell": 10, "length": 0, "brf": " "}`,
    `{"page": 1, "line": 2, "cell": 4, "brf": ""}`,
    `{"page": 1, "line": 2, "cell": 10, "brf": "e"}`,
    `{"position": 38, "cells": "⠇"}`,
  ]

  result = anns_result(`{"corrections": [` + written.join(",") + "]}")
  expect result.marks.counts() == [4, 4, 0, 0, 0, 8]
  expect result.mistakes.map(one => (one.page, one.line, one.cell, one.position))
    == [(1, 1, 10, 9), (1, 2, 3, 22), (1, 2, 10, 29), (2, 1, 3, 38)]
}

test "a whole file is marked as its passage, in which an indent counts" {
  (file, counts) = each(
    ("the quick brown\nfox4 jumps over the  \n  lazy dog", [4, 4, 0, 0, 0, 8]),
    ("the quick brown\nfox4 jumps over the  \nlazy dog", [4, 4, 1, 0, 0, 6]),
    (anns_copy, [0, 0, 0, 0, 0, 0]),
  )

  expect anns_result(json.object().put("brf", file).finish()).marks.counts() == counts
}
