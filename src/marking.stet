// Marking a trial's reports together: the questions for the examiner, and each candidate's score.
import json { Json }
import ./agreement { Sheet }
import ./braille { Cell, WordStart }
import ./comparison { Comparison, Finding, Outcome, false_alarm_penalty }
import ./corrections { Correction }
import ./mistakes { Mistake }
import ./reading/stages

// Asks the examiner about one word of the original.
pub data Query { word: WordStart, flagged_by: Size, suggestions: List<Suggestion> }
pub data Suggestion { cells: List<Cell>, suggested_by: Size }

// Returns a query for each word that many of these reports flagged, in the passage's order.
pub fn queries(passage_size: Size, reports: [Comparison]) -> List<Query> {
  claim every query in result { reports.count(report => report.flags.has(query.word)) > 0 }
  claim every word in 0..passage_size {
    (any query in result { query.word == word }) == are_many(disputers(word, reports), reports.size)
  }

  claim every query in result {
    query.word < passage_size and query.flagged_by == disputers(query.word, reports)
  }

  // No word is asked about twice, or the examiner couldn't send one ruling for each query.
  claim every i in 1..result.size { result[i - 1].word < result[i].word }

  // One candidate alone can't raise a query, or put cells of their own before the examiner.
  claim every query in result { query.flagged_by >= 2 }
  claim every query in result {
    every one in query.suggestions {
      reports.count(report => reading_of(query.word, report) == one.cells) >= 2
    }
  }

  var asked = List<Query>()
  for word in 0..passage_size {
    readings = disputing_readings(word, reports)
    if readings.size >= max(2, reports.size.ceil_div(3)) {
      asked.push(Query { word, flagged_by: readings.size, suggestions: suggestions(readings) })
    }
  }

  asked
}

spec fn are_many(count: Int, total: Int) -> Bool { count >= 2 and 3 * count >= total }

// How many candidates left the word just as someone who flagged it did, counting each once.
spec fn disputers(word: WordStart, reports: [Comparison]) -> Int {
  reports.count(report => disputes(word, report, reports))
}

spec fn disputes(word: WordStart, report: Comparison, reports: [Comparison]) -> Bool {
  reading_of(word, report) is some(reading)
    and any other in reports { other.flags.get(word) == reading }
}

spec fn reading_of(word: WordStart, report: Comparison) -> List<Cell>? {
  if report.flags.has(word) { report.flags.get(word) } else { report.attempts.get(word) }
}

// Returns how each candidate who disputes the word left it. A mistake may have been planted right
// on the original's fault, so a failed repair counts too, if it reads as someone's flag does.
fn disputing_readings(word: WordStart, reports: [Comparison]) -> List<List<Cell>> {
  claim result.size >= reports.count(report => report.flags.has(word))
  claim if result.size > 0 { reports.count(report => report.flags.has(word)) > 0 }
  claim result.size == disputers(word, reports)
  claim every cells: List<Cell> {
    result.count_of(cells) <= reports.count(report => reading_of(word, report) == cells)
  }

  flagged = reports.filter_map(report => report.flags.get(word))
  var readings = List<List<Cell>>()
  for index, report in reports {
    invariant readings.size == reports[..index].count(one => disputes(word, one, reports))

    prove if report.attempts.get(word) is some(reading) {
      flagged.has(reading) == any other in reports { other.flags.get(word) == reading }
    }

    if report.flags.get(word) is some(reading) {
      readings.push(reading)
    } else if report.attempts.get(word) is some(reading) and flagged.has(reading) {
      readings.push(reading)
    }
  }

  readings
}

// What only one candidate wrote is left out, since it could be their name in braille.
fn suggestions(readings: [List<Cell>]) -> List<Suggestion> {
  claim every one in result {
    one.suggested_by >= 2 and one.suggested_by == readings.count_of(one.cells)
  }

  var counts = Map<List<Cell>, Int>()
  for index, reading in readings {
    invariant every cells: List<Cell> {
      (counts.get(cells) else 0) == readings[..index].count_of(cells)
    }

    counts.increment(reading)
  }

  var agreed = List<Suggestion>()
  for cells, count in counts {
    if count >= 2 { agreed.push(Suggestion { cells, suggested_by: count }) }
  }

  agreed.sorted_by(one => (-one.suggested_by, one.cells[..]))
}

pub data Marks is Json {
  finds: Size,         // planted mistakes that were changed, rightly or not
  repairs: Size,       // those of them that were restored
  false_alarms: Size,  // words that were changed where nothing was wrong
  upheld_flags: Size,  // words where the original was wrong, flagged or left as a flagger did
  excused: Size,       // mistakes that weren't restored, in words where the original was wrong
  score: Int,
}

// `wrong_words` are those where the examiner has ruled that the original was wrong. `agreed` are
// words that the candidate left just as someone who flagged them did.
pub fn marks(report: Comparison, wrong_words: Set<WordStart>, agreed: Set<WordStart>) -> Marks {
  claim result.score
    == result.finds
      + result.repairs
      + result.upheld_flags
      + 2 * result.excused
      - 2 * result.false_alarms
  claim result.repairs == report.findings.count(finding => finding.outcome == :repaired)
  claim result.finds
    == result.repairs + report.findings.count(
      finding => finding.outcome == :found and not wrong_words.has(finding.word)
    )
  claim result.excused == report.findings.count(
    finding => finding.outcome != :repaired and wrong_words.has(finding.word)
  )
  claim result.upheld_flags
    == wrong_words.keys().count(word => report.flags.has(word) or agreed.has(word))
  claim result.false_alarms
    == report.flags.size - report.flags.keys().count(word => wrong_words.has(word))

  // No mistake or flag earns more than it's worth, and a report that changes nothing earns nothing
  // unless the original was wrong.
  claim result.score <= 2 * report.findings.size + result.upheld_flags
  claim if wrong_words.is_empty()
      and report.flags.is_empty()
      and every finding in report.findings { finding.outcome == :missed } {
    result.score == 0
  }

  excused = report.findings.count(finding => is_excused(finding, wrong_words))
  finds = report.findings.count(
    finding => finding.outcome != :missed and not is_excused(finding, wrong_words)
  )
  repairs = report.findings.count(finding => finding.outcome == :repaired)
  upheld_flags = wrong_words.keys().count(word => report.flags.has(word) or agreed.has(word))
  false_alarms = report.flags.keys().count(word => not wrong_words.has(word))
  score = report.findings.sum(finding => points(finding, wrong_words))
    + upheld_flags * Outcome.found.points
    - false_alarms * false_alarm_penalty

  Marks { finds, repairs, false_alarms, upheld_flags, excused, score }
}

// Where the original was wrong, a planted mistake had no right answer.
pub fn is_excused(finding: Finding, wrong_words: Set<WordStart>) -> Bool {
  finding.outcome != :repaired and wrong_words.has(finding.word)
}

fn points(finding: Finding, wrong_words: Set<WordStart>) -> Int {
  if is_excused(finding, wrong_words) { Outcome.repaired.points } else { finding.outcome.points }
}

// Ruling more words wrong never lowers a score, whoever else has flagged what.
pub proof fn admitting_a_fault_costs_nobody(
  passage: [Cell],
  sheets: [Sheet],
  index: Size,
  report: Comparison,
  fewer: Set<WordStart>,
  more: Set<WordStart>,
) {
  require index < sheets.size, every word in fewer { more.has(word) }
  claim if agreement.agreed_words(passage, sheets, fewer) returns before
      and agreement.agreed_words(passage, sheets, more) returns after {
    marks(report, more, after[index]).score >= marks(report, fewer, before[index]).score
  }

  if agreement.agreed_words(passage, sheets, fewer) returns before
      and agreement.agreed_words(passage, sheets, more) returns after {
    pigeonhole(
      fewer.keys().filter(word => report.flags.has(word) or before[index].has(word)),
      word => word,
      more.keys().filter(word => report.flags.has(word) or after[index].has(word)),
    )
    prove marks(report, more, after[index]).false_alarms
      <= marks(report, fewer, before[index]).false_alarms
    sum_le(report.findings, finding => points(finding, fewer), finding => points(finding, more))
  }
}

// Two candidates who hand in the same text have the same number of upheld flags, however
// differently their reports were read.
pub proof fn one_text_is_upheld_alike(
  passage: [Cell],
  sheets: [Sheet],
  reports: [Comparison],
  wrong_words: Set<WordStart>,
  corrected: [Cell],
  ann: Size,
  bob: Size,
) {
  require ann < sheets.size, bob < sheets.size, reports.size == sheets.size
  require sheets[ann].is_of(passage, corrected, reports[ann]),
    sheets[bob].is_of(passage, corrected, reports[bob])
  require every word in wrong_words { word < passage.size }
  claim if agreement.agreed_words(passage, sheets, wrong_words) returns agreed {
    marks(reports[ann], wrong_words, agreed[ann]).upheld_flags
      == marks(reports[bob], wrong_words, agreed[bob]).upheld_flags
  }

  if agreement.agreed_words(passage, sheets, wrong_words) returns agreed {
    prove every word in wrong_words.keys() {
      (reports[ann].flags.has(word) or agreed[ann].has(word))
        == (reports[bob].flags.has(word) or agreed[bob].has(word))
    }
  }
}

// However the corrections were written, if they undo some of a copy's mistakes and leave the rest,
// each one that they undo earns its 2 points, and nothing is taken off.
pub proof fn restoring_earns_credit(
  passage: [Cell],
  planted: [Mistake],
  left: List<Mistake>,
  written: [Correction],
) {
  require 0 < passage.size <= braille.max_cells
  require mistakes.are_well_planted(passage, planted), stages.is_part_of(left, planted)
  claim if corrections.apply(mistakes.copy_with(passage, planted), written) returns corrected
      and corrected == mistakes.copied(passage, left, passage.size)
      and stages.compare(passage, planted, corrected) returns report {
    marks(report, Set(), Set()).score == 2 * planted.count(mistake => not left.has(mistake))
  }

  if corrections.apply(mistakes.copy_with(passage, planted), written) returns corrected
      and corrected == mistakes.copied(passage, left, passage.size)
      and stages.compare(passage, planted, corrected) returns report {
    repairs_earn_two_each(report, passage, planted, left)
  }
}

proof fn repairs_earn_two_each(
  report: Comparison,
  passage: [Cell],
  planted: [Mistake],
  left: List<Mistake>,
) {
  require stages.is_part_of(left, planted)
  require stages.is_fair_reading(
    report,
    passage,
    planted,
    mistakes.copied(passage, left, passage.size),
  )
  claim marks(report, Set(), Set()).score == 2 * planted.count(mistake => not left.has(mistake))

  prove every n in 0..planted.size + 1 {
    report.findings[..n].count(finding => finding.outcome == :repaired)
      == planted[..n].count(mistake => not left.has(mistake))
  }
}
