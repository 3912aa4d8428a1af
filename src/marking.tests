import random
import ./samples

fn flagging(word: WordStart, reading: List<Cell> = [1]) -> Comparison {
  Comparison { flags: Map.of_pairs([(word, reading)]) }
}

fn is_queried(flaggers: Size, reports: Size) -> Bool {
  quiet = Comparison {}
  not queries(9, List.filled(flaggers, flagging(8)) + List.filled(reports - flaggers, quiet))
    .is_empty()
}

test "many is at least two, and at least a third" {
  expect not is_queried(0, 0) and not is_queried(1, 1) and not is_queried(1, 3)
  expect is_queried(2, 2) and is_queried(2, 6) and not is_queried(2, 7)
  expect is_queried(67, 200) and not is_queried(66, 200)
}

test "a query shows what candidates agree on, and nothing that only one of them wrote" {
  readings: List<List<Cell>> = [[1], [2], [3], [2], [3], [3]]
  expect queries(9, readings.map(reading => flagging(4, reading))) == [
    Query {
      word: 4,
      flagged_by: 6,
      suggestions: [
        Suggestion { cells: [3], suggested_by: 3 },
        Suggestion { cells: [2], suggested_by: 2 },
      ],
    },
  ]
}

test "a mistake that's planted on the original's fault doesn't hide it" {
  faulty = braille.cells("⠇⠁⠵⠚")
  on_the_fault = [Mistake { kind: :dropped_dot, at: 3, planted: braille.cells("⠘") }]
  flagger = stages.compare(faulty, [], braille.cells("⠇⠁⠵⠽"))
  agreeing = stages.compare(faulty, on_the_fault, braille.cells("⠇⠁⠵⠽"))
  guessing = stages.compare(faulty, on_the_fault, braille.cells("⠇⠁⠵⠙"))
  expect queries(4, [flagger, agreeing]).map(query => query.flagged_by) == [2]
  expect queries(4, [flagger, guessing]).is_empty()
  expect queries(4, [agreeing, agreeing]).is_empty()  // Nobody flagged an untouched cell.
}

test "a word of one cell that everyone changed is queried only if two left it as a flag does" {
  (passage, spoiled) = (braille.cells("⠑ ⠗ ⠑ ⠗"), braille.cells("⠿⠿⠿⠿⠿⠿⠿"))
  mirrored_end = [Mistake { kind: :mirrored_cell, at: 6, planted: braille.cells("⠺") }]
  doubled_end = [
    Mistake { kind: :missing_space, at: 1, planted: [] },
    Mistake { kind: :doubled_cell, at: 6, planted: braille.cells("⠗⠗") },
  ]

  untouched = stages.compare(passage, [], spoiled)
  mirrored = stages.compare(passage, mirrored_end, spoiled)
  doubled = stages.compare(passage, doubled_end, spoiled)
  expect queries(7, [untouched, mirrored, doubled]).map(query => query.word) == [0, 2, 4, 6]
  expect queries(7, [untouched, doubled, doubled]).map(query => query.word) == [0, 2, 4]
  expect queries(7, [mirrored, mirrored, doubled]).map(query => query.word) == [0, 2, 4]
}

test "two candidates who delete a repeated word are counted together, wherever their mistakes were" {
  faulty = braille.cells("⠕⠋ ⠞⠓⠑ ⠞⠓⠑ ⠙⠕⠛")
  reports = [5, 9].map(at => {
    mirrored = [Mistake { kind: :mirrored_cell, at, planted: braille.cells("⠊") }]
    stages.compare(faulty, mirrored, braille.cells("⠕⠋ ⠞⠓⠑ ⠙⠕⠛"))
  })

  expect queries(faulty.size, reports).map(query => query.flagged_by) == [2]
}

test "a space that's put back beside a stray word earns its repair" {
  // The copy reads "doga and" or "dog aand".
  missing = [Mistake { kind: :missing_space, at: each(3, 5), planted: [] }]
  seen = stages.compare(braille.cells("⠙⠕⠛ ⠁ ⠁⠝⠙"), missing, braille.cells("⠙⠕⠛ ⠁⠝⠙"))
  expect marks(seen, Set.of([4]), Set()).score == 3
}

test "whatever their copy, someone who mends the original's fault loses nothing by it" (seed: Int) {
  var rng = random.new(seed)
  meant = braille.cells(samples.fox)
  fault = samples.some_fault(meant, edit rng)
  faulty = meant[..fault.at] + fault.typed + meant[fault.at + fault.length..]
  made = samples.first_copy(faulty, rng.between(1, 2), edit rng)

  // They miss some mistakes that are well clear of the fault, and mend everything else.
  reach = fault.typed.size + 8
  missed = made.mistakes.filter(
    one => not fault.at - reach <= one.at <= fault.at + fault.typed.size + reach and rng.chance(0.3)
  )
  at = fault.at + missed.filter(one => one.at < fault.at).sum(one => one.planted.size - 1)
  unmended = mistakes.copy_with(faulty, missed)
  corrected =
    unmended[..at] + meant[fault.at..fault.at + fault.length] + unmended[at + fault.typed.size..]

  // Two others had no mistake near it. The examiner agrees with them.
  others = stages.compare(faulty, [], meant)
  wrong_words = Set.of(queries(faulty.size, [others, others]).map(query => query.word))
  seen = stages.compare(faulty, made.mistakes, corrected)
  expect marks(seen, wrong_words, Set()).false_alarms == 0
  for index, finding in seen.findings {
    if not missed.has(made.mistakes[index]) { expect points(finding, wrong_words) == 2 }
  }
}

fn mixed_report() -> Comparison {
  Comparison {
    findings: [
      Finding { word: 0, outcome: :repaired },
      Finding { word: 2, outcome: :found },
      Finding { word: 4, outcome: :missed },
    ],
    flags: flagging(6).flags,
  }
}

test "a find earns 1, its repair 1 more, and a false alarm costs 2" {
  expect marks(mixed_report(), Set(), Set())
    == Marks { finds: 2, repairs: 1, false_alarms: 1, upheld_flags: 0, excused: 0, score: 1 }
}

test "agreeing with a flag earns 1 where the original was wrong, once for each word" {
  expect marks(mixed_report(), Set.of([2, 6]), Set.of([2, 4, 6]))
    == Marks { finds: 1, repairs: 1, false_alarms: 0, upheld_flags: 2, excused: 1, score: 6 }
}

test "where the original was wrong, a flag earns 1 and a planted mistake earns 2" {
  expect marks(mixed_report(), Set.of([6]), Set())
    == Marks { finds: 2, repairs: 1, false_alarms: 0, upheld_flags: 1, excused: 0, score: 4 }
  expect marks(mixed_report(), Set.of([0, 2, 4]), Set())
    == Marks { finds: 1, repairs: 1, false_alarms: 1, upheld_flags: 0, excused: 2, score: 4 }
}
