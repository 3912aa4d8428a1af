import random { Rng }
import ../braille { WordStart }
import ../brf
import ../comparison { Finding, Outcome }
import ../marking { Marks }
import ../mistakes { Kind }
import ../samples { mistake }

// Compares a correction of "⠓⠊ ⠙⠊⠙⠝⠕⠞ ⠎⠎⠑⠑ ⠓⠑⠇ ⠙⠕⠛".
fn compared(corrected: braille.Braille) -> Comparison {
  original = braille.cells("⠓⠑ ⠙⠊⠙ ⠝⠕⠞ ⠎⠑⠑ ⠓⠑⠗ ⠙⠕⠛")
  four = [
    mistake(:mirrored_cell, 1, "⠊"),
    mistake(:missing_space, 6, ""),
    mistake(:doubled_cell, 11, "⠎⠎"),
    mistake(:dropped_dot, 17, "⠇"),
  ]

  compare(original, four, braille.cells(corrected))
}

fn marked(corrected: braille.Braille) -> Text { summary(compared(corrected)) }

fn summary(seen: Comparison) -> Text {
  outcomes = seen.findings.map(finding => "{finding.outcome.name}")
  (outcomes + seen.flags.keys().sorted().map(word => "flag:{word}")).join(" ")
}

// ## Why each stage is needed

// The copy has one mistake, which makes `typo`. Returns how stage 2 would read the text by itself,
// how it does after stage 1, and how `compare` does.
fn readings(original: Str, typo: Str, corrected: Str) -> [Text; 3] {
  (passage, cells) = (brf.cells(original), brf.cells(corrected))
  planted = samples.planted_as(passage, [typo])
  (words, settled) = (words_of(passage, planted), standing.outcomes(passage, planted, cells))
  [
    summary(split.best_reading(words, Settled(), cells)),
    summary(split.best_reading(words, settled, cells)),
    summary(compare(passage, planted, cells)),
  ]
}

test "stage 1 keeps a restored word from being spelled out of its neighbor's cells" {
  expect readings("ANOTHER TOMORROW", "TTOMORROW", "ANOTHER LETTER TOMORROW")
    == ["missed flag:8", "repaired flag:0", "repaired flag:0"]
}

test "stage 2 tells a failed repair from a flag" {
  expect readings("THE DOG", "THI", "THA DIG") == ["found flag:4", "found flag:4", "found flag:4"]
}

test "stage 3 flags a deleted word, though a mistake in it drew the flag next door" {
  expect readings("SEE A ANOTHER", "SEE @", "SEE ANOTHER")
    == ["found flag:0", "found flag:0", "found flag:4"]
}

test "stage 4 takes back a repair that reads just as well as the mistake left in" {
  expect readings("TOMORROW MORNING", "MMORNING", "TOMORROWMMORNING")
    == ["repaired flag:0", "repaired flag:0", "missed flag:0"]
}

// ## All the stages together

test "a mistake is missed, found or repaired" {
  expect marked("⠓⠊ ⠙⠊⠙⠝⠕⠞ ⠎⠎⠑⠑ ⠓⠑⠇ ⠙⠕⠛") == "missed missed missed missed"
  expect marked("⠓⠑ ⠙⠊⠙ ⠝⠕⠞ ⠎⠑⠑ ⠓⠑⠗ ⠙⠕⠛") == "repaired repaired repaired repaired"
  expect marked("⠓⠁ ⠙⠊⠙⠤⠝⠕⠞ ⠎⠏⠑⠑ ⠓⠑⠏ ⠙⠕⠛") == "found found found found"
  expect marked("⠓ ⠙⠊⠙⠝⠕⠞ ⠑⠑ ⠓⠑⠗ ⠙⠕⠛") == "found missed found repaired"
}

test "a false alarm beside a repair doesn't take its credit away" {
  expect marked("⠁⠑ ⠊⠙ ⠝⠕⠞ ⠎⠑⠑ ⠓⠑⠗⠎ ⠙⠕⠛")
    == "repaired repaired repaired repaired flag:0 flag:3 flag:15"
}

test "a space that's written over the cell before a missing one doesn't repair it" {
  expect marked("⠁⠑ ⠙⠊ ⠝⠕⠞ ⠎⠑⠑ ⠓⠑⠗⠎ ⠙⠕⠛")
    == "repaired missed repaired repaired flag:0 flag:3 flag:15"
}

test "a mistake that's left in earns nothing, though its word was shortened" {
  corrected = "⠓⠑ ⠙⠊⠙ ⠝⠕⠞ ⠎⠑⠑ ⠑⠇ ⠙⠕⠛"
  expect marked(corrected) == "repaired repaired repaired missed flag:15"
  expect marking.marks(compared(corrected), Set(), Set())
    == Marks { finds: 3, repairs: 3, false_alarms: 1, upheld_flags: 0, excused: 0, score: 4 }
}

test "a mistake that's left in earns nothing, though the word before it ends as it should read" {
  worn = [mistake(:dropped_dot, 4, "⠐")]
  seen = compare(braille.cells("⠞⠓⠑ ⠑ ⠑⠙"), worn, braille.cells("⠞⠓⠑ ⠐⠙"))
  expect seen.findings == [Finding { word: 4, outcome: :missed }]
}

test "a copy that's handed in twice over earns nothing" {
  given = "⠓⠊ ⠙⠊⠙⠝⠕⠞ ⠎⠎⠑⠑ ⠓⠑⠇ ⠙⠕⠛"
  expect marking.marks(compared("{given} {given}"), Set(), Set())
    == Marks { finds: 0, repairs: 0, false_alarms: 1, upheld_flags: 0, excused: 0, score: -2 }
}

test "a misplaced space is a false alarm" {
  expect marked("⠓⠊ ⠙⠊⠙⠝ ⠕⠞ ⠎⠎⠑⠑ ⠓⠑⠇ ⠙⠕⠛") == "missed missed missed missed flag:7"
}

test "a word is one false alarm, however much of it was changed" {
  ending = each("⠉⠁⠞", "⠙", "", "⠙⠕⠛⠛⠊⠑", "⠠⠙⠕⠛⠲", "⠙⠕⠛ ⠞⠕⠕")
  expect marked("⠓⠊ ⠙⠊⠙⠝⠕⠞ ⠎⠎⠑⠑ ⠓⠑⠇ {ending}") == "missed missed missed missed flag:19"
}

test "deleting a word doesn't also count against the one before, which ends as it begins" {
  flags = compare(braille.cells("⠉⠁⠞ ⠞⠑⠁ ⠊⠎"), [], braille.cells("⠉⠁⠞ ⠊⠎")).flags
  expect flags.keys() == [4] and flags[4].is_empty()
}

test "deleting a word of one cell isn't flagged next door, though the copy had that cell twice" {
  passage = brf.cells("WE SEE I THAT")
  seen = compare(passage, samples.planted_as(passage, ["SEE E"]), brf.cells("WE SEE THAT"))
  expect seen.flags.keys() == [7]
}

fn points_of(seen: Comparison) -> Int {
  seen.findings.sum(finding => finding.outcome.points) - 2 * seen.flags.size
}

// Returns a confusing passage that's as full of mistakes as one can be, and those mistakes.
fn crowded_copy(edit rng: Rng) -> (List<Cell>, List<Mistake>) {
  per_kind = rng.between(1, 3)
  (cells, _) = samples.crowded(per_kind, edit rng)
  made = samples.first_copy(cells, per_kind, edit rng)
  (cells, made.mistakes)
}

test "just the mistakes that were undone are repaired, with no false alarm" (seed: Int) {
  var rng = random.new(seed)
  (cells, all) = crowded_copy(edit rng)
  left = all.filter(_ => rng.chance(0.5))
  seen = compare(cells, all, mistakes.copy_with(cells, left))
  expect seen.flags.is_empty() and seen.findings.size == all.size
  for index, finding in seen.findings {
    expect finding.outcome == if left.has(all[index]) { :missed } else { :repaired }
  }
}

fn are_a_slip_apart(a: [Cell], b: [Cell]) -> Bool {
  if a == b { return true }
  if a.first() == b.first() { return are_a_slip_apart(a[1..], b[1..]) }
  rest = max(a.size, b.size) - 1
  a.last_items(rest) == b.last_items(rest)
}

test "one slip in a perfect report costs at most a false alarm, and a mistake that it puts back" (
  seed: Int,
  slip: [Cell; 1],
) {
  var rng = random.new(seed)
  (cells, all) = crowded_copy(edit rng)
  at = rng.below(cells.size)
  corrected = cells[..at] + slip[..rng.below(2)] + cells[at + rng.below(2)..]
  seen = compare(cells, all, corrected)

  // A slip that spells a word as the copy had it reads as that word beside a lost or added one.
  if standing.outcomes(cells, all, corrected).values().has(:missed) {
    expect seen.flags.size <= 1 and seen.findings.count(one => one.outcome != :repaired) <= 2
    return
  }

  // Otherwise a mistake is missed only if the text is also one slip away from leaving it in.
  var left = List<Mistake>()
  for index, finding in seen.findings {
    if finding.outcome == :missed { left.push(all[index]) }
  }

  expect are_a_slip_apart(corrected, mistakes.copy_with(cells, left))
  expect points_of(seen) >= 2 * (all.size - left.size) - 2
}

// The claims on `compare` say nothing of a report that has slips as well as repairs.
test "slips in other words are flagged there, and take no repair's credit away" (seed: Int) {
  var rng = random.new(seed)
  cells = braille.cells(samples.fox)
  made = samples.first_copy(cells, rng.between(1, 3), edit rng)
  left = made.mistakes.filter(_ => rng.chance(0.5))

  // Each slip spoils the first cell of a word that has no mistake.
  word_of = braille.word_starts(cells)
  untouched =
    Set.of(word_of).keys().filter(word => made.mistakes.all(one => word_of[one.at] != word))
  slips = untouched.filter(_ => rng.chance(0.5))
  spoiled = List.filled_by(cells.size, at => if slips.has(at) { Cell(63) } else { cells[at] })

  seen = compare(cells, made.mistakes, mistakes.copy_with(spoiled, left))
  expect seen.flags.keys().sorted() == slips
  expect seen.findings.map(finding => finding.outcome)
    == made.mistakes.map(one => if left.has(one) { Outcome.missed } else { :repaired })
}

// The wrong cell is nowhere in the original, so if the text has it, the candidate left it in.
test "whatever else is deleted, a wrong cell that's still in the text earns nothing" {
  cells = braille.cells("⠁ ⠞⠓⠑ ⠞⠓⠑ ⠑ ⠑⠙ ⠊ ⠊⠎ ⠁")
  for one in samples.possible_mistakes(cells) {
    [wrong] = one.planted else continue
    if cells.has(wrong) { continue }
    given = mistakes.copy_with(cells, [one])
    for from in 0..given.size {
      for to in from..=min(from + 8, given.size) {
        corrected = given[..from] + given[to..]
        if corrected.has(wrong) {
          expect compare(cells, [one], corrected).findings[0].outcome == :missed
        }
      }
    }
  }
}

fn bare_words_in(cells: [Cell]) -> List<List<Cell>> {
  cells.split_where(cell => cell == 0).map(word => copy word)
}

// Returns the passage with the word at `start` still standing by itself.
// On each side, some cells may be removed, and some added that are easily taken for the word's.
fn among_changes(cells: [Cell], start: Size, edit rng: Rng) -> List<Cell> {
  word = bare_words_in(cells[start..])[0]
  end = start + word.size
  lookalikes = word + word + [0, 0]
  before = cells[..max(start - rng.below(12), 0)] + rng.sample(lookalikes, rng.below(8))
  after = rng.sample(lookalikes, rng.below(8)) + cells[min(end + rng.below(12), cells.size)..]
  [before, copy word, after].filter(part => not part.is_empty()).join([0])
}

test "a restored word that stands is repaired, whatever changes beside it" (seed: Int) {
  var rng = random.new(seed)
  cells = brf.cells(samples.letter)
  for one in rng.sample(samples.possible_mistakes(cells), 10) {
    start = braille.word_start(cells, one.at)
    corrected = among_changes(cells, start, edit rng)

    // If what's added spells the copy's word, that may be the one that stands (standing.tests).
    if bare_words_in(corrected).has(bare_words_in(mistakes.copy_with(cells, [one])[start..])[0]) {
      continue
    }

    expect compare(cells, [one], corrected).findings[0].outcome == :repaired
  }
}

test "a word that's left as it was copied is missed, whichever words go or come beside it" (
  seed: Int,
) {
  var rng = random.new(seed)
  others = "A OTHER TOTTER MERE ERROR WOW".words().map(word => brf.cells(word))
  cells = brf.cells(samples.letter)
  for one in rng.sample(samples.possible_mistakes(cells), 10) {
    given = bare_words_in(mistakes.copy_with(cells, [one]))
    index = cells[..one.at].count(cell => cell == 0)
    before = given[..max(index - rng.below(3), 0)] + rng.sample(others, rng.below(3))
    after = rng.sample(others, rng.below(3)) + given[min(index + 1 + rng.below(3), given.size)..]
    corrected = (before + [given[index]] + after).join([0])
    expect compare(cells, [one], corrected).findings[0].outcome == :missed
  }
}

test "whichever two runs of words are swapped, the copy sways no repair or flag" (seed: Int) {
  var rng = random.new(seed)
  cells = brf.cells("{samples.letter} AT THEIR OTHER OFFICE ")
  starts = Set.of(braille.word_starts(cells)).keys() + [cells.size]
  middle = rng.between(2, starts.size - 3)
  (from, to) = (starts[rng.below(middle - 1)], starts[rng.between(middle + 2, starts.size - 1)])
  corrected = cells[..from] + cells[starts[middle]..to] + cells[from..starts[middle]] + cells[to..]

  made = samples.first_copy(cells, 2, edit rng)
  seen = compare(cells, made.mistakes, corrected)
  expect seen.findings.all(finding => finding.outcome == :repaired)
  expect seen.flags == compare(cells, [], corrected).flags
}

test "changing every word on the off chance earns nothing" (seed: Int) {
  var rng = random.new(seed)
  (cells, all) = crowded_copy(edit rng)
  guesses = mistakes.copy_with(cells, all).flat_map(cell => [0, cell, 1, 8, 9, 3, 24, 2, 16])
  expect points_of(compare(cells, all, guesses)) <= 0
  expect points_of(compare(cells, all, [])) <= 0
}

// One story of how a text came from a copy. `missed` has the words whose mistakes it leaves in.
data Account { edits: Int = 0, alarms: Int = 0, found: Int = 0, missed: List<WordStart> = [] }

fn Account.plus(self, other: Account) -> Account {
  Account {
    edits: @edits + other.edits,
    alarms: @alarms + other.alarms,
    found: @found + other.found,
    missed: @missed + other.missed,
  }
}

fn Account.points_lost(self) -> Int { 2 * @alarms + 2 * @missed.size + @found }

// The original with each word that stands written as it stands, the word that each of
// those cells is in, and the other mistakes.
data Source { cells: List<Cell> = [], word_of: List<WordStart> = [], unsettled: List<Mistake> = [] }

fn Source.new(passage: [Cell], all: [Mistake], settled: Settled) -> Source {
  var source = Source {}
  for at, word in braille.word_starts(passage) {
    var cells: List<Cell> = [passage[at]]
    if all.first_where(one => one.at == at) is some(one) {
      if settled.get(word) == :missed { cells = one.planted }
      if not settled.has(word) {
        source.unsettled.push(Mistake { ..one, at: source.cells.size })
      }
    }

    source.cells.extend(cells)
    source.word_of.grow_by(cells.size, word)
  }

  source
}

// Tries every account of how `corrected` came from the source's cells from `at` on, and returns the
// one with the lowest `rank`. `is_flagged` is about the word so far.
fn best_account(
  source: Source,
  corrected: [Cell],
  rank: fn(Account) -> List<Int>,
  at: Int = 0,
  is_flagged: Bool = false,
) -> Account {
  Source { cells, word_of, unsettled } = source
  slip = Account { edits: 1, alarms: if is_flagged { 0 } else { 1 } }
  if at == cells.size {
    return if corrected.is_empty() { Account {} } else { Account { ..slip, edits: corrected.size } }
  }

  starts_word = at + 1 < cells.size and word_of[at + 1] != word_of[at]
  var accounts = List<Account>()
  if not corrected.is_empty() {
    accounts.push(slip.plus(best_account(source, corrected[1..], rank, at, true)))
  }

  here = unsettled.first_where(one => one.at == at)
  for size in 0..=min(corrected.size, if here?.kind == :doubled_cell { 2 } else { 1 }) {
    (step, flags) = if corrected[..size] == [cells[at]] {
      (Account {}, false)
    } else if here is some(one) {
      is_left = corrected[..size] == one.planted
      (
        if is_left { Account { missed: [word_of[at]] } } else { Account { edits: 1, found: 1 } },
        false,
      )
    } else {
      (slip, true)
    }

    stays_flagged = (is_flagged or flags) and not starts_word
    accounts.push(step.plus(best_account(source, corrected[size..], rank, at + 1, stays_flagged)))
  }

  accounts.min_by(rank) else panic("a cell can always be deleted")
}

// Returns a passage, its mistakes and a corrected text, all short enough to search.
fn short_report(edit rng: Rng) -> (List<Cell>, List<Mistake>, List<Cell>) {
  var all = List<Mistake>()
  cells = samples.confusing_cells(rng.between(1, 7), edit rng)
  for at in 0..cells.size {
    kind = Kind.all[rng.below(4)]
    is_apart = all.last() is none or (all.last() is some(last) and cells[last.at + 1..at].has(0))
    if is_apart and rng.choice(mistakes.ways_to_plant(kind, cells, at)) is some(way) {
      all.push(Mistake { kind, at, planted: way })
    }
  }

  (cells, all, samples.confusing_cells(rng.below(7), edit rng))
}

test "one cell that could be either of two mistakes earns credit for neither" {
  passage = brf.cells("^A ACB^")
  seen = compare(passage, samples.planted_as(passage, ["@A ", " @CB"]), brf.cells("@"))
  expect seen.findings.all(finding => finding.outcome == :missed)
}

fn reads_as_well_left_in(source: Source, corrected: [Cell], word: WordStart) -> Bool {
  best = best_account(source, corrected, one => [
    one.edits,
    one.alarms,
    -one.missed.count(left => left == word),
  ])
  best.missed.has(word)
}

test "unless its word stands restored, a mistake is missed if that reads just as well" (seed: Int) {
  var rng = random.new(seed)
  (cells, all, corrected) = short_report(edit rng)
  settled = standing.outcomes(cells, all, corrected)
  source = Source(cells, all, settled)
  for Finding { word, outcome } in compare(cells, all, corrected).findings {
    stands_as_copied = settled.get(word) == :missed
    expect (outcome == :missed)
      == (stands_as_copied or reads_as_well_left_in(source, corrected, word))
  }
}

test "the marks are those of the best account, as a search of all of them finds" (seed: Int) {
  var rng = random.new(seed)
  (cells, all, corrected) = short_report(edit rng)
  settled = standing.outcomes(cells, all, corrected)
  source = Source(cells, all, settled)
  at_stake = 2 * source.unsettled.size + settled.values().sum(one => one.points)
  best =
    at_stake - best_account(source, corrected, one => [one.edits, one.points_lost()]).points_lost()
  (first, final) =
    (split.best_reading(words_of(cells, all), settled, corrected), compare(cells, all, corrected))
  expect points_of(first) == best

  // The final marks are no more than some account would give, but for the one thing that a second
  // reading adds: the repair of a mistake that was found, in a word that it clears of any flag.
  // They lose only the credit for each mistake that reads just as well left in.
  var gained = 0, lost = 0
  for index, Finding { word, outcome } in first.findings {
    if reads_as_well_left_in(source, corrected, word) {
      lost += outcome.points
    } else if outcome == :found and not final.flags.has(word) {
      gained += final.findings[index].outcome.points - outcome.points
    }
  }

  most = at_stake - best_account(source, corrected, one => [one.points_lost()]).points_lost()
  expect best <= points_of(final) + lost <= most + gained
}
