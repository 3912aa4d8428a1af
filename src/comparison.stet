// Comparing a candidate's corrected text with the original, to see what became of each mistake.
//
// The text is split into one piece for each word of the original. Of all the ways to do that, the
// one that's used supposes the fewest wrong edits, and among those, is worth most to the candidate.
// It takes time in proportion to the product of the two sizes.
import json { Json }
import ./braille { Cell }
import ./corrections { max_corrected_cells }
import ./mistakes { Mistake }

// A mistake is `found` if its cells were changed, but not back to the original's.
pub table Outcome | points: Int {
  missed          | 0
  found           | 1
  repaired        | 2
}

pub Outcome is Json

pub const false_alarm_penalty = 2

// A word is known by where it starts in the original.
pub data Finding { word: Size, outcome: Outcome }

pub data Comparison {
  findings: List<Finding> = [],  // one for each mistake, in order

  // How the candidate left each word that they changed where nothing was planted.
  flags: Map<Size, List<Cell>> = Map(),

  // The same for each other word whose mistake they found and didn't repair.
  attempts: Map<Size, List<Cell>> = Map(),
}

// The mistakes have to be in order, and in different words.
pub fn compare(passage: [Cell], planted: [Mistake], corrected: [Cell]) -> Comparison {
  require corrected.size <= max_corrected_cells

  words = words_of(passage, planted)
  var costs = List.filled(corrected.size + 1, impossible), pieces_by_word = List<List<Piece>>()
  costs[0] = 0
  for index, word in words {
    paths = paths_through(word, costs, corrected, is_last: index == words.size - 1)
    costs = paths.map(path => path.cost)
    pieces_by_word.push(paths.map(path => path.piece))
  }

  var seen = Comparison {}, end = corrected.size
  for index, word in reverse words {
    piece = pieces_by_word[index][end]
    reading = corrected[Int(piece.start)..end]
    if piece.outcome is some(outcome) { seen.findings.push(Finding { word: word.start, outcome }) }
    if piece.is_flagged {
      seen.flags[word.start] = copy reading
    } else if piece.outcome == :found {
      seen.attempts[word.start] = copy reading
    }

    end = Int(piece.start)
  }

  seen.findings.reverse()
  seen
}

data Word { start: Size, cells: List<Cell> = [], mistake: Mistake? = none }

fn words_of(passage: [Cell], planted: [Mistake]) -> List<Word> {
  var words = List<Word>()
  for at, start in braille.word_starts(passage) {
    if start == at { words.push(Word { start }) }
    edit word = words[words.size - 1]
    word.cells.push(passage[at])
    if planted.first_where(mistake => mistake.at == at) is some(mistake) { word.mistake = mistake }
  }

  words
}

// Where a word's piece of the corrected text starts, and what it shows. One is kept for each word
// and each place where it might end, so it has to be small.
data Piece { start: u16, outcome: Outcome? = none, is_flagged: Bool = false }

// The cheapest way to account for the corrected text up to some position. Its cost is the points
// that it loses, plus `edit_cost` for each wrong edit. A row has a Path for every position.
data Path { cost: Int, piece: Piece }

const edit_cost = 1 << 20  // This is more than all the points that can be lost.

// This is more than all the edits can cost, yet can be added for every cell.
const impossible = 1 << 40

fn Path.plus(self, cost: Int) -> Path { Path { cost: @cost + cost, piece: @piece } }

fn cheaper(a: Path, b: Path) -> Path {
  if b.cost < a.cost { b } else { a }
}

// A word is only penalized once, so it's followed in two rows. One pays for a false alarm at the
// start and may then edit any cell, and the other may only touch the planted mistake.
fn paths_through(word: Word, costs: [Int], corrected: [Cell], is_last: Bool) -> List<Path> {
  var clean =
    List.filled_by(costs.size, at => Path { cost: costs[at], piece: Piece { start: u16(at) } })
  var flagged = clean.map(path => Path {
    cost: path.cost + false_alarm_penalty,
    piece: Piece { ..path.piece, is_flagged: true },
  })

  for offset, cell in word.cells {
    allow_insertions(edit flagged)
    if word.mistake is some(mistake) and mistake.at == word.start + offset {
      pass_mistake(edit clean, cell, mistake.planted, corrected)
      pass_mistake(edit flagged, cell, mistake.planted, corrected)
    } else {
      pass_cell(edit clean, cell, corrected, change_cost: impossible)
      pass_cell(edit flagged, cell, corrected, change_cost: edit_cost)
    }
  }

  // What's inserted between two words counts against the second, if there is one.
  if is_last { allow_insertions(edit flagged) }
  for end, path in flagged { clean[end] = cheaper(clean[end], path) }
  clean
}

fn allow_insertions(edit row: List<Path>) {
  for end in 1..row.size { row[end] = cheaper(row[end], row[end - 1].plus(edit_cost)) }
}

// Moves the row past an untouched cell, which was kept, replaced or deleted.
fn pass_cell(edit row: List<Path>, cell: Cell, corrected: [Cell], change_cost: Int) {
  for end in reverse 1..row.size {
    written = row[end - 1].plus(if corrected[end - 1] == cell { 0 } else { change_cost })
    row[end] = cheaper(written, row[end].plus(change_cost))
  }

  row[0] = row[0].plus(change_cost)
}

// Moves the row past the original's `cell`, which the copy had as `planted`.
fn pass_mistake(edit row: List<Path>, cell: Cell, planted: [Cell], corrected: [Cell]) {
  for end in reverse 0..row.size {
    var best = row[end].plus(impossible)
    for size in 0..=min(max(planted.size, 1), end) {
      outcome = outcome_of(corrected[end - size..end], cell, planted)
      lost = Outcome.repaired.points - outcome.points
      var path = row[end - size].plus(if outcome == :found { lost + edit_cost } else { lost })
      path.piece.outcome = outcome
      best = cheaper(best, path)
    }

    row[end] = best
  }
}

fn outcome_of(written: [Cell], original: Cell, planted: [Cell]) -> Outcome {
  if written == [original] { :repaired } else if written == planted { :missed } else { :found }
}
