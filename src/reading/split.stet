// Splitting a corrected text into one piece for each word of the original, which shows what was
// flagged and what became of each mistake.
//
// Of all the ways to split it, the one that's used supposes the fewest wrong edits, and among
// those, is worth most to the candidate. edits.stet says what a wrong edit is.
part proofs/rows, proofs/pieces

import ../braille { Cell }
import ../comparison { Comparison, Finding, Outcome, false_alarm_penalty }
import ../corrections { max_corrected_cells }
import ./edits { edit_cost, impossible }
import ./words { Settled, Word, are_searchable, as_settled, could_be, reads }

internal fn best_reading(words: [Word], settled: Settled, corrected: [Cell]) -> Comparison {
  proved require are_searchable(words) and corrected.size <= max_corrected_cells
  proved require settled.is_empty() or not could_be(words, words.size, corrected, corrected.size)
  claim any pieces: List<Piece> { is_read_from(result, pieces, words, corrected) }

  read_pieces(words, settled_split(words, settled, corrected), corrected)
}

// A settled mistake is left out of the search, and keeps the outcome that it was settled with.
fn settled_split(words: [Word], settled: Settled, corrected: [Cell]) -> List<Piece> {
  proved require are_searchable(words) and corrected.size <= max_corrected_cells
  proved require settled.is_empty() or not could_be(words, words.size, corrected, corrected.size)
  claim is_split(result, words, corrected)
  claim if could_be(words, words.size, corrected, corrected.size) {
    every piece in result { is_clean(piece) }
  }

  if settled.is_empty() { return best_split(words, corrected) }

  pieces = best_split(as_settled(words, settled), corrected)
  List.filled_by(words.size, i => Piece {
    ..pieces[i],
    outcome: words[i].outcome_in(settled) else pieces[i].outcome,
  })
}

// Returns each word's piece of the corrected text.
fn best_split(words: [Word], corrected: [Cell]) -> List<Piece> {
  proved require corrected.size <= max_corrected_cells and 0 < words.size <= braille.max_cells
  proved require every word in words { 0 < word.cells.size <= braille.max_cells }
  claim is_split(result, words, corrected)
  claim if could_be(words, words.size, corrected, corrected.size) {
    every piece in result { is_clean(piece) }
  }

  var costs = List.filled(corrected.size + 1, impossible), pieces_by_word = List<List<Piece>>()
  costs[0] = 0

  // For the proof, these are the costs before each word and after the last.
  spec var history: List<List<Int>> = [costs]
  for index, word in words {
    invariant history.size == index + 1 and history[index] == costs
    invariant history[0].size == costs.size and every end in 0..costs.size {
      history[0][end] == if end == 0 { 0 } else { impossible }
    }

    invariant every i in 0..index {
      leads_to(history[i + 1], pieces_by_word[i], words[i], history[i], corrected)
    }

    invariant every end in 0..costs.size {
      if could_be(words, index, corrected, end) { costs[end] <= 2 * index }
    }

    invariant every i in 0..index + 1 {
      every cost in history[i] { cost >= 0 }
    }

    paths = paths_through(word, costs, corrected, is_last: index == words.size - 1)
    costs = paths.map(path => path.cost)
    pieces_by_word.push(paths.map(path => path.piece))
    spec history += [costs]
  }

  var pieces = List.filled(words.size, Piece { start: 0 }), end = corrected.size
  for index in reverse 0..words.size {
    invariant end == end_of(pieces, index - 1, corrected)
    invariant every i in index..words.size {
      is_true_of(pieces[i], words[i], corrected, end_of(pieces, i, corrected))
    }

    invariant index > 0 or end == 0
    invariant if could_be(words, words.size, corrected, corrected.size) {
      history[index][end] < edit_cost and every i in index..words.size { is_clean(pieces[i]) }
    }

    pieces[index] = pieces_by_word[index][end]
    end = Int(pieces[index].start)
  }

  pieces
}

fn read_pieces(words: [Word], pieces: [Piece], corrected: [Cell]) -> Comparison {
  claim shows(result, words, pieces, words.size)

  var seen = Comparison {}
  for index, word in words {
    piece = pieces[index]
    end = if index + 1 < pieces.size { Int(pieces[index + 1].start) } else { corrected.size }
    reading = corrected[Int(piece.start)..end]
    if piece.outcome is some(outcome) { seen.findings.push(Finding { word: word.start, outcome }) }
    if piece.is_flagged {
      seen.flags[word.start] = copy reading
    } else if piece.outcome == :found {
      seen.attempts[word.start] = copy reading
    }
  }

  seen
}

// Where a word's piece of the corrected text starts, and what it shows. One is kept for each word
// and each position where it might end, so it has to be small.
internal data Piece { start: u16, outcome: Outcome? = none, is_flagged: Bool = false }

// The cheapest way to account for the corrected text up to some position. Its cost is the points
// that it loses, plus `edit_cost` for each wrong edit. A row has a Path for every position.
data Path { cost: Int, piece: Piece }

fn Path.plus(self, cost: Int) -> Path { Path { cost: @cost + cost, piece: @piece } }

fn cheaper(a: Path, b: Path) -> Path {
  if b.cost < a.cost { b } else { a }
}

// A word is only penalized once, so it's followed in two rows. One pays for a false alarm at the
// start and may then edit any cell, and the other may only touch the planted mistake.
fn paths_through(word: Word, costs: [Int], corrected: [Cell], is_last: Bool) -> List<Path> {
  proved require costs.size == corrected.size + 1
  proved require corrected.size <= max_corrected_cells and 0 < word.cells.size <= braille.max_cells
  claim result.size == costs.size
  claim every end, path in result {
    is_true_of(path.piece, word, corrected, end)
      and path.cost >= costs[path.piece.start] + if is_clean(path.piece) { 0 } else { edit_cost }
      and path.cost < costs[0] + impossible
  }

  claim Scan { word, count: word.cells.size, costs, corrected }.gives_credit(result)

  var clean =
    List.filled_by(costs.size, at => Path { cost: costs[at], piece: Piece { start: u16(at) } })
  var flagged = clean.map(path => Path {
    cost: path.cost + false_alarm_penalty,
    piece: Piece { ..path.piece, is_flagged: true },
  })

  spec var scan = Scan { word, count: 0, costs, corrected }
  for offset, cell in word.cells {
    invariant scan == Scan { word, count: offset, costs, corrected }

    // Both rows are honest. The clean one gives the credit, and the flagged one fits any text.
    invariant scan.is_honest(clean, false) and scan.gives_credit(clean)
    invariant scan.is_honest(flagged, true) and scan.is_ready(flagged)

    add_insertions_to_paths(edit flagged)
    spec (clean_before, flagged_before) = (clean, flagged)
    if word.mistake is some(mistake) and mistake.at == word.start + offset {
      move_paths_past_mistake(edit clean, cell, mistake.planted, corrected)
      move_paths_past_mistake(edit flagged, cell, mistake.planted, corrected)
    } else {
      move_paths_past_cell(edit clean, cell, corrected, change_cost: impossible)
      move_paths_past_cell(edit flagged, cell, corrected, change_cost: edit_cost)
    }

    proof step_is_sound(scan, clean, clean_before, false)
    proof step_is_sound(scan, flagged, flagged_before, true)
    spec scan.count += 1
  }

  // What's inserted between two words counts against the second, if there is one.
  if is_last { add_insertions_to_paths(edit flagged) }
  for end, path in flagged { clean[end] = cheaper(clean[end], path) }
  clean
}

fn add_insertions_to_paths(edit row: List<Path>) {
  claim has_insertions(row, old row)

  for end in 1..row.size { row[end] = cheaper(row[end], row[end - 1].plus(edit_cost)) }
}

// Moves the row past an untouched cell, which was kept, replaced or deleted.
fn move_paths_past_cell(edit row: List<Path>, cell: Cell, corrected: [Cell], change_cost: Int) {
  proved require row.size == corrected.size + 1
  claim row.size == (old row).size
  claim every end in 0..row.size {
    is_past_cell(row[end], old row, end, cell, corrected, change_cost)
  }

  for end in reverse 1..row.size {
    written =
      row[end - 1].plus(if edits.is_kept(corrected[end - 1], cell) { 0 } else { change_cost })
    row[end] = cheaper(written, row[end].plus(change_cost))
  }

  row[0] = row[0].plus(change_cost)
}

// Moves the row past the original's `cell`, which the copy had as `planted`.
fn move_paths_past_mistake(edit row: List<Path>, cell: Cell, planted: [Cell], corrected: [Cell]) {
  proved require row.size == corrected.size + 1
  claim row.size == (old row).size
  claim every end in 0..row.size {
    is_past_mistake(row[end], old row, end, cell, planted, corrected)
  }

  for end in reverse 0..row.size {
    var best = row[end].plus(impossible)
    for size in 0..min(edits.most_cells_for(planted), end) + 1 {
      invariant if size == 0 {
        best.cost == row[end].cost + impossible
      } else {
        best.cost <= row[end].cost + 2 + edit_cost and any from in 0..end + 1 {
          is_reading(best, row[from], corrected[from..end], cell, planted)
        }
      }

      invariant if size > 1 and reads(corrected, end - 1, end, [cell]) {
        best.cost <= row[end - 1].cost
      }

      invariant if size > planted.size and reads(corrected, end - planted.size, end, planted) {
        best.cost <= row[end - planted.size].cost + 2
      }

      outcome = edits.outcome_of(corrected[end - size..end], cell, planted)
      lost = Outcome.repaired.points - outcome.points
      var path = row[end - size].plus(lost + edits.cost_of(outcome))
      path.piece.outcome = outcome
      best = cheaper(best, path)
    }

    row[end] = best
  }
}
