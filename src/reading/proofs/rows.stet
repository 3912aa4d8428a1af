// Why the search in split.stet is right about one word. Its rows are honest, in that a path
// never costs less than what it supposes, and they give credit, in that a word which is there is
// never passed over. pieces.stet puts the words together.
part of split

// A clean piece supposes no wrong edit.
internal spec fn is_clean(piece: Piece) -> Bool { not piece.is_flagged and piece.outcome != :found }

// The piece has an outcome if the word has a mistake, and if it's clean, the text reads as it says.
internal spec fn is_true_of(piece: Piece, word: Word, corrected: [Cell], end: Int) -> Bool {
  piece.start <= end <= corrected.size
    and (piece.outcome is not none) == word.has_mistake_before(word.cells.size)
    and if is_clean(piece) {
      reads(corrected, piece.start, end, word.spelled(word.cells.size, piece.outcome == :missed))
    }
}

// ## What holds of a row

// The search has passed `count` cells of `word`. `costs` are those of the words before it.
spec data Scan { word: Word, count: Int, costs: List<Int>, corrected: List<Cell> }

spec fn Scan.next(self) -> Scan { Scan { ..self, count: @count + 1 } }

spec fn Scan.is_honest(self, row: [Path], is_flagged: Bool) -> Bool {
  row.size == @costs.size and every end in 0..row.size { @is_honest_at(row[end], end, is_flagged) }
}

spec fn Scan.is_honest_at(self, path: Path, end: Int, is_flagged: Bool) -> Bool {
  piece = path.piece
  if not piece.start <= end < @costs.size { return false }
  extra = path.cost - @costs[piece.start]
  piece.is_flagged == is_flagged
    and (piece.outcome is not none) == @word.has_mistake_before(@count)
    and extra
      >= (if is_flagged { false_alarm_penalty } else { 0 })
        + (if piece.outcome == :missed { 2 } else { 0 })
    and if piece.outcome == :found {
      extra >= edit_cost
    } else {
      reads(@corrected, piece.start, end, @word.spelled(@count, piece.outcome == :missed))
        or extra >= if is_flagged { edit_cost } else { impossible }
    }
}

// Wherever the text has these cells of the word, they cost no more than a missed mistake.
spec fn Scan.gives_credit(self, row: [Path]) -> Bool {
  every end in 0..row.size {
    @credits(row[end].cost, end, false) and @credits(row[end].cost, end, true)
  }
}

spec fn Scan.credits(self, cost: Int, end: Int, is_left: Bool) -> Bool {
  cells = @word.spelled(@count, is_left)
  start = end - cells.size
  lost = if is_left and @word.has_mistake_before(@count) { 2 } else { 0 }
  if reads(@corrected, start, end, cells) { start < @costs.size and cost <= @costs[start] + lost }
}

// Edits can turn the word into any text at all, so an impossible path never wins.
spec fn Scan.reaches_all(self, row: [Path]) -> Bool {
  row.size == @costs.size and every end in 0..row.size {
    every start in 0..end + 1 {
      row[end].cost <= @costs[start] + false_alarm_penalty + (end + 2 * @count) * edit_cost
    }
  }
}

// The flagged row only reaches everywhere once it has had its first insertions.
spec fn Scan.is_ready(self, row: [Path]) -> Bool {
  if @count > 0 { return @reaches_all(row) }
  @count == 0
    and row.size == @costs.size
    and every at in 0..row.size { row[at].cost == @costs[at] + false_alarm_penalty }
}

// ## What each step does to a row

spec fn has_insertions(row: [Path], earlier: [Path]) -> Bool {
  row.size == earlier.size
    and (every end, path in row {
      path == earlier[end] or any from in 0..end {
        path.piece == earlier[from].piece and path.cost >= earlier[from].cost + edit_cost
      }
    })
    and every end, path in row {
      every from in 0..end + 1 { path.cost <= earlier[from].cost + (end - from) * edit_cost }
    }
}

spec fn is_past_cell(
  path: Path,
  row: [Path],
  end: Int,
  cell: Cell,
  corrected: [Cell],
  change_cost: Int,
) -> Bool {
  if not (0 <= end < row.size and end <= corrected.size) { return false }
  is_kept = end > 0 and corrected[end - 1] == cell
  path.cost <= row[end].cost + change_cost
    and (if is_kept { path.cost <= row[end - 1].cost })
    and ((path.piece == row[end].piece and path.cost == row[end].cost + change_cost)
      or (end > 0
        and path.piece == row[end - 1].piece
        and path.cost == row[end - 1].cost + if is_kept { 0 } else { change_cost }))
}

spec fn is_past_mistake(
  path: Path,
  row: [Path],
  end: Int,
  cell: Cell,
  planted: [Cell],
  corrected: [Cell],
) -> Bool {
  if not (0 <= end < row.size and end <= corrected.size) { return false }
  (any from in 0..end + 1 {
    is_reading(path, row[from], corrected[from..end], cell, planted)
  })
    and path.cost <= row[end].cost + 2 + edit_cost
    and (if reads(corrected, end - 1, end, [cell]) { path.cost <= row[end - 1].cost })
    and (if reads(corrected, end - planted.size, end, planted) {
      path.cost <= row[end - planted.size].cost + 2
    })
}

spec fn is_reading(path: Path, earlier: Path, cells: [Cell], cell: Cell, planted: [Cell]) -> Bool {
  path.piece.start == earlier.piece.start
    and path.piece.is_flagged == earlier.piece.is_flagged
    and match path.piece.outcome {
      some(:repaired) => cells == [cell] and path.cost >= earlier.cost
      some(:missed) => cells == planted and path.cost >= earlier.cost + 2
      some(:found) => path.cost >= earlier.cost + edit_cost
      none => false
    }
}

spec fn Scan.is_step(self, path: Path, earlier: [Path], end: Int, is_flagged: Bool) -> Bool {
  if not 0 <= @count < @word.cells.size { return false }
  cell = @word.cells[@count]
  if @word.mistake is some(own) and own.at == @word.start + @count {
    is_past_mistake(path, earlier, end, cell, own.planted, @corrected)
  } else {
    is_past_cell(
      path,
      earlier,
      end,
      cell,
      @corrected,
      if is_flagged { edit_cost } else { impossible },
    )
  }
}

// ## Each step keeps what holds

proof fn step_is_sound(scan: Scan, row: [Path], earlier: [Path], is_flagged: Bool) {
  require row.size == earlier.size, row.size == scan.corrected.size + 1
  require every end in 0..row.size { scan.is_step(row[end], earlier, end, is_flagged) }
  require scan.is_honest(earlier, is_flagged)
  require if is_flagged { scan.reaches_all(earlier) } else { scan.gives_credit(earlier) }
  claim scan.next().is_honest(row, is_flagged)
  claim if is_flagged { scan.next().reaches_all(row) } else { scan.next().gives_credit(row) }

  prove every end in 0..row.size { scan.next().is_honest_at(row[end], end, is_flagged) } by {
    step_is_honest(scan, row[end], earlier, end, is_flagged)
  }
}

proof fn step_is_honest(scan: Scan, path: Path, earlier: [Path], end: Int, is_flagged: Bool) {
  require earlier.size == scan.corrected.size + 1
  require scan.is_step(path, earlier, end, is_flagged), scan.is_honest(earlier, is_flagged)
  claim scan.next().is_honest_at(path, end, is_flagged)

  Scan { word, count, corrected, .. } = scan
  if word.mistake is some(own) and own.at == word.start + count {
    spellings_agree_up_to_the_mistake(word, count)
  }
}

proof fn spellings_agree_up_to_the_mistake(word: Word, count: Int) {
  claim if not word.has_mistake_before(count) {
    word.spelled(count, true) == word.spelled(count, false)
  }
}
