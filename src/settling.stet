// Settling the mistakes whose words stand in their places, ahead of counting any wrong edits.
//
// The text is then split as if those had never been planted, so they can't sway its flags.
part of comparison

import ./standing

// Returns each word's piece of the corrected text. `words` are the passage's, with its mistakes.
fn settled_split(
  passage: [Cell],
  planted: [Mistake],
  words: [Word],
  corrected: [Cell],
) -> List<Piece> {
  proved require corrected.size <= max_corrected_cells and 0 < words.size <= braille.max_cells
  proved require every word in words {
    word.mistake is none or word.has_mistake_before(word.cells.size)
  }

  claim is_split(result, words, corrected)
  claim if could_be(words, words.size, corrected, corrected.size) {
    every piece in result { is_clean(piece) }
  }

  if planted.is_empty() or only_undoes_mistakes(words, corrected) {
    return best_split(words, corrected)
  }

  settled = standing.outcomes(passage, planted, corrected)
  outcomes: List<Outcome?> = words.map(word => settled.get(try word.mistake?.at))
  pieces = best_split(List.filled_by(words.size, i => words[i].settled(outcomes[i])), corrected)
  List.filled_by(words.size, i => Piece {
    ..pieces[i],
    outcome: outcomes[i] else pieces[i].outcome,
  })
}

fn Word.settled(self, outcome: Outcome?) -> Word {
  claim if outcome is none {
    result == self
  } else {
    result.mistake is none and every is_left: Bool {
      result.spelled(result.cells.size, is_left) == @spelled(@cells.size, outcome == :missed)
    }
  }

  if outcome is none { return self }
  Word { start: @start, cells: @written(outcome == :missed) }
}

// The word's cells, with its mistake left in or repaired.
fn Word.written(self, is_left: Bool) -> List<Cell> {
  claim result == @spelled(@cells.size, is_left)

  var cells = List<Cell>()
  for offset, cell in @cells {
    invariant cells == @spelled(offset, is_left)

    if is_left and @mistake is some(own) and own.at == @start + offset {
      cells.extend(own.planted)
    } else {
      cells.push(cell)
    }
  }

  cells
}

// Such a report can be read in just one way with no wrong edit, so there's nothing to settle.
fn only_undoes_mistakes(words: [Word], text: [Cell]) -> Bool {
  claim result == could_be(words, words.size, text, text.size)

  var ends: List<Int> = [0]  // where the words so far could end
  for index, word in words {
    invariant every end: Int { ends.has(end) == could_be(words, index, text, end) }

    ends = ends_after(word, ends, text)
  }

  ends.has(text.size)
}

fn ends_after(word: Word, starts: [Int], text: [Cell]) -> List<Int> {
  claim every end: Int {
    result.has(end) == any start in starts { word.is_read(text, start, end) }
  }

  var ends = List<Int>()
  (restored, copied) = (word.written(false), word.written(true))
  for index, start in starts {
    invariant every end: Int {
      ends.has(end) == any done in starts[..index] { word.is_read(text, done, end) }
    }

    if text[start..].starts_with(restored) { ends.push_unique(start + restored.size) }
    if text[start..].starts_with(copied) { ends.push_unique(start + copied.size) }
  }

  ends
}

spec fn Word.is_read(self, text: [Cell], start: Int, end: Int) -> Bool {
  reads(text, start, end, @spelled(@cells.size, false))
    or reads(text, start, end, @spelled(@cells.size, true))
}
