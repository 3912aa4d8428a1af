// The original as the stages see it: a list of words, each with any mistake that's planted in it.
part proofs/spelling

import ../braille { Cell, WordStart }
import ../comparison { Outcome }
import ../mistakes { Mistake }

internal data Word { start: WordStart, cells: List<Cell> = [], mistake: Mistake? = none }

internal fn words_of(passage: [Cell], planted: [Mistake]) -> List<Word> {
  claim cover(result, passage, passage.size)
  claim if mistakes.are_well_planted(passage, planted) { hold(result, planted) }
  claim if 0 < passage.size <= braille.max_cells { are_searchable(result) }

  var words = List<Word>()
  for at, start in braille.word_starts(passage) {
    invariant cover(words, passage, at)

    if start == at { words.push(Word { start }) }
    edit word = words[words.size - 1]
    word.cells.push(passage[at])
    if planted.first_where(mistake => mistake.at == at) is some(mistake) { word.mistake = mistake }
    proof a_word_has_one_mistake(passage, planted, at, start)
  }

  words
}

// What became of each mistake that's no longer in question.
internal type Settled = Map<WordStart, Outcome>

// Returns the words that a search has to account for. One whose mistake is settled is written just
// as the candidate left it, and has no mistake, so that it can't sway how the rest is read.
internal fn as_settled(words: [Word], settled: Settled) -> List<Word> {
  List.filled_by(words.size, i => words[i].as_settled(words[i].outcome_in(settled)))
}

internal fn Word.outcome_in(self, settled: Settled) -> Outcome? {
  if @mistake is none { none } else { settled.get(@start) }
}

fn Word.as_settled(self, outcome: Outcome?) -> Word {
  claim if outcome is none {
    result == self
  } else {
    result.mistake is none and every is_left: Bool {
      result.spelled(result.cells.size, is_left) == @spelled(@cells.size, outcome == :missed)
    }
  }

  if outcome is none { return self }
  cells = @written(outcome == :missed)
  if not 0 < cells.size <= braille.max_cells { panic("a copy has every word, and no more cells") }
  Word { start: @start, cells }
}

// The word's cells, with its mistake left in or repaired.
fn Word.written(self, is_left: Bool) -> List<Cell> {
  claim result == @spelled(@cells.size, is_left)

  var cells = List<Cell>()
  for offset, cell in @cells {
    if is_left and @mistake is some(own) and own.at == @start + offset {
      cells.extend(own.planted)
    } else {
      cells.push(cell)
    }
  }

  cells
}

// Whether the text is the original, with each mistake either left in or repaired.
internal fn only_undoes_mistakes(words: [Word], corrected: [Cell]) -> Bool {
  claim result == could_be(words, words.size, corrected, corrected.size)

  var ends: List<Int> = [0]  // where the words so far could end
  for index, word in words {
    invariant every end: Int { ends.has(end) == could_be(words, index, corrected, end) }

    ends = ends_after(word, ends, corrected)
  }

  ends.has(corrected.size)
}

fn ends_after(word: Word, starts: [Int], corrected: [Cell]) -> List<Int> {
  claim every end: Int {
    result.has(end) == any start in starts { word.is_read(corrected, start, end) }
  }

  var ends = List<Int>()
  (restored, copied) = (word.written(false), word.written(true))
  for index, start in starts {
    invariant every end: Int {
      ends.has(end) == any done in starts[..index] { word.is_read(corrected, done, end) }
    }

    if corrected[start..].starts_with(restored) { ends.push_unique(start + restored.size) }
    if corrected[start..].starts_with(copied) { ends.push_unique(start + copied.size) }
  }

  ends
}
