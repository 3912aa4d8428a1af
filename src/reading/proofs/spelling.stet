// The terms in which claims speak of words, and of how a corrected text spells them.
part of words

// ## The passage's words

internal spec fn word_end(word: Word) -> Int { word.start + word.cells.size }

// Where the first `count` words end.
internal spec fn end_of_words(words: [Word], count: Int) -> Int {
  if 0 < count <= words.size { word_end(words[count - 1]) } else { 0 }
}

// These are the words of the passage's first `size` cells.
internal spec fn cover(words: [Word], passage: [Cell], size: Int) -> Bool {
  words.size <= size and end_of_words(words, words.size) == size and every i, word in words {
    word.start == end_of_words(words, i)
      and word_end(word) <= size
      and braille.is_in_word(passage, word_end(word) - 1, word.start)
      and word.cells == passage[word.start..word_end(word)]
  }
}

// There are no more words or cells than a passage has, and each mistake is inside its word.
internal spec fn are_searchable(words: [Word]) -> Bool {
  0 < words.size <= braille.max_cells and every word in words {
    0 < word.cells.size <= braille.max_cells
      and (word.mistake is none or word.has_mistake_before(word.cells.size))
  }
}

// Each word has the mistake that was planted in it.
internal spec fn hold(words: [Word], planted: [Mistake]) -> Bool {
  every word in words { holds(word, planted) }
}

internal spec fn holds(word: Word, planted: [Mistake]) -> Bool {
  (if word.mistake is some(own) { planted.has(own) and word.start <= own.at < word_end(word) })
    and every mistake in planted {
      if word.start <= mistake.at < word_end(word) { word.mistake == mistake }
    }
}

proof fn a_word_has_one_mistake(passage: [Cell], planted: [Mistake], at: Int, start: Int) {
  require braille.is_in_word(passage, at, start)
  claim if mistakes.are_well_planted(passage, planted) {
    every j in 0..planted.size {
      every i in 0..j {
        planted[i].at < planted[j].at and not (start <= planted[i].at and planted[j].at <= at)
      }
    }
  }
}

// ## How a word is spelled

// The first `count` cells of a word, with its mistake left in or repaired.
internal spec fn Word.spelled(self, count: Int, is_left: Bool) -> [Cell] {
  claim if @mistake is none and 0 <= count <= @cells.size { result == @cells[..count] }

  if not 0 < count <= @cells.size { return [] }
  @spelled(count - 1, is_left) + @spelled_cell(count - 1, is_left)
}

spec fn Word.spelled_cell(self, offset: Int, is_left: Bool) -> [Cell] {
  require 0 <= offset < @cells.size

  if is_left and @mistake is some(own) and own.at == @start + offset {
    own.planted
  } else {
    [@cells[offset]]
  }
}

internal spec fn Word.has_mistake_before(self, count: Int) -> Bool {
  @mistake is some(own) and @start <= own.at < @start + count
}

internal spec fn reads(corrected: [Cell], start: Int, end: Int, cells: [Cell]) -> Bool {
  0 <= start <= end <= corrected.size and corrected[start..end] == cells
}

spec fn Word.is_read(self, corrected: [Cell], start: Int, end: Int) -> Bool {
  reads(corrected, start, end, @spelled(@cells.size, false))
    or reads(corrected, start, end, @spelled(@cells.size, true))
}

// Whether `corrected[..end]` is the first `count` words, each with its mistake left in or repaired.
internal spec fn could_be(words: [Word], count: Int, corrected: [Cell], end: Int) -> Bool {
  if not 0 < count <= words.size { return end == 0 }
  word = words[count - 1]
  (left, repaired) = (word.spelled(word.cells.size, true), word.spelled(word.cells.size, false))
  (reads(corrected, end - left.size, end, left)
      and could_be(words, count - 1, corrected, end - left.size))
    or (reads(corrected, end - repaired.size, end, repaired)
      and could_be(words, count - 1, corrected, end - repaired.size))
}
