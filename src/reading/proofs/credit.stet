// Why `compare` credits just the mistakes that were undone. If the text is the original with some
// mistakes left in, the best split needs no wrong edit. Such a split spells out the text, and no
// other choice of mistakes gives that text, so its outcomes are the true ones.
part of stages

// ## The findings

spec fn is_marked(
  passage: [Cell],
  planted: [Mistake],
  corrected: [Cell],
  words: [Word],
  pieces: [Piece],
) -> Bool {
  mistakes.are_well_planted(passage, planted)
    and cover(words, passage, passage.size)
    and hold(words, planted)
    and is_split(pieces, words, corrected)
}

// After `count` words, there's a finding for each mistake so far, with its word's outcome.
proof fn findings_follow_mistakes(
  passage: [Cell],
  planted: [Mistake],
  corrected: [Cell],
  words: [Word],
  pieces: [Piece],
  count: Int,
) {
  require is_marked(passage, planted, corrected, words, pieces), 0 <= count <= words.size

  spec found = findings_of(words, pieces, count)
  claim found.size <= planted.size
  claim every j, mistake in planted {
    (j < found.size) == (mistake.at < end_of_words(words, count))
  }

  claim every j, finding in found {
    any i in 0..count {
      words[i].mistake == planted[j]
        and words[i].start == finding.word
        and pieces[i].outcome == finding.outcome
    }
  }

  if count > 0 {
    findings_follow_mistakes(passage, planted, corrected, words, pieces, count - 1)
    prove is_true_of(
      pieces[count - 1],
      words[count - 1],
      corrected,
      end_of(pieces, count - 1, corrected),
    )
  }
}

// ## Clean splits and copies

spec fn is_left_in(word: Word, left: [Mistake]) -> Bool {
  word.mistake is some(own) and left.has(own)
}

proof fn word_is_copied(
  passage: [Cell],
  planted: [Mistake],
  left: [Mistake],
  word: Word,
  count: Int,
) {
  require is_part_of(left, planted), holds(word, planted), 0 <= count <= word.cells.size
  require reads(passage, word.start, word_end(word), word.cells)
  claim mistakes.copied(passage, left, word.start + count)
    == mistakes.copied(passage, left, word.start) + word.spelled(count, is_left_in(word, left))

  if count > 0 { word_is_copied(passage, planted, left, word, count - 1) }
}

proof fn copy_could_be(
  passage: [Cell],
  planted: [Mistake],
  left: [Mistake],
  words: [Word],
  corrected: [Cell],
  count: Int,
) {
  require is_part_of(left, planted),
    cover(words, passage, passage.size),
    hold(words, planted),
    0 <= count <= words.size

  spec cells = mistakes.copied(passage, left, end_of_words(words, count))

  require cells.is_prefix_of(corrected)

  claim could_be(words, count, corrected, cells.size)

  if count > 0 {
    word = words[count - 1]
    word_is_copied(passage, planted, left, word, word.cells.size)
    copy_could_be(passage, planted, left, words, corrected, count - 1)
  }
}

proof fn every_copy_could_be(
  passage: [Cell],
  planted: [Mistake],
  words: [Word],
  corrected: [Cell],
) {
  require cover(words, passage, passage.size)
  claim every left: List<Mistake> {
    if hold(words, planted)
        and is_part_of(left, planted)
        and corrected == mistakes.copied(passage, left, passage.size) {
      could_be(words, words.size, corrected, corrected.size)
    }
  } by {
    copy_could_be(passage, planted, left, words, corrected, words.size)
  }
}

proof fn clean_split_is_a_copy(
  passage: [Cell],
  planted: [Mistake],
  corrected: [Cell],
  words: [Word],
  pieces: [Piece],
  missed: [Mistake],
  count: Int,
) {
  require is_marked(passage, planted, corrected, words, pieces),
    is_part_of(missed, planted),
    0 <= count <= words.size
  require every i, piece in pieces {
    is_clean(piece) and (piece.outcome == :missed) == is_left_in(words[i], missed)
  }

  claim reads(
    corrected,
    0,
    end_of(pieces, count - 1, corrected),
    mistakes.copied(passage, missed, end_of_words(words, count)),
  )

  if count > 0 {
    word = words[count - 1]
    clean_split_is_a_copy(passage, planted, corrected, words, pieces, missed, count - 1)
    word_is_copied(passage, planted, missed, word, word.cells.size)
  }
}

// No two choices of which mistakes to leave give the same text.
proof fn copies_differ(
  passage: [Cell],
  planted: [Mistake],
  a: [Mistake],
  b: [Mistake],
  count: Int,
) {
  require mistakes.are_well_planted(passage, planted),
    is_part_of(a, planted),
    is_part_of(b, planted)
  require 0 <= count <= passage.size,
    mistakes.copied(passage, a, count) == mistakes.copied(passage, b, count)
  claim every mistake in planted {
    if mistake.at < count { a.has(mistake) == b.has(mistake) }
  }

  if count > 0 {
    at = count - 1
    if planted.first_where(one => one.at == at) is some(mistake) {
      last_cells_tell(passage, a, mistake)
      last_cells_tell(passage, b, mistake)
    }

    // So both end with the same cells, and what comes before those is equal too.
    prove mistakes.copied(passage, a, at) == mistakes.copied(passage, b, at)
    copies_differ(passage, planted, a, b, at)
  }
}

// A copy that stops just after a mistake shows whether it was left in.
proof fn last_cells_tell(passage: [Cell], left: [Mistake], mistake: Mistake) {
  require mistakes.is_mistake(mistake.kind, passage, mistake.at, mistake.planted)
  require every other in left {
    other == mistake or (other.at != mistake.at and other.at != mistake.at - 1)
  }

  spec cells = mistakes.copied(passage, left, mistake.at + 1)
  claim left.has(mistake)
    != (cells.last() == passage[mistake.at]
      and (mistake.kind != :doubled_cell
        or cells.size < 2
        or cells[cells.size - 2] != passage[mistake.at]))
}

spec fn missed_in(planted: [Mistake], words: [Word], pieces: [Piece]) -> [Mistake] {
  planted.filter(mistake => any i in 0..min(words.size, pieces.size) {
    words[i].mistake == mistake and pieces[i].outcome == :missed
  })
}

proof fn words_are_in_order(passage: [Cell], words: [Word]) {
  require cover(words, passage, passage.size)
  claim every j in 0..words.size {
    every i in 0..j { word_end(words[i]) <= words[j].start }
  }
}

proof fn clean_split_shows_its_text(
  passage: [Cell],
  planted: [Mistake],
  corrected: [Cell],
  words: [Word],
  pieces: [Piece],
) {
  require is_marked(passage, planted, corrected, words, pieces),
    every piece in pieces { is_clean(piece) }

  spec missed = missed_in(planted, words, pieces)
  claim is_part_of(missed, planted) and corrected == mistakes.copied(passage, missed, passage.size)
  claim every j, finding in findings_of(words, pieces, words.size) {
    j < planted.size and finding.outcome == if missed.has(planted[j]) { :missed } else { :repaired }
  }

  words_are_in_order(passage, words)
  clean_split_is_a_copy(passage, planted, corrected, words, pieces, missed, words.size)
  findings_follow_mistakes(passage, planted, corrected, words, pieces, words.size)
}

proof fn outcomes_are_found(words: [Word], pieces: [Piece], count: Int) {
  require 0 <= count <= words.size, count <= pieces.size
  claim every i in 0..count {
    if pieces[i].outcome is some(outcome) {
      any finding in findings_of(words, pieces, count) { finding.outcome == outcome }
    }
  }
}

// `compare` holds its first reading to the same claim as its last.
proof fn reading_is_fair(
  passage: [Cell],
  planted: [Mistake],
  corrected: [Cell],
  words: [Word],
  seen: Comparison,
) {
  require cover(words, passage, passage.size)
  require if mistakes.are_well_planted(passage, planted) { hold(words, planted) }
  require any pieces: List<Piece> { is_read_from(seen, pieces, words, corrected) }
  claim if mistakes.are_well_planted(passage, planted) {
    is_fair_reading(seen, passage, planted, corrected)
  }

  prove every pieces: List<Piece> {
    if mistakes.are_well_planted(passage, planted)
        and is_read_from(seen, pieces, words, corrected) {
      is_fair_reading(seen, passage, planted, corrected)
    }
  } by {
    split_is_fair(passage, planted, corrected, words, pieces, seen)
  }
}

proof fn split_is_fair(
  passage: [Cell],
  planted: [Mistake],
  corrected: [Cell],
  words: [Word],
  pieces: [Piece],
  seen: Comparison,
) {
  require is_marked(passage, planted, corrected, words, pieces),
    is_read_from(seen, pieces, words, corrected)
  claim is_fair_reading(seen, passage, planted, corrected)

  findings_follow_mistakes(passage, planted, corrected, words, pieces, words.size)
  prove seen.findings.size == planted.size
  prove every left: List<Mistake> {
    if is_part_of(left, planted) and corrected == mistakes.copied(passage, left, passage.size) {
      misses_only(seen, planted, left)
    }
  } by {
    copy_could_be(passage, planted, left, words, corrected, words.size)
    clean_split_shows_its_text(passage, planted, corrected, words, pieces)
    copies_differ(passage, planted, left, missed_in(planted, words, pieces), passage.size)
  }

  if misses_only(seen, planted, []) {
    outcomes_are_found(words, pieces, words.size)
    clean_split_is_a_copy(passage, planted, corrected, words, pieces, [], words.size)
    mistakes.untouched_cells_are_copied(passage, [], 0, passage.size)
  }
}
