// Comparing a candidate's corrected text with the original, to see what became of each mistake and
// which words were flagged. `compare` has the stages in order, and each has a file in this folder.
//
// The examples are in BRF, and stages.tests shows what each stage makes of its own.
part proofs/credit

import ../braille { Cell }
import ../comparison { Comparison }
import ../corrections { max_corrected_cells }
import ../mistakes { Mistake }
import ./flags
import ./split { Piece, end_of, findings_of, is_clean, is_read_from, is_split, is_true_of }
import ./standing
import ./ties
import ./words {
  Settled, Word, could_be, cover, end_of_words, hold, holds, only_undoes_mistakes, reads, word_end,
  words_of,
}

// The mistakes have to be in order, and in different words. This takes time in proportion to the
// product of the two texts' sizes.
pub fn compare(passage: [Cell], planted: [Mistake], corrected: [Cell]) -> Comparison {
  require corrected.size <= max_corrected_cells, 0 < passage.size <= braille.max_cells
  claim if mistakes.are_well_planted(passage, planted) {
    is_fair_reading(result, passage, planted, corrected)
  }

  // A text that only undoes mistakes has one reading with no wrong edit, so it needs just stage 2.
  words = words_of(passage, planted)
  if only_undoes_mistakes(words, corrected) {
    return split.best_reading(words, Settled(), corrected)
  }

  proof every_copy_could_be(passage, planted, words, corrected)

  // 1. Settle each mistake whose word is plainly there, either restored or as it was copied. If
  // `ANOTHER TTOMORROW` is made `ANOTHER LETTER TOMORROW`, it's repaired, though stage 2 would
  // save an edit by reading the `TT` of `LETTER` as the mistake left in.
  settled = standing.outcomes(passage, planted, corrected)

  // 2. Split the text among the words, with the fewest wrong edits. That gives the flags and the
  // other outcomes. If the copy has `THI DOG` for `THE DOG`, then `THA DIG` is a find and a flag.
  best = split.best_reading(words, settled, corrected)
  proof reading_is_fair(passage, planted, corrected, words, best)

  // 3. Flag a deletion where everyone else would have it, if a mistake in the deleted cells has
  // moved it. Deleting the stray word in `SEE A ANOTHER` is flagged at `A`, but where the copy has
  // `SEE @ ANOTHER`, stage 2 flags `SEE`.
  aligned = flags.with_shared_flags(words, best)

  // 4. Take back the credit for a mistake if the text reads just as well with it left in. Stage 2
  // takes `TOMORROWMMORNING` for a repair of `MMORNING`, with an `M` written over the space.
  ties.with_ties_missed(words, settled, corrected, aligned)
}

// What's proved of `compare`.
pub spec fn is_fair_reading(
  seen: Comparison,
  passage: [Cell],
  planted: [Mistake],
  corrected: [Cell],
) -> Bool {
  // If the text is the original but for some of the mistakes, each of the others is credited.
  credits_what_was_undone = every left: List<Mistake> {
    if is_part_of(left, planted) and corrected == mistakes.copied(passage, left, passage.size) {
      misses_only(seen, planted, left)
    }
  }

  only_the_original_is_perfect = if misses_only(seen, planted, []) { corrected == passage }
  has_each_finding(seen, passage, planted)
    and credits_what_was_undone
    and only_the_original_is_perfect
}

// There's one finding for each mistake, in order, and it names the mistake's word.
spec fn has_each_finding(seen: Comparison, passage: [Cell], planted: [Mistake]) -> Bool {
  seen.findings.size == planted.size and every i, finding in seen.findings {
    braille.is_in_word(passage, planted[i].at, finding.word)
  }
}

pub spec fn is_part_of(left: [Mistake], planted: [Mistake]) -> Bool {
  every mistake in left { planted.has(mistake) }
}

// The mistakes in `left` are missed, all the others are repaired, and there's no false alarm.
pub spec fn misses_only(seen: Comparison, planted: [Mistake], left: [Mistake]) -> Bool {
  seen.flags.is_empty()
    and seen.findings.size == planted.size
    and every i, finding in seen.findings {
      finding.outcome == if left.has(planted[i]) { :missed } else { :repaired }
    }
}
