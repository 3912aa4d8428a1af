// The two rules on credit that come ahead of the best split.
//
// A mistake whose word stands in its place is settled first. The text is split as if the original
// had that word as it stands, so the mistake can't sway any flag. Any other mistake is missed if
// the text reads just as well with it left in.
part of stages

// Returns each word's piece of the corrected text.
fn settled_split(words: [Word], settled: Settled, corrected: [Cell]) -> List<Piece> {
  proved require corrected.size <= max_corrected_cells and 0 < words.size <= braille.max_cells
  proved require every word in words { 0 < word.cells.size <= braille.max_cells }
  proved require settled.is_empty() or not could_be(words, words.size, corrected, corrected.size)
  proved require every word in words {
    word.mistake is none or word.has_mistake_before(word.cells.size)
  }

  claim is_split(result, words, corrected)
  claim if could_be(words, words.size, corrected, corrected.size) {
    every piece in result { is_clean(piece) }
  }

  if settled.is_empty() { return best_split(words, corrected) }

  pieces = best_split(as_settled(words, settled), corrected)
  List.filled_by(words.size, i => Piece {
    ..pieces[i],
    outcome: words[i].outcome_in(settled) else pieces[i].outcome,
  })
}
