// The two rules on credit that come ahead of the best split.
//
// A mistake whose word stands in its place is settled first. The text is split as if the original
// had that word as it stands, so the mistake can't sway any flag. Any other mistake is missed if
// the text reads just as well with it left in.
part of stages

// Returns each word's piece of the corrected text. `settled` is keyed by each mistake's `at`.
fn settled_split(words: [Word], settled: Map<Size, Outcome>, corrected: [Cell]) -> List<Piece> {
  proved require corrected.size <= max_corrected_cells and 0 < words.size <= braille.max_cells
  proved require every word in words { 0 < word.cells.size <= braille.max_cells }
  proved require settled.is_empty() or not could_be(words, words.size, corrected, corrected.size)
  proved require every word in words {
    word.mistake is none or word.has_mistake_before(word.cells.size)
  }

  claim is_split(result, words, corrected)
  claim if could_be(words, words.size, corrected, corrected.size) {
    every piece in result { is_clean(piece) }
  }

  if settled.is_empty() { return best_split(words, corrected) }

  outcomes: List<Outcome?> = words.map(word => settled.get(try word.mistake?.at))
  pieces = best_split(List.filled_by(words.size, i => words[i].settled(outcomes[i])), corrected)
  List.filled_by(words.size, i => Piece {
    ..pieces[i],
    outcome: outcomes[i] else pieces[i].outcome,
  })
}

fn with_ties_missed(
  passage: [Cell],
  planted: [Mistake],
  settled: Map<Size, Outcome>,
  corrected: [Cell],
  take seen: Comparison,
) -> Comparison {
  // It only ever takes credit away.
  claim identical(result.flags, seen.flags)
  claim result.findings.size == seen.findings.size and every i, finding in result.findings {
    finding == seen.findings[i] or finding == Finding { ..seen.findings[i], outcome: :missed }
  }

  if planted.all(one => settled.has(one.at)) { return seen }

  left_in = ties.left_in(passage, planted, settled, corrected)
  findings = List.filled_by(seen.findings.size, index => {
    finding = seen.findings[index]
    if left_in.has(planted[index].at) { Finding { ..finding, outcome: :missed } } else { finding }
  })

  Comparison { ..seen, findings }
}
