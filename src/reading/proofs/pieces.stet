// What split.stet promises of a whole text, and what credit.stet starts from.
part of split

// `seen` shows these pieces, which suppose no wrong edit if the text can be read without one.
internal spec fn is_read_from(
  seen: Comparison,
  pieces: [Piece],
  words: [Word],
  corrected: [Cell],
) -> Bool {
  is_split(pieces, words, corrected)
    and shows(seen, words, pieces, words.size)
    and if could_be(words, words.size, corrected, corrected.size) {
      every piece in pieces { is_clean(piece) }
    }
}

// Where the piece at `index` ends, which is where the next one starts.
internal spec fn end_of(pieces: [Piece], index: Int, corrected: [Cell]) -> Int {
  if 0 <= index + 1 < pieces.size { pieces[index + 1].start } else { corrected.size }
}

internal spec fn is_split(pieces: [Piece], words: [Word], corrected: [Cell]) -> Bool {
  pieces.size == words.size and end_of(pieces, -1, corrected) == 0 and every i, piece in pieces {
    is_true_of(piece, words[i], corrected, end_of(pieces, i, corrected))
  }
}

// What `paths_through` found for one word: from `costs`, these pieces lead to the costs `after` it.
spec fn leads_to(
  after: [Int],
  pieces: [Piece],
  word: Word,
  costs: [Int],
  corrected: [Cell],
) -> Bool {
  after.size == corrected.size + 1
    and pieces.size == after.size
    and costs.size == after.size
    and every end, piece in pieces {
      is_true_of(piece, word, corrected, end)
        and after[end] >= costs[piece.start] + (if is_clean(piece) { 0 } else { edit_cost })
        and after[end] < costs[0] + impossible
    }
}

internal spec fn findings_of(words: [Word], pieces: [Piece], count: Int) -> [Finding] {
  if not (0 < count <= words.size and count <= pieces.size) { return [] }
  earlier = findings_of(words, pieces, count - 1)
  outcome = pieces[count - 1].outcome else return earlier
  earlier + [Finding { word: words[count - 1].start, outcome }]
}

// `seen` has the outcomes and flags of the first `count` pieces.
internal spec fn shows(seen: Comparison, words: [Word], pieces: [Piece], count: Int) -> Bool {
  count <= pieces.size
    and seen.findings == findings_of(words, pieces, count)
    and seen.flags.is_empty() == every i in 0..count { not pieces[i].is_flagged }
}
