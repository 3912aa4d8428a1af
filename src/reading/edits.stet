// What counts as a wrong edit. Both searches that count them take the rule from here.
//
// A cell that's inserted, deleted or not kept is one wrong edit, and makes its word a false alarm.
// Where a mistake was planted, a failed repair is one wrong edit, and is no false alarm.
//
// Three searches move a row along the original, with an entry for each position in the text:
// - split.stet moves a row of paths, to find one best reading. A path remembers its piece, and the
//   proofs say what each step does to it.
// - ties.stet moves a row of costs, to learn what any best reading could leave in. It goes through
//   the text twice, so it keeps bare 32-bit numbers, which are several times as fast as paths.
// - standing.stet moves a row of scores, to match the most bare words. It counts no wrong edits,
//   and uses nothing here. Its plain edit distance only breaks ties between ways of matching.
import ../braille { Cell }
import ../comparison { Outcome }

// Fewer wrong edits always win, since this is more than all the points that can be lost.
internal const edit_cost = 1 << 14

// This is more than all the edits can cost, yet two of them fit in 32 bits.
internal const impossible = 1 << 29

// Whether writing this cell for one where nothing was planted takes no edit.
internal fn is_kept(written: Cell, original: Cell) -> Bool { written == original }

// A mistake accounts for at most this many cells of the text. Any more were inserted.
internal fn most_cells_for(planted: [Cell]) -> Size { max(planted.size, 1) }

internal fn outcome_of(written: [Cell], original: Cell, planted: [Cell]) -> Outcome {
  if written == [original] { :repaired } else if written == planted { :missed } else { :found }
}

internal fn cost_of(outcome: Outcome) -> i32 {
  if outcome == :found { edit_cost } else { 0 }
}
