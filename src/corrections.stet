// Applying a report's corrections to a candidate's copy. Only the text that comes out is marked, so
// it makes no difference how the corrections were written.
import ./braille { Cell }

// Puts `cells` in place of the `length` cells that start at `position`. Positions are in the copy
// as it was handed out, and count from 0.
pub data Correction { position: Size, length: Size, cells: List<Cell> }

// This leaves room to add a page to the longest passage.
pub const max_corrected_cells = braille.max_cells + 1_000

pub type Unusable = past_the_end(position: Size) | overlap(position: Size) | too_long

// The corrections may come in any order, but insertions at one position are made in the order
// given.
pub fn apply(given: [Cell], corrections: [Correction]) -> List<Cell> {
  claim succeeds
    == (all_fit(given, corrections) and size_after(given, corrections) <= max_corrected_cells)
  claim if succeeds { result.size <= max_corrected_cells }
  claim if succeeds {
    result == spliced(given, corrections.sorted_by(each => (each.position, each.length)), 0)
  }

  ordered = corrections.sorted_by(each => (each.position, each.length))
  prove all_fit(given, ordered) == all_fit(given, corrections)
  prove size_after(given, ordered) == size_after(given, corrections)
  var corrected = List<Cell>(), done = 0
  for index, correction in ordered {
    invariant done == if index == 0 { 0 } else { end_of(ordered[index - 1]) }
    invariant done <= given.size and every i in 0..index { end_of(ordered[i]) <= done }
    invariant all_fit(given, ordered[..index])
    invariant corrected + spliced(given, ordered[index..], done) == spliced(given, ordered, 0)
    invariant corrected.size + given.size - done == size_after(given, ordered[..index])

    end = correction.position + correction.length
    if end > given.size { fail Unusable.past_the_end(correction.position) }
    if correction.position < done { fail Unusable.overlap(correction.position) }
    corrected.extend(given[done..correction.position])
    corrected.extend(correction.cells)
    done = end
  }

  corrected.extend(given[done..])
  if corrected.size > max_corrected_cells { fail Unusable.too_long }
  corrected
}

// Each correction is inside the copy, and no two overlap, though they may touch.
spec fn all_fit(given: [Cell], corrections: [Correction]) -> Bool {
  (every one in corrections { end_of(one) <= given.size }) and every j in 0..corrections.size {
    every i in 0..j { are_apart(corrections[i], corrections[j]) }
  }
}

spec fn are_apart(a: Correction, b: Correction) -> Bool {
  end_of(a) <= b.position or end_of(b) <= a.position
}

spec fn end_of(correction: Correction) -> Int { correction.position + correction.length }

spec fn size_after(given: [Cell], corrections: [Correction]) -> Int {
  given.size + corrections.sum(one => one.cells.size - one.length)
}

// The copy from `from` on, with each correction's cells in place of those that it covers.
spec fn spliced(given: [Cell], ordered: [Correction], from: Int) -> [Cell] {
  if not 0 <= from <= given.size { return [] }
  first = ordered.first() else return given[from..]
  if not from <= first.position <= given.size { return [] }
  given[from..first.position] + first.cells + spliced(given, ordered[1..], end_of(first))
}
