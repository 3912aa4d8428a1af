// Applying a report's corrections to a candidate's copy. Only the text that comes out is marked, so
// it makes no difference how the corrections were written.
import ./braille { Cell }

// Puts `cells` in place of the `length` cells that start at `position`. Positions are in the copy
// as it was handed out, and count from 0.
pub data Correction { position: Size, length: Size, cells: List<Cell> }

// This leaves room to add a page to the longest passage.
pub const max_corrected_cells = braille.max_cells + 1_000

pub type Unusable = past_the_end(position: Size) | overlap(position: Size) | too_long

// The corrections may come in any order, but insertions at one position are made in the order
// given.
pub fn apply(given: [Cell], corrections: [Correction]) -> List<Cell> {
  claim if succeeds { result.size <= max_corrected_cells }

  var corrected = List<Cell>(), done = 0
  for correction in corrections.sorted_by(each => (each.position, each.length)) {
    end = correction.position + correction.length
    if end > given.size { fail Unusable.past_the_end(correction.position) }
    if correction.position < done { fail Unusable.overlap(correction.position) }
    corrected.extend(given[done..correction.position])
    corrected.extend(correction.cells)
    done = end
  }

  corrected.extend(given[done..])
  if corrected.size > max_corrected_cells { fail Unusable.too_long }
  corrected
}
