// Passages for the tests of planting and marking.
import random { Rng }
import ./braille { Cell, blank }

// "the quick brown fox jumps over the lazy dog and runs off down the road"
pub const fox = "⠞⠓⠑ ⠟⠥⠊⠉⠅ ⠃⠗⠕⠺⠝ ⠋⠕⠭ ⠚⠥⠍⠏⠎ ⠕⠧⠑⠗ ⠞⠓⠑ ⠇⠁⠵⠽ ⠙⠕⠛ ⠁⠝⠙ ⠗⠥⠝⠎ ⠕⠋⠋ ⠙⠕⠺⠝ ⠞⠓⠑ ⠗⠕⠁⠙"

// These few cells often repeat, mirror each other and differ by a dot, so they're easily confused.
const confusable: [Cell; 8] = [blank, blank, blank, 1, 8, 9, 3, 24]

pub fn confusing_cells(count: Int, edit rng: Rng) -> List<Cell> {
  var cells = List<Cell>()
  for _ in 0..count { cells.push(confusable[rng.below(confusable.size)]) }
  cells
}
