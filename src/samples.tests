// Passages, copies and mistakes for the tests of planting and marking.
import random { Rng }
import ./braille { Braille, Cell, blank }
import ./brf
import ./layout { Layout, Width }
import ./mistakes { Kind, Mistake }
import ./planting { PlantedCopy }

// "the quick brown fox jumps over the lazy dog and runs off down the road"
pub const fox = "⠞⠓⠑ ⠟⠥⠊⠉⠅ ⠃⠗⠕⠺⠝ ⠋⠕⠭ ⠚⠥⠍⠏⠎ ⠕⠧⠑⠗ ⠞⠓⠑ ⠇⠁⠵⠽ ⠙⠕⠛ ⠁⠝⠙ ⠗⠥⠝⠎ ⠕⠋⠋ ⠙⠕⠺⠝ ⠞⠓⠑ ⠗⠕⠁⠙"

// It has two pages, and its first line has 20 cells.
pub const fox_file = "the quick brown fox4  \njumps over the\u{c}  lazy dog\n\n"

pub const letter = "PLEASE DELIVER THE LETTER TOMORROW MORNING BEFORE WORK"

pub fn laid_out(file: Str, width: Width) -> (List<Cell>, Layout) {
  read = brf.read(file)
  (read.passage, Layout { width, pages: read.pages })
}

// These few cells often repeat, mirror each other and differ by a dot, so they're easily confused.
const confusable: [Cell; 8] = [blank, blank, blank, 1, 8, 9, 3, 24]

pub fn confusing_cells(count: Int, edit rng: Rng) -> List<Cell> {
  var cells = List<Cell>()
  for _ in 0..count { cells.push(confusable[rng.below(confusable.size)]) }
  cells
}

// Returns a line of at most `width` cells, with its line end. Many are full, or nearly so.
fn confusing_line(width: Int, edit rng: Rng) -> Text {
  size = if rng.below(4) == 0 { rng.below(width) } else { width - rng.below(3) }
  brf.text(confusing_cells(size, edit rng)) + ["\n", "\r\n", "\u{c}"][rng.below(3)]
}

// Returns a confusing passage with only just enough room for its mistakes. With a `width`, it's a
// file that has a layout.
pub fn crowded(per_kind: Int, edit rng: Rng, width: Width? = none) -> (List<Cell>, Layout?) {
  var file = "", passage = List<Cell>(), layout: Layout? = none
  while planting.shortage(passage, per_kind, layout) is not none {
    if width is some(cells) {
      file.add(confusing_line(cells, edit rng))
      (read, lines) = laid_out(file, cells)
      passage = read
      layout = lines
    } else {
      passage.extend(confusing_cells(1, edit rng))
    }
  }

  (passage, layout)
}

pub fn first_copy(
  passage: [Cell],
  per_kind: Int,
  edit rng: Rng,
  layout: Layout? = none,
) -> PlantedCopy {
  planting.new_copy(passage, per_kind, [], edit rng, layout) else panic("no copy is taken yet")
}

pub data CopiedFile { passage: List<Cell>, layout: Layout, given: PlantedCopy }

// A crowded file with narrow lines, and one copy of it.
pub fn narrow_file(edit rng: Rng) -> CopiedFile {
  (per_kind, width) = (rng.between(1, 3), rng.between(10, 14))
  (passage, layout) = crowded(per_kind, edit rng, width)
  given = first_copy(passage, per_kind, edit rng, layout)
  CopiedFile { passage, layout: layout else panic("it has a width"), given }
}

// The examiner typed `typed` in place of the `length` cells at `at`.
pub data Fault { at: Size, length: Size = 0, typed: List<Cell> = [] }

// Returns a word or two that's repeated, stray or left out, or a slip in one cell.
pub fn some_fault(meant: [Cell], edit rng: Rng) -> Fault {
  starts = Set.of(braille.word_starts(meant)).keys()
  (here, other) = (rng.below(starts.size - 2), rng.below(starts.size - 2))
  (at, words) = (starts[here], rng.between(1, 2))
  cell = [Cell(rng.choice(meant) else panic("it has cells"))]
  match rng.below(5) {
    0 => Fault { at, typed: copy meant[at..starts[here + words]] }
    1 => Fault { at, typed: copy meant[starts[other]..starts[other + words]] }
    2 => Fault { at, typed: cell + [braille.blank] }
    3 => Fault { at, length: starts[here + words] - at }
    else => Fault {
      at: rng.below(meant.size),
      length: rng.below(2),
      typed: copy cell[..rng.below(2)],
    }
  }
}

pub fn mistake(kind: Kind, at: Size, planted: Braille) -> Mistake {
  Mistake { kind, at, planted: braille.cells(planted) }
}

// Every mistake that could be planted in the passage.
pub fn possible_mistakes(passage: [Cell]) -> List<Mistake> {
  var all = List<Mistake>()
  for at in 0..passage.size {
    for kind in Kind.all {
      for planted in mistakes.ways_to_plant(kind, passage, at) {
        all.push(Mistake { kind, at, planted })
      }
    }
  }

  all
}

// Returns the mistakes that make a copy of the passage have each of these typos, which are in BRF.
pub fn planted_as(passage: [Cell], typos: [Str]) -> List<Mistake> {
  all = possible_mistakes(passage)
  typos.map(typo => {
    all.first_where(one => brf.text(mistakes.copy_with(passage, [one])).contains(typo))
      else panic("no mistake makes that typo")
  })
}
