// Six-dot cells, and the Unicode text that stands for them in requests and replies.

// Dot n is bit n - 1, as in Unicode. Dots 1 to 3 run down the left side, and 4 to 6 down the right.
pub type Cell = u8 where it < 64

pub const blank: Cell = 0

// The longest passage, which is five pages of 25 lines by 40 cells.
pub const max_cells = 5_000

// Text that has only cells in it. An ordinary space stands for the blank cell.
pub type Braille = Text
  where it.chars.all(c => cell_of(c) is not none), "must be six-dot braille cells and spaces"

fn cell_of(c: Char) -> Cell? {
  if c == ' ' { blank } else { Cell.of(try u8.of(Int(c) - 0x2800)) }
}

pub fn cells(text: Braille) -> List<Cell> {
  text.chars.map(c => cell_of(c) else panic("Braille has only cells"))
}

pub fn text(cells: [Cell]) -> Text {
  var written = ""
  for cell in cells {
    written.push_char(Char.of(0x2800 + u32(cell)) else panic("every cell is in Unicode"))
  }

  written
}

expect cells("⠁⠿ \u{2800}") == [1, 63, 0, 0]
expect text([1, 63, 0]) == "⠁⠿\u{2800}"
expect ["a", "⡀", "⟿", "⠁\n"].all(other => Braille.of(other) is none)

test "cells read back from their text" (written: List<Cell>) {
  expect cells(text(written)) == written
}

// A word includes the spaces after it, and is known by the position where it starts in the
// original.
pub type WordStart = Size

// Returns, for each cell, where its word starts.
pub fn word_starts(passage: [Cell]) -> List<WordStart> {
  claim result.size == passage.size
  claim every at, start in result { is_in_word(passage, at, start) }

  var starts = List<WordStart>(), start: WordStart = 0
  for at in 0..passage.size {
    if starts_new_word(passage, at) { start = at }
    starts.push(start)
  }

  starts
}

// Whether the cell at `at` is in the word that starts at `start`.
pub spec fn is_in_word(passage: [Cell], at: Int, start: Int) -> Bool {
  0 <= start <= at < passage.size
    and (start == 0 or follows_a_space(passage, start))
    and every later in start + 1..at + 1 { not follows_a_space(passage, later) }
}

pub spec fn follows_a_space(passage: [Cell], at: Int) -> Bool {
  0 < at < passage.size and passage[at - 1] == blank and passage[at] != blank
}

pub fn word_at(passage: [Cell], start: WordStart) -> [Cell] {
  passage[start..word_end(passage, start)]
}

// These two return where the word that has the cell at `at` starts, and where it ends.
pub fn word_start(passage: [Cell], at: Size) -> WordStart {
  var start = at
  while start > 0 and not starts_new_word(passage, start) { start -= 1 }
  start
}

pub fn word_end(passage: [Cell], at: Size) -> Size {
  var end = at + 1
  while end < passage.size and not starts_new_word(passage, end) { end += 1 }
  end
}

fn starts_new_word(passage: [Cell], at: Int) -> Bool {
  passage[at] != blank and passage.get(at - 1) == blank
}

expect word_at(cells("⠁⠃  ⠉"), 0) == [1, 3, 0, 0] and word_at(cells("⠁⠃  ⠉"), 4) == [9]
expect word_start(cells("⠁ ⠃  ⠉"), 4) == 2 and word_end(cells("⠁ ⠃  ⠉"), 3) == 5
expect word_starts(cells(" ⠁⠃  ⠉ ⠙")) == [0, 1, 1, 1, 1, 5, 5, 7]
