// Where the cells of a passage fall on the pages and lines of the file that it came from.
part proofs/lines

import ./braille { Cell }
import ./mistakes { Mistake }

pub type Width = Int where 10 <= it <= 100

// A line has the passage's cells from `start` up to `end`. The blank cell at `end` stands for its
// line end, except after the last line, where the passage stops.
pub data Line { start: Size, end: Size }

pub type Page = List<Line>

pub data Layout { width: Width, pages: List<Page> }

// Where a cell is in a file. All three count from 1.
pub data Place { page: Int, line: Int, cell: Int }

pub fn Line.size(self) -> Int { @end - @start }

pub fn Layout.lines(self) -> List<Line> { @pages.flat_map(lines => lines) }

// One past a line's last cell is its line end. Returns none if there's no such place.
pub fn Layout.position_of(self, at: Place) -> Size? {
  claim (result is not none) == @has(at)
  claim if result is some(position) { @is_at(at, position) }

  if at.page < 1 or at.line < 1 or at.cell < 1 { return none }
  line = try (try @pages.get(at.page - 1)).get(at.line - 1)
  if at.cell <= line.size() + 1 { line.start + at.cell - 1 } else { none }
}

pub fn Layout.place_of(self, position: Size) -> Place {
  claim @is_at(result, position)

  for page, lines in @pages {
    for index, line in lines {
      if line.start <= position <= line.end {
        return Place { page: page + 1, line: index + 1, cell: position - line.start + 1 }
      }
    }
  }

  panic("every cell of a passage is on a line")
}

spec fn Layout.has(self, at: Place) -> Bool {
  1 <= at.page <= @pages.size
    and 1 <= at.line <= @pages[at.page - 1].size
    and 1 <= at.cell <= @line_at(at).end - @line_at(at).start + 1
}

spec fn Layout.is_at(self, at: Place, position: Int) -> Bool {
  @has(at) and position == @line_at(at).start + at.cell - 1
}

spec fn Layout.line_at(self, at: Place) -> Line { @pages[at.page - 1][at.line - 1] }

// Returns the first cell that's past the width, if a line has one.
pub fn Layout.first_spill(self) -> Place? {
  claim (result is none) == every lines in @pages {
    every line in lines { line.end - line.start <= @width }
  }

  for page, lines in @pages {
    if lines.find_where(line => line.size() > @width) is some(index) {
      return Place { page: page + 1, line: index + 1, cell: @width + 1 }
    }
  }

  none
}

// A line that spilled over would spoil the embossing, and give its mistake away.
pub fn Layout.has_room_for(self, planted: [Mistake]) -> Bool {
  @pages.all(lines => lines.all(line => line.has_room_for(planted, @width)))
}

fn Line.has_room_for(self, planted: [Mistake], width: Width) -> Bool {
  doubled = planted.count(one => one.kind == :doubled_cell and @start <= one.at < @end)
  doubled <= width - @size() and planted.all(one => one.at != @end)
}

// The same pages and lines, in a copy that has these mistakes.
pub fn Layout.in_copy(self, planted: [Mistake]) -> Layout {
  claim result.width == @width and result.pages.size == @pages.size
  claim every page, lines in @pages { result.pages[page].size == lines.size }

  Layout { width: @width, pages: @pages.map(lines => lines.map(line => line.in_copy(planted))) }
}

fn Line.in_copy(self, planted: [Mistake]) -> Line {
  Line {
    start: mistakes.position_in_copy(planted, @start),
    end: mistakes.position_in_copy(planted, @end),
  }
}

// In a copy that may be saved, each line fits the width, holds just what became of the original's
// line, and still has its line end.
pub proof fn copy_keeps_each_line(
  passage: [Cell],
  layout: Layout,
  planted: [Mistake],
  page: Size,
  index: Size,
) {
  require page < layout.pages.size and index < layout.pages[page].size
  require layout.pages[page][index].start <= layout.pages[page][index].end <= passage.size
  require mistakes.are_well_planted(passage, planted), layout.has_room_for(planted)
  claim if layout.in_copy(planted) returns own {
    (line, moved) = (layout.pages[page][index], own.pages[page][index])
    cells = mistakes.copied(passage, planted, passage.size)
    moved.end - moved.start <= layout.width
      and moved.start <= moved.end <= cells.size
      and cells[..moved.start] == mistakes.copied(passage, planted, line.start)
      and cells[..moved.end] == mistakes.copied(passage, planted, line.end)
      and cells.get(moved.end) == passage.get(line.end)
  }

  line = layout.pages[page][index]
  growth_adds_up(planted, line.start, line.end)
  only_doubling_adds_cells(passage, planted, line.start, line.end)
  size_of_copy(passage, planted, line.start)
  size_of_copy(passage, planted, line.end)
  copy_starts_with(passage, planted, line.start, line.end)
  copy_starts_with(passage, planted, line.start, passage.size)
  copy_starts_with(passage, planted, line.end, passage.size)
  if line.end < passage.size {
    copy_starts_with(passage, planted, line.end + 1, passage.size)
  }
}
