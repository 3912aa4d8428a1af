// Where the cells of a passage fall on the pages and lines of the file that it came from.
import ./mistakes { Mistake }

pub type Width = Int where 10 <= it <= 100

// A line has the passage's cells from `start` up to `end`. The blank cell at `end` stands for its
// line end, except after the last line, where the passage stops.
pub data Line { start: Size, end: Size }

pub type Page = List<Line>

pub data Layout { width: Width, pages: List<Page> }

// What proofreaders call a place. All three count from 1.
pub data Location { page: Int, line: Int, cell: Int }

pub fn Line.size(self) -> Int { @end - @start }

pub fn Layout.lines(self) -> List<Line> { @pages.flat_map(lines => lines) }

// One past a line's last cell is its line end. Returns none if there's no such place.
pub fn Layout.position_of(self, at: Location) -> Size? {
  if at.page < 1 or at.line < 1 or at.cell < 1 { return none }
  line = try (try @pages.get(at.page - 1)).get(at.line - 1)
  if at.cell <= line.size() + 1 { line.start + at.cell - 1 } else { none }
}

pub fn Layout.location_of(self, position: Size) -> Location {
  for page, lines in @pages {
    for index, line in lines {
      if line.start <= position <= line.end {
        return Location { page: page + 1, line: index + 1, cell: position - line.start + 1 }
      }
    }
  }

  panic("every cell of a passage is on a line")
}

// Returns the first cell that's past the width, if a line has one.
pub fn Layout.first_spill(self) -> Location? {
  for page, lines in @pages {
    if lines.find_where(line => line.size() > @width) is some(index) {
      return Location { page: page + 1, line: index + 1, cell: @width + 1 }
    }
  }

  none
}

// A line that spilled over would spoil the embossing, and give its mistake away.
pub fn Layout.has_room_for(self, planted: [Mistake]) -> Bool {
  @pages.all(lines => lines.all(line => line.has_room_for(planted, @width)))
}

fn Line.has_room_for(self, planted: [Mistake], width: Width) -> Bool {
  doubled = planted.count(one => one.kind == :doubled_cell and @start <= one.at < @end)
  doubled <= width - @size() and planted.all(one => one.at != @end)
}

// The same pages and lines, in a copy that has these mistakes.
pub fn Layout.in_copy(self, planted: [Mistake]) -> Layout {
  Layout { width: @width, pages: @pages.map(lines => lines.map(line => line.in_copy(planted))) }
}

fn Line.in_copy(self, planted: [Mistake]) -> Line {
  Line {
    start: mistakes.position_in_copy(planted, @start),
    end: mistakes.position_in_copy(planted, @end),
  }
}
