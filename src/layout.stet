// Where the cells of a passage fall on the pages and lines of the file that it came from.

pub type Width = Int where 10 <= it <= 100

// A line has the passage's cells from `start` up to `end`. The blank cell at `end` stands for its
// line end, except after the last line, where the passage stops.
pub data Line { start: Size, end: Size }

pub type Page = List<Line>

// What proofreaders call a place. All three count from 1.
pub data Location { page: Int, line: Int, cell: Int }

pub fn Line.size(self) -> Int { @end - @start }
