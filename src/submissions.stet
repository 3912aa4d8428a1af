// The forms in which a report may be written. Each becomes corrections by position, and only the
// text that those leave is saved, so the form can't change the marks.
import error
import json { Json }
import ./braille { Braille, Cell }
import ./brf
import ./corrections { Correction, Unusable }
import ./layout { Layout, Place }
import ./planting { PlantedCopy }

pub data NewReport is Json { corrections: List<NewCorrection>?, brf: Text? }

pub data NewCorrection {
  position: Size?,
  page: Int?,
  line: Int?,
  cell: Int?,
  length: Size = 1,
  cells: Braille?,
  brf: Text?,
}

// A report that has just one form of each thing.
pub type Submission = edits(List<Edit>) | file(Text)

pub data Edit { start: Start, length: Size, writing: Writing }
pub type Start = position(Size) | place(Place)
pub type Writing = cells(Braille) | brf(Text)

pub fn NewReport.submission(self) -> Submission {
  if @brf is some(file) {
    if @corrections is not none {
      fail error.bad_request("send corrections or brf, but not both")
    }

    return :file(file)
  }

  var edits = List<Edit>()
  for index, one in error.check_field("corrections", @corrections, "is needed, or else brf") {
    edits.push(Edit { start: one.start(index), length: one.length, writing: one.writing(index) })
  }

  :edits(edits)
}

fn NewCorrection.start(self, index: Size) -> Start {
  start: Start? = match (@position, @page, @line, @cell) {
    (some(position), none, none, none) => :position(position)
    (none, some(page), some(line), some(cell)) => :place(Place { page, line, cell })
    else => none
  }

  error.check_field(
    "corrections[{index}].position",
    start,
    "is needed, or else page, line and cell, but not both",
  )
}

fn NewCorrection.writing(self, index: Size) -> Writing {
  writing: Writing? = match (@cells, @brf) {
    (some(cells), none) => :cells(cells)
    (none, some(text)) => :brf(text)
    else => none
  }

  error.check_field("corrections[{index}].cells", writing, "is needed, or else brf, but not both")
}

// Returns the text that's to be marked. `layout` is the original's.
pub fn Submission.corrected(self, given: PlantedCopy, layout: Layout?) -> List<Cell> {
  claim if succeeds { result.size <= corrections.max_corrected_cells }
  claim if succeeds and self is :file(text) {
    brf.read(text) returns file and result == file.passage
  }

  // In whatever form it's written, a report that leaves nothing to read isn't sealed.
  claim if succeeds {
    any cell in result { cell != braille.blank }
  }

  written = @by_position(given.cells.size, layout?.in_copy(given.mistakes))
  cells = corrections.apply(given.cells, written) catch why { fail refusal(why) }
  if cells.all(cell => cell == braille.blank) {
    fail error.bad_request("this report leaves nothing to read", code: "nothing_left")
  }

  cells
}

fn Submission.by_position(self, copy_size: Size, layout: Layout?) -> List<Correction> {
  match self {
    :file(text) => {
      if layout is none { fail no_layout() }
      file = brf.read(text) catch bad { fail bad.refusal() }
      [Correction { position: 0, length: copy_size, cells: file.passage }]
    }
    :edits(edits) => edits.map(one => Correction {
      position: one.start.position_in(layout),
      length: one.length,
      cells: one.writing.read(layout),
    })
  }
}

fn Start.position_in(self, layout: Layout?) -> Size {
  match self {
    :position(position) => position
    :place(at) => (layout else fail no_layout()).position_of(at) else fail error.bad_request(
      "your copy has no page {at.page}, line {at.line}, cell {at.cell}",
      code: "no_such_place",
    )
  }
}

fn Writing.read(self, layout: Layout?) -> List<Cell> {
  match self {
    :cells(text) => braille.cells(text)
    :brf(text) => {
      if layout is none { fail no_layout() }
      brf.cells(text) catch bad {
        fail error.bad_request(
          "character {bad.at.cell} of a correction's brf isn't a BRF cell",
          code: "bad_brf",
        )
      }
    }
  }
}

pub fn no_layout() -> error.Error {
  error.bad_request("this trial wasn't set from a file", code: "no_layout")
}

fn refusal(why: Unusable) -> error.Error {
  match why {
    :past_the_end(at) => error.bad_request(
      "the correction at {at} runs past the end of the copy",
      code: "past_the_end",
    )
    :overlap(at) => error.bad_request("the correction at {at} overlaps another", code: "overlap")
    :too_long => error.bad_request(
      "a corrected passage has at most {corrections.max_corrected_cells} cells",
      code: "too_long",
    )
  }
}
