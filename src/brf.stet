// Reading and writing BRF, in which each cell is an ASCII character.
import error
import ./braille { Cell, blank }
import ./layout { Line, Place, Page }

// Cell n is character n.
const characters = ` A1B'K2L@CIF/MSP"E3H9O6R^DJG>NTQ,*5<-U8V.%[$+X!&;:4\0Z7(_?W]#Y)=`

const form_feed = '\u{c}'

// The passage is the file's lines, joined by one blank cell each.
pub data File { passage: List<Cell> = [], pages: List<Page> = [] }

pub data BadCharacter { at: Place }

pub fn BadCharacter.refusal(self) -> error.Error {
  error.bad_request(
    "the character at page {@at.page}, line {@at.line}, cell {@at.cell} isn't a BRF cell",
    code: "bad_brf",
  )
}

pub fn read(file: Str) -> File {
  var passage = List<Cell>(), pages = List<Page>()

  // A form feed takes in one line end just before it.
  plain = file.replace("\r\n", "\n").replace("\n{form_feed}", "{form_feed}")
  for page_text in plain.split(form_feed) {
    var lines = Page()
    for line_text in page_text.split('\n') {
      start = passage.size
      passage.extend(cells(line_text, pages.size + 1, lines.size + 1))
      while passage.size > start and passage.last() == blank { _ = passage.pop() }
      lines.push(Line { start, end: passage.size })
      passage.push(blank)
    }

    pages.push(lines)
  }

  drop_empty_end(edit pages)
  passage.truncate(if pages.last()?.last() is some(line) { line.end } else { 0 })
  File { passage, pages }
}

fn drop_empty_end(edit pages: List<Page>) {
  while edit pages.last() is some(lines) {
    while lines.last()?.size() == 0 { _ = lines.pop() }
    if not lines.is_empty() { return }
    _ = pages.pop()
  }
}

// Reads cells that are all on one line, and keeps every space. `page` and `line` are for a failure.
pub fn cells(text: Str, page: Int = 1, line: Int = 1) -> List<Cell> {
  var read_so_far = List<Cell>()
  for index, byte in text.bytes {
    cell = cell_of(byte) else fail BadCharacter { at: Place { page, line, cell: index + 1 } }
    read_so_far.push(cell)
  }

  read_so_far
}

fn cell_of(byte: u8) -> Cell? {
  Cell(try characters.bytes.find(if 96 <= byte <= 126 { byte - 32 } else { byte }))
}

// A line end among these cells is written as a space.
pub fn text(run: [Cell]) -> Text {
  var written = ""
  for cell in run { written.push_char(Char(characters[cell])) }
  written
}

pub fn write(passage: [Cell], pages: [Page]) -> Text {
  var file = ""
  for lines in pages {
    for line in lines { file.add("{text(passage[line.start..line.end])}\r\n") }
    file.push(form_feed)
  }

  file
}
