import ./samples

// In these tests, | stands for a form feed.
fn with_feeds(file: Str) -> Text { file.replace("|", "\u{c}") }

fn rewritten(file: Str) -> Text {
  File { passage, pages } = read(with_feeds(file))
  write(passage, pages).replace("\u{c}", "|")
}

test "a file's lines are joined by one blank cell each" {
  file = read(samples.fox_file)
  expect file.passage == braille.cells("⠞⠓⠑ ⠟⠥⠊⠉⠅ ⠃⠗⠕⠺⠝ ⠋⠕⠭⠲ ⠚⠥⠍⠏⠎ ⠕⠧⠑⠗ ⠞⠓⠑   ⠇⠁⠵⠽ ⠙⠕⠛")
  expect write(file.passage, file.pages)
    == with_feeds("THE QUICK BROWN FOX4\r\nJUMPS OVER THE\r\n|  LAZY DOG\r\n|")
  expect read("\na\n\n b").passage == braille.cells(" ⠁   ⠃")
}

// This is the usual table, which is in ASCII's order where ours is in Unicode's.
test "each character is its cell, in either case, and no other is a cell" {
  by_ascii = braille.cells(" ⠮⠐⠼⠫⠩⠯⠄⠷⠾⠡⠬⠠⠤⠨⠌⠴⠂⠆⠒⠲⠢⠖⠶⠦⠔⠱⠰⠣⠿⠜⠹⠈⠁⠃⠉⠙⠑⠋⠛⠓⠊⠚⠅⠇⠍⠝⠕⠏⠟⠗⠎⠞⠥⠧⠺⠭⠽⠵⠪⠳⠻⠘⠸")
  expect List.filled_by(95, i => cell_of(u8(32 + i)))
    == (by_ascii + by_ascii[32..63]).map(cell => some(cell))
  expect text(by_ascii).bytes == List.filled_by(64, i => u8(32 + i))
  for byte in 0..256 {
    expect (cell_of(u8(byte)) is not none) == (32 <= byte <= 126)
  }
}

test "a form feed takes in just one line end, and only before it" {
  expect rewritten(each("a|b", "a\n|b", "a\r\n|b", "a  \n|b\r\n|")) == "A\r\n|B\r\n|"
  expect rewritten(each("a\n\n|b", "a\r\n\r\n|b", "a\n |b")) == "A\r\n\r\n|B\r\n|"
  expect rewritten("a|\nb") == "A\r\n|\r\nB\r\n|"
  expect rewritten(each("a||b", "a|\r\n|b")) == "A\r\n|\r\n|B\r\n|"
  expect rewritten("|a") == "\r\n|A\r\n|"
}

test "empty lines and pages at the end are dropped" {
  expect rewritten(each("a", "a\n", "a \n \n\n", "a||\n  |\r\n")) == "A\r\n|"
  expect read(with_feeds(each("", " ", "\n|\r\n"))) == File {}
}

test "a bad character is named by its page, line and cell" {
  for bad in ["\t", "\r", "\r\r\n", "\u{0}", "\u{1a}", "\u{7f}", "⠁", "é"] {
    expect read(with_feeds("a\r\n|\n b{bad}{each("", "|", "c\t")}")) fails BadCharacter {
      at: Place { page: 2, line: 2, cell: 3 },
    }
  }
}

type Piece = letter | space | line_feed | carriage_return | feed

// Reads a file a character at a time, by README.md's rules, and returns each page's lines.
fn plain_pages(pieces: [Piece]) -> List<List<Text>>? {
  var pages: List<List<Text>> = [[""]], rest = pieces
  while rest.first() is some(piece) {
    (size, ends) = match rest {
      [:carriage_return, :line_feed, :feed, ..] => (3, Piece.feed)
      [:line_feed, :feed, ..] => (2, Piece.feed)
      [:carriage_return, :line_feed, ..] => (2, Piece.line_feed)
      else => (1, piece)
    }

    edit lines = pages[pages.size - 1]
    match ends {
      :letter => lines[lines.size - 1].add("A")
      :space => lines[lines.size - 1].add(" ")
      :line_feed => lines.push("")
      :feed => pages.push([""])
      :carriage_return => return none
    }

    rest = rest[size..]
  }

  while pages.last() is some(lines) and lines.all(line => line.is_blank()) { _ = pages.pop() }
  if edit pages.last() is some(lines) {
    while lines[lines.size - 1].is_blank() { _ = lines.pop() }
  }

  pages.map(lines => lines.map(line => copy line.trim_end()))
}

test "a file is read as a plain reader would, and reads back once it's written" (
  pieces: List<Piece>,
) {
  typed = pieces.map(piece => ["a", " ", "\n", "\r", "\u{c}"][Int(piece)]).join("")
  pages = plain_pages(pieces) else {
    expect read(typed) fails BadCharacter { .. }
    return
  }

  file = read(typed)
  expect text(file.passage) == pages.flat_map(lines => lines).join(" ")
  expect file.pages.map(lines => lines.map(line => text(file.passage[line.start..line.end])))
    == pages
  expect read(write(file.passage, file.pages)) == file
}
