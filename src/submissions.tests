import random { Rng }
import ./samples { CopiedFile }

fn corrected(sample: CopiedFile, body: Str) -> List<Cell> {
  json.decode<NewReport>(body).submission().corrected(sample.given, sample.layout)
}

fn one_correction(take fields: json.Writer) -> Text { `{"corrections":[` + fields.finish() + "]}" }

// Counts its way to a position through the characters of a file, as a candidate would.
fn counted_place(file: Str, position: Int) -> json.Writer {
  var page = 1, line = 1, cell = 1, left = position
  for byte in file.replace("\r\n\u{c}", "\u{c}").replace("\r", "").bytes {
    if left == 0 { break }
    left -= 1
    (page, line, cell) = match byte {
      '\u{c}' => (page + 1, 1, 1)
      '\n' => (page, line + 1, 1)
      else => (page, line, cell + 1)
    }
  }

  json.object().put("page", page).put("line", line).put("cell", cell)
}

// Ends lines and pages at random spaces, but never just after one, which would then be dropped.
fn wrapped(text: Str, edit rng: Rng) -> Text {
  var file = ""
  for c in text.chars {
    if c == ' ' and not file.ends_with(" ") and rng.below(2) == 0 {
      file.add(["\n", "\r\n", "  \n", "\r\n\u{c}"][rng.below(4)])
    } else {
      file.push_char(if rng.below(2) == 0 { c.lower_ascii() } else { c })
    }
  }

  file + ["", "\n", " \n\n\u{c}"][rng.below(3)]
}

fn expect_to_leave(sample: CopiedFile, body: Str, wanted: Str) {
  answer = brf.text(corrected(sample, body)) catch error.Error { code: "nothing_left", .. } {
    "refused"
  }

  expect answer == if wanted.is_blank() { "refused" } else { wanted }
}

test "a correction leaves the same text by position, by place or in a file, however that's wrapped" (
  seed: Int,
) {
  var rng = random.new(seed)
  sample = samples.narrow_file(edit rng)
  given = sample.given.cells
  position = rng.below(given.size + 1)
  length = rng.below(min(given.size - position, 15) + 1)
  cells = samples.confusing_cells(rng.below(5), edit rng)
  wanted = given[..position] + cells + given[position + length..]

  file = brf.write(given, sample.layout.in_copy(sample.given.mistakes).pages)
  for start in [json.object().put("position", position), counted_place(file, position)] {
    for (name, text) in [("cells", braille.text(cells)), ("brf", brf.text(cells))] {
      body = one_correction(start.put("length", length).put(name, text))
      expect_to_leave(sample, body, brf.text(wanted))
    }
  }

  // A file can't end with a space.
  whole = json.object().put("brf", wrapped(brf.text(wanted), edit rng)).finish()
  expect_to_leave(sample, whole, brf.text(wanted).trim_end())
}

test "a report may delete or blank all of a copy but one cell" {
  (passage, layout) = samples.laid_out(" ab\ncd\n", 10)
  sample = CopiedFile { passage, layout, given: PlantedCopy { mistakes: [], cells: passage } }
  (position, cells) = (each(0, 1), each("", "  "))
  start = json.object().put("position", position).put(each("cells", "brf"), cells)
  expect brf.text(corrected(sample, one_correction(start.put("length", 5 - position)))).trim()
    == "D"
  expect corrected(sample, one_correction(start.put("length", 6 - position))) fails error.Error {
    code: "nothing_left",
    ..,
  }
}

test "the last line's end takes an insertion, and has no cell to replace" {
  (passage, layout) = samples.laid_out("ab\ncd\n", 10)
  sample = CopiedFile { passage, layout, given: PlantedCopy { mistakes: [], cells: passage } }
  last = json.object().put("page", 1).put("line", 2).put("cell", 3).put("brf", " e ")
  expect brf.text(corrected(sample, one_correction(last.put("length", 0)))) == "AB CD E "
  expect corrected(sample, one_correction(last)) fails error.Error { code: "past_the_end", .. }
}
