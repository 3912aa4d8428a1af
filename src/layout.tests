import random
import ./braille { Cell }
import ./brf
import ./samples { CopiedFile }

test "each line of a copy's file is the original's with its own mistakes, and fits" (seed: Int) {
  var rng = random.new(seed)
  CopiedFile { passage, layout, given } = samples.narrow_file(edit rng)
  file = brf.read(brf.write(given.cells, layout.in_copy(given.mistakes).pages))
  expect file.passage == given.cells
  expect file.pages.map(lines => lines.size) == layout.pages.map(lines => lines.size)

  copied_lines = file.pages.flat_map(lines => lines)
  for index, line in layout.lines() {
    var wanted = List<Cell>()
    for at in line.start..line.end {
      wanted.extend(given.mistakes.first_where(one => one.at == at)?.planted else [passage[at]])
    }

    expect given.cells[copied_lines[index].start..copied_lines[index].end] == wanted
    expect wanted.size <= layout.width
  }
}

test "every position has a place, which leads back to it" (seed: Int) {
  var rng = random.new(seed)
  CopiedFile { layout, given, .. } = samples.narrow_file(edit rng)
  own = layout.in_copy(given.mistakes)
  for position in 0..=given.cells.size {
    expect own.position_of(own.place_of(position)) == position
  }
}
