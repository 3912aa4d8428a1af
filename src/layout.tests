import random
import ./braille { Cell }
import ./brf
import ./planting { PlantedCopy }
import ./samples

data Sample { passage: List<Cell>, layout: Layout, given: PlantedCopy }

// A narrow file with only just enough room for its mistakes, and one copy of it.
fn sample(edit rng: random.Rng) -> Sample {
  var file = ""
  (per_kind, width) = (rng.between(1, 3), rng.between(10, 14))
  loop {
    file.add(samples.confusing_line(width, edit rng))
    (passage, layout) = samples.laid_out(file, width)
    if planting.shortage(passage, per_kind, layout) is none {
      given =
        planting.new_copy(passage, per_kind, [], edit rng, layout) else panic("it's the first")
      return Sample { passage, layout, given }
    }
  }
}

test "each line of a copy's file is the original's with its own mistakes, and fits" (seed: Int) {
  var rng = random.new(seed)
  Sample { passage, layout, given } = sample(edit rng)
  file = brf.read(brf.write(given.cells, layout.in_copy(given.mistakes).pages))
  expect file.passage == given.cells
  expect file.pages.map(lines => lines.size) == layout.pages.map(lines => lines.size)

  copied_lines = file.pages.flat_map(lines => lines)
  for index, line in layout.lines() {
    var wanted = List<Cell>()
    for at in line.start..line.end {
      wanted.extend(given.mistakes.first_where(one => one.at == at)?.planted else [passage[at]])
    }

    expect given.cells[copied_lines[index].start..copied_lines[index].end] == wanted
    expect wanted.size <= layout.width
  }
}
