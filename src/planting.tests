import ./samples

fn copies(
  passage: [Cell],
  per_kind: Int,
  count: Int,
  seed: Int,
  layout: Layout? = none,
) -> List<PlantedCopy> {
  var rng = random.new(seed), made = List<PlantedCopy>()
  for _ in 0..count {
    made.push(new_copy(passage, per_kind, made, edit rng, layout) else break)
  }

  made
}

// Names a mistake by looking at its dots, as a proofreader would.
fn kind_seen(original: Cell, planted: [Cell]) -> Kind? {
  if planted.is_empty() {
    return if original == 0 { :missing_space } else { none }
  }

  if planted.has(0) { return none }
  if planted == [original, original] { return :doubled_cell }
  [cell] = planted else return none
  if cell == original { return none }
  if [0, 1, 2, 3, 4, 5].any(dot => (cell | (1 << dot)) == original) { return :dropped_dot }
  if (cell & 7) == (original >> 3) and (cell >> 3) == (original & 7) {
    :mirrored_cell
  } else {
    none
  }
}

test "a passage with only just enough room always gets fair copies" (seed: Int) {
  var rng = random.new(seed)
  per_kind = rng.between(1, 3)
  (passage, _) = samples.crowded(per_kind, edit rng)
  made = copies(passage, per_kind, 4, seed)
  expect made.size == 4
  for each_copy in made {
    expect mistakes.is_fair(passage, per_kind, each_copy.mistakes)
    expect each_copy.cells.size == passage.size  // A doubled cell makes up for each missing space.
    for mistake in each_copy.mistakes {
      expect kind_seen(passage[mistake.at], mistake.planted) == mistake.kind
    }
  }
}

test "copies share no mistake while the passage has room" (seed: Int) {
  made = copies(braille.cells(samples.fox), 1, 6, seed)
  positions = made.flat_map(each_copy => each_copy.mistakes.map(mistake => mistake.at))
  expect Set.of(positions).size == 6 * 4
}

test "a tiny passage gives every copy that it has, and never repeats one" (seed: Int) {
  // A missing space looks just like a doubled cell here. So of a copy's four words, one is mirrored
  // and another has lost either of two dots, which makes 4 * 3 * 2 copies.
  made = copies(braille.cells("⠑ ⠑ ⠑ ⠑ ⠑"), 1, 100, seed)
  expect made.size == 24
  expect Set.of(made.map(each_copy => each_copy.cells)).size == made.size
}

test "the last copy is found after a long run of repeats" {
  expect copies(braille.cells("⠑ ⠑ ⠑ ⠑ ⠑"), 1, 100, seed: 12).size == 24
}

test "a shortage names the kind that has too few words" {
  expect shortage([], 1) == Shortage { kind: :missing_space, needed: 3, found: 0 }
  expect shortage(braille.cells("⠉ ⠉ ⠉ ⠉ ⠑⠊⠑"), 1)
    == Shortage { kind: :mirrored_cell, needed: 3, found: 1 }
  expect shortage(braille.cells("⠁ ⠁ ⠁ ⠁ ⠁"), 1)?.kind == :dropped_dot
  expect shortage(braille.cells("⠑ ⠑ ⠑ ⠑"), 1)?.kind == :doubled_cell
  expect shortage(braille.cells(samples.fox), 3) is none
}

test "a line counts for no more doubled cells than it has cells to spare" {
  file = "THE QUICK BROWN\nFOX JUMPS OVER\nTHE LAZY DOG"
  (passage, narrow) = samples.laid_out(file, 15)
  expect shortage(passage, 1, narrow) == Shortage { kind: :doubled_cell, needed: 5, found: 4 }
  expect shortage(passage, 1, Layout { ..narrow, width: 16 }) is none
}

test "a line end isn't a space that could go missing" {
  (passage, layout) = samples.laid_out("THE QUICK\nBROWN\u{c}FOX JUMPS\nOVER", 40)
  expect shortage(passage, 1) is none
  expect shortage(passage, 1, layout) == Shortage { kind: :missing_space, needed: 3, found: 2 }
}

test "a file with only just enough room always gets fair copies that fit its lines" (seed: Int) {
  var rng = random.new(seed)
  per_kind = rng.between(1, 3)
  (passage, layout) = samples.crowded(per_kind, edit rng, width: 10)
  made = copies(passage, per_kind, 4, seed, layout)
  expect made.size == 4
  for each_copy in made {
    expect mistakes.is_fair(passage, per_kind, each_copy.mistakes)
    expect layout?.has_room_for(each_copy.mistakes) == true
  }
}
