import ./samples { mistake }

fn ways(kind: Kind, text: braille.Braille, at: Size) -> List<Text> {
  ways_to_plant(kind, braille.cells(text), at).map(cells => braille.text(cells))
}

test "a cell is mirrored only if that changes it" {
  expect ways(:mirrored_cell, "⠑", 0) == ["⠊"]
  expect ways(:mirrored_cell, "⠗", 0) == ["⠺"]
  expect ways(:mirrored_cell, "⠁", 0) == ["⠈"]
  expect ways(:mirrored_cell, each("⠉", "⠭", "⠿", " "), 0).is_empty()
}

test "any dot may be dropped but a cell's last" {
  expect ways(:dropped_dot, "⠇", 0) == ["⠆", "⠅", "⠃"]
  expect ways(:dropped_dot, each("⠁", "⠠", " "), 0).is_empty()
}

test "a space goes missing only where that joins two words" {
  expect ways(:missing_space, "⠁ ⠃", 1) == [""]
  expect ways(:missing_space, each("⠁ ", "⠁  ⠃", "  ⠃", "⠁⠉⠃"), 1).is_empty()
  expect ways(:missing_space, " ⠃", 0).is_empty()
}

test "a cell is doubled only if it stands alone" {
  expect ways(:doubled_cell, "⠁⠇", 1) == ["⠇⠇"]
  expect ways(:doubled_cell, each("⠁⠇⠇", "⠇⠇⠁", "⠁ ⠃"), 1).is_empty()
}

const passage = braille.cells("⠓⠑ ⠙⠊⠙ ⠝⠕⠞ ⠎⠑⠑ ⠓⠑⠗")

fn one_of_each() -> List<Mistake> {
  [
    mistake(:mirrored_cell, 1, "⠊"),
    mistake(:missing_space, 6, ""),
    mistake(:doubled_cell, 11, "⠎⠎"),
    mistake(:dropped_dot, 17, "⠇"),
  ]
}

test "a copy has its mistakes, and is otherwise the original" {
  expect copy_with(passage, one_of_each()) == braille.cells("⠓⠊ ⠙⠊⠙⠝⠕⠞ ⠎⠎⠑⠑ ⠓⠑⠇")
  expect copy_with(passage, []) == passage
}

test "mistakes are fair in equal numbers" {
  expect is_fair(passage, 1, one_of_each())
  expect not is_fair(passage, 2, one_of_each())
  expect not is_fair(passage, 1, one_of_each()[1..])
  expect not is_fair(passage, 1, one_of_each().reversed())
}

test "mistakes aren't fair if one is false, or too close to another" {
  var mistakes = one_of_each()
  mistakes[0] = each(
    mistake(:mirrored_cell, 1, "⠑"),   // It changes nothing.
    mistake(:mirrored_cell, 1, "⠁"),   // It's of another kind.
    mistake(:mirrored_cell, 4, "⠑"),   // It's in a word that the missing space joins.
    mistake(:mirrored_cell, 6, "⠑"),   // It's on the missing space.
    mistake(:mirrored_cell, 18, "⠊"),  // It's past the end.
  )

  expect not is_fair(passage, 1, mistakes)
}
