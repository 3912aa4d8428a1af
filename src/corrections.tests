fn corrected(given: braille.Braille, written: [(Size, Size, Str)]) -> Text {
  list = written.map(((position, length, cells)) => Correction {
    position,
    length,
    cells: braille.cells(cells),
  })

  braille.text(apply(braille.cells(given), list))
}

test "there are many ways to write one repair" {
  expect corrected("⠁⠃⠃⠉", [(1, 1, "")]) == "⠁⠃⠉"
  expect corrected("⠁⠃⠃⠉", [(2, 1, "")]) == "⠁⠃⠉"
  expect corrected("⠁⠃⠃⠉", [(1, 2, "⠃")]) == "⠁⠃⠉"
  expect corrected("⠁⠃⠃⠉", [(0, 4, "⠁⠃⠉")]) == "⠁⠃⠉"
  expect corrected("⠁⠃⠃⠉", [(3, 1, ""), (2, 1, "⠉")]) == "⠁⠃⠉"
  expect corrected("⠁⠃⠃⠉", [(1, 2, ""), (1, 0, "⠃")]) == "⠁⠃⠉"
}

test "insertions keep their order, and may go at either end" {
  expect corrected("⠁", [(1, 0, "⠙"), (0, 0, "⠃"), (1, 0, "⠉")]) == "⠃⠁⠙⠉"
}

test "corrections can't overlap, pass the end or make the text too long" {
  expect corrected("⠁⠃⠉", [(1, 1, ""), (1, 1, "")]) fails :overlap(1)
  expect corrected("⠁⠃⠉", [(1, 0, "⠙"), (0, 2, "")]) fails :overlap(1)
  expect corrected("⠁⠃⠉", [(3, 1, "")]) fails :past_the_end(3)
  expect corrected("⠁⠃⠉", [(4, 0, "⠁")]) fails :past_the_end(4)
  expect corrected("⠁⠃⠉", [(1 << 56, 1 << 56, "")]) fails :past_the_end(_)
  expect corrected("⠁", [(0, 1, "⠁".repeat(6_000))]).char_count() == 6_000
  expect corrected("⠁", [(0, 0, "⠁".repeat(6_000))]) fails :too_long
}

data Piece { given: List<Cell>, replacement: List<Cell>? }

test "each correction replaces its own piece, whatever the others do" (pieces: List<Piece>) {
  var given = List<Cell>(), wanted = List<Cell>(), list = List<Correction>()
  for piece in pieces {
    if piece.replacement is some(cells) {
      list.push(Correction { position: given.size, length: piece.given.size, cells })
    }

    given.extend(piece.given)
    wanted.extend(piece.replacement else piece.given)
  }

  if wanted.size > 6_000 {
    expect apply(given, list) fails :too_long
  } else {
    expect apply(given, list) == wanted
  }
}
