// Finding the candidates who agree with a flag, though they have none of their own.
//
// A mistake may be planted right on a fault in the original. Mending that cell then counts as a
// find, and the copy may even read correctly as it is. Either way, there's nothing left to flag.
// A mistake can also sway how a text is split among the words, so all who handed in the same text
// agree with whatever one of them flagged or agrees with.
import ./braille { Cell, WordStart }
import ./comparison { Comparison, Finding }
import ./mistakes { Mistake }

// `as_read` is one candidate's text as it was read, which may not be quite their `corrected` one.
// The original's word that starts at `word` became the part of it that starts at `starts[word]`,
// and `is_flagged[word]` says if it has a flag.
pub data Sheet {
  corrected: List<Cell>,
  as_read: List<Cell>,
  starts: List<Size>,
  is_flagged: List<Bool>,
}

pub fn Sheet.new(
  passage: [Cell],
  planted: [Mistake],
  corrected: [Cell],
  report: Comparison,
) -> Sheet {
  claim result.is_of(passage, corrected, report)

  var missed = Map<WordStart, Mistake>()
  for index, Finding { word, outcome } in report.findings {
    if outcome == :missed {
      missed[word] = Mistake { ..planted[index], at: planted[index].at - word }
    }
  }

  var as_read = List<Cell>(), starts = List<Size>()
  while starts.size < passage.size {
    word = starts.size
    original = braille.word_at(passage, word)
    starts.grow_by(original.size, as_read.size)
    if report.flags.get(word) is some(cells) {
      as_read.extend(cells)
    } else if report.attempts.get(word) is some(cells) {
      as_read.extend(cells)
    } else if missed.get(word) is some(mistake) {
      as_read.extend(mistakes.copy_with(original, [mistake]))
    } else {
      as_read.extend(original)
    }
  }

  starts.push(as_read.size)
  var is_flagged = List.filled(passage.size, false)
  for word, _ in report.flags {
    invariant is_flagged.size == passage.size and every done in 0..passage.size {
      is_flagged[done] == (report.flags.has(done) and not _rest.has(done))
    }

    is_flagged[word] = true
  }

  Sheet { corrected, as_read, starts, is_flagged }
}

pub spec fn Sheet.is_of(self, passage: [Cell], corrected: [Cell], report: Comparison) -> Bool {
  @corrected == corrected
    and @is_flagged.size == passage.size
    and every word in 0..passage.size { @is_flagged[word] == report.flags.has(word) }
}

fn Sheet.has_flag(self, word: WordStart) -> Bool { @is_flagged[word] }

// The original's cells from the start of one word to the end of the same or a later one.
data Stretch { from: Size, to: Size }

fn Sheet.reading(self, stretch: Stretch) -> [Cell] {
  @as_read[@starts[stretch.from]..@starts[stretch.to]]
}

// Returns, for each sheet, those of `words` where any sheet with the same text agrees with a flag.
pub fn agreed_words(
  passage: [Cell],
  sheets: [Sheet],
  words: Set<WordStart>,
) -> List<Set<WordStart>> {
  claim result.size == sheets.size
  claim every i, sheet in sheets {
    every word: WordStart {
      result[i].has(word)
        == (words.has(word) and any twin in sheets {
          twin.corrected == sheet.corrected and agrees(passage, twin, sheets, word)
        })
    }
  }

  own = own_agreed_words(passage, sheets, words)
  var by_text = Map<List<Cell>, Set<WordStart>>()
  for index, sheet in sheets {
    invariant every i in 0..index { by_text.has(sheets[i].corrected) }
    invariant every corrected: List<Cell> {
      every word: WordStart {
        (by_text.get(corrected) is some(agreed) and agreed.has(word))
          == any i in 0..index { sheets[i].corrected == corrected and own[i].has(word) }
      }
    }

    by_text.get_or_insert(sheet.corrected, Set()).add_all(own[index])
  }

  sheets.map(sheet => by_text[sheet.corrected])
}

// Returns, for each sheet, those of `words` that it flagged, or left just as one that did.
fn own_agreed_words(
  passage: [Cell],
  sheets: [Sheet],
  words: Set<WordStart>,
) -> List<Set<WordStart>> {
  claim result.size == sheets.size
  claim every i, sheet in sheets {
    every word: WordStart {
      result[i].has(word) == (words.has(word) and agrees(passage, sheet, sheets, word))
    }
  }

  var agreed = List.filled(sheets.size, Set<WordStart>())
  for word in words {
    invariant agreed.size == sheets.size and every i, sheet in sheets {
      every done: WordStart {
        agreed[i].has(done)
          == (words.has(done) and not _rest.has(done) and agrees(passage, sheet, sheets, done))
      }
    }

    spec before = agreed
    answers = who_agrees(passage, sheets, word)
    for index, does in answers {
      invariant agreed.size == sheets.size and every i in 0..sheets.size {
        every done: WordStart {
          agreed[i].has(done)
            == (before[i].has(done) or (done == word and i < index and answers[i]))
        }
      }

      if does { agreed[index].add(word) }
    }
  }

  agreed
}

spec fn agrees(passage: [Cell], sheet: Sheet, sheets: [Sheet], word: WordStart) -> Bool {
  sheet.has_flag(word) or any stretch in stretches(passage, word) {
    any other in sheets {
      other.has_flag(word) and other.reading(stretch) == sheet.reading(stretch)
    }
  }
}

fn who_agrees(passage: [Cell], sheets: [Sheet], word: WordStart) -> List<Bool> {
  claim result.size == sheets.size
  claim every i, sheet in sheets { result[i] == agrees(passage, sheet, sheets, word) }

  flagged =
    stretches(passage, word).map(stretch => (stretch, flagged_readings(sheets, word, stretch)))
  sheets.map(
    sheet => sheet.has_flag(word)
      or flagged.any(((stretch, readings)) => readings.has(sheet.reading(stretch)))
  )
}

fn flagged_readings(sheets: [Sheet], word: WordStart, stretch: Stretch) -> Set<List<Cell>> {
  claim every cells: List<Cell> {
    result.has(cells)
      == any sheet in sheets { sheet.has_flag(word) and sheet.reading(stretch) == cells }
  }

  var readings = Set<List<Cell>>()
  for sheet in sheets {
    if sheet.has_flag(word) { readings.add(sheet.reading(stretch)) }
  }

  readings
}

// Where a space was moved, the copy sways which word a cell is read into. So two texts also leave a
// word alike if they agree on it and a neighbor, taken together.
fn stretches(passage: [Cell], word: WordStart) -> List<Stretch> {
  claim result.has(Stretch { from: word, to: braille.word_end(passage, word) })

  end = braille.word_end(passage, word)
  var all: List<Stretch> = [Stretch { from: word, to: end }]
  if word > 0 {
    all.push(Stretch { from: braille.word_start(passage, word - 1), to: end })
  }

  if end < passage.size {
    all.push(Stretch { from: word, to: braille.word_end(passage, end) })
  }

  all
}
