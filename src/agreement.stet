// Finding the candidates who agree with a flag, though they have none of their own.
//
// A mistake may be planted right on a fault in the original. Mending that cell then counts as a
// find, and the copy may even read correctly as it is. Either way, there's nothing left to flag.
import ./braille { Cell }
import ./comparison { Comparison, Finding }
import ./mistakes { Mistake }

// One candidate's text, as their report was read. The original's word that starts at `word` became
// the part of it that starts at `starts[word]`.
pub data Sheet { text: List<Cell>, starts: List<Size>, flagged: Set<Size> }

pub fn Sheet.new(passage: [Cell], planted: [Mistake], report: Comparison) -> Sheet {
  var missed = Map<Size, Mistake>()
  for index, Finding { word, outcome } in report.findings {
    if outcome == :missed {
      missed[word] = Mistake { ..planted[index], at: planted[index].at - word }
    }
  }

  var text = List<Cell>(), starts = List<Size>()
  while starts.size < passage.size {
    word = starts.size
    original = braille.word_at(passage, word)
    starts.grow_by(original.size, text.size)
    if report.flags.get(word) is some(cells) {
      text.extend(cells)
    } else if report.attempts.get(word) is some(cells) {
      text.extend(cells)
    } else if missed.get(word) is some(mistake) {
      text.extend(mistakes.copy_with(original, [mistake]))
    } else {
      text.extend(original)
    }
  }

  starts.push(text.size)
  Sheet { text, starts, flagged: Set.of(report.flags.keys()) }
}

fn Sheet.reading(self, passage: [Cell], word: Size) -> [Cell] {
  @text[@starts[word]..@starts[word + braille.word_at(passage, word).size]]
}

// Returns, for each sheet, those of `words` that it didn't flag, but left just as one that did.
pub fn agreed_words(passage: [Cell], sheets: [Sheet], words: Set<Size>) -> List<Set<Size>> {
  claim result.size == sheets.size
  claim every i, sheet in sheets {
    every word: Size {
      result[i].has(word) == (words.has(word) and agrees(passage, sheet, sheets, word))
    }
  }

  var agreed = List.filled(sheets.size, Set<Size>())
  for word in words {
    invariant agreed.size == sheets.size and every i, sheet in sheets {
      every done: Size {
        agreed[i].has(done)
          == (words.has(done) and not _rest.has(done) and agrees(passage, sheet, sheets, done))
      }
    }

    spec before = agreed
    answers = who_agrees(passage, sheets, word)
    for index, does in answers {
      invariant agreed.size == sheets.size and every i in 0..sheets.size {
        every done: Size {
          agreed[i].has(done)
            == (before[i].has(done) or (done == word and i < index and answers[i]))
        }
      }

      if does { agreed[index].add(word) }
    }
  }

  agreed
}

spec fn agrees(passage: [Cell], sheet: Sheet, sheets: [Sheet], word: Size) -> Bool {
  not sheet.flagged.has(word) and any other in sheets {
    other.flagged.has(word) and other.reading(passage, word) == sheet.reading(passage, word)
  }
}

fn who_agrees(passage: [Cell], sheets: [Sheet], word: Size) -> List<Bool> {
  claim result.size == sheets.size
  claim every i, sheet in sheets { result[i] == agrees(passage, sheet, sheets, word) }

  readings = flagged_readings(passage, sheets, word)
  sheets.map(sheet => not sheet.flagged.has(word) and readings.has(sheet.reading(passage, word)))
}

fn flagged_readings(passage: [Cell], sheets: [Sheet], word: Size) -> Set<List<Cell>> {
  claim every cells: List<Cell> {
    result.has(cells) == any sheet in sheets {
      sheet.flagged.has(word) and sheet.reading(passage, word) == cells
    }
  }

  var readings = Set<List<Cell>>()
  for sheet in sheets {
    if sheet.flagged.has(word) { readings.add(sheet.reading(passage, word)) }
  }

  readings
}
