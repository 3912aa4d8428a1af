// Finding the mistakes whose words still stand in a corrected text. A word stands if it's there
// whole, with a space or the text's edge on each side, and lines up with the original's.
//
// Counting wrong edits can't show that, since it may take fewer to spell a word out of its
// neighbors' cells. So here the text is lined up with the original to match the most bare words,
// which are words without their spaces, and only then to take the fewest edits. Each bare word of
// the text belongs to the one in the original that it lines up with best, or to all that tie, as
// when "the the" becomes "the".
import ../braille { Cell, blank }
import ../mistakes { Mistake }
import ./words { Settled }

// A mistake is repaired if its word stands as the original has it, and missed if it stands as the
// copy had it. The result leaves out any other mistake.
internal fn outcomes(passage: [Cell], planted: [Mistake], corrected: [Cell]) -> Settled {
  bare_words = bare_words_of(passage).map(span => Spelling { span, cells: span.of(passage) })
  spellings = bare_words + planted.map(mistake => as_copied(passage, bare_words, mistake))
  lineup = Lineup(passage, planted, spellings, corrected)

  var settled = Settled()
  for index, mistake in planted {
    word = braille.word_start(passage, mistake.at)
    restored = lineup.standing_score(bare_words.partition_point(one => one.span.end < mistake.at))
    left_in = lineup.standing_score(bare_words.size + index)

    // If the text has both, the one that lines up better counts.
    if restored is some(score) and not (left_in is some(other) and other > score) {
      settled[word] = :repaired
    } else if left_in is not none {
      settled[word] = :missed
    }
  }

  settled
}

data Span { start: Size, end: Size }

fn Span.of(self, cells: [Cell]) -> [Cell] { cells[@start..@end] }

fn bare_words_of(cells: [Cell]) -> List<Span> {
  var spans = List<Span>(), start: Size = 0
  for bare in cells.split_where(cell => cell == blank) {
    if not bare.is_empty() { spans.push(Span { start, end: start + bare.size }) }
    start += bare.size + 1
  }

  spans
}

// A way of lining up the texts scores this for each bare word that it matches, less 1 for each
// edit.
const match_score = 1 << 16  // This is more than all the edits can cost.

fn matches_in(score: Int) -> Int { score.ceil_div(match_score) }

// A bare word that the text may have for a span of the original, and the score for that match.
data Spelling { span: Span, cells: List<Cell>, score: i32 = match_score }

// The mistake counts as one edit. A missing space makes one bare word of two, and matches both.
fn as_copied(passage: [Cell], bare_words: [Spelling], mistake: Mistake) -> Spelling {
  own = bare_words.filter(one => one.span.start - 1 <= mistake.at <= one.span.end)
  span = Span { start: own[0].span.start, end: own[own.size - 1].span.end }
  cells = passage[span.start..mistake.at] + mistake.planted + passage[mistake.at + 1..span.end]
  Spelling { span, cells, score: i32(own.size * match_score - 1) }
}

fn Spelling.reversed(self, passage_size: Size) -> Spelling {
  span = Span { start: passage_size - @span.end, end: passage_size - @span.start }
  Spelling { span, cells: @cells.reversed(), score: @score }
}

// A slot is the index of a bare word of the text. `slots` has the ones that belong to each
// spelling, and `scores` has the best score with each slot matched.
data Lineup { passage: [Cell], spellings: [Spelling], slots: List<List<u16>>, scores: List<i32> }

fn Lineup.new(
  passage: [Cell],
  planted: [Mistake],
  spellings: [Spelling],
  corrected: [Cell],
) -> Lineup {
  // A wrong cell that was planted shows where its word is, just as the right one would.
  var expected = passage.map(cell => [cell, cell])
  for mistake in planted {
    if mistake.planted is [cell] { expected[mistake.at][1] = cell }
  }

  // The best score after a match is the best before it, with everything read backward.
  indexed = Indexed(corrected)
  var totals = scores_before(expected, spellings, indexed)
  backward = spellings.map(one => one.reversed(passage.size))
  after = scores_before(expected.reversed(), backward, Indexed(corrected.reversed()))

  var scores = List.filled(indexed.bare_words.size, i32(0))
  for index, spelling in spellings {
    for nth, slot in indexed.slots_of(spelling) {
      totals[index][nth] += spelling.score + after[index][after[index].size - 1 - nth]
      scores[slot] = max(scores[slot], totals[index][nth])
    }
  }

  var slots = List.filled(spellings.size, List<u16>())
  for index, spelling in spellings {
    for nth, slot in indexed.slots_of(spelling) {
      if totals[index][nth] == scores[slot] { slots[index].push(u16(slot)) }
    }
  }

  Lineup { passage, spellings, slots, scores }
}

// Returns none unless the spelling stands. It does if matching it still lets the most bare words
// match, or if it has kept a neighbor, as when its whole line was moved.
fn Lineup.standing_score(self, index: Size) -> i32? {
  own = @spellings[index].span
  var by_a_neighbor = Set<Int>()
  for other, Spelling { span, .. } in @spellings {
    if @are_adjacent(span, own) {
      by_a_neighbor.extend(@slots[other].map(slot => Int(slot) + 1))
    }

    if @are_adjacent(own, span) {
      by_a_neighbor.extend(@slots[other].map(slot => Int(slot) - 1))
    }
  }

  most = matches_in(try @scores.max())
  standing =
    @slots[index].filter(slot => matches_in(@scores[slot]) == most or by_a_neighbor.has(slot))
  standing.map(slot => @scores[slot]).max()
}

fn Lineup.are_adjacent(self, first: Span, second: Span) -> Bool {
  first.end < second.start and @passage[first.end..second.start].all(cell => cell == blank)
}

// A text, its bare words, and the slots in which each of them occurs.
data Indexed { cells: List<Cell>, bare_words: List<Span>, slots: Map<List<Cell>, List<Size>> }

fn Indexed.new(take cells: List<Cell>) -> Indexed {
  bare_words = bare_words_of(cells)
  slots = indexes(bare_words.size).group_by(slot => copy bare_words[slot].of(cells))
  Indexed { cells, bare_words, slots }
}

fn Indexed.slots_of(self, spelling: Spelling) -> [Size] {
  if @slots.get(spelling.cells) is some(slots) { slots } else { [] }
}

fn indexes(count: Size) -> List<Size> { List.filled_by(count, index => Size(index)) }

// Returns, for each spelling and each time that it occurs in the text, the best score for all that
// comes before it. `expected` has the cells that need no edit at each position in the original.
fn scores_before(
  expected: [[Cell; 2]],
  spellings: [Spelling],
  indexed: Indexed,
) -> List<List<i32>> {
  starting = indexes(spellings.size).group_by(index => spellings[index].span.start)
  ending = indexes(spellings.size).group_by(index => spellings[index].span.end)
  var before = List.filled(spellings.size, List<i32>())

  // The row has the best score for the original so far and the text up to each position.
  var row = List.filled_by(indexed.cells.size + 1, end => i32(-end))
  for at, cells in expected {
    for index in starting.get(at) else [] {
      before[index] =
        indexed.slots_of(spellings[index]).map(slot => row[indexed.bare_words[slot].start])
    }

    move_scores_past_cell(edit row, cells, indexed.cells)
    for index in ending.get(at + 1) else [] {
      for nth, slot in indexed.slots_of(spellings[index]) {
        edit best = row[indexed.bare_words[slot].end]
        best = max(best, before[index][nth] + spellings[index].score)
      }
    }
  }

  before
}

// Moves the row past one cell of the original, and any that were inserted after it.
fn move_scores_past_cell(edit row: List<i32>, expected: [Cell; 2], corrected: [Cell]) {
  for at, cell in reverse corrected {
    written = if cell == expected[0] or cell == expected[1] { row[at] } else { row[at] - 1 }
    row[at + 1] = max(written, row[at + 1] - 1)
  }

  row[0] -= 1
  for end in 1..row.size {
    if row[end - 1] - 1 > row[end] { row[end] = row[end - 1] - 1 }
  }
}
