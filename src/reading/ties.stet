// Finding the mistakes that could have been left in, without the corrected text reading any worse.
//
// The search in split.stet keeps only one best reading, and each mistake may be left in by a
// different one. So this works out the cheapest way to reach each mistake from both ends.
import ../braille { Cell }
import ../comparison { Comparison, Finding }
import ./words { Settled, Word, as_settled }

internal fn with_ties_missed(
  words: [Word],
  settled: Settled,
  corrected: [Cell],
  take seen: Comparison,
) -> Comparison {
  // It only ever takes credit away.
  claim identical(result.flags, seen.flags)
  claim result.findings.size == seen.findings.size and every i, finding in result.findings {
    finding == seen.findings[i] or finding == Finding { ..seen.findings[i], outcome: :missed }
  }

  if seen.findings.all(finding => settled.has(finding.word)) { return seen }

  tied = left_in(as_settled(words, settled), corrected)
  findings = seen.findings.map(finding => {
    if tied.has(finding.word) { Finding { ..finding, outcome: :missed } } else { finding }
  })

  Comparison { ..seen, findings }
}

// Returns each word whose mistake is left in by some reading that has the fewest wrong edits, and
// among those, the fewest false alarms.
fn left_in(words: [Word], text: [Cell]) -> Set<Size> {
  steps = steps_of(words)
  (before, best) = costs_before_mistakes(steps, text)
  (after, _) = costs_before_mistakes(steps.reversed(), text.reversed())

  var tied = Set<Size>()
  for word in words {
    mistake = word.mistake else continue
    (first, second) = (before[word.start], after[word.start])
    for start in 0..=text.size {
      if not text[start..].starts_with(mistake.planted) { continue }
      rest = text.size - start - mistake.planted.size
      cost =
        min(first.clean[start] + second.clean[rest], first.flagged[start] + second.flagged[rest])
      if cost == best { tied.add(word.start) }
    }
  }

  tied
}

// What a reading has to get through, where cells may be inserted in a gap. Each step is the same
// backward, as are any planted cells.
type Step = word_edge | gap | cell(Cell) | mistake(word: Size, cell: Cell, planted: List<Cell>)

fn steps_of(words: [Word]) -> List<Step> {
  var steps = List<Step>()
  for word in words {
    steps.push(:word_edge)
    for offset, cell in word.cells {
      steps.push(:gap)
      if word.mistake is some(mistake) and mistake.at == word.start + offset {
        steps.push(:mistake(word.start, cell, mistake.planted))
      } else {
        steps.push(:cell(cell))
      }
    }
  }

  steps + [:gap, :word_edge]
}

// A false alarm costs 1 at each edge of its word.
const edit_cost = 1 << 13   // This is more than all the false alarms can cost.
const impossible = 1 << 29  // This is more than all the edits can cost.

// The cost of the steps so far and the text up to each position, if the word that they've reached
// is a false alarm, and if it isn't.
data Costs { flagged: List<i32>, clean: List<i32> }

// Returns the costs on reaching each mistake, by its word, and the cost of the best reading.
fn costs_before_mistakes(steps: [Step], text: [Cell]) -> (Map<Size, Costs>, i32) {
  start = List.filled_by(text.size + 1, end => i32(if end == 0 { 0 } else { impossible }))
  var costs = Costs { flagged: start, clean: start }, before = Map<Size, Costs>()
  for step in steps {
    match step {
      :word_edge => costs.pass_word_edge()
      :gap => allow_insertions(edit costs.flagged)
      :cell(cell) => costs.pass_cell(cell, text)
      :mistake(word, cell, planted) => {
        before[word] = costs
        pass_mistake(edit costs.flagged, cell, planted, text)
        pass_mistake(edit costs.clean, cell, planted, text)
      }
    }
  }

  (before, costs.clean[text.size])
}

fn Costs.pass_word_edge(edit self) {
  for end in 0..@clean.size {
    @clean[end] = min(@clean[end], @flagged[end] + 1)
    @flagged[end] = @clean[end] + 1
  }
}

fn allow_insertions(edit row: List<i32>) {
  // With `min`, each step would wait for the one before, which is several times as slow.
  for end in 1..row.size {
    if row[end - 1] + edit_cost < row[end] { row[end] = row[end - 1] + edit_cost }
  }
}

fn Costs.pass_cell(edit self, cell: Cell, text: [Cell]) {
  for at, written in reverse text {
    is_kept = written == cell
    @clean[at + 1] = if is_kept { @clean[at] } else { impossible }
    @flagged[at + 1] =
      min(@flagged[at] + if is_kept { 0 } else { edit_cost }, @flagged[at + 1] + edit_cost)
  }

  @clean[0] = impossible
  @flagged[0] += edit_cost
}

// Anything but the original's cell or the planted ones is one edit, if it's no longer than those.
fn pass_mistake(edit row: List<i32>, cell: Cell, planted: [Cell], text: [Cell]) {
  for end in reverse 0..row.size {
    var best: i32 = impossible
    for start in max(end - max(planted.size, 1), 0)..=end {
      is_free = text[start..end] == [cell] or text[start..end] == planted
      best = min(best, row[start] + if is_free { 0 } else { edit_cost })
    }

    row[end] = best
  }
}
