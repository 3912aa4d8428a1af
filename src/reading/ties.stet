// Finding the mistakes that could have been left in, without the corrected text reading any worse.
//
// The search in split.stet keeps only one best reading, and each mistake may be left in by a
// different one. So this works out the cheapest way to reach each mistake from both ends.
// edits.stet says what a wrong edit is, and why this search has rows of its own.
import ../braille { Cell, WordStart }
import ../comparison { Comparison, Finding }
import ./edits { edit_cost, impossible }
import ./words { Settled, Word, as_settled }

internal fn with_ties_missed(
  words: [Word],
  settled: Settled,
  corrected: [Cell],
  take seen: Comparison,
) -> Comparison {
  // It only ever takes credit away.
  claim identical(result.flags, seen.flags)
  claim result.findings.size == seen.findings.size and every i, finding in result.findings {
    finding == seen.findings[i] or finding == Finding { ..seen.findings[i], outcome: :missed }
  }

  if seen.findings.all(finding => settled.has(finding.word)) { return seen }

  tied = left_in(as_settled(words, settled), corrected)
  findings = seen.findings.map(finding => {
    if tied.has(finding.word) { Finding { ..finding, outcome: :missed } } else { finding }
  })

  Comparison { ..seen, findings }
}

// Returns each word whose mistake is left in by some reading that has the fewest wrong edits, and
// among those, the fewest false alarms.
fn left_in(words: [Word], corrected: [Cell]) -> Set<WordStart> {
  steps = steps_of(words)
  (before, best) = costs_before_mistakes(steps, corrected)
  (after, _) = costs_before_mistakes(steps.reversed(), corrected.reversed())

  var tied = Set<WordStart>()
  for word in words {
    mistake = word.mistake else continue
    (first, second) = (before[word.start], after[word.start])
    for start in 0..=corrected.size {
      if not corrected[start..].starts_with(mistake.planted) { continue }
      rest = corrected.size - start - mistake.planted.size
      cost =
        min(first.clean[start] + second.clean[rest], first.flagged[start] + second.flagged[rest])
      if cost == best { tied.add(word.start) }
    }
  }

  tied
}

// What a reading has to get through, where cells may be inserted in a gap. Each step is the same
// backward, as are any planted cells.
type Step = word_edge | gap | cell(Cell) | mistake(word: WordStart, cell: Cell, planted: List<Cell>)

fn steps_of(words: [Word]) -> List<Step> {
  var steps = List<Step>()
  for word in words {
    steps.push(:word_edge)
    for offset, cell in word.cells {
      steps.push(:gap)
      if word.mistake is some(mistake) and mistake.at == word.start + offset {
        steps.push(:mistake(word.start, cell, mistake.planted))
      } else {
        steps.push(:cell(cell))
      }
    }
  }

  steps + [:gap, :word_edge]
}

// The cost of the steps so far and the text up to each position, if the word that they've reached
// is a false alarm, and if it isn't.
data Costs { flagged: List<i32>, clean: List<i32> }

// Returns the costs on reaching each mistake, by its word, and the cost of the best reading.
fn costs_before_mistakes(steps: [Step], corrected: [Cell]) -> (Map<WordStart, Costs>, i32) {
  start = List.filled_by(corrected.size + 1, end => i32(if end == 0 { 0 } else { impossible }))
  var costs = Costs { flagged: start, clean: start }, before = Map<WordStart, Costs>()
  for step in steps {
    match step {
      :word_edge => move_costs_past_word_edge(edit costs)
      :gap => add_insertions_to_costs(edit costs.flagged)
      :cell(cell) => move_costs_past_cell(edit costs, cell, corrected)
      :mistake(word, cell, planted) => {
        before[word] = costs
        move_costs_past_mistake(edit costs.flagged, cell, planted, corrected)
        move_costs_past_mistake(edit costs.clean, cell, planted, corrected)
      }
    }
  }

  (before, costs.clean[corrected.size])
}

// A false alarm costs 1 at each edge of its word, so that it's the same backward.
fn move_costs_past_word_edge(edit costs: Costs) {
  for end in 0..costs.clean.size {
    costs.clean[end] = min(costs.clean[end], costs.flagged[end] + 1)
    costs.flagged[end] = costs.clean[end] + 1
  }
}

fn add_insertions_to_costs(edit row: List<i32>) {
  // With `min`, each step would wait for the one before, which is several times as slow.
  for end in 1..row.size {
    if row[end - 1] + edit_cost < row[end] { row[end] = row[end - 1] + edit_cost }
  }
}

fn move_costs_past_cell(edit costs: Costs, cell: Cell, corrected: [Cell]) {
  for at, written in reverse corrected {
    is_kept = edits.is_kept(written, cell)
    costs.clean[at + 1] = if is_kept { costs.clean[at] } else { impossible }
    costs.flagged[at + 1] = min(
      costs.flagged[at] + if is_kept { 0 } else { edit_cost },
      costs.flagged[at + 1] + edit_cost,
    )
  }

  costs.clean[0] = impossible
  costs.flagged[0] += edit_cost
}

fn move_costs_past_mistake(edit row: List<i32>, cell: Cell, planted: [Cell], corrected: [Cell]) {
  for end in reverse 0..row.size {
    var best: i32 = impossible
    for start in max(end - edits.most_cells_for(planted), 0)..=end {
      outcome = edits.outcome_of(corrected[start..end], cell, planted)
      best = min(best, row[start] + edits.cost_of(outcome))
    }

    row[end] = best
  }
}
