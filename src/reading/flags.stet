// Deciding which words a report has flagged, so that candidates who made one change are counted
// together.
//
// Deleted cells can often be read as either of two runs, and a mistake among them sways which is
// cheaper. standing.stet stops that if the mistake's word was restored, but not if the mistake was
// deleted or left in. Queries and rulings are about one word for everyone, so the candidate's own
// changes are read again, against the original alone.
import ../braille { Cell, WordStart }
import ../comparison { Comparison, Finding }
import ../corrections { max_corrected_cells }
import ./split
import ./words { Settled, Word, are_searchable }

// The copy only sways where a deletion is read, so a report without one is left as it is.
internal fn with_shared_flags(words: [Word], take best: Comparison) -> Comparison {
  proved require are_searchable(words)

  // Reading it again never adds a false alarm or clears them all, and never takes credit away.
  claim result.flags.size <= best.flags.size and result.flags.is_empty() == best.flags.is_empty()
  claim result.findings.size == best.findings.size and every i, finding in result.findings {
    finding.word == best.findings[i].word
      and (finding.outcome == best.findings[i].outcome or finding.outcome == :repaired)
  }

  // It gives no credit in a word that's still flagged.
  claim every i, finding in result.findings {
    if result.flags.has(finding.word) { finding.outcome == best.findings[i].outcome }
  }

  // Nor does it for a mistake that was read as left in.
  claim every i, finding in best.findings {
    if finding.outcome == :missed { result.findings[i].outcome == :missed }
  }

  if not words.any(word => is_cut(word, best.flags)) { return best }

  changes = own_changes(words, best)
  var changed = List<Cell>()
  for word in words { changed.extend(changes.get(word.start) else word.cells) }
  if changed.size > max_corrected_cells { return best }

  unplanted = words.map(word => Word { ..word, mistake: none })
  flags = split.best_reading(unplanted, Settled(), changed).flags
  if not 0 < flags.size <= best.flags.size { return best }

  // A word that has lost its flag is now read as intact, so a mistake that was found there was
  // repaired.
  findings = best.findings.map(finding => {
    is_intact = changes.has(finding.word) and not flags.has(finding.word)
    if is_intact and finding.outcome == :found {
      Finding { ..finding, outcome: :repaired }
    } else {
      finding
    }
  })

  var attempts = best.attempts
  attempts.retain((word, _) => not changes.has(word) and not flags.has(word))
  Comparison { findings, flags, attempts }
}

// Returns how the candidate left each word that they flagged. A deletion may have been read as
// ending on a planted mistake next door, such as a missing space, so that word is included too.
fn own_changes(words: [Word], best: Comparison) -> Map<WordStart, List<Cell>> {
  missed = Set.of(best.findings.filter(one => one.outcome == :missed).map(one => one.word))
  var changes = best.flags
  for index, word in words {
    neighbors = words[max(index - 1, 0)..min(index + 2, words.size)]
    if changes.has(word.start) or not neighbors.any(one => is_cut(one, best.flags)) { continue }

    if is_cut(word, best.attempts) {
      changes[word.start] = best.attempts[word.start]
    } else if missed.has(word.start) and word.mistake?.kind == :missing_space {
      changes[word.start] = copy word.cells[..word.cells.size - 1]
    }
  }

  changes
}

// Whether `readings` has the word with fewer cells than the original's.
fn is_cut(word: Word, readings: Map<WordStart, List<Cell>>) -> Bool {
  readings.get(word.start) is some(reading) and reading.size < word.cells.size
}
