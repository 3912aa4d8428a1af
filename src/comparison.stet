// What a report showed when it was compared with the original. reading/stages.stet works that out,
// and it's saved with the report.
import json { Json }
import ./braille { Cell, WordStart }

// A mistake is `found` if its cells were changed, but not back to the original's.
pub table Outcome | points: Int {
  missed          | 0
  found           | 1
  repaired        | 2
}

pub Outcome is Json

pub const false_alarm_penalty = 2

pub data Finding { word: WordStart, outcome: Outcome }

pub data Comparison {
  findings: List<Finding> = [],  // one for each mistake, in order

  // How the candidate left each word that they changed where nothing was planted.
  flags: Map<WordStart, List<Cell>> = Map(),

  // The same for each other word that the best split reads as a failed repair.
  attempts: Map<WordStart, List<Cell>> = Map(),
}
