// A trial as one of its candidates sees it.
import json { Json }
import ./access { Entry }
import ./braille
import ./brf
import ./comparison { Finding, Outcome }
import ./layout { Layout }
import ./marking { Marks }
import ./mistakes { Kind, Mistake }
import ./state { Stage, State, Trial }

// `id` is the trial's, and `passage` is the candidate's copy. If the trial was set from a file,
// `brf` is that copy as a file.
pub data EntryView {
  id: Text,
  title: Text,
  closes_at: Moment,
  stage: Stage,
  name: Text,
  is_withdrawn: Bool,
  passage: Text,
  brf: Text?,
  width: Int?,
  report: ReportView?,
  result: ResultView?,
}

pub EntryView is Json

pub data ReportView { sealed_at: Moment, corrected: Text }
pub data ResultView { marks: Marks, mistakes: List<MistakeView> }

// `position` is in the candidate's copy, which has `planted` there in place of `original`. So are
// `page`, `line` and `cell`, if the trial was set from a file.
pub data MistakeView {
  kind: Kind,
  position: Int,
  page: Int?,
  line: Int?,
  cell: Int?,
  planted: Text,
  original: Text,
  outcome: Outcome,
  is_excused: Bool,
}

pub fn for_candidate(state: State, entry: Entry) -> EntryView {
  claim if result.result is not none { entry.trial.stage == :final }

  given = state.copy_at(entry.seat)
  layout = entry.trial.terms.layout?.in_copy(given.mistakes)
  receipt = access.own_receipt(state, entry)
  EntryView {
    id: entry.seat.0,
    title: entry.trial.terms.title,
    closes_at: entry.trial.terms.closes_at,
    stage: entry.trial.stage,
    name: access.own_name(state, entry),
    is_withdrawn: state.withdrawals.has(entry.seat),
    passage: braille.text(given.cells),
    brf: layout.map(own => brf.write(given.cells, own.pages)),
    width: layout?.width,
    report: receipt.map(sent => ReportView {
      sealed_at: sent.sealed_at,
      corrected: braille.text(sent.corrected),
    }),
    result: receipt?.findings.map(findings => ResultView {
      marks: state.marks.get(entry.seat) else panic("every report is marked at closing"),
      mistakes: mistake_views(entry.trial, given.mistakes, findings, layout),
    }),
  }
}

fn mistake_views(
  trial: Trial,
  planted: [Mistake],
  findings: [Finding],
  layout: Layout?,
) -> List<MistakeView> {
  wrong_words = trial.wrong_words()
  var views = List<MistakeView>()
  for index, mistake in planted {
    position = mistakes.position_in_copy(planted, mistake.at)
    at = layout?.place_of(position)
    views.push(MistakeView {
      kind: mistake.kind,
      position,
      page: at?.page,
      line: at?.line,
      cell: at?.cell,
      planted: braille.text(mistake.planted),
      original: braille.text([trial.terms.passage[mistake.at]]),
      outcome: findings[index].outcome,
      is_excused: marking.is_excused(findings[index], wrong_words),
    })
  }

  views
}
