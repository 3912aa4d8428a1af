// A trial as its examiner sees it.
import json { Json }
import ./access
import ./braille
import ./brf
import ./marking { Marks, Query }
import ./state { Ruling, Stage, State, Trial }

// Only a trial that was set from a file shows any `brf`, `width`, `page`, `line` or `cell`.
pub data TrialView {
  id: Text,
  title: Text,
  passage: Text,
  brf: Text?,
  width: Int?,
  mistakes_per_kind: Int,
  closes_at: Moment,
  stage: Stage,
  invited: Int,
  entered: Int,
  reported: Int,
  withdrawn: Int,
  queries: List<QueryView>,
  candidates: List<CandidateView>,
}

pub TrialView is Json

pub data QueryView {
  position: Int,
  page: Int?,
  line: Int?,
  cell: Int?,
  cells: Text,
  brf: Text?,
  flagged_by: Int,
  suggestions: List<SuggestionView>,
  original: Ruling?,
}

pub data SuggestionView { cells: Text, brf: Text?, suggested_by: Int }

// A candidate who sent no report has no marks.
pub data CandidateView { alias: Text, name: Text?, marks: Marks? }

pub fn for_examiner(state: State, user_id: Str, id: Str) -> TrialView {
  claim if succeeds and result.stage == :open { result.candidates.is_empty() }
  claim if succeeds and result.stage != :final {
    every one in result.candidates { one.name is none }
  }

  claim if succeeds { state.trials.row(id)?.stage == result.stage }

  // The final list has everyone who entered and wasn't withdrawn, and nobody who was.
  claim if succeeds and result.stage == :final {
    every one in result.candidates { state.withdrawals.row((id, one.alias)) is none }
  }

  claim if succeeds and result.stage == :final {
    every alias: Text {
      if state.names.row((id, alias)) is not none and state.withdrawals.row((id, alias)) is none {
        any one in result.candidates { one.alias == alias }
      }
    }
  }

  trial = access.own_trial(state, user_id, id)
  terms = trial.terms
  TrialView {
    id,
    title: terms.title,
    passage: braille.text(terms.passage),
    brf: terms.layout.map(layout => brf.write(terms.passage, layout.pages)),
    width: terms.layout?.width,
    mistakes_per_kind: terms.mistakes_per_kind,
    closes_at: terms.closes_at,
    stage: trial.stage,
    invited: state.copies.count_under(id),
    entered: state.entries.count_under(id),
    reported: state.reports.count_under(id),
    withdrawn: state.withdrawals.count_under(id),
    queries: trial.queries.map(query => query_view(query, trial)),

    // An alias that showed up as someone entered would give away whose it was, and so would one
    // that vanished as their code was withdrawn.
    candidates: match trial.stage {
      :open => []
      :review => ranking(state, id)
      :final => ranking(state, id).filter(one => not state.withdrawals.has((id, one.alias)))
    },
  }
}

fn query_view(query: Query, trial: Trial) -> QueryView {
  layout = trial.terms.layout
  (at, word) = (layout?.place_of(query.word), braille.word_at(trial.terms.passage, query.word))
  QueryView {
    position: query.word,
    page: at?.page,
    line: at?.line,
    cell: at?.cell,
    cells: braille.text(word),
    brf: layout.map(_ => brf.text(word)),
    flagged_by: query.flagged_by,
    suggestions: query.suggestions.map(one => SuggestionView {
      cells: braille.text(one.cells),
      brf: layout.map(_ => brf.text(one.cells)),
      suggested_by: one.suggested_by,
    }),
    original: trial.rulings.get(query.word),
  }
}

// The best come first, and those who tie stay in the order of their aliases.
fn ranking(state: State, id: Str) -> List<CandidateView> {
  seats = state.names.all().under(id).keys()
  seats
    .map(seat => CandidateView {
      alias: seat.1,
      name: access.candidate_name(state, seat),
      marks: state.marks.get(seat),
    })
    .sorted_by(one => (one.marks is none, -(one.marks?.score else 0)))
}
