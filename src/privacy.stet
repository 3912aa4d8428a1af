// Proves what the examiner's and a candidate's views can't give away. Each proof makes a view,
// changes what the viewer mustn't know, and claims that the view or its refusal is still the same.
// Nothing calls this code.
import error
import server/private_rows { Private }
import ./access
import ./entry_view { EntryView }
import ./marking { Marks }
import ./planting { PlantedCopy }
import ./state { Name, Seat, Report, State, Withdrawal }
import ./trial_view { TrialView }

type Answer<T> = replied(T) | refused(error.Error)

fn examiner_sees(state: State, user_id: Str, id: Str) -> Answer<TrialView> {
  :replied(trial_view.for_examiner(state, user_id, id) catch why { return :refused(why) })
}

// The view doesn't depend on which member has which seat, on the invitations, on the copies or on
// the reports, apart from how many there are.
pub fn examiner_learns_no_identity(
  edit state: State,
  other: State,
  user_id: Str,
  id: Str,
) -> ProofOnly<Bool> fails nothing {
  claim result

  if state.copies.count_under(id) != other.copies.count_under(id)
      or state.entries.count_under(id) != other.entries.count_under(id)
      or state.reports.count_under(id) != other.reports.count_under(id) {
    return proof_only(true)
  }

  before = examiner_sees(state, user_id, id)
  state.copies = copy other.copies
  state.invitations = copy other.invitations
  state.entries = copy other.entries
  state.reports = copy other.reports
  after = examiner_sees(state, user_id, id)
  proof_only(identical(before, after))
}

// Until the marks are final, the view doesn't depend on which seats were withdrawn, apart from how
// many. The examiner knows whose code each was.
pub fn withdrawal_gives_no_alias_away(
  edit state: State,
  other: State,
  user_id: Str,
  id: Str,
) -> ProofOnly<Bool> fails nothing {
  claim result

  if state.trials.get(id)?.stage == :final
      or state.withdrawals.count_under(id) != other.withdrawals.count_under(id) {
    return proof_only(true)
  }

  before = examiner_sees(state, user_id, id)
  state.withdrawals = copy other.withdrawals
  after = examiner_sees(state, user_id, id)
  proof_only(identical(before, after))
}

fn candidate_sees(state: State, user_id: Str, id: Str) -> Answer<EntryView> {
  entry = access.own_entry(state, user_id, id) catch why { return :refused(why) }
  :replied(entry_view.for_candidate(state, entry))
}

// The view depends on nothing of anyone else's: no name, copy, report, marks or withdrawal.
pub fn candidate_learns_of_nobody_else(
  edit state: State,
  user_id: Str,
  id: Str,
  seat: Seat,
  other: Rows,
) -> ProofOnly<Bool> fails nothing {
  claim result

  if seat.0 == id and state.entries.get((id, user_id)) == seat.1 { return proof_only(true) }
  before = candidate_sees(state, user_id, id)
  state.copies.put(seat, other.planted)
  state.names.put(seat, other.name)
  state.reports.put(seat, other.report)
  state.marks.put(seat, other.marks)
  state.withdrawals.put(seat, Withdrawal {})
  after = candidate_sees(state, user_id, id)
  proof_only(identical(before, after))
}

pub data Rows { planted: PlantedCopy, name: Private<Name>, report: Private<Report>, marks: Marks }
