// Who may see and do what. Handlers find rows through these functions, and don't test the caller
// themselves. Whoever has no part in a trial gets 404, as if it didn't exist.
import error
import settings
import sha256
import server/private_rows { Private }
import ./braille { Cell }
import ./comparison { Comparison, Finding }
import ./state { Seat, Report, State, Trial }

// The secret that staff need to set a trial. Only its hash is kept, and with none, nobody may.
pub type ExaminerKey { hash: [u8; 32]? }

pub fn read_examiner_key() -> ExaminerKey {
  secret = settings.secret("EXAMINER_KEY") else return ExaminerKey { hash: none }
  if secret.expose().char_count() < 16 {
    fail settings.invalid("EXAMINER_KEY", "must have at least 16 characters")
  }

  ExaminerKey { hash: sha256.sha256(secret.expose()) }
}

pub fn check_may_examine(key: ExaminerKey, offered: Text?) {
  claim succeeds == (offered is some(text) and key.hash == sha256.sha256(text))

  is_right = key.hash is some(hash)
    and offered is some(text)
    and sha256.constant_time_eq(hash, sha256.sha256(text))
  if not is_right {
    fail error.forbidden("setting a trial takes the examiner's key", code: "not_an_examiner")
  }
}

pub fn own_trial(state: State, user_id: Str, trial_id: Str) -> Trial {
  claim if succeeds { result.terms.examiner == user_id }

  trial = error.found(state.trials.get(trial_id))
  if trial.terms.examiner != user_id { fail error.not_found() }
  trial
}

// A candidate's own seat in a trial.
pub check Entry { pub readonly trial: Trial, pub readonly seat: Seat }

pub fn own_entry(state: State, user_id: Str, trial_id: Str) -> Entry {
  claim if succeeds {
    result.seat.0 == trial_id and state.entries.row((trial_id, user_id)) == result.seat.1
  }

  alias = error.found(state.entries.get((trial_id, user_id)))
  trial = state.trials.get(trial_id) else panic("an entry's trial is never removed")
  Entry { trial, seat: (trial_id, alias) }
}

// A second copy would give away the mistakes in the first, and the examiner has the original.
pub fn check_may_enter(state: State, user_id: Str, trial_id: Str, trial: Trial) {
  if trial.terms.examiner == user_id {
    fail error.forbidden("an examiner can't enter their own trial", code: "own_trial")
  }

  if state.entries.has((trial_id, user_id)) {
    fail error.conflict("you have already entered this trial", code: "already_entered")
  }
}

pub fn own_name(state: State, entry: Entry) -> Text {
  stored = state.names.get(entry.seat) else panic("every entry has a name")
  stored.read(private_rows.read_as(entry.seat.0)) else panic("a trial owns its names")
}

pub data Receipt { sealed_at: Moment, corrected: List<Cell>, findings: List<Finding>? }

// Returns what the candidate handed in. It only says how they did once the marks are final.
pub fn own_receipt(state: State, entry: Entry) -> Receipt? {
  claim if result?.findings is not none { entry.trial.stage == :final }

  stored = try state.reports.get(entry.seat)
  report = stored.read(private_rows.read_as(entry.seat.0)) else panic("a trial owns its reports")
  findings = if entry.trial.stage == :final { some(report.compared().findings) } else { none }
  Receipt { sealed_at: report.sealed_at, corrected: report.corrected, findings }
}

// Only the job in comparing.stet may call these two.
pub fn text_to_compare(state: State, seat: Seat) -> List<Cell> {
  stored = state.reports.get(seat) else panic("a report is never removed")
  report = stored.read(private_rows.read_as(seat.0)) else panic("a trial owns its reports")
  report.corrected
}

pub fn add_comparison(edit state: State, seat: Seat, take compared: Comparison) {
  stored = state.reports.get(seat) else panic("a report is never removed")
  report = stored.read(private_rows.read_as(seat.0)) else panic("a trial owns its reports")
  if report.comparison is not none { panic("a report has one job") }
  state.reports.put(seat, Private(seat.0, Report { ..report, comparison: compared }))
}

// This is the one change that `State.rules` allows to a sealed report.
pub fn only_gains_comparison(earlier: Private<Report>, later: Private<Report>) -> Bool {
  reader = private_rows.read_as(earlier.owner)
  earlier.read(reader) is some(was)
    and later.read(reader) is some(now)
    and was.comparison is none
    and (now.sealed_at == was.sealed_at and now.corrected == was.corrected)
}

pub data Opened { seat: Seat, corrected: List<Cell>, compared: Comparison }

// Returns each of a closed trial's reports, and what it showed.
pub fn opened_reports(state: State, trial_id: Str) -> List<Opened> {
  claim if not result.is_empty() {
    state.trials.row(trial_id) is some(trial) and trial.stage != :open
  }

  // It has every report of this trial, once each, and no others.
  claim result.size == state.reports.count_in(:under(trial_id))
  claim result.all_distinct(one => one.seat)
  claim every one in result {
    one.seat.0 == trial_id
      and report_at(state, one.seat) is some(report)
      and report.corrected == one.corrected
      and identical(report.comparison, some(one.compared))
  }

  claim every alias: Text {
    if state.reports.row((trial_id, alias)) is not none {
      any one in result { one.seat.1 == alias }
    }
  }

  trial = state.trials.get(trial_id) else panic("a trial is never removed")
  if trial.stage == :open { panic("reports are sealed until closing") }
  reader = private_rows.read_as(trial_id)
  state.reports.all().under(trial_id).to_list().map(((seat, stored)) => {
    report = stored.read(reader) else panic("a trial owns its reports")
    Opened { seat, corrected: report.corrected, compared: report.compared() }
  })
}

// Only claims can call this.
pub spec fn report_at(state: State, seat: Seat) -> Report? {
  stored = try state.reports.row(seat)
  stored.read(private_rows.read_as(seat.0))
}

// Returns none until the marks are final.
pub fn candidate_name(state: State, seat: Seat) -> Text? {
  claim if result is not none {
    state.trials.row(seat.0) is some(trial) and trial.stage == :final
  }

  if state.trials.get(seat.0)?.stage != :final { return none }
  stored = try state.names.get(seat)
  some(stored.read(private_rows.read_as(seat.0)) else panic("a trial owns its names"))
}
