// A service for anonymous trials of braille proofreaders. NOTES.md has its rules.
//
// What must never happen, and what stops it:
// - A stranger sets a trial. `trials.create` claims to check the examiner's key before it saves,
//   and main.tests searches for any other way in.
// - The examiner's key gets out. Only access.stet may read the setting, and it keeps just a hash.
//   scenes/secrets.tests looks for a request's key in the replies, the log and the files.
// - A trial's passage or closing time changes under its candidates. `State.rules` refuses that.
// - A copy has too few mistakes, or two that overlap. `State.rules` tests each one as it's saved,
//   and `Terms.allows` claims what that test means.
// - A copy's line spills over, or a word moves to another line. `State.rules` tests each copy as
//   it's saved, and `layout.copy_keeps_each_line` proves what that test means.
// - Two candidates get the same copy. `planting.new_copy` claims they don't, an index refuses it,
//   and `State.rules` keeps each seat to one member.
// - A correction that restores the original goes uncredited. Only the corrected text is marked, and
//   `marking.restoring_earns_credit` proves it for a report with no wrong edit.
// - A restored word loses its repair to a change beside it. reading/standing.stet credits it before
//   any edit is counted, and reading/stages.tests draws such changes.
// - One text earns different marks by position, by place or as a file. A `Report` holds nothing of
//   its form, and submissions.tests checks that each form leaves the same text.
// - A mistake that was left in earns credit. reading/standing.stet and reading/ties.stet withhold
//   it wherever the text reads just as well that way, `with_shared_flags` claims that a second
//   reading adds none, and reading/stages.tests checks the marks against every alignment.
// - A report that leaves nothing to read is sealed. `Submission.corrected` claims to refuse it.
// - A report is changed, or handed in late. `State.rules` refuses that.
// - A report is late because the server was busy comparing others. package.stet keeps that work out
//   of the routes.
// - A report is read before closing, or a name before the marks are final. The claim below and
//   those in access.stet rule that out.
// - The examiner can tie an alias to a member or an invitation. privacy.stet and
//   `invitations.add_seat` rule that out of the view and the alias, even after a withdrawal.
// - A withdrawn candidate enters or reports. `State.rules` refuses that.
// - A trial waits for someone who was withdrawn, or a withdrawal cuts someone else's time short.
//   `State.may_close` claims neither happens, and `State.rules` lets no trial close without it.
// - A spot that many flagged is passed over, or final marks change. `marking.queries` claims to
//   find every such spot, `closing.close` to save them, and `State.rules` refuses the rest.
// - Someone who mended the original's fault misses its upheld flag, by the luck of their copy.
//   `agreement.agreed_words` claims to find all who left a word as a flagger did, and closing.tests
//   tries every mistake that could be planted near a fault.
// - One text earns two candidates different numbers of upheld flags.
//   `marking.one_text_is_upheld_alike` rules that out, however each report was read.

import cores
import settings
import system
import server/auth
import server/config
import server/http
import server/members
import server/private_rows
import server/saved_state
import ./access
import ./accounts
import ./closing
import ./comparing
import ./entries
import ./invitations
import ./listings
import ./privacy
import ./state { database }
import ./trials

// Names and reports can only be read through these, whichever route asks.
claim never uses private_rows.read_as except [
  access.add_comparison,
  access.candidate_name,
  access.only_gains_comparison,
  access.opened_reports,
  access.own_name,
  access.own_receipt,
  access.text_to_compare,
]

fn add_routes(edit router: http.Router<Text>) {
  accounts.add_routes(edit router)
  trials.add_routes(edit router)
  invitations.add_routes(edit router)
  entries.add_routes(edit router)
  comparing.add_routes(edit router)
  closing.add_routes(edit router)
  listings.add_routes(edit router)
  router.health("/healthz", () => true)
}

fn sign_in(request: http.SignInRequest) -> auth.SignIn<Text> {
  members.identify_caller(request, database.members())
}

// HOSTS lists the names that the server answers to, DATA is the folder for its data, and
// EXAMINER_KEY is the secret that staff need to set a trial.
fn main() {
  system.private_file_modes()  // so that this machine's other users can't read what it saves
  host = settings.host("HOST") else "127.0.0.1"
  port = settings.port("PORT") else 8080
  http_config = http.Config { max_body: 65_536, logged_params: ["id"] }

  // Check the settings first, since opening the data may upgrade it, and that can't be undone.
  http_config.validate(host)
  examiner_key = access.read_examiner_key()
  with settings.Given = settings.give(examiner_key), saved_state.Store = database.open() {
    cores.each(config.core_count(port), _ => {
      http.serve(
        host,
        port,
        http_config,
        sign_in,
        http.coded_errors,
        add_routes,
        store: database.upkeep(),
      )
    })
  }
}
