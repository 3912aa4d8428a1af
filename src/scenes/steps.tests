// What the tests in this folder share. They run the real server on a simulated network, disk and
// clock. A helper that only one file needs is at the top of that file.
import json
import server/scenarios { Reply, TestClient, anonymous, as_user }
import ../main
import ../samples

// ## The server

pub const examiner_key = "a-long-examiner-key"

pub fn with_server(scenario: fn()) {
  scenarios.run(main.main, settings: ["EXAMINER_KEY={examiner_key}"], scenario)
}

pub fn sign_up(name: Str) -> TestClient {
  as_user(name).with_login(anonymous().post("/join", "name={name}&password={name}+password", :form))
}

pub fn refusal(reply: Reply) -> Text { "{reply.status()} {reply.text_at("error")}" }

// ## An examiner

// A scene starts at 09:00 on the day before this.
const closing_time = "2027-03-02T09:00:00Z"

// These two are the ways to send a trial's passage.
pub fn as_cells(passage: Str = samples.fox) -> json.Writer { json.object().put("passage", passage) }

pub fn as_file(file: Str = samples.fox_file, width: Int? = 20) -> json.Writer {
  source = json.object().put("brf", file)
  if width is some(cells) { source.put("width", cells) } else { source }
}

// Returns the body of a request that sets a trial.
pub fn new_trial(
  take source: json.Writer = as_cells(),
  per_kind: Int = 1,
  closes_at: Str = closing_time,
  title: Str = "Spring trial",
  key: Str? = examiner_key,
) -> Text {
  terms = source.put("title", title).put("mistakes_per_kind", per_kind).put("closes_at", closes_at)
  if key is some(text) { terms.put("examiner_key", text).finish() } else { terms.finish() }
}

pub fn set_trial(examiner: TestClient, body: Str = new_trial()) -> Text {
  examiner.post("/trials", body).text_at("id")
}

pub fn invite(examiner: TestClient, id: Str) -> Reply {
  examiner.post("/trials/{id}/invitations", "")
}

pub fn withdraw(examiner: TestClient, id: Str, code: Str) -> Reply {
  examiner.post("/trials/{id}/withdrawals", json.object().put("code", code).finish())
}

pub fn close(examiner: TestClient, id: Str) -> Reply { examiner.post("/trials/{id}/close", "") }

pub fn finalize(examiner: TestClient, id: Str, rulings: [(Int, Str)] = []) -> Reply {
  list = rulings.map(
    ((at, ruling)) => json.object().put("position", at).put("original", ruling).finish()
  )
  examiner.post("/trials/{id}/finalize", `{"rulings":[` + list.join(",") + "]}")
}

pub fn counts(view: Reply) -> List<Int> {
  ["invited", "entered", "reported", "withdrawn"].map(count => view.int_at(count))
}

// Returns the name and score of each candidate in a final view.
pub fn results(view: Reply) -> List<Text> {
  List.filled_by(view.int_at("candidates.size"), i => {
    "{view.text_at("candidates.{i}.name")}: {view.int_at("candidates.{i}.marks.score")}"
  })
}

// ## A candidate

pub fn enter(client: TestClient, code: Str, name: Str = "A Candidate") -> Reply {
  client.post("/entries", json.object().put("code", code).put("name", name).finish())
}

// The candidate's real name is their account's, followed by " Smith".
pub fn admit(examiner: TestClient, id: Str, name: Str) -> TestClient {
  admit_with_code(examiner, id, name).0
}

// Also returns the code that they entered with.
pub fn admit_with_code(examiner: TestClient, id: Str, name: Str) -> (TestClient, Text) {
  (candidate, code) = (sign_up(name), invite(examiner, id).text_at("code"))
  expect enter(candidate, code, "{name} Smith").status() == 201
  (candidate, code)
}

pub fn correction(position: Int, length: Int, cells: Str) -> Text {
  json.object().put("position", position).put("length", length).put("cells", cells).finish()
}

pub fn report(candidate: TestClient, id: Str, corrections: [Text]) -> Reply {
  candidate.post("/entries/{id}/report", `{"corrections":[` + corrections.join(",") + "]}")
}

// Returns the corrections that make the candidate's whole copy read `corrected`.
pub fn retyping(candidate: TestClient, id: Str, corrected: Str) -> List<Text> {
  given = candidate.get("/entries/{id}").text_at("passage")
  [correction(0, given.char_count(), corrected)]
}

pub fn retype(candidate: TestClient, id: Str, corrected: Str) -> Reply {
  report(candidate, id, retyping(candidate, id, corrected))
}

pub fn hand_in(candidate: TestClient, id: Str, file: Str) -> Reply {
  candidate.post("/entries/{id}/report", json.object().put("brf", file).finish())
}
