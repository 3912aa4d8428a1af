// These tests run the real server on a simulated network, disk and clock.
import json
import tasks
import server/access_test { Customer }
import server/request_search
import server/scenarios { Reply, TestClient, anonymous, as_user, day, kill, start, wait }
import server/two_worlds
import ./braille
import ./brf
import ./samples

const examiner_key = "a-long-examiner-key"

fn with_server(scenario: fn()) {
  scenarios.run(main, settings: ["EXAMINER_KEY={examiner_key}"], scenario)
}

fn sign_up(name: Str) -> TestClient {
  as_user(name).with_login(anonymous().post("/join", "name={name}&password={name}+password", :form))
}

// A scene starts at 09:00 on the day before this.
const closing_time = "2027-03-02T09:00:00Z"

// These two are the ways to send a trial's passage.
fn as_cells(passage: Str = samples.fox) -> json.Writer { json.object().put("passage", passage) }

fn as_file(file: Str = samples.fox_file, width: Int? = 20) -> json.Writer {
  source = json.object().put("brf", file)
  if width is some(cells) { source.put("width", cells) } else { source }
}

// Returns the body of a request that sets a trial.
fn new_trial(
  take source: json.Writer = as_cells(),
  per_kind: Int = 1,
  closes_at: Str = closing_time,
  title: Str = "Spring trial",
  key: Str? = examiner_key,
) -> Text {
  terms = source.put("title", title).put("mistakes_per_kind", per_kind).put("closes_at", closes_at)
  if key is some(text) { terms.put("examiner_key", text).finish() } else { terms.finish() }
}

fn refusal(reply: Reply) -> Text { "{reply.status()} {reply.text_at("error")}" }

// ## Setting a trial

test "a trial needs six-dot cells, some mistakes and a closing time to come" with scenarios {
  with_server(() => {
    eve = sign_up("eve")
    expect eve.post("/trials", new_trial()).status() == 201
    expect anonymous().post("/trials", new_trial()).status() == 401
    expect eve.post("/trials", new_trial(as_cells("{samples.fox}⣿"))).text_at("field") == "passage"
    expect eve.post("/trials", new_trial(per_kind: 0)).text_at("field") == "mistakes_per_kind"
    expect refusal(eve.post("/trials", new_trial(closes_at: "2027-03-01T08:00:00Z")))
      == "400 already_past"

    longest = "⠓⠑⠗⠑ ".repeat(1_000)
    expect eve.post("/trials", new_trial(as_cells(longest))).status() == 201
    expect refusal(eve.post("/trials", new_trial(as_cells("{longest}⠁")))) == "400 too_long"
  })
}

test "a passage without room for its mistakes is refused, with the reason" with scenarios {
  with_server(() => {
    reply = sign_up("eve").post("/trials", new_trial(per_kind: 5))
    expect refusal(reply) == "400 too_short"
    expect reply.contains("15 words have to be able to take a missing_space, and only 14 can")
  })
}

test "a stranger can't set a trial" with scenarios {
  with_server(() => {
    stranger = sign_up("mal")
    expect refusal(stranger.post("/trials", new_trial(key: none))) == "403 not_an_examiner"
    expect stranger.get("/trials").int_at("trials.size") == 0
  })
}

test "a wrong key is refused ahead of the passage and the closing time, and stores nothing"
    with scenarios {
  with_server(() => {
    eve = sign_up("eve")
    expect eve.post("/trials", new_trial()).status() == 201
    wrong: List<Text?> = [none, "", "a-long-examiner-kez", "a-long-examiner-ke", "{examiner_key} "]
    for key in wrong {
      for cells in [samples.fox, "⠁", "print", "⠓⠑⠗⠑ ".repeat(1_001)] {
        expect refusal(eve.post("/trials", new_trial(as_cells(cells), key: key)))
          == "403 not_an_examiner"
      }

      past = new_trial(closes_at: "2027-03-01T08:00:00Z", key: key)
      expect refusal(eve.post("/trials", past)) == "403 not_an_examiner"
    }

    expect eve.get("/trials").int_at("trials.size") == 1
  })
}

test "a key of under 16 characters stops the server before it touches its data" with scenarios {
  scenarios.run(main, autostart: false, () => {
    for short in ["x", "short", "fifteen-letters", "⠁".repeat(15)] {
      ended = scenarios.run_command("EXAMINER_KEY={short} DATA=data")
      expect ended.exit_code == 2
      expect ended.stderr.contains("EXAMINER_KEY: must have at least 16 characters")
      expect scenarios.count_writes_containing("") == 0
    }

    start(["EXAMINER_KEY=just-16-letters!"])
    expect scenarios.count_writes_containing("") > 0
    expect sign_up("eve").post("/trials", new_trial(key: "just-16-letters!")).status() == 201
  })
}

test "when the key is changed or taken away, only the trials that are already set go on"
    with scenarios {
  with_server(() => {
    eve = sign_up("eve")
    id = set_trial(eve)
    scenarios.send_sigterm()
    expect scenarios.run_command("EXAMINER_KEY=short").exit_code == 2

    start(["EXAMINER_KEY={each("", "another-examiner-key")}"])
    offered: List<Text?> = [none, "", examiner_key]
    for key in offered {
      expect refusal(eve.post("/trials", new_trial(key: key))) == "403 not_an_examiner"
    }

    expect retype(admit(eve, id, "ann"), id, samples.fox).status() == 201
    expect close(eve, id).text_at("stage") == "review"
    expect finalize(eve, id).text_at("stage") == "final"
  })
}

test "if the key was never set, nobody can set a trial" with scenarios {
  scenarios.run(main, () => {
    key: Text? = each(none, "", examiner_key)
    expect refusal(sign_up("eve").post("/trials", new_trial(key: key))) == "403 not_an_examiner"
  })
}

// ## Entering

fn set_trial(examiner: TestClient, body: Str = new_trial()) -> Text {
  examiner.post("/trials", body).text_at("id")
}

fn invite(examiner: TestClient, id: Str) -> Reply { examiner.post("/trials/{id}/invitations", "") }

test "only the examiner invites, and only until closing" with scenarios {
  with_server(() => {
    (eve, ann) = (sign_up("eve"), sign_up("ann"))
    id = set_trial(eve)
    expect invite(eve, id).text_at("code") != invite(eve, id).text_at("code")
    expect invite(ann, id).status() == 404
    wait(day)
    expect refusal(invite(eve, id)) == "409 closed"
  })
}

test "an invitation that's asked for twice with one idempotency key is made once, and shown once"
    with scenarios {
  with_server(() => {
    eve = sign_up("eve")
    id = set_trial(eve)
    retrying = eve.with_header("idempotency-key", "first")
    (first, second) = (invite(retrying, id), invite(retrying, id))
    expect first.status() == 201 and refusal(second) == "409 already_done"
    expect not second.contains(first.text_at("code")) and not second.body.contains(`"code"`)
    expect eve.get("/trials/{id}").int_at("invited") == 1
  })
}

test "invitations stop at 200, or when the passage has no new copy left" with scenarios {
  with_server(() => {
    eve = sign_up("eve")
    (roomy, tiny) = (set_trial(eve), set_trial(eve, new_trial(as_cells("⠑ ⠑ ⠑ ⠑ ⠑"))))
    for _ in 0..200 { expect invite(eve, roomy).status() == 201 }
    expect refusal(invite(eve, roomy)) == "409 full"

    // It has just 24 copies.
    for _ in 0..24 { expect invite(eve, tiny).status() == 201 }
    expect refusal(invite(eve, tiny)) == "409 no_more_copies"
  })
}

fn enter(client: TestClient, code: Str, name: Str = "A Candidate") -> Reply {
  client.post("/entries", json.object().put("code", code).put("name", name).finish())
}

test "a candidate gets one copy, which is theirs alone" with scenarios {
  with_server(() => {
    (eve, ann, bo) = (sign_up("eve"), sign_up("ann"), sign_up("bo"))
    id = set_trial(eve)
    (first, second) = (invite(eve, id).text_at("code"), invite(eve, id).text_at("code"))
    anns = enter(ann, first).text_at("passage")
    expect anns != braille.text(braille.cells(samples.fox))
    expect ann.get("/entries/{id}").text_at("passage") == anns
    expect bo.get("/entries/{id}").status() == 404 and eve.get("/entries/{id}").status() == 404

    expect refusal(enter(ann, second)) == "409 already_entered"
    expect refusal(enter(eve, second)) == "403 own_trial"
    expect enter(bo, first).status() == 404
    expect enter(bo, second).text_at("passage") != anns
  })
}

test "an invitation lapses at closing" with scenarios {
  with_server(() => {
    (eve, ann) = (sign_up("eve"), sign_up("ann"))
    code = invite(eve, set_trial(eve)).text_at("code")
    wait(day)
    expect refusal(enter(ann, code)) == "409 closed"
  })
}

test "when two people use one code at once, only one gets in" with scenarios {
  with_server(() => {
    eve = sign_up("eve")
    rivals = [sign_up("ann"), sign_up("bo")]
    code = invite(eve, set_trial(eve)).text_at("code")
    statuses = simulate(only: [], () => tasks.map_index(2, i => enter(rivals[i], code).status()))
    expect statuses.sorted() == [201, 404]
  })
}

// ## Reporting

// The candidate's real name is their account's, followed by " Smith".
fn admit(examiner: TestClient, id: Str, name: Str) -> TestClient {
  admit_with_code(examiner, id, name).0
}

// Also returns the code that they entered with.
fn admit_with_code(examiner: TestClient, id: Str, name: Str) -> (TestClient, Text) {
  (candidate, code) = (sign_up(name), invite(examiner, id).text_at("code"))
  expect enter(candidate, code, "{name} Smith").status() == 201
  (candidate, code)
}

fn correction(position: Int, length: Int, cells: Str) -> Text {
  json.object().put("position", position).put("length", length).put("cells", cells).finish()
}

fn report(candidate: TestClient, id: Str, corrections: [Text]) -> Reply {
  candidate.post("/entries/{id}/report", `{"corrections":[` + corrections.join(",") + "]}")
}

// Returns the corrections that make the candidate's whole copy read `corrected`.
fn retyping(candidate: TestClient, id: Str, corrected: Str) -> List<Text> {
  given = candidate.get("/entries/{id}").text_at("passage")
  [correction(0, given.char_count(), corrected)]
}

fn retype(candidate: TestClient, id: Str, corrected: Str) -> Reply {
  report(candidate, id, retyping(candidate, id, corrected))
}

test "a report is sealed once, and one that can't be applied doesn't count" with scenarios {
  with_server(() => {
    eve = sign_up("eve")
    id = set_trial(eve)
    ann = admit(eve, id, "ann")
    expect refusal(report(ann, id, [correction(70, 1, "⠁")])) == "400 past_the_end"
    expect refusal(report(ann, id, [correction(0, 2, ""), correction(1, 1, "")])) == "400 overlap"
    expect refusal(retype(ann, id, "⠁".repeat(6_001))) == "400 too_long"
    expect report(ann, id, [correction(-1, 1, "⠁")]).status() == 400
    expect report(ann, id, [correction(0, 1, "a")]).status() == 400
    expect report(eve, id, []).status() == 404

    expect retype(ann, id, "⠁⠃").text_at("report.corrected") == "⠁⠃"
    expect refusal(retype(ann, id, "⠉")) == "409 already_sealed"
    expect ann.get("/entries/{id}").text_at("report.corrected") == "⠁⠃"
  })
}

test "a late report is refused" with scenarios {
  with_server(() => {
    eve = sign_up("eve")
    id = set_trial(eve)
    ann = admit(eve, id, "ann")
    wait(day)
    expect refusal(report(ann, id, [])) == "409 closed"
  })
}

test "of two reports sent at once, the one that's accepted is the one that's kept" with scenarios {
  with_server(() => {
    eve = sign_up("eve")
    id = set_trial(eve)
    (ann, texts) = (admit(eve, id, "ann"), ["⠁", "⠃"])
    rivals = texts.map(text => retyping(ann, id, text))
    statuses =
      simulate(only: [], () => tasks.map_index(2, i => report(ann, id, rivals[i]).status()))
    expect statuses.sorted() == [201, 409]
    expect ann.get("/entries/{id}").text_at("report.corrected")
      == texts[if statuses[0] == 201 { 0 } else { 1 }]
  })
}

// ## Closing

fn close(examiner: TestClient, id: Str) -> Reply { examiner.post("/trials/{id}/close", "") }

test "a trial closes by itself, even if the server was down, and marks every report"
    with scenarios {
  with_server(() => {
    eve = sign_up("eve")
    id = set_trial(eve, new_trial(per_kind: 2))
    (ann, bo, _) = (admit(eve, id, "ann"), admit(eve, id, "bo"), admit(eve, id, "cy"))
    _ = invite(eve, id)
    _ = report(bo, id, [])
    _ = retype(ann, id, samples.fox)
    open = eve.get("/trials/{id}")
    expect open.text_at("stage") == "open" and open.int_at("candidates.size") == 0
    expect ["invited", "entered", "reported"].map(count => open.int_at(count)) == [4, 3, 2]
    expect ann.get("/trials/{id}").status() == 404

    kill()
    wait(day)
    start([])
    wait(5s)
    closed = eve.get("/trials/{id}")
    expect closed.text_at("stage") == "review" and closed.int_at("queries.size") == 0
    expect closed.int_at("candidates.size") == 3
    expect closed.json_at("candidates.0.marks")
      == `{"finds":8,"repairs":8,"false_alarms":0,"upheld_flags":0,"excused":0,"score":16}`
    expect closed.int_at("candidates.1.marks.score") == 0
    expect not closed.json_at("candidates.2").contains("marks")
  })
}

test "a trial closes early only once everyone who isn't withdrawn has reported" with scenarios {
  with_server(() => {
    (eve, bo) = (sign_up("eve"), sign_up("bo"))
    id = set_trial(eve)
    expect refusal(close(eve, id)) == "409 reports_due"
    (ann, code) = (admit(eve, id, "ann"), invite(eve, id).text_at("code"))
    _ = report(ann, id, [])
    expect refusal(close(eve, id)) == "409 reports_due"
    _ = enter(bo, code)
    expect refusal(close(eve, id)) == "409 reports_due"
    _ = report(bo, id, [])

    expect close(ann, id).status() == 404
    expect close(eve, id).text_at("stage") == "review"
    expect refusal(close(eve, id)) == "409 closed" and refusal(invite(eve, id)) == "409 closed"
  })
}

// ## Final marks

fn finalize(examiner: TestClient, id: Str, rulings: [(Int, Str)] = []) -> Reply {
  list = rulings.map(
    ((at, ruling)) => json.object().put("position", at).put("original", ruling).finish()
  )
  examiner.post("/trials/{id}/finalize", `{"rulings":[` + list.join(",") + "]}")
}

// Eve's passage has two spaces after "quick", which she means, and after "lazy", which she doesn't.
// Nothing can be planted on those, so the marks don't depend on the copies. Ann and Bo mend "lazy",
// Bo and Cy change "quick" in different ways, and all of them restore everything else. Returns the
// id of the closed trial.
fn disputed_trial(eve: TestClient) -> Text {
  meant = samples.fox.replace("⠉⠅ ", "⠉⠅  ")
  faulty = meant.replace("⠵⠽ ", "⠵⠽  ")
  id = set_trial(eve, new_trial(as_cells(faulty)))
  for (name, text) in [("cy", faulty.replace("⠉⠅  ", "⠉⠅")), ("bo", samples.fox), ("ann", meant)] {
    _ = retype(admit(eve, id, name), id, text)
  }

  expect refusal(finalize(eve, id)) == "409 still_open"
  _ = close(eve, id)
  id
}

test "the examiner rules on what many flagged, and only then sees the names" with scenarios {
  with_server(() => {
    eve = sign_up("eve")
    id = disputed_trial(eve)
    review = eve.get("/trials/{id}")
    expect not review.contains("Smith")
    expect review.int_at("queries.0.position") == 4
      and review.int_at("queries.0.suggestions.size") == 0
    expect review.int_at("queries.1.position") == 36 and review.int_at("queries.1.flagged_by") == 2
    expect review.text_at("queries.1.cells") == "⠇⠁⠵⠽\u{2800}\u{2800}"
    expect review.text_at("queries.1.suggestions.0.cells") == "⠇⠁⠵⠽\u{2800}"

    partial: List<List<(Int, Str)>> = [
      [(36, "wrong")],
      [(0, "right"), (36, "wrong")],
      [(4, "right"), (36, "wrong"), (0, "wrong")],
      [(4, "right"), (36, "wrong"), (36, "right")],
    ]

    for rulings in partial {
      expect refusal(finalize(eve, id, rulings)) == "400 wrong_rulings"
    }

    final = finalize(eve, id, [(4, "right"), (36, "wrong")])
    expect final.text_at("stage") == "final" and final.text_at("queries.1.original") == "wrong"
    expect [0, 1, 2].map(i => final.text_at("candidates.{i}.name"))
      == ["ann Smith", "bo Smith", "cy Smith"]
    expect [0, 1, 2].map(i => final.int_at("candidates.{i}.marks.score")) == [9, 7, 6]
    expect refusal(finalize(eve, id, [(4, "wrong"), (36, "right")])) == "409 final"
  })
}

test "candidates who all mend the original's repeated word get the same marks" with scenarios {
  with_server(() => {
    eve = sign_up("eve")
    faulty = samples.fox.replace("⠗ ⠞⠓⠑ ", "⠗ ⠞⠓⠑ ⠞⠓⠑ ")
    id = set_trial(eve, new_trial(as_cells(faulty), per_kind: 2))
    for i in 0..6 { _ = retype(admit(eve, id, "ann{i}"), id, samples.fox) }

    review = close(eve, id)
    expect review.int_at("queries.size") == 1 and review.int_at("queries.0.flagged_by") == 6
    final = finalize(eve, id, [(review.int_at("queries.0.position"), "wrong")])
    for i in 0..6 { expect final.int_at("candidates.{i}.marks.score") == 17 }
  })
}

// All 48 copies of this passage are handed out. In 8 the wrong cell is mirrored back to the true
// one, and in 8 it has lost a dot.
test "candidates who all mend a wrong cell in the original get the same score" with scenarios {
  with_server(() => {
    eve = sign_up("eve")
    id = set_trial(eve, new_trial(as_cells("⠃ ⠅ ⠊ ⠆ ⠔")))
    for i in 0..48 { _ = retype(admit(eve, id, "ann{i}"), id, "⠃ ⠅ ⠑ ⠆ ⠔") }

    expect close(eve, id).int_at("queries.0.flagged_by") == 40
    final = finalize(eve, id, [(4, "wrong")])
    for i in 0..48 {
      expect final.int_at("candidates.{i}.marks.upheld_flags") == 1
      expect final.int_at("candidates.{i}.marks.score") == 9
    }
  })
}

test "a candidate learns where the mistakes were, and how they did, only once it's final"
    with scenarios {
  with_server(() => {
    eve = sign_up("eve")
    id = set_trial(eve, new_trial(per_kind: 3))
    ann = admit(eve, id, "ann")
    _ = report(ann, id, [])
    _ = close(eve, id)
    waiting = json.parse(ann.get("/entries/{id}").body).root().entries()
    expect waiting.map(member => "{member.name}")
      == ["id", "title", "closes_at", "stage", "name", "is_withdrawn", "passage", "report"]

    _ = finalize(eve, id)
    final = ann.get("/entries/{id}")
    expect final.int_at("result.marks.score") == 0 and final.int_at("result.mistakes.size") == 12

    // Undoing each mistake where it's said to be gives the original.
    var cells = braille.cells(final.text_at("passage"))
    for i in reverse 0..12 {
      at = final.int_at("result.mistakes.{i}.position")
      planted = braille.cells(final.text_at("result.mistakes.{i}.planted"))
      original = braille.cells(final.text_at("result.mistakes.{i}.original"))
      expect final.text_at("result.mistakes.{i}.outcome") == "missed"
      expect cells[at..at + planted.size] == planted
      cells = cells[..at] + original + cells[at + planted.size..]
    }

    expect cells == braille.cells(samples.fox)
  })
}

type Style = retyped | cell_by_cell | deleted_and_inserted

// Returns corrections that turn `given` into `wanted`, which is as long.
fn corrections_in(style: Style, given: [braille.Cell], wanted: [braille.Cell]) -> List<Text> {
  if style == :retyped { return [correction(0, given.size, braille.text(wanted))] }
  var written = List<Text>()
  for at in reverse 0..given.size {
    if given[at] == wanted[at] { continue }
    cell = braille.text([wanted[at]])
    if style == :cell_by_cell {
      written.push(json.object().put("position", at).put("cells", cell).finish())
    } else {
      written.extend([correction(at, 1, ""), correction(at, 0, cell)])
    }
  }

  written
}

// The proofs start from a list of corrections and a copy. This covers the route that supplies them.
test "corrections that restore the original earn the same, however they're written" with scenarios {
  with_server(() => {
    eve = sign_up("eve")
    id = set_trial(eve, new_trial(per_kind: 3))
    for style in Style.all {
      candidate = admit(eve, id, style.name)
      given = braille.cells(candidate.get("/entries/{id}").text_at("passage"))
      written = corrections_in(style, given, braille.cells(samples.fox))
      expect report(candidate, id, written).status() == 201
    }

    expect close(eve, id).int_at("queries.size") == 0
    final = finalize(eve, id)
    for i in 0..3 {
      expect final.json_at("candidates.{i}.marks")
        == `{"finds":12,"repairs":12,"false_alarms":0,"upheld_flags":0,"excused":0,"score":24}`
    }
  })
}

// ## Trials from a file

test "a trial is set from a file, and shows it as it would be embossed" with scenarios {
  with_server(() => {
    eve = sign_up("eve")
    view = eve.get("/trials/{set_trial(eve, new_trial(as_file()))}")
    expect view.text_at("brf")
      == "THE QUICK BROWN FOX4\r\nJUMPS OVER THE\r\n\u{c}  LAZY DOG\r\n\u{c}"
    expect view.int_at("width") == 20
    expect braille.cells(view.text_at("passage"))
      == braille.cells("⠞⠓⠑ ⠟⠥⠊⠉⠅ ⠃⠗⠕⠺⠝ ⠋⠕⠭⠲ ⠚⠥⠍⠏⠎ ⠕⠧⠑⠗ ⠞⠓⠑   ⠇⠁⠵⠽ ⠙⠕⠛")
    expect eve.post("/trials", new_trial(as_file(width: none))).int_at("width") == 40
  })
}

test "a file that can't be used is refused, with the place, but after a wrong key" with scenarios {
  with_server(() => {
    eve = sign_up("eve")
    tight = "THE QUICK BROWN\nFOX JUMPS OVER\nTHE LAZY DOG"
    longest = "here is a line of cells.\n".repeat(199) + "here is the very last one"
    (file, width, code, message) = each(
      (samples.fox_file, 19, "line_too_long", "page 1, line 1 "),
      ("{samples.fox_file}{"a".repeat(6_000)}", 20, "line_too_long", "page 2, line 3 "),
      (samples.fox_file.replace("jumps ", "jumps\t"), 20, "bad_brf", "page 1, line 2, cell 6 "),
      ("{samples.fox_file}⠁", 19, "bad_brf", "page 2, line 3, cell 1 "),
      (tight, 15, "too_short", "take a doubled_cell, and only 4 can"),
      ("", 20, "too_short", "only 0 can"),
      ("\n{longest}", 40, "too_long", "5000 cells"),
    )

    reply = eve.post("/trials", new_trial(as_file(file, width)))
    expect refusal(reply) == "400 {code}" and reply.text_at("message").contains(message)
    expect refusal(eve.post("/trials", new_trial(as_file(file, width), key: "a-guess")))
      == "403 not_an_examiner"
    expect eve.post("/trials", new_trial(as_file(tight, 16))).status() == 201
    expect eve.post("/trials", new_trial(as_file(longest, 40))).status() == 201
  })
}

test "a trial takes a passage or a file, and only a file has a width, from 10 to 100"
    with scenarios {
  with_server(() => {
    eve = sign_up("eve")
    short_lines = "the quick\nbrown fox\njumps a\nlazy dog\nand runs"
    for width in [10, 100] {
      expect eve.post("/trials", new_trial(as_file(short_lines, width))).status() == 201
    }

    for width in [9, 101] {
      expect eve.post("/trials", new_trial(as_file(short_lines, width))).text_at("field") == "width"
    }

    neither = new_trial(json.object())
    both = new_trial(as_cells().put("brf", samples.fox_file))
    for body in [neither, both, new_trial(as_cells().put("width", 40))] {
      expect refusal(eve.post("/trials", body)) == "400 bad_request"
      expect refusal(eve.post("/trials", body.replace(examiner_key, "a-guess")))
        == "400 bad_request"
    }
  })
}

// Returns the lines of each page of a file that the server wrote.
fn pages_of(file: Str) -> List<List<Text>> {
  expect file.ends_with("\r\n\u{c}")
  pages = file.trim_suffix("\r\n\u{c}").split_text("\r\n\u{c}")
  pages.map(page => page.split_text("\r\n").map(line => copy line))
}

test "each of fifty candidates gets their own file, with the original's lines" with scenarios {
  with_server(() => {
    eve = sign_up("eve")
    id = set_trial(eve, new_trial(as_file()))
    for i in 0..50 {
      candidate = admit(eve, id, "ann{i}")
      (view, file) = (candidate.get("/entries/{id}"), candidate.get("/entries/{id}/copy"))
      expect file.status() == 200 and file.body == view.text_at("brf")
      expect file.header("content-type").starts_with("text/plain") and view.int_at("width") == 20
      expect brf.read(file.body).passage == braille.cells(view.text_at("passage"))

      pages = pages_of(file.body)
      expect pages.map(lines => lines.size) == [2, 1]
      expect pages[0][0].replace(" ", "").size == 17  // so it has no doubled cell
    }

    for outsider in [eve, sign_up("bo")] {
      expect outsider.get("/entries/{id}/copy").status() == 404
    }
  })
}

fn correction_at(page: Int, line: Int, cell: Int, text: Str, length: Int = 1) -> Text {
  place = json.object().put("page", page).put("line", line).put("cell", cell)
  place.put("length", length).put("brf", text).finish()
}

fn hand_in(candidate: TestClient, id: Str, file: Str) -> Reply {
  candidate.post("/entries/{id}/report", json.object().put("brf", file).finish())
}

// Admits candidates until `count` of them have a copy that's wanted, and returns those.
fn admit_with_copy(
  examiner: TestClient,
  id: Str,
  count: Int,
  is_wanted: fn(Str) -> Bool,
) -> List<TestClient> {
  var found = List<TestClient>(), admitted = 0
  while found.size < count {
    candidate = admit(examiner, id, "ann{admitted}")
    if is_wanted(candidate.get("/entries/{id}/copy").body) { found.push(candidate) }
    admitted += 1
  }

  found
}

test "a report with a wrong place, character or form is refused, and isn't sealed" with scenarios {
  with_server(() => {
    eve = sign_up("eve")
    id = set_trial(eve, new_trial(as_file()))
    ann = admit_with_copy(eve, id, 1, file => pages_of(file)[0][0].size == 19)[0]
    (least, most) = (Int.min_value(), Int.max_value())
    for (page, line, cell) in [
      (1, 1, 21),
      (1, 3, 1),
      (3, 1, 1),
      (0, 1, 1),
      (1, least, 1),
      (1, 2, 0),
      (1, 2, most),
    ] {
      expect refusal(report(ann, id, [correction_at(page, line, cell, "a")])) == "400 no_such_place"
    }

    expect refusal(report(ann, id, [correction_at(1, 2, 10, "e"), correction(29, 1, "⠑")]))
      == "400 overlap"
    for bad in ["\n", "a\r\n", "\u{c}", "⠁"] {
      expect refusal(report(ann, id, [correction_at(1, 1, 1, bad)])) == "400 bad_brf"
    }

    expect hand_in(ann, id, "the\nquick\tbrown").contains("page 1, line 2, cell 6 ")
    expect refusal(hand_in(ann, id, "\t")) == "400 bad_brf"
    expect refusal(hand_in(ann, id, "a".repeat(6_001))) == "400 too_long"

    malformed = [
      `{"page":1,"line":1,"brf":"a"}`,
      `{"position":0,"cell":1,"brf":"a"}`,
      `{"position":0,"page":1,"line":1,"cell":1,"brf":"a"}`,
      `{"brf":"a"}`,
      `{"position":0,"cells":"⠁","brf":"a"}`,
      `{"position":0}`,
    ]

    for one in malformed { expect refusal(report(ann, id, [one])) == "400 bad_request" }
    for body in [`{"brf":"a","corrections":[]}`, `{}`] {
      expect refusal(ann.post("/entries/{id}/report", body)) == "400 bad_request"
    }

    sealed = report(ann, id, [correction_at(1, 1, 20, " ")])
    expect sealed.status() == 201
      and sealed.text_at("report.corrected") == sealed.text_at("passage")
  })
}

test "a null in a report counts as left out, except for a length" with scenarios {
  with_server(() => {
    eve = sign_up("eve")
    id = set_trial(eve, new_trial(as_file(width: 100)))
    ann = admit(eve, id, "ann")
    refused = report(ann, id, [`{"position": 0, "length": null, "brf": "A"}`])
    expect refusal(refused) == "400 bad_request"
    expect refused.text_at("field") == "corrections[0].length"

    nulls = `{"position":null,"page":1,"line":1,"cell":1,"length":0,"cells":null,"brf":""}`
    sealed = ann.post("/entries/{id}/report", `{"brf":null,"corrections":[` + nulls + "]}")
    expect sealed.status() == 201
    expect sealed.text_at("report.corrected") == sealed.text_at("passage")
  })
}

test "a report that leaves nothing to read is refused, and the candidate may send another"
    with scenarios {
  with_server(() => {
    eve = sign_up("eve")
    id = set_trial(eve, new_trial(as_file(samples.letter, 100)))
    ann = admit(eve, id, "ann")
    refused = [
      hand_in(ann, id, ""),
      hand_in(ann, id, "  \r\n\u{c}"),
      retype(ann, id, ""),
      retype(ann, id, "   "),
    ]

    for reply in refused { expect refusal(reply) == "400 nothing_left" }
    expect eve.get("/trials/{id}").int_at("reported") == 0

    expect report(ann, id, []).status() == 201
    expect refusal(hand_in(ann, id, "")) == "400 nothing_left"  // ahead of `already_sealed`
    expect close(eve, id).int_at("candidates.0.marks.score") == 0
  })
}

test "any other 400 comes ahead of nothing_left" with scenarios {
  with_server(() => {
    eve = sign_up("eve")
    id = set_trial(eve)
    (ann, size) = (admit(eve, id, "ann"), samples.fox.char_count())
    expect refusal(hand_in(ann, id, "")) == "400 no_layout"
    expect refusal(report(ann, id, [correction(0, size + 1, "")])) == "400 past_the_end"
    expect refusal(report(ann, id, [correction(0, size, ""), correction(1, 1, "")]))
      == "400 overlap"
    expect refusal(retype(ann, id, " ".repeat(6_001))) == "400 too_long"
    expect refusal(retype(ann, id, " ".repeat(6_000))) == "400 nothing_left"
  })
}

test "a trial that was set with a passage has no files or places" with scenarios {
  with_server(() => {
    eve = sign_up("eve")
    id = set_trial(eve)
    (ann, bo) = (admit(eve, id, "ann"), admit(eve, id, "bo"))
    refused = [
      hand_in(ann, id, each("the quick", "\t")),
      report(ann, id, [correction_at(1, 1, 1, "a")]),
      report(ann, id, [`{"page":0,"line":1,"cell":1,"cells":"⠁"}`]),
      report(ann, id, [`{"position":0,"brf":""}`]),
      ann.get("/entries/{id}/copy"),
    ]

    for reply in refused { expect refusal(reply) == "400 no_layout" }
    expect eve.get("/entries/{id}/copy").status() == 404

    for candidate in [ann, bo] { _ = retype(candidate, id, "{samples.fox}  ") }
    query = close(eve, id).int_at("queries.0.position")
    final = finalize(eve, id, [(query, "right")])
    expect final.int_at("candidates.0.marks.repairs") == 4
    for view in [final, ann.get("/entries/{id}")] {
      for name in ["brf", "width", "page", "line", "cell"] {
        expect not view.body.contains(json.quote(name))
      }
    }
  })
}

test "the true text earns the same by position, by place or as a file" with scenarios {
  with_server(() => {
    eve = sign_up("eve")
    id = set_trial(eve, new_trial(as_file()))
    (ann, bo, cy) = (admit(eve, id, "ann"), admit(eve, id, "bo"), admit(eve, id, "cy"))
    _ = retype(ann, id, eve.get("/trials/{id}").text_at("passage"))

    // Bo retypes each line of his own copy.
    pages = pages_of(bo.get("/entries/{id}/copy").body)
    _ = report(bo, id, [
      correction_at(2, 1, 1, "  lazy dog", pages[1][0].size),
      correction_at(1, 1, 1, "the quick brown fox4", pages[0][0].size),
      correction_at(1, 2, 1, "jumps over the ", pages[0][1].size + 1),
    ])

    _ = hand_in(cy, id, "the\u{c}quick brown fox4 jumps over the\r\n\r\n LAZY dog ")
    closed = close(eve, id)
    for i in 0..3 {
      expect closed.json_at("candidates.{i}.marks")
        == `{"finds":4,"repairs":4,"false_alarms":0,"upheld_flags":0,"excused":0,"score":8}`
    }
  })
}

test "a query has its place in the original, and its cells as characters" with scenarios {
  with_server(() => {
    eve = sign_up("eve")
    id = set_trial(eve, new_trial(as_file(samples.fox_file.replace("over", "ovir"))))
    for candidate in admit_with_copy(eve, id, 3, file => file.contains(" OVIR ")) {
      expect hand_in(candidate, id, samples.fox_file).status() == 201
    }

    wait(day + 5s)
    review = eve.get("/trials/{id}")
    expect review.int_at("queries.size") == 1 and review.int_at("queries.0.suggestions.size") == 1
    expect ["position", "page", "line", "cell", "flagged_by"].map(
      name => review.int_at("queries.0.{name}")
    ) == [27, 1, 2, 7, 3]
    expect review.text_at("queries.0.brf") == "OVIR "
    expect review.text_at("queries.0.suggestions.0.brf") == "OVER "

    final = finalize(eve, id, [(27, "wrong")])
    for i in 0..3 {
      expect final.json_at("candidates.{i}.marks")
        == `{"finds":4,"repairs":4,"false_alarms":0,"upheld_flags":1,"excused":0,"score":9}`
    }
  })
}

test "a query about an indent is at the word before it, with the line end as a space"
    with scenarios {
  with_server(() => {
    eve = sign_up("eve")
    id = set_trial(eve, new_trial(as_file()))
    for name in ["ann", "bo"] {
      _ = hand_in(admit(eve, id, name), id, samples.fox_file.replace("  lazy", " lazy"))
    }

    review = close(eve, id)
    expect ["page", "line", "cell"].map(name => review.int_at("queries.0.{name}")) == [1, 2, 12]
    expect review.text_at("queries.0.brf") == "THE   "
    expect review.text_at("queries.0.suggestions.0.brf") == "THE  "
  })
}

// ## Withdrawals

const true_file = "THE QUICK BROWN FOX\nJUMPS OVER THE LAZY DOG"

fn withdraw(examiner: TestClient, id: Str, code: Str) -> Reply {
  examiner.post("/trials/{id}/withdrawals", json.object().put("code", code).finish())
}

fn counts(view: Reply) -> List<Int> {
  ["invited", "entered", "reported", "withdrawn"].map(count => view.int_at(count))
}

test "a code is withdrawn once, used or not, and only its candidate's view changes" with scenarios {
  with_server(() => {
    eve = sign_up("eve")
    id = set_trial(eve)
    (ann, (bob, used)) = (admit(eve, id, "ann"), admit_with_code(eve, id, "bob"))
    (unused, anns) = (invite(eve, id).text_at("code"), ann.get("/entries/{id}"))
    expect counts(eve.get("/trials/{id}")) == [3, 2, 0, 0]
    expect counts(withdraw(eve, id, unused)) == [3, 2, 0, 1]

    retrying = eve.with_header("idempotency-key", "first")
    view = withdraw(retrying, id, used)
    expect view.status() == 200 and counts(view) == [3, 2, 0, 2]
    for again in [withdraw(retrying, id, used), withdraw(eve, id, used), eve.get("/trials/{id}")] {
      expect again.status() == 200 and again.body == view.body
    }

    expect bob.get("/entries/{id}").json_at("is_withdrawn") == "true"
    expect anns.json_at("is_withdrawn") == "false" and ann.get("/entries/{id}").body == anns.body
    expect scenarios.count_writes_containing(used) == 0
  })
}

test "only the examiner withdraws a code, and only one of that trial's" with scenarios {
  with_server(() => {
    eve = sign_up("eve")
    (id, other) = (set_trial(eve, new_trial(as_file(true_file, none))), set_trial(eve))
    (ann, code) = admit_with_code(eve, id, "ann")
    made_up = withdraw(eve, id, each("0123456789abcdef0123456789abcdef", ""))
    for reply in [withdraw(eve, id, invite(eve, other).text_at("code")), withdraw(ann, id, code)] {
      expect reply.status() == 404 and reply.body == made_up.body
    }

    expect made_up.status() == 404 and eve.post("/trials/{id}/withdrawals", `{}`).status() == 400
    for trial in [id, other] { expect eve.get("/trials/{trial}").int_at("withdrawn") == 0 }
  })
}

test "a withdrawn code is refused just as a used one is, whoever tries it" with scenarios {
  with_server(() => {
    (eve, bob, cy) = (sign_up("eve"), sign_up("bob"), sign_up("cy"))
    id = set_trial(eve)
    ((ann, used), withdrawn) = (admit_with_code(eve, id, "ann"), invite(eve, id).text_at("code"))
    _ = withdraw(eve, id, withdrawn)
    for (client, status) in [(eve, 403), (ann, 409), (bob, 404)] {
      reply = enter(client, withdrawn)
      expect reply.status() == status and reply.body == enter(client, used).body
    }

    expect enter(bob, invite(eve, id).text_at("code")).json_at("is_withdrawn") == "false"
    _ = withdraw(eve, id, used)
    expect refusal(enter(ann, invite(eve, id).text_at("code"))) == "409 already_entered"

    wait(day)
    expect enter(cy, withdrawn).body == enter(cy, used).body
  })
}

test "a withdrawn candidate's report is refused, ahead of being late or a second one"
    with scenarios {
  with_server(() => {
    eve = sign_up("eve")
    id = set_trial(eve)
    (ann, code) = admit_with_code(eve, id, "ann")
    sealed = each(0, 1)
    if sealed == 1 { _ = report(ann, id, []) }
    _ = withdraw(eve, id, code)
    expect refusal(report(ann, id, [])) == "409 withdrawn"
    wait(day)
    expect refusal(report(ann, id, [])) == "409 withdrawn"
    expect counts(eve.get("/trials/{id}")) == [1, 1, sealed, 1]
  })
}

test "a trial with nobody left in it doesn't close early" with scenarios {
  with_server(() => {
    eve = sign_up("eve")
    id = set_trial(eve, new_trial(as_file(true_file, none)))
    _ = withdraw(eve, id, invite(eve, id).text_at("code"))
    expect refusal(close(eve, id)) == "409 reports_due"
    _ = hand_in(admit(eve, id, "bob"), id, true_file)
    expect close(eve, id).text_at("stage") == "review"
  })
}

// Returns the name and score of each candidate in a final view.
fn results(view: Reply) -> List<Text> {
  List.filled_by(view.int_at("candidates.size"), i => {
    "{view.text_at("candidates.{i}.name")}: {view.int_at("candidates.{i}.marks.score")}"
  })
}

test "nobody waits for a code that's withdrawn unused, and none is withdrawn once it's final"
    with scenarios {
  with_server(() => {
    eve = sign_up("eve")
    id = set_trial(eve, new_trial(as_file(true_file, none)))
    ((ann, anns), bob) = (admit_with_code(eve, id, "ann"), admit(eve, id, "bob"))
    cys = invite(eve, id).text_at("code")
    for candidate in [ann, bob] { _ = hand_in(candidate, id, true_file) }
    expect refusal(close(eve, id)) == "409 reports_due"

    view = withdraw(eve, id, cys)
    expect counts(view) == [3, 2, 2, 1] and view.text_at("stage") == "open"
    expect withdraw(eve, id, cys).body == view.body
    expect enter(sign_up("cy"), cys).status() == 404
    expect close(eve, id).text_at("stage") == "review"
    final = finalize(eve, id)
    expect results(final).sorted() == ["ann Smith: 8", "bob Smith: 8"]

    for code in [anns, cys] { expect refusal(withdraw(eve, id, code)) == "409 final" }
    expect withdraw(eve, id, "made-up").status() == 404 and withdraw(ann, id, anns).status() == 404
    expect eve.get("/trials/{id}").body == final.body
  })
}

test "a candidate who entered stays withdrawn after a restart, and isn't in the results"
    with scenarios {
  with_server(() => {
    eve = sign_up("eve")
    id = set_trial(eve, new_trial(as_file(true_file, none)))
    (ann, (bob, code)) = (admit(eve, id, "ann"), admit_with_code(eve, id, "bob"))
    _ = hand_in(ann, id, true_file)
    _ = withdraw(eve, id, code)

    kill()
    start([])
    expect [bob, ann].map(one => one.get("/entries/{id}").json_at("is_withdrawn"))
      == ["true", "false"]
    expect refusal(hand_in(bob, id, true_file)) == "409 withdrawn"
    expect close(eve, id).text_at("stage") == "review"
    expect results(finalize(eve, id)) == ["ann Smith: 8"]
  })
}

// Sets trials with OVIR for OVER, and has the candidates enter each, until none of them has a
// mistake in that word. Returns that trial's id, and their codes.
fn misspelled_trial(examiner: TestClient, candidates: [(TestClient, Str)]) -> (Text, List<Text>) {
  loop {
    id = set_trial(examiner, new_trial(as_file(true_file.replace("OVER", "OVIR"), none)))
    codes = candidates.map(_ => invite(examiner, id).text_at("code"))
    views = List.filled_by(codes.size, i => enter(candidates[i].0, codes[i], candidates[i].1))
    if views.all(view => view.text_at("brf").contains(" OVIR ")) { return (id, codes) }
  }
}

test "a withdrawn candidate's sealed report is marked and queried, but stands in for nobody's"
    with scenarios {
  with_server(() => {
    (eve, ann, bob, cy) = (sign_up("eve"), sign_up("ann"), sign_up("bob"), sign_up("cy"))
    (id, codes) = misspelled_trial(eve, [(ann, "Ann"), (bob, "Bob"), (cy, "Cy")])
    for candidate in [ann, bob] { _ = hand_in(candidate, id, true_file) }
    _ = withdraw(eve, id, codes[0])
    expect refusal(close(eve, id)) == "409 reports_due"

    expect hand_in(cy, id, true_file.replace("OVER", "OVIR")).status() == 201
    review = close(eve, id)
    expect review.int_at("queries.size") == 1 and review.int_at("queries.0.flagged_by") == 2
    expect review.int_at("candidates.size") == 3
    final = finalize(eve, id, [(review.int_at("queries.0.position"), "wrong")])
    expect results(final) == ["Bob: 9", "Cy: 8"]
    expect ann.get("/entries/{id}").int_at("result.marks.score") == 9
  })
}

test "a candidate who is withdrawn in review isn't in the results, but gets their own"
    with scenarios {
  with_server(() => {
    eve = sign_up("eve")
    id = set_trial(eve)
    (ann, (bob, code)) = (admit(eve, id, "ann"), admit_with_code(eve, id, "bob"))
    for candidate in [ann, bob] { _ = retype(candidate, id, samples.fox) }
    _ = close(eve, id)
    expect withdraw(eve, id, code).text_at("stage") == "review"
    expect results(finalize(eve, id)) == ["ann Smith: 8"]
    expect bob.get("/entries/{id}").int_at("result.marks.score") == 8
  })
}

// ## Lists

test "a member lists the trials that they set, and those that they entered" with scenarios {
  with_server(() => {
    eve = sign_up("eve")
    (older, newer) = (set_trial(eve), set_trial(eve))
    ann = admit(eve, older, "ann")
    first = eve.get("/trials?limit=1")
    expect first.text_at("trials.0.id") == newer
    expect eve.get("/trials?from={first.text_at("next")}").text_at("trials.0.id") == older

    entered = ann.get("/entries")
    expect entered.int_at("trials.size") == 1 and entered.text_at("trials.0.id") == older
    expect ann.get("/trials").int_at("trials.size") == 0
      and eve.get("/entries").int_at("trials.size") == 0
  })
}

// ## Secrets

// Each of these runs in two worlds, and fails if anything that an outsider is sent differs.
test "until the marks are final, nobody else can tell who a candidate is" with scenarios {
  two_worlds.run(
    with_server,
    worlds => {
      (eve, ann) = (sign_up("eve"), sign_up("ann"))
      id = set_trial(eve)
      bo = admit(eve, id, "bo")
      code = invite(eve, id).text_at("code")
      _ = worlds.secretly_either(
        owner: ann,
        outsiders: [eve, bo, anonymous()],
        () => enter(ann, code, "Ann Archer"),
        () => enter(ann, code, "Ann Baker"),
      )

      _ = report(ann, id, [])
      _ = report(bo, id, [])
      expect close(eve, id).text_at("stage") == "review"
    },
    except: ["POST /trials/:id/finalize"],
  )
}

// Enters a trial and hands in a perfect report.
fn sit(candidate: TestClient, id: Str, code: Str, name: Str = "A Candidate") -> Reply {
  expect enter(candidate, code, name).status() == 201
  retype(candidate, id, samples.fox)
}

test "nobody else can tell which member entered, even one who was named in an earlier trial"
    with scenarios {
  two_worlds.run(
    with_server,
    worlds => {
      (eve, ann, cy) = (sign_up("eve"), sign_up("ann"), sign_up("cy"))
      earlier = set_trial(eve)
      _ = sit(ann, earlier, invite(eve, earlier).text_at("code"), "Ann Archer")
      _ = close(eve, earlier)
      expect finalize(eve, earlier).text_at("candidates.0.name") == "Ann Archer"

      id = set_trial(eve)
      (bo, code) = (admit(eve, id, "bo"), invite(eve, id).text_at("code"))
      _ = worlds.secretly_either(
        owner: ann,
        outsiders: [eve, bo, anonymous()],
        () => sit(ann, id, code, "Ann Archer"),
        () => sit(cy, id, code, "Cy Cooper"),
      )

      expect eve.get("/trials/{id}").int_at("reported") == 1
      _ = report(bo, id, [])
      expect close(eve, id).int_at("candidates.size") == 2
      expect [eve, bo, anonymous()].map(one => withdraw(one, id, code).status()) == [200, 404, 401]
    },
    except: ["POST /trials/:id/finalize"],
  )
}

// Eve sends the same number of invitations in each world, so she gets the same codes. But Ann's is
// the first of her trial's in one, and the last in the other. Eve's other codes change trials to
// make that so, and a withdrawal rightly tells her which trial a code is for.
test "the examiner can't tell which invitation an alias came from" with scenarios {
  two_worlds.run(
    with_server,
    worlds => {
      (eve, ann) = (sign_up("eve"), sign_up("ann"))
      (id, other) = (set_trial(eve), set_trial(eve))
      _ = worlds.secretly_either(
        owner: ann,
        outsiders: [eve],
        () => invite_many(eve, other),
        () => invite_many(eve, id),
      )

      _ = sit(ann, id, invite(eve, id).text_at("code"))
      _ = worlds.secretly_either(
        owner: ann,
        outsiders: [eve],
        () => invite_many(eve, id),
        () => invite_many(eve, other),
      )

      wait(day + 5s)
      expect eve.get("/trials/{id}").int_at("candidates.size") == 1
      expect refusal(close(eve, id)) == "409 closed"
    },
    except: ["POST /trials/:id/close", "POST /trials/:id/finalize", "POST /trials/:id/withdrawals"],
  )
}

fn invite_many(examiner: TestClient, id: Str) -> Reply {
  for _ in 0..11 { expect invite(examiner, id).status() == 201 }
  invite(examiner, id)
}

test "the examiner first sees an alias at closing, and it's no part of the code" with scenarios {
  with_server(() => {
    eve = sign_up("eve")
    id = set_trial(eve)
    invitation = invite(eve, id)
    _ = sit(sign_up("ann"), id, invitation.text_at("code"))
    earlier = [invitation, eve.get("/trials/{id}"), eve.get("/trials")]
    alias = close(eve, id).text_at("candidates.0.alias")
    for reply in earlier {
      expect not reply.contains(alias[..8]) and not reply.contains(alias[8..])
    }
  })
}

// The examiner knows who was sent each code. If only one of them entered, that would name them.
test "trying a code doesn't tell the examiner whether it has been used" with scenarios {
  with_server(() => {
    (eve, ann, stranger) = (sign_up("eve"), sign_up("ann"), sign_up("cy"))
    id = set_trial(eve)
    accomplice = admit(eve, id, "bo")
    (used, unused) = (invite(eve, id).text_at("code"), invite(eve, id).text_at("code"))
    expect enter(ann, used).status() == 201
    for client in [eve, accomplice] {
      expect enter(client, used).body == enter(client, unused).body
    }

    wait(day)
    for client in [eve, accomplice, stranger] {
      expect enter(client, used).body == enter(client, unused).body
    }
  })
}

test "withdrawing a code doesn't tell anyone whether it has been used" with scenarios {
  two_worlds.run(with_server, worlds => {
    (eve, ann) = (sign_up("eve"), sign_up("ann"))
    id = set_trial(eve)
    bo = admit(eve, id, "bo")
    (first, second) = (invite(eve, id).text_at("code"), invite(eve, id).text_at("code"))
    _ = worlds.secretly_either(
      owner: ann,
      outsiders: [eve, bo, anonymous()],
      () => sit(ann, id, first),
      () => sit(ann, id, second),
    )

    expect counts(withdraw(eve, id, first)) == [3, 2, 1, 1]
    expect close(eve, id).status() == 409 and finalize(eve, id).status() == 409
  })
}

// The examiner knows whose code it is, so any change to a row would put a name to its alias.
test "until the marks are final, a withdrawal changes just one count in the examiner's view"
    with scenarios {
  with_server(() => {
    eve = sign_up("eve")
    id = set_trial(eve)
    codes = List.filled_by(4, _ => invite(eve, id).text_at("code"))
    for i in 0..2 { _ = sit(sign_up("ann{i}"), id, codes[i]) }
    _ = enter(sign_up("bo"), codes[2])
    wait(day + 5s)
    review = eve.get("/trials/{id}")
    expect review.int_at("candidates.size") == 3
    for i, code in codes {
      expect withdraw(eve, id, code).body
        == review.body.replace(`"withdrawn":0`, `"withdrawn":` + "{i + 1}")
    }
  })
}

test "until closing, nobody else can tell what a report says" with scenarios {
  two_worlds.run(with_server, worlds => {
    eve = sign_up("eve")
    id = set_trial(eve)
    (ann, bo) = (admit(eve, id, "ann"), admit(eve, id, "bo"))
    _ = invite(eve, id)  // This keeps the trial from being closed early.
    _ = worlds.secretly_either(
      owner: ann,
      outsiders: [eve, bo, anonymous()],
      () => retype(ann, id, samples.fox),
      () => retype(ann, id, "⠁"),
    )

    expect close(eve, id).status() == 409 and finalize(eve, id).status() == 409
  })
}

test "the examiner's key is in no reply, log or file, whatever is wrong with the request"
    with scenarios {
  with_server(() => {
    eve = sign_up("eve").with_header("idempotency-key", "first")
    quoted = json.quote(examiner_key)
    bodies = [
      new_trial(as_cells("⠁")),
      new_trial(as_cells("print")),
      new_trial(as_file("\t")),
      new_trial(as_file(width: 19)),
      new_trial(per_kind: 0),
      new_trial(key: "{examiner_key}!"),
      new_trial().replace(quoted, "[{quoted}]"),
      new_trial().replace(quoted, examiner_key),
      new_trial().replace("examiner_key", "key"),
      new_trial().trim_suffix("}"),
      new_trial(),
      new_trial(title: "Another"),
    ]

    replies = bodies.map(body => eve.post("/trials", body))
    expect replies.map(reply => reply.status())
      == [400, 400, 400, 400, 400, 403, 400, 400, 400, 400, 201, 409]
    views = [eve.get("/trials"), eve.get("/trials/{replies[10].text_at("id")}")]
    expect (replies + views).all(reply => not reply.contains(examiner_key))

    scenarios.send_sigterm()
    expect scenarios.Checkpoint {}.places_reached(examiner_key).is_empty()
    expect scenarios.Checkpoint {}.was_logged("POST /trials")
    expect scenarios.count_writes_containing(examiner_key) == 0
    expect scenarios.count_writes_containing("Spring trial") > 0
  })
}

// If the saved hash of the request covered the key, the last repeat would get 409 key_reused.
test "a repeated request needs the key too, and nothing that's saved for it depends on the key"
    with scenarios {
  with_server(() => {
    eve = sign_up("eve").with_header("idempotency-key", "first")
    id = set_trial(eve)
    expect set_trial(eve) == id

    start(["EXAMINER_KEY=another-examiner-key"])
    expect refusal(eve.post("/trials", new_trial())) == "403 not_an_examiner"
    expect set_trial(eve, new_trial(key: "another-examiner-key")) == id
  })
}

// ## Races and failures

// A perfect report on the usual passage. `retype` would first fetch the copy, and that could fail.
fn perfect() -> List<Text> { [correction(0, samples.fox.char_count(), samples.fox)] }

test "a report that arrives just as the trial closes is either marked or refused" with scenarios {
  with_server(() => {
    eve = sign_up("eve")
    closes_at = Moment.from_ms((Clock.now() + 1m).ms())
    id = set_trial(eve, new_trial(closes_at: "{closes_at}"))
    candidates = ["ann", "bo", "cy"].map(name => admit(eve, id, name))
    wait(closes_at - Clock.now() - 1s)
    statuses = simulate(only: [], () => tasks.map_index(3, i => {
      wait(closes_at - Clock.now() + 2ms * (i - 1))
      report(candidates[i], id, perfect()).status()
    }))

    wait(5s)
    closed = eve.get("/trials/{id}")
    expect statuses.all(status => status == 201 or status == 409) and statuses[2] == 409
    expect closed.text_at("stage") == "review"
    expect closed.body.count(`"score":8`) == statuses.count(status => status == 201)
  })
}

// This runs many times, with a crash, a power loss, a full disk or a failed sync at each write.
test "whatever fails, a report that was acknowledged is kept and is marked in full" with scenarios {
  with_server(() => {
    eve = sign_up("eve")
    id = set_trial(eve)
    candidates = [admit(eve, id, "ann"), admit(eve, id, "bo")]
    replies = simulate(() => {
      sent = tasks.map_index(2, i => report(candidates[i], id, perfect()))
      _ = close(eve, id)
      _ = finalize(eve, id)
      sent
    })

    for i, reply in replies {
      retry = report(candidates[i], id, perfect())
      if reply.end is :status(201) { expect refusal(retry) == "409 already_sealed" }
    }

    _ = close(eve, id)
    _ = finalize(eve, id)
    final = eve.get("/trials/{id}")
    expect final.text_at("stage") == "final"
    expect [0, 1].map(i => final.int_at("candidates.{i}.marks.score")) == [8, 8]
  })
}

test "an entry or a report that races its withdrawal is either counted by then or refused"
    with scenarios {
  with_server(() => {
    (eve, cy) = (sign_up("eve"), sign_up("cy"))
    id = set_trial(eve)
    (ann, (bob, bobs)) = (admit(eve, id, "ann"), admit_with_code(eve, id, "bob"))
    cys = invite(eve, id).text_at("code")
    replies = simulate(only: [], () => tasks.map_index(5, i => match i {
      0 => report(bob, id, perfect())
      1 => withdraw(eve, id, bobs)
      2 => withdraw(eve, id, cys)
      3 => enter(cy, cys)
      else => close(eve, id)
    }))

    (reported, entered) = (replies[1].int_at("reported"), replies[2].int_at("entered"))
    expect replies[0].status() == if reported == 1 { 201 } else { 409 }
    expect replies[3].status() == if entered == 3 { 201 } else { 404 }
    expect refusal(replies[4]) == "409 reports_due"
    expect counts(eve.get("/trials/{id}")) == [3, entered, reported, 2]

    expect retype(ann, id, samples.fox).status() == 201
    _ = close(eve, id)
    expect results(finalize(eve, id)) == ["ann Smith: 8"]
  })
}

test "whatever fails, a withdrawal that was acknowledged is kept" with scenarios {
  with_server(() => {
    eve = sign_up("eve")
    id = set_trial(eve)
    (ann, code) = admit_with_code(eve, id, "ann")
    reply = simulate(() => withdraw(eve, id, code))
    scenarios.power_loss()
    start([])
    if reply.end is :status(200) { expect refusal(report(ann, id, [])) == "409 withdrawn" }
    expect counts(withdraw(eve, id, code)) == [1, 1, 0, 1]
  })
}

// ## Every route

fn set_up_customer(name: Str) -> Customer {
  examiner = sign_up(name)
  id = set_trial(examiner, new_trial(title: "{name}'s trial"))
  candidate = admit(examiner, id, "{name}2")
  _ = report(candidate, id, [correction(0, 1, "⠿")])
  _ = close(examiner, id)
  _ = finalize(examiner, id)

  // They swap parts in a second trial, which is set from a file and stays open.
  second = set_trial(candidate, new_trial(as_file(), title: "{name}'s second trial"))
  _ = enter(examiner, invite(candidate, second).text_at("code"), name)
  _ = withdraw(candidate, second, invite(candidate, second).text_at("code"))
  spare = as_user(name)
    .with_login(anonymous().post("/login", "name={name}&password={name}+password", :form))

  Customer {
    people: [examiner, candidate],
    leavers: [(spare, spare.new_request("POST", "/logout", ""))],
  }
}

test "each route keeps one examiner's trials from another's" with scenarios {
  set_time_limit(5m)
  access_test.run(with_server, set_up_customer, [:shared_input("POST /entries", "code")])
}

test "no sequence of requests breaks a rule" (seed: request_search.Seed) with scenarios {
  request_search.run(with_server, seed, set_up_customer)
}

// A stranger asks for a trial with no key, and with a guess, so the search has those to build on.
fn set_up_stranger(name: Str) -> Customer {
  stranger = sign_up(name)
  _ = stranger.post("/trials", new_trial(key: none))
  _ = stranger.post("/trials", new_trial(key: "a-guess"))
  Customer { people: [stranger] }
}

// The library's own tables, for accounts, sessions and the like, are named kit_….
fn with_nothing_stored(scenario: fn()) {
  with_server(() => {
    scenario()
    expect scenarios.stored_rows().filter(row => not row.table.starts_with("kit_")).size == 0
  })
}

test "whatever strangers send to any route, they store only their accounts" (
  seed: request_search.Seed,
) with scenarios {
  // These are searched too. Listing them says that it's no surprise if they never save.
  refused = [
    "POST /trials",
    "POST /trials/:id/invitations",
    "POST /trials/:id/withdrawals",
    "POST /trials/:id/close",
    "POST /trials/:id/finalize",
    "POST /entries",
    "POST /entries/:id/report",
  ]
  request_search.run(with_nothing_stored, seed, set_up_stranger, except: refused)
}
