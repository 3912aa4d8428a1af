// Closing a trial, ruling on its queries, and the final marks.
import json
import server/scenarios { TestClient, day, kill, start, wait }
import ../braille
import ../samples
import ./steps {
  admit, as_cells, close, correction, enter, finalize, invite, new_trial, refusal, report, retype,
  set_trial, sign_up, with_server,
}

// Eve's passage has two spaces after "quick", which she means, and after "lazy", which she doesn't.
// Nothing can be planted on those, so the marks don't depend on the copies. Ann and Bo mend "lazy",
// Bo and Cy change "quick" in different ways, and all of them restore everything else. Returns the
// id of the closed trial.
fn disputed_trial(eve: TestClient) -> Text {
  meant = samples.fox.replace("⠉⠅ ", "⠉⠅  ")
  faulty = meant.replace("⠵⠽ ", "⠵⠽  ")
  id = set_trial(eve, new_trial(as_cells(faulty)))
  for (name, text) in [("cy", faulty.replace("⠉⠅  ", "⠉⠅")), ("bo", samples.fox), ("ann", meant)] {
    _ = retype(admit(eve, id, name), id, text)
  }

  expect refusal(finalize(eve, id)) == "409 still_open"
  _ = close(eve, id)
  id
}

type Style = retyped | cell_by_cell | deleted_and_inserted

// Returns corrections that turn `given` into `wanted`, which is as long.
fn corrections_in(style: Style, given: [braille.Cell], wanted: [braille.Cell]) -> List<Text> {
  if style == :retyped { return [correction(0, given.size, braille.text(wanted))] }
  var written = List<Text>()
  for at in reverse 0..given.size {
    if given[at] == wanted[at] { continue }
    cell = braille.text([wanted[at]])
    if style == :cell_by_cell {
      written.push(json.object().put("position", at).put("cells", cell).finish())
    } else {
      written.extend([correction(at, 1, ""), correction(at, 0, cell)])
    }
  }

  written
}

test "a trial closes by itself, even if the server was down, and marks every report"
    with scenarios {
  with_server(() => {
    eve = sign_up("eve")
    id = set_trial(eve, new_trial(per_kind: 2))
    (ann, bo, _) = (admit(eve, id, "ann"), admit(eve, id, "bo"), admit(eve, id, "cy"))
    _ = invite(eve, id)
    _ = report(bo, id, [])
    _ = retype(ann, id, samples.fox)
    open = eve.get("/trials/{id}")
    expect open.text_at("stage") == "open" and open.int_at("candidates.size") == 0
    expect ["invited", "entered", "reported"].map(count => open.int_at(count)) == [4, 3, 2]
    expect ann.get("/trials/{id}").status() == 404

    kill()
    wait(day)
    start([])
    wait(5s)
    closed = eve.get("/trials/{id}")
    expect closed.text_at("stage") == "review" and closed.int_at("queries.size") == 0
    expect closed.int_at("candidates.size") == 3
    expect closed.json_at("candidates.0.marks")
      == `{"finds":8,"repairs":8,"false_alarms":0,"upheld_flags":0,"excused":0,"score":16}`
    expect closed.int_at("candidates.1.marks.score") == 0
    expect not closed.json_at("candidates.2").contains("marks")
  })
}

test "a trial closes early only once everyone who isn't withdrawn has reported" with scenarios {
  with_server(() => {
    (eve, bo) = (sign_up("eve"), sign_up("bo"))
    id = set_trial(eve)
    expect refusal(close(eve, id)) == "409 reports_due"
    (ann, code) = (admit(eve, id, "ann"), invite(eve, id).text_at("code"))
    _ = report(ann, id, [])
    expect refusal(close(eve, id)) == "409 reports_due"
    _ = enter(bo, code)
    expect refusal(close(eve, id)) == "409 reports_due"
    _ = report(bo, id, [])

    expect close(ann, id).status() == 404
    expect close(eve, id).text_at("stage") == "review"
    expect refusal(close(eve, id)) == "409 closed" and refusal(invite(eve, id)) == "409 closed"
  })
}

test "the examiner rules on what many flagged, and only then sees the names" with scenarios {
  with_server(() => {
    eve = sign_up("eve")
    id = disputed_trial(eve)
    review = eve.get("/trials/{id}")
    expect not review.contains("Smith")
    expect review.int_at("queries.0.position") == 4
      and review.int_at("queries.0.suggestions.size") == 0
    expect review.int_at("queries.1.position") == 36 and review.int_at("queries.1.flagged_by") == 2
    expect review.text_at("queries.1.cells") == "⠇⠁⠵⠽\u{2800}\u{2800}"
    expect review.text_at("queries.1.suggestions.0.cells") == "⠇⠁⠵⠽\u{2800}"

    partial: List<List<(Int, Str)>> = [
      [(36, "wrong")],
      [(0, "right"), (36, "wrong")],
      [(4, "right"), (36, "wrong"), (0, "wrong")],
      [(4, "right"), (36, "wrong"), (36, "right")],
    ]

    for rulings in partial {
      expect refusal(finalize(eve, id, rulings)) == "400 wrong_rulings"
    }

    final = finalize(eve, id, [(4, "right"), (36, "wrong")])
    expect final.text_at("stage") == "final" and final.text_at("queries.1.original") == "wrong"
    expect [0, 1, 2].map(i => final.text_at("candidates.{i}.name"))
      == ["ann Smith", "bo Smith", "cy Smith"]
    expect [0, 1, 2].map(i => final.int_at("candidates.{i}.marks.score")) == [9, 7, 6]
    expect refusal(finalize(eve, id, [(4, "wrong"), (36, "right")])) == "409 final"
  })
}

test "candidates who all mend the original's repeated word get the same marks" with scenarios {
  with_server(() => {
    eve = sign_up("eve")
    faulty = samples.fox.replace("⠗ ⠞⠓⠑ ", "⠗ ⠞⠓⠑ ⠞⠓⠑ ")
    id = set_trial(eve, new_trial(as_cells(faulty), per_kind: 2))
    for i in 0..6 { _ = retype(admit(eve, id, "ann{i}"), id, samples.fox) }

    review = close(eve, id)
    expect review.int_at("queries.size") == 1 and review.int_at("queries.0.flagged_by") == 6
    final = finalize(eve, id, [(review.int_at("queries.0.position"), "wrong")])
    for i in 0..6 { expect final.int_at("candidates.{i}.marks.score") == 17 }
  })
}

// All 48 copies of this passage are handed out. In 8 the wrong cell is mirrored back to the true
// one, and in 8 it has lost a dot.
test "candidates who all mend a wrong cell in the original get the same score" with scenarios {
  with_server(() => {
    eve = sign_up("eve")
    id = set_trial(eve, new_trial(as_cells("⠃ ⠅ ⠊ ⠆ ⠔")))
    for i in 0..48 { _ = retype(admit(eve, id, "ann{i}"), id, "⠃ ⠅ ⠑ ⠆ ⠔") }

    expect close(eve, id).int_at("queries.0.flagged_by") == 40
    final = finalize(eve, id, [(4, "wrong")])
    for i in 0..48 {
      expect final.int_at("candidates.{i}.marks.upheld_flags") == 1
      expect final.int_at("candidates.{i}.marks.score") == 9
    }
  })
}

test "a candidate learns where the mistakes were, and how they did, only once it's final"
    with scenarios {
  with_server(() => {
    eve = sign_up("eve")
    id = set_trial(eve, new_trial(per_kind: 3))
    ann = admit(eve, id, "ann")
    _ = report(ann, id, [])
    _ = close(eve, id)
    waiting = json.parse(ann.get("/entries/{id}").body).root().entries()
    expect waiting.map(member => "{member.name}")
      == ["id", "title", "closes_at", "stage", "name", "is_withdrawn", "passage", "report"]

    _ = finalize(eve, id)
    final = ann.get("/entries/{id}")
    expect final.int_at("result.marks.score") == 0 and final.int_at("result.mistakes.size") == 12

    // Undoing each mistake where it's said to be gives the original.
    var cells = braille.cells(final.text_at("passage"))
    for i in reverse 0..12 {
      at = final.int_at("result.mistakes.{i}.position")
      planted = braille.cells(final.text_at("result.mistakes.{i}.planted"))
      original = braille.cells(final.text_at("result.mistakes.{i}.original"))
      expect final.text_at("result.mistakes.{i}.outcome") == "missed"
      expect cells[at..at + planted.size] == planted
      cells = cells[..at] + original + cells[at + planted.size..]
    }

    expect cells == braille.cells(samples.fox)
  })
}

// The proofs start from a list of corrections and a copy. This covers the route that supplies them.
test "corrections that restore the original earn the same, however they're written" with scenarios {
  with_server(() => {
    eve = sign_up("eve")
    id = set_trial(eve, new_trial(per_kind: 3))
    for style in Style.all {
      candidate = admit(eve, id, style.name)
      given = braille.cells(candidate.get("/entries/{id}").text_at("passage"))
      written = corrections_in(style, given, braille.cells(samples.fox))
      expect report(candidate, id, written).status() == 201
    }

    expect close(eve, id).int_at("queries.size") == 0
    final = finalize(eve, id)
    for i in 0..3 {
      expect final.json_at("candidates.{i}.marks")
        == `{"finds":12,"repairs":12,"false_alarms":0,"upheld_flags":0,"excused":0,"score":24}`
    }
  })
}
