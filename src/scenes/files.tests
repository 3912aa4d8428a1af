// Trials that are set from a BRF file, and reports by place or as a file.
import json
import server/scenarios { TestClient, day, wait }
import ../braille
import ../brf
import ../samples
import ./steps {
  admit, as_cells, as_file, close, correction, examiner_key, finalize, hand_in, new_trial, refusal,
  report, retype, set_trial, sign_up, with_server,
}

// Returns the lines of each page of a file that the server wrote.
fn pages_of(file: Str) -> List<List<Text>> {
  expect file.ends_with("\r\n\u{c}")
  pages = file.trim_suffix("\r\n\u{c}").split_text("\r\n\u{c}")
  pages.map(page => page.split_text("\r\n").map(line => copy line))
}

fn correction_at(page: Int, line: Int, cell: Int, text: Str, length: Int = 1) -> Text {
  place = json.object().put("page", page).put("line", line).put("cell", cell)
  place.put("length", length).put("brf", text).finish()
}

// Admits candidates until `count` of them have a copy that's wanted, and returns those.
fn admit_with_copy(
  examiner: TestClient,
  id: Str,
  count: Int,
  is_wanted: fn(Str) -> Bool,
) -> List<TestClient> {
  var found = List<TestClient>(), admitted = 0
  while found.size < count {
    candidate = admit(examiner, id, "ann{admitted}")
    if is_wanted(candidate.get("/entries/{id}/copy").body) { found.push(candidate) }
    admitted += 1
  }

  found
}

test "a trial is set from a file, and shows it as it would be embossed" with scenarios {
  with_server(() => {
    eve = sign_up("eve")
    view = eve.get("/trials/{set_trial(eve, new_trial(as_file()))}")
    expect view.text_at("brf")
      == "THE QUICK BROWN FOX4\r\nJUMPS OVER THE\r\n\u{c}  LAZY DOG\r\n\u{c}"
    expect view.int_at("width") == 20
    expect braille.cells(view.text_at("passage"))
      == braille.cells("⠞⠓⠑ ⠟⠥⠊⠉⠅ ⠃⠗⠕⠺⠝ ⠋⠕⠭⠲ ⠚⠥⠍⠏⠎ ⠕⠧⠑⠗ ⠞⠓⠑   ⠇⠁⠵⠽ ⠙⠕⠛")
    expect eve.post("/trials", new_trial(as_file(width: none))).int_at("width") == 40
  })
}

test "a file that can't be used is refused, with the place, but after a wrong key" with scenarios {
  with_server(() => {
    eve = sign_up("eve")
    tight = "THE QUICK BROWN\nFOX JUMPS OVER\nTHE LAZY DOG"
    longest = "here is a line of cells.\n".repeat(199) + "here is the very last one"
    (file, width, code, message) = each(
      (samples.fox_file, 19, "line_too_long", "page 1, line 1 "),
      ("{samples.fox_file}{"a".repeat(6_000)}", 20, "line_too_long", "page 2, line 3 "),
      (samples.fox_file.replace("jumps ", "jumps\t"), 20, "bad_brf", "page 1, line 2, cell 6 "),
      ("{samples.fox_file}⠁", 19, "bad_brf", "page 2, line 3, cell 1 "),
      (tight, 15, "too_short", "take a doubled_cell, and only 4 can"),
      ("", 20, "too_short", "only 0 can"),
      ("\n{longest}", 40, "too_long", "5000 cells"),
    )

    reply = eve.post("/trials", new_trial(as_file(file, width)))
    expect refusal(reply) == "400 {code}" and reply.text_at("message").contains(message)
    expect refusal(eve.post("/trials", new_trial(as_file(file, width), key: "a-guess")))
      == "403 not_an_examiner"
    expect eve.post("/trials", new_trial(as_file(tight, 16))).status() == 201
    expect eve.post("/trials", new_trial(as_file(longest, 40))).status() == 201
  })
}

test "a trial takes a passage or a file, and only a file has a width, from 10 to 100"
    with scenarios {
  with_server(() => {
    eve = sign_up("eve")
    short_lines = "the quick\nbrown fox\njumps a\nlazy dog\nand runs"
    for width in [10, 100] {
      expect eve.post("/trials", new_trial(as_file(short_lines, width))).status() == 201
    }

    for width in [9, 101] {
      expect eve.post("/trials", new_trial(as_file(short_lines, width))).text_at("field") == "width"
    }

    neither = new_trial(json.object())
    both = new_trial(as_cells().put("brf", samples.fox_file))
    for body in [neither, both, new_trial(as_cells().put("width", 40))] {
      expect refusal(eve.post("/trials", body)) == "400 bad_request"
      expect refusal(eve.post("/trials", body.replace(examiner_key, "a-guess")))
        == "400 bad_request"
    }
  })
}

test "each of fifty candidates gets their own file, with the original's lines" with scenarios {
  with_server(() => {
    eve = sign_up("eve")
    id = set_trial(eve, new_trial(as_file()))
    for i in 0..50 {
      candidate = admit(eve, id, "ann{i}")
      (view, file) = (candidate.get("/entries/{id}"), candidate.get("/entries/{id}/copy"))
      expect file.status() == 200 and file.body == view.text_at("brf")
      expect file.header("content-type").starts_with("text/plain") and view.int_at("width") == 20
      expect brf.read(file.body).passage == braille.cells(view.text_at("passage"))

      pages = pages_of(file.body)
      expect pages.map(lines => lines.size) == [2, 1]
      expect pages[0][0].replace(" ", "").size == 17  // so it has no doubled cell
    }

    for outsider in [eve, sign_up("bo")] {
      expect outsider.get("/entries/{id}/copy").status() == 404
    }
  })
}

test "a report with a wrong place, character or form is refused, and isn't sealed" with scenarios {
  with_server(() => {
    eve = sign_up("eve")
    id = set_trial(eve, new_trial(as_file()))
    ann = admit_with_copy(eve, id, 1, file => pages_of(file)[0][0].size == 19)[0]
    (least, most) = (Int.min_value(), Int.max_value())
    for (page, line, cell) in [
      (1, 1, 21),
      (1, 3, 1),
      (3, 1, 1),
      (0, 1, 1),
      (1, least, 1),
      (1, 2, 0),
      (1, 2, most),
    ] {
      expect refusal(report(ann, id, [correction_at(page, line, cell, "a")])) == "400 no_such_place"
    }

    expect refusal(report(ann, id, [correction_at(1, 2, 10, "e"), correction(29, 1, "⠑")]))
      == "400 overlap"
    for bad in ["\n", "a\r\n", "\u{c}", "⠁"] {
      expect refusal(report(ann, id, [correction_at(1, 1, 1, bad)])) == "400 bad_brf"
    }

    expect hand_in(ann, id, "the\nquick\tbrown").contains("page 1, line 2, cell 6 ")
    expect refusal(hand_in(ann, id, "\t")) == "400 bad_brf"
    expect refusal(hand_in(ann, id, "a".repeat(6_001))) == "400 too_long"

    malformed = [
      `{"page":1,"line":1,"brf":"a"}`,
      `{"position":0,"cell":1,"brf":"a"}`,
      `{"position":0,"page":1,"line":1,"cell":1,"brf":"a"}`,
      `{"brf":"a"}`,
      `{"position":0,"cells":"⠁","brf":"a"}`,
      `{"position":0}`,
    ]

    for one in malformed { expect refusal(report(ann, id, [one])) == "400 bad_request" }
    for body in [`{"brf":"a","corrections":[]}`, `{}`] {
      expect refusal(ann.post("/entries/{id}/report", body)) == "400 bad_request"
    }

    sealed = report(ann, id, [correction_at(1, 1, 20, " ")])
    expect sealed.status() == 201
      and sealed.text_at("report.corrected") == sealed.text_at("passage")
  })
}

test "a null in a report counts as left out, except for a length" with scenarios {
  with_server(() => {
    eve = sign_up("eve")
    id = set_trial(eve, new_trial(as_file(width: 100)))
    ann = admit(eve, id, "ann")
    refused = report(ann, id, [`{"position": 0, "length": null, "brf": "A"}`])
    expect refusal(refused) == "400 bad_request"
    expect refused.text_at("field") == "corrections[0].length"

    nulls = `{"position":null,"page":1,"line":1,"cell":1,"length":0,"cells":null,"brf":""}`
    sealed = ann.post("/entries/{id}/report", `{"brf":null,"corrections":[` + nulls + "]}")
    expect sealed.status() == 201
    expect sealed.text_at("report.corrected") == sealed.text_at("passage")
  })
}

test "a report that leaves nothing to read is refused, and the candidate may send another"
    with scenarios {
  with_server(() => {
    eve = sign_up("eve")
    id = set_trial(eve, new_trial(as_file(samples.letter, 100)))
    ann = admit(eve, id, "ann")
    refused = [
      hand_in(ann, id, ""),
      hand_in(ann, id, "  \r\n\u{c}"),
      retype(ann, id, ""),
      retype(ann, id, "   "),
    ]

    for reply in refused { expect refusal(reply) == "400 nothing_left" }
    expect eve.get("/trials/{id}").int_at("reported") == 0

    expect report(ann, id, []).status() == 201
    expect refusal(hand_in(ann, id, "")) == "400 nothing_left"  // ahead of `already_sealed`
    expect close(eve, id).int_at("candidates.0.marks.score") == 0
  })
}

test "any other 400 comes ahead of nothing_left" with scenarios {
  with_server(() => {
    eve = sign_up("eve")
    id = set_trial(eve)
    (ann, size) = (admit(eve, id, "ann"), samples.fox.char_count())
    expect refusal(hand_in(ann, id, "")) == "400 no_layout"
    expect refusal(report(ann, id, [correction(0, size + 1, "")])) == "400 past_the_end"
    expect refusal(report(ann, id, [correction(0, size, ""), correction(1, 1, "")]))
      == "400 overlap"
    expect refusal(retype(ann, id, " ".repeat(6_001))) == "400 too_long"
    expect refusal(retype(ann, id, " ".repeat(6_000))) == "400 nothing_left"
  })
}

test "a trial that was set with a passage has no files or places" with scenarios {
  with_server(() => {
    eve = sign_up("eve")
    id = set_trial(eve)
    (ann, bo) = (admit(eve, id, "ann"), admit(eve, id, "bo"))
    refused = [
      hand_in(ann, id, each("the quick", "\t")),
      report(ann, id, [correction_at(1, 1, 1, "a")]),
      report(ann, id, [`{"page":0,"line":1,"cell":1,"cells":"⠁"}`]),
      report(ann, id, [`{"position":0,"brf":""}`]),
      ann.get("/entries/{id}/copy"),
    ]

    for reply in refused { expect refusal(reply) == "400 no_layout" }
    expect eve.get("/entries/{id}/copy").status() == 404

    for candidate in [ann, bo] { _ = retype(candidate, id, "{samples.fox}  ") }
    query = close(eve, id).int_at("queries.0.position")
    final = finalize(eve, id, [(query, "right")])
    expect final.int_at("candidates.0.marks.repairs") == 4
    for view in [final, ann.get("/entries/{id}")] {
      for name in ["brf", "width", "page", "line", "cell"] {
        expect not view.body.contains(json.quote(name))
      }
    }
  })
}

test "the true text earns the same by position, by place or as a file" with scenarios {
  with_server(() => {
    eve = sign_up("eve")
    id = set_trial(eve, new_trial(as_file()))
    (ann, bo, cy) = (admit(eve, id, "ann"), admit(eve, id, "bo"), admit(eve, id, "cy"))
    _ = retype(ann, id, eve.get("/trials/{id}").text_at("passage"))

    // Bo retypes each line of his own copy.
    pages = pages_of(bo.get("/entries/{id}/copy").body)
    _ = report(bo, id, [
      correction_at(2, 1, 1, "  lazy dog", pages[1][0].size),
      correction_at(1, 1, 1, "the quick brown fox4", pages[0][0].size),
      correction_at(1, 2, 1, "jumps over the ", pages[0][1].size + 1),
    ])

    _ = hand_in(cy, id, "the\u{c}quick brown fox4 jumps over the\r\n\r\n LAZY dog ")
    closed = close(eve, id)
    for i in 0..3 {
      expect closed.json_at("candidates.{i}.marks")
        == `{"finds":4,"repairs":4,"false_alarms":0,"upheld_flags":0,"excused":0,"score":8}`
    }
  })
}

test "a query has its place in the original, and its cells as characters" with scenarios {
  with_server(() => {
    eve = sign_up("eve")
    id = set_trial(eve, new_trial(as_file(samples.fox_file.replace("over", "ovir"))))
    for candidate in admit_with_copy(eve, id, 3, file => file.contains(" OVIR ")) {
      expect hand_in(candidate, id, samples.fox_file).status() == 201
    }

    wait(day + 5s)
    review = eve.get("/trials/{id}")
    expect review.int_at("queries.size") == 1 and review.int_at("queries.0.suggestions.size") == 1
    expect ["position", "page", "line", "cell", "flagged_by"].map(
      name => review.int_at("queries.0.{name}")
    ) == [27, 1, 2, 7, 3]
    expect review.text_at("queries.0.brf") == "OVIR "
    expect review.text_at("queries.0.suggestions.0.brf") == "OVER "

    final = finalize(eve, id, [(27, "wrong")])
    for i in 0..3 {
      expect final.json_at("candidates.{i}.marks")
        == `{"finds":4,"repairs":4,"false_alarms":0,"upheld_flags":1,"excused":0,"score":9}`
    }
  })
}

test "a query about an indent is at the word before it, with the line end as a space"
    with scenarios {
  with_server(() => {
    eve = sign_up("eve")
    id = set_trial(eve, new_trial(as_file()))
    for name in ["ann", "bo"] {
      _ = hand_in(admit(eve, id, name), id, samples.fox_file.replace("  lazy", " lazy"))
    }

    review = close(eve, id)
    expect ["page", "line", "cell"].map(name => review.int_at("queries.0.{name}")) == [1, 2, 12]
    expect review.text_at("queries.0.brf") == "THE   "
    expect review.text_at("queries.0.suggestions.0.brf") == "THE  "
  })
}
