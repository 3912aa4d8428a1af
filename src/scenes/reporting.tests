// Sealing a report.
import tasks
import server/scenarios { day, wait }
import ./steps {
  admit, correction, refusal, report, retype, retyping, set_trial, sign_up, with_server,
}

test "a report is sealed once, and one that can't be applied doesn't count" with scenarios {
  with_server(() => {
    eve = sign_up("eve")
    id = set_trial(eve)
    ann = admit(eve, id, "ann")
    expect refusal(report(ann, id, [correction(70, 1, "⠁")])) == "400 past_the_end"
    expect refusal(report(ann, id, [correction(0, 2, ""), correction(1, 1, "")])) == "400 overlap"
    expect refusal(retype(ann, id, "⠁".repeat(6_001))) == "400 too_long"
    expect report(ann, id, [correction(-1, 1, "⠁")]).status() == 400
    expect report(ann, id, [correction(0, 1, "a")]).status() == 400
    expect report(eve, id, []).status() == 404

    expect retype(ann, id, "⠁⠃").text_at("report.corrected") == "⠁⠃"
    expect refusal(retype(ann, id, "⠉")) == "409 already_sealed"
    expect ann.get("/entries/{id}").text_at("report.corrected") == "⠁⠃"
  })
}

test "a late report is refused" with scenarios {
  with_server(() => {
    eve = sign_up("eve")
    id = set_trial(eve)
    ann = admit(eve, id, "ann")
    wait(day)
    expect refusal(report(ann, id, [])) == "409 closed"
  })
}

test "of two reports sent at once, the one that's accepted is the one that's kept" with scenarios {
  with_server(() => {
    eve = sign_up("eve")
    id = set_trial(eve)
    (ann, texts) = (admit(eve, id, "ann"), ["⠁", "⠃"])
    rivals = texts.map(text => retyping(ann, id, text))
    statuses =
      simulate(only: [], () => tasks.map_index(2, i => report(ann, id, rivals[i]).status()))
    expect statuses.sorted() == [201, 409]
    expect ann.get("/entries/{id}").text_at("report.corrected")
      == texts[if statuses[0] == 201 { 0 } else { 1 }]
  })
}
