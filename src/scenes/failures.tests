// Races, crashes and disk faults.
import tasks
import server/scenarios { start, wait }
import ../samples
import ./steps {
  admit, admit_with_code, close, correction, counts, enter, finalize, invite, new_trial, refusal,
  report, results, retype, set_trial, sign_up, with_server, withdraw,
}

// A perfect report on the usual passage. `retype` would first fetch the copy, and that could fail.
fn perfect() -> List<Text> { [correction(0, samples.fox.char_count(), samples.fox)] }

test "a report that arrives just as the trial closes is either marked or refused" with scenarios {
  with_server(() => {
    eve = sign_up("eve")
    closes_at = Moment.from_ms((Clock.now() + 1m).ms())
    id = set_trial(eve, new_trial(closes_at: "{closes_at}"))
    candidates = ["ann", "bo", "cy"].map(name => admit(eve, id, name))
    wait(closes_at - Clock.now() - 1s)
    statuses = simulate(only: [], () => tasks.map_index(3, i => {
      wait(closes_at - Clock.now() + 2ms * (i - 1))
      report(candidates[i], id, perfect()).status()
    }))

    wait(5s)
    closed = eve.get("/trials/{id}")
    expect statuses.all(status => status == 201 or status == 409) and statuses[2] == 409
    expect closed.text_at("stage") == "review"
    expect closed.body.count(`"score":8`) == statuses.count(status => status == 201)
  })
}

// This runs many times, with a crash, a power loss, a full disk or a failed sync at each write.
test "whatever fails, a report that was acknowledged is kept and is marked in full" with scenarios {
  with_server(() => {
    eve = sign_up("eve")
    id = set_trial(eve)
    candidates = [admit(eve, id, "ann"), admit(eve, id, "bo")]
    replies = simulate(() => {
      sent = tasks.map_index(2, i => report(candidates[i], id, perfect()))
      _ = close(eve, id)
      _ = finalize(eve, id)
      sent
    })

    for i, reply in replies {
      retry = report(candidates[i], id, perfect())
      if reply.end is :status(201) { expect refusal(retry) == "409 already_sealed" }
    }

    _ = close(eve, id)
    _ = finalize(eve, id)
    final = eve.get("/trials/{id}")
    expect final.text_at("stage") == "final"
    expect [0, 1].map(i => final.int_at("candidates.{i}.marks.score")) == [8, 8]
  })
}

test "an entry or a report that races its withdrawal is either counted by then or refused"
    with scenarios {
  with_server(() => {
    (eve, cy) = (sign_up("eve"), sign_up("cy"))
    id = set_trial(eve)
    (ann, (bob, bobs)) = (admit(eve, id, "ann"), admit_with_code(eve, id, "bob"))
    cys = invite(eve, id).text_at("code")
    replies = simulate(only: [], () => tasks.map_index(5, i => match i {
      0 => report(bob, id, perfect())
      1 => withdraw(eve, id, bobs)
      2 => withdraw(eve, id, cys)
      3 => enter(cy, cys)
      else => close(eve, id)
    }))

    (reported, entered) = (replies[1].int_at("reported"), replies[2].int_at("entered"))
    expect replies[0].status() == if reported == 1 { 201 } else { 409 }
    expect replies[3].status() == if entered == 3 { 201 } else { 404 }
    expect refusal(replies[4]) == "409 reports_due"
    expect counts(eve.get("/trials/{id}")) == [3, entered, reported, 2]

    expect retype(ann, id, samples.fox).status() == 201
    _ = close(eve, id)
    expect results(finalize(eve, id)) == ["ann Smith: 8"]
  })
}

test "whatever fails, a withdrawal that was acknowledged is kept" with scenarios {
  with_server(() => {
    eve = sign_up("eve")
    id = set_trial(eve)
    (ann, code) = admit_with_code(eve, id, "ann")
    reply = simulate(() => withdraw(eve, id, code))
    scenarios.power_loss()
    start([])
    if reply.end is :status(200) { expect refusal(report(ann, id, [])) == "409 withdrawn" }
    expect counts(withdraw(eve, id, code)) == [1, 1, 0, 1]
  })
}
