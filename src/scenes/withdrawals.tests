// Withdrawing an invitation.
import server/scenarios { TestClient, day, kill, start, wait }
import ../samples
import ./steps {
  admit, admit_with_code, as_file, close, counts, enter, finalize, hand_in, invite, new_trial,
  refusal, report, results, retype, set_trial, sign_up, with_server, withdraw,
}

const true_file = "THE QUICK BROWN FOX\nJUMPS OVER THE LAZY DOG"

// Sets trials with OVIR for OVER, and has the candidates enter each, until none of them has a
// mistake in that word. Returns that trial's id, and their codes.
fn misspelled_trial(examiner: TestClient, candidates: [(TestClient, Str)]) -> (Text, List<Text>) {
  loop {
    id = set_trial(examiner, new_trial(as_file(true_file.replace("OVER", "OVIR"), none)))
    codes = candidates.map(_ => invite(examiner, id).text_at("code"))
    views = List.filled_by(codes.size, i => enter(candidates[i].0, codes[i], candidates[i].1))
    if views.all(view => view.text_at("brf").contains(" OVIR ")) { return (id, codes) }
  }
}

test "a code is withdrawn once, used or not, and only its candidate's view changes" with scenarios {
  with_server(() => {
    eve = sign_up("eve")
    id = set_trial(eve)
    (ann, (bob, used)) = (admit(eve, id, "ann"), admit_with_code(eve, id, "bob"))
    (unused, anns) = (invite(eve, id).text_at("code"), ann.get("/entries/{id}"))
    expect counts(eve.get("/trials/{id}")) == [3, 2, 0, 0]
    expect counts(withdraw(eve, id, unused)) == [3, 2, 0, 1]

    retrying = eve.with_header("idempotency-key", "first")
    view = withdraw(retrying, id, used)
    expect view.status() == 200 and counts(view) == [3, 2, 0, 2]
    for again in [withdraw(retrying, id, used), withdraw(eve, id, used), eve.get("/trials/{id}")] {
      expect again.status() == 200 and again.body == view.body
    }

    expect bob.get("/entries/{id}").json_at("is_withdrawn") == "true"
    expect anns.json_at("is_withdrawn") == "false" and ann.get("/entries/{id}").body == anns.body
    expect scenarios.count_writes_containing(used) == 0
  })
}

test "only the examiner withdraws a code, and only one of that trial's" with scenarios {
  with_server(() => {
    eve = sign_up("eve")
    (id, other) = (set_trial(eve, new_trial(as_file(true_file, none))), set_trial(eve))
    (ann, code) = admit_with_code(eve, id, "ann")
    made_up = withdraw(eve, id, each("0123456789abcdef0123456789abcdef", ""))
    for reply in [withdraw(eve, id, invite(eve, other).text_at("code")), withdraw(ann, id, code)] {
      expect reply.status() == 404 and reply.body == made_up.body
    }

    expect made_up.status() == 404 and eve.post("/trials/{id}/withdrawals", `{}`).status() == 400
    for trial in [id, other] { expect eve.get("/trials/{trial}").int_at("withdrawn") == 0 }
  })
}

test "a withdrawn code is refused just as a used one is, whoever tries it" with scenarios {
  with_server(() => {
    (eve, bob, cy) = (sign_up("eve"), sign_up("bob"), sign_up("cy"))
    id = set_trial(eve)
    ((ann, used), withdrawn) = (admit_with_code(eve, id, "ann"), invite(eve, id).text_at("code"))
    _ = withdraw(eve, id, withdrawn)
    for (client, status) in [(eve, 403), (ann, 409), (bob, 404)] {
      reply = enter(client, withdrawn)
      expect reply.status() == status and reply.body == enter(client, used).body
    }

    expect enter(bob, invite(eve, id).text_at("code")).json_at("is_withdrawn") == "false"
    _ = withdraw(eve, id, used)
    expect refusal(enter(ann, invite(eve, id).text_at("code"))) == "409 already_entered"

    wait(day)
    expect enter(cy, withdrawn).body == enter(cy, used).body
  })
}

test "a withdrawn candidate's report is refused, ahead of being late or a second one"
    with scenarios {
  with_server(() => {
    eve = sign_up("eve")
    id = set_trial(eve)
    (ann, code) = admit_with_code(eve, id, "ann")
    sealed = each(0, 1)
    if sealed == 1 { _ = report(ann, id, []) }
    _ = withdraw(eve, id, code)
    expect refusal(report(ann, id, [])) == "409 withdrawn"
    wait(day)
    expect refusal(report(ann, id, [])) == "409 withdrawn"
    expect counts(eve.get("/trials/{id}")) == [1, 1, sealed, 1]
  })
}

test "a trial with nobody left in it doesn't close early" with scenarios {
  with_server(() => {
    eve = sign_up("eve")
    id = set_trial(eve, new_trial(as_file(true_file, none)))
    _ = withdraw(eve, id, invite(eve, id).text_at("code"))
    expect refusal(close(eve, id)) == "409 reports_due"
    _ = hand_in(admit(eve, id, "bob"), id, true_file)
    expect close(eve, id).text_at("stage") == "review"
  })
}

test "nobody waits for a code that's withdrawn unused, and none is withdrawn once it's final"
    with scenarios {
  with_server(() => {
    eve = sign_up("eve")
    id = set_trial(eve, new_trial(as_file(true_file, none)))
    ((ann, anns), bob) = (admit_with_code(eve, id, "ann"), admit(eve, id, "bob"))
    cys = invite(eve, id).text_at("code")
    for candidate in [ann, bob] { _ = hand_in(candidate, id, true_file) }
    expect refusal(close(eve, id)) == "409 reports_due"

    view = withdraw(eve, id, cys)
    expect counts(view) == [3, 2, 2, 1] and view.text_at("stage") == "open"
    expect withdraw(eve, id, cys).body == view.body
    expect enter(sign_up("cy"), cys).status() == 404
    expect close(eve, id).text_at("stage") == "review"
    final = finalize(eve, id)
    expect results(final).sorted() == ["ann Smith: 8", "bob Smith: 8"]

    for code in [anns, cys] { expect refusal(withdraw(eve, id, code)) == "409 final" }
    expect withdraw(eve, id, "made-up").status() == 404 and withdraw(ann, id, anns).status() == 404
    expect eve.get("/trials/{id}").body == final.body
  })
}

test "a candidate who entered stays withdrawn after a restart, and isn't in the results"
    with scenarios {
  with_server(() => {
    eve = sign_up("eve")
    id = set_trial(eve, new_trial(as_file(true_file, none)))
    (ann, (bob, code)) = (admit(eve, id, "ann"), admit_with_code(eve, id, "bob"))
    _ = hand_in(ann, id, true_file)
    _ = withdraw(eve, id, code)

    kill()
    start([])
    expect [bob, ann].map(one => one.get("/entries/{id}").json_at("is_withdrawn"))
      == ["true", "false"]
    expect refusal(hand_in(bob, id, true_file)) == "409 withdrawn"
    expect close(eve, id).text_at("stage") == "review"
    expect results(finalize(eve, id)) == ["ann Smith: 8"]
  })
}

test "a withdrawn candidate's sealed report is marked and queried, but stands in for nobody's"
    with scenarios {
  with_server(() => {
    (eve, ann, bob, cy) = (sign_up("eve"), sign_up("ann"), sign_up("bob"), sign_up("cy"))
    (id, codes) = misspelled_trial(eve, [(ann, "Ann"), (bob, "Bob"), (cy, "Cy")])
    for candidate in [ann, bob] { _ = hand_in(candidate, id, true_file) }
    _ = withdraw(eve, id, codes[0])
    expect refusal(close(eve, id)) == "409 reports_due"

    expect hand_in(cy, id, true_file.replace("OVER", "OVIR")).status() == 201
    review = close(eve, id)
    expect review.int_at("queries.size") == 1 and review.int_at("queries.0.flagged_by") == 2
    expect review.int_at("candidates.size") == 3
    final = finalize(eve, id, [(review.int_at("queries.0.position"), "wrong")])
    expect results(final) == ["Bob: 9", "Cy: 8"]
    expect ann.get("/entries/{id}").int_at("result.marks.score") == 9
  })
}

test "a candidate who is withdrawn in review isn't in the results, but gets their own"
    with scenarios {
  with_server(() => {
    eve = sign_up("eve")
    id = set_trial(eve)
    (ann, (bob, code)) = (admit(eve, id, "ann"), admit_with_code(eve, id, "bob"))
    for candidate in [ann, bob] { _ = retype(candidate, id, samples.fox) }
    _ = close(eve, id)
    expect withdraw(eve, id, code).text_at("stage") == "review"
    expect results(finalize(eve, id)) == ["ann Smith: 8"]
    expect bob.get("/entries/{id}").int_at("result.marks.score") == 8
  })
}
