// Inviting candidates, and entering a trial.
import tasks
import server/scenarios { day, wait }
import ../braille
import ../samples
import ./steps { as_cells, enter, invite, new_trial, refusal, set_trial, sign_up, with_server }

test "only the examiner invites, and only until closing" with scenarios {
  with_server(() => {
    (eve, ann) = (sign_up("eve"), sign_up("ann"))
    id = set_trial(eve)
    expect invite(eve, id).text_at("code") != invite(eve, id).text_at("code")
    expect invite(ann, id).status() == 404
    wait(day)
    expect refusal(invite(eve, id)) == "409 closed"
  })
}

test "an invitation that's asked for twice with one idempotency key is made once, and shown once"
    with scenarios {
  with_server(() => {
    eve = sign_up("eve")
    id = set_trial(eve)
    retrying = eve.with_header("idempotency-key", "first")
    (first, second) = (invite(retrying, id), invite(retrying, id))
    expect first.status() == 201 and refusal(second) == "409 already_done"
    expect not second.contains(first.text_at("code")) and not second.body.contains(`"code"`)
    expect eve.get("/trials/{id}").int_at("invited") == 1
  })
}

test "invitations stop at 200, or when the passage has no new copy left" with scenarios {
  with_server(() => {
    eve = sign_up("eve")
    (roomy, tiny) = (set_trial(eve), set_trial(eve, new_trial(as_cells("⠑ ⠑ ⠑ ⠑ ⠑"))))
    for _ in 0..200 { expect invite(eve, roomy).status() == 201 }
    expect refusal(invite(eve, roomy)) == "409 full"

    // It has just 24 copies.
    for _ in 0..24 { expect invite(eve, tiny).status() == 201 }
    expect refusal(invite(eve, tiny)) == "409 no_more_copies"
  })
}

test "a candidate gets one copy, which is theirs alone" with scenarios {
  with_server(() => {
    (eve, ann, bo) = (sign_up("eve"), sign_up("ann"), sign_up("bo"))
    id = set_trial(eve)
    (first, second) = (invite(eve, id).text_at("code"), invite(eve, id).text_at("code"))
    anns = enter(ann, first).text_at("passage")
    expect anns != braille.text(braille.cells(samples.fox))
    expect ann.get("/entries/{id}").text_at("passage") == anns
    expect bo.get("/entries/{id}").status() == 404 and eve.get("/entries/{id}").status() == 404

    expect refusal(enter(ann, second)) == "409 already_entered"
    expect refusal(enter(eve, second)) == "403 own_trial"
    expect enter(bo, first).status() == 404
    expect enter(bo, second).text_at("passage") != anns
  })
}

test "an invitation lapses at closing" with scenarios {
  with_server(() => {
    (eve, ann) = (sign_up("eve"), sign_up("ann"))
    code = invite(eve, set_trial(eve)).text_at("code")
    wait(day)
    expect refusal(enter(ann, code)) == "409 closed"
  })
}

test "when two people use one code at once, only one gets in" with scenarios {
  with_server(() => {
    eve = sign_up("eve")
    rivals = [sign_up("ann"), sign_up("bo")]
    code = invite(eve, set_trial(eve)).text_at("code")
    statuses = simulate(only: [], () => tasks.map_index(2, i => enter(rivals[i], code).status()))
    expect statuses.sorted() == [201, 404]
  })
}
