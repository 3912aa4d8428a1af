// What the server mustn't give away. A test in `two_worlds` runs twice, with a secret changed, and
// fails if anything that an outsider is sent differs.
import json
import server/scenarios { Reply, TestClient, anonymous, day, start, wait }
import server/two_worlds
import ../samples
import ./steps {
  admit, as_cells, as_file, close, counts, enter, examiner_key, finalize, invite, new_trial,
  refusal, report, retype, set_trial, sign_up, with_server, withdraw,
}

// Enters a trial and hands in a perfect report.
fn sit(candidate: TestClient, id: Str, code: Str, name: Str = "A Candidate") -> Reply {
  expect enter(candidate, code, name).status() == 201
  retype(candidate, id, samples.fox)
}

fn invite_many(examiner: TestClient, id: Str) -> Reply {
  for _ in 0..11 { expect invite(examiner, id).status() == 201 }
  invite(examiner, id)
}

test "until the marks are final, nobody else can tell who a candidate is" with scenarios {
  two_worlds.run(
    with_server,
    worlds => {
      (eve, ann) = (sign_up("eve"), sign_up("ann"))
      id = set_trial(eve)
      bo = admit(eve, id, "bo")
      code = invite(eve, id).text_at("code")
      _ = worlds.secretly_either(
        owner: ann,
        outsiders: [eve, bo, anonymous()],
        () => enter(ann, code, "Ann Archer"),
        () => enter(ann, code, "Ann Baker"),
      )

      _ = report(ann, id, [])
      _ = report(bo, id, [])
      expect close(eve, id).text_at("stage") == "review"
    },
    except: ["POST /trials/:id/finalize"],
  )
}

test "nobody else can tell which member entered, even one who was named in an earlier trial"
    with scenarios {
  two_worlds.run(
    with_server,
    worlds => {
      (eve, ann, cy) = (sign_up("eve"), sign_up("ann"), sign_up("cy"))
      earlier = set_trial(eve)
      _ = sit(ann, earlier, invite(eve, earlier).text_at("code"), "Ann Archer")
      _ = close(eve, earlier)
      expect finalize(eve, earlier).text_at("candidates.0.name") == "Ann Archer"

      id = set_trial(eve)
      (bo, code) = (admit(eve, id, "bo"), invite(eve, id).text_at("code"))
      _ = worlds.secretly_either(
        owner: ann,
        outsiders: [eve, bo, anonymous()],
        () => sit(ann, id, code, "Ann Archer"),
        () => sit(cy, id, code, "Cy Cooper"),
      )

      expect eve.get("/trials/{id}").int_at("reported") == 1
      _ = report(bo, id, [])
      expect close(eve, id).int_at("candidates.size") == 2
      expect [eve, bo, anonymous()].map(one => withdraw(one, id, code).status()) == [200, 404, 401]
    },
    except: ["POST /trials/:id/finalize"],
  )
}

// Eve sends the same number of invitations in each world, so she gets the same codes. But Ann's is
// the first of her trial's in one, and the last in the other. Eve's other codes change trials to
// make that so, and a withdrawal rightly tells her which trial a code is for.
test "the examiner can't tell which invitation an alias came from" with scenarios {
  two_worlds.run(
    with_server,
    worlds => {
      (eve, ann) = (sign_up("eve"), sign_up("ann"))
      (id, other) = (set_trial(eve), set_trial(eve))
      _ = worlds.secretly_either(
        owner: ann,
        outsiders: [eve],
        () => invite_many(eve, other),
        () => invite_many(eve, id),
      )

      _ = sit(ann, id, invite(eve, id).text_at("code"))
      _ = worlds.secretly_either(
        owner: ann,
        outsiders: [eve],
        () => invite_many(eve, id),
        () => invite_many(eve, other),
      )

      wait(day + 5s)
      expect eve.get("/trials/{id}").int_at("candidates.size") == 1
      expect refusal(close(eve, id)) == "409 closed"
    },
    except: ["POST /trials/:id/close", "POST /trials/:id/finalize", "POST /trials/:id/withdrawals"],
  )
}

test "the examiner first sees an alias at closing, and it's no part of the code" with scenarios {
  with_server(() => {
    eve = sign_up("eve")
    id = set_trial(eve)
    invitation = invite(eve, id)
    _ = sit(sign_up("ann"), id, invitation.text_at("code"))
    earlier = [invitation, eve.get("/trials/{id}"), eve.get("/trials")]
    alias = close(eve, id).text_at("candidates.0.alias")
    for reply in earlier {
      expect not reply.contains(alias[..8]) and not reply.contains(alias[8..])
    }
  })
}

// The examiner knows who was sent each code. If only one of them entered, that would name them.
test "trying a code doesn't tell the examiner whether it has been used" with scenarios {
  with_server(() => {
    (eve, ann, stranger) = (sign_up("eve"), sign_up("ann"), sign_up("cy"))
    id = set_trial(eve)
    accomplice = admit(eve, id, "bo")
    (used, unused) = (invite(eve, id).text_at("code"), invite(eve, id).text_at("code"))
    expect enter(ann, used).status() == 201
    for client in [eve, accomplice] {
      expect enter(client, used).body == enter(client, unused).body
    }

    wait(day)
    for client in [eve, accomplice, stranger] {
      expect enter(client, used).body == enter(client, unused).body
    }
  })
}

test "withdrawing a code doesn't tell anyone whether it has been used" with scenarios {
  two_worlds.run(with_server, worlds => {
    (eve, ann) = (sign_up("eve"), sign_up("ann"))
    id = set_trial(eve)
    bo = admit(eve, id, "bo")
    (first, second) = (invite(eve, id).text_at("code"), invite(eve, id).text_at("code"))
    _ = worlds.secretly_either(
      owner: ann,
      outsiders: [eve, bo, anonymous()],
      () => sit(ann, id, first),
      () => sit(ann, id, second),
    )

    expect counts(withdraw(eve, id, first)) == [3, 2, 1, 1]
    expect close(eve, id).status() == 409 and finalize(eve, id).status() == 409
  })
}

// The examiner knows whose code it is, so any change to a row would put a name to its alias.
test "until the marks are final, a withdrawal changes just one count in the examiner's view"
    with scenarios {
  with_server(() => {
    eve = sign_up("eve")
    id = set_trial(eve)
    codes = List.filled_by(4, _ => invite(eve, id).text_at("code"))
    for i in 0..2 { _ = sit(sign_up("ann{i}"), id, codes[i]) }
    _ = enter(sign_up("bo"), codes[2])
    wait(day + 5s)
    review = eve.get("/trials/{id}")
    expect review.int_at("candidates.size") == 3
    for i, code in codes {
      expect withdraw(eve, id, code).body
        == review.body.replace(`"withdrawn":0`, `"withdrawn":` + "{i + 1}")
    }
  })
}

test "until closing, nobody else can tell what a report says" with scenarios {
  two_worlds.run(with_server, worlds => {
    eve = sign_up("eve")
    id = set_trial(eve)
    (ann, bo) = (admit(eve, id, "ann"), admit(eve, id, "bo"))
    _ = invite(eve, id)  // This keeps the trial from being closed early.
    _ = worlds.secretly_either(
      owner: ann,
      outsiders: [eve, bo, anonymous()],
      () => retype(ann, id, samples.fox),
      () => retype(ann, id, "⠁"),
    )

    expect close(eve, id).status() == 409 and finalize(eve, id).status() == 409
  })
}

test "the examiner's key is in no reply, log or file, whatever is wrong with the request"
    with scenarios {
  with_server(() => {
    eve = sign_up("eve").with_header("idempotency-key", "first")
    quoted = json.quote(examiner_key)
    bodies = [
      new_trial(as_cells("⠁")),
      new_trial(as_cells("print")),
      new_trial(as_file("\t")),
      new_trial(as_file(width: 19)),
      new_trial(per_kind: 0),
      new_trial(key: "{examiner_key}!"),
      new_trial().replace(quoted, "[{quoted}]"),
      new_trial().replace(quoted, examiner_key),
      new_trial().replace("examiner_key", "key"),
      new_trial().trim_suffix("}"),
      new_trial(),
      new_trial(title: "Another"),
    ]

    replies = bodies.map(body => eve.post("/trials", body))
    expect replies.map(reply => reply.status())
      == [400, 400, 400, 400, 400, 403, 400, 400, 400, 400, 201, 409]
    views = [eve.get("/trials"), eve.get("/trials/{replies[10].text_at("id")}")]
    expect (replies + views).all(reply => not reply.contains(examiner_key))

    scenarios.send_sigterm()
    expect scenarios.Checkpoint {}.places_reached(examiner_key).is_empty()
    expect scenarios.Checkpoint {}.was_logged("POST /trials")
    expect scenarios.count_writes_containing(examiner_key) == 0
    expect scenarios.count_writes_containing("Spring trial") > 0
  })
}

// If the saved hash of the request covered the key, the last repeat would get 409 key_reused.
test "a repeated request needs the key too, and nothing that's saved for it depends on the key"
    with scenarios {
  with_server(() => {
    eve = sign_up("eve").with_header("idempotency-key", "first")
    id = set_trial(eve)
    expect set_trial(eve) == id

    start(["EXAMINER_KEY=another-examiner-key"])
    expect refusal(eve.post("/trials", new_trial())) == "403 not_an_examiner"
    expect set_trial(eve, new_trial(key: "another-examiner-key")) == id
  })
}
