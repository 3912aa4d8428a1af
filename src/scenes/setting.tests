// Setting a trial, and the examiner's key.
import server/scenarios { anonymous, start }
import ../main
import ../samples
import ./steps {
  admit, as_cells, close, examiner_key, finalize, new_trial, refusal, retype, set_trial, sign_up,
  with_server,
}

test "a trial needs six-dot cells, some mistakes and a closing time to come" with scenarios {
  with_server(() => {
    eve = sign_up("eve")
    expect eve.post("/trials", new_trial()).status() == 201
    expect anonymous().post("/trials", new_trial()).status() == 401
    expect eve.post("/trials", new_trial(as_cells("{samples.fox}⣿"))).text_at("field") == "passage"
    expect eve.post("/trials", new_trial(per_kind: 0)).text_at("field") == "mistakes_per_kind"
    expect refusal(eve.post("/trials", new_trial(closes_at: "2027-03-01T08:00:00Z")))
      == "400 already_past"

    longest = "⠓⠑⠗⠑ ".repeat(1_000)
    expect eve.post("/trials", new_trial(as_cells(longest))).status() == 201
    expect refusal(eve.post("/trials", new_trial(as_cells("{longest}⠁")))) == "400 too_long"
  })
}

test "a passage without room for its mistakes is refused, with the reason" with scenarios {
  with_server(() => {
    reply = sign_up("eve").post("/trials", new_trial(per_kind: 5))
    expect refusal(reply) == "400 too_short"
    expect reply.contains("15 words have to be able to take a missing_space, and only 14 can")
  })
}

test "a stranger can't set a trial" with scenarios {
  with_server(() => {
    stranger = sign_up("mal")
    expect refusal(stranger.post("/trials", new_trial(key: none))) == "403 not_an_examiner"
    expect stranger.get("/trials").int_at("trials.size") == 0
  })
}

test "a wrong key is refused ahead of the passage and the closing time, and stores nothing"
    with scenarios {
  with_server(() => {
    eve = sign_up("eve")
    expect eve.post("/trials", new_trial()).status() == 201
    wrong: List<Text?> = [none, "", "a-long-examiner-kez", "a-long-examiner-ke", "{examiner_key} "]
    for key in wrong {
      for cells in [samples.fox, "⠁", "print", "⠓⠑⠗⠑ ".repeat(1_001)] {
        expect refusal(eve.post("/trials", new_trial(as_cells(cells), key: key)))
          == "403 not_an_examiner"
      }

      past = new_trial(closes_at: "2027-03-01T08:00:00Z", key: key)
      expect refusal(eve.post("/trials", past)) == "403 not_an_examiner"
    }

    expect eve.get("/trials").int_at("trials.size") == 1
  })
}

test "a key of under 16 characters stops the server before it touches its data" with scenarios {
  scenarios.run(main.main, autostart: false, () => {
    for short in ["x", "short", "fifteen-letters", "⠁".repeat(15)] {
      ended = scenarios.run_command("EXAMINER_KEY={short} DATA=data")
      expect ended.exit_code == 2
      expect ended.stderr.contains("EXAMINER_KEY: must have at least 16 characters")
      expect scenarios.count_writes_containing("") == 0
    }

    start(["EXAMINER_KEY=just-16-letters!"])
    expect scenarios.count_writes_containing("") > 0
    expect sign_up("eve").post("/trials", new_trial(key: "just-16-letters!")).status() == 201
  })
}

test "when the key is changed or taken away, only the trials that are already set go on"
    with scenarios {
  with_server(() => {
    eve = sign_up("eve")
    id = set_trial(eve)
    scenarios.send_sigterm()
    expect scenarios.run_command("EXAMINER_KEY=short").exit_code == 2

    start(["EXAMINER_KEY={each("", "another-examiner-key")}"])
    offered: List<Text?> = [none, "", examiner_key]
    for key in offered {
      expect refusal(eve.post("/trials", new_trial(key: key))) == "403 not_an_examiner"
    }

    expect retype(admit(eve, id, "ann"), id, samples.fox).status() == 201
    expect close(eve, id).text_at("stage") == "review"
    expect finalize(eve, id).text_at("stage") == "final"
  })
}

test "if the key was never set, nobody can set a trial" with scenarios {
  scenarios.run(main.main, () => {
    key: Text? = each(none, "", examiner_key)
    expect refusal(sign_up("eve").post("/trials", new_trial(key: key))) == "403 not_an_examiner"
  })
}
