// Listing the trials that a member has set or entered.
import server/scenarios
import ./steps { admit, set_trial, sign_up, with_server }

test "a member lists the trials that they set, and those that they entered" with scenarios {
  with_server(() => {
    eve = sign_up("eve")
    (older, newer) = (set_trial(eve), set_trial(eve))
    ann = admit(eve, older, "ann")
    first = eve.get("/trials?limit=1")
    expect first.text_at("trials.0.id") == newer
    expect eve.get("/trials?from={first.text_at("next")}").text_at("trials.0.id") == older

    entered = ann.get("/entries")
    expect entered.int_at("trials.size") == 1 and entered.text_at("trials.0.id") == older
    expect ann.get("/trials").int_at("trials.size") == 0
      and eve.get("/entries").int_at("trials.size") == 0
  })
}
