// These tests try every route of the real server, and find a new one by themselves. The tests of
// each feature are in scenes/.
import server/access_test { Customer }
import server/request_search
import server/scenarios { anonymous, as_user }
import ./scenes/steps {
  admit, as_file, close, correction, enter, finalize, invite, new_trial, report, set_trial, sign_up,
  with_server, withdraw,
}

fn set_up_customer(name: Str) -> Customer {
  examiner = sign_up(name)
  id = set_trial(examiner, new_trial(title: "{name}'s trial"))
  candidate = admit(examiner, id, "{name}2")
  _ = report(candidate, id, [correction(0, 1, "⠿")])
  _ = close(examiner, id)
  _ = finalize(examiner, id)

  // They swap parts in a second trial, which is set from a file and stays open.
  second = set_trial(candidate, new_trial(as_file(), title: "{name}'s second trial"))
  _ = enter(examiner, invite(candidate, second).text_at("code"), name)
  _ = withdraw(candidate, second, invite(candidate, second).text_at("code"))
  spare = as_user(name)
    .with_login(anonymous().post("/login", "name={name}&password={name}+password", :form))

  Customer {
    people: [examiner, candidate],
    leavers: [(spare, spare.new_request("POST", "/logout", ""))],
  }
}

// A stranger asks for a trial with no key, and with a guess, so the search has those to build on.
fn set_up_stranger(name: Str) -> Customer {
  stranger = sign_up(name)
  _ = stranger.post("/trials", new_trial(key: none))
  _ = stranger.post("/trials", new_trial(key: "a-guess"))
  Customer { people: [stranger] }
}

// The library's own tables, for accounts, sessions and the like, are named kit_….
fn with_nothing_stored(scenario: fn()) {
  with_server(() => {
    scenario()
    expect scenarios.stored_rows().filter(row => not row.table.starts_with("kit_")).size == 0
  })
}

test "each route keeps one examiner's trials from another's" with scenarios {
  set_time_limit(5m)
  access_test.run(with_server, set_up_customer, [:shared_input("POST /entries", "code")])
}

test "no sequence of requests breaks a rule" (seed: request_search.Seed) with scenarios {
  request_search.run(with_server, seed, set_up_customer)
}

test "whatever strangers send to any route, they store only their accounts" (
  seed: request_search.Seed,
) with scenarios {
  // These are searched too. Listing them says that it's no surprise if they never save.
  refused = [
    "POST /trials",
    "POST /trials/:id/invitations",
    "POST /trials/:id/withdrawals",
    "POST /trials/:id/close",
    "POST /trials/:id/finalize",
    "POST /entries",
    "POST /entries/:id/report",
  ]
  request_search.run(with_nothing_stored, seed, set_up_stranger, except: refused)
}
