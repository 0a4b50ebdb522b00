// Tests of tokens. Those of roles are in main.tests.
import keys
import tasks
import server/scenarios { Reply, TestClient, anonymous, wait }
import ./helpers/calls { timed }
import ./helpers/locks { while_crowded }
import ./helpers/samples { sample_calls, with_one_request }
import ./helpers/service { add_account, admin, send, tamper, test_keys, with_server, with_token }

with scenarios
with Keys, keys.KeyChecks = test_keys()

// ## Issuing and ending them

test "only admins hand out tokens, and a new token ends the last one" {
  with_server(() => {
    engineer = add_account(:engineer)
    expect anonymous().post("/accounts/2/token", "").status() == 401
    expect engineer.post("/accounts/2/token", "").status() == 403
    expect admin().post("/accounts/2/token", "").status() == 201
    expect engineer.post("/accounts/2/token", "").status() == 401
  })
}

test "an admin can replace the token that they call with" {
  with_server(() => {
    leaver = add_account(:admin)
    issued = leaver.post("/accounts/2/token", "")
    expect issued.status() == 201
    expect leaver.get("/releases").status() == 401
    expect with_token("successor", issued.text_at("token")).get("/releases").status() == 200
  })
}

test "an account that doesn't exist gets no token" {
  with_server(() => {
    expect admin().post("/accounts/99/token", "").status() == 404
  })
}

test "README.md's statement ends every issued token, and new ones can then be issued" {
  with_server(() => {
    first = with_token("first", admin().post("/accounts/1/token", "").text_at("token"))
    intruders = [first, add_account(:admin), add_account(:engineer)]
    for client in intruders { expect client.get("/teams").status() == 200 }

    tamper("update account set token_hash = null")
    fresh = with_token("fresh", admin().post("/accounts/3/token", "").text_at("token"))
    expect fresh.get("/teams").status() == 200
    for client in intruders { expect client.get("/teams").status() == 401 }
  })
}

test "an admin whose token has ended can't issue a new one from a call that they held open" {
  with_server(() => {
    leaver = add_account(:admin)
    (held, _) = tasks.all(
      () => leaver.with_slow_body(1s).post("/accounts/2/token", "    "),
      () => {
        wait(500ms)
        expect admin().post("/accounts/2/token", "").status() == 201
      },
    )

    expect held.status() == 401
  })
}

test "no route serves a call whose token was replaced while its body was arriving" {
  with_server(() => {
    for i, (role, method, path, body) in sample_calls() {
      leaver = add_account(role).with_slow_body(1s)
      (held, _) = tasks.all(
        () => leaver.call(method, path, body),
        () => {
          wait(500ms)
          expect admin().post("/accounts/{2 + i}/token", "").status() == 201
        },
      )

      expect held.status() == 401
    }
  })
}

// ## While a replacement waits for a report that's using the old token

// Account 2's report runs from 1 s to 10 s, and its token's replacement is asked for at 2 s.
// `meanwhile` begins at 3 s.
fn while_replacing(leaver: TestClient, meanwhile: concurrent fn()) {
  (reports, (issued, _)) = while_crowded(
    "lock table release",
    10s,
    1,
    _ => leaver.get("/releases/1/teams?slowest=90"),
    () => tasks.all(
      () => admin().post("/accounts/2/token", ""),
      () => {
        wait(1s)
        meanwhile()
      },
    ),
  )

  expect reports[0].status() == 200 and issued.status() == 201
  expect with_token("successor", issued.text_at("token")).get("/requests/r1").status() == 200
  expect leaver.get("/requests/r1").status() == 401
}

fn read_at_once(client: TestClient, count: Int) -> List<Reply> {
  tasks.map_index(count, i => client.get(["/requests/r1", "/requests", "/releases"][i % 3]))
}

test "reads with a token that's being replaced hold up no other account" {
  with_one_request(() => {
    leaver = add_account(:engineer)
    (collector, engineer) = (add_account(:collector), add_account(:engineer))
    while_replacing(leaver, () => {
      _ = tasks.all(
        () => read_at_once(leaver, 60),
        () => {
          wait(1s)
          expect send(collector.with_timeout(1s), "new", [timed("play", none, 0, 9)]).end
            is :status(200)
          expect engineer.with_timeout(1s).get("/requests/r1").end is :status(200)
        },
      )
    })
  })
}

test "reads that arrive while their token is being replaced get 401" {
  count = each(3, 60)
  with_one_request(() => {
    leaver = add_account(:engineer)
    while_replacing(leaver, () => {
      expect read_at_once(leaver, count).map(reply => reply.status()) == List.filled(count, 401)
    })
  })
}

// Each call is answered within a second. Request 1 is the one that the sample calls upload to.
fn check_is_served(bystander: TestClient, paths: [Str] = ["/requests", "/requests/r1", "/teams"]) {
  hurried = bystander.with_timeout(1s)
  expect send(hurried, "1", [timed("play", none, 0, 9)]).end is :status(200)
  for path in paths { expect (path, hurried.get(path).end) == (path, :status(200)) }
}

// Sends `count` of the calls with an admin's token that's being replaced.
fn check_crowd(calls: [(Role, Str, Str, Str)], count: Int) {
  with_one_request(() => {
    (leaver, bystander) = (add_account(:admin), add_account(:admin))
    while_replacing(leaver, () => {
      _ = tasks.all(
        () => tasks.map_index(count, i => {
          (_, method, path, body) = calls[i % calls.size]
          expect (method, path, leaver.call(method, path, body).status()) == (method, path, 401)
        }),
        () => {
          wait(1s)
          check_is_served(bystander)
        },
      )
    })
  })
}

test "on any route, calls with a token that's being replaced get 401, and hold up nobody" {
  set_time_limit(5m)
  check_crowd([sample_calls()[each(0..sample_calls().size)]], 20)
}

test "so do more of them than the server runs at once" {
  set_time_limit(5m)
  check_crowd(sample_calls(), 1400)
}

// Six is as many reports as run at once.
test "however often busy accounts' tokens are asked for, the replacements hold up nobody" {
  set_time_limit(5m)
  (accounts, times) = each((1, 20), (6, 1), (6, 4))
  with_one_request(() => {
    leavers = List.filled_by(accounts, _ => add_account(:engineer))
    bystander = add_account(:admin)
    (_, (issued, _)) = while_crowded(
      "lock table release",
      10s,
      accounts,
      i => { expect leavers[i].get("/releases/1/teams").status() == 200 },
      () => tasks.all(
        () => tasks.map_index(accounts * times, i => {
          admin().post("/accounts/{2 + i % accounts}/token", "").text_at("token")
        }),
        () => {
          wait(1s)
          for client in [bystander, admin()] {
            check_is_served(client, ["/requests", "/requests/r1"])
          }
        },
      ),
    )

    expect issued.count(token => with_token("successor", token).get("/requests").status() == 200)
      == accounts
  })
}

test "a replacement whose turn doesn't come gets 503, and the last token stays" {
  with_one_request(() => {
    engineer = add_account(:engineer)
    _ = while_crowded(
      "select pg_advisory_xact_lock_shared(2)",
      40s,
      2,
      _ => {
        expect admin().with_timeout(1m).post("/accounts/2/token", "").status() == 503
      },
      () => {},
    )

    expect engineer.get("/requests/r1").status() == 200
  })
}
