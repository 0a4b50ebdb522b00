// What happens while a token's replacement waits for a report that's using the old one.
import keys
import tasks
import server/scenarios { Reply, TestClient, wait }
import ./call { timed }
import ./main { add_account, admin, hold_lock, test_keys, with_token }
import ./requests { send, with_one_request }

with scenarios
with Keys, keys.KeyChecks = test_keys()

// Account 2's report runs from 1 s to 10 s, and its token's replacement is asked for at 2 s.
// `meanwhile` begins at 3 s.
fn while_replacing(leaver: TestClient, meanwhile: concurrent fn()) {
  (_, report, issued, _) = tasks.all(
    () => hold_lock("lock table release", 10s),
    () => {
      wait(1s)
      leaver.get("/releases/1/teams?slowest=90")
    },
    () => {
      wait(2s)
      admin().post("/accounts/2/token", "")
    },
    () => {
      wait(3s)
      meanwhile()
    },
  )

  expect report.status() == 200 and issued.status() == 201
  expect with_token("successor", issued.text_at("token")).get("/requests/r1").status() == 200
  expect leaver.get("/requests/r1").status() == 401
}

fn read_at_once(client: TestClient, count: Int) -> List<Reply> {
  tasks.map_index(count, i => client.get(["/requests/r1", "/requests", "/releases"][i % 3]))
}

test "reads with a token that's being replaced hold up no other account" {
  with_one_request(() => {
    leaver = add_account(:engineer)
    (collector, engineer) = (add_account(:collector), add_account(:engineer))
    while_replacing(leaver, () => {
      _ = tasks.all(
        () => read_at_once(leaver, 60),
        () => {
          wait(1s)
          expect send(collector.with_timeout(1s), "new", [timed("play", none, 0, 9)]).end
            is :status(200)
          expect engineer.with_timeout(1s).get("/requests/r1").end is :status(200)
        },
      )
    })
  })
}

test "reads that arrive while their token is being replaced get 401" {
  count = each(3, 60)
  with_one_request(() => {
    leaver = add_account(:engineer)
    while_replacing(leaver, () => {
      expect read_at_once(leaver, count).map(reply => reply.status()) == List.filled(count, 401)
    })
  })
}
