import keys
import tasks
import server/scenarios { Reply, TestClient }
import ./call { timed }
import ./main { add_account, admin, test_keys, with_server }

with scenarios
with Keys, keys.KeyChecks = test_keys()

pub fn send(client: TestClient, id: Str, calls: [Call]) -> Reply {
  client.post("/requests/{id}/calls", json.object().put("calls", copy calls).finish())
}

test "a request is incomplete until its last parent arrives" {
  with_server(() => {
    (collector, engineer) = (add_account(:collector), add_account(:engineer))
    expect engineer.get("/requests/r").status() == 404

    _ = send(collector, "r", [timed("keys", "drm", 20, 90), timed("play", none, 0, 90)])
    partial = engineer.get("/requests/r")
    expect partial.text_at("status") == "incomplete" and partial.int_at("chain.size") == 0
    expect partial.json_at("missing_parents") == `["drm"]`

    expect send(collector, "r", [timed("drm", "play", 0, 90)]).text_at("status") == "complete"
    whole = engineer.get("/requests/r")
    expect whole.int_at("duration_us") == 90 and whole.int_at("chain.size") == 2
    expect whole.json_at("chain.1")
      == `{"call_id":"keys","team":"keys","operation":"keys","start_us":20,"end_us":90}`
  })
}

test "a second root makes a request invalid" {
  with_server(() => {
    _ = send(admin(), "r", [timed("a", none, 0, 9), timed("b", none, 0, 9)])
    reply = admin().get("/requests/r")
    expect reply.text_at("status") == "invalid" and reply.text_at("flaw") == "several_roots"
  })
}

test "a repeated call counts once, and a changed one refuses its whole upload" {
  with_server(() => {
    root = timed("play", none, 0, 90)
    expect send(admin(), "r", [root, root]).int_at("added") == 1
    expect send(admin(), "r", [root]).int_at("added") == 0
    expect send(admin(), "other", [root]).int_at("added") == 1

    refused = send(admin(), "r", [timed("drm", "play", 0, 9), timed("play", none, 0, 91)])
    expect refused.status() == 409 and refused.contains("calls[1]")
    expect admin().get("/requests/r").int_at("call_count") == 1
  })
}

test "a malformed call is refused" {
  with_server(() => {
    for fields in [
      `"id":"a","start_us":5,"end_us":4`,
      `"id":"a","start_us":-1,"end_us":4`,
      `"id":"a","start_us":0,"end_us":9007199254740992`,
      `"id":"a","start_us":0.5,"end_us":4`,
      `"id":"","start_us":0,"end_us":4`,
      `"id":"a\u0000","start_us":0,"end_us":4`,
    ] {
      body = `{"calls":[{"team":"t","operation":"o",` + fields + `}]}`
      expect admin().post("/requests/r/calls", body).status() == 400
    }

    expect send(admin(), "r", []).status() == 400
    expect admin().get("/requests/r").status() == 404
  })
}

test "uploads to one request at the same time take turns" {
  with_server(() => {
    counts = tasks.map_index(4, i => {
      send(admin(), "r", [timed("play", none, 0, 9), timed("c{i}", "play", 0, 9)])
        .int_at("call_count")
    })

    expect counts.sorted() == [2, 3, 4, 5]
  })
}
