import keys
import tasks
import server/scenarios { Reply, TestClient, anonymous, wait }
import server/test_db
import ./helpers/calls { timed }
import ./helpers/locks { request_lock, while_crowded }
import ./helpers/samples { bad_byte, odd_names }
import ./helpers/service { add_account, admin, send, tamper, test_keys, with_server }

with scenarios
with Keys, keys.KeyChecks = test_keys()

fn saved_blame() -> Text {
  test_db.rows("select team || '/' || operation || '=' || delay_us from blame order by team")
    .filter_map(cells => cells[0])
    .join(" ")
}

test "a request is incomplete until its last parent arrives" {
  with_server(() => {
    (collector, engineer) = (add_account(:collector), add_account(:engineer))
    expect engineer.get("/requests/r").status() == 404

    _ = send(collector, "r", [timed("keys", "drm", 20, 90), timed("play", none, 0, 90)])
    partial = engineer.get("/requests/r")
    expect partial.text_at("status") == "incomplete" and partial.int_at("chain.size") == 0
    expect partial.json_at("missing_parents") == `["drm"]`

    expect send(collector, "r", [timed("drm", "play", 0, 90)]).text_at("status") == "complete"
    whole = engineer.get("/requests/r")
    expect whole.int_at("duration_us") == 90 and whole.int_at("chain.size") == 2
    expect whole.json_at("chain.1")
      == `{"call_id":"keys","team":"keys_team","operation":"keys_op","start_us":20,"end_us":90}`
  })
}

test "a second root makes a request invalid" {
  with_server(() => {
    _ = send(admin(), "r", [timed("a", none, 0, 9), timed("b", none, 0, 9)])
    reply = admin().get("/requests/r")
    expect reply.text_at("status") == "invalid" and reply.text_at("flaw") == "several_roots"
  })
}

test "a repeated call counts once, and a changed one refuses its whole upload" {
  with_server(() => {
    root = timed("play", none, 0, 90)
    expect send(admin(), "r", [root, root]).int_at("added") == 1
    expect send(admin(), "r", [root]).int_at("added") == 0
    expect send(admin(), "other", [root]).int_at("added") == 1

    refused = send(admin(), "r", [timed("drm", "play", 0, 9), timed("play", none, 0, 91)])
    expect refused.status() == 409 and refused.contains("calls[1]")
    expect admin().get("/requests/r").int_at("call_count") == 1
  })
}

test "a malformed call is refused" {
  with_server(() => {
    for fields in [
      `"id":"a","start_us":5,"end_us":4`,
      `"id":"a","start_us":-1,"end_us":4`,
      `"id":"a","start_us":0,"end_us":9007199254740992`,
      `"id":"a","start_us":0.5,"end_us":4`,
      `"id":"","start_us":0,"end_us":4`,
      `"id":"a\u0000","start_us":0,"end_us":4`,
    ] {
      body = `{"calls":[{"team":"t","operation":"o",` + fields + `}]}`
      expect admin().post("/requests/r/calls", body).status() == 400
    }

    expect send(admin(), "r", []).status() == 400
    expect admin().get("/requests/r").status() == 404
  })
}

test "an upload to an id that a request can't have gets 400, and not 404" {
  with_server(() => {
    root = timed("play", none, 0, 9)
    expect send(admin(), "x".repeat(200), [root]).status() == 200
    for id in ["x".repeat(201), "%EF%BF%BD"] {
      expect (id, send(admin(), id, [root]).status()) == (id, 400)
      expect send(anonymous(), id, [root]).status() == 401
      expect send(add_account(:engineer), id, [root]).status() == 403
    }
  })
}

// As NOTES.md has it.
fn is_request_id(id: Str) -> Bool {
  parts = id.replace("\\", ";").split(';').list()
  1 <= id.size <= 200
    and id != bad_byte
    and not id.bytes.any(byte => byte == '/' or byte < ' ' or byte == 0x7f)
    and not parts.has(".")
    and not parts.has("..")
}

test "an upload gets 400 for just the ids that are ruled out, and any other can be read back" {
  set_time_limit(5m)
  with_server(() => {
    for id in odd_names() + ["é".repeat(100), "é".repeat(100) + "x", "x".repeat(4000)] {
      upload = send(admin(), id.percent_encode(), [timed("play", none, 0, 9)])
      expect (id, upload.status()) == (id, if is_request_id(id) { 200 } else { 400 })
      if is_request_id(id) {
        expect admin().get("/requests/{id.percent_encode()}").text_at("id") == id
      }
    }
  })
}

test "uploads to one request at the same time take turns" {
  with_server(() => {
    counts = tasks.map_index(4, i => {
      send(admin(), "r", [timed("play", none, 0, 9), timed("c{i}", "play", 0, 9)])
        .int_at("call_count")
    })

    expect counts.sorted() == [2, 3, 4, 5]
    expect saved_blame() == "c0_team/c0_op=9"
  })
}

test "a late call replaces the blame, and a late orphan takes it away" {
  with_server(() => {
    _ = send(admin(), "r", [timed("play", none, 0, 90)])
    expect saved_blame() == "play_team/play_op=90"
    _ = send(admin(), "r", [timed("drm", "play", 10, 80)])
    expect saved_blame() == "drm_team/drm_op=70 play_team/play_op=20"
    _ = send(admin(), "r", [timed("disk", "lost", 20, 30)])
    expect saved_blame() == ""
  })
}

test "whatever fails, an upload is saved whole or not at all, and can be sent again" {
  set_time_limit(5m)
  with_server(() => {
    _ = send(admin(), "r", [timed("play", none, 0, 90)])
    late = [timed("drm", "play", 10, 80)]
    reply = simulate(() => send(admin(), "r", late))

    is_saved = test_db.rows("select id from call").size == 2
    expect is_saved or reply.end is not :status(200)
    with_late = "drm_team/drm_op=70 play_team/play_op=20"
    expect saved_blame() == if is_saved { with_late } else { "play_team/play_op=90" }

    expect send(admin(), "r", late).int_at("call_count") == 2
    expect saved_blame() == with_late
  })
}

test "once a token has been replaced, no upload that was waiting with it is saved" {
  with_server(() => {
    collector = add_account(:collector)
    _ = send(collector, "r", [timed("play", none, 0, 90)])
    (_, when_replaced) = while_crowded(
      request_lock("r"),
      3s,
      2,
      i => send(collector, "r", [timed("c{i}", "play", 10, 80)]),
      () => {
        expect admin().post("/accounts/2/token", "").status() == 201
        admin().get("/requests/r").body
      },
    )

    expect admin().get("/requests/r").body == when_replaced
  })
}

test "uploads that wait for one request don't hold up those to another" {
  with_server(() => {
    collector = add_account(:collector)
    root = timed("play", none, 0, 90)
    _ = send(collector, "r", [root])
    _ = while_crowded(
      request_lock("r"),
      10s,
      20,
      i => {
        expect send(collector, "r", [timed("c{i}", "play", 10, 80)]).status() == 200
      },
      () => {
        expect send(collector.with_timeout(1s), "other", [root]).end is :status(200)
      },
    )

    expect admin().get("/requests/r").int_at("call_count") == 21
  })
}

// The larger crowd is more than the server runs at once by default.
test "however many uploads wait for one request, the same caller's other calls are served" {
  set_time_limit(5m)
  crowd = each(20, 600)
  with_server(() => {
    root = timed("play", none, 0, 90)
    _ = send(admin(), "r", [root])
    _ = while_crowded(
      request_lock("r"),
      10s,
      crowd,
      _ => { expect send(admin(), "r", [root]).status() == 200 },
      () => {
        hurried = admin().with_timeout(1s)
        expect send(hurried, "other", [root]).end is :status(200)
        for path in ["/requests", "/requests/r", "/teams", "/releases"] {
          expect hurried.get(path).end is :status(200)
        }

        expect hurried.post("/accounts", `{"name":"new","role":"engineer"}`).end is :status(201)
      },
    )
  })
}

test "the database refuses blame that doesn't add up" {
  with_server(() => {
    _ = send(admin(), "r", [timed("play", none, 0, 90)])
    expect tamper("update blame set delay_us = 89") fails error.Error { status: 500, .. }
    expect saved_blame() == "play_team/play_op=90"
  })
}

test "the database refuses blame that starts at another time than its request" {
  with_server(() => {
    _ = send(admin(), "r", [timed("play", none, 0, 90), timed("drm", "play", 10, 80)])
    expect tamper(
      "update blame set started_at = started_at + '1 us' where team = 'drm_team'"
    ) fails error.Error { cause: :foreign_key("blame_starts_with_request"), .. }
    expect tamper(
      "update request set started_at = started_at - interval '1 us'"
    ) fails error.Error { cause: :foreign_key("blame_starts_with_request"), .. }
  })
}

test "requests are listed newest first, and by status or duration" {
  with_server(() => {
    _ = send(admin(), "slow", [timed("play", none, 0, 90)])
    _ = send(admin(), "partial", [timed("drm", "play", 10, 900)])
    _ = send(admin(), "quick", [timed("play", none, 20, 30)])

    first = admin().get("/requests?limit=2")
    expect first.text_at("items.0.id") == "quick" and first.text_at("items.1.id") == "partial"

    for (query, id) in [
      ("after={first.text_at("next")}", "slow"),
      ("status=incomplete", "partial"),
      ("min_duration_us=90", "slow"),
    ] {
      page = admin().get("/requests?{query}")
      expect page.int_at("items.size") == 1 and page.text_at("items.0.id") == id
    }
  })
}
