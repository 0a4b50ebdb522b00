import keys
import tasks
import server/scenarios { wait }
import ./call { Micros }
import ./helpers/calls { labeled, span, timed }
import ./helpers/locks { while_crowded }
import ./helpers/samples { hour_us, release_time, release_us }
import ./helpers/service {
  add_account, admin, post_release, record_release, send, test_keys, with_server,
}
import ./name { Name }

with scenarios
with Keys, keys.KeyChecks = test_keys()

test "an engineer records a release once" {
  with_server(() => {
    engineer = add_account(:engineer)
    body = `{"name":"drm 2.0","released_at":"2027-03-01T13:00:00+01:00"}`
    expect add_account(:collector).post("/releases", body).status() == 403
    expect engineer.post("/releases", body).text_at("released_at") == "2027-03-01T12:00:00.000Z"
    expect engineer.post("/releases", body).text_at("code") == "name_taken"
  })
}

test "a release's name has up to 200 bytes" {
  with_server(() => {
    for (name, status) in [("é".repeat(100), 201), ("€".repeat(67), 400)] {
      expect post_release(admin(), name, release_time).status() == status
    }
  })
}

// The player spends 100 µs of its own, and then waits for the team. Both operations are "start".
fn play(start_us: Micros, team: Name, delay_us: Micros) {
  end_us = start_us + 100 + delay_us
  calls = [
    labeled(timed("a", none, start_us, end_us), "player", "start"),
    labeled(timed("b", "a", start_us + 100, end_us), team, "start"),
  ]

  expect send(admin(), "r{start_us}", calls).status() == 200
}

test "releases are listed newest first, and a mistaken one can be deleted" {
  with_server(() => {
    (newer, older) = (record_release("2027-01-01T00:00:00Z"), record_release(release_time))
    expect admin().get("/releases").int_at("items.0.id") == newer
    expect admin().delete("/releases/{newer}").status() == 204
    expect admin().get("/releases").int_at("items.0.id") == older
    expect admin().get("/releases/{newer}/teams").status() == 404
  })
}

test "a release shows how each team's delay changed, whatever the traffic" {
  with_server(() => {
    id = record_release(release_time)
    play(release_us - 2, "drm", 100)
    play(release_us - 1, "cdn", 100)
    play(release_us, "drm", 300)
    _ = send(admin(), "partial", [timed("ads", "lost", release_us, release_us + 9000)])

    reply = admin().get("/releases/{id}/teams")
    expect reply.json_at("before")
      == `{"requests":2,"excluded_requests":0,"wait_us":400,"p50_us":200,"p90_us":200,"p99_us":200}`
    expect reply.json_at("after")
      == `{"requests":1,"excluded_requests":1,"wait_us":400,"p50_us":400,"p90_us":400,"p99_us":400}`
    expect reply.int_at("teams.size") == 3
    for i, (name, change) in [
      ("drm", `{"mean_us":250,"percentage_points":50.00}`),
      ("player", `{"mean_us":0,"percentage_points":-25.00}`),
      ("cdn", `{"mean_us":-50,"percentage_points":-25.00}`),
    ] {
      expect reply.text_at("teams.{i}.name") == name and reply.json_at("teams.{i}.change") == change

      own = admin().get("/releases/{id}/teams/{name}")
      expect own.json_at("share.change") == change and own.json_at("operations.0.change") == change
      expect own.int_at("operations.size") == 1 and own.text_at("operations.0.name") == "start"
    }
  })
}

test "a release's sides reach past other releases, and each has its own cutoff" {
  with_server(() => {
    for (start_ms, root_ms, drm_ms) in [(1000, 100, 50), (3000, 200, 150), (5000, 400, 100)] {
      root = span("player", "play", none, start_ms, start_ms + root_ms)
      license = span("drm", "license", root.id, start_ms, start_ms + drm_ms)
      expect send(admin(), "r{start_ms}", [root, license]).status() == 200
    }

    (first, second) =
      (record_release("2027-01-15T08:00:02Z"), record_release("2027-01-15T08:00:04Z"))
    all = admin().get("/releases/{first}/teams/drm")
    expect all.int_at("after.requests") == 2 and all.int_at("share.after.delay_us") == 250_000
    expect all.json_at("share.change") == `{"mean_us":75000,"percentage_points":-8.33}`

    slow = admin().get("/releases/{second}/teams/drm?slowest=50")
    expect slow.int_at("before.cutoff_us") == 200_000 and slow.int_at("after.cutoff_us") == 400_000
    expect slow.json_at("share.change") == `{"mean_us":-50000,"percentage_points":-50.00}`
  })
}

test "a late root moves its request to the other side of a release" {
  with_server(() => {
    // In the second case the child's clock is behind, so it seems to start before the root.
    for i, (child_us, root_us, from, to) in [
      (0, -1, "after", "before"),
      (-1, 0, "before", "after"),
    ] {
      day = 3 + 3 * i
      (id, at_us) = (record_release("1970-01-0{day}T00:00:00Z"), (day - 1) * 24 * hour_us)

      _ = send(admin(), "r{i}", [timed("drm", "play", at_us + child_us, at_us + 50)])
      expect admin().get("/releases/{id}/teams").int_at("{from}.excluded_requests") == 1

      _ = send(admin(), "r{i}", [timed("play", none, at_us + root_us, at_us + root_us + 100)])
      reply = admin().get("/releases/{id}/teams")
      expect reply.json_at(from) == `{"requests":0,"excluded_requests":0,"wait_us":0}`
      expect reply.json_at(to)
        == `{"requests":1,"excluded_requests":0,"wait_us":100,"p50_us":100,"p90_us":100,"p99_us":100}`
      expect reply.int_at("teams.size") == 2
      for team in 0..2 { expect reply.int_at("teams.{team}.{to}.delay_us") == 50 }
    }
  })
}

test "no change is reported until both sides have requests" {
  with_server(() => {
    id = record_release(release_time)
    play(release_us - 24 * hour_us, "drm", 100)
    play(release_us + 24 * hour_us, "ads", 300)

    day = admin().get("/releases/{id}/teams")
    expect day.json_at("teams.0")
      == `{"name":"drm","before":{"delay_us":100,"mean_us":100,"percent":50.00}}`

    longer = admin().get("/releases/{id}/teams?hours=25")
    expect longer.text_at("teams.0.name") == "ads"
      and longer.int_at("teams.0.change.mean_us") == 300
    expect admin().get("/releases/{id}/teams?hours=0").status() == 400
  })
}

test "a release may be at either end of the calendar" {
  with_server(() => {
    for at in ["0000-01-01T00:00:00Z", "9999-12-31T23:59:59Z"] {
      expect admin().get("/releases/{record_release(at)}/teams?hours=8784").json_at("teams") == "[]"
    }

    expect admin().get("/releases").int_at("items.size") == 2
  })
}

test "slow comparisons don't hold up an upload" {
  with_server(() => {
    (collector, engineer, id) =
      (add_account(:collector), add_account(:engineer), record_release(release_time))
    _ = while_crowded(
      "lock table release",
      10s,
      20,
      _ => { expect engineer.get("/releases/{id}/teams").status() == 200 },
      () => {
        expect send(collector.with_timeout(1s), "r", [timed("play", none, 0, 9)]).end
          is :status(200)
      },
    )
  })
}

// The larger crowd is more than the server runs at once by default.
test "however many reports are slow, the same caller's other calls are served" {
  set_time_limit(5m)
  crowd = each(80, 600)
  with_server(() => {
    id = record_release(release_time)
    paths: List<Text> = [
      "/teams",
      "/teams/t",
      "/releases/{id}/teams",
      "/releases/{id}/teams/t",
      "/delays?team=t",
    ]
    _ = while_crowded(
      "lock table blame",
      10s,
      crowd,
      i => { expect admin().get(paths[i % paths.size]).status() == 200 },
      () => {
        hurried = admin().with_timeout(1s)
        for path in ["/requests", "/releases"] { expect hurried.get(path).end is :status(200) }
        expect hurried.post("/accounts", `{"name":"new","role":"engineer"}`).end is :status(201)
      },
    )
  })
}

test "one engineer's slow reports leave room for another's, and everyone's for an upload" {
  with_server(() => {
    (engineers, id) = (List.filled_by(8, _ => add_account(:engineer)), record_release(release_time))
    _ = while_crowded(
      "lock table release",
      10s,
      80,
      i => {
        if i >= 10 { wait(3s) }  // The first engineer starts ahead of the rest.
        expect engineers[i / 10].get("/releases/{id}/teams").status() == 200
      },
      () => {
        hurried = admin().with_timeout(1s)
        expect hurried.get("/teams").end is :status(200)
        wait(3s)
        expect send(hurried, "r", [timed("play", none, 0, 9)]).end is :status(200)
      },
    )
  })
}
