import keys
import tasks
import server/scenarios { Reply, TestClient, kill, start, wait }
import server/test_db
import ./helpers/calls { in_background, span, timed }
import ./helpers/locks { names_lock, request_lock, while_crowded }
import ./helpers/replies { listed, percents }
import ./helpers/samples { keys_call, license_call, with_one_request }
import ./helpers/service {
  add_account, admin, record_release, rename, rename_as, send, tamper, test_keys, with_server,
}

with scenarios
with Keys, keys.KeyChecks = test_keys()

// r1 is before the release, and r2 and r3 are after it. drm has 25% of the wait, and licensing
// 47.5%.
fn with_three_requests(scene: fn()) {
  with_server(() => {
    _ = send(admin(), "r1", [
      span("player", "play", none, 1000, 1100),
      span("cdn", "manifest", "play1000", 1000, 1040),
      span("drm", "license", "play1000", 1040, 1090),
    ])
    _ = send(admin(), "r2", [
      span("player", "play", none, 3000, 3100),
      span("cdn", "manifest", "play3000", 3000, 3030),
      span("licensing", "license", "play3000", 3030, 3090),
    ])
    _ = send(admin(), "r3", [
      span("player", "play", none, 4000, 4200),
      span("drm", "license", "play4000", 4000, 4050),
      span("licensing", "license", "play4000", 4050, 4120),
      span("licensing", "keys", "play4000", 4120, 4180),
      in_background(span("stats", "beacon", "play4000", 4000, 4010)),
    ])
    _ = record_release("2027-01-15T08:00:02Z")

    scene()
  })
}

// Such as "cdn>edge drm>licensing".
fn saved_names() -> Text {
  test_db.rows("select name || '>' || current_name from former_name order by name")
    .filter_map(cells => cells[0])
    .join(" ")
}

test "a team can be renamed again, and back to any name that it had" {
  with_three_requests(() => {
    at_first = admin().get("/teams")
    expect at_first.int_at("wait_us") == 400_000
    expect percents(at_first) == "licensing=47.50 drm=25.00 cdn=17.50 player=10.00"

    for (from, to) in [("cdn", "edge"), ("edge", "delivery"), ("delivery", "cdn")] {
      reply = rename(from, to)
      expect reply.status() == 200 and reply.body == "\{\"from\":\"{from}\",\"to\":\"{to}\"\}"
    }

    expect saved_names() == "delivery>cdn edge>cdn"
    expect admin().get("/teams").body == at_first.body
  })
}

test "a team needs no blame to be renamed, nor a complete request" {
  with_three_requests(() => {
    _ = send(admin(), "orphaned", [timed("disk", "lost", 0, 9)])
    at_first = admin().get("/teams").body
    expect rename("stats", "metrics").status() == 200
    expect rename("disk_team", "storage").status() == 200
    expect admin().get("/teams").body == at_first
  })
}

test "a rename is refused for its names, then for its team, and then for a name that was given up" {
  with_three_requests(() => {
    expect rename("cdn", "edge").status() == 200
    for (from, to, status) in [
      ("drm", "drm", 400),
      ("nobody", "nobody", 400),
      ("nobody", "..", 400),
      ("cdn", "edge", 404),
      ("nobody", "x", 404),
      ("nobody", "cdn", 404),
      ("DRM", "x", 404),
      ("drm", "cdn", 409),
    ] {
      expect (from, to, rename(from, to).status()) == (from, to, status)
    }

    for name in ["", "..", "a/./b", "drm\n", "a{Char(u8(0))}", "é".repeat(100) + "x"] {
      expect (name, rename("drm", name).status(), rename(name, "drm").status()) == (name, 400, 400)
    }

    for body in [`{"from":"drm"}`, `{"to":"x"}`, `{"from":"drm","to":null}`] {
      expect admin().post("/renames", body).status() == 400
    }

    for role in [access.Role.engineer, access.Role.collector] {
      expect rename_as(add_account(role), "drm", "x").status() == 403
    }

    expect saved_names() == "cdn>edge"
    expect percents(admin().get("/teams")) == "licensing=47.50 drm=25.00 edge=17.50 player=10.00"
    expect rename("drm", "é".repeat(100)).status() == 200
  })
}

test "a merged team has the former names of both" {
  with_three_requests(() => {
    for (from, to) in [("drm", "keys"), ("licensing", "rights"), ("keys", "rights")] {
      expect rename(from, to).status() == 200
    }

    for name in ["drm", "keys", "licensing"] { expect rename("cdn", name).status() == 409 }
    expect rename("rights", "drm").status() == 200
    expect saved_names() == "keys>drm licensing>drm rights>drm"
  })
}

test "the database refuses a former name that leads to another" {
  with_three_requests(() => {
    _ = rename("cdn", "edge")
    for (name, current_name) in [("edge", "delivery"), ("drm", "cdn"), ("drm", "drm")] {
      expect tamper("insert into former_name values ({name}, {current_name})") fails error.Error {
        status: 500,
        ..,
      }
    }
  })
}

test "of simultaneous renames of one team, just one is saved" {
  with_three_requests(() => {
    statuses = tasks.map_index(4, i => rename("cdn", "edge{i}").status())
    expect statuses.sorted() == [200, 404, 404, 404]
    expect saved_names() == "cdn>edge{statuses.find(200) else -1}"
  })
}

test "renames that wait their turn don't hold up other calls" {
  with_three_requests(() => {
    _ = while_crowded(
      names_lock(),
      10s,
      20,
      i => { expect rename("nobody", "n{i}").status() == 404 },
      () => {
        hurried = admin().with_timeout(1s)
        expect send(hurried, "other", [timed("play", none, 0, 9)]).end is :status(200)
        for path in ["/requests/r1", "/teams"] { expect hurried.get(path).end is :status(200) }
      },
    )
  })
}

test "a rename whose turn doesn't come gets 503, and changes nothing" {
  with_three_requests(() => {
    _ = while_crowded(
      names_lock(),
      40s,
      2,
      i => {
        expect rename_as(admin().with_timeout(1m), "cdn", "edge{i}").status() == 503
      },
      () => {},
    )

    expect saved_names() == ""
  })
}

test "once a token has been replaced, no rename that was waiting with it is saved" {
  with_three_requests(() => {
    leaver = add_account(:admin)
    (_, when_replaced) = while_crowded(
      names_lock(),
      3s,
      2,
      i => rename_as(leaver, ["cdn", "drm"][i], "new{i}"),
      () => {
        expect admin().post("/accounts/2/token", "").status() == 201
        saved_names()
      },
    )

    expect saved_names() == when_replaced
  })
}

test "whatever fails, a rename is saved whole or not at all" {
  set_time_limit(5m)
  with_three_requests(() => {
    _ = rename("cdn", "edge")
    _ = rename("edge", "delivery")
    reply = simulate(() => rename("delivery", "cdn"))

    is_saved = saved_names() == "delivery>cdn edge>cdn"
    expect is_saved
      or (reply.end is not :status(200) and saved_names() == "cdn>delivery edge>delivery")
    expect rename("delivery", "cdn").status() == if is_saved { 404 } else { 200 }
  })
}

test "a chain shows the new name, and its pieces stay as they were" {
  with_three_requests(() => {
    (r1, r3) = (admin().get("/requests/r1").body, admin().get("/requests/r3").body)
    _ = rename("cdn", "video/edge")
    expect admin().get("/requests/r1").text_at("chain.0.team") == "video/edge"
    expect admin().get("/requests/r1").body == r1.replace("cdn", "video/edge")

    _ = rename("drm", "licensing")
    merged = admin().get("/requests/r3")
    expect merged.int_at("chain.size") == 4 and merged.body == r3.replace("drm", "licensing")
  })
}

test "a stored call can be sent again under its team's new name, along with a new call" {
  with_one_request(() => {
    batch = [license_call("licensing"), keys_call("licensing")]
    expect send(admin(), "r1", batch).status() == 409
    expect admin().get("/requests/r1").int_at("call_count") == 2

    _ = rename("drm", "licensing")
    receipt = send(admin(), "r1", batch)
    expect receipt.status() == 200
    expect receipt.int_at("added") == 1 and receipt.int_at("call_count") == 3

    ranking = admin().get("/teams")
    expect percents(ranking) == "licensing=90.00 player=10.00"
    expect ranking.int_at("teams.0.delay_us") == 90_000
    expect send(admin(), "r1", [license_call("drm"), keys_call("drm")]).int_at("added") == 0
  })
}

test "after a rename, a call with another team or another time still refuses its whole upload" {
  with_one_request(() => {
    _ = rename("drm", "licensing")
    for changed in [license_call("cdn"), span("licensing", "license", "play1000", 1000, 1051)] {
      expect send(admin(), "r1", [keys_call("licensing"), changed]).status() == 409
    }

    expect admin().get("/requests/r1").int_at("call_count") == 2
    expect percents(admin().get("/teams")) == "licensing=50.00 player=50.00"
  })
}

test "a call counts once under any of a merged team's names, even twice in one upload" {
  with_one_request(() => {
    _ = send(admin(), "r2", [span("cdn", "manifest", none, 2000, 2100)])
    _ = rename("drm", "licensing")
    _ = rename("licensing", "cdn")
    for team in ["drm", "licensing", "cdn"] {
      expect send(admin(), "r1", [license_call(team)]).int_at("added") == 0
    }

    expect send(admin(), "r1", [keys_call("drm"), keys_call("cdn")]).int_at("added") == 1
    ranking = admin().get("/teams")
    expect percents(ranking) == "cdn=95.00 player=5.00"
    expect ranking.int_at("teams.0.delay_us") == 190_000
  })
}

test "uploads that waited their turn go by a rename that was saved meanwhile" {
  with_one_request(() => {
    (added, _) = while_crowded(
      request_lock("r1"),
      3s,
      4,
      i => {
        batch = [license_call("licensing"), keys_call(["drm", "licensing"][i % 2])]
        send(admin(), "r1", batch).int_at("added")
      },
      () => { expect rename("drm", "licensing").status() == 200 },
    )

    expect added.sorted() == [0, 0, 0, 1]
    expect percents(admin().get("/teams")) == "licensing=90.00 player=10.00"
  })
}

test "reports and lists show the new name, and nothing under the old, even after a restart" {
  restarts = each(false, true)
  with_three_requests(() => {
    expect rename("cdn", "video/edge").status() == 200
    if restarts {
      kill()
      start([])
    }

    ranking = admin().get("/teams")
    expect percents(ranking) == "licensing=47.50 drm=25.00 video/edge=17.50 player=10.00"
    expect ranking.int_at("teams.2.delay_us") == 70_000
    expect admin().get("/requests/r1").text_at("chain.0.team") == "video/edge"
    expect listed(admin().get("/delays?team=video%2Fedge")) == ["r1=40000", "r2=30000"]

    expect admin().get("/teams/cdn").json_at("share") == `{"delay_us":0,"mean_us":0,"percent":0.00}`
    for path in ["/teams/", "/releases/1/teams/", "/delays?team="] {
      expect admin().get("{path}cdn").body == admin().get("{path}nobody").body
    }

    expect listed(admin().get("/delays?team=cdn")).is_empty()
  })
}

test "merged teams' delays are added together, and so are their operations'" {
  with_three_requests(() => {
    _ = rename("drm", "licensing")
    ranking = admin().get("/teams")
    expect percents(ranking) == "licensing=72.50 cdn=17.50 player=10.00"
    expect ranking.int_at("teams.0.delay_us") == 290_000
      and ranking.int_at("teams.0.mean_us") == 96_667
    expect percents(admin().get("/teams?slowest=1")) == "licensing=90.00 player=10.00"

    own = admin().get("/teams/licensing")
    expect percents(own, "operations") == "license=57.50 keys=15.00"
    expect own.int_at("operations.0.delay_us") == 230_000
      and own.int_at("operations.1.delay_us") == 60_000
  })
}

test "a request that both merged teams delayed is listed once, with the sum" {
  with_three_requests(() => {
    _ = rename("drm", "licensing")
    expect listed(admin().get("/delays?team=licensing")) == ["r3=180000", "r2=60000", "r1=50000"]
    expect listed(admin().get("/delays?team=licensing&operation=license"))
      == ["r3=120000", "r2=60000", "r1=50000"]
  })
}

test "a release compares a merged team with both of its parts" {
  with_three_requests(() => {
    split = admin().get("/releases/1/teams")
    expect split.text_at("teams.0.name") == "licensing"
      and split.int_at("teams.0.change.mean_us") == 95_000
    expect split.text_at("teams.3.name") == "drm"
      and split.int_at("teams.3.change.mean_us") == -25_000

    _ = rename("drm", "licensing")
    merged = admin().get("/releases/1/teams")
    expect merged.text_at("teams.0.name") == "licensing" and not merged.contains("drm")
    for (reply, line) in [
      (merged, "teams.0"),
      (admin().get("/releases/1/teams/licensing"), "share"),
    ] {
      expect reply.json_at("{line}.before.percent") == "50.00"
        and reply.json_at("{line}.after.percent") == "80.00"
      expect reply.json_at("{line}.change") == `{"mean_us":70000,"percentage_points":30.00}`
    }
  })
}

test "what's uploaded later with the old name belongs to the renamed team" {
  with_three_requests(() => {
    _ = rename("cdn", "edge")
    _ = send(admin(), "r2", [span("cdn", "segment", "play3000", 3090, 3095)])
    _ = send(admin(), "r4", [span("cdn", "manifest", none, 5000, 5100)])

    expect percents(admin().get("/teams")) == "licensing=38.00 edge=35.00 drm=20.00 player=7.00"
    expect listed(admin().get("/delays?team=edge")) == ["r4=100000", "r1=40000", "r2=35000"]
    expect admin().get("/requests/r4").text_at("chain.0.team") == "edge"
    expect rename("cdn", "x").status() == 404
  })
}

test "a list of delays goes on under the new name" {
  with_three_requests(() => {
    first = admin().get("/delays?team=cdn&limit=1")
    _ = rename("cdn", "edge")
    second = admin().get("/delays?team=edge&after={first.text_at("next")}")
    expect listed(first) + listed(second) == ["r1=40000", "r2=30000"]
  })
}

test "while renames and uploads go on, a report has all of a team's delay under one name" {
  with_three_requests(() => {
    names = ["cdn", "edge", "delivery"]
    _ = tasks.all(
      () => tasks.map_index(9, i => rename(names[i % 3], names[(i + 1) % 3])),
      () => tasks.map_index(9, i => send(admin(), "new{i}", [span("cdn", "manifest", none, 0, 1)])),
      () => tasks.map_index(9, i => {
        ranking = admin().get("/teams")
        expect ranking.int_at("teams.size") == 4 and names.has(ranking.text_at("teams.2.name"))
        expect ranking.int_at("teams.2.delay_us") == ranking.int_at("wait_us") - 330_000

        own = admin().get("/teams/{names[i % 3]}")
        expect [0, own.int_at("wait_us") - 330_000].has(own.int_at("share.delay_us"))
      }),
    )

    expect admin().get("/teams").int_at("teams.2.delay_us") == 79_000
  })
}
