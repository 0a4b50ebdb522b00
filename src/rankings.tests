import keys
import tasks
import server/db
import server/scenarios { Reply }
import server/test_db
import ./call { Call }
import ./helpers/calls { in_background, labeled, span, timed }
import ./helpers/replies { percents }
import ./helpers/samples { bad_byte, keys_call, odd_names, with_one_request }
import ./helpers/service { admin, record_release, rename, send, test_keys, with_server }
import ./name { Name }

with scenarios
with Keys, keys.KeyChecks = test_keys()

test "teams are ranked by their share of the wait, and background calls have none" {
  with_server(() => {
    prefetch = in_background(timed("ads", "play", 0, 100))
    _ = send(admin(), "a", [timed("play", none, 0, 100), timed("drm", "play", 0, 50), prefetch])
    _ = send(admin(), "b", [timed("play", none, 0, 300), timed("drm", "play", 0, 250)])

    reply = admin().get("/teams")
    expect reply.int_at("requests") == 2 and reply.int_at("wait_us") == 400
    expect percents(reply) == "drm_team=75.00 play_team=25.00"
      and reply.int_at("teams.0.mean_us") == 150
    expect admin().get("/teams/ads_team").json_at("share")
      == `{"delay_us":0,"mean_us":0,"percent":0.00}`
  })
}

test "a short call across the end of a long one moves its blame to the parent, unless it's marked" {
  is_marked = each(false, true)
  with_server(() => {
    log = Call { ..timed("log", "play", 885_000, 905_000), background: is_marked }
    _ = send(admin(), "r", [
      timed("play", none, 0, 1_000_000),
      timed("drm", "play", 0, 900_000),
      log,
    ])
    expect percents(admin().get("/teams"))
      == if is_marked { "drm_team=90.00 play_team=10.00" } else { "play_team=98.00 log_team=2.00" }
  })
}

test "a request is ranked only while its calls form a tree" {
  with_server(() => {
    _ = send(admin(), "orphaned", [timed("play", none, 0, 100), timed("keys", "drm", 0, 100)])
    _ = send(admin(), "two_roots", [timed("play", none, 0, 100), timed("other", none, 0, 100)])
    nothing = `{"requests":0,"excluded_requests":2,"wait_us":0,"teams":[]}`
    expect admin().get("/teams").body == nothing

    _ = send(admin(), "orphaned", [timed("drm", "play", 0, 100)])
    expect percents(admin().get("/teams")) == "keys_team=100.00"

    _ = send(admin(), "orphaned", [timed("disk", "lost", 0, 1)])
    expect admin().get("/teams").body == nothing
  })
}

test "a request of over 10 minutes is accepted, and is invalid and excluded" {
  with_server(() => {
    expect send(admin(), "longest", [timed("play", none, 0, 600_000_000)]).text_at("status")
      == "complete"
    receipt = send(admin(), "absurd", [timed("play", none, 0, 600_000_001)])
    expect receipt.status() == 200 and receipt.text_at("status") == "invalid"

    shown = admin().get("/requests/absurd")
    expect shown.text_at("status") == "invalid" and shown.text_at("flaw") == "too_long"
    expect shown.int_at("chain.size") == 0
    expect admin().get("/requests?status=invalid").text_at("items.0.id") == "absurd"

    ranking = admin().get("/teams")
    expect ranking.int_at("requests") == 1 and ranking.int_at("excluded_requests") == 1
    expect ranking.int_at("wait_us") == 600_000_000
  })
}

test "a team sees which of its operations caused its share" {
  with_server(() => {
    license = labeled(timed("a", "play", 0, 70), "video/drm", "license")
    key_lookup = labeled(timed("b", "a", 10, 30), "video/drm", "keys")
    _ = send(admin(), "r", [timed("play", none, 0, 100), license, key_lookup])

    reply = admin().get("/teams/video%2Fdrm")
    expect reply.json_at("share.percent") == "70.00"
    expect percents(reply, "operations") == "license=50.00 keys=20.00"
  })
}

test "two teams may have an operation of the same name, and a team may be named like one" {
  with_server(() => {
    _ = send(admin(), "r", [
      labeled(timed("a", none, 0, 100), "fetch", "cdn"),
      labeled(timed("b", "a", 0, 10), "cdn", "fetch"),
      labeled(timed("c", "a", 10, 35), "drm", "fetch"),
      labeled(timed("d", "a", 35, 40), "cdn", "fetch"),
    ])

    expect percents(admin().get("/teams")) == "fetch=60.00 drm=25.00 cdn=15.00"
    expect percents(admin().get("/teams/cdn"), "operations") == "fetch=15.00"
    expect percents(admin().get("/teams/drm"), "operations") == "fetch=25.00"
    expect percents(admin().get("/teams/fetch"), "operations") == "cdn=60.00"
  })
}

test "a window has the requests that started in it, to the microsecond" {
  with_server(() => {
    for start_us in [9, 10, 19, 20] {
      _ = send(admin(), "r{start_us}", [timed("t{start_us}", none, start_us, start_us + 100)])
    }

    (from, to) = ("1970-01-01T00:00:00.000010Z", "1970-01-01T00:00:00.000020Z")
    expect percents(admin().get("/teams?from={from}&to={to}")) == "t10_team=50.00 t19_team=50.00"
    expect percents(admin().get("/teams?to={from}")) == "t9_team=100.00"
    expect admin().get("/teams/t9_team?to={from}").int_at("share.delay_us") == 100
    expect admin().get("/teams/t9_team?from={from}").int_at("share.delay_us") == 0
    expect admin().get("/teams?from={to}&to={from}").status() == 400
    expect admin().get("/teams?from=yesterday").status() == 400

    ever = admin().get("/teams?from=0000-01-01T00:00:00Z&to=9999-12-31T23:59:59Z")
    expect ever.int_at("requests") == 4
  })
}

test "a late root moves its request, and all of its blame, to the window that it started in" {
  with_server(() => {
    edge = "1970-01-01T00:00:00.000020Z"
    nothing = `{"requests":0,"excluded_requests":0,"wait_us":0,"teams":[]}`

    _ = send(admin(), "r", [timed("drm", "play", 30, 90)])
    expect admin().get("/teams?from={edge}").int_at("excluded_requests") == 1
    expect admin().get("/teams?to={edge}").body == nothing

    _ = send(admin(), "r", [timed("play", none, 10, 110)])
    earlier = admin().get("/teams?to={edge}")
    expect earlier.int_at("wait_us") == 100 and earlier.int_at("excluded_requests") == 0
    expect percents(earlier) == "drm_team=60.00 play_team=40.00"
    expect admin().get("/teams?from={edge}").body == nothing
  })
}

test "a ranking adds up while uploads are arriving" {
  with_server(() => {
    _ = tasks.map_index(4, i => {
      _ = send(admin(), "r{i}", [timed("t{i}", none, 0, 100)])
      reply = admin().get("/teams")
      expect reply.int_at("wait_us") == 100 * reply.int_at("teams.size")
    })
  })
}

// These rows stand in for the billions of requests that it would take.
test "a total that's too large for an Int is refused" {
  with_server(() => {
    with db.Pool = db.new_pool(), db.Db = test_db.of_scene() {
      db.transaction(tx => {
        tx.execute("""
          insert into request select n, 'complete', 'epoch', 9007199254740991
          from generate_series(1, 1025) n
          """)
        tx.execute(
          "insert into blame select id, 't', 'o', started_at, duration_us, false from request"
        )
      })
    }

    expect admin().get("/teams").text_at("code") == "window_too_large"
  })
}

test "a team's name that ends in a newline is refused, since its page couldn't be asked for" {
  with_server(() => {
    calls = [timed("play", none, 0, 9), labeled(timed("a", "play", 0, 9), "drm\n", "license")]
    expect admin().get("/teams/drm%0A").status() == 400

    reply = send(admin(), "r", calls)
    expect reply.status() == 400 and reply.contains("calls[1]")
    expect admin().get("/teams").int_at("teams.size") == 0
  })
}

test "a team can't be given the name U+FFFD, since its page couldn't be asked for" {
  with_one_request(() => {
    expect send(admin(), "r1", [keys_call(bad_byte)]).status() == 400
    expect rename("drm", bad_byte).status() == 400

    expect send(admin(), "r1", [keys_call("x{bad_byte}")]).status() == 200
    expect admin().get("/teams/x%EF%BF%BD").int_at("share.delay_us") == 40_000
  })
}

test "a team's name is accepted exactly when its pages can be asked for" {
  set_time_limit(5m)
  with_server(() => {
    _ = record_release("1970-01-01T00:00:00Z")
    for i, name in odd_names() {
      team = Name.of(name) else continue
      upload = send(admin(), "r{i}", [labeled(timed("a", none, 0, 9), team, "play")])
      page = admin().get("/teams/{team.percent_encode()}")
      shifts = admin().get("/releases/1/teams/{team.percent_encode()}")

      // The router's own refusal of U+FFFD is a 404.
      expect (name, shifts.status()) == (name, page.status())
      expect (name, upload.status()) == (name, if name == bad_byte { 400 } else { page.status() })
      expect name != bad_byte or page.status() == 404
      if upload.status() == 200 {
        expect page.int_at("share.delay_us") == 9 and shifts.int_at("share.after.delay_us") == 9
      } else {
        expect (name, rename("a", name).status()) == (name, 400)
      }
    }
  })
}

test "teams that tie are in order of name, and each percentage is rounded by itself" {
  with_server(() => {
    _ = send(admin(), "r", [
      span("player", "play", none, 0, 90),
      span("drm", "license", "play0", 0, 30),
      span("cdn", "manifest", "play0", 30, 60),
    ])

    reply = admin().get("/teams")
    expect percents(reply) == "cdn=33.33 drm=33.33 player=33.33"
    for i in 0..3 { expect reply.int_at("teams.{i}.delay_us") == 30_000 }
  })
}
