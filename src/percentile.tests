import keys
import server/scenarios { Reply }
import ./helpers/calls { in_background, span }
import ./helpers/replies { has_field, listed, percents }
import ./helpers/samples { bad_options, with_ten_requests }
import ./helpers/service { admin, record_release, send, test_keys, with_server }

with scenarios
with Keys, keys.KeyChecks = test_keys()

fn percentiles(reply: Reply, prefix: Str = "") -> List<Int> {
  ["p50_us", "p90_us", "p99_us"].map(name => reply.int_at("{prefix}{name}"))
}

test "a ranking and a team's page have the percentiles of their window" {
  with_ten_requests(() => {
    expect percents(admin().get("/teams")) == "drm=67.59 cdn=27.78 player=4.63"
    for path in ["/teams", "/teams/drm", "/teams/nobody"] {
      expect percentiles(admin().get(path)) == [110_000, 200_000, 1_000_000]
      expect percentiles(admin().get("{path}?from=2027-01-15T08:00:07Z&to=2027-01-15T08:00:09Z"))
        == [130_000, 200_000, 200_000]
    }
  })
}

test "a percentile is exact on each side of a round number of requests" {
  set_time_limit(5m)
  with_server(() => {
    for n in 1..=101 {
      _ = send(admin(), "r{n}", [span("player", "play", none, n, 2 * n)])
    }

    for (to, expected) in [
      ("100", [50_000, 90_000, 99_000]),
      ("101", [50_000, 90_000, 99_000]),
      ("102", [51_000, 91_000, 100_000]),
    ] {
      expect percentiles(admin().get("/teams?to=2027-01-15T08:00:00.{to}Z")) == expected
    }
  })
}

test "a release shows how the percentiles changed, once both sides have them" {
  with_ten_requests(() => {
    (midway, early) =
      (record_release("2027-01-15T08:00:05.5Z"), record_release("2027-01-15T08:00:00Z"))
    for page in ["teams", "teams/drm"] {
      reply = admin().get("/releases/{midway}/{page}")
      expect percentiles(reply, "before.") == [100_000, 110_000, 110_000]
      expect percentiles(reply, "after.") == [200_000, 1_000_000, 1_000_000]
      expect percentiles(reply, "change.") == [100_000, 890_000, 890_000]
      expect not has_field(admin().get("/releases/{early}/{page}"), "change")
    }
  })
}

test "without an option there's no cutoff, and slowest=100 differs only by having one" {
  with_ten_requests(() => {
    plain = admin().get("/teams")
    expect not has_field(plain, "cutoff_us") and not has_field(plain, "faster_requests")
    expect admin().get("/teams?slowest=100").body
      == plain.body.replace(`,"teams"`, `,"cutoff_us":100000,"faster_requests":0,"teams"`)
  })
}

// Such as "1 of at least 1000000, and 9 faster".
fn cut(reply: Reply, prefix: Str = "") -> Text {
  found = ["requests", "cutoff_us", "faster_requests"].map(name => reply.int_at("{prefix}{name}"))
  "{found[0]} of at least {found[1]}, and {found[2]} faster"
}

test "a cutoff leaves just the slow starts, with every tie, and the same percentiles" {
  with_ten_requests(() => {
    slowest = admin().get("/teams?slowest=10")
    expect cut(slowest) == "1 of at least 1000000, and 9 faster"
    expect percents(slowest) == "drm=93.00 cdn=6.00 player=1.00"

    tied = admin().get("/teams?slowest=11")
    expect cut(tied) == "3 of at least 200000, and 7 faster" and tied.int_at("wait_us") == 1_400_000
    expect percents(tied) == "drm=85.00 cdn=12.86 player=2.14"
    expect tied.int_at("teams.0.mean_us") == 396_667
    expect admin().get("/teams?min_duration_us=200000").body == tied.body
    expect admin().get("/teams/drm?slowest=11").int_at("share.delay_us") == 1_190_000

    beyond = admin().get("/teams?min_duration_us=1000001")
    expect cut(beyond) == "0 of at least 1000001, and 10 faster" and percents(beyond) == ""
    for reply in [slowest, tied, beyond] {
      expect percentiles(reply) == [110_000, 200_000, 1_000_000]
    }
  })
}

test "each side of a release finds its own cutoff" {
  with_ten_requests(() => {
    id = record_release("2027-01-15T08:00:05.5Z")
    own = admin().get("/releases/{id}/teams?slowest=20")
    expect cut(own, "before.") == "1 of at least 110000, and 4 faster"
    expect cut(own, "after.") == "1 of at least 1000000, and 4 faster"
    expect own.text_at("teams.0.name") == "drm"
    expect own.json_at("teams.0.before.percent") == "36.36"
    expect own.json_at("teams.0.after.percent") == "93.00"
    expect own.json_at("teams.0.change") == `{"mean_us":890000,"percentage_points":56.64}`

    fixed = admin().get("/releases/{id}/teams?min_duration_us=200000")
    expect fixed.int_at("before.requests") == 0 and fixed.int_at("after.requests") == 3
    expect fixed.int_at("teams.size") == 3 and not fixed.json_at("teams").contains("change")
    for reply in [own, fixed] {
      expect percentiles(reply, "change.") == [100_000, 890_000, 890_000]
    }
  })
}

test "a request affects no percentile or cutoff until it's complete" {
  with_ten_requests(() => {
    without = admin().get("/teams?slowest=10").body
    root = span("player", "play", none, 11_000, 16_000)
    parent = in_background(span("drm", "renew", root.id, 11_000, 15_000))
    _ = send(admin(), "r11", [root, span("drm", "keys", parent.id, 11_000, 14_000)])
    _ = send(admin(), "r12", [span("player", "play", none, 12_000, 672_000)])
    expect admin().get("/teams?slowest=10").body
      == without.replace(`"excluded_requests":0`, `"excluded_requests":2`)

    _ = send(admin(), "r11", [parent])
    reply = admin().get("/teams?slowest=10")
    expect cut(reply) == "2 of at least 1000000, and 9 faster"
    expect reply.int_at("excluded_requests") == 1
    expect percentiles(reply) == [120_000, 1_000_000, 5_000_000]
    expect percents(reply) == "player=83.50 drm=15.50 cdn=1.00"

    worst = admin().get("/delays?team=drm&slowest=10")
    expect worst.int_at("items.size") == 1 and worst.text_at("items.0.id") == "r10"
  })
}

test "with no requests there's nothing to take a percentage of" {
  with_server(() => {
    expect admin().get("/teams?slowest=5").body
      == `{"requests":0,"excluded_requests":0,"wait_us":0,"faster_requests":0,"teams":[]}`
  })
}

test "every report refuses a bad option, or both at once" {
  with_server(() => {
    id = record_release("2027-01-15T08:00:00Z")
    paths: List<Text> = ["/teams", "/teams/t", "/releases/{id}/teams", "/releases/{id}/teams/t"]
    for path in paths {
      for option in bad_options {
        expect (option, admin().get("{path}?{option}").status()) == (option, 400)
      }

      for option in ["min_duration_us=", "min_duration_us=9007199254740991"] {
        expect admin().get("/requests?{option}").status() == 200
        expect admin().get("{path}?{option}").status() == 200
      }
    }
  })
}

test "a request that took no time counts, and a cutoff of 0 isn't the same as none" {
  with_server(() => {
    _ = send(admin(), "r0", [span("player", "play", none, 0, 0)])
    expect admin().get("/teams").body
      == `{"requests":1,"excluded_requests":0,"wait_us":0,"p50_us":0,"p90_us":0,"p99_us":0,"teams":[]}`

    _ = send(admin(), "r1", [span("player", "play", none, 0, 100)])
    all = admin().get("/teams?slowest=100")
    expect cut(all) == "2 of at least 0, and 0 faster"
    expect percentiles(all) == [0, 100_000, 100_000]
    expect all.text_at("teams.0.name") == "player" and all.int_at("teams.0.mean_us") == 50_000
    expect not has_field(admin().get("/teams"), "cutoff_us")
    expect listed(admin().get("/delays?team=player")) == ["r1=100000"]
  })
}
