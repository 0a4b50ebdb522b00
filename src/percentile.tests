import json
import keys
import server/scenarios { Reply }
import ./call { Call, Micros, Name, labeled, timed }
import ./main { admin, has_field, test_keys, with_server }
import ./rankings { percents }
import ./requests { send }

with scenarios
with Keys, keys.KeyChecks = test_keys()

// Its times are in milliseconds after 2027-01-15T08:00:00Z.
pub fn span(team: Name, operation: Name, parent_id: Name?, from_ms: Int, to_ms: Int) -> Call {
  base_us = 1_800_000_000_000_000
  call = timed("{operation}{from_ms}", parent_id, base_us + 1000 * from_ms, base_us + 1000 * to_ms)
  labeled(call, team, operation)
}

// r1 to r10 start a second apart, and last 100, 100, 100, 100, 110, 120, 130, 200, 200 and 1,000
// ms.
pub fn with_ten_requests(scene: fn()) {
  with_server(() => {
    for i, license_ms in [30, 30, 30, 30, 40, 50, 60, 130, 130, 930] {
      start_ms = 1000 * (i + 1)
      root = span("player", "play", none, start_ms, start_ms + 70 + license_ms)
      manifest = span("cdn", "manifest", root.id, start_ms, start_ms + 60)
      license = span("drm", "license", root.id, start_ms + 60, start_ms + 60 + license_ms)
      expect send(admin(), "r{i + 1}", [root, manifest, license]).status() == 200
    }

    scene()
  })
}

fn percentiles(reply: Reply, prefix: Str = "") -> List<Int> {
  ["p50_us", "p90_us", "p99_us"].map(name => reply.int_at("{prefix}{name}"))
}

test "a ranking and a team's page have the percentiles of their window" {
  with_ten_requests(() => {
    expect percents(admin().get("/teams")) == "drm=67.59 cdn=27.78 player=4.63"
    for path in ["/teams", "/teams/drm", "/teams/nobody"] {
      expect percentiles(admin().get(path)) == [110_000, 200_000, 1_000_000]
      expect percentiles(admin().get("{path}?from=2027-01-15T08:00:07Z&to=2027-01-15T08:00:09Z"))
        == [130_000, 200_000, 200_000]
    }
  })
}

test "a percentile is exact on each side of a round number of requests" {
  set_time_limit(5m)
  with_server(() => {
    for n in 1..=101 {
      _ = send(admin(), "r{n}", [span("player", "play", none, n, 2 * n)])
    }

    for (to, expected) in [
      ("100", [50_000, 90_000, 99_000]),
      ("101", [50_000, 90_000, 99_000]),
      ("102", [51_000, 91_000, 100_000]),
    ] {
      expect percentiles(admin().get("/teams?to=2027-01-15T08:00:00.{to}Z")) == expected
    }
  })
}

fn add_release(at: Str) -> Int {
  body = json.object().put("name", at).put("released_at", at).finish()
  admin().post("/releases", body).int_at("id")
}

test "a release shows how the percentiles changed, once both sides have them" {
  with_ten_requests(() => {
    (midway, early) = (add_release("2027-01-15T08:00:05.5Z"), add_release("2027-01-15T08:00:00Z"))
    for page in ["teams", "teams/drm"] {
      reply = admin().get("/releases/{midway}/{page}")
      expect percentiles(reply, "before.") == [100_000, 110_000, 110_000]
      expect percentiles(reply, "after.") == [200_000, 1_000_000, 1_000_000]
      expect percentiles(reply, "change.") == [100_000, 890_000, 890_000]
      expect not has_field(admin().get("/releases/{early}/{page}"), "change")
    }
  })
}
