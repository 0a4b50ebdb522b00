import json
import keys
import server/scenarios { anonymous, fill_in_path, served_routes }
import ./helpers/calls { span, timed }
import ./helpers/replies { listed }
import ./helpers/samples { with_one_request }
import ./helpers/service { add_account, admin, send, test_keys, with_server }

with scenarios
with Keys, keys.KeyChecks = test_keys()

test "a query name that a route doesn't take is refused, and named" {
  with_one_request(() => {
    for (path, name) in [
      ("/teams?slowets=1", "slowets"),
      ("/teams?form=2027-01-15T08:00:00Z", "form"),
      ("/teams?team=drm", "team"),
      ("/teams/drm?slowst=", "slowst"),
      ("/delays?team=drm&op=license", "op"),
      ("/delays?tema=drm", "tema"),
      ("/requests?from=2027-01-15T08:00:00Z", "from"),
      ("/requests/r1?x=1", "x"),
      ("/requests/nobody?x=1", "x"),
      ("/releases?x=1", "x"),
      ("/releases/1/teams?hour=1", "hour"),
      ("/releases/1/teams/drm?to=2027-01-15T09:00:00Z", "to"),
    ] {
      reply = admin().get(path)
      expect (path, reply.status()) == (path, 400)
      expect reply.text_at("field") == name and reply.text_at("error").starts_with("{name}: ")
    }

    expect anonymous().get("/teams?slowets=1").status() == 401
    expect add_account(:collector).get("/teams?slowets=1").status() == 403
  })
}

test "an empty query is fine, as are a route's own names and any on the health check" {
  with_one_request(() => {
    for path in [
      "/healthz?x=1", "/teams?", "/teams?&", "/teams?%73lowest=1",
      "/releases/1/teams?hours=1&slowest=50",
    ] {
      expect (path, admin().get(path).status()) == (path, 200)
    }

    expect listed(admin().get("/delays?team=drm&operation=&min_duration_us=&after="))
      == ["r1=50000"]
  })
}

// As README.md has them. A route that's added later takes none until it's listed here.
fn names_taken(pattern: Str) -> List<Str> {
  match pattern {
    "/requests" => ["status", "min_duration_us", "after", "limit"]
    "/teams" | "/teams/:team*" => ["from", "to", "slowest", "min_duration_us"]
    "/delays" => ["team", "operation", "from", "to", "slowest", "min_duration_us", "after", "limit"]
    "/releases" => ["after", "limit"]
    "/releases/:id/teams" | "/releases/:id/teams/:team*" => ["hours", "slowest", "min_duration_us"]
    else => []
  }
}

// Each name that some route takes, with a value that it accepts.
const known_names: List<(Text, Text)> = [
  ("status", "complete"),
  ("team", "drm"),
  ("operation", "license"),
  ("from", "2027-01-15T08:00:00Z"),
  ("to", "2027-01-15T09:00:00Z"),
  ("hours", "1"),
  ("slowest", "1"),
  ("min_duration_us", "1"),
  ("after", ""),
  ("limit", "1"),
]

// No route takes these. Each is as it's sent.
const strays: List<Text> = [
  "x", "id", "Slowest", "slowest%5B%5D", "slowest.x", "slowest+", "a;slowest", "?slowest", "%00",
  "%FF", "%zz",
]

test "every read either reads a query name or refuses it" {
  set_time_limit(5m)
  with_one_request(() => {
    _ = send(admin(), "1", [timed("play", none, 0, 9)])  // So that 1 fits in any path.
    for (method, pattern) in served_routes() {
      if method != "GET" or pattern == "/healthz" { continue }

      path = fill_in_path(pattern, ["1"])[0]
      for (name, value) in known_names + strays.map(name => (name, "1")) {
        needed = if pattern == "/delays" and name != "team" { "team=drm&" } else { "" }
        asked = "{path}?{needed}{name}"

        // Nothing accepts a NUL, so that's only answered if it was ignored.
        expect (asked, admin().get("{asked}=%00").status()) == (asked, 400)
        if names_taken(pattern).has(name) {
          expect (asked, admin().get("{asked}={value}").status()) == (asked, 200)
        } else {
          for rest in ["", "=", "={value}"] {
            expect (asked, admin().get("{asked}{rest}").status()) == (asked, 400)
          }
        }
      }

      expect (path, admin().get("{path}?=1").status()) == (path, 400)
    }
  })
}

test "routes that write ignore their query, and a read names the first one that it doesn't take" {
  with_server(() => {
    upload = json.object().put("calls", [span("drm", "license", none, 0, 100)]).finish()
    expect admin().post("/requests/r1/calls?x=1", upload).status() == 200
    for status in [200, 404] {
      expect admin().post("/renames?x=1", `{"from":"drm","to":"licensing"}`).status() == status
    }

    reply = admin().get("/teams?b=1&slowest=0&a=1")
    expect reply.status() == 400 and reply.text_at("field") == "b"
  })
}
