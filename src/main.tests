// Tests of who may call each route. Each module's scenes are in its own tests, and what they share
// is in helpers/.
import json
import keys
import server/access_test { Customer }
import server/scenarios { anonymous, fill_in_path, served_routes }
import server/test_db
import ./helpers/samples { sample_calls }
import ./helpers/service { add_account, admin, post_release, rename, test_keys, with_server }

with scenarios
with Keys, keys.KeyChecks = test_keys()

test "there's a sample call for every route" {
  with_server(() => {
    sampled = sample_calls().map(((_, method, path, _)) => "{method} {path.cut('?').0}")
    for (method, pattern) in served_routes() {
      expect pattern == "/healthz" or sampled.has("{method} {fill_in_path(pattern, ["1"])[0]}")
    }
  })
}

test "collectors only upload, engineers don't, and strangers do nothing" {
  with_server(() => {
    (collector, engineer) = (add_account(:collector), add_account(:engineer))
    upload = `{"calls":[{"id":"a","team":"t","operation":"o","start_us":0,"end_us":1}]}`
    for (client, status) in [(anonymous(), 401), (engineer, 403), (collector, 200)] {
      expect client.post("/requests/r/calls", upload).status() == status
    }

    for (client, status) in [(engineer, 201), (anonymous(), 401), (collector, 403)] {
      expect post_release(client, "first", "2027-03-01T00:00:00Z").status() == status
    }

    for path in [
      "/requests", "/requests/r", "/teams", "/teams/t", "/releases", "/releases/1/teams",
      "/releases/1/teams/t", "/delays?team=drm",
    ] {
      for (client, status) in [(anonymous(), 401), (collector, 403), (engineer, 200)] {
        expect client.get(path).status() == status
      }
    }

    for (client, status) in [(anonymous(), 401), (collector, 403), (engineer, 204)] {
      expect client.delete("/releases/1").status() == status
    }

    for client in [collector, engineer] {
      expect client.post("/accounts", `{"name":"me","role":"admin"}`).status() == 403
    }
  })
}

// The roles' routes are listed as exceptions, so a route that's added later is refused by default.
fn set_up_roles(name: Str) -> Customer {
  (collector, engineer) = (add_account(:collector), add_account(:engineer))
  call = json.object()
    .put("id", name)
    .put("team", name)
    .put("operation", name)
    .put("start_us", 0)
    .put("end_us", 9)
  upload = "\{\"calls\":[{call.finish()}]\}"
  for id in ["{name}", "{name}2"] {
    expect collector.post("/requests/{id}/calls", upload).status() == 200
  }

  next = engineer.get("/delays?team={name}&limit=1").text_at("next")
  expect engineer.get("/delays?team={name}&after={next}").status() == 200

  expect post_release(engineer, name, "1970-01-01T00:00:00Z").status() == 201

  // The team gets its name back, so that the calls above can be made again.
  expect rename(name, "{name} renamed").status() == 200
  expect rename("{name} renamed", name).status() == 200

  Customer {
    people: [admin(), engineer, collector],
    refused: [
      (collector, "/* except /requests/:id/calls /healthz"),
      (engineer, "POST PUT PATCH DELETE /* except /releases/*"),
    ],
    never_changes: [
      ([engineer], "select * from call"),
      ([engineer], "select * from request"),
      ([engineer], "select * from blame"),
      ([collector], "select * from release"),
      ([engineer, collector], "select * from former_name"),
      ([engineer, collector], "select id, name, role from account"),
    ],
  }
}

test "no route lets a role do more than it may" {
  set_time_limit(5m)
  access_test.run(with_server, set_up_roles, [:shared("/*")], read_rows: test_db.rows)
}
