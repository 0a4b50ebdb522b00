import keys
import server/scenarios { anonymous }
import ./delays { listed }
import ./main { add_account, admin, test_keys }
import ./requests { with_one_request }

with scenarios
with Keys, keys.KeyChecks = test_keys()

test "a query name that a route doesn't take is refused, and named" {
  with_one_request(() => {
    for (path, name) in [
      ("/teams?slowets=1", "slowets"),
      ("/teams?form=2027-01-15T08:00:00Z", "form"),
      ("/teams?team=drm", "team"),
      ("/teams/drm?slowst=", "slowst"),
      ("/delays?team=drm&op=license", "op"),
      ("/delays?tema=drm", "tema"),
      ("/requests?from=2027-01-15T08:00:00Z", "from"),
      ("/requests/r1?x=1", "x"),
      ("/requests/nobody?x=1", "x"),
      ("/releases?x=1", "x"),
      ("/releases/1/teams?hour=1", "hour"),
      ("/releases/1/teams/drm?to=2027-01-15T09:00:00Z", "to"),
    ] {
      reply = admin().get(path)
      expect (path, reply.status()) == (path, 400)
      expect reply.text_at("field") == name and reply.text_at("error").starts_with("{name}: ")
    }

    expect anonymous().get("/teams?slowets=1").status() == 401
    expect add_account(:collector).get("/teams?slowets=1").status() == 403
  })
}

test "an empty query is fine, as are a route's own names and any on the health check" {
  with_one_request(() => {
    for path in [
      "/healthz?x=1", "/teams?", "/teams?&", "/teams?%73lowest=1",
      "/releases/1/teams?hours=1&slowest=50",
    ] {
      expect (path, admin().get(path).status()) == (path, 200)
    }

    expect listed(admin().get("/delays?team=drm&operation=&min_duration_us=&after="))
      == ["r1=50000"]
  })
}
