import keys
import server/scenarios
import ./main { add_account, test_keys, with_server }

with scenarios
with Keys, keys.KeyChecks = test_keys()

test "an engineer records a release once" {
  with_server(() => {
    engineer = add_account(:engineer)
    body = `{"name":"drm 2.0","released_at":"2027-03-01T13:00:00+01:00"}`
    expect add_account(:collector).post("/releases", body).status() == 403
    expect engineer.post("/releases", body).text_at("released_at") == "2027-03-01T12:00:00.000Z"
    expect engineer.post("/releases", body).text_at("code") == "name_taken"
  })
}
