import json
import keys
import server/scenarios { Reply }
import ./helpers/service { admin, test_keys, with_server }

with scenarios
with Keys, keys.KeyChecks = test_keys()

fn post_account(name: Str, role: Str) -> Reply {
  admin().post("/accounts", json.object().put("name", name).put("role", role).finish())
}

test "an account needs a known role, and a name of up to 100 characters of any size" {
  with_server(() => {
    expect post_account("€".repeat(100), "engineer").status() == 201
    expect post_account("x".repeat(101), "engineer").status() == 400
    expect post_account("ann", "viewer").status() == 400
  })
}
