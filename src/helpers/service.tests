// Runs the real server beside an empty database, on a simulated network and clock, and calls it.
import json
import keys { FakeKeys }
import sql
import server/db { Schema }
import server/scenarios { Reply, TestClient, as_user }
import server/test_db
import ../access { Role }
import ../call { Call }
import ../database
import ../main

const admin_token: Str = "the admin's token for tests"

// The test database accepts any client, so its password is empty.
pub fn test_keys() -> FakeKeys {
  FakeKeys.with_keys([("DATABASE_URL", "".bytes), ("ADMIN_TOKEN", admin_token.bytes)])
}

pub fn with_server(scene: fn()) { test_db.run(main.main, database.Migrations.steps, scene) }

pub fn with_token(name: Str, token: Str) -> TestClient {
  as_user(name).with_header("authorization", "Bearer {token}")
}

pub fn admin() -> TestClient { with_token("admin", admin_token) }

pub fn add_account(role: Role) -> TestClient {
  body = json.object().put("name", role.name).put("role", role).finish()
  id = admin().post("/accounts", body).int_at("id")
  with_token("{role.name}{id}", admin().post("/accounts/{id}/token", "").text_at("token"))
}

pub fn send(client: TestClient, id: Str, calls: [Call]) -> Reply {
  client.post("/requests/{id}/calls", json.object().put("calls", copy calls).finish())
}

pub fn post_release(client: TestClient, name: Str, at: Str) -> Reply {
  client.post("/releases", json.object().put("name", name).put("released_at", at).finish())
}

// Returns its id. It's named after its time.
pub fn record_release(at: Str) -> Int {
  reply = post_release(admin(), at, at)
  expect reply.status() == 201
  reply.int_at("id")
}

pub fn rename(from: Str, to: Str) -> Reply { rename_as(admin(), from, to) }

pub fn rename_as(client: TestClient, from: Str, to: Str) -> Reply {
  client.post("/renames", json.object().put("from", from).put("to", to).finish())
}

// Sends the database a change that no route would make.
pub fn tamper(change: sql.Statement) {
  with db.Pool = db.new_pool(), db.Db = test_db.of_scene() {
    db.transaction(tx => tx.execute(change))
  }
}
