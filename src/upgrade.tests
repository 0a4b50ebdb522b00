// What happens to the requests that were saved before late calls and absurd durations had rules.
import keys
import random
import sql
import server/db
import server/scenarios { wait }
import server/test_db
import ./database { Migrations }
import ./arrival
import ./call { Call }
import ./main { admin, test_keys, with_server }
import ./model
import ./requests { send }
import ./rankings { percents }

with scenarios
with Keys, keys.KeyChecks = test_keys()

// The build that had the old rules knew this many migrations.
const old_steps = 11

fn upgrade(old_rows: Sql, scene: fn()) {
  test_db.run(main.main, Migrations.steps[..old_steps], inserts: [old_rows], scene)
}

// As that build saved them. cdn ended 50 µs late, so its time went to the player.
const late_and_absurd: Sql = """
  with requests as (insert into request values
    ('late', 'complete', to_timestamp(1800000000), 100000),
    ('absurd', 'complete', to_timestamp(1800000000), 600000001)),
  calls as (insert into call values
    ('late', 'player', null, 'player', 'o', 1800000000000000, 1800000000100000, false),
    ('late', 'cdn', 'player', 'cdn', 'o', 1800000000000000, 1800000000040050, false),
    ('late', 'drm', 'player', 'drm', 'o', 1800000000040000, 1800000000095000, false),
    ('absurd', 'player', null, 'player', 'o', 1800000000000000, 1800000600000001, false))
  insert into blame values
    ('late', 'player', 'o', to_timestamp(1800000000), 45000),
    ('late', 'drm', 'o', to_timestamp(1800000000), 55000),
    ('absurd', 'player', 'o', to_timestamp(1800000000), 600000001)
  """

test "stored requests are ranked by the new rules, with nothing sent again" {
  upgrade(late_and_absurd, () => {
    ranking = admin().get("/teams")
    expect ranking.int_at("requests") == 1 and ranking.int_at("excluded_requests") == 1
    expect percents(ranking) == "drm=55.00 cdn=40.00 player=5.00"
    expect admin().get("/requests?status=invalid").text_at("items.0.id") == "absurd"
  })
}

// Saves a request's analysis as a copy of the old build would, if it's still running beside the new
// one. Here the root gets all of the blame, however long it lasted.
fn save_as_old_build(id: Str, root: Call) {
  (started_at, duration_us) = (root.started_at(), root.duration_us())
  with db.Pool = db.new_pool(), db.Db = test_db.of_scene() {
    db.transaction(tx => {
      tx.must_change("""
        update request set status = 'complete', started_at = {started_at}, duration_us = {duration_us}
        where id = {id}
        """)
      tx.execute("delete from blame where request_id = {id}")
      tx.execute("""
        insert into blame (request_id, team, operation, started_at, delay_us)
        select id, {root.team}, {root.operation}, started_at, duration_us from request
        where id = {id} and duration_us > 0
        """)
    })
  }
}

// The root of calls that the old build found complete, as it did whatever their times were.
fn old_root(calls: [Call]) -> Call? {
  timeless = calls.map(call => Call { ..copy call, end_us: call.start_us })
  if model.verdict(timeless).status != "complete" { return none }
  calls.first_where(call => call.parent_id is none)
}

const reports = [
  "/teams", "/teams/c0", "/teams?to=1970-01-03T00:00:00Z", "/teams?from=1970-01-03T00:00:00Z",
  "/releases/1/teams?hours=1", "/releases/1/teams/c0?hours=1",
]

test "whatever the old build saved, a report is refused until it agrees with the model" (
  seed: u64,
) {
  set_time_limit(5m)
  with_server(() => {
    arrival.add_release()

    var rng = random.new(seed), arrived = Map<Text, List<Call>>()
    for upload in arrival.draw_uploads(edit rng) {
      for call in upload.calls {
        arrived.get_or_insert(upload.request_id, []).push_unique(call)
      }
    }

    for id, calls in arrived {
      expect send(admin(), id, calls).status() == 200
      if old_root(calls) is some(root) and rng.below(3) == 0 { save_as_old_build(id, root) }
    }

    meanwhile = reports.map(path => admin().get(path))
    wait(10s)
    arrival.check_everything(arrived)
    for i, reply in meanwhile {
      if reply.status() == 503 {
        expect reply.text_at("code") == "reanalyzing"
      } else {
        expect reply.body == admin().get(reports[i]).body
      }
    }
  })
}
