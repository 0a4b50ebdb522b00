// What happens to the requests that were saved before late calls and absurd durations had rules.
import keys
import random
import sql
import tasks
import server/db
import server/scenarios { becomes_true, start, wait }
import server/test_db
import ./call { Call }
import ./database { Migrations }
import ./helpers/agreement { check_everything }
import ./helpers/calls { labeled, timed }
import ./helpers/drawn { draw_uploads, gather }
import ./helpers/locks { hold_lock, request_lock }
import ./helpers/replies { percents }
import ./helpers/samples { bad_byte, release_time }
import ./helpers/service { admin, record_release, rename, send, test_keys, with_server }
import ./main
import ./model

with scenarios
with Keys, keys.KeyChecks = test_keys()

// The build that had the old rules knew this many migrations.
const old_steps = 11

fn upgrade(old_rows: Sql, scene: fn()) {
  test_db.run(main.main, Migrations.steps[..old_steps], inserts: [old_rows], scene)
}

// As that build saved them. cdn ended 50 µs late, so its time went to the player.
const late_and_absurd: Sql = """
  with requests as (insert into request values
    ('late', 'complete', to_timestamp(1800000000), 100000),
    ('absurd', 'complete', to_timestamp(1800000000), 600000001)),
  calls as (insert into call values
    ('late', 'player', null, 'player', 'o', 1800000000000000, 1800000000100000, false),
    ('late', 'cdn', 'player', 'cdn', 'o', 1800000000000000, 1800000000040050, false),
    ('late', 'drm', 'player', 'drm', 'o', 1800000000040000, 1800000000095000, false),
    ('absurd', 'player', null, 'player', 'o', 1800000000000000, 1800000600000001, false))
  insert into blame values
    ('late', 'player', 'o', to_timestamp(1800000000), 45000),
    ('late', 'drm', 'o', to_timestamp(1800000000), 55000),
    ('absurd', 'player', 'o', to_timestamp(1800000000), 600000001)
  """

test "stored requests are ranked by the new rules, with nothing sent again" {
  upgrade(late_and_absurd, () => {
    ranking = admin().get("/teams")
    expect ranking.int_at("requests") == 1 and ranking.int_at("excluded_requests") == 1
    expect percents(ranking) == "drm=55.00 cdn=40.00 player=5.00"
    expect admin().get("/requests?status=invalid").text_at("items.0.id") == "absurd"
  })
}

test "a team that was stored before renames existed can be renamed" {
  upgrade(late_and_absurd, () => {
    expect rename("cdn", "drm").status() == 200
    expect percents(admin().get("/teams")) == "drm=95.00 player=5.00"
  })
}

// As a build that accepted the name saved it.
const unreadable_team: Sql = """
  with requests as (insert into request values ('r1', 'complete', 'epoch', 100000)),
  calls as (insert into call values
    ('r1', 'root', null, 'player', 'play', 0, 100000, false),
    ('r1', 'a', 'root', 'drm', 'license', 0, 50000, false),
    ('r1', 'b', 'root', chr(65533), 'keys', 50000, 90000, false))
  insert into blame values
    ('r1', 'player', 'play', 'epoch', 10000, false),
    ('r1', 'drm', 'license', 'epoch', 50000, false),
    ('r1', chr(65533), 'keys', 'epoch', 40000, false)
  """

test "a team that was stored as U+FFFD is still shown, and can be renamed" {
  test_db.run(main.main, Migrations.steps, inserts: [unreadable_team], () => {
    (shown, ranking) = (admin().get("/requests/r1"), admin().get("/teams"))
    expect shown.text_at("chain.1.team") == bad_byte
    expect shown.int_at("chain.1.end_us") - shown.int_at("chain.1.start_us") == 40_000
    expect ranking.text_at("teams.1.name") == bad_byte
      and ranking.int_at("teams.1.delay_us") == 40_000
    expect admin().get("/delays?team=%EF%BF%BD").int_at("items.0.delay_us") == 40_000

    expect rename(bad_byte, "keys").status() == 200
    expect admin().get("/teams/keys").int_at("share.delay_us") == 40_000
    expect send(admin(), "r1", [labeled(timed("b", "root", 50_000, 90_000), "keys", "keys")])
        .int_at("added")
      == 0
  })
}

test "whatever fails during an upgrade, it's finished later" {
  set_time_limit(5m)
  test_db.run(
    main.main,
    Migrations.steps[..old_steps],
    autostart: false,
    inserts: [late_and_absurd],
    () => {
      simulate(() => start([]))
      expect becomes_true(2m, () => admin().get("/teams").end is :status(200))
      expect percents(admin().get("/teams")) == "drm=55.00 cdn=40.00 player=5.00"
    },
  )
}

const over_one_batch: Sql = """
  with requests as (insert into request
    select n, 'complete', 'epoch', 600000001 from generate_series(1, 1001) n),
  calls as (insert into call
    select n, 'a', null, 't', 'o', 0, 600000001, false from generate_series(1, 1001) n)
  insert into blame select n, 't', 'o', 'epoch', 600000001 from generate_series(1, 1001) n
  """

test "every stored request is analyzed again, however many there are" {
  set_time_limit(5m)
  upgrade(over_one_batch, () => {
    expect becomes_true(1m, () => admin().get("/teams").status() == 200)
    expect admin().get("/teams").int_at("excluded_requests") == 1001
  })
}

// Saves a request's analysis as a copy of the old build would, if it's still running beside the new
// one. Here the root gets all of the blame, however long it lasted.
fn save_as_old_build(id: Str, root: Call) {
  (started_at, duration_us) = (root.started_at(), root.duration_us())
  with db.Pool = db.new_pool(), db.Db = test_db.of_scene() {
    db.transaction(tx => {
      tx.must_change("""
        update request set status = 'complete', started_at = {started_at}, duration_us = {duration_us}
        where id = {id}
        """)
      tx.execute("delete from blame where request_id = {id}")
      tx.execute("""
        insert into blame (request_id, team, operation, started_at, delay_us)
        select id, {root.team}, {root.operation}, started_at, duration_us from request
        where id = {id} and duration_us > 0
        """)
    })
  }
}

test "until a request is analyzed again, only the reports that it could change are refused" {
  with_server(() => {
    root = timed("play", none, 20, 700_000_000)
    _ = send(admin(), "r", [root, timed("early", "play", 5, 30)])
    save_as_old_build("r", root)

    earlier = "/teams?to=1970-01-01T00:00:00.000010Z"
    _ = tasks.all(
      () => hold_lock(request_lock("r"), 10s),
      () => {
        wait(6s)
        expect admin().get("/teams").text_at("code") == "reanalyzing"
        expect admin().get(earlier).status() == 503
        expect admin().get("/delays?team=nobody").text_at("code") == "reanalyzing"
        expect admin().get("/requests/r").text_at("flaw") == "too_long"

        expect send(admin().with_timeout(1s), "later", [timed("play", none, 21, 30)]).end
          is :status(200)
        expect admin().get("/teams?from=1970-01-01T00:00:00.000021Z").int_at("wait_us") == 9
      },
    )

    wait(1s)
    expect admin().get(earlier).int_at("excluded_requests") == 1
  })
}

// The upload asks for the lock before the server next looks for outdated blame, or after.
test "reanalysis doesn't undo an upload that it races with" {
  upload_after = each(100ms, 6s)
  with_server(() => {
    root = timed("play", none, 0, 100)
    _ = send(admin(), "r", [root, timed("cdn", "play", 0, 41)])
    save_as_old_build("r", root)
    _ = tasks.all(
      () => hold_lock(request_lock("r"), 10s),
      () => {
        wait(upload_after)
        expect send(admin(), "r", [timed("drm", "play", 40, 95)]).status() == 200
      },
    )

    wait(1s)
    expect percents(admin().get("/teams")) == "drm_team=55.00 cdn_team=40.00 play_team=5.00"
  })
}

// The root of calls that the old build found complete, as it did whatever their times were.
fn old_root(calls: [Call]) -> Call? {
  timeless = calls.map(call => Call { ..copy call, end_us: call.start_us })
  if model.verdict(timeless).status != "complete" { return none }
  calls.first_where(call => call.parent_id is none)
}

const reports = [
  "/teams", "/teams/c0", "/teams?to=1970-01-03T00:00:00Z", "/teams?from=1970-01-03T00:00:00Z",
  "/releases/1/teams?hours=1", "/releases/1/teams/c0?hours=1", "/teams?slowest=50",
  "/delays?team=c0&slowest=50",
]

test "whatever the old build saved, a report is refused until it agrees with the model" (
  seed: u64,
) {
  set_time_limit(5m)
  with_server(() => {
    _ = record_release(release_time)

    var rng = random.new(seed), arrived = Map<Text, List<Call>>()
    gather(edit arrived, draw_uploads(edit rng))
    for id, calls in arrived {
      expect send(admin(), id, calls).status() == 200
      if old_root(calls) is some(root) and rng.below(3) == 0 { save_as_old_build(id, root) }
    }

    meanwhile = reports.map(path => admin().get(path))
    wait(10s)
    check_everything(arrived, edit rng)
    for i, reply in meanwhile {
      if reply.status() == 503 {
        expect reply.text_at("code") == "reanalyzing"
      } else {
        expect reply.body == admin().get(reports[i]).body
      }
    }
  })
}
