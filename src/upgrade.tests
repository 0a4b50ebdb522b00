// What happens to the requests that were saved before late calls and absurd durations had rules.
import keys
import sql
import server/scenarios
import server/test_db
import ./database { Migrations }
import ./main { admin, test_keys }
import ./rankings { percents }

with scenarios
with Keys, keys.KeyChecks = test_keys()

// The build that had the old rules knew this many migrations.
const old_steps = 11

fn upgrade(old_rows: Sql, scene: fn()) {
  test_db.run(main.main, Migrations.steps[..old_steps], inserts: [old_rows], scene)
}

// As that build saved them. cdn ended 50 µs late, so its time went to the player.
const late_and_absurd: Sql = """
  with requests as (insert into request values
    ('late', 'complete', to_timestamp(1800000000), 100000),
    ('absurd', 'complete', to_timestamp(1800000000), 600000001)),
  calls as (insert into call values
    ('late', 'player', null, 'player', 'o', 1800000000000000, 1800000000100000, false),
    ('late', 'cdn', 'player', 'cdn', 'o', 1800000000000000, 1800000000040050, false),
    ('late', 'drm', 'player', 'drm', 'o', 1800000000040000, 1800000000095000, false),
    ('absurd', 'player', null, 'player', 'o', 1800000000000000, 1800000600000001, false))
  insert into blame values
    ('late', 'player', 'o', to_timestamp(1800000000), 45000),
    ('late', 'drm', 'o', to_timestamp(1800000000), 55000),
    ('absurd', 'player', 'o', to_timestamp(1800000000), 600000001)
  """

test "stored requests are ranked by the new rules, with nothing sent again" {
  upgrade(late_and_absurd, () => {
    ranking = admin().get("/teams")
    expect ranking.int_at("requests") == 1 and ranking.int_at("excluded_requests") == 1
    expect percents(ranking) == "drm=55.00 cdn=40.00 player=5.00"
    expect admin().get("/requests?status=invalid").text_at("items.0.id") == "absurd"
  })
}
