// Engineers record when each release went out, and see how it changed the delay.
import error
import format { Flat }
import json { Json }
import sql { Row }
import server/db { Tx }
import server/http { Created }
import server/owned
import server/row_ids { Id }
import server/verbs { Verbs }
import ./access { Engineer, Releases }
import ./comparison { NamedShift, PercentileChange, Shift, Sides }
import ./query { Only }
import ./rankings
import ./selection { Selection, Slow }
import ./window { Window }

pub fn add_routes(edit router: http.Router<access.Bearer>) {
  router.change("POST /releases", add_release)
  router.query("GET /releases", list_releases)
  router.change("DELETE /releases/:id", delete_release)
  router.with(rankings.report_options, group => {
    group.read("GET /releases/:id/teams", compare_teams)
    group.read("GET /releases/:id/teams/:team*", compare_operations)
  })
}

type ReleaseName = Text where 1 <= it.size <= 200

data NewRelease is Json { name: ReleaseName, released_at: Moment }
data Release is Json, Row { id: Id<Releases>, name: Text, released_at: Moment }

fn add_release(engineer: Engineer, edit tx: Tx, new: NewRelease) -> Created<Release> {
  release = tx.execute_one<Release>("""
    insert into {access.releases(engineer)} (name, released_at)
    values ({new.name}, {new.released_at})
    on conflict (name) do nothing returning *
    """)
    else fail error.conflict("A release has that name already.", code: "name_taken")

  Created(release)
}

fn list_releases(
  engineer: Engineer,
  edit tx: Tx,
  _: Only<owned.Wanted<100>>,
  paging: owned.Wanted<100>,
) -> db.Page<Release> {
  tx.page<Release>(access.releases(engineer), "released_at desc, id desc", paging.page())
}

fn delete_release(engineer: Engineer, edit tx: Tx, id: Id<Releases>) {
  tx.must_change("delete from {access.releases(engineer)} where id = {id}")
}

// How far to look on each side of a release, up to a year.
type Hours = Int where 1 <= it <= 366 * 24
data Reach is http.Query { hours: Hours = 24 }

// A release, with the requests in the windows that meet at it.
data Surroundings { release: Release, before: Selection, after: Selection, sides: Sides }

fn look_around(
  edit tx: Tx,
  engineer: Engineer,
  id: Id<Releases>,
  reach: Reach,
  slow: Slow,
) -> Surroundings {
  release = error.found(tx.find<Release>(access.releases(engineer), id))
  (at, length) = (release.released_at, 1h * reach.hours)
  before = selection.select(edit tx, engineer, Window { from: at - length, to: at }, slow)
  after = selection.select(edit tx, engineer, Window { from: at, to: at + length }, slow)
  sides = Sides {
    before: rankings.read_totals(edit tx, engineer, before),
    after: rankings.read_totals(edit tx, engineer, after),
  }

  Surroundings { release, before, after, sides }
}

data TeamShifts is Json {
  release: Release,
  sides: Flat<Sides>,
  change: PercentileChange?,
  teams: List<NamedShift>,
}

fn compare_teams(
  engineer: Engineer,
  _: Only<Reach, Slow>,
  id: Id<Releases>,
  reach: Reach,
  slow: Slow,
) -> TeamShifts {
  rankings.report(engineer, tx => {
    around = look_around(edit tx, engineer, id, reach, slow)
    before = rankings.team_delays(edit tx, engineer, around.before)
    after = rankings.team_delays(edit tx, engineer, around.after)
    TeamShifts {
      release: around.release,
      sides: Flat(around.sides),
      change: around.sides.change(),
      teams: around.sides.shifts(before, after),
    }
  })
}

data OperationShifts is Json {
  release: Release,
  sides: Flat<Sides>,
  change: PercentileChange?,
  share: Shift,
  operations: List<NamedShift>,
}

fn compare_operations(
  engineer: Engineer,
  _: Only<Reach, Slow>,
  id: Id<Releases>,
  team: http.WithSlashes,
  reach: Reach,
  slow: Slow,
) -> OperationShifts {
  rankings.report(engineer, tx => {
    around = look_around(edit tx, engineer, id, reach, slow)
    before = rankings.operation_delays(edit tx, engineer, around.before, team.text)
    after = rankings.operation_delays(edit tx, engineer, around.after, team.text)
    OperationShifts {
      release: around.release,
      sides: Flat(around.sides),
      change: around.sides.change(),
      share: around.sides.shift(
        before.sum(delay => delay.delay_us),
        after.sum(delay => delay.delay_us),
      ),
      operations: around.sides.shifts(before, after),
    }
  })
}
