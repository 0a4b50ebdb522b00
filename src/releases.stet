// Engineers record when each release went out, and see how it changed the delay.
import error
import format { Flat }
import json { Json }
import sql { Row }
import server/db { Tx }
import server/http { Created }
import server/owned
import server/row_ids { Id }
import server/verbs { Verbs }
import ./access { Engineer, Releases }
import ./comparison { NamedShift, PercentileChange, Shift, Sides }
import ./name { Name }
import ./query { Only }
import ./reports { Breakdown }
import ./selection { Slow }
import ./share { Delay }
import ./turns
import ./window { Window }

pub fn add_routes(edit router: http.Router<access.Bearer>) {
  router.change("POST /releases", add_release)
  router.query("GET /releases", list_releases)
  router.change("DELETE /releases/:id", delete_release)
  router.with(turns.options, group => {
    group.read("GET /releases/:id/teams", compare_teams)
    group.read("GET /releases/:id/teams/:team*", compare_operations)
  })
}

data NewRelease is Json { name: Name, released_at: Moment }
data Release is Json, Row { id: Id<Releases>, name: Text, released_at: Moment }

fn add_release(engineer: Engineer, edit tx: Tx, new: NewRelease) -> Created<Release> {
  release = tx.execute_one<Release>("""
    insert into {access.releases(engineer)} (name, released_at)
    values ({new.name}, {new.released_at})
    on conflict (name) do nothing returning *
    """)
    else fail error.conflict("A release has that name already.", code: "name_taken")

  Created(release)
}

fn list_releases(
  engineer: Engineer,
  edit tx: Tx,
  _: Only<owned.Wanted<100>>,
  paging: owned.Wanted<100>,
) -> db.Page<Release> {
  tx.page<Release>(access.releases(engineer), "released_at desc, id desc", paging.page())
}

fn delete_release(engineer: Engineer, edit tx: Tx, id: Id<Releases>) {
  tx.must_change("delete from {access.releases(engineer)} where id = {id}")
}

// How far to look on each side of a release, up to a year.
type Hours = Int where 1 <= it <= 366 * 24
data Reach is http.Query { hours: Hours = 24 }

// A release, and what was read from the two windows that meet at it.
data Surroundings {
  release: Release,
  totals: Sides,
  delays_before: List<Delay>,
  delays_after: List<Delay>,
}

fn look_around(
  edit tx: Tx,
  engineer: Engineer,
  id: Id<Releases>,
  reach: Reach,
  slow: Slow,
  breakdown: Breakdown,
) -> Surroundings {
  release = error.found(tx.find<Release>(access.releases(engineer), id))
  (at, length) = (release.released_at, 1h * reach.hours)
  before = selection.select(edit tx, engineer, Window { from: at - length, to: at }, slow)
  after = selection.select(edit tx, engineer, Window { from: at, to: at + length }, slow)
  Surroundings {
    release,
    totals: Sides {
      before: reports.read_totals(edit tx, engineer, before),
      after: reports.read_totals(edit tx, engineer, after),
    },
    delays_before: reports.read_delays(edit tx, engineer, before, breakdown),
    delays_after: reports.read_delays(edit tx, engineer, after, breakdown),
  }
}

// Both comparisons begin with this.
data Overview is Json { release: Release, totals: Flat<Sides>, change: PercentileChange? }

fn Surroundings.overview(self) -> Overview {
  Overview { release: @release, totals: Flat(@totals), change: @totals.change() }
}

fn Surroundings.shifts(self) -> List<NamedShift> { @totals.shifts(@delays_before, @delays_after) }

fn Surroundings.total_shift(self) -> Shift {
  @totals.shift(
    @delays_before.sum(delay => delay.delay_us),
    @delays_after.sum(delay => delay.delay_us),
  )
}

data TeamShifts is Json { overview: Flat<Overview>, teams: List<NamedShift> }

fn compare_teams(
  engineer: Engineer,
  _: Only<Reach, Slow>,
  id: Id<Releases>,
  reach: Reach,
  slow: Slow,
) -> TeamShifts {
  reports.run(engineer, tx => {
    around = look_around(edit tx, engineer, id, reach, slow, :teams)
    TeamShifts { overview: Flat(around.overview()), teams: around.shifts() }
  })
}

data OperationShifts is Json {
  overview: Flat<Overview>,
  share: Shift,
  operations: List<NamedShift>,
}

fn compare_operations(
  engineer: Engineer,
  _: Only<Reach, Slow>,
  id: Id<Releases>,
  team: http.WithSlashes,
  reach: Reach,
  slow: Slow,
) -> OperationShifts {
  reports.run(engineer, tx => {
    around = look_around(edit tx, engineer, id, reach, slow, :operations_of(team.text))
    OperationShifts {
      overview: Flat(around.overview()),
      share: around.total_shift(),
      operations: around.shifts(),
    }
  })
}
