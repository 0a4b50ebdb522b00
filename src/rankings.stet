// Each team's share of the delay across many requests.
import error
import format { Flat }
import json { Json }
import sql { Row }
import server/db { Tx }
import server/http
import server/marks
import server/row
import server/slots
import server/verbs { Verbs }
import ./access { Engineer }
import ./call { Micros }
import ./durations
import ./percentile { WholePercent }
import ./query { Only }
import ./reanalysis
import ./renames
import ./share { Delay, Share, Total, Totals }
import ./window

pub fn add_routes(edit router: http.Router<access.Bearer>) {
  router.with(report_options, group => {
    group.read("GET /teams", rank_teams)
    group.read("GET /teams/:team*", show_team)
  })
}

// With a time limit of its own, a report that's waiting doesn't use up the other routes' slots.
pub const report_options = http.Options { time_limit: 30s }

// A report over a long window keeps its connection for seconds, so only a few run at once. Each
// reads one snapshot, so that its totals and its delays are from the same moment.
pub fn report<R>(engineer: Engineer, make: marks.Snapshot<Tx, R, error.Error>) -> R {
  slots.run_when_free("reports", () => 6, forever, max_per_tenant: 3, () => {
    db.snapshot(tx => {
      engineer.hold_token(edit tx)

      // Until its statistics catch up, Postgres may take a busy window for a single row. It would
      // then join requests to their blame by trying every pair.
      _ = tx.one<Text>("select set_config('enable_nestloop', 'off', true)")
      make(edit tx)
    })
  }) else fail error.unavailable("Other reports took too long.")
}

// The two ways to ask for slow starts alone. `slowest` is doubly optional so that an empty value
// can be refused, and isn't taken to mean all of the requests.
pub data Slow { slowest: WholePercent?? = none, min_duration_us: Micros? = none }
  where slowest is not some(none), "can't have an empty slowest",
    slowest is none or min_duration_us is none, "can't have both slowest and min_duration_us"

pub Slow is http.Query

// Returns none if there's no option, or if there's no request to take a percentage of.
pub fn find_cutoff(edit tx: Tx, engineer: Engineer, window: window.Window, slow: Slow) -> Micros? {
  some(some(percent)) = slow.slowest else return slow.min_duration_us
  durations.read_cutoff(edit tx, counted(engineer, window, none), percent)
}

// The requests that a report counts.
pub fn counted(
  engineer: Engineer,
  window: window.Window,
  cutoff_us: Micros?,
) -> sql.Rows<access.Requests> {
  var rows = window.narrow(access.requests(engineer)).where("status = 'complete'")
  if cutoff_us is some(least) { rows = rows.where("duration_us >= {least}") }
  rows
}

// All of those requests' blame. Only a cutoff needs the join, since no other request has any.
fn counted_blame(
  engineer: Engineer,
  window: window.Window,
  cutoff_us: Micros?,
) -> sql.Rows<access.Blame> {
  rows = window.narrow(access.blame(engineer))
  if cutoff_us is none { return rows }

  rows.where("request_id in (select request.id from {counted(engineer, window, cutoff_us)})")
}

// The sum is text, since it may not fit in an Int.
data TotalsRow is Row { complete: Total, requests: Total, excluded_requests: Total, wait_us: Text }

pub fn read_totals(edit tx: Tx, engineer: Engineer, window: window.Window, slow: Slow) -> Totals {
  // So no rename can change a count, a wait, a percentile or a cutoff.
  claim never uses access.former_names

  window.require_in_order()
  reanalysis.require_current(edit tx, engineer, window)

  // Only a complete request has a duration.
  cutoff_us = find_cutoff(edit tx, engineer, window, slow)
  least_us = cutoff_us else 0
  found = row.required(tx.one<TotalsRow>("""
    select count(*) filter (where status = 'complete') as complete,
      count(*) filter (where duration_us >= {least_us}) as requests,
      count(*) filter (where status <> 'complete') as excluded_requests,
      coalesce(sum(duration_us) filter (where duration_us >= {least_us}), 0) as wait_us
    from {window.narrow(access.requests(engineer))}
    """))

  wait_us = found.wait_us.to_int() else fail error.new(
    422,
    "That's too much waiting to add up. Ask for a shorter window.",
    code: "window_too_large",
  )

  Totals {
    requests: found.requests,
    excluded_requests: found.excluded_requests,
    wait_us,
    percentiles: Flat(
      durations.read_percentiles(edit tx, counted(engineer, window, none), found.complete)
    ),
    cutoff_us,
    faster_requests: if slow == Slow {} { none } else { found.complete - found.requests },
  }
}

// A collector that puts an id in each operation's name could otherwise make a reply of any size.
const max_names = 20_000

// A list that was cut short would pass off the missing names as having no delay.
fn unless_too_many(take delays: List<Delay>) -> List<Delay> {
  if delays.size > max_names {
    fail error.new(
      422,
      "There are over {max_names} names to rank. Ask for a shorter window.",
      code: "window_too_large",
    )
  }

  delays
}

// The longest is first. Names are looked up after they're added up, so that it's once for each.
pub fn team_delays(
  edit tx: Tx,
  engineer: Engineer,
  window: window.Window,
  cutoff_us: Micros?,
) -> List<Delay> {
  unless_too_many(tx.all<Delay>("""
    select coalesce(current_name, team) as name, sum(delay_us)::bigint as delay_us
    from (
      select team, sum(delay_us) as delay_us
      from {counted_blame(engineer, window, cutoff_us)} group by team
    ) uploaded left join {access.former_names(engineer)} on former_name.name = team
    group by coalesce(current_name, team) order by delay_us desc, name limit {max_names + 1}
    """))
}

// The longest is first.
pub fn operation_delays(
  edit tx: Tx,
  engineer: Engineer,
  window: window.Window,
  cutoff_us: Micros?,
  team: Str,
) -> List<Delay> {
  blame = counted_blame(engineer, window, cutoff_us)
  unless_too_many(tx.all<Delay>("""
    select operation as name, sum(delay_us)::bigint as delay_us
    from {renames.of_team(blame, access.former_names(engineer), team)}
    group by operation order by delay_us desc, name limit {max_names + 1}
    """))
}

data Ranked is Json { name: Text, share: Flat<Share> }

fn ranked(totals: Totals, delays: [Delay]) -> List<Ranked> {
  delays.map(delay => {
    share = totals.share(delay.delay_us) else panic("a window with blame has a complete request")
    Ranked { name: delay.name, share: Flat(share) }
  })
}

data Ranking is Json { totals: Flat<Totals>, teams: List<Ranked> }

fn rank_teams(
  engineer: Engineer,
  _: Only<window.Window, Slow>,
  window: window.Window,
  slow: Slow,
) -> Ranking {
  report(engineer, tx => {
    totals = read_totals(edit tx, engineer, window, slow)
    delays = team_delays(edit tx, engineer, window, totals.cutoff_us)
    Ranking { totals: Flat(totals), teams: ranked(totals, delays) }
  })
}

data TeamReport is Json { totals: Flat<Totals>, share: Share?, operations: List<Ranked> }

fn show_team(
  engineer: Engineer,
  _: Only<window.Window, Slow>,
  team: http.WithSlashes,
  window: window.Window,
  slow: Slow,
) -> TeamReport {
  report(engineer, tx => {
    totals = read_totals(edit tx, engineer, window, slow)
    delays = operation_delays(edit tx, engineer, window, totals.cutoff_us, team.text)
    TeamReport {
      totals: Flat(totals),
      share: totals.share(delays.sum(delay => delay.delay_us)),
      operations: ranked(totals, delays),
    }
  })
}
