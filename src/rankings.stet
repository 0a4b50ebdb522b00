// Each team's share of the delay across many requests.
import error
import format { Flat }
import json { Json }
import sql { Row }
import server/db { Tx }
import server/http
import server/marks
import server/row
import server/slots
import server/verbs { Verbs }
import ./access { Engineer }
import ./call { Micros }
import ./percentile { Percentiles, portion }
import ./share { Delay, Share, Total, Totals }

pub fn add_routes(edit router: http.Router<access.Bearer>) {
  router.with(report_options, group => {
    group.read("GET /teams", rank_teams)
    group.read("GET /teams/:team*", show_team)
  })
}

// With a time limit of its own, a report that's waiting doesn't use up the other routes' slots.
pub const report_options = http.Options { time_limit: 30s }

// A report over a long window keeps its connection for seconds, so only a few run at once. Each
// reads one snapshot, so that its totals and its delays are from the same moment.
pub fn report<R>(engineer: Engineer, make: marks.Snapshot<Tx, R, error.Error>) -> R {
  slots.run_when_free("reports", () => 6, forever, max_per_tenant: 3, () => {
    db.snapshot(tx => {
      engineer.hold_token(edit tx)
      make(edit tx)
    })
  }) else fail error.unavailable("Other reports took too long.")
}

// A request is in the window if it started at `from` or later, and before `to`.
pub data Window { from: Moment? = none, to: Moment? = none }
pub Window is http.Query

fn Window.narrow<T: sql.Named>(self, take rows: sql.Rows<T>) -> sql.Rows<T> {
  if @from is some(from) { rows = rows.where("started_at >= {from}") }
  if @to is some(to) { rows = rows.where("started_at < {to}") }
  rows
}

// The sum is text, since it may not fit in an Int.
data TotalsRow is Row { requests: Total, excluded_requests: Total, wait_us: Text }

pub fn read_totals(edit tx: Tx, engineer: Engineer, window: Window) -> Totals {
  if window.from is some(from) and window.to is some(to) and to < from {
    fail error.bad_request("The window ends before it starts.")
  }

  require_current(edit tx, engineer, window)

  found = row.required(tx.one<TotalsRow>("""
    select count(*) filter (where status = 'complete') as requests,
      count(*) filter (where status <> 'complete') as excluded_requests,
      coalesce(sum(duration_us), 0) as wait_us
    from {window.narrow(access.requests(engineer))}
    """))

  wait_us = found.wait_us.to_int() else fail error.new(
    422,
    "That's too much waiting to add up. Ask for a shorter window.",
    code: "window_too_large",
  )

  Totals {
    requests: found.requests,
    excluded_requests: found.excluded_requests,
    wait_us,
    percentiles: Flat(read_percentiles(edit tx, engineer, window, found.requests)),
  }
}

fn read_percentiles(edit tx: Tx, engineer: Engineer, window: Window, count: Total) -> Percentiles {
  if count == 0 { return Percentiles {} }

  places = [portion(50, count), portion(90, count), portion(99, count)]
  found = durations_at(edit tx, engineer, window, places)
  Percentiles { p50_us: found[0], p90_us: found[1], p99_us: found[2] }
}

data Placed is Row { place: Int, duration_us: Micros }

// Returns a duration for each place, among the window's complete requests. They share one sort.
fn durations_at(edit tx: Tx, engineer: Engineer, window: Window, places: [Int]) -> List<Micros> {
  found = tx.all<Placed>("""
    select place, duration_us from (
      select row_number() over (order by duration_us) as place, duration_us
      from {window.narrow(access.requests(engineer))} where status = 'complete'
    ) sorted where place = any({places})
    """)

  places.map(place => {
    found.first_where(each => each.place == place)?.duration_us
      else panic("the requests were counted in this snapshot")
  })
}

// Outdated blame would disagree with the chains that are shown. Later requests count too, since one
// that turns out to be too long moves back to its earliest call's start.
fn require_current(edit tx: Tx, engineer: Engineer, window: Window) {
  onward = Window { from: window.from }.narrow(access.blame(engineer))
  outdated = tx.one<Text>(
    "select request_id from {onward} where is_outdated order by started_at desc limit 1"
  )
  if outdated is not none {
    fail error.with_client_message(
      error.unavailable(code: "reanalyzing"),
      "Stored requests are being analyzed again after an upgrade. Ask later, or for a later window.",
    )
  }
}

// A collector that puts an id in each operation's name could otherwise make a reply of any size.
const max_names = 20_000

// A list that was cut short would pass off the missing names as having no delay.
fn unless_too_many(take delays: List<Delay>) -> List<Delay> {
  if delays.size > max_names {
    fail error.new(
      422,
      "There are over {max_names} names to rank. Ask for a shorter window.",
      code: "window_too_large",
    )
  }

  delays
}

// The longest is first.
pub fn team_delays(edit tx: Tx, engineer: Engineer, window: Window) -> List<Delay> {
  unless_too_many(tx.all<Delay>("""
    select team as name, sum(delay_us)::bigint as delay_us
    from {window.narrow(access.blame(engineer))}
    group by team order by delay_us desc, name limit {max_names + 1}
    """))
}

// The longest is first.
pub fn operation_delays(edit tx: Tx, engineer: Engineer, window: Window, team: Str) -> List<Delay> {
  unless_too_many(tx.all<Delay>("""
    select operation as name, sum(delay_us)::bigint as delay_us
    from {window.narrow(access.blame(engineer))} where team = {team}
    group by operation order by delay_us desc, name limit {max_names + 1}
    """))
}

data Ranked is Json { name: Text, share: Flat<Share> }

fn ranked(totals: Totals, delays: [Delay]) -> List<Ranked> {
  delays.map(delay => {
    share = totals.share(delay.delay_us) else panic("a window with blame has a complete request")
    Ranked { name: delay.name, share: Flat(share) }
  })
}

data Ranking is Json { totals: Flat<Totals>, teams: List<Ranked> }

fn rank_teams(engineer: Engineer, window: Window) -> Ranking {
  report(engineer, tx => {
    totals = read_totals(edit tx, engineer, window)
    Ranking { totals: Flat(totals), teams: ranked(totals, team_delays(edit tx, engineer, window)) }
  })
}

data TeamReport is Json { totals: Flat<Totals>, share: Share?, operations: List<Ranked> }

fn show_team(engineer: Engineer, team: http.WithSlashes, window: Window) -> TeamReport {
  report(engineer, tx => {
    totals = read_totals(edit tx, engineer, window)
    delays = operation_delays(edit tx, engineer, window, team.text)
    TeamReport {
      totals: Flat(totals),
      share: totals.share(delays.sum(delay => delay.delay_us)),
      operations: ranked(totals, delays),
    }
  })
}
