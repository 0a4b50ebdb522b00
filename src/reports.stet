// What rankings and release comparisons read: the totals of some requests, and their delays.
import error
import format { Flat }
import sql { Row }
import server/db { Tx }
import server/marks
import server/row
import ./access { Engineer }
import ./durations
import ./renames
import ./selection { Selection }
import ./share { Delay, Total, Totals }
import ./turns

// A report over a long window keeps its connection for seconds, so only a few run at once. Each
// reads one snapshot, so that its totals and its delays are from the same moment.
pub fn run<R>(engineer: Engineer, make: marks.Snapshot<Tx, R, error.Error>) -> R {
  turns.run(:reports, () => {
    db.snapshot(tx => {
      engineer.hold_token(edit tx)

      // Until its statistics catch up, Postgres may take a busy window for a single row. It would
      // then join requests to their blame by trying every pair.
      _ = tx.one<Text>("select set_config('enable_nestloop', 'off', true)")
      make(edit tx)
    })
  })
}

// The sum is text, since it may not fit in an Int.
data TotalsRow is Row { complete: Total, requests: Total, excluded_requests: Total, wait_us: Text }

pub fn read_totals(edit tx: Tx, engineer: Engineer, counted: Selection) -> Totals {
  // So no rename can change a count, a wait or a percentile.
  claim never uses access.former_names

  found = row.required(tx.one<TotalsRow>("""
    select count(*) filter (where status = 'complete') as complete,
      count(*) filter (where {counted.condition()}) as requests,
      count(*) filter (where status <> 'complete') as excluded_requests,
      coalesce(sum(duration_us) filter (where {counted.condition()}), 0) as wait_us
    from {counted.window.narrow(access.requests(engineer))}
    """))

  wait_us = found.wait_us.to_int() else fail error.new(
    422,
    "That's too much waiting to add up. Ask for a shorter window.",
    code: "window_too_large",
  )

  complete = selection.complete_requests(engineer, counted.window)
  Totals {
    requests: found.requests,
    excluded_requests: found.excluded_requests,
    wait_us,
    percentiles: Flat(durations.read_percentiles(edit tx, complete, found.complete)),
    cutoff_us: counted.cutoff_us,
    faster_requests: if counted.has_option { found.complete - found.requests } else { none },
  }
}

// Whose delays a report lists.
pub type Breakdown = teams | operations_of(team: Text)

// A collector that puts an id in each operation's name could otherwise make a reply of any size.
const max_names = 20_000

// The longest is first.
pub fn read_delays(
  edit tx: Tx,
  engineer: Engineer,
  counted: Selection,
  breakdown: Breakdown,
) -> List<Delay> {
  (blame, former_names) = (counted.blame(engineer), access.former_names(engineer))
  delays = match breakdown {
    // Names are looked up after they're added up, so that it's once for each.
    :teams => tx.all<Delay>("""
      select coalesce(current_name, team) as name, sum(delay_us)::bigint as delay_us
      from (select team, sum(delay_us) as delay_us from {blame} group by team) uploaded
        left join {former_names} on former_name.name = team
      group by coalesce(current_name, team) order by delay_us desc, name limit {max_names + 1}
      """)
    :operations_of(team) => tx.all<Delay>("""
      select operation as name, sum(delay_us)::bigint as delay_us
      from {renames.of_team(blame, former_names, team)}
      group by operation order by delay_us desc, name limit {max_names + 1}
      """)
  }

  // A list that was cut short would pass off the missing names as having no delay.
  if delays.size > max_names {
    fail error.new(
      422,
      "There are over {max_names} names to rank. Ask for a shorter window.",
      code: "window_too_large",
    )
  }

  delays
}
