// Which requests a report, or a list of delays, counts.
import sql
import server/db { Tx }
import server/http
import ./access { Blame, Engineer, Requests }
import ./call { Micros }
import ./durations
import ./percentile { WholePercent }
import ./reanalysis
import ./window { Window }

// The two ways to ask for slow starts alone. `slowest` is doubly optional so that an empty value
// can be refused, and isn't taken to mean all of the requests.
pub data Slow { slowest: WholePercent?? = none, min_duration_us: Micros? = none }
  where slowest is not some(none), "can't have an empty slowest",
    slowest is none or min_duration_us is none, "can't have both slowest and min_duration_us"

pub Slow is http.Query

// A window's complete requests, less any that were faster than the cutoff. Only `select` makes one,
// so the cutoff is always that window's.
pub type Selection {
  pub readonly window: Window,
  pub readonly cutoff_us: Micros?,
  // `slowest` finds no cutoff if the window has no complete request.
  pub readonly has_option: Bool,
}

// Refuses a window that's backward, or that has to wait for reanalysis.
pub fn select(edit tx: Tx, engineer: Engineer, window: Window, slow: Slow) -> Selection {
  // So no rename can change a cutoff.
  claim never uses access.former_names

  window.require_in_order()
  reanalysis.require_current(edit tx, engineer, window)

  cutoff_us = if slow.slowest is some(some(percent)) {
    durations.read_cutoff(edit tx, complete_requests(engineer, window), percent)
  } else {
    slow.min_duration_us
  }

  Selection { window, cutoff_us, has_option: slow != Slow {} }
}

pub fn complete_requests(engineer: Engineer, window: Window) -> sql.Rows<Requests> {
  window.narrow(access.requests(engineer)).where("status = 'complete'")
}

// Whether one of the window's requests is counted. Only a complete request has a duration.
pub fn Selection.condition(self) -> sql.Fragment<Selection> {
  match @cutoff_us {
    some(least) => "duration_us >= {least}"
    none => "duration_us is not null"
  }
}

pub fn Selection.requests(self, engineer: Engineer) -> sql.Rows<Requests> {
  complete_requests(engineer, @window).where("{@condition()}")
}

// All of those requests' blame. Only a cutoff needs the join, since no other request has any.
pub fn Selection.blame(self, engineer: Engineer) -> sql.Rows<Blame> {
  rows = @window.narrow(access.blame(engineer))
  if @cutoff_us is none { return rows }

  rows.where("request_id in (select request.id from {@requests(engineer)})")
}
