// The requests that a team, or one of its operations, delayed the most.
import error
import json { Json }
import sql { Row }
import server/db { Page, Tx }
import server/http
import server/owned
import server/verbs { Verbs }
import ./access { Engineer }
import ./call { Micros }
import ./query { Only }
import ./rankings { Slow }
import ./reanalysis
import ./renames
import ./window

pub fn add_routes(edit router: http.Router<access.Bearer>) {
  router.with(rankings.report_options, group => group.read("GET /delays", list_delays))
}

// A name that's too long to upload just has no blame, as on a team's page.
type Asked = Text where not it.is_empty(), "can't be blank"

data Suspect is http.Query { team: Asked, operation: Asked? = none }
data Delayed is Json, Row { id: Text, started_at: Moment, duration_us: Micros, delay_us: Micros }

fn list_delays(
  engineer: Engineer,
  _: Only<Suspect, window.Window, Slow, owned.Wanted<100>>,
  suspect: Suspect,
  window: window.Window,
  slow: Slow,
  paging: owned.Wanted<100>,
) -> Page<Delayed> {
  var wanted = paging.page()
  bookmark = wanted.after.map(after => Bookmark.parse(after))
  wanted.after = bookmark?.position

  rankings.report(engineer, tx => {
    window.require_in_order()
    reanalysis.require_current(edit tx, engineer, window)
    cutoff_us = match bookmark {
      some(kept) => kept.cutoff_us
      none => rankings.find_cutoff(edit tx, engineer, window, slow) else 0  // Every request counts.
    }

    var page = read_page(edit tx, engineer, window, cutoff_us, suspect, wanted)
    page.next = page.next.map(position => Bookmark { cutoff_us, position }.text())
    page
  })
}

// A page's `next`. It has the first page's cutoff, since uploads move the one that `slowest` finds.
// `position` is the database library's own cursor.
data Bookmark { cutoff_us: Micros, position: Text }

fn Bookmark.text(self) -> Text { "{@cutoff_us}.{@position}" }

fn Bookmark.parse(text: Str) -> Bookmark {
  if text.cut('.') is (digits, some(position))
      and digits.to_int() is some(number)
      and Micros.of(number) is some(cutoff_us) {
    return Bookmark { cutoff_us, position }
  }

  fail error.bad_request("That cursor isn't from a page of delays.")
}

pub fn read_page(
  edit tx: Tx,
  engineer: Engineer,
  window: window.Window,
  cutoff_us: Micros,
  suspect: Suspect,
  wanted: db.PageRequest,
) -> Page<Delayed> {
  in_window = window.narrow(access.blame(engineer))
  var blame = renames.of_team(in_window, access.former_names(engineer), suspect.team)
  if suspect.operation is some(operation) { blame = blame.where("operation = {operation}") }

  rows: sql.Rows<Delayed> = """
    select request.id, request.started_at, duration_us, sum(delay_us)::bigint as delay_us
    from {rankings.counted(engineer, window, cutoff_us)} join {blame} on request_id = request.id
    where duration_us is not null
    group by request.id, request.started_at, duration_us
    """

  tx.page<Delayed>(rows, "delay_us desc, started_at desc, id desc", wanted)
}
