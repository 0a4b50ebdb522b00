// The requests that a team, or one of its operations, delayed the most.
import error
import json { Json }
import sql { Row }
import server/db { Page, Tx }
import server/http
import server/owned
import server/verbs { Verbs }
import ./access { Engineer }
import ./call { Micros }
import ./query { Only }
import ./renames
import ./reports
import ./selection { Selection, Slow }
import ./turns
import ./window { Window }

pub fn add_routes(edit router: http.Router<access.Bearer>) {
  router.with(turns.options, group => group.read("GET /delays", list_delays))
}

// A name that's too long to upload just has no blame, as on a team's page.
type Asked = Text where not it.is_empty(), "can't be blank"

data Suspect is http.Query { team: Asked, operation: Asked? = none }
data Delayed is Json, Row { id: Text, started_at: Moment, duration_us: Micros, delay_us: Micros }

fn list_delays(
  engineer: Engineer,
  _: Only<Suspect, Window, Slow, owned.Wanted<100>>,
  suspect: Suspect,
  window: Window,
  slow: Slow,
  paging: owned.Wanted<100>,
) -> Page<Delayed> {
  var wanted = paging.page()
  bookmark = wanted.after.map(after => Bookmark.parse(after))
  wanted.after = bookmark?.position

  // Uploads move the cutoff that `slowest` finds, so a later page asks for the first page's.
  option = if bookmark is some(kept) {
    Slow { min_duration_us: kept.min_duration_us }
  } else {
    slow
  }

  reports.run(engineer, tx => {
    counted = selection.select(edit tx, engineer, window, option)
    var page = read_page(edit tx, engineer, counted, suspect, wanted)
    page.next = page.next.map(position => Bookmark.after(counted, position).text())
    page
  })
}

// A page's `next`. It has the option that gives the next page the same cutoff, and the database
// library's own cursor.
data Bookmark { min_duration_us: Micros, position: Text }

// A cursor always has a number, and `min_duration_us=0` leaves out no request.
fn Bookmark.after(counted: Selection, position: Str) -> Bookmark {
  Bookmark { min_duration_us: counted.cutoff_us else 0, position }
}

fn Bookmark.text(self) -> Text { "{@min_duration_us}.{@position}" }

fn Bookmark.parse(text: Str) -> Bookmark {
  if text.cut('.') is (digits, some(position))
      and digits.to_int() is some(number)
      and Micros.of(number) is some(min_duration_us) {
    return Bookmark { min_duration_us, position }
  }

  fail error.bad_request("That cursor isn't from a page of delays.")
}

pub fn read_page(
  edit tx: Tx,
  engineer: Engineer,
  counted: Selection,
  suspect: Suspect,
  wanted: db.PageRequest,
) -> Page<Delayed> {
  in_window = counted.window.narrow(access.blame(engineer))
  var blame = renames.of_team(in_window, access.former_names(engineer), suspect.team)
  if suspect.operation is some(operation) { blame = blame.where("operation = {operation}") }

  rows: sql.Rows<Delayed> = """
    select request.id, request.started_at, duration_us, sum(delay_us)::bigint as delay_us
    from {counted.requests(engineer)} join {blame} on request_id = request.id
    where duration_us is not null
    group by request.id, request.started_at, duration_us
    """

  tx.page<Delayed>(rows, "delay_us desc, started_at desc, id desc", wanted)
}
