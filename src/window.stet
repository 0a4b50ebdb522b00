// The stretch of time that a report, or a list of delays, is about.
import error
import sql
import server/http

// A request is in the window if it started at `from` or later, and before `to`.
pub data Window { from: Moment? = none, to: Moment? = none }
pub Window is http.Query

pub fn Window.require_in_order(self) {
  if @from is some(from) and @to is some(to) and to < from {
    fail error.bad_request("The window ends before it starts.")
  }
}

pub fn Window.narrow<T: sql.Named>(self, take rows: sql.Rows<T>) -> sql.Rows<T> {
  if @from is some(from) { rows = rows.where("started_at >= {from}") }
  if @to is some(to) { rows = rows.where("started_at < {to}") }
  rows
}
