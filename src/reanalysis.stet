// Analyzes again the requests whose blame was saved under earlier rules, and refuses the
// reports that they could change until then.
import error
import tasks
import server/db { Tx }
import server/row
import ./access { Engineer }
import ./analysis
import ./call { Call }
import ./requests
import ./window { Window }

// Outdated blame would disagree with the chains that are shown. Later requests count too, since one
// that turns out to be too long moves back to its earliest call's start.
pub fn require_current(edit tx: Tx, engineer: Engineer, window: window.Window) {
  onward = window.Window { from: window.from }.narrow(access.blame(engineer))
  outdated = tx.one<Text>(
    "select request_id from {onward} where is_outdated order by started_at desc limit 1"
  )
  if outdated is not none {
    fail error.with_client_message(
      error.unavailable(code: "reanalyzing"),
      "Stored requests are being analyzed again after an upgrade. Ask later, or for a later window.",
    )
  }
}

// With six reports running too, this leaves some of the default pool for uploads.
const max_at_once = 4

// A copy of the older build may still be serving, and saving more, so this never stops looking.
pub fn keep_up() {
  loop {
    if reanalyze_batch() == 0 and tasks.sleep(5s) is not :woke { return }
  }
}

// Returns how many requests it did. The newest go first, since most reports are about them. Each
// has its own transaction, so that an upload waits for one at most, and a restart loses no work.
pub fn reanalyze_batch() -> Int {
  ids = Set.of(newest_outdated()).keys()
  _ = tasks.map(ids, max_at_once, id => db.transaction(tx => reanalyze(edit tx, id)))
  ids.size
}

fn newest_outdated() -> List<Text> {
  db.all<Text>("""
    select request_id from {access.blame_to_reanalyze()} where is_outdated
    order by started_at desc limit 1000
    """)
}

fn reanalyze(edit tx: Tx, id: Str) {
  claim before requests.save_analysis(_, _, _, saved_id, saved) {
    any stored_calls(_, read_id) returned stored {
      read_id == saved_id
        and any analysis.analyze(calls) returned analyzed { calls == stored and analyzed == saved }
    }
  }

  lock_request(edit tx, id)
  found = analysis.analyze(stored_calls(edit tx, id))
  requests.save_analysis(
    edit tx,
    access.requests_to_reanalyze(),
    access.blame_to_reanalyze(),
    id,
    found,
  )
}

// This is the lock that the request's uploads take.
fn lock_request(edit tx: Tx, id: Str) {
  _ = row.required(
    tx.one<Text>("select id from {access.requests_to_reanalyze()} where id = {id} for update")
  )
}

fn stored_calls(edit tx: Tx, id: Str) -> List<Call> {
  tx.all<Call>("select * from {access.calls_to_reanalyze()} where request_id = {id}")
}
