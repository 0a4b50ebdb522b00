// Collectors upload a request's calls, and engineers look at its waiting chain.
import error
import format
import json { Json }
import sql { Row }
import server/db { Page, Tx }
import server/http
import server/owned
import server/row
import server/verbs { Verbs }
import ./access { Collector, Engineer }
import ./analysis { Analysis, Culprit, Status }
import ./call { Call, Micros }
import ./copies
import ./name { Name, fits_in_path }
import ./query { Only }
import ./renames
import ./turns

// Each upload analyzes its whole request again, so this bounds an upload's work.
const max_calls = 10_000

pub fn add_routes(edit router: http.Router<access.Bearer>) {
  router.with(http.Options { ..turns.options, max_body: 16 << 20 }, group => {
    // It needs no idempotency key, since a call's id already makes it safe to send again.
    group.write("POST /requests/:id/calls", upload)
  })

  router.query("GET /requests", list_requests)
  router.query("GET /requests/:id", show_request)
}

// This isn't part of Call, so that any call that's already stored can be read.
type NewCall = Call
  where fits_in_path(it.team),
    "has a team that's U+FFFD, or has a control character, or . or .. as a segment"

type Batch = List<NewCall> where 1 <= it.size <= max_calls

data Upload is Json { calls: Batch }
data Receipt is Json { added: Int, call_count: Int, status: Status }
data CallRow is Row { request_id: Text, call: Call }

fn upload(collector: Collector, id: http.Later<Name>, body: Upload) -> Receipt {
  // The router's 404 would look as if the route were missing.
  request_id = id.read() catch _ {
    fail error.with_field(error.bad_request("it must be 1 to 200 bytes, and can't be U+FFFD"), "id")
  }

  turns.run(:uploads(request_id), () => {
    db.transaction(tx => add_calls(edit tx, collector, request_id, body.calls))
  })
}

fn add_calls(edit tx: Tx, collector: Collector, id: Str, uploaded: [Call]) -> Receipt {
  // An upload is never acknowledged unless all of its new calls were passed to be saved.
  claim if succeeds {
    any stored_calls(_, _, read_id) returned stored {
      read_id == id and any copies.unseen(known, sent, _) returned added {
        known == stored
          and sent == uploaded
          and result.added == added.size
          and result.call_count == stored.size + added.size
          and (added.is_empty() or save(id: id, added: added) returned _)
      }
    }
  }

  // Copies are told from contradictions by the names that were looked up for all of those calls.
  claim before copies.unseen(known, sent, names) {
    any renames.current_names(_, _, teams) returned found {
      found == names and every call in known + sent { teams.has(call.team) }
    }
  }

  collector.hold_token(edit tx)
  lock_request(edit tx, collector, id)

  stored = stored_calls(edit tx, collector, id)
  teams = (stored + uploaded).map(call => call.team)
  names = renames.current_names(edit tx, access.former_names_for_upload(collector), teams)
  added = copies.unseen(stored, uploaded, names) catch e {
    fail error.conflict(
      "calls[{e.position}] differs from an earlier call with its id.",
      code: "call_differs",
    )
  }

  calls = stored + added
  if calls.size > max_calls {
    fail error.conflict("A request can have at most {max_calls} calls.", code: "too_many_calls")
  }

  found = analysis.analyze(calls)
  if not added.is_empty() { save(edit tx, collector, id, added, found) }

  Receipt { added: added.size, call_count: calls.size, status: found.status }
}

// Uploads to one request take turns, so that each sees the calls of all those before it.
fn lock_request(edit tx: Tx, collector: Collector, id: Str) {
  requests = access.requests_to_write(collector)
  tx.execute("insert into {requests} (id) values ({id}) on conflict (id) do nothing")
  _ = row.required(tx.one<Text>("select id from {requests} where id = {id} for update"))
}

fn stored_calls(edit tx: Tx, collector: Collector, id: Str) -> List<Call> {
  tx.all<Call>("select * from {access.calls_to_write(collector)} where request_id = {id}")
}

fn save(edit tx: Tx, collector: Collector, id: Str, added: [Call], found: Analysis) {
  claim before save_analysis(_, _, _, saved_id, saved) { saved_id == id and saved == found }

  rows = added.map(call => CallRow { request_id: id, call })
  _ = tx.insert_all(access.calls_to_write(collector), rows)
  save_analysis(
    edit tx,
    access.requests_to_write(collector),
    access.blame_to_write(collector),
    id,
    found,
  )
}

data BlameRow is Row {
  request_id: Text,
  culprit: Culprit,
  started_at: Moment,
  delay_us: Int,
  is_outdated: Bool = false,
}

// A late call can change the whole chain, so `found` replaces the analysis that was saved before.
pub fn save_analysis(
  edit tx: Tx,
  requests: sql.Writable<access.Requests, sql.Everyone>,
  blame: sql.Writable<access.Blame, sql.Everyone>,
  id: Str,
  found: Analysis,
) {
  tx.must_change("""
    update {requests}
    set status = {found.status}, started_at = {found.started_at}, duration_us = {found.duration_us}
    where id = {id}
    """)

  tx.execute("delete from {blame} where request_id = {id}")
  _ = tx.insert_all(blame, found.delays().map((culprit, delay_us) => {
    BlameRow { request_id: id, culprit, started_at: found.started_at, delay_us }
  }))
}

data Filter is http.Query { status: Status? = none, min_duration_us: Micros? = none }
data Summary is Json, Row { id: Text, status: Status, started_at: Moment, duration_us: Int? }

fn list_requests(
  engineer: Engineer,
  edit tx: Tx,
  _: Only<Filter, owned.Wanted<100>>,
  filter: Filter,
  paging: owned.Wanted<100>,
) -> Page<Summary> {
  var rows = access.requests(engineer)
  if filter.status is some(status) { rows = rows.where("status = {status}") }
  if filter.min_duration_us is some(least) { rows = rows.where("duration_us >= {least}") }
  tx.page<Summary>(rows, "started_at desc, id desc", paging.page())
}

data RequestView is Json { id: Text, call_count: Int, analysis: format.Flat<Analysis> }

fn show_request(engineer: Engineer, edit tx: Tx, _: Only, id: Name) -> RequestView {
  calls = tx.all<Call>("select * from {access.calls(engineer)} where request_id = {id}")
  if calls.is_empty() { fail error.not_found() }

  found = analysis.analyze(calls)
  teams = found.chain.map(wait => wait.team)
  shown =
    renames.relabel(found, renames.current_names(edit tx, access.former_names(engineer), teams))
  RequestView { id, call_count: calls.size, analysis: format.Flat(shown) }
}
