// Who is calling, and which rows they may reach. A statement takes each table from one of these
// functions, and each that a route may use asks for a caller whose role has been checked.

import error
import json { Json }
import keys
import sql { Row }
import server/auth
import server/db { Tx }
import server/http { SignedIn, Staff }
import server/row_ids
import server/tables
import server/verbs
import ./turns

// ## Callers

// In order of rank, since the library knows a role by its number.
pub type Role = collector | engineer | admin
pub Role is Json
pub Role is Row

// Whoever sent a call, and the token that they sent. The hash is none for ADMIN_TOKEN.
pub type Bearer { account_id: Int, token_hash: [u8; 32]? }

// An admin may do whatever another role may.
fn require_role(caller: SignedIn<Bearer>, role: Role) {
  if caller.role != Int(role) and caller.role != Int(Role.admin) { fail error.forbidden() }
}

pub check Collector { caller: SignedIn<Bearer> }

pub Collector is verbs.Caller<Bearer> {
  checks = ["collector"]
  fn admit(take by: SignedIn<Bearer>, _given: (), edit _tx: verbs.NoDatabase) -> Collector {
    require_role(by, :collector)
    Collector { caller: by }
  }
}

// An upload begins its own transaction, after it has been admitted, and has to call this first.
pub fn Collector.hold_token(self, edit tx: Tx) { hold_token(edit tx, @caller) }

pub check Engineer { caller: SignedIn<Bearer> }

pub Engineer is verbs.Caller<Bearer> {
  checks = ["engineer"]
  fn admit(take by: SignedIn<Bearer>, _given: (), edit tx: Tx) -> Engineer {
    require_role(by, :engineer)
    hold_token(edit tx, by)
    Engineer { caller: by }
  }
}

// A report begins its own transaction, and has to call this first.
pub fn Engineer.hold_token(self, edit tx: Tx) { hold_token(edit tx, @caller) }

pub check Admin { staff: Staff<Bearer> }

pub Admin is verbs.Caller<Bearer> {
  checks = ["admin"]
  fn admit(take by: Staff<Bearer>, _given: (), edit tx: Tx) -> Admin {
    hold_token(edit tx, http.caller_of_staff(by))
    Admin { staff: by }
  }
}

// A rename or a token's replacement begins its own transaction, and has to call this first.
pub fn Admin.hold_token(self, edit tx: Tx) { hold_token(edit tx, http.caller_of_staff(@staff)) }

// The first migration adds this account, which is an admin.
const admin_id = 1

data TokenOwner is Row { id: Int, role: Role }

// The admin's token is a setting. Every other is stored, as its hash.
pub fn sign_in(request: http.SignInRequest, admin_token: keys.Key) -> auth.SignIn<Bearer> {
  proof = auth.verify_key("ADMIN_TOKEN", request.bearer(), admin_token) catch e {
    return auth.key_unavailable(e)
  }

  if proof is not none {
    admin = Bearer { account_id: admin_id, token_hash: none }
    return auth.by_proof_lookup_with_id(proof, _ => :found(admin, Int(Role.admin)), account_name)
  }

  auth.by_hash_with_id(request.bearer(), find_bearer, account_name)
}

fn find_bearer(take hash: [u8; 32]) -> auth.LookupResult<Bearer> {
  owner = Accounts.whole().find_by_token<TokenOwner>("token_hash", hash) else return :unknown
  :found(Bearer { account_id: owner.id, token_hash: hash }, Int(owner.role))
}

fn account_name(bearer: Bearer) -> Text { "{bearer.account_id}" }

// A token can be replaced after `sign_in`, while its call's body arrives or the call waits its
// turn. This fails if it has been, or is being, and otherwise keeps it from being replaced until
// the transaction ends. It doesn't lock the account's row, which a busy caller could hold forever.
fn hold_token(edit tx: Tx, caller: SignedIn<Bearer>) {
  hash = caller.id.token_hash else return

  // Waiting here would keep a connection from other callers, and a snapshot would go on seeing the
  // old token.
  if not turns.try_share_token(edit tx, caller.id.account_id) {
    fail error.new(401, "That token is being replaced.")
  }

  own = Accounts.readable(caller.owner())
  found = tx.one<Int>("select id from {own} where token_hash = {hash}")
  if found is none { fail error.new(401, "That token has been replaced.") }
}

// Waits for the transactions that hold the account's token. Later ones are refused meanwhile.
pub fn lock_token(_: Admin, edit tx: Tx, account_id: Int) { turns.lock_token(edit tx, account_id) }

// ## Tables
// The service belongs to one company, so its timings and releases have no owner.

pub type Accounts {}

Accounts is tables.OfMember {
  name = "account"
  member_column = "id"
}

pub fn accounts_for_staff(admin: Admin) -> sql.Writable<Accounts, sql.Everyone> {
  Accounts.whole().for_staff(admin.staff)
}

pub type Releases {}
Releases is tables.Shared { name = "release" }

pub Releases is row_ids.Table {
  Key = Int
  fn column() -> row_ids.Column { Releases.whole().ids_in("id") }
}

pub fn releases(_: Engineer) -> sql.Writable<Releases, sql.Everyone> { Releases.rows() }

pub type Requests {}
Requests is tables.Shared { name = "request" }

pub fn requests(_: Engineer) -> sql.Rows<Requests> { Requests.rows().read_only() }
pub fn requests_to_write(_: Collector) -> sql.Writable<Requests, sql.Everyone> { Requests.rows() }

pub type Calls {}
Calls is tables.Shared { name = "call" }

pub fn calls(_: Engineer) -> sql.Rows<Calls> { Calls.rows().read_only() }
pub fn calls_for_staff(_: Admin) -> sql.Rows<Calls> { Calls.rows().read_only() }
pub fn calls_to_write(_: Collector) -> sql.Writable<Calls, sql.Everyone> { Calls.rows() }

pub type Blame {}
Blame is tables.Shared { name = "blame" }

pub fn blame(_: Engineer) -> sql.Rows<Blame> { Blame.rows().read_only() }
pub fn blame_to_write(_: Collector) -> sql.Writable<Blame, sql.Everyone> { Blame.rows() }

pub type FormerNames {}
FormerNames is tables.Shared { name = "former_name" }

pub fn former_names(_: Engineer) -> sql.Rows<FormerNames> { FormerNames.rows().read_only() }

pub fn former_names_for_upload(_: Collector) -> sql.Rows<FormerNames> {
  FormerNames.rows().read_only()
}

pub fn former_names_to_write(_: Admin) -> sql.Writable<FormerNames, sql.Everyone> {
  FormerNames.rows()
}

// ## The server's own work
// Reanalysis has no caller, so main.stet's claims keep other code from using these.

pub fn requests_to_reanalyze() -> sql.Writable<Requests, sql.Everyone> { Requests.rows() }
pub fn calls_to_reanalyze() -> sql.Rows<Calls> { Calls.rows().read_only() }
pub fn blame_to_reanalyze() -> sql.Writable<Blame, sql.Everyone> { Blame.rows() }
