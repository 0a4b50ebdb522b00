// Who is calling, and which rows they may reach. A statement takes each table from one of these
// functions, and each asks for a caller whose role has been checked.

import error
import json { Json }
import keys
import sql { Row }
import server/auth
import server/http { SignedIn, Staff }
import server/row_ids
import server/tables
import server/verbs

// ## Callers

// In order of rank, since the library knows a role by its number.
pub type Role = collector | engineer | admin
pub Role is Json
pub Role is Row

// An admin may do whatever another role may.
fn require_role(caller: SignedIn<Text>, role: Role) {
  if caller.role != Int(role) and caller.role != Int(Role.admin) { fail error.forbidden() }
}

pub check Collector {}

pub Collector is verbs.Caller<Text> {
  checks = ["collector"]
  fn admit(take by: SignedIn<Text>, _given: (), edit _tx: verbs.NoDatabase) -> Collector {
    require_role(by, :collector)
    Collector {}
  }
}

pub check Engineer {}

pub Engineer is verbs.Caller<Text> {
  checks = ["engineer"]
  fn admit(take by: SignedIn<Text>, _given: (), edit _tx: verbs.NoDatabase) -> Engineer {
    require_role(by, :engineer)
    Engineer {}
  }
}

// The first migration adds this account, which is an admin.
const admin_id: Str = "1"

data TokenOwner is Row { id: Int, role: Role }

// The admin's token is a setting. Every other is stored, as its hash.
pub fn sign_in(request: http.SignInRequest, admin_token: keys.Key) -> auth.SignIn<Text> {
  proof = auth.verify_key("ADMIN_TOKEN", request.bearer(), admin_token) catch e {
    return auth.key_unavailable(e)
  }

  if proof is not none {
    return auth.by_proof_lookup(proof, _ => :found(copy admin_id, Int(Role.admin)))
  }

  auth.by_hash(request.bearer(), hash => {
    owner = Accounts.whole().find_by_token<TokenOwner>("token_hash", hash) else return :unknown
    :found("{owner.id}", Int(owner.role))
  })
}

// ## Tables
// The service belongs to one company, so its timings and releases have no owner.

pub type Accounts {}

Accounts is tables.OfMember {
  name = "account"
  member_column = "id"
}

pub fn accounts_for_staff(staff: Staff<Text>) -> sql.Writable<Accounts, sql.Everyone> {
  Accounts.whole().for_staff(staff)
}

pub type Releases {}
Releases is tables.Shared { name = "release" }

pub Releases is row_ids.Table {
  Key = Int
  fn column() -> row_ids.Column { Releases.whole().ids_in("id") }
}

pub fn releases(_: Engineer) -> sql.Writable<Releases, sql.Everyone> { Releases.rows() }

pub type Requests {}
Requests is tables.Shared { name = "request" }

pub fn requests(_: Engineer) -> sql.Rows<Requests> { Requests.rows().read_only() }
pub fn requests_to_write(_: Collector) -> sql.Writable<Requests, sql.Everyone> { Requests.rows() }

pub type Calls {}
Calls is tables.Shared { name = "call" }

pub fn calls(_: Engineer) -> sql.Rows<Calls> { Calls.rows().read_only() }
pub fn calls_to_write(_: Collector) -> sql.Writable<Calls, sql.Everyone> { Calls.rows() }

pub type Blame {}
Blame is tables.Shared { name = "blame" }

pub fn blame(_: Engineer) -> sql.Rows<Blame> { Blame.rows().read_only() }
pub fn blame_to_write(_: Collector) -> sql.Writable<Blame, sql.Everyone> { Blame.rows() }
