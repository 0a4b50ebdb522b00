// Admins rename teams. Calls and blame keep the names that they were uploaded with, and whatever
// shows a team looks up its current name. So a rename rewrites no timings, and can't race an
// upload.
import error
import json { Json }
import sql { Row }
import server/db { Tx }
import server/http
import server/verbs { Verbs }
import ./access { Admin, FormerNames }
import ./analysis { Analysis, Wait }
import ./name { CurrentNames, Name, NewName, OldName }
import ./turns

pub fn add_routes(edit router: http.Router<access.Bearer>) {
  router.with(turns.options, group => group.write("POST /renames", rename_team))
}

// ## Renaming

data Rename is Json { from: OldName, to: NewName } where from != to, "needs two different names"

// Looking for a team may read every call, so a rename can take a while.
fn rename_team(admin: Admin, rename: Rename) -> Rename {
  // It can't write timings, even through an upload's or reanalysis's helpers.
  claim never uses access.requests_to_write
  claim never uses access.calls_to_write
  claim never uses access.blame_to_write
  claim never uses access.requests_to_reanalyze
  claim never uses access.blame_to_reanalyze

  turns.run(:renames, () => db.transaction(tx => apply(edit tx, admin, rename)))
  rename
}

fn apply(edit tx: Tx, admin: Admin, rename: Rename) {
  // A rename is never acknowledged unless it was passed to be saved.
  claim if succeeds { save(_, _, rename) returned _ }

  admin.hold_token(edit tx)
  turns.lock_names(edit tx)

  if not has_calls(edit tx, admin, rename.from) { fail error.not_found() }
  if given_up_by(edit tx, admin, rename.to) is some(team) and team != rename.from {
    fail error.conflict("A different team used to have that name.", code: "name_given_up")
  }

  save(edit tx, admin, rename)
}

fn has_calls(edit tx: Tx, admin: Admin, team: Str) -> Bool {
  former_names = access.former_names_to_write(admin).read_only()
  calls = of_team(access.calls_for_staff(admin), former_names, team)
  tx.one<Text>("select id from {calls} limit 1") is not none
}

// Returns the current name of the team that gave up this one, if any did.
fn given_up_by(edit tx: Tx, admin: Admin, name: Str) -> Text? {
  tx.one<Text>("select current_name from {access.former_names_to_write(admin)} where name = {name}")
}

fn save(edit tx: Tx, admin: Admin, rename: Rename) {
  names = access.former_names_to_write(admin)
  tx.execute("delete from {names} where name = {rename.to}")
  tx.execute("update {names} set current_name = {rename.to} where current_name = {rename.from}")
  tx.execute("insert into {names} (name, current_name) values ({rename.from}, {rename.to})")
}

// ## Showing current names

// The calls or blame of the team that's now called `team`. A union of its names would be shorter,
// but Postgres runs that three times as slowly.
pub fn of_team<T: sql.Named>(
  take rows: sql.Rows<T>,
  former_names: sql.Rows<FormerNames>,
  team: Str,
) -> sql.Rows<T> {
  rows.where("""
    (team = {team} and not exists (select 1 from {former_names} where former_name.name = {team}))
      or team in (select former_name.name from {former_names} where former_name.current_name = {team})
    """)
}

data FormerName is Row { name: Name, current_name: Name }

// This is one statement, so it sees a rename whole or not at all.
pub fn current_names(
  edit tx: Tx,
  former_names: sql.Rows<FormerNames>,
  teams: [Name],
) -> CurrentNames {
  asked = Set.of(teams).keys()
  given_up = tx.all<FormerName>(
    "select * from {former_names} where name in (select unnest({asked}::text[]))"
  )
  Map.of(given_up, former => (former.name, former.current_name))
}

pub fn relabel(found: Analysis, names: CurrentNames) -> Analysis {
  // Only teams' names change, so no piece is moved, joined to another or lost.
  claim found == Analysis { ..copy result, chain: found.chain }
    and result.chain.size == found.chain.size
  claim every at, wait in found.chain { wait == Wait { ..copy result.chain[at], team: wait.team } }
  claim every at, wait in found.chain {
    result.chain[at].team == (names.get(wait.team) else wait.team)
  }

  Analysis {
    ..copy found,
    chain: found.chain.map(wait => Wait { ..copy wait, team: name.current(names, wait.team) }),
  }
}
