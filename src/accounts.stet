// Admins add accounts, and hand out their tokens.
import error
import json { Json }
import sql { Row }
import server/auth
import server/db { Tx }
import server/http { Created }
import server/row
import server/slots
import server/verbs { Verbs }
import ./access { Admin, Role }

pub fn add_routes(edit router: http.Router<access.Bearer>) {
  router.change("POST /accounts", add_account)

  // With a time limit of its own, a replacement that's waiting doesn't use up the other routes'
  // slots.
  router.with(http.Options { time_limit: 30s }, group => {
    // A token is never stored, so a retry can't be sent the same one. It gets a new one.
    group.write("POST /accounts/:id/token", replace_token)
  })
}

// Unlike the names in name.stet, this is measured in characters.
type AccountName = Text where 1 <= it.char_count() <= 100

data NewAccount is Json { name: AccountName, role: Role }
data Added is Json, Row { id: Int }

fn add_account(admin: Admin, edit tx: Tx, new: NewAccount) -> Created<Added> {
  Created(row.required(tx.execute_one<Added>("""
    insert into {access.accounts_for_staff(admin)} (name, role) values ({new.name}, {new.role})
    returning *
    """)))
}

// The account's last token stops working. That may wait for a long report, so one account's
// replacements queue before they take a connection.
fn replace_token(admin: Admin, id: Int) -> http.Response {
  slots.run_when_free("token {id}", () => 1, forever, () => {
    db.transaction(tx => issue_token(edit tx, admin, id))
  }) else fail error.unavailable("Other replacements of this token took too long.")
}

// `must_change` fails with 404 if no row matches.
fn issue_token(edit tx: Tx, admin: Admin, id: Int) -> http.Response {
  admin.hold_token(edit tx)
  access.lock_token(admin, edit tx, id)

  token = auth.new_token()
  tx.must_change(
    "update {access.accounts_for_staff(admin)} set token_hash = {token.hash} where id = {id}"
  )
  http.json_with_token(201, "token", token)
}
