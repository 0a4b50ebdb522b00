// Admins add accounts, and hand out their tokens.
import json { Json }
import sql { Row }
import server/auth
import server/db { Tx }
import server/http { Created }
import server/row
import server/verbs { Verbs }
import ./access { Admin, Role }
import ./turns

pub fn add_routes(edit router: http.Router<access.Bearer>) {
  router.change("POST /accounts", add_account)
  router.with(turns.options, group => {
    // A token is never stored, so a retry can't be sent the same one. It gets a new one.
    group.write("POST /accounts/:id/token", replace_token)
  })
}

// Unlike the names in name.stet, this is measured in characters.
type AccountName = Text where 1 <= it.char_count() <= 100

data NewAccount is Json { name: AccountName, role: Role }
data Added is Json, Row { id: Int }

fn add_account(admin: Admin, edit tx: Tx, new: NewAccount) -> Created<Added> {
  Created(row.required(tx.execute_one<Added>("""
    insert into {access.accounts_for_staff(admin)} (name, role) values ({new.name}, {new.role})
    returning *
    """)))
}

// The account's last token stops working. That may have to wait for a long report.
fn replace_token(admin: Admin, id: Int) -> http.Response {
  turns.run(:replacements(id), () => db.transaction(tx => issue_token(edit tx, admin, id)))
}

// `must_change` fails with 404 if no row matches.
fn issue_token(edit tx: Tx, admin: Admin, id: Int) -> http.Response {
  admin.hold_token(edit tx)
  access.lock_token(admin, edit tx, id)

  token = auth.new_token()
  tx.must_change(
    "update {access.accounts_for_staff(admin)} set token_hash = {token.hash} where id = {id}"
  )
  http.json_with_token(201, "token", token)
}
