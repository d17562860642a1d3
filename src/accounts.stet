// An admin adds accounts, and hands out their tokens.
import error
import json { Json }
import sql { Row }
import server/auth
import server/db { Page, Tx }
import server/http { Created }
import server/row
import server/verbs { Verbs }
import ./access { Admin, Caller, Role }
import ./fields { Name, Paging }

pub fn add_routes(edit router: http.Router<Caller>) {
  router.read("GET /accounts", list_accounts)
  router.change("POST /accounts", add_account)

  // A repeat has to run again, since the account may have been given a token in between.
  router.change("DELETE /accounts/:id/token", revoke_token, key: :ignored)

  // A token is never stored, so a retry can't be sent the same one. It gets a new one.
  router.change("POST /accounts/:id/token", replace_token, key: :ignored)
}

data Account is Json, Row { id: Int, name: Text, role: Role }

fn list_accounts(admin: Admin, paging: Paging) -> Page<Account> {
  db.page<Account>(access.accounts(admin), "id", paging.page())
}

data NewAccount is Json { name: Name, role: Role }
data Added is Json, Row { id: Int }

fn add_account(admin: Admin, edit tx: Tx, new: NewAccount) -> Created<Added> {
  Created(row.required(tx.execute_one<Added>("""
    insert into {access.accounts(admin)} (name, role) values ({new.name}, {new.role})
    returning *
    """)))
}

// The account's last token stops working. `must_change` fails with 404 if no row matches.
fn replace_token(admin: Admin, edit tx: Tx, id: Int) -> http.Response {
  check_token_is_stored(id)
  check_still_signed_in(admin, edit tx)
  token = auth.new_token()
  tx.must_change("update {access.accounts(admin)} set token_hash = {token.hash} where id = {id}")
  http.json_with_token(201, "token", token)
}

fn revoke_token(admin: Admin, edit tx: Tx, id: Int) {
  check_token_is_stored(id)
  tx.must_change("update {access.accounts(admin)} set token_hash = null where id = {id}")
}

fn check_token_is_stored(id: Int) {
  if id == access.admin_id {
    fail error.conflict(
      "to replace or revoke this account's token, change ADMIN_TOKEN and restart the service",
      code: "admin_token",
    )
  }
}

// A caller signs in before the transaction begins. If their token has ended since then, they
// mustn't get another.
fn check_still_signed_in(admin: Admin, edit tx: Tx) {
  hash = admin.id.token_hash else return
  if tx.one<Int>("select id from {access.accounts(admin)} where token_hash = {hash}") is none {
    fail error.new(401, code: "token_revoked")
  }
}
