// A manager adds the workers' accounts, and hands out their tokens.
import error
import json { Json }
import sql { Row }
import server/auth
import server/db { Page, Tx }
import server/http { Created, Staff }
import server/owned
import server/row
import server/verbs { Verbs }
import ./access { Manager, Role, Worker }
import ./name { Name }

pub fn add_routes(edit router: http.Router<Worker>) {
  router.read("GET /accounts", list_accounts)
  router.change("POST /accounts", add_account)

  // A token is never stored, so a retry can't be sent the same one. It gets a new one.
  router.change("POST /accounts/:id/token", replace_token, key: :ignored)
  router.change("DELETE /accounts/:id/token", revoke_token)
}

data Account is Json, Row { id: Int, name: Text, role: Role }

fn list_accounts(manager: Staff<Worker>, paging: owned.Wanted<100>) -> Page<Account> {
  db.page<Account>(access.accounts(manager), "id", paging.page())
}

data NewAccount is Json { name: Name, role: Role }
data Added is Json, Row { id: Int }

fn add_account(manager: Manager, edit tx: Tx, new: NewAccount) -> Created<Added> {
  Created(row.required(tx.execute_one<Added>("""
    insert into {access.accounts_for(manager)} (name, role) values ({new.name}, {new.role})
    returning id
    """)))
}

fn require_stored_token(id: Int) {
  if id == access.admin_id {
    fail error.conflict("To end the admin's token, change ADMIN_TOKEN.", code: "admin_token")
  }
}

fn replace_token(manager: Manager, edit tx: Tx, id: Int) -> http.Response {
  require_stored_token(id)
  (accounts, token) = (access.accounts_for(manager), auth.new_token())
  tx.must_change("update {accounts} set token_hash = {token.hash} where id = {id}")
  http.json_with_token(201, "token", token)
}

fn revoke_token(manager: Manager, edit tx: Tx, id: Int) {
  require_stored_token(id)
  tx.must_change("update {access.accounts_for(manager)} set token_hash = null where id = {id}")
}
