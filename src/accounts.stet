// Admins add accounts, and hand out and revoke their tokens.
import error
import json { Json }
import server/auth
import server/db { Tx }
import server/http { Created }
import server/row
import server/verbs { Verbs }
import ./access { Admin, Role }
import ./api { Added, Name }

pub fn add_routes(edit router: http.Router<Text>) {
  router.change("POST /accounts", add_account)

  // A token is never stored, so a retry can't be sent the same one. It gets a new one.
  router.change("POST /accounts/:id/token", replace_token, key: :ignored)
  router.change("DELETE /accounts/:id/token", revoke_token, key: :ignored)
}

data NewAccount is Json { name: Name, role: Role, terminal: Int? = none }
  where (role == :operator) == (terminal is not none),
    "an operator has a terminal, and nobody else does"

fn add_account(admin: Admin, edit tx: Tx, new: NewAccount) -> Created<Added> {
  if new.terminal is some(id) and tx.one<Int>("select id from terminal where id = {id}") is none {
    fail error.bad_request("There's no terminal {id}.", code: "unknown_terminal")
  }

  Created(row.required(tx.execute_one<Added>("""
    insert into {access.accounts(admin)} (name, role, terminal_id)
    values ({new.name}, {new.role}, {new.terminal}) returning id
    """)))
}

// The account's last token stops working.
fn replace_token(admin: Admin, edit tx: Tx, id: Int) -> http.Response {
  token = auth.new_token()
  tx.must_change("update {access.accounts(admin)} set token_hash = {token.hash} where id = {id}")
  http.json_with_token(201, "token", token)
}

fn revoke_token(admin: Admin, edit tx: Tx, id: Int) {
  tx.must_change("update {access.accounts(admin)} set token_hash = null where id = {id}")
}
