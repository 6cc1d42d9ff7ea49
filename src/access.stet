// Who is calling, and which rows they may reach. Every test of a caller's role is in this file.

import error
import json { Json }
import keys
import sql { Row }
import server/auth
import server/db { Tx }
import server/http { SignedIn }
import server/tables
import server/verbs

// ## Callers

// In order of rank, since the library knows a role by its number.
pub type Role = shipper | operator | controller | admin
pub Role is Json
pub Role is Row

const admin_rank = 3
expect admin_rank == Int(Role.admin)

pub type Admin = verbs.HasRole<Text, admin_rank>

// A controller or an admin.
pub type Controller = http.Staff<Text>

// A controller or an admin, or an operator of the terminal in the path.
pub check AtTerminal {
  pub readonly account: Int,
  pub readonly terminal: Int,
  pub readonly line: Int,
}

data InTerminal { terminal: Int }

pub AtTerminal is verbs.Caller<Text> {
  checks = ["controller, or the terminal's operator"]

  fn admit(take by: SignedIn<Text>, given: InTerminal, edit tx: Tx) -> AtTerminal {
    account = account_id(by.id)
    is_allowed = is_controller(by)
      or tx.one<Int>(
        "select id from {Accounts.rows()} where id = {account} and terminal_id = {given.terminal}"
      ) is not none
    if not is_allowed { fail error.forbidden() }

    line = error.found(tx.one<Int>("select line_id from terminal where id = {given.terminal}"))
    AtTerminal { account, terminal: given.terminal, line }
  }
}

fn is_controller(caller: SignedIn<Text>) -> Bool { caller.role >= Int(Role.controller) }

// What a zone is mixed with would tell a shipper another batch's product.
pub fn may_see_mixtures(caller: SignedIn<Text>) -> Bool { is_controller(caller) }

pub fn account_id(caller_id: Str) -> Int {
  caller_id.to_int() else panic("sign_in gives each caller their account's number")
}

// The first migration adds this account.
const admin_id: Str = "1"

data TokenOwner is Row { id: Int, role: Role }

// The first admin's token is a setting. Every other is stored, as its hash.
pub fn sign_in(request: http.SignInRequest, admin_token: keys.Key) -> auth.SignIn<Text> {
  proof = auth.verify_key("ADMIN_TOKEN", request.bearer(), admin_token) catch e {
    return auth.key_unavailable(e)
  }

  if proof is not none {
    return auth.by_proof_lookup(proof, _ => :found(copy admin_id, admin_rank))
  }

  auth.by_hash(request.bearer(), hash => {
    owner = Accounts.whole().find_by_token<TokenOwner>("token_hash", hash) else return :unknown
    :found("{owner.id}", Int(owner.role))
  })
}

// ## Tables
// A statement can't name one of these tables. It takes the rows from a function below.

pub type Accounts {}

Accounts is tables.Shared {
  name = "account"
  fixed = ["role", "terminal_id"]
}

pub fn accounts(_: Admin) -> sql.Writable<Accounts, sql.Everyone> { Accounts.rows() }

pub fn is_shipper(edit tx: Tx, account: Int) -> Bool {
  tx.one<Role>("select role from {Accounts.rows()} where id = {account}") == Role.shipper
}

pub type Batches {}

Batches is tables.Shared {
  name = "batch"
  fixed = ["line_id", "shipper_id", "product", "opening_liters"]
}

// Controllers and admins see every batch, and anyone else only those that they ship.
pub fn visible_batches(caller: SignedIn<Text>) -> sql.Rows<Batches> {
  if is_controller(caller) { return Batches.rows().read_only() }
  Batches.rows().where("shipper_id = {account_id(caller.id)}").read_only()
}

// Every shipper's. package.stet lets only batches.stet call this.
pub fn all_batches() -> sql.Writable<Batches, sql.Everyone> { Batches.rows() }
