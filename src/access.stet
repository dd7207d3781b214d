// Who is calling, and which tables they may reach.

import json { Json }
import keys
import sql { Row }
import server/auth
import server/http { Staff }
import server/tables

// ## Callers

// In order of rank, since the library knows a role by its number.
pub type Role = researcher | scheduler | administrator
pub Role is Json
pub Role is Row

pub type Administrator = Staff<Text>

// The first migration adds this account.
const admin_id: Str = "1"

// The first administrator's token is a setting.
pub fn sign_in(request: http.SignInRequest, admin_token: keys.Key) -> auth.SignIn<Text> {
  proof = auth.verify_key("ADMIN_TOKEN", request.bearer(), admin_token) catch e {
    return auth.key_unavailable(e)
  }

  auth.by_proof_lookup(proof, _ => :found(copy admin_id, Int(Role.administrator)))
}

// ## Tables

pub type Accounts {}
Accounts is tables.Shared { name = "account" }

pub fn accounts_to_change(_: Administrator) -> sql.Writable<Accounts, sql.Everyone> {
  Accounts.rows()
}
