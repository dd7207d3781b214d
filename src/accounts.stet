// Administrators add accounts, and hand out their tokens.
import error
import json { Json }
import sql { Row }
import server/auth
import server/db { Page, Tx }
import server/http { Created, SignedIn }
import server/owned
import server/verbs { Verbs }
import ./access { Administrator, Caller, Role }
import ./added { Added }
import ./names { NewName }

pub fn add_routes(edit router: http.Router<Caller>) {
  router.read("GET /accounts", list_accounts)
  router.change("POST /accounts", add_account)

  // A token is never stored, so a retry can't be sent the same one. It gets a new one.
  router.change("POST /accounts/:id/token", replace_token, key: :ignored)
}

data Account is Json, Row { id: Int, name: Text, role: Role }

fn list_accounts(_: SignedIn<Caller>, paging: owned.Wanted<1000>) -> Page<Account> {
  db.page<Account>(access.accounts(), "id", paging.page())
}

data NewAccount is Json { name: NewName, role: Role }

fn add_account(admin: Administrator, edit tx: Tx, new: NewAccount) -> Created<Added> {
  turn = access.begin_write(edit tx, http.caller_of_staff(admin))
  added = tx.execute_one<Added>("""
    insert into {access.accounts_to_change(admin, turn)} (name, role)
    values ({new.name}, {new.role}) on conflict (name) do nothing returning id
    """)
  Created(added else fail error.conflict("Another account has that name.", code: "name_taken"))
}

// The account's last token stops working.
fn replace_token(admin: Administrator, edit tx: Tx, id: Int) -> http.Response {
  // A stored token would go on working after ADMIN_TOKEN had been changed.
  if id == access.first_admin_id {
    fail error.conflict("This account's token is ADMIN_TOKEN.", code: "token_is_a_setting")
  }

  turn = access.begin_write(edit tx, http.caller_of_staff(admin))
  token = auth.new_token()
  tx.must_change(
    "update {access.accounts_to_change(admin, turn)} set token_hash = {token.hash} where id = {id}"
  )
  http.json_with_token(201, "token", token)
}
