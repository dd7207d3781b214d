// Administrators add accounts.
import error
import json { Json }
import sql { Row }
import server/db { Tx }
import server/http { Created }
import server/verbs { Verbs }
import ./access { Administrator, Role }

pub fn add_routes(edit router: http.Router<Text>) { router.change("POST /accounts", add_account) }

type Name = Text where 1 <= it.char_count() <= 100

data NewAccount is Json { name: Name, role: Role }
data Added is Json, Row { id: Int }

fn add_account(admin: Administrator, edit tx: Tx, new: NewAccount) -> Created<Added> {
  added = tx.execute_one<Added>("""
    insert into {access.accounts_to_change(admin)} (name, role) values ({new.name}, {new.role})
    on conflict (name) do nothing returning id
    """)
  Created(added else fail error.conflict("Another account has that name.", code: "name_taken"))
}
