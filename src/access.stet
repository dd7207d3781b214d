// Who is calling, and which tables they may reach.

import error
import json { Json }
import keys
import sql { Row }
import server/auth
import server/http { SignedIn, Staff }
import server/tables
import server/verbs
import ./group { Group }
import ./timeline { Turn }

// ## Callers

// In order of rank, since the library knows a role by its number.
pub type Role = researcher | scheduler | administrator
pub Role is Json
pub Role is Row

const scheduler_rank = 1
expect scheduler_rank == Int(Role.scheduler)

// An administrator counts as one too.
pub type Scheduler = verbs.HasRole<Text, scheduler_rank>
pub type Administrator = Staff<Text>

// The first migration adds this account.
pub const first_admin_id = 1

data TokenOwner is Row { id: Int, role: Role }

// The first administrator's token is a setting. Every other is stored, as its hash.
pub fn sign_in(request: http.SignInRequest, admin_token: keys.Key) -> auth.SignIn<Text> {
  proof = auth.verify_key("ADMIN_TOKEN", request.bearer(), admin_token) catch e {
    return auth.key_unavailable(e)
  }

  if proof is not none {
    return auth.by_proof_lookup(proof, _ => :found("{first_admin_id}", Int(Role.administrator)))
  }

  auth.by_hash(request.bearer(), hash => {
    owner = Accounts.whole().find_by_token<TokenOwner>("token_hash", hash) else return :unknown
    :found("{owner.id}", Int(owner.role))
  })
}

pub fn account_id(caller: SignedIn<Text>) -> Int {
  caller.id.to_int() else panic("sign_in gives a number")
}

pub fn is_administrator(caller: SignedIn<Text>) -> Bool { caller.role == Int(Role.administrator) }

// True if the caller manages the last group of `lineage`. Its head does, and so do the heads above
// it and the administrators.
pub spec fn manages(caller: SignedIn<Text>, lineage: [Group]) -> Bool {
  caller.role == Int(Role.administrator)
    or any above in lineage { above.head_id is some(head) and caller.id.to_int() == head }
}

// Fails with 403 if they don't.
pub fn check_manages(caller: SignedIn<Text>, lineage: [Group]) {
  claim succeeds == manages(caller, lineage)

  if not (is_administrator(caller) or lineage.any(above => above.head_id == account_id(caller))) {
    fail error.forbidden("That's for a head higher up the tree.", code: "not_head")
  }
}

// ## Tables

pub type Accounts {}
Accounts is tables.Shared { name = "account" }

pub fn accounts() -> sql.Rows<Accounts> { Accounts.rows().read_only() }

pub fn accounts_to_change(_: Administrator) -> sql.Writable<Accounts, sql.Everyone> {
  Accounts.rows()
}

// A group never moves, or it could leave its past use behind.
pub type Groups {}

Groups is tables.Shared {
  name = "share_group"
  fixed = ["parent_id"]
}

pub fn groups() -> sql.Rows<Groups> { Groups.rows().read_only() }

pub fn groups_to_change(_: Turn) -> sql.Writable<Groups, sql.Everyone> { Groups.rows() }

pub type Versions {}
Versions is tables.Shared { name = "group_version" }

pub fn versions() -> sql.Rows<Versions> { Versions.rows().read_only() }

pub fn versions_to_add(_: Turn) -> sql.Writable<Versions, sql.Everyone> { Versions.rows() }

pub type Jobs {}

Jobs is tables.Shared {
  name = "job"
  fixed = ["group_id"]
}

pub fn jobs() -> sql.Rows<Jobs> { Jobs.rows().read_only() }

pub fn jobs_to_change(_: Scheduler, _: Turn) -> sql.Writable<Jobs, sql.Everyone> { Jobs.rows() }
