// Who is calling, and which tables they may reach.

import error
import json { Json }
import keys
import sql { Row }
import server/auth
import server/db { Tx }
import server/http { SignedIn, Staff }
import server/tables
import server/verbs
import ./group { Group }
import ./timeline { Turn }

// ## Callers

// In order of rank, since the library knows a role by its number.
pub type Role = researcher | scheduler | administrator
pub Role is Json
pub Role is Row

const scheduler_rank = 1
expect scheduler_rank == Int(Role.scheduler)

// An administrator counts as one too.
pub type Scheduler = verbs.HasRole<Caller, scheduler_rank>
pub type Administrator = Staff<Caller>

// The first migration adds this account.
pub const first_admin_id = 1

// An account, and the token that it signed in with. That's none for ADMIN_TOKEN.
pub type Caller {
  pub readonly account_id: Int,
  token_hash: [u8; 32]?,
  arrived: MonotonicTime,  // When its request reached this copy.
}

data TokenOwner is Row { id: Int, role: Role }

// The first administrator's token is a setting. Every other is stored, as its hash.
pub fn sign_in(request: http.SignInRequest, admin_token: keys.Key) -> auth.SignIn<Caller> {
  arrived = Clock.monotonic()
  proof = auth.verify_key("ADMIN_TOKEN", request.bearer(), admin_token) catch e {
    return auth.key_unavailable(e)
  }

  if proof is not none {
    admin = Caller { account_id: first_admin_id, token_hash: none, arrived }
    return auth.by_proof_lookup_with_id(proof, _ => :found(admin, Int(Role.administrator)), name_of)
  }

  auth.by_hash_with_id(request.bearer(), hash => find_caller(hash, arrived), name_of)
}

fn find_caller(take hash: [u8; 32], arrived: MonotonicTime) -> auth.LookupResult<Caller> {
  owner = Accounts.whole().find_by_token<TokenOwner>("token_hash", hash) else return :unknown
  :found(Caller { account_id: owner.id, token_hash: hash, arrived }, Int(owner.role))
}

// The library keeps idempotency keys under this name, so it's the same for each of their tokens.
fn name_of(caller: Caller) -> Text { "{caller.account_id}" }

// Takes the caller's turn. Call this before reading anything that the write depends on.
pub fn begin_write(edit tx: Tx, caller: SignedIn<Caller>) -> Turn {
  turn = timeline.take_turn(edit tx, caller.id.arrived)
  check_token(edit tx, caller)
  turn
}

// Fails with 401 if the caller's token has been replaced since they signed in.
fn check_token(edit tx: Tx, caller: SignedIn<Caller>) {
  hash = caller.id.token_hash else return
  owner_id = tx.one<Int>("select id from {accounts()} where token_hash = {hash}")
  if owner_id != caller.id.account_id {
    fail error.new(401, "That token has been replaced.", code: "token_replaced")
  }
}

pub fn is_administrator(caller: SignedIn<Caller>) -> Bool { caller.role == Int(Role.administrator) }

// True if the caller manages the last group of `lineage`. Its head does, and so do the heads above
// it and the administrators.
pub spec fn manages(caller: SignedIn<Caller>, lineage: [Group]) -> Bool {
  caller.role == Int(Role.administrator)
    or any above in lineage { above.head_id == caller.id.account_id }
}

// Fails with 403 if they don't.
pub fn check_manages(caller: SignedIn<Caller>, lineage: [Group]) {
  claim succeeds == manages(caller, lineage)

  if not (is_administrator(caller) or lineage.any(above => above.head_id == caller.id.account_id)) {
    fail error.forbidden("That's for a head higher up the tree.", code: "not_head")
  }
}

// ## Tables

pub type Accounts {}
Accounts is tables.Shared { name = "account" }

pub fn accounts() -> sql.Rows<Accounts> { Accounts.rows().read_only() }

pub fn accounts_to_change(_: Administrator, _: Turn) -> sql.Writable<Accounts, sql.Everyone> {
  Accounts.rows()
}

// A group never moves, or it could leave its past use behind.
pub type Groups {}

Groups is tables.Shared {
  name = "share_group"
  fixed = ["parent_id"]
}

pub fn groups() -> sql.Rows<Groups> { Groups.rows().read_only() }

pub fn groups_to_change(_: Turn) -> sql.Writable<Groups, sql.Everyone> { Groups.rows() }

pub type Versions {}
Versions is tables.Shared { name = "group_version" }

pub fn versions() -> sql.Rows<Versions> { Versions.rows().read_only() }

pub fn versions_to_add(_: Turn) -> sql.Writable<Versions, sql.Everyone> { Versions.rows() }

pub type Jobs {}

Jobs is tables.Shared {
  name = "job"
  fixed = ["group_id", "processors", "time_limit_minutes"]
}

pub fn jobs() -> sql.Rows<Jobs> { Jobs.rows().read_only() }

pub fn jobs_to_change(_: Scheduler, _: Turn) -> sql.Writable<Jobs, sql.Everyone> { Jobs.rows() }

// A head needs no role to mark a job. The claims in main.stet say what may be saved through this.
pub fn jobs_to_mark(_: Turn) -> sql.Writable<Jobs, sql.Everyone> { Jobs.rows() }

pub type EarlierWaits {}
EarlierWaits is tables.Shared { name = "earlier_wait" }

pub fn earlier_waits() -> sql.Rows<EarlierWaits> { EarlierWaits.rows().read_only() }

pub fn earlier_waits_to_add(_: Turn) -> sql.Writable<EarlierWaits, sql.Everyone> {
  EarlierWaits.rows()
}

pub type EarlierMarks {}
EarlierMarks is tables.Shared { name = "earlier_mark" }

pub fn earlier_marks() -> sql.Rows<EarlierMarks> { EarlierMarks.rows().read_only() }

pub fn earlier_marks_to_add(_: Turn) -> sql.Writable<EarlierMarks, sql.Everyone> {
  EarlierMarks.rows()
}

pub type QueueNotes {}
QueueNotes is tables.Shared { name = "queue_note" }

pub fn queue_notes() -> sql.Rows<QueueNotes> { QueueNotes.rows().read_only() }

pub fn queue_notes_to_save() -> sql.Writable<QueueNotes, sql.Everyone> { QueueNotes.rows() }
