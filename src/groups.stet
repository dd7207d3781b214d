// The routes that show the tree of groups, and divide it into shares.
import error
import json { Json }
import settings
import server/db { Page, Tx }
import server/http { Created, SignedIn }
import server/owned
import server/row
import server/verbs { Verbs }
import ./access { Caller }
import ./added { Added }
import ./group { Group }
import ./names { Name, NewName }
import ./standing { Shares }
import ./timeline { Turn }
import ./usage { Week }

pub fn add_routes(edit router: http.Router<Caller>) {
  router.query("GET /groups", list_groups)
  router.query("GET /groups/:id", show_group)
  router.change("POST /groups", create_group)
  router.change("PATCH /groups/:id", change_group)
}

data GroupView {
  id: Int,
  parent_id: Int?,
  name: Text,
  head_id: Int?,
  shares: Int,
  own_shares: Int,
  processor_minutes: Int,
  own_processor_minutes: Int,
  faded_minutes: F64,
  held_minutes: Int,
}

GroupView is Json { writes_null = true }

fn view(shown: Group, week: Week) -> GroupView {
  GroupView {
    id: shown.id,
    parent_id: shown.parent_id,
    name: shown.name,
    head_id: shown.head_id,
    shares: shown.shares,
    own_shares: shown.own_shares,
    processor_minutes: shown.total.minutes,
    own_processor_minutes: shown.own_minutes,
    faded_minutes: usage.in_minutes(shown.total.ticks_in(week)),
    held_minutes: shown.held_minutes,
  }
}

data Filter is http.Query { parent_id: Int? = none }

fn list_groups(
  _: SignedIn<Caller>,
  edit tx: Tx,
  filter: Filter,
  paging: owned.Wanted<1000>,
) -> Page<GroupView> {
  var rows = access.groups()
  if filter.parent_id is some(parent_id) { rows = rows.where("parent_id = {parent_id}") }
  page = tx.page<Group>(rows, "id", paging.page())
  week = timeline.now(edit tx).week()
  Page { items: page.items.map(item => view(item, week)), next: page.next }
}

fn show_group(_: SignedIn<Caller>, edit tx: Tx, id: Int) -> GroupView {
  view(group.find(edit tx, id), timeline.now(edit tx).week())
}

pub data NewGroup is Json {
  parent_id: Int,
  name: NewName,
  shares: Shares,
  own_shares: Shares = 1,
  head_id: Int? = none,
}

fn create_group(caller: SignedIn<Caller>, edit tx: Tx, new: NewGroup) -> Created<Added> {
  turn = access.begin_write(edit tx, caller)
  access.check_manages(caller, group.lineage(edit tx, new.parent_id))
  check_head(edit tx, new.head_id)
  check_quota(edit tx, caller)
  Created(insert_group(edit tx, turn, new, caller.id.account_id))
}

fn insert_group(edit tx: Tx, turn: Turn, new: NewGroup, creator_id: Int) -> Added {
  added = tx.execute_one<Added>("""
    insert into {access.groups_to_change(turn)}
      (parent_id, name, head_id, shares, own_shares, creator_id)
    values ({new.parent_id}, {new.name}, {new.head_id}, {new.shares}, {new.own_shares},
      {creator_id})
    on conflict (parent_id, name) do nothing returning id
    """)
  added else fail name_taken()
}

data Terms is Json { name: Name, head_id: Int?, shares: Shares, own_shares: Shares }

fn change_group(caller: SignedIn<Caller>, edit tx: Tx, id: Int, patch: http.Patch<Terms>) {
  turn = access.begin_write(edit tx, caller)
  lineage = group.lineage(edit tx, id)
  access.check_manages(caller, lineage)

  (above, current) = (lineage[..lineage.size - 1], lineage[lineage.size - 1])
  Terms { name, head_id, shares, own_shares } = patch.applied_to(Terms {
    name: current.name,
    head_id: current.head_id,
    shares: current.shares,
    own_shares: current.own_shares,
  })

  names.check_change(current.name, name)

  // A head divides the group's share, but doesn't decide how large it is, or who holds it.
  if shares != current.shares or head_id != current.head_id { access.check_manages(caller, above) }
  check_head(edit tx, head_id)

  namesake = tx.one<Int>("""
    select id from {access.groups()}
    where parent_id = {current.parent_id} and name = {name} and id <> {id}
    """)
  if namesake is not none { fail name_taken() }

  changed = Group { ..current, name, head_id, shares, own_shares }
  if changed != current { group.save(edit tx, turn, current, changed) }
}

fn name_taken() -> error.Error {
  error.conflict("A sibling has that name.", code: "name_taken")
}

fn check_head(edit tx: Tx, head_id: Int?) {
  id = head_id else return
  if tx.one<Int>("select id from {access.accounts()} where id = {id}") is none {
    fail error.bad_request("The head has no account.", code: "unknown_head")
  }
}

// Other writes wait while a job is charged or its hold changes, for about half a millisecond at
// each level. So one head can't add groups without end.
pub data Quota { groups_per_head: Int }

fn check_quota(edit tx: Tx, caller: SignedIn<Caller>) {
  if access.is_administrator(caller) { return }

  created = row.required(
    tx.one<Int>("select count(*) from {access.groups()} where creator_id = {caller.id.account_id}")
  )
  if created >= settings.Given<Quota>.get().groups_per_head {
    fail error.conflict("You've created as many groups as a head may.", code: "too_many_groups")
  }
}
