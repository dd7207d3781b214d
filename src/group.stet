// A faculty, a lab or a project, or the whole cluster, which is the root of them all.
import error
import sql { Row }
import server/db { Tx }
import ./access
import ./names { Name }
import ./standing { Shares, Standing }
import ./timeline { Turn }
import ./usage { Charge, Held, Minutes, Ticks, Usage, Week }

pub data Group is Row {
  id: Int,  // A later group has a higher id.
  parent_id: Int?,
  name: Name,
  head_id: Int?,
  shares: Shares,      // Its entitlement against its siblings.
  own_shares: Shares,  // The entitlement of its own jobs against its subgroups.
  total: Usage,        // What its own jobs and all of those beneath it have used.

  // The Usage of its own jobs, field by field, since each needs a column with a name of its own.
  own_minutes: Minutes,
  own_ticks: Ticks,
  own_week: Week,

  held_minutes: Held,      // What the running jobs in and beneath it hold.
  own_held_minutes: Held,  // What just its own hold.
} where own_ticks <= own_minutes * usage.ticks_per_minute

pub fn Group.own(self) -> Usage {
  claim (result.minutes, result.ticks, result.week) == (@own_minutes, @own_ticks, @own_week)

  Usage { minutes: @own_minutes, ticks: @own_ticks, week: @own_week }
}

pub fn Group.standing(self, week: Week) -> Standing {
  Standing { ticks: @total.ticks_in(week), held_minutes: @held_minutes, shares: @shares }
}

pub fn Group.own_standing(self, week: Week) -> Standing {
  Standing { ticks: @own().ticks_in(week), held_minutes: @own_held_minutes, shares: @own_shares }
}

pub spec fn Group.use(self) -> (Usage, Int, Int, Int) {
  (@total, @own_minutes, @own_ticks, @own_week)
}

// Every field but those of its use, including any that's added later.
spec fn Group.without_use(self) -> Group {
  Group { ..self, total: usage.unused, own_minutes: 0, own_ticks: 0, own_week: 0 }
}

pub spec fn Group.holds(self) -> (Int, Int) { (@held_minutes, @own_held_minutes) }

pub spec fn Group.without_holds(self) -> Group {
  Group { ..self, held_minutes: 0, own_held_minutes: 0 }
}

spec fn has_room(line: [Group], charge: Charge) -> Bool {
  every was in line {
    max(was.total.minutes, was.own_minutes) + charge.minutes <= usage.max_total_minutes
  }
}

// Returns a lineage as it is once a job of its last group has finished.
pub fn charged(line: [Group], charge: Charge) -> List<Group> {
  claim if has_room(line, charge) { succeeds }
  claim if succeeds {
    result.size == line.size and every at, was in line {
      result[at].without_use() == was.without_use()
        and result[at].total == was.total.plus(charge)
        and result[at].total.minutes == was.total.minutes + charge.minutes
        and result[at].own()
          == (if at == line.size - 1 { was.own().plus(charge) } else { was.own() })
        and result[at].own_minutes
          == was.own_minutes + if at == line.size - 1 { charge.minutes } else { 0 }
    }
  }

  var after = List<Group>()
  for at, was in line { after.push(was.plus(charge, is_own: at == line.size - 1)) }
  after
}

fn Group.plus(self, charge: Charge, is_own: Bool) -> Group {
  own = if is_own { @own().plus(charge) } else { @own() }
  Group {
    ..self,
    total: @total.plus(charge),
    own_minutes: own.minutes,
    own_ticks: own.ticks,
    own_week: own.week,
  }
}

// A job costs a group the same standing whether it's the group's own or any subgroup's, at any
// depth.
pub proof fn subgroups_hide_no_use(
  one: [Group],
  other: [Group],
  at: Size,
  charge: Charge,
  week: Week,
) {
  require at < one.size, at < other.size, one[at] == other[at]
  require has_room(one, charge), has_room(other, charge)
  require week >= max(one[at].total.week, charge.week)
  claim charged(one, charge)[at].standing(week) == charged(other, charge)[at].standing(week)
}

pub data TooMuchHeld {}

// Returns a lineage as it is once a job of its last group holds `change` more minutes, or fewer.
pub fn holding(line: [Group], change: Int) -> List<Group> {
  claim fails == any was in line { was.held_minutes + change > 10_000_000_000_000 }
  claim if succeeds {
    result.size == line.size and every at, was in line {
      result[at].without_holds() == was.without_holds()
        and result[at].held_minutes == was.held_minutes + change
        and result[at].own_held_minutes
          == was.own_held_minutes + if at == line.size - 1 { change } else { 0 }
    }
  }

  // A job's hold can always end, however much the cluster holds.
  claim if change <= 0 { succeeds }

  if line.any(was => was.held_minutes + change > usage.max_held) { fail TooMuchHeld {} }

  var after = List<Group>()
  for at, was in line {
    own_change = if at == line.size - 1 { change } else { 0 }
    after.push(Group {
      ..was,
      held_minutes: was.held_minutes + change,
      own_held_minutes: was.own_held_minutes + own_change,
    })
  }

  after
}

// A running job costs a group the same standing wherever beneath it the job is.
pub proof fn subgroups_hide_no_hold(
  one: [Group],
  other: [Group],
  at: Size,
  change: Int,
  week: Week,
) {
  require at < one.size, at < other.size, one[at] == other[at], week >= one[at].total.week
  claim if holding(one, change) returns first and holding(other, change) returns second {
    first[at].standing(week) == second[at].standing(week)
  }
}

// Returns the groups from the root down to this one, or fails with 404.
pub fn lineage(edit tx: Tx, id: Int) -> List<Group> {
  claim if succeeds { result.size > 0 }
  claim if succeeds { is_lineage_of(result, id) }

  // Without the `limit`, Postgres may make this a join that scans every group at each level.
  found = tx.all<Group>("""
    with recursive line as (
      select share_group.* from {access.groups()} where share_group.id = {id}
      union all
      select parent.* from line, lateral (
        select share_group.* from {access.groups()}
        where share_group.id = line.parent_id limit 1) as parent)
    select * from line order by id
    """)
  if found.is_empty() { fail missing() }

  // Rights and charges both follow these rows, and a proof can't see what a statement returns.
  if not is_lineage_of(found, id) { panic("a lineage runs from the root down to its group") }
  found
}

fn is_lineage_of(line: [Group], id: Int) -> Bool {
  line.last()?.id == id
    and line[0].parent_id is none
    and every at in 1..line.size { line[at].parent_id == line[at - 1].id }
}

// A group as it was until a turn changed it.
data Version is Row { was: Group, replaced_revision: Int }

// Every change to a group goes through here, so that an earlier queue can still be explained.
pub fn save(edit tx: Tx, turn: Turn, was: Group, changed: Group) {
  tx.insert(access.versions_to_add(turn), Version { was, replaced_revision: turn.revision })
  tx.save(access.groups_to_change(turn), was, changed)
}

// Returns the groups as that revision left them.
pub fn as_of(edit tx: Tx, groups: [Group], revision: Int) -> List<Group> {
  ids = groups.map(current => current.id)
  replaced = tx.all<Group>("""
    select was.* from unnest({ids}::bigint[]) as wanted (id), lateral (
      select group_version.* from {access.versions()}
      where group_version.id = wanted.id and group_version.replaced_revision > {revision}
      order by group_version.replaced_revision limit 1) as was
    """)
  by_id = Map.of(replaced, was => (was.id, copy was))
  groups.map(current => copy (by_id.get(current.id) else current))
}

pub fn find(edit tx: Tx, id: Int) -> Group {
  tx.find<Group>(access.groups(), id) else fail missing()
}

fn missing() -> error.Error { error.not_found("There's no such group.") }
