// The order that the queue has to have, in terms of the stored groups and jobs. Only claims use
// this, and it calls none of the code that they judge.
import ./group { Group }
import ./ranking { Waiting }
import ./usage { Week }

pub spec fn parent_of(groups: [Group], id: Int) -> Int? {
  (try groups.first_where(listed => listed.id == id)).parent_id
}

// True if the group `id` is `top`, or is anywhere beneath it.
pub spec fn is_within(groups: [Group], id: Int, top: Int) -> Bool {
  decreases id

  id == top
    or (parent_of(groups, id) is some(parent)
      and 0 < parent < id
      and is_within(groups, parent, top))
}

// The whole cluster is at depth 0.
pub spec fn depth_of(groups: [Group], id: Int) -> Int {
  decreases id

  if parent_of(groups, id) is some(parent) and 0 < parent < id {
    depth_of(groups, parent) + 1
  } else {
    0
  }
}

// What competes at a level: a whole group, or just a group's own jobs.
pub spec data Sibling { group: Group, is_own_jobs: Bool }

pub spec fn Sibling.parent_id(self) -> Int? {
  if @is_own_jobs { @group.id } else { @group.parent_id }
}

pub spec fn Sibling.shares(self) -> Int {
  if @is_own_jobs { @group.own_shares } else { @group.shares }
}

pub spec fn Sibling.ticks(self, week: Week) -> Int {
  if @is_own_jobs { return usage.faded(@group.own_ticks, week - @group.own_week) }
  usage.faded(@group.total.ticks, week - @group.total.week)
}

pub spec fn Sibling.held_minutes(self) -> Int {
  if @is_own_jobs { @group.own_held_minutes } else { @group.held_minutes }
}

// A held minute counts in full, in any week.
pub spec fn Sibling.load(self, week: Week) -> Int {
  @ticks(week) + @held_minutes() * usage.ticks_per_minute
}

pub spec fn Sibling.has_job(self, groups: [Group], job: Waiting) -> Bool {
  if @is_own_jobs { job.group_id == @group.id } else { is_within(groups, job.group_id, @group.id) }
}

// Fewer faded plus held minutes per share wins, then more shares, and then the older. A group's own
// jobs are as old as the group.
pub spec fn Sibling.outranks(self, other: Sibling, week: Week) -> Bool {
  (ours, theirs) = (@load(week) * other.shares(), other.load(week) * @shares())
  if ours != theirs { return ours < theirs }
  if @shares() != other.shares() { return @shares() > other.shares() }
  @group.id < other.group.id
}

pub spec fn are_siblings(groups: [Group], a: Sibling, b: Sibling) -> Bool {
  groups.has(a.group) and groups.has(b.group) and a != b and a.parent_id() == b.parent_id()
}

// True if job `a` is beneath `winner`, which outranks the sibling that job `b` is beneath.
pub spec fn decides(
  groups: [Group],
  week: Week,
  a: Waiting,
  winner: Sibling,
  b: Waiting,
  loser: Sibling,
) -> Bool {
  are_siblings(groups, winner, loser)
    and winner.outranks(loser, week)
    and winner.has_job(groups, a)
    and loser.has_job(groups, b)
}

// Of one group's jobs, the urgent ones come first, and each kind goes oldest first.
pub spec fn leads_in_group(a: Waiting, b: Waiting) -> Bool {
  a.group_id == b.group_id
    and if a.urgent == b.urgent { a.arrived_revision < b.arrived_revision } else { a.urgent }
}

// All of a sibling's jobs go before all of those of a sibling that it outranks.
pub spec fn goes_before(groups: [Group], week: Week, a: Waiting, b: Waiting) -> Bool {
  opaque

  leads_in_group(a, b) or any winner: Sibling {
    any loser: Sibling { decides(groups, week, a, winner, b, loser) }
  }
}
