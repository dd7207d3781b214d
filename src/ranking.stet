// Puts groups and their waiting jobs in one tree. Beneath each group are its subgroups, and a node
// for its own jobs, which competes with them. The jobs themselves are beneath that node.
import json { Json }
import sql { Row }
import ./fair_order { Sibling, are_siblings, goes_before }
import ./group { Group }
import ./standing { Standing }
import ./tree { Tree, root }
import ./usage { Week }

part ranking_proofs

// The older of two jobs has the lower revision. Replies leave out the fields that have defaults.
pub data Waiting is Row { id: Text, group_id: Int, arrived_revision: Int = 0, urgent: Bool = false }

pub Waiting is Json {
  skip arrived_revision
  skip urgent
}

// What a node stands for, with its position in the list of groups or of jobs.
type Member = group(Size) | own_jobs(Size) | job(Size)

pub type Ranking { tree: Tree, members: List<Member>, groups: [Group], jobs: [Waiting], week: Week }
  claim is_listing(@groups, @jobs) and @members.size == 2 * @groups.size + @jobs.size
  claim mirrors(@tree, @members, @groups, @jobs, @week)

// A job is only compared with its group's other jobs. None has any use, so an urgent one wins by
// its extra share, and otherwise the oldest goes first.
fn job_standing(job: Waiting) -> Standing {
  Standing { ticks: 0, shares: if job.urgent { 2 } else { 1 } }
}

// Both lists go oldest first, and `groups` has every group that's above one of the jobs.
pub fn Ranking.new(groups: [Group], jobs: [Waiting], week: Week) -> Ranking {
  require groups.size > 0, groups[0].id > 0
  require every at in 1..groups.size {
    groups[at - 1].id < groups[at].id and groups[at].parent_id is not none
  }

  require every at in 1..jobs.size { jobs[at - 1].arrived_revision < jobs[at].arrived_revision }
  claim result.groups == groups and result.jobs == jobs and result.week == week

  var tree = Tree(), members: List<Member> = [:group(0)]
  var group_nodes = Map<Int, Int>(), own_nodes = Map<Int, Int>()
  for at, added in groups {
    invariant members.size == max(2 * at, 1) and mirrors(tree, members, groups, jobs, week)
    invariant at == 0 or groups[0].parent_id is none
    invariant every id, node in group_nodes {
      0 <= node < 2 * at and members[node] is :group(listed) and groups[listed].id == id
    }

    invariant every id, node in own_nodes {
      0 <= node < 2 * at and members[node] is :own_jobs(listed) and groups[listed].id == id
    }

    node = match added.parent_id {
      some(parent_id) =>
        add(edit tree, edit members, group_nodes[parent_id], added.standing(week), :group(at))
      none => root
    }

    group_nodes[added.id] = node
    own_nodes[added.id] =
      add(edit tree, edit members, node, added.own_standing(week), :own_jobs(at))
  }

  for at, job in jobs {
    invariant members.size == 2 * groups.size + at and mirrors(tree, members, groups, jobs, week)
    invariant every id, node in own_nodes {
      0 <= node < members.size and members[node] is :own_jobs(listed) and groups[listed].id == id
    }

    _ = add(edit tree, edit members, own_nodes[job.group_id], job_standing(job), :job(at))
  }

  Ranking { tree, members, groups, jobs, week }
}

fn add(
  edit tree: Tree,
  edit members: List<Member>,
  parent: Int,
  standing: Standing,
  member: Member,
) -> Int {
  members.push(member)
  tree.add(parent, standing)
}

pub fn Ranking.queue(self) -> List<Waiting> {
  // It has every waiting job, once, and nothing else.
  claim every job in @jobs { result.has(job) }
  claim every j, job in result {
    @jobs.has(job) and every i in 0..j { result[i] != job }
  }

  // One job is ahead of another exactly when the fair order says so.
  claim every i, a in result {
    every j, b in result { (i < j) == goes_before(@groups, @week, a, b) }
  }

  order = @tree.walk()
  var queue = List<Waiting>()
  spec var places = List<Int>()
  for place, node in order {
    // The queue has the jobs of the walk so far, in the same order.
    invariant lists_jobs(self, queue, places, order, place)

    if @members[node] is :job(at) {
      queue.push(@jobs[at])
      spec places = places + [place]
    }
  }

  proof queue_is_fair(self, queue, places, order)
  queue
}

// The sibling that a job is beneath: a whole group, or just a group's own jobs.
pub data Branch {
  job_id: Text,
  job_is_urgent: Bool,
  group: Group,
  is_own_jobs: Bool,
  standing: Standing,
}

// `within` is the lowest group that has both jobs. The root's children are at depth 1.
pub data Separation { within: Group, depth: Int, ahead: Branch, behind: Branch }

pub spec fn Branch.sibling(self) -> Sibling { Sibling { group: @group, is_own_jobs: @is_own_jobs } }

// True if this is a stored group that has the job, and these are its figures.
pub spec fn Branch.stands_for(self, job: Waiting, groups: [Group], week: Week) -> Bool {
  @job_id == job.id
    and @job_is_urgent == job.urgent
    and groups.has(@group)
    and @sibling().has_job(groups, job)
    and @standing.ticks == @sibling().ticks(week)
    and @standing.held_minutes == @sibling().held_minutes()
    and @standing.shares == @sibling().shares()
}

// True if this is where the two jobs part, and `first` wins there.
pub spec fn Separation.explains(
  self,
  groups: [Group],
  week: Week,
  first: Waiting,
  second: Waiting,
) -> Bool {
  (winner, loser) = (@ahead.sibling(), @behind.sibling())
  @ahead.stands_for(first, groups, week)
    and @behind.stands_for(second, groups, week)
    and groups.has(@within)
    and winner.parent_id() == @within.id
    and loser.parent_id() == @within.id
    and @depth == fair_order.depth_of(groups, @within.id) + 1
    and if winner.is_own_jobs and loser.is_own_jobs {
      winner == loser and fair_order.leads_in_group(first, second)
    } else {
      winner.outranks(loser, week)
    }
}

// Finds where two jobs part. It builds the same tree as the queue does, but needs only the groups
// above these two, since no other sibling affects their order.
pub fn separate(groups: [Group], older: Waiting, newer: Waiting, week: Week) -> Separation {
  claim result.explains(groups, week, older, newer) or result.explains(groups, week, newer, older)

  jobs = [older, newer]
  ranking = Ranking(groups, jobs, week)
  last = ranking.members.size - 1
  (old_side, new_side) = ranking.tree.fork(last - 1, last) else panic("no job is beneath another")
  var ahead = ranking.branch(old_side, older), behind = ranking.branch(new_side, newer)
  if ranking.tree.outranks(new_side, old_side) { swap(edit ahead, edit behind) }

  above = ranking.groups_above(old_side)
  proof fork_is_explained(ranking, last - 1, old_side, last, new_side)
  proof fork_is_explained(ranking, last, new_side, last - 1, old_side)
  Separation { within: above[0], depth: above.size, ahead, behind }
}

fn Ranking.branch(self, side: Int, job: Waiting) -> Branch {
  proved require 0 < side < @members.size
  claim result.job_id == job.id and result.job_is_urgent == job.urgent
  claim result.sibling() == @sibling(@shown(side))
  claim result.standing == @tree.standing(@shown(side))

  // Two jobs of one group are both shown as its own jobs.
  node = if @members[side] is :job(_) { @tree.parent(side) } else { side }
  (at, is_own_jobs) = match @members[node] {
    :group(position) => (position, false)
    :own_jobs(position) => (position, true)
    :job(_) => panic("no job is beneath another")
  }

  Branch {
    job_id: job.id,
    job_is_urgent: job.urgent,
    group: @groups[at],
    is_own_jobs,
    standing: @tree.standing(node),
  }
}

// The nearest comes first.
fn Ranking.groups_above(self, start: Int) -> List<Group> {
  proved require 0 < start < @members.size
  spec nearest = @group_above(start)
  claim result.size == fair_order.depth_of(@groups, nearest.id) + 1
  claim result.size > 0 and result[0] == nearest

  var above = List<Group>(), node = start
  while node != root {
    invariant 0 <= node <= start and above.size + @count_above(node) == @count_above(start)
    invariant if above.is_empty() {
      node != root and @group_above(node) == nearest
    } else {
      above[0] == nearest
    }

    node = @tree.parent(node)
    if @members[node] is :group(at) { above.push(@groups[at]) }
  }

  above
}

// ## Two rankings of the same groups

// A comparison's small tree has only some of the queue's groups, and still puts the same job ahead.
// `older` and `newer` are the two jobs' places in the queue.
pub proof fn comparison_agrees_with_queue(
  whole: Ranking,
  groups: [Group],
  older: Size,
  newer: Size,
) {
  spec queue = whole.queue()

  require every listed in groups { whole.groups.has(listed) }
  require older < queue.size, newer < queue.size

  claim if separate(groups, queue[older], queue[newer], whole.week) returns found {
    found.ahead.job_id == queue[min(older, newer)].id
      and found.behind.job_id == queue[max(older, newer)].id
  } by {
    explained_job_goes_before(whole, groups, queue[older], queue[newer])
    explained_job_goes_before(whole, groups, queue[newer], queue[older])
  }
}

// Say that one of our jobs was behind one of a sibling's. Whatever subgroups and jobs are then
// added, all of ours are still behind all of theirs.
pub proof fn subgroups_never_overtake(
  earlier: Ranking,
  later: Ranking,
  theirs: Sibling,
  ours: Sibling,
  ahead: Size,
  behind: Size,
) {
  spec (was, queue) = (earlier.queue(), later.queue())

  require later.week == earlier.week, every listed in earlier.groups { later.groups.has(listed) }
  require are_siblings(earlier.groups, theirs, ours), ahead < behind < was.size
  require theirs.has_job(earlier.groups, was[ahead]), ours.has_job(earlier.groups, was[behind])

  claim every i, a in queue {
    every j, b in queue {
      if theirs.has_job(later.groups, a) and ours.has_job(later.groups, b) { i < j }
    }
  }

  first_job_shows_winner(earlier, was[ahead], theirs, was[behind], ours)
}

// However a head marks their jobs, none of them passes a job of any other group, or is passed by
// one. `a` and `b` are two jobs' places in one queue, and `marked_a` and `marked_b` in the other.
pub proof fn marks_pass_no_other_group(
  plain: Ranking,
  marked: Ranking,
  a: Size,
  b: Size,
  marked_a: Size,
  marked_b: Size,
) {
  spec (was, queue) = (plain.queue(), marked.queue())

  require marked.week == plain.week, marked.groups == plain.groups
  require a < b < was.size, marked_a < queue.size, marked_b < queue.size
  require was[a].group_id != was[b].group_id
  require queue[marked_a].group_id == was[a].group_id, queue[marked_b].group_id == was[b].group_id

  claim marked_a < marked_b

  only_groups_decide(plain.groups, plain.week, was[a], was[b], queue[marked_a], queue[marked_b])
}
