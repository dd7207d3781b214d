// Why the tree's order is the fair order of groups and jobs. None of this is built into the
// program.
part of ranking

// ## The nodes

spec fn is_listing(groups: [Group], jobs: [Waiting]) -> Bool {
  groups.size > 0
    and (every j, listed in groups {
      listed.id > 0
        and (listed.parent_id is none) == (j == 0)
        and every i in 0..j { groups[i].id < listed.id }
    })
    and every j, job in jobs {
      every i in 0..j { jobs[i].arrived_revision < job.arrived_revision }
    }
}

// Each group has two nodes in a row, and the jobs' nodes follow them all.
spec fn is_numbered(member: Member, node: Int, group_count: Int, job_count: Int) -> Bool {
  match member {
    :group(at) => at < group_count and node == 2 * at
    :own_jobs(at) => at < group_count and node == 2 * at + 1
    :job(at) => at < job_count and node == 2 * group_count + at
  }
}

spec fn is_standing_of(standing: Standing, sibling: Sibling, week: Week) -> Bool {
  standing.ticks == sibling.ticks(week)
    and standing.held_minutes == sibling.held_minutes()
    and standing.shares == sibling.shares()
}

// True if each node so far has the parent and the standing of what it stands for.
spec fn mirrors(
  tree: Tree,
  members: [Member],
  groups: [Group],
  jobs: [Waiting],
  week: Week,
) -> Bool {
  tree.size() == members.size
    and (every node, member in members { is_numbered(member, node, groups.size, jobs.size) })
    and every node in 1..members.size {
      (above, standing) = (members[tree.parent(node)], tree.standing(node))
      match members[node] {
        :group(at) => above is :group(parent)
          and groups[at].parent_id == groups[parent].id
          and is_standing_of(standing, Sibling { group: groups[at], is_own_jobs: false }, week)
        :own_jobs(at) => above == :group(at)
          and is_standing_of(standing, Sibling { group: groups[at], is_own_jobs: true }, week)
        :job(at) => above is :own_jobs(owner)
          and groups[owner].id == jobs[at].group_id
          and standing == job_standing(jobs[at])
      }
    }
}

spec fn Ranking.is_sibling(self, node: Int) -> Bool { 0 <= node < 2 * @groups.size }

spec fn Ranking.sibling(self, node: Int) -> Sibling {
  require @is_sibling(node)

  Sibling { group: @groups[node / 2], is_own_jobs: node % 2 == 1 }
}

spec fn Ranking.node_of(self, sibling: Sibling) -> Int {
  require @groups.has(sibling.group)
  claim @is_sibling(result) and @sibling(result) == sibling

  2 * (@groups.find(sibling.group) else 0) + if sibling.is_own_jobs { 1 } else { 0 }
}

spec fn Ranking.is_job(self, node: Int) -> Bool { 2 * @groups.size <= node < @members.size }

spec fn Ranking.job(self, node: Int) -> Waiting {
  require @is_job(node)

  @jobs[node - 2 * @groups.size]
}

proof fn sibling_is_mirrored(ranking: Ranking, node: Int) {
  require ranking.is_sibling(node), node != root

  spec (sibling, parent) = (ranking.sibling(node), ranking.tree.parent(node))
  claim is_standing_of(ranking.tree.standing(node), sibling, ranking.week)
  claim 0 <= parent < node and parent % 2 == 0
  claim sibling.parent_id() == ranking.sibling(parent).group.id
}

proof fn job_is_mirrored(ranking: Ranking, node: Int) {
  require ranking.is_job(node)

  spec parent = ranking.tree.parent(node)
  claim ranking.tree.standing(node) == job_standing(ranking.job(node))
  claim ranking.is_sibling(parent) and parent % 2 == 1
  claim ranking.job(node).group_id == ranking.sibling(parent).group.id
}

// ## The tree's terms mean the same as the fair order's

proof fn same_ancestors(ranking: Ranking, node: Int, top: Int) {
  require ranking.is_sibling(node), ranking.is_sibling(top), node % 2 == 0
  decreases node

  spec (id, top_id) = (ranking.sibling(node).group.id, ranking.sibling(top).group.id)
  claim ranking.tree.is_within(node, top)
    == (top % 2 == 0 and fair_order.is_within(ranking.groups, id, top_id))

  if node != root { same_ancestors(ranking, ranking.tree.parent(node), top) }
}

proof fn same_jobs(ranking: Ranking, node: Int, top: Int) {
  require ranking.is_job(node), ranking.is_sibling(top)
  claim ranking.tree.is_within(node, top)
    == ranking.sibling(top).has_job(ranking.groups, ranking.job(node))

  own = ranking.tree.parent(node)
  same_ancestors(ranking, ranking.tree.parent(own), top)
}

proof fn same_winner(ranking: Ranking, a: Int, b: Int) {
  require ranking.is_sibling(a), ranking.is_sibling(b)

  spec (ours, theirs) = (ranking.sibling(a), ranking.sibling(b))
  claim ranking.tree.are_siblings(a, b) == are_siblings(ranking.groups, ours, theirs)
  claim if ranking.tree.are_siblings(a, b) {
    ranking.tree.outranks(a, b) == ours.outranks(theirs, ranking.week)
  }
}

spec fn wins_at(tree: Tree, a: Int, winner: Int, b: Int, loser: Int) -> Bool {
  tree.are_siblings(winner, loser)
    and tree.outranks(winner, loser)
    and tree.is_within(a, winner)
    and tree.is_within(b, loser)
}

spec fn wins(tree: Tree, a: Int, b: Int) -> Bool {
  any winner in 0..tree.size() {
    any loser in 0..tree.size() { wins_at(tree, a, winner, b, loser) }
  }
}

// Two jobs part either at themselves, if they're one group's, or at two of the fair order's
// siblings.
proof fn sides_are_alike(ranking: Ranking, a: Int, a_side: Int, b: Int, b_side: Int) {
  require ranking.is_job(a), ranking.is_job(b), ranking.tree.are_siblings(a_side, b_side)
  require ranking.tree.is_within(a, a_side), ranking.tree.is_within(b, b_side)
  claim (a_side == a and b_side == b) or (ranking.is_sibling(a_side) and ranking.is_sibling(b_side))
}

proof fn winner_goes_before(ranking: Ranking, a: Int, winner: Int, b: Int, loser: Int) {
  require ranking.is_job(a), ranking.is_job(b), wins_at(ranking.tree, a, winner, b, loser)
  claim goes_before(ranking.groups, ranking.week, ranking.job(a), ranking.job(b))

  // Unless they're one group's jobs, the two sides are siblings in the fair order too.
  if winner != a {
    sides_are_alike(ranking, a, winner, b, loser)
    same_winner(ranking, winner, loser)
    same_jobs(ranking, a, winner)
    same_jobs(ranking, b, loser)
  }
}

proof fn what_goes_before_wins(ranking: Ranking, a: Int, b: Int) {
  require ranking.is_job(a), ranking.is_job(b)
  require goes_before(ranking.groups, ranking.week, ranking.job(a), ranking.job(b))
  claim wins(ranking.tree, a, b)

  (first, second) = (ranking.job(a), ranking.job(b))
  if fair_order.leads_in_group(first, second) { return }

  prove every winner: Sibling {
    every loser: Sibling {
      if fair_order.decides(ranking.groups, ranking.week, first, winner, second, loser) {
        wins(ranking.tree, a, b)
      }
    }
  } by {
    (ours, theirs) = (ranking.node_of(winner), ranking.node_of(loser))
    same_winner(ranking, ours, theirs)
    same_jobs(ranking, a, ours)
    same_jobs(ranking, b, theirs)  // So those two nodes are where `a` wins.
  }
}

// ## The queue

proof fn one_goes_before(ranking: Ranking, a: Int, b: Int) {
  require ranking.is_job(a), ranking.is_job(b), a != b

  spec (first, second) = (ranking.job(a), ranking.job(b))
  claim goes_before(ranking.groups, ranking.week, first, second)
    or goes_before(ranking.groups, ranking.week, second, first)

  if ranking.tree.fork(a, b) is some((a_side, b_side)) {
    if ranking.tree.outranks(a_side, b_side) {
      winner_goes_before(ranking, a, a_side, b, b_side)
    } else {
      winner_goes_before(ranking, b, b_side, a, a_side)
    }
  }
}

// What `Tree.walk` claims of the order of its result.
spec fn is_walk(tree: Tree, order: [Int]) -> Bool {
  (every i, node in order {
    tree.has(node) and every j in 0..i { order[j] != node }
  })
    and every i, a in order {
      every j, b in order {
        if wins(tree, a, b) { i < j }
      }
    }
}

proof fn walk_is_fair(ranking: Ranking, order: [Int], i: Int, j: Int) {
  require is_walk(ranking.tree, order), 0 <= i < order.size, 0 <= j < order.size

  spec (a, b) = (order[i], order[j])

  require ranking.is_job(a), ranking.is_job(b)

  claim (i < j) == goes_before(ranking.groups, ranking.week, ranking.job(a), ranking.job(b))

  if goes_before(ranking.groups, ranking.week, ranking.job(a), ranking.job(b)) {
    what_goes_before_wins(ranking, a, b)
  } else if i < j {
    one_goes_before(ranking, a, b)        // Then `b` would go before `a`,
    what_goes_before_wins(ranking, b, a)  // and so be earlier in the walk.
  }
}

// True if `queue` has the jobs of `order[..end]`, and `places` says where in it each one is.
spec fn lists_jobs(
  ranking: Ranking,
  queue: [Waiting],
  places: [Int],
  order: [Int],
  end: Int,
) -> Bool {
  queue.size == places.size
    and end <= order.size
    and (every j, place in places {
      0 <= place < end
        and ranking.is_job(order[place])
        and queue[j] == ranking.job(order[place])
        and every i in 0..j { places[i] < place }
    })
    and every place in 0..end {
      if ranking.is_job(order[place]) { queue.has(ranking.job(order[place])) }
    }
}

proof fn queue_is_fair(ranking: Ranking, queue: [Waiting], places: [Int], order: [Int]) {
  require is_walk(ranking.tree, order), lists_jobs(ranking, queue, places, order, order.size)
  require every node in 0..ranking.tree.size() { order.has(node) }
  claim every at, job in ranking.jobs { queue.has(job) } by {
    prove order.has(2 * ranking.groups.size + at)
  }

  claim every j, job in queue {
    ranking.jobs.has(job) and every i in 0..j { queue[i] != job }
  }

  claim every i, a in queue {
    every j, b in queue { (i < j) == goes_before(ranking.groups, ranking.week, a, b) }
  } by {
    walk_is_fair(ranking, order, places[i], places[j])
  }
}

// ## Where two jobs part

// The node whose figures are shown for a side.
spec fn Ranking.shown(self, side: Int) -> Int {
  require 0 < side < @members.size
  claim @is_sibling(result) and result != root

  if @is_job(side) { @tree.parent(side) } else { side }
}

spec fn Ranking.group_above(self, node: Int) -> Group {
  require 0 < node < @members.size

  @sibling(@tree.parent(node)).group
}

spec fn Ranking.count_above(self, node: Int) -> Int {
  require 0 <= node < @members.size

  if node == root { 0 } else { fair_order.depth_of(@groups, @group_above(node).id) + 1 }
}

proof fn fork_is_explained(ranking: Ranking, a: Int, a_side: Int, b: Int, b_side: Int) {
  require ranking.is_job(a), ranking.is_job(b), ranking.tree.are_siblings(a_side, b_side)
  require ranking.tree.is_within(a, a_side), ranking.tree.is_within(b, b_side)

  spec (ours, theirs) =
    (ranking.sibling(ranking.shown(a_side)), ranking.sibling(ranking.shown(b_side)))
  claim ours.has_job(ranking.groups, ranking.job(a))
  claim is_standing_of(ranking.tree.standing(ranking.shown(a_side)), ours, ranking.week)
  claim ours.parent_id() == ranking.group_above(a_side).id
  claim if ours == theirs {
    ours.is_own_jobs
      and ranking.tree.outranks(a_side, b_side)
        == fair_order.leads_in_group(ranking.job(a), ranking.job(b))
  } else {
    ranking.tree.outranks(a_side, b_side) == ours.outranks(theirs, ranking.week)
  }

  sides_are_alike(ranking, a, a_side, b, b_side)
  sibling_is_mirrored(ranking, ranking.shown(a_side))
  if a_side == a {
    job_is_mirrored(ranking, a)
    job_is_mirrored(ranking, b)
  } else {
    same_jobs(ranking, a, a_side)
  }
}

// ## More groups

proof fn more_groups_keep_ancestors(whole: Ranking, groups: [Group], id: Int, top: Int) {
  require every listed in groups { whole.groups.has(listed) }
  require fair_order.is_within(groups, id, top)
  decreases id
  claim fair_order.is_within(whole.groups, id, top)

  if id != top
      and groups.first_where(listed => listed.id == id) is some(found)
      and found.parent_id is some(parent) {
    more_groups_keep_ancestors(whole, groups, parent, top)
  }
}

proof fn more_groups_keep_order(whole: Ranking, groups: [Group], a: Waiting, b: Waiting) {
  require every listed in groups { whole.groups.has(listed) }
  claim if goes_before(groups, whole.week, a, b) { goes_before(whole.groups, whole.week, a, b) }

  prove every winner: Sibling {
    every loser: Sibling {
      if fair_order.decides(groups, whole.week, a, winner, b, loser) {
        fair_order.decides(whole.groups, whole.week, a, winner, b, loser)
      }
    }
  } by {
    if not winner.is_own_jobs {
      more_groups_keep_ancestors(whole, groups, a.group_id, winner.group.id)
    }

    // Likewise for the loser. Nothing else in `decides` depends on the other groups.
    if not loser.is_own_jobs {
      more_groups_keep_ancestors(whole, groups, b.group_id, loser.group.id)
    }
  }
}

proof fn explained_job_goes_before(whole: Ranking, groups: [Group], a: Waiting, b: Waiting) {
  require every listed in groups { whole.groups.has(listed) }
  claim every found: Separation {
    if found.explains(groups, whole.week, a, b) { goes_before(whole.groups, whole.week, a, b) }
  } by {
    more_groups_keep_order(whole, groups, a, b)
  }
}

proof fn first_job_shows_winner(
  ranking: Ranking,
  a: Waiting,
  winner: Sibling,
  b: Waiting,
  loser: Sibling,
) {
  spec (groups, week) = (ranking.groups, ranking.week)

  require are_siblings(groups, winner, loser), winner.has_job(groups, a), loser.has_job(groups, b)
  require not goes_before(groups, week, b, a)

  claim winner.outranks(loser, week)

  prove not fair_order.decides(groups, week, b, loser, a, winner)
  same_winner(ranking, ranking.node_of(winner), ranking.node_of(loser))
}

// ## Other marks

// Jobs of different groups part at two siblings, and a sibling only asks which group a job is in.
proof fn only_groups_decide(
  groups: [Group],
  week: Week,
  a: Waiting,
  b: Waiting,
  like_a: Waiting,
  like_b: Waiting,
) {
  require a.group_id != b.group_id, like_a.group_id == a.group_id, like_b.group_id == b.group_id
  claim if goes_before(groups, week, a, b) { goes_before(groups, week, like_a, like_b) }
}
