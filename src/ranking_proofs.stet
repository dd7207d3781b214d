// Why the tree's order is the fair order of groups and jobs. None of this is built into the
// program.
part of ranking

// ## The nodes

spec fn is_listing(groups: [Group], jobs: [Waiting]) -> Bool {
  groups.size > 0
    and (every j, listed in groups {
      listed.id > 0
        and (listed.parent_id is none) == (j == 0)
        and every i in 0..j { groups[i].id < listed.id }
    })
    and every j, job in jobs {
      every i in 0..j { jobs[i].arrived_revision < job.arrived_revision }
    }
}

// Each group has two nodes in a row, and the jobs' nodes follow them all.
spec fn is_numbered(member: Member, node: Int, group_count: Int, job_count: Int) -> Bool {
  match member {
    :group(at) => at < group_count and node == 2 * at
    :own_jobs(at) => at < group_count and node == 2 * at + 1
    :job(at) => at < job_count and node == 2 * group_count + at
  }
}

spec fn is_standing_of(standing: Standing, sibling: Sibling, week: Week) -> Bool {
  standing.ticks == sibling.ticks(week) and standing.shares == sibling.shares()
}

// True if each node so far has the parent and the standing of what it stands for.
spec fn mirrors(
  tree: Tree,
  members: [Member],
  groups: [Group],
  jobs: [Waiting],
  week: Week,
) -> Bool {
  tree.size() == members.size
    and (every node, member in members { is_numbered(member, node, groups.size, jobs.size) })
    and every node in 1..members.size {
      (above, standing) = (members[tree.parent(node)], tree.standing(node))
      match members[node] {
        :group(at) => above is :group(parent)
          and groups[at].parent_id == groups[parent].id
          and is_standing_of(standing, Sibling { group: groups[at], is_own_jobs: false }, week)
        :own_jobs(at) => above == :group(at)
          and is_standing_of(standing, Sibling { group: groups[at], is_own_jobs: true }, week)
        :job(at) => above is :own_jobs(owner)
          and groups[owner].id == jobs[at].group_id
          and standing == job_standing
      }
    }
}
