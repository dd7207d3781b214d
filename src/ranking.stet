// Puts groups and their waiting jobs in one tree. Beneath each group are its subgroups, and a node
// for its own jobs, which competes with them. The jobs themselves are beneath that node.
import json { Json }
import sql { Row }
import ./group { Group }
import ./standing { Standing }
import ./tree { Tree, root }
import ./usage { Week }

pub data Waiting is Json, Row { id: Text, group_id: Int }

// What a node stands for, with its position in the list of groups or of jobs.
type Member = group(Size) | own_jobs(Size) | job(Size)

pub type Ranking { tree: Tree, members: List<Member>, jobs: [Waiting] }

// A group's own jobs all have the same standing, so the oldest goes first.
const job_standing = Standing { ticks: 0, shares: 1 }

// Both lists go oldest first, and `groups` has every group that's above one of the jobs.
pub fn Ranking.new(groups: [Group], jobs: [Waiting], week: Week) -> Ranking {
  var ranking = Ranking { tree: Tree(), members: [:group(0)], jobs }
  var group_nodes = Map<Int, Int>(), own_nodes = Map<Int, Int>()
  for at, added in groups {
    node = match added.parent_id {
      some(parent_id) => ranking.add(group_nodes[parent_id], added.standing(week), :group(at))
      none => root
    }

    group_nodes[added.id] = node
    own_nodes[added.id] = ranking.add(node, added.own_standing(week), :own_jobs(at))
  }

  for at, job in jobs {
    _ = ranking.add(own_nodes[job.group_id], job_standing, :job(at))
  }

  ranking
}

fn Ranking.add(edit self, parent: Int, standing: Standing, member: Member) -> Int {
  @members.push(member)
  @tree.add(parent, standing)
}

pub fn Ranking.queue(self) -> List<Waiting> {
  @tree.walk()
    .filter_map(node => if @members[node] is :job(at) { some(copy @jobs[at]) } else { none })
}
