// A slow, plain version of the service, which shares no code with it. It keeps no totals, and works
// everything out from the list of finished jobs, with no rounding.

// Groups are known by their positions, and the root is 0.
pub data Group { parent: Int?, shares: Int, own_shares: Int = 1 }
pub data Job { id: Text, group: Int }
pub data Finished { group: Int, minutes: Int, week: Int }

pub data Model {
  groups: List<Group> = [Group { parent: none, shares: 1 }],
  waiting: List<Job> = [],
  finished: List<Finished> = [],
}

fn Model.path(self, group: Int) -> List<Int> {
  parent = @groups[group].parent else return [group]
  @path(parent) + [group]
}

pub fn Model.minutes_beneath(self, group: Int) -> Int {
  @finished.filter(job => @path(job.group).has(group)).sum(job => job.minutes)
}

data Sibling { used: Int, shares: Int, group: Int }

// Past the end of a path, the sibling is its last group's own jobs.
fn Model.sibling(self, path: [Int], depth: Int) -> Sibling {
  is_own = depth == path.size
  group = path[if is_own { depth - 1 } else { depth }]
  jobs =
    @finished.filter(job => if is_own { job.group == group } else { @path(job.group).has(group) })
  Sibling {
    used: jobs.sum(job => job.minutes * 2.pow(job.week)),
    shares: if is_own { @groups[group].own_shares } else { @groups[group].shares },
    group,
  }
}

pub data Verdict { ahead: Text, depth: Int }

pub fn Model.verdict(self, older: Job, newer: Job) -> Verdict {
  (old_path, new_path) = (@path(older.group), @path(newer.group))
  depth = old_path.count(group => new_path.has(group))
  (x, y) = (@sibling(old_path, depth), @sibling(new_path, depth))
  older_wins = (x.used * y.shares, -x.shares, x.group) <= (y.used * x.shares, -y.shares, y.group)
  Verdict { ahead: if older_wins { older.id } else { newer.id }, depth }
}

pub fn Model.queue_order(self) -> Text {
  var queue = List<Job>()
  for job in @waiting {
    queue.insert(queue.count(older => @verdict(older, job).ahead == older.id), job)
  }

  queue.map(job => copy job.id).join(" ")
}
