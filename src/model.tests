// A slow, plain version of the service, which shares no code with it. It keeps no totals, and works
// everything out from the lists of jobs, with no rounding.
import json { Json }

// Groups are known by their positions, and the root is 0.
pub data Group { parent: Int?, shares: Int, own_shares: Int = 1 }

pub data Job {
  id: Text,
  submitted: Int,
  group: Int,
  asked_minutes: Int,
  run: Int = 1,
  urgent: Bool = false,
}

pub data Finished { group: Int, minutes: Int, week: Int }

pub data Model {
  groups: List<Group> = [Group { parent: none, shares: 1 }],
  waiting: List<Job> = [],
  running: List<Job> = [],
  finished: List<Finished> = [],
  week: Int = 2,  // A job may be posted two weeks late.

  // Each pair, older first, keeps its verdict from the last queue that had both jobs.
  last_verdicts: Map<(Text, Text), Verdict> = Map(),
}

fn Model.path(self, group: Int) -> List<Int> {
  parent = @groups[group].parent else return [group]
  @path(parent) + [group]
}

pub fn Model.minutes_beneath(self, group: Int) -> Int {
  @finished.filter(job => @path(job.group).has(group)).sum(job => job.minutes)
}

pub fn Model.held_beneath(self, group: Int) -> Int {
  @running.filter(job => @path(job.group).has(group)).sum(job => job.asked_minutes)
}

// `used` doubles with each later week, which comes to the same as halving the earlier ones. It
// includes `held`, at this week's weight.
data Sibling { used: Int, held: Int, shares: Int, group: Int, is_own: Bool }

// Past the end of a path, the sibling is its last group's own jobs.
fn Model.sibling(self, path: [Int], depth: Int) -> Sibling {
  is_own = depth == path.size
  group = path[if is_own { depth - 1 } else { depth }]
  jobs =
    @finished.filter(job => if is_own { job.group == group } else { @path(job.group).has(group) })
  own_held = @running.filter(job => job.group == group).sum(job => job.asked_minutes)
  held = if is_own { own_held } else { @held_beneath(group) }
  Sibling {
    used: jobs.sum(job => job.minutes * 2.pow(job.week)) + held * 2.pow(@week),
    held,
    shares: if is_own { @groups[group].own_shares } else { @groups[group].shares },
    group,
    is_own,
  }
}

// These have the fields of a comparison's reply, in which the root's id is 1.
pub data Verdict is Json {
  ahead: Text,
  reason: Text,
  level: Level,
  a: Side,
  b: Side,
  started_out_of_turn: Bool,
}

pub data Level { depth: Int, within_id: Int }

pub data Side {
  group_id: Int,
  own_jobs_only: Bool,
  shares: Int,
  faded_minutes: F64,
  held_minutes: Int,
}

fn Model.side(self, sibling: Sibling) -> Side {
  Side {
    group_id: sibling.group + 1,
    own_jobs_only: sibling.is_own,
    shares: sibling.shares,
    faded_minutes: F64(sibling.used) / F64(2.pow(@week)) - F64(sibling.held),
    held_minutes: sibling.held,
  }
}

fn reason(x: Sibling, y: Sibling) -> Text {
  if x == y { return "submitted_first" }
  if x.used * y.shares != y.used * x.shares { return "less_use_per_share" }
  if x.shares != y.shares { "more_shares" } else { "older_sibling" }
}

// The newer job is `a`.
pub fn Model.verdict(self, older: Job, newer: Job) -> Verdict {
  (old_path, new_path) = (@path(older.group), @path(newer.group))
  depth = old_path.count(group => new_path.has(group))
  (x, y) = (@sibling(old_path, depth), @sibling(new_path, depth))
  by_mark = older.group == newer.group and older.urgent != newer.urgent
  older_wins = if by_mark {
    older.urgent
  } else {
    (x.used * y.shares, -x.shares, x.group) <= (y.used * x.shares, -y.shares, y.group)
  }

  Verdict {
    ahead: if older_wins { older.id } else { newer.id },
    reason: if by_mark { "urgent" } else { reason(x, y) },
    level: Level { depth, within_id: old_path[depth - 1] + 1 },
    a: @side(y),
    b: @side(x),
    started_out_of_turn: false,
  }
}

pub fn Model.queue_order(self) -> Text {
  var queue = List<Job>()
  for job in @waiting {
    queue.insert(queue.count(older => @verdict(older, job).ahead == older.id), job)
  }

  queue.map(job => copy job.id).join(" ")
}

pub fn Model.note_verdicts(edit self) {
  for at, newer in @waiting {
    for older in @waiting[..at] {
      @last_verdicts[(older.id, newer.id)] = @verdict(older, newer)
    }
  }
}

// These two take a position in `waiting` or `running`, and return the job as it was there.
pub fn Model.start(edit self, at: Int) -> Job {
  job = @waiting.remove(at)
  for other in @waiting {
    pair = if other.submitted < job.submitted { (other.id, job.id) } else { (job.id, other.id) }
    edit verdict = @last_verdicts[pair]
    verdict.started_out_of_turn = verdict.ahead != job.id
  }

  @running.push(job)
  job
}

pub fn Model.requeue(edit self, at: Int) -> Job {
  job = @running.remove(at)
  @waiting.push(Job { ..job, run: job.run + 1 })
  @waiting.sort_by(listed => listed.submitted)
  job
}

// A requeue has overtaken this waiting job's start, so the job never leaves the queue in that run.
pub fn Model.skip_run(edit self, at: Int) -> Job {
  job = @waiting[at]
  @waiting[at].run += 1
  job
}
