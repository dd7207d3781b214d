// The route that says why one job goes before another.
import error
import json { Json }
import server/db { Tx }
import server/http { SignedIn }
import server/verbs { Verbs }
import ./group
import ./job { Job, JobId, JobView }
import ./ranking { Branch, Separation, Waiting }
import ./timeline { Instant }
import ./usage
import ./standing

pub fn add_routes(edit router: http.Router<Text>) { router.query("GET /comparison", compare) }

data Pair is http.Query { a: JobId, b: JobId }

type Reason = less_use_per_share | more_shares | older_sibling | submitted_first

data Level { depth: Int, within_id: Int, within_name: Text }

// A job, and the sibling that stood for it at the level that separated the two.
data Side {
  job: JobView,
  group_id: Int,
  group_name: Text,
  own_jobs_only: Bool,
  shares: Int,
  faded_minutes: F64,
}

data Comparison {
  explanation: Text,
  ahead: Text,
  reason: Reason,
  level: Level,
  as_of: Moment,
  a: Side,
  b: Side,
}

Comparison is Json { writes_null = true }

fn compare(_: SignedIn<Text>, edit tx: Tx, pair: Pair) -> Comparison {
  if pair.a == pair.b {
    fail error.bad_request("Name two different jobs.", code: "same_job")
  }

  (a, b) = (job.find(edit tx, pair.a), job.find(edit tx, pair.b))
  when = timeline.now(edit tx)
  found = separate(edit tx, a, b, when)
  Comparison {
    explanation: explain(found),
    ahead: found.ahead.job_id,
    reason: reason_for(found),
    level: Level { depth: found.depth, within_id: found.within.id, within_name: found.within.name },
    as_of: when.at,
    a: side_of(a, found),
    b: side_of(b, found),
  }
}

fn separate(edit tx: Tx, a: Job, b: Job, when: Instant) -> Separation {
  var groups = group.lineage(edit tx, a.group_id) + group.lineage(edit tx, b.group_id)
  groups.sort_by_int(listed => listed.id)
  groups.dedup()

  if a.arrived_revision < b.arrived_revision {
    ranking.separate(groups, as_waiting(a), as_waiting(b), when.week())
  } else {
    ranking.separate(groups, as_waiting(b), as_waiting(a), when.week())
  }
}

fn as_waiting(known: Job) -> Waiting { Waiting { id: known.id, group_id: known.group_id } }

fn side_of(shown: Job, found: Separation) -> Side {
  branch = if shown.id == found.ahead.job_id { found.ahead } else { found.behind }
  Side {
    job: shown.view(),
    group_id: branch.group.id,
    group_name: branch.group.name,
    own_jobs_only: branch.is_own_jobs,
    shares: branch.standing.shares,
    faded_minutes: usage.in_minutes(branch.standing.ticks),
  }
}

fn reason_for(found: Separation) -> Reason {
  if found.ahead.is_own_jobs and found.behind.is_own_jobs { return :submitted_first }

  match standing.ground(found.ahead.standing, found.behind.standing) {
    :less_use_per_share => :less_use_per_share
    :more_shares => :more_shares
    :older => :older_sibling
  }
}

fn explain(found: Separation) -> Text {
  (ahead, behind) = (describe(found.ahead), describe(found.behind))
  tie = "{ahead} and {behind} had used the same for their shares"
  cause = match reason_for(found) {
    :less_use_per_share => "{ahead} had used less per share than {behind}"
    :more_shares => "{tie}, and a tie goes to more shares"
    :older_sibling => "{tie}, and between equal shares a tie goes to the older"
    :submitted_first => "both are that group's own jobs, and it was submitted first"
  }

  "Job {found.ahead.job_id} ranked ahead of job {found.behind.job_id} at level {found.depth}, "
    + "within {found.within.name}: {cause}."
}

fn describe(branch: Branch) -> Text {
  name = if branch.is_own_jobs { "{branch.group.name}'s own jobs" } else { "{branch.group.name}" }
  minutes = usage.in_minutes(branch.standing.ticks).to_fixed(2)
  "{name} ({minutes} faded minutes on {branch.standing.shares.with_noun("share", "shares")})"
}
