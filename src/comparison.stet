// The route that says why one job goes before another, and its reply.
import error
import json { Json }
import server/db { Tx }
import server/http { SignedIn }
import server/verbs { Verbs }
import ./access { Caller }
import ./explanation { Reason, explain, reason_for }
import ./group { Group }
import ./history
import ./job { Job, JobId, JobView }
import ./marks
import ./midnight
import ./occasion { Occasion }
import ./ranking { Branch, Separation, Waiting }
import ./timeline
import ./usage

pub fn add_routes(edit router: http.Router<Caller>) { router.query("GET /comparison", compare) }

data Pair is http.Query { a: JobId, b: JobId }

data Level { depth: Int, within_id: Int, within_name: Text }

// A job, and the sibling that stood for it at the level that separated the two.
data Side {
  job: JobView,
  group_id: Int,
  group_name: Text,
  own_jobs_only: Bool,
  shares: Int,
  faded_minutes: F64,
  held_minutes: Int,
}

data Comparison {
  explanation: Text,
  ahead: Text?,
  reason: Reason,
  level: Level,
  started_out_of_turn: Bool,
  as_of: Moment,
  a: Side,
  b: Side,
}

Comparison is Json { writes_null = true }

fn compare(_: SignedIn<Caller>, edit tx: Tx, pair: Pair) -> Comparison {
  if pair.a == pair.b {
    fail error.bad_request("Name two different jobs.", code: "same_job")
  }

  (a, b) = (job.find(edit tx, pair.a), job.find(edit tx, pair.b))
  now = timeline.now(edit tx)
  occasion = Occasion(history.of(edit tx, a), history.of(edit tx, b), now)
  revision = occasion.when.revision
  as_of = midnight.as_of(edit tx, occasion.when, max(a.arrived_revision, b.arrived_revision), now)

  var above = group.lineage(edit tx, a.group_id) + group.lineage(edit tx, b.group_id)
  above.sort_by_int(listed => listed.id)
  above.dedup()

  Comparison(
    Compared { job: a, was_urgent: marks.was_urgent(edit tx, a, revision) },
    Compared { job: b, was_urgent: marks.was_urgent(edit tx, b, revision) },
    group.as_of(edit tx, above, revision),
    occasion,
    as_of,
  )
}

// A job as it is now, and the mark that it had on the occasion that's explained.
data Compared { job: Job, was_urgent: Bool }

spec fn Side.shows(self, branch: Branch) -> Bool {
  @job.id == branch.job_id
    and (@group_id, @group_name) == (branch.group.id, branch.group.name)
    and @own_jobs_only == branch.is_own_jobs
    and @shares == branch.standing.shares
    and @held_minutes == branch.standing.held_minutes
    and identical(@faded_minutes, usage.in_minutes(branch.standing.ticks))
}

spec fn Comparison.reports(self, found: Separation, first: Side, second: Side) -> Bool {
  first.shows(found.ahead)
    and second.shows(found.behind)
    and (@level.depth, @level.within_id, @level.within_name)
      == (found.depth, found.within.id, found.within.name)
    and @reason.is_true_of(found.ahead, found.behind)
    and if @reason == :never_waited_together { @ahead is none } else { @ahead == first.job.id }
}

// `groups` has those above the two jobs, as they were on that occasion. Their use is faded to
// the week of `as_of`.
fn Comparison.new(
  a: Compared,
  b: Compared,
  groups: [Group],
  occasion: Occasion,
  as_of: Moment,
) -> Comparison {
  require a.job.id != b.job.id
  spec job_a = as_waiting(a)
  spec job_b = as_waiting(b)
  spec week = usage.week_of(as_of)
  claim result.as_of == as_of
  claim (result.reason != :never_waited_together) == occasion.waited_together
  claim if result.ahead == a.job.id { result.started_out_of_turn == occasion.b_started }
  claim if result.ahead == b.job.id { result.started_out_of_turn == occasion.a_started }
  claim if result.started_out_of_turn { occasion.a_started or occasion.b_started }

  // Its level, sides, winner and reason are true of those groups in that week.
  claim any found: Separation {
    (found.explains(groups, week, job_a, job_b) and result.reports(found, result.a, result.b))
      or (found.explains(groups, week, job_b, job_a) and result.reports(found, result.b, result.a))
  }

  Occasion { waited_together, a_started, b_started, .. } = occasion
  (older, newer) = if a.job.arrived_revision < b.job.arrived_revision { (a, b) } else { (b, a) }
  found = ranking.separate(groups, as_waiting(older), as_waiting(newer), usage.week_of(as_of))

  started_out_of_turn = if found.behind.job_id == a.job.id { a_started } else { b_started }
  reason = if waited_together { reason_for(found) } else { Reason.never_waited_together }
  Comparison {
    explanation: explain(found, reason, started_out_of_turn),
    ahead: if waited_together { found.ahead.job_id } else { none },
    reason,
    level: Level { depth: found.depth, within_id: found.within.id, within_name: found.within.name },
    started_out_of_turn,
    as_of,
    a: side_of(a.job, found),
    b: side_of(b.job, found),
  }
}

fn as_waiting(compared: Compared) -> Waiting {
  Job { id, group_id, arrived_revision, .. } = compared.job
  Waiting { id, group_id, arrived_revision, urgent: compared.was_urgent }
}

fn side_of(shown: Job, found: Separation) -> Side {
  branch = if shown.id == found.ahead.job_id { found.ahead } else { found.behind }
  Side {
    job: shown.view(),
    group_id: branch.group.id,
    group_name: branch.group.name,
    own_jobs_only: branch.is_own_jobs,
    shares: branch.standing.shares,
    faded_minutes: usage.in_minutes(branch.standing.ticks),
    held_minutes: branch.standing.held_minutes,
  }
}
