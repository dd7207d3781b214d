// The route that says why one job goes before another.
import error
import json { Json }
import server/db { Tx }
import server/http { SignedIn }
import server/verbs { Verbs }
import ./access { Caller }
import ./group { Group }
import ./history { History }
import ./job { Job, JobId, JobView }
import ./marks
import ./queue_notes
import ./ranking { Branch, Separation, Waiting }
import ./timeline { Instant }
import ./usage
import ./standing { Standing }

pub fn add_routes(edit router: http.Router<Caller>) { router.query("GET /comparison", compare) }

data Pair is http.Query { a: JobId, b: JobId }

type Reason =
  | less_use_per_share
  | more_shares
  | older_sibling
  | urgent
  | submitted_first
  | never_waited_together

data Level { depth: Int, within_id: Int, within_name: Text }

// A job, and the sibling that stood for it at the level that separated the two.
data Side {
  job: JobView,
  group_id: Int,
  group_name: Text,
  own_jobs_only: Bool,
  shares: Int,
  faded_minutes: F64,
  held_minutes: Int,
}

data Comparison {
  explanation: Text,
  ahead: Text?,
  reason: Reason,
  level: Level,
  started_out_of_turn: Bool,
  as_of: Moment,
  a: Side,
  b: Side,
}

Comparison is Json { writes_null = true }

fn compare(_: SignedIn<Caller>, edit tx: Tx, pair: Pair) -> Comparison {
  if pair.a == pair.b {
    fail error.bad_request("Name two different jobs.", code: "same_job")
  }

  (a, b) = (job.find(edit tx, pair.a), job.find(edit tx, pair.b))
  now = timeline.now(edit tx)
  var occasion = Occasion(history.of(edit tx, a), history.of(edit tx, b), now)
  revision = occasion.when.revision

  // While one of them was leaving, a queue may have shown both in a later week.
  both_arrived = max(a.arrived_revision, b.arrived_revision)
  if revision < now.revision
      and queue_notes.last_between(edit tx, both_arrived, revision) is some(noted)
      and noted.week() > occasion.when.week() {
    occasion.when.at = noted.at
  }

  var above = group.lineage(edit tx, a.group_id) + group.lineage(edit tx, b.group_id)
  above.sort_by_int(listed => listed.id)
  above.dedup()

  Comparison(
    Compared { job: a, was_urgent: marks.was_urgent(edit tx, a, revision) },
    Compared { job: b, was_urgent: marks.was_urgent(edit tx, b, revision) },
    group.as_of(edit tx, above, revision),
    occasion,
  )
}

// A job as it is now, and the mark that it had on the occasion that's explained.
data Compared { job: Job, was_urgent: Bool }

// The point in history that a comparison is about.
data Occasion {
  when: Instant,
  waited_together: Bool,

  // Whether that queue ended with each job's start.
  a_started: Bool,
  b_started: Bool,
}

// Standings move on, so go back to the last queue that had both jobs, if there was one.
fn Occasion.new(a: History, b: History, now: Instant) -> Occasion {
  // No later queue had both.
  claim every revision: Int {
    if revision <= now.revision and a.was_waiting(revision) and b.was_waiting(revision) {
      result.waited_together and revision <= result.when.revision
    }
  }

  claim if result.waited_together {
    a.was_waiting(result.when.revision)
      and b.was_waiting(result.when.revision)
      and (result.when == now or a.left_just_after(result.when) or b.left_just_after(result.when))
  }

  claim result.a_started == (result.waited_together and a.started_just_after(result.when))
  claim result.b_started == (result.waited_together and b.started_just_after(result.when))

  var a_count = a.waits.size, b_count = b.waits.size
  while a_count > 0 and b_count > 0 {
    // No queue had both jobs during any wait that has been passed over.
    invariant every i, ours in a.waits {
      every j, theirs in b.waits {
        if i >= a_count or j >= b_count { not ours.overlaps(theirs, now) }
      }
    }

    (a_wait, b_wait) = (a.waits[a_count - 1], b.waits[b_count - 1])
    parted = min(a_wait.departure() else now, b_wait.departure() else now)
    if max(a_wait.joined_revision, b_wait.joined_revision) <= parted.revision {
      return Occasion {
        when: parted,
        waited_together: true,
        a_started: a_wait.ended_in_start and a_wait.departure() == parted,
        b_started: b_wait.ended_in_start and b_wait.departure() == parted,
      }
    }

    // The later of the two waits began after all of the other job's had ended.
    if a_wait.joined_revision > b_wait.joined_revision { a_count -= 1 } else { b_count -= 1 }
  }

  newer = if a.job.arrived_revision < b.job.arrived_revision { b.job } else { a.job }
  Occasion { when: newer.arrival(), waited_together: false, a_started: false, b_started: false }
}

spec fn Side.shows(self, branch: Branch) -> Bool {
  @job.id == branch.job_id
    and (@group_id, @group_name) == (branch.group.id, branch.group.name)
    and @own_jobs_only == branch.is_own_jobs
    and @shares == branch.standing.shares
    and @held_minutes == branch.standing.held_minutes
    and identical(@faded_minutes, usage.in_minutes(branch.standing.ticks))
}

spec fn Reason.is_true_of(self, ahead: Branch, behind: Branch) -> Bool {
  (ours, theirs) = (ahead.standing, behind.standing)
  match self {
    :less_use_per_share => ours.load() * theirs.shares < theirs.load() * ours.shares
    :more_shares =>
      ours.load() * theirs.shares == theirs.load() * ours.shares and ours.shares > theirs.shares
    :older_sibling => ours.load() == theirs.load()
      and ours.shares == theirs.shares
      and ahead.group.id < behind.group.id
    :urgent =>
      ahead.is_own_jobs and behind.is_own_jobs and ahead.job_is_urgent and not behind.job_is_urgent
    :submitted_first =>
      ahead.is_own_jobs and behind.is_own_jobs and ahead.job_is_urgent == behind.job_is_urgent
    :never_waited_together => true
  }
}

spec fn Comparison.reports(self, found: Separation, first: Side, second: Side) -> Bool {
  first.shows(found.ahead)
    and second.shows(found.behind)
    and (@level.depth, @level.within_id, @level.within_name)
      == (found.depth, found.within.id, found.within.name)
    and @reason.is_true_of(found.ahead, found.behind)
    and if @reason == :never_waited_together { @ahead is none } else { @ahead == first.job.id }
}

// `groups` has those above the two jobs, as they were on that occasion.
fn Comparison.new(a: Compared, b: Compared, groups: [Group], occasion: Occasion) -> Comparison {
  require a.job.id != b.job.id
  spec job_a = as_waiting(a)
  spec job_b = as_waiting(b)
  spec week = usage.week_of(occasion.when.at)
  claim result.as_of == occasion.when.at
  claim (result.reason != :never_waited_together) == occasion.waited_together
  claim if result.ahead == a.job.id { result.started_out_of_turn == occasion.b_started }
  claim if result.ahead == b.job.id { result.started_out_of_turn == occasion.a_started }
  claim if result.started_out_of_turn { occasion.a_started or occasion.b_started }

  // Its level, sides, winner and reason are true of those groups in that week.
  claim any found: Separation {
    (found.explains(groups, week, job_a, job_b) and result.reports(found, result.a, result.b))
      or (found.explains(groups, week, job_b, job_a) and result.reports(found, result.b, result.a))
  }

  Occasion { when, waited_together, a_started, b_started } = occasion
  (older, newer) = if a.job.arrived_revision < b.job.arrived_revision { (a, b) } else { (b, a) }
  found = ranking.separate(groups, as_waiting(older), as_waiting(newer), when.week())

  started_out_of_turn = if found.behind.job_id == a.job.id { a_started } else { b_started }
  reason = if waited_together { reason_for(found) } else { Reason.never_waited_together }
  var explanation = explain(found, reason)
  if started_out_of_turn {
    explanation += " The scheduler started job {found.behind.job_id} first anyway."
  }

  Comparison {
    explanation,
    ahead: if waited_together { found.ahead.job_id } else { none },
    reason,
    level: Level { depth: found.depth, within_id: found.within.id, within_name: found.within.name },
    started_out_of_turn,
    as_of: when.at,
    a: side_of(a.job, found),
    b: side_of(b.job, found),
  }
}

fn as_waiting(compared: Compared) -> Waiting {
  Job { id, group_id, arrived_revision, .. } = compared.job
  Waiting { id, group_id, arrived_revision, urgent: compared.was_urgent }
}

fn side_of(shown: Job, found: Separation) -> Side {
  branch = if shown.id == found.ahead.job_id { found.ahead } else { found.behind }
  Side {
    job: shown.view(),
    group_id: branch.group.id,
    group_name: branch.group.name,
    own_jobs_only: branch.is_own_jobs,
    shares: branch.standing.shares,
    faded_minutes: usage.in_minutes(branch.standing.ticks),
    held_minutes: branch.standing.held_minutes,
  }
}

fn reason_for(found: Separation) -> Reason {
  if found.ahead.is_own_jobs and found.behind.is_own_jobs {
    if found.ahead.job_is_urgent != found.behind.job_is_urgent { return :urgent }
    return :submitted_first
  }

  match standing.ground(found.ahead.standing, found.behind.standing) {
    :less_use_per_share => :less_use_per_share
    :more_shares => :more_shares
    :older => :older_sibling
  }
}

fn explain(found: Separation, reason: Reason) -> Text {
  is_exact = rounding_misleads(found.ahead.standing, found.behind.standing, reason)
  (ahead, behind) = (describe(found.ahead, is_exact), describe(found.behind, is_exact))
  tie = "{ahead} and {behind} had used the same for their shares"
  place = "at level {found.depth}, within {found.within.name}"
  cause = match reason {
    :never_waited_together =>
      return "These jobs part {place}, but they were never in the queue together."
    :less_use_per_share => "{ahead} had used less per share than {behind}"
    :more_shares => "{tie}, and a tie goes to more shares"
    :older_sibling => "{tie}, and between equal shares a tie goes to the older"
    :urgent => "both are that group's own jobs, and it was marked urgent"
    :submitted_first => "both are that group's own jobs, and it was submitted first"
  }

  "Job {found.ahead.job_id} ranked ahead of job {found.behind.job_id} {place}: {cause}."
}

// True if figures with two places wouldn't bear the reason out.
fn rounding_misleads(ahead: Standing, behind: Standing, reason: Reason) -> Bool {
  ours = i128(shown_hundredths(ahead)) * behind.shares
  theirs = i128(shown_hundredths(behind)) * ahead.shares
  if reason == :less_use_per_share { ours >= theirs } else { ours != theirs }
}

fn shown_hundredths(shown: Standing) -> Int {
  usage.in_hundredths(shown.ticks) + shown.held_minutes * 100
}

fn describe(branch: Branch, is_exact: Bool) -> Text {
  name = if branch.is_own_jobs { "{branch.group.name}'s own jobs" } else { "{branch.group.name}" }
  Standing { ticks, held_minutes, shares } = branch.standing
  faded = if is_exact { usage.exact_text(ticks) } else { usage.rounded_text(ticks) }
  held = if held_minutes > 0 { " and {held_minutes} held" } else { "" }
  "{name} ({faded} faded{held} minutes on {shares.with_noun("share", "shares")})"
}
