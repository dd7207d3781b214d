// Why one of two jobs ranked ahead, as a case and in English.
import ./ranking { Branch, Separation }
import ./standing { Standing }
import ./usage

pub type Reason =
  | less_use_per_share
  | more_shares
  | older_sibling
  | urgent
  | submitted_first
  | never_waited_together

pub spec fn Reason.is_true_of(self, ahead: Branch, behind: Branch) -> Bool {
  (ours, theirs) = (ahead.standing, behind.standing)
  match self {
    :less_use_per_share => ours.load() * theirs.shares < theirs.load() * ours.shares
    :more_shares =>
      ours.load() * theirs.shares == theirs.load() * ours.shares and ours.shares > theirs.shares
    :older_sibling => ours.load() == theirs.load()
      and ours.shares == theirs.shares
      and ahead.group.id < behind.group.id
    :urgent =>
      ahead.is_own_jobs and behind.is_own_jobs and ahead.job_is_urgent and not behind.job_is_urgent
    :submitted_first =>
      ahead.is_own_jobs and behind.is_own_jobs and ahead.job_is_urgent == behind.job_is_urgent
    :never_waited_together => true
  }
}

pub fn reason_for(found: Separation) -> Reason {
  if found.ahead.is_own_jobs and found.behind.is_own_jobs {
    if found.ahead.job_is_urgent != found.behind.job_is_urgent { return :urgent }
    return :submitted_first
  }

  match standing.ground(found.ahead.standing, found.behind.standing) {
    :less_use_per_share => :less_use_per_share
    :more_shares => :more_shares
    :older => :older_sibling
  }
}

// ## The words

pub fn explain(found: Separation, reason: Reason, started_out_of_turn: Bool) -> Text {
  ranked = explain_rank(found, reason)
  if not started_out_of_turn { return ranked }
  "{ranked} The scheduler started job {found.behind.job_id} first anyway."
}

fn explain_rank(found: Separation, reason: Reason) -> Text {
  is_exact = rounding_misleads(found.ahead.standing, found.behind.standing, reason)
  (ahead, behind) = (describe(found.ahead, is_exact), describe(found.behind, is_exact))
  tie = "{ahead} and {behind} had used the same for their shares"
  place = "at level {found.depth}, within {found.within.name}"
  cause = match reason {
    :never_waited_together =>
      return "These jobs part {place}, but they were never in the queue together."
    :less_use_per_share => "{ahead} had used less per share than {behind}"
    :more_shares => "{tie}, and a tie goes to more shares"
    :older_sibling => "{tie}, and between equal shares a tie goes to the older"
    :urgent => "both are that group's own jobs, and it was marked urgent"
    :submitted_first => "both are that group's own jobs, and it was submitted first"
  }

  "Job {found.ahead.job_id} ranked ahead of job {found.behind.job_id} {place}: {cause}."
}

// True if figures with two places wouldn't bear the reason out.
fn rounding_misleads(ahead: Standing, behind: Standing, reason: Reason) -> Bool {
  ours = i128(shown_hundredths(ahead)) * behind.shares
  theirs = i128(shown_hundredths(behind)) * ahead.shares
  if reason == :less_use_per_share { ours >= theirs } else { ours != theirs }
}

fn shown_hundredths(shown: Standing) -> Int {
  usage.in_hundredths(shown.ticks) + shown.held_minutes * 100
}

fn describe(branch: Branch, is_exact: Bool) -> Text {
  name = if branch.is_own_jobs { "{branch.group.name}'s own jobs" } else { "{branch.group.name}" }
  Standing { ticks, held_minutes, shares } = branch.standing
  faded = if is_exact { usage.exact_text(ticks) } else { usage.rounded_text(ticks) }
  held = if held_minutes > 0 { " and {held_minutes} held" } else { "" }
  "{name} ({faded} faded{held} minutes on {shares.with_noun("share", "shares")})"
}
