// Searches two jobs' histories for the point that their comparison is about.
import ./history { History }
import ./timeline { Instant }

// Only `Occasion.new` can make or change one, so its claims are true of each.
pub type Occasion {
  pub readonly when: Instant,
  pub readonly waited_together: Bool,

  // Whether that queue ended with each job's start.
  pub readonly a_started: Bool,
  pub readonly b_started: Bool,
}

// Standings move on, so go back to the last queue that had both jobs, if there was one.
pub fn Occasion.new(a: History, b: History, now: Instant) -> Occasion {
  // No later queue had both.
  claim every revision: Int {
    if revision <= now.revision and a.was_waiting(revision) and b.was_waiting(revision) {
      result.waited_together and revision <= result.when.revision
    }
  }

  claim if result.waited_together {
    a.was_waiting(result.when.revision)
      and b.was_waiting(result.when.revision)
      and (result.when == now or a.left_just_after(result.when) or b.left_just_after(result.when))
  }

  claim result.a_started == (result.waited_together and a.started_just_after(result.when))
  claim result.b_started == (result.waited_together and b.started_just_after(result.when))

  var a_count = a.waits.size, b_count = b.waits.size
  while a_count > 0 and b_count > 0 {
    // No queue had both jobs during any wait that has been passed over.
    invariant every i, ours in a.waits {
      every j, theirs in b.waits {
        if i >= a_count or j >= b_count { not ours.overlaps(theirs, now) }
      }
    }

    (a_wait, b_wait) = (a.waits[a_count - 1], b.waits[b_count - 1])
    parted = min(a_wait.departure() else now, b_wait.departure() else now)
    if max(a_wait.joined_revision, b_wait.joined_revision) <= parted.revision {
      return Occasion {
        when: parted,
        waited_together: true,
        a_started: a_wait.ended_in_start and a_wait.departure() == parted,
        b_started: b_wait.ended_in_start and b_wait.departure() == parted,
      }
    }

    // The later of the two waits began after all of the other job's had ended.
    if a_wait.joined_revision > b_wait.joined_revision { a_count -= 1 } else { b_count -= 1 }
  }

  newer = if a.job.arrived_revision < b.job.arrived_revision { b.job } else { a.job }
  Occasion { when: newer.arrival(), waited_together: false, a_started: false, b_started: false }
}
