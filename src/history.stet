// When a job has been in the queue. It waits once in each of its runs. If a requeue overtakes its
// start, one wait ends in the turn that the next begins, so there's no queue without the job.
import sql { Row }
import server/db { Tx }
import ./access
import ./job { Job }
import ./timeline { Instant, Turn }

// The turn in which a job joined the queue, and the one in which it left. They're the same for a
// job that was first heard of by its finish.
pub data Wait is Row {
  joined_revision: Int,
  left_revision: Int?,
  left_at: Moment?,
  ended_in_start: Bool,
}
  where (left_revision is none) == (left_at is none),
    not (left_revision is some(left) and left < joined_revision)

// True if the job was in the queue as that revision left it.
pub spec fn Wait.covers(self, revision: Int) -> Bool {
  @joined_revision <= revision and not (@left_revision is some(left) and left <= revision)
}

pub spec fn Wait.overlaps(self, other: Wait, now: Instant) -> Bool {
  later = max(@joined_revision, other.joined_revision)
  later <= now.revision and @covers(later) and other.covers(later)
}

spec fn Wait.ends_just_after(self, instant: Instant) -> Bool {
  @left_revision is some(left) and left == instant.revision + 1 and @left_at == instant.at
}

// This is just before the turn in which it left, which may have changed its groups' figures.
pub fn Wait.departure(self) -> Instant? {
  Instant { revision: (try @left_revision) - 1, at: try @left_at }
}

fn present_wait(known: Job) -> Wait {
  Wait {
    joined_revision: known.requeued_revision else known.arrived_revision,
    left_revision: known.left_revision,
    left_at: known.left_at,
    ended_in_start: known.started_at is not none,
  }
}

// A job's own row only has the wait of its present run.
data EarlierWait is Row { job_id: Text, run: Int, wait: Wait }

// Call this as a run ends, so that the queues that it was in can still be explained.
pub fn keep_wait(edit tx: Tx, turn: Turn, known: Job) {
  wait = Wait {
    ..present_wait(known),
    left_revision: known.left_revision else turn.revision,
    left_at: known.left_at else turn.at,
  }

  tx.insert(access.waits_to_add(turn), EarlierWait { job_id: known.id, run: known.run, wait })
}

// A job and all of its waits, oldest first.
pub data History { job: Job, waits: List<Wait> }
  where every at in 1..waits.size {
    waits[at - 1].left_revision is some(left)
      and left <= waits[at].joined_revision
      and waits[at].left_revision != left
  }

pub spec fn History.was_waiting(self, revision: Int) -> Bool {
  any wait in @waits { wait.covers(revision) }
}

pub spec fn History.left_just_after(self, instant: Instant) -> Bool {
  any wait in @waits { wait.ends_just_after(instant) }
}

pub spec fn History.started_just_after(self, instant: Instant) -> Bool {
  any wait in @waits { wait.ended_in_start and wait.ends_just_after(instant) }
}

pub fn of(edit tx: Tx, known: Job) -> History {
  var waits = List<Wait>()
  if known.run > 1 {
    waits = tx.all<Wait>("""
      select joined_revision, left_revision, left_at, ended_in_start from {access.waits()}
      where job_id = {known.id} order by run
      """)
  }

  waits.push(present_wait(known))
  if waits.size != known.run { panic("each run has one wait") }
  History { job: known, waits }
}
