// All of the times that a job has been in the queue.
import sql { Row }
import server/db { Tx }
import ./access
import ./job { Job }
import ./timeline { Instant, Turn }
import ./wait { Exit, Wait, no_exit }

// A job's own row only has the wait of its present run.
data EarlierWait is Row { job_id: Text, run: Int, wait: Wait }

// Call this as a run ends, so that the queues that it was in can still be explained.
pub fn keep_wait(edit tx: Tx, turn: Turn, known: Job) {
  var wait = known.wait()

  // If the requeue has overtaken the run's start, the job is still waiting. This wait then ends in
  // the turn that the next begins, so there's no queue without the job, and no start to explain.
  if wait.exit == no_exit { wait.exit = Exit(turn) }

  kept = EarlierWait { job_id: known.id, run: known.run, wait }
  tx.insert(access.earlier_waits_to_add(turn), kept)
}

// A job and all of its waits, oldest first.
pub data History { job: Job, waits: List<Wait> }
  where every at in 1..waits.size { follows(waits[at], waits[at - 1]) }

// A wait may begin in the turn that the last one ended, but no two may end in the same turn.
// `Occasion.new` relies on that, since it asks just one wait whether a turn started the job.
fn follows(later: Wait, earlier: Wait) -> Bool {
  earlier.exit.revision is some(left)
    and left <= later.joined_revision
    and later.exit.revision != left
}

pub spec fn History.was_waiting(self, revision: Int) -> Bool {
  any wait in @waits { wait.covers(revision) }
}

pub spec fn History.left_just_after(self, instant: Instant) -> Bool {
  any wait in @waits { wait.ends_just_after(instant) }
}

pub spec fn History.started_just_after(self, instant: Instant) -> Bool {
  any wait in @waits { wait.ended_in_start and wait.ends_just_after(instant) }
}

pub fn of(edit tx: Tx, known: Job) -> History {
  var waits = List<Wait>()
  if known.run > 1 {
    waits = tx.all<Wait>("""
      select joined_revision, left_revision, left_at, ended_in_start from {access.earlier_waits()}
      where job_id = {known.id} order by run
      """)
  }

  waits.push(known.wait())
  if waits.size != known.run { panic("each run has one wait") }

  // allow(slow-guard): No proof can see these rows, and checking them is one more pass over them.
  History { job: known, waits }
}
