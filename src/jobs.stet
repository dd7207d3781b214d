// The routes by which the scheduler reports its jobs.
import error
import json { Json }
import server/db { Tx }
import server/http { Created, SignedIn }
import server/verbs { Verbs }
import ./access { Scheduler }
import ./group
import ./job { Job, JobId, JobView }
import ./timeline { Turn }

// A job's id makes each of these safe to repeat at any time, so they need no idempotency key.
pub fn add_routes(edit router: http.Router<Text>) {
  router.query("GET /jobs/:id", show_job)
  router.change("POST /jobs", submit_job, key: :ignored)
  router.change("POST /jobs/:id/start", start_job, key: :ignored)
  router.change("POST /jobs/:id/cancel", cancel_job, key: :ignored)
}

fn show_job(_: SignedIn<Text>, edit tx: Tx, id: JobId) -> JobView { job.find(edit tx, id).view() }

data Submission is Json { id: JobId, group_id: Int }

fn submit_job(scheduler: Scheduler, edit tx: Tx, sent: Submission) -> Created<JobView> {
  turn = timeline.take_turn(edit tx)
  Created(find_or_add(scheduler, edit tx, turn, sent.id, sent.group_id).view())
}

fn find_or_add(scheduler: Scheduler, edit tx: Tx, turn: Turn, id: JobId, group_id: Int) -> Job {
  if tx.find<Job>(access.jobs(), id) is some(known) {
    if known.group_id == group_id { return known }
    fail error.conflict("That job belongs to another group.", code: "other_group")
  }

  new = Job(id, group.find(edit tx, group_id).id, turn)
  tx.insert(access.jobs_to_change(scheduler, turn), new)
  new
}

fn start_job(scheduler: Scheduler, edit tx: Tx, id: JobId) -> JobView {
  turn = timeline.take_turn(edit tx)
  known = job.find(edit tx, id)
  started = known.started(turn)
  tx.save(access.jobs_to_change(scheduler, turn), known, started)
  started.view()
}

fn cancel_job(scheduler: Scheduler, edit tx: Tx, id: JobId) -> JobView {
  turn = timeline.take_turn(edit tx)
  known = job.find(edit tx, id)
  canceled = known.canceled(turn)
  tx.save(access.jobs_to_change(scheduler, turn), known, canceled)
  canceled.view()
}
