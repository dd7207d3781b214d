// The routes by which the scheduler reports its jobs.
import error
import format
import json { Json }
import server/db { Tx }
import server/http { Created, SignedIn }
import server/verbs { Verbs }
import ./access { Caller, Scheduler }
import ./group { TooMuchHeld }
import ./history
import ./job { Figures, Job, JobId, JobView, Run }
import ./timeline { Turn }
import ./totals
import ./usage { Charge, TooManyMinutes }

// A job's id and run make each of these safe to repeat at any time, with no idempotency key.
pub fn add_routes(edit router: http.Router<Caller>) {
  router.query("GET /jobs/:id", show_job)
  router.change("POST /jobs", submit_job, key: :ignored)
  router.change("POST /jobs/:id/start", start_job, key: :ignored)
  router.change("POST /jobs/:id/requeue", requeue_job, key: :ignored)
  router.change("POST /jobs/:id/cancel", cancel_job, key: :ignored)
  router.change("POST /jobs/:id/finish", finish_job, key: :ignored)
}

fn show_job(_: SignedIn<Caller>, edit tx: Tx, id: JobId) -> JobView { job.find(edit tx, id).view() }

data Submission is Json { id: JobId, group_id: Int, figures: format.Flat<Figures> }

fn submit_job(scheduler: Scheduler, edit tx: Tx, sent: Submission) -> Created<JobView> {
  // A scheduler that gets 201 can count on the job that it described being queued or running.
  claim if succeeds { result.value.state is :waiting | :running }
  claim if succeeds {
    result.value.group_id == sent.group_id
      and result.value.processors == sent.figures.value.processors
      and result.value.time_limit_minutes == sent.figures.value.time_limit_minutes
  }

  turn = access.begin_write(edit tx, scheduler.caller)
  figures = sent.figures.value
  known = find_or_add(scheduler, edit tx, turn, sent.id, sent.group_id, figures)

  // A new job that reuses an id can't be told from a late repeat, so both are refused.
  known.check_not_ended()
  check_group(known, sent.group_id)
  if known.figures != figures {
    fail error.conflict("That job was submitted with other figures.", code: "other_figures")
  }

  Created(known.view())
}

fn find_or_add(
  scheduler: Scheduler,
  edit tx: Tx,
  turn: Turn,
  id: JobId,
  group_id: Int,
  figures: Figures,
) -> Job {
  if tx.find<Job>(access.jobs(), id) is some(known) { return known }

  new = Job(id, group.find(edit tx, group_id).id, figures, turn)
  tx.insert(access.jobs_to_change(scheduler, turn), new)
  new
}

fn check_group(known: Job, group_id: Int) {
  if known.group_id != group_id {
    fail error.conflict("That job belongs to another group.", code: "other_group")
  }
}

data Reported { run: Run? }
Reported is http.Query { null_is_none = false }

// Past run 1, a report with no run could be a late one or a new one.
fn Reported.run_of(self, known: Job) -> Run {
  if @run is some(run) { return run }
  if known.run > 1 {
    fail error.conflict("That job has gone back, so give ?run= too.", code: "run_needed")
  }

  1
}

spec fn Reported.is_before(self, present: Int) -> Bool { @run is some(run) and run < present }

fn start_job(scheduler: Scheduler, edit tx: Tx, id: JobId, reported: Reported) -> JobView {
  // A start that gets 200 has counted, unless it said that it was for an earlier run.
  claim if succeeds {
    result.started_at is not none or reported.is_before(result.run)
  }

  claim after totals.move_hold(_, _, was, changed) returned _ { save(_, _, _, was, changed) called }

  turn = access.begin_write(edit tx, scheduler.caller)
  known = job.find(edit tx, id)
  started = known.started(reported.run_of(known), turn)

  // Its hold is the last thing that a start can be refused for.
  totals.move_hold(edit tx, turn, known, started) catch TooMuchHeld(_) {
    fail error.conflict("The cluster would hold too many minutes.", code: "too_much_held")
  }

  save(scheduler, edit tx, turn, known, started)
  started.view()
}

fn requeue_job(scheduler: Scheduler, edit tx: Tx, id: JobId, reported: Reported) -> JobView {
  // A requeue that gets 200 leaves the job waiting, unless it said that it was for an earlier run.
  claim if succeeds { result.state == :waiting or reported.is_before(result.run) }

  turn = access.begin_write(edit tx, scheduler.caller)
  known = job.find(edit tx, id)
  run = reported.run_of(known)
  requeued = known.requeued(run, turn)

  // A requeue for an earlier run ends nothing.
  if run == known.run { end_run(scheduler, edit tx, turn, known, requeued) }
  requeued.view()
}

// Ends the run's hold, keeps its wait, and puts the job back in the queue.
fn end_run(scheduler: Scheduler, edit tx: Tx, turn: Turn, known: Job, requeued: Job) {
  claim after totals.move_hold(_, _, was, changed) returned _ { save(_, _, _, was, changed) called }

  totals.move_hold(edit tx, turn, known, requeued) catch TooMuchHeld(_) {
    panic("a hold can always end")
  }

  history.keep_wait(edit tx, turn, known)
  save(scheduler, edit tx, turn, known, requeued)
}

fn cancel_job(scheduler: Scheduler, edit tx: Tx, id: JobId) -> JobView {
  turn = access.begin_write(edit tx, scheduler.caller)
  known = job.find(edit tx, id)
  canceled = known.canceled(turn)
  save(scheduler, edit tx, turn, known, canceled)
  canceled.view()
}

// A charge is final, so a wild figure is better refused.
type JobMinutes = Int where 0 <= it <= job.max_minutes_per_job

data Finish is Json { group_id: Int, processor_minutes: JobMinutes, finished_at: Moment }

// How far the scheduler's clock may be ahead of the database's.
const max_clock_skew = 5m

fn Finish.charge(self, now: Moment) -> Charge {
  claim if succeeds { result.minutes == @processor_minutes }

  // A job is charged to the week that it finished in, or to the present one if that's earlier. So
  // no later reader can be in an earlier week than the use that it reads.
  claim if succeeds {
    result.week == min(usage.week_of(@finished_at), usage.week_of(now))
  }

  claim if Moment.epoch() <= @finished_at <= now { succeeds }

  if not Moment.epoch() <= @finished_at <= now + max_clock_skew {
    fail error.bad_request("finished_at must be between 1970 and now.", code: "bad_finish_time")
  }

  Charge { minutes: @processor_minutes, week: usage.week_of(min(@finished_at, now)) }
}

fn finish_job(scheduler: Scheduler, edit tx: Tx, id: JobId, sent: Finish) -> JobView {
  claim after totals.charge(_, _, was, changed, _) returned _ { save(_, _, _, was, changed) called }

  turn = access.begin_write(edit tx, scheduler.caller)
  charge = sent.charge(turn.at)
  known = find_or_add(scheduler, edit tx, turn, id, sent.group_id, Figures {})
  check_group(known, sent.group_id)
  if known.state == :finished {
    if known.minutes == sent.processor_minutes and known.finished_at == sent.finished_at {
      return known.view()
    }

    fail error.conflict("That job has finished, with other figures.", code: "already_finished")
  }

  finished = known.finished(charge.minutes, sent.finished_at, turn)
  totals.charge(edit tx, turn, known, finished, charge) catch TooManyMinutes(_) {
    fail error.conflict("The cluster's total would be too large.", code: "too_many_minutes")
  }

  save(scheduler, edit tx, turn, known, finished)
  finished.view()
}

// This saves only the job's own row. The claims in main.stet see that its groups keep in step.
fn save(scheduler: Scheduler, edit tx: Tx, turn: Turn, known: Job, changed: Job) {
  tx.save(access.jobs_to_change(scheduler, turn), known, changed)
}
