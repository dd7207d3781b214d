// A computing job, as the scheduler has reported it.
import error
import json { Json }
import sql { Row }
import server/db { Tx }
import server/row_ids
import ./access
import ./timeline { Instant, Turn }
import ./usage { Held, Minutes }
import ./wait { Exit, Wait, no_exit }

// The scheduler's own id. It has to go in a path as it is, so it can't be "." or "..".
pub type JobId = Text
  where is_job_id(it), "must be 1 to 100 letters, digits or _-.:, and not begin with a dot"

fn is_job_id(text: Str) -> Bool {
  1 <= text.size <= 100
    and not text.starts_with(".")
    and text.bytes.all(c => c.is_letter() or c.is_digit() or c is '_' | '-' | '.' | ':')
}

// That's a million processors for a week.
pub const max_minutes_per_job = 10_000_000_000

pub type Figure = Int where 1 <= it <= max_minutes_per_job

// What a job asked for when it was submitted.
pub data Figures is Json, Row { processors: Figure? = none, time_limit_minutes: Figure? = none }
  where (processors is none) == (time_limit_minutes is none),
    "must have both processors and time_limit_minutes, or neither",
    i128(processors else 0) * (time_limit_minutes else 0) <= max_minutes_per_job,
    "processors times time_limit_minutes must be 10000000000 at most"

pub type State = waiting | running | canceled | finished
pub State is Json
pub State is Row

// A job begins a new run each time that it goes back in the queue.
pub type Run = Int where it >= 1

pub data Job is Row {
  id: Text,
  group_id: Int,
  state: State,
  figures: Figures,
  run: Run = 1,
  urgent: Bool = false,

  // The turn in which the service first heard of it.
  arrived_revision: Int,
  arrived_at: Moment,

  // The turns in which its present run began, if that wasn't its arrival, and stopped waiting.
  // Other modules read these through `wait`.
  requeued_revision: Int? = none,
  exit: Exit = no_exit,

  started_at: Moment? = none,
  finished_at: Moment? = none,
  minutes: Minutes? = none,
  charged_revision: Int? = none,
}

pub fn Job.new(id: JobId, group_id: Int, figures: Figures, turn: Turn) -> Job {
  claim not result.urgent

  Job {
    id,
    group_id,
    state: :waiting,
    figures,
    arrived_revision: turn.revision,
    arrived_at: turn.at,
  }
}

// Its present run's wait. Only the exit is stored as it is in a Wait, since a job's row already has
// its arrival and its start.
pub fn Job.wait(self) -> Wait {
  Wait {
    joined_revision: @requeued_revision else @arrived_revision,
    exit: @exit,
    ended_in_start: @started_at is not none,
  }
}

pub fn Job.held_minutes(self) -> Held {
  claim result == match (@state, @figures.processors, @figures.time_limit_minutes) {
    (:running, some(processors), some(limit)) => processors * limit
    else => 0
  }

  if @state != :running { return 0 }
  (@figures.processors else 0) * (@figures.time_limit_minutes else 0)
}

pub fn Job.started(self, run: Run, turn: Turn) -> Job {
  // A late or repeated report changes nothing.
  spec is_old = run < @run or (run == @run and @started_at is not none)
  claim succeeds == (is_old or (run == @run and @state == :waiting))
  claim if succeeds {
    result
      == if is_old {
        self
      } else {
        Job {
          ..self,
          state: :running,
          exit: Exit { revision: turn.revision, at: turn.at },
          started_at: turn.at,
        }
      }
  }

  if run > @run { fail later_run() }
  if run < @run or @started_at is not none { return self }
  if @state != :waiting { fail not_waiting() }
  Job { ..@moved_to(:running, turn), started_at: turn.at }
}

// A waiting job can go back too, since a requeue may overtake its start.
pub fn Job.requeued(self, run: Run, turn: Turn) -> Job {
  claim succeeds == (run < @run or (run == @run and @state is :waiting | :running))

  // A late or repeated report can't stop a later run.
  claim if run < @run { succeeds and result == self }
  claim if succeeds and run == @run {
    result.run == run + 1 and result.state == :waiting and result.started_at is none
  }

  // Going back costs a job neither its place nor any minutes.
  claim if succeeds {
    result.arrived_revision == @arrived_revision and result.minutes == @minutes
  }

  if run > @run { fail later_run() }
  if run < @run { return self }
  if @state is :canceled | :finished {
    fail error.conflict("That job isn't running.", code: "not_running")
  }

  Job {
    ..self,
    state: :waiting,
    run: @run + 1,
    requeued_revision: turn.revision,
    exit: no_exit,
    started_at: none,
  }
}

// A run's start and requeue come to the same in either order, and repeats of them change nothing.
pub proof fn reports_may_cross(known: Job, first: Turn, second: Turn, later: Turn) {
  require known.state == :waiting

  spec run = known.run
  claim known.requeued(run, first) returns back and back.is_settled_after(run, later)
  claim known.started(run, first) returns running
    and running.started(run, later) == running
    and running.requeued(run, second) returns back
    and back.is_settled_after(run, later)
}

// True if it's waiting in the next run, and no report of this one would move it.
spec fn Job.is_settled_after(self, run: Run, turn: Turn) -> Bool {
  @state == :waiting
    and @run == run + 1
    and (@started(run, turn) returns started and started == self)
    and (@requeued(run, turn) returns requeued and requeued == self)
}

// A running job has used some minutes, so it has to be posted as finished instead.
pub fn Job.canceled(self, turn: Turn) -> Job {
  if @state is not :waiting | :canceled { fail not_waiting() }
  @moved_to(:canceled, turn)
}

// Even a canceled job can finish, since minutes that were used have to be charged.
pub fn Job.finished(self, minutes: Minutes, finished_at: Moment, turn: Turn) -> Job {
  require @state != :finished

  Job { ..@moved_to(:finished, turn), minutes, finished_at, charged_revision: turn.revision }
}

pub fn Job.marked(self, urgent: Bool) -> Job {
  claim succeeds == (@state == :waiting or @state == :running)
  claim if succeeds { result == Job { ..self, urgent } }

  @check_not_ended()
  Job { ..self, urgent }
}

pub fn Job.check_not_ended(self) {
  if @state is :canceled | :finished {
    fail error.conflict("That job has been canceled or has finished.", code: "job_ended")
  }
}

fn Job.moved_to(self, state: State, turn: Turn) -> Job {
  if @state != :waiting { return Job { ..self, state } }
  Job { ..self, state, exit: Exit(turn) }
}

// This is just before the job's own turn, which may have charged its minutes.
pub fn Job.arrival(self) -> Instant { Instant { revision: @arrived_revision - 1, at: @arrived_at } }

fn not_waiting() -> error.Error {
  error.conflict("That job isn't waiting.", code: "not_waiting")
}

fn later_run() -> error.Error {
  error.conflict("That job hasn't reached that run.", code: "later_run")
}

pub fn find(edit tx: Tx, id: JobId) -> Job {
  tx.find<Job>(access.jobs(), id) else fail error.not_found("There's no such job.")
}

pub data JobView {
  id: Text,
  group_id: Int,
  state: State,
  run: Int,
  urgent: Bool,
  processors: Int?,
  time_limit_minutes: Int?,
  arrived_at: Moment,
  started_at: Moment?,
  finished_at: Moment?,
  processor_minutes: Minutes?,
}

pub JobView is Json { writes_null = true }

// A job is never deleted, so its id is safe to repeat.
pub JobView is row_ids.Searchable { skip id }

pub fn Job.view(self) -> JobView {
  JobView {
    id: @id,
    group_id: @group_id,
    state: @state,
    run: @run,
    urgent: @urgent,
    processors: @figures.processors,
    time_limit_minutes: @figures.time_limit_minutes,
    arrived_at: @arrived_at,
    started_at: @started_at,
    finished_at: @finished_at,
    processor_minutes: @minutes,
  }
}
