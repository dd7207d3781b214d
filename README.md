# Cluster Fair Share Tree

This service decides which of a computing cluster's waiting jobs should start next, and can tell a researcher why somebody else's job went first. It speaks HTTP, and keeps its data in Postgres.

Administrators divide the cluster into shares among groups, such as faculties, and each group's head subdivides theirs to any depth. The cluster's scheduler reports each job as it's submitted, started and finished, and asks the service for the queue.

To order the queue, the service walks down from the whole cluster, and among siblings takes first the one with the fewest faded plus held minutes per share. *Faded minutes* are a group's finished jobs' processor minutes, halved each Monday. *Held minutes* are what its running jobs asked for: each one's processors times its time limit. Of one group's own jobs, those that a head has marked *urgent* go first, and each kind goes oldest first. For any two jobs, the service names the level that separated them, even after they've run. NOTES.md has the finer rules.

## Running it

Paste this into a shell in the project's folder. It builds the service, starts it on a scratch database, and waits until it's listening. If DATABASE_URL is set, it uses that database instead, which should be empty. It needs Stet, Postgres, openssl and curl 7.82 or later.

    stet build
    export ADMIN_TOKEN=$(openssl rand -hex 16)
    DATA=$(mktemp -d) kit/bin/with-database tmp/main > server.log 2>&1 &
    curl -fs --retry 60 --retry-delay 1 --retry-all-errors -o /dev/null 127.0.0.1:8080/healthz

Then divide the cluster between two faculties, report a job that Science has finished, and submit one for each. The last two requests ask for the queue, and for the reason behind its order.

    api() { route=$1; shift; curl -sS "127.0.0.1:8080$route" -H "Authorization: Bearer $ADMIN_TOKEN" "$@"; echo; }
    api /groups --json '{"parent_id": 1, "name": "Science", "shares": 60}'
    api /groups --json '{"parent_id": 1, "name": "Arts", "shares": 40}'
    api /jobs/100/finish --json '{"group_id": 2, "processor_minutes": 900, "finished_at": "'$(date -u +%FT%TZ)'"}'
    api /jobs --json '{"id": "101", "group_id": 2}'
    api /jobs --json '{"id": "102", "group_id": 3}'
    api /queue
    api '/comparison?a=101&b=102'

The queue has job 102 and then job 101, and the last reply's `explanation` is:

> Job 102 ranked ahead of job 101 at level 1, within Cluster: Arts (0.00 faded minutes on 40 shares) had used less per share than Science (900.00 faded minutes on 60 shares).

Stop the service with `kill $!`.

### For an administrator

To run the service for real, give it an empty database on Postgres 14 or later, and start `tmp/main` with these variables set. Several copies may share a database.

| Variable | What it sets |
|-|-|
| `DATABASE_URL` | The database, as in `postgres://user:password@localhost/fairshare` |
| `ADMIN_TOKEN` | The first administrator's token, of at least 16 bytes |
| `HOST`, `PORT` | Where it listens, which is 127.0.0.1:8080 if they aren't set |
| `GROUPS_PER_HEAD` | How many groups one head may create, which is 1,000 if it isn't set |

- **A finish can't be corrected.** Posting it again with other figures gets 409, so wrong minutes stay in the totals, and count against the job's group and all those above it until they fade.
- **Replacing a head or an administrator doesn't end the headships and accounts that they gave out,** even to themselves. Look through `GET /groups` and `GET /accounts`, and change those heads and replace those tokens too.
- **Restoring a backup brings back the tokens that have been replaced since,** so replace them again. New groups can also take the ids of groups that were lost, and be charged for their jobs, so check the ids that the scheduler uses.
- **Keep the database's clock from running far ahead.** After one write, the service's time stays there until the clock catches up, and finished jobs count as posted that late. If it's a year ahead, they weigh nothing for most of that year, and the queue goes by holds and shares alone.
- **A lower `GROUPS_PER_HEAD` bounds how much one head's nesting can slow everyone.** All writes wait while a job is charged or its hold changes, at about 0.4 ms a level. So at the bottom of 1,000 nested groups, each start, requeue or finish can hold them up for 0.4 s.
- **To upgrade, have the scheduler give `?run=`, and stop every copy of the old build before you start the new one.** A build from before holds won't start on the database again, and the jobs that it left have no figures and are in run 1. Later builds still run beside the new one, but can give wrong answers. One from before marks keeps them, but ignores them in its queues and comparisons. One that refuses a waiting job's requeue can contradict its own queue at Monday midnight, and gives 500 for a comparison of a job whose requeue overtook its start.

### For a scheduler

- **A job's id must be unique for good,** even if the scheduler's counter wraps round or is reset. Submitting the id of a canceled or finished job gets 409 `job_ended`, and changes nothing. That reply is harmless if the submission was only late or repeated, but a new job needs another id.
- Submit each job with its `processors` and `time_limit_minutes`, or it holds nothing while it runs.
- **Read the queue again after each start.** Waiting jobs hold nothing, so one reading puts all of the leading group's jobs first, and a start can change which group leads.
- When a job is preempted, requeue it. That ends its hold, and it waits with its original age and its `run` one higher.
- **Give `?run=` in every start and requeue.** Once a job is past run 1, a report without it gets 409 `run_needed`, even if it's a repeat. One for an earlier run gets 200. Neither changes anything.
- A run's start and requeue may arrive in either order. A requeue that comes first leaves the job waiting in its next run, and the late start changes nothing.
- Finish a job once, with the minutes of all its runs. That goes for one that's canceled after a requeue too.

## Routes

Each route takes a bearer token, apart from `GET /healthz`. Anyone who has one may read, and administrators may do everything. Group 1 is the whole cluster. A `?` marks a field that may be left out.

| Route | Who | What it takes or gives |
|-|-|-|
| `GET /queue` | | The waiting jobs in order, or with `limit` the first few |
| `GET /comparison?a=&b=` | | Why one job ranked ahead of the other (below) |
| `GET /groups`, `/groups/:id` | | Shares, `processor_minutes`, `faded_minutes` and `held_minutes`. `parent_id` lists one group's subgroups |
| `POST /groups` | The parent's head, or one above | `parent_id`, `name`, `shares`, `own_shares?`, `head_id?` |
| `PATCH /groups/:id` | Its head, or one above | `name?`, `own_shares?` |
| | Only a head above it | `shares?`, `head_id?` |
| `GET /jobs/:id` | | Its state, `run`, `urgent`, figures and times |
| `PATCH /jobs/:id` | Its group's head, or one above | `urgent`, as true or false, while it's waiting or running |
| `POST /jobs` | Scheduler | `id`, `group_id`, and both or neither of `processors` and `time_limit_minutes` |
| `POST /jobs/:id/start?run=` | Scheduler | Takes it out of the queue, and begins its hold. `run` may only be left out in run 1 |
| `POST /jobs/:id/requeue?run=` | Scheduler | Ends that run and its hold, and puts it back in the queue |
| `POST /jobs/:id/cancel` | Scheduler | Takes it out of the queue |
| `POST /jobs/:id/finish` | Scheduler | `group_id`, `processor_minutes`, `finished_at` |
| `GET /accounts` | | Ids, names and roles |
| `POST /accounts` | Administrator | `name`, and a `role` of `researcher`, `scheduler` or `administrator` |
| `POST /accounts/:id/token` | Administrator | A new `token` |

Shares are whole numbers from 1 to 10^9, and only matter between siblings. `own_shares`, which starts at 1, is what a group's own jobs have against its subgroups. A job's two figures are whole numbers from 1, with a product of 10^10 at most, and a start gets 409 if the cluster would then hold more than 10^13. The scheduler's reports are all safe to repeat. Groups and accounts come in pages of up to 1,000: pass a page's `next` as `after`.

A new or changed name, of a group or an account, gets 400 if it begins or ends with Unicode white space, or has a control character. Names are compared exactly, so other look-alikes are allowed: "B", "b" and a Cyrillic "В" can be siblings, and so can two that differ by a zero-width space.

A comparison is about the last queue that had both jobs, in any of their runs. So once either has started, it stays the same unless they wait together again, however they're marked since. If a job was leaving at Monday midnight, that queue is in the week of the last one that was given with it. To know which, `GET /queue` saves a small note when it's in a later week than the last write, without waiting for writes. A comparison has:

- `level`: the lowest group that has both jobs, and the `depth` at which they part, where faculties are at 1.
- `ahead`: the id of the job that ranked ahead.
- `reason`: `less_use_per_share`, `more_shares`, `older_sibling`, `urgent` or `submitted_first`. If no queue had both, it's `never_waited_together`, `ahead` is null, and the figures are from when the later job arrived.
- `a` and `b`: each job as it is now, with the group that stood for it at that level, and that group's shares, faded minutes and held minutes at the time `as_of`.
- `started_out_of_turn`: whether that queue ended with the reported start of the job that was behind, as in backfilling.

## What's proved

These hold for every tree and all figures, within the limits at the end of this section. `stet prove --list-claims` lists the claims behind them.

**The queue is fair.**

- It has each waiting job once, and nothing else.
- If a group outranks its sibling, all of its jobs are ahead of all of the sibling's. A group's own jobs count as a sibling of its subgroups, with their own use and holds, and its `own_shares`.
- Of two siblings, the one with fewer faded plus held minutes per share outranks the other, with no rounding in the comparison. A tie goes to more shares, and then to the older.
- Of one group's own jobs, the urgent ones come first, and each kind goes oldest first.

**Nobody gets ahead of another group by creating subgroups or marking jobs.**

- If a group's jobs are behind a sibling's, adding subgroups and waiting jobs leaves all of them behind, including the new ones.
- A running or finished job costs a group the same standing wherever beneath it the job is.
- A mark never moves a job past one of another group, even its group's parent or a subgroup. It changes nothing else about the job, and nothing about any group.

**A comparison tells the truth about the queue.**

- It's about the last point at which both jobs were waiting, however often either has gone back. It says `never_waited_together` exactly when there's no such point.
- Its `level`, `ahead` and `reason`, and each side's group, shares, faded use and held minutes, are true of the groups at that point, in the week of its `as_of`.
- It puts the same job ahead as the whole queue does, given the same groups, marks and week.
- `started_out_of_turn` is true exactly when the job that was behind left the queue at that point, by starting.

**Minutes are counted exactly.**

- A charge adds exactly the job's minutes to the total of its group and of each one above it, and to the own use of just its group. It changes nothing but their use, and nothing but a charge changes that.
- A job is charged to the week of its `finished_at`, or to the present week if that's earlier. It counts in full in that week, and one that's posted late adds what it would have faded to. Faded use halves each Monday at 00:00 UTC, rounded down.
- A running job holds its processors times its time limit. Any other job, or one with no figures, holds nothing.
- When a job's hold changes, its group and each one above it is saved with exactly that difference, and just its group's own holds change. No route changes a group's holds in any other way.
- A hold is refused exactly when a group would hold more than 10^13 minutes, so one can always end.

**A scheduler's reports may be late, repeated or crossed.**

- A submission that gets 201 returns a waiting or running job, with the group and figures that were sent.
- A start or a requeue for an earlier run leaves the job as it is, and so does a second start in one run. One for a later run is refused. Otherwise a job's state allows a start exactly when it's waiting, and a requeue exactly when it's waiting or running.
- A requeue leaves the job waiting in its next run, with no `started_at`, and with the same age and minutes. A waiting job's start and requeue come to that in either order, and repeats of them change nothing.
- Unless it names an earlier run, a start that gets 200 returns a job whose present run has started, and a requeue that gets 200 returns a waiting one.

**Only the right people change a group or a mark.** This covers every route, including any that's added later. Writes happen one at a time, each in its *turn*.

- A change to a group's shares or head is saved only for an administrator or the head of a group above it.
- A change to its name or `own_shares`, a new subgroup, or a mark on one of its jobs is saved only for those people or its own head.
- A job's state allows a mark exactly when it's waiting or running. Starting, requeuing, canceling or finishing a job saves it with the mark that it had.
- The heads, and a job that's being marked, are read in the write's own turn. A write to an account, a group or a job also has its caller's token checked again in that turn.

### The limits of the proofs

- A proof can't see what a SQL statement does. So each one starts from the rows that were read, and ends at a reply's fields or the rows to be saved. It takes on trust that src/access.stet has no way to write to accounts, groups or jobs but its three `_to_change` functions and `jobs_to_mark`, and that the `save` functions for groups, jobs and marks write just what they're given.
- The rules about who may write rely on src/access.stet to identify the caller.
- A proof is about calls that return. None of them rules out a panic, which would fail its request with 500.
- The rules of the queue, comparisons, charges and job states are proved of the functions that decide them. That the routes give those functions the right values is only tested, and a route may refuse a request for reasons of its own.
- No claim covers the step that looks a job up and adds it if it's new, which submissions and finishes both take.

## What's checked at run time

- At every commit, Postgres checks that a changed group's minutes are its own plus its subgroups', that its own have grown by exactly the job that finished, and that no finished job is changed or deleted.
- It also checks that a changed group's held minutes are its own plus its subgroups', and that when a job is changed, its group's own holds change by exactly as much as the job's did.
- Each comparison checks that a job has one stretch of waiting for each of its runs, and that they're in order.
- Each queue and comparison checks that its groups and jobs came oldest first, and that no job's group or group's parent is missing.
- Whenever a group is read with those above it, for a charge, a permission or a comparison, they're checked to run unbroken from the whole cluster down to it.

## What's only tested

Tests run the whole service on Postgres, and compare random histories with a plain model. That covers each queue, the totals, the holds, and each comparison's winner, reason, level, figures and `started_out_of_turn`, even after its jobs have left the queue, gone back or been marked again. These have tests and no proof:

- **Rows are loaded and saved correctly,** including a group's earlier versions and a job's earlier waits and marks. A database from before holds and runs, from before marks, or with names that are now refused keeps its queue, totals and comparisons.
- **Writes take turns.** A job is charged once, and each of its holds begins and ends once, despite repeats, races, crashes and lost replies, and with two copies running. A head who is being replaced changes shares or marks a job before that, or not at all, and likewise for a write whose token is being replaced.
- **A comparison is given the right facts:** each job's group and age, and the mark that it had then. A requeue that overtakes its start changes no explanation.
- **A comparison has the right time.** Its `as_of` is when the two jobs last waited together, or when the later one arrived if they never did. A job that's leaving at Monday midnight is explained by the last queue that was given with it, even by another copy. Time stands still if the clock is set back.
- **Replies read correctly.** That covers the words of each `explanation` and that its figures bear it out, showing faded use as minutes, pages, and the queue's `limit`.
- **Jobs are submitted, canceled and finished as described above.** The charge that's made is the finished job's. A new job isn't urgent, and submitting or finishing a known one doesn't disturb its mark or hold as it's looked up. A reused id gets `job_ended`, and a report with no run gets `run_needed`.
- **Bad input is refused,** in a job's figures, a mark's body, a name or a setting.
- **Callers have the rights that they should.** Signing in works, a replaced token is refused, only the right roles report jobs and manage accounts, and a change that's allowed is accepted.

`stet test --scripts` runs the tests, along with the scripts in test/ that try the built program.

### Size

These were measured on four cores, with 20,000 groups.

- A queue of 200,000 jobs took 0.6 s, and one of a million about 3 s. slow/long_queue.sh, which is run by hand, tries two million jobs with the longest ids, in about 1 GB of memory.
- Finishing a faculty's job took about 20 ms, and one 10,000 levels down 4 to 5 s. Starting or requeuing a job that has figures takes about as long, and other writes wait for it.
- Marking a job 10,000 levels down took 50 ms. Reading the groups above a job takes a few rows a level.
- A comparison of two jobs with 100,000 runs each took 0.2 s. It reads all of their waits, but just one of a job's earlier marks, however many it has.
