# Cluster Fair Share Tree

An HTTP service on Postgres that ranks a cluster's waiting jobs by comparing use with entitlement at every level of a tree of groups.

It walks down from the whole cluster, and among siblings takes first the one with the fewest *faded minutes* per share. Those are its finished jobs' processor minutes, halved each Monday. One group's own jobs go oldest first. For any two jobs, it names the level that separated them, even after they've run. NOTES.md has the finer rules.

## Running it

Build it with `stet build`, and give it an empty database on Postgres 14 or later:

    export DATABASE_URL=postgres://user:password@localhost/fairshare
    export ADMIN_TOKEN=$(openssl rand -hex 16)
    tmp/main &

It listens on `HOST` and `PORT`, or else 127.0.0.1:8080. Several copies may share a database. `GROUPS_PER_HEAD` is how many groups one head may create, and is 1,000 if it isn't set.

    api() { path=$1; shift; curl -s "127.0.0.1:8080$path" -H "Authorization: Bearer $ADMIN_TOKEN" "$@"; echo; }
    api /groups --json '{"parent_id": 1, "name": "Science", "shares": 60}'
    api /groups --json '{"parent_id": 1, "name": "Arts", "shares": 40}'
    api /jobs/100/finish --json '{"group_id": 2, "processor_minutes": 900, "finished_at": "'$(date -u +%FT%TZ)'"}'
    api /jobs --json '{"id": "101", "group_id": 2}'
    api /jobs --json '{"id": "102", "group_id": 3}'
    api /queue
    api '/comparison?a=101&b=102'

The last reply's `explanation` is:

> Job 102 ranked ahead of job 101 at level 1, within Cluster: Arts (0.00 faded minutes on 40 shares) had used less per share than Science (900.00 faded minutes on 60 shares).

## Routes

Each takes a bearer token, apart from `GET /healthz`. Anyone who has one may read, and administrators may do everything. Group 1 is the whole cluster. A `?` marks a field that may be left out.

| Route | Who | What it takes or gives |
|-|-|-|
| `GET /queue` | | The waiting jobs in order, or with `limit` the first few |
| `GET /comparison?a=&b=` | | Why one job ranked ahead of the other (below) |
| `GET /groups`, `/groups/:id` | | Shares, `processor_minutes` and `faded_minutes`. `parent_id` lists one group's subgroups |
| `POST /groups` | The parent's head, or one above | `parent_id`, `name`, `shares`, `own_shares?`, `head_id?` |
| `PATCH /groups/:id` | Its head, or one above | `name?`, `own_shares?` |
| | Only a head above it | `shares?`, `head_id?` |
| `GET /jobs/:id` | | Its state and times |
| `POST /jobs` | Scheduler | `id`, `group_id` |
| `POST /jobs/:id/start`, `/jobs/:id/cancel` | Scheduler | Takes it out of the queue |
| `POST /jobs/:id/finish` | Scheduler | `group_id`, `processor_minutes`, `finished_at` |
| `GET /accounts` | | Ids, names and roles |
| `POST /accounts` | Administrator | `name`, and a `role` of `researcher`, `scheduler` or `administrator` |
| `POST /accounts/:id/token` | Administrator | A new `token` |

Shares are whole numbers from 1 to 10^9, and only matter between siblings. `own_shares`, which starts at 1, is what a group's own jobs have against its subgroups. The scheduler's reports are all safe to repeat. Groups and accounts come in pages of up to 1,000: pass a page's `next` as `after`.

A comparison is about the last queue that had both jobs, so it stays the same once either has started. It has:

- `level`: the lowest group that has both jobs, and the `depth` at which they part, where faculties are at 1.
- `ahead`: the id of the job that ranked ahead.
- `reason`: `less_use_per_share`, `more_shares`, `older_sibling` or `submitted_first`. If no queue had both, it's `never_waited_together`, `ahead` is null, and the figures are from when the later job arrived.
- `a` and `b`: each job, with the group that stood for it at that level, and that group's shares and faded minutes at the time `as_of`.
- `started_out_of_turn`: whether the scheduler started the other job first anyway, as in backfilling.

## What's proved

These hold for every tree and all figures, in the functions that do the ranking and the arithmetic:

- Of two siblings, the one with less use per share outranks the other, with no rounding in the comparison.
- The walk down the tree gives everything in it once. If a group outranks its sibling, all that's beneath it comes before all that's beneath the sibling.
- The place where two jobs are found to part is a pair of siblings, with one job beneath each.
- Charging a job adds exactly its minutes to each group in the line that it's given.
- Adding a subgroup changes no comparison between existing groups, and a job costs a group the same standing wherever beneath it the job ran.
- A job that's posted in the week it finished counts in full, and faded use halves each week, rounded down.

## What's checked at run time

At every commit, Postgres checks that a changed group's minutes are its own plus its subgroups', that its own have grown by exactly the job that finished, and that no finished job is changed or deleted.

## What's only tested

- Loading and saving rows, building the tree from them, and turning its answers into the queue and the explanation. Random histories are compared with a plain model, including explanations of jobs that have left the queue.
- When a week begins, and how much a job weighs if it's posted late.
- Who may do what.
- That a job is charged once despite repeats, races, crashes and lost replies, and with two copies running.
- Size. On four cores, with 20,000 groups, a queue of 200,000 jobs took 0.6 s and one of a million 2.5 s. Finishing a faculty's job took about 12 ms, and one 10,000 levels down 4 to 5 s. Writes take turns, so others wait for that.
