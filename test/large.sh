#!/bin/sh
set -e
# Runs the built program on a large cluster: 10,000 groups side by side, 10,000 more in a chain, and
# 200,000 waiting jobs, or as many as JOBS says. In turn, it tries:
# - the queue, comparisons and the largest charge, at the bottom of the chain
# - the largest hold there, and a requeue that overtakes its start
# - two jobs with 100,000 runs each, or as many as RUNS says
# - marks: at the bottom of the chain, on half of one group's long queue, and on one job over and over

waiting=${JOBS:-200000}
export ADMIN_TOKEN=the-token-for-this-script
"$PROGRAM" 2> server.log &
server=$!
trap 'kill $server; tail -5 server.log' EXIT

call() {
  path=$1
  shift
  curl -sS --fail-with-body -w "%{stderr}%{time_total}s $path\n" \
    -H "Authorization: Bearer $ADMIN_TOKEN" "$URL$path" "$@"
}

expect() { jq -en "input | $1" > /dev/null || { echo "expected $1" >&2; return 1; }; }

curl -fs --retry 60 --retry-delay 1 --retry-all-errors "$URL/healthz" > /dev/null

# Groups 2 to 10001 are the root's children, and the chain hangs from the last of them.
psql -q -v ON_ERROR_STOP=1 "$DATABASE_URL" <<SQL
insert into share_group (parent_id, name, creator_id, shares, own_shares)
  select case when n <= 10001 then 1 else n - 1 end, 'g' || n, 1, n, 1
  from generate_series(2, 20001) n;
insert into job (id, group_id, state, arrived_revision, arrived_at)
  select 'j' || n, 2 + (n + 19998) % 20000, 'waiting', n, now() from generate_series(1, $waiting) n;
update timeline set revision = $waiting;
SQL

# Nobody has used anything, so the most shares win at each level, all the way down the chain.
call /queue | expect "(.jobs | length) == $waiting and .jobs[0].id == \"j1\" and .jobs[-1].group_id == 2"

now=$(date -u +%Y-%m-%dT%H:%M:%SZ)
call /jobs/j1/finish --json "{\"group_id\":20001,\"processor_minutes\":10000000000,\"finished_at\":\"$now\"}" |
  expect '.state == "finished"'
call /groups/1 | expect '.processor_minutes == 10000000000'
call '/queue?limit=1' | expect '.jobs == [{id: "j10000", group_id: 10000}]'
call '/comparison?a=j1&b=j20000' | expect '.ahead == "j1" and .level.depth == 10001'
call '/comparison?a=j2&b=j20000' | expect '.ahead == "j2" and .level.depth == 1'
call /groups --json '{"parent_id":20001,"name":"deeper","shares":1}' | expect '.id == 20002'
call /groups/20002 -X PATCH --json '{"shares":2}'
call '/groups?parent_id=1' | expect '(.items | length) == 1000'

# The largest hold, at the bottom of the chain.
call /jobs --json '{"id":"deep","group_id":20002,"processors":100000,"time_limit_minutes":100000}' |
  expect '.run == 1'
call /jobs/deep/start -X POST | expect '.state == "running"'
call '/comparison?a=j2&b=j20000' | expect '.b.held_minutes == 10000000000'
call /jobs/deep/requeue -X POST | expect '.run == 2'
call /groups/1 | expect '.held_minutes == 0'
call '/jobs/deep/requeue?run=2' -X POST | expect '.run == 3'
call '/jobs/deep/start?run=2' -X POST | expect '.state == "waiting"'
call '/comparison?a=deep&b=j2' | expect '.ahead == "j2" and (.started_out_of_turn | not)'

# Two jobs that have each gone back 100,000 times, or as many as RUNS says, and only met in run 1.
runs=${RUNS:-100000}
psql -q -v ON_ERROR_STOP=1 "$DATABASE_URL" <<SQL
insert into job (id, group_id, state, arrived_revision, arrived_at, run, requeued_revision, left_revision, left_at)
  select 'r' || n, 2, 'canceled', revision + 1 + n, now(), $runs + 1, last, last + 1, now()
  from timeline, generate_series(0, 1) n, lateral (select revision + 4 * $runs + 2 * n + 1) run (last);
insert into earlier_wait
  select 'r' || n, run, revision + case when run = 1 then 1 + n else 4 * run + 2 * n - 3 end,
    revision + case when run = 1 then 4 - n else 4 * run + 2 * n - 2 end, now(), true
  from timeline, generate_series(0, 1) n, generate_series(1, $runs) run;
update timeline set revision = revision + 4 * $runs + 4;
SQL
call '/comparison?a=r0&b=r1' | expect '.ahead == "r0" and .started_out_of_turn'

# A mark at the bottom of the chain.
call /jobs/j20001 -X PATCH --json '{"urgent":true}'
call '/comparison?a=j1&b=j20001' | expect '.ahead == "j1" and .reason == "submitted_first"'
call '/comparison?a=j20001&b=j40001' | expect '.ahead == "j20001" and .reason == "urgent"'

# One group has as many jobs again, and every other one is urgent. Job u2 is marked and unmarked over
# and over, but only once u1 has been canceled.
psql -q -v ON_ERROR_STOP=1 "$DATABASE_URL" <<SQL
insert into job (id, group_id, state, arrived_revision, arrived_at, urgent)
  select 'u' || n, 10000, 'waiting', revision + n, now(), n % 2 = 0
  from timeline, generate_series(1, $waiting) n;
update timeline set revision = revision + $waiting;
SQL
call /jobs/u1/cancel -X POST | expect '.state == "canceled"'
psql -q -v ON_ERROR_STOP=1 "$DATABASE_URL" <<SQL
insert into earlier_mark (job_id, urgent, replaced_revision)
  select 'u2', n % 2 = 0, revision + n from timeline, generate_series(1, 2 * $waiting + 1) n;
update timeline set revision = revision + 2 * $waiting + 1;
SQL
call '/comparison?a=u1&b=u2' | expect '.ahead == "u1" and .b.job.urgent'
call /queue | expect "[.jobs[].id | select(startswith(\"u\"))[1:] | tonumber]
  == [range(2; $waiting + 1; 2), range(3; $waiting + 1; 2)]"
