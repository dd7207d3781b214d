#!/bin/sh
set -e
# Asks for the queue as it grows to two million jobs with the longest ids. It takes a few minutes, so
# the gate doesn't run it. Run `stet build` first, and give it an empty database in DATABASE_URL.

export ADMIN_TOKEN=the-token-for-this-script
export PORT=${PORT:-8080}
url=http://127.0.0.1:$PORT
reply=$(mktemp)
"${PROGRAM:-tmp/main}" > /dev/null 2>&1 &
server=$!
trap 'kill $server; rm "$reply"' EXIT

sql() { psql -q -v ON_ERROR_STOP=1 "$DATABASE_URL" -c "$1"; }

curl -fs --retry 60 --retry-delay 1 --retry-all-errors "$url/healthz" > /dev/null
sql "insert into share_group (parent_id, name, creator_id, shares, own_shares)
  select 1, 'g' || n, 1, n, 1 from generate_series(2, 2001) n"

step=250000
for waiting in $(seq $step $step 2000000); do
  sql "insert into job (id, group_id, state, arrived_revision, arrived_at)
    select lpad(n::text, 100, '0'), 2 + n % 2000, 'waiting', n, now()
    from generate_series($waiting - $step + 1, $waiting) n;
    update timeline set revision = $waiting"

  for _ in 1 2 3 4 5 6; do
    curl -fsS -o "$reply" -w "%{time_total}s for $waiting jobs\n" \
      -H "Authorization: Bearer $ADMIN_TOKEN" "$url/queue"

    # Each job is an object, and so is the reply.
    [ "$(tr -cd '{' < "$reply" | wc -c)" -eq $((waiting + 1)) ]
  done
done
