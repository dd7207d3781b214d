#!/bin/sh
set -e
# A bad setting stops the built program before it has run any migration.

# Takes the setting that has to be named, and then the variables to start with.
is_refused() {
  setting=$1
  shift
  status=0
  env -u ADMIN_TOKEN "$@" timeout 60 "$PROGRAM" 2> error.log || status=$?
  cat error.log
  [ "$status" -eq 2 ]
  grep -q "$setting" error.log
}

is_refused ADMIN_TOKEN
is_refused ADMIN_TOKEN ADMIN_TOKEN=123456789012345
is_refused GROUPS_PER_HEAD ADMIN_TOKEN=1234567890123456 GROUPS_PER_HEAD=-1

tables=$(psql -At "$DATABASE_URL" -c "select count(*) from pg_stat_user_tables")
[ "$tables" -eq 0 ]
