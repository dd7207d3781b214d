// The tables, and the rules that Postgres keeps for them.
import server/db
import server/idempotency_sql

pub type Migrations {}

// At startup the server runs any of these that it hasn't run before. To change a table, add a step
// at the end, and never edit one that has run.
pub Migrations is db.Schema {
  steps = [
    db.app_id("c6a7977ddb13c93c"),
    idempotency_sql.create_table,
    db.step(
      "create_account",
      """
        create table account (
          id bigserial primary key,
          name text not null unique,
          role text not null check (role in ('researcher', 'scheduler', 'administrator')),
          token_hash bytea unique);
        insert into account (name, role) values ('admin', 'administrator')
        """,
    ),
    db.step(
      "create_timeline",
      """
        create table timeline (
          is_only_row boolean primary key default true check (is_only_row),
          revision bigint not null,
          at timestamptz not null);
        insert into timeline (revision, at) values (0, 'epoch')
        """,
    ),
    // A parent's id is below its child's, so the groups can't form a circle.
    db.step(
      "create_share_group",
      """
        create table share_group (
          id bigserial primary key,
          parent_id bigint references share_group check (parent_id < id),
          name text not null,
          head_id bigint references account,
          creator_id bigint not null references account,
          shares bigint not null check (shares > 0),
          own_shares bigint not null check (own_shares > 0),
          constraint one_root check ((parent_id is null) = (id = 1)),
          unique (parent_id, name));
        create index group_by_creator on share_group (creator_id);
        insert into share_group (name, creator_id, shares, own_shares) values ('Cluster', 1, 1, 1)
        """,
    ),
    db.step(
      "create_job",
      """
        create table job (
          id text primary key,
          group_id bigint not null references share_group,
          state text not null,
          arrived_revision bigint not null,
          arrived_at timestamptz not null,
          left_revision bigint check ((left_revision is null) = (state = 'waiting')),
          left_at timestamptz check ((left_at is null) = (state = 'waiting')),
          started_at timestamptz);
        create unique index waiting_job on job (arrived_revision) where state = 'waiting'
        """,
    ),
    db.step(
      "add_usage",
      """
        alter table share_group
          add minutes bigint not null default 0,
          add ticks bigint not null default 0,
          add week bigint not null default 0,
          add own_minutes bigint not null default 0,
          add own_ticks bigint not null default 0,
          add own_week bigint not null default 0;
        alter table job
          add minutes bigint check (minutes >= 0),
          add finished_at timestamptz,
          add constraint known_state check (state in ('waiting', 'running', 'canceled', 'finished')),
          add constraint minutes_once_finished check ((minutes is not null) = (state = 'finished'))
        """,
    ),
    db.step(
      "create_group_version",
      """
        create table group_version (
          like share_group,
          replaced_revision bigint not null,
          primary key (id, replaced_revision));
        alter table group_version drop creator_id
        """,
    ),
  ]
}
