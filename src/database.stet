// The tables, and the rules that Postgres keeps for them.
import server/db
import server/db_rules
import server/idempotency_sql

pub type Migrations {}

// At startup the server runs any of these that it hasn't run before. To change a table, add a step
// at the end, and never edit one that has run.
pub Migrations is db.Schema {
  steps = [
    db.app_id("c6a7977ddb13c93c"),
    idempotency_sql.create_table,
    db.step(
      "create_account",
      """
        create table account (
          id bigserial primary key,
          name text not null unique,
          role text not null check (role in ('researcher', 'scheduler', 'administrator')),
          token_hash bytea unique);
        insert into account (name, role) values ('admin', 'administrator')
        """,
    ),
    db.step(
      "create_timeline",
      """
        create table timeline (
          is_only_row boolean primary key default true check (is_only_row),
          revision bigint not null,
          at timestamptz not null);
        insert into timeline (revision, at) values (0, 'epoch')
        """,
    ),
    // A parent's id is below its child's, so the groups can't form a circle.
    db.step(
      "create_share_group",
      """
        create table share_group (
          id bigserial primary key,
          parent_id bigint references share_group check (parent_id < id),
          name text not null,
          head_id bigint references account,
          creator_id bigint not null references account,
          shares bigint not null check (shares > 0),
          own_shares bigint not null check (own_shares > 0),
          constraint one_root check ((parent_id is null) = (id = 1)),
          unique (parent_id, name));
        create index group_by_creator on share_group (creator_id);
        insert into share_group (name, creator_id, shares, own_shares) values ('Cluster', 1, 1, 1)
        """,
    ),
    db.step(
      "create_job",
      """
        create table job (
          id text primary key,
          group_id bigint not null references share_group,
          state text not null,
          arrived_revision bigint not null,
          arrived_at timestamptz not null,
          left_revision bigint check ((left_revision is null) = (state = 'waiting')),
          left_at timestamptz check ((left_at is null) = (state = 'waiting')),
          started_at timestamptz);
        create unique index waiting_job on job (arrived_revision) where state = 'waiting'
        """,
    ),
    db.step(
      "add_usage",
      """
        alter table share_group
          add minutes bigint not null default 0,
          add ticks bigint not null default 0,
          add week bigint not null default 0,
          add own_minutes bigint not null default 0,
          add own_ticks bigint not null default 0,
          add own_week bigint not null default 0;
        alter table job
          add minutes bigint check (minutes >= 0),
          add finished_at timestamptz,
          add constraint known_state check (state in ('waiting', 'running', 'canceled', 'finished')),
          add constraint minutes_once_finished check ((minutes is not null) = (state = 'finished'))
        """,
    ),
    db.step(
      "create_group_version",
      """
        create table group_version (
          like share_group,
          replaced_revision bigint not null,
          primary key (id, replaced_revision));
        alter table group_version drop creator_id
        """,
    ),

    // Together these rules keep a group's minutes equal to those of the finished jobs beneath it.
    // They compare each turn's changes, since summing a group's jobs would slow down year by year.
    db.step(
      "add_charged_revision",
      """
        alter table job
          add charged_revision bigint check ((charged_revision is null) = (minutes is null));
        create unique index charged_job on job (charged_revision) where charged_revision is not null
        """,
    ),
    db_rules.always(
      "group_adds_up",
      "share_group",
      """
        minutes = own_minutes + (
          select coalesce(sum(child.minutes), 0) from share_group child
          where child.parent_id = share_group.id)
        """,
    ),
    db_rules.on_insert("group_starts_unused", "share_group", "new.own_minutes = 0"),
    db_rules.on_update(
      "own_minutes_follow_jobs",
      "share_group",
      """
        new.own_minutes = old.own_minutes + (
          select coalesce(sum(job.minutes), 0) from job
          where job.group_id = new.id and job.charged_revision = (select revision from timeline))
        """,
    ),
    db_rules.on_insert("job_starts_uncharged", "job", "new.minutes is null"),
    db_rules.on_update(
      "job_is_charged_once",
      "job",
      """
        old.minutes is null and (new.minutes is null or exists (
          select 1 from share_group join group_version was on was.id = share_group.id
          where share_group.id = new.group_id and was.replaced_revision = new.charged_revision
            and share_group.own_minutes = was.own_minutes + new.minutes))
        """,
    ),
    db_rules.on_delete("charged_job_is_kept", "job", "old.minutes is null"),
    db.step(
      "add_job_figures",
      """
        alter table job
          add processors bigint check (processors > 0),
          add time_limit_minutes bigint check (time_limit_minutes > 0),
          add constraint both_figures check ((processors is null) = (time_limit_minutes is null))
        """,
    ),

    // An older build would finish a job and leave its hold, so it must not start.
    db.step(
      "add_holds",
      """
        alter table share_group
          add held_minutes bigint not null default 0,
          add own_held_minutes bigint not null default 0;
        alter table group_version
          add held_minutes bigint not null default 0,
          add own_held_minutes bigint not null default 0
        """,
    ).block_rollback(),
    db_rules.always(
      "holds_add_up",
      "share_group",
      """
        held_minutes = own_held_minutes + (
          select coalesce(sum(child.held_minutes), 0) from share_group child
          where child.parent_id = share_group.id)
        """,
    ),
    // This compares one turn's changes, or each submission would sum its group's running jobs.
    db_rules.on_update(
      "holds_follow_jobs",
      "job",
      """
        coalesce(new.processors * new.time_limit_minutes, 0) * (new.state = 'running')::int
          - coalesce(old.processors * old.time_limit_minutes, 0) * (old.state = 'running')::int
        = (
          select coalesce(sum(share_group.own_held_minutes - was.own_held_minutes), 0)
          from share_group join group_version was on was.id = share_group.id
          where share_group.id = new.group_id
            and was.replaced_revision = (select revision from timeline))
        """,
    ),
    db.step(
      "add_job_run",
      """
        alter table job
          add run bigint not null default 1 check (run > 0),
          add requeued_revision bigint check ((requeued_revision is null) = (run = 1))
        """,
    ),
    db.step(
      "create_earlier_wait",
      """
        create table earlier_wait (
          job_id text not null references job,
          run bigint not null,
          joined_revision bigint not null,
          left_revision bigint not null check (left_revision > joined_revision),
          left_at timestamptz not null,
          ended_in_start boolean not null,
          primary key (job_id, run))
        """,
    ),
    db.step("add_job_urgent", "alter table job add urgent boolean not null default false"),
    db.step(
      "create_earlier_mark",
      """
        create table earlier_mark (
          job_id text not null references job,
          urgent boolean not null,
          replaced_revision bigint not null,
          primary key (job_id, replaced_revision))
        """,
    ),
    db.step(
      "create_queue_note",
      "create table queue_note (revision bigint primary key, at timestamptz not null)",
    ),
  ]
}
