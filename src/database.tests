import keys
import sql
import time
import server/scenarios
import server/test_db
import ./main
import ./scene {
  add_group, admin, ask, ask_as, cluster, faded_minutes_of, finish, minutes_of, submit, with_server,
}
import ./usage

with scenarios
with Keys, keys.KeyChecks = scene.secrets()

// ## The rules that Postgres keeps

// Sends a write that no route would, and returns why the database refused it.
fn refusal(statement: Sql) -> Text {
  with db.Pool = db.new_pool(), db.Db = test_db.of_scene() {
    _ = db.execute(db.unchecked(statement)) catch e { return e.operator_message() }
  }

  "it was saved"
}

test "the database refuses a write that would put a total wrong" {
  with_server(() => {
    lab = add_group(cluster, "Lab")
    finish("done", lab, 100)
    submit("next", lab)

    expect refusal("update share_group set minutes = 99 where id = 1").contains("group_adds_up")
    expect refusal("update share_group set minutes = 101, own_minutes = 1 where id = 1")
      .contains("own_minutes_follow_jobs")
    expect refusal("update job set minutes = 1 where id = 'done'").contains("job_is_charged_once")
    expect refusal("""
      update job set state = 'finished', minutes = 1, charged_revision = 3, left_revision = 3, left_at = now()
      where id = 'next'
      """)
      .contains("job_is_charged_once")
    expect refusal("delete from job where id = 'done'").contains("charged_job_is_kept")
    expect refusal("""
      insert into job (id, group_id, state, arrived_revision, arrived_at, left_revision, left_at, minutes, charged_revision)
      values ('uncharged', 1, 'finished', 9, now(), 9, now(), 1, 9)
      """)
      .contains("job_starts_uncharged")
    expect refusal("""
      with added as (
        insert into share_group (parent_id, name, creator_id, shares, own_shares, minutes, own_minutes)
        values (1, 'Used', 1, 1, 1, 5, 5))
      update share_group set minutes = minutes + 5 where id = 1
      """)
      .contains("group_starts_unused")
  })
}

test "the database refuses a write that would put a hold wrong" {
  with_server(() => {
    lab = add_group(cluster, "Lab")
    for id in ["running", "next"] { submit(id, lab, (10, 100)) }
    scene.launch("running")
    submit("last", lab)

    expect refusal("update share_group set held_minutes = 0 where id = 1").contains("holds_add_up")
    expect refusal("update job set state = 'canceled' where id = 'running'")
      .contains("holds_follow_jobs")
    expect refusal("update job set processors = 1 where id = 'running'")
      .contains("holds_follow_jobs")
    expect refusal(
      "update job set state = 'running', left_revision = 9, left_at = now() where id = 'next'"
    ).contains("holds_follow_jobs")
  })
}

// ## Databases that earlier builds wrote

// The migrations that each of those builds had.
const steps_before_holds = Migrations.steps[..15]      // The next is add_job_figures.
const steps_before_marks = Migrations.steps[..21]      // The next is add_job_urgent.
const steps_before_name_rule = Migrations.steps[..23]  // The next is create_queue_note.

// The week in which a scene's clock starts, so that use from it hasn't faded.
const this_week = usage.week_of(time.parse("2027-03-01T09:00:00Z") else panic("that's a time"))

// The writes of a build from before holds and runs, in turns 1 to 10.
const old_writes: [Sql] = [
  """
    insert into share_group (parent_id, name, creator_id, shares, own_shares)
    values (1, 'Science', 1, 60, 1), (1, 'Arts', 1, 40, 1)
    """,
  """
    insert into job
      (id, group_id, state, arrived_revision, arrived_at, left_revision, left_at, started_at)
    values
      ('s', 2, 'waiting', 3, now(), null, null, null),
      ('running', 3, 'running', 4, now(), 6, now(), now()),
      ('canceled', 3, 'canceled', 5, now(), 7, now(), null),
      ('a', 3, 'waiting', 8, now(), null, null, null),
      ('finished', 2, 'waiting', 9, now(), null, null, null)
    """,
  """
    with turn as (update timeline set revision = 10, at = now()),
    versions as (
      insert into group_version
      select id, parent_id, name, head_id, shares, own_shares, 0, 0, 0, 0, 0, 0, 10
      from share_group where id <= 2),
    charged as (
      update share_group set minutes = 900, ticks = 900 * 65536, week = {this_week},
        own_minutes = 900 * (id - 1), own_ticks = 900 * 65536 * (id - 1),
        own_week = {this_week} * (id - 1)
      where id <= 2)
    update job set state = 'finished', left_revision = 10, left_at = now(), finished_at = now(),
      minutes = 900, charged_revision = 10
    where id = 'finished'
    """,
]

test "a database from before holds and runs keeps its queue, totals and comparisons" {
  test_db.run(main.main, steps_before_holds, inserts: old_writes, () => {
    expect scene.queue_order() == "a s" and scene.held_by([1, 2, 3]) == [0, 0, 0]
    expect minutes_of([2]) == [900] and faded_minutes_of(2) == "900"
    for id in ["s", "running", "canceled", "finished"] {
      shown = admin().get("/jobs/{id}")
      expect shown.int_at("run") == 1 and shown.json_at("processors") == "null"
    }

    fields = ["ahead", "reason", "started_out_of_turn", "a.faded_minutes", "a.held_minutes"]
    for (a, b, expected) in [
      ("s", "a", `"a" "less_use_per_share" false 900 0`),
      ("s", "running", `"s" "more_shares" true 0 0`),
      ("s", "canceled", `"s" "more_shares" false 0 0`),
      ("finished", "a", `"finished" "more_shares" false 0 0`),
      ("finished", "running", `null "never_waited_together" false 0 0`),
    ] {
      reply = ask(a, b)
      expect fields.map(field => reply.json_at(field)).join(" ") == expected
    }

    as_of = ask("running", "canceled").text_at("as_of")
    scene.requeue("running")
    expect scene.queue_order() == "running a s" and scene.held_by([1, 2, 3]) == [0, 0, 0]
    expect ask("running", "canceled").text_at("as_of") == as_of
  })
}

// What a build with holds and runs, but no marks, went on to write in turns 11 to 14.
const unmarked_writes: [Sql] = [
  "update timeline set revision = 14",
  """
    with kept as (insert into earlier_wait values ('running', 1, 4, 6, now(), true))
    update job set state = 'waiting', run = 2, requeued_revision = 11,
      left_revision = null, left_at = null, started_at = null
    where id = 'running'
    """,
  """
    insert into job (id, group_id, state, arrived_revision, arrived_at, left_revision, left_at,
      started_at, processors, time_limit_minutes)
    values ('held', 3, 'running', 12, now(), 14, now(), now(), 10, 10),
      ('last', 3, 'waiting', 13, now(), null, null, null, null, null)
    """,
  """
    with versions as (
      insert into group_version
      select id, parent_id, name, head_id, shares, own_shares, minutes, ticks, week,
        own_minutes, own_ticks, own_week, 14
      from share_group where id <> 2)
    update share_group set held_minutes = 100, own_held_minutes = 50 * (id - 1) where id <> 2
    """,
]

test "a database from before marks keeps its queue, totals and explanations, and takes a mark" {
  test_db.run(main.main, steps_before_marks, inserts: old_writes + unmarked_writes, () => {
    expect scene.queue_order() == "running a last s" and scene.held_by([1, 2, 3]) == [100, 0, 100]
    expect minutes_of([2]) == [900] and faded_minutes_of(2) == "900"
    for id in ["s", "a", "last", "held", "running", "canceled", "finished"] {
      expect not scene.is_urgent(id)
    }

    oldest = "at level 2, within Arts: both are that group's own jobs, and it was submitted first."
    if each(false, true) {
      for id in ["last", "held"] { scene.mark(id) }
      expect scene.queue_order() == "last running a s"
    }

    for (a, b, expected) in [
      ("running", "canceled", "Job running ranked ahead of job canceled {oldest}"),
      (
        "a",
        "held",
        "Job a ranked ahead of job held {oldest} The scheduler started job held first anyway.",
      ),
      (
        "s",
        "running",
        "Job running ranked ahead of job s at level 1, within Cluster: Arts (0.00 faded and 100 "
          + "held minutes on 40 shares) had used less per share than Science (900.00 faded "
          + "minutes on 60 shares).",
      ),
    ] {
      expect ask(a, b).text_at("explanation") == expected
    }
  })
}

// The writes of a build that took any name, in turns 1 to 5.
const loose_names: [Sql] = [
  "insert into account (name, role) values ('   ', 'researcher')",
  """
    insert into share_group (parent_id, name, head_id, creator_id, shares, own_shares)
    values (1, 'B ', 2, 1, 1, 1), (1, 'B' || chr(10) || 'C', null, 1, 1, 1)
    """,
  """
    insert into job (id, group_id, state, arrived_revision, arrived_at)
    values ('y', 3, 'waiting', 4, now()), ('x', 2, 'waiting', 5, now())
    """,
  "update timeline set revision = 5, at = now()",
]

test "a stored name that would now be refused stays, and its group or account works as before" {
  test_db.run(main.main, steps_before_name_rule, inserts: loose_names, () => {
    head = scene.with_token("head", admin().post("/accounts/2/token", "").text_at("token"))
    expect scene.queue_order() == "x y"
    expect head.get("/accounts").text_at("items.1.name") == "   "
    expect head.get("/groups").text_at("items.2.name") == "B\nC"
    explanation =
      "Job x ranked ahead of job y at level 1, within Cluster: B  (0.00 faded minutes on 1 share) "
        + "and B\nC (0.00 faded minutes on 1 share) had used the same for their shares, and "
        + "between equal shares a tie goes to the older."
    expect ask_as(head, "x", "y").text_at("explanation") == explanation

    // Sending the name that it has isn't a change.
    for body in [`{"own_shares":2}`, `{"name":"B ","own_shares":3}`] {
      expect head.patch("/groups/2", body).status() == 204
    }

    expect head.patch("/groups/2", `{"name":"B  "}`).status() == 400
    finish("x", 2, 10)
    shown = head.get("/groups/2")
    expect shown.text_at("name") == "B " and shown.int_at("own_shares") == 3

    expect head.patch("/groups/2", `{"name":"C"}`).status() == 204
    expect head.get("/groups/2").text_at("name") == "C"
    expect ask_as(head, "x", "y").text_at("explanation") == explanation
  })
}
