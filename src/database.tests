import keys
import sql
import server/scenarios
import server/test_db
import ./scene { add_group, cluster, finish, submit, with_server }

with scenarios
with Keys, keys.KeyChecks = scene.secrets()

// Sends a write that no route would, and returns why the database refused it.
fn refusal(statement: Sql) -> Text {
  with db.Pool = db.new_pool(), db.Db = test_db.of_scene() {
    _ = db.execute(db.unchecked(statement)) catch e { return e.operator_message() }
  }

  "it was saved"
}

test "the database refuses a write that would put a total wrong" {
  with_server(() => {
    lab = add_group(cluster, "Lab")
    finish("done", lab, 100)
    submit("next", lab)

    expect refusal("update share_group set minutes = 99 where id = 1").contains("group_adds_up")
    expect refusal("update share_group set minutes = 101, own_minutes = 1 where id = 1")
      .contains("own_minutes_follow_jobs")
    expect refusal("update job set minutes = 1 where id = 'done'").contains("job_is_charged_once")
    expect refusal("""
      update job set state = 'finished', minutes = 1, charged_revision = 3, left_revision = 3, left_at = now()
      where id = 'next'
      """)
      .contains("job_is_charged_once")
    expect refusal("delete from job where id = 'done'").contains("charged_job_is_kept")
    expect refusal("""
      insert into job (id, group_id, state, arrived_revision, arrived_at, left_revision, left_at, minutes, charged_revision)
      values ('uncharged', 1, 'finished', 9, now(), 9, now(), 1, 9)
      """)
      .contains("job_starts_uncharged")
    expect refusal("""
      with added as (
        insert into share_group (parent_id, name, creator_id, shares, own_shares, minutes, own_minutes)
        values (1, 'Used', 1, 1, 1, 5, 5))
      update share_group set minutes = minutes + 5 where id = 1
      """)
      .contains("group_starts_unused")
  })
}

test "the database refuses a write that would put a hold wrong" {
  with_server(() => {
    lab = add_group(cluster, "Lab")
    for id in ["running", "next"] { submit(id, lab, (10, 100)) }
    scene.launch("running")
    submit("last", lab)

    expect refusal("update share_group set held_minutes = 0 where id = 1").contains("holds_add_up")
    expect refusal("update job set state = 'canceled' where id = 'running'")
      .contains("holds_follow_jobs")
    expect refusal("update job set processors = 1 where id = 'running'")
      .contains("holds_follow_jobs")
    expect refusal(
      "update job set state = 'running', left_revision = 9, left_at = now() where id = 'next'"
    ).contains("holds_follow_jobs")
  })
}
