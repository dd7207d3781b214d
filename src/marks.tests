import keys
import tasks
import server/scenarios { anonymous }
import server/test_db
import ./scene {
  add_group, add_person, admin, ask, cancel, cluster, finish, is_conflict, is_urgent, launch, mark,
  patch_mark, post_report, requeue, submit, with_server,
}

with scenarios
with Keys, keys.KeyChecks = scene.secrets()

test "a job is marked by an administrator, or the head of its group or of one above it" {
  with_server(() => {
    (dean, physicist, biologist) = (add_person("dean"), add_person("ann"), add_person("bo"))
    science = add_group(cluster, "Science", head_id: dean.id)
    physics = add_group(science, "Physics", head_id: physicist.id)
    _ = add_group(science, "Biology", head_id: biologist.id)
    submit("p", physics)
    submit("s", science)
    for allowed in [admin(), dean.client, physicist.client] {
      for urgent in [false, true, true] {
        expect patch_mark(allowed, "p", urgent).status() == 204 and is_urgent("p") == urgent
      }
    }

    for other in [biologist, add_person("researcher"), add_person("slurm", "scheduler")] {
      for urgent in [false, true] { expect patch_mark(other.client, "p", urgent).status() == 403 }
      expect other.client.patch("/jobs/p", `{"urgent":"yes"}`).status() == 403
    }

    expect patch_mark(anonymous(), "p", false).status() == 401 and is_urgent("p")
    expect patch_mark(physicist.client, "s", true).status() == 403 and not is_urgent("s")
  })
}

test "a mark is true or false, and nothing else sets one" {
  with_server(() => {
    submit("x", add_group(cluster, "Lab"))
    mark("x", each(false, true))
    before = admin().get("/jobs/x").body
    for body in [
      `{"urgent":"yes"}`,
      `{"urgent":null}`,
      `{"urgent":1}`,
      `{"urgent":true,"group_id":1}`,
      `{"urgent":false,"state":"running"}`,
      `{}`,
    ] {
      expect admin().patch("/jobs/x", body).status() == 400
      expect admin().get("/jobs/x").body == before
    }

    expect admin().post("/jobs", `{"id":"y","group_id":1,"urgent":true}`).status() == 400
  })
}

test "only a waiting or running job can be marked, and one that has ended keeps its mark" {
  with_server(() => {
    expect patch_mark(admin(), "unknown", true).status() == 404
    was_urgent = each(false, true)
    for id in ["canceled", "finished"] {
      submit(id, cluster)
      mark(id, was_urgent)
    }

    cancel("canceled")
    launch("finished")
    finish("finished", cluster, 1)
    for id in ["canceled", "finished"] {
      for urgent in [false, true] {
        expect is_conflict(patch_mark(admin(), id, urgent), "job_ended")
        expect is_urgent(id) == was_urgent
      }
    }
  })
}

test "a mark is refused for an unknown job, its caller, its body and an ended job, in turn" {
  with_server(() => {
    (lab, researcher) = (add_group(cluster, "Lab"), add_person("researcher"))
    submit("x", lab)
    requeue("x")
    cancel("x")
    expect researcher.client.patch("/jobs/unknown", `{}`).status() == 404
    expect researcher.client.patch("/jobs/x", `{}`).status() == 403
    expect admin().patch("/jobs/x", `{}`).status() == 400
    expect is_conflict(patch_mark(admin(), "x", true), "job_ended")
  })
}

test "a mark leaves a job running, and lasts through a requeue, a submission and a start" {
  with_server(() => {
    lab = add_group(cluster, "Lab")
    submit("x", lab)
    submit("y", lab, (10, 100))
    launch("y")
    mark("y")
    expect admin().get("/jobs/y").text_at("state") == "running" and scene.held_by([lab]) == [1000]

    back = post_report("y", "requeue", 1)
    expect back.text_at("state") == "waiting" and back.int_at("run") == 2
    expect back.json_at("urgent") == "true" and scene.queue_order() == "y x"
    expect scene.post_job("y", lab, (10, 100)).body == back.body
    expect post_report("y", "start", 2).json_at("urgent") == "true"
  })
}

test "a head who is being replaced marks a job before that, or not at all" {
  set_time_limit(5m)
  with_server(() => {
    head = add_person("head")
    lab = add_group(cluster, "Lab", head_id: head.id)
    submit("x", lab)
    statuses = simulate(only: [], () => tasks.map_index(2, caller => match caller {
      0 => admin().patch("/groups/{lab}", `{"head_id":null}`).status()
      else => patch_mark(head.client, "x", true).status()
    }))

    marked_first = test_db.rows("""
      select earlier_mark.job_id from earlier_mark, group_version
      where earlier_mark.replaced_revision < group_version.replaced_revision
      """)
    expect statuses == [204, if is_urgent("x") { 204 } else { 403 }]
    expect marked_first.size == if is_urgent("x") { 1 } else { 0 }
  })
}

test "marks that race a job's reports are saved once, and agree with its explanation" {
  set_time_limit(5m)
  with_server(() => {
    for id in ["x", "y"] { submit(id, cluster, (10, 100)) }
    statuses = simulate(only: [], () => tasks.map_index(5, caller => match caller {
      0 => post_report("y", "start", 1).status()
      1 => post_report("x", "cancel").status()
      2 => patch_mark(admin(), "x", true).status()
      else => patch_mark(admin(), "y", true).status()
    }))

    expect statuses == [200, 200, if is_urgent("x") { 204 } else { 409 }, 204, 204]
    expect is_urgent("y") and scene.held_by([cluster]) == [1000]
    expect test_db.rows("select job_id from earlier_mark where job_id = 'y'").size == 1

    in_time = test_db.rows("""
      select job_id from earlier_mark
      where replaced_revision < (select min(left_revision) from job) order by job_id
      """)
    reply = ask("x", "y")
    expect reply.text_at("ahead") == if in_time == [["y"]] { "y" } else { "x" }
    expect reply.text_at("reason") == if in_time.size == 1 { "urgent" } else { "submitted_first" }
  })
}

test "whatever fails, a mark that's sent again is saved once" {
  set_time_limit(5m)
  with_server(() => {
    for id in ["x", "y"] { submit(id, cluster) }
    _ = simulate(() => patch_mark(admin(), "y", true))
    mark("y")
    expect scene.queue_order() == "y x"
    expect test_db.rows("select job_id from earlier_mark") == [["y"]]
  })
}
