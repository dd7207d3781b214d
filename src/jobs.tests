import keys
import sql
import tasks
import time
import server/scenarios { wait }
import server/test_db
import ./database
import ./main
import ./scene {
  add_group, add_person, admin, ask, cancel, cluster, faded_minutes_of, finish, held_by,
  is_conflict, launch, minutes_of, one_week, post_finish, post_job, post_report, requeue, submit,
  with_server,
}

with scenarios
with Keys, keys.KeyChecks = scene.secrets()

test "the scheduler reports jobs, and not even their group's head may" {
  with_server(() => {
    (ann, slurm) = (add_person("ann"), add_person("slurm", "scheduler"))
    lab = add_group(cluster, "Lab", head_id: ann.id)
    expect slurm.client.patch("/groups/{lab}", `{"shares":2}`).status() == 403
    submit("b", lab)
    for (path, body, status) in [
      ("/jobs", `{"id":"a","group_id":2}`, 201),
      ("/jobs/a/start", "", 200),
      ("/jobs/a/requeue", "", 200),
      ("/jobs/b/cancel", "", 200),
      (
        "/jobs/a/finish",
        `{"group_id":2,"processor_minutes":1,"finished_at":"2027-03-01T09:00:00Z"}`,
        200,
      ),
    ] {
      expect ann.client.post(path, body).status() == 403
      expect slurm.client.post(path, body).status() == status
    }
  })
}

// ## Submitting

test "a job needs an id that fits in a path, and has one group" {
  with_server(() => {
    submit("12.head-node_3:a", add_group(cluster, "Lab"))
    expect admin().get("/jobs/12.head-node_3:a").status() == 200
    expect is_conflict(post_job("12.head-node_3:a", cluster), "other_group")
    expect post_job("b", 99).status() == 404 and post_report("b", "start").status() == 404
    for id in ["", "..", "a/b", "a b", "a".repeat(101)] {
      expect post_job(id, cluster).status() == 400
    }
  })
}

test "a job has both figures or neither, from 1 up to a product of 10^10" {
  with_server(() => {
    for fields in [
      `"processors":10`,
      `"time_limit_minutes":10`,
      `"processors":10,"time_limit_minutes":null`,
      `"processors":1.5,"time_limit_minutes":10`,
      `"processors":"10","time_limit_minutes":10`,
      `"procesors":10,"time_limit":10`,
    ] {
      expect admin().post("/jobs", `{"id":"a","group_id":1,` + fields + "}").status() == 400
    }

    most = 10_000_000_000
    for figures in [(0, 10), (10, 0), (-1, -1), (100_000, 100_001), (most, most), (most + 1, 1)] {
      expect post_job("a", cluster, figures).status() == 400
    }

    for at, figures in [(1, 1), (100_000, 100_000), (most, 1), (1, most)] {
      submit("job{at}", cluster, figures)
      shown = admin().get("/jobs/job{at}")
      expect (shown.int_at("processors"), shown.int_at("time_limit_minutes")) == figures
    }

    bare = post_job("a", cluster)
    expect bare.json_at("processors") == "null" and bare.json_at("time_limit_minutes") == "null"
    with_nulls = `{"id":"a","group_id":1,"processors":null,"time_limit_minutes":null}`
    expect admin().post("/jobs", with_nulls).body == bare.body
  })
}

test "a job can't be submitted again with other figures" {
  with_server(() => {
    for id in ["waiting", "running"] { submit(id, cluster, (10, 100)) }
    launch("running")
    for id in ["waiting", "running"] {
      submit(id, cluster, (10, 100))
      for other in [some((1, 1)), some((100, 10)), none] {
        expect is_conflict(post_job(id, cluster, other), "other_figures")
      }

      finish(id, cluster, 5)
      expect is_conflict(post_job(id, cluster, (1, 1)), "job_ended")
      expect admin().get("/jobs/{id}").int_at("processors") == 10
    }

    submit("bare", cluster)
    expect is_conflict(post_job("bare", cluster, (1, 1)), "other_figures")
  })
}

test "a canceled job's id can't be submitted again, though the job can still finish" {
  with_server(() => {
    (lab, other) = (add_group(cluster, "Lab"), add_group(cluster, "Other"))
    submit("x", lab, (10, 100))
    canceled = post_report("x", "cancel")
    for group_id in [lab, other, 99] {
      for figures in [some((10, 100)), some((90, 100)), some((1, 1)), some((100, 10)), none] {
        expect is_conflict(post_job("x", group_id, figures), "job_ended")
      }
    }

    expect admin().get("/jobs/x").body == canceled.body and scene.queue_order() == ""
    finish("x", lab, 50)
    expect is_conflict(post_job("x", lab, (1, 1)), "job_ended")
    expect minutes_of([lab]) == [50] and admin().get("/jobs/x").int_at("processors") == 10
  })
}

test "a finished job's id can't be submitted again, even if its finish came first" {
  with_server(() => {
    (lab, now) = (add_group(cluster, "Lab"), Clock.now())
    for _ in 0..2 { submit("y", lab, (10, 100)) }
    launch("y")
    submit("y", lab, (10, 100))
    finished = post_finish("y", lab, 100, now)
    for (group_id, figures) in [(lab, (10, 100)), (lab, (90, 100)), (cluster, (10, 100))] {
      expect is_conflict(post_job("y", group_id, figures), "job_ended")
    }

    again = post_finish("y", lab, 100, now)
    expect again.status() == 200 and again.body == finished.body

    finish("z", lab, 20)
    expect is_conflict(post_job("z", lab, (10, 100)), "job_ended")
    expect admin().get("/jobs/z").json_at("processors") == "null"
    expect minutes_of([lab]) == [120] and held_by([lab]) == [0]
  })
}

// ## Starting, going back and canceling

test "a waiting job starts or is canceled, and a repeated report changes nothing" {
  with_server(() => {
    lab = add_group(cluster, "Lab")
    for id in ["a", "b"] { submit(id, lab) }
    expect admin().get("/jobs/a").text_at("state") == "waiting"
    (started, canceled) = (post_report("a", "start"), post_report("b", "cancel"))
    expect started.text_at("state") == "running" and canceled.text_at("state") == "canceled"

    wait(1s)
    expect post_job("a", lab).body == started.body
    expect post_report("a", "start").body == started.body
    expect post_report("b", "cancel").body == canceled.body
    expect is_conflict(post_report("a", "cancel"), "not_waiting")
    expect is_conflict(post_report("b", "start"), "not_waiting")
  })
}

test "a requeued job waits in its old place, and a report only counts in its own run" {
  with_server(() => {
    science = scene.add_close_faculties()
    expect post_report("s1", "start").int_at("run") == 1
    back = post_report("s1", "requeue", 1)
    expect back.status() == 200 and back.text_at("state") == "waiting"
    expect back.int_at("run") == 2 and back.json_at("started_at") == "null"

    for action in ["requeue", "start"] {
      late = post_report("s1", action, 1)
      expect late.status() == 200 and late.body == back.body
      expect is_conflict(post_report("s1", action), "run_needed")
      expect is_conflict(post_report("s1", action, 3), "later_run")
    }

    expect post_job("s1", science, (10, 100)).body == back.body
    expect held_by([science]) == [0] and minutes_of([science]) == [600]
    expect scene.queue_order() == "s1 s2 a1"

    for _ in 0..2 { launch("s1", 2) }
    expect post_report("s1", "requeue", 1).text_at("state") == "running"
    expect is_conflict(post_report("s1", "start", 3), "later_run") and held_by([science]) == [1000]
  })
}

test "a requeue needs a job that hasn't ended, and a run is a whole number from 1" {
  with_server(() => {
    for id in ["waiting", "canceled", "finished"] { submit(id, cluster) }
    cancel("canceled")
    launch("finished")
    finish("finished", cluster, 1)
    for id in ["canceled", "finished"] {
      expect is_conflict(post_report(id, "requeue", 1), "not_running")
    }

    expect post_report("unknown", "requeue", 1).status() == 404
    for action in ["start", "requeue"] {
      for run in ["0", "-1", "1.5", "one", ""] {
        expect admin().post("/jobs/waiting/{action}?run={run}", "").status() == 400
      }

      expect is_conflict(post_report("waiting", action, Int.max_value()), "later_run")
    }
  })
}

test "a job that has gone back can be canceled or finished, and its hold only ends once" {
  with_server(() => {
    for id in ["a", "other"] {
      submit(id, cluster, (10, 100))
      launch(id)
    }

    requeue("a")
    if each(true, false) { cancel("a") }
    finish("a", cluster, 70)
    for (action, code) in [("start", "not_waiting"), ("requeue", "not_running")] {
      expect post_report("a", action, 1).text_at("state") == "finished"
      expect is_conflict(post_report("a", action, 2), code)
    }

    expect held_by([cluster]) == [1000] and minutes_of([cluster]) == [70]
    expect scene.queue_order() == ""
  })
}

test "a cancel is for the whole job whatever run it names, and a bad submission then gets 400" {
  with_server(() => {
    submit("x", add_group(cluster, "Lab"))
    requeue("x")
    canceled = post_report("x", "cancel", 1)
    expect canceled.status() == 200 and canceled.text_at("state") == "canceled"
    expect canceled.int_at("run") == 2
    expect admin().post("/jobs", `{"id":"x","group_id":2,"processors":10}`).status() == 400
  })
}

test "a start or a requeue has to give its run once the job has gone back" {
  with_server(() => {
    lab = add_group(cluster, "Lab")
    submit("x", lab, (10, 100))
    for action in ["start", "requeue"] { expect post_report("x", action).status() == 200 }

    for (query, body) in [("", ""), ("?Run=2", ""), ("", `{"run": 2}`)] {
      expect is_conflict(admin().post("/jobs/x/start{query}", body), "run_needed")
    }

    launch("x", 1)
    expect scene.queue_order() == "x" and held_by([lab]) == [0]
    launch("x", 2)
    expect held_by([lab]) == [1000]
    expect is_conflict(post_report("x", "requeue"), "run_needed")
    expect held_by([lab]) == [1000]

    back = post_report("x", "requeue", 2)
    expect back.text_at("state") == "waiting" and back.int_at("run") == 3
    cancel("x")
  })
}

test "a job that has gone back and ended still needs a report's run" {
  with_server(() => {
    for id in ["canceled", "finished"] {
      submit(id, cluster)
      requeue(id)
      if id == "canceled" { cancel(id) } else { finish(id, cluster, 1) }
      for action in ["start", "requeue"] {
        expect is_conflict(post_report(id, action), "run_needed")
        expect post_report(id, action, 1).text_at("state") == id
      }
    }
  })
}

test "a requeue that overtakes its start leaves the job waiting in its next run" {
  with_server(() => {
    lab = add_group(cluster, "Lab")
    submit("x", lab)
    submit("y", lab, (10, 100))
    back = post_report("y", "requeue", 1)
    expect back.status() == 200 and back.text_at("state") == "waiting"
    expect back.int_at("run") == 2 and back.json_at("started_at") == "null"
    for action in ["start", "requeue"] {
      late = post_report("y", action, 1)
      expect late.status() == 200 and late.body == back.body
    }

    expect is_conflict(post_report("y", "requeue", 3), "later_run")
    expect held_by([lab]) == [0] and scene.queue_order() == "x y"
    compared = ask("x", "y")
    expect compared.text_at("ahead") == "x" and compared.text_at("reason") == "submitted_first"
    expect compared.json_at("started_out_of_turn") == "false"

    launch("y", 2)
    expect held_by([lab]) == [1000]
    expect ask("x", "y").json_at("started_out_of_turn") == "true"
  })
}

test "a run's start and requeue, each sent twice, come to the same in any order or all at once" {
  set_time_limit(5m)
  order = each("ssrr", "srsr", "srrs", "rssr", "rsrs", "rrss", "at once")
  with_server(() => {
    lab = add_group(cluster, "Lab")
    for id in ["w", "x"] { submit(id, lab) }
    submit("y", lab, (10, 100))
    scene.mark("y")
    cancel("w")
    as_of = ask("w", "y").text_at("as_of")

    if order == "at once" {
      statuses = simulate(only: [], () => {
        tasks.map_index(4, at => post_report("y", ["start", "requeue"][at % 2], 1).status())
      })

      expect statuses == [200, 200, 200, 200]
    } else {
      for report in order.bytes {
        if report == 's' { launch("y") } else { requeue("y") }
      }
    }

    y = admin().get("/jobs/y")
    expect y.text_at("state") == "waiting" and y.int_at("run") == 2 and scene.is_urgent("y")
    expect held_by([lab]) == [0] and scene.queue_order() == "y x"
    compared = ask("w", "y")
    expect compared.text_at("ahead") == "y" and compared.text_at("reason") == "urgent"
    expect compared.text_at("as_of") == as_of
    expect is_conflict(post_report("w", "requeue", 1), "not_running")
  })
}

// ## Finishing

test "a finished job is charged once, to its group and to each one above it" {
  with_server(() => {
    (science, arts) = (add_group(cluster, "Science"), add_group(cluster, "Arts"))
    physics = add_group(science, "Physics")
    submit("canceled", science)
    cancel("canceled")
    finish("canceled", science, 7)

    now = Clock.now()
    for _ in 0..2 {
      expect post_finish("a", physics, 100, now).text_at("state") == "finished"
    }

    expect is_conflict(post_finish("a", physics, 99, now), "already_finished")
    expect is_conflict(post_finish("a", physics, 100, now - 1s), "already_finished")
    expect is_conflict(post_finish("a", arts, 100, now), "other_group")
    expect minutes_of([cluster, science, physics, arts]) == [107, 107, 100, 0]
    expect admin().get("/groups/{science}").int_at("own_processor_minutes") == 7
  })
}

test "a repeat is recognized when its time has nanoseconds" {
  with_server(() => {
    body =
      `{"group_id":1,"processor_minutes":5,"finished_at":"2027-03-01T09:00:00.123456789+01:00"}`
    for _ in 0..2 { expect admin().post("/jobs/a/finish", body).status() == 200 }
    expect minutes_of([cluster]) == [5]
  })
}

test "impossible figures are refused, and leave no job behind" {
  with_server(() => {
    now = Clock.now()
    for (minutes, at) in [
      (-1, now),
      (10_000_000_001, now),
      (1, now + 6m),
      (1, Moment.epoch() - 1s),
    ] {
      expect post_finish("a", cluster, minutes, at).status() == 400
    }

    expect admin().get("/jobs/a").status() == 404 and minutes_of([cluster]) == [0]
    finish("a", cluster, 10_000_000_000)
  })
}

// One turn that leaves the cluster 5 minutes short of 10^14, which no single report could.
const nearly_full: [Sql] = [
  """
    insert into job (id, group_id, state, arrived_revision, arrived_at)
    values ('huge', 1, 'waiting', 1, now())
    """,
  """
    with turn as (update timeline set revision = 2),
    versions as (
      insert into group_version
      select id, parent_id, name, head_id, shares, own_shares, 0, 0, 0, 0, 0, 0, 2 from share_group),
    charged as (update share_group set minutes = 99999999999995, own_minutes = 99999999999995)
    update job set state = 'finished', left_revision = 2, left_at = now(), finished_at = now(),
      minutes = 99999999999995, charged_revision = 2
    """,
]

test "a finish that would take the cluster's total past 10^14 leaves its job running" {
  test_db.run(main.main, database.Migrations.steps, inserts: nearly_full, () => {
    submit("a", cluster, (10, 100))
    launch("a")
    expect is_conflict(post_finish("a", cluster, 6, Clock.now()), "too_many_minutes")
    expect admin().get("/jobs/a").text_at("state") == "running" and held_by([cluster]) == [1000]

    finish("a", cluster, 5)
    expect minutes_of([cluster]) == [10.pow(14)] and held_by([cluster]) == [0]
  })
}

test "use fades from the week in which the job finished, and recorded minutes don't" {
  with_server(() => {
    finish("new", cluster, 100)
    expect post_finish("late", cluster, 100, Clock.now() - one_week * 2).status() == 200
    expect faded_minutes_of(cluster) == "125"

    scene.restart_after(one_week)
    expect faded_minutes_of(cluster) == "62.5"
    expect minutes_of([cluster]) == [200]
  })
}

test "a scheduler whose clock is already in next week is charged in this one" {
  sunday = time.parse("2027-03-07T23:59:00Z") else panic("that's a time")
  sent = Finish { group_id: cluster, processor_minutes: 1, finished_at: sunday + 2m }
  expect sent.charge(sunday).week == usage.week_of(sunday)
}

test "jobs that are posted at once, each of them twice, add up exactly" {
  with_server(() => {
    science = add_group(cluster, "Science")
    (labs, now) = ([add_group(science, "Physics"), add_group(science, "Biology")], Clock.now())
    statuses =
      tasks.map_index(8, i => post_finish("job{i % 4}", labs[i % 2], 1 << (i % 4), now).status())
    expect statuses.all(status => status == 200)
    expect minutes_of([cluster, science, labs[0], labs[1]]) == [15, 15, 5, 10]
  })
}

test "whatever fails, a job that's posted again is charged once" {
  set_time_limit(5m)
  with_server(() => {
    (lab, now) = (add_group(cluster, "Lab"), Clock.now())
    _ = simulate(() => post_finish("a", lab, 100, now))
    expect post_finish("a", lab, 100, now).status() == 200
    expect minutes_of([cluster, lab]) == [100, 100]
  })
}

// ## Holds

test "only a running job holds minutes, in its group and each one above it" {
  with_server(() => {
    (science, arts) = (add_group(cluster, "Science"), add_group(cluster, "Arts"))
    physics = add_group(science, "Physics")
    groups = [cluster, science, physics, arts]
    for id in ["p", "canceled", "unstarted"] { submit(id, physics, (10, 100)) }
    submit("s", science, (2, 3))
    submit("bare", arts)
    expect held_by(groups) == [0, 0, 0, 0]

    for id in ["p", "p", "s", "bare"] { launch(id) }
    cancel("canceled")
    finish("unstarted", physics, 0)
    expect held_by(groups) == [1006, 1006, 1000, 0] and minutes_of(groups) == [0, 0, 0, 0]

    // Neither a second finish nor a late start changes anything.
    now = Clock.now()
    for _ in 0..2 { expect post_finish("p", physics, 300, now).status() == 200 }
    launch("p")
    expect held_by(groups) == [6, 6, 0, 0] and minutes_of(groups) == [300, 300, 300, 0]
  })
}

test "a hold neither fades nor lapses, and the job may use more than it held" {
  with_server(() => {
    science = add_group(cluster, "Science", 60)
    finish("done", science, 600)
    submit("s1", science, (10, 100))
    launch("s1")
    scene.restart_after(one_week)
    expect faded_minutes_of(science) == "300"
    expect held_by([science]) == [1000]

    finish("s1", science, 5000)
    expect faded_minutes_of(science) == "5300"
    expect minutes_of([science]) == [5600] and held_by([science]) == [0]
  })
}

test "a start that would take the cluster's holds past 10^13 leaves its job waiting" {
  set_time_limit(5m)
  with_server(() => {
    for n in 0..1000 {
      submit("large{n}", cluster, (100_000, 100_000))
      launch("large{n}")
    }

    lab = add_group(cluster, "Lab")
    submit("small", lab, (1, 1))
    submit("bare", lab)
    expect is_conflict(post_report("small", "start"), "too_much_held")
    for id in ["bare", "large0"] { launch(id) }
    expect scene.queue_order() == "small" and held_by([cluster, lab]) == [10.pow(13), 0]

    finish("large0", cluster, 1)
    launch("small")
  })
}

test "however a job's reports race, it holds its minutes just if it's left running" {
  set_time_limit(5m)
  with_server(() => {
    lab = add_group(cluster, "Lab")
    for (id, limit) in [("a", 100), ("b", 7)] {
      submit(id, lab, (10, limit))
      launch(id)
    }

    now = Clock.now()
    statuses = simulate(only: [], () => tasks.map_index(5, report => match report {
      0 => post_report("a", "requeue", 1).status()
      1 => post_report("a", "start", 1).status()
      2 => post_finish("b", lab, 3, now).status()
      3 => post_report("a", "start", 2).status()
      else => post_report("b", "requeue", 1).status()
    }))

    // The last two only count if they came after a's requeue, and before b's finish.
    (a, b) = (admin().get("/jobs/a"), admin().get("/jobs/b"))
    is_running = a.text_at("state") == "running"
    expect statuses[..3] == [200, 200, 200] and a.int_at("run") == 2
    expect statuses[3] == if is_running { 200 } else { 409 }
    expect statuses[4] == if b.int_at("run") == 2 { 200 } else { 409 }
    expect held_by([cluster, lab]) == if is_running { [1000, 1000] } else { [0, 0] }
    expect minutes_of([cluster, lab]) == [3, 3]
  })
}

test "whatever fails, a report that's sent again changes a hold once" {
  set_time_limit(5m)
  (action, held) = each(("start", 1000), ("requeue", 0))
  with_server(() => {
    lab = add_group(cluster, "Lab")
    submit("a", lab, (10, 100))
    if action == "requeue" { launch("a") }
    _ = simulate(() => post_report("a", action, 1))
    expect post_report("a", action, 1).status() == 200
    expect held_by([cluster, lab]) == [held, held]
  })
}
