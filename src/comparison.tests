import keys
import server/scenarios
import ./scene {
  add_group, admin, ask, cancel, cluster, finish, launch, mark, post_report, requeue, submit,
  with_server,
}

with scenarios
with Keys, keys.KeyChecks = scene.secrets()

// Also checks that the answer is the same whichever job is named first.
fn verdict(a: Str, b: Str) -> Text {
  fields = ["ahead", "reason", "level.depth", "level.within_name"]
  (reply, swapped) = (ask(a, b), ask(b, a))
  expect fields.all(field => reply.json_at(field) == swapped.json_at(field))
  expect reply.text_at("a.job.id") == a and reply.json_at("a") == swapped.json_at("b")
  fields.map(field => reply.json_at(field)).join(" ").replace("\"", "")
}

// ## What separates two jobs

test "it names the level at which two jobs part, and what decided there" {
  with_server(() => {
    (science, arts) = (add_group(cluster, "Science", 60), add_group(cluster, "Arts", 40))
    (physics, biology) = (add_group(science, "Physics"), add_group(science, "Biology"))
    geology = add_group(science, "Geology", 2)
    for (id, lab) in [("p", physics), ("a", arts), ("b2", biology), ("b1", biology)] {
      submit(id, lab)
    }

    submit("g", geology)
    submit("s", science)
    finish("1", physics, 500)
    finish("2", arts, 400)

    expect verdict("a", "p") == "p less_use_per_share 1 Cluster"
    expect verdict("p", "b1") == "b1 less_use_per_share 2 Science"
    expect verdict("g", "b1") == "g more_shares 2 Science"
    expect verdict("s", "b1") == "s older_sibling 2 Science"
    expect verdict("b1", "b2") == "b2 submitted_first 3 Biology"
    expect ask("s", "b1").json_at("a.own_jobs_only") == "true"
    expect ask("a", "p").text_at("explanation")
      == "Job p ranked ahead of job a at level 1, within Cluster: Science (500.00 faded minutes on "
        + "60 shares) had used less per share than Arts (400.00 faded minutes on 40 shares)."

    expect ask("a", "a").status() == 400 and ask("a", "unknown").status() == 404
  })
}

test "urgent jobs go first in their group, and each kind goes oldest first" {
  with_server(() => {
    head = scene.add_person("head")
    lab = add_group(cluster, "Lab", head_id: head.id)
    for id in ["x", "y", "z"] { expect scene.post_job(id, lab).json_at("urgent") == "false" }

    expect scene.patch_mark(head.client, "z", true).status() == 204 and scene.is_urgent("z")
    expect scene.queue_order() == "z x y" and verdict("x", "z") == "z urgent 2 Lab"
    expect ask("x", "z").text_at("explanation")
      == "Job z ranked ahead of job x at level 2, within Lab: both are that group's own jobs, and "
        + "it was marked urgent."

    for id in ["y", "z"] {
      expect scene.patch_mark(head.client, id, true).status() == 204
    }

    expect scene.queue_order() == "y z x" and verdict("y", "z") == "y submitted_first 2 Lab"
    expect scene.patch_mark(head.client, "y", false).status() == 204
    expect scene.queue_order() == "z x y"
    expect scene.patch_mark(head.client, "z", false).status() == 204
    expect scene.queue_order() == "x y z" and verdict("x", "z") == "x submitted_first 2 Lab"

    // The mark is the reason even if the job is also the older.
    mark("x")
    expect verdict("x", "z") == "x urgent 2 Lab"
  })
}

test "a mark moves a job past none of another group's, and changes no figures" {
  with_server(() => {
    (science, arts) = (add_group(cluster, "Science", 60), add_group(cluster, "Arts", 40))
    finish("s0", science, 600)
    finish("a0", arts, 200)
    for (id, faculty) in [("s1", science), ("s2", science), ("a1", arts), ("a2", arts)] {
      submit(id, faculty)
    }

    mark("s2")
    expect scene.queue_order() == "a1 a2 s2 s1"
    expect verdict("a2", "s2") == "a2 less_use_per_share 1 Cluster"
    expect admin().get("/queue").json_at("jobs.2") == `{"id":"s2","group_id":2}`
    shown = admin().get("/groups/{science}")
    fields = ["processor_minutes", "faded_minutes", "held_minutes"]
    expect fields.map(field => shown.json_at(field)).join(" ") == "600 600 0"

    // Nor does it pass those of its own subgroup.
    submit("p", add_group(science, "Physics"))
    expect scene.queue_order() == "a1 a2 p s2 s1"
    expect verdict("p", "s2") == "p less_use_per_share 2 Science"
  })
}

// ## Which queue is explained

test "its figures are as of when the first job left the queue, or now if both are waiting" {
  with_server(() => {
    for id in ["a", "b"] { submit(id, cluster) }
    scene.restart_after(1h)
    expect ask("a", "b").is_time_near("as_of", 0s)

    (first, second) = each(("a", "b"), ("b", "a"))
    match each("start", "cancel", "finish") {
      "finish" => finish(first, cluster, 1)
      action => expect post_report(first, action).status() == 200
    }

    scene.restart_after(2h)
    expect ask("a", "b").is_time_near("as_of", -2h)
    finish(second, cluster, 1)
    expect ask("a", "b").is_time_near("as_of", -2h)
  })
}

test "it explains a start by the queue at the time, whatever has changed since" {
  with_server(() => {
    (science, arts) = (add_group(cluster, "Science"), add_group(cluster, "Arts"))
    submit("s", science)
    submit("a", arts)
    finish("1", science, 100)
    explained = ask("s", "a").text_at("explanation")

    // A scheduler needn't report the start. A job's own minutes still don't count against it.
    if each(true, false) { launch("a") }
    finish("a", arts, 9000)
    _ = admin().patch("/groups/{science}", `{"shares":50}`)
    scene.restart_after(scene.one_week)
    launch("s")
    finish("s", science, 1)

    expect verdict("s", "a") == "a less_use_per_share 1 Cluster"
    expect ask("s", "a").text_at("explanation") == explained
    expect ask("s", "a").json_at("started_out_of_turn") == "false"
  })
}

test "it gives each side's held minutes as they were then" {
  with_server(() => {
    science = scene.add_close_faculties()
    launch("s1")
    explanation =
      "Job a1 ranked ahead of job s2 at level 1, within Cluster: Arts (800.00 faded minutes on 40 "
        + "shares) had used less per share than Science (600.00 faded and 1000 held minutes on 60 "
        + "shares)."
    expect ask("a1", "s2").text_at("explanation") == explanation

    // A job's own hold doesn't count against it.
    before = ask("s1", "a1")
    expect before.text_at("ahead") == "s1"
    expect before.int_at("a.held_minutes") == 0 and before.int_at("b.held_minutes") == 0

    launch("a1")
    finish("s1", science, 300)
    later = ask("a1", "s2")
    expect later.text_at("explanation") == explanation
    expect later.int_at("a.held_minutes") == 0 and later.int_at("b.held_minutes") == 1000
  })
}

test "a start is explained by the marks at the time, whatever they are since" {
  with_server(() => {
    for id in ["x", "y"] { submit(id, cluster) }
    was_urgent = each(true, false)
    for urgent in [not was_urgent, was_urgent] { mark("y", urgent) }
    launch("y")
    then = if was_urgent { "y urgent 1 Cluster" } else { "x submitted_first 1 Cluster" }
    for (id, urgent) in [("y", not was_urgent), ("x", true), ("y", was_urgent), ("y", false)] {
      mark(id, urgent)
      expect verdict("x", "y") == then
      expect ask("x", "y").json_at("started_out_of_turn") == "{not was_urgent}"
    }

    expect ask("x", "y").json_at("a.job.urgent") == "true"
    submit("z", cluster)
    mark("z")
    expect verdict("y", "z") == "null never_waited_together 1 Cluster"

    requeue("y")
    expect verdict("x", "y") == "x urgent 1 Cluster"
  })
}

test "a job that has gone back is compared in whichever of its runs last met the other" {
  with_server(() => {
    for id in ["x", "y"] { submit(id, cluster) }
    launch("y")
    as_of = ask("x", "y").text_at("as_of")
    scene.restart_after(1h)
    cancel("x")
    submit("z", cluster)
    cancel("z")
    submit("w", cluster)
    expect verdict("y", "w") == "null never_waited_together 1 Cluster"

    for run in 1..=3 {
      requeue("y", run)
      expect verdict("x", "y") == "x submitted_first 1 Cluster"
      expect ask("x", "y").json_at("started_out_of_turn") == "true"
      expect ask("x", "y").text_at("as_of") == as_of
      expect verdict("y", "z") == "null never_waited_together 1 Cluster"
      expect ask("y", "z").text_at("as_of") == ask("y", "z").text_at("b.job.arrived_at")
      expect verdict("y", "w") == "y submitted_first 1 Cluster"
      launch("y", run + 1)
    }
  })
}

test "neither of two jobs is ahead if they never waited together" {
  with_server(() => {
    submit("early", add_group(cluster, "Science"))
    launch("early")
    arts = add_group(cluster, "Arts", each(1, 2))  // With 2 shares, it would have been ahead.
    submit("late", arts)
    finish("unqueued", arts, 5)
    expect verdict("early", "late") == "null never_waited_together 1 Cluster"
    expect ask("early", "late").json_at("started_out_of_turn") == "false"
    expect verdict("unqueued", "late") == "null never_waited_together 2 Arts"
  })
}

test "jobs that never waited together have the figures from when the later one arrived" {
  with_server(() => {
    (science, arts) = (add_group(cluster, "Science", 3), add_group(cluster, "Arts"))
    finish("early", science, 100)
    scene.restart_after(scene.one_week)
    finish("late", arts, 7)
    _ = admin().patch("/groups/{science}", `{"name":"Renamed","shares":9}`)
    scene.restart_after(scene.one_week)

    reply = ask("early", "late")
    expect reply.text_at("as_of") == reply.text_at("b.job.arrived_at")
    expect reply.text_at("a.group_name") == "Science" and reply.int_at("a.shares") == 3
    expect reply.json_at("a.faded_minutes") == "50" and reply.json_at("b.faded_minutes") == "0"
  })
}

// ## Starts out of turn

test "it says when the scheduler didn't follow the queue" {
  with_server(() => {
    for id in ["first", "backfilled", "canceled"] { submit(id, cluster) }
    launch("backfilled")
    cancel("canceled")
    expect verdict("first", "backfilled") == "first submitted_first 1 Cluster"
    expect ask("first", "backfilled").json_at("started_out_of_turn") == "true"
    expect ask("first", "backfilled").contains("The scheduler started job backfilled first anyway.")
    expect ask("first", "canceled").json_at("started_out_of_turn") == "false"
  })
}

test "a job whose start was never reported isn't said to have started out of turn" {
  with_server(() => {
    for id in ["first", "short"] { submit(id, cluster) }
    finish("short", cluster, 1)
    expect verdict("first", "short") == "first submitted_first 1 Cluster"
    expect ask("first", "short").json_at("started_out_of_turn") == "false"
  })
}

test "a start out of turn is only told of until the two jobs wait together again" {
  with_server(() => {
    for id in ["first", "backfilled"] { submit(id, cluster) }
    launch("backfilled")
    requeue("backfilled")
    expect ask("first", "backfilled").json_at("started_out_of_turn") == "false"

    action = each("start", "cancel")
    expect post_report("backfilled", action, 2).status() == 200
    expect ask("first", "backfilled").json_at("started_out_of_turn") == "{action == "start"}"
  })
}
