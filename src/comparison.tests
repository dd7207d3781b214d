import keys
import server/scenarios { Reply }
import ./scene { add_group, admin, cluster, finish, submit, with_server }

with scenarios
with Keys, keys.KeyChecks = scene.secrets()

fn ask(a: Str, b: Str) -> Reply { admin().get("/comparison?a={a}&b={b}") }

// Also checks that the answer is the same whichever job is named first.
fn verdict(a: Str, b: Str) -> Text {
  fields = ["ahead", "reason", "level.depth", "level.within_name"]
  (reply, swapped) = (ask(a, b), ask(b, a))
  expect fields.all(field => reply.json_at(field) == swapped.json_at(field))
  expect reply.text_at("a.job.id") == a and reply.json_at("a") == swapped.json_at("b")
  fields.map(field => reply.json_at(field)).join(" ").replace("\"", "")
}

test "it names the level at which two jobs part, and what decided there" {
  with_server(() => {
    (science, arts) = (add_group(cluster, "Science", 60), add_group(cluster, "Arts", 40))
    (physics, biology) = (add_group(science, "Physics"), add_group(science, "Biology"))
    geology = add_group(science, "Geology", 2)
    for (id, lab) in [("p", physics), ("a", arts), ("b2", biology), ("b1", biology)] {
      submit(id, lab)
    }

    submit("g", geology)
    submit("s", science)
    finish("1", physics, 500)
    finish("2", arts, 400)

    expect verdict("a", "p") == "p less_use_per_share 1 Cluster"
    expect verdict("p", "b1") == "b1 less_use_per_share 2 Science"
    expect verdict("g", "b1") == "g more_shares 2 Science"
    expect verdict("s", "b1") == "s older_sibling 2 Science"
    expect verdict("b1", "b2") == "b2 submitted_first 3 Biology"
    expect ask("s", "b1").json_at("a.own_jobs_only") == "true"
    expect ask("a", "p").text_at("explanation")
      == "Job p ranked ahead of job a at level 1, within Cluster: Science (500.00 faded minutes on "
        + "60 shares) had used less per share than Arts (400.00 faded minutes on 40 shares)."

    expect ask("a", "a").status() == 400 and ask("a", "unknown").status() == 404
  })
}

test "it explains a start by the queue at the time, whatever has changed since" {
  with_server(() => {
    (science, arts) = (add_group(cluster, "Science"), add_group(cluster, "Arts"))
    submit("s", science)
    submit("a", arts)
    finish("1", science, 100)
    explained = ask("s", "a").text_at("explanation")

    // A scheduler needn't report the start. A job's own minutes still don't count against it.
    if each(true, false) { _ = admin().post("/jobs/a/start", "") }
    finish("a", arts, 9000)
    _ = admin().patch("/groups/{science}", `{"shares":50}`)
    scene.restart_after(scene.one_week)
    _ = admin().post("/jobs/s/start", "")
    finish("s", science, 1)

    expect verdict("s", "a") == "a less_use_per_share 1 Cluster"
    expect ask("s", "a").text_at("explanation") == explained
    expect ask("s", "a").json_at("started_out_of_turn") == "false"
  })
}

test "it says when the scheduler didn't follow the queue" {
  with_server(() => {
    for id in ["first", "backfilled", "canceled"] { submit(id, cluster) }
    _ = admin().post("/jobs/backfilled/start", "")
    _ = admin().post("/jobs/canceled/cancel", "")
    expect verdict("first", "backfilled") == "first submitted_first 1 Cluster"
    expect ask("first", "backfilled").json_at("started_out_of_turn") == "true"
    expect ask("first", "backfilled").contains("The scheduler started job backfilled first anyway.")
    expect ask("first", "canceled").json_at("started_out_of_turn") == "false"
  })
}

test "neither of two jobs is ahead if they never waited together" {
  with_server(() => {
    submit("early", add_group(cluster, "Science"))
    _ = admin().post("/jobs/early/start", "")
    arts = add_group(cluster, "Arts")
    submit("late", arts)
    finish("unqueued", arts, 5)
    expect verdict("early", "late") == "null never_waited_together 1 Cluster"
    expect verdict("unqueued", "late") == "null never_waited_together 2 Arts"
  })
}
