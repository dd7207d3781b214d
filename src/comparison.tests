import keys
import server/scenarios { Reply }
import ./scene { add_group, admin, cluster, finish, submit, with_server }

with scenarios
with Keys, keys.KeyChecks = scene.secrets()

fn ask(a: Str, b: Str) -> Reply { admin().get("/comparison?a={a}&b={b}") }

// Also checks that the answer is the same whichever job is named first.
fn verdict(a: Str, b: Str) -> Text {
  fields = ["ahead", "reason", "level.depth", "level.within_name"]
  (reply, swapped) = (ask(a, b), ask(b, a))
  expect fields.all(field => reply.json_at(field) == swapped.json_at(field))
  expect reply.text_at("a.job.id") == a and reply.json_at("a") == swapped.json_at("b")
  fields.map(field => reply.json_at(field)).join(" ").replace("\"", "")
}

test "it names the level at which two jobs part, and what decided there" {
  with_server(() => {
    (science, arts) = (add_group(cluster, "Science", 60), add_group(cluster, "Arts", 40))
    (physics, biology) = (add_group(science, "Physics"), add_group(science, "Biology"))
    geology = add_group(science, "Geology", 2)
    for (id, lab) in [("p", physics), ("a", arts), ("b2", biology), ("b1", biology)] {
      submit(id, lab)
    }

    submit("g", geology)
    submit("s", science)
    finish("1", physics, 500)
    finish("2", arts, 400)

    expect verdict("a", "p") == "p less_use_per_share 1 Cluster"
    expect verdict("p", "b1") == "b1 less_use_per_share 2 Science"
    expect verdict("g", "b1") == "g more_shares 2 Science"
    expect verdict("s", "b1") == "s older_sibling 2 Science"
    expect verdict("b1", "b2") == "b2 submitted_first 3 Biology"
    expect ask("s", "b1").json_at("a.own_jobs_only") == "true"
    expect ask("a", "p").text_at("explanation")
      == "Job p ranked ahead of job a at level 1, within Cluster: Science (500.00 faded minutes on "
        + "60 shares) had used less per share than Arts (400.00 faded minutes on 40 shares)."

    expect ask("a", "a").status() == 400 and ask("a", "unknown").status() == 404
  })
}
