import keys
import server/scenarios { wait }
import ./scene { add_group, add_person, admin, cluster, post_job, submit, with_server }

with scenarios
with Keys, keys.KeyChecks = scene.secrets()

test "a waiting job starts or is canceled, and a repeated report changes nothing" {
  with_server(() => {
    lab = add_group(cluster, "Lab")
    for id in ["a", "b"] { submit(id, lab) }
    expect admin().get("/jobs/a").text_at("state") == "waiting"
    (started, canceled) = (admin().post("/jobs/a/start", ""), admin().post("/jobs/b/cancel", ""))
    expect started.text_at("state") == "running" and canceled.text_at("state") == "canceled"

    wait(1s)
    expect post_job("a", lab).body == started.body
    expect admin().post("/jobs/a/start", "").body == started.body
    expect admin().post("/jobs/b/cancel", "").body == canceled.body
    expect admin().post("/jobs/a/cancel", "").text_at("code") == "not_waiting"
    expect admin().post("/jobs/b/start", "").text_at("code") == "not_waiting"
  })
}

test "a job needs an id that fits in a path, and has one group" {
  with_server(() => {
    submit("12.head-node_3:a", add_group(cluster, "Lab"))
    expect admin().get("/jobs/12.head-node_3:a").status() == 200
    expect post_job("12.head-node_3:a", cluster).text_at("code") == "other_group"
    expect post_job("b", 99).status() == 404 and admin().post("/jobs/b/start", "").status() == 404
    for id in ["", "..", "a/b", "a b", "a".repeat(101)] {
      expect post_job(id, cluster).status() == 400
    }
  })
}

test "the scheduler reports jobs, and not even their group's head may" {
  with_server(() => {
    (ann, slurm) = (add_person("ann"), add_person("slurm", "scheduler"))
    lab = add_group(cluster, "Lab", head_id: ann.id)
    expect slurm.client.patch("/groups/{lab}", `{"shares":2}`).status() == 403
    submit("b", lab)
    for (path, body, status) in [
      ("/jobs", `{"id":"a","group_id":2}`, 201),
      ("/jobs/a/start", "", 200),
      ("/jobs/b/cancel", "", 200),
    ] {
      expect ann.client.post(path, body).status() == 403
      expect slurm.client.post(path, body).status() == status
    }
  })
}
