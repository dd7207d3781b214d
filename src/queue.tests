import keys
import server/scenarios
import ./scene {
  add_group, admin, cancel, cluster, finish, held_by, launch, minutes_of, one_week, queue_order,
  submit, with_server,
}

with scenarios
with Keys, keys.KeyChecks = scene.secrets()

test "the queue has just the waiting jobs, and one group's go oldest first" {
  with_server(() => {
    expect queue_order() == ""
    for id in ["z", "started", "canceled", "finished", "a", "m"] { submit(id, cluster) }
    launch("started")
    cancel("canceled")
    finish("finished", cluster, 1)
    expect queue_order() == "z a m"

    front = admin().get("/queue?limit=1")
    expect front.json_at("jobs") == `[{"id":"z","group_id":1}]` and front.int_at("waiting") == 3
    expect admin().get("/queue?limit={Int.max_value()}").int_at("jobs.size") == 3
    expect admin().get("/queue?limit=0").status() == 400
  })
}

test "a faculty's jobs stay together, and follow its use for its share" {
  with_server(() => {
    (science, arts) = (add_group(cluster, "Science", 60), add_group(cluster, "Arts", 40))
    (physics, biology) = (add_group(science, "Physics"), add_group(science, "Biology"))
    for (id, lab) in [("p", physics), ("a", arts), ("b", biology)] { submit(id, lab) }
    finish("1", physics, 500)
    finish("2", arts, 400)
    expect queue_order() == "b p a"

    // Biology has used nothing, and still waits with the rest of Science.
    finish("3", physics, 101)
    expect queue_order() == "a b p"

    _ = admin().patch("/groups/{science}", `{"shares":61}`)
    expect queue_order() == "b p a"
  })
}

test "heavy use three weeks ago counts for less than light use now" {
  with_server(() => {
    (science, arts) = (add_group(cluster, "Science"), add_group(cluster, "Arts"))
    submit("s", science)
    submit("a", arts)
    finish("1", arts, 800)
    scene.restart_after(one_week * 3)
    finish("2", science, 99)
    expect queue_order() == "s a"
    finish("3", science, 2)
    expect queue_order() == "a s"
  })
}

test "fresh subgroups neither overtake a sibling nor win a tie with it" {
  with_server(() => {
    (science, arts) = (add_group(cluster, "Science"), add_group(cluster, "Arts"))
    finish("1", science, 100)
    finish("2", arts, each(100, 101))
    fresh = add_group(add_group(arts, "Fresh", 1_000_000_000), "Fresher", 1_000_000_000)
    for (id, lab) in [("own", arts), ("fresh", fresh), ("s", science)] { submit(id, lab) }
    expect queue_order() == "s fresh own"
  })
}

test "a group's own jobs compete with its subgroups by own_shares" {
  with_server(() => {
    lab = add_group(cluster, "Lab")
    project = add_group(lab, "Project", 2)
    submit("own", lab)
    submit("project", project)
    finish("1", lab, 10)
    finish("2", project, 10)
    expect queue_order() == "project own"
    _ = admin().patch("/groups/{lab}", `{"own_shares":3}`)
    expect queue_order() == "own project"
  })
}

test "a scheduler that reads the queue after each start fills the cluster by shares" {
  set_time_limit(5m)
  with_server(() => {
    (science, arts) = (add_group(cluster, "Science", 60), add_group(cluster, "Arts", 40))
    for (letter, faculty) in [("s", science), ("a", arts)] {
      for n in 1..=100 { submit("{letter}{n}", faculty, (10, 100)) }
    }

    var started = List<Text>()
    for _ in 0..100 {
      first = admin().get("/queue?limit=1").text_at("jobs.0.id")
      launch(first)
      started.push(first)
    }

    groups = [science, arts, cluster]
    expect started[..5].join(" ") == "s1 a1 s2 a2 s3"
    expect held_by(groups) == [60_000, 40_000, 100_000] and minutes_of(groups) == [0, 0, 0]
  })
}

test "a job counts by its hold while it runs, and by its real minutes afterwards" {
  with_server(() => {
    science = scene.add_close_faculties()
    expect queue_order() == "s1 s2 a1"
    launch("s1")
    expect queue_order() == "a1 s2"
    finish("s1", science, 300)
    expect queue_order() == "s2 a1" and held_by([science]) == [0]
    expect minutes_of([science]) == [900]
  })
}

test "a group's own jobs count just their own holds against its subgroups" {
  with_server(() => {
    lab = add_group(cluster, "Lab")
    project = add_group(lab, "Project")
    submit("l1", lab, (2, 50))
    submit("l2", lab)
    submit("p1", project, (1, 60))
    submit("p2", project)
    expect queue_order() == "l1 l2 p1 p2"
    launch("l1")
    expect queue_order() == "p1 p2 l2"
    launch("p1")
    expect queue_order() == "p2 l2" and held_by([lab, project]) == [160, 60]
  })
}

test "running a job in a fresh subgroup doesn't hide its hold" {
  with_server(() => {
    (science, arts) = (add_group(cluster, "Science"), add_group(cluster, "Arts"))
    submit("hidden", add_group(add_group(science, "Fresh"), "Fresher", 1_000_000_000), (1, 1))
    launch("hidden")
    submit("s", add_group(science, "Freshest", 1_000_000_000))
    submit("a", arts)
    expect queue_order() == "a s"
  })
}
