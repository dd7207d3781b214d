import keys
import tasks
import time
import server/scenarios { Reply, move_clock, set_peer, wait }
import ./scene {
  add_group, admin, ask, cluster, faded_minutes_of, one_week, post_finish, submit, with_server,
}

with scenarios
with Keys, keys.KeyChecks = scene.secrets()

fn midnight() -> Moment {
  time.parse("2027-03-08T00:00:00Z") else panic("that's a time")
}

// Job b is ahead until midnight, when A's 1,000 minutes fade to less than the 700 that B holds.
fn add_rivals() {
  (a, b) = (add_group(cluster, "A"), add_group(cluster, "B"))
  scene.finish("used", a, 1000)
  submit("held", b, (7, 100))
  scene.launch("held")
  submit("a", a)
  submit("b", b, (1, 1))
  scene.restart_after(midnight() - 10s - Clock.now())
  expect scene.queue_order() == "b a"
}

// Reads the queue over and over until b has left it, and returns the last one that had both jobs.
fn last_queue_with_both() -> Reply {
  var last = admin().get("/queue")
  loop {
    next = admin().get("/queue")
    if next.int_at("waiting") < 2 { return last }
    last = next
  }
}

// Reports b's departure to a slow database, behind some finishes for a third group.
fn race_midnight(
  action: Str,
  finishes: Int,
  head_start: Duration,
  body: Str = "",
  reads_once: Bool = false,
) -> Reply {
  third = add_group(cluster, "C")
  _ = tasks.map_index(finishes + 2, _ => scene.queue_order())  // This opens the connections.
  set_peer("sql", :slow(10ms))
  wait(midnight() - head_start - Clock.now())

  (last, _, _) = tasks.all(
    () => if reads_once { admin().get("/queue") } else { last_queue_with_both() },
    () => tasks.map_index(finishes, at => scene.finish("c{at}", third, 1)),
    () => {
      wait(5ms)
      expect admin().post("/jobs/b/{action}", body).status() == 200
    },
  )
  last
}

test "a cancel that's sent before midnight and answered after it is explained by the last queue" {
  with_server(() => {
    add_rivals()
    last = race_midnight("cancel", finishes: 12, head_start: 100ms)
    expect Clock.now() > midnight()
    expect ask("a", "b").text_at("ahead") == last.text_at("jobs.0.id")
  })
}

test "however a job leaves at midnight, it's explained by the last queue that had it" {
  set_time_limit(5m)
  (action, body) = each(
    ("start", ""),
    ("cancel", ""),
    ("finish", `{"group_id":3,"processor_minutes":1,"finished_at":"2027-03-07T23:59:00Z"}`),
  )

  // With 20, the report and the reads also have to wait for a connection.
  finishes = each(0, 3, 20)
  head_start = each(10ms, 50ms, 90ms, 250ms, 2s)
  with_server(() => {
    add_rivals()
    last = race_midnight(action, finishes, head_start, body)
    (first, compared) = (last.text_at("jobs.0.id"), ask("a", "b"))
    expect compared.text_at("ahead") == first
    expect compared.json_at("started_out_of_turn") == "{action == "start" and first == "a"}"
    expect compared.text_at("as_of")[..10] == last.text_at("as_of")[..10]

    // Later queues don't have both jobs, so they change nothing.
    set_peer("sql", :ok)
    scene.restart_after(one_week)
    expect scene.queue_order() == "a" and ask("a", "b").body == compared.body
  })
}

test "a start that waits for a connection until Monday is explained by Sunday's queue, if that was the last" {
  with_server(() => {
    add_rivals()
    last = race_midnight("start", finishes: 20, head_start: 100ms, reads_once: true)
    expect Clock.now() > midnight() and last.text_at("jobs.0.id") == "b"
    expect ask("a", "b").text_at("ahead") == "b"
    expect ask("a", "b").json_at("started_out_of_turn") == "false"
  })
}

test "with no write under way, a queue has Monday's figures from midnight" {
  with_server(() => {
    add_rivals()
    wait(midnight() - Clock.now())
    expect scene.queue_order() == "a b" and ask("a", "b").text_at("ahead") == "a"
  })
}

test "a start that's sent after midnight is explained by Monday's figures, though nobody read them" {
  with_server(() => {
    add_rivals()
    wait(midnight() + 10ms - Clock.now())
    scene.launch("b")
    expect ask("a", "b").json_at("started_out_of_turn") == "true"
  })
}

test "a finish that's dated just after midnight counts in the week that it's posted in" {
  with_server(() => {
    (a, b) = (add_group(cluster, "A"), add_group(cluster, "B"))
    submit("a", a)
    submit("b", b)
    scene.restart_after(midnight() - 2m - Clock.now())
    expect post_finish("early", a, 1000, midnight() + 1m).status() == 200
    expect faded_minutes_of(a) == "1000" and scene.queue_order() == "b a"

    scene.restart_after(4m)
    expect post_finish("late", b, 600, midnight() + 1m).status() == 200
    expect faded_minutes_of(a) == "500" and faded_minutes_of(b) == "600"
    expect scene.queue_order() == "a b"
  })
}

test "a queue that's read while the clock is a year ahead changes no later queue or explanation" {
  with_server(() => {
    add_rivals()
    move_clock(one_week * 52)
    expect scene.queue_order() == "a b"
    move_clock(-one_week * 52)
    expect ask("a", "b").text_at("ahead") == "b"

    if each(false, true) {
      submit("later", admin().get("/jobs/b").int_at("group_id"))
      scene.launch("later")
      expect ask("a", "later").text_at("ahead") == "later"
    }

    expect scene.queue_order() == "b a"
    scene.launch("b")
    expect ask("a", "b").text_at("ahead") == "b"
  })
}

test "a queue that's read while the clock is a day ahead doesn't date a later start" {
  with_server(() => {
    add_rivals()
    move_clock(25h)
    expect scene.queue_order() == "a b"
    move_clock(-24h)
    scene.launch("a")
    expect ask("a", "b").text_at("as_of") == ask("a", "b").text_at("a.job.started_at")
  })
}
