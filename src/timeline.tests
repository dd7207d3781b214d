import keys
import server/scenarios { move_clock }
import ./scene {
  add_group, admin, ask, cluster, faded_minutes_of, minutes_of, one_week, post_finish, post_job,
  submit, with_server,
}

with scenarios
with Keys, keys.KeyChecks = scene.secrets()

test "if the clock is set back, time stands still at the last write until it catches up" {
  with_server(() => {
    (science, arts) = (add_group(cluster, "Science"), add_group(cluster, "Arts"))
    finished_at = Clock.now()
    expect post_finish("1", science, 100, finished_at).status() == 200
    last_write = post_job("s", science).text_at("arrived_at")

    move_clock(-one_week)
    expect admin().get("/queue").text_at("as_of") == last_write
    expect post_job("a", arts).text_at("arrived_at") == last_write
    expect ask("s", "a").text_at("as_of") == last_write

    // The scheduler's clock is still right, so its jobs are taken, and count in full.
    expect post_finish("2", science, 10, finished_at).status() == 200
    expect faded_minutes_of(science) == "110"
    expect scene.queue_order() == "a s"

    move_clock(one_week * 2)
    expect admin().get("/queue").is_time_near("as_of", 0s)
    expect faded_minutes_of(science) == "55"
    expect post_job("later", arts).is_time_near("arrived_at", 0s)
  })
}

test "after a write while the clock was a year ahead, jobs are recorded but weigh nothing" {
  with_server(() => {
    move_clock(one_week * 52)
    submit("waiting", cluster)
    move_clock(-one_week * 52)

    expect post_finish("1", cluster, 1_000_000, Clock.now()).status() == 200
    expect minutes_of([cluster]) == [1_000_000] and faded_minutes_of(cluster) == "0"
  })
}
