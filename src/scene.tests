// Helpers for the tests that run the real server beside an empty database, on a simulated network
// and clock. The clock starts on Monday 2027-03-01, just after 09:00 UTC.
import json
import keys { FakeKeys }
import server/db { Schema }
import server/scenarios { Reply, TestClient, as_user, kill, start, wait }
import server/test_db
import ./database
import ./main

const admin_token: Str = "the admin's token for tests"

// The test database accepts any client, so its password is empty.
pub fn secrets() -> FakeKeys {
  FakeKeys.with_keys([("DATABASE_URL", "".bytes), ("ADMIN_TOKEN", admin_token.bytes)])
}

pub fn with_server(settings: [Str] = [], scene: fn()) {
  test_db.run(main.main, database.Migrations.steps, settings: settings, scene)
}

pub fn with_token(name: Str, token: Str) -> TestClient {
  as_user(name).with_header("authorization", "Bearer {token}")
}

pub fn admin() -> TestClient { with_token("admin", admin_token) }

pub fn is_refused(reply: Reply, status: Int, code: Str) -> Bool {
  reply.status() == status and reply.text_at("code") == code
}

pub fn is_conflict(reply: Reply, code: Str) -> Bool { is_refused(reply, 409, code) }

pub data Person { id: Int, client: TestClient }

pub fn add_person(name: Str, role: Str = "researcher") -> Person {
  body = json.object().put("name", name).put("role", role).finish()
  id = admin().post("/accounts", body).int_at("id")
  token = admin().post("/accounts/{id}/token", "").text_at("token")
  Person { id, client: with_token(name, token) }
}

// The root group's id.
pub const cluster = 1

pub fn post_group(
  by: TestClient,
  parent_id: Int,
  name: Str,
  shares: Int,
  head_id: Int? = none,
) -> Reply {
  body = json.object().put("parent_id", parent_id).put("name", name).put("shares", shares)
  by.post("/groups", body.put("head_id", head_id).finish())
}

pub fn add_group(parent_id: Int, name: Str, shares: Int = 1, head_id: Int? = none) -> Int {
  post_group(admin(), parent_id, name, shares, head_id).int_at("id")
}

// The figures are its processors and its time limit.
pub fn post_job(id: Str, group_id: Int, figures: (Int, Int)? = none) -> Reply {
  var body = json.object().put("id", id).put("group_id", group_id)
  if figures is some((processors, limit)) {
    body = body.put("processors", processors).put("time_limit_minutes", limit)
  }

  admin().post("/jobs", body.finish())
}

pub fn submit(id: Str, group_id: Int, figures: (Int, Int)? = none) {
  expect post_job(id, group_id, figures).status() == 201
}

// The action is "start", "requeue" or "cancel".
pub fn post_report(id: Str, action: Str, run: Int? = none) -> Reply {
  query = if run is some(given) { "?run={given}" } else { "" }
  admin().post("/jobs/{id}/{action}{query}", "")
}

pub fn launch(id: Str, run: Int = 1) { expect post_report(id, "start", run).status() == 200 }

pub fn requeue(id: Str, run: Int = 1) { expect post_report(id, "requeue", run).status() == 200 }

pub fn cancel(id: Str) { expect post_report(id, "cancel").status() == 200 }

pub fn patch_mark(by: TestClient, id: Str, urgent: Bool) -> Reply {
  by.patch("/jobs/{id}", json.object().put("urgent", urgent).finish())
}

pub fn mark(id: Str, urgent: Bool = true) { expect patch_mark(admin(), id, urgent).status() == 204 }

pub fn is_urgent(id: Str) -> Bool {
  json.decode<Bool>(admin().get("/jobs/{id}").json_at("urgent"))
}

pub fn held_by(groups: [Int]) -> List<Int> {
  groups.map(id => admin().get("/groups/{id}").int_at("held_minutes"))
}

pub fn minutes_of(groups: [Int]) -> List<Int> {
  groups.map(id => admin().get("/groups/{id}").int_at("processor_minutes"))
}

// This is the figure as the reply spells it, such as "62.5".
pub fn faded_minutes_of(id: Int) -> Text { admin().get("/groups/{id}").json_at("faded_minutes") }

pub fn post_finish(id: Str, group_id: Int, minutes: Int, at: Moment) -> Reply {
  body = json.object().put("group_id", group_id).put("processor_minutes", minutes)
  admin().post("/jobs/{id}/finish", body.put("finished_at", at).finish())
}

pub fn finish(id: Str, group_id: Int, minutes: Int) {
  expect post_finish(id, group_id, minutes, Clock.now()).status() == 200
}

// Science is ahead until s1 starts. Returns its id.
pub fn add_close_faculties() -> Int {
  (science, arts) = (add_group(cluster, "Science", 60), add_group(cluster, "Arts", 40))
  finish("s0", science, 600)
  finish("a0", arts, 800)
  submit("s1", science, (10, 100))
  submit("s2", science)
  submit("a1", arts)
  science
}

pub const one_week = 168h

// Time passes quickest while the server is off.
pub fn restart_after(time: Duration) {
  kill()
  wait(time)
  start([])
}

// The waiting jobs' ids, with spaces between them.
pub fn queue_order() -> Text {
  reply = admin().get("/queue")
  List.filled_by(reply.int_at("jobs.size"), at => reply.text_at("jobs.{at}.id")).join(" ")
}

// Asks why one of two jobs went before the other.
pub fn ask(a: Str, b: Str) -> Reply { ask_as(admin(), a, b) }

pub fn ask_as(by: TestClient, a: Str, b: Str) -> Reply { by.get("/comparison?a={a}&b={b}") }
