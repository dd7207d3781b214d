import keys
import tasks
import server/scenarios { anonymous, wait }
import ./scene { add_group, add_person, admin, cluster, is_conflict, submit, with_server }

with scenarios
with Keys, keys.KeyChecks = scene.secrets()

test "an administrator adds an account, under a name of its own" {
  with_server(() => {
    ann = `{"name":"ann","role":"researcher"}`
    expect anonymous().post("/accounts", ann).status() == 401
    expect admin().post("/accounts", ann).status() == 201
    expect is_conflict(admin().post("/accounts", ann), "name_taken")
  })
}

test "only administrators hand out tokens, and a new token ends the last one" {
  with_server(() => {
    ann = add_person("ann")
    expect ann.client.get("/accounts").json_at("items.1")
      == `{"id":2,"name":"ann","role":"researcher"}`
    expect ann.client.post("/accounts", `{"name":"bo","role":"administrator"}`).status() == 403
    expect ann.client.post("/accounts/{ann.id}/token", "").status() == 403
    expect admin().post("/accounts/{ann.id}/token", "").status() == 201
    expect ann.client.get("/accounts").status() == 401
    expect admin().post("/accounts/99/token", "").status() == 404
    expect is_conflict(admin().post("/accounts/1/token", ""), "token_is_a_setting")
  })
}

test "someone who has been shut out saves nothing by a request that was already on its way" {
  with_server(() => {
    lab = add_group(cluster, "Lab")
    for id in ["waiting", "running"] { submit(id, lab) }
    scene.launch("running")
    for at, (method, path, body) in [
      ("POST", "/accounts/2/token", `{}`),  // The first caller's own account.
      ("POST", "/accounts", `{"name":"back door","role":"administrator"}`),
      ("POST", "/groups", `{"parent_id":1,"name":"Mine","shares":9}`),
      ("PATCH", "/groups/2", `{"shares":9}`),
      ("POST", "/jobs", `{"id":"new","group_id":2}`),
      ("PATCH", "/jobs/waiting", `{"urgent":true}`),
      ("POST", "/jobs/waiting/start", `{}`),
      ("POST", "/jobs/running/requeue", `{}`),
      ("POST", "/jobs/waiting/cancel", `{}`),
      (
        "POST",
        "/jobs/waiting/finish",
        `{"group_id":2,"processor_minutes":9,"finished_at":"2027-03-01T09:00:00Z"}`,
      ),
    ] {
      leaver = add_person("leaver {at}", "administrator")
      (status, _) = tasks.all(
        () => leaver.client.with_slow_body(400ms).call(method, path, body).status(),
        () => {
          wait(100ms)
          expect admin().post("/accounts/{leaver.id}/token", "").status() == 201
        },
      )
      expect (path, status) == (path, 401)
    }

    expect admin().get("/jobs/waiting").text_at("state") == "waiting"
    expect not scene.is_urgent("waiting")
    expect admin().get("/groups/{lab}").int_at("shares") == 1
  })
}

test "an administrator who races their own shutting out is left with no token" {
  set_time_limit(5m)
  with_server(() => {
    leaver = add_person("leaver", "administrator")
    callers = [admin(), leaver.client]
    replies = simulate(only: [], () => {
      tasks.map_index(2, at => callers[at].post("/accounts/{leaver.id}/token", ""))
    })

    // The account has one token, and it's the one that the leaver never saw.
    expect replies[1].status() is 201 | 401
    expect scene.with_token("kept", replies[0].text_at("token")).get("/queue").status() == 200
  })
}
