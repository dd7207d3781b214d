import keys
import server/scenarios { anonymous }
import ./scene { add_person, admin, with_server }

with scenarios
with Keys, keys.KeyChecks = scene.secrets()

test "an administrator adds an account, under a name of its own" {
  with_server(() => {
    ann = `{"name":"ann","role":"researcher"}`
    expect anonymous().post("/accounts", ann).status() == 401
    expect admin().post("/accounts", ann).status() == 201
    expect admin().post("/accounts", ann).text_at("code") == "name_taken"
  })
}

test "only administrators hand out tokens, and a new token ends the last one" {
  with_server(() => {
    ann = add_person("ann")
    expect ann.client.get("/accounts").json_at("items.1")
      == `{"id":2,"name":"ann","role":"researcher"}`
    expect ann.client.post("/accounts", `{"name":"bo","role":"administrator"}`).status() == 403
    expect ann.client.post("/accounts/{ann.id}/token", "").status() == 403
    expect admin().post("/accounts/{ann.id}/token", "").status() == 201
    expect ann.client.get("/accounts").status() == 401
    expect admin().post("/accounts/99/token", "").status() == 404
    expect admin().post("/accounts/1/token", "").text_at("code") == "token_is_a_setting"
  })
}
