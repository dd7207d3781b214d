import keys
import server/scenarios { anonymous }
import ./scene { admin, with_server }

with scenarios
with Keys, keys.KeyChecks = scene.secrets()

test "an administrator adds an account, under a name of its own" {
  with_server(() => {
    ann = `{"name":"ann","role":"researcher"}`
    expect anonymous().post("/accounts", ann).status() == 401
    expect admin().post("/accounts", ann).status() == 201
    expect admin().post("/accounts", ann).text_at("code") == "name_taken"
  })
}
