import keys
import server/scenarios { anonymous }
import ./scenes { with_server }

with scenarios
with Keys, keys.KeyChecks = scenes.database_keys()

test "anyone can ask whether the server is up" {
  with_server(() => {
    reply = anonymous().get("/healthz")
    expect reply.status() == 200 and reply.body == "ok"
  })
}
