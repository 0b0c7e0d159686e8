import keys
import server/scenarios { anonymous }
import ./scenes { join, with_server }

with scenarios
with Keys, keys.KeyChecks = scenes.database_keys()

test "an engineer sees only their own teams" {
  with_server(() => {
    (ann, bo) = (join("ann"), join("bo"))
    team = scenes.add_team(ann, "displays")
    expect "/teams/{ann.get("/teams").text_at("items.0.id")}" == team
    expect bo.get("/teams").int_at("items.size") == 0
    expect anonymous().get("/teams").status() == 401
  })
}

test "a retry doesn't make a second team, even if a reply is lost" {
  with_server(() => {
    ann = join("ann").with_header("idempotency-key", "k")
    _ = simulate(only: [:lost_reply], () => ann.post("/teams", `{"name":"displays"}`))
    expect ann.post("/teams", `{"name":"displays"}`).status() == 201
    expect ann.get("/teams").int_at("items.size") == 1
  })
}

test "an engineer can create only so many teams" {
  with_server(() => {
    ann = join("ann")
    for n in 0..max_teams_created { _ = scenes.add_team(ann, "team-{n}") }
    expect ann.post("/teams", `{"name":"one-more"}`).status() == 409
  })
}
