import keys
import tasks
import server/scenarios { anonymous }
import ./scenes { join, with_server }

with scenarios
with Keys, keys.KeyChecks = scenes.database_keys()

test "an engineer sees only their own teams" {
  with_server(() => {
    (ann, bo) = (join("ann"), join("bo"))
    team = scenes.add_team(ann, "displays")
    expect "/teams/{ann.get("/teams").text_at("items.0.id")}" == team
    expect bo.get("/teams").int_at("items.size") == 0
    expect anonymous().get("/teams").status() == 401
  })
}

test "a retry doesn't make a second team, even if a reply is lost" {
  with_server(() => {
    ann = join("ann").with_header("idempotency-key", "k")
    _ = simulate(only: [:lost_reply], () => ann.post("/teams", `{"name":"displays"}`))
    expect ann.post("/teams", `{"name":"displays"}`).status() == 201
    expect ann.get("/teams").int_at("items.size") == 1
  })
}

test "an engineer can create only so many teams" {
  with_server(() => {
    ann = join("ann")
    for n in 0..max_teams_created { _ = scenes.add_team(ann, "team-{n}") }
    expect ann.post("/teams", `{"name":"one-more"}`).status() == 409
  })
}

test "a team counts against its creator even after they've been removed from it" {
  with_server(() => {
    ann = join("ann")
    team = scenes.add_team(ann, "handed-over")
    anns_membership = scenes.membership_of(ann, team)
    (bo, _) = scenes.add_teammate(ann, team, "bo", "owner")
    expect scenes.set_role(bo, anns_membership, "engineer").status() == 204
    expect bo.delete(anns_membership).status() == 204

    for n in 1..20 { _ = scenes.add_team(ann, "team-{n}") }
    expect ann.post("/teams", `{"name":"one-more"}`).status() == 409

    // It doesn't count against the owner who has it now.
    for n in 1..20 { _ = scenes.add_team(bo, "team-{n}") }
    statuses = tasks.map_index(2, _ => bo.post("/teams", `{"name":"last"}`).status())
    expect statuses.sorted() == [201, 409]
  })
}
