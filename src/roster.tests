import keys
import tasks
import server/scenarios
import server/test_db
import ./scenes { add_team, add_teammate, join, with_server }

with scenarios
with Keys, keys.KeyChecks = scenes.database_keys()

test "only an owner adds and removes people" {
  with_server(() => {
    ann = join("ann")
    team = add_team(ann, "displays")
    (bo, bos_membership) = add_teammate(ann, team, "bo", "engineer")
    expect bo.get("{team}/members").text_at("items.1.name") == "bo"
    expect bo.put(bos_membership, `{"role":"owner"}`).status() == 403

    expect ann.put("{team}/members/nobody", `{"role":"engineer"}`).status() == 409
    expect ann.delete(bos_membership).status() == 204
    expect bo.get("{team}/members").status() == 404
  })
}

test "an owner can't leave a team without one" {
  with_server(() => {
    ann = join("ann")
    team = add_team(ann, "displays")
    own = "{team}/members/{ann.get("{team}/members").text_at("items.0.id")}"
    expect ann.delete(own).status() == 409
    expect ann.put(own, `{"role":"engineer"}`).status() == 409
  })
}

test "when two owners remove each other at once, one stays" {
  with_server(() => {
    ann = join("ann")
    team = add_team(ann, "displays")
    anns_membership = "{team}/members/{ann.get("{team}/members").text_at("items.0.id")}"
    (bo, bos_membership) = add_teammate(ann, team, "bo", "owner")

    removals = [(ann, bos_membership), (bo, anns_membership)]
    statuses = tasks.map_index(2, i => removals[i].0.delete(removals[i].1).status())
    expect statuses.sorted() == [204, 404]
    expect test_db.rows("select role from st_seat").size == 1
  })
}
