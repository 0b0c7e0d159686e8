import keys
import tasks
import server/scenarios { kill, start, wait }
import server/test_db
import ./scenes { add_team, add_teammate, invitation_from, join, with_server }

with scenarios
with Keys, keys.KeyChecks = scenes.database_keys()

// Time passes much faster in a test while the server is down.
fn stop_for(time: Duration) {
  kill()
  wait(time)
  start([])
}

test "only an owner adds and removes people" {
  with_server(() => {
    ann = join("ann")
    team = add_team(ann, "displays")
    (bo, bos_membership) = add_teammate(ann, team, "bo", "engineer")
    expect bo.get("{team}/members").text_at("items.1.name") == "bo"
    expect scenes.set_role(bo, bos_membership, "owner").status() == 403
    expect scenes.invite(bo, team).status() == 403

    expect ann.delete(bos_membership).status() == 204
    expect scenes.set_role(ann, bos_membership, "engineer").status() == 404
    expect bo.get("{team}/members").status() == 404
  })
}

test "an invitation makes a newcomer an engineer, and leaves a member's role as it is" {
  with_server(() => {
    (ann, bo) = (join("ann"), join("bo"))
    team = add_team(ann, "displays")
    for guest in [ann, bo] {
      expect guest.post("/invitations/accept", invitation_from(ann, team)).status() == 200
    }

    members = ann.get("{team}/members")
    expect members.text_at("items.0.role") == "owner"
    expect members.text_at("items.1.role") == "engineer"
    expect scenes.invite(bo, team).status() == 403
  })
}

test "an owner's session isn't enough to invite anyone, or to change who owns the team" {
  with_server(() => {
    ann = join("ann")
    team = add_team(ann, "displays")
    (_, bos_membership) = add_teammate(ann, team, "bo", "engineer")
    (_, cys_membership) = add_teammate(ann, team, "cy", "owner")
    before = ann.get("{team}/members").body

    expect ann.post("{team}/invitations", `{}`).status() == 400
    expect ann.put(bos_membership, `{"role":"owner"}`).status() == 400
    expect ann.put(cys_membership, `{"role":"engineer"}`).status() == 400
    expect ann.delete(cys_membership).status() == 409
    expect ann.get("{team}/members").body == before
  })
}

test "an owner can't leave a team without one" {
  with_server(() => {
    ann = join("ann")
    team = add_team(ann, "displays")
    own = "{team}/members/{ann.get("{team}/members").text_at("items.0.id")}"
    expect ann.delete(own).status() == 409
    expect scenes.set_role(ann, own, "engineer").status() == 409
  })
}

test "when two owners demote each other at once, one stays" {
  with_server(() => {
    ann = join("ann")
    team = add_team(ann, "displays")
    anns_membership = "{team}/members/{ann.get("{team}/members").text_at("items.0.id")}"
    (bo, bos_membership) = add_teammate(ann, team, "bo", "owner")

    demotions = [(ann, bos_membership), (bo, anns_membership)]
    statuses = simulate(only: [], () => tasks.map_index(2, i => {
      scenes.set_role(demotions[i].0, demotions[i].1, "engineer").status()
    }))

    expect statuses.sorted() == [204, 403]
    members = ann.get("{team}/members")
    for i, status in statuses {
      expect members.text_at("items.{i}.role") == if status == 204 { "owner" } else { "engineer" }
    }
  })
}

test "when two owners remove each other at once, both stay" {
  with_server(() => {
    ann = join("ann")
    team = add_team(ann, "displays")
    anns_membership = "{team}/members/{ann.get("{team}/members").text_at("items.0.id")}"
    (bo, bos_membership) = add_teammate(ann, team, "bo", "owner")

    removals = [(ann, bos_membership), (bo, anns_membership)]
    statuses = tasks.map_index(2, i => removals[i].0.delete(removals[i].1).status())
    expect statuses == [409, 409]
    expect test_db.rows("select who from st_seat where role = 'owner'").size == 2
  })
}

test "when two people accept one invitation at once, one gets in" {
  with_server(() => {
    (ann, guests) = (join("ann"), [join("bo"), join("cy")])
    team = add_team(ann, "displays")
    invitation = invitation_from(ann, team)
    statuses = tasks.map_index(2, i => guests[i].post("/invitations/accept", invitation).status())
    expect statuses.sorted() == [200, 404]
    expect ann.get("{team}/members").int_at("items.size") == 2
  })
}

test "an invitation ends after a week" {
  with_server(() => {
    (ann, bo) = (join("ann"), join("bo"))
    invitation = invitation_from(ann, add_team(ann, "displays"))
    stop_for(7 * 24h + 1m)
    expect bo.post("/invitations/accept", invitation).status() == 404
  })
}

test "an owner who is demoted or removed can't use an invitation that they kept" {
  with_server(() => {
    (ann, friend) = (join("ann"), join("cy"))
    team = add_team(ann, "displays")
    (bo, bos_membership) = add_teammate(ann, team, "bo", "owner")
    kept = invitation_from(bo, team)
    expect scenes.set_role(ann, bos_membership, "engineer").status() == 204
    if each(true, false) { expect ann.delete(bos_membership).status() == 204 }
    expect friend.post("/invitations/accept", kept).status() == 404
  })
}

test "an engineer who is removed can't use an invitation that they were sent" {
  with_server(() => {
    ann = join("ann")
    team = add_team(ann, "displays")
    (bo, bos_membership) = add_teammate(ann, team, "bo", "engineer")
    kept = invitation_from(ann, team)
    expect ann.delete(bos_membership).status() == 204
    expect bo.post("/invitations/accept", kept).status() == 404
  })
}

test "of two invitations that race for a team's last place, one gets it" {
  with_server(() => {
    (ann, bo) = (join("ann"), join("bo"))
    (team, other_team) = (add_team(ann, "displays"), add_team(ann, "cameras"))
    first = invitation_from(ann, team)
    for _ in 2..100 { expect scenes.invite(ann, team).status() == 201 }

    statuses = tasks.map_index(2, _ => scenes.invite(ann, team).status())
    expect statuses.sorted() == [201, 409]
    expect scenes.invite(ann, other_team).status() == 201

    // Using one makes room for one.
    expect bo.post("/invitations/accept", first).status() == 200
    expect scenes.invite(ann, team).status() == 201
    expect scenes.invite(ann, team).status() == 409
  })
}

test "invitations that have expired or been canceled don't work, and don't count" {
  with_server(() => {
    (ann, bo) = (join("ann"), join("bo"))
    team = add_team(ann, "displays")
    first = invitation_from(ann, team)
    for _ in 1..100 { expect scenes.invite(ann, team).status() == 201 }

    if each(true, false) {
      expect ann.delete("{team}/invitations").status() == 204
    } else {
      stop_for(7 * 24h - 1h)
      expect scenes.invite(ann, team).status() == 409
      stop_for(2h)
    }

    expect bo.post("/invitations/accept", first).status() == 404
    for _ in 0..100 { expect scenes.invite(ann, team).status() == 201 }
  })
}
