import keys
import sql
import tasks
import server/scenarios { Reply, TestClient, anonymous, as_user, kill, start, wait }
import server/test_db
import ./database
import ./main
import ./scenes { add_team, add_teammate, invitation_from, join, with_server }

with scenarios
with Keys, keys.KeyChecks = scenes.database_keys()

// Time passes much faster in a test while the server is down.
fn stop_for(time: Duration) {
  kill()
  wait(time)
  start([])
}

const wrong_password: Str = "a wrong guess"

const new_password: Str = "something else entirely"

fn change_password(who: TestClient) -> Reply {
  who.post("/password", scenes.password_change(scenes.password_of(who.name), new_password))
}

// Under faults, a change that got a 5xx or no reply may or may not have been saved.
fn has_new_password(name: Str, change: Reply) -> Bool {
  is_changed = anonymous().post("/login", scenes.login_of(name)).status() == 401
  if change.end is :status(200) { expect is_changed }
  is_changed
}

fn refusal(reply: Reply) -> Text { "{reply.status()} {reply.text_at("code")}" }

test "only an owner adds and removes people" {
  with_server(() => {
    ann = join("ann")
    team = add_team(ann, "displays")
    (bo, bos_membership) = add_teammate(ann, team, "bo", "engineer")
    expect bo.get("{team}/members").text_at("items.1.name") == "bo"
    expect scenes.set_role(bo, bos_membership, "owner").status() == 403
    expect scenes.invite(bo, team).status() == 403

    expect ann.delete(bos_membership).status() == 204
    expect scenes.set_role(ann, bos_membership, "engineer").status() == 404
    expect bo.get("{team}/members").status() == 404
  })
}

test "an invitation makes a newcomer an engineer, and leaves a member's role as it is" {
  with_server(() => {
    (ann, bo) = (join("ann"), join("bo"))
    team = add_team(ann, "displays")
    for guest in [ann, bo] {
      expect guest.post("/invitations/accept", invitation_from(ann, team)).status() == 200
    }

    members = ann.get("{team}/members")
    expect members.text_at("items.0.role") == "owner"
    expect members.text_at("items.1.role") == "engineer"
    expect scenes.invite(bo, team).status() == 403
  })
}

test "an owner's session isn't enough to invite anyone, or to change who owns the team" {
  with_server(() => {
    ann = join("ann")
    team = add_team(ann, "displays")
    (_, bos_membership) = add_teammate(ann, team, "bo", "engineer")
    (_, cys_membership) = add_teammate(ann, team, "cy", "owner")
    before = ann.get("{team}/members").body

    expect ann.post("{team}/invitations", `{}`).status() == 400
    expect ann.put(bos_membership, `{"role":"owner"}`).status() == 400
    expect ann.put(cys_membership, `{"role":"engineer"}`).status() == 400
    expect ann.delete(cys_membership).status() == 409
    expect ann.get("{team}/members").body == before
  })
}

test "an invitation takes the owner's password" {
  with_server(() => {
    (ann, eve) = (join("ann"), join("eve"))
    team = add_team(ann, "displays")
    missing = ann.post("{team}/invitations", `{}`)
    expect missing.status() == 400 and missing.text_at("field") == "password"
    wrong = ann.post("{team}/invitations", scenes.with_password(wrong_password))
    expect refusal(wrong) == "403 bad_password"
    expect test_db.rows("select team_id from invitation").is_empty()

    expect eve.post("/invitations/accept", invitation_from(ann, team)).status() == 200
    members = ann.get("{team}/members")
    expect members.text_at("items.1.name") == "eve"
      and members.text_at("items.1.role") == "engineer"
  })
}

test "setting either role takes the owner's password, and a refusal cancels no invitation" {
  with_server(() => {
    (ann, eve) = (join("ann"), join("eve"))
    team = add_team(ann, "displays")
    (_, bos_membership) = add_teammate(ann, team, "bo", "engineer")
    invitation = invitation_from(ann, team)

    for role in ["owner", "engineer"] {
      missing = ann.put(bos_membership, json.object().put("role", role).finish())
      expect missing.status() == 400 and missing.text_at("field") == "password"
      wrong = ann.put(bos_membership, scenes.role_change(role, wrong_password))
      expect refusal(wrong) == "403 bad_password"
    }

    expect ann.get("{team}/members").text_at("items.1.role") == "engineer"
    expect eve.post("/invitations/accept", invitation).status() == 200
    expect scenes.set_role(ann, bos_membership, "owner").status() == 204
    expect ann.get("{team}/members").text_at("items.1.role") == "owner"
  })
}

test "an owner has to be made an engineer before they're removed" {
  with_server(() => {
    ann = join("ann")
    team = add_team(ann, "displays")
    anns_membership = scenes.membership_of(ann, team)
    (bo, bos_membership) = add_teammate(ann, team, "bo", "owner")

    expect refusal(bo.delete(anns_membership)) == "409 is_owner"
    expect refusal(bo.delete(bos_membership)) == "409 own_membership"
    expect scenes.set_role(bo, anns_membership, "engineer").status() == 204
    expect bo.delete(anns_membership).status() == 204
    expect ann.get("{team}/members").status() == 404
  })
}

test "whatever the password, an outsider gets 404, an engineer 403 and a key 401" {
  with_server(() => {
    (ann, eve) = (join("ann"), join("eve"))
    team = add_team(ann, "displays")
    (bo, bos_membership) = add_teammate(ann, team, "bo", "engineer")
    (script, _) = scenes.add_script(ann, team)

    for (caller, status) in [(eve, 404), (bo, 403), (script, 401)] {
      replies = ["ann", "bo", "eve"].map(name => scenes.password_of(name)).flat_map(password => [
        caller.post("{team}/invitations", scenes.with_password(password)),
        caller.put(bos_membership, scenes.role_change("owner", password)),
      ]) + [caller.post("{team}/invitations", `{}`), caller.put(bos_membership, `{"role":"owner"}`)]
      expect replies.all(reply => reply.status() == status and reply.body == replies[0].body)
    }
  })
}

test "wrong passwords for keys, invitations and roles count toward one limit" {
  with_server(() => {
    ann = join("ann")
    team = add_team(ann, "displays")
    (_, bos_membership) = add_teammate(ann, team, "bo", "engineer")
    guesses = [
      ann.new_request("POST", "{team}/keys", `{"label":"ci","password":"a wrong guess"}`),
      ann.new_request("POST", "{team}/invitations", scenes.with_password(wrong_password)),
      ann.new_request("PUT", bos_membership, scenes.role_change("owner", wrong_password)),
    ]

    // Past the limit, a lone guess waits for its turn, so these are sent five at once.
    (first, second) = (each(0..3), each(0..3))
    expect tasks.map_index(5, _ => guesses[first].send().status()) == [403, 403, 403, 403, 403]
    statuses = tasks.map_index(5, _ => guesses[second].send().status())
    expect statuses.sorted() == [403, 403, 429, 429, 429]
  })
}

test "a role that's set again under the same idempotency key changes nothing" {
  with_server(() => {
    ann = join("ann")
    team = add_team(ann, "displays")
    (_, bos_membership) = add_teammate(ann, team, "bo", "engineer")
    retrying = ann.with_header("idempotency-key", "k")
    expect scenes.set_role(retrying, bos_membership, "owner").status() == 204
    expect scenes.set_role(ann, bos_membership, "engineer").status() == 204

    expect refusal(scenes.set_role(retrying, bos_membership, "owner")) == "409 already_done"
    expect ann.get("{team}/members").text_at("items.1.role") == "engineer"

    // An invitation's retry gets a new code.
    expect invitation_from(retrying, team) != invitation_from(retrying, team)
  })
}

test "an owner can't leave a team without one" {
  with_server(() => {
    ann = join("ann")
    team = add_team(ann, "displays")
    own = scenes.membership_of(ann, team)
    expect ann.delete(own).status() == 409
    expect scenes.set_role(ann, own, "engineer").status() == 409
  })
}

test "when two owners demote each other at once, one stays" {
  with_server(() => {
    ann = join("ann")
    team = add_team(ann, "displays")
    anns_membership = scenes.membership_of(ann, team)
    (bo, bos_membership) = add_teammate(ann, team, "bo", "owner")

    demotions = [(ann, bos_membership), (bo, anns_membership)]
    statuses = simulate(only: [], () => tasks.map_index(2, i => {
      scenes.set_role(demotions[i].0, demotions[i].1, "engineer").status()
    }))

    expect statuses.sorted() == [204, 403]
    members = ann.get("{team}/members")
    for i, status in statuses {
      expect members.text_at("items.{i}.role") == if status == 204 { "owner" } else { "engineer" }
    }
  })
}

test "when two owners remove each other at once, both stay" {
  with_server(() => {
    ann = join("ann")
    team = add_team(ann, "displays")
    anns_membership = scenes.membership_of(ann, team)
    (bo, bos_membership) = add_teammate(ann, team, "bo", "owner")

    removals = [(ann, bos_membership), (bo, anns_membership)]
    statuses = tasks.map_index(2, i => removals[i].0.delete(removals[i].1).status())
    expect statuses == [409, 409]
    expect test_db.rows("select who from st_seat where role = 'owner'").size == 2
  })
}

test "someone who is made an owner as they're being removed is either removed first, or stays" {
  with_server(() => {
    ann = join("ann")
    team = add_team(ann, "displays")
    (_, bos_membership) = add_teammate(ann, team, "bo", "engineer")
    calls = [
      ann.new_request(
        "PUT",
        bos_membership,
        scenes.role_change("owner", scenes.password_of("ann")),
      ),
      ann.new_request("DELETE", bos_membership, ""),
    ]

    statuses = simulate(only: [], () => tasks.map_index(2, i => calls[i].send().status()))
    owners = test_db.rows("select who from st_seat where role = 'owner'").size
    expect (statuses == [204, 409] and owners == 2) or (statuses == [404, 204] and owners == 1)
  })
}

test "when two people accept one invitation at once, one gets in" {
  with_server(() => {
    (ann, guests) = (join("ann"), [join("bo"), join("cy")])
    team = add_team(ann, "displays")
    invitation = invitation_from(ann, team)
    statuses = tasks.map_index(2, i => guests[i].post("/invitations/accept", invitation).status())
    expect statuses.sorted() == [200, 404]
    expect ann.get("{team}/members").int_at("items.size") == 2
  })
}

test "an invitation ends after a week" {
  with_server(() => {
    (ann, bo) = (join("ann"), join("bo"))
    invitation = invitation_from(ann, add_team(ann, "displays"))
    stop_for(7 * 24h + 1m)
    expect bo.post("/invitations/accept", invitation).status() == 404
  })
}

test "an owner who is demoted or removed can't use an invitation that they kept" {
  with_server(() => {
    (ann, friend) = (join("ann"), join("cy"))
    team = add_team(ann, "displays")
    (bo, bos_membership) = add_teammate(ann, team, "bo", "owner")
    kept = invitation_from(bo, team)
    expect scenes.set_role(ann, bos_membership, "engineer").status() == 204
    if each(true, false) { expect ann.delete(bos_membership).status() == 204 }
    expect friend.post("/invitations/accept", kept).status() == 404
  })
}

test "an engineer who is removed can't use an invitation that they were sent" {
  with_server(() => {
    ann = join("ann")
    team = add_team(ann, "displays")
    (bo, bos_membership) = add_teammate(ann, team, "bo", "engineer")
    kept = invitation_from(ann, team)
    expect ann.delete(bos_membership).status() == 204
    expect bo.post("/invitations/accept", kept).status() == 404
  })
}

test "a new password ends its account's invitations in every team, and nobody else's" {
  with_server(() => {
    (ann, eve) = (join("ann"), join("eve"))
    (team, other_team) = (add_team(ann, "displays"), add_team(ann, "cameras"))
    _ = scenes.add_board(ann, team, "kiosk")
    (bo, _) = add_teammate(ann, team, "bo", "owner")
    canceled = invitation_from(ann, team)
    expect ann.delete("{team}/invitations").status() == 204
    anns = [invitation_from(ann, team), invitation_from(ann, other_team)]
    bos = invitation_from(bo, team)

    expect change_password(ann).status() == 200
    for invitation in anns {
      reply = eve.post("/invitations/accept", invitation)
      expect reply.status() == 404 and reply.body == eve.post("/invitations/accept", canceled).body
    }

    expect eve.get("{team}/chips/hd1").status() == 404
    expect eve.post("/invitations/accept", bos).status() == 200
    expect eve.get("{team}/chips/hd1").status() == 200
  })
}

test "a refused password change and a logout end no invitation, and those who joined stay" {
  with_server(() => {
    (ann, eve) = (join("ann"), join("eve"))
    team = add_team(ann, "displays")
    invitation = invitation_from(ann, team)
    expect ann.post("/password", scenes.password_change(wrong_password, new_password)).status()
      == 403
    expect ann.post("/password", scenes.password_change(scenes.password_of("ann"), "short"))
        .status()
      == 400
    expect ann.post("/logout", "").status() == 204
    expect eve.post("/invitations/accept", invitation).status() == 200

    returned = scenes.log_in("ann")
    expect change_password(returned).status() == 200
    expect eve.get("{team}/members").text_at("items.1.role") == "engineer"
  })
}

test "invitations that a new password has ended don't count" {
  with_server(() => {
    (ann, eve) = (join("ann"), join("eve"))
    team = add_team(ann, "displays")
    for _ in 0..100 { expect scenes.invite(ann, team).status() == 201 }
    expect scenes.invite(ann, team).status() == 409

    renewed = as_user("ann").with_login(change_password(ann))
    made = renewed.post("{team}/invitations", scenes.with_password(new_password))
    expect made.status() == 201
    expect eve.post("/invitations/accept", scenes.acceptance_of(made)).status() == 200
  })
}

test "an invitation from before makers were recorded stops working, and its team is kept" {
  old_rows: List<Sql> = [
    "insert into team (id, name, created_by) values ('tenant:old', 'displays', 'ann')",
    "insert into invitation values (sha256('a code'), 'tenant:old', now() + interval '7 days')",
  ]

  test_db.run(main.main, database.Migrations.steps[..14], inserts: old_rows, () => {
    expect join("eve").post("/invitations/accept", `{"code":"a code"}`).status() == 404
    expect test_db.rows("select team_id from invitation").is_empty()
    expect test_db.rows("select id from team").size == 1
  })
}

test "an invitation that's made as its maker changes their password lets nobody in" {
  with_server(() => {
    (ann, eve) = (join("ann"), join("eve"))
    team = add_team(ann, "displays")

    // Each request is held up at each of its steps in turn, while the other goes on.
    replies = simulate(only: [:slow], () => tasks.map_index(2, i => {
      if i == 0 { scenes.invite(ann, team) } else { change_password(ann) }
    }))

    is_changed = has_new_password("ann", replies[1])
    if replies[0].status() != 201 {
      expect test_db.rows("select team_id from invitation").is_empty()
      return
    }

    status = eve.post("/invitations/accept", scenes.acceptance_of(replies[0])).status()
    expect status == if is_changed { 404 } else { 200 }
  })
}

fn count_members() -> Int { test_db.rows("select who from st_seat").size }

test "someone who accepts as the maker changes their password is in by then, or never" {
  with_server(() => {
    (ann, eve) = (join("ann"), join("eve"))
    invitation = invitation_from(ann, add_team(ann, "displays"))
    (_, (change, members_then)) = simulate(
      only: [:slow],
      () => tasks.all(
        () => eve.post("/invitations/accept", invitation),
        () => (change_password(ann), count_members()),
      ),
    )

    if has_new_password("ann", change) { expect count_members() == members_then }
  })
}

test "whatever fails, an invitation ends just when its maker's password does" {
  with_server(() => {
    (ann, eve) = (join("ann"), join("eve"))
    invitation = invitation_from(ann, add_team(ann, "displays"))
    is_changed = has_new_password("ann", simulate(() => change_password(ann)))
    status = eve.post("/invitations/accept", invitation).status()
    expect status == if is_changed { 404 } else { 200 }
  })
}

test "of two invitations that race for a team's last place, one gets it" {
  with_server(() => {
    (ann, bo) = (join("ann"), join("bo"))
    (team, other_team) = (add_team(ann, "displays"), add_team(ann, "cameras"))
    first = invitation_from(ann, team)
    for _ in 2..100 { expect scenes.invite(ann, team).status() == 201 }

    statuses = tasks.map_index(2, _ => scenes.invite(ann, team).status())
    expect statuses.sorted() == [201, 409]
    expect scenes.invite(ann, other_team).status() == 201

    // Using one makes room for one.
    expect bo.post("/invitations/accept", first).status() == 200
    expect scenes.invite(ann, team).status() == 201
    expect scenes.invite(ann, team).status() == 409
  })
}

test "invitations that have expired or been canceled don't work, and don't count" {
  with_server(() => {
    (ann, bo) = (join("ann"), join("bo"))
    team = add_team(ann, "displays")
    first = invitation_from(ann, team)
    for _ in 1..100 { expect scenes.invite(ann, team).status() == 201 }

    if each(true, false) {
      expect ann.delete("{team}/invitations").status() == 204
    } else {
      stop_for(7 * 24h - 1h)
      expect scenes.invite(ann, team).status() == 409
      stop_for(2h)
    }

    expect bo.post("/invitations/accept", first).status() == 404
    for _ in 0..100 { expect scenes.invite(ann, team).status() == 201 }
  })
}
