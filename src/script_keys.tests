import keys
import tasks
import server/scenarios { as_user }
import ./samples { full_hd, hd1 }
import ./scenes {
  add_board, add_script, add_team, add_teammate, join, password_change, password_of, request_key,
  with_server,
}

with scenarios
with Keys, keys.KeyChecks = scenes.database_keys()

test "a key solves and downloads for its own team, and not for its maker's other one" {
  with_server(() => {
    ann = join("ann")
    (team, other_team) = (add_team(ann, "displays"), add_team(ann, "cameras"))
    (board, other_board) = (add_board(ann, team, "kiosk"), add_board(ann, other_team, "kiosk"))
    (script, _) = add_script(ann, team)

    expect script.get("{team}/chips/hd1").body == hd1
    expect script.post("{board}/modes", full_hd).int_at("horizontal.total") == 2200
    expect script.get("{board}/modes.csv").body.lines().size == 2

    expect script.get("{other_team}/chips/hd1").status() == 404
    expect script.post("{other_board}/modes", full_hd).status() == 404
    expect script.get("{other_board}/modes.csv").status() == 404
  })
}

test "a key can't change a table, delete anything or manage the team" {
  with_server(() => {
    ann = join("ann")
    team = add_team(ann, "displays")
    board = add_board(ann, team, "kiosk")
    (script, key) = add_script(ann, team)

    expect script.put("{team}/chips/hd1", hd1).status() == 401
    expect script.delete("{board}/modes?width=1920&height=1080&refresh_hz=60").status() == 401
    expect script.delete(board).status() == 401 and script.delete(key).status() == 401
    expect script.get("{team}/members").status() == 401
    expect script.post("/teams", `{"name":"mine"}`).status() == 401
  })
}

test "making a key takes the password, and the key is shown only once" {
  with_server(() => {
    ann = join("ann")
    team = add_team(ann, "displays")
    expect ann.post("{team}/keys", `{"label":"ci","password":"a wrong guess"}`).status() == 403

    key = ann.post("{team}/keys", `{"label":"ci","password":"ann has a long password"}`)
      .text_at("key")
    listed = ann.get("{team}/keys")
    expect listed.int_at("items.size") == 1 and not listed.contains(key)
  })
}

test "a key ends when it's revoked, or when its maker is removed" {
  with_server(() => {
    ann = join("ann")
    team = add_team(ann, "displays")
    (bo, bos_membership) = add_teammate(ann, team, "bo", "engineer")
    (anns_script, anns_key) = add_script(ann, team)
    (bos_script, _) = add_script(bo, team)

    expect bo.delete(anns_key).status() == 204
    expect anns_script.get("{team}/chips").status() == 401
    expect bos_script.get("{team}/chips").status() == 200

    expect ann.delete(bos_membership).status() == 204
    expect bos_script.get("{team}/chips").status() == 401

    // It stays ended if they come back.
    expect bo.post("/invitations/accept", scenes.invitation_from(ann, team)).status() == 200
    expect bos_script.get("{team}/chips").status() == 401
  })
}

test "a key ends when its maker changes their password, and their teammates' keys don't" {
  with_server(() => {
    ann = join("ann")
    (team, other_team) = (add_team(ann, "displays"), add_team(ann, "cameras"))
    board = add_board(ann, team, "kiosk")
    (bo, _) = add_teammate(ann, team, "bo", "engineer")
    (anns_script, _) = add_script(ann, team)
    (anns_other_script, _) = add_script(ann, other_team)
    (bos_script, _) = add_script(bo, team)

    // A change that's refused ends nothing.
    new_password = "something else entirely"
    expect ann.post("/password", password_change("a wrong guess", new_password)).status() == 403
    expect anns_script.post("{board}/modes", full_hd).status() == 200
    expect anns_other_script.get("{other_team}/chips").status() == 200

    changed = ann.post("/password", password_change(password_of("ann"), new_password))
    expect anns_script.post("{board}/modes", full_hd).status() == 401
    expect anns_script.get("{board}/modes.csv").status() == 401
    expect anns_other_script.get("{other_team}/chips").status() == 401
    expect bos_script.post("{board}/modes", full_hd).status() == 200

    // It stays ended if the old password comes back, and a new key works.
    restored = as_user("ann")
      .with_login(changed)
      .post("/password", password_change(new_password, password_of("ann")))
    (new_script, _) = add_script(as_user("ann").with_login(restored), team)
    expect anns_script.get("{team}/chips").status() == 401
    expect new_script.get("{team}/chips").status() == 200
  })
}

test "of two keys that race for a team's last place, one gets it" {
  with_server(() => {
    ann = join("ann")
    (team, other_team) = (add_team(ann, "displays"), add_team(ann, "cameras"))
    (bo, _) = add_teammate(ann, team, "bo", "engineer")
    (_, first) = add_script(ann, team)

    // Each request would hash a password, so the first key's row is copied to make 999.
    scenes.run_sql("""
      insert into st_key (id, sum, holder, maker, seat, stamp, scopes, name, made, kind)
      select id || n, sha256(sum || int4send(n)), holder, maker, seat, stamp, scopes, name, made, kind
      from st_key, generate_series(2, 999) n
      """)

    makers = [ann, bo]
    statuses = tasks.map_index(2, i => request_key(makers[i], team).status())
    expect statuses.sorted() == [201, 409]
    expect request_key(ann, other_team).status() == 201

    // Revoking one makes room for one.
    expect ann.delete(first).status() == 204
    expect request_key(bo, team).status() == 201
    expect request_key(bo, team).status() == 409
  })
}
