import keys
import server/access_test { Customer }
import server/scenarios
import server/test_db
import ./scenes { add_script, add_team, add_teammate, full_hd, join, sample_chip, with_server }

with scenarios
with Keys, keys.KeyChecks = scenes.database_keys()

// The access test knows a leak by the customer's name, so everything here is named after them.
fn set_up_team(name: Str) -> Customer {
  owner = join(name)
  team = add_team(owner, name)
  (engineer, _) = add_teammate(owner, team, "{name}-engineer", "engineer")
  (leaver, leavers_membership) = add_teammate(owner, team, "{name}-leaver", "owner")
  (script, _) = add_script(owner, team)
  (revoked_script, revoked_key) = add_script(owner, team)

  for chip in ["{name}-chip", "{name}-spare"] { _ = owner.put("{team}/chips/{chip}", sample_chip) }
  board = "{team}/boards/{name}-board"
  _ = owner.put(board, json.object().put("chip", "{name}-chip").finish())
  _ = script.post("{board}/modes", full_hd.replace("1920", "800"))
  _ = owner.delete("{board}/modes?width=800&height=1080&refresh_hz=60")
  _ = script.post("{board}/modes", full_hd)

  id = team.trim_prefix("/teams/")
  Customer {
    people: [owner, engineer, script],
    never_changes: [
      ([engineer, script], "select * from st_seat where tenant = {id}"),
      ([script], "select * from chip"),
      ([script], "select * from board"),
    ],
    leavers: [
      (leaver, owner.new_request("DELETE", leavers_membership, "")),
      (revoked_script, owner.new_request("DELETE", revoked_key, "")),
    ],
  }
}

// This finds each route by itself, and fails if one team can see or change another's data.
test "each route keeps teams apart" {
  set_time_limit(10m)

  // An invitation works for whoever is given its code.
  access_test.run(
    with_server,
    set_up_team,
    [:shared_input("POST /invitations/accept", "code")],
    read_rows: test_db.rows,
  )
}

// A sheet has only numbers, so the test above can't tell whose it is.
test "teams that use the same names get their own sheets" {
  with_server(() => {
    (ann, bo) = (join("ann"), join("bo"))
    (anns_team, bos_team) = (add_team(ann, "displays"), add_team(bo, "displays"))
    (anns_board, bos_board) =
      (scenes.add_board(ann, anns_team, "kiosk"), scenes.add_board(bo, bos_team, "kiosk"))
    _ = ann.post("{anns_board}/modes", full_hd)
    before = ann.get("{anns_board}/modes.csv").body

    _ = bo.put("{bos_team}/chips/dc1", sample_chip.replace("[4,8,22]", "[3]"))
    expect bo.post("{bos_board}/modes", full_hd).int_at("divider") == 3
    expect bo.post("{bos_board}/modes", full_hd.replace("1920", "800")).status() == 200
    expect ann.get("{anns_board}/modes.csv").body == before
    expect bo.get("{anns_board}/modes.csv").status() == 404
  })
}
