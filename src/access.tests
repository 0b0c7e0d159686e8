import keys
import server/access_test { Customer }
import server/request_search
import server/scenarios { Reply, TestClient }
import server/test_db
import server/two_worlds
import ./samples { full_hd, hd1 }
import ./scenes { add_script, add_team, add_teammate, join, with_server }

with scenarios
with Keys, keys.KeyChecks = scenes.database_keys()

// The access test knows a leak by the customer's name, so everything here is named after them.
fn set_up_team(name: Str) -> Customer {
  owner = join(name)
  team = add_team(owner, name)
  (engineer, _) = add_teammate(owner, team, "{name}-engineer", "engineer")
  (leaver, leavers_membership) = add_teammate(owner, team, "{name}-leaver", "owner")
  _ = scenes.set_role(owner, leavers_membership, "engineer")
  (script, _) = add_script(owner, team)
  (revoked_script, revoked_key) = add_script(owner, team)

  // A sheet has only numbers, so it's known by its chip's reference.
  own_chip =
    hd1.replace("594000000", if name == access_test.names[0] { "5941738263" } else { "7382956147" })
  for chip in ["{name}-chip", "{name}-spare"] { _ = owner.put("{team}/chips/{chip}", own_chip) }
  board = "{team}/boards/{name}-board"
  limits = `"pixel_clock_hz":{"min":1000,"max":9000000000},"maximums":{"horizontal":{"sync":99,"total":4000}},"max_error_millihertz":9000000.5`
  _ = owner.put(board, "\{\"chip\":\"{name}-chip\",{limits}\}")
  _ = script.post("{board}/modes", full_hd.replace("1920", "800"))
  _ = owner.delete("{board}/modes?width=800&height=1080&refresh_hz=60")
  _ = script.post("{board}/modes", full_hd)

  id = team.trim_prefix("/teams/")
  Customer {
    people: [owner, engineer, script],
    never_changes: [
      ([engineer, script], "select * from st_seat where tenant = {id}"),
      ([script], "select * from chip"),
      ([script], "select * from board"),
    ],
    leavers: [
      (leaver, owner.new_request("DELETE", leavers_membership, "")),
      (revoked_script, owner.new_request("DELETE", revoked_key, "")),
    ],
  }
}

// This finds each route by itself, and fails if one team can see or change another's data.
test "each route keeps teams apart" {
  set_time_limit(10m)

  // An invitation works for whoever is given its code.
  access_test.run(
    with_server,
    set_up_team,
    [:shared_input("POST /invitations/accept", "code")],
    read_rows: test_db.rows,
  )
}

// Each seed takes about 15 s, so trying all 128 would be too slow for the gate.
test "no request makes the server panic or answer 500" {
  set_time_limit(5m)
  request_search.run(with_server, u8(each(0..4)), set_up_team)
}

// The test of every route gives each team names of its own.
test "teams that use the same names get their own sheets" {
  with_server(() => {
    (ann, bo) = (join("ann"), join("bo"))
    (anns_team, bos_team) = (add_team(ann, "displays"), add_team(bo, "displays"))
    (anns_board, bos_board) =
      (scenes.add_board(ann, anns_team, "kiosk"), scenes.add_board(bo, bos_team, "kiosk"))
    _ = ann.post("{anns_board}/modes", full_hd)
    before = ann.get("{anns_board}/modes.csv").body

    _ = bo.put("{bos_team}/chips/hd1", hd1.replace("[4,8,22]", "[3]"))
    expect bo.post("{bos_board}/modes", full_hd).int_at("divider") == 3
    expect bo.post("{bos_board}/modes", full_hd.replace("1920", "800")).status() == 200
    expect ann.get("{anns_board}/modes.csv").body == before
    expect bo.get("{anns_board}/modes.csv").status() == 404
  })
}

fn work_in_secret(owner: TestClient, team: Str) -> Reply {
  expect owner.put("{team}/chips/hd1", hd1.replace("[4,8,22]", "[3]")).status() == 204
  expect owner.put("{team}/chips/secret", hd1).status() == 204
  expect owner.put("{team}/boards/secret", `{"chip":"secret"}`).status() == 204
  owner.post("{team}/boards/kiosk/modes", full_hd.replace("1920", "800"))
}

// This plays the scene with and without that work, and fails if any route sends an outsider
// something different. So it also catches a leak through a status, a count or the cache. It tries
// every pair of the scene's names and ids, so each new one makes it much slower.
test "no outsider can tell what a team has saved" {
  set_time_limit(10m)
  two_worlds.run(with_server, worlds => {
    (ann, bo) = (join("ann"), join("bo"))
    (team, bos_team) = (add_team(ann, "kiosk"), add_team(bo, "kiosk"))
    for (owner, own_team) in [(ann, team), (bo, bos_team)] {
      expect owner.post("{scenes.add_board(owner, own_team, "kiosk")}/modes", full_hd).status()
        == 200
    }

    outsiders = [bo, add_script(bo, bos_team).0]
    _ = worlds.secretly(owner: ann, outsiders, () => work_in_secret(ann, team))

    // They guess the secret's names, its mode and its owner's id, in both teams.
    anns_id = ann.get("{team}/members").text_at("items.0.id")
    demotion = scenes.role_change("engineer", scenes.password_of("bo"))
    for outsider in outsiders {
      for guessed in [team, bos_team] {
        _ = outsider.post("{guessed}/boards/kiosk/modes", full_hd.replace("1920", "800"))
        _ = outsider.get("{guessed}/boards/kiosk/modes.csv")
        _ = outsider.put("{guessed}/boards/secret", `{"chip":"secret"}`)
        _ = outsider.put("{guessed}/chips/secret", hd1)
        _ = outsider.delete("{guessed}/chips/secret")
        _ = outsider.put("{guessed}/members/{anns_id}", demotion)
        _ = outsider.delete("{guessed}/members/{anns_id}")
      }
    }
  })
}
