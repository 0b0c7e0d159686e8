import keys
import tasks
import server/scenarios { kill, set_peer, start }
import server/test_db
import ./samples { full_hd, hd1 }
import ./scenes { add_board, add_team, join, with_server }

with scenarios
with Keys, keys.KeyChecks = scenes.database_keys()

fn stored_modes() -> Int { test_db.rows("select width from mode").size }

test "a target gets its timing, which is the same after a restart" {
  with_server(() => {
    ann = join("ann")
    modes = "{add_board(ann, add_team(ann, "displays"), "kiosk")}/modes"
    reply = ann.post(modes, full_hd)
    expect reply.status() == 200 and reply.int_at("divider") == 4
    expect reply.json_at("horizontal")
      == `{"active":1920,"front_porch":138,"sync":44,"back_porch":98,"total":2200}`
    expect reply.json_at("vertical")
      == `{"active":1080,"front_porch":19,"sync":5,"back_porch":21,"total":1125}`
    expect reply.json_at("refresh_hz") == `{"numerator":594000000,"denominator":9900000}`
    expect reply.json_at("error_millihertz") == "0.000"

    kill()
    start([])
    expect ann.post(modes, full_hd).body == reply.body
    expect stored_modes() == 1
  })
}

test "a target is solved against the table as it is now" {
  with_server(() => {
    ann = join("ann")
    team = add_team(ann, "displays")
    modes = "{add_board(ann, team, "kiosk")}/modes"
    expect ann.post(modes, full_hd).int_at("divider") == 4

    expect ann.put("{team}/chips/hd1", hd1.replace("[4,8,22]", "[8]")).status() == 204
    expect ann.post(modes, full_hd).int_at("divider") == 8

    expect ann.put("{team}/chips/hd1", hd1.replace("88", "500")).status() == 204
    expect ann.post(modes, full_hd).int_at("horizontal.front_porch") == 500
  })
}

test "a bad target, or one for a missing board, is refused and isn't kept" {
  with_server(() => {
    ann = join("ann")
    team = add_team(ann, "displays")
    modes = "{add_board(ann, team, "kiosk")}/modes"
    mistakes = [
      ("1920", "0"),
      ("1920", "65536"),
      ("1080", "-1"),
      ("60", "0"),
      ("60", "0.999"),
      ("60", "10000.001"),
      ("60", "59.9401"),
    ]
    for (right, wrong) in mistakes {
      expect ann.post(modes, full_hd.replace(right, wrong)).status() == 400
    }

    expect ann.post("{team}/boards/other/modes", full_hd).status() == 404
    expect stored_modes() == 0
  })
}

test "a mode is deleted by its target, or with its board" {
  with_server(() => {
    ann = join("ann")
    team = add_team(ann, "displays")
    (kiosk, tablet) = (add_board(ann, team, "kiosk"), add_board(ann, team, "tablet"))
    for board in [kiosk, tablet] {
      for target in [full_hd, full_hd.replace("60", "59.94")] {
        _ = ann.post("{board}/modes", target)
      }
    }

    mode = "{kiosk}/modes?width=1920&height=1080&refresh_hz=59.94"
    expect ann.delete(mode).status() == 204 and stored_modes() == 3
    expect ann.delete(mode).status() == 404
    expect ann.delete(tablet).status() == 204 and stored_modes() == 1
  })
}

test "scripts that post one target at once get one timing, and leave one mode" {
  with_server(() => {
    ann = join("ann")
    modes = "{add_board(ann, add_team(ann, "displays"), "kiosk")}/modes"
    replies = tasks.map_index(4, _ => ann.post(modes, full_hd))
    expect replies.all(reply => reply.status() == 200 and reply.body == replies[0].body)
    expect stored_modes() == 1
  })
}

test "a board that's deleted while a target is being solved keeps no mode" {
  with_server(() => {
    ann = join("ann")
    board = add_board(ann, add_team(ann, "displays"), "kiosk")
    statuses = simulate(only: [], () => tasks.map_index(2, i => {
      if i == 0 { ann.post("{board}/modes", full_hd).status() } else { ann.delete(board).status() }
    }))

    expect statuses == [200, 204] or statuses == [404, 204]
    expect stored_modes() == 0
  })
}

test "of two modes that race for a board's last place, one gets it" {
  with_server(() => {
    ann = join("ann")
    modes = "{add_board(ann, add_team(ann, "displays"), "kiosk")}/modes"
    for width in 1..max_modes_per_board {
      expect ann.post(modes, full_hd.replace("1920", "{width}")).status() == 200
    }

    statuses =
      tasks.map_index(2, i => ann.post(modes, full_hd.replace("1920", "{2000 + i}")).status())
    expect statuses.sorted() == [200, 409] and stored_modes() == max_modes_per_board
    expect ann.post(modes, full_hd.replace("1920", "1")).status() == 200
  })
}

test "a mode that was answered is kept, and a retry leaves one, whatever fails" {
  with_server(() => {
    ann = join("ann")
    team = add_team(ann, "displays")
    modes = "{add_board(ann, team, "kiosk")}/modes"
    (script, _) = scenes.add_script(ann, team)

    reply = simulate(() => script.post(modes, full_hd))
    if reply.end is :status(200) { expect stored_modes() == 1 }
    expect script.post(modes, full_hd).int_at("horizontal.total") == 2200 and stored_modes() == 1
  })
}

test "while the database is down, a script isn't told that its key or its board has gone" {
  with_server(() => {
    ann = join("ann")
    team = add_team(ann, "displays")
    modes = "{add_board(ann, team, "kiosk")}/modes"
    (script, _) = scenes.add_script(ann, team)
    expect script.post(modes, full_hd).status() == 200

    set_peer("sql", :down)
    expect script.post(modes, full_hd).status() == 503
    expect script.get("{modes}.csv").status() == 503
  })
}
