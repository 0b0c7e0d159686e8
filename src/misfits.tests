// Saves that would leave a saved mode with no timing.
import keys
import server/scenarios { Reply }
import ./samples { bare, dc1, dc1_with, lcd, lcd_within }
import ./scenes
import ./team_scenes { conflict_in, with_team }

with scenarios
with Keys, keys.KeyChecks = scenes.database_keys()

fn misfit_in(reply: Reply) -> Text {
  expect conflict_in(reply) == "mode_would_not_fit"
  reply.text_at("error")
    .trim_prefix("The mode ")
    .trim_suffix(" would no longer fit. Delete it first.")
}

fn dc1_with_totals(across: Int, down: Int) -> Text {
  dc1_with("\{\"horizontal\":\{\"total\":{across}\},\"vertical\":\{\"total\":{down}\}\}")
}

test "a change that would leave a mode with no timing is refused, until the mode is deleted" {
  with_team(team => {
    team.save("chips/fast", dc1.replace("[4,8,22]", "[4]"))
    expect team.post("lcd", 1024, 600).status() == 200
    (boards, rows) = (team.get("boards").body, team.rows("lcd"))

    changes = [
      ("boards/lcd", lcd.replace("1200", "1087")),
      ("chips/dc1", dc1.replace("[4,8,22]", "[4,8]")),
      ("chips/dc1", dc1.replace(`"back_porch":6`, `"back_porch":43`)),
      ("boards/lcd", lcd.replace("dc1", "fast")),
      ("chips/dc1", dc1.replace("594", "100")),
      ("chips/dc1", dc1_with(`{"vertical":{"total":613}}`)),
      ("boards/lcd", lcd.replace("264", "271")),
      ("boards/lcd", lcd.replace(`"total":650`, `"front_porch":2`)),
    ]
    for (path, body) in changes {
      expect misfit_in(team.put(path, body)) == "1024x600 at 60 Hz on the board lcd"
      expect team.get("chips/dc1").body == dc1 and team.get("boards").body == boards
      expect team.rows("lcd") == rows
    }

    team.save("boards/lcd", lcd.replace("1200", "1088"))
    expect team.delete("boards/lcd/modes?width=1024&height=600&refresh_hz=60").status() == 204
    team.save("boards/lcd", lcd.replace("1200", "1087"))
  })
}

test "the mode that's named is one that doesn't fit, even if it's neither the widest nor the tallest" {
  with_team(team => {
    for (width, height) in [(640, 600), (801, 480), (804, 480), (1024, 300)] {
      expect team.post("lcd", width, height).status() == 200
    }

    narrow = dc1_with(`{"horizontal":{"front_porch":18,"back_porch":18}}`)
    expect misfit_in(team.put("chips/dc1", narrow)) == "801x480 at 60 Hz on the board lcd"
    expect misfit_in(team.put("chips/dc1", dc1_with(`{"vertical":{"total":600}}`)))
      == "640x600 at 60 Hz on the board lcd"
  })
}

test "the widest and the tallest mode are each named by their own size, and may just fit" {
  with_team(team => {
    expect team.post("bare", 1024, 300).status() == 200
    tallest = `{"width":640,"height":600,"refresh_hz":59.94}`
    expect team.client.post("{team.path}/boards/bare/modes", tallest).status() == 200

    expect misfit_in(team.put("chips/dc1", dc1_with_totals(1087, 614)))
      == "1024x300 at 60 Hz on the board bare"
    expect misfit_in(team.put("chips/dc1", dc1_with_totals(1088, 613)))
      == "640x600 at 59.94 Hz on the board bare"
    team.save("chips/dc1", dc1_with_totals(1088, 614))
  })
}

test "a chip is held only to its own boards' modes, each under that board's limits" {
  with_team(team => {
    team.save("chips/dc2", dc1)
    team.save("boards/other", `{"chip":"dc2"}`)
    expect team.post("other", 4000, 480).status() == 200
    expect team.post("bare", 1920, 1080).status() == 200

    // No clock is left for lcd, which has no modes.
    team.save("chips/dc1", dc1_with(`{"horizontal":{"total":1984}}`).replace("[4,8,22]", "[4]"))
    expect conflict_in(team.post("lcd", 800, 480)) == "no_clock"
    expect misfit_in(team.put("boards/other", bare)) == "4000x480 at 60 Hz on the board other"
  })
}

test "a board can't take an error limit that one of its modes is outside" {
  with_team(team => {
    for hz in [50, 60, 75] { expect team.post("lcd", 800, 480, hz).status() == 200 }
    (boards, rows) = (team.get("boards").body, team.rows("lcd"))
    expect misfit_in(team.put("boards/lcd", lcd_within("11740.89")))
      == "800x480 at 75 Hz on the board lcd"
    expect team.get("boards").body == boards

    team.save("boards/lcd", lcd_within("11740.891"))
    expect team.rows("lcd") == rows

    expect team.delete("boards/lcd/modes?width=800&height=480&refresh_hz=75").status() == 204
    expect misfit_in(team.put("boards/lcd", lcd_within("0"))) == "800x480 at 60 Hz on the board lcd"
    team.save("boards/lcd", lcd_within("6.401"))
    expect team.rows("lcd") == rows[..2]
  })
}

test "no change may put a mode outside its error limit, even one that's smaller than the rest" {
  with_team(team => {
    team.add_board_within("100")
    expect team.post("lcd", 800, 480, 75).status() == 200
    for (width, height, hz) in [(800, 480, 60), (640, 480, 35)] {
      expect team.post("panel", width, height, hz).status() == 200
    }

    team.save("chips/faster", dc1.replace("594", "660"))
    (boards, rows) = (team.get("boards").body, team.rows("panel"))
    changes = [
      ("chips/dc1", dc1.replace("594", "660")),
      ("chips/dc1", dc1.replace("[4,8,22]", "[20]")),
      ("chips/dc1", dc1_with(`{"vertical":{"total":600}}`)),
      ("boards/panel", lcd_within("100").replace("1200", "1100")),
      ("boards/panel", lcd_within("100").replace("dc1", "faster")),
    ]
    for (path, body) in changes {
      expect misfit_in(team.put(path, body)) == "640x480 at 35 Hz on the board panel"
      expect team.get("chips/dc1").body == dc1 and team.get("boards").body == boards
      expect team.rows("panel") == rows
    }

    // The timings may change, so long as they're near enough. Only their own board's limit counts.
    team.save("chips/dc1", dc1.replace("594", "600"))
    expect team.rows("panel").size == 2 and team.rows("panel") != rows
  })
}

test "a save that's sent again under its idempotency key isn't done twice, unless it was refused" {
  (path, strict, other) = each(
    ("boards/panel", lcd_within("6.4"), lcd_within("99")),
    ("chips/dc1", dc1.replace(`"back_porch":6`, `"back_porch":60`), dc1.replace("4,8,", "")),
  )

  with_team(team => {
    keyed = team.with_header("idempotency-key", "one")
    team.add_board_within("100")
    expect team.post("panel", 800, 480).status() == 200
    expect misfit_in(keyed.put(path, strict)) == "800x480 at 60 Hz on the board panel"

    expect team.delete("boards/panel/modes?width=800&height=480&refresh_hz=60").status() == 204
    keyed.save(path, strict)
    expect conflict_in(keyed.put(path, other)) == "key_reused"

    team.save(path, other)
    expect team.post("panel", 800, 480).status() == 200
    keyed.save(path, strict)
    expect team.rows("panel").size == 1
  })
}
