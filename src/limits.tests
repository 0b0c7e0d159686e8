// A chip's and a board's limits, as a team sees them.
import keys
import sql
import tasks
import server/scenarios { Reply }
import server/test_db
import ./database
import ./main
import ./samples { bare, dc1, dc1_with, lcd, lcd_within, with_member }
import ./scenes { join }
import ./team_scenes { Team, bad_field_in, conflict_in, summary, with_team }

with scenarios
with Keys, keys.KeyChecks = scenes.database_keys()

// ## Saving limits

test "limits read back as they were saved, and one that's left out is gone" {
  with_team(team => {
    limited = dc1_with(
      `{"horizontal":{"front_porch":16,"sync":32,"back_porch":65535,"total":65535},"vertical":{"total":1}}`
    )
    team.save("chips/dc1", limited)
    expect team.get("chips/dc1").body == limited
    expect team.get("boards").json_at("items.0") == `{"name":"bare","chip":"dc1"}`
    expect team.get("boards").json_at("items.1") == lcd.replace(`{"chip"`, `{"name":"lcd","chip"`)

    team.save("chips/dc1", dc1)
    expect team.get("chips/dc1").body == dc1
    team.save("boards/lcd", `{"chip":"dc1","pixel_clock_hz":{"min":null,"max":10000000000}}`)
    expect team.get("boards").json_at("items.1")
      == `{"name":"lcd","chip":"dc1","pixel_clock_hz":{"max":10000000000}}`
    team.save("boards/lcd", bare)
    expect team.get("boards").json_at("items.1") == `{"name":"lcd","chip":"dc1"}`
  })
}

test "a limit that's out of range, or on the wrong side of another, is refused by its field" {
  with_team(team => {
    boards = team.get("boards").body
    for axis, least in Map.of_pairs([("horizontal", [16, 32, 16]), ("vertical", [3, 5, 6])]) {
      for at, name in ["front_porch", "sync", "back_porch", "total"] {
        for wrong in [if name == "total" { 0 } else { -1 }, 65_536] {
          maximums = "\{\"{axis}\":\{\"{name}\":{wrong}\}\}"
          expect bad_field_in(team.put("chips/dc1", dc1_with(maximums))) == "maximums.{axis}.{name}"
          expect bad_field_in(team.put("boards/lcd", with_member(bare, "maximums", maximums)))
            == "maximums.{axis}.{name}"
        }

        below = "\{\"{axis}\":\{\"{name}\":{(least.get(at) else continue) - 1}\}\}"
        expect bad_field_in(team.put("chips/dc1", dc1_with(below))) == "maximums.{axis}.{name}"
      }
    }

    ranges = [
      (`{"min":2,"max":1}`, "min"),
      (`{"min":0}`, "min"),
      (`{"max":1.5}`, "max"),
      (`{"max":10000000001}`, "max"),
    ]
    for (range, name) in ranges {
      expect bad_field_in(team.put("boards/lcd", with_member(bare, "pixel_clock_hz", range)))
        == "pixel_clock_hz.{name}"
    }

    expect team.get("chips/dc1").body == dc1 and team.get("boards").body == boards
  })
}

test "a board's maximum may be below its chip's minimum, and then nothing fits" {
  with_team(team => {
    team.save("boards/bare", with_member(bare, "maximums", `{"vertical":{"sync":4}}`))
    expect conflict_in(team.post("bare", 800, 480)) == "no_vertical_fit"
  })
}

// ## Solving

test "each board gets the best timing within its own limits" {
  with_team(team => {
    expect summary(team.post("bare", 800, 480)) == "4, 2084/32/2084 5000, 3/5/7 495, 0.000"
    expect summary(team.post("lcd", 800, 480)) == "22, 20/32/20 872, 14/5/17 516, 6.401"
    expect team.rows("bare")
      == ["800,480,60.000,4,2084,32,2084,5000,3,5,7,495,594000000,9900000,0.000"]
    expect team.rows("lcd")
      == ["800,480,60.000,22,20,32,20,872,14,5,17,516,594000000,9898944,6.401"]
    expect summary(team.post("lcd", 800, 480, 30)) == "22, 184/32/184 1200, 81/5/84 650, 4615.385"
  })
}

test "a total may reach its maximum, and a mode that needs more is refused and isn't kept" {
  with_team(team => {
    expect team.post("lcd", 1136, 480).int_at("horizontal.total") == 1200
    expect team.post("lcd", 800, 636).int_at("vertical.total") == 650
    expect conflict_in(team.post("lcd", 1137, 480)) == "no_horizontal_fit"
    expect conflict_in(team.post("lcd", 1137, 637)) == "no_horizontal_fit"
    expect conflict_in(team.post("lcd", 800, 637)) == "no_vertical_fit"
    expect team.rows("lcd").size == 2
  })
}

test "the chip's maximums count along with the board's" {
  with_team(team => {
    maximums =
      `{"horizontal":{"front_porch":63,"total":2048},"vertical":{"back_porch":15,"total":2048}}`
    team.save("chips/dc1", dc1_with(maximums))
    expect summary(team.post("lcd", 800, 480, 50)) == "22, 63/32/185 1080, 6/5/9 500, 0.000"
    expect summary(team.post("lcd", 800, 480, 30)) == "22, 63/32/305 1200, 150/5/15 650, 4615.385"
  })
}

test "a sync width grows only once it has a maximum, and the sheet follows" {
  with_team(team => {
    maximums = `{"horizontal":{"front_porch":20,"back_porch":20},"vertical":{"front_porch":10,"back_porch":10}}`
    team.save("chips/dc1", dc1_with(maximums))
    expect summary(team.post("lcd", 800, 480)) == "22, 20/32/20 872, 10/5/10 505, 1313.471"

    team.save("chips/dc1", dc1_with(maximums.replace(`:20,`, `:20,"sync":80,`)))
    expect team.rows("lcd") == ["800,480,60.000,22,20,64,20,904,5,5,8,498,594000000,9904224,25.590"]
  })
}

test "the exact clock has to be in range, and may be at either end" {
  with_team(team => {
    team.save("chips/thirds", dc1.replace("594", "100").replace("[4,8,22]", "[3]"))
    for range in [`{"max":33333333}`, `{"min":33333334}`] {
      team.save("boards/odd", with_member(`{"chip":"thirds"}`, "pixel_clock_hz", range))
      expect conflict_in(team.post("odd", 800, 480)) == "no_clock"
    }

    around = `{"min":33333333,"max":33333334}`
    team.save("boards/odd", with_member(`{"chip":"thirds"}`, "pixel_clock_hz", around))
    expect summary(team.post("odd", 800, 480)) == "3, 16/32/16 864, 77/5/81 643, 0.385"

    team.save(
      "boards/exact",
      with_member(bare, "pixel_clock_hz", `{"min":27000000,"max":27000000}`),
    )
    expect team.post("exact", 800, 480).body == team.post("lcd", 800, 480).body

    team.save("boards/neither", lcd.replace("dc1", "thirds").replace("468", "270"))
    expect conflict_in(team.post("neither", 1137, 637)) == "no_clock"
  })
}

test "narrow porches may leave no multiple of eight" {
  with_team(team => {
    narrow = dc1_with(`{"horizontal":{"front_porch":18,"back_porch":18}}`)
    team.save("chips/dc1", narrow)
    expect team.get("chips/dc1").body == narrow
    expect conflict_in(team.post("lcd", 801, 480)) == "no_horizontal_fit"
    expect summary(team.post("lcd", 804, 480)).starts_with("22, 18/32/18 872,")
  })
}

test "chips and boards from before there were limits have none" {
  old_rows: List<Sql> = [
    "insert into team values ('tenant:old', 'displays', 'nobody')",
    `insert into chip values ('tenant:old', 'dc1', 594000000, '{4,8,22}', '{"horizontal":{"front_porch":16,"sync":32,"back_porch":16},"vertical":{"front_porch":3,"sync":5,"back_porch":6}}')`,
    "insert into board values ('tenant:old', 'bare', 'dc1')",
    "insert into mode values ('tenant:old', 'bare', 800, 480, 60)",
  ]

  test_db.run(main.main, database.Migrations.steps[..15], inserts: old_rows, () => {
    team = Team { client: join("ann"), path: "/teams/tenant:old" }
    scenes.run_sql(
      "insert into st_seat (tenant, who, role) select 'tenant:old', id, 'owner' from st_member"
    )
    expect team.get("chips/dc1").body == dc1
    expect team.get("boards").json_at("items") == `[{"name":"bare","chip":"dc1"}]`
    expect team.rows("bare")
      == ["800,480,60.000,4,2084,32,2084,5000,3,5,7,495,594000000,9900000,0.000"]
  })
}

// ## The limit on the error

// Returns the error that the message gives.
fn excess_in(reply: Reply) -> Text {
  expect conflict_in(reply) == "error_too_large"
  reply.text_at("error")
    .trim_prefix("The best timing's error is ")
    .trim_suffix(" mHz, which is above the board's limit.")
}

test "a post that's too far off is told by how much, and isn't kept" {
  with_team(team => {
    team.add_board_within("100")
    reply = team.post("panel", 800, 480)
    expect summary(reply) == "22, 20/32/20 872, 14/5/17 516, 6.401"
    expect reply.body == team.post("lcd", 800, 480).body
    expect excess_in(team.post("panel", 800, 480, 75)) == "11740.891"
    expect team.rows("panel")
      == ["800,480,60.000,22,20,32,20,872,14,5,17,516,594000000,9898944,6.401"]
  })
}

test "the error may reach its limit, whether the refresh is too fast or too slow" {
  (hz, error, below, timing) = each(
    (60, "6.401", "6.4", "22, 20/32/20 872, 14/5/17 516"),
    (75, "11740.891", "11740.89", "22, 16/32/16 864, 3/5/6 494"),
  )

  with_team(team => {
    team.add_board_within(error)
    expect summary(team.post("panel", 800, 480, hz)) == "{timing}, {error}"
    team.add_board_within(below, "stricter")
    expect excess_in(team.post("stricter", 800, 480, hz)) == error
  })
}

test "an error limit of 0 takes only an exact match, and the other refusals come first" {
  with_team(team => {
    team.add_board_within("0")
    expect summary(team.post("panel", 800, 480, 50)) == "22, 124/32/124 1080, 6/5/9 500, 0.000"
    expect excess_in(team.post("panel", 800, 480)) == "6.401"
    expect conflict_in(team.post("panel", 1137, 480)) == "no_horizontal_fit"
    expect conflict_in(team.post("panel", 800, 637)) == "no_vertical_fit"

    team.save("boards/unclocked", lcd_within("0").replace("264", "271"))
    expect conflict_in(team.post("unclocked", 800, 480)) == "no_clock"
  })
}

test "a refusal writes the error as a reply does, with its trailing zeros" {
  with_team(team => {
    maximums = `{"horizontal":{"front_porch":20,"sync":80,"back_porch":20},"vertical":{"front_porch":10,"back_porch":10}}`
    team.save("chips/dc1", dc1_with(maximums))
    team.add_board_within("25")
    expect team.post("lcd", 800, 480).json_at("error_millihertz") == "25.590"
    expect excess_in(team.post("panel", 800, 480)) == "25.590"
  })
}

test "an error limit has a range and three places, and only a board takes it" {
  with_team(team => {
    for wrong in ["-1", "0.0001", "10000000.001"] {
      expect bad_field_in(team.put("boards/panel", lcd_within(wrong))) == "max_error_millihertz"
    }

    expect bad_field_in(team.put("boards/panel", lcd_within("1").replace("dc1", "dc2"))) == "chip"
    expect bad_field_in(team.put("chips/dc1", with_member(dc1, "max_error_millihertz", "100")))
      == "max_error_millihertz"
    expect team.get("boards").int_at("items.size") == 2

    for (limit, listed) in [("10000000", "10000000.000"), ("0", "0.000"), ("6.4", "6.400")] {
      team.add_board_within(limit)
      expect team.get("boards").json_at("items.2")
        == lcd_within(listed).replace(`{"chip"`, `{"name":"panel","chip"`)
    }
  })
}

test "an error limit is gone once a save leaves it out, and other boards keep theirs" {
  with_team(team => {
    team.add_board_within("100")
    expect excess_in(team.post("panel", 800, 480, 75)) == "11740.891"

    team.save("boards/panel", each(copy lcd, lcd_within("null")))
    expect team.get("boards").json_at("items.2") == lcd.replace(`{"chip"`, `{"name":"panel","chip"`)
    expect team.post("panel", 800, 480, 75).json_at("error_millihertz") == "11740.891"

    team.add_board_within("100", "second")
    expect excess_in(team.post("second", 800, 480, 75)) == "11740.891"
    expect team.rows("second").is_empty()
  })
}

// ## Saved modes

fn misfit_in(reply: Reply) -> Text {
  expect conflict_in(reply) == "mode_would_not_fit"
  reply.text_at("error")
    .trim_prefix("The mode ")
    .trim_suffix(" would no longer fit. Delete it first.")
}

test "a change that would leave a mode with no timing is refused, until the mode is deleted" {
  with_team(team => {
    team.save("chips/fast", dc1.replace("[4,8,22]", "[4]"))
    expect team.post("lcd", 1024, 600).status() == 200
    (boards, rows) = (team.get("boards").body, team.rows("lcd"))

    changes = [
      ("boards/lcd", lcd.replace("1200", "1087")),
      ("chips/dc1", dc1.replace("[4,8,22]", "[4,8]")),
      ("chips/dc1", dc1.replace(`"back_porch":6`, `"back_porch":43`)),
      ("boards/lcd", lcd.replace("dc1", "fast")),
      ("chips/dc1", dc1.replace("594", "100")),
      ("chips/dc1", dc1_with(`{"vertical":{"total":613}}`)),
      ("boards/lcd", lcd.replace("264", "271")),
      ("boards/lcd", lcd.replace(`"total":650`, `"front_porch":2`)),
    ]
    for (path, body) in changes {
      expect misfit_in(team.put(path, body)) == "1024x600 at 60 Hz on the board lcd"
      expect team.get("chips/dc1").body == dc1 and team.get("boards").body == boards
      expect team.rows("lcd") == rows
    }

    team.save("boards/lcd", lcd.replace("1200", "1088"))
    expect team.delete("boards/lcd/modes?width=1024&height=600&refresh_hz=60").status() == 204
    team.save("boards/lcd", lcd.replace("1200", "1087"))
  })
}

test "the mode that's named is one that doesn't fit, even if it's neither the widest nor the tallest" {
  with_team(team => {
    for (width, height) in [(640, 600), (801, 480), (804, 480), (1024, 300)] {
      expect team.post("lcd", width, height).status() == 200
    }

    narrow = dc1_with(`{"horizontal":{"front_porch":18,"back_porch":18}}`)
    expect misfit_in(team.put("chips/dc1", narrow)) == "801x480 at 60 Hz on the board lcd"
    expect misfit_in(team.put("chips/dc1", dc1_with(`{"vertical":{"total":600}}`)))
      == "640x600 at 60 Hz on the board lcd"
  })
}

test "a chip is held only to its own boards' modes, each under that board's limits" {
  with_team(team => {
    team.save("chips/dc2", dc1)
    team.save("boards/other", `{"chip":"dc2"}`)
    expect team.post("other", 4000, 480).status() == 200
    expect team.post("bare", 1920, 1080).status() == 200

    // No clock is left for lcd, which has no modes.
    team.save("chips/dc1", dc1_with(`{"horizontal":{"total":1984}}`).replace("[4,8,22]", "[4]"))
    expect conflict_in(team.post("lcd", 800, 480)) == "no_clock"
    expect misfit_in(team.put("boards/other", bare)) == "4000x480 at 60 Hz on the board other"
  })
}

test "a board can't take an error limit that one of its modes is outside" {
  with_team(team => {
    for hz in [50, 60, 75] { expect team.post("lcd", 800, 480, hz).status() == 200 }
    (boards, rows) = (team.get("boards").body, team.rows("lcd"))
    expect misfit_in(team.put("boards/lcd", lcd_within("11740.89")))
      == "800x480 at 75 Hz on the board lcd"
    expect team.get("boards").body == boards

    team.save("boards/lcd", lcd_within("11740.891"))
    expect team.rows("lcd") == rows

    expect team.delete("boards/lcd/modes?width=800&height=480&refresh_hz=75").status() == 204
    expect misfit_in(team.put("boards/lcd", lcd_within("0"))) == "800x480 at 60 Hz on the board lcd"
    team.save("boards/lcd", lcd_within("6.401"))
    expect team.rows("lcd") == rows[..2]
  })
}

test "no change may put a mode outside its error limit, even one that's smaller than the rest" {
  with_team(team => {
    team.add_board_within("100")
    expect team.post("lcd", 800, 480, 75).status() == 200
    for (width, height, hz) in [(800, 480, 60), (640, 480, 35)] {
      expect team.post("panel", width, height, hz).status() == 200
    }

    team.save("chips/faster", dc1.replace("594", "660"))
    (boards, rows) = (team.get("boards").body, team.rows("panel"))
    changes = [
      ("chips/dc1", dc1.replace("594", "660")),
      ("chips/dc1", dc1.replace("[4,8,22]", "[20]")),
      ("chips/dc1", dc1_with(`{"vertical":{"total":600}}`)),
      ("boards/panel", lcd_within("100").replace("1200", "1100")),
      ("boards/panel", lcd_within("100").replace("dc1", "faster")),
    ]
    for (path, body) in changes {
      expect misfit_in(team.put(path, body)) == "640x480 at 35 Hz on the board panel"
      expect team.get("chips/dc1").body == dc1 and team.get("boards").body == boards
      expect team.rows("panel") == rows
    }

    // The timings may change, so long as they're near enough. Only their own board's limit counts.
    team.save("chips/dc1", dc1.replace("594", "600"))
    expect team.rows("panel").size == 2 and team.rows("panel") != rows
  })
}

test "a save that's sent again under its idempotency key isn't done twice, unless it was refused" {
  (path, strict, other) = each(
    ("boards/panel", lcd_within("6.4"), lcd_within("99")),
    ("chips/dc1", dc1.replace(`"back_porch":6`, `"back_porch":60`), dc1.replace("4,8,", "")),
  )

  with_team(team => {
    keyed = team.with_header("idempotency-key", "one")
    team.add_board_within("100")
    expect team.post("panel", 800, 480).status() == 200
    expect misfit_in(keyed.put(path, strict)) == "800x480 at 60 Hz on the board panel"

    expect team.delete("boards/panel/modes?width=800&height=480&refresh_hz=60").status() == 204
    keyed.save(path, strict)
    expect conflict_in(keyed.put(path, other)) == "key_reused"

    team.save(path, other)
    expect team.post("panel", 800, 480).status() == 200
    keyed.save(path, strict)
    expect team.rows("panel").size == 1
  })
}

// ## Races
// Each request is held up at each of its steps in turn, while the others go on.

// A transaction that's held up for seconds is rolled back with 503, so its request is sent again.
fn retrying(send: fn() -> Reply) -> Reply {
  reply = send()
  if reply.status() == 503 { retrying(send) } else { reply }
}

fn outcome_of(send: fn() -> Reply) -> Text {
  reply = retrying(send)
  if reply.status() == 409 { reply.text_at("code") } else { "{reply.status()}" }
}

test "of a post and a limit that it breaks, exactly one is saved" {
  (path, body) = each(
    ("boards/lcd", lcd.replace("1200", "1000")),
    ("chips/dc1", dc1_with(`{"horizontal":{"total":1000}}`)),
  )

  with_team(team => {
    script = Team { ..team, client: scenes.add_script(team.client, team.path).0 }
    outcomes = simulate(only: [:slow], () => tasks.map_index(2, i => {
      outcome_of(() => if i == 0 { script.post("lcd", 1024, 600) } else { team.put(path, body) })
    }))

    expect outcomes == ["200", "mode_would_not_fit"] or outcomes == ["no_horizontal_fit", "204"]
    expect team.rows("lcd").size == if outcomes[0] == "200" { 1 } else { 0 }
  })
}

test "of a chip and a board that leave no timing together, exactly one is saved" {
  changes = [
    ("chips/dc2", dc1.replace("[4,8,22]", "[4]")),
    ("boards/bare", lcd.replace("dc1", "dc2")),
  ]

  with_team(team => {
    team.save("chips/dc2", dc1)
    expect team.post("bare", 1024, 600).status() == 200
    outcomes = simulate(only: [:slow], () => tasks.map_index(2, i => {
      outcome_of(() => team.put(changes[i].0, changes[i].1))
    }))

    expect outcomes.sorted() == ["204", "mode_would_not_fit"]
    expect team.rows("bare").size == 1
  })
}

test "of a post and a change that puts it outside its error limit, exactly one is saved" {
  (path, body) = each(
    ("boards/panel", lcd_within("6.4")),
    ("chips/dc1", dc1.replace(`"back_porch":6`, `"back_porch":60`)),
  )

  with_team(team => {
    team.add_board_within("100")
    expect team.post("panel", 800, 480, 50).status() == 200
    outcomes = simulate(only: [:slow], () => tasks.map_index(2, i => {
      outcome_of(() => if i == 0 { team.post("panel", 800, 480) } else { team.put(path, body) })
    }))

    expect outcomes == ["200", "mode_would_not_fit"] or outcomes == ["error_too_large", "204"]
    expect team.rows("panel").size == if outcomes[0] == "200" { 2 } else { 1 }
  })
}

test "of a chip and an error limit that leave no timing together, exactly one is saved" {
  changes = [
    ("chips/dc1", dc1.replace(`"back_porch":6`, `"back_porch":60`)),
    ("boards/panel", lcd_within("100")),
  ]

  with_team(team => {
    team.add_board_within(each("null", "10000"))
    expect team.post("panel", 800, 480).status() == 200
    outcomes = simulate(only: [:slow], () => tasks.map_index(2, i => {
      outcome_of(() => team.put(changes[i].0, changes[i].1))
    }))

    expect outcomes.sorted() == ["204", "mode_would_not_fit"]
    expect team.rows("panel").size == 1
  })
}

test "a post that's saved after a new limit gets a timing within it" {
  with_team(team => {
    replies = simulate(only: [:slow], () => tasks.map_index(2, i => {
      if i == 0 { return retrying(() => team.post("bare", 800, 480)) }
      expect outcome_of(() => team.put("boards/bare", lcd)) == "204"
      retrying(() => team.get("boards/bare/modes.csv"))
    }))

    total = replies[0].int_at("horizontal.total")
    was_on_sheet = replies[1].contains("800,480")
    expect total == 872 or (total == 5000 and was_on_sheet)
    expect team.rows("bare").size == 1
  })
}
