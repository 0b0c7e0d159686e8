// Saving a chip's and a board's limits, and reading them back.
import keys
import sql
import server/scenarios
import server/test_db
import ./database
import ./main
import ./samples { bare, dc1, dc1_with, lcd, with_member }
import ./scenes { join }
import ./team_scenes { Team, bad_field_in, conflict_in, with_team }

with scenarios
with Keys, keys.KeyChecks = scenes.database_keys()

test "limits read back as they were saved, and one that's left out is gone" {
  with_team(team => {
    limited = dc1_with(
      `{"horizontal":{"front_porch":16,"sync":32,"back_porch":65535,"total":65535},"vertical":{"total":1}}`
    )
    team.save("chips/dc1", limited)
    expect team.get("chips/dc1").body == limited
    expect team.get("boards").json_at("items.0") == `{"name":"bare","chip":"dc1"}`
    expect team.get("boards").json_at("items.1") == lcd.replace(`{"chip"`, `{"name":"lcd","chip"`)

    team.save("chips/dc1", dc1)
    expect team.get("chips/dc1").body == dc1
    team.save("boards/lcd", `{"chip":"dc1","pixel_clock_hz":{"min":null,"max":10000000000}}`)
    expect team.get("boards").json_at("items.1")
      == `{"name":"lcd","chip":"dc1","pixel_clock_hz":{"max":10000000000}}`
    team.save("boards/lcd", bare)
    expect team.get("boards").json_at("items.1") == `{"name":"lcd","chip":"dc1"}`
  })
}

test "a limit that's out of range, or on the wrong side of another, is refused by its field" {
  with_team(team => {
    boards = team.get("boards").body
    for axis, least in Map.of_pairs([("horizontal", [16, 32, 16]), ("vertical", [3, 5, 6])]) {
      for at, name in ["front_porch", "sync", "back_porch", "total"] {
        for wrong in [if name == "total" { 0 } else { -1 }, 65_536] {
          maximums = "\{\"{axis}\":\{\"{name}\":{wrong}\}\}"
          expect bad_field_in(team.put("chips/dc1", dc1_with(maximums))) == "maximums.{axis}.{name}"
          expect bad_field_in(team.put("boards/lcd", with_member(bare, "maximums", maximums)))
            == "maximums.{axis}.{name}"
        }

        below = "\{\"{axis}\":\{\"{name}\":{(least.get(at) else continue) - 1}\}\}"
        expect bad_field_in(team.put("chips/dc1", dc1_with(below))) == "maximums.{axis}.{name}"
      }
    }

    ranges = [
      (`{"min":2,"max":1}`, "min"),
      (`{"min":0}`, "min"),
      (`{"max":1.5}`, "max"),
      (`{"max":10000000001}`, "max"),
    ]
    for (range, name) in ranges {
      expect bad_field_in(team.put("boards/lcd", with_member(bare, "pixel_clock_hz", range)))
        == "pixel_clock_hz.{name}"
    }

    expect team.get("chips/dc1").body == dc1 and team.get("boards").body == boards
  })
}

test "a board's maximum may be below its chip's minimum, and then nothing fits" {
  with_team(team => {
    team.save("boards/bare", with_member(bare, "maximums", `{"vertical":{"sync":4}}`))
    expect conflict_in(team.post("bare", 800, 480)) == "no_vertical_fit"
  })
}

test "chips and boards from before there were limits have none" {
  old_rows: List<Sql> = [
    "insert into team values ('tenant:old', 'displays', 'nobody')",
    `insert into chip values ('tenant:old', 'dc1', 594000000, '{4,8,22}', '{"horizontal":{"front_porch":16,"sync":32,"back_porch":16},"vertical":{"front_porch":3,"sync":5,"back_porch":6}}')`,
    "insert into board values ('tenant:old', 'bare', 'dc1')",
    "insert into mode values ('tenant:old', 'bare', 800, 480, 60)",
  ]

  test_db.run(main.main, database.Migrations.steps[..15], inserts: old_rows, () => {
    team = Team { client: join("ann"), path: "/teams/tenant:old" }
    scenes.run_sql(
      "insert into st_seat (tenant, who, role) select 'tenant:old', id, 'owner' from st_member"
    )
    expect team.get("chips/dc1").body == dc1
    expect team.get("boards").json_at("items") == `[{"name":"bare","chip":"dc1"}]`
    expect team.rows("bare")
      == ["800,480,60.000,4,2084,32,2084,5000,3,5,7,495,594000000,9900000,0.000"]
  })
}
