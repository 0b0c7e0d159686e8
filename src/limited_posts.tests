// The timings and refusals that posts get under a clock range and maximums.
import keys
import server/scenarios
import ./samples { bare, dc1, dc1_with, lcd, with_member }
import ./scenes
import ./team_scenes { conflict_in, summary, with_team }

with scenarios
with Keys, keys.KeyChecks = scenes.database_keys()

test "each board gets the best timing within its own limits" {
  with_team(team => {
    expect summary(team.post("bare", 800, 480)) == "4, 2084/32/2084 5000, 3/5/7 495, 0.000"
    expect summary(team.post("lcd", 800, 480)) == "22, 20/32/20 872, 14/5/17 516, 6.401"
    expect team.rows("bare")
      == ["800,480,60.000,4,2084,32,2084,5000,3,5,7,495,594000000,9900000,0.000"]
    expect team.rows("lcd")
      == ["800,480,60.000,22,20,32,20,872,14,5,17,516,594000000,9898944,6.401"]
    expect summary(team.post("lcd", 800, 480, 30)) == "22, 184/32/184 1200, 81/5/84 650, 4615.385"
  })
}

test "a total may reach its maximum, and a mode that needs more is refused and isn't kept" {
  with_team(team => {
    expect team.post("lcd", 1136, 480).int_at("horizontal.total") == 1200
    expect team.post("lcd", 800, 636).int_at("vertical.total") == 650
    expect conflict_in(team.post("lcd", 1137, 480)) == "no_horizontal_fit"
    expect conflict_in(team.post("lcd", 1137, 637)) == "no_horizontal_fit"
    expect conflict_in(team.post("lcd", 800, 637)) == "no_vertical_fit"
    expect team.rows("lcd").size == 2
  })
}

test "the chip's maximums count along with the board's" {
  with_team(team => {
    maximums =
      `{"horizontal":{"front_porch":63,"total":2048},"vertical":{"back_porch":15,"total":2048}}`
    team.save("chips/dc1", dc1_with(maximums))
    expect summary(team.post("lcd", 800, 480, 50)) == "22, 63/32/185 1080, 6/5/9 500, 0.000"
    expect summary(team.post("lcd", 800, 480, 30)) == "22, 63/32/305 1200, 150/5/15 650, 4615.385"
  })
}

test "a sync width grows only once it has a maximum, and the sheet follows" {
  with_team(team => {
    maximums = `{"horizontal":{"front_porch":20,"back_porch":20},"vertical":{"front_porch":10,"back_porch":10}}`
    team.save("chips/dc1", dc1_with(maximums))
    expect summary(team.post("lcd", 800, 480)) == "22, 20/32/20 872, 10/5/10 505, 1313.471"

    team.save("chips/dc1", dc1_with(maximums.replace(`:20,`, `:20,"sync":80,`)))
    expect team.rows("lcd") == ["800,480,60.000,22,20,64,20,904,5,5,8,498,594000000,9904224,25.590"]
  })
}

test "the exact clock has to be in range, and may be at either end" {
  with_team(team => {
    team.save("chips/thirds", dc1.replace("594", "100").replace("[4,8,22]", "[3]"))
    for range in [`{"max":33333333}`, `{"min":33333334}`] {
      team.save("boards/odd", with_member(`{"chip":"thirds"}`, "pixel_clock_hz", range))
      expect conflict_in(team.post("odd", 800, 480)) == "no_clock"
    }

    around = `{"min":33333333,"max":33333334}`
    team.save("boards/odd", with_member(`{"chip":"thirds"}`, "pixel_clock_hz", around))
    expect summary(team.post("odd", 800, 480)) == "3, 16/32/16 864, 77/5/81 643, 0.385"

    team.save(
      "boards/exact",
      with_member(bare, "pixel_clock_hz", `{"min":27000000,"max":27000000}`),
    )
    expect team.post("exact", 800, 480).body == team.post("lcd", 800, 480).body

    team.save("boards/neither", lcd.replace("dc1", "thirds").replace("468", "270"))
    expect conflict_in(team.post("neither", 1137, 637)) == "no_clock"
  })
}

test "narrow porches may leave no multiple of eight" {
  with_team(team => {
    narrow = dc1_with(`{"horizontal":{"front_porch":18,"back_porch":18}}`)
    team.save("chips/dc1", narrow)
    expect team.get("chips/dc1").body == narrow
    expect conflict_in(team.post("lcd", 801, 480)) == "no_horizontal_fit"
    expect summary(team.post("lcd", 804, 480)).starts_with("22, 18/32/18 872,")
  })
}
