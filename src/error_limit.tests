// A board's limit on the refresh error, as a team sees it.
import keys
import server/scenarios { Reply }
import ./samples { dc1, dc1_with, lcd, lcd_within, with_member }
import ./scenes
import ./team_scenes { bad_field_in, conflict_in, summary, with_team }

with scenarios
with Keys, keys.KeyChecks = scenes.database_keys()

// Returns the error that the message gives.
fn excess_in(reply: Reply) -> Text {
  expect conflict_in(reply) == "error_too_large"
  reply.text_at("error")
    .trim_prefix("The best timing's error is ")
    .trim_suffix(" mHz, which is above the board's limit.")
}

test "a post that's too far off is told by how much, and isn't kept" {
  with_team(team => {
    team.add_board_within("100")
    reply = team.post("panel", 800, 480)
    expect summary(reply) == "22, 20/32/20 872, 14/5/17 516, 6.401"
    expect reply.body == team.post("lcd", 800, 480).body
    expect excess_in(team.post("panel", 800, 480, 75)) == "11740.891"
    expect team.rows("panel")
      == ["800,480,60.000,22,20,32,20,872,14,5,17,516,594000000,9898944,6.401"]
  })
}

test "the error may reach its limit, whether the refresh is too fast or too slow" {
  (hz, error, below, timing) = each(
    (60, "6.401", "6.4", "22, 20/32/20 872, 14/5/17 516"),
    (75, "11740.891", "11740.89", "22, 16/32/16 864, 3/5/6 494"),
  )

  with_team(team => {
    team.add_board_within(error)
    expect summary(team.post("panel", 800, 480, hz)) == "{timing}, {error}"
    team.add_board_within(below, "stricter")
    expect excess_in(team.post("stricter", 800, 480, hz)) == error
  })
}

test "an error limit of 0 takes only an exact match, and the other refusals come first" {
  with_team(team => {
    team.add_board_within("0")
    expect summary(team.post("panel", 800, 480, 50)) == "22, 124/32/124 1080, 6/5/9 500, 0.000"
    expect excess_in(team.post("panel", 800, 480)) == "6.401"
    expect conflict_in(team.post("panel", 1137, 480)) == "no_horizontal_fit"
    expect conflict_in(team.post("panel", 800, 637)) == "no_vertical_fit"

    team.save("boards/unclocked", lcd_within("0").replace("264", "271"))
    expect conflict_in(team.post("unclocked", 800, 480)) == "no_clock"
  })
}

test "a refusal writes the error as a reply does, with its trailing zeros" {
  with_team(team => {
    maximums = `{"horizontal":{"front_porch":20,"sync":80,"back_porch":20},"vertical":{"front_porch":10,"back_porch":10}}`
    team.save("chips/dc1", dc1_with(maximums))
    team.add_board_within("25")
    expect team.post("lcd", 800, 480).json_at("error_millihertz") == "25.590"
    expect excess_in(team.post("panel", 800, 480)) == "25.590"
  })
}

test "an error limit has a range and three places, and only a board takes it" {
  with_team(team => {
    for wrong in ["-1", "0.0001", "10000000.001"] {
      expect bad_field_in(team.put("boards/panel", lcd_within(wrong))) == "max_error_millihertz"
    }

    expect bad_field_in(team.put("boards/panel", lcd_within("1").replace("dc1", "dc2"))) == "chip"
    expect bad_field_in(team.put("chips/dc1", with_member(dc1, "max_error_millihertz", "100")))
      == "max_error_millihertz"
    expect team.get("boards").int_at("items.size") == 2

    for (limit, listed) in [("10000000", "10000000.000"), ("0", "0.000"), ("6.4", "6.400")] {
      team.add_board_within(limit)
      expect team.get("boards").json_at("items.2")
        == lcd_within(listed).replace(`{"chip"`, `{"name":"panel","chip"`)
    }
  })
}

test "an error limit is gone once a save leaves it out, and other boards keep theirs" {
  with_team(team => {
    team.add_board_within("100")
    expect excess_in(team.post("panel", 800, 480, 75)) == "11740.891"

    team.save("boards/panel", each(copy lcd, lcd_within("null")))
    expect team.get("boards").json_at("items.2") == lcd.replace(`{"chip"`, `{"name":"panel","chip"`)
    expect team.post("panel", 800, 480, 75).json_at("error_millihertz") == "11740.891"

    team.add_board_within("100", "second")
    expect excess_in(team.post("second", 800, 480, 75)) == "11740.891"
    expect team.rows("second").is_empty()
  })
}
