// Posts and new limits that come at once. Each request is held up at each of its steps in turn,
// while the others go on.
import keys
import tasks
import server/scenarios { Reply }
import ./samples { dc1, dc1_with, lcd, lcd_within }
import ./scenes
import ./team_scenes { Team, with_team }

with scenarios
with Keys, keys.KeyChecks = scenes.database_keys()

// A transaction that's held up for seconds is rolled back with 503, so its request is sent again.
fn retrying(send: fn() -> Reply) -> Reply {
  reply = send()
  if reply.status() == 503 { retrying(send) } else { reply }
}

fn outcome_of(send: fn() -> Reply) -> Text {
  reply = retrying(send)
  if reply.status() == 409 { reply.text_at("code") } else { "{reply.status()}" }
}

test "of a post and a limit that it breaks, exactly one is saved" {
  (path, body) = each(
    ("boards/lcd", lcd.replace("1200", "1000")),
    ("chips/dc1", dc1_with(`{"horizontal":{"total":1000}}`)),
  )

  with_team(team => {
    script = Team { ..team, client: scenes.add_script(team.client, team.path).0 }
    outcomes = simulate(only: [:slow], () => tasks.map_index(2, i => {
      outcome_of(() => if i == 0 { script.post("lcd", 1024, 600) } else { team.put(path, body) })
    }))

    expect outcomes == ["200", "mode_would_not_fit"] or outcomes == ["no_horizontal_fit", "204"]
    expect team.rows("lcd").size == if outcomes[0] == "200" { 1 } else { 0 }
  })
}

test "of a chip and a board that leave no timing together, exactly one is saved" {
  changes = [
    ("chips/dc2", dc1.replace("[4,8,22]", "[4]")),
    ("boards/bare", lcd.replace("dc1", "dc2")),
  ]

  with_team(team => {
    team.save("chips/dc2", dc1)
    expect team.post("bare", 1024, 600).status() == 200
    outcomes = simulate(only: [:slow], () => tasks.map_index(2, i => {
      outcome_of(() => team.put(changes[i].0, changes[i].1))
    }))

    expect outcomes.sorted() == ["204", "mode_would_not_fit"]
    expect team.rows("bare").size == 1
  })
}

test "of a post and a change that puts it outside its error limit, exactly one is saved" {
  (path, body) = each(
    ("boards/panel", lcd_within("6.4")),
    ("chips/dc1", dc1.replace(`"back_porch":6`, `"back_porch":60`)),
  )

  with_team(team => {
    team.add_board_within("100")
    expect team.post("panel", 800, 480, 50).status() == 200
    outcomes = simulate(only: [:slow], () => tasks.map_index(2, i => {
      outcome_of(() => if i == 0 { team.post("panel", 800, 480) } else { team.put(path, body) })
    }))

    expect outcomes == ["200", "mode_would_not_fit"] or outcomes == ["error_too_large", "204"]
    expect team.rows("panel").size == if outcomes[0] == "200" { 2 } else { 1 }
  })
}

test "of a chip and an error limit that leave no timing together, exactly one is saved" {
  changes = [
    ("chips/dc1", dc1.replace(`"back_porch":6`, `"back_porch":60`)),
    ("boards/panel", lcd_within("100")),
  ]

  with_team(team => {
    team.add_board_within(each("null", "10000"))
    expect team.post("panel", 800, 480).status() == 200
    outcomes = simulate(only: [:slow], () => tasks.map_index(2, i => {
      outcome_of(() => team.put(changes[i].0, changes[i].1))
    }))

    expect outcomes.sorted() == ["204", "mode_would_not_fit"]
    expect team.rows("panel").size == 1
  })
}

test "a post that's saved after a new limit gets a timing within it" {
  with_team(team => {
    replies = simulate(only: [:slow], () => tasks.map_index(2, i => {
      if i == 0 { return retrying(() => team.post("bare", 800, 480)) }
      expect outcome_of(() => team.put("boards/bare", lcd)) == "204"
      retrying(() => team.get("boards/bare/modes.csv"))
    }))

    total = replies[0].int_at("horizontal.total")
    was_on_sheet = replies[1].contains("800,480")
    expect total == 872 or (total == 5000 and was_on_sheet)
    expect team.rows("bare").size == 1
  })
}
