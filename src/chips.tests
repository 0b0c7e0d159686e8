import keys
import tasks
import server/scenarios { kill, start }
import ./samples { dc1, hd1, kiosk }
import ./scenes { add_team, join, with_server }
import ./team_scenes { Team, conflict_in, with_kiosk }

with scenarios
with Keys, keys.KeyChecks = scenes.database_keys()

test "a chip is saved, replaced and deleted" {
  with_server(() => {
    ann = join("ann")
    team = add_team(ann, "displays")
    expect ann.put("{team}/chips/hd1", hd1).status() == 204
    kill()
    start([])
    expect ann.get("{team}/chips/hd1").body == hd1

    changed = hd1.replace("594", "297").replace("88", "8").replace("[4,8,22]", "[3]")
    expect ann.put("{team}/chips/hd1", changed).status() == 204
    expect ann.get("{team}/chips/hd1").body == changed
    expect ann.get("{team}/chips").json_at("items") == `[{"name":"hd1"}]`

    expect ann.delete("{team}/chips/hd1").status() == 204
    expect ann.get("{team}/chips/hd1").status() == 404
  })
}

test "a table is kept in order, without repeats" {
  with_server(() => {
    ann = join("ann")
    chip = "{add_team(ann, "displays")}/chips/hd1"
    expect ann.put(chip, hd1.replace("[4,8,22]", "[22,4,8,4]")).status() == 204
    expect ann.get(chip).body == hd1
  })
}

test "a table that can't be solved is refused" {
  with_server(() => {
    ann = join("ann")
    chip = "{add_team(ann, "displays")}/chips/hd1"
    mistakes = [
      ("[4,8,22]", "[]"),
      ("[4,8,22]", "[0]"),
      ("[4,8,22]", "[2.5]"),
      ("[4,8,22]", "[65536]"),
      ("[4,8,22]", "[{"1,".repeat(256)}1]"),
      ("594000000", "0"),
      ("594000000", "10000000001"),
      ("88", "-1"),
      ("88", "65536"),
      (`"sync":44,`, ""),
    ]

    for (right, wrong) in mistakes {
      expect ann.put(chip, hd1.replace(right, wrong)).status() == 400
    }

    expect ann.get(chip).status() == 404
  })
}

test "of two chips that race for a team's last place, one gets it" {
  with_server(() => {
    ann = join("ann")
    team = add_team(ann, "displays")
    for n in 1..max_chips_per_team { expect ann.put("{team}/chips/c{n}", hd1).status() == 204 }

    statuses = tasks.map_index(2, i => ann.put("{team}/chips/last{i}", hd1).status())
    expect statuses.sorted() == [204, 409]
    expect ann.put("{team}/chips/c1", hd1).status() == 204
  })
}

// With dc1, these are as many chips as a team can have.
fn add_199_chips(team: Team) -> List<Text> {
  added = List.filled_by(199, n => "c{n.zero_pad(3)}")
  for name in added { team.save("chips/{name}", dc1) }
  added
}

test "a full team is told why it can't add a chip, or delete one that's in use" {
  with_kiosk(team => {
    _ = add_199_chips(team)
    expect conflict_in(team.put("chips/extra", dc1)) == "too_many_chips"
    team.save("chips/dc1", dc1)
    expect conflict_in(team.delete("chips/dc1")) == "chip_in_use"
  })
}

test "a full team's chips are listed in two pages" {
  with_kiosk(team => {
    listed = (add_199_chips(team) + ["dc1"]).map(name => ListedChip { name })
    first = team.get("chips")
    expect first.json_at("items") == json.encode(listed[..100])

    second = team.get("chips?after={first.text_at("next")}")
    expect second.json_at("items") == json.encode(listed[100..])
    expect json.parse(second.body).at("next").opt_text() is none
  })
}

test "a chip or a board whose name isn't allowed gets 404" {
  with_kiosk(team => {
    expect team.put("chips/DC1", dc1).status() == 404
    expect team.put("boards/{"a".repeat(65)}", kiosk).status() == 404
    team.save("boards/{"a".repeat(64)}", kiosk)
  })
}
