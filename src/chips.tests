import keys
import tasks
import server/scenarios { kill, start }
import ./samples { hd1 }
import ./scenes { add_team, join, with_server }

with scenarios
with Keys, keys.KeyChecks = scenes.database_keys()

test "a chip is saved, replaced and deleted" {
  with_server(() => {
    ann = join("ann")
    team = add_team(ann, "displays")
    expect ann.put("{team}/chips/hd1", hd1).status() == 204
    kill()
    start([])
    expect ann.get("{team}/chips/hd1").body == hd1

    changed = hd1.replace("594", "297").replace("88", "8").replace("[4,8,22]", "[3]")
    expect ann.put("{team}/chips/hd1", changed).status() == 204
    expect ann.get("{team}/chips/hd1").body == changed
    expect ann.get("{team}/chips").json_at("items") == `[{"name":"hd1"}]`

    expect ann.delete("{team}/chips/hd1").status() == 204
    expect ann.get("{team}/chips/hd1").status() == 404
  })
}

test "a table is kept in order, without repeats" {
  with_server(() => {
    ann = join("ann")
    chip = "{add_team(ann, "displays")}/chips/hd1"
    expect ann.put(chip, hd1.replace("[4,8,22]", "[22,4,8,4]")).status() == 204
    expect ann.get(chip).body == hd1
  })
}

test "a table that can't be solved is refused" {
  with_server(() => {
    ann = join("ann")
    chip = "{add_team(ann, "displays")}/chips/hd1"
    mistakes = [
      ("[4,8,22]", "[]"),
      ("[4,8,22]", "[0]"),
      ("[4,8,22]", "[2.5]"),
      ("[4,8,22]", "[65536]"),
      ("[4,8,22]", "[{"1,".repeat(256)}1]"),
      ("594000000", "0"),
      ("594000000", "10000000001"),
      ("88", "-1"),
      ("88", "65536"),
      (`"sync":44,`, ""),
    ]

    for (right, wrong) in mistakes {
      expect ann.put(chip, hd1.replace(right, wrong)).status() == 400
    }

    expect ann.get(chip).status() == 404
  })
}

test "of two chips that race for a team's last place, one gets it" {
  with_server(() => {
    ann = join("ann")
    team = add_team(ann, "displays")
    for n in 1..max_chips_per_team { expect ann.put("{team}/chips/c{n}", hd1).status() == 204 }

    statuses = tasks.map_index(2, i => ann.put("{team}/chips/last{i}", hd1).status())
    expect statuses.sorted() == [204, 409]
    expect ann.put("{team}/chips/c1", hd1).status() == 204
  })
}
