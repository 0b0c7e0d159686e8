// Saves beside other requests. A simulation holds the save up at each of its steps in turn.
import keys
import tasks
import server/scenarios { Checkpoint, Reply, TestClient, becomes_true, checkpoint, wait }
import server/test_db
import ./samples { dc1, dc1_with, hd1, lcd_within }
import ./scenes { join, with_server }
import ./team_scenes { Team, with_kiosk }

with scenarios
with Keys, keys.KeyChecks = scenes.database_keys()

// The team begins with the chips hd1 and spare, and with the board kiosk on hd1.
table Subject | path: Str      | neighbor: Str {
  used_chip   | "chips/hd1"    | "boards/hd1"
  spare       | "chips/spare"  | "chips/hd1"
  new_chip    | "chips/new"    | "boards/new"
  board       | "boards/kiosk" | "chips/hd1"
  new_board   | "boards/new"   | "boards/kiosk"
}

// Each version has a number of its own, which is easy to find in a reply.
table Version | mark: Str {
  first       | "5001"
  slow        | "5002"
  later       | "5003"
}

fn Version.body(self, path: Str) -> Text {
  maximums = `"maximums":{"horizontal":{"total":MARK}}`.replace("MARK", @mark)
  if path.starts_with("chips") { return hd1.replace(`"mini`, "{maximums},\"mini") }
  "\{\"chip\":\"hd1\",\"max_error_millihertz\":100,{maximums}\}"
}

type Step = save(Version) | delete | save_neighbor | save_in_other_team | post

fn set_up_team(owner: TestClient) -> Team {
  team = team_scenes.new_team(owner)
  for path in ["chips/hd1", "chips/spare", "boards/kiosk"] {
    team.save(path, Version.first.body(path))
  }

  team
}

fn put_version(team: Team, path: Str, version: Version) -> Reply {
  team.put(path, version.body(path))
}

fn version_of(team: Team, path: Str) -> Version? {
  shown = if path.starts_with("chips") {
    copy team.get(path).body
  } else {
    boards = team.get("boards")
    listed = List.filled_by(boards.int_at("items.size"), n => boards.json_at("items.{n}"))
    copy try listed.first_where(
      board => board.contains("\"name\":\"{path.trim_prefix("boards/")}\"")
    )
  }

  copy Version.all.first_where(version => shown.contains(version.mark))
}

// The server logs a change as it starts to work on it.
fn wait_for_saves(count: Int, since: Checkpoint) {
  expect becomes_true(1m, () => since.log_lines().count(line => line.contains(" PUT ")) >= count)
}

fn is_overtaken(reply: Reply) -> Bool {
  reply.status() == 409 and reply.text_at("code") == "changed_meanwhile"
}

fn race(subject: Subject, steps: [Step]) {
  with_server(() => {
    ann = join("ann")
    (team, other) = (set_up_team(ann), set_up_team(ann))
    (before, since) = (version_of(team, subject.path), checkpoint())

    (slow, replies) = simulate(
      only: [:slow],
      () => tasks.all(
        () => put_version(team, subject.path, :slow),
        () => {
          wait_for_saves(1, since)
          steps.map(step => match step {
            :save(version) => put_version(team, subject.path, version)
            :delete => team.delete(subject.path)
            :save_neighbor => put_version(team, subject.neighbor, :later)
            :save_in_other_team => put_version(other, subject.path, :later)
            :post => team.post("kiosk", 1920, 1080)
          })
        },
      ),
    )

    // A transaction that's held up for seconds is rolled back with 503.
    var expected = if slow.status() == 204 { some(Version.slow) } else { before }
    var is_changed = false
    for at, step in steps {
      if is_overtaken(replies[at]) { expect slow.status() == 204 and step is :save(_) }
      if replies[at].status() == 204 and step is :save(_) | :delete {
        expected = if step is :save(version) { some(version) } else { none }
        is_changed = true
      }
    }

    expect slow.status() is 204 | 503 or (is_overtaken(slow) and is_changed)
    expect version_of(team, subject.path) == expected
  })
}

test "a save never undoes a later save, even one that changed nothing" {
  race(each(Subject.used_chip, :new_chip, :board), [:save(:first)])
}

test "a save never undoes a later deletion" { race(each(Subject.spare, :board), [:delete]) }

test "a save is overtaken even if what it names ends up as it began" {
  (subject, steps) = each(
    (Subject.board, [Step.delete, :save(:first)]),
    (Subject.new_chip, [Step.save(:later), :delete]),
    (Subject.new_board, [Step.save(:later), :delete]),
  )

  race(subject, steps)
}

test "nothing else overtakes a save" {
  // A chip that's in use can't be deleted, and nor can a board that isn't there yet.
  race(each(Subject.used_chip, :new_board), [:delete, :save_neighbor, :save_in_other_team, :post])
}

test "a repeat that's under way beside its first try doesn't undo a later save either" {
  with_server(() => {
    team = set_up_team(join("ann"))
    keyed = team.with_header("idempotency-key", "one")
    since = checkpoint()
    replies = simulate(only: [:slow], () => tasks.map_index(3, i => {
      if i < 2 { return put_version(keyed, "chips/hd1", :slow) }
      wait_for_saves(2, since)
      put_version(team, "chips/hd1", :later)
    }))

    if replies[2].status() == 204 { expect version_of(team, "chips/hd1") == :later }

    // Neither of the two overtakes the other.
    if replies[..2].any(is_overtaken) { expect replies[2].status() == 204 }
  })
}

test "deleted names are forgotten, once no save can need them" {
  with_server(() => {
    team = set_up_team(join("ann"))
    for prefix in ["old", "new"] {
      wait(2h)
      for n in 0..200 {
        expect put_version(team, "boards/{prefix}{n}", :first).status() == 204
        expect team.delete("boards/{prefix}{n}").status() == 204
      }
    }

    expect test_db.rows("select left(name, 3), count(*) from last_change group by 1")
      == [["new", "200"]]
  })
}

test "a save that a post overtakes succeeds, and is done just once" {
  path = each("chips/hd1", "boards/kiosk")
  with_server(() => {
    team = set_up_team(join("ann"))
    keyed = team.with_header("idempotency-key", "one")
    since = checkpoint()
    (saved, _) = simulate(
      only: [:slow],
      () => tasks.all(
        () => put_version(keyed, path, :slow),
        () => {
          wait_for_saves(1, since)
          team.post("kiosk", 1920, 1080)
        },
      ),
    )

    // A transaction that's held up for seconds is rolled back with 503.
    expect saved.status() is 204 | 503
    expect put_version(keyed, path, :slow).status() == 204 and version_of(team, path) == :slow

    // The repeat of a save that took a turn isn't done again.
    expect put_version(team, path, :later).status() == 204
    expect put_version(keyed, path, :slow).status() == 204 and version_of(team, path) == :later
  })
}

test "of two saves that are under way, the first to finish wins" {
  first = dc1_with(`{"horizontal":{"total":65534}}`)
  second = dc1_with(`{"horizontal":{"total":65533}}`)
  with_kiosk(team => {
    // A chip's save waits for the turns that its boards had when it began.
    replies = tasks.map_index(2, i => {
      wait(1s * i)
      scenes.run_sql("""
        insert into turn (team_id, chip, board, ends_at)
        select team_id, chip, name, now() + {2s} from board
        """)
      team.put("chips/dc1", if i == 0 { first } else { second })
    })

    expect replies[0].status() == 204 and is_overtaken(replies[1])
    expect team.get("chips/dc1").body == first
    team.save("chips/dc1", second)
    expect team.get("chips/dc1").body == second
  })
}

test "a save ignores If-None-Match and If-Match" {
  with_kiosk(team => {
    changes = [
      (team.with_header("if-none-match", "*"), "[22]", "50"),
      (team.with_header("if-match", `"nope"`), "[8,22]", "60"),
    ]
    for (conditional, dividers, limit) in changes {
      chip = dc1.replace("[4,8,22]", dividers)
      conditional.save("chips/dc1", chip)
      expect team.get("chips/dc1").body == chip

      conditional.save("boards/kiosk", lcd_within(limit))
      expect team.get("boards").json_at("items")
        == "[{lcd_within("{limit}.000").replace(`{"chip"`, `{"name":"kiosk","chip"`)}]"
    }
  })
}
