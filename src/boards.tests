import keys
import tasks
import server/scenarios
import ./samples { hd1 }
import ./scenes { add_board, add_team, join, with_server }

with scenarios
with Keys, keys.KeyChecks = scenes.database_keys()

test "a board uses one of its own team's chips" {
  with_server(() => {
    ann = join("ann")
    (team, other_team) = (add_team(ann, "displays"), add_team(ann, "cameras"))
    board = add_board(ann, team, "kiosk")
    expect ann.put("{other_team}/chips/hd2", hd1).status() == 204
    expect ann.put(board, `{"chip":"hd2"}`).status() == 400

    expect ann.put("{team}/chips/hd2", hd1).status() == 204
    expect ann.put(board, `{"chip":"hd2"}`).status() == 204
    expect ann.get("{team}/boards").json_at("items") == `[{"name":"kiosk","chip":"hd2"}]`
  })
}

test "a chip can't be deleted until its boards are" {
  with_server(() => {
    ann = join("ann")
    team = add_team(ann, "displays")
    board = add_board(ann, team, "kiosk")
    expect ann.delete("{team}/chips/hd1").status() == 409
    expect ann.delete(board).status() == 204
    expect ann.delete(board).status() == 404
    expect ann.delete("{team}/chips/hd1").status() == 204
  })
}

test "a board never loses its chip to a race" {
  with_server(() => {
    ann = join("ann")
    team = add_team(ann, "displays")
    expect ann.put("{team}/chips/hd1", hd1).status() == 204
    statuses = tasks.map_index(2, i => {
      if i == 0 {
        ann.put("{team}/boards/kiosk", `{"chip":"hd1"}`).status()
      } else {
        ann.delete("{team}/chips/hd1").status()
      }
    })

    expect statuses == [204, 409] or statuses == [400, 204]
  })
}

test "of two boards that race for a team's last place, one gets it" {
  set_time_limit(120s)
  with_server(() => {
    ann = join("ann")
    (team, other_team) = (add_team(ann, "displays"), add_team(ann, "cameras"))
    first = add_board(ann, team, "b1")
    for n in 2..1_000 {
      expect ann.put("{team}/boards/b{n}", `{"chip":"hd1"}`).status() == 204
    }

    statuses = tasks.map_index(2, i => ann.put("{team}/boards/last{i}", `{"chip":"hd1"}`).status())
    expect statuses.sorted() == [204, 409]

    // A full team can still save a board that it has, and no other team is held up.
    expect ann.put(first, `{"chip":"hd1"}`).status() == 204
    _ = add_board(ann, other_team, "kiosk")

    expect ann.delete(first).status() == 204
    expect ann.put("{team}/boards/replacement", `{"chip":"hd1"}`).status() == 204
    expect ann.put(first, `{"chip":"hd1"}`).status() == 409
  })
}
