import keys
import server/scenarios { Reply }
import ./samples { full_hd, hd1 }
import ./scenes { add_board, add_team, join, with_server }

with scenarios
with Keys, keys.KeyChecks = scenes.database_keys()

table Work    | method: Str | path: Str             | body: Str {
  chip        | "PUT"       | "chips/hd1"           | hd1
  other_chip  | "PUT"       | "chips/hd2"           | hd1
  board       | "PUT"       | "boards/kiosk"        | `{"chip":"hd1"}`
  other_board | "PUT"       | "boards/tablet"       | `{"chip":"hd1"}`
  far_board   | "PUT"       | "boards/far"          | `{"chip":"hd2"}`
  post        | "POST"      | "boards/kiosk/modes"  | full_hd
  other_post  | "POST"      | "boards/tablet/modes" | full_hd
  far_post    | "POST"      | "boards/far/modes"    | full_hd
  deletion    | "DELETE"    | "boards/kiosk"        | ""
}

fn has_to_wait(send: fn() -> Reply) -> Bool {
  began = Clock.monotonic()
  expect send().status() is 200 | 204
  waited = Clock.monotonic() - began
  expect waited < lasts_for + 1s
  waited > 1s
}

// Each turn is left as it would be by a server that was killed.
test "a turn holds up only the work that could overtake its save, and ends by itself" {
  (board, holds_posts, held) = each<(Text?, Bool, List<Work>)>(
    (none, false, [Work.board, :other_board]),
    (none, true, [Work.board, :other_board, :post, :other_post]),
    (some("kiosk"), false, [Work.chip]),
    (some("kiosk"), true, [Work.chip, :post]),
  )

  with_server(() => {
    ann = join("ann")
    (team, other_team) = (add_team(ann, "displays"), add_team(ann, "cameras"))
    for own in [team, other_team] { _ = add_board(ann, own, "kiosk") }
    for work in Work.all {
      scenes.run_sql("""
        insert into turn (team_id, chip, board, holds_posts, ends_at)
        values ({team.trim_prefix("/teams/")}, 'hd1', {board}, {holds_posts}, now() + {lasts_for})
        """)
      expect not has_to_wait(() => ann.call(work.method, "{other_team}/{work.path}", work.body))
      expect has_to_wait(() => ann.call(work.method, "{team}/{work.path}", work.body))
        == held.has(work)
    }
  })
}
