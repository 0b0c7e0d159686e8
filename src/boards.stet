// A team's boards. Each is built around one of its chips, and may have its panel's limits.
import error
import json { Json }
import sql { Row }
import server/db { Page, Tx }
import server/http { SignedIn }
import server/owned
import server/verbs { Verbs }
import ./access { Builder, Engineer }
import ./chips
import ./last_change
import ./names { BoardName, Item }
import ./quota
import ./timing { Chip, ClockRange, Hardware, MaxErrorMillihertz, Maximums }

const max_boards_per_team = 1_000

pub fn add_routes(edit router: http.Router<Text>) {
  router.with(
    access.builder_routes,
    group => group.read_with_access("GET /teams/:team/boards", list_boards),
  )
  router.change("DELETE /teams/:team/boards/:board", delete_board)
}

pub data Board is Json, Row {
  name: Text,
  chip: Text,
  pixel_clock_hz: json.AsText<ClockRange>?,
  maximums: json.AsText<Maximums>?,
  max_error_millihertz: MaxErrorMillihertz?,
}

pub fn Board.with_chip(self, chip: Chip) -> Hardware {
  Hardware {
    chip,
    pixel_clock_hz: @pixel_clock_hz?.value,
    maximums: @maximums?.value,
    max_error_millihertz: @max_error_millihertz,
  }
}

// Fails with 404 if there's no such board.
pub fn hardware_of(edit tx: Tx, builder: Builder, board: Str) -> Hardware {
  claim before chips.load(_, _, name) {
    last Tx.one<Board> returned some(found) and found.chip == name
  }

  claim if succeeds { last chips.load returned result.chip }
  claim if succeeds {
    last Tx.one<Board> returned some(found)
      and result.pixel_clock_hz == found.pixel_clock_hz?.value
      and result.maximums == found.maximums?.value
      and result.max_error_millihertz == found.max_error_millihertz
  }

  stored = error.found(tx.one<Board>("select * from {access.boards(builder)} where name = {board}"))
  stored.with_chip(chips.load(edit tx, access.chips(builder), stored.chip))
}

fn list_boards(caller: SignedIn<Text>, team: Text, paging: owned.Wanted<100>) -> Page<Board> {
  builder = access.admit_builder(caller, team)
  db.page<Board>(access.boards(builder), "name", paging.page())
}

// This leaves the board's modes for board_save.stet to check.
pub fn write(edit tx: Tx, engineer: Engineer, new: Board) {
  chip =
    tx.one<Text>("select name from {access.chips(engineer.as_builder())} where name = {new.chip}")
  _ = error.check_field("chip", chip, "isn't one of the team's chips")

  boards = access.editable_boards(engineer)
  if not quota.has_room_for(edit tx, new.name, boards, max_boards_per_team) {
    fail error.conflict(code: "too_many_boards")
  }

  tx.execute("""
    insert into {boards} (name, chip, pixel_clock_hz, maximums, max_error_millihertz)
    values ({new.name}, {new.chip}, {new.pixel_clock_hz}, {new.maximums}, {new.max_error_millihertz})
    on conflict (team_id, name) do update
    set chip = excluded.chip, pixel_clock_hz = excluded.pixel_clock_hz,
      maximums = excluded.maximums, max_error_millihertz = excluded.max_error_millihertz
    """)
}

fn delete_board(engineer: Engineer, edit tx: Tx, board: BoardName) {
  last_change.record_deletion(edit tx, engineer, Item { kind: :board, name: board })
  tx.must_change("delete from {access.editable_boards(engineer)} where name = {board}")
}
