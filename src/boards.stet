// A team's boards. Each is built around one of its chips.
import error
import json { Json }
import sql { Row }
import server/db { Page, Tx }
import server/http { SignedIn }
import server/owned
import server/row
import server/verbs { Verbs }
import ./access { Builder, Engineer }
import ./chips
import ./names { BoardName, ChipName }
import ./timing { Hardware }

const max_boards_per_team = 1_000

pub fn add_routes(edit router: http.Router<Text>) {
  router.with(
    access.builder_routes,
    group => group.read_with_access("GET /teams/:team/boards", list_boards),
  )
  router.change("PUT /teams/:team/boards/:board", save_board)
  router.change("DELETE /teams/:team/boards/:board", delete_board)
}

// Fails with 404 if there's no such board.
pub fn hardware_of(edit tx: Tx, builder: Builder, board: BoardName) -> Hardware {
  claim before chips.load(_, _, name) { last Tx.one<Text> returned some(found) and found == name }
  claim if succeeds { last chips.load returned result.chip }

  chip = error.found(tx.one<Text>("select chip from {access.boards(builder)} where name = {board}"))
  Hardware { chip: chips.load(edit tx, access.chips(builder), chip) }
}

data Board is Json, Row { name: Text, chip: Text }

fn list_boards(caller: SignedIn<Text>, team: Text, paging: owned.Wanted<100>) -> Page<Board> {
  builder = access.admit_builder(caller, team)
  db.page<Board>(access.boards(builder), "name", paging.page())
}

data NewBoard is Json { chip: ChipName }

fn save_board(engineer: Engineer, edit tx: Tx, board: BoardName, new: NewBoard) {
  chip =
    tx.one<Text>("select name from {access.chips(engineer.as_builder())} where name = {new.chip}")
  _ = error.check_field("chip", chip, "isn't one of the team's chips")

  boards = access.editable_boards(engineer)
  others = row.required(tx.one<Int>("select count(*) from {boards} where name <> {board}"))
  if others >= max_boards_per_team { fail error.conflict(code: "too_many_boards") }

  tx.execute("""
    insert into {boards} (name, chip) values ({board}, {new.chip})
    on conflict (team_id, name) do update set chip = excluded.chip
    """)
}

fn delete_board(engineer: Engineer, edit tx: Tx, board: BoardName) {
  tx.must_change("delete from {access.editable_boards(engineer)} where name = {board}")
}
