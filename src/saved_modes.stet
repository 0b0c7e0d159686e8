// The queries by which a save finds the boards and modes that it affects.
import sql { Row }
import server/db { Tx }
import ./access { Boards, Builder }
import ./boards { Board }
import ./last_post
import ./timing { Target }

// While this stays the same, the board has the same limits and has gained no mode.
pub data BoardVersion { board: Board, last_post: Int? }

// A join would be slow whenever Postgres's statistics are out of date.
pub fn boards_using(
  edit tx: Tx,
  builder: Builder,
  among: sql.Rows<Boards>,
  chip: Str,
) -> List<BoardVersion> {
  claim if succeeds {
    last Tx.all<Board> returned found and result.map(version => version.board) == found
  }

  found = tx.all<Board>("select * from {among} where chip = {chip} order by name")
  numbers = last_post.numbers_of(edit tx, builder, found.map(board => board.name))
  found.map(board => BoardVersion { board, last_post: numbers.get(board.name) })
}

pub fn modes_of(edit tx: Tx, builder: Builder, board: Board) -> List<Target> {
  targets_for(board, list_modes(edit tx, builder, [board.name]))
}

pub data Listed is Row { board: Text, target: Target }

pub fn targets_for(board: Board, rows: [Listed]) -> List<Target> {
  claim every row in rows {
    if row.board == board.name { result.has(row.target) }
  }

  rows.filter(row => row.board == board.name).map(row => row.target)
}

// Each board has a subquery of its own, which `offset 0` keeps apart. Otherwise, while its
// statistics don't know the team, Postgres reads all of the team's modes each time.
pub fn list_modes(edit tx: Tx, builder: Builder, names: [Text]) -> List<Listed> {
  claim if succeeds and not names.is_empty() { last Tx.all<Listed> returned result }

  if names.is_empty() { return [] }
  tx.all<Listed>("""
    select own.* from unnest({names}::text[]) asked (name), lateral (
      select * from {access.modes(builder)} where mode.board = asked.name offset 0) own
    """)
}

// Lists the largest numbers among a board's modes whose widths differ by multiples of eight. If
// that fits, so do they all, as `fit.smaller_fits` proves. It says nothing of their errors.
pub fn list_largest(edit tx: Tx, builder: Builder, names: [Text]) -> List<Listed> {
  claim if succeeds and not names.is_empty() { last Tx.all<Listed> returned result }

  if names.is_empty() { return [] }
  tx.all<Listed>("""
    select asked.name as board, own.* from unnest({names}::text[]) asked (name), lateral (
      select max(width) as width, max(height) as height, max(refresh_hz) as refresh_hz
      from {access.modes(builder)} where mode.board = asked.name group by width % 8) own
    """)
}
