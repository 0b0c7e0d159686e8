// Refuses a change to a chip or a board that would leave a saved mode with no timing.
//
// The modes are cleared before the transaction, since a chip may have 250,000, and under a limit on
// the error each needs a search. The transaction checks that what was cleared is still what's
// there.
//
// Each check follows its write, so it sees the rows as they would be. A post reads what those
// writes change, and writes what these checks read, so the database never commits both unless one
// has seen the other.
import sql { Row }
import tasks
import server/db { Tx }
import ./access { Boards, Builder }
import ./boards { Board }
import ./chips
import ./fit
import ./last_post
import ./modes
import ./names { BoardName, ChipName }
import ./timing { Chip, Target }
import ./verify { NotVerified, Verified, have_timings }

// A board that uses a chip. While its last post stays the same, it has gained no mode.
data User { board: Board, last_post: Int? }

// A board, and the targets to check for it, as they were at one moment.
data Found { user: User, targets: List<Target> }

pub type Clearance { found: Found, cleared: Verified }
  claim have_timings(@cleared.hardware, @found.targets)

// These are kept by the board's name.
pub type Clearances = Map<Text, Clearance>

// ## Before the transaction

// Other requests wait for the core, and may wait for the connection, while these are read.
const boards_per_read = 20

// Takes the chip as it's about to be saved, and clears the boards that aren't cleared for it yet.
pub fn clear_chip(builder: Builder, name: ChipName, chip: Chip, edit clearances: Clearances) {
  claim before clear(found, tried, _) {
    tried == chip and any find_targets(_, _, _, _) returned read { read.has(found) }
  }

  users = db.snapshot(tx => users_of(edit tx, builder, access.boards(builder), name))
  names = users.filter(user => not is_cleared(user, chip, clearances)).map(user => user.board.name)

  var all_found = List<Found>()
  for batch in names.chunks(boards_per_read) {
    some_boards = access.boards(builder).where("name = any({batch})")
    all_found += db.snapshot(
      tx => find_targets(edit tx, builder, chip, users_of(edit tx, builder, some_boards, name))
    )
  }

  for found in all_found {
    clearances[found.user.board.name] = clear(found, chip, clearances)
  }
}

fn clear(found: Found, chip: Chip, clearances: Clearances) -> Clearance {
  claim if succeeds {
    result.found == found and result.cleared.hardware == found.user.board.with_chip(chip)
  }

  (board, targets) = (found.user.board, found.targets)
  earlier: read Verified? = clearances.get(board.name)?.cleared
  Clearance { found, cleared: verify.ahead(board.name, board.with_chip(chip), targets, earlier) }
}

// Gives each board its modes, or just their groups if it has no limit on the error and those all
// fit. A group's largest numbers may not fit together, though each of its modes does.
fn find_targets(edit tx: Tx, builder: Builder, chip: Chip, users: [User]) -> List<Found> {
  claim if succeeds { result.map(found => found.user) == users }
  claim if succeeds {
    last list_groups(_, _, grouped) returned groups
      and last list_modes(_, _, listed) returned rows
      and every found in result {
        board = found.user.board
        (listed.has(board.name) and found.targets == targets_for(board, rows))
          or (board.max_error_millihertz is none
            and grouped.has(board.name)
            and found.targets == targets_for(board, groups))
      }
  }

  all_boards = users.map(user => user.board)
  unlimited = all_boards.filter(board => not verify.needs_search(board.max_error_millihertz))
  groups = list_groups(edit tx, builder, unlimited.map(board => board.name))

  names = all_boards.filter(board => not has_room(board, chip, groups)).map(board => board.name)
  rows = list_modes(edit tx, builder, names)
  users.map(user => {
    board = user.board
    Found { user, targets: targets_for(board, if names.has(board.name) { rows } else { groups }) }
  })
}

fn has_room(board: Board, chip: Chip, groups: [Listed]) -> Bool {
  verify.passes_by_size(board.with_chip(chip), targets_for(board, groups))
}

pub fn modes_of(edit tx: Tx, builder: Builder, board: Board) -> List<Target> {
  targets_for(board, list_modes(edit tx, builder, [board.name]))
}

data Listed is Row { board: Text, target: Target }

fn targets_for(board: Board, rows: [Listed]) -> List<Target> {
  claim every row in rows {
    if row.board == board.name { result.has(row.target) }
  }

  rows.filter(row => row.board == board.name).map(row => row.target)
}

// Each board has a subquery of its own, which `offset 0` keeps apart. Otherwise, while its
// statistics don't know the team, Postgres reads all of the team's modes each time.
fn list_modes(edit tx: Tx, builder: Builder, names: [Text]) -> List<Listed> {
  claim if succeeds and not names.is_empty() { last Tx.all<Listed> returned result }

  if names.is_empty() { return [] }
  tx.all<Listed>("""
    select own.* from unnest({names}::text[]) asked (name), lateral (
      select * from {access.modes(builder)} where mode.board = asked.name offset 0) own
    """)
}

// Lists the largest numbers among a board's modes whose widths differ by multiples of eight. If
// that fits, so do they all, as `fit.smaller_fits` proves. It says nothing of their errors.
fn list_groups(edit tx: Tx, builder: Builder, names: [Text]) -> List<Listed> {
  claim if succeeds and not names.is_empty() { last Tx.all<Listed> returned result }

  if names.is_empty() { return [] }
  tx.all<Listed>("""
    select asked.name as board, own.* from unnest({names}::text[]) asked (name), lateral (
      select max(width) as width, max(height) as height, max(refresh_hz) as refresh_hz
      from {access.modes(builder)} where mode.board = asked.name group by width % 8) own
    """)
}

// ## In the transaction

pub fn check_chip(edit tx: Tx, builder: Builder, name: ChipName, clearances: Clearances) {
  claim if succeeds {
    any chips.load(_, _, read) returned chip {
      read == name
        and last users_of(_, _, _, used) returned users
        and used == name
        and every user in users {
          clearances.get(user.board.name) is some(done)
            and done.found.user == user
            and have_timings(user.board.with_chip(chip), done.found.targets)
        }
    }
  }

  chip = chips.load(edit tx, access.chips(builder), name)
  users = users_of(edit tx, builder, access.boards(builder), name)
  if not users.all(user => is_cleared(user, chip, clearances)) { fail NotVerified {} }
}

// ## For both

fn is_cleared(user: User, chip: Chip, clearances: Clearances) -> Bool {
  clearances.get(user.board.name) is some(done)
    and done.found.user == user
    and done.cleared.hardware == user.board.with_chip(chip)
}

// A join would be slow whenever Postgres's statistics are out of date.
fn users_of(edit tx: Tx, builder: Builder, among: sql.Rows<Boards>, chip: ChipName) -> List<User> {
  claim if succeeds {
    last Tx.all<Board> returned found and result.map(user => user.board) == found
  }

  found = tx.all<Board>("select * from {among} where chip = {chip} order by name")
  names = found.map(board => board.name)
  numbers = last_post.numbers_of(edit tx, builder, names)
  found.map(board => User { board, last_post: numbers.get(board.name) })
}
