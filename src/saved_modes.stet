// Refuses a change to a chip or a board that would leave a saved mode with no timing.
//
// Each check follows its write, in the same transaction, so it sees the rows as they would be. A
// post reads what those writes change, and writes what these checks read, so the database never
// commits both unless one has seen the other.
//
// Under a limit on the error, each mode needs a search. Those are made before the transaction,
// which never makes one.
import cores
import error
import json
import sql { Row }
import server/db { Tx }
import server/http
import ./access { Builder }
import ./boards { Board }
import ./chips
import ./cleared { Cleared, NoTiming, have_timings }
import ./fit
import ./modes
import ./names { BoardName, ChipName }
import ./timing { Chip, Hardware, Target }

// What was cleared for each board, by its name.
pub type Clearances = Map<Text, Cleared>

// The transaction found a mode that hasn't been searched for on the hardware as it now is.
pub data NotCleared {}

// ## Before the transaction

// Takes the board as it's about to be saved. If its chip is missing, the transaction says so.
pub fn clear_board(builder: Builder, board: Board, edit clearances: Clearances) {
  if board.max_error_millihertz is none { return }

  (chip, targets) = db.snapshot(
    tx => (
      chips.load(edit tx, access.chips(builder), board.chip),
      targets_by_board(edit tx, builder, [board]),
    )
  ) catch error.Error { status: 404, .. } {
    return
  }

  clear([board], chip, targets, edit clearances)
}

// Takes the chip as it's about to be saved.
pub fn clear_chip(builder: Builder, name: ChipName, chip: Chip, edit clearances: Clearances) {
  (users, targets) = db.snapshot(tx => {
    found = users_of(edit tx, builder, name)
    listed = targets_by_board(edit tx, builder, found)
    (found, listed)
  })

  clear(users, chip, targets, edit clearances)
}

fn clear(users: [Board], chip: Chip, by_board: TargetsByBoard, edit clearances: Clearances) {
  for board in users {
    targets = by_board.get(board.name) else continue
    hardware = board.with_chip(chip)
    earlier: read Cleared? = clearances.get(board.name)
    done = cores.compute(() => cleared.by_search(hardware, targets, earlier)) catch misfit {
      fail refusal(board.name, misfit.target)
    }

    clearances[board.name] = done else fail error.unavailable("the solver is busy")
  }
}

// ## In the transaction

pub fn check_board(edit tx: Tx, builder: Builder, board: BoardName, clearances: Clearances) {
  claim if succeeds {
    any boards.hardware_of(_, _, read) returned hardware {
      read == board and any modes.targets_of(_, _, listed) returned targets {
        listed == board and have_timings(hardware, targets)
      }
    }
  }

  hardware = boards.hardware_of(edit tx, builder, board)
  check_targets(board, hardware, modes.targets_of(edit tx, builder, board), clearances)
}

fn check_targets(board: Str, hardware: Hardware, targets: [Target], clearances: Clearances) {
  claim if succeeds { have_timings(hardware, targets) }
  claim if fails error.Error { .. } { not have_timings(hardware, targets) }

  if hardware.max_error_millihertz is none {
    _ = cleared.by_size(hardware, targets) catch misfit { fail refusal(board, misfit.target) }
  } else if not targets.is_empty() {
    if not (clearances.get(board) is some(done) and done.covers(hardware, targets)) {
      fail NotCleared {}
    }
  }
}

pub fn check_chip(edit tx: Tx, builder: Builder, name: ChipName, clearances: Clearances) {
  claim if succeeds {
    any chips.load(_, _, read) returned chip {
      read == name
        and last users_of(_, _, used) returned users
        and used == name
        and check_sizes(_, _, chip, users) returned _
        and check_errors(_, _, chip, users, _) returned _
    }
  }

  chip = chips.load(edit tx, access.chips(builder), name)
  users = users_of(edit tx, builder, name)
  check_sizes(edit tx, builder, chip, users)
  check_errors(edit tx, builder, chip, users, clearances)
}

// The largest numbers among a board's modes whose widths differ by multiples of eight. If that
// fits, so do they all, as `fit.smaller_fits` proves. It says nothing of their errors.
data Group is Row { board: Text, largest: Target }

// Checks the boards that have no limit on the error.
//
// A chip may have 250,000 modes. Reading just their groups keeps the transaction short enough to
// commit while scripts go on posting. A join with the boards would take seconds whenever Postgres's
// statistics are out of date.
fn check_sizes(edit tx: Tx, builder: Builder, chip: Chip, users: [Board]) {
  claim if succeeds {
    last Tx.all<Group> returned groups and every board in users { has_room(board, chip, groups) }
  }

  names = users.filter(board => board.max_error_millihertz is none).map(board => board.name)
  groups = tx.all<Group>("""
    select board, max(width) as width, max(height) as height, max(refresh_hz) as refresh_hz
    from {access.modes(builder)} where board = any({names})
    group by board, width % 8
    """)

  by_board = groups.group_by(group => group.board)
  prove every group in groups { by_board.get(group.board) is some(own) and own.has(group) }

  for at, board in users {
    invariant every done in users[..at] { has_room(done, chip, groups) }

    hardware = board.with_chip(chip)
    if by_board.get(board.name) is some(own)
        and own.any(group => not fit.fits(hardware, group.largest)) {
      check_board(edit tx, builder, board.name, Map())
    }

    prove has_room(board, chip, groups)
  }
}

// The board's modes were checked one by one, or else each of its groups fits.
spec fn has_room(board: Board, chip: Chip, groups: [Group]) -> Bool {
  (any check_board(_, _, checked, _) returned _ { checked == board.name })
    or every group in groups {
      if group.board == board.name { fit.fits(board.with_chip(chip), group.largest) }
    }
}

// Checks the boards that have a limit on the error.
fn check_errors(edit tx: Tx, builder: Builder, chip: Chip, users: [Board], clearances: Clearances) {
  claim if succeeds {
    last targets_by_board(_, _, asked) returned by_board
      and asked == users
      and every board in users {
        if by_board.get(board.name) is some(targets) {
          have_timings(board.with_chip(chip), targets)
        }
      }
  }

  by_board = targets_by_board(edit tx, builder, users)
  for at, board in users {
    invariant every done in users[..at] {
      if by_board.get(done.name) is some(targets) { have_timings(done.with_chip(chip), targets) }
    }

    targets = by_board.get(board.name) else continue
    check_targets(board.name, board.with_chip(chip), targets, clearances)
  }
}

// ## For both

fn users_of(edit tx: Tx, builder: Builder, chip: ChipName) -> List<Board> {
  claim if succeeds { last Tx.all<Board> returned result }

  tx.all<Board>("select * from {access.boards(builder)} where chip = {chip} order by name")
}

data Listed is Row { board: Text, target: Target }

type TargetsByBoard = Map<Text, List<Target>>

// Reading 250,000 rows at once can take longer than a request may hold its core.
const boards_per_read = 50

// Leaves out the boards that have no limit on the error.
fn targets_by_board(edit tx: Tx, builder: Builder, users: [Board]) -> TargetsByBoard {
  names = users.filter(board => board.max_error_millihertz is not none).map(board => board.name)
  var by_board = TargetsByBoard()
  for batch in names.chunks(boards_per_read) {
    for row in tx.all<Listed>("select * from {access.modes(builder)} where board = any({batch})") {
      by_board.get_or_insert(row.board, []).push(row.target)
    }
  }

  by_board
}

fn refusal(board: Str, target: Target) -> error.Error {
  hz = target.refresh_hz.text().without_trailing_zeros()
  error.with_sentence(
    error.conflict(code: "mode_would_not_fit"),
    `The mode {mode} on the board {board} would no longer fit. Delete it first.`,
    [("mode", "{target.width}x{target.height} at {hz} Hz"), ("board", board)],
  )
}

// An error's own message is logged, so it can't have a board's name. This sends the sentence that
// does. Routes that make those checks go in a group with these errors.
pub fn errors(_: http.Request, e: error.Error) -> http.Response {
  if e.client_code() != "mode_would_not_fit" { fail e }

  (sentence, values) = e.sentence() else panic("that refusal has one")
  var message = sentence
  for (name, value) in values { message = message.replace("\{{name}\}", value) }
  http.json(e.status, json.object().put("error", message).put("code", e.client_code()).finish())
}
