// Refuses a change to a chip or a board that would leave a saved mode with no timing.
//
// Each check follows its write, in the same transaction, so it sees the rows as they would be. A
// post reads what those writes change, and writes what these checks read, so the database never
// commits both unless one has seen the other.
import error
import json
import sql { Row }
import server/db { Tx }
import server/http
import ./access { Builder }
import ./boards { Board }
import ./chips
import ./fit
import ./modes
import ./names { BoardName, ChipName }
import ./timing { Chip, Target }
import ./tolerance

pub fn check_board(edit tx: Tx, builder: Builder, board: BoardName) {
  claim if succeeds {
    any boards.hardware_of(_, _, read) returned hardware {
      read == board and any modes.targets_of(_, _, listed) returned targets {
        listed == board and every target in targets { tolerance.has_timing(hardware, target) }
      }
    }
  }

  hardware = boards.hardware_of(edit tx, builder, board)
  for target in modes.targets_of(edit tx, builder, board) {
    if not tolerance.has_timing(hardware, target) { fail refusal(board, target) }
  }
}

// The largest numbers among a board's modes whose widths differ by multiples of eight. If that
// fits, so do they all, as `fit.smaller_fits` proves. It says nothing of their errors.
data Group is Row { board: Text, largest: Target }

// A chip may have 250,000 modes. Reading just their groups keeps the transaction short enough to
// commit while scripts go on posting. A join with the boards would take seconds whenever Postgres's
// statistics are out of date.
pub fn check_chip(edit tx: Tx, builder: Builder, name: ChipName) {
  claim if succeeds {
    any chips.load(_, _, read) returned chip {
      read == name
        and last Tx.all<Board> returned users
        and last Tx.all<Group> returned groups
        and every board in users { is_cleared(board, chip, groups) }
    }
  }

  chip = chips.load(edit tx, access.chips(builder), name)
  users = tx.all<Board>("select * from {access.boards(builder)} where chip = {name} order by name")
  groups = tx.all<Group>("""
    select board, max(width) as width, max(height) as height, max(refresh_hz) as refresh_hz
    from {access.modes(builder)} where board = any({users.map(board => board.name)})
    group by board, width % 8
    """)

  by_board = groups.group_by(group => group.board)
  for at, board in users {
    invariant every done in users[..at] { is_cleared(done, chip, groups) }

    hardware = board.with_chip(chip)
    if by_board.get(board.name) is some(own)
        and (board.max_error_millihertz is not none
          or own.any(group => not fit.fits(hardware, group.largest))) {
      check_board(edit tx, builder, board.name)
    }
  }
}

// The board's modes were checked one by one, or else each of its groups fits.
spec fn is_cleared(board: Board, chip: Chip, groups: [Group]) -> Bool {
  (any check_board(_, _, checked) returned _ { checked == board.name }) or every group in groups {
    if group.board == board.name { fit.fits(board.with_chip(chip), group.largest) }
  }
}

fn refusal(board: BoardName, target: Target) -> error.Error {
  hz = target.refresh_hz.text().without_trailing_zeros()
  error.with_sentence(
    error.conflict(code: "mode_would_not_fit"),
    `The mode {mode} on the board {board} would no longer fit. Delete it first.`,
    [("mode", "{target.width}x{target.height} at {hz} Hz"), ("board", board)],
  )
}

// An error's own message is logged, so it can't have a board's name. This sends the sentence that
// does. Routes that make those checks go in a group with these errors.
pub fn errors(_: http.Request, e: error.Error) -> http.Response {
  if e.client_code() != "mode_would_not_fit" { fail e }

  (sentence, values) = e.sentence() else panic("that refusal has one")
  var message = sentence
  for (name, value) in values { message = message.replace("\{{name}\}", value) }
  http.json(e.status, json.object().put("error", message).put("code", e.client_code()).finish())
}
