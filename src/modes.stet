// The modes that have been solved for a board.
//
// Only a mode's target is stored. Its timing is worked out from the board and its chip as they are
// now, so no timing can outlive the table or the limits that it was solved for.
import error
import server/db { Tx }
import server/http { SignedIn }
import server/row
import server/sheets
import server/verbs { Verbs }
import ./access { Builder, Engineer }
import ./boards
import ./last_post
import ./names { BoardName }
import ./sheet
import ./solutions
import ./timing { ActiveLength, Hardware, Target, TargetHz, Timing }
import ./turns

const max_modes_per_board = 250

// With nothing cached, a full board of the widest searches takes over ten seconds.
const sheet_limits = http.Options { time_limit: 120s }

const post_route = "POST /teams/:team/boards/:board/modes"

// A post keeps no idempotency key, and a build script may send any number of them.
pub const exempt_from_key_limit: List<Text> = [post_route]

pub fn add_routes(edit router: http.Router<Text>) {
  router.with(access.builder_routes, group => {
    group.write(post_route, solve_mode)
    group.with(
      sheet_limits,
      slow => slow.read_with_access("GET /teams/:team/boards/:board/modes.csv", download_modes),
    )
  })

  router.change("DELETE /teams/:team/boards/:board/modes", delete_mode)
}

// A board has each target once, so this is safe to repeat. The search runs between the read and
// the write, so that it holds no connection to the database. If the board or its chip changes
// meanwhile, it starts again.
fn solve_mode(caller: SignedIn<Text>, team: Text, board: BoardName, target: Target) -> Timing {
  claim before solutions.timing_for(_, hardware, asked) {
    asked == target and is_hardware_of(board, hardware)
  }

  claim if succeeds { last solutions.timing_for returned result }

  // The target is kept for the sheet, and a request that fails has committed nothing.
  claim if succeeds { add_mode(_, _, board, target, _) returned _ }
  claim if fails { db.transaction never returned _ }

  // It starts again only after a transaction that it rolled back itself.
  claim before solutions.timing_for(_, _, _) {
    every save_mode failed e { e is HardwareChanged(_) }
  }

  builder = access.admit_builder(caller, team)
  loop {
    hardware = db.snapshot(tx => boards.hardware_of(edit tx, builder, board))
    solved = solutions.timing_for(builder.team_id(), hardware, target)
    turns.wait_to_post(builder, board)
    save_mode(builder, board, target, hardware) catch HardwareChanged(_) { continue }
    return solved
  }
}

type HardwareChanged {}

fn save_mode(builder: Builder, board: BoardName, target: Target, solved_for: Hardware) {
  db.transaction(tx => add_mode(edit tx, builder, board, target, solved_for))
}

// Fails with 404 if the board has been deleted since it was read.
fn add_mode(edit tx: Tx, builder: Builder, board: BoardName, target: Target, solved_for: Hardware) {
  claim before access.modes_to_add_to(_) { is_hardware_of(board, solved_for) }

  // A new mode renews its board's last post in the same transaction, or a chip's save could miss
  // it.
  claim after insert_mode(_, by, added_to, _) returned true {
    any last_post.renew(_, renewer, renewed) returned _ {
      renewer.team_id() == by.team_id() and renewed == added_to
    }
  }

  if boards.hardware_of(edit tx, builder, board) != solved_for { fail HardwareChanged {} }

  if not insert_mode(edit tx, builder, board, target) { return }
  last_post.renew(edit tx, builder, board)

  modes = access.modes(builder)
  count = row.required(tx.one<Int>("select count(*) from {modes} where board = {board}"))
  if count > max_modes_per_board { fail error.conflict(code: "too_many_modes") }
}

// Returns false if the board already has that target.
fn insert_mode(edit tx: Tx, builder: Builder, board: BoardName, target: Target) -> Bool {
  claim if succeeds {
    last Tx.execute_and_count returned rows and result == (rows != 0)
  }

  added = tx.execute_and_count("""
    insert into {access.modes_to_add_to(builder)} (board, width, height, refresh_hz)
    values ({board}, {target.width}, {target.height}, {target.refresh_hz})
    on conflict (team_id, board, width, height, refresh_hz) do nothing
    """)
  added != 0
}

data WhichMode is http.Query { width: ActiveLength, height: ActiveLength, refresh_hz: TargetHz }

fn delete_mode(engineer: Engineer, edit tx: Tx, board: BoardName, mode: WhichMode) {
  tx.must_change("""
    delete from {access.editable_modes(engineer)} where board = {board}
    and width = {mode.width} and height = {mode.height} and refresh_hz = {mode.refresh_hz}
    """)
}

// The hardware and the targets are read at one moment, so a sheet never mixes two versions of them.
fn download_modes(caller: SignedIn<Text>, team: Text, board: BoardName) -> http.Response {
  claim before solve_all(_, hardware, targets) {
    is_hardware_of(board, hardware) and are_targets_of(board, targets)
  }

  claim before sheet.write(modes) { last solve_all returned modes }
  claim before sheets.download(_, rows) { last sheet.write returned made and identical(made, rows) }
  claim if succeeds {
    last sheets.download returned reply and identical(reply, result)
  }

  builder = access.admit_builder(caller, team)
  (hardware, targets) = db.snapshot(
    tx => (boards.hardware_of(edit tx, builder, board), targets_of(edit tx, builder, board))
  )

  sheets.download("{board}-modes.csv", sheet.write(solve_all(builder.team_id(), hardware, targets)))
}

pub fn targets_of(edit tx: Tx, builder: Builder, board: Str) -> List<Target> {
  claim if succeeds { last Tx.all<Target> returned result }

  tx.all<Target>(
    "select * from {access.modes(builder)} where board = {board} order by width, height, refresh_hz"
  )
}

fn solve_all(team: Str, hardware: Hardware, targets: [Target]) -> List<sheet.Mode> {
  claim if succeeds { result.map(mode => mode.target) == targets }
  claim if succeeds {
    every mode in result {
      solutions.timing_for(team, hardware, mode.target) returned mode.timing
    }
  }

  targets.map(target => sheet.Mode { target, timing: solutions.timing_for(team, hardware, target) })
}

// This is the hardware that the request has most recently read for the board.
spec fn is_hardware_of(board: BoardName, hardware: Hardware) -> Bool {
  last boards.hardware_of(_, _, read) returned found and read == board and found == hardware
}

spec fn are_targets_of(board: BoardName, targets: [Target]) -> Bool {
  last targets_of(_, _, read) returned found and read == board and found == targets
}
