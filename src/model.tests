// A proof can't see what a statement does, so this compares the server with plain lists. Two teams
// use the same few names, so a statement that leaves out a condition soon reaches the wrong row.
import json
import keys
import server/scenarios { Reply, TestClient, kill, start }
import ./fit { Misfit }
import ./samples { hd1 }
import ./scenes { add_team, join, with_server }
import ./solver
import ./timing { Chip, ClockRange, Hardware, Maximums, Target, Thousandths, Timing }

with scenarios
with Keys, keys.KeyChecks = scenes.database_keys()

type TeamName = displays | cameras
type ChipName = hd1 | hd2
type BoardName = kiosk | tablet

// These differ in each part of a chip.
table Design | from: Str   | to: Str {
  sample     | "594000000" | "594000000"
  slower     | "594000000" | "297000001"
  divided    | "[4,8,22]"  | "[7,3,7]"
  wider      | "44"        | "300"
  narrow     | `"mini`     | `"maximums":{"horizontal":{"front_porch":90,"back_porch":48}},"mini`
  short      | `"mini`     | `"maximums":{"vertical":{"total":700}},"mini`
}

fn Design.body(self) -> Text { hd1.replace(@from, @to) }

table Panel | clock: Str                        | maximums: Str                             | max_error: Str {
  unlimited | "null"                            | "null"                                    | "null"
  slow      | `{"max":80000000}`                | "null"                                    | "null"
  exact     | `{"min":27000000,"max":27000000}` | `{"vertical":{"front_porch":9}}`          | "null"
  small     | "null"                            | `{"horizontal":{"sync":60,"total":1056}}` | "null"
  strict    | "null"                            | "null"                                    | "0.5"
  lenient   | "null"                            | "null"                                    | "40000"
}

fn Panel.body(self, chip: ChipName) -> Text {
  "\{\"chip\":\"{chip.name}\",\"pixel_clock_hz\":{@clock},\"maximums\":{@maximums},\"max_error_millihertz\":{@max_error}\}"
}

// These are in a sheet's order, which isn't their order as text. Some differ in just one number.
table Mode   | width: Int | height: Int | hz: Str {
  small      | 800        | 600         | "75.000"
  small_fast | 800        | 600         | "100.000"
  tall       | 800        | 1080        | "100.000"
  odd        | 801        | 480         | "60.000"
  strip      | 1920       | 480         | "119.880"
  wide       | 1920       | 1080        | "100.000"
}

fn Mode.body(self) -> Text {
  "\{\"width\":{@width},\"height\":{@height},\"refresh_hz\":{@hz}\}"
}

type Action =
  | save_chip(ChipName, Design)
  | delete_chip(ChipName)
  | save_board(BoardName, ChipName, Panel)
  | delete_board(BoardName)
  | solve(BoardName, Mode)
  | delete_mode(BoardName, Mode)
  | crash

type Steps = List<(TeamName, Action)> where it.size <= 24

data Board { chip: ChipName, panel: Panel, modes: Set<Mode> = Set() }

data Team {
  path: Text,
  chips: Map<ChipName, Design> = Map(),
  boards: Map<BoardName, Board> = Map(),
}

fn Team.timing_of(self, board: Board, mode: Mode) -> Timing {
  design = @chips.get(board.chip) else panic("a board's chip is never deleted")
  hardware = Hardware {
    chip: json.decode<Chip>(design.body()),
    pixel_clock_hz: json.decode<ClockRange?>(board.panel.clock),
    maximums: json.decode<Maximums?>(board.panel.maximums),
  }

  solver.solve(hardware, json.decode<Target>(mode.body()))
}

// The solver is never told of this limit, so it can't change which timing is best.
fn Panel.is_near_enough(self, best: Timing) -> Bool {
  best.error_millihertz <= (json.decode<Thousandths?>(@max_error) else best.error_millihertz)
}

fn Team.has_timing(self, board: Board, mode: Mode) -> Bool {
  board.panel.is_near_enough(@timing_of(board, mode) catch Misfit(_) { return false })
}

// Solves every mode as the team would be, and keeps the change only if each still has a timing.
fn Team.change_to(edit self, changed: Team, reply: Reply) {
  var misfits = List<Text>()
  for name, board in changed.boards {
    for mode in board.modes {
      if not changed.has_timing(board, mode) {
        hz = mode.hz.without_trailing_zeros()
        misfits.push(" {mode.width}x{mode.height} at {hz} Hz on the board {name.name} ")
      }
    }
  }

  if misfits.is_empty() {
    expect reply.status() == 204
    self = changed
  } else {
    expect reply.status() == 409 and reply.text_at("code") == "mode_would_not_fit"
    expect misfits.any(misfit => reply.contains(misfit))
  }
}

// Takes the action on the server and in the model, and compares the replies.
fn Team.act(edit self, client: TestClient, action: Action) {
  match action {
    :save_chip(chip, design) => {
      var changed = copy self
      changed.chips[chip] = design
      @change_to(changed, client.put("{@path}/chips/{chip.name}", design.body()))
    }
    :delete_chip(chip) => {
      is_used = @boards.any((_, board) => board.chip == chip)
      expected = if is_used { 409 } else if @chips.swap_remove(chip) is none { 404 } else { 204 }
      expect client.delete("{@path}/chips/{chip.name}").status() == expected
    }
    :save_board(board, chip, panel) => {
      reply = client.put("{@path}/boards/{board.name}", panel.body(chip))
      if not @chips.has(chip) {
        expect reply.status() == 400
        return
      }

      var changed = copy self
      changed.boards[board] = Board {
        chip,
        panel,
        modes: copy @boards.get(board)?.modes else Set(),
      }

      @change_to(changed, reply)
    }
    :delete_board(board) => {
      expected = if @boards.swap_remove(board) is none { 404 } else { 204 }
      expect client.delete("{@path}/boards/{board.name}").status() == expected
    }
    :solve(board, mode) => {
      reply = client.post("{@path}/boards/{board.name}/modes", mode.body())
      if not @boards.has(board) {
        expect reply.status() == 404
        return
      }

      found = copy @boards.get(board) else panic("it has that board")
      solved = @timing_of(found, mode) catch Misfit(misfit) {
        expect reply.status() == 409 and reply.text_at("code") == misfit.name
        return
      }

      if not found.panel.is_near_enough(solved) {
        expect reply.status() == 409 and reply.text_at("code") == "error_too_large"
        expect reply.contains(" {json.encode(solved.error_millihertz)} ")
        return
      }

      expect reply.status() == 200 and reply.body == json.encode(solved)
      @boards.get_or_insert(board, found).modes.add(mode)
    }
    :delete_mode(board, mode) => {
      query = "width={mode.width}&height={mode.height}&refresh_hz={mode.hz}"
      is_there = @boards.get(board) is some(found) and found.modes.has(mode)
      reply = client.delete("{@path}/boards/{board.name}/modes?{query}")
      expect reply.status() == if is_there { 204 } else { 404 }
      if edit @boards.get(board) is some(kept) { _ = kept.modes.swap_remove(mode) }
    }
    :crash => {
      kill()
      start([])
    }
  }
}

fn Team.compare_sheets(self, client: TestClient) {
  for name in BoardName.all {
    sheet = client.get("{@path}/boards/{name.name}/modes.csv")
    expect sheet.status() == if @boards.has(name) { 200 } else { 404 }
    board = @boards.get(name) else continue

    lines = Mode.all.filter(mode => board.modes.has(mode)).map(mode => {
      found = @timing_of(board, mode)
      axes = [found.horizontal, found.vertical].map(
        axis => "{axis.front_porch},{axis.sync},{axis.back_porch},{axis.total}"
      )
      refresh = "{found.refresh_hz.numerator},{found.refresh_hz.denominator}"
      "{mode.width},{mode.height},{mode.hz},{found.divider},{axes.join(",")},{refresh},{found.error_millihertz.text()}"
    })

    expect sheet.body.lines()[1..].join("\n") == lines.join("\n")
  }
}

// Most steps would be refused by an empty team.
const first_actions: List<Action> = [
  :save_chip(:hd1, :sample),
  :save_chip(:hd2, :divided),
  :save_board(:kiosk, :hd1, :unlimited),
  :save_board(:tablet, :hd2, :unlimited),
  :solve(:kiosk, :strip),
  :solve(:kiosk, :wide),
  :solve(:kiosk, :tall),
  :solve(:kiosk, :small_fast),
  :solve(:kiosk, :small),
  :solve(:tablet, :tall),
  :solve(:tablet, :odd),
  :save_board(:kiosk, :hd1, :lenient),
]

test "every reply and sheet is the solver's, for the board and its chip as they are now" (
  steps: Steps,
) {
  set_time_limit(120s)
  with_server(() => {
    ann = join("ann")
    var teams = TeamName.all.map(name => Team { path: add_team(ann, name.name) })
    for edit team in teams {
      for action in first_actions { team.act(ann, action) }
    }

    for (name, action) in steps {
      teams[Int(name)].act(ann, action)
      for team in teams { team.compare_sheets(ann) }
    }
  })
}
