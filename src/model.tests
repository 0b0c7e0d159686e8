// A proof can't see what a statement does, so this compares the server with plain lists. Two teams
// use the same few names, so a statement that leaves out a condition soon reaches the wrong row.
import json
import keys
import server/scenarios { TestClient, kill, start }
import ./scenes { add_team, join, with_server }
import ./solver
import ./timing { Chip, Hardware, Target }

with scenarios
with Keys, keys.KeyChecks = scenes.database_keys()

type TeamName = displays | cameras
type ChipName = dc1 | dc2
type BoardName = kiosk | tablet

// These differ in each part of a chip.
table Design | from: Str   | to: Str {
  sample     | "594000000" | "594000000"
  slower     | "594000000" | "297000001"
  divided    | "[4,8,22]"  | "[7,3,7]"
  wider      | "44"        | "300"
}

fn Design.body(self) -> Text { scenes.sample_chip.replace(@from, @to) }

// These are in a sheet's order, which isn't their order as text. Some differ in just one number.
table Mode   | width: Int | height: Int | hz: Str {
  small      | 800        | 600         | "75.000"
  small_fast | 800        | 600         | "100.000"
  tall       | 800        | 1080        | "100.000"
  strip      | 1920       | 480         | "119.880"
  wide       | 1920       | 1080        | "100.000"
}

fn Mode.body(self) -> Text {
  "\{\"width\":{@width},\"height\":{@height},\"refresh_hz\":{@hz}\}"
}

type Action =
  | save_chip(ChipName, Design)
  | delete_chip(ChipName)
  | save_board(BoardName, ChipName)
  | delete_board(BoardName)
  | solve(BoardName, Mode)
  | delete_mode(BoardName, Mode)
  | crash

type Steps = List<(TeamName, Action)> where it.size <= 24

data Board { chip: ChipName, modes: Set<Mode> = Set() }

data Team {
  path: Text,
  chips: Map<ChipName, Design> = Map(),
  boards: Map<BoardName, Board> = Map(),
}

fn Team.timing_of(self, board: Board, mode: Mode) -> timing.Timing {
  design = @chips.get(board.chip) else panic("a board's chip is never deleted")
  solver.solve(
    Hardware { chip: json.decode<Chip>(design.body()) },
    json.decode<Target>(mode.body()),
  )
}

// Takes the action on the server and in the model, and compares the replies.
fn Team.act(edit self, client: TestClient, action: Action) {
  match action {
    :save_chip(chip, design) => {
      expect client.put("{@path}/chips/{chip.name}", design.body()).status() == 204
      @chips[chip] = design
    }
    :delete_chip(chip) => {
      is_used = @boards.any((_, board) => board.chip == chip)
      expected = if is_used { 409 } else if @chips.swap_remove(chip) is none { 404 } else { 204 }
      expect client.delete("{@path}/chips/{chip.name}").status() == expected
    }
    :save_board(board, chip) => {
      reply =
        client.put("{@path}/boards/{board.name}", json.object().put("chip", chip.name).finish())
      expect reply.status() == if @chips.has(chip) { 204 } else { 400 }
      if @chips.has(chip) { @boards.get_or_insert(board, Board { chip }).chip = chip }
    }
    :delete_board(board) => {
      expected = if @boards.swap_remove(board) is none { 404 } else { 204 }
      expect client.delete("{@path}/boards/{board.name}").status() == expected
    }
    :solve(board, mode) => {
      reply = client.post("{@path}/boards/{board.name}/modes", mode.body())
      expect reply.status() == if @boards.has(board) { 200 } else { 404 }
      if edit @boards.get(board) is some(found) { found.modes.add(mode) }
      if @boards.get(board) is some(found) {
        expect reply.body == json.encode(@timing_of(found, mode))
      }
    }
    :delete_mode(board, mode) => {
      query = "width={mode.width}&height={mode.height}&refresh_hz={mode.hz}"
      is_there = @boards.get(board) is some(found) and found.modes.has(mode)
      reply = client.delete("{@path}/boards/{board.name}/modes?{query}")
      expect reply.status() == if is_there { 204 } else { 404 }
      if edit @boards.get(board) is some(kept) { _ = kept.modes.swap_remove(mode) }
    }
    :crash => {
      kill()
      start([])
    }
  }
}

fn Team.compare_sheets(self, client: TestClient) {
  for name in BoardName.all {
    sheet = client.get("{@path}/boards/{name.name}/modes.csv")
    expect sheet.status() == if @boards.has(name) { 200 } else { 404 }
    board = @boards.get(name) else continue

    lines = Mode.all.filter(mode => board.modes.has(mode)).map(mode => {
      found = @timing_of(board, mode)
      axes = [found.horizontal, found.vertical].map(
        axis => "{axis.front_porch},{axis.sync},{axis.back_porch},{axis.total}"
      )
      refresh = "{found.refresh_hz.numerator},{found.refresh_hz.denominator}"
      "{mode.width},{mode.height},{mode.hz},{found.divider},{axes.join(",")},{refresh},{found.error_millihertz.text()}"
    })

    expect sheet.body.lines()[1..].join("\n") == lines.join("\n")
  }
}

// Most steps would be refused by an empty team.
const first_actions: List<Action> = [
  :save_chip(:dc1, :sample),
  :save_chip(:dc2, :divided),
  :save_board(:kiosk, :dc1),
  :save_board(:tablet, :dc2),
  :solve(:kiosk, :strip),
  :solve(:kiosk, :wide),
  :solve(:kiosk, :tall),
  :solve(:kiosk, :small_fast),
  :solve(:kiosk, :small),
  :solve(:tablet, :tall),
]

test "every reply and sheet is the solver's, for the board's chip as it is now" (steps: Steps) {
  set_time_limit(120s)
  with_server(() => {
    ann = join("ann")
    var teams = TeamName.all.map(name => Team { path: add_team(ann, name.name) })
    for edit team in teams {
      for action in first_actions { team.act(ann, action) }
    }

    for (name, action) in steps {
      teams[Int(name)].act(ann, action)
      for team in teams { team.compare_sheets(ann) }
    }
  })
}
