// Helpers for scenes in which a team works on its chips, boards and modes.
import server/scenarios { Reply, TestClient }
import ./samples { bare, dc1, kiosk, lcd, lcd_within }
import ./scenes { add_team, join, with_server }

// Its methods take paths that are under the team's own.
pub data Team { client: TestClient, path: Text }

pub fn new_team(owner: TestClient) -> Team {
  Team { client: owner, path: add_team(owner, "displays") }
}

// The team has the chip dc1, and the boards bare and lcd.
pub fn with_team(scene: fn(Team)) {
  with_server(() => {
    team = new_team(join("ann"))
    team.save("chips/dc1", dc1)
    team.save("boards/bare", bare)
    team.save("boards/lcd", lcd)
    scene(team)
  })
}

// The team has just README's chip and board.
pub fn with_kiosk(scene: fn(Team)) {
  with_server(() => {
    team = new_team(join("ann"))
    team.save("chips/dc1", dc1)
    team.save("boards/kiosk", kiosk)
    scene(team)
  })
}

pub fn Team.with_header(self, name: Str, value: Str) -> Team {
  Team { ..self, client: @client.with_header(name, value) }
}

pub fn Team.get(self, path: Str) -> Reply { @client.get("{@path}/{path}") }
pub fn Team.put(self, path: Str, body: Str) -> Reply { @client.put("{@path}/{path}", body) }
pub fn Team.delete(self, path: Str) -> Reply { @client.delete("{@path}/{path}") }
pub fn Team.save(self, path: Str, body: Str) { expect @put(path, body).status() == 204 }

pub fn Team.add_board_within(self, limit: Str, name: Str = "panel") {
  @save("boards/{name}", lcd_within(limit))
}

pub fn Team.post(self, board: Str, width: Int, height: Int, hz: Int = 60) -> Reply {
  target = "\{\"width\":{width},\"height\":{height},\"refresh_hz\":{hz}\}"
  @client.post("{@path}/boards/{board}/modes", target)
}

pub fn Team.rows(self, board: Str) -> List<Text> {
  sheet = @get("boards/{board}/modes.csv")
  expect sheet.status() == 200
  sheet.body.lines()[1..].map(line => copy line)
}

// ## Reading replies

// Gives the divider, each axis as front porch/sync/back porch and total, and then the error.
pub fn summary(reply: Reply) -> Text {
  axes = ["horizontal", "vertical"].map(axis => {
    lengths = ["front_porch", "sync", "back_porch"].map(name => "{reply.int_at("{axis}.{name}")}")
    "{lengths.join("/")} {reply.int_at("{axis}.total")}"
  })

  "{reply.int_at("divider")}, {axes.join(", ")}, {reply.json_at("error_millihertz")}"
}

pub fn conflict_in(reply: Reply) -> Text {
  expect reply.status() == 409
  reply.text_at("code")
}

pub fn bad_field_in(reply: Reply) -> Text {
  expect reply.status() == 400
  reply.text_at("field")
}
