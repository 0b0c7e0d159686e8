// Helpers for tests that run the real server beside an empty database, on a simulated network and
// clock.
import json
import keys { FakeKeys }
import sql
import server/db { Schema }
import server/scenarios { Reply, TestClient, anonymous, as_user }
import server/test_db
import ./database
import ./main
import ./samples { hd1 }

// The test database accepts any client, so its password is empty.
pub fn database_keys() -> FakeKeys { FakeKeys.with_keys([("DATABASE_URL", "".bytes)]) }

pub fn with_server(scene: fn()) { test_db.run(main.main, database.Migrations.steps, scene) }

// Changes the scene's database directly, as an operator could.
pub fn run_sql(statement: Sql) {
  with db.Pool = db.new_pool(), db.Db = test_db.of_scene() {
    _ = db.execute(db.unchecked(statement))
  }
}

pub fn password_of(name: Str) -> Text { "{name} has a long password" }

pub fn login_of(name: Str, password: Text? = none) -> Text {
  json.object().put("name", name).put("password", password else password_of(name)).finish()
}

pub fn password_change(old_password: Str, new_password: Str) -> Text {
  json.object().put("old_password", old_password).put("new_password", new_password).finish()
}

pub fn join(name: Str) -> TestClient {
  as_user(name).with_login(anonymous().post("/join", login_of(name)))
}

// Starts another session. It needs a password only if that has been changed.
pub fn log_in(name: Str, password: Text? = none) -> TestClient {
  as_user(name).with_login(anonymous().post("/login", login_of(name, password)))
}

// Returns the new team's path.
pub fn add_team(owner: TestClient, name: Str) -> Text {
  "/teams/{owner.post("/teams", json.object().put("name", name).finish()).text_at("id")}"
}

// Returns the path of the member's own membership.
pub fn membership_of(member: TestClient, team: Str) -> Text {
  listed = member.get("{team}/members")
  for at in 0..listed.int_at("items.size") {
    if listed.text_at("items.{at}.name") == member.name {
      return "{team}/members/{listed.text_at("items.{at}.id")}"
    }
  }

  panic("a member is in their own team's list")
}

pub fn with_password(password: Str) -> Text { json.object().put("password", password).finish() }

pub fn role_change(role: Str, password: Str) -> Text {
  json.object().put("role", role).put("password", password).finish()
}

pub fn invite(owner: TestClient, team: Str) -> Reply {
  owner.post("{team}/invitations", with_password(password_of(owner.name)))
}

pub fn set_role(owner: TestClient, membership: Str, role: Str) -> Reply {
  owner.put(membership, role_change(role, password_of(owner.name)))
}

// Returns the body that accepts the invitation in this reply.
pub fn acceptance_of(made: Reply) -> Text {
  json.object().put("code", made.text_at("code")).finish()
}

pub fn invitation_from(owner: TestClient, team: Str) -> Text { acceptance_of(invite(owner, team)) }

// Signs someone up, and has `owner` invite them. Returns them and their membership's path.
pub fn add_teammate(owner: TestClient, team: Str, name: Str, role: Str) -> (TestClient, Text) {
  joined = anonymous().post("/join", login_of(name))
  teammate = as_user(name).with_login(joined)
  expect teammate.post("/invitations/accept", invitation_from(owner, team)).status() == 200

  membership = "{team}/members/{joined.text_at("id")}"
  expect set_role(owner, membership, role).status() == 204
  (teammate, membership)
}

// Saves the chip hd1, and a board that uses it. Returns the board's path.
pub fn add_board(engineer: TestClient, team: Str, name: Str) -> Text {
  expect engineer.put("{team}/chips/hd1", hd1).status() == 204
  expect engineer.put("{team}/boards/{name}", `{"chip":"hd1"}`).status() == 204
  "{team}/boards/{name}"
}

pub fn request_key(engineer: TestClient, team: Str) -> Reply {
  body = json.object()
    .put("label", "{engineer.name}'s build")
    .put("password", password_of(engineer.name))
    .finish()
  engineer.post("{team}/keys", body)
}

// Returns a build script with a new key, and the key's path.
pub fn add_script(engineer: TestClient, team: Str) -> (TestClient, Text) {
  key = request_key(engineer, team)
  script =
    as_user("{engineer.name}'s script").with_header("authorization", "Bearer {key.text_at("key")}")
  (script, "{team}/keys/{key.text_at("id")}")
}
