import keys
import tasks
import server/scenarios { TestClient, anonymous, as_user, wait }
import ./scenes { login_of, password_of, with_server }

with scenarios
with Keys, keys.KeyChecks = scenes.database_keys()

test "a name can be taken only once" {
  with_server(() => {
    expect anonymous().post("/join", login_of("ann")).text_at("name") == "ann"
    expect anonymous().post("/join", login_of("ann")).status() == 409
  })
}

test "names that only look alike are different, but those that differ in case aren't" {
  with_server(() => {
    // The second begins with a Cyrillic letter.
    statuses =
      ["ann", "\u{430}nn", "Ann"].map(name => anonymous().post("/join", login_of(name)).status())
    expect statuses == [200, 200, 409]
  })
}

test "a session needs the password, and ends at logout" {
  with_server(() => {
    _ = scenes.join("ann")
    expect anonymous().post("/login", `{"name":"ann","password":"a wrong guess"}`).status() == 401

    ann = scenes.log_in("ann")
    expect ann.post("/logout", "").status() == 204
    expect ann.post("/logout", "").status() == 401
  })
}

test "a new password ends the old one and its sessions" {
  with_server(() => {
    ann = scenes.join("ann")
    change = scenes.password_change(password_of("ann"), "something else entirely")
    renewed = as_user("ann").with_login(ann.post("/password", change))
    expect anonymous().post("/login", login_of("ann")).status() == 401
    expect ann.post("/logout", "").status() == 401
    expect renewed.post("/logout", "").status() == 204
  })
}

// ## After a theft

fn guess(thief: TestClient) -> Int {
  thief.post("/password", scenes.password_change("a wrong guess", "the thief's own")).status()
}

// Runs `f` once the thief has sent 16 guesses a second for 30 s, and while more are coming.
fn during_guesses(thief: TestClient, f: fn()) {
  _ = tasks.all(
    () => {
      wait(30s)
      f()
    },
    () => tasks.each_index(16 * 31, n => {
      wait(1s * n / 16)
      expect guess(thief) is 401 | 403 | 429
    }),
  )
}

test "wrong passwords don't hold up the end of all sessions, and keys and invitations stay" {
  with_server(() => {
    (stolen, ann) = (scenes.join("ann"), scenes.log_in("ann"))
    team = scenes.add_team(ann, "displays")
    (bo, _) = scenes.add_teammate(ann, team, "bo", "engineer")
    (script, _) = scenes.add_script(ann, team)
    invitation = scenes.invitation_from(ann, team)
    change = scenes.password_change(password_of("ann"), "something else entirely")

    during_guesses(stolen, () => {
      expect ann.with_timeout(1s).post("/logout/all", "").status() == 204
    })

    for ended in [stolen, ann] {
      expect ended.get("/teams").status() == 401
      expect ended.post("/password", change).status() == 401
    }

    expect script.get("{team}/chips").status() == 200 and bo.get("{team}/chips").status() == 200
    expect scenes.join("cy").post("/invitations/accept", invitation).status() == 200

    wait(1m)
    expect scenes.log_in("ann").post("/password", change).status() == 200
  })
}

test "the steps after a theft work while the thief is guessing" {
  with_server(() => during_guesses(scenes.join("ann"), () => {
    expect scenes.log_in("ann").post("/logout/all", "").status() == 204
    ann = scenes.log_in("ann")
    wait(30s)
    change = scenes.password_change(password_of("ann"), "something else entirely")
    expect ann.post("/password", change).status() == 200
  }))
}

test "only a live session can end all sessions" {
  with_server(() => {
    (ended, ann) = (scenes.join("ann"), scenes.log_in("ann"))
    team = scenes.add_team(ann, "displays")
    (script, _) = scenes.add_script(ann, team)
    expect ended.post("/logout", "").status() == 204

    for caller in [anonymous(), ended, script] {
      expect caller.post("/logout/all", "").status() == 401
    }

    expect ann.get("{team}/chips").status() == 200 and script.get("{team}/chips").status() == 200
  })
}
