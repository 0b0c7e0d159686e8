import keys
import server/scenarios { anonymous, as_user }
import ./scenes { login_of, password_of, with_server }

with scenarios
with Keys, keys.KeyChecks = scenes.database_keys()

test "a name can be taken only once" {
  with_server(() => {
    expect anonymous().post("/join", login_of("ann")).text_at("name") == "ann"
    expect anonymous().post("/join", login_of("ann")).status() == 409
  })
}

test "a session needs the password, and ends at logout" {
  with_server(() => {
    _ = scenes.join("ann")
    expect anonymous().post("/login", `{"name":"ann","password":"a wrong guess"}`).status() == 401

    ann = as_user("ann").with_login(anonymous().post("/login", login_of("ann")))
    expect ann.post("/logout", "").status() == 204
    expect ann.post("/logout", "").status() == 401
  })
}

test "a new password ends the old one and its sessions" {
  with_server(() => {
    ann = scenes.join("ann")
    change = scenes.password_change(password_of("ann"), "something else entirely")
    renewed = as_user("ann").with_login(ann.post("/password", change))
    expect anonymous().post("/login", login_of("ann")).status() == 401
    expect ann.post("/logout", "").status() == 401
    expect renewed.post("/logout", "").status() == 204
  })
}
