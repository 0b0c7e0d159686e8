// Engineers' accounts and sessions.
import json { Json }
import server/account { Password }
import server/api_keys_sql
import server/auth
import server/http { Anyone, NoLimit, Request, Response, SignedIn }
import server/members
import server/members_sql
import server/session
import server/verbs { Verbs }
import ./access
import ./database

const logout_route = "POST /logout"
const logout_all_route = "POST /logout/all"

// A thief can use up an account's idempotency keys, so logging out mustn't need any. Each logout
// takes a login, which bounds the keys that it leaves.
pub const exempt_from_key_limit: List<Text> = [logout_route, logout_all_route]

pub fn add_routes(edit router: http.Router<Text>) {
  // server/members limits sign-ups and wrong passwords itself.
  router.with(members.slow, group => {
    group.write("POST /join", join)
    group.write("POST /login", log_in)
    group.write("POST /password", change_password)
  })

  router.write(logout_route, log_out)
  router.write(logout_all_route, log_out_everywhere)
}

// Sessions and keys are both bearer tokens.
pub fn identify(request: http.SignInRequest) -> auth.SignIn<Text> {
  by_session = members_sql.identify_caller(request, database.accounts)
  if by_session is not :unknown { return by_session }
  api_keys_sql.by_api_key(request.bearer(), members_sql.account_of)
}

fn join(_: Anyone<NoLimit>, request: Request) -> Response {
  members.sign_up_by_name(request, database.accounts)
}

fn log_in(_: Anyone<NoLimit>, request: Request) -> Response {
  members.log_in_by_name(request, database.accounts)
}

fn log_out(caller: SignedIn<Text>, request: Request) -> Response {
  members.log_out(request, caller, database.accounts)
}

// This takes no password, since a stolen session can use up the account's guesses. The library's
// `members.end_sessions` would end the account's keys too.
fn log_out_everywhere(caller: SignedIn<Text>) { session.end_all(caller.id) }

data PasswordChange is Json { old_password: Password, new_password: Password }

// This ends the caller's sessions, keys and invitations in one transaction, and replies with a new
// session. An invitation that's being made either commits first, or finds its session ended.
fn change_password(caller: SignedIn<Text>, request: Request, change: PasswordChange) -> Response {
  members.new_password(
    request,
    caller,
    change.old_password,
    change.new_password,
    database.accounts,
    (tx, member) => {
      access.end_own_invitations(edit tx, caller)
      member.to_response()
    },
  )
}
