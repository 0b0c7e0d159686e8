// Engineers' accounts.
import server/auth
import server/http { Anyone, NoLimit, Request }
import server/members
import server/members_sql
import server/verbs { Verbs }
import ./database

pub fn add_routes(edit router: http.Router<Text>) {
  // server/members limits sign-ups itself.
  router.with(members.slow, group => group.write("POST /join", join))
}

pub fn identify(request: http.SignInRequest) -> auth.SignIn<Text> {
  members_sql.identify_caller(request, database.accounts)
}

fn join(_: Anyone<NoLimit>, request: Request) -> http.Response {
  members.sign_up_by_name(request, database.accounts)
}
