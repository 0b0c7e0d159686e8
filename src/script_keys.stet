// The keys that build scripts sign in with. Each reaches one team, and ends when its maker leaves
// it.
import json { Json }
import server/account { Password }
import server/api_keys_sql { Key }
import server/auth
import server/db { Page, Tx }
import server/http { Request, Response }
import server/idempotency_sql
import server/members
import server/members_sql
import server/owned
import server/verbs { Verbs }
import ./access { Engineer }
import ./database

pub fn add_routes(edit router: http.Router<Text>) {
  router.with(members.slow, group => group.write("POST /teams/:team/keys", add_key))
  router.read("GET /teams/:team/keys", list_keys)
  router.change("DELETE /teams/:team/keys/:id", revoke_key)
}

data NewKey is Json { label: Text, password: Password }

// A key outlasts its maker's session, so a stolen session mustn't be enough to make one.
fn add_key(engineer: Engineer, request: Request, new: NewKey) -> Response {
  members.confirm_caller(request, engineer.session, new.password, database.accounts)
  options = api_keys_sql.Options {
    sessions: database.accounts.sessions(),
    scopes: [access.key_scope],
  }

  idempotency_sql.write(request, engineer.session, tx => {
    token = auth.new_prefixed_token("key_")
    rights = api_keys_sql.Rights.scoped(access.key_holder(engineer), [access.key_scope])
    key = api_keys_sql.add(edit tx, engineer.session, new.label, token, options, rights)
    http.json(201, json.encode(key)).with_token("key", token)
  })
}

fn list_keys(engineer: Engineer, paging: owned.Wanted<100>) -> Page<Key> {
  api_keys_sql.list(access.key_holder(engineer), paging.page(), members_sql.account_of)
}

fn revoke_key(engineer: Engineer, edit tx: Tx, id: Text) {
  api_keys_sql.revoke(edit tx, access.key_holder(engineer), id)
}
