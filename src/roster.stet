// Who is in a team. People are added by their account's id and not by its name, since anyone can
// sign up under a name that looks like a colleague's.
import error
import json { Json }
import server/db { Page, Tx }
import server/http
import server/owned
import server/verbs { Verbs }
import ./access { Engineer, Owner, Role, Teammate }

pub fn add_routes(edit router: http.Router<Text>) {
  router.read_with_access("GET /teams/:team/members", list_members)
  router.change("PUT /teams/:team/members/:account", set_member)
  router.change("DELETE /teams/:team/members/:account", remove_member)
}

fn list_members(engineer: Engineer, paging: owned.Wanted<100>) -> Page<Teammate> {
  db.page<Teammate>(access.teammates(engineer), "name, id", paging.page())
}

data NewRole is Json { role: Role }

// A foreign key refuses an account that doesn't exist.
fn set_member(owner: Owner, edit tx: Tx, account: Text, new: NewRole) {
  refuse_own_membership(owner, account)
  tx.execute("""
    insert into {access.editable_members(owner)} (who, role) values ({account}, {new.role})
    on conflict (tenant, who) do update set role = excluded.role
    """)
}

fn remove_member(owner: Owner, edit tx: Tx, account: Text) {
  refuse_own_membership(owner, account)
  tx.must_change("delete from {access.editable_members(owner)} where who = {account}")
}

// Whoever makes a change is still an owner after it, so a team always has one.
fn refuse_own_membership(owner: Owner, account: Str) {
  if account == owner.id {
    fail error.conflict("Another owner has to do that.", code: "own_membership")
  }
}
