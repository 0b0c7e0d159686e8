// Who is in a team. People join by accepting an invitation, so nobody is put in a team unasked.
import error
import json { Json }
import server/auth
import server/db { Page, Tx }
import server/http { SignedIn }
import server/owned
import server/row
import server/row_ids { Id }
import server/verbs { Verbs }
import ./access { Engineer, Owner, Role, Teammate, Teams }

const invitation_lifetime = 7 * 24h
const max_open_invitations = 100

pub fn add_routes(edit router: http.Router<Text>) {
  router.read_with_access("GET /teams/:team/members", list_members)
  router.change("PUT /teams/:team/members/:account", set_role)
  router.change("DELETE /teams/:team/members/:account", remove_member)

  // A code is never stored, so a retry can't be sent the same one. It gets a new one.
  router.change("POST /teams/:team/invitations", invite, key: :ignored)
  router.change("DELETE /teams/:team/invitations", cancel_invitations)
  router.with(
    http.Options { sensitive: true },
    group => group.change("POST /invitations/accept", accept),
  )
}

fn list_members(engineer: Engineer, paging: owned.Wanted<100>) -> Page<Teammate> {
  db.page<Teammate>(access.teammates(engineer), "name, id", paging.page())
}

fn invite(owner: Owner, edit tx: Tx) -> http.Response {
  invitations = access.invitations(owner)
  tx.execute("delete from {invitations} where expires_at <= now()")
  if row.required(tx.one<Int>("select count(*) from {invitations}")) >= max_open_invitations {
    fail error.conflict(code: "too_many_invitations")
  }

  code = auth.new_token()
  tx.execute(
    "insert into {invitations} (code_hash, expires_at) values ({code.hash}, now() + {invitation_lifetime})"
  )
  http.json_with_token(201, "code", code)
}

data Acceptance is Json { code: Text }
data Joined is Json { team: Id<Teams> }

fn accept(caller: SignedIn<Text>, edit tx: Tx, acceptance: Acceptance) -> Joined {
  Joined { team: access.join_by_invitation(edit tx, caller, acceptance.code) }
}

data NewRole is Json { role: Role }

fn set_role(owner: Owner, edit tx: Tx, account: Text, new: NewRole) {
  refuse_own_membership(owner, account)
  tx.must_change(
    "update {access.editable_members(owner)} set role = {new.role} where who = {account}"
  )
  if new.role is not :owner { cancel_invitations(owner, edit tx) }
}

fn remove_member(owner: Owner, edit tx: Tx, account: Text) {
  refuse_own_membership(owner, account)
  tx.must_change("delete from {access.editable_members(owner)} where who = {account}")
  cancel_invitations(owner, edit tx)
}

// Someone who loses access may still have a code that they made or were sent.
fn cancel_invitations(owner: Owner, edit tx: Tx) {
  tx.execute("delete from {access.invitations(owner)}")
}

// Whoever makes a change is still an owner after it, so a team always has one.
fn refuse_own_membership(owner: Owner, account: Str) {
  if account == owner.session.id {
    fail error.conflict("Another owner has to do that.", code: "own_membership")
  }
}
