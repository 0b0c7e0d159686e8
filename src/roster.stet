// Who is in a team. People join by accepting an invitation, so nobody is put in a team unasked.
import error
import json { Json }
import server/account { Password }
import server/auth
import server/db { Page, Tx }
import server/http { CallKey, Request, SignedIn }
import server/members
import server/owned
import server/row
import server/row_ids { Id }
import server/verbs { Verbs }
import ./access { Engineer, Owner, PasswordGiven, Role, Teammate, Teams }

const invitation_lifetime = 7 * 24h
const max_open_invitations = 100

pub fn add_routes(edit router: http.Router<Text>) {
  router.read_with_access("GET /teams/:team/members", list_members)
  router.change("DELETE /teams/:team/members/:account", remove_member)
  router.change("DELETE /teams/:team/invitations", cancel_invitations)

  // The password is checked between two checks of the caller's role, so an outsider gets no guess,
  // and an owner who is demoted meanwhile changes nothing.
  router.with(members.slow, group => {
    group.change_after("PUT /teams/:team/members/:account", confirm_role, set_role)

    // A code is never stored, so a retry can't be sent the same one. It gets a new one.
    group.change_after("POST /teams/:team/invitations", confirm_invitation, invite, key: :ignored)
  })

  router.with(
    http.Options { sensitive: true },
    group => group.change("POST /invitations/accept", accept),
  )
}

fn list_members(engineer: Engineer, paging: owned.Wanted<100>) -> Page<Teammate> {
  db.page<Teammate>(access.teammates(engineer), "name, id", paging.page())
}

data NewInvitation is Json { password: Password }

fn confirm_invitation(
  owner: Owner,
  take _: CallKey,
  request: Request,
  new: NewInvitation,
) -> PasswordGiven {
  access.confirm_password(owner, request, new.password)
}

fn invite(owner: Owner, edit tx: Tx, given: PasswordGiven) -> http.Response {
  invitations = access.invitations(owner, given)
  tx.execute("delete from {invitations} where expires_at <= now()")
  if row.required(tx.one<Int>("select count(*) from {invitations}")) >= max_open_invitations {
    fail error.conflict(code: "too_many_invitations")
  }

  code = auth.new_token()
  tx.execute("""
    insert into {invitations} (code_hash, made_by, expires_at)
    values ({code.hash}, {owner.session.id}, now() + {invitation_lifetime})
    """)
  http.json_with_token(201, "code", code)
}

data Acceptance is Json { code: Text }
data Joined is Json { team: Id<Teams> }

fn accept(caller: SignedIn<Text>, edit tx: Tx, acceptance: Acceptance) -> Joined {
  Joined { team: access.join_by_invitation(edit tx, caller, acceptance.code) }
}

data NewRole is Json { role: Role, password: Password }
data RoleChange { account: Text, role: Role, given: PasswordGiven }

fn confirm_role(
  owner: Owner,
  take _: CallKey,
  request: Request,
  account: Text,
  new: NewRole,
) -> RoleChange {
  given = access.confirm_password(owner, request, new.password)
  RoleChange { account, role: new.role, given }
}

fn set_role(owner: Owner, edit tx: Tx, change: RoleChange) {
  refuse_own_membership(owner, change.account)
  seats = access.editable_members(owner, change.given)
  tx.must_change("update {seats} set role = {change.role} where who = {change.account}")
  if change.role is not :owner { cancel_invitations(owner, edit tx) }
}

fn remove_member(owner: Owner, edit tx: Tx, account: Text) {
  refuse_own_membership(owner, account)
  access.remove_engineer(edit tx, owner, account)
  cancel_invitations(owner, edit tx)
}

// Someone who loses access may still have a code that they made or were sent.
fn cancel_invitations(owner: Owner, edit tx: Tx) { access.cancel_invitations(edit tx, owner) }

// Whoever makes a change is still an owner after it, so a team always has one.
fn refuse_own_membership(owner: Owner, account: Str) {
  if account == owner.session.id {
    fail error.conflict("Another owner has to do that.", code: "own_membership")
  }
}
