// Who is calling, and which rows they may reach. A statement takes each table from one of these
// functions, and the library adds the team's condition, so a handler can't forget it.

import error
import json { Json }
import sha256
import sql { Row }
import server/account { Password }
import server/api_keys_sql
import server/auth
import server/db { Tx }
import server/http { SignedIn }
import server/members
import server/members_sql
import server/owned
import server/row
import server/row_ids { Id }
import server/tables { Admits, OfTenant }
import server/verbs
import ./database

// ## Callers

pub type Role = owner | engineer
pub Role is Json
pub Role is Row

data Membership is Row { role: Role }
type Members = tables.Seats<Membership>

pub data InTeam { team: Text }

fn admit_member(edit tx: Tx, caller: SignedIn<Text>, team: Str) -> (owned.Tenant, Membership) {
  claim if succeeds { Admits.admit_in returned _ }
  claim before Admits.admit_in(_, member, id, _) {
    id == team
      and any SignedIn<Text>.owner(who) returned owner {
        who.id == caller.id and owner.id == member.id
      }
  }

  Members.admit_in(edit tx, caller.owner(), team)
}

// A person in the team that the path names. Anyone else gets 404, as if there were no such team.
pub check Engineer { team: owned.Tenant, pub readonly session: SignedIn<Text> }

pub Engineer is verbs.Caller<Text> {
  checks = ["member"]
  fn admit(take by: SignedIn<Text>, given: InTeam, edit tx: Tx) -> Engineer {
    claim before admit_member(_, caller, team) { caller.id == by.id and team == given.team }

    Engineer { team: admit_member(edit tx, by, given.team).0, session: by }
  }
}

// An engineer who may also say who is in the team.
pub check Owner { team: owned.Tenant, pub readonly session: SignedIn<Text> }

pub Owner is verbs.Caller<Text> {
  checks = ["member", "owner"]
  fn admit(take by: SignedIn<Text>, given: InTeam, edit tx: Tx) -> Owner {
    claim before admit_member(_, caller, team) { caller.id == by.id and team == given.team }

    (team, membership) = admit_member(edit tx, by, given.team)
    if membership.role is not :owner { fail error.forbidden() }
    Owner { team, session: by }
  }
}

// This account has just given its password. An invitation or a role outlasts the session that gives
// it, so a stolen session mustn't be enough. Only `confirm_password` makes one.
pub type PasswordGiven { account: Text }

// This hashes the password, so it's called outside a transaction, on a route under `members.slow`.
pub fn confirm_password(owner: Owner, request: http.Request, password: Password) -> PasswordGiven {
  claim if succeeds {
    any members.confirm_caller<members_sql.Accounts>(_, who, given, _, grace) returned _ {
      who.id == result.account and identical(given, some(password)) and grace == 0s
    }
  }

  members.confirm_caller(request, owner.session, password, database.accounts)
  PasswordGiven { account: owner.session.id }
}

// An engineer, or a build script with one of the team's keys. It can read the team's chips and
// boards, and solve modes.
pub check Builder { team: owned.Tenant }

pub const key_scope: Str = "solve"

// A route takes keys only under these options. Its handler then has to begin with `admit_builder`,
// since nothing else checks a key's team and scope.
pub const builder_routes: http.Options = http.Options { caller_kinds: ["_", "scoped"] }

// The library looks a key up outside any transaction, so this can't be a `verbs.Caller`'s `admit`.
pub fn admit_builder(caller: SignedIn<Text>, team: Str) -> Builder {
  claim before api_keys_sql.tenant<Membership>(who, id, scope) {
    who.id == caller.id and id == some(team) and scope == key_scope
  }

  Builder { team: api_keys_sql.tenant<Membership>(caller, team, key_scope).0 }
}

pub fn Builder.team_id(self) -> Str { @team.id }

pub fn Engineer.as_builder(self) -> Builder { Builder { team: @team } }

// The library keeps a team's keys, and its functions take the team itself.
pub fn key_holder(engineer: Engineer) -> owned.Tenant { engineer.team }

// ## Tables

// Every table is opened by one of these two, so that one rule in main.stet covers them all.
fn readable<T: OfTenant of auth.TenantMarker>(team: owned.Tenant) -> sql.Rows<T> {
  T.readable(team)
}

fn writable<T: OfTenant of auth.TenantMarker>(team: owned.Tenant) -> sql.Writable<T> {
  T.writable(team)
}

pub type Teams {}

Teams is tables.OfTenant {
  name = "team"
  tenant_column = "id"
}

pub Teams is row_ids.Table {
  fn column() -> row_ids.Column { Teams.whole().ids_in("id") }
}

pub fn teams_of(caller: SignedIn<Text>) -> sql.Rows<Teams> {
  Teams.readable_in(Members.tenants_of(caller.owner()))
}

data CreatedTeam is Row { id: Text }

// This includes teams that the caller has since been removed from, so it tells only their number.
pub fn count_teams_created(edit tx: Tx, caller: SignedIn<Text>) -> Int {
  created: sql.Rows<CreatedTeam> = Teams.whole().any_owner_read("created_by = {caller.id}")
  row.required(tx.one<Int>("select count(*) from {created}"))
}

// Makes the caller the owner of a new team, and returns the place for its row.
pub fn new_team(edit tx: Tx, caller: SignedIn<Text>) -> sql.Writable<Teams> {
  writable<Teams>(owned.create_tenant(edit tx, caller.owner(), Role.owner.name))
}

pub data Teammate is Json, Row { id: Text, name: Text, role: Role }

pub fn teammates(engineer: Engineer) -> sql.Rows<Teammate> {
  """
    select account.id, account.name, seat.role from {readable<Members>(engineer.team)} seat
    join {members_sql.member_names()} account on account.id = seat.who
    """
}

pub fn editable_members(owner: Owner, given: PasswordGiven) -> sql.Writable<Members> {
  require given.account == owner.session.id

  writable<Members>(owner.team)
}

// This takes no password, so it mustn't change who owns the team.
pub fn remove_engineer(edit tx: Tx, owner: Owner, account: Str) {
  seats = writable<Members>(owner.team)
  if error.found(tx.one<Role>("select role from {seats} where who = {account}")) is :owner {
    fail error.conflict("Set their role to engineer first.", code: "is_owner")
  }

  tx.must_change("delete from {seats} where who = {account}")
}

pub type Invitations {}

Invitations is tables.OfTenant {
  name = "invitation"
  tenant_column = "team_id"
}

pub fn invitations(owner: Owner, given: PasswordGiven) -> sql.Writable<Invitations> {
  require given.account == owner.session.id

  writable<Invitations>(owner.team)
}

// This takes no password, since it lets nobody in.
pub fn cancel_invitations(edit tx: Tx, owner: Owner) {
  tx.execute("delete from {writable<Invitations>(owner.team)}")
}

// Deletes the caller's unused invitations. They're all in teams that the caller is still in, since
// removing someone cancels the team's.
pub fn end_own_invitations(edit tx: Tx, caller: SignedIn<Text>) {
  for id in teams_with_own_invitations(edit tx, caller) {
    (team, _) = admit_member(edit tx, caller, id)
    tx.execute("delete from {writable<Invitations>(team)} where made_by = {caller.id}")
  }
}

fn teams_with_own_invitations(edit tx: Tx, caller: SignedIn<Text>) -> List<Text> {
  in_own_teams = Invitations.readable_in(Members.tenants_of(caller.owner()))
  tx.all<Text>("select distinct team_id from {in_own_teams} where made_by = {caller.id}")
}

// Uses up the invitation that has this code, and adds the caller to its team, whose id it returns.
// Fails with 404 if the code is unknown, used or expired.
pub fn join_by_invitation(edit tx: Tx, caller: SignedIn<Text>, code: Str) -> Id<Teams> {
  hash = sha256.sha256(code)
  team = team_that_invited(edit tx, hash)
  tx.must_change(
    "delete from {writable<Invitations>(team)} where code_hash = {hash} and expires_at > now()"
  )
  tx.execute("""
    insert into {writable<Members>(team)} (who, role) values ({caller.id}, {Role.engineer})
    on conflict (tenant, who) do nothing
    """)
  row.required(tx.one<Id<Teams>>("select id from {readable<Teams>(team)}"))
}

fn team_that_invited(edit tx: Tx, code_hash: [u8; 32]) -> owned.Tenant {
  error.found(owned.owner_by_row_in(edit tx, Invitations.whole(), "code_hash", code_hash))
}

pub type Chips {}

Chips is tables.OfTenant {
  name = "chip"
  tenant_column = "team_id"
}

pub fn chips(builder: Builder) -> sql.Rows<Chips> { readable<Chips>(builder.team) }
pub fn editable_chips(engineer: Engineer) -> sql.Writable<Chips> { writable<Chips>(engineer.team) }

pub type Boards {}

Boards is tables.OfTenant {
  name = "board"
  tenant_column = "team_id"
}

pub fn boards(builder: Builder) -> sql.Rows<Boards> { readable<Boards>(builder.team) }

pub fn editable_boards(engineer: Engineer) -> sql.Writable<Boards> {
  writable<Boards>(engineer.team)
}

pub type Modes {}

Modes is tables.OfTenant {
  name = "mode"
  tenant_column = "team_id"
}

pub fn modes(builder: Builder) -> sql.Rows<Modes> { readable<Modes>(builder.team) }
pub fn editable_modes(engineer: Engineer) -> sql.Writable<Modes> { writable<Modes>(engineer.team) }

pub type LastPosts {}

LastPosts is tables.OfTenant {
  name = "last_post"
  tenant_column = "team_id"
}

pub fn last_posts(builder: Builder) -> sql.Rows<LastPosts> { readable<LastPosts>(builder.team) }

// These two are all that a key can write to.
pub fn modes_to_add_to(builder: Builder) -> sql.Writable<Modes> { writable<Modes>(builder.team) }

pub fn last_posts_to_renew(builder: Builder) -> sql.Writable<LastPosts> {
  writable<LastPosts>(builder.team)
}

pub type LastChanges {}

LastChanges is tables.OfTenant {
  name = "last_change"
  tenant_column = "team_id"
}

pub fn last_changes(engineer: Engineer) -> sql.Writable<LastChanges> {
  writable<LastChanges>(engineer.team)
}

pub type Turns {}

Turns is tables.OfTenant {
  name = "turn"
  tenant_column = "team_id"
}

pub fn turns(builder: Builder) -> sql.Rows<Turns> { readable<Turns>(builder.team) }
pub fn editable_turns(engineer: Engineer) -> sql.Writable<Turns> { writable<Turns>(engineer.team) }

// ## The rules that main.stet claims of every request

// The request has shown that its caller is in the team or has one of its keys or invitations, or it
// has just created the team.
pub spec fn is_let_into(team_id: Str) -> Bool {
  is_member_of(team_id)
    or (any api_keys_sql.tenant<Membership>(_, _, _) returned found { found.0.id == team_id })
    or (any team_that_invited(_, _) returned found { found.id == team_id })
    or (any owned.create_tenant(_, _, _) returned made { made.id == team_id })
}

pub spec fn is_member_of(team_id: Str) -> Bool {
  any admit_member(_, _, _) returned found { found.0.id == team_id }
}

pub spec fn Engineer.is_checked(self) -> Bool { is_member_of(@team.id) }

pub spec fn Owner.is_checked(self) -> Bool {
  any admit_member(_, _, _) returned found { found.0.id == @team.id and found.1.role is :owner }
}
