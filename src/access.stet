// Who is calling, and which rows they may reach. A statement takes each table from one of these
// functions, and the library adds the team's condition, so a handler can't forget it.

import error
import json { Json }
import sha256
import sql { Row }
import server/api_keys_sql
import server/db { Tx }
import server/http { SignedIn }
import server/members_sql
import server/owned
import server/row
import server/row_ids { Id }
import server/tables { Admits, OfTenant }
import server/verbs

// ## Callers

pub type Role = owner | engineer
pub Role is Json
pub Role is Row

data Membership is Row { role: Role }
type Members = tables.Seats<Membership>

data InTeam { team: Text }

// A person in the team that the path names. Anyone else gets 404, as if there were no such team.
pub check Engineer { team: owned.Tenant, pub readonly session: SignedIn<Text> }

pub Engineer is verbs.Caller<Text> {
  checks = ["member"]
  fn admit(take by: SignedIn<Text>, given: InTeam, edit tx: Tx) -> Engineer {
    Engineer { team: Members.admit_in(edit tx, by.owner(), given.team).0, session: by }
  }
}

// An engineer who may also say who is in the team.
pub check Owner { team: owned.Tenant, pub readonly id: Text }

pub Owner is verbs.Caller<Text> {
  checks = ["member", "owner"]
  fn admit(take by: SignedIn<Text>, given: InTeam, edit tx: Tx) -> Owner {
    (team, membership) = Members.admit_in(edit tx, by.owner(), given.team)
    if membership.role is not :owner { fail error.forbidden() }
    Owner { team, id: by.id }
  }
}

// An engineer, or a build script with one of the team's keys. It can read the team's chips and
// boards, and solve modes.
pub check Builder { team: owned.Tenant }

pub const key_scope: Str = "solve"

// A route takes keys only under these options. Its handler then has to begin with `admit_builder`,
// since nothing else checks a key's team and scope.
pub const builder_routes: http.Options = http.Options { caller_kinds: ["_", "scoped"] }

// The library looks a key up outside any transaction, so this can't be a `verbs.Caller`'s `admit`.
pub fn admit_builder(caller: SignedIn<Text>, team: Str) -> Builder {
  Builder { team: api_keys_sql.tenant<Membership>(caller, team, key_scope).0 }
}

pub fn Engineer.as_builder(self) -> Builder { Builder { team: @team } }

// The library keeps a team's keys, and its functions take the team itself.
pub fn key_holder(engineer: Engineer) -> owned.Tenant { engineer.team }

// ## Tables

pub type Teams {}

Teams is tables.OfTenant {
  name = "team"
  tenant_column = "id"
}

pub Teams is row_ids.Table {
  fn column() -> row_ids.Column { Teams.whole().ids_in("id") }
}

pub fn teams_of(caller: SignedIn<Text>) -> sql.Rows<Teams> {
  Teams.readable_in(Members.tenants_of(caller.owner()))
}

data CreatedTeam is Row { id: Text }

// This includes teams that the caller has since been removed from, so it tells only their number.
pub fn count_teams_created(edit tx: Tx, caller: SignedIn<Text>) -> Int {
  created: sql.Rows<CreatedTeam> = Teams.whole().any_owner_read("created_by = {caller.id}")
  row.required(tx.one<Int>("select count(*) from {created}"))
}

// Makes the caller the owner of a new team, and returns the place for its row.
pub fn new_team(edit tx: Tx, caller: SignedIn<Text>) -> sql.Writable<Teams> {
  Teams.writable(owned.create_tenant(edit tx, caller.owner(), Role.owner.name))
}

pub data Teammate is Json, Row { id: Text, name: Text, role: Role }

pub fn teammates(engineer: Engineer) -> sql.Rows<Teammate> {
  """
    select account.id, account.name, seat.role from {Members.readable(engineer.team)} seat
    join {members_sql.member_names()} account on account.id = seat.who
    """
}

pub fn editable_members(owner: Owner) -> sql.Writable<Members> { Members.writable(owner.team) }

pub type Invitations {}

Invitations is tables.OfTenant {
  name = "invitation"
  tenant_column = "team_id"
}

pub fn invitations(owner: Owner) -> sql.Writable<Invitations> { Invitations.writable(owner.team) }

// Uses up the invitation that has this code, and adds the caller to its team, whose id it returns.
// Fails with 404 if the code is unknown, used or expired.
pub fn join_by_invitation(edit tx: Tx, caller: SignedIn<Text>, code: Str) -> Id<Teams> {
  hash = sha256.sha256(code)
  team = error.found(owned.owner_by_row_in(edit tx, Invitations.whole(), "code_hash", hash))
  tx.must_change(
    "delete from {Invitations.writable(team)} where code_hash = {hash} and expires_at > now()"
  )
  tx.execute("""
    insert into {Members.writable(team)} (who, role) values ({caller.id}, {Role.engineer})
    on conflict (tenant, who) do nothing
    """)
  row.required(tx.one<Id<Teams>>("select id from {Teams.readable(team)}"))
}

pub type Chips {}

Chips is tables.OfTenant {
  name = "chip"
  tenant_column = "team_id"
}

pub fn chips(builder: Builder) -> sql.Rows<Chips> { Chips.readable(builder.team) }
pub fn editable_chips(engineer: Engineer) -> sql.Writable<Chips> { Chips.writable(engineer.team) }

pub type Boards {}

Boards is tables.OfTenant {
  name = "board"
  tenant_column = "team_id"
}

pub fn boards(builder: Builder) -> sql.Rows<Boards> { Boards.readable(builder.team) }

pub fn editable_boards(engineer: Engineer) -> sql.Writable<Boards> {
  Boards.writable(engineer.team)
}

pub type Modes {}

Modes is tables.OfTenant {
  name = "mode"
  tenant_column = "team_id"
}

pub fn modes(builder: Builder) -> sql.Writable<Modes> { Modes.writable(builder.team) }
