// Who is calling, and which rows they may reach. A statement takes each table from one of these
// functions, and the library adds the team's condition, so a handler can't forget it.

import json { Json }
import sql { Row }
import server/db { Tx }
import server/http { SignedIn }
import server/owned
import server/row_ids
import server/tables { Admits, OfTenant }

// ## Callers

pub type Role = owner | engineer
pub Role is Json
pub Role is Row

data Membership is Row { role: Role }
type Members = tables.Seats<Membership>

// ## Tables

pub type Teams {}

Teams is tables.OfTenant {
  name = "team"
  tenant_column = "id"
}

pub Teams is row_ids.Table {
  fn column() -> row_ids.Column { Teams.whole().ids_in("id") }
}

pub fn teams_of(caller: SignedIn<Text>) -> sql.Rows<Teams> {
  Teams.readable_in(Members.tenants_of(caller.owner()))
}

// Makes the caller the owner of a new team, and returns the place for its row.
pub fn new_team(edit tx: Tx, caller: SignedIn<Text>) -> sql.Writable<Teams> {
  Teams.writable(owned.create_tenant(edit tx, caller.owner(), Role.owner.name))
}
