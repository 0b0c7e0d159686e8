// Teams, which own everything else.
import error
import json { Json }
import sql { Row }
import server/db { Page, Tx }
import server/http { Created, SignedIn }
import server/owned
import server/row
import server/row_ids { Id }
import server/verbs { Verbs }
import ./access { Teams }
import ./names { TeamName }

const max_teams_created = 20

pub fn add_routes(edit router: http.Router<Text>) {
  router.change("POST /teams", add_team)
  router.read("GET /teams", list_teams)
}

data NewTeam is Json { name: TeamName }
data Team is Json, Row { id: Id<Teams>, name: Text }

fn add_team(caller: SignedIn<Text>, edit tx: Tx, new: NewTeam) -> Created<Team> {
  if access.count_teams_created(edit tx, caller) >= max_teams_created {
    fail error.conflict(code: "too_many_teams")
  }

  teams = access.new_team(edit tx, caller)
  Created(
    row.required(
      tx.execute_one<Team>(
        "insert into {teams} (name, created_by) values ({new.name}, {caller.id}) returning *"
      )
    )
  )
}

fn list_teams(caller: SignedIn<Text>, paging: owned.Wanted<100>) -> Page<Team> {
  db.page<Team>(access.teams_of(caller), "name, id", paging.page())
}
