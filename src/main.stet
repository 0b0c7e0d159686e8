// An HTTP service that fits display timings to a chip's pixel clocks. Any number of copies can
// share the database. NOTES.md lists the rules that must always hold.

import cores
import settings
import system
import server/api_keys_sql
import server/auth { TenantMarker }
import server/cached
import server/config
import server/db { Db }
import server/http
import server/members
import server/members_sql
import server/session
import server/session_sql
import server/tables
import ./access
import ./accounts
import ./board_save
import ./boards
import ./chip_save
import ./chips
import ./database
import ./last_change
import ./modes
import ./reach
import ./retries
import ./roster
import ./script_keys
import ./solutions
import ./solver
import ./teams
import ./timing { Timing }
import ./verify

// ## Rules about every route, including any that are added later

// Nothing else can put a timing in the cache.
claim never uses cached.any_answer except [solutions.timing_for]

// A request is only answered from the entries of a team that it has been let into, so how soon its
// reply comes says nothing of what other teams have solved.
claim before cached.any_answer<solutions.Question, Timing>(_, _, asked, _) inside http.run_route {
  access.is_let_into(asked.team)
}

// The solver can turn a request away, so it's asked before anything is saved.
claim before solutions.timing_for(_, _, _) inside http.run_route { db.transaction never returned _ }

// A mode is only saved for hardware that the solver has just given it a timing for.
claim before modes.add_mode(_, _, _, target, hardware) inside http.run_route {
  last solutions.timing_for(_, hardware, target) returned _
}

// Only these two search, and they do it on a helper thread. So no search holds a transaction open,
// keeps a core from other requests or is stopped for its CPU time.
claim never uses reach.find_frame except [verify.search]
claim never uses solver.solve except [solutions.timing_for]

// A sheet's targets are read in the same snapshot as its chip and limits. So are those that a
// change is checked against, which share its transaction.
claim before modes.targets_of(_, _, board) inside db.snapshot, board_save.check_modes {
  boards.hardware_of(_, _, board) returned _
}

// A request reads and changes only the rows of a team that it has itself been let into.
claim before access.readable(team) inside http.run_route { access.is_let_into(team.id) }
claim before access.writable(team) inside http.run_route { access.is_let_into(team.id) }

// The only other ways to a team's rows are for the list of the caller's own teams, those of them
// that have their invitations, the number that they've created, and an invitation's code.
// `Teams.column` only says where a team's id is kept.
claim never uses tables.OfTenant.readable except [access.readable]
claim never uses tables.OfTenant.writable except [access.writable]
claim never uses tables.OfTenant.as_parents

claim never uses tables.OfTenant.readable_in except [
  access.teams_of,
  access.teams_with_own_invitations,
]

claim never uses tables.OfTenant.whole except [
  access.count_teams_created,
  access.team_that_invited,
  access.Teams.column,
]

claim never uses access.team_that_invited except [access.join_by_invitation]

// A key is checked against the team that its request names.
claim before access.admit_builder(_, team) inside http.run_route {
  http.has_read<Text>(_, "team", team) called
}

// Only a member changes chips, boards, modes and keys, and only an owner says who is in the team.
claim before access.editable_chips(engineer) inside http.run_route { engineer.is_checked() }
claim before access.editable_boards(engineer) inside http.run_route { engineer.is_checked() }
claim before access.editable_modes(engineer) inside http.run_route { engineer.is_checked() }
claim before access.last_changes(engineer) inside http.run_route { engineer.is_checked() }
claim before access.editable_turns(engineer) inside http.run_route { engineer.is_checked() }
claim before access.key_holder(engineer) inside http.run_route { engineer.is_checked() }
claim before access.editable_members(owner, _) inside http.run_route { owner.is_checked() }
claim before access.remove_engineer(_, owner, _) inside http.run_route { owner.is_checked() }
claim before access.invitations(owner, _) inside http.run_route { owner.is_checked() }
claim before access.cancel_invitations(_, owner) inside http.run_route { owner.is_checked() }

// The exceptions are that a key may add a mode, and that a new password ends its invitations.
claim never uses access.modes_to_add_to except [modes.add_mode]
claim never uses access.last_posts_to_renew except [modes.add_mode]
claim never uses access.end_own_invitations except [accounts.change_password]

// No other route can change a password, and leave those invitations open.
claim never uses members.new_password except [accounts.change_password]
claim never uses members.set_password

// The library reaches a team's keys and members without those functions, and checks no role.
claim before api_keys_sql.list<TenantMarker>(team, _, _) inside http.run_route {
  access.is_member_of(team.id)
}

claim before api_keys_sql.revoke<TenantMarker>(_, team, _, _) inside http.run_route {
  access.is_member_of(team.id)
}

claim never uses api_keys_sql.revoke_scoped_keys
claim never uses api_keys_sql.revoke_tenant_keys
claim never uses members_sql.remove_tenant

// Each change to a chip or a board is recorded, so that no save which is under way can undo it. The
// record comes first, or a save and a deletion could each hold the row that the other needs.
claim before access.editable_chips(_) inside http.run_route { last_change.is_recorded() }
claim before access.editable_boards(_) inside http.run_route { last_change.is_recorded() }

// Only a save's own transaction calls these two, and it ends by checking the modes.
claim never uses chips.write except [chip_save.ChipSave.write]
claim never uses boards.write except [board_save.BoardSave.write]

// Each new mode renews its board's last post, so that no chip's save can miss it. `add_mode` claims
// that of whatever `insert_mode` adds, and the only other write to modes is the one that deletes.
claim never uses modes.insert_mode except [modes.add_mode]
claim never uses access.modes_to_add_to except [modes.insert_mode]
claim never uses access.editable_modes except [modes.delete_mode]

// A new way to write needs a rule above, or it could go round them.
claim never uses access.writable except [
  access.editable_chips,
  access.editable_boards,
  access.editable_members,
  access.remove_engineer,
  access.invitations,
  access.cancel_invitations,
  access.end_own_invitations,
  access.editable_modes,
  access.modes_to_add_to,
  access.last_posts_to_renew,
  access.last_changes,
  access.editable_turns,
  access.new_team,
  access.join_by_invitation,
]

// ## The server

fn add_routes(edit router: http.Router<Text>) {
  accounts.add_routes(edit router)
  teams.add_routes(edit router)
  roster.add_routes(edit router)
  chips.add_routes(edit router)
  chip_save.add_routes(edit router)
  boards.add_routes(edit router)
  board_save.add_routes(edit router)
  modes.add_routes(edit router)
  script_keys.add_routes(edit router)
  router.health("/healthz", () => true)
}

// HOSTS lists the names that the server answers to, and DATABASE_URL names the database.
fn main() {
  system.private_file_modes()
  host = settings.host("HOST") else "127.0.0.1"
  port = settings.port("PORT") else 8080
  http_config = http.Config { max_body: 65_536 }

  // Check the settings first, since a migration can't be undone.
  http_config.validate(host)
  session.bearer_only()

  // Transactions behave as if they ran one at a time, so what a handler has checked is still true
  // when it commits.
  var opened = db.open_from_settings(db.all_serializable())
  opened.migrate<database.Migrations>()

  cores.each(config.core_count(port), _ => {
    with Db = opened, session.Sessions = session_sql.in_db() {
      http.serve(
        host,
        port,
        http_config,
        accounts.identify,
        http.json_errors,
        add_routes,
        order: retries.CountingKeys {
          exempt_routes: accounts.exempt_from_key_limit + modes.exempt_from_key_limit,
        },
      )
    }
  })
}
