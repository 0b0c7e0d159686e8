// An HTTP service that fits display timings to a chip's pixel clocks. Any number of copies can
// share the database. NOTES.md lists the rules that must always hold.

import cores
import settings
import system
import server/cached
import server/config
import server/db { Db }
import server/http
import server/session
import server/session_sql
import ./accounts
import ./boards
import ./chips
import ./database
import ./modes
import ./roster
import ./script_keys
import ./solutions
import ./teams

// Nothing else can put a timing in the cache.
claim never uses cached.any_answer except [solutions.timing_for]

// A sheet's targets are read in the same snapshot as its chip.
claim before modes.targets_of(_, _, board) inside db.snapshot {
  boards.chip_of(_, _, board) returned _
}

fn add_routes(edit router: http.Router<Text>) {
  accounts.add_routes(edit router)
  teams.add_routes(edit router)
  roster.add_routes(edit router)
  chips.add_routes(edit router)
  boards.add_routes(edit router)
  modes.add_routes(edit router)
  script_keys.add_routes(edit router)
  router.health("/healthz", () => true)
}

// HOSTS lists the names that the server answers to, and DATABASE_URL names the database.
fn main() {
  system.private_file_modes()
  host = settings.host("HOST") else "127.0.0.1"
  port = settings.port("PORT") else 8080
  http_config = http.Config { max_body: 65_536 }

  // Check the settings first, since a migration can't be undone.
  http_config.validate(host)
  session.bearer_only()

  // Transactions behave as if they ran one at a time, so what a handler has checked is still true
  // when it commits.
  var opened = db.open_from_settings(db.all_serializable())
  opened.migrate<database.Migrations>()

  cores.each(config.core_count(port), _ => {
    with Db = opened, session.Sessions = session_sql.in_db() {
      http.serve(host, port, http_config, accounts.identify, http.json_errors, add_routes)
    }
  })
}
