// Lets a save that has been overtaken finish, by having the work that could overtake it wait.
// Each turn is on one chip, which is the one that's being saved, or that the saved board will use.
//
// A turn is a row and not a lock, so waiting for one holds no connection that another team needs.
// Nothing but progress depends on it, since each save's transaction makes its own checks.
import error
import sql
import tasks
import server/db
import server/row
import ./access { Builder, Engineer, Turns }
import ./names { Item }

pub type Turn { id: Int }

// A turn that isn't renewed ends by itself, in case its server has stopped.
const lasts_for = 5s

// ## Having a turn

// Runs `f` in a turn, which holds up saves.
pub inline fn in_turn<R: Owned>(
  engineer: Engineer,
  chip: Str,
  saved: Item,
  f: fn(Turn) -> R fails error.Error,
) -> R {
  turns = access.editable_turns(engineer)
  board: Text? = if saved.kind is :board { saved.name } else { none }
  id = db.beside_the_request(() => db.transaction(tx => {
    tx.execute("delete from {turns} where ends_at <= now()")
    row.required(tx.execute_one<Int>("""
      insert into {turns} (chip, board, ends_at) values ({chip}, {board}, now() + {lasts_for})
      returning id
      """))
  }))

  result = f(Turn { id }) catch e {
    try_to("delete from {turns} where id = {id}")
    fail e
  }

  try_to("delete from {turns} where id = {id}")
  result
}

// Renews the turn for as long as `f` takes.
pub fn Turn.keep_during(self, engineer: Engineer, f: fn() fails error.Error) {
  turns = access.editable_turns(engineer)
  _ = tasks.all(
    () => {
      f()
      tasks.cancel_siblings()
    },
    () => {
      while tasks.sleep(lasts_for / 5) is :woke {
        try_to("update {turns} set ends_at = now() + {lasts_for} where id = {@id}")
      }
    },
  )
}

// Renews the turn, and has it hold up posts too.
pub fn Turn.hold_posts(self, engineer: Engineer) {
  try_to("""
    update {access.editable_turns(engineer)} set holds_posts = true, ends_at = now() + {lasts_for}
    where id = {@id}
    """)
}

// If this fails, the turn just ends by itself. That's no reason to fail a save, which may be done.
fn try_to(statement: sql.Statement) {
  _ = db.beside_the_request(() => db.execute(statement)) catch e {
    Log.line("couldn't update a turn: {e}")
    return
  }
}

// ## Waiting for one

// A chip waits for its boards, and a board for its chip. A save never waits for one of the same
// chip or board, which it's meant to replace.
pub fn wait_to_save(builder: Builder, chip: Str, saved: Item) {
  is_board = saved.kind is :board
  wait_for(access.turns(builder).where("chip = {chip} and (board is null) = {is_board}"))
}

pub fn wait_to_post(builder: Builder, board: Str) {
  wait_for(access.turns(builder).where("""
    holds_posts and (board = {board} or (board is null and chip = (
      select used.chip from {access.boards(builder)} used where used.name = {board})))
    """))
}

// This leaves out turns that are taken meanwhile, or a run of them could hold it up for ever.
fn wait_for(turns: sql.Rows<Turns>) {
  var ahead = db.all<Int>("select id from {turns} where ends_at > now()")
  var pause = 2ms
  while not ahead.is_empty() {
    if tasks.sleep(pause) is not :woke { fail error.unavailable("a save took too long") }
    pause = min(pause * 2, 100ms)
    ahead = db.all<Int>("select id from {turns} where ends_at > now() and id = any({ahead})")
  }
}
