// Keeps a save from undoing a save or a deletion that succeeded while it was under way.
//
// Each change to a chip or a board leaves a number that's never used again. The contents wouldn't
// do, since a change may leave them as they were, and a deletion leaves none.
import error
import server/db { Tx }
import ./access { Engineer }
import ./names { Item }

// The item's last change before a save began, if it has one.
pub type Seen { item: Item, number: Int? }

// A save may have had to wait for the database, so this leaves out a change since it `began`.
pub fn look(engineer: Engineer, item: Item, began: MonotonicTime) -> Seen {
  asked = Clock.monotonic()
  var number = number_before(engineer, item, asked - began)

  // The database counts back from when it gets the question, so one that was held up is asked
  // again.
  if Clock.monotonic() - asked > 10ms {
    number = number_before(engineer, item, Clock.monotonic() - began)
  }

  Seen { item, number }
}

// A change that seems to be in the future was made before the database's clock was put back.
fn number_before(engineer: Engineer, item: Item, ago: Duration) -> Int? {
  db.one<Int>("""
    select number from {access.last_changes(engineer)}
    where kind = {item.kind} and name = {item.name} and (made_at <= now() - {ago} or made_at > now())
    """)
}

// Fails with 409 if there has been another change.
pub fn record_save(edit tx: Tx, engineer: Engineer, seen: Seen) {
  written = tx.execute_and_count("""
    insert into {access.last_changes(engineer)} (kind, name) values ({seen.item.kind}, {seen.item.name})
    on conflict (team_id, kind, name) do update set number = excluded.number, made_at = now()
    where last_change.number = {seen.number}
    """)
  if written == 0 {
    fail error.conflict("It was saved or deleted during this save.", code: "changed_meanwhile")
  }
}

// This is far longer than any save may take.
const kept_for = 1h

pub fn record_deletion(edit tx: Tx, engineer: Engineer, item: Item) {
  changes = access.last_changes(engineer)
  tx.execute("""
    insert into {changes} (kind, name) values ({item.kind}, {item.name})
    on conflict (team_id, kind, name) do update set number = excluded.number, made_at = now()
    """)

  // No quota counts deleted names. A sweep conflicts with the team's other changes, so it's rare.
  if Random.below(16) == 0 {
    tx.execute("delete from {changes} where made_at < now() - {kept_for}")
  }
}

pub spec fn is_recorded() -> Bool { record_save returned _ or record_deletion called }
