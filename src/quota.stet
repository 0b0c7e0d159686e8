// The limit on how many chips or boards a team has.
import sql
import server/db { Tx }
import server/row

// There's always room to replace a name that's taken. Counting conflicts with the save of any other
// name, so it's only done for a new one.
pub fn has_room_for<T: sql.Named>(
  edit tx: Tx,
  name: Str,
  taken: sql.Writable<T>,
  most: Int,
) -> Bool {
  row.required(tx.one<Bool>("""
    select case when exists (select 1 from {taken} own where own.name = {name}) then true
      else (select count(*) from {taken} other) < {most} end
    """))
}
