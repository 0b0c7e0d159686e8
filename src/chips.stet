// A team's chips. Each has a reference clock, a divider table, porch minimums and any maximums.
import error
import json { Json }
import sql { Row }
import server/db { Page, Tx }
import server/http { SignedIn }
import server/owned
import server/verbs { Verbs }
import ./access { Chips, Engineer }
import ./last_change
import ./names { ChipName, Item }
import ./quota
import ./timing { Chip, Dividers, Maximums, Minimums, ReferenceHz }

const max_chips_per_team = 200

pub fn add_routes(edit router: http.Router<Text>) {
  router.with(access.builder_routes, group => {
    group.read_with_access("GET /teams/:team/chips", list_chips)
    group.read_with_access("GET /teams/:team/chips/:chip", show_chip)
  })

  router.change("DELETE /teams/:team/chips/:chip", delete_chip)
}

data StoredChip is Row {
  reference_hz: ReferenceHz,
  dividers: Dividers,
  minimums: json.AsText<Minimums>,
  maximums: json.AsText<Maximums>?,
}

// Fails with 404 if there's no such chip.
pub fn load(edit tx: Tx, chips: sql.Rows<Chips>, name: Str) -> Chip {
  claim if succeeds {
    last Tx.one<StoredChip> returned some(row)
      and result.reference_hz == row.reference_hz
      and result.dividers == row.dividers
      and result.minimums == row.minimums.value
      and result.maximums == row.maximums?.value
  }

  stored = error.found(tx.one<StoredChip>("select * from {chips} where name = {name}"))
  Chip {
    reference_hz: stored.reference_hz,
    dividers: stored.dividers,
    minimums: stored.minimums.value,
    maximums: stored.maximums?.value,
  }
}

data ListedChip is Json, Row { name: Text }

fn list_chips(caller: SignedIn<Text>, team: Text, paging: owned.Wanted<100>) -> Page<ListedChip> {
  builder = access.admit_builder(caller, team)
  db.page<ListedChip>(access.chips(builder), "name", paging.page())
}

fn show_chip(caller: SignedIn<Text>, team: Text, chip: ChipName) -> Chip {
  builder = access.admit_builder(caller, team)
  db.snapshot(tx => load(edit tx, access.chips(builder), chip))
}

// This leaves the boards' modes for chip_save.stet to check.
pub fn write(edit tx: Tx, engineer: Engineer, chip: ChipName, new: Chip) {
  chips = access.editable_chips(engineer)
  if not quota.has_room_for(edit tx, chip, chips, max_chips_per_team) {
    fail error.conflict(code: "too_many_chips")
  }

  maximums = new.maximums.map(given => json.AsText(given))
  tx.execute("""
    insert into {chips} (name, reference_hz, dividers, minimums, maximums)
    values ({chip}, {new.reference_hz}, {new.dividers}::bigint[], {json.AsText(new.minimums)}, {maximums})
    on conflict (team_id, name) do update
    set reference_hz = excluded.reference_hz, dividers = excluded.dividers,
      minimums = excluded.minimums, maximums = excluded.maximums
    """)
}

fn delete_chip(engineer: Engineer, edit tx: Tx, chip: ChipName) {
  if tx.one<Text>(
    "select name from {access.boards(engineer.as_builder())} where chip = {chip} limit 1"
  ) is not none {
    fail error.conflict("A board still uses that chip.", code: "chip_in_use")
  }

  last_change.record_deletion(edit tx, engineer, Item { kind: :chip, name: chip })
  tx.must_change("delete from {access.editable_chips(engineer)} where name = {chip}")
}
