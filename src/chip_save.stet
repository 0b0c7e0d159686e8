// Saving a chip.
import error
import server/db { Tx }
import server/http
import ./access { Builder, Engineer }
import ./chip_boards { VerifiedBoards }
import ./chips
import ./names { ChipName, Item }
import ./saves { Save }
import ./timing { AxisMaximums, AxisMinimums, Chip, Divider, Dividers }

pub fn add_routes(edit router: http.Router<Text>) {
  saves.add_route(edit router, "PUT /teams/:team/chips/:chip", read_save)
}

type ChipSave { name: ChipName, chip: Chip, boards: VerifiedBoards = VerifiedBoards() }

// ## Reading the request

fn read_save(chip: ChipName, new: Chip) -> ChipSave {
  claim if succeeds { result.name == chip }

  check_maximums("maximums.horizontal", new.maximums?.horizontal, new.minimums.horizontal)
  check_maximums("maximums.vertical", new.maximums?.vertical, new.minimums.vertical)
  ChipSave { name: chip, chip: Chip { ..new, dividers: in_order(new.dividers) } }
}

fn check_maximums(field: Str, maximums: AxisMaximums?, minimums: AxisMinimums) {
  check_maximum("{field}.front_porch", maximums?.front_porch, minimums.front_porch)
  check_maximum("{field}.sync", maximums?.sync, minimums.sync)
  check_maximum("{field}.back_porch", maximums?.back_porch, minimums.back_porch)
}

fn check_maximum(field: Str, maximum: Int?, minimum: Int) {
  if maximum is some(most) and most < minimum {
    fail error.with_field(error.bad_request("can't be below its minimum of {minimum}"), field)
  }
}

// A repeated divider would only repeat its search.
fn in_order(dividers: Dividers) -> List<Divider> {
  claim timing.has_same_entries(result, dividers)
  claim every at in 1..result.size { result[at - 1] < result[at] }

  var ordered = dividers.sorted()
  ordered.dedup()
  ordered
}

// ## Its steps

ChipSave is Save {
  fn item(self) -> Item { Item { kind: :chip, name: @name } }
  fn chip_name(self) -> Text { @name }

  fn verify_modes(edit self, builder: Builder) { @boards.catch_up(builder, @name, @chip) }

  fn write(self, edit tx: Tx, engineer: Engineer) {
    claim if succeeds {
      after Tx.execute returned _ { VerifiedBoards.confirm(_, _, _, @name) returned _ }
    }

    // A chip may have 250,000 modes. A transaction that read them would lose to every post, and the
    // library would pause all teams' writes to let it finish.
    claim never uses access.modes

    chips.write(edit tx, engineer, @name, @chip)
    @boards.confirm(edit tx, engineer.as_builder(), @name)
  }
}
