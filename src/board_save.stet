// Saving a board. It has few enough modes for its transaction to read them all again.
import error
import json { Json }
import server/db { Tx }
import server/http
import ./access { Builder, Engineer }
import ./boards { Board }
import ./chips
import ./modes
import ./names { BoardName, ChipName, Item }
import ./saved_modes
import ./saves { Save }
import ./timing { ClockRange, MaxErrorMillihertz, Maximums }
import ./verify { Verified, have_timings }

pub fn add_routes(edit router: http.Router<Text>) {
  saves.add_route(edit router, "PUT /teams/:team/boards/:board", read_save)
}

type BoardSave { board: Board, verified: Verified? = none }

data NewBoard is Json {
  chip: ChipName,
  pixel_clock_hz: ClockRange? = none,
  maximums: Maximums? = none,
  max_error_millihertz: MaxErrorMillihertz? = none,
}

fn read_save(board: BoardName, new: NewBoard) -> BoardSave {
  claim if succeeds { result.board.name == board }

  if new.pixel_clock_hz?.min is some(least)
      and new.pixel_clock_hz?.max is some(most)
      and least > most {
    fail error.with_field(error.bad_request("can't be above max"), "pixel_clock_hz.min")
  }

  wanted = Board {
    name: board,
    chip: new.chip,
    pixel_clock_hz: new.pixel_clock_hz.map(given => json.AsText(given)),
    maximums: new.maximums.map(given => json.AsText(given)),
    max_error_millihertz: new.max_error_millihertz,
  }

  BoardSave { board: wanted }
}

BoardSave is Save {
  fn item(self) -> Item { Item { kind: :board, name: @board.name } }
  fn chip_name(self) -> Text { @board.chip }

  fn verify_modes(edit self, builder: Builder) {
    // The transaction can check sizes by itself, and it also reports a missing chip.
    if not verify.needs_search(@board.max_error_millihertz) { return }
    (chip, targets) = db.snapshot(tx => {
      used = chips.load(edit tx, access.chips(builder), @board.chip)
      (used, saved_modes.modes_of(edit tx, builder, @board))
    }) catch error.Error { status: 404, .. } {
      return
    }

    @verified = verify.ahead(@board.name, @board.with_chip(chip), targets, @verified)
  }

  fn write(self, edit tx: Tx, engineer: Engineer) {
    claim if succeeds {
      after Tx.execute returned _ { check_modes(_, _, @board.name, _) returned _ }
    }

    boards.write(edit tx, engineer, @board)
    check_modes(edit tx, engineer.as_builder(), @board.name, @verified)
  }
}

fn check_modes(edit tx: Tx, builder: Builder, board: Str, verified: read Verified?) {
  claim if succeeds {
    any boards.hardware_of(_, _, read) returned hardware {
      read == board and any modes.targets_of(_, _, listed) returned targets {
        listed == board and have_timings(hardware, targets)
      }
    }
  }

  hardware = boards.hardware_of(edit tx, builder, board)
  targets = modes.targets_of(edit tx, builder, board)
  verify.in_transaction(board, hardware, targets, verified)
}
