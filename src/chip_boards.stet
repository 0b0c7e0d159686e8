// Verifies the modes of all the boards that use a chip, for that chip's save.
//
// There may be 250,000, so they're only read ahead of the transaction. That then checks that each
// board has the limits and the last post that it had when it was verified.
import server/db { Tx }
import ./access { Builder }
import ./boards { Board }
import ./chips
import ./saved_modes { BoardVersion, boards_using, list_largest, list_modes, targets_for }
import ./timing { Chip, Target }
import ./verify { NotVerified, Verified, have_timings }

// These are the boards that have been verified so far, by name.
pub type VerifiedBoards { by_name: Map<Text, Entry> }

data Entry { modes: Verified, last_post: Int? }

pub fn VerifiedBoards.new() -> VerifiedBoards { VerifiedBoards { by_name: Map() } }

fn VerifiedBoards.covers(self, version: BoardVersion, chip: Chip) -> Bool {
  @by_name.get(version.board.name) is some(entry)
    and entry.last_post == version.last_post
    and entry.modes.hardware == version.board.with_chip(chip)
}

// ## Ahead of the transaction

// Other requests wait for the core, and may wait for the connection, while these are read.
const boards_per_read = 20

// Takes the chip as it's about to be saved, and verifies its boards that aren't covered yet.
pub fn VerifiedBoards.catch_up(edit self, builder: Builder, chip_name: Str, chip: Chip) {
  claim before VerifiedBoards.add(_, version, targets, tried) {
    tried == chip and any read_targets(_, _, _, _) returned read { read.has((version, targets)) }
  }

  names = db
    .snapshot(tx => boards_using(edit tx, builder, access.boards(builder), chip_name))
    .filter(version => not @covers(version, chip))
    .map(version => version.board.name)

  var unverified = List<(BoardVersion, List<Target>)>()
  for batch in names.chunks(boards_per_read) {
    some_boards = access.boards(builder).where("name = any({batch})")
    unverified += db.snapshot(tx => {
      versions = boards_using(edit tx, builder, some_boards, chip_name)
      read_targets(edit tx, builder, chip, versions)
    })
  }

  for (version, targets) in unverified { @add(version, targets, chip) }
}

fn VerifiedBoards.add(edit self, version: BoardVersion, targets: List<Target>, chip: Chip) {
  claim if succeeds {
    @by_name.get(version.board.name) is some(entry)
      and entry.last_post == version.last_post
      and entry.modes.is_for(version.board.with_chip(chip), targets)
  }

  claim every other: Text {
    if other != version.board.name { @by_name.get(other) == (old @by_name).get(other) }
  }

  board = version.board
  modes = verify.ahead(board.name, board.with_chip(chip), targets, @by_name.get(board.name)?.modes)
  @by_name[board.name] = Entry { modes, last_post: version.last_post }
}

// Gives each board the targets to verify. Its largest sizes stand for its modes, if it needs no
// search and they all fit. If one doesn't, nor does some mode. But its width and its height may be
// different modes', so the modes themselves are read, for the refusal to name one.
fn read_targets(
  edit tx: Tx,
  builder: Builder,
  chip: Chip,
  versions: [BoardVersion],
) -> List<(BoardVersion, List<Target>)> {
  claim if succeeds { result.map(((version, _)) => version) == versions }
  claim if succeeds {
    last list_largest(_, _, sized) returned largest
      and last list_modes(_, _, listed) returned modes
      and every (version, targets) in result {
        board = version.board
        (listed.has(board.name) and targets == targets_for(board, modes))
          or (board.max_error_millihertz is none
            and sized.has(board.name)
            and targets == targets_for(board, largest))
      }
  }

  all_boards = versions.map(version => version.board)
  by_size = all_boards.filter(board => not verify.needs_search(board.max_error_millihertz))
  largest = list_largest(edit tx, builder, by_size.map(board => board.name))

  in_full =
    all_boards.filter(board => not sizes_suffice(board, chip, largest)).map(board => board.name)
  modes = list_modes(edit tx, builder, in_full)

  versions.map(version => {
    board = version.board
    (version, targets_for(board, if in_full.has(board.name) { modes } else { largest }))
  })
}

fn sizes_suffice(board: Board, chip: Chip, largest: [saved_modes.Listed]) -> Bool {
  verify.passes_by_size(board.with_chip(chip), targets_for(board, largest))
}

// ## In the transaction

// Fails with NotVerified unless all of the chip's boards are covered, for the chip as it now is.
pub fn VerifiedBoards.confirm(self, edit tx: Tx, builder: Builder, chip_name: Str) {
  claim if succeeds {
    any chips.load(_, _, read) returned chip {
      read == chip_name
        and last boards_using(_, _, _, used) returned versions
        and used == chip_name
        and every version in versions {
          @by_name.get(version.board.name) is some(entry)
            and entry.last_post == version.last_post
            and entry.modes.hardware == version.board.with_chip(chip)
            and have_timings(version.board.with_chip(chip), entry.modes.targets)
        }
    }
  }

  chip = chips.load(edit tx, access.chips(builder), chip_name)
  versions = boards_using(edit tx, builder, access.boards(builder), chip_name)
  if not versions.all(version => @covers(version, chip)) { fail NotVerified {} }
}
