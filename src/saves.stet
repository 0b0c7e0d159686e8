// The steps of a save of a chip or a board.
//
// Its searches come before its transaction, which commits only if they cover the rows as they then
// are. If they don't, the save takes a turn, searches what has changed, and tries again.
import error
import server/db { Tx }
import server/http { Call, Input, Response, SignedIn }
import server/repeats
import server/verbs
import ./access { Builder, Engineer }
import ./boards { Board }
import ./chips
import ./engineer_route { Route, admit }
import ./last_change
import ./names { ChipName, Item }
import ./saved_modes { Clearances }
import ./timing { Chip }
import ./turns
import ./verify { NotVerified }
import ./would_not_fit

pub type Save = chip(ChipName, Chip) | board(Board)

const limits = http.Options { time_limit: 120s }

// `read_save` takes the request's inputs, as a handler does. The library's `change_after` won't do,
// since it can't go back from its transaction to search again.
pub fn add_route<A: record of Input>(
  edit router: http.Router<Text>,
  route: Route<A>,
  read_save: pure fn(..A) -> Save fails error.Error,
) {
  from read_save

  router.with(limits, slow => slow.with_errors(would_not_fit.errors, group => {
    group.writes(route.planned, call => {
      began = Clock.monotonic()
      engineer = admit(call)
      save = read_save(..call.inputs<A>())
      seen = last_change.look(engineer, save.item(), began)
      carry_out<A>(Sent { call, key: repeats.key_sent(call), seen }, engineer, save)
    })
  }))
}

// What stays the same from one try of a save to the next.
data Sent { call: read Call<SignedIn<Text>>, key: repeats.Key?, seen: last_change.Seen }

inline fn carry_out<A: record of Input>(sent: Sent, engineer: Engineer, save: Save) -> Response {
  var clearances = Clearances()

  // A repeat gets its first reply, whatever a search would say now.
  if sent.key is not none and wait_and_commit<A>(sent, engineer, save, clearances) is some(reply) {
    return reply
  }

  save.clear(engineer.as_builder(), edit clearances)
  wait_and_commit<A>(sent, admit(sent.call), save, clearances)
    else finish_in_turn<A>(sent, save, edit clearances)
}

// Lets any save that has a turn go first.
inline fn wait_and_commit<A: record of Input>(
  sent: Sent,
  engineer: Engineer,
  save: Save,
  clearances: Clearances,
) -> Response? {
  turns.wait_to_save(engineer.as_builder(), save.chip_name(), save.item())
  commit<A>(sent, save, clearances)
}

// Posts go on for one more try. That leaves them to wait only while their own modes are verified.
inline fn finish_in_turn<A: record of Input>(
  sent: Sent,
  save: Save,
  edit clearances: Clearances,
) -> Response {
  turns.in_turn(admit(sent.call), save.chip_name(), save.item(), turn => {
    loop {
      engineer = admit(sent.call)
      turn.keep_during(engineer, () => save.clear(engineer.as_builder(), edit clearances))
      if commit<A>(sent, save, clearances) is some(reply) { return reply }
      turn.hold_posts(admit(sent.call))
    }
  })
}

// Returns none, and changes nothing, if a mode still has to be verified.
fn commit<A: record of Input>(sent: Sent, save: Save, clearances: Clearances) -> Response? {
  verbs.change_once<http.Router<Text>, Engineer, A, (), NotVerified>(
    sent.call,
    sent.key,
    :optional,
    (engineer, tx) => {
      last_change.record_save(edit tx, engineer, sent.seen)
      save.write(edit tx, engineer, clearances)
    },
  ) catch NotVerified(_) {
    none
  }
}

fn Save.item(self) -> Item {
  match self {
    :chip(name, _) => Item { kind: :chip, name }
    :board(board) => Item { kind: :board, name: board.name }
  }
}

fn Save.chip_name(self) -> Text {
  match self {
    :chip(name, _) => name
    :board(board) => board.chip
  }
}

fn Save.clear(self, builder: Builder, edit clearances: Clearances) {
  match self {
    :chip(name, chip) => saved_modes.clear_chip(builder, name, chip, edit clearances)
    :board(board) => saved_modes.clear_board(builder, board, edit clearances)
  }
}

fn Save.write(self, edit tx: Tx, engineer: Engineer, clearances: Clearances) {
  match self {
    :chip(name, chip) => chips.write(edit tx, engineer, name, chip, clearances)
    :board(board) => boards.write(edit tx, engineer, board, clearances)
  }
}
