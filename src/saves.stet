// The steps of a save of a chip or a board.
//
// It verifies the saved modes before its transaction, which commits only if that covers the rows as
// they then are. If it doesn't, the save takes a turn, verifies what has changed, and tries again.
import error
import server/db { Tx }
import server/http { Call, Input, Response, SignedIn }
import server/repeats
import server/verbs
import ./access { Builder, Engineer }
import ./engineer_route { Route, admit }
import ./last_change
import ./names { Item }
import ./turns
import ./verify { NotVerified }
import ./would_not_fit

// What those steps need from chip_save.stet and board_save.stet.
pub trait Save: Owned {
  item(self) -> Item

  // The chip that's being saved, or that the board will use.
  chip_name(self) -> Text

  // Verifies the modes that the save affects, and keeps the result for `write`.
  verify_modes(edit self, builder: Builder) fails error.Error

  // This ends with a check of the modes, which sees the rows as they would be. A post reads what
  // this writes, and writes what that check reads. So the database never commits both, unless one
  // has seen the other.
  write(self, edit tx: Tx, engineer: Engineer) fails error.Error | NotVerified
}

const limits = http.Options { time_limit: 120s }

// `read_save` takes the request's inputs, as a handler does. The library's `change_after` won't do,
// since it can't go back from its transaction to search again.
pub fn add_route<A: record of Input, S: Save>(
  edit router: http.Router<Text>,
  route: Route<A>,
  read_save: pure fn(..A) -> S fails error.Error,
) {
  from read_save

  router.with(limits, slow => slow.with_errors(would_not_fit.errors, group => {
    group.writes(route.planned, call => {
      began = Clock.monotonic()
      engineer = admit(call)
      var save = read_save(..call.inputs<A>())
      seen = last_change.look(engineer, save.item(), began)
      carry_out<A>(Sent { call, key: repeats.key_sent(call), seen }, engineer, edit save)
    })
  }))
}

// What stays the same from one try of a save to the next.
data Sent { call: read Call<SignedIn<Text>>, key: repeats.Key?, seen: last_change.Seen }

inline fn carry_out<A: record of Input>(
  sent: Sent,
  engineer: Engineer,
  edit save: any Save,
) -> Response {
  // A repeat gets its first reply, whatever a search would say now.
  if sent.key is not none and wait_and_commit<A>(sent, engineer, save) is some(reply) {
    return reply
  }

  save.verify_modes(engineer.as_builder())
  wait_and_commit<A>(sent, admit(sent.call), save) else finish_in_turn<A>(sent, edit save)
}

// Lets any save that has a turn go first.
inline fn wait_and_commit<A: record of Input>(
  sent: Sent,
  engineer: Engineer,
  save: any Save,
) -> Response? {
  turns.wait_to_save(engineer.as_builder(), save.chip_name(), save.item())
  commit<A>(sent, save)
}

// Posts go on for one more try. That leaves them to wait only while their own modes are verified.
inline fn finish_in_turn<A: record of Input>(sent: Sent, edit save: any Save) -> Response {
  turns.in_turn(admit(sent.call), save.chip_name(), save.item(), turn => {
    loop {
      engineer = admit(sent.call)
      turn.keep_during(engineer, () => save.verify_modes(engineer.as_builder()))
      if commit<A>(sent, save) is some(reply) { return reply }
      turn.hold_posts(admit(sent.call))
    }
  })
}

// Returns none, and changes nothing, if a mode still has to be verified.
fn commit<A: record of Input>(sent: Sent, save: any Save) -> Response? {
  verbs.change_once<http.Router<Text>, Engineer, A, (), NotVerified>(
    sent.call,
    sent.key,
    :optional,
    (engineer, tx) => {
      last_change.record_save(edit tx, engineer, sent.seen)
      save.write(edit tx, engineer)
    },
  ) catch NotVerified(_) {
    none
  }
}
