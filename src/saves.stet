// The steps of a save of a chip or a board.
//
// Its searches come before its transaction, which commits only if they cover the rows as they then
// are. If they don't, the save takes a turn, searches what has changed, and tries again.
import error
import type_parts
import server/db { Tx }
import server/http { Call, Input, Response, SignedIn }
import server/repeats
import server/verbs
import ./access { Builder, Engineer }
import ./boards { Board }
import ./chips
import ./last_change
import ./names { BoardName, ChipName }
import ./saved_modes { Clearances }
import ./timing { Chip }
import ./turns
import ./verify { NotVerified }
import ./would_not_fit

pub type Save = chip(ChipName, Chip) | board(BoardName, Board)

const limits = http.Options { time_limit: 120s }

// `read_save` takes the request's inputs, as a handler does. The library's `change_after` won't do,
// since it can't go back from its transaction to search again.
pub fn add_route<A: record of Input>(
  edit router: http.Router<Text>,
  route: Route<A>,
  read_save: pure fn(..A) -> Save fails error.Error,
) {
  from read_save

  router.with(limits, slow => slow.with_errors(would_not_fit.errors, group => {
    group.writes(route.planned, call => {
      began = Clock.monotonic()
      engineer = admit(call)
      save = read_save(..call.inputs<A>())
      seen = last_change.look(engineer, save.item(), began)
      carry_out<A>(call, engineer, save, seen)
    })
  }))
}

inline fn carry_out<A: record of Input>(
  call: Call<SignedIn<Text>>,
  engineer: Engineer,
  save: Save,
  seen: last_change.Seen,
) -> Response {
  key = repeats.key_sent(call)
  var clearances = Clearances()

  // A repeat gets its first reply, whatever a search would say now.
  if key is not none {
    turns.wait_to_save(engineer.as_builder(), save.place())
    if commit<A>(call, key, save, seen, clearances) is some(reply) { return reply }
  }

  save.clear(engineer.as_builder(), edit clearances)
  turns.wait_to_save(admit(call).as_builder(), save.place())
  if commit<A>(call, key, save, seen, clearances) is some(reply) { return reply }

  // Posts go on for one more try. That leaves them to wait only while their own modes are cleared.
  turns.in_turn(
    admit(call),
    save.place(),
    turn => loop {
      admitted = admit(call)
      turn.keep_during(admitted, () => save.clear(admitted.as_builder(), edit clearances))
      if commit<A>(call, key, save, seen, clearances) is some(reply) { return reply }
      turn.hold_posts(admit(call))
    },
  )
}

// Returns none, and changes nothing, if a mode still needs a search.
fn commit<A: record of Input>(
  call: Call<SignedIn<Text>>,
  key: repeats.Key?,
  save: Save,
  seen: last_change.Seen,
  clearances: Clearances,
) -> Response? {
  verbs.change_once<http.Router<Text>, Engineer, A, (), NotVerified>(
    call,
    key,
    :optional,
    (engineer, tx) => save.write(edit tx, engineer, seen, clearances),
  ) catch NotVerified(_) {
    none
  }
}

fn Save.item(self) -> last_change.Item {
  match self {
    :chip(name, _) => last_change.Item { kind: :chip, name }
    :board(name, _) => last_change.Item { kind: :board, name }
  }
}

fn Save.place(self) -> turns.Place {
  match self {
    :chip(name, _) => turns.Place { chip: name, board: none }
    :board(name, board) => turns.Place { chip: board.chip, board: name }
  }
}

fn Save.clear(self, builder: Builder, edit clearances: Clearances) {
  match self {
    :chip(name, chip) => saved_modes.clear_chip(builder, name, chip, edit clearances)
    :board(_, board) => saved_modes.clear_board(builder, board, edit clearances)
  }
}

fn Save.write(
  self,
  edit tx: Tx,
  engineer: Engineer,
  seen: last_change.Seen,
  clearances: Clearances,
) {
  last_change.record_save(edit tx, engineer, seen)
  match self {
    :chip(name, chip) => chips.write(edit tx, engineer, name, chip, clearances)
    :board(name, board) => boards.write(edit tx, engineer, name, board, clearances)
  }
}

// An Engineer stops working if their role changes, so they're admitted again after a search.
fn admit(call: Call<SignedIn<Text>>) -> Engineer {
  db.snapshot(tx => Engineer.admit(call.verified(), call.inputs<access.InTeam>(), edit tx))
}

// A method and a path. It doesn't compile unless each `:name` is the team or one of the inputs, A.
pub type Route<A> { planned: read http.Planned<http.Writes, SignedIn<Text>> }

pub Route<A: record of Input> is FromLiteral<()> {
  fn plan(pieces: [Str], _known: [type_parts.Nothing?]) -> http.Planned<http.Writes, SignedIn<Text>>
      fails type_parts.Refused {
    http.plan<http.Writes, Text, SignedIn<Text>>(
      pieces[0],
      Engineer.checks,
      http.taken_by<A>,
      http.taken_by<access.InTeam>,
    )
  }

  fn fill(plan: http.Planned<http.Writes, SignedIn<Text>>, .._holes: ()) -> Route<A> {
    Route { planned: plan }
  }
}
