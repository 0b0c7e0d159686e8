// The reply to a save that would leave a saved mode with no timing.
import error
import json
import server/http
import ./timing { Target }

pub fn refusal(board: Str, target: Target) -> error.Error {
  hz = target.refresh_hz.text().without_trailing_zeros()
  error.with_sentence(
    error.conflict(code: "mode_would_not_fit"),
    `The mode {mode} on the board {board} would no longer fit. Delete it first.`,
    [("mode", "{target.width}x{target.height} at {hz} Hz"), ("board", board)],
  )
}

// An error's own message is logged, so it can't have a board's name. This sends the sentence that
// does. Routes that may give that refusal go in a group with these errors.
pub fn errors(_: http.Request, e: error.Error) -> http.Response {
  if e.client_code() != "mode_would_not_fit" { fail e }

  (sentence, values) = e.sentence() else panic("that refusal has one")
  var message = sentence
  for (name, value) in values { message = message.replace("\{{name}\}", value) }
  http.json(e.status, json.object().put("error", message).put("code", e.client_code()).finish())
}
