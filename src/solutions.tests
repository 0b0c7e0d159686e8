import tasks
import ./solver

fn refusal_for(hardware: Hardware, target: Target) -> (Int, Text)? {
  _ = timing_for("displays", hardware, target) catch e { return (e.status, e.client_code()) }
  none
}

test "a remembered timing is the solver's own" (hardware: Hardware, targets: [Target; 2]) {
  for _ in 0..2 {
    for target in targets {
      solved = solver.solve(hardware, target) catch misfit {
        expect refusal_for(hardware, target) == (409, misfit.name)
        continue
      }

      if hardware.max_error_millihertz is some(limit) and solved.error_millihertz > limit {
        expect refusal_for(hardware, target) == (409, "error_too_large")
        continue
      }

      expect timing_for("displays", hardware, target) == solved
    }
  }
}

test "questions that differ in one number get their own timings, even when they're asked at once" {
  question = `{"team":"displays","hardware":{"chip":{"reference_hz":594000000,"dividers":[4],"minimums":{"horizontal":{"front_porch":88,"sync":44,"back_porch":48},"vertical":{"front_porch":3,"sync":5,"back_porch":6}}},"maximums":{}},"target":{"width":1920,"height":1080,"refresh_hz":60}}`
  changes = [
    ("594000000", "594000001"),
    ("[4]", "[3]"),
    (":88", ":98"),
    (":44", ":54"),
    (":48", ":58"),
    (":3,", ":13,"),
    (":5,", ":15,"),
    (":6}", ":16}"),
    (`"maximums":{}`, `"maximums":{"horizontal":{"total":2192}}`),
    (`"maximums":{}`, `"maximums":{"vertical":{"front_porch":10}}`),
    (`"minimums"`, `"maximums":{"vertical":{"back_porch":10}},"minimums"`),
    ("1920", "1921"),
    ("1080", "1081"),
    (":60", ":60.001"),
  ]
  first = json.decode<Question>(question)
  others = changes.map(((from, to)) => json.decode<Question>(question.replace(from, to)))
  solved = others.map(other => solver.solve(other.hardware, other.target))
  expect not solved.has(solver.solve(first.hardware, first.target))

  // Each is asked twice at once, so that callers share a search, and then again from the cache.
  _ = timing_for(first.team, first.hardware, first.target)
  asked = others + others
  for _ in 0..2 {
    answers = tasks.map_index(
      asked.size,
      i => timing_for(asked[i].team, asked[i].hardware, asked[i].target),
    )
    expect answers == solved + solved
  }
}
