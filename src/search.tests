// At 8,000 Hz and a target of 1 Hz, the ideal frame has 1,000 blocks × lines.
fn best_within(blocks: Span, lines: Span) -> (Int, Int) {
  frame = best_frame(8_000, [1], Totals { blocks, lines }, 1)
  (frame.blocks, frame.lines)
}

test "one total makes up for the other's maximum" {
  expect best_within(Span { least: 1 }, Span { least: 1 }) == (1_000, 1)
  expect best_within(Span { least: 1, most: 999 }, Span { least: 1 }) == (500, 2)
  expect best_within(Span { least: 3, most: 3 }, Span { least: 1 }) == (3, 333)
  expect best_within(Span { least: 1, most: 40 }, Span { least: 1, most: 25 }) == (40, 25)
}

test "if every frame is too short, the longest wins" {
  expect best_within(Span { least: 1, most: 9 }, Span { least: 2, most: 50 }) == (9, 50)
}

test "if every frame is too long, the shortest wins" {
  expect best_within(Span { least: 40, most: 45 }, Span { least: 30, most: 35 }) == (40, 30)
}
