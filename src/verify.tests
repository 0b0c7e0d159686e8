import ./timing { AxisMinimums, Chip, Minimums, ReferenceHz, TargetHz }

// At 8,000 Hz, it has exact timings for the targets that divide 1,000.
fn exact_board(reference_hz: ReferenceHz) -> Hardware {
  axis = AxisMinimums { front_porch: 0, sync: 0, back_porch: 0 }
  minimums = Minimums { horizontal: axis, vertical: axis }
  Hardware { chip: Chip { reference_hz, dividers: [1], minimums }, max_error_millihertz: 0 }
}

fn at_hz(refresh_hz: TargetHz) -> Target { Target { width: 8, height: 1, refresh_hz } }

test "only targets that have timings are verified" {
  expect by_search(exact_board(8_000), [at_hz(50), at_hz(60), at_hz(70)], none) fails NoTiming {
    target: at_hz(60),
  }
}

test "an earlier search covers neither a new target nor other hardware" {
  earlier = by_search(exact_board(8_000), [at_hz(50)], none)
  expect earlier.covers(exact_board(8_000), [at_hz(50)])
  expect not earlier.covers(exact_board(8_000), [at_hz(50), at_hz(100)])
  expect not earlier.covers(exact_board(16_000), [at_hz(50)])

  _ = by_search(exact_board(8_000), [at_hz(50), at_hz(100)], earlier)
  expect by_search(exact_board(8_000), [at_hz(50), at_hz(60)], earlier) fails NoTiming {
    target: at_hz(60),
  }

  expect by_search(exact_board(8_001), [at_hz(50)], earlier) fails NoTiming { target: at_hz(50) }
}
