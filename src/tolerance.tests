import json
import ./samples
import ./timing { Chip }

// README's chip and board.
fn kiosk(limit: MaxErrorMillihertz?) -> Hardware {
  hardware = json.decode<Hardware>(samples.lcd.replace(`"dc1"`, samples.dc1))
  Hardware { ..hardware, max_error_millihertz: limit }
}

test "a limit includes its end, whether the refresh is too fast or too slow" {
  (refresh_hz, error): (Thousandths, Thousandths) = each((60, 6.401), (75, 11_740.891))
  target = Target { width: 800, height: 480, refresh_hz }
  best = solve(kiosk(none), target)
  expect best.error_millihertz == error
  expect solve(kiosk(error), target) == best and solve(kiosk(10_000_000), target) == best
  expect solve(kiosk(error - 0.001), target) fails TooFar { error_millihertz: error }
}

test "a limit of 0 takes only an exact match" {
  target = Target { width: 800, height: 480, refresh_hz: 50 }
  expect solve(kiosk(0), target).error_millihertz == 0
  expect solve(kiosk(0), Target { ..target, refresh_hz: 50.001 }) fails TooFar { .. }
}

test "a mode that doesn't fit at all is refused for that" {
  expect solve(kiosk(0), Target {
    width: 1137,
    height: 480,
    refresh_hz: 60,
  }) fails Misfit.no_horizontal_fit
}

fn is_solved(hardware: Hardware, target: Target) -> Bool {
  _ = solve(hardware, target) catch _ { return false }
  true
}

test "the quick check agrees with solving, on both sides of the best error" (
  hardware: Hardware,
  target: Target,
) {
  for board in [
    hardware,
    Hardware { chip: Chip { ..hardware.chip, maximums: none } },
    kiosk(none),
  ] {
    expect has_timing(board, target) == is_solved(board, target)

    error = (solver.solve(board, target) catch _ { continue }).error_millihertz
    for limit in [error - 0.001, error, 10_000_000].filter_map(n => MaxErrorMillihertz.of(n)) {
      expect has_timing(Hardware { ..board, max_error_millihertz: limit }, target)
        == (limit >= error)
    }
  }
}

test "the quick check goes by the exact error, at each refresh of a real panel" {
  for hz in 20..=90 {
    target = Target { width: 800, height: 480, refresh_hz: Thousandths.units(hz * 1_000) }
    error = solve(kiosk(none), target).error_millihertz
    expect has_timing(kiosk(error), target)
    if error > 0 { expect not has_timing(kiosk(error - 0.001), target) }
  }
}
