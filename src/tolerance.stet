// Holds timings to a board's limit on the refresh error. The solver knows nothing of that limit.
import ./fit
import ./reach
import ./search { Span }
import ./solver
import ./timing { Hardware, MaxErrorMillihertz, ReferenceHz, Target, TargetHz, Thousandths, Timing }

// The best timing is this far from its target, which is more than the board allows.
pub data TooFar { error_millihertz: Thousandths }

// Returns the solver's timing, if that's near enough.
pub fn solve(hardware: Hardware, target: Target) -> Timing uses nothing {
  best = solver.solve(hardware, target)

  // The error is rounded up to the limit's own three places, so this comparison is exact.
  if hardware.max_error_millihertz is some(limit) and best.error_millihertz > limit {
    fail TooFar { error_millihertz: best.error_millihertz }
  }

  best
}

// Says whether `solve` would succeed, in far less time.
pub fn has_timing(hardware: Hardware, target: Target) -> Bool {
  choices = fit.choices(hardware, target) catch _ { return false }
  limit = hardware.max_error_millihertz else return true
  ticks = ticks_within(limit, hardware.chip.reference_hz, target.refresh_hz) else return false
  reach.has_frame(ticks, choices.dividers, choices.totals)
}

// Returns how long a frame may last. If the limit is as large as the target, none is too long.
fn ticks_within(limit: MaxErrorMillihertz, reference_hz: ReferenceHz, target: TargetHz) -> Span? {
  // These are in microhertz.
  reference = reference_hz * 1_000_000
  fastest = target.units * 1_000 + limit.units
  slowest = target.units * 1_000 - limit.units

  least = reference.ceil_div(fastest)
  if slowest <= 0 { return Span { least } }
  if reference / slowest < least { none } else { Span { least, most: reference / slowest } }
}
