// Holds timings to a board's limit on the refresh error. The solver knows nothing of that limit.
import ./solver
import ./timing { Hardware, Target, Thousandths, Timing }

// The best timing is this far from its target, which is more than the board allows.
pub data TooFar { error_millihertz: Thousandths }

// Returns the solver's timing, if that's near enough.
pub fn solve(hardware: Hardware, target: Target) -> Timing uses nothing {
  best = solver.solve(hardware, target)

  // The error is rounded up to the limit's own three places, so this comparison is exact.
  if hardware.max_error_millihertz is some(limit) and best.error_millihertz > limit {
    fail TooFar { error_millihertz: best.error_millihertz }
  }

  best
}
