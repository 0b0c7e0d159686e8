// Holds timings to a board's limit on the refresh error. The solver knows nothing of that limit.
import ./fit { Misfit }
import ./reach
import ./search { Frame, Span }
import ./solver { ticks_per_frame }
import ./timing {
  Hardware, MaxErrorMillihertz, ReferenceHz, Target, TargetHz, Thousandths, Timing, error_numerator,
}

// The best timing is this far from its target, which is more than the board allows.
pub data TooFar { error_millihertz: Thousandths }

// Returns the solver's timing, if that's near enough.
pub fn solve(hardware: Hardware, target: Target) -> Timing uses nothing {
  claim never panics
  claim terminates
  claim if succeeds { result == solver.solve(hardware, target) }
  claim if succeeds { is_near_enough(ticks_per_frame(result), hardware, target) }

  // It refuses only if no admissible timing is near enough, and the other reasons come first.
  claim succeeds == can_be_met(hardware, target)
  claim if fit.misfit_of(hardware, target) is some(misfit) {
    fails Misfit(reason) and reason == misfit
  } else {
    succeeds or fails TooFar { .. }
  }

  claim if fails TooFar { error_millihertz } {
    error_millihertz == solver.solve(hardware, target).error_millihertz
  }

  best = solver.solve(hardware, target)
  prove every rival: Timing {
    if fit.is_admissible(rival, hardware, target)
        and is_near_enough(ticks_per_frame(rival), hardware, target) {
      is_near_enough(ticks_per_frame(best), hardware, target)
    }
  } by {
    nearer_is_near_enough(ticks_per_frame(best), ticks_per_frame(rival), hardware, target)
  }

  // The error is rounded up to the limit's own three places, so this comparison is exact.
  if hardware.max_error_millihertz is some(limit) and best.error_millihertz > limit {
    fail TooFar { error_millihertz: best.error_millihertz }
  }

  best
}

// Says whether `solve` would succeed, in far less time.
pub fn has_timing(hardware: Hardware, target: Target) -> Bool {
  claim never panics
  claim result == can_be_met(hardware, target)

  choices = fit.choices(hardware, target) catch _ { return false }
  proof frames_are_timings(hardware, target)

  limit = hardware.max_error_millihertz else return true
  ticks = ticks_within(limit, hardware.chip.reference_hz, target.refresh_hz) else return false
  reach.find_frame(ticks, choices.dividers, choices.totals) is not none
}

// Returns how long a frame may last. If the limit is as large as the target, none is too long.
fn ticks_within(limit: MaxErrorMillihertz, reference_hz: ReferenceHz, target: TargetHz) -> Span? {
  claim if result is some(span) { span.least <= 1 << 40 }
  claim every ticks: Int {
    if ticks >= 1 {
      (result is some(span) and span.has(ticks)) == is_within(limit, reference_hz, ticks, target)
    }
  }

  // These are in microhertz.
  reference = reference_hz * 1_000_000
  fastest = target.units * 1_000 + limit.units
  slowest = target.units * 1_000 - limit.units

  least = reference.ceil_div(fastest)
  if slowest <= 0 { return Span { least } }
  if reference / slowest < least { none } else { Span { least, most: reference / slowest } }
}

proof fn nearer_is_near_enough(ticks: Int, other: Int, hardware: Hardware, target: Target) {
  claim if ticks >= 1
      and other >= 1
      and is_near_enough(other, hardware, target)
      and not timing.has_smaller_error(
        hardware.chip.reference_hz, other, ticks, target.refresh_hz,
      ) {
    is_near_enough(ticks, hardware, target)
  }
}

// The frames that may be chosen last just as long as the admissible timings do.
proof fn frames_are_timings(hardware: Hardware, target: Target) {
  require fit.misfit_of(hardware, target) is none

  spec choices = fit.choices(hardware, target)
  claim any choice: Timing { fit.is_admissible(choice, hardware, target) }
  claim every choice: Timing {
    if fit.is_admissible(choice, hardware, target) {
      search.is_allowed(solver.frame_of(choice), choices.dividers, choices.totals)
        and search.ticks_of(solver.frame_of(choice)) == ticks_per_frame(choice)
        and ticks_per_frame(choice) >= 1
    }
  }

  claim every frame: Frame {
    if search.is_allowed(frame, choices.dividers, choices.totals)
        and search.ticks_of(frame) <= 1 << 60 {
      any choice: Timing {
        fit.is_admissible(choice, hardware, target)
          and ticks_per_frame(choice) == search.ticks_of(frame)
      }
    }
  } by {
    if search.is_allowed(frame, choices.dividers, choices.totals)
        and search.ticks_of(frame) <= 1 << 60 {
      frame_is_timing(hardware, target, frame)
    }
  }

  prove fit.is_admissible(solver.solve(hardware, target), hardware, target)
}

proof fn frame_is_timing(hardware: Hardware, target: Target, frame: Frame) {
  require fit.misfit_of(hardware, target) is none

  spec choices = fit.choices(hardware, target)

  require search.is_allowed(frame, choices.dividers, choices.totals),
    search.ticks_of(frame) <= 1 << 60

  claim any choice: Timing {
    fit.is_admissible(choice, hardware, target)
      and ticks_per_frame(choice) == search.ticks_of(frame)
  }

  filled = Timing {
    ..solver.solve(hardware, target),
    divider: frame.divider,
    horizontal: fit.horizontal(hardware).fill(target.width, frame.blocks * 8),
    vertical: fit.vertical(hardware).fill(target.height, frame.lines),
  }

  prove fit.is_admissible(filled, hardware, target)
    and ticks_per_frame(filled) == search.ticks_of(frame)
}

// ## What it means to be within the limit

spec fn can_be_met(hardware: Hardware, target: Target) -> Bool {
  any choice: Timing {
    fit.is_admissible(choice, hardware, target)
      and is_near_enough(ticks_per_frame(choice), hardware, target)
  }
}

spec fn is_near_enough(ticks: Int, hardware: Hardware, target: Target) -> Bool {
  if hardware.max_error_millihertz is some(limit) {
    is_within(limit, hardware.chip.reference_hz, ticks, target.refresh_hz)
  }
}

// The exact error, either way, is at most the limit. Both sides are multiplied by `ticks`.
spec fn is_within(limit: Thousandths, reference_hz: Int, ticks: Int, target: TargetHz) -> Bool {
  error_numerator(reference_hz, ticks, target) * 1_000 <= limit.units * ticks
}
