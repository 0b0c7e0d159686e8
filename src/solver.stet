// Solves one target for one board.
import ./blanking { keeps_maximums, shares_spare_length }
import ./fit { is_admissible }
import ./search { Frame, block_pixels }
import ./timing { Chip, Hardware, Ratio, Target, Timing, has_smaller_error, is_rounded_up_error }

// It uses no port, so its answer depends on nothing but the hardware and the target.
pub fn solve(hardware: Hardware, target: Target) -> Timing uses nothing {
  claim never panics
  claim terminates
  claim if succeeds { is_admissible(result, hardware, target) }

  // It refuses only if nothing is admissible, and gives the first reason.
  claim if fails {
    every rival: Timing { not is_admissible(rival, hardware, target) }
  }

  claim if fit.misfit_of(hardware, target) is some(misfit) { fails misfit } else { succeeds }

  // The total leaves room for the picture and all of the blanking.
  spec across = hardware.chip.minimums.horizontal
  claim if succeeds {
    result.horizontal.total >= target.width + across.front_porch + across.sync + across.back_porch
  }

  // Neither the chip nor the panel is given more than it can take.
  claim if succeeds {
    fit.has_clock_in_range(result.divider, hardware)
      and keeps_maximums(result.horizontal, hardware.chip.maximums?.horizontal)
      and keeps_maximums(result.vertical, hardware.chip.maximums?.vertical)
      and keeps_maximums(result.horizontal, hardware.maximums?.horizontal)
      and keeps_maximums(result.vertical, hardware.maximums?.vertical)
  }

  claim if succeeds {
    shares_spare_length(result.horizontal, fit.limits_across(hardware))
      and shares_spare_length(result.vertical, fit.limits_down(hardware))
  }

  // The refresh is exact, and the error is never understated.
  claim if succeeds {
    result.refresh_hz.numerator == hardware.chip.reference_hz
      and result.refresh_hz.denominator == ticks_per_frame(result)
      and is_rounded_up_error(result.error_millihertz, result.refresh_hz, target.refresh_hz)
  }

  // No other admissible choice has a strictly smaller error.
  claim if succeeds {
    every rival: Timing {
      if is_admissible(rival, hardware, target) {
        not is_nearer(rival, result, hardware.chip, target)
      }
    }
  }

  // Of those whose error is just as small, none is preferred to this one.
  claim if succeeds {
    every rival: Timing {
      if is_admissible(rival, hardware, target)
          and not is_nearer(result, rival, hardware.chip, target) {
        not is_preferred(rival, result)
      }
    }
  }

  choices = fit.choices(hardware, target)
  reference_hz = hardware.chip.reference_hz
  frame = search.best_frame(reference_hz, choices.dividers, choices.totals, target.refresh_hz)
  prove every rival: Timing {
    if is_admissible(rival, hardware, target) {
      search.is_allowed(frame_of(rival), choices.dividers, choices.totals)
        and search.ticks_of(frame_of(rival)) == ticks_per_frame(rival)
    }
  }

  refresh_hz = Ratio { numerator: reference_hz, denominator: frame.ticks() }
  Timing {
    divider: frame.divider,
    horizontal: fit.horizontal(hardware).fill(target.width, frame.blocks * block_pixels),
    vertical: fit.vertical(hardware).fill(target.height, frame.lines),
    refresh_hz,
    error_millihertz: timing.error_millihertz(refresh_hz, target.refresh_hz),
  }
}

// The rules leave no choice open, so a table's order and its repeats make no difference.
pub proof fn same_table_gives_same_timing(one: Hardware, other: Hardware, target: Target) {
  require other == Hardware { ..one, chip: Chip { ..one.chip, dividers: other.chip.dividers } }
  require timing.has_same_entries(one.chip.dividers, other.chip.dividers)
  claim fit.misfit_of(one, target) == fit.misfit_of(other, target)
  claim if fit.misfit_of(one, target) is none { solve(one, target) == solve(other, target) }

  if fit.misfit_of(one, target) is none {
    (first, second) = (solve(one, target), solve(other, target))
    prove not is_preferred(first, second) and not is_preferred(second, first)
    prove first.divider == second.divider and first.vertical.total == second.vertical.total
    prove first.horizontal.total == second.horizontal.total
  }
}

// The limit on the error never changes which timing is best.
pub proof fn error_limit_changes_nothing(limited: Hardware, other: Hardware, target: Target) {
  require other == Hardware { ..limited, max_error_millihertz: other.max_error_millihertz }
  claim fit.misfit_of(limited, target) == fit.misfit_of(other, target)
  claim if fit.misfit_of(limited, target) is none { solve(limited, target) == solve(other, target) }
}

spec fn is_nearer(choice: Timing, other: Timing, chip: Chip, target: Target) -> Bool {
  (ticks, other_ticks) = (ticks_per_frame(choice), ticks_per_frame(other))
  has_smaller_error(chip.reference_hz, ticks, other_ticks, target.refresh_hz)
}

// A tie goes to the faster refresh, then the larger divider, then the fewer lines.
spec fn is_preferred(choice: Timing, other: Timing) -> Bool {
  if ticks_per_frame(choice) != ticks_per_frame(other) {
    ticks_per_frame(choice) < ticks_per_frame(other)
  } else if choice.divider != other.divider {
    choice.divider > other.divider
  } else {
    choice.vertical.total < other.vertical.total
  }
}

pub spec fn ticks_per_frame(choice: Timing) -> Int {
  choice.divider * choice.horizontal.total * choice.vertical.total
}

pub spec fn frame_of(choice: Timing) -> Frame {
  Frame {
    divider: choice.divider,
    blocks: choice.horizontal.total / 8,
    lines: choice.vertical.total,
  }
}
