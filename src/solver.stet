// Solves one target for one chip.
import ./blanking { Limits, keeps_limits, shares_spare_length }
import ./search { Frame, Span, Totals, block_pixels }
import ./timing { Chip, Ratio, Target, Timing, has_smaller_error, is_rounded_up_error }

// It uses no port, so its answer depends on nothing but the chip and the target.
pub fn solve(chip: Chip, target: Target) -> Timing uses nothing {
  claim never panics
  claim terminates
  claim is_admissible(result, chip, target)

  // The total leaves room for the picture and all of the blanking.
  spec across = chip.minimums.horizontal
  claim result.horizontal.total
    >= target.width + across.front_porch + across.sync + across.back_porch

  claim shares_spare_length(result.horizontal, Limits { minimums: chip.minimums.horizontal })
  claim shares_spare_length(result.vertical, Limits { minimums: chip.minimums.vertical })

  // The refresh is exact, and the error is never understated.
  claim result.refresh_hz.numerator == chip.reference_hz
  claim result.refresh_hz.denominator == ticks_per_frame(result)
  claim is_rounded_up_error(result.error_millihertz, result.refresh_hz, target.refresh_hz)

  // No other admissible choice has a strictly smaller error.
  claim every rival: Timing {
    if is_admissible(rival, chip, target) {
      not has_smaller_error(
        chip.reference_hz,
        ticks_per_frame(rival),
        ticks_per_frame(result),
        target.refresh_hz,
      )
    }
  }

  // Of those whose error is just as small, none is preferred to this one.
  claim every rival: Timing {
    if is_admissible(rival, chip, target)
        and not has_smaller_error(
          chip.reference_hz,
          ticks_per_frame(result),
          ticks_per_frame(rival),
          target.refresh_hz,
        ) {
      not is_preferred(rival, result)
    }
  }

  horizontal = Limits { minimums: chip.minimums.horizontal }
  vertical = Limits { minimums: chip.minimums.vertical }
  pixels = horizontal.totals(target.width) else panic("there are no maximums")
  lines = vertical.totals(target.height) else panic("there are no maximums")
  totals = Totals {
    blocks: Span { least: pixels.least.ceil_div(block_pixels) },
    lines: Span { least: lines.least },
  }

  frame = search.best_frame(chip.reference_hz, chip.dividers, totals, target.refresh_hz)
  prove every rival: Timing {
    if is_admissible(rival, chip, target) {
      search.is_allowed(frame_of(rival), chip.dividers, totals)
        and search.ticks_of(frame_of(rival)) == ticks_per_frame(rival)
    }
  }

  refresh_hz = Ratio { numerator: chip.reference_hz, denominator: frame.ticks() }
  Timing {
    divider: frame.divider,
    horizontal: horizontal.fill(target.width, frame.blocks * block_pixels),
    vertical: vertical.fill(target.height, frame.lines),
    refresh_hz,
    error_millihertz: timing.error_millihertz(refresh_hz, target.refresh_hz),
  }
}

// The rules leave no choice open, so a table's order and its repeats make no difference.
pub proof fn same_table_gives_same_timing(chip: Chip, other: Chip, target: Target) {
  require chip.reference_hz == other.reference_hz, chip.minimums == other.minimums
  require timing.has_same_entries(chip.dividers, other.dividers)
  claim solve(chip, target) == solve(other, target)
}

spec fn is_admissible(choice: Timing, chip: Chip, target: Target) -> Bool {
  (any divider in chip.dividers { divider == choice.divider })
    and choice.horizontal.total % 8 == 0
    and keeps_limits(choice.horizontal, target.width, Limits { minimums: chip.minimums.horizontal })
    and keeps_limits(choice.vertical, target.height, Limits { minimums: chip.minimums.vertical })
}

// A tie goes to the faster refresh, then the larger divider, then the fewer lines.
spec fn is_preferred(choice: Timing, other: Timing) -> Bool {
  if ticks_per_frame(choice) != ticks_per_frame(other) {
    ticks_per_frame(choice) < ticks_per_frame(other)
  } else if choice.divider != other.divider {
    choice.divider > other.divider
  } else {
    choice.vertical.total < other.vertical.total
  }
}

spec fn ticks_per_frame(choice: Timing) -> Int {
  choice.divider * choice.horizontal.total * choice.vertical.total
}

spec fn frame_of(choice: Timing) -> Frame {
  Frame {
    divider: choice.divider,
    blocks: choice.horizontal.total / 8,
    lines: choice.vertical.total,
  }
}
