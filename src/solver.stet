// Solves one target for one chip.
import ./search { Least, block_pixels }
import ./timing { Chip, Ratio, Target, Timing }

pub fn solve(chip: Chip, target: Target) -> Timing {
  (horizontal, vertical) = (chip.minimums.horizontal, chip.minimums.vertical)
  least = Least {
    blocks: horizontal.least_total(target.width).ceil_div(block_pixels),
    lines: vertical.least_total(target.height),
  }

  frame = search.best_frame(chip.reference_hz, chip.dividers, least, target.refresh_hz)
  refresh_hz = Ratio { numerator: chip.reference_hz, denominator: frame.ticks() }
  Timing {
    divider: frame.divider,
    horizontal: horizontal.fill(target.width, frame.blocks * block_pixels),
    vertical: vertical.fill(target.height, frame.lines),
    refresh_hz,
    error_millihertz: timing.error_millihertz(refresh_hz, target.refresh_hz),
  }
}
