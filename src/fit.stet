// Which timings are admissible for a board, and whether any is. This needs no search, since the
// divider and the two totals are limited separately.
import ./blanking { Limits, keeps_limits }
import ./search { Totals, block_pixels }
import ./timing { Axis, Divider, Dividers, Hardware, Target, Timing }

// Why no timing is admissible. If several apply, it's the first.
pub type Misfit = no_clock | no_horizontal_fit | no_vertical_fit

// Any of these dividers is admissible with any of these totals.
pub data Choices { dividers: Dividers, totals: Totals }

pub fn choices(hardware: Hardware, target: Target) -> Choices {
  claim if misfit_of(hardware, target) is some(misfit) { fails misfit } else { succeeds }

  dividers = Dividers.of(hardware.chip.dividers.filter(divider => is_in_range(hardware, divider)))
    else fail Misfit.no_clock
  pixels = horizontal(hardware).totals(target.width) else fail Misfit.no_horizontal_fit
  blocks = pixels.over(block_pixels) else fail Misfit.no_horizontal_fit
  spec narrowest = horizontal(hardware).fill(target.width, blocks.least * block_pixels)
  prove is_admissible_across(narrowest, hardware, target)

  lines = vertical(hardware).totals(target.height) else fail Misfit.no_vertical_fit
  prove is_admissible_down(vertical(hardware).fill(target.height, lines.least), hardware, target)

  Choices { dividers, totals: Totals { blocks, lines } }
}

pub fn fits(hardware: Hardware, target: Target) -> Bool {
  claim result == (misfit_of(hardware, target) is none)

  _ = choices(hardware, target) catch _ { return false }
  true
}

// A smaller picture fits too, at any refresh, so long as it's narrower by a multiple of eight. Any
// other width may have no such total within reach of its porches.
pub proof fn smaller_fits(hardware: Hardware, largest: Target, target: Target) {
  require fits(hardware, largest)
  require target.width <= largest.width, target.width % 8 == largest.width % 8
  require target.height <= largest.height
  claim fits(hardware, target)
}

fn is_in_range(hardware: Hardware, divider: Divider) -> Bool {
  (reference_hz, range) = (hardware.chip.reference_hz, hardware.pixel_clock_hz)
  if range?.min is some(slowest) and reference_hz < slowest * divider { return false }
  if range?.max is some(fastest) and reference_hz > fastest * divider { return false }
  true
}

pub fn horizontal(hardware: Hardware) -> Limits {
  Limits {
    minimums: hardware.chip.minimums.horizontal,
    of_chip: hardware.chip.maximums?.horizontal,
    of_board: hardware.maximums?.horizontal,
  }
}

pub fn vertical(hardware: Hardware) -> Limits {
  Limits {
    minimums: hardware.chip.minimums.vertical,
    of_chip: hardware.chip.maximums?.vertical,
    of_board: hardware.maximums?.vertical,
  }
}

// ## The rules, in the spec's words

pub spec fn is_admissible(choice: Timing, hardware: Hardware, target: Target) -> Bool {
  (any divider in hardware.chip.dividers { divider == choice.divider })
    and has_clock_in_range(choice.divider, hardware)
    and is_admissible_across(choice.horizontal, hardware, target)
    and is_admissible_down(choice.vertical, hardware, target)
}

// The exact clock is the reference over the divider, so both sides are multiplied by the divider.
pub spec fn has_clock_in_range(divider: Int, hardware: Hardware) -> Bool {
  reference_hz = hardware.chip.reference_hz
  (if hardware.pixel_clock_hz?.min is some(hz) { hz * divider <= reference_hz })
    and (if hardware.pixel_clock_hz?.max is some(hz) { reference_hz <= hz * divider })
}

spec fn is_admissible_across(axis: Axis, hardware: Hardware, target: Target) -> Bool {
  axis.total % 8 == 0 and keeps_limits(axis, target.width, limits_across(hardware))
}

spec fn is_admissible_down(axis: Axis, hardware: Hardware, target: Target) -> Bool {
  keeps_limits(axis, target.height, limits_down(hardware))
}

pub spec fn limits_across(hardware: Hardware) -> Limits {
  Limits {
    minimums: hardware.chip.minimums.horizontal,
    of_chip: hardware.chip.maximums?.horizontal,
    of_board: hardware.maximums?.horizontal,
  }
}

pub spec fn limits_down(hardware: Hardware) -> Limits {
  Limits {
    minimums: hardware.chip.minimums.vertical,
    of_chip: hardware.chip.maximums?.vertical,
    of_board: hardware.maximums?.vertical,
  }
}

pub spec fn misfit_of(hardware: Hardware, target: Target) -> Misfit? {
  if not any divider in hardware.chip.dividers { has_clock_in_range(divider, hardware) } {
    :no_clock
  } else if not any axis: Axis { is_admissible_across(axis, hardware, target) } {
    :no_horizontal_fit
  } else if not any axis: Axis { is_admissible_down(axis, hardware, target) } {
    :no_vertical_fit
  } else {
    none
  }
}
