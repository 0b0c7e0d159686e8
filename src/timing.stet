// What the solver is given and what it answers with, and the arithmetic of one timing.
import json { Json }
import sql { Row }

// ## The question
// The upper limits here are far beyond any real panel's. They bound the time that a search takes.

pub type ReferenceHz = Int where 1 <= it <= 10_000_000_000
pub type ClockHz = Int where 1 <= it <= 10_000_000_000
pub type Divider = Int where 1 <= it <= 65_535
pub type Dividers = List<Divider> where 1 <= it.size <= 256

// Pixels on the horizontal axis, and lines on the vertical one.
pub type Length = Int where 0 <= it <= 65_535
pub type ActiveLength = Int where 1 <= it <= 65_535
pub type TotalLength = Int where 1 <= it <= 65_535

pub type Thousandths = Decimal(3)
pub type TargetHz = Thousandths where 1 <= it <= 10_000
pub type MaxErrorMillihertz = Thousandths where 0 <= it <= 10_000_000

pub data AxisMinimums is Json { front_porch: Length, sync: Length, back_porch: Length }
pub data Minimums is Json { horizontal: AxisMinimums, vertical: AxisMinimums }

pub data AxisMaximums is Json {
  front_porch: Length? = none,
  sync: Length? = none,
  back_porch: Length? = none,
  total: TotalLength? = none,
}

pub data Maximums is Json { horizontal: AxisMaximums? = none, vertical: AxisMaximums? = none }
pub data ClockRange is Json { min: ClockHz? = none, max: ClockHz? = none }

// Each divider gives one pixel clock, which is the reference divided by it.
pub data Chip is Json {
  reference_hz: ReferenceHz,
  dividers: Dividers,
  minimums: Minimums,
  maximums: Maximums? = none,
}

// A board's chip, and the board's own limits.
pub data Hardware is Json {
  chip: Chip,
  pixel_clock_hz: ClockRange? = none,
  maximums: Maximums? = none,
  max_error_millihertz: MaxErrorMillihertz? = none,
}

pub data Target is Json, Row { width: ActiveLength, height: ActiveLength, refresh_hz: TargetHz }

// ## The answer

pub data Axis is Json { active: Int, front_porch: Int, sync: Int, back_porch: Int, total: Int }
pub data Ratio is Json { numerator: Int, denominator: Int }

pub data Timing is Json {
  divider: Int,
  horizontal: Axis,
  vertical: Axis,
  refresh_hz: Ratio,
  error_millihertz: Thousandths,
}

// Returns how far the refresh is from the target. It's rounded up, so only an exact match has 0.
pub fn error_millihertz(refresh_hz: Ratio, target: TargetHz) -> Thousandths {
  require 1 <= refresh_hz.numerator <= 10_000_000_000, refresh_hz.denominator >= 1
  claim is_rounded_up_error(result, refresh_hz, target)

  actual = refresh_hz.numerator * 1_000_000
  wanted = target.units * 1_000
  above = actual.ceil_div(refresh_hz.denominator) - wanted
  below = wanted - actual / refresh_hz.denominator
  Thousandths.units(max(above, below))
}

// ## The rules, in the spec's words

pub spec fn has_same_entries(dividers: [Divider], others: [Divider]) -> Bool {
  (every divider in dividers { others.has(divider) })
    and every other in others { dividers.has(other) }
}

// The exact error in millihertz is this, divided by the refresh's denominator.
pub spec fn error_numerator(numerator: Int, denominator: Int, target: TargetHz) -> Int {
  difference = numerator * 1_000 - target.units * denominator
  max(difference, -difference)
}

// The error is at least the exact one, and less than a thousandth of a millihertz above it.
pub spec fn is_rounded_up_error(error: Thousandths, refresh_hz: Ratio, target: TargetHz) -> Bool {
  exact = error_numerator(refresh_hz.numerator, refresh_hz.denominator, target) * 1_000
  (error.units - 1) * refresh_hz.denominator < exact <= error.units * refresh_hz.denominator
}

// Whether a refresh of reference_hz / ticks is strictly nearer to the target than one of
// reference_hz / other_ticks. Both errors are multiplied by both denominators.
pub spec fn has_smaller_error(
  reference_hz: Int,
  ticks: Int,
  other_ticks: Int,
  target: TargetHz,
) -> Bool {
  error_numerator(reference_hz, ticks, target) * other_ticks
    < error_numerator(reference_hz, other_ticks, target) * ticks
}
