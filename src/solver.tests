import random
import ./fit { Misfit }
import ./timing {
  Axis, AxisMaximums, AxisMinimums, ClockRange, Dividers, Maximums, Minimums, ReferenceHz,
  Thousandths,
}

// A board with no limits of its own.
fn bare_board(
  reference_hz: ReferenceHz,
  dividers: Dividers,
  each_minimum: timing.Length,
) -> Hardware {
  axis = AxisMinimums { front_porch: each_minimum, sync: each_minimum, back_porch: each_minimum }
  minimums = Minimums { horizontal: axis, vertical: axis }
  Hardware { chip: Chip { reference_hz, dividers, minimums } }
}

// The divider, the horizontal total and the vertical total.
type Choice = (Int, Int, Int)

fn choice_in(found: Timing) -> Choice {
  (found.divider, found.horizontal.total, found.vertical.total)
}

test "1080p60 gets its standard totals from a standard clock" {
  found = solve(bare_board(594_000_000, [4, 8, 22], 4), Target {
    width: 1920,
    height: 1080,
    refresh_hz: 60,
  })

  expect found == Timing {
    divider: 4,
    horizontal: Axis { active: 1920, front_porch: 138, sync: 4, back_porch: 138, total: 2200 },
    vertical: Axis { active: 1080, front_porch: 20, sync: 4, back_porch: 21, total: 1125 },
    refresh_hz: Ratio { numerator: 594_000_000, denominator: 9_900_000 },
    error_millihertz: 0,
  }
}

test "a chip that's too slow gives its fastest timing, with the whole error" {
  found =
    solve(bare_board(1_000_000, [2, 1], 0), Target { width: 995, height: 100, refresh_hz: 60 })
  expect choice_in(found) == (1, 1000, 100) and found.error_millihertz == 50_000
}

test "the nearest refresh wins, and not the nearest frame length" {
  // The ideal is 11 ticks. 8 is nearer to that than 16, but 13.75 Hz is further from 10 than 6.875.
  found = solve(bare_board(110, [1], 0), Target { width: 8, height: 1, refresh_hz: 10 })
  expect found.refresh_hz.denominator == 16 and found.error_millihertz == 3_125
}

test "a tie goes to the faster refresh, then the slower clock, then the fewer lines" {
  expect choice_in(solve(bare_board(64, [1], 0), Target { width: 8, height: 1, refresh_hz: 6 }))
    == (1, 8, 1)

  target = Target { width: 8, height: 1, refresh_hz: 1 }
  expect choice_in(solve(bare_board(96, each([1, 2], [2, 1]), 0), target)) == (2, 48, 1)
}

test "the ends of every range are solved" {
  size = each(1, 65_535)
  bare = bare_board(each(1, 10_000_000_000), [each(1, 65_535)], each(0, 65_535))
  found = solve(bare, Target { width: size, height: size, refresh_hz: each(1, 10_000) })
  expect found.horizontal.total % 8 == 0 and found.horizontal.total >= size
}

// ## A plain model
// This tries every pair of totals, up to the first in each direction whose refresh is too low.

fn plain_choice(chip: Chip, target: Target) -> Choice {
  (across, down) = (chip.minimums.horizontal, chip.minimums.vertical)
  least_width = target.width + across.front_porch + across.sync + across.back_porch
  least_height = target.height + down.front_porch + down.sync + down.back_porch

  var choices = List<Choice>()
  for divider in chip.dividers {
    var width = least_width
    while width % 8 != 0 { width += 1 }
    loop {
      var height = least_height
      choices.push((divider, width, height))
      if plain_error(chip, target, (divider, width, height)).numerator < 0 { break }
      while plain_error(chip, target, (divider, width, height)).numerator >= 0 {
        height += 1
        choices.push((divider, width, height))
      }

      width += 8
    }
  }

  plain_best(chip, target, choices)
}

fn plain_best(chip: Chip, target: Target, choices: [Choice]) -> Choice {
  var best = choices[0]
  for choice in choices {
    (new, kept) = (plain_error(chip, target, choice), plain_error(chip, target, best))
    new_rank = (new.numerator.abs() * kept.denominator, new.denominator, -choice.0, choice.2)
    kept_rank = (kept.numerator.abs() * new.denominator, kept.denominator, -best.0, best.2)
    if new_rank < kept_rank { best = choice }
  }

  best
}

// The refresh less the target, in millihertz.
fn plain_error(chip: Chip, target: Target, choice: Choice) -> Ratio {
  denominator = choice.0 * choice.1 * choice.2
  Ratio {
    numerator: chip.reference_hz * 1_000 - target.refresh_hz.units * denominator,
    denominator,
  }
}

type SmallReference = Int where 1 <= it <= 40_000
type SmallDivider = Int where 1 <= it <= 12
type SmallLength = Int where 0 <= it <= 5
type SmallSize = Int where 1 <= it <= 30
type SmallMillihertz = Int where 1_000 <= it <= 20_000

test "the solver agrees with trying everything" (
  reference_hz: SmallReference,
  dividers: [SmallDivider; 3],
  lengths: [SmallLength; 6],
  size: (SmallSize, SmallSize),
  millihertz: SmallMillihertz,
) {
  minimums = Minimums {
    horizontal: AxisMinimums { front_porch: lengths[0], sync: lengths[1], back_porch: lengths[2] },
    vertical: AxisMinimums { front_porch: lengths[3], sync: lengths[4], back_porch: lengths[5] },
  }

  chip = Chip { reference_hz, dividers: [dividers[0], dividers[1], dividers[2]], minimums }
  target = Target { width: size.0, height: size.1, refresh_hz: Thousandths.units(millihertz) }
  expect choice_in(solve(Hardware { chip }, target)) == plain_choice(chip, target)
}

test "the solver agrees with trying everything, for each small reference" {
  target = Target { width: each(1, 9, 40), height: each(1, 2, 7), refresh_hz: each(1, 1.5) }
  for reference_hz in 1..=600 {
    bare = bare_board(reference_hz, [3, 2], 0)
    expect choice_in(solve(bare, target)) == plain_choice(bare.chip, target)
  }
}

test "the solver agrees with trying everything, for real panels" {
  bare = bare_board(297_000_000, [2, 3, 4, 5, 7, 9, 11], 6)
  target = each(
    Target { width: 1366, height: 768, refresh_hz: 59.94 },
    Target { width: 480, height: 1920, refresh_hz: 75 },
    Target { width: 1921, height: 517, refresh_hz: 119.88 },
  )
  expect choice_in(solve(bare, target)) == plain_choice(bare.chip, target)
}

// ## A plain model of limits
// This hands out an axis's spare length one unit at a time, for as long as something can take it.

fn allows(maximums: [AxisMaximums], axis: Axis) -> Bool {
  maximums.all(
    most => axis.front_porch <= (most.front_porch else axis.front_porch)
      and axis.sync <= (most.sync else axis.sync)
      and axis.back_porch <= (most.back_porch else axis.back_porch)
      and axis.total <= (most.total else axis.total)
  )
}

// Returns the axis for each total that's allowed. A maximum has to end them.
fn plain_axes(active: Int, least: AxisMinimums, maximums: [AxisMaximums]) -> List<Axis> {
  AxisMinimums { front_porch, sync, back_porch } = least
  total = active + front_porch + sync + back_porch
  var next: List<Axis> = [Axis { active, front_porch, sync, back_porch, total }]
  var axes = List<Axis>()
  loop {
    axis = copy next.first_where(longer => allows(maximums, longer)) else return axes
    axes.push(axis)

    front = Axis { ..axis, front_porch: axis.front_porch + 1, total: axis.total + 1 }
    back = Axis { ..axis, back_porch: axis.back_porch + 1, total: axis.total + 1 }
    is_front_behind = axis.front_porch - front_porch < axis.back_porch - back_porch
    next = if is_front_behind { [front, back] } else { [back, front] }
    if maximums.any(most => most.sync is not none) {
      next.push(Axis { ..axis, sync: axis.sync + 1, total: axis.total + 1 })
    }
  }
}

type Outcome = solved(Int, Axis, Axis) | refused(Misfit)

fn outcome(hardware: Hardware, target: Target) -> Outcome {
  found = solve(hardware, target) catch misfit { return :refused(misfit) }
  :solved(found.divider, found.horizontal, found.vertical)
}

fn plain_outcome(hardware: Hardware, target: Target) -> Outcome {
  chip = hardware.chip
  dividers = chip.dividers.filter(divider => {
    (below, above) = (chip.reference_hz / divider, chip.reference_hz.ceil_div(divider))
    below >= (hardware.pixel_clock_hz?.min else below)
      and above <= (hardware.pixel_clock_hz?.max else above)
  })

  maximums = [chip.maximums, hardware.maximums]
  across = plain_axes(
    target.width,
    chip.minimums.horizontal,
    maximums.filter_map(m => m?.horizontal),
  ).filter(axis => axis.total % 8 == 0)
  down = plain_axes(target.height, chip.minimums.vertical, maximums.filter_map(m => m?.vertical))
  if dividers.is_empty() { return :refused(:no_clock) }
  if across.is_empty() { return :refused(:no_horizontal_fit) }
  if down.is_empty() { return :refused(:no_vertical_fit) }

  var choices = Map<Choice, Outcome>()
  for divider in dividers {
    for line in across {
      for frame in down {
        choices[(divider, line.total, frame.total)] = :solved(divider, line, frame)
      }
    }
  }

  choices.get(plain_best(chip, target, choices.keys())) else panic("it's one of them")
}

fn sometimes(edit rng: random.Rng, least: Int, most: Int) -> Int? {
  if rng.below(2) == 0 { none } else { least + rng.below(most - least + 1) }
}

fn some_maximums(edit rng: random.Rng, total: Int?) -> AxisMaximums {
  AxisMaximums {
    front_porch: sometimes(edit rng, 1, 14),
    sync: sometimes(edit rng, 1, 14),
    back_porch: sometimes(edit rng, 1, 14),
    total,
  }
}

// Generated limits would seldom leave anything admissible, so these are drawn near the minimums.
fn small_hardware(edit rng: random.Rng) -> Hardware {
  reference_hz = 1 + rng.below(40_000)
  dividers = List.filled_by(3, _ => timing.Divider(1 + rng.below(12)))
  clock = reference_hz / dividers[0]
  Hardware {
    chip: Chip {
      ..bare_board(reference_hz, dividers, rng.below(4)).chip,
      maximums: Maximums {
        horizontal: some_maximums(edit rng, sometimes(edit rng, 16, 80)),
        vertical: some_maximums(edit rng, sometimes(edit rng, 10, 60)),
      },
    },
    pixel_clock_hz: ClockRange {
      min: sometimes(edit rng, max(1, clock - 2), clock + 1),
      max: sometimes(edit rng, max(1, clock), clock + 4),
    },
    maximums: Maximums {
      horizontal: some_maximums(edit rng, 16 + rng.below(64)),
      vertical: some_maximums(edit rng, 10 + rng.below(50)),
    },
  }
}

test "the solver agrees with trying everything within the limits" {
  var rng = random.new(1), seen = Map<Misfit?, Int>()
  for _ in 0..5_000 {
    hardware = small_hardware(edit rng)
    target = Target {
      width: 1 + rng.below(20),
      height: 1 + rng.below(15),
      refresh_hz: Thousandths.units(1_000 + rng.below(19_000)),
    }

    expected = plain_outcome(hardware, target)
    expect outcome(hardware, target) == expected
    seen.increment(if expected is :refused(misfit) { misfit } else { none })
  }

  expect seen.size == 4 and seen.all((_, count) => count >= 200)
}
