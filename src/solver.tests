import ./timing { Axis, AxisMinimums, Dividers, Minimums, ReferenceHz, Thousandths }

fn chip_with(reference_hz: ReferenceHz, dividers: Dividers, each_minimum: timing.Length) -> Chip {
  axis = AxisMinimums { front_porch: each_minimum, sync: each_minimum, back_porch: each_minimum }
  Chip { reference_hz, dividers, minimums: Minimums { horizontal: axis, vertical: axis } }
}

// The divider, the horizontal total and the vertical total.
type Choice = (Int, Int, Int)

fn choice_in(found: Timing) -> Choice {
  (found.divider, found.horizontal.total, found.vertical.total)
}

test "1080p60 gets its standard totals from a standard clock" {
  found = solve(chip_with(594_000_000, [4, 8, 22], 4), Target {
    width: 1920,
    height: 1080,
    refresh_hz: 60,
  })

  expect found == Timing {
    divider: 4,
    horizontal: Axis { active: 1920, front_porch: 138, sync: 4, back_porch: 138, total: 2200 },
    vertical: Axis { active: 1080, front_porch: 20, sync: 4, back_porch: 21, total: 1125 },
    refresh_hz: Ratio { numerator: 594_000_000, denominator: 9_900_000 },
    error_millihertz: 0,
  }
}

test "a chip that's too slow gives its fastest timing, with the whole error" {
  found = solve(chip_with(1_000_000, [2, 1], 0), Target { width: 995, height: 100, refresh_hz: 60 })
  expect choice_in(found) == (1, 1000, 100) and found.error_millihertz == 50_000
}

test "the nearest refresh wins, and not the nearest frame length" {
  // The ideal is 11 ticks. 8 is nearer to that than 16, but 13.75 Hz is further from 10 than 6.875.
  found = solve(chip_with(110, [1], 0), Target { width: 8, height: 1, refresh_hz: 10 })
  expect found.refresh_hz.denominator == 16 and found.error_millihertz == 3_125
}

test "a tie goes to the faster refresh, then the slower clock, then the fewer lines" {
  expect choice_in(solve(chip_with(64, [1], 0), Target { width: 8, height: 1, refresh_hz: 6 }))
    == (1, 8, 1)

  target = Target { width: 8, height: 1, refresh_hz: 1 }
  expect choice_in(solve(chip_with(96, each([1, 2], [2, 1]), 0), target)) == (2, 48, 1)
}

test "the ends of every range are solved" {
  size = each(1, 65_535)
  chip = chip_with(each(1, 10_000_000_000), [each(1, 65_535)], each(0, 65_535))
  found = solve(chip, Target { width: size, height: size, refresh_hz: each(1, 10_000) })
  expect found.horizontal.total % 8 == 0 and found.horizontal.total >= size
}

// ## A plain model
// This tries every pair of totals, up to the first in each direction whose refresh is too low.

fn plain_choice(chip: Chip, target: Target) -> Choice {
  (across, down) = (chip.minimums.horizontal, chip.minimums.vertical)
  least_width = target.width + across.front_porch + across.sync + across.back_porch
  least_height = target.height + down.front_porch + down.sync + down.back_porch

  var choices = List<Choice>()
  for divider in chip.dividers {
    var width = least_width
    while width % 8 != 0 { width += 1 }
    loop {
      var height = least_height
      choices.push((divider, width, height))
      if plain_error(chip, target, (divider, width, height)).numerator < 0 { break }
      while plain_error(chip, target, (divider, width, height)).numerator >= 0 {
        height += 1
        choices.push((divider, width, height))
      }

      width += 8
    }
  }

  var best = choices[0]
  for choice in choices {
    (new, kept) = (plain_error(chip, target, choice), plain_error(chip, target, best))
    new_rank = (new.numerator.abs() * kept.denominator, new.denominator, -choice.0, choice.2)
    kept_rank = (kept.numerator.abs() * new.denominator, kept.denominator, -best.0, best.2)
    if new_rank < kept_rank { best = choice }
  }

  best
}

// The refresh less the target, in millihertz.
fn plain_error(chip: Chip, target: Target, choice: Choice) -> Ratio {
  denominator = choice.0 * choice.1 * choice.2
  Ratio {
    numerator: chip.reference_hz * 1_000 - target.refresh_hz.units * denominator,
    denominator,
  }
}

type SmallReference = Int where 1 <= it <= 40_000
type SmallDivider = Int where 1 <= it <= 12
type SmallLength = Int where 0 <= it <= 5
type SmallSize = Int where 1 <= it <= 30
type SmallMillihertz = Int where 1_000 <= it <= 20_000

test "the solver agrees with trying everything" (
  reference_hz: SmallReference,
  dividers: [SmallDivider; 3],
  lengths: [SmallLength; 6],
  size: (SmallSize, SmallSize),
  millihertz: SmallMillihertz,
) {
  minimums = Minimums {
    horizontal: AxisMinimums { front_porch: lengths[0], sync: lengths[1], back_porch: lengths[2] },
    vertical: AxisMinimums { front_porch: lengths[3], sync: lengths[4], back_porch: lengths[5] },
  }

  chip = Chip { reference_hz, dividers: [dividers[0], dividers[1], dividers[2]], minimums }
  target = Target { width: size.0, height: size.1, refresh_hz: Thousandths.units(millihertz) }
  expect choice_in(solve(chip, target)) == plain_choice(chip, target)
}

test "the solver agrees with trying everything, for each small reference" {
  target = Target { width: each(1, 9, 40), height: each(1, 2, 7), refresh_hz: each(1, 1.5) }
  for reference_hz in 1..=600 {
    chip = chip_with(reference_hz, [3, 2], 0)
    expect choice_in(solve(chip, target)) == plain_choice(chip, target)
  }
}

test "the solver agrees with trying everything, for real panels" {
  chip = chip_with(297_000_000, [2, 3, 4, 5, 7, 9, 11], 6)
  target = each(
    Target { width: 1366, height: 768, refresh_hz: 59.94 },
    Target { width: 480, height: 1920, refresh_hz: 75 },
    Target { width: 1921, height: 517, refresh_hz: 119.88 },
  )
  expect choice_in(solve(chip, target)) == plain_choice(chip, target)
}
