const minimums = AxisMinimums { front_porch: 16, sync: 96, back_porch: 48 }

test "the least total has exactly the minimums" {
  expect minimums.least_total(640) == 800
  expect minimums.fill(640, 800)
    == Axis { active: 640, front_porch: 16, sync: 96, back_porch: 48, total: 800 }
}

test "the porches share what's spare, and the back porch gets the odd one" {
  expect minimums.fill(640, 807)
    == Axis { active: 640, front_porch: 19, sync: 96, back_porch: 52, total: 807 }
}

test "an error is rounded up on both sides of the target" {
  // This is VGA's 59.940476190… Hz.
  vga = Ratio { numerator: 25_175_000, denominator: 800 * 525 }
  expect error_millihertz(vga, 60) == 59.524
  expect error_millihertz(vga, 59.94) == 0.477
}

test "only an exact match has no error" {
  expect error_millihertz(Ratio { numerator: 148_500_000, denominator: 2200 * 1125 }, 60) == 0
  expect error_millihertz(Ratio { numerator: 9_999_999_999, denominator: 10_000_000_000 }, 1)
    == 0.001
  expect error_millihertz(Ratio { numerator: 10_000_000_000, denominator: 9_999_999_999 }, 1)
    == 0.001
}
