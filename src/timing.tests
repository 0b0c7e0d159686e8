test "an error is rounded up on both sides of the target" {
  // This is VGA's 59.940476190… Hz.
  vga = Ratio { numerator: 25_175_000, denominator: 800 * 525 }
  expect error_millihertz(vga, 60) == 59.524
  expect error_millihertz(vga, 59.94) == 0.477
}

test "only an exact match has no error" {
  expect error_millihertz(Ratio { numerator: 148_500_000, denominator: 2200 * 1125 }, 60) == 0
  expect error_millihertz(Ratio { numerator: 9_999_999_999, denominator: 10_000_000_000 }, 1)
    == 0.001
  expect error_millihertz(Ratio { numerator: 10_000_000_000, denominator: 9_999_999_999 }, 1)
    == 0.001
}
