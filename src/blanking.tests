const minimums = AxisMinimums { front_porch: 16, sync: 96, back_porch: 48 }

test "the least total has exactly the minimums" {
  expect Limits { minimums }.totals(640) == Span { least: 800, most: none }
  expect Limits { minimums }.fill(640, 800)
    == Axis { active: 640, front_porch: 16, sync: 96, back_porch: 48, total: 800 }
}

test "the porches share what's spare, and the back porch gets the odd one" {
  expect Limits { minimums }.fill(640, 807)
    == Axis { active: 640, front_porch: 19, sync: 96, back_porch: 52, total: 807 }
}

fn lengths(of_chip: AxisMaximums, total: Int) -> (Int, Int, Int) {
  axis = Limits { minimums, of_chip }.fill(640, total)
  (axis.front_porch, axis.sync, axis.back_porch)
}

test "once one porch is full, the other takes the rest" {
  expect lengths(AxisMaximums { front_porch: 18, sync: 200 }, 810) == (18, 96, 56)
  expect lengths(AxisMaximums { back_porch: 51, sync: 200 }, 807) == (20, 96, 51)
}

test "the sync width grows only when both porches are full" {
  maximums = AxisMaximums { front_porch: 18, sync: 100, back_porch: 51 }
  expect lengths(maximums, 805) == (18, 96, 51)
  expect lengths(maximums, 806) == (18, 97, 51)
  expect Limits { minimums, of_chip: maximums }.totals(640)?.most == 809
}

test "a sync width with no maximum adds nothing to the most total" {
  of_board = AxisMaximums { front_porch: 18, back_porch: 51 }
  expect Limits { minimums, of_board }.totals(640)?.most == 805
}

test "the lower of the chip's and the board's maximums counts" {
  one = AxisMaximums { front_porch: 18, sync: 200, back_porch: 51, total: 2_000 }
  other = AxisMaximums { front_porch: 30, sync: 100, back_porch: 60, total: 806 }
  (of_chip, of_board) = each((one, other), (other, one))
  limits = Limits { minimums, of_chip, of_board }
  expect limits.totals(640)?.most == 806 and limits.totals(600)?.most == 769
}

test "a maximum below its minimum leaves no total, however much room the others have" {
  of_board = each(
    AxisMaximums { front_porch: 15 },
    AxisMaximums { sync: 95 },
    AxisMaximums { back_porch: 47 },
    AxisMaximums { front_porch: 15, sync: 500, back_porch: 500 },
    AxisMaximums { total: 799 },
  )
  expect Limits { minimums, of_board }.totals(640) is none
}
