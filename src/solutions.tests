test "a remembered timing is the solver's own" (chip: Chip, targets: [Target; 2]) {
  for _ in 0..2 {
    for target in targets {
      expect timing_for(chip, target) == solver.solve(chip, target)
    }
  }
}
