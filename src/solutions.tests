test "a remembered timing is the solver's own" (chip: Chip, targets: [Target; 2]) {
  with settings.Given = settings.give(new_cache()) {
    for _ in 0..2 {
      for target in targets {
        expect timing_for(chip, target) == solver.solve(chip, target)
      }
    }
  }
}
