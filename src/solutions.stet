// Remembers solved timings, since a sheet asks for all of a board's at once.
import cores
import error
import json { Json }
import server/cached
import ./solver
import ./timing { Chip, Target, Timing }

// This is all that the solver sees, so an entry can't go stale, and tells a team nothing that it
// couldn't work out. A changed table asks a new question.
data Question is Json { chip: Chip, target: Target }

// This can't be called in a transaction.
pub fn timing_for(chip: Chip, target: Target) -> Timing {
  cached.any_answer("timings", 24h, Question { chip, target }, () => {
    // The widest search takes tens of milliseconds, so it's kept off the cores that serve requests.
    cores.compute(() => solver.solve(chip, target))
      else fail error.unavailable("the solver is busy")
  })
}
