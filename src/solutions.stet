// Remembers solved timings, since a sheet asks for all of a board's at once.
import json { Json }
import settings
import server/cached
import ./solver
import ./timing { Chip, Target, Timing }

// The whole chip is in the question, so an entry can't go stale: a changed table asks a new one.
pub data Question is Json { chip: Chip, target: Target }

pub type Solutions {}

pub Solutions is cached.Source {
  name = "timings"
  ttl = 24h
  fn answer(self, question: Question) -> Timing { solver.solve(question.chip, question.target) }
}

pub fn new_cache() -> cached.Cache<Solutions> { cached.new(Solutions {}) }

// This can't be called in a transaction.
pub fn timing_for(chip: Chip, target: Target) -> Timing {
  settings.Given<cached.Cache<Solutions>>.get().ask(Question { chip, target })
}
