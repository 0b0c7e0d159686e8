// Remembers solved timings, since a sheet asks for all of a board's at once.
//
// The library's cache has no claims, so we trust it to return what it was given for a question. The
// claims here show that this is enough for every answer to be the solver's.
import cores
import error
import json { Json }
import server/cached
import ./fit { Misfit }
import ./timing { Hardware, Target, Thousandths, Timing }
import ./tolerance { TooFar }

// This has all that the solver sees, so an entry can't go stale. A changed table or limit asks a
// new question. Teams share no entries, or a quick reply would tell one what another has solved.
pub data Question is Json { team: Text, hardware: Hardware, target: Target }

// This can't be called in a transaction.
pub fn timing_for(team: Str, hardware: Hardware, target: Target) -> Timing {
  claim before cached.any_answer<Question, Timing>(_, _, asked, _) {
    asked.team == team and asked.hardware == hardware and asked.target == target
  }

  claim if succeeds { last cached.any_answer<Question, Timing> returned result }

  cached.any_answer("timings", 24h, Question { team, hardware, target }, () => {
    claim if succeeds { result == tolerance.solve(hardware, target) }

    // The widest search takes tens of milliseconds, so it's kept off the cores that serve requests.
    solved = cores.compute(() => tolerance.solve(hardware, target)) catch e {
      match e {
        Misfit(misfit) => fail refusal(misfit)
        TooFar(best) => fail too_far(best.error_millihertz)
      }
    }

    solved else fail error.unavailable("the solver is busy")
  })
}

fn refusal(misfit: Misfit) -> error.Error {
  match misfit {
    :no_clock => error.conflict("No divider's clock is in the board's range.", code: "no_clock")
    :no_horizontal_fit =>
      error.conflict("No horizontal total is within the limits.", code: "no_horizontal_fit")
    :no_vertical_fit =>
      error.conflict("No vertical total is within the limits.", code: "no_vertical_fit")
  }
}

fn too_far(error_millihertz: Thousandths) -> error.Error {
  error.conflict(
    "The best timing's error is {error_millihertz} mHz, which is above the board's limit.",
    code: "error_too_large",
  )
}

// The cache keeps questions and answers as JSON. No two questions are written alike, and an answer
// reads back as it was written.
pub proof fn json_loses_nothing(question: Question, answer: Timing) {
  claim json.try_decode<Question>(json.encode(question)) == question
  claim json.try_decode<Timing>(json.encode(answer)) == answer
}
