// Verifies that a board's modes would all have timings on some hardware.
//
// A search is too slow for a transaction. So a save verifies the modes ahead of that, and keeps the
// result for its transaction to compare with the rows.
import cores
import error
import tasks
import ./fit
import ./timing { Hardware, MaxErrorMillihertz, Target }
import ./tolerance
import ./would_not_fit

// It has the hardware that the targets were tried on, so it can't go stale.
pub type Verified { pub readonly hardware: Hardware, pub readonly targets: List<Target> }
  claim have_timings(@hardware, @targets)

// A transaction found a board or a mode that hasn't been verified for the hardware as it now is.
pub data NotVerified {}

data NoTiming { target: Target }

// With no limit on the error, any mode whose size fits has a timing.
pub fn needs_search(max_error: MaxErrorMillihertz?) -> Bool { max_error is not none }

// ## For a save

// Fails with 409 if a mode has no timing. It doesn't repeat the searches that gave `earlier`.
pub fn ahead(
  board: Str,
  hardware: Hardware,
  targets: [Target],
  earlier: read Verified?,
) -> Verified {
  claim if succeeds { result.is_for(hardware, targets) }

  (by_size(hardware, targets) else search(hardware, targets, earlier)) catch NoTiming { target } {
    fail would_not_fit.refusal(board, target)
  }
}

// This is like `ahead`, but fails with NotVerified in place of a search.
pub fn in_transaction(board: Str, hardware: Hardware, targets: [Target], earlier: read Verified?) {
  claim if succeeds { have_timings(hardware, targets) }
  claim if fails error.Error { .. } { not have_timings(hardware, targets) }

  fitted = by_size(hardware, targets) catch NoTiming { target } {
    fail would_not_fit.refusal(board, target)
  }

  if fitted is none and not (earlier is some(searched) and searched.covers(hardware, targets)) {
    fail NotVerified {}
  }
}

// Says whether their sizes are enough to show that the targets have timings.
pub fn passes_by_size(hardware: Hardware, targets: [Target]) -> Bool {
  (by_size(hardware, targets) catch _ { return false }) is not none
}

// ## The ways to verify

// Returns none if it takes a search. Fails with the first target that doesn't fit.
fn by_size(hardware: Hardware, targets: [Target]) -> Verified? {
  claim succeeds == (hardware.max_error_millihertz is not none or have_timings(hardware, targets))
  claim if succeeds {
    (result is none) == (hardware.max_error_millihertz is not none)
  }

  claim if succeeds and result is some(verified) { verified.is_for(hardware, targets) }
  claim if fails NoTiming { target } {
    targets.has(target) and not tolerance.has_timing(hardware, target)
  }

  if needs_search(hardware.max_error_millihertz) { return none }
  for target in targets {
    if not fit.fits(hardware, target) { fail NoTiming { target } }
  }

  Verified { hardware, targets }
}

// If the solver is busy, this waits for as long as the request may take.
fn search(hardware: Hardware, targets: [Target], earlier: read Verified?) -> Verified {
  claim if succeeds { result.is_for(hardware, targets) }

  if targets.is_empty() { return Verified { hardware, targets } }

  loop {
    if cores.compute(() => by_search(hardware, targets, earlier)) is some(verified) {
      return verified
    }

    if tasks.sleep(100ms) is not :woke { fail error.unavailable("a save ran out of time") }
  }
}

// Searches for each target that `earlier` doesn't cover. Fails with the first that has no timing.
fn by_search(hardware: Hardware, targets: [Target], earlier: read Verified?) -> Verified {
  claim succeeds == have_timings(hardware, targets)
  claim if succeeds { result.is_for(hardware, targets) }
  claim if fails NoTiming { target } {
    targets.has(target) and not tolerance.has_timing(hardware, target)
  }

  known = if earlier is some(searched) and searched.hardware == hardware {
    Set.of(searched.targets)
  } else {
    Set()
  }

  for target in targets {
    if not known.has(target) and not tolerance.has_timing(hardware, target) {
      fail NoTiming { target }
    }
  }

  Verified { hardware, targets }
}

fn Verified.covers(self, hardware: Hardware, targets: [Target]) -> Bool {
  claim if result { have_timings(hardware, targets) }

  known = Set.of(@targets)
  @hardware == hardware and targets.all(target => known.has(target))
}

pub spec fn Verified.is_for(self, hardware: Hardware, targets: [Target]) -> Bool {
  @hardware == hardware and @targets == targets
}

pub spec fn have_timings(hardware: Hardware, targets: [Target]) -> Bool {
  every target in targets { tolerance.has_timing(hardware, target) }
}
