// Remembers which modes were found to have timings, so that a transaction needn't search.
import ./fit
import ./timing { Hardware, Target }
import ./tolerance

// It has the hardware that they were tried on, so it can't go stale.
pub type Cleared { pub readonly hardware: Hardware, targets: Set<Target> }
  claim every target in @targets { tolerance.has_timing(@hardware, target) }

pub data NoTiming { target: Target }

// Searches for each target that `earlier` doesn't cover. Fails with the first that has no timing.
pub fn by_search(hardware: Hardware, targets: [Target], earlier: read Cleared?) -> Cleared {
  claim succeeds == have_timings(hardware, targets)
  claim if succeeds { result.covers(hardware, targets) }
  claim if fails NoTiming { target } {
    targets.has(target) and not tolerance.has_timing(hardware, target)
  }

  is_same_hardware = earlier?.hardware == hardware
  for target in targets {
    if is_same_hardware and earlier is some(cleared) and cleared.targets.has(target) { continue }
    if not tolerance.has_timing(hardware, target) { fail NoTiming { target } }
  }

  Cleared { hardware, targets: Set.of(targets) }
}

// With no limit on the error, a target that fits has a timing, so this needs no search.
pub fn by_size(hardware: Hardware, targets: [Target]) -> Cleared {
  proved require hardware.max_error_millihertz is none or targets.is_empty()
  claim succeeds == have_timings(hardware, targets)
  claim if succeeds { result.covers(hardware, targets) }
  claim if fails NoTiming { target } {
    targets.has(target) and not tolerance.has_timing(hardware, target)
  }

  for target in targets {
    if not fit.fits(hardware, target) { fail NoTiming { target } }
  }

  Cleared { hardware, targets: Set.of(targets) }
}

pub fn Cleared.covers(self, hardware: Hardware, targets: [Target]) -> Bool {
  claim if result { have_timings(hardware, targets) }

  @hardware == hardware and targets.all(target => @targets.has(target))
}

pub spec fn have_timings(hardware: Hardware, targets: [Target]) -> Bool {
  every target in targets { tolerance.has_timing(hardware, target) }
}
