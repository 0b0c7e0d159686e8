// Remembers which modes were found to have timings, so that a transaction needn't search again.
import ./timing { Hardware, Target }
import ./tolerance

// It has the hardware that they were tried on, so it can't go stale.
pub type Cleared { hardware: Hardware, targets: Set<Target> }
  claim every target in @targets { tolerance.has_timing(@hardware, target) }

pub data NoTiming { target: Target }

pub fn Cleared.new(hardware: Hardware, targets: [Target]) -> Cleared {
  check(hardware, targets, none)
  Cleared { hardware, targets: Set.of(targets) }
}

// Fails with the first target that has no timing.
pub fn check(hardware: Hardware, targets: [Target], earlier: read Cleared?) {
  claim succeeds == every target in targets { tolerance.has_timing(hardware, target) }
  claim if fails NoTiming { target } {
    targets.has(target) and not tolerance.has_timing(hardware, target)
  }

  is_same_hardware = earlier?.hardware == hardware
  for target in targets {
    if is_same_hardware and earlier is some(cleared) and cleared.targets.has(target) { continue }
    if not tolerance.has_timing(hardware, target) { fail NoTiming { target } }
  }
}
