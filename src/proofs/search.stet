// Why the search misses nothing.
part of search

// The frame that's kept on this one's side of the ideal is nearer, or as near and comes first.
spec fn covers(bracket: Bracket, frame: Frame) -> Bool {
  if ticks_of(frame) <= bracket.ideal_ticks {
    bracket.shorter is some(kept) and is_longer_or_first(kept, frame)
  } else {
    bracket.longer is some(kept) and is_shorter_or_first(kept, frame)
  }
}

spec fn has_a_frame(bracket: Bracket) -> Bool {
  bracket.shorter is not none or bracket.longer is not none
}

spec fn is_longer_or_first(frame: Frame, other: Frame) -> Bool {
  ticks_of(frame) > ticks_of(other) or comes_first(frame, other)
}

spec fn is_shorter_or_first(frame: Frame, other: Frame) -> Bool {
  ticks_of(frame) < ticks_of(other) or comes_first(frame, other)
}

spec fn is_as_near(after: Bracket, before: Bracket) -> Bool {
  after.ideal_ticks == before.ideal_ticks
    and (if before.shorter is some(was) {
      after.shorter is some(now) and is_longer_or_first(now, was)
    })
    and (if before.longer is some(was) {
      after.longer is some(now) and is_shorter_or_first(now, was)
    })
}

// Neither side gets worse, and any new frame has this divider and is within the totals.
spec fn only_improves(before: Bracket, after: Bracket, divider: Int, totals: Totals) -> Bool {
  is_as_near(after, before)
    and (after.shorter == before.shorter or is_candidate(after.shorter, divider, totals))
    and (after.longer == before.longer or is_candidate(after.longer, divider, totals))
}

spec fn is_candidate(kept: Frame?, divider: Int, totals: Totals) -> Bool {
  kept is some(frame) and frame.divider == divider and is_within(frame, totals)
}

spec fn keeps_only_allowed(bracket: Bracket, dividers: [Divider], totals: Totals) -> Bool {
  (if bracket.shorter is some(frame) { is_allowed(frame, dividers, totals) })
    and (if bracket.longer is some(frame) { is_allowed(frame, dividers, totals) })
}

// The frame's ticks can be counted without overflow.
spec fn is_in_range(frame: Frame) -> Bool {
  frame.divider >= 1 and frame.blocks >= 1 and frame.lines >= 1 and 1 <= ticks_of(frame) <= 1 << 54
}

// A frame that does as well as both of those that were kept does as well as any that they cover.
proof fn nearest_is_best(
  reference_hz: ReferenceHz,
  target: TargetHz,
  bracket: Bracket,
  best: Frame,
  rival: Frame,
) {
  require bracket.ideal_ticks == reference_hz * 1_000 / target.units
  require ticks_of(rival) >= 1, ticks_of(best) >= 1, covers(bracket, rival)
  require if bracket.shorter is some(kept) { is_as_good(best, kept, reference_hz, target) }
  require if bracket.longer is some(kept) { is_as_good(best, kept, reference_hz, target) }
  claim is_as_good(best, rival, reference_hz, target)

  nearest = if ticks_of(rival) <= bracket.ideal_ticks { bracket.shorter } else { bracket.longer }
  if nearest is some(kept) and ticks_of(kept) != ticks_of(rival) {
    further_is_worse(reference_hz, target, ticks_of(kept), ticks_of(rival))
  }
}

proof fn further_is_worse(reference_hz: ReferenceHz, target: TargetHz, near: Int, far: Int) {
  require 1 <= far < near <= reference_hz * 1_000 / target.units
    or reference_hz * 1_000 / target.units < near < far
  claim has_smaller_error(reference_hz, near, far, target)
}
