// Finds the divider and the totals whose refresh is nearest to a target.
//
// A frame lasts divider × horizontal total × vertical total ticks of the reference, and the refresh
// is the reference divided by that. So the error grows as a frame's ticks move away from the ideal
// number in either direction, and the best frame is the nearest one on one side of it or the other.
part proofs/search

import ./timing { Divider, Dividers, ReferenceHz, TargetHz, has_smaller_error }

// The horizontal total is counted in blocks, so that it's always a whole number of them.
pub const block_pixels = 8

pub data Frame { divider: Int, blocks: Int, lines: Int }

pub fn Frame.ticks(self) -> Int { @divider * block_pixels * @blocks * @lines }

// The values that a total may have, including both ends. There's at least one.
pub data Span { least: Int, most: Int? = none } where 1 <= least <= (most else least)

pub spec fn Span.has(self, total: Int) -> Bool {
  total >= @least and if @most is some(most) { total <= most }
}

pub fn Span.nearest(self, total: Int) -> Int { max(@least, min(total, @most else total)) }

// Returns the numbers that are in the span once they're multiplied by `factor`, if there are any.
pub fn Span.over(self, factor: Int) -> Span? {
  require factor >= 1
  claim every n: Int { @has(n * factor) == (result is some(span) and span.has(n)) }

  least = @least.ceil_div(factor)
  most = @most.map(total => total / factor)
  if (most else least) < least { none } else { Span { least, most } }
}

pub data Totals { blocks: Span, lines: Span } where blocks.least <= 1 << 15, lines.least <= 1 << 18

pub spec fn ticks_of(frame: Frame) -> Int { frame.divider * 8 * frame.blocks * frame.lines }

pub spec fn is_allowed(frame: Frame, dividers: [Divider], totals: Totals) -> Bool {
  (any divider in dividers { divider == frame.divider }) and is_within(frame, totals)
}

pub spec fn is_within(frame: Frame, totals: Totals) -> Bool {
  totals.blocks.has(frame.blocks) and totals.lines.has(frame.lines)
}

// The rival's error is no smaller. If it's the same, the rival is no faster, and if it's just as
// fast, it doesn't come first.
pub spec fn is_as_good(frame: Frame, rival: Frame, reference_hz: Int, target: TargetHz) -> Bool {
  (ticks, rival_ticks) = (ticks_of(frame), ticks_of(rival))
  not has_smaller_error(reference_hz, rival_ticks, ticks, target)
    and (has_smaller_error(reference_hz, ticks, rival_ticks, target)
      or ticks < rival_ticks
      or comes_first(frame, rival))
}

// They last equally long, and the rival has neither a larger divider, nor the same and fewer lines.
pub spec fn comes_first(frame: Frame, rival: Frame) -> Bool {
  ticks_of(frame) == ticks_of(rival)
    and rival.divider <= frame.divider
    and (if rival.divider == frame.divider { rival.lines >= frame.lines })
}

pub fn best_frame(
  reference_hz: ReferenceHz,
  dividers: Dividers,
  totals: Totals,
  target: TargetHz,
) -> Frame {
  claim is_allowed(result, dividers, totals) and ticks_of(result) <= 1 << 54
  claim every rival: Frame {
    if is_allowed(rival, dividers, totals) { is_as_good(result, rival, reference_hz, target) }
  }

  ideal_ticks = reference_hz * 1_000 / target.units
  var bracket = Bracket { ideal_ticks }
  for at, divider in dividers {
    invariant if at > 0 { has_a_frame(bracket) }
    invariant keeps_only_allowed(bracket, dividers, totals)
    invariant every rival: Frame {
      if is_allowed(rival, dividers[..at], totals) { covers(bracket, rival) }
    }

    bracket.search(divider, totals)
  }

  var best = bracket.longer else bracket.shorter else panic("every divider has a frame")
  if bracket.shorter is some(shorter)
      and bracket.longer is some(longer)
      and is_shorter_as_close(reference_hz, shorter.ticks(), longer.ticks(), target) {
    best = shorter
  }

  prove every rival: Frame {
    if is_allowed(rival, dividers, totals) { is_as_good(best, rival, reference_hz, target) }
  } by {
    nearest_is_best(reference_hz, target, bracket, best, rival)
  }

  best
}

// The shorter frame is too fast by reference / shorter - target, and the longer one is too slow by
// target - reference / longer. This compares those without dividing.
fn is_shorter_as_close(
  reference_hz: ReferenceHz,
  shorter: Int,
  longer: Int,
  target: TargetHz,
) -> Bool {
  proved require 1 <= shorter <= reference_hz * 1_000 / target.units < longer
  claim result == not has_smaller_error(reference_hz, longer, shorter, target)

  reference = i128(reference_hz) * 1_000
  too_fast = reference - i128(target.units) * shorter
  too_slow = i128(target.units) * longer - reference
  too_fast * longer <= too_slow * shorter
}

// The nearest frames so far on each side of the ideal. One that lasts `ideal_ticks` is `shorter`,
// since the ideal is rounded down.
type Bracket { ideal_ticks: IdealTicks, shorter: Frame? = none, longer: Frame? = none }
  claim if @shorter is some(frame) { is_in_range(frame) and ticks_of(frame) <= @ideal_ticks }
  claim if @longer is some(frame) { is_in_range(frame) and ticks_of(frame) > @ideal_ticks }

// This is longest at a target of 1 Hz, when it's the whole reference.
type IdealTicks = Int where 0 <= it <= 10_000_000_000

// Offers every frame with this divider that could be the nearest on its side.
fn Bracket.search(edit self, divider: Divider, totals: Totals) {
  claim only_improves(old self, self, divider, totals) and has_a_frame(self)
  claim every rival: Frame {
    if rival.divider == divider and is_within(rival, totals) { covers(self, rival) }
  }

  // If both of a frame's totals are past the square root, it's too long, and a smaller frame is
  // nearer. So it's enough to take each total that far, and to work the other one out.
  past_root = (@ideal_ticks / (divider * block_pixels)).isqrt() + 1
  last_blocks = totals.blocks.nearest(past_root)
  last_lines = totals.lines.nearest(past_root)

  for blocks in totals.blocks.least..last_blocks + 1 {
    invariant every rival: Frame {
      if rival.divider == divider and is_within(rival, totals) and rival.blocks < blocks {
        covers(self, rival)
      }
    }

    @fit_lines(divider, blocks, totals)
  }

  for lines in totals.lines.least..last_lines + 1 {
    invariant every rival: Frame {
      if rival.divider == divider
          and is_within(rival, totals)
          and (rival.blocks <= last_blocks or rival.lines < lines) {
        covers(self, rival)
      }
    }

    @fit_blocks(divider, lines, totals)
  }

  // Unless a loop stopped at its maximum, and so left no frame out, this one is too long already.
  spec corner = Frame { divider, blocks: last_blocks, lines: last_lines }
  prove if last_blocks >= past_root and last_lines >= past_root { ticks_of(corner) > @ideal_ticks }

  prove covers(self, corner)

  // The frames that neither loop reached are longer still.
  prove every rival: Frame {
    if rival.divider == divider and rival.blocks > last_blocks and rival.lines > last_lines {
      ticks_of(rival) > ticks_of(corner)
    }
  }
}

// Offers the nearest frame on each side that has this horizontal total.
fn Bracket.fit_lines(edit self, divider: Divider, blocks: Int, totals: Totals) {
  proved require totals.blocks.has(blocks), blocks <= 1 << 16
  claim only_improves(old self, self, divider, totals) and has_a_frame(self)
  claim every rival: Frame {
    if rival.divider == divider and rival.blocks == blocks and totals.lines.has(rival.lines) {
      covers(self, rival)
    }
  }

  lines = @ideal_ticks / (divider * block_pixels * blocks)
  @offer(Frame { divider, blocks, lines: totals.lines.nearest(lines) })
  @offer(Frame { divider, blocks, lines: totals.lines.nearest(lines + 1) })
}

// Offers the nearest frame on each side that has this vertical total.
fn Bracket.fit_blocks(edit self, divider: Divider, lines: Int, totals: Totals) {
  proved require totals.lines.has(lines), lines <= 1 << 18
  claim only_improves(old self, self, divider, totals)
  claim every rival: Frame {
    if rival.divider == divider and rival.lines == lines and totals.blocks.has(rival.blocks) {
      covers(self, rival)
    }
  }

  blocks = @ideal_ticks / (divider * block_pixels * lines)
  @offer(Frame { divider, blocks: totals.blocks.nearest(blocks), lines })
  @offer(Frame { divider, blocks: totals.blocks.nearest(blocks + 1), lines })
}

fn Bracket.offer(edit self, frame: Frame) {
  proved require is_in_range(frame)
  claim covers(self, frame) and is_as_near(self, old self)
  claim @shorter == old @shorter or @shorter == frame
  claim @longer == old @longer or @longer == frame

  if frame.ticks() <= @ideal_ticks {
    if @shorter is some(best) and (best.ticks() > frame.ticks() or wins_tie(best, frame)) { return }
    @shorter = frame
  } else {
    if @longer is some(best) and (best.ticks() < frame.ticks() or wins_tie(best, frame)) { return }
    @longer = frame
  }
}

// Of two frames that last equally long, the one with the slower clock has less blanking. After
// that, the one with fewer lines wins, so the order of the table never matters.
fn wins_tie(frame: Frame, other: Frame) -> Bool {
  frame.ticks() == other.ticks()
    and (frame.divider > other.divider
      or (frame.divider == other.divider and frame.lines <= other.lines))
}
