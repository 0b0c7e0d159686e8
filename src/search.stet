// Finds the divider and the totals whose refresh is nearest to a target.
//
// A frame lasts divider × horizontal total × vertical total ticks of the reference, and the refresh
// is the reference divided by that. So the error grows as a frame's ticks move away from the ideal
// number in either direction, and the best frame is the nearest one on one side of it or the other.
part proofs/search

import ./timing { Divider, Dividers, ReferenceHz, TargetHz, has_smaller_error }

// The horizontal total is counted in blocks, so that it's always a whole number of them.
pub const block_pixels = 8

pub data Frame { divider: Int, blocks: Int, lines: Int }

pub fn Frame.ticks(self) -> Int { @divider * block_pixels * @blocks * @lines }

// The smallest totals that a frame may have.
pub data Least { blocks: Int, lines: Int } where 1 <= blocks <= 1 << 15, 1 <= lines <= 1 << 18

pub spec fn ticks_of(frame: Frame) -> Int { frame.divider * 8 * frame.blocks * frame.lines }

pub spec fn is_allowed(frame: Frame, dividers: [Divider], least: Least) -> Bool {
  (any divider in dividers { divider == frame.divider }) and is_big_enough(frame, least)
}

pub spec fn is_big_enough(frame: Frame, least: Least) -> Bool {
  frame.blocks >= least.blocks and frame.lines >= least.lines
}

// The rival's error is no smaller. If it's the same, the rival is no faster, and if it's just as
// fast, it doesn't come first.
pub spec fn is_as_good(frame: Frame, rival: Frame, reference_hz: Int, target: TargetHz) -> Bool {
  (ticks, rival_ticks) = (ticks_of(frame), ticks_of(rival))
  not has_smaller_error(reference_hz, rival_ticks, ticks, target)
    and (has_smaller_error(reference_hz, ticks, rival_ticks, target)
      or ticks < rival_ticks
      or comes_first(frame, rival))
}

// They last equally long, and the rival has neither a larger divider, nor the same and fewer lines.
pub spec fn comes_first(frame: Frame, rival: Frame) -> Bool {
  ticks_of(frame) == ticks_of(rival)
    and rival.divider <= frame.divider
    and (if rival.divider == frame.divider { rival.lines >= frame.lines })
}

pub fn best_frame(
  reference_hz: ReferenceHz,
  dividers: Dividers,
  least: Least,
  target: TargetHz,
) -> Frame {
  claim is_allowed(result, dividers, least) and ticks_of(result) <= 1 << 54
  claim every rival: Frame {
    if is_allowed(rival, dividers, least) { is_as_good(result, rival, reference_hz, target) }
  }

  ideal_ticks = reference_hz * 1_000 / target.units
  var bracket = Bracket { ideal_ticks }
  for at, divider in dividers {
    invariant if at > 0 { bracket.longer is not none }
    invariant keeps_only_allowed(bracket, dividers, least)
    invariant every rival: Frame {
      if is_allowed(rival, dividers[..at], least) { covers(bracket, rival) }
    }

    bracket.search(divider, least)
  }

  longer = bracket.longer else panic("totals have no maximum, so some frame is too long")
  var best = longer
  if bracket.shorter is some(shorter)
      and is_shorter_as_close(reference_hz, shorter.ticks(), longer.ticks(), target) {
    best = shorter
  }

  prove every rival: Frame {
    if is_allowed(rival, dividers, least) { is_as_good(best, rival, reference_hz, target) }
  } by {
    nearest_is_best(reference_hz, target, bracket, best, rival)
  }

  best
}

// The shorter frame is too fast by reference / shorter - target, and the longer one is too slow by
// target - reference / longer. This compares those without dividing.
fn is_shorter_as_close(
  reference_hz: ReferenceHz,
  shorter: Int,
  longer: Int,
  target: TargetHz,
) -> Bool {
  proved require 1 <= shorter <= reference_hz * 1_000 / target.units < longer
  claim result == not has_smaller_error(reference_hz, longer, shorter, target)

  reference = i128(reference_hz) * 1_000
  too_fast = reference - i128(target.units) * shorter
  too_slow = i128(target.units) * longer - reference
  too_fast * longer <= too_slow * shorter
}

// The nearest frames so far on each side of the ideal. One that lasts `ideal_ticks` is `shorter`,
// since the ideal is rounded down.
type Bracket { ideal_ticks: IdealTicks, shorter: Frame? = none, longer: Frame? = none }
  claim if @shorter is some(frame) { is_in_range(frame) and ticks_of(frame) <= @ideal_ticks }
  claim if @longer is some(frame) { is_in_range(frame) and ticks_of(frame) > @ideal_ticks }

// This is longest at a target of 1 Hz, when it's the whole reference.
type IdealTicks = Int where 0 <= it <= 10_000_000_000

// Offers every frame with this divider that could be the nearest on its side.
fn Bracket.search(edit self, divider: Divider, least: Least) {
  claim only_improves(old self, self, divider, least) and @longer is not none
  claim every rival: Frame {
    if rival.divider == divider and is_big_enough(rival, least) { covers(self, rival) }
  }

  // If both of a frame's totals are past the square root, it's too long, and a smaller frame is
  // nearer. So it's enough to take each total that far, and to work the other one out.
  past_root = (@ideal_ticks / (divider * block_pixels)).isqrt() + 1
  most_blocks = max(least.blocks, past_root)
  most_lines = max(least.lines, past_root)

  for blocks in least.blocks..most_blocks + 1 {
    invariant every rival: Frame {
      if rival.divider == divider and is_big_enough(rival, least) and rival.blocks < blocks {
        covers(self, rival)
      }
    }

    @fit_lines(divider, blocks, least)
  }

  for lines in least.lines..most_lines + 1 {
    invariant every rival: Frame {
      if rival.divider == divider
          and is_big_enough(rival, least)
          and (rival.blocks <= most_blocks or rival.lines < lines) {
        covers(self, rival)
      }
    }

    @fit_blocks(divider, lines, least)
  }

  // The frames that neither loop reached are all longer than this one, which is too long already.
  spec corner = Frame { divider, blocks: most_blocks, lines: most_lines }
  prove ticks_of(corner) > @ideal_ticks

  prove covers(self, corner)
  prove every rival: Frame {
    if rival.divider == divider and rival.blocks > most_blocks and rival.lines > most_lines {
      ticks_of(rival) > ticks_of(corner)
    }
  }
}

// Offers the nearest frame on each side that has this horizontal total.
fn Bracket.fit_lines(edit self, divider: Divider, blocks: Int, least: Least) {
  proved require least.blocks <= blocks <= 1 << 16
  claim only_improves(old self, self, divider, least) and @longer is not none
  claim every rival: Frame {
    if rival.divider == divider and rival.blocks == blocks and rival.lines >= least.lines {
      covers(self, rival)
    }
  }

  lines = @ideal_ticks / (divider * block_pixels * blocks)
  @offer(Frame { divider, blocks, lines: max(lines, least.lines) })
  @offer(Frame { divider, blocks, lines: max(lines + 1, least.lines) })
}

// Offers the nearest frame on each side that has this vertical total.
fn Bracket.fit_blocks(edit self, divider: Divider, lines: Int, least: Least) {
  proved require least.lines <= lines <= 1 << 18
  claim only_improves(old self, self, divider, least)
  claim every rival: Frame {
    if rival.divider == divider and rival.lines == lines and rival.blocks >= least.blocks {
      covers(self, rival)
    }
  }

  blocks = @ideal_ticks / (divider * block_pixels * lines)
  @offer(Frame { divider, blocks: max(blocks, least.blocks), lines })
  @offer(Frame { divider, blocks: max(blocks + 1, least.blocks), lines })
}

fn Bracket.offer(edit self, frame: Frame) {
  proved require is_in_range(frame)
  claim covers(self, frame) and is_as_near(self, old self)
  claim @shorter == old @shorter or @shorter == frame
  claim @longer == old @longer or @longer == frame

  if frame.ticks() <= @ideal_ticks {
    if @shorter is some(best) and (best.ticks() > frame.ticks() or wins_tie(best, frame)) { return }
    @shorter = frame
  } else {
    if @longer is some(best) and (best.ticks() < frame.ticks() or wins_tie(best, frame)) { return }
    @longer = frame
  }
}

// Of two frames that last equally long, the one with the slower clock has less blanking. After
// that, the one with fewer lines wins, so the order of the table never matters.
fn wins_tie(frame: Frame, other: Frame) -> Bool {
  frame.ticks() == other.ticks()
    and (frame.divider > other.divider
      or (frame.divider == other.divider and frame.lines <= other.lines))
}
