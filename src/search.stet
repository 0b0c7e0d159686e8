// Finds the divider and the totals whose refresh is nearest to a target.
//
// A frame lasts divider × horizontal total × vertical total ticks of the reference, and the refresh
// is the reference divided by that. So the error grows as a frame's ticks move away from the ideal
// number in either direction, and the best frame is the nearest one on one side of it or the other.
import ./timing { Divider, Dividers, ReferenceHz, TargetHz }

// The horizontal total is counted in blocks, so that it's always a whole number of them.
pub const block_pixels = 8

pub data Frame { divider: Int, blocks: Int, lines: Int }

pub fn Frame.ticks(self) -> Int { @divider * block_pixels * @blocks * @lines }

// The smallest totals that a frame may have.
pub data Least { blocks: Int, lines: Int } where 1 <= blocks <= 1 << 15, 1 <= lines <= 1 << 18

pub fn best_frame(
  reference_hz: ReferenceHz,
  dividers: Dividers,
  least: Least,
  target: TargetHz,
) -> Frame {
  var bracket = Bracket { ideal_ticks: reference_hz * 1_000 / target.units }
  for divider in dividers { bracket.search(divider, least) }

  longer = bracket.longer else panic("totals have no maximum, so some frame is too long")
  shorter = bracket.shorter else return longer
  if is_shorter_as_close(reference_hz, shorter.ticks(), longer.ticks(), target) {
    shorter
  } else {
    longer
  }
}

// The shorter frame is too fast by reference / shorter - target, and the longer one is too slow by
// target - reference / longer. This compares those without dividing.
fn is_shorter_as_close(
  reference_hz: ReferenceHz,
  shorter: Int,
  longer: Int,
  target: TargetHz,
) -> Bool {
  reference = i128(reference_hz) * 1_000
  too_fast = reference - i128(target.units) * shorter
  too_slow = i128(target.units) * longer - reference
  too_fast * longer <= too_slow * shorter
}

// The nearest frames so far on each side of the ideal. One that lasts `ideal_ticks` is `shorter`,
// since the ideal is rounded down.
type Bracket { ideal_ticks: Int, shorter: Frame? = none, longer: Frame? = none }

// Offers every frame with this divider that could be the nearest on its side.
fn Bracket.search(edit self, divider: Divider, least: Least) {
  ideal_area = @ideal_ticks / (divider * block_pixels)

  // If both of a frame's totals are past the square root, it's too long, and a smaller frame is
  // nearer. So it's enough to take each total that far, and to work the other one out.
  past_root = ideal_area.isqrt() + 1

  for blocks in least.blocks..max(least.blocks, past_root) + 1 {
    lines = ideal_area / blocks
    @offer(Frame { divider, blocks, lines: max(lines, least.lines) })
    @offer(Frame { divider, blocks, lines: max(lines + 1, least.lines) })
  }

  for lines in least.lines..max(least.lines, past_root) + 1 {
    blocks = ideal_area / lines
    @offer(Frame { divider, blocks: max(blocks, least.blocks), lines })
    @offer(Frame { divider, blocks: max(blocks + 1, least.blocks), lines })
  }
}

fn Bracket.offer(edit self, frame: Frame) {
  if frame.ticks() <= @ideal_ticks {
    if @shorter is some(best) and (best.ticks() > frame.ticks() or wins_tie(best, frame)) { return }
    @shorter = frame
  } else {
    if @longer is some(best) and (best.ticks() < frame.ticks() or wins_tie(best, frame)) { return }
    @longer = frame
  }
}

// Of two frames that last equally long, the one with the slower clock has less blanking. After
// that, the one with fewer lines wins, so the order of the table never matters.
fn wins_tie(frame: Frame, other: Frame) -> Bool {
  frame.ticks() == other.ticks()
    and (frame.divider > other.divider
      or (frame.divider == other.divider and frame.lines <= other.lines))
}
