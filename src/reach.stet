// Finds a frame that lasts a number of ticks within a span, if there is one.
//
// Saving a chip may ask this of 250,000 modes, which is too many to find the best frame for. This
// stops at the first frame that will do, and that's seldom more than a few steps away.
import ./search { Frame, Span, Totals, block_pixels, is_allowed, ticks_of }
import ./timing { Divider, Dividers }

pub fn find_frame(ticks: Span, dividers: Dividers, totals: Totals) -> Frame? {
  proved require ticks.least <= 1 << 40
  claim if result is some(frame) {
    is_allowed(frame, dividers, totals)
      and ticks.has(ticks_of(frame))
      and ticks_of(frame) <= 1 << 60
  }

  claim if result is none {
    every frame: Frame {
      if is_allowed(frame, dividers, totals) { not ticks.has(ticks_of(frame)) }
    }
  }

  for divider in dividers {
    if frame_with(divider, ticks, totals) is some(frame) { return frame }
  }

  none
}

fn frame_with(divider: Divider, ticks: Span, totals: Totals) -> Frame? {
  proved require ticks.least <= 1 << 40
  claim if result is some(frame) {
    frame.divider == divider
      and search.is_within(frame, totals)
      and ticks.has(ticks_of(frame))
      and ticks_of(frame) <= 1 << 60
  }

  claim if result is none {
    every frame: Frame {
      if frame.divider == divider and search.is_within(frame, totals) {
        not ticks.has(ticks_of(frame))
      }
    }
  }

  areas = try ticks.over(divider * block_pixels)
  if factors(areas, totals.blocks, totals.lines) is some((blocks, lines)) {
    return Frame { divider, blocks, lines }
  }

  if factors(areas, totals.lines, totals.blocks) is some((lines, blocks)) {
    return Frame { divider, blocks, lines }
  }

  // If a frame with both totals past the square root would do, so would the one at the root.
  spec root = areas.least.isqrt() + 1
  spec corner = (totals.blocks.nearest(root), totals.lines.nearest(root))
  prove not is_product(corner.0, corner.1, areas, totals.blocks, totals.lines)
  prove every frame: Frame {
    not is_product(frame.blocks, frame.lines, areas, totals.blocks, totals.lines)
  }

  none
}

// Tries each of one total's values as far as the square root, and works the other total out.
fn factors(products: Span, tried: Span, others: Span) -> (Int, Int)? {
  proved require products.least <= 1 << 40, tried.least <= 1 << 18, others.least <= 1 << 18
  claim if result is some((one, other)) {
    is_product(one, other, products, tried, others) and one * other <= 1 << 41
  }

  claim if result is none {
    every one: Int {
      every other: Int {
        if is_product(one, other, products, tried, others) {
          one > tried.nearest(products.least.isqrt() + 1)
        }
      }
    }
  }

  // Outside these, even the longest other total is too short, or the shortest is too long.
  first = max(tried.least, products.least.ceil_div(others.most else products.least))
  var last = tried.nearest(products.least.isqrt() + 1)
  if products.most is some(most) { last = min(last, most / others.least) }

  for total in first..last + 1 {
    invariant every one: Int {
      every other: Int {
        if one < total { not is_product(one, other, products, tried, others) }
      }
    }

    other = max(others.least, products.least.ceil_div(total))
    if products.nearest(total * other) == total * other { return (total, other) }
  }

  none
}

spec fn is_product(one: Int, other: Int, products: Span, ones: Span, others: Span) -> Bool {
  ones.has(one) and others.has(other) and products.has(one * other)
}
