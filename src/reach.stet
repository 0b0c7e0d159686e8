// Says whether any frame lasts a number of ticks within a span.
//
// Saving a chip may ask this of 250,000 modes, which is too many to find the best frame for. This
// stops at the first frame that will do, and that's seldom more than a few steps away.
import ./search { Span, Totals, block_pixels }
import ./timing { Dividers }

pub fn has_frame(ticks: Span, dividers: Dividers, totals: Totals) -> Bool {
  for divider in dividers {
    areas = ticks.over(divider * block_pixels) else continue
    if has_product(areas, totals.blocks, totals.lines)
        or has_product(areas, totals.lines, totals.blocks) {
      return true
    }
  }

  false
}

// Tries each of one total's values as far as the square root, and works the other total out.
fn has_product(products: Span, tried: Span, others: Span) -> Bool {
  // Outside these, even the longest other total is too short, or the shortest is too long.
  first = max(tried.least, products.least.ceil_div(others.most else products.least))
  var last = tried.nearest(products.least.isqrt() + 1)
  if products.most is some(most) { last = min(last, most / others.least) }

  for total in first..last + 1 {
    other = max(others.least, products.least.ceil_div(total))
    if products.nearest(total * other) == total * other { return true }
  }

  false
}
