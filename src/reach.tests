// The spans whose ends are among these, and those with no upper end.
fn spans_of(ends: [Int]) -> List<Span> {
  ends.flat_map(least => {
    ends.filter(most => most >= least).map(most => Span { least, most }) + [Span { least }]
  })
}

fn values_of(span: Span, cap: Int) -> List<Int> {
  List.filled_by((span.most else cap) - span.least + 1, i => span.least + i)
}

fn has_frame(ticks: Span, dividers: Dividers, totals: Totals) -> Bool {
  require ticks.least <= 1 << 40

  find_frame(ticks, dividers, totals) is not none
}

test "it agrees with listing every frame, for each small span of ticks" {
  dividers: Dividers = each([1], [3, 2])
  spans = spans_of([1, 2, 5, 9])
  for blocks in spans {
    for lines in spans {
      var lengths = Set<Int>()
      for divider in dividers {
        for across in values_of(blocks, 130) {
          for down in values_of(lines, 130) { lengths.add(divider * 8 * across * down) }
        }
      }

      totals = Totals { blocks, lines }
      for least in 1..=1_000 {
        for extra in [0, 3, 20] {
          expect has_frame(Span { least, most: least + extra }, dividers, totals)
            == range_has(lengths, least, least + extra)
        }

        expect has_frame(Span { least }, dividers, totals) == lengths.any(ticks => ticks >= least)
      }
    }
  }
}

fn range_has(lengths: Set<Int>, least: Int, most: Int) -> Bool {
  for ticks in least..=most {
    if lengths.has(ticks) { return true }
  }

  false
}

test "it finds the only frame, even at the square root" {
  totals = Totals { blocks: Span { least: 2 }, lines: Span { least: 2 } }
  (square, prime) = (8 * 35_339 * 35_339, 8 * 1_000_000_007)
  expect has_frame(Span { least: square, most: square }, [1], totals)
  expect not has_frame(Span { least: prime, most: prime }, [1], totals)
}
