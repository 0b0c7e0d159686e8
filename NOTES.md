# Notes

## Open questions
- **Is there a largest total?** The spec gives only minimums, so a total has no maximum. A clock
  that's far too fast for a panel can then win with a frame that's mostly blanking, and a total may
  not fit the chip's registers. For now, a team leaves such dividers out of its table.
- **What happens to solved modes when a table changes?** We solve them again, so that a sheet never
  has a timing that the chip's present table or minimums rule out. To keep the old timings, save the
  new table as another chip.
- **Can a divider be a fraction?** We take an entry to be a whole number, and the pixel clock to be
  the reference divided by it. For half steps, double the reference and every entry.

## Rules that must always hold
1. My horizontal total is a multiple of eight, and is never less than the active width plus the
   minimum porches and sync.
2. Every front porch, sync width and back porch that I'm given meets my team's minimums, and the
   divider is one from my table.
3. No other admissible timing has a strictly smaller refresh error than the one that I'm given.
4. The refresh that I'm told is exact, and the error that I'm told is never less than the real one.
5. The same request against the same table always gives me the same timing.
6. Nobody outside my team sees or changes our tables and boards, and a build script's key reaches
   only the team that it was made for.
