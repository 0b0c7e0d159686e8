# Notes

## Open questions
- When two saves of one chip or board overlap, should the one that was sent last win? The ticket says
  that no save which was already under way undoes one that succeeded. So for now the first to finish
  wins, and the other gets 409 `changed_meanwhile`, even if it was sent later.

## Rules that must always hold
1. My horizontal total is a multiple of eight, and is never less than the active width plus the
   minimum porches and sync.
2. Every front porch, sync width and back porch that I'm given meets my team's minimums, and the
   divider is one from my table.
3. No other admissible timing has a strictly smaller refresh error than the one that I'm given, and
   I'm refused for want of a fit only if there's none.
4. The refresh that I'm told is exact, and the error that I'm told is never less than the real one.
5. The same request against the same table and limits always gives me the same timing.
6. Nobody outside my team sees or changes our tables and boards, and a build script's key reaches
   only the team that it was made for.
7. Someone with my session but not my password can't make an invitation to my team, or change who
   owns it.
8. Once my password change has been answered, no invitation that I made with the old password lets
   anyone in, even one that was being made at that moment.
9. A team always has an owner, even when two owners act at once.
10. No timing that I'm given, in a reply or a sheet, breaks a limit of my chip or my board.
11. Every saved mode has a timing within its board's and its chip's present limits, even when posts
    and changes to chips and boards come at once.
12. My post gets `error_too_large` only if no timing within the other limits is near enough to its
    target.
13. My board's limit on the error never changes which timing is best.
14. Someone with my session but not my password can't stop me from ending that session.
15. Once my save or deletion has succeeded, no save that was already under way undoes it.
16. A save that every mode fits doesn't fail just because my team is posting modes, or saving other
    chips and boards.

## Other rules
- A timing is admissible if it keeps rules 1 and 2 and every maximum of the chip and the board, and
  its exact pixel clock is in the board's range. Every limit includes its end. A sync width that has
  no maximum has to be its minimum. The limit on the error is only applied to the best of those.
- If timings tie on error, the faster refresh wins, then the larger divider, then the fewer lines.
- The porches share the spare length equally, and the back porch gets any odd pixel or line. Once one
  is at its maximum, the other takes the rest. The sync width grows only when both are full.
- A post with no admissible timing gets 409 and saves nothing. Its code is the first that applies of
  `no_clock`, `no_horizontal_fit` and `no_vertical_fit`.
- After those, a post whose best timing is faster or slower than its target by more than the board's
  `max_error_millihertz` gets 409 `error_too_large`, and saves nothing. The message gives that error
  as a reply would. With a limit of 0, only an exact match will do.
- A sync minimum may be 0, since a panel that's driven by data enable alone needs no pulse.
- Saving replaces the whole chip or board, so a limit that's left out or null is gone.
- A chip's maximum below its own minimum gets 400, and so does a clock's `min` above its `max`. A
  board's maximum may be below its chip's minimum, and then no mode fits it.
- A chip whose maximum `total` is below its minimums added up is saved, and its posts get 409.
- Dividers are whole numbers, and the pixel clock is the reference divided by one of them. For half
  steps, double the reference and every entry.
- A board's modes are solved again when it or its chip changes. To keep the old timings, save the new
  table as another chip.
- Saving a chip or a board gets 409 `mode_would_not_fit`, and changes nothing, if a saved mode would
  be left with no admissible timing, or with none within its board's limit on the error. The message
  names one such mode and its board.
- A save is under way once the server has all of it and has looked its sender up. Any save or deletion
  that succeeds after that counts for `changed_meanwhile`, even one that changes nothing.
- If a chip or a board changes while a post is being solved, the post is solved again.
- Minimums are saved with each chip, so a team can have different ones for different chips.
- A table is kept in ascending order, without repeats.
- A board has each target once, and its sheet is in order of width, height and refresh.
- A post that the solver is too busy for gets 503, and saves nothing. A save of a chip or a board waits
  for the solver instead, within its two minutes.
- A chip can't be deleted while a board uses it.
- Anyone who can reach the service can sign up, and a forgotten password can't be reset.
- Account names that only look alike, such as `ann` with a Latin and a Cyrillic a, are different names.
- A request that began before a password change may still finish within about three seconds of it.
- Someone outside a team gets 404 from its routes. So does a path with a name that isn't allowed.
- A key is shown once. It ends when any engineer of its team revokes it, or when its maker is removed
  from the team or changes their password. It gets 401 from a route that doesn't take keys.
- An invitation works once, for seven days. Removing someone, or setting their role to `engineer`,
  cancels all of the team's unused ones.
- A new password ends the unused invitations that the account made, in all of its teams, as if they'd
  been canceled. A refused change and a logout end none. One whose maker isn't known doesn't work.
- Making a key, making an invitation and setting a role take the caller's own password. It's 400 if
  that's missing, and 403 `bad_password` if it's wrong. After five wrong ones on those routes together,
  a try waits for its turn or gets 429. Whatever the password, a caller who may not use the route gets
  their 401, 403 or 404.
- A request with a password keeps no reply. So a role that's set again under the same `idempotency-key`
  gets 409 `already_done`, and changes nothing.
- An owner can't remove themselves or set their own role, which gets 409 `own_membership`. Removing
  another owner gets 409 `is_owner`, so set their role to `engineer` first.
- An account can create 20 teams, counting any that it has since been removed from. A team can have
  200 chips, 1,000 boards, 1,000 keys and 100 unused invitations, and a board can have 250 modes. One
  more gets 409. Each quota is for one account or team, however many accounts someone has.
- An account can send 10,000 changes a day with an `idempotency-key` header, and one more gets 429. A
  change without the header isn't limited, and posting a mode or logging out isn't counted. Each copy
  of the server keeps its own count, until it restarts.
