# Notes

## Rules that must always hold
1. My horizontal total is a multiple of eight, and is never less than the active width plus the
   minimum porches and sync.
2. Every timing that I'm given, in a reply or a sheet, has a divider from my table, meets my chip's
   minimums, and breaks no limit of my chip or my board.
3. No other admissible timing has a strictly smaller refresh error than the one that I'm given. My
   board's limit on the error never changes which timing that is.
4. I'm refused for want of a fit only if no timing is admissible, and with `error_too_large` only if
   no admissible timing is near enough to my target.
5. The refresh that I'm told is exact, and the error that I'm told is never less than the real one.
6. The same request against the same table and limits always gives me the same timing.
7. Every saved mode has a timing within its board's and its chip's present limits, even when posts
   and changes to chips and boards come at once.
8. Once my save or deletion has succeeded, no save that was already under way undoes it. So of two
   overlapping saves of one chip or board, the first to finish wins, whichever was sent first.
9. A save that every mode fits doesn't fail just because my team is posting modes, or saving other
   chips and boards.
10. Nobody outside my team sees or changes our tables and boards, and a build script's key reaches
    only the team that it was made for.
11. Someone with my session but not my password can't make an invitation to my team, change who owns
    it, or stop me from ending that session.
12. Once my password change has been answered, every unused invitation that I made with the old
    password is canceled, in all of my teams, even one that was being made at that moment.
13. A team always has an owner, even when two owners act at once.

## Other rules

### Timings
- A timing is admissible if it keeps rules 1 and 2, leaving aside the limit on the error. A sync width
  that has no maximum has to be its minimum.
- A sync minimum may be 0, since a panel that's driven by data enable alone needs no pulse.
- If a chip or a board changes while a post is being solved, the post is solved again.
- A post that the solver is too busy for gets 503, and saves nothing. A save of a chip or a board waits
  for the solver instead.
- A board has each target once, and its sheet is in order of width, height and refresh.

### Chips and boards
- Dividers are whole numbers. For half steps, double the reference and every entry.
- A table is kept in ascending order, without repeats.
- A limit that's null counts as left out.
- A chip's maximum below its own minimum gets 400, and so does a clock's `min` above its `max`. But a
  board's maximum may be below its chip's minimum, and a chip's maximum `total` may be below its
  minimums added up. Those are saved, and then no mode fits.
- A save is under way once the server has all of it and has looked its sender up. Any save or deletion
  that succeeds after that counts for `changed_meanwhile`, even one that changes nothing.
- Deleting a chip that a board uses gets 409 `chip_in_use`.

### Accounts and teams
- Anyone who can reach the service can sign up, and a forgotten password can't be reset.
- `ann` and `Ann` are the same account name. Names that only look alike, such as `ann` with a Latin and
  a Cyrillic a, are different.
- A request that began before a password change may still finish within about three seconds of it.
- Someone outside a team gets 404 from its routes. So does a path with a name that isn't allowed.
- A key is shown once. It ends when any engineer of its team revokes it, or when its maker is removed
  from the team. It gets 401 from a route that doesn't take keys.
- An invitation works once, for seven days, and only if its maker is known. Removing someone, or
  setting their role to `engineer`, cancels all of the team's unused ones. A logout or a refused
  password change cancels none.
- Making a key, making an invitation or setting a role gets 400 without the caller's own password, and
  403 `bad_password` with a wrong one. After five wrong ones on those routes together, a try waits for
  its turn or gets 429. Whatever the password, a caller who may not use the route gets their 401, 403
  or 404.
- A request with a password keeps no reply. So a role that's set again under the same `idempotency-key`
  gets 409 `already_done`, and changes nothing.
- An owner can't remove themselves or set their own role, which gets 409 `own_membership`. Removing
  another owner gets 409 `is_owner`, so set their role to `engineer` first.

### Quotas
- An account can create 20 teams, counting any that it has since been removed from. A team can have
  200 chips, 1,000 boards, 1,000 keys and 100 unused invitations, and a board can have 250 modes. One
  more gets 409. Each quota is for one account or team, however many accounts someone has.
- An account can send 10,000 changes a day with an `idempotency-key` header, and one more gets 429. A
  change without the header isn't limited, and posting a mode or logging out isn't counted. Each copy
  of the server keeps its own count, until it restarts.
