# Mode-Line Timing Solver

An HTTP service on Postgres for bringing up display controllers. A team saves its chip's divider
table and porch minimums, and any limits of the chip and the panel. A build script posts a resolution
and a refresh rate, and gets the divider, porches and sync widths with the smallest refresh error
within those. A board's modes download as one CSV sheet.

## Running it

Build it with `stet build`, and give it a database on Postgres 14 or later. It creates its own tables.

    DATABASE_URL=postgres://localhost/modelines tmp/main

It listens on `HOST` and `PORT`, which default to 127.0.0.1 and 8080. Once it's deployed, list the
names that it's called by in `HOSTS`. Any number of copies can share the database. When you upgrade,
stop the older copies first, since one that's still serving goes by its own rules on who may do what,
and knows nothing of limits or of saves that are under way.

## An example

An engineer signs up, and sets up a team, a chip, a board with its panel's limits, and a key.

```sh
url=http://127.0.0.1:8080
field() { python3 -c "import json, sys; print(json.load(sys.stdin)['$1'])"; }

me="Authorization: Bearer $(curl -s $url/join --json '{"name": "ann", "password": "a long password"}' | field token)"
team=$url/teams/$(curl -s $url/teams -H "$me" --json '{"name": "displays"}' | field id)
curl -s -X PUT $team/chips/dc1 -H "$me" --json '{
  "reference_hz": 594000000,
  "dividers": [4, 8, 22],
  "minimums": {
    "horizontal": {"front_porch": 16, "sync": 32, "back_porch": 16},
    "vertical": {"front_porch": 3, "sync": 5, "back_porch": 6}}}'
curl -s -X PUT $team/boards/kiosk -H "$me" --json '{
  "chip": "dc1",
  "pixel_clock_hz": {"min": 26400000, "max": 46800000},
  "maximums": {"horizontal": {"total": 1200}, "vertical": {"total": 650}},
  "max_error_millihertz": 100}'
key="Authorization: Bearer $(curl -s $team/keys -H "$me" --json '{"label": "ci", "password": "a long password"}' | field key)"
```

The build script solves a mode, and downloads the sheet.

```sh
curl -s $team/boards/kiosk/modes -H "$key" --json '{"width": 800, "height": 480, "refresh_hz": 60}'
curl -s $team/boards/kiosk/modes.csv -H "$key"
```

The first reply is:

```json
{"divider": 22,
 "horizontal": {"active": 800, "front_porch": 20, "sync": 32, "back_porch": 20, "total": 872},
 "vertical": {"active": 480, "front_porch": 14, "sync": 5, "back_porch": 17, "total": 516},
 "refresh_hz": {"numerator": 594000000, "denominator": 9898944},
 "error_millihertz": 6.401}
```

The pixel clock is `reference_hz` / `divider`. `refresh_hz` is the exact ratio of `reference_hz` to
divider × horizontal total × vertical total. `error_millihertz` is its distance from the target,
rounded up to three places, so 0 means an exact match. On a board with no
`max_error_millihertz`, a target that can't be reached still gets its best timing, however far off.

## Limits

Without limits, a fast clock can win with a lot of blanking. The target above would get 148.5 MHz and
a frame of 5000 by 495. Every limit is optional, and includes its end.

| Limit | Of | Range |
|-|-|-|
| `front_porch`, `sync` and `back_porch`, in `maximums.horizontal` or `.vertical` | A chip or a board | 0 to 65,535 |
| `total`, in the same places | A chip or a board | 1 to 65,535 |
| `pixel_clock_hz.min` and `.max` | A board | 1 Hz to 10 GHz |
| `max_error_millihertz` | A board | 0 to 10,000,000, with up to three decimal places |

- Where the chip and the board both give a maximum, the lower one counts. A sync width stays at its
  minimum unless it has a maximum and both porches are at theirs.
- If no timing is within the clock range and the maximums, a post gets 409 with the `code` `no_clock`, `no_horizontal_fit`
  or `no_vertical_fit`, and saves nothing.
- If the best timing is too fast or too slow by more than `max_error_millihertz`, the post gets 409
  `error_too_large`, and saves nothing. The message gives that error, which on the board above is
  11740.891 for 800x480 at 75 Hz. This limit never changes which timing is best.
- Saving replaces the whole chip or board, so send every limit each time. The modes are then solved
  again. If one would have no timing, or none within `max_error_millihertz`, the save gets 409
  `mode_would_not_fit`, which names the mode and its board. Delete that mode to go ahead.

## Saving while others work

A save checks every mode that it affects, which can take a while, and it goes on if you hang up.

- It never undoes a save or a deletion of the same chip or board that succeeded while it was under
  way. It gets 409 `changed_meanwhile` instead, and changes nothing. Read what's there now, and send
  it again if you still want it. `If-Match` and `If-None-Match` are ignored.
- Your team can go on posting modes, and saving other chips and boards. If that overtakes the save, it
  checks what changed, and meanwhile the saves of that chip's boards wait, or of that board's chip. If
  it's overtaken again, the posts to its boards wait too. That's usually well under a
  second, but with 50 boards that are hard to search, saves waited 8 s and posts 0.1 s. If a server
  stops during that, they wait up to 5 s more.
- A save has two minutes, including any waiting. A chip whose modes need more searching than that gets
  503, and nothing changes. To go ahead, save the table as a new chip, and then save each board with
  that as its `chip`. Each of those has two minutes of its own. Then delete the old chip.
- Other teams don't wait while a save reads or searches, but they do share the processor and the
  database's connections. Their posts took up to 0.03 s during a save of 1,000 full boards, and 0.1 s
  during 16 at once. Also, if a transaction keeps conflicting with others, all teams' writes pause while
  it tries alone. A save's takes some milliseconds, and no pause lasts over 2 s.

## Routes

Bodies are JSON, and callers send a bearer token. `…` stands for `/teams/:team`. A list comes in
pages, so pass its `next` as `?after=` for the rest.

| Route | Who | What it does |
|-|-|-|
| `POST /join`, `POST /login` | Anyone | Take `name` and `password`, and return a session's `token` |
| `POST /logout`, `POST /password` | Signed in | The second takes `old_password` and `new_password`, and ends your sessions, keys and invitations |
| `POST /logout/all` | Signed in | End all of your sessions, including this one. Keys and invitations stay |
| `POST /teams`, `GET /teams` | Signed in | Create a team from its `name` and own it, or list yours |
| `POST /invitations/accept` | Signed in | Join a team as an engineer, by an invitation's `code` |
| `POST`, `DELETE …/invitations` | Owner | Make a `code` with your `password`, or cancel all the unused ones |
| `PUT …/members/:account` | Owner | Set someone's `role` to `owner` or `engineer`, with your `password` |
| `DELETE …/members/:account` | Owner | Remove someone who isn't an owner |
| `GET …/members` | Engineer | List the team's people |
| `POST`, `GET …/keys`, `DELETE …/keys/:id` | Engineer | Make a key from a `label` and your `password`, list or revoke |
| `PUT`, `DELETE …/chips/:chip` | Engineer | Save or delete a chip |
| `PUT`, `DELETE …/boards/:board` | Engineer | Save a board with its `chip` and limits, or delete it with its modes |
| `GET …/chips`, `…/chips/:chip`, `…/boards` | Engineer or key | Read them |
| `POST …/boards/:board/modes` | Engineer or key | Solve a target, and keep it as one of the board's modes |
| `GET …/boards/:board/modes.csv` | Engineer or key | Download the board's modes |
| `DELETE …/boards/:board/modes?width=&height=&refresh_hz=` | Engineer | Take a mode off the board |
| `GET /healthz` | Anyone | Say whether the server is up |

An owner is an engineer too. Names of teams, chips and boards have 1 to 64 of `a-z`, `0-9`, `-` and
`_`. A reference is up to 10 GHz, and a table has 1 to 256 dividers. A divider, width or height is 1
to 65,535, and a minimum is 0 to 65,535. A target is 1 to 10,000 Hz, with up to three decimal places.

## If someone has your session

They can use up your account's password guesses, and then even the right password gets 429. So:

1. Log in, with `POST /login`.
2. End all of your sessions with `POST /logout/all`. It takes no password, and guesses never hold it up.
3. Log in again.
4. Change your password with `POST /password`. If their guesses have left a wait, that gets 429 until
   it's over. The change also ends your keys and invitations.

## What's proved, and what's tested

### The solver

These are **proved**, in src/solver.stet, for every chip, board and target in those ranges:
- It always finishes. It refuses only if no timing is admissible, and with the first reason that applies.
- A timing's divider is in the table, and its exact pixel clock is in the board's range.
- No porch, sync width or total is above a maximum of the chip or the board.
- The horizontal total is a multiple of eight, and at least the width plus the minimums.
- Every porch and sync width meets its minimum, and with the active length they add up to the total.
- The porches share the spare length, and the back one gets any odd one, until one is full. A sync
  width is above its minimum only if it has a maximum and both porches are full.
- No other admissible timing has a strictly smaller error. NOTES.md says which are admissible.
- A tie goes to the faster refresh, then the larger divider, then the fewer lines.
- The refresh is the exact ratio, and the error is the exact one, rounded up by less than 0.001 mHz.
- The same chip, limits and target give the same timing, whatever the table's order or repeats.

### The limit on the error

These are **proved**, in src/tolerance.stet, src/reach.stet and src/solver.stet:
- The limit never changes a timing, and no timing is given whose exact error is above it.
- A target is refused as too far off exactly when some timing is admissible, but none is near enough.
  The refusal holds the best timing's error.
- Saving a chip or a board checks its modes by a quicker search. That passes a mode exactly when
  solving it would give a timing.

It's only **tested** that each of the solver's refusals, here and above, reaches you with the right
status, code and message, and that a post isn't refused when it shouldn't be.

### From the database to a reply or a sheet

These are **proved**, in src/modes.stet, src/solutions.stet and src/sheet.stet:
- A reply is the cache's answer for the posted target, and the chip and limits just read for the board.
- A post saves its mode only once it has its timing, so one that the solver turns away saves nothing.
  The transaction that saves it has read the same chip and limits that it was solved for.
- A sheet has its header, and then one row for each target read for the board, in the order read.
  Each row has the cache's answer for the board's chip and limits, with every number under its own heading.
- A sheet's chip, limits and targets are read in one snapshot.
- The cache is asked by the whole chip, limits and target, and is only ever given the solver's answer
  for them, if that's within the limit on the error. Neither a question nor an answer loses anything
  by being kept as JSON.

Those proofs begin with what's read from the database, and stop at Stet's libraries. So it's only
**tested** that a chip or a board is saved with the table and limits that you sent, that the SQL
finds the right rows, that the cache returns what it was given, and that a reply or a sheet is sent
as it was made. src/model.tests compares the server with a plain model, across restarts.

### Saved modes

These are **proved**, in src/boards.stet, src/chips.stet, src/saved_modes.stet, src/cleared.stet,
src/fit.stet and src/main.stet:
- A board is saved only if each mode that its transaction found has a timing within all the limits.
- A chip is saved only if the same holds, for each board that its transaction found, of the modes that
  were found for that board beforehand, while it had the same limits and the same last post.
- For a board with no limit on the error, a chip's save may check just the largest width and height in
  each group of modes whose widths differ by multiples of eight. If that size fits, so does the group.
- Using an earlier search's results never changes whether a mode passes.
- A chip's transaction reads no modes, and a save searches only in the one function that uses a helper
  thread.
- No request writes a chip or a board without first calling the code that records a change.

That every saved mode always has a timing also rests on finding the modes, and on Postgres's
serializable transactions. Nor is it proved that a good save succeeds. So these are only **tested**:
- That a save finds all of its boards and modes, and groups them rightly. Also that a board's last post
  is read with its modes, and gets a new number with each new one.
- That `mode_would_not_fit` names a mode that wouldn't, and that the save then changes nothing.
- That posts, chips and boards which are saved at once leave no mode without a timing, in simulated
  races. test/races.py also races them on the built program.
- That no save undoes a later save or deletion, and that nothing else gives it `changed_meanwhile`.
  src/saves.tests holds a save up at each of its steps, and test/last_save.py runs slow ones.
- That a save succeeds while its team keeps posting, saving or keeping the solver busy, and that only
  the work which could overtake it waits. test/crowded_service.py times another team's posts.

### Teams and roles

These are **proved** or checked by the compiler, in src/main.stet and src/access.stet, for every route:
- A request opens a team's tables only after it has itself been let into that team, by a
  membership, a key or an invitation's code, or by creating the team. There are four exceptions:
  listing the caller's own teams, finding which of those have their invitations, counting those that
  they've created, and looking a code up.
- A request asks the cache only in the name of a team that it has been let into.
- Only a member's session can change chips or boards, or manage keys. Only an owner can change
  members or invitations, apart from creating a team, accepting an invitation or changing a password.
- Apart from those three, and the two functions that remove an engineer and cancel invitations, a
  write to members or invitations comes only after the library has accepted a password. That it was
  this owner's password is checked on every call.
- Only one route can change a password.
- A key can change modes only by the code that adds one. What that code does is only tested.

Those proofs trust the libraries to find who is signed in, to check a password, to look up a
membership, its role or a key, and to limit each statement to its team. They don't show that a reply
never depends on another team's data. So these are only **tested**:
- That no route shows or changes another team's data, and that an outsider gets the same replies
  and sheets whatever chips, boards and modes a team has saved.
- That a reply comes no sooner because another team has solved the same chip and target. Teams do
  share the processor and the cache's room, so an outsider can tell that the service is busy.
- That each role and key can do what it should, and that adding a mode removes no other.
- That an owner can't be removed, that a refused request changes nothing, and the limit on guesses.
- That `POST /logout/all` ends every session of the account and nothing else, whatever a thief is
  sending. test/theft.py tries that on the built program.
- When a key, a session or an invitation ends, and that a team always has an owner.
  src/roster_model.tests compares members and invitations with a plain model.
- That a new password ends its account's invitations, even one that's being made or accepted at that
  moment, and through crashes. test/races.py also races making one on the built program.

### The rest

Ranges and quotas are **checked at run time**, as each request comes in. Postgres checks that a
board's chip is one of its own team's. These are **tested**:
- Every quota, with callers that race for the last place, and the limit on idempotency keys.
- That a mode which was answered is kept through crashes and lost replies, and that a script gets 503
  while the database is down.
- That none of some 3,000 generated requests makes the server panic or answer 500.
- The largest table and board, on the built program. Its widest search takes about 40 ms, and a full
  sheet of those takes 10 to 15 s when nothing is cached.
- Saving a chip that 1,000 full boards use, on the built program. That takes about 0.3 s, and under a
  second while scripts post to those boards, even if they all limit the error. With a table that's
  crafted to be hard to search, it takes about 0.15 s for each board.

slow/run.sh has two checks that take minutes, so the gate leaves them out. One saves a chip beside five
million modes of other teams, and the other uses up a save's two minutes.
