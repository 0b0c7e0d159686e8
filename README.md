# Mode-Line Timing Solver

This is an HTTP service for engineers who are bringing up a display controller, and need timings for
an odd panel. Such a chip makes its pixel clock by dividing a fixed reference, so only a few clocks
exist, and most refresh rates can only be approached.

A team saves each *chip* with its own divider table and porch minimums, and each *board* with the chip
that it uses and its panel's limits. A build script then posts a *mode*, which is a resolution and a
refresh rate. It gets back the *timing* with the smallest refresh error: a divider, porches and sync
widths. The service keeps each board's modes in Postgres, and gives them all as one CSV sheet.

## Running it

Build it with `stet build`, and give it a database on Postgres 14 or later. It creates its own tables.

    DATABASE_URL=postgres://localhost/modelines tmp/main

It listens on `HOST` and `PORT`, which default to 127.0.0.1 and 8080. Once it's deployed, list the
names that it's called by in `HOSTS`. Any number of copies can share the database. When you upgrade,
stop the older copies first, since one that's still serving goes by its own rules.

## An example

An engineer signs up, and sets up a team, a chip, a board with its panel's limits, and a key. These
commands need Python 3 and curl 7.82 or later.

```sh
url=http://127.0.0.1:8080
field() { python3 -c "import json, sys; print(json.load(sys.stdin)['$1'])"; }

me="Authorization: Bearer $(curl -s $url/join --json '{"name": "ann", "password": "a long password"}' | field token)"
team=$url/teams/$(curl -s $url/teams -H "$me" --json '{"name": "displays"}' | field id)
curl -s -X PUT $team/chips/dc1 -H "$me" --json '{
  "reference_hz": 594000000,
  "dividers": [4, 8, 22],
  "minimums": {
    "horizontal": {"front_porch": 16, "sync": 32, "back_porch": 16},
    "vertical": {"front_porch": 3, "sync": 5, "back_porch": 6}}}'
curl -s -X PUT $team/boards/kiosk -H "$me" --json '{
  "chip": "dc1",
  "pixel_clock_hz": {"min": 26400000, "max": 46800000},
  "maximums": {"horizontal": {"total": 1200}, "vertical": {"total": 650}},
  "max_error_millihertz": 100}'
key="Authorization: Bearer $(curl -s $team/keys -H "$me" --json '{"label": "ci", "password": "a long password"}' | field key)"
```

The build script solves a mode, and downloads the sheet.

```sh
curl -s $team/boards/kiosk/modes -H "$key" --json '{"width": 800, "height": 480, "refresh_hz": 60}'
curl -s $team/boards/kiosk/modes.csv -H "$key"
```

The first reply is:

```json
{"divider": 22,
 "horizontal": {"active": 800, "front_porch": 20, "sync": 32, "back_porch": 20, "total": 872},
 "vertical": {"active": 480, "front_porch": 14, "sync": 5, "back_porch": 17, "total": 516},
 "refresh_hz": {"numerator": 594000000, "denominator": 9898944},
 "error_millihertz": 6.401}
```

The pixel clock is `reference_hz` / `divider`. `refresh_hz` is the exact ratio of `reference_hz` to
divider × horizontal total × vertical total. `error_millihertz` is its distance from the target,
rounded up to three places, so 0 means an exact match. On a board with no
`max_error_millihertz`, a target that can't be reached still gets its best timing, however far off.

If timings tie on the error, the faster refresh wins, then the larger divider, then the fewer lines.
The porches share any spare length equally, and the back porch gets any odd pixel or line.

## Limits

Without limits, a fast clock can win with a lot of blanking. The target above would get 148.5 MHz and
a frame of 5000 by 495. Every limit is optional, and includes its end.

| Limit | Of | Range |
|-|-|-|
| `front_porch`, `sync` and `back_porch`, in `maximums.horizontal` or `.vertical` | A chip or a board | 0 to 65,535 |
| `total`, in the same places | A chip or a board | 1 to 65,535 |
| `pixel_clock_hz.min` and `.max` | A board | 1 Hz to 10 GHz |
| `max_error_millihertz` | A board | 0 to 10,000,000, with up to three decimal places |

- Where the chip and the board both give a maximum, the lower one counts. Once one porch is at its
  maximum, the other takes the rest. A sync width stays at its minimum unless it has a maximum and both
  porches are at theirs.
- If no timing is within the clock range and the maximums, a post gets 409 and saves nothing. Its
  `code` is the first that applies of `no_clock`, `no_horizontal_fit` and `no_vertical_fit`.
- Otherwise, if the best timing is too fast or too slow by more than `max_error_millihertz`, the post
  gets 409 `error_too_large`, and saves nothing. The message gives that error as a reply would, such as
  11740.891 for 800x480 at 75 Hz on the board above. With a limit of 0, only an exact match will do.
- Saving replaces the whole chip or board, so send every limit each time. The modes are then solved
  again, so to keep their old timings, save a new table as another chip.
- If a save would leave a mode with no timing, or none within `max_error_millihertz`, it gets 409
  `mode_would_not_fit`, and changes nothing. The message names one such mode and its board. Delete
  that mode to go ahead.

## Saving while others work

A save checks every mode that it affects, which can take a while, and it goes on if you hang up.

- It never undoes a save or a deletion of the same chip or board that succeeded while it was under
  way. It gets 409 `changed_meanwhile` instead, and changes nothing. Read what's there now, and send
  it again if you still want it. `If-Match` and `If-None-Match` are ignored.
- Your team can go on posting modes, and saving other chips and boards. If that overtakes the save, it
  checks what changed, and meanwhile the saves of that chip's boards wait, or of that board's chip. If
  it's overtaken again, the posts to its boards wait too. That's usually well under a
  second, but with 50 boards that are hard to search, saves waited 8 s and posts 0.1 s. If a server
  stops during that, they wait up to 5 s more.
- A save has two minutes, including any waiting. A chip whose modes need more searching than that gets
  503, and nothing changes. To go ahead, save the table as a new chip, and then save each board with
  that as its `chip`. Each of those has two minutes of its own. Then delete the old chip.
- Other teams don't wait while a save reads or searches, but they do share the processor and the
  database's connections. Their posts took up to 0.03 s during a save of 1,000 full boards, and 0.1 s
  during 16 at once. Also, if a transaction keeps conflicting with others, all teams' writes pause while
  it tries alone. A save's takes some milliseconds, and no pause lasts over 2 s.

## Routes

Bodies are JSON, and callers send a bearer token. `…` stands for `/teams/:team`. A list comes in
pages, so pass its `next` as `?after=` for the rest.

| Route | Who | What it does |
|-|-|-|
| `POST /join`, `POST /login` | Anyone | Take `name` and `password`, and return a session's `token` |
| `POST /logout`, `POST /password` | Signed in | The second takes `old_password` and `new_password`, and ends your sessions, keys and invitations |
| `POST /logout/all` | Signed in | End all of your sessions, including this one. Keys and invitations stay |
| `POST /teams`, `GET /teams` | Signed in | Create a team from its `name` and own it, or list yours |
| `POST /invitations/accept` | Signed in | Join a team as an engineer, by an invitation's `code` |
| `POST`, `DELETE …/invitations` | Owner | Make a `code` with your `password`, or cancel all the unused ones |
| `PUT …/members/:account` | Owner | Set someone's `role` to `owner` or `engineer`, with your `password` |
| `DELETE …/members/:account` | Owner | Remove someone who isn't an owner |
| `GET …/members` | Engineer | List the team's people |
| `POST`, `GET …/keys`, `DELETE …/keys/:id` | Engineer | Make a key from a `label` and your `password`, list or revoke |
| `PUT`, `DELETE …/chips/:chip` | Engineer | Save or delete a chip |
| `PUT`, `DELETE …/boards/:board` | Engineer | Save a board with its `chip` and limits, or delete it with its modes |
| `GET …/chips`, `…/chips/:chip`, `…/boards` | Engineer or key | Read them |
| `POST …/boards/:board/modes` | Engineer or key | Solve a target, and keep it as one of the board's modes |
| `GET …/boards/:board/modes.csv` | Engineer or key | Download the board's modes |
| `DELETE …/boards/:board/modes?width=&height=&refresh_hz=` | Engineer | Take a mode off the board |
| `GET /healthz` | Anyone | Say whether the server is up |

NOTES.md has the quotas, and the finer rules on keys, invitations and refusals.

An owner is an engineer too. Names of teams, chips and boards have 1 to 64 of `a-z`, `0-9`, `-` and
`_`. A reference is up to 10 GHz, and a table has 1 to 256 dividers. A divider, width or height is 1
to 65,535, and a minimum is 0 to 65,535. A target is 1 to 10,000 Hz, with up to three decimal places.

## If someone has your session

They can use up your account's password guesses, and then even the right password gets 429. So:

1. Log in, with `POST /login`.
2. End all of your sessions with `POST /logout/all`. It takes no password, and guesses never hold it up.
3. Log in again.
4. Change your password with `POST /password`. If their guesses have left a wait, that gets 429 until
   it's over. The change also ends your keys and invitations.

## What's proved, and what's only tested

`stet prove` proves a rule for every input. The proofs trust Stet's libraries and Postgres, and can't
see what a SQL statement does. So it's only tested that what you send is stored and found again, that
the cache gives back what it was given, and that a reply reaches you with the right status and words.

**You get the best timing.** It's proved that a timing uses a divider from your table, meets your
minimums, breaks no limit, and has a horizontal total that's a multiple of eight. No other timing that
the rules above allow has a smaller error, and ties and spare length go as described. The refresh is
exact, and the error is rounded up by less than 0.001 mHz. The same request against the same table
and limits gives the same timing, and the limit on the error never changes which one that is.

**A mode is turned down only if it can't be met.** It's proved that the solver always finishes, and
refuses just when no timing is within your limits, for the first reason that applies. A post that it
refuses saves nothing. It's only tested that nothing else turns a good post away.

**Replies and sheets are up to date.** It's proved that each is worked out for the chip and limits that
were read for that request. A sheet has a row for each mode that was read with them, with every number
under its own heading.

**A saved mode always has a timing.** It's proved that a mode is saved only under the chip and limits
that it was solved for, and that a board is saved only if all the modes found for it still have timings.
The same is proved of a chip, though where a board has no limit on the error, its largest sizes stand
for its modes. A chip's save checks the modes in advance, so it's also proved that every route which
adds a mode has the board marked as changed, and that the save goes ahead only if each board still has
the limits and the mark that it was checked with. Storing the mark, and finding all the modes or their
largest sizes, are only tested. So are posts and saves that race, and which mode a refusal names.

**A save neither undoes nor loses to other work.** It's proved that no route writes a chip or a board
without first calling the code that records a change. It's only tested that this stops an earlier save,
that a good save succeeds while its team keeps working, and that other teams don't wait for it.

**Teams are kept apart.** It's proved that a request reaches a team's data and remembered timings only
after its caller has been let into that team. The exceptions are finding the caller's own teams and
invitations, counting the teams that they've created, and looking up an invitation's code. It's only
tested that an outsider's replies show nothing of what a team has saved, and come no sooner for what
it has solved. An outsider can tell that the service is busy.

**Each caller can do only what their role allows.** It's proved that only a member changes chips,
boards or keys, and that a key changes modes only by the code that adds one. Only an owner changes
members or invitations, apart from creating a team, accepting an invitation or changing a password.
Inviting someone or setting a role needs a password too, and it's checked on every call that it was
that owner's. It's only tested that a team always has an owner, that guesses are limited, and that
sessions, keys and invitations end when they should, even during a race or a theft.

**The service holds up.** Ranges and quotas are checked as each request comes in. It's only tested that
quotas hold in a race, that an answered mode survives a crash, and that some 3,000 generated requests
cause no panic or 500.

## Running the checks

    stet prove --thorough
    stet test --thorough --scripts

The scripts in test/ run the built program at its largest sizes, where it takes about this long:

| Job | Time |
|-|-|
| Solving the slowest mode | 40 ms |
| Downloading a full sheet of those, with nothing remembered | 10 to 15 s |
| Saving a chip that 1,000 full boards use | 0.3 s, or under 1 s during posts |
| Saving a chip whose table is crafted to be hard to search | 0.15 s for each full board |

After `stet build`, slow/run.sh runs two more checks, which take minutes. One saves a chip beside five
million modes of other teams, and the other uses up a save's two minutes.
