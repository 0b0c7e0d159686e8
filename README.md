# Mode-Line Timing Solver

An HTTP service on Postgres for bringing up display controllers. A team saves its chip's divider
table and porch minimums. A build script posts a resolution and a refresh rate, and gets the divider,
porches and sync widths with the smallest refresh error. A board's modes download as one CSV sheet.

## Running it

Build it with `stet build`, and give it a database on Postgres 14 or later. It creates its own tables.

    DATABASE_URL=postgres://localhost/modelines tmp/main

It listens on `HOST` and `PORT`, which default to 127.0.0.1 and 8080. Once it's deployed, list the
names that it's called by in `HOSTS`. Any number of copies can share the database. When you upgrade,
stop the older copies first, since one that's still serving goes by its own rules on who may do what.

## An example

An engineer signs up, and sets up a team, a chip, a board and a key.

```sh
url=http://127.0.0.1:8080
field() { python3 -c "import json, sys; print(json.load(sys.stdin)['$1'])"; }

me="Authorization: Bearer $(curl -s $url/join --json '{"name": "ann", "password": "a long password"}' | field token)"
team=$url/teams/$(curl -s $url/teams -H "$me" --json '{"name": "displays"}' | field id)
curl -s -X PUT $team/chips/dc1 -H "$me" --json '{
  "reference_hz": 594000000,
  "dividers": [4, 8, 22],
  "minimums": {
    "horizontal": {"front_porch": 16, "sync": 32, "back_porch": 16},
    "vertical": {"front_porch": 3, "sync": 5, "back_porch": 6}}}'
curl -s -X PUT $team/boards/kiosk -H "$me" --json '{"chip": "dc1"}'
key="Authorization: Bearer $(curl -s $team/keys -H "$me" --json '{"label": "ci", "password": "a long password"}' | field key)"
```

The build script solves a mode, and downloads the sheet.

```sh
curl -s $team/boards/kiosk/modes -H "$key" --json '{"width": 1366, "height": 768, "refresh_hz": 59.94}'
curl -s $team/boards/kiosk/modes.csv -H "$key"
```

The first reply is:

```json
{"divider": 4,
 "horizontal": {"active": 1366, "front_porch": 329, "sync": 32, "back_porch": 329, "total": 2056},
 "vertical": {"active": 768, "front_porch": 214, "sync": 5, "back_porch": 218, "total": 1205},
 "refresh_hz": {"numerator": 594000000, "denominator": 9909920},
 "error_millihertz": 0.062}
```

The pixel clock is `reference_hz` / `divider`. `refresh_hz` is the exact ratio of `reference_hz` to
divider × horizontal total × vertical total. `error_millihertz` is its distance from the target,
rounded up to three places, so 0 means an exact match. A chip that's too slow for a target still gets
its best timing, so have your script check the error. Totals have no maximum, so a fast clock can win
with a lot of blanking, as it does here.

## Routes

Bodies are JSON, and callers send a bearer token. `…` stands for `/teams/:team`. A list comes in
pages, so pass its `next` as `?after=` for the rest.

| Route | Who | What it does |
|-|-|-|
| `POST /join`, `POST /login` | Anyone | Take `name` and `password`, and return a session's `token` |
| `POST /logout`, `POST /password` | Signed in | The second takes `old_password` and `new_password`, and ends your sessions, keys and invitations |
| `POST /teams`, `GET /teams` | Signed in | Create a team from its `name` and own it, or list yours |
| `POST /invitations/accept` | Signed in | Join a team as an engineer, by an invitation's `code` |
| `POST`, `DELETE …/invitations` | Owner | Make a `code` with your `password`, or cancel all the unused ones |
| `PUT …/members/:account` | Owner | Set someone's `role` to `owner` or `engineer`, with your `password` |
| `DELETE …/members/:account` | Owner | Remove someone who isn't an owner |
| `GET …/members` | Engineer | List the team's people |
| `POST`, `GET …/keys`, `DELETE …/keys/:id` | Engineer | Make a key from a `label` and your `password`, list or revoke |
| `PUT`, `DELETE …/chips/:chip` | Engineer | Save or delete a chip |
| `PUT`, `DELETE …/boards/:board` | Engineer | Save a board with its `chip`, or delete it with its modes |
| `GET …/chips`, `…/chips/:chip`, `…/boards` | Engineer or key | Read them |
| `POST …/boards/:board/modes` | Engineer or key | Solve a target, and keep it as one of the board's modes |
| `GET …/boards/:board/modes.csv` | Engineer or key | Download the board's modes |
| `DELETE …/boards/:board/modes?width=&height=&refresh_hz=` | Engineer | Take a mode off the board |
| `GET /healthz` | Anyone | Say whether the server is up |

An owner is an engineer too. Names of teams, chips and boards have 1 to 64 of `a-z`, `0-9`, `-` and
`_`. A reference is up to 10 GHz, and a table has 1 to 256 dividers. A divider, width or height is 1
to 65,535, and a minimum is 0 to 65,535. A target is 1 to 10,000 Hz, with up to three decimal places.

## What's proved, and what's tested

### The solver

These are **proved**, in src/solver.stet, for every chip and target in those ranges:
- It always finishes with a timing, whose divider is in the table.
- The horizontal total is a multiple of eight, and at least the width plus the minimums.
- Every porch and sync width meets its minimum, and with the active length they add up to the total.
- A sync width is exactly its minimum. The porches share the rest, and the back one gets any odd one.
- No other timing that meets the minimums, with a divider from the table and such a total, has a
  strictly smaller error.
- A tie goes to the faster refresh, then the larger divider, then the fewer lines.
- The refresh is the exact ratio, and the error is the exact one, rounded up by less than 0.001 mHz.
- The same chip and target give the same timing, whatever the table's order or repeats.

### From the database to a reply or a sheet

These are **proved**, in src/modes.stet, src/solutions.stet and src/sheet.stet:
- A reply is the cache's answer for the posted target and the chip just read for the board.
- A post saves its mode only once it has its timing, so one that the solver turns away saves nothing.
- A sheet has its header, and then one row for each target read for the board, in the order read.
  Each row has the cache's answer for the board's chip, with every number under its own heading.
- A sheet's chip and targets are read in one snapshot.
- The cache is asked by the whole chip and target, and is only ever given the solver's answer for
  them. Neither a question nor an answer loses anything by being kept as JSON.

Those proofs stop at the SQL and at Stet's libraries. So it's only **tested** that the statements
save and find the right rows, that the cache returns what it was given, and that a reply or a sheet
is sent as it was made. src/model.tests compares the server with a plain model, across restarts.

### Teams and roles

These are **proved** or checked by the compiler, in src/main.stet and src/access.stet, for every route:
- A request opens a team's tables only after it has itself been let into that team, by a
  membership, a key or an invitation's code, or by creating the team. There are four exceptions:
  listing the caller's own teams, finding which of those have their invitations, counting those that
  they've created, and looking a code up.
- A request asks the cache only in the name of a team that it has been let into.
- Only a member's session can change chips or boards, or manage keys. Only an owner can change
  members or invitations, apart from creating a team, accepting an invitation or changing a password.
- Apart from those three, and the two functions that remove an engineer and cancel invitations, a
  write to members or invitations comes only after the library has accepted a password. That it was
  this owner's password is checked on every call.
- Only one route can change a password.
- A key can write to modes only through the function that adds one.

Those proofs trust the libraries to find who is signed in, to check a password, to look up a
membership, its role or a key, and to limit each statement to its team. They don't show that a reply
never depends on another team's data. So these are only **tested**:
- That no route shows or changes another team's data, and that an outsider gets the same replies
  and sheets whatever chips, boards and modes a team has saved.
- That a reply comes no sooner because another team has solved the same chip and target. Teams do
  share the processor and the cache's room, so an outsider can tell that the service is busy.
- That each role and key can do what it should, and that adding a mode removes no other.
- That an owner can't be removed, that a refused request changes nothing, and the limit on guesses.
- When a key, a session or an invitation ends, and that a team always has an owner.
  src/roster_model.tests compares members and invitations with a plain model.
- That a new password ends its account's invitations, even one that's being made or accepted at that
  moment, and through crashes. test/races.py also races making one on the built program.

### The rest

Ranges and quotas are **checked at run time**, as each request comes in. Postgres checks that a
board's chip is one of its own team's. These are **tested**:
- Every quota, with callers that race for the last place, and the limit on idempotency keys.
- That a mode which was answered is kept through crashes and lost replies, and that a script gets 503
  while the database is down.
- That none of some 3,000 generated requests makes the server panic or answer 500.
- The largest table and board, on the built program. Its widest search takes about 40 ms, and a full
  sheet of those takes 10 to 15 s when nothing is cached.
