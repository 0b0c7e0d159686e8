# Reviews

## 2027-01-07, at 9562ca0

I found one bug. I saw no wrong timing, no lost data, and no way into another team.

### Bug: saving a chip gets 500 while its boards are being saved

Input:
1. Save the chip `dc1` with `reference_hz` 2376000000, the dividers 1 to 256, and README's minimums.
2. Save 1,000 boards as

       {"chip": "dc1", "max_error_millihertz": 1,
        "maximums": {"horizontal": {"total": 1200}, "vertical": {"total": 650}}}

3. Give each board 250 modes. I posted random ones to one board until 250 had got 200, with widths of
   600 to 800, heights of 400 to 480, and 50, 59.94, 60 or 75 Hz. I copied those to the rest by SQL.
4. Save the chip with `"maximums": {"horizontal": {"total": 4096}}` added. At the same time, save
   every board again with a limit of 1.5, eight at a time.

The right answer is 204 for all of them, since every mode fits in either order. NOTES.md also allows
503 if the solver is too busy, and says that a chip's save is given two minutes.

The boards got 204. The chip got 500 after about 2 s, in ten tries of ten, and wasn't saved:

    {"error":"this needs more CPU time than a request's limit of 250 ms: it may have been done, so check before you try again"}

Alone, that save gets 204 in 1.2 s. It also got 204 when the boards were saved one or two at a time.

A crafted table shows the same with ten boards and no SQL:
1. Save a chip with `reference_hz` 9929606400 and README's minimums. Its dividers are 8209 and the 129
   divisors of 151,200 below that.
2. Save ten boards with a limit of 0, and maximum totals of 65535 across and 8208 down. Post the
   widths 551 to 800 to each, with height 480, at 1 Hz.
3. Save the chip again, which takes about 2 s. After 0.1 s, save four boards with 65534 across.

The chip got that 500 in three tries of three.

### For the owner to decide

1. **Should someone with a stolen session be able to block a password change?** I sent `POST /password`
   wrong passwords with such a session, about 16 a second from one address. Half a minute later the
   owner logged in from another address, and sent the right one. All 67 of their tries over 200 s got
   429, and the stolen session could still save a chip. A new password is the only route that ends
   another session. Logging in 20 times did push it out, but nothing tells a user that. The 429 is the
   library's limit on guesses, so I haven't counted it as a bug. The library expects a way to end all
   of one's sessions without the password (`stet doc account.change_password_with_rules`).
2. **Does it matter that a chip can become impossible to save?** With the crafted table above and 1,000
   full boards, saving the chip unchanged got 503 after two minutes, on an idle server. README gave
   46 s as the worst that had been seen. Ordinary tables took under 3 s alone.
3. **May one team's save hold up the others?** While a chip with 1,000 full boards under an error limit
   was saved during posts, another team's posts took up to 1.1 s, where 0.01 s is usual. Anyone who
   signs up can set that up.
4. **Should a board take an error limit that a saved mode is outside?** This is NOTES.md's open question.
   A board that has 800x480 at 75 Hz, as the ticket's does, gets 409 `mode_would_not_fit` for a limit
   of 100, until that mode is deleted.

### What I tried, and found right

- The ticket's cases, each end of the error limit, and numbers written in odd ways, such as `-0`, `1e2`
  and `0.0010`. Unknown and repeated fields, odd paths and labels, and paging through 326 boards.
- 12,000 random saves, posts, deletions and downloads, against a separate brute-force model in exact
  fractions. Every timing, refusal and sheet agreed.
- A team's routes with no token, as a stranger, with another team's key and with its own. A removed
  engineer's keys and invitations, before and after they rejoined. Repeats under an idempotency key.
- 100 callers filling one board, and 500 races of a chip, an error limit and two posts.
- Killing a second copy of the server four times during posts. Every mode that had been answered was
  kept, and both copies gave the same sheets.
- Hanging up on a sheet that others were waiting for, 400 sheets at once, and one team's posts while
  another asked for 399 of the slowest sheets.

## 2027-01-07, a second review, at 5c98383

I looked where the review above didn't, and found one more bug. I saw no wrong timing, no lost mode,
and no way into another team. The code hasn't changed since that review, so its bug is still open.

### Bug: a new team can't save its chip while a script posts one mode a second

Input, with README's own chip and board:
1. Begin with a service whose other teams have many modes, and whose statistics in Postgres are up to
   date. I copied in most of 4.7 million modes by SQL, and ran `analyze mode`. The rest is all by HTTP.
2. In a new team, save the chip `dc1`, and 1,000 boards like `kiosk`, from `board-0000` to `board-0999`.
3. Take each width from 571 to 800, four at a time, and post it to every board, with height 480, at 60 Hz.
4. Have one script go on posting a new mode each second, such as 400x460 at 60 Hz, to one board after
   another.
5. Save the chip with `"maximums": {"horizontal": {"total": 4096}}` added.

The right answer is 204, since every mode fits. README says that such a save takes about 2 s during
posts. NOTES.md allows 503 if the solver is too busy, and gives the save two minutes. Here the solver
had almost nothing else to do.

The save got this 503 after 12 or 13 s, in ten tries of ten:

    {"error":"it can't be done now"}

With ten or more posts a second, it got that in seven tries of seven, and the chip wasn't saved. The
posts all got 200, but another team's took up to 2 s, where 0.01 s is usual.

These made a difference:
- With no posts, or only another team's, the save got 204 in 4 or 5 s.
- Postgres didn't renew its statistics by itself, in the four minutes after step 3. Once I ran
  `analyze mode` again, the save got 204 in five tries of five during posts, in at most 1.3 s.
- If step 3 filled one board at a time, the save got 204 during posts, though it took up to 8 s.

For a quicker start, I also saw it with just two other teams of 250,000 modes each. I set a third up
by steps 1 to 3 of the review above, with a limit of 100 and names of 64 characters. I saved its chip
straight away, while four callers deleted and posted modes, and got 503 in three tries of three.

### For the owner to decide

1. **May a save that its sender gave up on replace a later one?** With the crafted table above and 20
   full boards, I sent a chip, hung up after 0.3 s, and saved a table of two dividers, which got 204.
   Eight seconds later the chip had the abandoned table, and nobody was told. Likewise, a save with
   `If-None-Match: *` or a wrong `If-Match` replaces the chip anyway. NOTES.md promises neither.
2. **Is it enough that a new password ends a key within about three seconds?** I began a request with a
   key, and held its body back until its maker's password change had been answered. Up to 2 s later, it
   still saved a mode, or read a chip that was saved after the change. An old session could do that
   read too, but not the write. From 3 s on, all got 503. New requests got 401 at once, and revoking
   the key or removing its maker stopped even a held one.
3. **Should names that look alike be allowed?** `ann` and `аnn`, with a Cyrillic first letter, can both
   sign up. The list of members gives an owner only an id, a name and a role to choose a new owner by.

### What I tried, and found right

- Upgrading one database from 1b2f12f through 00267cd to this build. Sheets, limits, sessions and keys
  were kept, and the invitation with no known maker had ended.
- Cutting all of the server's connections to Postgres 25 times during 10,000 posts. Every mode that got
  200 was kept. So were 13 others, as many as were told that theirs may have been done.
- 30,000 saves, deletions, posts and downloads by 24 callers on two chips and two boards. None got a 5xx.
- Filling and emptying a team with 64 callers, and 16 saves at once of a chip with 1,000 full boards.
- Removing an engineer, logging them out or changing their password during their slow save of a chip.
  Each save was refused, and changed nothing.
- Eight people racing for one invitation, and a new key and a login racing a new password, 40 times each.
- Odd numbers and paths when deleting a mode, odd ids, cursors and account names, empty groups of limits,
  paging through 20 teams of one name, and a sheet's headers.
