# Reviews

## 2027-01-07, at 9562ca0

I found one bug. I saw no wrong timing, no lost data, and no way into another team.

### Bug: saving a chip gets 500 while its boards are being saved

Input:
1. Save the chip `dc1` with `reference_hz` 2376000000, the dividers 1 to 256, and README's minimums.
2. Save 1,000 boards as

       {"chip": "dc1", "max_error_millihertz": 1,
        "maximums": {"horizontal": {"total": 1200}, "vertical": {"total": 650}}}

3. Give each board 250 modes. I posted random ones to one board until 250 had got 200, with widths of
   600 to 800, heights of 400 to 480, and 50, 59.94, 60 or 75 Hz. I copied those to the rest by SQL.
4. Save the chip with `"maximums": {"horizontal": {"total": 4096}}` added. At the same time, save
   every board again with a limit of 1.5, eight at a time.

The right answer is 204 for all of them, since every mode fits in either order. NOTES.md also allows
503 if the solver is too busy, and says that a chip's save is given two minutes.

The boards got 204. The chip got 500 after about 2 s, in ten tries of ten, and wasn't saved:

    {"error":"this needs more CPU time than a request's limit of 250 ms: it may have been done, so check before you try again"}

Alone, that save gets 204 in 1.2 s. It also got 204 when the boards were saved one or two at a time.

A crafted table shows the same with ten boards and no SQL:
1. Save a chip with `reference_hz` 9929606400 and README's minimums. Its dividers are 8209 and the 129
   divisors of 151,200 below that.
2. Save ten boards with a limit of 0, and maximum totals of 65535 across and 8208 down. Post the
   widths 551 to 800 to each, with height 480, at 1 Hz.
3. Save the chip again, which takes about 2 s. After 0.1 s, save four boards with 65534 across.

The chip got that 500 in three tries of three.

### For the owner to decide

1. **Should someone with a stolen session be able to block a password change?** I sent `POST /password`
   wrong passwords with such a session, about 16 a second from one address. Half a minute later the
   owner logged in from another address, and sent the right one. All 67 of their tries over 200 s got
   429, and the stolen session could still save a chip. A new password is the only route that ends
   another session. Logging in 20 times did push it out, but nothing tells a user that. The 429 is the
   library's limit on guesses, so I haven't counted it as a bug. The library expects a way to end all
   of one's sessions without the password (`stet doc account.change_password_with_rules`).
2. **Does it matter that a chip can become impossible to save?** With the crafted table above and 1,000
   full boards, saving the chip unchanged got 503 after two minutes, on an idle server. README gave
   46 s as the worst that had been seen. Ordinary tables took under 3 s alone.
3. **May one team's save hold up the others?** While a chip with 1,000 full boards under an error limit
   was saved during posts, another team's posts took up to 1.1 s, where 0.01 s is usual. Anyone who
   signs up can set that up.
4. **Should a board take an error limit that a saved mode is outside?** This is NOTES.md's open question.
   A board that has 800x480 at 75 Hz, as the ticket's does, gets 409 `mode_would_not_fit` for a limit
   of 100, until that mode is deleted.

### What I tried, and found right

- The ticket's cases, each end of the error limit, and numbers written in odd ways, such as `-0`, `1e2`
  and `0.0010`. Unknown and repeated fields, odd paths and labels, and paging through 326 boards.
- 12,000 random saves, posts, deletions and downloads, against a separate brute-force model in exact
  fractions. Every timing, refusal and sheet agreed.
- A team's routes with no token, as a stranger, with another team's key and with its own. A removed
  engineer's keys and invitations, before and after they rejoined. Repeats under an idempotency key.
- 100 callers filling one board, and 500 races of a chip, an error limit and two posts.
- Killing a second copy of the server four times during posts. Every mode that had been answered was
  kept, and both copies gave the same sheets.
- Hanging up on a sheet that others were waiting for, 400 sheets at once, and one team's posts while
  another asked for 399 of the slowest sheets.
