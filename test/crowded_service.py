#!/usr/bin/env python3
# A new team saves a chip of 1,000 boards while its script posts, and while another team works. The
# database's statistics know only the other teams' modes, so it plans the new team's reads badly.
import itertools
import json
import os

from service import MINIMUMS, add_boards, call, join_with_team, require_psql, run_sql, running_server
from work import repeating, timed

OTHER_TEAMS = int(os.environ.get("OTHER_TEAMS", 1))
BOARDS = 1_000
CHIP = {"reference_hz": 594_000_000, "dividers": [4, 8, 22], "minimums": MINIMUMS}
KIOSK = {
    "chip": "dc1",
    "pixel_clock_hz": {"min": 26_400_000, "max": 46_800_000},
    "maximums": {"horizontal": {"total": 1200}, "vertical": {"total": 650}},
    "max_error_millihertz": 100,
}


def join_with_kiosks(name, count, widths):
    session, team = join_with_team(name)
    call(session, "PUT", f"{team}/chips/dc1", CHIP)
    add_boards(session, team, count, KIOSK, [{"width": width, "height": 480, "refresh_hz": 60} for width in widths])
    return session, team


def post_own(session, team, board):
    target = {"width": 400, "height": 460, "refresh_hz": 60}
    timing = json.loads(call(session, "POST", f"{team}/boards/b{board}/modes", target))
    totals = (timing["horizontal"]["total"], timing["vertical"]["total"])
    assert (timing["divider"], totals, timing["error_millihertz"]) == (22, (720, 625), 0), timing


def post_strangers(session, team):
    target = {"width": 800, "height": 480, "refresh_hz": 60}
    assert json.loads(call(session, "POST", f"{team}/boards/b0/modes", target))["error_millihertz"] == 6.401


def save_during_posts(own, stranger, boards, rate):
    """Each team is a session and a path. Returns the longest that the stranger waited."""
    session, team = own
    chip = {**CHIP, "maximums": {"horizontal": {"total": 4096}}}
    with repeating(lambda _: post_own(*own, next(boards)), pause=1 / rate) as own_posts:
        with repeating(lambda _: post_strangers(*stranger), pause=1 / 20) as strangers_posts:
            took = timed(call, session, "PUT", f"{team}/chips/dc1", chip).seconds
    print(f"at {rate} posts a second, the save took {took:.2f} s,", end=" ")
    print(f"its team's posts {max(own_posts):.3f} s, and a stranger's {max(strangers_posts):.3f} s")
    return max(strangers_posts)


@running_server()
def main():
    run_sql("alter table mode set (autovacuum_enabled = false)")
    for n in range(OTHER_TEAMS):
        join_with_kiosks(f"old{n}", BOARDS, range(551, 801))
    bo = join_with_kiosks("bo", 1, [])
    run_sql("analyze board, chip, mode")
    ann = join_with_kiosks("ann", BOARDS, range(571, 801))
    boards = itertools.cycle(range(BOARDS))

    # A busy machine may hold up any one request, but a save that held others up would do so each time.
    assert min([save_during_posts(ann, bo, boards, rate) for rate in [1, 10, 100]]) < 0.5


require_psql()
main()
