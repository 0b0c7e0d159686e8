#!/usr/bin/env python3
# Saves a chip that a team's 1,000 full boards all use, alone and while scripts go on posting. It does
# so again once each board has a limit on the error, when every mode needs a search.
import itertools
import json
from concurrent.futures import ThreadPoolExecutor

from service import SLOWEST_CHIP, call, join_with_team, read_sheet, require_psql, run_sql, running_server, send
from work import repeating, timed

BOARDS, MODES, SCRIPTS = 1_000, 250, 4
LIMITS = {"pixel_clock_hz": {"max": 10**8}, "maximums": {"horizontal": {"total": 1200}}}


def fill_boards():
    """Leaves one place on each board. Posting this many modes would take minutes."""
    run_sql(f"""
        insert into mode select team_id, name, 800 + n, 480 + substr(name, 2)::int, 60
        from board, generate_series(1, {MODES - 1}) n""")


def post(session, team, board):
    call(session, "POST", f"{team}/boards/b{board}/modes", {"width": 800, "height": 480, "refresh_hz": 60})


def save_chip(session, team, most_lines, **changes):
    chip = {**SLOWEST_CHIP, "maximums": {"vertical": {"total": most_lines}}, **changes}
    (status, text), took = timed(send, session, "PUT", f"{team}/chips/dc1", chip)
    print(f"saving the chip got {status} in {took:.2f} s")
    return status, text


def save_chip_during_posts(session, team, most_lines):
    boards_of = [itertools.cycle(range(script, BOARDS, SCRIPTS)) for script in range(SCRIPTS)]

    def post_and_delete(script):
        """Each of these posts writes a row that the chip's check reads."""
        board = next(boards_of[script])
        post(session, team, board)
        call(session, "DELETE", f"{team}/boards/b{board}/modes?width=800&height=480&refresh_hz=60")

    with repeating(post_and_delete, SCRIPTS) as posts:
        status, text = save_chip(session, team, most_lines)
        assert status == 204, text
    print(f"{len(posts)} modes were posted meanwhile")


@running_server()
def main():
    session, team = join_with_team("ann")
    call(session, "PUT", f"{team}/chips/dc1", SLOWEST_CHIP)
    for board in range(BOARDS):
        call(session, "PUT", f"{team}/boards/b{board}", {"chip": "dc1", **LIMITS})
    fill_boards()

    tallest = 480 + BOARDS - 1
    save_chip_during_posts(session, team, tallest + 1)
    with ThreadPoolExecutor(SCRIPTS) as pool:
        list(pool.map(lambda board: post(session, team, board), range(BOARDS)))

    # Only the last board's modes are too tall.
    status, text = save_chip(session, team, tallest - 1)
    assert status == 409 and f"x{tallest} at 60 Hz on the board b{BOARDS - 1} " in json.loads(text)["error"], text
    assert save_chip(session, team, tallest)[0] == 204

    rows = read_sheet(session, f"{team}/boards/b{BOARDS - 1}")
    assert len(rows) == MODES
    assert all(int(row["h_total"]) <= 1200 and int(row["v_total"]) <= tallest for row in rows)
    assert all(int(row["divider"]) >= 100 for row in rows)

    # The last board's limit is the largest error on its sheet, so it has no room to spare.
    worst_row = max(rows, key=lambda row: float(row["error_millihertz"]))
    worst = float(worst_row["error_millihertz"])
    for board in range(BOARDS):
        limit = worst if board == BOARDS - 1 else 10_000
        call(session, "PUT", f"{team}/boards/b{board}", {"chip": "dc1", **LIMITS, "max_error_millihertz": limit})
    save_chip_during_posts(session, team, tallest + 1)

    others = [divider for divider in SLOWEST_CHIP["dividers"] if divider != int(worst_row["divider"])]
    status, text = save_chip(session, team, tallest, dividers=others)
    assert status == 409 and f" on the board b{BOARDS - 1} " in json.loads(text)["error"], text
    assert all(float(row["error_millihertz"]) <= worst for row in read_sheet(session, f"{team}/boards/b{BOARDS - 1}"))


require_psql()
main()
