#!/usr/bin/env python3
# Saves chips and boards that need long searches, while the team's others are being saved. Every mode
# fits in any order, so every save has to succeed. A scene can't show this, since a search takes none
# of its time.
import json
import random
import time
from concurrent.futures import ThreadPoolExecutor

from service import (
    HARD_CHIP, MINIMUMS, add_boards, call, hard_board, join_with_hard_boards, join_with_team, read_boards,
    require_psql, running_server, send,
)
from work import timed


def save_hard_chip_and_boards(pool):
    session, team = join_with_hard_boards("ann", 10)
    saves = [pool.submit(call, session, "PUT", f"{team}/chips/dc1", HARD_CHIP)]
    time.sleep(0.1)
    saves += [pool.submit(call, session, "PUT", f"{team}/boards/b{n}", hard_board(65_534)) for n in range(4)]
    for save in saves:
        save.result()


def draw_targets(session, board):
    """Returns the first 250 that the board takes."""
    rng, targets = random.Random(1), []
    while len(targets) < 250:
        hz = rng.choice([50, 59.94, 60, 75])
        target = {"width": rng.randint(600, 800), "height": rng.randint(400, 480), "refresh_hz": hz}
        if target not in targets and send(session, "POST", f"{board}/modes", target)[0] == 200:
            targets.append(target)
    return targets


def save_full_chip_and_every_board(pool):
    session, team = join_with_team("bo")
    chip = {"reference_hz": 2_376_000_000, "dividers": list(range(1, 257)), "minimums": MINIMUMS}
    maximums = {"horizontal": {"total": 1200}, "vertical": {"total": 650}}
    board = {"chip": "dc1", "maximums": maximums, "max_error_millihertz": 1}
    call(session, "PUT", f"{team}/chips/dc1", chip)
    call(session, "PUT", f"{team}/boards/trial", board)
    targets = draw_targets(session, f"{team}/boards/trial")
    call(session, "DELETE", f"{team}/boards/trial")
    add_boards(session, team, 1_000, board, targets)

    chip["maximums"] = {"horizontal": {"total": 4096}}
    board["max_error_millihertz"] = 1.5
    saving = pool.submit(call, session, "PUT", f"{team}/chips/dc1", chip)
    with ThreadPoolExecutor(8) as savers:
        list(savers.map(lambda n: call(session, "PUT", f"{team}/boards/b{n}", board), range(1_000)))
    saving.result()
    assert json.loads(call(session, "GET", f"{team}/chips/dc1")) == chip
    assert [listed["max_error_millihertz"] for listed in read_boards(session, team)] == [1.5] * 1_000


@running_server()
def main():
    with ThreadPoolExecutor(5) as pool:
        for case in [save_hard_chip_and_boards, save_full_chip_and_every_board]:
            print(f"{case.__name__} took {timed(case, pool).seconds:.1f} s")


require_psql()
main()
