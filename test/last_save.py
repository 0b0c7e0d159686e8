#!/usr/bin/env python3
# A slow save mustn't undo a later one, or a deletion. A scene can't show a search that outlasts its
# sender, since a search takes none of its time.
import json
import time
from concurrent.futures import ThreadPoolExecutor

from service import (
    HARD_CHIP, call, hard_board, join_with_hard_boards, outcome_of, read_boards, require_psql, running_server, send,
)

EASY_CHIP = {**HARD_CHIP, "dividers": [8209, 8210]}


def replace_slow_chip(pool):
    session, team = join_with_hard_boards("ann", 20)
    chip = f"{team}/chips/dc1"
    try:
        send(session, "PUT", chip, HARD_CHIP, timeout=0.3)
    except TimeoutError:
        pass
    call(session, "PUT", chip, EASY_CHIP)
    time.sleep(10)
    assert json.loads(call(session, "GET", chip)) == EASY_CHIP

    slow = pool.submit(outcome_of, session, "PUT", chip, HARD_CHIP)
    time.sleep(0.3)
    call(session, "PUT", chip, EASY_CHIP)
    assert slow.result() in ("changed_meanwhile", 204)
    assert json.loads(call(session, "GET", chip)) == EASY_CHIP


def delete_slow_board(pool):
    session, team = join_with_hard_boards("bo", 1)
    slow = pool.submit(outcome_of, session, "PUT", f"{team}/boards/b0", hard_board(65_534))
    time.sleep(0.1)
    call(session, "DELETE", f"{team}/boards/b0")
    assert slow.result() in ("changed_meanwhile", 204)
    assert read_boards(session, team) == []


@running_server()
def main():
    with ThreadPoolExecutor(1) as pool:
        delete_slow_board(pool)
        replace_slow_chip(pool)


require_psql()
main()
