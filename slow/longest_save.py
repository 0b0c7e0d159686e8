#!/usr/bin/env python3
# A chip of 1,000 hard boards needs more than its two minutes, unless the machine is very fast. README
# says what to do then.
import json
from concurrent.futures import ThreadPoolExecutor

from service import HARD_CHIP, call, hard_board, join_with_hard_boards, read_boards, require_psql, running_server, send
from work import timed

@running_server()
def main():
    session, team = join_with_hard_boards("ann", 1_000)
    changed = {**HARD_CHIP, "maximums": {"horizontal": {"total": 65_534}}}
    (status, text), took = timed(send, session, "PUT", f"{team}/chips/dc1", changed, timeout=130)
    print(f"saving the chip got {status} in {took:.0f} s")
    assert status == 204 or (status == 503 and took >= 120), text
    assert json.loads(call(session, "GET", f"{team}/chips/dc1")) == (changed if status == 204 else HARD_CHIP)

    call(session, "PUT", f"{team}/chips/dc2", changed)
    moved = {**hard_board(), "chip": "dc2"}
    with ThreadPoolExecutor(4) as pool:
        list(pool.map(lambda n: call(session, "PUT", f"{team}/boards/b{n}", moved), range(1_000)))
    assert {board["chip"] for board in read_boards(session, team)} == {"dc2"}
    call(session, "DELETE", f"{team}/chips/dc1")


require_psql()
main()
