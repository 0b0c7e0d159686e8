#!/usr/bin/env python3
# Posts more of the widest searches at once than the server can take. A scene can't show this, since
# its solver is never busy.
import os
from collections import Counter
from concurrent.futures import ThreadPoolExecutor
from pathlib import Path

from service import SLOWEST_CHIP, call, join_with_team, read_sheet, send, slow_target, start

BOARDS, MODES = 4, 100

# The server inherits this, so the same load is too much on any machine.
if hasattr(os, "sched_setaffinity"):
    os.sched_setaffinity(0, [max(os.sched_getaffinity(0))])

server = start()
try:
    session, team = join_with_team("ann")
    call(session, "PUT", f"{team}/chips/dc1", SLOWEST_CHIP)
    boards = [f"{team}/boards/b{n}" for n in range(BOARDS)]
    for board in boards:
        call(session, "PUT", board, {"chip": "dc1"})

    def post(height):
        return send(session, "POST", f"{boards[height % BOARDS]}/modes", slow_target(height))[0]

    heights = range(1, BOARDS * MODES + 1)
    with ThreadPoolExecutor(len(heights)) as pool:
        statuses = dict(zip(heights, pool.map(post, heights)))
    print(Counter(statuses.values()))

    solved = [height for height in heights if statuses[height] == 200]
    kept = sorted(int(row["height"]) for board in boards for row in read_sheet(session, board))
    assert kept == solved, f"{len(kept)} modes were kept, and {len(solved)} were solved"
    assert set(statuses.values()) <= {200, 503}
    if len(solved) == len(heights):
        Path(os.environ["SKIP_FILE"]).write_text("the solver was never busy")
finally:
    server.kill()
