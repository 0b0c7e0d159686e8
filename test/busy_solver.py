#!/usr/bin/env python3
# Posts modes and saves boards while more of the widest searches are waiting than the server can take.
# A scene can't show this, since its solver is never busy.
import os
import select
import socket
from collections import Counter
from concurrent.futures import ThreadPoolExecutor
from pathlib import Path

from service import PORT, SLOWEST_CHIP, call, chip_with, join_with_team, read_sheet, running_server, send, slow_target

DOWNLOADS, POSTS, SAVES = 300, 40, 40


def begin_download(session, board):
    connection = socket.create_connection(("127.0.0.1", PORT))
    headers = f"Host: 127.0.0.1\r\nAuthorization: Bearer {session}\r\n"
    connection.sendall(f"GET {board}/modes.csv HTTP/1.1\r\n{headers}\r\n".encode())
    return connection


# With one core, the same load is too much for the server on any machine.
@running_server(on_one_core=True)
def main():
    session, team = join_with_team("ann")
    call(session, "PUT", f"{team}/chips/dc1", chip_with(1, [1], 0))
    kiosk, *others = [f"{team}/boards/b{n}" for n in range(1 + DOWNLOADS)]
    call(session, "PUT", kiosk, {"chip": "dc1"})
    for n, board in enumerate(others):
        call(session, "PUT", board, {"chip": "dc1"})
        for height in [1_000 + n, 2_000 + n]:
            call(session, "POST", f"{board}/modes", slow_target(height))

    call(session, "PUT", f"{team}/chips/dc2", chip_with(8_000, [1], 0))
    exact_boards = [f"{team}/boards/exact{n}" for n in range(SAVES)]
    for board in exact_boards:
        call(session, "PUT", board, {"chip": "dc2"})
        call(session, "POST", f"{board}/modes", {"width": 8, "height": 1, "refresh_hz": 50})

    # With a new table, each of those sheets has searches of its own.
    call(session, "PUT", f"{team}/chips/dc1", SLOWEST_CHIP)
    downloads = [begin_download(session, board) for board in others]
    select.select(downloads, [], [], 60)

    def post(height):
        return send(session, "POST", f"{kiosk}/modes", slow_target(height))[0]

    heights = range(1, POSTS + 1)
    with ThreadPoolExecutor(POSTS + SAVES) as pool:
        limited = {"chip": "dc2", "max_error_millihertz": 0}
        saves = [pool.submit(call, session, "PUT", board, limited) for board in exact_boards]
        statuses = dict(zip(heights, pool.map(post, heights)))
        for download in downloads:
            download.close()

    # A save isn't turned away as a post is, since it mustn't fail for what its team is doing.
    for save in saves:
        save.result()
    print(Counter(statuses.values()))

    solved = [height for height in heights if statuses[height] == 200]
    kept = [int(row["height"]) for row in read_sheet(session, kiosk)]
    assert kept == solved, f"{len(kept)} modes were kept, and {len(solved)} were solved"
    assert set(statuses.values()) <= {200, 503}
    if len(solved) == POSTS:
        Path(os.environ["SKIP_FILE"]).write_text("the solver was never busy")


main()
