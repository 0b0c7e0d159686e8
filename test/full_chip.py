#!/usr/bin/env python3
# Saves a chip that a team's 1,000 full boards all use, alone and while scripts go on posting.
import json
import os
import shutil
import subprocess
import sys
import threading
import time
from concurrent.futures import ThreadPoolExecutor
from pathlib import Path

from service import SLOWEST_CHIP, call, join_with_team, read_sheet, send, start

BOARDS, MODES, SCRIPTS = 1_000, 250, 4
LIMITS = {"pixel_clock_hz": {"max": 10**8}, "maximums": {"horizontal": {"total": 1200}}}


def fill_boards():
    """Leaves one place on each board. Posting this many modes would take minutes."""
    statement = f"""
        insert into mode select team_id, name, 800 + n, 480 + substr(name, 2)::int, 60
        from board, generate_series(1, {MODES - 1}) n"""
    subprocess.run(["psql", "-qXc", statement, os.environ["DATABASE_URL"]], check=True)


def post(board):
    call(session, "POST", f"{team}/boards/b{board}/modes", {"width": 800, "height": 480, "refresh_hz": 60})


def post_until(done, script):
    """Each of these posts writes a row that the chip's check reads."""
    posts = 0
    while not done.is_set():
        board = (posts * SCRIPTS + script) % BOARDS
        post(board)
        call(session, "DELETE", f"{team}/boards/b{board}/modes?width=800&height=480&refresh_hz=60")
        posts += 1
    return posts


def save_chip(most_lines):
    began = time.monotonic()
    chip = {**SLOWEST_CHIP, "maximums": {"vertical": {"total": most_lines}}}
    status, text = send(session, "PUT", f"{team}/chips/dc1", chip)
    print(f"saving the chip got {status} in {time.monotonic() - began:.2f} s")
    return status, text


if not shutil.which("psql"):
    Path(os.environ["SKIP_FILE"]).write_text("psql isn't installed")
    sys.exit()

server = start()
try:
    session, team = join_with_team("ann")
    call(session, "PUT", f"{team}/chips/dc1", SLOWEST_CHIP)
    for board in range(BOARDS):
        call(session, "PUT", f"{team}/boards/b{board}", {"chip": "dc1", **LIMITS})
    fill_boards()

    tallest = 480 + BOARDS - 1
    done = threading.Event()
    with ThreadPoolExecutor(SCRIPTS) as pool:
        scripts = [pool.submit(post_until, done, script) for script in range(SCRIPTS)]
        try:
            assert save_chip(tallest + 1)[0] == 204
        finally:
            done.set()
        print(f"{sum(script.result() for script in scripts)} modes were posted meanwhile")
        list(pool.map(post, range(BOARDS)))

    # Only the last board's modes are too tall.
    status, text = save_chip(tallest - 1)
    assert status == 409 and f"x{tallest} at 60 Hz on the board b{BOARDS - 1} " in json.loads(text)["error"], text
    assert save_chip(tallest)[0] == 204

    rows = read_sheet(session, f"{team}/boards/b{BOARDS - 1}")
    assert len(rows) == MODES
    assert all(int(row["h_total"]) <= 1200 and int(row["v_total"]) <= tallest for row in rows)
    assert all(int(row["divider"]) >= 100 for row in rows)
finally:
    server.kill()
