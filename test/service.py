# Helpers for the scripts here, which drive the built server. Each script gets the program's path in
# PROGRAM, a free port in PORT and an empty database in DATABASE_URL.
import csv
import http.client
import json
import os
import shutil
import socket
import subprocess
import sys
import time
from contextlib import closing, contextmanager
from pathlib import Path

PORT = int(os.environ["PORT"])
PASSWORD = "a long password for tests"


@contextmanager
def running_server(on_one_core=False):
    """Runs the server for as long as a `with` block, or a function that this decorates."""
    server = subprocess.Popen([os.environ["PROGRAM"]], preexec_fn=keep_to_one_core if on_one_core else None)
    try:
        wait_until_listening(server)
        yield
    finally:
        server.kill()
        server.wait()


def keep_to_one_core():
    if hasattr(os, "sched_setaffinity"):
        os.sched_setaffinity(0, [max(os.sched_getaffinity(0))])


def wait_until_listening(server):
    while server.poll() is None:
        try:
            socket.create_connection(("127.0.0.1", PORT)).close()
            return
        except ConnectionRefusedError:
            time.sleep(0.05)
    raise AssertionError("the server didn't start")


def send(token, method, path, body=None, idempotency_key=None, timeout=60):
    """Returns a reply's status and text. After `timeout` seconds it hangs up, and raises TimeoutError."""
    headers = {"Content-Type": "application/json"}
    if token:
        headers["Authorization"] = f"Bearer {token}"
    if idempotency_key:
        headers["Idempotency-Key"] = idempotency_key
    with closing(http.client.HTTPConnection("127.0.0.1", PORT, timeout=timeout)) as connection:
        connection.request(method, path, body and json.dumps(body), headers)
        response = connection.getresponse()
        return response.status, response.read().decode()


def call(token, method, path, body=None):
    """Returns the text of a reply, which has to be a success."""
    status, text = send(token, method, path, body)
    assert status < 300, (method, path, status, text)
    return text


def outcome_of(*request, delay=0):
    """Sends the request after `delay` seconds. Returns the code of a 409, or any other status."""
    time.sleep(delay)
    status, text = send(*request)
    return json.loads(text)["code"] if status == 409 else status


def join_with_team(name):
    """Returns a new account's session, and the path of a team that it owns."""
    session = json.loads(call(None, "POST", "/join", {"name": name, "password": PASSWORD}))["token"]
    return session, "/teams/" + json.loads(call(session, "POST", "/teams", {"name": name}))["id"]


def log_in(name):
    return json.loads(call(None, "POST", "/login", {"name": name, "password": PASSWORD}))["token"]


def read_sheet(token, board):
    return list(csv.DictReader(call(token, "GET", f"{board}/modes.csv").splitlines()))


def read_boards(token, team):
    boards, after = [], ""
    while after is not None:
        page = json.loads(call(token, "GET", f"{team}/boards?after={after}"))
        boards += page["items"]
        after = page.get("next")
    return boards


def require_psql():
    if not shutil.which("psql"):
        Path(os.environ["SKIP_FILE"]).write_text("psql isn't installed")
        sys.exit()


def run_sql(statement):
    subprocess.run(["psql", "-qXc", statement, os.environ["DATABASE_URL"]], check=True)


def add_boards(session, team, count, board, targets):
    """Adds b0, b1 and so on, and gives each target to all of them in turn. Posting would take minutes."""
    for n in range(count):
        call(session, "PUT", f"{team}/boards/b{n}", board)
    run_sql(f"""
        insert into mode select team_id, name, width, height, refresh_hz
        from json_populate_recordset(null::mode, '{json.dumps(targets)}') target (_, __), board
        where team_id = '{team.removeprefix("/teams/")}' order by width, height, refresh_hz, name""")


def chip_with(reference_hz, dividers, each_minimum):
    axis = dict.fromkeys(["front_porch", "sync", "back_porch"], each_minimum)
    minimums = {"horizontal": axis, "vertical": axis}
    return {"reference_hz": reference_hz, "dividers": dividers, "minimums": minimums}


# A search is longest with the fastest clocks, the smallest panel and the lowest refresh.
SLOWEST_CHIP = chip_with(10**10, list(range(1, 257)), 0)


def slow_target(height):
    return {"width": 1, "height": height, "refresh_hz": 1.001}


MINIMUMS = {
    "horizontal": {"front_porch": 16, "sync": 32, "back_porch": 16},
    "vertical": {"front_porch": 3, "sync": 5, "back_porch": 6},
}

# Only the last divider gives exactly 1 Hz on a hard board, so a save searches all of the others first.
HARD_CHIP = {
    "reference_hz": 9_929_606_400,
    "dividers": [n for n in range(1, 8209) if 151_200 % n == 0] + [8209],
    "minimums": MINIMUMS,
}
HARD_TARGETS = [{"width": width, "height": 480, "refresh_hz": 1} for width in range(551, 801)]


def hard_board(across=65_535):
    maximums = {"horizontal": {"total": across}, "vertical": {"total": 8208}}
    return {"chip": "dc1", "max_error_millihertz": 0, "maximums": maximums}


def join_with_hard_boards(name, count):
    session, team = join_with_team(name)
    call(session, "PUT", f"{team}/chips/dc1", HARD_CHIP)
    add_boards(session, team, count, hard_board(), HARD_TARGETS)
    return session, team
