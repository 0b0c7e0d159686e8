#!/usr/bin/env python3
# Drives the built server as a build script would, with the slowest table and the fullest board that
# its limits allow. It gets the program's path in PROGRAM, a free port in PORT and an empty database
# in DATABASE_URL.
import csv
import http.client
import json
import math
import os
import socket
import subprocess
import time
from concurrent.futures import ThreadPoolExecutor
from fractions import Fraction

PORT = int(os.environ["PORT"])
LOGIN = {"name": "ann", "password": "a long password for tests"}
MODES = 250


def start():
    server = subprocess.Popen([os.environ["PROGRAM"]])
    while server.poll() is None:
        try:
            socket.create_connection(("127.0.0.1", PORT)).close()
            return server
        except ConnectionRefusedError:
            time.sleep(0.05)
    raise AssertionError("the server didn't start")


def call(token, method, path, body=None):
    """Returns the text of a reply, which has to be a success."""
    headers = {"Content-Type": "application/json"}
    if token:
        headers["Authorization"] = f"Bearer {token}"
    connection = http.client.HTTPConnection("127.0.0.1", PORT, timeout=60)
    connection.request(method, path, body and json.dumps(body), headers)
    response = connection.getresponse()
    text = response.read().decode()
    connection.close()
    assert response.status < 300, (method, path, response.status, text)
    return text


def chip_with(reference_hz, dividers, each_minimum):
    axis = dict.fromkeys(["front_porch", "sync", "back_porch"], each_minimum)
    minimums = {"horizontal": axis, "vertical": axis}
    return {"reference_hz": reference_hz, "dividers": dividers, "minimums": minimums}


def check_row(row, chip):
    """Checks a row of a sheet against the spec, in exact fractions."""
    cell = {name: Fraction(text) for name, text in row.items()}
    assert cell["divider"] in chip["dividers"] and cell["h_total"] % 8 == 0, row
    for prefix, active, axis in [("h", "width", "horizontal"), ("v", "height", "vertical")]:
        minimums = chip["minimums"][axis]
        assert all(cell[f"{prefix}_{part}"] >= least for part, least in minimums.items()), row
        blanking = sum(cell[f"{prefix}_{part}"] for part in minimums)
        assert cell[f"{prefix}_total"] == cell[active] + blanking, row

    refresh = chip["reference_hz"] / (cell["divider"] * cell["h_total"] * cell["v_total"])
    assert refresh == cell["refresh_numerator"] / cell["refresh_denominator"], row
    error = abs(refresh - cell["target_hz"]) * 1000
    assert cell["error_millihertz"] == Fraction(math.ceil(error * 1000), 1000), row


def download(key, board, chip):
    began = time.monotonic()
    rows = list(csv.DictReader(call(key, "GET", f"{board}/modes.csv").splitlines()))
    print(f"a sheet of {len(rows)} modes took {time.monotonic() - began:.2f} s")
    for row in rows:
        check_row(row, chip)
    return rows


server = start()
try:
    session = json.loads(call(None, "POST", "/join", LOGIN))["token"]
    team = "/teams/" + json.loads(call(session, "POST", "/teams", {"name": "displays"}))["id"]
    new_key = {"label": "ci", "password": LOGIN["password"]}
    key = json.loads(call(session, "POST", f"{team}/keys", new_key))["key"]

    # A search is longest with the fastest clocks, the smallest panel and the lowest refresh.
    slowest = chip_with(10**10, list(range(1, 257)), 0)
    board = f"{team}/boards/kiosk"
    call(session, "PUT", f"{team}/chips/dc1", slowest)
    call(session, "PUT", board, {"chip": "dc1"})
    targets = [{"width": 1, "height": n, "refresh_hz": 1.001} for n in range(1, MODES)]
    targets.append({"width": 65535, "height": 65535, "refresh_hz": 10000})
    with ThreadPoolExecutor(8) as pool:
        replies = list(pool.map(lambda target: call(key, "POST", f"{board}/modes", target), targets))

    remembered = download(key, board, slowest)
    assert len(remembered) == MODES
    for reply, row in zip(map(json.loads, replies), remembered):
        choice = [reply["divider"], reply["horizontal"]["total"], reply["vertical"]["total"]]
        assert choice == [int(row[name]) for name in ["divider", "h_total", "v_total"]], row

    # A new process remembers nothing, so it has to solve the whole sheet in one request.
    server.kill()
    server.wait()
    server = start()
    assert download(key, board, slowest) == remembered

    # These give the longest frames that there can be.
    longest = chip_with(1, [65535], 65535)
    call(session, "PUT", f"{team}/chips/dc1", longest)
    assert len(download(key, board, longest)) == MODES
finally:
    server.kill()
