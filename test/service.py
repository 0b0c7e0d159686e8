# Helpers for the scripts here, which drive the built server. Each script gets the program's path in
# PROGRAM, a free port in PORT and an empty database in DATABASE_URL.
import csv
import http.client
import json
import os
import socket
import subprocess
import time
from contextlib import closing

PORT = int(os.environ["PORT"])
PASSWORD = "a long password for tests"


def start():
    server = subprocess.Popen([os.environ["PROGRAM"]])
    while server.poll() is None:
        try:
            socket.create_connection(("127.0.0.1", PORT)).close()
            return server
        except ConnectionRefusedError:
            time.sleep(0.05)
    raise AssertionError("the server didn't start")


def send(token, method, path, body=None, idempotency_key=None, timeout=60):
    """Returns a reply's status and text. After `timeout` seconds it hangs up, and raises TimeoutError."""
    headers = {"Content-Type": "application/json"}
    if token:
        headers["Authorization"] = f"Bearer {token}"
    if idempotency_key:
        headers["Idempotency-Key"] = idempotency_key
    with closing(http.client.HTTPConnection("127.0.0.1", PORT, timeout=timeout)) as connection:
        connection.request(method, path, body and json.dumps(body), headers)
        response = connection.getresponse()
        return response.status, response.read().decode()


def call(token, method, path, body=None):
    """Returns the text of a reply, which has to be a success."""
    status, text = send(token, method, path, body)
    assert status < 300, (method, path, status, text)
    return text


def join_with_team(name):
    """Returns a new account's session, and the path of a team that it owns."""
    session = json.loads(call(None, "POST", "/join", {"name": name, "password": PASSWORD}))["token"]
    return session, "/teams/" + json.loads(call(session, "POST", "/teams", {"name": name}))["id"]


def log_in(name):
    return json.loads(call(None, "POST", "/login", {"name": name, "password": PASSWORD}))["token"]


def read_sheet(token, board):
    return list(csv.DictReader(call(token, "GET", f"{board}/modes.csv").splitlines()))


def chip_with(reference_hz, dividers, each_minimum):
    axis = dict.fromkeys(["front_porch", "sync", "back_porch"], each_minimum)
    minimums = {"horizontal": axis, "vertical": axis}
    return {"reference_hz": reference_hz, "dividers": dividers, "minimums": minimums}


# A search is longest with the fastest clocks, the smallest panel and the lowest refresh.
SLOWEST_CHIP = chip_with(10**10, list(range(1, 257)), 0)


def slow_target(height):
    return {"width": 1, "height": height, "refresh_hz": 1.001}
