#!/usr/bin/env python3
# Drives the built server as a build script would, with the slowest table and the fullest board that
# its limits allow.
import json
import math
from concurrent.futures import ThreadPoolExecutor
from fractions import Fraction
from urllib.parse import urlencode

from service import (
    PASSWORD, SLOWEST_CHIP, call, chip_with, join_with_team, read_sheet, running_server, send, slow_target,
)
from work import timed

MODES = 250
LARGEST_TARGET = {"width": 65535, "height": 65535, "refresh_hz": 10000}


def check_row(row, chip):
    """Checks a row of a sheet against the spec, in exact fractions."""
    cell = {name: Fraction(text) for name, text in row.items()}
    assert cell["divider"] in chip["dividers"] and cell["h_total"] % 8 == 0, row
    for prefix, active, axis in [("h", "width", "horizontal"), ("v", "height", "vertical")]:
        minimums = chip["minimums"][axis]
        assert all(cell[f"{prefix}_{part}"] >= least for part, least in minimums.items()), row
        blanking = sum(cell[f"{prefix}_{part}"] for part in minimums)
        assert cell[f"{prefix}_total"] == cell[active] + blanking, row

    refresh = chip["reference_hz"] / (cell["divider"] * cell["h_total"] * cell["v_total"])
    assert refresh == cell["refresh_numerator"] / cell["refresh_denominator"], row
    error = abs(refresh - cell["target_hz"]) * 1000
    assert cell["error_millihertz"] == Fraction(math.ceil(error * 1000), 1000), row


def download(key, board, chip):
    rows, took = timed(read_sheet, key, board)
    print(f"a sheet of {len(rows)} modes took {took:.2f} s")
    for row in rows:
        check_row(row, chip)
    return rows


def fill_board(key, board):
    """Returns the board's sheet, which has to agree with the replies."""
    targets = [slow_target(height) for height in range(1, MODES)] + [LARGEST_TARGET]
    with ThreadPoolExecutor(8) as pool:
        replies = list(pool.map(lambda target: call(key, "POST", f"{board}/modes", target), targets))

    rows = download(key, board, SLOWEST_CHIP)
    assert len(rows) == MODES
    for reply, row in zip(map(json.loads, replies), rows):
        choice = [reply["divider"], reply["horizontal"]["total"], reply["vertical"]["total"]]
        assert choice == [int(row[name]) for name in ["divider", "h_total", "v_total"]], row
        assert f"{reply['error_millihertz']:.3f}" == row["error_millihertz"], row
    return rows


def limit_error(session, key, board, rows):
    """The board takes a limit on the error just if every row is within it, and no timing changes."""
    *kept, largest = rows
    call(session, "DELETE", f"{board}/modes?{urlencode(LARGEST_TARGET)}")
    worst = max(Fraction(row["error_millihertz"]) for row in kept)
    for limit, expected in [(worst - Fraction(1, 1000), 409), (worst, 204)]:
        status, text = send(session, "PUT", board, {"chip": "dc1", "max_error_millihertz": float(limit)})
        assert status == expected, text
    assert download(key, board, SLOWEST_CHIP) == kept
    status, text = send(key, "POST", f"{board}/modes", LARGEST_TARGET)
    assert status == 409 and f" {largest['error_millihertz']} " in text, text
    call(session, "PUT", board, {"chip": "dc1"})
    call(key, "POST", f"{board}/modes", LARGEST_TARGET)


def main():
    with running_server():
        session, team = join_with_team("ann")
        new_key = {"label": "ci", "password": PASSWORD}
        key = json.loads(call(session, "POST", f"{team}/keys", new_key))["key"]

        board = f"{team}/boards/kiosk"
        call(session, "PUT", f"{team}/chips/dc1", SLOWEST_CHIP)
        call(session, "PUT", board, {"chip": "dc1"})
        rows = fill_board(key, board)

    # A new process remembers nothing, so it has to solve the whole sheet in one request.
    with running_server():
        assert download(key, board, SLOWEST_CHIP) == rows
        limit_error(session, key, board, rows)

        # These give the longest frames that there can be.
        longest = chip_with(1, [65535], 65535)
        call(session, "PUT", f"{team}/chips/dc1", longest)
        assert len(download(key, board, longest)) == MODES


main()
