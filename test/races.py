#!/usr/bin/env python3
# A scene's statements take no time and its hashes are fast, so this runs the races over who is in a
# team, and over limits, on the built program too.
import json
import random
import time
from concurrent.futures import ThreadPoolExecutor
from urllib.parse import urlencode

from service import PASSWORD, call, chip_with, join_with_team, outcome_of, read_sheet, running_server, send

ROUNDS = 40


def invite_until_refused(session, team, password):
    acceptances = []
    while True:
        status, text = send(session, "POST", f"{team}/invitations", {"password": password})
        if status != 201:
            assert status in (401, 403), (status, text)
            return acceptances
        acceptances.append(json.loads(text))


def race_invitations_with_new_passwords(pool):
    session, team = join_with_team("ann")
    eve, _ = join_with_team("eve")
    password, made = PASSWORD, 0
    for n in range(ROUNDS):
        inviting = pool.submit(invite_until_refused, session, team, password)
        time.sleep(n / 2000)
        change = {"old_password": password, "new_password": f"{PASSWORD} {n}"}
        session = json.loads(call(session, "POST", "/password", change))["token"]
        password = change["new_password"]
        for acceptance in inviting.result():
            made += 1
            assert send(eve, "POST", "/invitations/accept", acceptance)[0] == 404
    assert made > 0


def race_demotions(pool):
    bo, team = join_with_team("bo")
    cy, _ = join_with_team("cy")
    acceptance = json.loads(call(bo, "POST", f"{team}/invitations", {"password": PASSWORD}))
    call(cy, "POST", "/invitations/accept", acceptance)

    def members():
        return json.loads(call(bo, "GET", f"{team}/members"))["items"]

    def set_others_role(by, role):
        body = {"role": role, "password": PASSWORD}
        return send([bo, cy][by], "PUT", f"{team}/members/{ids[1 - by]}", body)[0]

    ids, owner = [member["id"] for member in members()], 0
    for _ in range(ROUNDS):
        assert set_others_role(owner, "owner") == 204
        statuses = list(pool.map(lambda by: set_others_role(by, "engineer"), [0, 1]))
        assert sorted(statuses) == [204, 403], statuses
        owner = statuses.index(204)
        assert [member["id"] for member in members() if member["role"] == "owner"] == [ids[owner]]


def race_posts_with_limits(pool, name, usual_board, on_chip, on_board, code):
    session, team = join_with_team(name)
    chip, board = f"{team}/chips/dc1", f"{team}/boards/lcd"
    usual = {chip: chip_with(594_000_000, [4, 8, 22], 16), board: usual_board}
    target = {"width": 1024, "height": 600, "refresh_hz": 60}

    for n in range(5 * ROUNDS):
        for path, body in usual.items():
            call(session, "PUT", path, body)
        path, lead = [chip, board][n % 2], (n % 25 - 12) / 4000
        limited = {**usual[path], **(on_chip if path == chip else on_board)}
        posting = pool.submit(outcome_of, session, "POST", f"{board}/modes", target, delay=max(0, -lead))
        saving = pool.submit(outcome_of, session, "PUT", path, limited, delay=max(0, lead))
        outcome = (posting.result(), saving.result(), len(read_sheet(session, board)))
        assert outcome in [(200, "mode_would_not_fit", 1), (code, 204, 0)], outcome
        call(session, "DELETE", board)


def race_everything():
    """Each mode fits only some of these limits, so a sheet would be refused if one were saved wrongly."""
    session, team = join_with_team("flo")

    def act(seed):
        pick = random.Random(seed).choice
        board, chip = f"{team}/boards/{pick('abc')}", pick("xy")
        maximums = pick([None] + [{"horizontal": {"total": total}} for total in [800, 1000, 1200]])
        target = {"width": pick([640, 800, 1024]), "height": 480, "refresh_hz": pick([50, 60])}
        table = chip_with(594_000_000, pick([[4, 8, 22], [22], [21]]), 16)
        request, expected = pick([
            (("PUT", f"{team}/chips/{chip}", {**table, "maximums": maximums}), [204, 409]),
            (("PUT", board, {"chip": chip, "maximums": maximums, "max_error_millihertz": pick([None, 1, 100])}), [204, 409]),
            (("DELETE", board), [204, 404]),
            (("POST", f"{board}/modes", target), [200, 404, 409]),
            (("DELETE", f"{board}/modes?{urlencode(target)}"), [204, 404]),
            (("GET", f"{board}/modes.csv"), [200, 404]),
        ])
        status, text = send(session, *request)
        assert status in expected, (request, status, text)

    for chip in "xy":
        call(session, "PUT", f"{team}/chips/{chip}", chip_with(594_000_000, [22], 16))
    with ThreadPoolExecutor(8) as pool:
        list(pool.map(act, range(100 * ROUNDS)))


@running_server()
def main():
    with ThreadPoolExecutor(2) as pool:
        race_invitations_with_new_passwords(pool)
        race_demotions(pool)
        narrow = {"maximums": {"horizontal": {"total": 1000}}}
        race_posts_with_limits(pool, "di", {"chip": "dc1"}, narrow, narrow, "no_horizontal_fit")
        near = {"chip": "dc1", "max_error_millihertz": 100}
        too_slow = {"pixel_clock_hz": {"max": 27_000_000}}
        race_posts_with_limits(pool, "ed", near, {"dividers": [22]}, too_slow, "error_too_large")
    race_everything()


main()
