#!/usr/bin/env python3
# The database keeps a row for a day for each change that's sent with an idempotency key, even one
# that changes nothing. This sends an account's whole allowance, which would be too slow in a scene.
import json
import uuid
from collections import Counter
from concurrent.futures import ThreadPoolExecutor

from service import PASSWORD, call, chip_with, join_with_team, log_in, running_server, send

ALLOWANCE = 10_000


def status_with_key(session, request):
    return send(session, *request, idempotency_key=uuid.uuid4().hex)[0]


@running_server()
def main():
    ann, team = join_with_team("ann")
    bo, bos_team = join_with_team("bo")
    chip = chip_with(594_000_000, [4], 4)

    # A team can be filled with chips and boards well within the allowance.
    filling = [("PUT", f"{team}/chips/c{n}", chip) for n in range(200)]
    filling += [("PUT", f"{team}/boards/b{n}", {"chip": "c0"}) for n in range(1_000)]
    assert all(status_with_key(ann, request) == 204 for request in filling)

    left = ALLOWANCE - len(filling)
    idle = [("DELETE", f"{team}/invitations")] * (left + 100)
    with ThreadPoolExecutor(4) as pool:
        statuses = Counter(pool.map(lambda request: status_with_key(ann, request), idle))
    assert statuses == {204: left, 429: 100}, statuses

    # Every kind of caller shares the allowance, and each change still works without a key.
    invitation = json.loads(call(bo, "POST", f"{bos_team}/invitations", {"password": PASSWORD}))
    for request in [
        ("POST", "/teams", {"name": "cameras"}),
        ("POST", "/invitations/accept", invitation),
        ("POST", f"{team}/keys", {"label": "ci", "password": PASSWORD}),
        ("DELETE", f"{team}/boards/b1"),
        ("DELETE", f"{team}/invitations"),
    ]:
        assert status_with_key(ann, request) == 429, request
        call(ann, *request)

    # A mode keeps no key, and another account has an allowance of its own.
    target = {"width": 1920, "height": 1080, "refresh_hz": 60}
    assert status_with_key(ann, ("POST", f"{team}/boards/b0/modes", target)) == 200
    assert status_with_key(bo, ("PUT", f"{bos_team}/chips/c0", chip)) == 204

    # A thief may have used the allowance up, so it mustn't keep a session from being ended.
    for path in ["/logout", "/logout/all"]:
        session = log_in("ann")
        assert status_with_key(session, ("POST", path)) == 204, path
        assert send(session, "GET", "/teams")[0] == 401
    assert send(ann, "GET", "/teams")[0] == 401


main()
