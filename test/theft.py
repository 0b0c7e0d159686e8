#!/usr/bin/env python3
# Whatever a thief keeps doing with a stolen session, its owner ends it at the first try.
import time

from service import chip_with, join_with_team, log_in, running_server, send
from work import repeating

THIEVES = 8
GUESS = "a wrong guess"
ABUSES = [
    ("POST", "/password", {"old_password": GUESS, "new_password": "the thief's own"}),
    ("POST", "{team}/keys", {"label": "ci", "password": GUESS}),
    ("POST", "{team}/invitations", {"password": GUESS}),
    ("PUT", "{team}/chips/dc1", chip_with(594_000_000, [4], 4)),
    ("DELETE", "{team}/invitations", None),
    ("POST", "/teams", {"name": "loot"}),
    ("GET", "/teams", None),
]


def abuse(request):
    try:
        send(*request, timeout=1)
    except TimeoutError:
        pass  # A guess may wait for its turn.


@running_server()
def main():
    # All of the owners log in first, since their address is the thieves' too.
    victims = [(*join_with_team(f"ann{n}"), log_in(f"ann{n}")) for n in range(len(ABUSES))]
    for (stolen, team, own), (method, path, body) in zip(victims, ABUSES):
        request = (stolen, method, path.format(team=team), body)
        with repeating(lambda _: abuse(request), THIEVES):
            time.sleep(1)
            assert send(own, "POST", "/logout/all")[0] == 204, path
            assert send(*request)[0] == 401, path


main()
