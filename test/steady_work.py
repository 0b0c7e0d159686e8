#!/usr/bin/env python3
# Saves a chip and a board beside each kind of work that a team can do, which goes on without a pause
# until the save is answered. Every mode fits throughout, so the save and all of that work succeed.
import itertools
import time

from service import HARD_CHIP, call, hard_board, join_with_hard_boards, require_psql, run_sql, running_server
from work import repeating, timed

WORKERS = 3
fresh = itertools.count(1)


# Each worker has a board of its own. Each new limit or mode needs a new search.
def post_modes(session, team, worker):
    modes, height = f"{team}/boards/b{worker}/modes", 1 + next(fresh) % 400
    for board in {modes, f"{team}/boards/b{WORKERS}/modes"}:
        call(session, "POST", board, {"width": 1 + worker, "height": height, "refresh_hz": 1})
        call(session, "DELETE", f"{board}?width={1 + worker}&height={height}&refresh_hz=1")


def change_boards(session, team, worker):
    call(session, "PUT", f"{team}/boards/b{worker}", hard_board(65_535 - next(fresh) % 30_000))


def add_and_delete_boards(session, team, worker):
    call(session, "PUT", f"{team}/boards/new{worker}", hard_board())
    call(session, "DELETE", f"{team}/boards/new{worker}")


def save_boards_unchanged(session, team, worker):
    call(session, "PUT", f"{team}/boards/plain{worker}", {"chip": "dc1"})


def change_other_chips(session, team, worker):
    call(session, "PUT", f"{team}/chips/spare{worker}", {**HARD_CHIP, "reference_hz": next(fresh)})


def change_chip(session, team, _):
    maximums = {"horizontal": {"total": 65_535 - next(fresh) % 30_000}}
    call(session, "PUT", f"{team}/chips/dc1", {**HARD_CHIP, "maximums": maximums})


def save_during(session, team, work, workers, path, body):
    with repeating(lambda worker: work(session, team, worker), workers):
        time.sleep(0.2)
        took = timed(call, session, "PUT", f"{team}/{path}", body).seconds
    print(f"{path} was saved in {took:.2f} s during {work.__name__}")


@running_server()
def main():
    session, team = join_with_hard_boards("ann", WORKERS + 1)
    run_sql(f"delete from mode where width < 551 + {WORKERS}")  # This leaves room for the posts.
    board = f"boards/b{WORKERS}"
    for work in [post_modes, change_boards, add_and_delete_boards, save_boards_unchanged, change_other_chips]:
        save_during(session, team, work, WORKERS, "chips/dc1", HARD_CHIP)
        save_during(session, team, work, WORKERS, board, hard_board())

    # While no board limits the error, the chip is saved many times during one search for a board.
    for n in range(WORKERS + 1):
        call(session, "PUT", f"{team}/boards/b{n}", {"chip": "dc1"})
    save_during(session, team, change_chip, 1, board, hard_board())


require_psql()
main()
