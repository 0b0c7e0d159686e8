#!/usr/bin/env python3
# A remembered timing comes back much sooner than a new one, so an outsider who guesses a team's
# table and modes mustn't be answered from what that team has solved. A scene can't show this, since
# a search takes none of its time.
from service import SLOWEST_CHIP, call, chip_with, join_with_team, read_sheet, running_server, slow_target
from work import timed


def add_unsolved_board(session, team):
    """Returns a board whose modes haven't been solved for its chip as that is now."""
    board = f"{team}/boards/kiosk"
    call(session, "PUT", f"{team}/chips/dc1", chip_with(1, [1], 0))
    call(session, "PUT", board, {"chip": "dc1"})
    for height in range(1, 61):
        call(session, "POST", f"{board}/modes", slow_target(height))
    call(session, "PUT", f"{team}/chips/dc1", SLOWEST_CHIP)
    return board


@running_server()
def main():
    ann, anns_team = join_with_team("ann")
    bo, bos_team = join_with_team("bo")
    anns_board, bos_board = add_unsolved_board(ann, anns_team), add_unsolved_board(bo, bos_team)

    solved = timed(read_sheet, ann, anns_board).seconds
    remembered = min(timed(read_sheet, ann, anns_board).seconds for _ in range(5))
    guessed = timed(read_sheet, bo, bos_board).seconds
    print(f"solved in {solved:.3f} s, remembered in {remembered:.3f} s, guessed in {guessed:.3f} s")

    # Solving takes a few hundred times as long as remembering, which leaves room for a busy machine.
    assert solved > 10 * remembered, "a team's own timings aren't remembered"
    assert guessed > 10 * remembered, "an outsider can tell that their guess was right"


main()
