#!/usr/bin/env python3
"""Has the built broker's followers stop reading, which mustn't slow or end a live game."""

import sys
import time

sys.dont_write_bytecode = True
from largest import join, run
from terms import LONG_TELL, SPAWN, ask, moves, open_game


def stalled_spectator(_pool):
    """A spectator who stops reading slows no event, however much is due."""
    host = open_game(10)
    host.play([SPAWN])
    stalled = join(host.spectator_token)
    host.play([LONG_TELL] * 8000)
    time.sleep(1)
    host.play(moves(400_000))
    time.sleep(11)
    for event, reply in [("move a 0,0", "ok"), ("remove nobody", "error unknown_unit")]:
        start = time.monotonic()
        for _ in range(1000):
            assert ask(host, event) == reply
            assert time.monotonic() - start < 1
    stalled.close()


if __name__ == "__main__":
    run([stalled_spectator])
