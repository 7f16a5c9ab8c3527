#!/usr/bin/env python3
"""Lets large backlogs fall due in the built broker, which mustn't reset anyone."""

import sys
import time

sys.dont_write_bytecode = True
from broker import APPEAR, LONG_TELL, SPAWN, Client, ask, finish_games, join, leave, moves
from broker import open_game, run, run_each


def pause_longer_than_delay(move_count):
    host = open_game(8)
    host.play([SPAWN] + moves(move_count))
    player = join(host.team_tokens[0])
    time.sleep(9)
    assert ask(host, "move a 1,0") == "ok"
    assert player.reader.readline() == "move a 1,0\n"


def pause_among_finished_games(_pool):
    finish_games(50, [LONG_TELL] * 1000)
    pause_longer_than_delay(120_000)


def pause_with_large_backlog(_pool):
    pause_longer_than_delay(170_000)


def late_spectator(_pool):
    """The first spectator comes when all but `end` is due."""
    finish_games(50, [LONG_TELL] * 1000)
    host = open_game(8)
    host.play([SPAWN] + moves(120_000))
    time.sleep(5)
    left_at = time.monotonic()
    leave(host)
    time.sleep(4)
    spectator = Client(f"join {host.spectator_token}")
    assert list(spectator.lines_before("ready"))[-1] == APPEAR
    assert spectator.reader.read() == "end\n"
    assert 8 <= time.monotonic() - left_at < 11


if __name__ == "__main__":
    run_each([pause_among_finished_games, pause_with_large_backlog], STET_MEMORY="64M")
    run([late_spectator], STET_MEMORY="64M")
