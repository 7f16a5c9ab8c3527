#!/usr/bin/env python3
"""Lets large backlogs fall due in the built broker, which mustn't reset anyone."""

import sys
import time

sys.dont_write_bytecode = True
from broker import APPEAR, LONG_TELL, SPAWN, Client, ask, draw_events, finish_games, join, leave
from broker import moves, open_game, read_until_cut_off, run_drawn, run_each


def pause_longer_than_delay(move_count):
    host = open_game(8)
    host.play([SPAWN] + moves(move_count))
    player = join(host.team_tokens[0])
    time.sleep(9)
    assert ask(host, "move a 1,0") == "ok"
    assert player.reader.readline() == "move a 1,0\n"


def pause_among_finished_games(_pool):
    finish_games(50, [LONG_TELL] * 1000)
    pause_longer_than_delay(120_000)


def pause_with_large_backlog(_pool):
    pause_longer_than_delay(170_000)


def late_spectator(_pool):
    """The first spectator comes when all but `end` is due."""
    finish_games(50, [LONG_TELL] * 1000)
    host = open_game(8)
    host.play([SPAWN] + moves(120_000))
    time.sleep(5)
    left_at = time.monotonic()
    leave(host)
    time.sleep(4)
    spectator = Client(f"join {host.spectator_token}")
    assert list(spectator.lines_before("ready"))[-1] == APPEAR
    assert spectator.reader.read() == "end\n"
    assert 8 <= time.monotonic() - left_at < 11


def spectator_behind_a_pause(_pool):
    host = open_game(8)
    stalled = join(host.spectator_token)
    tells = [LONG_TELL] * 25_000
    host.play(tells)
    time.sleep(9)
    host.play(["tell * x"])
    assert read_until_cut_off(stalled, tells) in [None, "error too_slow"]


def falling_due(rng):
    """A backlog that the broker could hold resets nobody, whoever comes once it's due."""
    if rng.randrange(2):
        finish_games(20, [SPAWN] + draw_events(rng, 0.05))
    host = open_game(3)
    host.play([SPAWN])
    spectator = join(host.spectator_token) if rng.randrange(2) else None
    events = draw_events(rng, rng.uniform(0.6, 0.9))
    host.play(events)
    player = join(host.team_tokens[0])
    time.sleep(3)
    turns = ["host", "newcomer", "spectator"]
    rng.shuffle(turns)
    for turn in turns:
        if turn == "host":
            assert ask(host, "tell * x") == "ok"
            assert player.reader.readline() == "tell * x\n"
        elif turn == "newcomer":
            join(host.spectator_token).close()
        elif spectator:
            spectator.reader.readline()  # the spawn
            assert all(spectator.reader.readline() == event + "\n" for event in events)
    leave(host)
    assert player.reader.read() == "end\n"


if __name__ == "__main__":
    run_each([pause_among_finished_games, pause_with_large_backlog], STET_MEMORY="64M")
    run_each([late_spectator, spectator_behind_a_pause], STET_MEMORY="64M")
    run_drawn([falling_due])
