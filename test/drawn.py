#!/usr/bin/env python3
"""Draws games that nearly fill a small broker. SEED and ROUNDS in the environment draw others."""

import os
import random
import sys
import time

sys.dont_write_bytecode = True
from largest import join, run
from terms import LONG_TELL, SPAWN, ask, finish_games, leave, moves, open_game

# Pairs of events, and about how many of each pair a fresh broker of 64 MB can delay.
FILLERS = [
    ([LONG_TELL] * 2, 19_000),
    (["effect 0,0 ? " + "z" * 300] * 2, 42_000),
    (moves(2), 120_000),
    (["move a" + " 1,0 0,0" * 32] * 2, 3000),
]


def draw_events(rng, share):
    """Events that take this share of the broker's room while they're delayed."""
    chosen = rng.sample(FILLERS, rng.choice([1, 1, 2]))
    return [event for pair, count in chosen for event in pair * int(count * share / len(chosen))]


def falling_due(rng):
    """A backlog that the broker could hold resets nobody, whoever comes once it's due."""
    if rng.randrange(2):
        finish_games(20, draw_events(rng, 0.05))
    host = open_game(3)
    host.play([SPAWN])
    spectator = join(host.spectator_token) if rng.randrange(2) else None
    events = draw_events(rng, rng.uniform(0.6, 0.9))
    host.play(events)
    player = join(host.team_tokens[0])
    time.sleep(3)
    turns = ["host", "newcomer", "spectator"]
    rng.shuffle(turns)
    for turn in turns:
        if turn == "host":
            assert ask(host, "tell * x") == "ok"
            assert player.reader.readline() == "tell * x\n"
        elif turn == "newcomer":
            join(host.spectator_token).close()
        elif spectator:
            spectator.reader.readline()  # the spawn
            assert all(spectator.reader.readline() == event + "\n" for event in events)
    leave(host)
    assert player.reader.read() == "end\n"


if __name__ == "__main__":
    first_seed = int(os.environ.get("SEED", 0))
    for seed in range(first_seed, first_seed + int(os.environ.get("ROUNDS", 3))):
        for check in [falling_due]:
            name = f"{check.__name__}, seed {seed}"
            print(name, flush=True)
            run([lambda _pool: check(random.Random(name))], STET_MEMORY="64M")
