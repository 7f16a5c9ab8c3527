#!/usr/bin/env python3
"""Draws games that nearly fill a small broker. SEED and ROUNDS in the environment draw others."""

import os
import random
import sys
import time

sys.dont_write_bytecode = True
from broker import LONG_TELL, SPAWN, Host, ask, finish_games, glimpse_crowd, join, leave, moves
from broker import open_crowded_game, open_game, read_until_cut_off, run

# Pairs of events, and about how many of each pair a fresh broker of 64 MB can delay.
FILLERS = [
    ([LONG_TELL] * 2, 19_000),
    (["effect 0,0 ? " + "z" * 300] * 2, 42_000),
    (moves(2), 120_000),
    (["move a" + " 1,0 0,0" * 32] * 2, 3000),
]


def draw_events(rng, share):
    """Events that take this share of the broker's room while they're delayed."""
    chosen = rng.sample(FILLERS, rng.choice([1, 1, 2]))
    return [event for pair, count in chosen for event in pair * int(count * share / len(chosen))]


def falling_due(rng):
    """A backlog that the broker could hold resets nobody, whoever comes once it's due."""
    if rng.randrange(2):
        finish_games(20, [SPAWN] + draw_events(rng, 0.05))
    host = open_game(3)
    host.play([SPAWN])
    spectator = join(host.spectator_token) if rng.randrange(2) else None
    events = draw_events(rng, rng.uniform(0.6, 0.9))
    host.play(events)
    player = join(host.team_tokens[0])
    time.sleep(3)
    turns = ["host", "newcomer", "spectator"]
    rng.shuffle(turns)
    for turn in turns:
        if turn == "host":
            assert ask(host, "tell * x") == "ok"
            assert player.reader.readline() == "tell * x\n"
        elif turn == "newcomer":
            join(host.spectator_token).close()
        elif spectator:
            spectator.reader.readline()  # the spawn
            assert all(spectator.reader.readline() == event + "\n" for event in events)
    leave(host)
    assert player.reader.read() == "end\n"


def stalled_followers(rng):
    """Whatever is kept for followers who stall or leave, every live game goes on."""
    stalled, hosts = [], []
    for _ in range(3):
        host = open_game(rng.randrange(2), "abcdefgh"[: rng.choice([1, 4, 8])])
        hosts.append(host)
        followers = [join(token) for token in host.team_tokens + [host.spectator_token]]
        event, count = rng.choice([(LONG_TELL, 40_000), ("tell * z", 400_000)])
        events = [event] * (count // len(followers))
        host.play(events[: len(events) // 2])
        followers[0].send(["order ? ? x"])
        host.play(events[len(events) // 2 :])
        time.sleep(1)
        for follower in followers:
            if rng.randrange(3) == 0:
                follower.close()
            else:
                stalled.append((follower, events))
    open_game(86400).play([SPAWN] + draw_events(rng, 0.6))
    for host in hosts:
        host.play(["tell * x"])
    for follower, events in stalled:
        error = read_until_cut_off(follower, events)
        assert error in [None, "error too_slow"], error


def stalled_in_large_events(rng):
    """That includes followers who each stall in the middle of a different large event."""
    host = Host([".."], 0, ["a", "b"])
    host.play([f"spawn {i:040} b {'k' * 40} 1,0 0" for i in range(999)] + ["spawn a a k 0,0 0"])
    stalled = []
    for _ in range(16):
        stalled.append(join(host.team_tokens[0]))
        host.play(["move a" + " 1,0 0,0" * rng.randrange(24, 33)])
    assert stalled[0].reader.read().endswith("\nerror too_slow\n")


def room_for_events(rng):
    """An event that fits in a fresh broker fits whatever is kept for those who don't read."""
    live, hosts, stalled = open_crowded_game(), [], []
    for _ in range(3):
        host = open_game(rng.choice([0, 86400]), "ab"[: rng.randrange(1, 3)])
        tells = [LONG_TELL] * rng.randrange(5000, 12_000)
        players = [join(token) for token in host.team_tokens]
        host.play(tells)
        leave(host)
        stalled += [(player, tells + ["end"]) for player in players]
    if rng.randrange(2):
        hosts.append(open_game(0))
        stalled.append((join(hosts[0].spectator_token), tells))
        hosts[0].play(tells)
    for _ in range(3):
        glimpse_crowd(live, rng.choice([4, 12, 16]))
    for follower, lines in stalled:
        assert read_until_cut_off(follower, lines) in [None, "error full", "error too_slow"]


def room_for_a_backlog(rng):
    """A live game gets the room that README.md gives, whatever came and went between its events."""
    host = open_game(86400, "abcd")
    host.play([SPAWN])
    stalled = [join(token) for token in host.team_tokens[: rng.choice([0, 4])]]
    events = draw_events(rng, 0.75)
    others = [SPAWN] + draw_events(rng, rng.choice([0.0005, 0.002]))
    for _ in range(1000):
        finish_games(1, others)
        count = rng.choice([0, 2, 4])
        host.play(events[:count])
        del events[:count]
    host.play(events)
    for player in stalled:
        player.close()


CHECKS = [
    falling_due,
    stalled_followers,
    stalled_in_large_events,
    room_for_events,
    room_for_a_backlog,
]

if __name__ == "__main__":
    first_seed = int(os.environ.get("SEED", 0))
    for seed in range(first_seed, first_seed + int(os.environ.get("ROUNDS", 2))):
        for check in CHECKS:
            name = f"{check.__name__}, seed {seed}"
            print(name, flush=True)
            run([lambda _pool: check(random.Random(name))], STET_MEMORY="64M")
