#!/usr/bin/env python3
"""Fills the built broker's memory with finished games, which mustn't cost anyone a live one."""

import sys
import time

sys.dont_write_bytecode = True
from broker import LONG_EFFECT, LONG_TELL, SHORT_EFFECT, SPAWN, Client, Host, ask, draw_events
from broker import expect_stream, finish_game, finish_games, glimpse_crowd, join, leave
from broker import long_effects, moves, open_crowded_game, open_game, read_until_cut_off, run
from broker import run_drawn, run_each


def restarted_games(_pool):
    """Finished games make way for live ones, but not if they're watched or there's room."""
    live = Host(["."], 0, ["red"])
    live.play(["spawn a red pawn 0,0 0"])
    watched = finish_game(long_effects(1))
    spectator = join(watched)
    tokens = []
    for _ in range(50):
        tokens.append(finish_game(long_effects(5000)))
        player = join(live.team_tokens[0])
        live.play([SHORT_EFFECT])
        assert player.reader.readline() == SHORT_EFFECT + "\n"
        player.close()
    assert Client(f"join {tokens[0]}").reader.read() == "error bad_token\n"
    for token in [watched] + tokens[-4:]:
        join(token).close()
    spectator.close()


def crowded_games(_pool):
    """Finished games make way for the memory that hosts' own connections need."""
    teams = [f"team-{i}" for i in range(16)]
    spawns = [f"spawn {i:040} {teams[i % 16]} k {i % 250},{i // 250} 0" for i in range(1000)]
    hosts = []
    for _ in range(16):  # With no finished games, 19 fit.
        finish_games(4, long_effects(500))
        hosts.append(Host(["." * 256] * 256, 0, teams))
        hosts[-1].play(spawns)
    for host in hosts:
        host.play([SHORT_EFFECT])
        host.close()


def drop_the_sooner_ending(delays):
    """The finished game whose stream would end sooner gives way, and that's enough."""
    tokens = {delay: finish_game([LONG_TELL] * 12_000, delay) for delay in delays}
    open_game(86400).play([LONG_TELL] * 18_000)
    assert Client(f"join {tokens[3600]}").reader.read() == "error bad_token\n"
    assert Client(f"join {tokens[86400]}").reader.readline() == "welcome spectator 86400\n"


def older_game_ends_sooner(_pool):
    drop_the_sooner_ending([3600, 86400])


def newer_game_ends_sooner(_pool):
    drop_the_sooner_ending([86400, 3600])


def room_after(game_count, events):
    """A live game has nearly the room of a fresh broker, which is about 38,000 long tells."""
    finish_games(game_count, events)
    host = open_game(86400)
    for event in [SPAWN] + [LONG_TELL] * 32_000:
        assert ask(host, event) == "ok"


def room_after_small_games(_pool):
    room_after(2000, [SPAWN] + moves(100))


def room_after_empty_games(_pool):
    room_after(20_000, [])


def large_release(_pool):
    """Finished games make way for a backlog that falls due at once, whoever releases it."""
    for last_events in [[], [SHORT_EFFECT]]:
        host = Host(["."], 3, ["red"])
        stalled = join(host.spectator_token)
        events = [LONG_EFFECT] * 15_000
        host.play(events)
        due_at = time.monotonic() + 3
        finish_games(60, long_effects(500))
        time.sleep(max(0, due_at - time.monotonic()))
        host.play(last_events)
        host.close()
        expect_stream(stalled, [event + "\n" for event in events + last_events])


# ## Drawn mixtures


def room_for_events(rng):
    """An event that fits in a fresh broker fits whatever is kept for those who don't read."""
    live, hosts, stalled = open_crowded_game(), [], []
    for _ in range(3):
        host = open_game(rng.choice([0, 86400]), "ab"[: rng.randrange(1, 3)])
        tells = [LONG_TELL] * rng.randrange(5000, 12_000)
        players = [join(token) for token in host.team_tokens]
        host.play(tells)
        leave(host)
        stalled += [(player, tells + ["end"]) for player in players]
    if rng.randrange(2):
        hosts.append(open_game(0))
        stalled.append((join(hosts[0].spectator_token), tells))
        hosts[0].play(tells)
    for _ in range(3):
        glimpse_crowd(live, rng.choice([4, 12, 16]))
    for follower, lines in stalled:
        assert read_until_cut_off(follower, lines) in [None, "error full", "error too_slow"]


def room_for_a_backlog(rng):
    """A live game gets the room that README.md gives, whatever came and went between its events."""
    host = open_game(86400, "abcd")
    host.play([SPAWN])
    stalled = [join(token) for token in host.team_tokens[: rng.choice([0, 4])]]
    events = draw_events(rng, 0.75)
    others = [SPAWN] + draw_events(rng, rng.choice([0.0005, 0.002]))
    for _ in range(1000):
        finish_games(1, others)
        count = rng.choice([0, 2, 4])
        host.play(events[:count])
        del events[:count]
    host.play(events)
    for player in stalled:
        player.close()


if __name__ == "__main__":
    run([restarted_games, crowded_games, large_release], STET_MEMORY="64M")
    run_each([older_game_ends_sooner, newer_game_ends_sooner], STET_MEMORY="64M")
    run_each([room_after_small_games, room_after_empty_games], STET_MEMORY="64M")
    run_drawn([room_for_events, room_for_a_backlog])
