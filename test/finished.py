#!/usr/bin/env python3
"""Fills the built broker's memory with finished games, which mustn't cost anyone a live one."""

import sys
import time

sys.dont_write_bytecode = True
from broker import LONG_EFFECT, LONG_TELL, SHORT_EFFECT, SPAWN, Client, Host, ask, expect_stream
from broker import finish_game, finish_games, glimpse_crowd, join, leave, moves, open_crowded_game
from broker import open_game, read_until_cut_off, run, run_each


def effects(count):
    return ["effect 0,0 ? " + "z" * 1000] * count


def restarted_games(_pool):
    """Finished games make way for live ones, but not if they're watched or there's room."""
    live = Host(["."], 0, ["red"])
    live.play(["spawn a red pawn 0,0 0"])
    watched = finish_game(effects(1))
    spectator = join(watched)
    tokens = []
    for _ in range(50):
        tokens.append(finish_game(effects(5000)))
        player = join(live.team_tokens[0])
        live.play([SHORT_EFFECT])
        assert player.reader.readline() == SHORT_EFFECT + "\n"
        player.close()
    assert Client(f"join {tokens[0]}").reader.read() == "error bad_token\n"
    for token in [watched] + tokens[-4:]:
        join(token).close()
    spectator.close()


def crowded_games(_pool):
    """Finished games make way for the memory that hosts' own connections need."""
    teams = [f"team-{i}" for i in range(16)]
    spawns = [f"spawn {i:040} {teams[i % 16]} k {i % 250},{i // 250} 0" for i in range(1000)]
    hosts = []
    for _ in range(16):  # With no finished games, 19 fit.
        finish_games(4, effects(500))
        hosts.append(Host(["." * 256] * 256, 0, teams))
        hosts[-1].play(spawns)
    for host in hosts:
        host.play([SHORT_EFFECT])
        host.close()


def stalled_players(_pool):
    """What a finished game holds for a stalled player goes too, unless it has a spectator."""
    hosts = [Host(["."], 60, ["red"]), Host(["."], 0, ["red"])]
    spectator = join(hosts[0].spectator_token)
    players = []
    for host, count in zip(hosts, [8000, 15_000]):
        host.play(["spawn a red pawn 0,0 0"])
        players.append(join(host.team_tokens[0]))
        host.play([LONG_EFFECT] * count)
        host.close()
    finish_game(effects(17_000))
    assert Client(f"join {hosts[1].team_tokens[0]}").reader.read() == "error bad_token\n"
    assert set(players[1].lines_before("error full")) == {LONG_EFFECT}
    expect_stream(players[0], [LONG_EFFECT + "\n"] * 8000)
    spectator.close()


def stalled_players_and_a_long_move(_pool):
    """They give way to a live game's event, and are told so even if they've sent an order."""
    live = open_crowded_game()
    host = open_game(0, "ab")
    players = [join(token) for token in host.team_tokens]
    tells = [LONG_TELL] * 15_000
    host.play(tells)
    players[0].send(["order ? ? x"])
    assert read_until_cut_off(players[0], tells[:1000]) is None
    time.sleep(0.5)
    leave(host)
    time.sleep(0.5)
    glimpse_crowd(live, 16)
    for player, unread in zip(players, [tells[1000:], tells]):
        assert read_until_cut_off(player, unread + ["end"]) in [None, "error full"]


def deserted_game(_pool):
    """A spectator who has been cut off isn't watching, so it doesn't keep a finished game."""
    host = open_game(5)
    stalled = join(host.spectator_token)
    host.play([LONG_TELL] * 10_000)
    time.sleep(5)
    host.play([LONG_TELL] * 22_000)
    leave(host)
    open_game(86400).play([LONG_TELL] * 30_000)
    assert read_until_cut_off(stalled, [LONG_TELL] * 32_000) == "error too_slow"


def drop_the_sooner_ending(delays):
    """The finished game whose stream would end sooner gives way, and that's enough."""
    tokens = {delay: finish_game([LONG_TELL] * 12_000, delay) for delay in delays}
    open_game(86400).play([LONG_TELL] * 18_000)
    assert Client(f"join {tokens[3600]}").reader.read() == "error bad_token\n"
    assert Client(f"join {tokens[86400]}").reader.readline() == "welcome spectator 86400\n"


def older_game_ends_sooner(_pool):
    drop_the_sooner_ending([3600, 86400])


def newer_game_ends_sooner(_pool):
    drop_the_sooner_ending([86400, 3600])


def room_after(game_count, events):
    """A live game has nearly the room of a fresh broker, which is about 38,000 long tells."""
    finish_games(game_count, events)
    host = open_game(86400)
    for event in [SPAWN] + [LONG_TELL] * 32_000:
        assert ask(host, event) == "ok"


def room_after_small_games(_pool):
    room_after(2000, [SPAWN] + moves(100))


def room_after_empty_games(_pool):
    room_after(20_000, [])


def large_release(_pool):
    """Finished games make way for a backlog that falls due at once, whoever releases it."""
    for last_events in [[], [SHORT_EFFECT]]:
        host = Host(["."], 3, ["red"])
        stalled = join(host.spectator_token)
        events = [LONG_EFFECT] * 15_000
        host.play(events)
        due_at = time.monotonic() + 3
        finish_games(60, effects(500))
        time.sleep(max(0, due_at - time.monotonic()))
        host.play(last_events)
        host.close()
        expect_stream(stalled, [event + "\n" for event in events + last_events])


if __name__ == "__main__":
    run([restarted_games, crowded_games, large_release], STET_MEMORY="64M")
    run_each([stalled_players, stalled_players_and_a_long_move, deserted_game], STET_MEMORY="64M")
    run_each([older_game_ends_sooner, newer_game_ends_sooner], STET_MEMORY="64M")
    run_each([room_after_small_games, room_after_empty_games], STET_MEMORY="64M")
