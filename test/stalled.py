#!/usr/bin/env python3
"""Has the built broker's followers stop reading, which mustn't slow or end a live game."""

import select
import sys
import time

sys.dont_write_bytecode = True
from broker import LONG_TELL, SPAWN, Client, ask, finish_game, glimpse_crowd, join, moves
from broker import open_crowded_game, open_game, play_slowly, read_until_cut_off, run, run_each

TOO_SLOW = "error too_slow"


def stalled_spectator(_pool):
    """A spectator who stops reading slows no event, however much is due."""
    host = open_game(10)
    host.play([SPAWN])
    stalled = join(host.spectator_token)
    host.play([LONG_TELL] * 8000)
    time.sleep(1)
    host.play(moves(400_000))
    time.sleep(11)
    for event, reply in [("move a 0,0", "ok"), ("remove nobody", "error unknown_unit")]:
        start = time.monotonic()
        for _ in range(1000):
            assert ask(host, event) == reply
            assert time.monotonic() - start < 1
    stalled.close()


def spectator_pays(pool):
    """A stalled spectator is cut off, and the game and its player go on."""
    host = open_game(1)
    player, stalled = join(host.team_tokens[0]), join(host.spectator_token)
    tells = [LONG_TELL] * 60_000
    received = pool.submit(read_until_cut_off, player, tells)
    play_slowly(host, tells)
    assert received.result() is None
    assert read_until_cut_off(stalled, tells) == TOO_SLOW
    join(host.spectator_token).close()


def stall_four_players():
    host = open_game(0, "abcd")
    players = [join(token) for token in host.team_tokens]
    tells = [LONG_TELL] * 14_000
    play_slowly(host, tells[:5000])
    players[0].send(["order ? ? x"])
    play_slowly(host, tells[5000:])
    return [read_until_cut_off(player, tells) for player in players]


def players_pay(_pool):
    assert set(stall_four_players()) - {None} == {TOO_SLOW}


def players_with_memory_to_spare(_pool):
    assert stall_four_players() == [None] * 4


def spectator_behind_a_pause(_pool):
    host = open_game(8)
    stalled = join(host.spectator_token)
    tells = [LONG_TELL] * 25_000
    host.play(tells)
    time.sleep(9)
    host.play(["tell * x"])
    assert read_until_cut_off(stalled, tells) in [None, TOO_SLOW]


def furthest_first(_pool):
    """What's due counts even if its game is paused, and what isn't due doesn't."""
    games = [open_game(delay) for delay in [1, 0, 86400]]
    stalled = [join(host.spectator_token) for host in games]
    for host, count in zip(games, [18_000, 9000, 5000]):
        host.play([LONG_TELL] * count)
    time.sleep(1)
    open_game(86400).play([LONG_TELL] * 15_000)
    assert read_until_cut_off(stalled[0], [LONG_TELL] * 18_000) == TOO_SLOW
    assert read_until_cut_off(stalled[1], [LONG_TELL] * 9000) is None
    assert not select.select([stalled[2].socket], [], [], 0)[0]


def watched_game_outlasts_a_player(_pool):
    """A live game's stalled player gives way, and a finished game that has a spectator doesn't."""
    watched = finish_game([LONG_TELL] * 12_000)
    spectator = join(watched)
    host = open_game(0)
    stalled = join(host.team_tokens[0])
    host.play([LONG_TELL] * 15_000)
    open_game(86400).play([LONG_TELL] * 16_000)
    assert set(stalled.lines_before(TOO_SLOW)) == {LONG_TELL}
    join(watched).close()
    host.play(["tell * x"])
    welcome = list(Client(f"join {host.team_tokens[0]}").lines_before("ready"))
    assert welcome == ["welcome team a", "teams a", "map 2 1", "row ..", "tell * x"]
    spectator.close()


def moves_that_need_little(_pool):
    """Nobody is cut off for what a move might have needed, but didn't."""
    host, live = open_game(0), open_crowded_game()
    stalled = join(host.team_tokens[0])
    tells = [LONG_TELL] * 12_000
    host.play(tells)
    live.play(["move u0" + " 1,0" * 64, "move u0" + " 0,0 1,0" * 32])
    assert ask(live, "move nobody" + " 1,0" * 64) == "error unknown_unit"
    assert ask(live, "move s" + " 1,0 0,0" * 31 + " 2,0") == "error off_map"
    glimpse_crowd(live, 1)
    assert read_until_cut_off(stalled, tells) is None


if __name__ == "__main__":
    run([stalled_spectator, players_with_memory_to_spare])
    run_each([spectator_pays, players_pay, spectator_behind_a_pause], STET_MEMORY="64M")
    run_each([furthest_first, watched_game_outlasts_a_player], STET_MEMORY="64M")
    run([moves_that_need_little], STET_MEMORY="64M")
