#!/usr/bin/env python3
"""Has the built broker's followers stop reading, which mustn't slow or end a live game."""

import random
import select
import sys
import time

sys.dont_write_bytecode = True
from broker import LONG_EFFECT, LONG_TELL, SHORT_EFFECT, SPAWN, Client, Host, ask, draw_events
from broker import expect_stream, finish_game, glimpse_crowd, join, leave, long_effects, moves
from broker import open_crowded_game, open_game, play_slowly, read_until_cut_off, run, run_drawn
from broker import run_each

TOO_SLOW = "error too_slow"


# ## With memory to spare


def spectator_past_the_limit(pool):
    """One spectator is cut off, and another with the same token misses nothing."""
    host = Host(["."], 0, ["red"])
    stalled, keen = join(host.spectator_token), join(host.spectator_token)
    received = pool.submit(lambda: sum(line == LONG_EFFECT for line in keen.lines_before("end")))
    host.play([LONG_EFFECT] * 40_000)
    host.close()
    assert received.result() == 40_000
    assert set(stalled.lines_before(TOO_SLOW)) == {LONG_EFFECT}
    assert stalled.reader.read() == ""


def player_past_the_limit(_pool):
    """A player who's cut off gets an unbroken start of its stream, an error, and no `end`."""
    host = Host(["."], 60, ["red"])
    host.play(["spawn a red pawn 0,0 0"])
    player = join(host.team_tokens[0])
    events = [f"effect 0,0 ? {i:01000}" for i in range(40_000)]
    host.play(events)
    host.close()
    *lines, last = player.reader.readlines()
    assert last == "error too_slow\n"
    assert lines and lines == [event + "\n" for event in events[: len(lines)]]


def stalled_spectator(_pool):
    """A spectator who stops reading slows no event, however much is due."""
    host = open_game(10)
    host.play([SPAWN])
    stalled = join(host.spectator_token)
    host.play([LONG_TELL] * 8000)
    time.sleep(1)
    host.play(moves(400_000))
    time.sleep(11)
    for event, reply in [("move a 0,0", "ok"), ("remove nobody", "error unknown_unit")]:
        start = time.monotonic()
        for _ in range(1000):
            assert ask(host, event) == reply
            assert time.monotonic() - start < 1
    stalled.close()


# ## When memory is short


def stalled_crowd(_pool):
    """Many players stop reading at once. Their game goes on, and they can catch up."""
    host = Host(["."], 0, ["red"])
    host.play(["spawn a red pawn 0,0 0"])
    crowd = [join(host.team_tokens[0]) for _ in range(40)]
    events = [LONG_EFFECT] * 5000 + [SHORT_EFFECT] * 60_000  # The long ones fill the sockets.
    host.play(events)
    host.close()
    expect_stream(crowd[0], [event + "\n" for event in events])


def unruly_followers(_pool):
    """Whenever followers join, read, stall and leave, a game's memory stays bounded."""
    rng = random.Random(1)
    host = Host(["."], 0, ["red"])
    followers = []
    for _ in range(50):
        followers.append(join(host.spectator_token))
        size = rng.choice([len(SHORT_EFFECT), 100, len(LONG_EFFECT)])
        host.play([LONG_EFFECT[:size]] * rng.randrange(15_000))
        chosen = rng.choice(followers)
        if rng.randrange(4) == 0:
            chosen.close()
            followers.remove(chosen)
        elif select.select([chosen.socket], [], [], 0)[0]:
            chosen.socket.recv(4 << 20)


def spectator_pays(pool):
    """A stalled spectator is cut off, and the game and its player go on."""
    host = open_game(1)
    player, stalled = join(host.team_tokens[0]), join(host.spectator_token)
    tells = [LONG_TELL] * 60_000
    received = pool.submit(read_until_cut_off, player, tells)
    play_slowly(host, tells)
    assert received.result() is None
    assert read_until_cut_off(stalled, tells) == TOO_SLOW
    join(host.spectator_token).close()


def stall_four_players():
    host = open_game(0, "abcd")
    players = [join(token) for token in host.team_tokens]
    tells = [LONG_TELL] * 14_000
    play_slowly(host, tells[:5000])
    players[0].send(["order ? ? x"])
    play_slowly(host, tells[5000:])
    return [read_until_cut_off(player, tells) for player in players]


def players_pay(_pool):
    assert set(stall_four_players()) - {None} == {TOO_SLOW}


def players_with_memory_to_spare(_pool):
    assert stall_four_players() == [None] * 4


def furthest_first(_pool):
    """What's due counts even if its game is paused, and what isn't due doesn't."""
    games = [open_game(delay) for delay in [1, 0, 86400]]
    stalled = [join(host.spectator_token) for host in games]
    for host, count in zip(games, [18_000, 9000, 5000]):
        host.play([LONG_TELL] * count)
    time.sleep(1)
    open_game(86400).play([LONG_TELL] * 15_000)
    assert read_until_cut_off(stalled[0], [LONG_TELL] * 18_000) == TOO_SLOW
    assert read_until_cut_off(stalled[1], [LONG_TELL] * 9000) is None
    assert not select.select([stalled[2].socket], [], [], 0)[0]


def watched_game_outlasts_a_player(_pool):
    """A live game's stalled player gives way, and a finished game that has a spectator doesn't."""
    watched = finish_game([LONG_TELL] * 12_000)
    spectator = join(watched)
    host = open_game(0)
    stalled = join(host.team_tokens[0])
    host.play([LONG_TELL] * 15_000)
    open_game(86400).play([LONG_TELL] * 16_000)
    assert set(stalled.lines_before(TOO_SLOW)) == {LONG_TELL}
    join(watched).close()
    host.play(["tell * x"])
    welcome = list(Client(f"join {host.team_tokens[0]}").lines_before("ready"))
    assert welcome == ["welcome team a", "teams a", "map 2 1", "row ..", "tell * x"]
    spectator.close()


def moves_that_need_little(_pool):
    """Nobody is cut off for what a move might have needed, but didn't."""
    host, live = open_game(0), open_crowded_game()
    stalled = join(host.team_tokens[0])
    tells = [LONG_TELL] * 12_000
    host.play(tells)
    live.play(["move u0" + " 1,0" * 64, "move u0" + " 0,0 1,0" * 32])
    assert ask(live, "move nobody" + " 1,0" * 64) == "error unknown_unit"
    assert ask(live, "move s" + " 1,0 0,0" * 31 + " 2,0") == "error off_map"
    glimpse_crowd(live, 1)
    assert read_until_cut_off(stalled, tells) is None


# ## Followers of finished games


def players_of_finished_games(_pool):
    """What a finished game holds for a stalled player goes too, unless it has a spectator."""
    hosts = [Host(["."], 60, ["red"]), Host(["."], 0, ["red"])]
    spectator = join(hosts[0].spectator_token)
    players = []
    for host, count in zip(hosts, [8000, 15_000]):
        host.play(["spawn a red pawn 0,0 0"])
        players.append(join(host.team_tokens[0]))
        host.play([LONG_EFFECT] * count)
        host.close()
    finish_game(long_effects(17_000))
    assert Client(f"join {hosts[1].team_tokens[0]}").reader.read() == "error bad_token\n"
    assert set(players[1].lines_before("error full")) == {LONG_EFFECT}
    expect_stream(players[0], [LONG_EFFECT + "\n"] * 8000)
    spectator.close()


def finished_players_and_a_long_move(_pool):
    """They give way to a live game's event, and are told so even if they've sent an order."""
    live = open_crowded_game()
    host = open_game(0, "ab")
    players = [join(token) for token in host.team_tokens]
    tells = [LONG_TELL] * 15_000
    host.play(tells)
    players[0].send(["order ? ? x"])
    assert read_until_cut_off(players[0], tells[:1000]) is None
    time.sleep(0.5)
    leave(host)
    time.sleep(0.5)
    glimpse_crowd(live, 16)
    for player, unread in zip(players, [tells[1000:], tells]):
        assert read_until_cut_off(player, unread + ["end"]) in [None, "error full"]


def cut_off_spectator_of_a_finished_game(_pool):
    """A spectator who has been cut off isn't watching, so it doesn't keep a finished game."""
    host = open_game(5)
    stalled = join(host.spectator_token)
    host.play([LONG_TELL] * 10_000)
    time.sleep(5)
    host.play([LONG_TELL] * 22_000)
    leave(host)
    open_game(86400).play([LONG_TELL] * 30_000)
    assert read_until_cut_off(stalled, [LONG_TELL] * 32_000) == TOO_SLOW


# ## Drawn mixtures


def stalled_followers(rng):
    """Whatever is kept for followers who stall or leave, every live game goes on."""
    stalled, hosts = [], []
    for _ in range(3):
        host = open_game(rng.randrange(2), "abcdefgh"[: rng.choice([1, 4, 8])])
        hosts.append(host)
        followers = [join(token) for token in host.team_tokens + [host.spectator_token]]
        event, count = rng.choice([(LONG_TELL, 40_000), ("tell * z", 400_000)])
        events = [event] * (count // len(followers))
        host.play(events[: len(events) // 2])
        followers[0].send(["order ? ? x"])
        host.play(events[len(events) // 2 :])
        time.sleep(1)
        for follower in followers:
            if rng.randrange(3) == 0:
                follower.close()
            else:
                stalled.append((follower, events))
    open_game(86400).play([SPAWN] + draw_events(rng, 0.6))
    for host in hosts:
        host.play(["tell * x"])
    for follower, events in stalled:
        error = read_until_cut_off(follower, events)
        assert error in [None, TOO_SLOW], error


def stalled_in_large_events(rng):
    """That includes followers who each stall in the middle of a different large event."""
    host = Host([".."], 0, ["a", "b"])
    host.play([f"spawn {i:040} b {'k' * 40} 1,0 0" for i in range(999)] + ["spawn a a k 0,0 0"])
    stalled = []
    for _ in range(16):
        stalled.append(join(host.team_tokens[0]))
        host.play(["move a" + " 1,0 0,0" * rng.randrange(24, 33)])
    assert stalled[0].reader.read().endswith("\nerror too_slow\n")


if __name__ == "__main__":
    run([spectator_past_the_limit, player_past_the_limit])
    run([stalled_spectator, players_with_memory_to_spare])
    run([stalled_crowd, unruly_followers], STET_MEMORY="128M")
    run_each(
        [
            spectator_pays,
            players_pay,
            furthest_first,
            watched_game_outlasts_a_player,
            moves_that_need_little,
            players_of_finished_games,
            finished_players_and_a_long_move,
            cut_off_spectator_of_a_finished_game,
        ],
        STET_MEMORY="64M",
    )
    run_drawn([stalled_followers, stalled_in_large_events])
