"""The games and followers that the scripts about backlogs share."""

import socket
import time

from largest import Host, join

SPAWN = "spawn a a k 0,0 1"
APPEAR = "appear a a k 0,0 1"
LONG_TELL = "tell * " + "z" * 1000


def moves(count):
    return ["move a 1,0", "move a 0,0"] * (count // 2)


def open_game(delay, teams="a"):
    return Host([".."], delay, list(teams))


def leave(host):
    host.socket.shutdown(socket.SHUT_WR)
    assert host.reader.read() == ""
    host.close()


def finish_games(count, events):
    """Leaves games that nobody watches, and returns their spectators' tokens."""
    tokens = []
    for _ in range(count):
        host = open_game(86400)
        host.play(events)
        leave(host)
        tokens.append(host.spectator_token)
    return tokens


def open_crowded_game():
    """When s steps onto 1,0, three teams see 999 units."""
    host = open_game(0, "abcd")
    host.play(["ally a b", "ally a c"] + [f"spawn u{i} d k 1,0 0" for i in range(999)])
    host.play(["spawn s a k 0,0 0"])
    return host


def glimpse_crowd(host, count):
    """Makes one move in a crowded game, and checks what team d is told of it."""
    player = join(host.team_tokens[3])
    host.play(["move s" + " 1,0 0,0" * count])
    glimpses = "appear s a k 1,0 0\ndisappear s fog\n" * count
    assert player.reader.read(len(glimpses)) == glimpses
    player.close()


def play_slowly(host, events):
    """Leaves a follower who reads enough time to keep up."""
    for start in range(0, len(events), 200):
        host.play(events[start : start + 200])
        time.sleep(0.02)


def read_until_cut_off(follower, expected):
    """Reads a start of these lines, with no gap. Returns the error that cut it short, if any."""
    for wanted in expected:
        while (line := follower.reader.readline()) == "ok\n":
            pass  # the reply to an order
        if line != wanted + "\n":
            assert line.startswith("error ") and follower.reader.read() == "", line[:100]
            return line[:-1]
    return None


def ask(client, line):
    client.send([line])
    return client.reader.readline().rstrip("\n")
