"""The games and followers that the scripts about backlogs share."""

import socket

from largest import Host

SPAWN = "spawn a a k 0,0 1"
APPEAR = "appear a a k 0,0 1"
LONG_TELL = "tell * " + "z" * 1000


def moves(count):
    return ["move a 1,0", "move a 0,0"] * (count // 2)


def open_game(delay, teams="a"):
    return Host([".."], delay, list(teams))


def leave(host):
    host.socket.shutdown(socket.SHUT_WR)
    assert host.reader.read() == ""
    host.close()


def finish_games(count, events):
    """Leaves games that nobody watches, and returns their spectators' tokens."""
    tokens = []
    for _ in range(count):
        host = open_game(86400)
        host.play(events)
        leave(host)
        tokens.append(host.spectator_token)
    return tokens


def ask(client, line):
    client.send([line])
    return client.reader.readline().rstrip("\n")
