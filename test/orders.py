#!/usr/bin/env python3
"""Gives the built broker as many orders as it will take, and far more."""

import socket
import sys
import time

sys.dont_write_bytecode = True
from largest import LONG_EFFECT, Host, join, run

SHORT_ORDER = "order ? ? n"
REPLIES = {"ok\n", "error too_many_orders\n"}


def host_pawn():
    host = Host(["."], 0, ["red", "blue"])
    host.play(["spawn a red pawn 0,0 0"])
    return host


def leave(host):
    host.socket.shutdown(socket.SHUT_WR)
    assert host.reader.read() == ""
    host.close()


def notices_of(player):
    return [line for line in player.reader if line not in REPLIES]


def sender_who_reads_later(_pool):
    """Once the host has left, a player who's behind may send any amount before it reads."""
    host = host_pawn()
    player = join(host.team_tokens[0])
    host.play([LONG_EFFECT] * 12_000)
    leave(host)
    player.send([SHORT_ORDER] * 3_000_000)
    assert notices_of(player) == [LONG_EFFECT + "\n"] * 12_000 + ["end\n"]


def sender_after_a_pause(_pool):
    """An order doesn't reset a connection whose last lines are still in the system's buffers."""
    host = host_pawn()
    player = join(host.team_tokens[0])
    host.play([LONG_EFFECT] * 300)
    leave(host)
    time.sleep(3)
    player.send([SHORT_ORDER])
    time.sleep(0.1)
    assert notices_of(player) == [LONG_EFFECT + "\n"] * 300 + ["end\n"]


if __name__ == "__main__":
    run([sender_after_a_pause, sender_who_reads_later])
