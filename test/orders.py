#!/usr/bin/env python3
"""Gives the built broker as many orders as it will take, and far more."""

import random
import sys
import threading
import time

sys.dont_write_bytecode = True
from broker import LONG_EFFECT, SHORT_EFFECT, Host, join, leave, run

SHORT_ORDER = "order ? ? n"
LONG_ORDER = "order ? ? ".ljust(1024, "z")
REPLIES = {"ok", "error too_many_orders"}


def host_pawn():
    host = Host(["."], 0, ["red", "blue"])
    host.play(["spawn a red pawn 0,0 0"])
    return host


def notices_in(text):
    return [line for line in text.splitlines() if line not in REPLIES]


def sender_who_reads_later(_pool):
    """Once the host has left, a player who's behind may send any amount before it reads."""
    host = host_pawn()
    player = join(host.team_tokens[0])
    host.play([LONG_EFFECT] * 12_000)
    leave(host)
    player.send([SHORT_ORDER] * 3_000_000)
    assert notices_in(player.reader.read()) == [LONG_EFFECT] * 12_000 + ["end"]


def sender_after_a_pause(_pool):
    """An order doesn't reset a connection whose last lines are still in the system's buffers."""
    host = host_pawn()
    player = join(host.team_tokens[0])
    host.play([LONG_EFFECT] * 300)
    leave(host)
    time.sleep(3)
    player.send([SHORT_ORDER])
    time.sleep(0.1)
    assert notices_in(player.reader.read()) == [LONG_EFFECT] * 300 + ["end"]


def senders_who_stop(_pool):
    """Input that races the host's leaving doesn't leave the broker waiting for more."""
    rng = random.Random(1)
    for _ in range(60):
        host = host_pawn()
        players = [join(host.team_tokens[0]) for _ in range(4)]
        count = rng.choice([10, 100, 6000])
        host.play([LONG_EFFECT] * count)
        for player in players:
            player.socket.sendall(b"order")
        host.close()
        for player in players:
            start = ""
            for _ in range(rng.randrange(100)):
                start += player.reader.read(60_000)
                player.socket.sendall(b"z")
            assert start + player.reader.read() == f"{LONG_EFFECT}\n" * count + "end\n"
            player.close()


def fullest_inboxes(_pool):
    """Sixteen teams take turns to give 1,000 of the longest orders each."""
    teams = [f"team-{i}".ljust(40, "x") for i in range(16)]
    host = Host(["."], 0, teams)
    host.play([f"spawn {i:040} {teams[i % 16]} pawn 0,0 0" for i in range(1000)])
    players = [join(token) for token in host.team_tokens]
    expected = []
    for first in range(0, 1000, 50):
        for i, player in enumerate(players):
            orders = [f"{i:040} {n:040} ".ljust(1018, "z") for n in range(first, first + 50)]
            player.send(f"order {order}" for order in orders)
            assert player.reader.read(len("ok\n") * 50) == "ok\n" * 50
            expected += [f"order {teams[i]} {order}" for order in orders]
    host.play([f"remove {999:040}"])
    host.send(["orders 0"])
    assert list(host.lines_before("ok")) == [line for line in expected if f"{999:040}" not in line]


def flood(pool):
    """A game and its other team go on while a player sends all that it can, in lines or not."""
    for block in [f"{SHORT_ORDER}\n".encode() * 5000, b"z" * 60_000]:
        host = host_pawn()
        red, blue = map(join, host.team_tokens)
        has_ended = threading.Event()

        def send_until_end():
            while not has_ended.is_set():
                red.socket.sendall(block)

        sender, received = pool.submit(send_until_end), pool.submit(red.reader.read)
        try:
            for turn in range(200):
                start = time.monotonic()
                blue.send([f"order ? ? turn {turn}"])
                assert blue.reader.readline() == "ok\n"
                host.send(["orders 0"])
                assert f"order blue ? ? turn {turn}" in list(host.lines_before("ok"))
                host.play([SHORT_EFFECT])
                assert time.monotonic() - start < 2
            leave(host)
            assert notices_in(received.result()) == [SHORT_EFFECT] * 200 + ["end"]
        finally:
            has_ended.set()
        sender.result()


def orders_without_memory(_pool):
    """Orders that would use up a small broker's memory end no game."""
    hosts = [Host(["."], 0, [f"team-{i}" for i in range(16)]) for _ in range(4)]
    accepted_count = 0
    for token in [token for host in hosts for token in host.team_tokens]:
        player = join(token)
        player.send([LONG_ORDER] * 1000)
        for _ in range(1000):
            if (reply := player.reader.readline()) != "ok\n":
                assert reply == "error full\n"
                break
            accepted_count += 1
        player.close()
    assert 16_000 < accepted_count < 64_000
    for host in hosts:
        host.play([LONG_EFFECT])
    for host in hosts:
        host.send(["orders 0"])
        accepted_count -= len(list(host.lines_before("ok")))
    assert accepted_count == 0


if __name__ == "__main__":
    run([sender_after_a_pause, sender_who_reads_later, senders_who_stop])
    run([fullest_inboxes, flood])
    run([orders_without_memory], STET_MEMORY="64M")
