#!/usr/bin/env python3
"""Fills the spectators' 128 MiB with long moves, which takes minutes on a simulated network.

The games have a delay of 60 seconds, and are played side by side at four times their speed.
"""

import sys
import time

sys.dont_write_bytecode = True
from broker import Client, Host, expect_stream, join, run

SPEED = 4
DELAY = 60 // SPEED
MAX_LATENESS = 3
APPEAR = "appear a red k 0,0 1"
LONG_MOVE = "move a" + " 1,0 0,0" * 32


class Game:
    def __init__(self):
        self.host = Host(["..."], DELAY, ["red"])
        self.start = time.monotonic()

    def wait_until(self, second):
        time.sleep(max(0, self.start + second / SPEED - time.monotonic()))

    def play(self, second, event, line):
        """Returns the line that the event should give the spectators, and when it was sent."""
        self.wait_until(second)
        sent_at = time.monotonic()
        self.host.play([event])
        assert time.monotonic() - sent_at < MAX_LATENESS
        return line, sent_at

    def fill(self):
        spawn = self.play(0, "spawn a red k 0,0 1", APPEAR)
        return [spawn] + [self.play(1, LONG_MOVE, LONG_MOVE) for _ in range(8192)]

    def leave(self, second):
        self.wait_until(second)
        left_at = time.monotonic()
        self.host.close()
        return "end", left_at

    def expect_refusal(self, second, reason):
        self.wait_until(second)
        assert Client(f"join {self.host.spectator_token}").reader.read() == f"error {reason}\n"


def read_with_times(spectator):
    return [(line[:-1], time.monotonic()) for line in spectator.reader]


def expect_delayed(received, sent):
    assert [line for line, _ in received] == [line for line, _ in sent]
    for (line, received_at), (_, sent_at) in zip(received, sent):
        assert 0 <= received_at - sent_at - DELAY < MAX_LATENESS, line


def follow_red(pool, game, last_lines):
    lines = [APPEAR] + [LONG_MOVE] * 8192 + last_lines
    red = join(game.host.team_tokens[0])
    return pool.submit(expect_stream, red, [line + "\n" for line in lines])


def overflow(pool):
    """The game plays on, and the spectators get all that came before the overflow."""
    game = Game()
    red = follow_red(pool, game, ["move a 2,0", "disappear a removed"])
    spectator = pool.submit(read_with_times, join(game.host.spectator_token))
    sent = game.fill() + [game.play(5, "move a 2,0", "error overflow")]
    expect_delayed(spectator.result(), sent)
    game.play(100, "remove a", None)
    game.expect_refusal(110, "overflow")
    game.leave(110)
    red.result()
    game.expect_refusal(111, "bad_token")


def overflow_without_host(_pool):
    """A spectator who comes after the host has left gets the same, and no `end`."""
    game = Game()
    sent = game.fill() + [game.play(5, "move a 2,0", "error overflow")]
    game.leave(10)
    game.wait_until(30)
    spectator = Client(f"join {game.host.spectator_token}")
    greeting = [f"welcome spectator {DELAY}", "teams red", "map 3 1", "row ..."]
    assert list(spectator.lines_before("ready")) == greeting
    expect_delayed(read_with_times(spectator), sent)
    game.expect_refusal(66, "bad_token")


def no_overflow(pool):
    """An event that's refused, or told to nobody, needs no room."""
    game = Game()
    red = follow_red(pool, game, ["disappear a removed"])
    spectator = pool.submit(read_with_times, join(game.host.spectator_token))
    sent = game.fill()
    game.wait_until(5)
    game.host.send(["move nobody 2,0"])
    assert game.host.reader.readline() == "error unknown_unit\n"
    game.play(5, "move a 0,0", None)
    assert time.monotonic() - game.start < DELAY
    sent += [game.play(100, "remove a", "disappear a removed"), game.leave(110)]
    expect_delayed(spectator.result(), sent)
    red.result()


def side_by_side(pool):
    checks = [overflow, overflow_without_host, no_overflow]
    for game in [pool.submit(check, pool) for check in checks]:
        game.result()


if __name__ == "__main__":
    run([side_by_side])
