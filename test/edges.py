#!/usr/bin/env python3
"""Starts the built broker in ways that fail, and comes and goes in ways that only sockets allow."""

import os
import socket
import subprocess
import sys

sys.dont_write_bytecode = True
from broker import PORT, Client, expect_stream, join, open_game, run_each


def exit_code(*options):
    command = [os.environ["PROGRAM"], *options]
    return subprocess.run(command, capture_output=True, timeout=10).returncode


def bad_starts(_pool):
    assert exit_code() == 2
    assert exit_code("--listen", "nonsense") == 2
    assert exit_code("--listen", f"127.0.0.1:{PORT}") == 1  # The running broker has that port.


def bad_first_lines(_pool):
    assert Client("GET / HTTP/1.1").reader.read() == ""
    assert Client("hello").reader.read() == "error bad_line\n"


def leaving_safely(_pool):
    """A host that closes only its sending side, and reads on, loses none of its events."""
    host = open_game(0)
    player = join(host.team_tokens[0])
    tells = [f"tell * {n}" for n in range(5000)]
    host.send(tells)
    host.socket.shutdown(socket.SHUT_WR)
    assert host.reader.read() == "ok\n" * 5000
    expect_stream(player, [tell + "\n" for tell in tells])


if __name__ == "__main__":
    run_each([bad_starts, bad_first_lines, leaving_safely])
