#!/usr/bin/env python3
"""Plays README.md's example against the built broker, just as it's shown."""

import re
import sys
from pathlib import Path

sys.dont_write_bytecode = True
from broker import Client, leave, run

README = Path(__file__).resolve().parent.parent / "README.md"


def example(_pool):
    steps = re.findall(r"^    (host|red)([<>]) (.*)$", README.read_text(), re.MULTILINE)
    assert steps
    clients, tokens = {"host": Client(), "red": Client()}, {}
    for name, direction, line in steps:
        if direction == ">":
            clients[name].send([" ".join(tokens.get(word, word) for word in line.split(" "))])
            continue
        received = clients[name].reader.readline()
        start, _, last_word = line.rpartition(" ")
        if last_word.endswith("_TOKEN"):
            tokens[last_word] = re.fullmatch(start + " ([0-9a-f]{32})\n", received)[1]
        else:
            assert received == line + "\n", f"expected {line!r}, and got {received!r}"
    leave(clients["host"])
    assert clients["red"].reader.read() == "end\n"


if __name__ == "__main__":
    run([example])
