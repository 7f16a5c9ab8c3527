#!/usr/bin/env python3
"""Runs the built broker at its limits, over real sockets."""

import os
import random
import select
import socket
import subprocess
import time
from concurrent.futures import ThreadPoolExecutor

PORT = int(os.environ["PORT"])
LONG_EFFECT = "effect 0,0 ? ".ljust(1024, "z")
SHORT_EFFECT = "effect 0,0 ? z"


class Client:
    def __init__(self, *lines):
        self.socket = socket.create_connection(("127.0.0.1", PORT), timeout=60)
        self.reader = self.socket.makefile()
        self.send(lines)

    def send(self, lines):
        self.socket.sendall("".join(line + "\n" for line in lines).encode())

    def lines_before(self, last):
        for line in self.reader:
            if line == last + "\n":
                return
            yield line[:-1]
        raise EOFError(f"the connection closed before {last!r}")

    def close(self):
        self.reader.close()
        self.socket.close()


class Host(Client):
    def __init__(self, rows, delay, teams):
        super().__init__(f"host {len(rows[0])} {len(rows)} {delay} {' '.join(teams)}", *rows)
        *self.team_tokens, self.spectator_token = [
            line.split()[-1] for line in self.lines_before("ok")
        ]

    def play(self, events):
        for start in range(0, len(events), 100):
            batch = events[start : start + 100]
            self.send(batch)
            for _ in batch:
                assert self.reader.readline() == "ok\n"


def join(token):
    follower = Client(f"join {token}")
    list(follower.lines_before("ready"))
    return follower


def count_appearances(follower):
    """Reads a whole stream, and checks that each unit's notices alternate."""
    shown, count = set(), 0
    for line in follower.lines_before("end"):
        verb, name, _ = line.split(" ", 2)
        if verb == "appear":
            assert name not in shown
            shown.add(name)
            count += 1
        elif verb == "disappear":
            shown.remove(name)
        elif verb == "move":
            assert name in shown
    return count


def expect_stream(follower, chunks):
    """Reads a whole stream, which has to be exactly these chunks of lines."""
    for chunk in [*chunks, "end\n"]:
        assert follower.reader.read(len(chunk)) == chunk, f"expected {chunk[:200]!r}"


def largest_event(pool):
    """A scout that 15 teams see through steps in and out of sight of 999 units, 64 times."""
    rows = [".#" + "." * 254, "##" + "." * 254] + ["." * 256] * 254
    teams = [f"team-{i}".ljust(40, "x") for i in range(16)]
    alliances = [f"ally {teams[0]} {team}\n" for team in teams[1:15]]
    crowd = [f"{i:040} {teams[15]} {'k' * 40} 255,254 400" for i in range(999)]
    crowd_appears = "".join(f"appear {unit}\n" for unit in crowd)
    crowd_disappears = "".join(f"disappear {i:040} fog\n" for i in range(999))
    scout_in_corner = f"appear scout {teams[0]} scout 0,0 400\n"
    scout_outside = f"appear scout {teams[0]} scout 2,2 400\n"

    # The scout comes out of its walled corner 34 times, and goes back 33 times.
    out = ["move scout 2,2\n", crowd_appears]
    with_scout = [scout_in_corner] + (out + ["move scout 0,0\n", crowd_disappears]) * 33 + out
    streams = [alliances + with_scout] + [[alliance] + with_scout for alliance in alliances]
    streams.append([crowd_appears] + [scout_outside, "disappear scout fog\n"] * 33 + [scout_outside])
    streams.append(
        alliances
        + [crowd_appears, scout_in_corner, "move scout" + " 2,2 0,0" * 32 + "\n"]
        + ["move scout 2,2\n", "move scout 0,0\n", "move scout 2,2\n"]
    )

    host = Host(rows, 0, teams)
    tokens = host.team_tokens + [host.spectator_token]
    checks = pool.map(expect_stream, [join(token) for token in tokens], streams)
    host.play([alliance.strip() for alliance in alliances])
    host.play([f"spawn {unit}" for unit in crowd])
    host.play([f"spawn scout {teams[0]} scout 0,0 400", "move scout" + " 2,2 0,0" * 32])
    host.play(["move scout" + " 2,2" * 64, "move scout 0,0", "move scout 2,2"])
    host.close()
    assert len(list(checks)) == 17


def largest_give(pool):
    """A scout that sees 999 units is passed to and fro between their team and an alliance of 15."""
    teams = [f"team-{i}".ljust(40, "x") for i in range(16)]
    alliances = [f"ally {teams[0]} {team}\n" for team in teams[1:15]]
    crowd = [f"{i:040} {teams[15]} {'k' * 40} 255,255 400" for i in range(999)]
    crowd_appears = "".join(f"appear {unit}\n" for unit in crowd)
    crowd_disappears = "".join(f"disappear {i:040} fog\n" for i in range(999))
    scout = "s" * 40
    ours, theirs = [f"appear {scout} {team} scout 0,0 400\n" for team in (teams[0], teams[15])]
    gives = [f"give {scout} {team}\n" for team in (teams[0], teams[15])] * 30

    allied = [ours, crowd_appears, gives[1], f"disappear {scout} fog\n", crowd_disappears] * 30
    streams = [alliances + allied] + [[alliance] + allied for alliance in alliances]
    streams += [[crowd_appears, theirs] + gives, alliances + [crowd_appears, theirs] + gives]

    host = Host(["." * 256] * 256, 0, teams)
    tokens = host.team_tokens + [host.spectator_token]
    checks = pool.map(expect_stream, [join(token) for token in tokens], streams)
    host.play([alliance.strip() for alliance in alliances])
    host.play([f"spawn {unit}" for unit in crowd] + [f"spawn {scout} {teams[15]} scout 0,0 400"])
    host.play([give.strip() for give in gives])
    host.close()
    assert len(list(checks)) == 17


def many_followers(_pool):
    host = Host(["."], 0, ["red"])
    followers = [join(host.team_tokens[0]) for _ in range(300)]
    host.play(["spawn a red pawn 0,0 0", "remove a"] * 50)
    host.close()
    assert all(count_appearances(follower) == 50 for follower in followers)


def stalled_follower(pool):
    host = Host(["."], 0, ["red"])
    stalled, keen = join(host.spectator_token), join(host.spectator_token)
    received = pool.submit(lambda: sum(line == LONG_EFFECT for line in keen.lines_before("end")))
    host.play([LONG_EFFECT] * 40_000)
    host.close()
    assert received.result() == 40_000
    assert set(stalled.lines_before("error too_slow")) == {LONG_EFFECT}
    assert stalled.reader.read() == ""


def stalled_player(_pool):
    """A player who's cut off gets an unbroken start of its stream, an error, and no `end`."""
    host = Host(["."], 60, ["red"])
    host.play(["spawn a red pawn 0,0 0"])
    player = join(host.team_tokens[0])
    events = [f"effect 0,0 ? {i:01000}" for i in range(40_000)]
    host.play(events)
    host.close()
    *lines, last = player.reader.readlines()
    assert last == "error too_slow\n"
    assert lines and lines == [event + "\n" for event in events[: len(lines)]]


def hasty_host(pool):
    """A host that doesn't wait for its replies can't outrun followers who read all the time."""
    host = Host(["."], 0, ["red"])
    host.play(["spawn a red pawn 0,0 0"])
    count = 1_000_000
    stream = [(SHORT_EFFECT + "\n") * count]
    tokens = host.team_tokens + [host.spectator_token]
    checks = [pool.submit(expect_stream, join(token), stream) for token in tokens]
    checks.append(pool.submit(host.send, [SHORT_EFFECT] * count))
    assert host.reader.read(len("ok\n") * count) == "ok\n" * count
    host.close()
    for check in checks:
        check.result()


def full_backlog(_pool):
    """A game goes on once 128 MiB is waiting, and so do others."""
    host = Host(["."], 86400, ["red"])
    host.play([LONG_EFFECT] * (2 * (128 << 20) // (256 + LONG_EFFECT.count("z"))))
    Host(["."], 86400, ["red"]).play([LONG_EFFECT])

    player = join(host.team_tokens[0])
    host.close()
    assert list(player.lines_before("end")) == []


def draining_backlog(pool):
    """Spectators miss nothing of a long game that never has 128 MiB waiting."""
    host = Host(["." * 256], 3, ["red"])
    step_count = (128 << 20) // 256 * 3 // 2
    moves = [
        "move a " + " ".join(f"{step % 251},0" for step in range(first, first + 64))
        for first in range(1, step_count, 64)
    ]
    stream = ["appear a red pawn 0,0 0\n"] + [move + "\n" for move in moves]
    check = pool.submit(expect_stream, join(host.spectator_token), stream)
    host.play(["spawn a red pawn 0,0 0"] + moves[:8192])
    time.sleep(3)
    host.play(moves[8192:])
    host.close()
    check.result()


def fill_memory(host):
    """Sends events until the broker ends the game, and returns its last words."""
    for _ in range(100_000):
        host.send([LONG_EFFECT])
        if (reply := host.reader.readline()) != "ok\n":
            return reply
    raise AssertionError("the memory never ran out")


def out_of_memory(_pool):
    """A game that uses up the memory is ended, and gives it back, whoever was following it."""
    bystander = Host(["."], 0, ["red"])
    for has_followers in [True, False]:
        host = Host([".."], 86400, ["red"])
        host.play([f"spawn {i:040} red pawn 1,0 0" for i in range(1000)])
        tokens = host.team_tokens + [host.spectator_token]
        followers = [join(token) for token in tokens if has_followers]
        assert fill_memory(host) == "error full\n"
        time.sleep(0.5)
        bystander.play([LONG_EFFECT])
        for follower in followers:
            assert follower.reader.read() == "error full\n"
        for token in tokens:
            assert Client(f"join {token}").reader.read() == "error bad_token\n"


def out_of_connections(_pool):
    """Newcomers to a full broker are told so, and those who got in play on."""
    host = Host(["."], 0, ["red"])
    admitted = []
    while (client := Client(f"join {host.spectator_token}")).reader.readline() != "error full\n":
        list(client.lines_before("ready"))
        admitted.append(client)
    assert 0 < len(admitted) < 32
    host.play([SHORT_EFFECT])
    host.close()
    for follower in admitted:
        expect_stream(follower, [SHORT_EFFECT + "\n"])


def stalled_crowd(_pool):
    """Many players stop reading at once. Their game goes on, and they can catch up."""
    host = Host(["."], 0, ["red"])
    host.play(["spawn a red pawn 0,0 0"])
    crowd = [join(host.team_tokens[0]) for _ in range(40)]
    events = [LONG_EFFECT] * 5000 + [SHORT_EFFECT] * 60_000  # The long ones fill the sockets.
    host.play(events)
    host.close()
    expect_stream(crowd[0], [event + "\n" for event in events])


def unruly_followers(_pool):
    """Whenever followers join, read, stall and leave, a game's memory stays bounded."""
    rng = random.Random(1)
    host = Host(["."], 0, ["red"])
    followers = []
    for _ in range(50):
        followers.append(join(host.spectator_token))
        size = rng.choice([len(SHORT_EFFECT), 100, len(LONG_EFFECT)])
        host.play([LONG_EFFECT[:size]] * rng.randrange(15_000))
        chosen = rng.choice(followers)
        if rng.randrange(4) == 0:
            chosen.close()
            followers.remove(chosen)
        elif select.select([chosen.socket], [], [], 0)[0]:
            chosen.socket.recv(4 << 20)


def run(checks, **settings):
    command = [os.environ["PROGRAM"], "--listen", f"127.0.0.1:{PORT}"]
    broker = subprocess.Popen(command, stdout=subprocess.PIPE, env=os.environ | settings)
    with ThreadPoolExecutor(17) as pool, broker:
        try:
            assert broker.stdout.readline().startswith(b"listening on")
            for check in checks:
                start = time.monotonic()
                check(pool)
                print(f"{check.__name__}: {time.monotonic() - start:.1f} s")
        finally:
            broker.terminate()
        assert broker.wait(10) == 0


if __name__ == "__main__":
    run([largest_event, many_followers, stalled_follower, stalled_player, hasty_host])
    run([largest_give])
    run([full_backlog, draining_backlog])
    run([out_of_memory, out_of_connections], STET_MEMORY="64M")
    run([stalled_crowd, unruly_followers], STET_MEMORY="128M")
