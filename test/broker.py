"""What the scripts share: a way to run the built broker, its clients, and some games to play."""

import os
import random
import socket
import subprocess
import time
from concurrent.futures import ThreadPoolExecutor

PORT = int(os.environ["PORT"])
SPAWN = "spawn a a k 0,0 1"
APPEAR = "appear a a k 0,0 1"
LONG_TELL = "tell * " + "z" * 1000
LONG_EFFECT = "effect 0,0 ? ".ljust(1024, "z")
SHORT_EFFECT = "effect 0,0 ? z"


# ## Running the broker


def run(checks, **settings):
    """Runs the checks in turn on one broker, with these settings in its environment."""
    command = [os.environ["PROGRAM"], "--listen", f"127.0.0.1:{PORT}"]
    broker = subprocess.Popen(command, stdout=subprocess.PIPE, env=os.environ | settings)
    with ThreadPoolExecutor(17) as pool, broker:
        try:
            assert broker.stdout.readline().startswith(b"listening on")
            for check in checks:
                start = time.monotonic()
                check(pool)
                print(f"{check.__name__}: {time.monotonic() - start:.1f} s")
        finally:
            broker.terminate()
        assert broker.wait(10) == 0


def run_each(checks, **settings):
    """Runs each check on a fresh broker."""
    for check in checks:
        run([check], **settings)


def run_drawn(checks):
    """Runs checks that draw their games, each on a fresh broker of 64 MB.

    The draw depends on the check's name. SEED and ROUNDS in the environment draw others.
    """
    first_seed = int(os.environ.get("SEED", 0))
    for seed in range(first_seed, first_seed + int(os.environ.get("ROUNDS", 2))):
        for check in checks:
            name = f"{check.__name__}, seed {seed}"
            print(name, flush=True)
            run([lambda _pool: check(random.Random(name))], STET_MEMORY="64M")


# ## Clients


class Client:
    def __init__(self, *lines):
        self.socket = socket.create_connection(("127.0.0.1", PORT), timeout=60)
        self.reader = self.socket.makefile()
        self.send(lines)

    def send(self, lines):
        self.socket.sendall("".join(line + "\n" for line in lines).encode())

    def lines_before(self, last):
        for line in self.reader:
            if line == last + "\n":
                return
            yield line[:-1]
        raise EOFError(f"the connection closed before {last!r}")

    def close(self):
        self.reader.close()
        self.socket.close()


class Host(Client):
    def __init__(self, rows, delay, teams):
        super().__init__(f"host {len(rows[0])} {len(rows)} {delay} {' '.join(teams)}", *rows)
        *self.team_tokens, self.spectator_token = [
            line.split()[-1] for line in self.lines_before("ok")
        ]

    def play(self, events):
        for start in range(0, len(events), 100):
            batch = events[start : start + 100]
            self.send(batch)
            for _ in batch:
                assert self.reader.readline() == "ok\n"


def join(token):
    follower = Client(f"join {token}")
    list(follower.lines_before("ready"))
    return follower


def ask(client, line):
    client.send([line])
    return client.reader.readline().rstrip("\n")


def leave(host):
    """Returns once the broker has ended the game."""
    host.socket.shutdown(socket.SHUT_WR)
    assert host.reader.read() == ""
    host.close()


def expect_stream(follower, chunks):
    """Reads a whole stream, which has to be exactly these chunks of lines."""
    for chunk in [*chunks, "end\n"]:
        assert follower.reader.read(len(chunk)) == chunk, f"expected {chunk[:200]!r}"


def read_until_cut_off(follower, expected):
    """Reads a start of these lines, with no gap. Returns the error that cut it short, if any."""
    for wanted in expected:
        while (line := follower.reader.readline()) == "ok\n":
            pass  # the reply to an order
        if line != wanted + "\n":
            assert line.startswith("error ") and follower.reader.read() == "", line[:100]
            return line[:-1]
    return None


# ## Games


def moves(count):
    return ["move a 1,0", "move a 0,0"] * (count // 2)


def long_effects(count):
    return ["effect 0,0 ? " + "z" * 1000] * count


def open_game(delay, teams="a"):
    return Host([".."], delay, list(teams))


def play_slowly(host, events):
    """Leaves a follower who reads enough time to keep up."""
    for start in range(0, len(events), 200):
        host.play(events[start : start + 200])
        time.sleep(0.02)


def finish_game(events, delay=86400):
    """Leaves a game that nobody watches, and returns its spectators' token."""
    host = open_game(delay)
    host.play(events)
    leave(host)
    return host.spectator_token


def finish_games(count, events):
    for _ in range(count):
        finish_game(events)


def open_crowded_game():
    """When s steps onto 1,0, three teams see 999 units."""
    host = open_game(0, "abcd")
    host.play(["ally a b", "ally a c"] + [f"spawn u{i} d k 1,0 0" for i in range(999)])
    host.play(["spawn s a k 0,0 0"])
    return host


def glimpse_crowd(host, count):
    """Makes one move in a crowded game, and checks what team d is told of it."""
    player = join(host.team_tokens[3])
    host.play(["move s" + " 1,0 0,0" * count])
    glimpses = "appear s a k 1,0 0\ndisappear s fog\n" * count
    assert player.reader.read(len(glimpses)) == glimpses
    player.close()


# Pairs of events, and about how many of each pair a fresh broker of 64 MB can delay.
FILLERS = [
    ([LONG_TELL] * 2, 19_000),
    (["effect 0,0 ? " + "z" * 300] * 2, 42_000),
    (moves(2), 120_000),
    (["move a" + " 1,0 0,0" * 32] * 2, 3000),
]


def draw_events(rng, share):
    """Events that take this share of the broker's room while they're delayed."""
    chosen = rng.sample(FILLERS, rng.choice([1, 1, 2]))
    return [event for pair, count in chosen for event in pair * int(count * share / len(chosen))]
