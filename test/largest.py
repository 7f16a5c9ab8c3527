#!/usr/bin/env python3
"""Runs the built broker at its limits, over real sockets."""

import sys
import time

sys.dont_write_bytecode = True
from broker import LONG_EFFECT, SHORT_EFFECT, Client, Host, expect_stream, finish_games, join
from broker import long_effects, run


def count_appearances(follower):
    """Reads a whole stream, and checks that each unit's notices alternate."""
    shown, count = set(), 0
    for line in follower.lines_before("end"):
        verb, name, _ = line.split(" ", 2)
        if verb == "appear":
            assert name not in shown
            shown.add(name)
            count += 1
        elif verb == "disappear":
            shown.remove(name)
        elif verb == "move":
            assert name in shown
    return count


# The first 15 teams are allied, and the last has a crowd of 999 units. All have the longest names.
TEAMS = [f"team-{i}".ljust(40, "x") for i in range(16)]
ALLIANCES = [f"ally {TEAMS[0]} {team}\n" for team in TEAMS[1:15]]
CROWD_DISAPPEARS = "".join(f"disappear {i:040} fog\n" for i in range(999))


def crowd_at(tile):
    """Returns the events that spawn the crowd, and its notices on coming into sight."""
    units = [f"{i:040} {TEAMS[15]} {'k' * 40} {tile} 400" for i in range(999)]
    return [f"spawn {unit}" for unit in units], "".join(f"appear {unit}\n" for unit in units)


def play_largest_game(pool, rows, events, allies_get, crowd_gets, spectators_get):
    """Makes the alliances and plays the events, and checks every stream to its end."""
    streams = [ALLIANCES + allies_get] + [[alliance] + allies_get for alliance in ALLIANCES]
    streams += [crowd_gets, ALLIANCES + spectators_get]
    host = Host(rows, 0, TEAMS)
    tokens = host.team_tokens + [host.spectator_token]
    checks = pool.map(expect_stream, [join(token) for token in tokens], streams)
    host.play([alliance.strip() for alliance in ALLIANCES] + events)
    host.close()
    assert len(list(checks)) == 17


def largest_event(pool):
    """A scout that 15 teams see through steps in and out of sight of 999 units, 64 times."""
    spawns, crowd_appears = crowd_at("255,254")
    in_corner, outside = [f"appear scout {TEAMS[0]} scout {tile} 400\n" for tile in ("0,0", "2,2")]
    longest_move = "move scout" + " 2,2 0,0" * 32
    last_moves = ["move scout" + " 2,2" * 64, "move scout 0,0", "move scout 2,2"]

    # The scout comes out of its walled corner 34 times, and goes back 33 times.
    out, back = ["move scout 2,2\n", crowd_appears], ["move scout 0,0\n", CROWD_DISAPPEARS]
    play_largest_game(
        pool,
        rows=[".#" + "." * 254, "##" + "." * 254] + ["." * 256] * 254,
        events=spawns + [f"spawn scout {TEAMS[0]} scout 0,0 400", longest_move] + last_moves,
        allies_get=[in_corner] + (out + back) * 33 + out,
        crowd_gets=[crowd_appears] + [outside, "disappear scout fog\n"] * 33 + [outside],
        spectators_get=[crowd_appears, in_corner, longest_move + "\n", out[0], back[0], out[0]],
    )


def largest_event_among_finished_games(pool):
    finish_games(65, long_effects(5000))
    largest_event(pool)


def largest_give(pool):
    """A scout that sees 999 units is passed to and fro between their team and an alliance of 15."""
    spawns, crowd_appears = crowd_at("255,255")
    scout = "s" * 40
    ours, theirs = [f"appear {scout} {team} scout 0,0 400\n" for team in (TEAMS[0], TEAMS[15])]
    gives = [f"give {scout} {team}\n" for team in (TEAMS[0], TEAMS[15])] * 30
    spawns.append(f"spawn {scout} {TEAMS[15]} scout 0,0 400")
    lost = [gives[1], f"disappear {scout} fog\n", CROWD_DISAPPEARS]
    play_largest_game(
        pool,
        rows=["." * 256] * 256,
        events=spawns + [give.strip() for give in gives],
        allies_get=([ours, crowd_appears] + lost) * 30,
        crowd_gets=[crowd_appears, theirs] + gives,
        spectators_get=[crowd_appears, theirs] + gives,
    )


def many_followers(_pool):
    host = Host(["."], 0, ["red"])
    followers = [join(host.team_tokens[0]) for _ in range(300)]
    host.play(["spawn a red pawn 0,0 0", "remove a"] * 50)
    host.close()
    assert all(count_appearances(follower) == 50 for follower in followers)


def hasty_host(pool):
    """A host that doesn't wait for its replies can't outrun followers who read all the time."""
    host = Host(["."], 0, ["red"])
    host.play(["spawn a red pawn 0,0 0"])
    count = 1_000_000
    stream = [(SHORT_EFFECT + "\n") * count]
    tokens = host.team_tokens + [host.spectator_token]
    checks = [pool.submit(expect_stream, join(token), stream) for token in tokens]
    checks.append(pool.submit(host.send, [SHORT_EFFECT] * count))
    assert host.reader.read(len("ok\n") * count) == "ok\n" * count
    host.close()
    for check in checks:
        check.result()


def full_backlog(_pool):
    """A game goes on once 128 MiB is waiting, and so do others."""
    host = Host(["."], 86400, ["red"])
    host.play([LONG_EFFECT] * (2 * (128 << 20) // (256 + LONG_EFFECT.count("z"))))
    Host(["."], 86400, ["red"]).play([LONG_EFFECT])

    player = join(host.team_tokens[0])
    host.close()
    assert list(player.lines_before("end")) == []


def draining_backlog(pool):
    """Spectators miss nothing of a long game that never has 128 MiB waiting."""
    host = Host(["." * 256], 3, ["red"])
    step_count = (128 << 20) // 256 * 3 // 2
    long_moves = [
        "move a " + " ".join(f"{step % 251},0" for step in range(first, first + 64))
        for first in range(1, step_count, 64)
    ]
    stream = ["appear a red pawn 0,0 0\n"] + [move + "\n" for move in long_moves]
    check = pool.submit(expect_stream, join(host.spectator_token), stream)
    host.play(["spawn a red pawn 0,0 0"] + long_moves[:8192])
    time.sleep(3)
    host.play(long_moves[8192:])
    host.close()
    check.result()


def fill_memory(host):
    """Sends events until the broker ends the game, and returns its last words."""
    for _ in range(100_000):
        host.send([LONG_EFFECT])
        if (reply := host.reader.readline()) != "ok\n":
            return reply
    raise AssertionError("the memory never ran out")


def out_of_memory(_pool):
    """A game that uses up the memory is ended, and gives it back, whoever was following it."""
    bystander = Host(["."], 0, ["red"])
    for has_followers in [True, False]:
        host = Host([".."], 86400, ["red"])
        host.play([f"spawn {i:040} red pawn 1,0 0" for i in range(1000)])
        tokens = host.team_tokens + [host.spectator_token]
        followers = [join(token) for token in tokens if has_followers]
        assert fill_memory(host) == "error full\n"
        time.sleep(0.5)
        bystander.play([LONG_EFFECT])
        for follower in followers:
            assert follower.reader.read() == "error full\n"
        for token in tokens:
            assert Client(f"join {token}").reader.read() == "error bad_token\n"


def out_of_connections(_pool):
    """Newcomers to a full broker are told so, and those who got in play on."""
    host = Host(["."], 0, ["red"])
    admitted = []
    while (client := Client(f"join {host.spectator_token}")).reader.readline() != "error full\n":
        list(client.lines_before("ready"))
        admitted.append(client)
    assert 0 < len(admitted) < 32
    host.play([SHORT_EFFECT])
    host.close()
    for follower in admitted:
        expect_stream(follower, [SHORT_EFFECT + "\n"])


if __name__ == "__main__":
    run([largest_event, many_followers, hasty_host])
    run([largest_event], STET_MEMORY="384M")
    run([largest_give])
    run([largest_event_among_finished_games], STET_MEMORY="512M")
    run([full_backlog, draining_backlog])
    run([out_of_memory, out_of_connections], STET_MEMORY="64M")
