// The spectators' delayed stream.
import runtime
import tasks
import server/scenarios { checkpoint, close, send_sigterm, wait }
import ../main {
  Hosted, expect_arrival, expect_last_words, host_game, play, red, start_guard_and_spy, with_broker,
}

// Expects `expected` to be the next thing that arrives, 90 seconds after `sent_at_ms`.
fn expect_delayed(connection: Str, sent_at_ms: Int, expected: Str) {
  expect_arrival(connection, sent_at_ms + 90_000, expected)
}

test "spectators get everything after the delay, even once the host has left" with scenarios {
  with_broker(() => {
    expect host_game().join("fan", :spectators) == "ready\n"
    spawned_at = checkpoint().at
    play(["spawn spy blue thief 5,0 0"])
    wait(20s)
    moved_at = checkpoint().at
    play(["move spy 6,0 7,0", "effect 0,0 spy curse", "ally red blue", "remove spy"])
    wait(20s)
    left_at = checkpoint().at
    close("host")

    expect_delayed("fan", spawned_at, "appear spy blue thief 5,0 0\n")
    expect_delayed(
      "fan",
      moved_at,
      "move spy 6,0 7,0\neffect 0,0 spy curse\nally red blue\ndisappear spy removed\n",
    )
    expect_delayed("fan", left_at, "end\n")
  })
}

test "a spectator who joins late sees the game as it was a delay ago" with scenarios {
  with_broker(() => {
    game = host_game()
    play(["spawn spy blue thief 5,0 0", "move spy 6,0"])
    wait(60s)
    moved_at = checkpoint().at
    play(["move spy 7,0"])
    wait(60s)
    expect game.join("fan", :spectators) == "appear spy blue thief 6,0 0\nready\n"
    expect_delayed("fan", moved_at, "move spy 7,0\n")
  })
}

test "a spectator who joins after the host has left still has to wait" with scenarios {
  with_broker(() => {
    game = host_game()
    expect game.join("fan", :spectators) == "ready\n"
    spawned_at = checkpoint().at
    play(["spawn spy blue thief 5,0 0"])
    wait(20s)
    close("host")
    wait(1s)
    expect game.join("late-fan", :spectators) == "ready\n"
    close("fan")
    expect_delayed("late-fan", spawned_at, "appear spy blue thief 5,0 0\n")
  })
}

test "a shutdown doesn't release the spectators' stream early" with scenarios {
  with_broker(() => {
    expect start_guard_and_spy().join("fan", :spectators) == "ready\n"
    send_sigterm()
    expect_last_words("fan", "", "error shutdown\n")
  })
}

// ## The spectators' token, once the host has left

const a_appears = "appear a red k 0,0 1\n"

// Spectators are 60 seconds behind. The host spawns a unit, moves it at second 10 and leaves at 20.
fn play_corridor() -> Hosted {
  game = host_game(delay: 60, teams: "red", map: "...")
  play(["spawn a red k 0,0 1"])
  game.wait_until(10)
  play(["move a 1,0"])
  game.wait_until(20)
  close("host")
  game
}

fn watch_from(game: Hosted, second: Int, recap: Str) {
  game.wait_until(second)
  expect game.join("fan", :spectators) == "{recap}ready\n"
}

test "the first spectator may come after the host has left" with scenarios {
  with_broker(() => {
    game = play_corridor()
    watch_from(game, 30, recap: "")
    game.expect_at("fan", 60, a_appears)
    game.expect_at("fan", 70, "move a 1,0\n")
    game.expect_at("fan", 80, "end\n")
    expect_last_words("late-fan", game.join_line(:spectators), "error bad_token\n")
  })
}

test "the only spectator may drop out and come back for the ending" with scenarios {
  with_broker(() => {
    game = play_corridor()
    watch_from(game, 30, recap: "")
    game.expect_at("fan", 60, a_appears)
    game.wait_until(62)
    close("fan")
    watch_from(game, 65, recap: a_appears)
    game.expect_at("fan", 70, "move a 1,0\n")
    game.expect_at("fan", 80, "end\n")
  })
}

test "spectators who come and go as the host leaves all get the ending" with scenarios {
  with_broker(() => {
    game = host_game()
    play(["spawn spy blue thief 5,0 0"])
    _ = simulate(
      only: [],
      () => tasks.all(
        () => close("host"),
        () => tasks.each_index(2, i => {
          expect game.join("fan-{i}", :spectators) == "ready\n"
          close("fan-{i}")
          expect game.join("fan-{i}", :spectators) == "ready\n"
        }),
      ),
    )

    wait(2m)
    for i in 0..2 {
      expect_last_words("fan-{i}", "", "appear spy blue thief 5,0 0\nend\n")
    }
  })
}

test "an unused spectators' token works until just before `end` is due" with scenarios {
  with_broker(() => {
    game = play_corridor()
    watch_from(game, 79, recap: "appear a red k 1,0 1\n")
    game.expect_at("fan", 80, "end\n")
  })
}

test "an unused token stops working once its last line is due" with scenarios {
  with_broker(() => {
    game = play_corridor()
    game.wait_until(30)
    expect_last_words("red", game.join_line(red), "error bad_token\n")
    game.wait_until(81)
    expect_last_words("fan", game.join_line(:spectators), "error bad_token\n")
  })
}

test "a shortage of memory drops a finished game, unless it's watched" with scenarios {
  is_watched = each(true, false)
  with_broker(() => {
    game = play_corridor()
    watch_from(game, 30, recap: "")
    if not is_watched { close("fan") }
    game.wait_until(40)
    runtime.simulate_memory_shortage(true)
    expect_last_words("newcomer", each("join nobody\n", "host 1 1 0 red\n.\n"), "error full\n")
    runtime.simulate_memory_shortage(false)
    if is_watched {
      game.expect_at("fan", 60, a_appears)
    } else {
      expect_last_words("fan", game.join_line(:spectators), "error bad_token\n")
    }
  })
}
