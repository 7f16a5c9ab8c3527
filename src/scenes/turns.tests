// Players' orders, and what the host tells them.
import runtime
import tasks
import server/scenarios { checkpoint, close, send_sigterm, wait, write_bytes }
import ../main {
  blue, expect_arrival, expect_last_words, expect_orders, guard_appears, host_game, play, receive,
  red, send, send_orders, spy_appears, start_match, with_broker,
}

test "a tell reaches its team and the spectators but no ally, and ends a recap" with scenarios {
  with_broker(() => {
    game = start_match()
    wait(1s)
    told_at = checkpoint().at
    expect send("host", "ally red blue\ntell * turn 1\ntell red gold 40\ntell green hi\n")
      == "ok\nok\nok\nerror unknown_team\n"
    expect receive("red") == "ally red blue\n{spy_appears}tell * turn 1\ntell red gold 40\n"
    expect receive("blue") == "ally red blue\n{guard_appears}tell * turn 1\n"

    wait(5s)
    so_far = "ally blue red\n{guard_appears}{spy_appears}"
    expect game.join("late-red", red) == "{so_far}tell red gold 40\nready\n"
    expect game.join("late-blue", blue) == "{so_far}tell * turn 1\nready\n"
    expect game.join("late-fan", :spectators) == "ready\n"

    expect write_bytes("fan", "", 1m).bytes().utf8_lossy() == guard_appears + spy_appears
    expect_arrival("fan", told_at + 30_000, "ally red blue\ntell * turn 1\ntell red gold 40\n")
    wait(5s)
    expect game.join("later-fan", :spectators) == "{so_far}tell red gold 40\nready\n"
  })
}

test "a whole turn goes as README.md shows" with scenarios {
  with_broker(() => {
    _ = start_match()
    play(["move spy 0,1"])
    expect send("host", "tell * red to move\norders 600\n") == "ok\n"
    expect receive("red") == "tell * red to move\n"
    send_orders("red", ["guard 2,1 chase"])
    expect receive("host") == "order red guard 2,1 chase\nok\n"
    play(["move guard 2,1"])
    expect receive("red") == "move guard 2,1\nappear spy blue thief 0,1 1\n"
  })
}

test "the host collects each order once, and nobody else hears of it" with scenarios {
  with_broker(() => {
    _ = start_match().join("second", red)
    send_orders("blue", ["spy 0,1 sneak"])
    close("blue")
    send_orders("red", ["? ? end turn"])
    expect_orders(["blue spy 0,1 sneak", "red ? ? end turn"])
    expect_orders([])
    wait(1m)
    expect receive("second") == ""
    expect receive("fan") == guard_appears + spy_appears
  })
}

test "each of a player's lines gets one reply, and a spectator may send none" with scenarios {
  with_broker(() => {
    _ = start_match()
    for (line, reason) in [
      ("order spy ? flee", "not_yours"),
      ("order nobody ? flee", "not_yours"),
      ("order spy 9,0 walk", "not_yours"),
      ("order guard spy shoot", "not_in_sight"),
      ("order guard nobody shoot", "not_in_sight"),
      ("order guard 9,0 walk", "off_map"),
      ("order guard 256,0 walk", "bad_line"),
      ("order guard ?", "bad_line"),
      ("move guard 2,0", "bad_line"),
      ("orders 0", "bad_line"),
      ("POST / HTTP/1.1", "bad_line"),
      ("", "bad_line"),
    ] {
      expect send("red", "{line}\n") == "error {reason}\n"
    }

    expect send("red", "{"x".repeat(2000)}\n") == "error too_long\n"
    send_orders("red", ["guard ? wait"])
    expect_orders(["red guard ? wait"])
    expect_last_words("fan", "order guard ? wait\n", "error only_host_sends\n")
  })
}

test "an order is withdrawn when a unit that it names disappears, even for a step" with scenarios {
  with_broker(() => {
    _ = start_match()
    play(["move spy 5,1 4,1"])
    expect receive("red") == "appear spy blue thief 4,1 1\n"
    expect receive("blue") == "move spy 5,1 4,1\n"
    send_orders("red", ["guard spy shoot", "guard 4,1 burn"])
    send_orders("blue", ["spy ? hide"])
    play(["move spy 5,1 4,1"])
    expect receive("red") == "disappear spy fog\nappear spy blue thief 4,1 1\n"
    expect_orders(["red guard 4,1 burn", "blue spy ? hide"])
    send_orders("red", ["guard ? wait"])
    play(["remove guard", "spawn guard red tower 3,0 2"])
    expect_orders([])
  })
}

test "an ally's unit can be a target while the alliance lasts, but takes no orders" with scenarios {
  with_broker(() => {
    _ = start_match()
    play(["ally red blue"])
    expect receive("red") == "ally red blue\n{spy_appears}"
    expect send("red", "order spy ? flee\n") == "error not_yours\n"
    send_orders("red", ["guard spy heal"])
    play(["unally red blue"])
    expect_orders([])
    expect send("red", "order guard spy heal\n")
      == "unally red blue\ndisappear spy fog\nerror not_in_sight\n"
  })
}

test "a host waits until there's an order, its time is up, it sends more or it leaves"
    with scenarios {
  with_broker(() => {
    _ = start_match()
    expect send("host", "orders 3601\n") == "error bad_line\n"
    asked_at = checkpoint().at
    expect send("host", "orders 3\n") == ""
    expect_arrival("host", asked_at + 3000, "ok\n")

    expect write_bytes("host", "orders 60\n", 2s).bytes().is_empty()
    send_orders("red", ["? ? pass"])
    expect receive("host") == "order red ? ? pass\nok\n"

    expect write_bytes("host", "orders 60\n", 2s).bytes().is_empty()
    expect send("host", "remove spy\n") == "ok\nok\n"

    expect write_bytes("host", "orders 60\n", 2s).bytes().is_empty()
    close("host")
    expect_last_words("red", "", "end\n")
  })
}

test "half of a host's line neither ends its wait nor holds up its replies" with scenarios {
  with_broker(() => {
    _ = start_match()
    expect send("host", "remove spy\norders 60\norders") == "ok\n"
    send_orders("red", ["? ? pass"])
    expect receive("host") == "order red ? ? pass\nok\n"
    asked_at = checkpoint().at
    expect send("host", " 3\n{"z".repeat(5000)}") == ""
    expect_arrival("host", asked_at + 3000, "ok\n")
    expect send("host", "\n") == "error too_long\n"
  })
}

test "a host can wait for a whole hour, and a shutdown doesn't wait with it" with scenarios {
  with_broker(() => {
    _ = start_match()
    send_orders("red", ["? ? pass"])
    expect send("host", "orders 3600\norders 3600\n") == "order red ? ? pass\nok\n"
    wait(59m)
    expect receive("host") == ""
    wait(1m)
    expect send("host", "orders 3600\n") == "ok\n"
    since = checkpoint()
    send_sigterm()
    expect since.exit_codes() == [0]
    expect checkpoint().at - since.at < 1000
    for name in ["host", "red"] { expect receive(name) == "error shutdown\n" }
  })
}

test "a team's connections share its 1,000 waiting orders, and another team has its own"
    with scenarios {
  with_broker(() => {
    _ = start_match().join("second", red)
    send_orders("red", List.filled(600, "? ? n"[..]))
    expect send("second", "order ? ? n\n".repeat(401))
      == "ok\n".repeat(400) + "error too_many_orders\n"
    send_orders("blue", ["? ? pass"])
    expect send("host", "orders 0\n")
      == "order red ? ? n\n".repeat(1000) + "order blue ? ? pass\nok\n"
    send_orders("red", ["? ? n"])
  })
}

test "an order may come in pieces, but can't hold a line break" with scenarios {
  with_broker(() => {
    _ = start_match()
    expect send("red", "order guard ? wa") == ""
    play(["move guard 2,0"])
    expect receive("red") == "move guard 2,0\n"
    expect send("red", "it\n") == "ok\n"
    expect send("red", "order ? ? hi\u{2028}order blue ? ? resign\n") == "error bad_line\n"
    for text in ["a\u{85}b", "a\u{2029}b"] {
      expect send("host", "effect 2,0 ? {text}\ntell * {text}\n") == "error bad_line\n".repeat(2)
    }

    send_orders("red", ["? ? café"])
    expect_orders(["red guard ? wait", "red ? ? café"])
  })
}

test "half of a line holds up no notice, however long it is" with scenarios {
  (size, ending) = (each(20, 1024, 1025, 100_000), each("", "\r"))
  with_broker(() => {
    _ = start_match()
    expect send("red", "order ? ? ".pad_end(size, 'z') + ending) == ""
    play(["move guard 2,0"])
    expect receive("red") == "move guard 2,0\n"
    expect send("red", "\norder ? ? next\n")
      == if size > 1024 { "error too_long\nok\n" } else { "ok\nok\n" }
  })
}

test "a player that leaves a line unfinished for a minute is closed" with scenarios {
  with_broker(() => {
    _ = start_match()
    expect send("red", "z".repeat(each(1, 2000))) == ""
    wait(55s)
    play(["move guard 2,0"])
    expect receive("red") == "move guard 2,0\n"
    wait(5s)
    expect_last_words("red", "", "error idle\n")
  })
}

test "a player that's behind gets its reply after the notices that explain it" with scenarios {
  with_broker(() => {
    _ = start_match()
    event = "effect 3,0 ? {"z".repeat(1000)}"
    for _ in 0..6 { play(List.filled(40, event[..])) }
    play(["remove guard"])
    expect send("red", "order guard ? wait\n")
      == "{event}\n".repeat(240) + "disappear guard removed\nerror not_yours\n"
  })
}

test "an order that there's no memory for closes only its own connection" with scenarios {
  with_broker(() => {
    _ = start_match()
    runtime.simulate_memory_shortage(true)
    expect send("red", "order spy ? flee\n") == "error not_yours\n"
    expect_last_words("red", "order ? ? pass\n", "error full\n")
    runtime.simulate_memory_shortage(false)
    send_orders("blue", ["? ? pass"])
    expect_orders(["blue ? ? pass"])
  })
}

test "a player that's still sending when the host leaves gets its notices and `end`"
    with scenarios {
  (round_count, unfinished) = (each(0, 1, 6), each("", "order ? ? ha"))
  with_broker(() => {
    game = start_match()
    expect send("red", "order ? ? pass\n{unfinished}") == "ok\n"
    event = "effect 3,0 ? {"z".repeat(1000)}"
    for _ in 0..round_count { play(List.filled(40, event[..])) }
    close("host")
    wait(20s)
    expect_last_words(
      "red",
      "order ? ? n\n".repeat(100),
      "{event}\n".repeat(40 * round_count) + "end\n",
    )
    expect_last_words("late", game.join_line(red), "error bad_token\n")
  })
}

test "orders that race each other reach their own game's host, once and in order" with scenarios {
  with_broker(() => {
    game = start_match()
    _ = game.join("second", red)
    _ = host_game("other-host").join("stranger", red)
    senders = [("red", "red"), ("second", "red"), ("blue", "blue"), ("stranger", "red")]
    (early, _) = simulate(
      only: [],
      () => tasks.all(
        () => send("host", "orders 0\norders 60\n"),
        () => tasks.each_index(senders.size, i => {
          for n in 0..2 { send_orders(senders[i].0, ["? ? {i}-{n}"]) }
        }),
      ),
    )

    collected = early + send("host", "orders 0\n")
    expect collected.count("ok\n") == 3 and collected.count("order") == 6
    for i, (_, team) in senders[..3] {
      expect collected.lines().filter(line => line.contains("{i}-")).join(",")
        == "order {team} ? ? {i}-0,order {team} ? ? {i}-1"
    }

    expect send("other-host", "orders 0\n") == "order red ? ? 3-0\norder red ? ? 3-1\nok\n"
  })
}

test "a shutdown doesn't wait for a player who stays after `end`" with scenarios {
  with_broker(() => {
    _ = start_match()
    close("host")
    wait(1s)
    since = checkpoint()
    send_sigterm()
    expect since.exit_codes() == [0]
    expect checkpoint().at - since.at < 1000
    expect_last_words("red", "", "end\n")
  })
}
