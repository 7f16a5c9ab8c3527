// What players are told of a host's events.
import tasks
import server/scenarios { close, wait, write_bytes }
import ../main {
  blue, expect_last_words, host_game, play, receive, red, send, start_guard_and_spy, with_broker,
}
import ../work

test "a move shows only its visible stretch" with scenarios {
  with_broker(() => {
    _ = start_guard_and_spy()
    play(["move spy 5,1 4,1 3,1 2,1 1,1 0,1"])
    expect receive("red") == "appear spy blue thief 4,1 0\nmove spy 3,1 2,1\ndisappear spy fog\n"
    expect receive("blue") == "move spy 5,1 4,1 3,1 2,1 1,1 0,1\n"
  })
}

test "a moving unit reveals what it passes" with scenarios {
  with_broker(() => {
    _ = start_guard_and_spy()
    play(["move guard 4,1 3,2"])
    expect receive("red")
      == "move guard 4,1\nappear spy blue thief 5,0 0\nmove guard 3,2\ndisappear spy fog\n"
    expect receive("blue") == ""
  })
}

test "a shot from the fog has no source" with scenarios {
  with_broker(() => {
    _ = start_guard_and_spy()
    play(["effect 3,0 spy hit 2", "move spy 4,1", "effect 3,0 spy hit 3"])
    expect receive("red")
      == "effect 3,0 ? hit 2\nappear spy blue thief 4,1 0\neffect 3,0 spy hit 3\n"
    expect receive("blue") == "move spy 4,1\n"
  })
}

test "a removed unit takes its sight with it, and a removal in the fog goes unseen" with scenarios {
  with_broker(() => {
    _ = start_guard_and_spy()
    play(["move spy 4,1", "remove guard", "remove spy"])
    expect receive("red")
      == "appear spy blue thief 4,1 0\ndisappear guard removed\ndisappear spy fog\n"
    expect receive("blue") == "move spy 4,1\ndisappear spy removed\n"
  })
}

test "ending an alliance stops shared sight before the next event" with scenarios {
  with_broker(() => {
    _ = start_guard_and_spy()
    play(["ally red blue", "move spy 6,0"])
    expect receive("red") == "ally red blue\nappear spy blue thief 5,0 0\nmove spy 6,0\n"
    play(["unally blue red", "move spy 7,0", "effect 7,0 spy digs"])
    expect receive("red") == "unally blue red\ndisappear spy fog\n"
  })
}

test "a host's mistake gets an error, and the game goes on" with scenarios {
  with_broker(() => {
    _ = start_guard_and_spy()
    expect send("host", "dance\n{"x".repeat(2000)}\nmove spy 4,1 9,1\nmove guard 2,0\n")
      == "error bad_line\nerror too_long\nerror off_map\nok\n"
    expect receive("red") == "move guard 2,0\n"
  })
}

test "an event with two things wrong gets one reason" with scenarios {
  with_broker(() => {
    _ = host_game(delay: 0, teams: "a", map: "..")
    play(["spawn u a k 0,0 0"])
    for (line, reason) in [
      ("spawn u c k 2,0 0", "unknown_team"),
      ("unally c c", "unknown_team"),
      ("spawn u a k 2,0 0", "unit_exists"),
      ("move v 2,0", "unknown_unit"),
      ("effect 2,0 v x", "unknown_unit"),
      ("move v 256,0", "bad_line"),
    ] {
      expect send("host", "{line}\n") == "error {reason}\n"
    }

    crowd = List.filled_by(999, i => "spawn u{i} a k 0,0 0")
    play(crowd.map(line => line[..]))
    expect send("host", "spawn u a k 2,0 0\n") == "error unit_exists\n"
    expect send("host", "spawn v a k 2,0 0\n") == "error too_many_units\n"
  })
}

test "a removed unit's name is no source until it's used again" with scenarios {
  with_broker(() => {
    _ = host_game(delay: 0, teams: "a b", map: ".#.").join("a", :team("a"))
    play(["spawn u a k 0,0 2", "spawn v b k 001,00 0", "effect 2,0 v x", "remove v"])
    expect send("host", "effect 0,0 v x\n") == "error unknown_unit\n"
    play(["spawn v b k 2,0 0", "effect 0,0 v x"])
    close("host")
    expect_last_words(
      "a",
      "",
      "appear u a k 0,0 2\nappear v b k 1,0 0\ndisappear v removed\neffect 0,0 ? x\nend\n",
    )
  })
}

test "games that are played at once stay apart" with scenarios {
  with_broker(() => {
    for i in 0..3 { _ = host_game("host-{i}").join("red-{i}", red) }
    simulate(
      only: [],
      () => tasks.each_index(3, i => play(["spawn a red pawn {i},0 9"], "host-{i}")),
    )
    for i in 0..3 { expect receive("red-{i}") == "appear a red pawn {i},0 9\n" }
  })
}

test "a player who stops reading holds up nobody, and can catch up" with scenarios {
  with_broker(() => {
    _ = start_guard_and_spy().join("sleeper", red)
    events = List.filled(20, "effect 3,0 ? {"z".repeat(1000)}")
    round = "{events.join("\n")}\n"
    for _ in 0..10 {
      play(events.map(event => event[..]))
      expect receive("red") == round
    }

    expect receive("sleeper") == round.repeat(10)
  })
}

test "a player whose connection takes nothing for a minute is dropped" with scenarios {
  with_broker(() => {
    game = start_guard_and_spy()
    event = "effect 3,0 ? {"z".repeat(1000)}"
    for _ in 0..5 { play(List.filled(40, event[..])) }
    wait(2m)
    expect write_bytes("red", "", 1s).is_closed()
    expect game.join("again", red) == "appear guard red tower 3,0 2\nready\n"
  })
}

// Two of blue's posts stand on each tile of a corridor, and see only that tile.
fn posts_at(x: Int) -> List<Text> { ["post-{x}-a", "post-{x}-b"] }

test "long moves in crowded games, made at once, are told step by step" with scenarios {
  with_broker(() => {
    expect 64 * 2 * 65 > work.long_move_work
    var spawns = "", path = "", red_lines = ""
    for x in 0..=64 {
      for post in posts_at(x) { spawns.add("spawn {post} blue post {x},0 0\n") }
    }

    for x in 1..=64 {
      path.add(" {x},0")
      red_lines.add("move scout {x},0\n")
      for post in (posts_at(x - 1) + posts_at(x)).sorted() {
        is_here = posts_at(x).has(post)
        red_lines.add(
          if is_here { "appear {post} blue post {x},0 0\n" } else { "disappear {post} fog\n" }
        )
      }
    }

    for i in 0..2 {
      game = host_game("host-{i}", delay: 0, map: ".".repeat(65))
      play((spawns + "spawn scout red scout 0,0 0").lines(), "host-{i}")
      _ = game.join("red-{i}", red)
      _ = game.join("blue-{i}", blue)
    }

    // The refused move has to change nothing, and the last one has to start where the long one
    // ended.
    events = "move scout{path.replace("64,0", "65,0")}\nmove scout{path}\nmove scout 64,0\n"
    replies = simulate(only: [], () => tasks.map_index(2, i => send("host-{i}", events)))
    for i, reply in replies {
      expect reply == "error off_map\nok\nok\n"
      expect receive("red-{i}") == red_lines
      expect receive("blue-{i}") == "move scout{path}\n"
    }
  })
}

// ## Joining late

test "a player who joins late is shown only what the team sees now" with scenarios {
  with_broker(() => {
    game = start_guard_and_spy()
    close("red")
    play(["ally red blue", "move guard 2,0", "effect 2,0 ? rain"])
    expect game.join("second", red)
      == "ally blue red\nappear guard red tower 2,0 2\nappear spy blue thief 5,0 0\nready\n"

    play(["unally blue red"])
    expect game.join("third", red) == "appear guard red tower 2,0 2\nready\n"
    expect receive("second") == "unally blue red\ndisappear spy fog\n"
  })
}

test "notices alternate for players who join while the host is sending" with scenarios {
  with_broker(() => {
    game = start_guard_and_spy()
    events = "move spy 4,1\nmove spy 5,0\n".repeat(3) + "move spy 4,1\n"
    (streams, _) = simulate(
      only: [],
      () => tasks.all(
        () => tasks.map_index(2, i => game.join("late-{i}", red)),
        () => send("host", events),
      ),
    )

    for i, stream in streams {
      about_spy = (stream + receive("late-{i}")).lines()
        .filter(line => line.contains("spy"))
        .map(line => Text(line))
      expect about_spy.size % 2 == 1
      for at, line in about_spy {
        expect line == if at % 2 == 0 { "appear spy blue thief 4,1 0" } else { "disappear spy fog" }
      }
    }
  })
}
