// Units that a `give` passes to another team.
import tasks
import server/scenarios { wait }
import ../main {
  Hosted, blue, expect_orders, green, guard_appears, host_game, play, receive, red, send,
  with_broker,
}

// Red sees its guard and blue's spy, blue sees its spy and its mule, and green sees its owl. The
// spectator is 30 seconds behind.
fn start_three_sides() -> Hosted {
  game = host_game(delay: 30, teams: "red blue green")
  for (name, audience) in [("red", red), ("blue", blue), ("green", green), ("fan", :spectators)] {
    expect game.join(name, audience) == "ready\n"
  }

  play([
    "spawn guard red tower 3,0 2",
    "spawn spy blue thief 4,1 1",
    "spawn mule blue cart 5,1 0",
    "spawn owl green bird 8,1 0",
  ])

  expect_told(guard_appears + spy_of("blue"), spy_of("blue") + mule_appears, owl_appears)
  game
}

const mule_appears = "appear mule blue cart 5,1 0\n"
const owl_appears = "appear owl green bird 8,1 0\n"

fn spy_of(team: Str) -> Text { "appear spy {team} thief 4,1 1\n" }

fn expect_told(to_red: Str, to_blue: Str, to_green: Str) {
  expect receive("red") == to_red
  expect receive("blue") == to_blue
  expect receive("green") == to_green
}

test "a unit that's given away sees for its new team, and no longer for its old" with scenarios {
  with_broker(() => {
    _ = start_three_sides()
    play(["give spy red"])
    expect_told("give spy red\n{mule_appears}", "give spy red\ndisappear spy fog\n", "")
    play(["move spy 3,1"])
    expect_told("move spy 3,1\ndisappear mule fog\n", "", "")
  })
}

test "a give is told just to the teams that saw the unit before it" with scenarios {
  with_broker(() => {
    _ = start_three_sides()
    play(["give mule green"])
    expect_told("", "give mule green\n", "appear mule green cart 5,1 0\n")
    play(["give mule blue"])
    expect_told("", "give mule blue\n", "give mule blue\ndisappear mule fog\n")
  })
}

test "after a give, a team hears of that unit first, and then of the others" with scenarios {
  with_broker(() => {
    _ = start_three_sides()
    play(["give guard green"])
    expect_told(
      "give guard green\ndisappear guard fog\ndisappear spy fog\n",
      "",
      "appear guard green tower 3,0 2\n{spy_of("blue")}",
    )
  })
}

test "a unit that's given sees for its new team's allies, while they're allied" with scenarios {
  with_broker(() => {
    _ = start_three_sides()
    play(["ally red green"])
    expect_told(
      "ally red green\n{owl_appears}",
      "",
      "ally red green\n{guard_appears}{spy_of("blue")}",
    )
    play(["give spy green"])
    gain = "give spy green\n{mule_appears}"
    expect_told(gain, "give spy green\ndisappear spy fog\n", gain)
    play(["unally red green"])
    expect_told(
      "unally red green\ndisappear mule fog\ndisappear owl fog\n",
      "",
      "unally red green\ndisappear guard fog\n",
    )
  })
}

test "a give is refused for the first reason that applies, and nobody hears of it" with scenarios {
  with_broker(() => {
    _ = start_three_sides()
    for (line, reason) in [
      ("give nobody pink", "unknown_unit"),
      ("give spy pink", "unknown_team"),
      ("give spy blue", "same_team"),
      ("give spy", "bad_line"),
      ("give spy *", "bad_line"),
      ("give spy red now", "bad_line"),
    ] {
      expect send("host", "{line}\n") == "error {reason}\n"
    }

    expect send("red", "give spy red\n") == "error bad_line\n"
    expect_told("", "", "")
    wait(1m)
    expect receive("fan") == guard_appears + spy_of("blue") + mule_appears + owl_appears
  })
}

test "a unit that's given stays a target, and takes only its new team's orders" with scenarios {
  with_broker(() => {
    _ = start_three_sides()
    expect send("red", "order guard spy shoot\n") == "ok\n"
    play(["give spy green"])
    expect_told(
      "give spy green\n",
      "give spy green\ndisappear spy fog\n",
      spy_of("green") + mule_appears,
    )
    expect send("green", "order spy 3,1 walk\n") == "ok\n"
    expect send("blue", "order spy ? flee\n") == "error not_yours\n"
    expect_orders(["red guard spy shoot", "green spy 3,1 walk"])
  })
}

test "a team that still sees the unit it lost has its orders for it withdrawn" with scenarios {
  is_given_back = each(false, true)
  with_broker(() => {
    _ = start_three_sides()
    expect send("blue", "order mule ? rest\norder mule mule graze\norder spy mule ride\n")
      == "ok\nok\nok\n"
    play(["give mule green"])
    expect send("blue", "order mule ? rest\n") == "give mule green\nerror not_yours\n"
    if is_given_back { play(["give mule blue"]) }
    expect_orders(["blue spy mule ride"])
  })
}

test "an order that races a give of its unit is never collected after it" with scenarios {
  with_broker(() => {
    _ = start_three_sides()
    (collected, reply) = simulate(
      only: [],
      () => tasks.all(
        () => send("host", "give mule green\norders 0\n"),
        () => send("blue", "order mule ? rest\n"),
      ),
    )

    expect collected == "ok\nok\n"
    stream = reply + receive("blue")
    expect stream == "ok\ngive mule green\n" or stream == "give mule green\nerror not_yours\n"
    expect_orders([])
  })
}

test "a recap has the team that its own stream last gave a unit" with scenarios {
  with_broker(() => {
    game = start_three_sides()
    game.wait_until(10)
    play(["give spy green"])
    game.wait_until(15)
    expect game.join("late-red", red) == guard_appears + spy_of("green") + "ready\n"

    game.wait_until(35)
    others = guard_appears + mule_appears + owl_appears
    expect game.join("late-fan", :spectators) == others + spy_of("blue") + "ready\n"
    expect receive("fan") == guard_appears + spy_of("blue") + mule_appears + owl_appears
    game.expect_at(each("fan", "late-fan"), 40, "give spy green\n")

    game.wait_until(45)
    expect game.join("later-fan", :spectators) == others + spy_of("green") + "ready\n"
    expect receive("later-fan") == ""
  })
}
