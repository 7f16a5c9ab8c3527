// Backlogs that fall due while nobody is reading them.
import runtime
import tasks
import server/scenarios { close, wait }
import ../main { guard_appears, host_game, play, receive, send, start_match, with_broker }

// How much work it takes to answer a line ten times, once it has been answered once.
fn cost_of(connection: Str, line: Str) -> Int {
  _ = send(connection, "{line}\n")
  start = runtime.read(:test_steps) else panic("steps aren't counted")
  expect send(connection, "{line}\n".repeat(10)).count("\n") == 10
  (runtime.read(:test_steps) else panic("steps aren't counted")) - start
}

test "no line costs more once a backlog is due to followers who have stalled" with scenarios {
  (sender, line) = each(
    ("host", "move guard 3,0"),
    ("host", "move guard 3,1 3,0"),
    ("host", "remove nobody"),
    ("host", "tell blue hello"),
    ("host", "nonsense"),
    ("host", "orders 0"),
    ("blue", "order ? ? pass"),
    ("other-host", "tell * hello"),
  )

  with_broker(() => {
    _ = start_match()
    _ = host_game("other-host")

    // The long lines fill red's and the fan's buffers, and the short ones fall due behind them.
    event = "tell red {"z".repeat(1000)}"
    for _ in 0..4 { play(List.filled(40, event[..])) }
    wait(1s)
    for _ in 0..4 { play(List.filled(500, "tell red z")) }

    // In a test, editing a table costs steps for each of its rows, so both counts have that many.
    before_due = cost_of(sender, line)
    wait(31s)
    expect cost_of(sender, line) < before_due * 3 / 2
  })
}

test "a host and newcomers who come at once to a large due backlog all see it whole"
    with scenarios {
  with_broker(() => {
    game = start_match()
    close("fan")
    for _ in 0..2 { play(List.filled(400, "tell blue z")) }
    play(["remove spy"])
    wait(31s)
    _ = simulate(
      only: [],
      () => tasks.all(
        () => play(["tell * last"]),
        () => tasks.each_index(2, i => {
          expect game.join("fan-{i}", :spectators) == "{guard_appears}tell blue z\nready\n"
        }),
      ),
    )

    wait(30s)
    for i in 0..2 { expect receive("fan-{i}") == "tell * last\n" }
  })
}
