// These run the real main on a simulated network and clock.
import tasks
import server/scenarios { checkpoint, close, send_sigterm, wait, write_bytes }

fn with_broker(scenario: fn()) {
  scenarios.run(main, settings: ["--listen", "127.0.0.1:8090"], scenario)
}

// Sends text on the named connection, which stays open, and returns what arrives within a second.
fn send(connection: Str, text: Str) -> Text {
  write_bytes(connection, text, 1s).bytes().utf8_lossy()
}

fn receive(connection: Str) -> Text { send(connection, "") }

fn expect_last_words(connection: Str, text: Str, expected: Str) {
  reply = write_bytes(connection, text, 1s)
  expect reply.bytes().utf8_lossy() == expected
  expect reply.is_closed()
}

data Tokens { red: Text, blue: Text }

// Two rooms, with a door at 4,1.
fn host_game(connection: Str = "host") -> Tokens {
  reply = send(connection, "host 9 3 red blue\n....#....\n.........\n....#....\n")
  ["team", "red", red, "team", "blue", blue, "ok"] =
    reply.words().list() else panic("the game didn't open")
  Tokens { red, blue }
}

const map_lines = "teams red blue\nmap 9 3\nrow ....#....\nrow .........\nrow ....#....\n"

// Returns what follows the map.
fn join(connection: Str, token: Str) -> Text {
  send(connection, "join {token}\n").cut_text(map_lines).1 else panic("no map was sent")
}

test "a token admits a player to its team, and nothing else does" with scenarios {
  with_broker(() => {
    tokens = host_game()
    expect send("red", "join {tokens.red}\n") == "welcome team red\n{map_lines}ready\n"
    expect send("blue", "join {tokens.blue}\r\n") == "welcome team blue\n{map_lines}ready\n"
    expect_last_words("spy", "join red\n", "error bad_token\n")
    expect_last_words("guesser", "join {tokens.red[..31]}\n", "error bad_token\n")
  })
}

test "a bad opening or map closes the connection" with scenarios {
  with_broker(() => {
    expect_last_words("a", "hello\n", "error bad_line\n")
    expect_last_words("b", "host 2 2 red\n..\n...\n", "error bad_map\n")
    expect_last_words("c", "{"x".repeat(1025)}\n", "error too_long\n")
  })
}

test "a quiet game lasts until its host leaves, and its tokens then stop working" with scenarios {
  with_broker(() => {
    tokens = host_game()
    expect join("red", tokens.red) == "ready\n"
    wait(10m)
    expect receive("red") == ""
    close("host")
    expect_last_words("red", "", "end\n")
    expect_last_words("late-red", "join {tokens.red}\n", "error bad_token\n")
    expect_last_words("late-blue", "join {tokens.blue}\n", "error bad_token\n")
  })
}

test "a player can't send events" with scenarios {
  with_broker(() => {
    _ = join("red", host_game().red)
    expect_last_words("red", "ally red blue\n", "error only_host_sends\n")
  })
}

test "a shutdown tells everyone, and doesn't wait for them" with scenarios {
  with_broker(() => {
    _ = join("red", host_game().red)
    since = checkpoint()
    send_sigterm()
    expect since.exit_codes() == [0]
    expect checkpoint().at - since.at < 1000
    expect receive("host") == "error shutdown\n"
    expect receive("red") == "error shutdown\n"
  })
}
