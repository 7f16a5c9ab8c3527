// How connections begin and end.
import server/scenarios { checkpoint, close, send_sigterm, wait, write_bytes }
import ../main {
  blue, expect_last_words, expect_orders, host_game, play, receive, red, send, with_broker,
}

test "a token admits a player to its team, and nothing else does" with scenarios {
  with_broker(() => {
    game = host_game()
    (red_token, blue_token) = (game.tokens[red], game.tokens[blue])
    rest = "teams red blue\nmap 9 3\nrow ....#....\nrow .........\nrow ....#....\nready\n"
    expect send("red", "join {red_token}\n") == "welcome team red\n{rest}"
    expect send("blue", "join {blue_token}\r\n") == "welcome team blue\n{rest}"
    expect_last_words("spy", "join red\n", "error bad_token\n")
    expect_last_words("guesser", "join {red_token[..31]}\n", "error bad_token\n")
  })
}

test "a bad opening or map closes the connection" with scenarios {
  with_broker(() => {
    expect_last_words("a", "hello\n", "error bad_line\n")
    expect_last_words("b", "host 2 2 0 red\n..\n...\n", "error bad_map\n")
    expect_last_words("c", "{"x".repeat(1025)}\n", "error too_long\n")
  })
}

test "a first line that looks like HTTP is closed with no reply" with scenarios {
  with_broker(() => expect_last_words("browser", "GET / HTTP/1.1\n", ""))
}

test "a team may be named `spectators` or `ok`" with scenarios {
  with_broker(() => {
    game = host_game(delay: 0, teams: "spectators ok", map: "..")
    expect game.join("first", :team("spectators")) == "ready\n"
    expect game.join("second", :team("ok")) == "ready\n"
    expect game.join("fan", :spectators) == "ready\n"

    play(["spawn u ok k 1,0 0", "tell spectators hi"])
    expect receive("first") == "tell spectators hi\n"
    expect receive("second") == "appear u ok k 1,0 0\n"
    expect receive("fan") == "appear u ok k 1,0 0\ntell spectators hi\n"

    expect send("first", "order ? ? x\n") == "ok\n"
    expect_last_words("fan", "order ? ? x\n", "error only_host_sends\n")
    expect_orders(["spectators ? ? x"])
  })
}

test "a quiet game lasts until its host leaves, and its tokens then stop working" with scenarios {
  with_broker(() => {
    game = host_game()
    expect game.join("red", red) == "ready\n"
    wait(10m)
    expect receive("red") == ""
    close("host")
    expect_last_words("red", "", "end\n")
    expect_last_words("late-red", game.join_line(red), "error bad_token\n")
    expect_last_words("late-blue", game.join_line(blue), "error bad_token\n")
  })
}

test "a connection that never finishes its opening is closed" with scenarios {
  with_broker(() => {
    expect send("slow", each("joi", "host 2 2 0 red\n..\n")) == ""
    wait(55s)
    expect not write_bytes("slow", "", 1s).is_closed()
    wait(5s)
    expect_last_words("slow", "", "error idle\n")
  })
}

test "a player can't send events" with scenarios {
  with_broker(() => {
    _ = host_game().join("red", red)
    expect send("red", "ally red blue\n") == "error bad_line\n"
    expect send("host", "unally red blue\n") == "error not_allied\n"
  })
}

test "a shutdown tells everyone, and doesn't wait for them" with scenarios {
  with_broker(() => {
    _ = host_game().join("red", red)
    since = checkpoint()
    send_sigterm()
    expect since.exit_codes() == [0]
    expect checkpoint().at - since.at < 1000
    expect receive("host") == "error shutdown\n"
    expect receive("red") == "error shutdown\n"
  })
}
