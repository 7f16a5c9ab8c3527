// These run the real main on a simulated network and clock.
import random
import runtime
import tasks
import server/scenarios { checkpoint, close, send_sigterm, wait, write_bytes }
import ./game { Event }
import ./model { Model, ModelOrder, audiences }
import ./terrain { Terrain }
import ./work
import ./world { Audience }

fn with_broker(scenario: fn()) {
  scenarios.run(main, settings: ["--listen", "127.0.0.1:8090"], scenario)
}

// Sends text on the named connection, which stays open, and returns what arrives within a second.
fn send(connection: Str, text: Str) -> Text {
  write_bytes(connection, text, 1s).bytes().utf8_lossy()
}

fn receive(connection: Str) -> Text { send(connection, "") }

fn expect_last_words(connection: Str, text: Str, expected: Str) {
  reply = write_bytes(connection, text, 1s)
  expect reply.bytes().utf8_lossy() == expected
  expect reply.is_closed()
}

const red: Audience = :team("red")
const blue: Audience = :team("blue")
const green: Audience = :team("green")

const two_rooms = "....#....\n.........\n....#...."  // with a door at 4,1

// A game that was opened at `start_ms`. Every follower is sent `map_lines` after its welcome.
data Hosted { tokens: Map<Audience, Text>, delay: Int, map_lines: Text, start_ms: Int }

// Spectators are `delay` seconds behind.
fn host_game(
  connection: Str = "host",
  delay: Int = 90,
  teams: Str = "red blue",
  map: Str = two_rooms,
) -> Hosted {
  rows = map.lines()
  size = "{rows[0].size} {rows.size}"
  reply = send(connection, "host {size} {delay} {teams}\n{map}\n")
  lines = reply.lines()
  listed = teams.words().map(team => Audience.team(team)) + [Audience.spectators]
  expect lines.size == listed.size + 1 and lines.last() == "ok"

  var tokens = Map<Audience, Text>()
  for i, audience in listed {
    label = if audience is :team(team) { "team {team} " } else { "spectators " }
    tokens[audience] = lines[i].strip_prefix(label) else panic("the game didn't open")
  }

  map_lines = "teams {teams}\nmap {size}\n" + rows.map(row => "row {row}\n").join("")
  Hosted { tokens, delay, map_lines, start_ms: checkpoint().at }
}

fn Hosted.join_line(self, audience: Audience) -> Text { "join {@tokens[audience]}\n" }

// Checks the greeting, and returns what follows the map.
fn Hosted.join(self, connection: Str, audience: Audience) -> Text {
  role = if audience is :team(team) { "team {team}" } else { "spectator {@delay}" }
  reply = send(connection, @join_line(audience))
  reply.strip_prefix("welcome {role}\n{@map_lines}") else panic("the greeting was {reply}")
}

fn Hosted.wait_until(self, second: Int) {
  wait(Duration.from_ms(@start_ms + second * 1000 - checkpoint().at))
}

// Expects `expected` to be the next thing that arrives, at the start of that second.
fn Hosted.expect_at(self, connection: Str, second: Int, expected: Str) {
  expect_arrival(connection, @start_ms + second * 1000, expected)
}

// Sends events that should all be accepted.
fn play(events: [Str], connection: Str = "host") {
  expect send(connection, "{events.join("\n")}\n") == "ok\n".repeat(events.size)
}

// Red's guard in the west room sees the door, and none of the east room, where blue's spy is.
fn start_guard_and_spy() -> Hosted {
  game = host_game()
  expect game.join("red", red) == "ready\n"
  expect game.join("blue", blue) == "ready\n"
  play(["spawn guard red tower 3,0 2", "spawn spy blue thief 5,0 0"])
  expect receive("red") == "appear guard red tower 3,0 2\n"
  expect receive("blue") == "appear spy blue thief 5,0 0\n"
  game
}

// ## Connections

test "a token admits a player to its team, and nothing else does" with scenarios {
  with_broker(() => {
    game = host_game()
    (red_token, blue_token) = (game.tokens[red], game.tokens[blue])
    rest = "teams red blue\nmap 9 3\nrow ....#....\nrow .........\nrow ....#....\nready\n"
    expect send("red", "join {red_token}\n") == "welcome team red\n{rest}"
    expect send("blue", "join {blue_token}\r\n") == "welcome team blue\n{rest}"
    expect_last_words("spy", "join red\n", "error bad_token\n")
    expect_last_words("guesser", "join {red_token[..31]}\n", "error bad_token\n")
  })
}

test "a bad opening or map closes the connection" with scenarios {
  with_broker(() => {
    expect_last_words("a", "hello\n", "error bad_line\n")
    expect_last_words("b", "host 2 2 0 red\n..\n...\n", "error bad_map\n")
    expect_last_words("c", "{"x".repeat(1025)}\n", "error too_long\n")
  })
}

test "a first line that looks like HTTP is closed with no reply" with scenarios {
  with_broker(() => expect_last_words("browser", "GET / HTTP/1.1\n", ""))
}

test "a team may be named `spectators` or `ok`" with scenarios {
  with_broker(() => {
    game = host_game(delay: 0, teams: "spectators ok", map: "..")
    expect game.join("first", :team("spectators")) == "ready\n"
    expect game.join("second", :team("ok")) == "ready\n"
    expect game.join("fan", :spectators) == "ready\n"

    play(["spawn u ok k 1,0 0", "tell spectators hi"])
    expect receive("first") == "tell spectators hi\n"
    expect receive("second") == "appear u ok k 1,0 0\n"
    expect receive("fan") == "appear u ok k 1,0 0\ntell spectators hi\n"

    expect send("first", "order ? ? x\n") == "ok\n"
    expect_last_words("fan", "order ? ? x\n", "error only_host_sends\n")
    expect_orders(["spectators ? ? x"])
  })
}

test "a quiet game lasts until its host leaves, and its tokens then stop working" with scenarios {
  with_broker(() => {
    game = host_game()
    expect game.join("red", red) == "ready\n"
    wait(10m)
    expect receive("red") == ""
    close("host")
    expect_last_words("red", "", "end\n")
    expect_last_words("late-red", game.join_line(red), "error bad_token\n")
    expect_last_words("late-blue", game.join_line(blue), "error bad_token\n")
  })
}

test "a connection that never finishes its opening is closed" with scenarios {
  with_broker(() => {
    expect send("slow", each("joi", "host 2 2 0 red\n..\n")) == ""
    wait(55s)
    expect not write_bytes("slow", "", 1s).is_closed()
    wait(5s)
    expect_last_words("slow", "", "error idle\n")
  })
}

test "a player can't send events" with scenarios {
  with_broker(() => {
    _ = host_game().join("red", red)
    expect send("red", "ally red blue\n") == "error bad_line\n"
    expect send("host", "unally red blue\n") == "error not_allied\n"
  })
}

test "a shutdown tells everyone, and doesn't wait for them" with scenarios {
  with_broker(() => {
    _ = host_game().join("red", red)
    since = checkpoint()
    send_sigterm()
    expect since.exit_codes() == [0]
    expect checkpoint().at - since.at < 1000
    expect receive("host") == "error shutdown\n"
    expect receive("red") == "error shutdown\n"
  })
}

// ## Events

test "a move shows only its visible stretch" with scenarios {
  with_broker(() => {
    _ = start_guard_and_spy()
    play(["move spy 5,1 4,1 3,1 2,1 1,1 0,1"])
    expect receive("red") == "appear spy blue thief 4,1 0\nmove spy 3,1 2,1\ndisappear spy fog\n"
    expect receive("blue") == "move spy 5,1 4,1 3,1 2,1 1,1 0,1\n"
  })
}

test "a moving unit reveals what it passes" with scenarios {
  with_broker(() => {
    _ = start_guard_and_spy()
    play(["move guard 4,1 3,2"])
    expect receive("red")
      == "move guard 4,1\nappear spy blue thief 5,0 0\nmove guard 3,2\ndisappear spy fog\n"
    expect receive("blue") == ""
  })
}

test "a shot from the fog has no source" with scenarios {
  with_broker(() => {
    _ = start_guard_and_spy()
    play(["effect 3,0 spy hit 2", "move spy 4,1", "effect 3,0 spy hit 3"])
    expect receive("red")
      == "effect 3,0 ? hit 2\nappear spy blue thief 4,1 0\neffect 3,0 spy hit 3\n"
    expect receive("blue") == "move spy 4,1\n"
  })
}

test "a removed unit takes its sight with it, and a removal in the fog goes unseen" with scenarios {
  with_broker(() => {
    _ = start_guard_and_spy()
    play(["move spy 4,1", "remove guard", "remove spy"])
    expect receive("red")
      == "appear spy blue thief 4,1 0\ndisappear guard removed\ndisappear spy fog\n"
    expect receive("blue") == "move spy 4,1\ndisappear spy removed\n"
  })
}

test "ending an alliance stops shared sight before the next event" with scenarios {
  with_broker(() => {
    _ = start_guard_and_spy()
    play(["ally red blue", "move spy 6,0"])
    expect receive("red") == "ally red blue\nappear spy blue thief 5,0 0\nmove spy 6,0\n"
    play(["unally blue red", "move spy 7,0", "effect 7,0 spy digs"])
    expect receive("red") == "unally blue red\ndisappear spy fog\n"
  })
}

test "a host's mistake gets an error, and the game goes on" with scenarios {
  with_broker(() => {
    _ = start_guard_and_spy()
    expect send("host", "dance\n{"x".repeat(2000)}\nmove spy 4,1 9,1\nmove guard 2,0\n")
      == "error bad_line\nerror too_long\nerror off_map\nok\n"
    expect receive("red") == "move guard 2,0\n"
  })
}

test "an event with two things wrong gets one reason" with scenarios {
  with_broker(() => {
    _ = host_game(delay: 0, teams: "a", map: "..")
    play(["spawn u a k 0,0 0"])
    for (line, reason) in [
      ("spawn u c k 2,0 0", "unknown_team"),
      ("unally c c", "unknown_team"),
      ("spawn u a k 2,0 0", "unit_exists"),
      ("move v 2,0", "unknown_unit"),
      ("effect 2,0 v x", "unknown_unit"),
      ("move v 256,0", "bad_line"),
    ] {
      expect send("host", "{line}\n") == "error {reason}\n"
    }

    crowd = List.filled_by(999, i => "spawn u{i} a k 0,0 0")
    play(crowd.map(line => line[..]))
    expect send("host", "spawn u a k 2,0 0\n") == "error unit_exists\n"
    expect send("host", "spawn v a k 2,0 0\n") == "error too_many_units\n"
  })
}

test "a removed unit's name is no source until it's used again" with scenarios {
  with_broker(() => {
    _ = host_game(delay: 0, teams: "a b", map: ".#.").join("a", :team("a"))
    play(["spawn u a k 0,0 2", "spawn v b k 001,00 0", "effect 2,0 v x", "remove v"])
    expect send("host", "effect 0,0 v x\n") == "error unknown_unit\n"
    play(["spawn v b k 2,0 0", "effect 0,0 v x"])
    close("host")
    expect_last_words(
      "a",
      "",
      "appear u a k 0,0 2\nappear v b k 1,0 0\ndisappear v removed\neffect 0,0 ? x\nend\n",
    )
  })
}

test "games that are played at once stay apart" with scenarios {
  with_broker(() => {
    for i in 0..3 { _ = host_game("host-{i}").join("red-{i}", red) }
    simulate(
      only: [],
      () => tasks.each_index(3, i => play(["spawn a red pawn {i},0 9"], "host-{i}")),
    )
    for i in 0..3 { expect receive("red-{i}") == "appear a red pawn {i},0 9\n" }
  })
}

test "a player who stops reading holds up nobody, and can catch up" with scenarios {
  with_broker(() => {
    _ = start_guard_and_spy().join("sleeper", red)
    events = List.filled(20, "effect 3,0 ? {"z".repeat(1000)}")
    round = "{events.join("\n")}\n"
    for _ in 0..10 {
      play(events.map(event => event[..]))
      expect receive("red") == round
    }

    expect receive("sleeper") == round.repeat(10)
  })
}

test "a player whose connection takes nothing for a minute is dropped" with scenarios {
  with_broker(() => {
    game = start_guard_and_spy()
    event = "effect 3,0 ? {"z".repeat(1000)}"
    for _ in 0..5 { play(List.filled(40, event[..])) }
    wait(2m)
    expect write_bytes("red", "", 1s).is_closed()
    expect game.join("again", red) == "appear guard red tower 3,0 2\nready\n"
  })
}

// Two of blue's posts stand on each tile of a corridor, and see only that tile.
fn posts_at(x: Int) -> List<Text> { ["post-{x}-a", "post-{x}-b"] }

test "long moves in crowded games, made at once, are told step by step" with scenarios {
  with_broker(() => {
    expect 64 * 2 * 65 > work.long_move_work
    var spawns = "", path = "", red_lines = ""
    for x in 0..=64 {
      for post in posts_at(x) { spawns.add("spawn {post} blue post {x},0 0\n") }
    }

    for x in 1..=64 {
      path.add(" {x},0")
      red_lines.add("move scout {x},0\n")
      for post in (posts_at(x - 1) + posts_at(x)).sorted() {
        is_here = posts_at(x).has(post)
        red_lines.add(
          if is_here { "appear {post} blue post {x},0 0\n" } else { "disappear {post} fog\n" }
        )
      }
    }

    for i in 0..2 {
      game = host_game("host-{i}", delay: 0, map: ".".repeat(65))
      play((spawns + "spawn scout red scout 0,0 0").lines(), "host-{i}")
      _ = game.join("red-{i}", red)
      _ = game.join("blue-{i}", blue)
    }

    // The refused move has to change nothing, and the last one has to start where the long one
    // ended.
    events = "move scout{path.replace("64,0", "65,0")}\nmove scout{path}\nmove scout 64,0\n"
    replies = simulate(only: [], () => tasks.map_index(2, i => send("host-{i}", events)))
    for i, reply in replies {
      expect reply == "error off_map\nok\nok\n"
      expect receive("red-{i}") == red_lines
      expect receive("blue-{i}") == "move scout{path}\n"
    }
  })
}

// ## Joining late

test "a player who joins late is shown only what the team sees now" with scenarios {
  with_broker(() => {
    game = start_guard_and_spy()
    close("red")
    play(["ally red blue", "move guard 2,0", "effect 2,0 ? rain"])
    expect game.join("second", red)
      == "ally blue red\nappear guard red tower 2,0 2\nappear spy blue thief 5,0 0\nready\n"

    play(["unally blue red"])
    expect game.join("third", red) == "appear guard red tower 2,0 2\nready\n"
    expect receive("second") == "unally blue red\ndisappear spy fog\n"
  })
}

test "notices alternate for players who join while the host is sending" with scenarios {
  with_broker(() => {
    game = start_guard_and_spy()
    events = "move spy 4,1\nmove spy 5,0\n".repeat(3) + "move spy 4,1\n"
    (streams, _) = simulate(
      only: [],
      () => tasks.all(
        () => tasks.map_index(2, i => game.join("late-{i}", red)),
        () => send("host", events),
      ),
    )

    for i, stream in streams {
      about_spy = (stream + receive("late-{i}")).lines()
        .filter(line => line.contains("spy"))
        .map(line => Text(line))
      expect about_spy.size % 2 == 1
      for at, line in about_spy {
        expect line == if at % 2 == 0 { "appear spy blue thief 4,1 0" } else { "disappear spy fog" }
      }
    }
  })
}

// ## Spectators

// Expects `expected` to be the next thing that arrives, 90 seconds after `sent_at_ms`.
fn expect_delayed(connection: Str, sent_at_ms: Int, expected: Str) {
  expect_arrival(connection, sent_at_ms + 90_000, expected)
}

fn expect_arrival(connection: Str, due_at_ms: Int, expected: Str) {
  reply = write_bytes(connection, "", 10m)
  expect reply.bytes().utf8_lossy() == expected

  // A read waits for more.
  arrived_at_ms = checkpoint().at - if reply.is_closed() { 0 } else { 100 }
  expect 0 <= arrived_at_ms - due_at_ms < 100
}

test "spectators get everything after the delay, even once the host has left" with scenarios {
  with_broker(() => {
    expect host_game().join("fan", :spectators) == "ready\n"
    spawned_at = checkpoint().at
    play(["spawn spy blue thief 5,0 0"])
    wait(20s)
    moved_at = checkpoint().at
    play(["move spy 6,0 7,0", "effect 0,0 spy curse", "ally red blue", "remove spy"])
    wait(20s)
    left_at = checkpoint().at
    close("host")

    expect_delayed("fan", spawned_at, "appear spy blue thief 5,0 0\n")
    expect_delayed(
      "fan",
      moved_at,
      "move spy 6,0 7,0\neffect 0,0 spy curse\nally red blue\ndisappear spy removed\n",
    )
    expect_delayed("fan", left_at, "end\n")
  })
}

test "a spectator who joins late sees the game as it was a delay ago" with scenarios {
  with_broker(() => {
    game = host_game()
    play(["spawn spy blue thief 5,0 0", "move spy 6,0"])
    wait(60s)
    moved_at = checkpoint().at
    play(["move spy 7,0"])
    wait(60s)
    expect game.join("fan", :spectators) == "appear spy blue thief 6,0 0\nready\n"
    expect_delayed("fan", moved_at, "move spy 7,0\n")
  })
}

test "a spectator who joins after the host has left still has to wait" with scenarios {
  with_broker(() => {
    game = host_game()
    expect game.join("fan", :spectators) == "ready\n"
    spawned_at = checkpoint().at
    play(["spawn spy blue thief 5,0 0"])
    wait(20s)
    close("host")
    wait(1s)
    expect game.join("late-fan", :spectators) == "ready\n"
    close("fan")
    expect_delayed("late-fan", spawned_at, "appear spy blue thief 5,0 0\n")
  })
}

test "a shutdown doesn't release the spectators' stream early" with scenarios {
  with_broker(() => {
    expect start_guard_and_spy().join("fan", :spectators) == "ready\n"
    send_sigterm()
    expect_last_words("fan", "", "error shutdown\n")
  })
}

// ## The spectators' token, once the host has left

const a_appears = "appear a red k 0,0 1\n"

// Spectators are 60 seconds behind. The host spawns a unit, moves it at second 10 and leaves at 20.
fn play_corridor() -> Hosted {
  game = host_game(delay: 60, teams: "red", map: "...")
  play(["spawn a red k 0,0 1"])
  game.wait_until(10)
  play(["move a 1,0"])
  game.wait_until(20)
  close("host")
  game
}

fn watch_from(game: Hosted, second: Int, recap: Str) {
  game.wait_until(second)
  expect game.join("fan", :spectators) == "{recap}ready\n"
}

test "the first spectator may come after the host has left" with scenarios {
  with_broker(() => {
    game = play_corridor()
    watch_from(game, 30, recap: "")
    game.expect_at("fan", 60, a_appears)
    game.expect_at("fan", 70, "move a 1,0\n")
    game.expect_at("fan", 80, "end\n")
    expect_last_words("late-fan", game.join_line(:spectators), "error bad_token\n")
  })
}

test "the only spectator may drop out and come back for the ending" with scenarios {
  with_broker(() => {
    game = play_corridor()
    watch_from(game, 30, recap: "")
    game.expect_at("fan", 60, a_appears)
    game.wait_until(62)
    close("fan")
    watch_from(game, 65, recap: a_appears)
    game.expect_at("fan", 70, "move a 1,0\n")
    game.expect_at("fan", 80, "end\n")
  })
}

test "spectators who come and go as the host leaves all get the ending" with scenarios {
  with_broker(() => {
    game = host_game()
    play(["spawn spy blue thief 5,0 0"])
    _ = simulate(
      only: [],
      () => tasks.all(
        () => close("host"),
        () => tasks.each_index(2, i => {
          expect game.join("fan-{i}", :spectators) == "ready\n"
          close("fan-{i}")
          expect game.join("fan-{i}", :spectators) == "ready\n"
        }),
      ),
    )

    wait(2m)
    for i in 0..2 {
      expect_last_words("fan-{i}", "", "appear spy blue thief 5,0 0\nend\n")
    }
  })
}

test "an unused spectators' token works until just before `end` is due" with scenarios {
  with_broker(() => {
    game = play_corridor()
    watch_from(game, 79, recap: "appear a red k 1,0 1\n")
    game.expect_at("fan", 80, "end\n")
  })
}

test "an unused token stops working once its last line is due" with scenarios {
  with_broker(() => {
    game = play_corridor()
    game.wait_until(30)
    expect_last_words("red", game.join_line(red), "error bad_token\n")
    game.wait_until(81)
    expect_last_words("fan", game.join_line(:spectators), "error bad_token\n")
  })
}

test "a shortage of memory drops a finished game, unless it's watched" with scenarios {
  is_watched = each(true, false)
  with_broker(() => {
    game = play_corridor()
    watch_from(game, 30, recap: "")
    if not is_watched { close("fan") }
    game.wait_until(40)
    runtime.simulate_memory_shortage(true)
    expect_last_words("newcomer", each("join nobody\n", "host 1 1 0 red\n.\n"), "error full\n")
    runtime.simulate_memory_shortage(false)
    if is_watched {
      game.expect_at("fan", 60, a_appears)
    } else {
      expect_last_words("fan", game.join_line(:spectators), "error bad_token\n")
    }
  })
}

// ## Orders and answers

// Neither unit sees the other. The spectator is 30 seconds behind, and has been told nothing yet.
fn start_match() -> Hosted {
  game = host_game(delay: 30)
  play(["spawn guard red tower 3,0 2", "spawn spy blue thief 5,0 1"])
  expect game.join("red", red) == "{guard_appears}ready\n"
  expect game.join("blue", blue) == "{spy_appears}ready\n"
  expect game.join("fan", :spectators) == "ready\n"
  game
}

const guard_appears = "appear guard red tower 3,0 2\n"
const spy_appears = "appear spy blue thief 5,0 1\n"

test "a tell reaches its team and the spectators but no ally, and ends a recap" with scenarios {
  with_broker(() => {
    game = start_match()
    wait(1s)
    told_at = checkpoint().at
    expect send("host", "ally red blue\ntell * turn 1\ntell red gold 40\ntell green hi\n")
      == "ok\nok\nok\nerror unknown_team\n"
    expect receive("red") == "ally red blue\n{spy_appears}tell * turn 1\ntell red gold 40\n"
    expect receive("blue") == "ally red blue\n{guard_appears}tell * turn 1\n"

    wait(5s)
    so_far = "ally blue red\n{guard_appears}{spy_appears}"
    expect game.join("late-red", red) == "{so_far}tell red gold 40\nready\n"
    expect game.join("late-blue", blue) == "{so_far}tell * turn 1\nready\n"
    expect game.join("late-fan", :spectators) == "ready\n"

    expect write_bytes("fan", "", 1m).bytes().utf8_lossy() == guard_appears + spy_appears
    expect_arrival("fan", told_at + 30_000, "ally red blue\ntell * turn 1\ntell red gold 40\n")
    wait(5s)
    expect game.join("later-fan", :spectators) == "{so_far}tell red gold 40\nready\n"
  })
}

// Sends orders that should all be accepted.
fn send_orders(connection: Str, orders: [Str]) {
  expect send(connection, orders.map(order => "order {order}\n").join(""))
    == "ok\n".repeat(orders.size)
}

fn expect_orders(orders: [Str]) {
  expect send("host", "orders 0\n") == orders.map(order => "order {order}\n").join("") + "ok\n"
}

test "a whole turn goes as README.md shows" with scenarios {
  with_broker(() => {
    _ = start_match()
    play(["move spy 0,1"])
    expect send("host", "tell * red to move\norders 60\n") == "ok\n"
    expect receive("red") == "tell * red to move\n"
    send_orders("red", ["guard 2,1 chase"])
    expect receive("host") == "order red guard 2,1 chase\nok\n"
    play(["move guard 2,1"])
    expect receive("red") == "move guard 2,1\nappear spy blue thief 0,1 1\n"
  })
}

test "the host collects each order once, and nobody else hears of it" with scenarios {
  with_broker(() => {
    _ = start_match().join("second", red)
    send_orders("blue", ["spy 0,1 sneak"])
    close("blue")
    send_orders("red", ["? ? end turn"])
    expect_orders(["blue spy 0,1 sneak", "red ? ? end turn"])
    expect_orders([])
    wait(1m)
    expect receive("second") == ""
    expect receive("fan") == guard_appears + spy_appears
  })
}

test "each of a player's lines gets one reply, and a spectator may send none" with scenarios {
  with_broker(() => {
    _ = start_match()
    for (line, reason) in [
      ("order spy ? flee", "not_yours"),
      ("order nobody ? flee", "not_yours"),
      ("order spy 9,0 walk", "not_yours"),
      ("order guard spy shoot", "not_in_sight"),
      ("order guard nobody shoot", "not_in_sight"),
      ("order guard 9,0 walk", "off_map"),
      ("order guard 256,0 walk", "bad_line"),
      ("order guard ?", "bad_line"),
      ("move guard 2,0", "bad_line"),
      ("orders 0", "bad_line"),
      ("POST / HTTP/1.1", "bad_line"),
      ("", "bad_line"),
    ] {
      expect send("red", "{line}\n") == "error {reason}\n"
    }

    expect send("red", "{"x".repeat(2000)}\n") == "error too_long\n"
    send_orders("red", ["guard ? wait"])
    expect_orders(["red guard ? wait"])
    expect_last_words("fan", "order guard ? wait\n", "error only_host_sends\n")
  })
}

test "an order is withdrawn when a unit that it names disappears, even for a step" with scenarios {
  with_broker(() => {
    _ = start_match()
    play(["move spy 5,1 4,1"])
    expect receive("red") == "appear spy blue thief 4,1 1\n"
    expect receive("blue") == "move spy 5,1 4,1\n"
    send_orders("red", ["guard spy shoot", "guard 4,1 burn"])
    send_orders("blue", ["spy ? hide"])
    play(["move spy 5,1 4,1"])
    expect receive("red") == "disappear spy fog\nappear spy blue thief 4,1 1\n"
    expect_orders(["red guard 4,1 burn", "blue spy ? hide"])
    send_orders("red", ["guard ? wait"])
    play(["remove guard", "spawn guard red tower 3,0 2"])
    expect_orders([])
  })
}

test "an ally's unit can be a target while the alliance lasts, but takes no orders" with scenarios {
  with_broker(() => {
    _ = start_match()
    play(["ally red blue"])
    expect receive("red") == "ally red blue\n{spy_appears}"
    expect send("red", "order spy ? flee\n") == "error not_yours\n"
    send_orders("red", ["guard spy heal"])
    play(["unally red blue"])
    expect_orders([])
    expect send("red", "order guard spy heal\n")
      == "unally red blue\ndisappear spy fog\nerror not_in_sight\n"
  })
}

test "a host waits until there's an order, its time is up, it sends more or it leaves"
    with scenarios {
  with_broker(() => {
    _ = start_match()
    expect send("host", "orders 3601\n") == "error bad_line\n"
    asked_at = checkpoint().at
    expect send("host", "orders 3\n") == ""
    expect_arrival("host", asked_at + 3000, "ok\n")

    expect write_bytes("host", "orders 60\n", 2s).bytes().is_empty()
    send_orders("red", ["? ? pass"])
    expect receive("host") == "order red ? ? pass\nok\n"

    expect write_bytes("host", "orders 60\n", 2s).bytes().is_empty()
    expect send("host", "remove spy\n") == "ok\nok\n"

    expect write_bytes("host", "orders 60\n", 2s).bytes().is_empty()
    close("host")
    expect_last_words("red", "", "end\n")
  })
}

test "half of a host's line neither ends its wait nor holds up its replies" with scenarios {
  with_broker(() => {
    _ = start_match()
    expect send("host", "remove spy\norders 60\norders") == "ok\n"
    send_orders("red", ["? ? pass"])
    expect receive("host") == "order red ? ? pass\nok\n"
    asked_at = checkpoint().at
    expect send("host", " 3\n{"z".repeat(5000)}") == ""
    expect_arrival("host", asked_at + 3000, "ok\n")
    expect send("host", "\n") == "error too_long\n"
  })
}

test "a host can wait for a whole hour, and a shutdown doesn't wait with it" with scenarios {
  with_broker(() => {
    _ = start_match()
    send_orders("red", ["? ? pass"])
    expect send("host", "orders 3600\norders 3600\n") == "order red ? ? pass\nok\n"
    wait(59m)
    expect receive("host") == ""
    wait(1m)
    expect send("host", "orders 3600\n") == "ok\n"
    since = checkpoint()
    send_sigterm()
    expect since.exit_codes() == [0]
    expect checkpoint().at - since.at < 1000
    for name in ["host", "red"] { expect receive(name) == "error shutdown\n" }
  })
}

test "a team's connections share its 1,000 waiting orders, and another team has its own"
    with scenarios {
  with_broker(() => {
    _ = start_match().join("second", red)
    send_orders("red", List.filled(600, "? ? n"[..]))
    expect send("second", "order ? ? n\n".repeat(401))
      == "ok\n".repeat(400) + "error too_many_orders\n"
    send_orders("blue", ["? ? pass"])
    expect send("host", "orders 0\n")
      == "order red ? ? n\n".repeat(1000) + "order blue ? ? pass\nok\n"
    send_orders("red", ["? ? n"])
  })
}

test "an order may come in pieces, but can't hold a line break" with scenarios {
  with_broker(() => {
    _ = start_match()
    expect send("red", "order guard ? wa") == ""
    play(["move guard 2,0"])
    expect receive("red") == "move guard 2,0\n"
    expect send("red", "it\n") == "ok\n"
    expect send("red", "order ? ? hi\u{2028}order blue ? ? resign\n") == "error bad_line\n"
    for text in ["a\u{85}b", "a\u{2029}b"] {
      expect send("host", "effect 2,0 ? {text}\ntell * {text}\n") == "error bad_line\n".repeat(2)
    }

    send_orders("red", ["? ? café"])
    expect_orders(["red guard ? wait", "red ? ? café"])
  })
}

test "half of a line holds up no notice, however long it is" with scenarios {
  (size, ending) = (each(20, 1024, 1025, 100_000), each("", "\r"))
  with_broker(() => {
    _ = start_match()
    expect send("red", "order ? ? ".pad_end(size, 'z') + ending) == ""
    play(["move guard 2,0"])
    expect receive("red") == "move guard 2,0\n"
    expect send("red", "\norder ? ? next\n")
      == if size > 1024 { "error too_long\nok\n" } else { "ok\nok\n" }
  })
}

test "a player that leaves a line unfinished for a minute is closed" with scenarios {
  with_broker(() => {
    _ = start_match()
    expect send("red", "z".repeat(each(1, 2000))) == ""
    wait(55s)
    play(["move guard 2,0"])
    expect receive("red") == "move guard 2,0\n"
    wait(5s)
    expect_last_words("red", "", "error idle\n")
  })
}

test "a player that's behind gets its reply after the notices that explain it" with scenarios {
  with_broker(() => {
    _ = start_match()
    event = "effect 3,0 ? {"z".repeat(1000)}"
    for _ in 0..6 { play(List.filled(40, event[..])) }
    play(["remove guard"])
    expect send("red", "order guard ? wait\n")
      == "{event}\n".repeat(240) + "disappear guard removed\nerror not_yours\n"
  })
}

test "an order that there's no memory for closes only its own connection" with scenarios {
  with_broker(() => {
    _ = start_match()
    runtime.simulate_memory_shortage(true)
    expect send("red", "order spy ? flee\n") == "error not_yours\n"
    expect_last_words("red", "order ? ? pass\n", "error full\n")
    runtime.simulate_memory_shortage(false)
    send_orders("blue", ["? ? pass"])
    expect_orders(["blue ? ? pass"])
  })
}

test "a player that's still sending when the host leaves gets its notices and `end`"
    with scenarios {
  (round_count, unfinished) = (each(0, 1, 6), each("", "order ? ? ha"))
  with_broker(() => {
    game = start_match()
    expect send("red", "order ? ? pass\n{unfinished}") == "ok\n"
    event = "effect 3,0 ? {"z".repeat(1000)}"
    for _ in 0..round_count { play(List.filled(40, event[..])) }
    close("host")
    wait(20s)
    expect_last_words(
      "red",
      "order ? ? n\n".repeat(100),
      "{event}\n".repeat(40 * round_count) + "end\n",
    )
    expect_last_words("late", game.join_line(red), "error bad_token\n")
  })
}

test "orders that race each other reach their own game's host, once and in order" with scenarios {
  with_broker(() => {
    game = start_match()
    _ = game.join("second", red)
    _ = host_game("other-host").join("stranger", red)
    senders = [("red", "red"), ("second", "red"), ("blue", "blue"), ("stranger", "red")]
    (early, _) = simulate(
      only: [],
      () => tasks.all(
        () => send("host", "orders 0\norders 60\n"),
        () => tasks.each_index(senders.size, i => {
          for n in 0..2 { send_orders(senders[i].0, ["? ? {i}-{n}"]) }
        }),
      ),
    )

    collected = early + send("host", "orders 0\n")
    expect collected.count("ok\n") == 3 and collected.count("order") == 6
    for i, (_, team) in senders[..3] {
      expect collected.lines().filter(line => line.contains("{i}-")).join(",")
        == "order {team} ? ? {i}-0,order {team} ? ? {i}-1"
    }

    expect send("other-host", "orders 0\n") == "order red ? ? 3-0\norder red ? ? 3-1\nok\n"
  })
}

test "a shutdown doesn't wait for a player who stays after `end`" with scenarios {
  with_broker(() => {
    _ = start_match()
    close("host")
    wait(1s)
    since = checkpoint()
    send_sigterm()
    expect since.exit_codes() == [0]
    expect checkpoint().at - since.at < 1000
    expect_last_words("red", "", "end\n")
  })
}

// ## Changing sides

// Red sees its guard and blue's spy, blue sees its spy and its mule, and green sees its owl. The
// spectator is 30 seconds behind.
fn start_three_sides() -> Hosted {
  game = host_game(delay: 30, teams: "red blue green")
  for (name, audience) in [("red", red), ("blue", blue), ("green", green), ("fan", :spectators)] {
    expect game.join(name, audience) == "ready\n"
  }

  play([
    "spawn guard red tower 3,0 2",
    "spawn spy blue thief 4,1 1",
    "spawn mule blue cart 5,1 0",
    "spawn owl green bird 8,1 0",
  ])

  expect_told(guard_appears + spy_of("blue"), spy_of("blue") + mule_appears, owl_appears)
  game
}

const mule_appears = "appear mule blue cart 5,1 0\n"
const owl_appears = "appear owl green bird 8,1 0\n"

fn spy_of(team: Str) -> Text { "appear spy {team} thief 4,1 1\n" }

fn expect_told(to_red: Str, to_blue: Str, to_green: Str) {
  expect receive("red") == to_red
  expect receive("blue") == to_blue
  expect receive("green") == to_green
}

test "a unit that's given away sees for its new team, and no longer for its old" with scenarios {
  with_broker(() => {
    _ = start_three_sides()
    play(["give spy red"])
    expect_told("give spy red\n{mule_appears}", "give spy red\ndisappear spy fog\n", "")
    play(["move spy 3,1"])
    expect_told("move spy 3,1\ndisappear mule fog\n", "", "")
  })
}

test "a give is told just to the teams that saw the unit before it" with scenarios {
  with_broker(() => {
    _ = start_three_sides()
    play(["give mule green"])
    expect_told("", "give mule green\n", "appear mule green cart 5,1 0\n")
    play(["give mule blue"])
    expect_told("", "give mule blue\n", "give mule blue\ndisappear mule fog\n")
  })
}

test "after a give, a team hears of that unit first, and then of the others" with scenarios {
  with_broker(() => {
    _ = start_three_sides()
    play(["give guard green"])
    expect_told(
      "give guard green\ndisappear guard fog\ndisappear spy fog\n",
      "",
      "appear guard green tower 3,0 2\n{spy_of("blue")}",
    )
  })
}

test "a unit that's given sees for its new team's allies, while they're allied" with scenarios {
  with_broker(() => {
    _ = start_three_sides()
    play(["ally red green"])
    expect_told(
      "ally red green\n{owl_appears}",
      "",
      "ally red green\n{guard_appears}{spy_of("blue")}",
    )
    play(["give spy green"])
    gain = "give spy green\n{mule_appears}"
    expect_told(gain, "give spy green\ndisappear spy fog\n", gain)
    play(["unally red green"])
    expect_told(
      "unally red green\ndisappear mule fog\ndisappear owl fog\n",
      "",
      "unally red green\ndisappear guard fog\n",
    )
  })
}

test "a give is refused for the first reason that applies, and nobody hears of it" with scenarios {
  with_broker(() => {
    _ = start_three_sides()
    for (line, reason) in [
      ("give nobody pink", "unknown_unit"),
      ("give spy pink", "unknown_team"),
      ("give spy blue", "same_team"),
      ("give spy", "bad_line"),
      ("give spy *", "bad_line"),
      ("give spy red now", "bad_line"),
    ] {
      expect send("host", "{line}\n") == "error {reason}\n"
    }

    expect send("red", "give spy red\n") == "error bad_line\n"
    expect_told("", "", "")
    wait(1m)
    expect receive("fan") == guard_appears + spy_of("blue") + mule_appears + owl_appears
  })
}

test "a unit that's given stays a target, and takes only its new team's orders" with scenarios {
  with_broker(() => {
    _ = start_three_sides()
    expect send("red", "order guard spy shoot\n") == "ok\n"
    play(["give spy green"])
    expect_told(
      "give spy green\n",
      "give spy green\ndisappear spy fog\n",
      spy_of("green") + mule_appears,
    )
    expect send("green", "order spy 3,1 walk\n") == "ok\n"
    expect send("blue", "order spy ? flee\n") == "error not_yours\n"
    expect_orders(["red guard spy shoot", "green spy 3,1 walk"])
  })
}

test "a team that still sees the unit it lost has its orders for it withdrawn" with scenarios {
  is_given_back = each(false, true)
  with_broker(() => {
    _ = start_three_sides()
    expect send("blue", "order mule ? rest\norder mule mule graze\norder spy mule ride\n")
      == "ok\nok\nok\n"
    play(["give mule green"])
    expect send("blue", "order mule ? rest\n") == "give mule green\nerror not_yours\n"
    if is_given_back { play(["give mule blue"]) }
    expect_orders(["blue spy mule ride"])
  })
}

test "an order that races a give of its unit is never collected after it" with scenarios {
  with_broker(() => {
    _ = start_three_sides()
    (collected, reply) = simulate(
      only: [],
      () => tasks.all(
        () => send("host", "give mule green\norders 0\n"),
        () => send("blue", "order mule ? rest\n"),
      ),
    )

    expect collected == "ok\nok\n"
    stream = reply + receive("blue")
    expect stream == "ok\ngive mule green\n" or stream == "give mule green\nerror not_yours\n"
    expect_orders([])
  })
}

test "a recap has the team that its own stream last gave a unit" with scenarios {
  with_broker(() => {
    game = start_three_sides()
    game.wait_until(10)
    play(["give spy green"])
    game.wait_until(15)
    expect game.join("late-red", red) == guard_appears + spy_of("green") + "ready\n"

    game.wait_until(35)
    others = guard_appears + mule_appears + owl_appears
    expect game.join("late-fan", :spectators) == others + spy_of("blue") + "ready\n"
    expect receive("fan") == guard_appears + spy_of("blue") + mule_appears + owl_appears
    game.expect_at(each("fan", "late-fan"), 40, "give spy green\n")

    game.wait_until(45)
    expect game.join("later-fan", :spectators) == others + spy_of("green") + "ready\n"
    expect receive("later-fan") == ""
  })
}

// ## Random games

fn host_model_game(connection: Str, map: Terrain, delay: Duration) -> Hosted {
  host_game(connection, delay.seconds(), model.teams.join(" "), model.rows_of(map).join("\n"))
}

fn play_events(connection: Str, events: [Event]) {
  if events.is_empty() { return }
  expect send(connection, events.map(model.event_line).join("")) == "ok\n".repeat(events.size)
}

// All that a follower should get on joining a game that's in this state.
fn welcome(state: Model, audience_index: Size, delay: Duration) -> Text {
  audience = audiences[audience_index]
  role = if audience is :team(team) { "team {team}" } else { "spectator {delay.seconds()}" }
  rows = model.rows_of(state.map).map(row => "row {row}\n").join("")
  recap = model.notice_lines(state.recap(audience))
  "welcome {role}\nteams red green blue\nmap 7 5\n{rows}{recap}ready\n"
}

test "every follower gets the model's lines on time, whenever it joins" (seed: u32) with scenarios {
  with_broker(() => {
    // The host sends a round of events each minute, and the spectators are two rounds behind.
    (round_count, delay) = (8, 90s)
    var rng = random.new(seed)
    map = model.random_map(edit rng)
    game = host_model_game("host", map, delay)
    var truth = Model { map }, models = List.filled(audiences.size, Model { map })
    var rounds = List<List<Event>>(), followers = List<(Text, Size)>()
    for round in 0..round_count {
      game.wait_until(round * 60)
      rounds.push(truth.random_events(edit rng, 5))
      play_events("host", rounds[round])

      for i, audience in audiences {
        due = rounds.get(if audience is :spectators { round - 2 } else { round }) else []
        var expected = ""
        for event in due {
          expected.add(model.notice_lines(models[i].apply(audience, event)))
        }

        for (name, audience_index) in followers {
          if audience_index == i { expect receive(name) == expected }
        }

        if round == round_count - 1 or rng.below(3) == 0 {
          name = "follower-{followers.size}"
          expect send(name, game.join_line(audience)) == welcome(models[i], i, delay)
          followers.push((name, i))
        }
      }
    }

    close("host")
    wait(delay)
    var last_lines = ""
    for event in rounds[round_count - 2] + rounds[round_count - 1] {
      last_lines.add(model.notice_lines(models[3].apply(:spectators, event)))
    }

    for (name, i) in followers {
      expect_last_words(
        name,
        "",
        if audiences[i] is :spectators { "{last_lines}end\n" } else { "end\n" },
      )
    }
  })
}

test "red can't tell apart two games that differ only in the fog" (seed: u32) with scenarios {
  with_broker(() => {
    var rng = random.new(seed)
    map = model.random_map(edit rng)
    var truth = Model { map }, quiet = List<Event>(), busy = List<Event>()
    for _ in 0..30 {
      busy.append(truth.random_detour(edit rng))
      event = truth.random_events(edit rng, 1)[0]
      busy.push(event)
      if truth.as_red_knows_it(event) is some(known) { quiet.push(known) }
    }

    var streams = List<Text>()
    for i, events in [quiet, busy] {
      game = host_model_game("host-{i}", map, 0s)
      var stream = send("early-{i}", game.join_line(red))
      play_events("host-{i}", events)
      stream.add(receive("early-{i}"))
      stream.add(send("late-{i}", game.join_line(red)))
      streams.push(stream)
    }

    expect streams[0] == streams[1]
  })
}

test "orders are judged, withdrawn and collected as the model says" (seed: u32) with scenarios {
  with_broker(() => {
    var rng = random.new(seed)
    map = model.random_map(edit rng)
    game = host_model_game("host", map, 0s)
    var truth = Model { map }, waiting = List<ModelOrder>()
    for team in model.teams { _ = game.join(team, :team(team)) }
    for round in 0..8 {
      var events = List<Event>()
      for _ in 0..5 {
        event = truth.random_event(edit rng)
        waiting = truth.orders_kept(event, waiting)
        _ = truth.apply(:spectators, event)
        events.push(event)
      }

      play_events("host", events)
      if round == 7 or rng.below(3) == 0 {
        collected = waiting.map(order => "order {order.team} {order.words()}\n").join("")
        expect send("host", "orders 0\n") == "{collected}ok\n"
        waiting.clear()
      }

      for _ in 0..2 {
        team = model.teams[rng.below(3)]
        expect not receive(team).contains("plan")
        orders = List.filled_by(6, _ => model.random_order(edit rng, team))
        expect send(team, orders.map(order => "order {order.words()}\n").join(""))
          == orders.map(order => truth.reply_to(order)).join("")
        waiting.append(orders.filter(order => truth.reply_to(order) == "ok\n"))
      }
    }
  })
}

// ## Followers who stop reading

// How much work it takes to answer a line ten times, once it has been answered once.
fn cost_of(connection: Str, line: Str) -> Int {
  _ = send(connection, "{line}\n")
  start = runtime.read(:test_steps) else panic("steps aren't counted")
  expect send(connection, "{line}\n".repeat(10)).count("\n") == 10
  (runtime.read(:test_steps) else panic("steps aren't counted")) - start
}

test "no line costs more once a backlog is due to followers who have stalled" with scenarios {
  (sender, line) = each(
    ("host", "move guard 3,0"),
    ("host", "move guard 3,1 3,0"),
    ("host", "remove nobody"),
    ("host", "tell blue hello"),
    ("host", "nonsense"),
    ("host", "orders 0"),
    ("blue", "order ? ? pass"),
    ("other-host", "tell * hello"),
  )

  with_broker(() => {
    _ = start_match()
    _ = host_game("other-host")

    // The long lines fill red's and the fan's buffers, and the short ones fall due behind them.
    event = "tell red {"z".repeat(1000)}"
    for _ in 0..4 { play(List.filled(40, event[..])) }
    wait(1s)
    for _ in 0..4 { play(List.filled(500, "tell red z")) }

    // In a test, editing a table costs steps for each of its rows, so both counts have that many.
    before_due = cost_of(sender, line)
    wait(31s)
    expect cost_of(sender, line) < before_due * 3 / 2
  })
}

test "a host and newcomers who come at once to a large due backlog all see it whole"
    with scenarios {
  with_broker(() => {
    game = start_match()
    close("fan")
    for _ in 0..2 { play(List.filled(400, "tell blue z")) }
    play(["remove spy"])
    wait(31s)
    _ = simulate(
      only: [],
      () => tasks.all(
        () => play(["tell * last"]),
        () => tasks.each_index(2, i => {
          expect game.join("fan-{i}", :spectators) == "{guard_appears}tell blue z\nready\n"
        }),
      ),
    )

    wait(30s)
    for i in 0..2 { expect receive("fan-{i}") == "tell * last\n" }
  })
}
