// What the tests in scenes/ share. Each runs the real main on a simulated network and clock.
import server/scenarios { checkpoint, wait, write_bytes }
import ./world { Audience }

pub fn with_broker(scenario: fn()) {
  scenarios.run(main, settings: ["--listen", "127.0.0.1:8090"], scenario)
}

// Sends text on the named connection, which stays open, and returns what arrives within a second.
pub fn send(connection: Str, text: Str) -> Text {
  write_bytes(connection, text, 1s).bytes().utf8_lossy()
}

pub fn receive(connection: Str) -> Text { send(connection, "") }

pub fn expect_last_words(connection: Str, text: Str, expected: Str) {
  reply = write_bytes(connection, text, 1s)
  expect reply.bytes().utf8_lossy() == expected
  expect reply.is_closed()
}

pub const red: Audience = :team("red")
pub const blue: Audience = :team("blue")
pub const green: Audience = :team("green")

const two_rooms = "....#....\n.........\n....#...."  // with a door at 4,1

// A game that was opened at `start_ms`. Every follower is sent `map_lines` after its welcome.
pub data Hosted { tokens: Map<Audience, Text>, delay: Int, map_lines: Text, start_ms: Int }

// Spectators are `delay` seconds behind.
pub fn host_game(
  connection: Str = "host",
  delay: Int = 90,
  teams: Str = "red blue",
  map: Str = two_rooms,
) -> Hosted {
  rows = map.lines()
  size = "{rows[0].size} {rows.size}"
  reply = send(connection, "host {size} {delay} {teams}\n{map}\n")
  lines = reply.lines()
  listed = teams.words().map(team => Audience.team(team)) + [Audience.spectators]
  expect lines.size == listed.size + 1 and lines.last() == "ok"

  var tokens = Map<Audience, Text>()
  for i, audience in listed {
    label = if audience is :team(team) { "team {team} " } else { "spectators " }
    tokens[audience] = lines[i].strip_prefix(label) else panic("the game didn't open")
  }

  map_lines = "teams {teams}\nmap {size}\n" + rows.map(row => "row {row}\n").join("")
  Hosted { tokens, delay, map_lines, start_ms: checkpoint().at }
}

pub fn Hosted.join_line(self, audience: Audience) -> Text { "join {@tokens[audience]}\n" }

// Checks the greeting, and returns what follows the map.
pub fn Hosted.join(self, connection: Str, audience: Audience) -> Text {
  role = if audience is :team(team) { "team {team}" } else { "spectator {@delay}" }
  reply = send(connection, @join_line(audience))
  reply.strip_prefix("welcome {role}\n{@map_lines}") else panic("the greeting was {reply}")
}

pub fn Hosted.wait_until(self, second: Int) {
  wait(Duration.from_ms(@start_ms + second * 1000 - checkpoint().at))
}

// Expects `expected` to be the next thing that arrives, at the start of that second.
pub fn Hosted.expect_at(self, connection: Str, second: Int, expected: Str) {
  expect_arrival(connection, @start_ms + second * 1000, expected)
}

// Expects `expected` to be the next thing that arrives, at that time.
pub fn expect_arrival(connection: Str, due_at_ms: Int, expected: Str) {
  reply = write_bytes(connection, "", 10m)
  expect reply.bytes().utf8_lossy() == expected

  // A read waits for more.
  arrived_at_ms = checkpoint().at - if reply.is_closed() { 0 } else { 100 }
  expect 0 <= arrived_at_ms - due_at_ms < 100
}

// Sends events that should all be accepted.
pub fn play(events: [Str], connection: Str = "host") {
  expect send(connection, "{events.join("\n")}\n") == "ok\n".repeat(events.size)
}

// Sends orders that should all be accepted.
pub fn send_orders(connection: Str, orders: [Str]) {
  expect send(connection, orders.map(order => "order {order}\n").join(""))
    == "ok\n".repeat(orders.size)
}

pub fn expect_orders(orders: [Str]) {
  expect send("host", "orders 0\n") == orders.map(order => "order {order}\n").join("") + "ok\n"
}

// ## Games that many scenes start from

// Red's guard in the west room sees the door, and none of the east room, where blue's spy is.
pub fn start_guard_and_spy() -> Hosted {
  game = host_game()
  expect game.join("red", red) == "ready\n"
  expect game.join("blue", blue) == "ready\n"
  play(["spawn guard red tower 3,0 2", "spawn spy blue thief 5,0 0"])
  expect receive("red") == "appear guard red tower 3,0 2\n"
  expect receive("blue") == "appear spy blue thief 5,0 0\n"
  game
}

// Neither unit sees the other. The spectator is 30 seconds behind, and has been told nothing yet.
pub fn start_match() -> Hosted {
  game = host_game(delay: 30)
  play(["spawn guard red tower 3,0 2", "spawn spy blue thief 5,0 1"])
  expect game.join("red", red) == "{guard_appears}ready\n"
  expect game.join("blue", blue) == "{spy_appears}ready\n"
  expect game.join("fan", :spectators) == "ready\n"
  game
}

pub const guard_appears = "appear guard red tower 3,0 2\n"
pub const spy_appears = "appear spy blue thief 5,0 1\n"
