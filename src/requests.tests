import ./helpers { scout, tile }

test "an opening hosts or joins a game" {
  expect parse_opening("host 256 1 30 red blue")
    == :host(Setup { width: 256, height: 1, spectator_delay: 30s, teams: ["red", "blue"] })
  expect parse_opening("join abc") == :join("abc")
}

test "a map's sides are from 1 to 256" {
  sides = each("0 5", "5 0", "257 5", "5 257", "-1 5", "5 99999999999999999999")
  expect parse_opening("host {sides} 0 red") is none
}

test "the spectators' delay is at most a day" {
  expect parse_opening("host 5 5 86400 red") is not none
  expect parse_opening("host 5 5 {each("86401", "-1", "1.5")} red") is none
}

test "a game has 1 to 16 teams, with different, plain names" {
  teams = List.filled_by(17, i => "team-{i}")
  expect parse_opening("host 5 5 0 {teams[..16].join(" ")}") is not none
  expect parse_opening("host 5 5 0 {teams.join(" ")}") is none
  expect parse_opening("host 5 5 0 {"a".repeat(40)}") is not none
  expect parse_opening("host 5 5 0 {"a".repeat(41)}") is none
  expect parse_opening("host 5 5 0 {each("", "red red", "?", "röd")}") is none
}

test "a row has a floor or a wall for each column" {
  expect parse_row(".#.", 3) == [false, true, false]
  expect parse_row(each("", "..", "....", ".x.").bytes, 3) is none
}

test "each event is read" {
  expect parse_event("spawn a red scout 0,255 400") == :spawn("a", scout("red", 0, 255, 400))
  expect parse_event(" move  a 1,2 2,2 ") == :move("a", [tile(1, 2), tile(2, 2)])
  expect parse_event("remove a") == :remove("a")
  expect parse_event("give a red") == :give("a", "red")
  expect parse_event("ally red blue") == :alliance("red", "blue", true)
  expect parse_event("unally red blue") == :alliance("red", "blue", false)
}

test "an effect's label is the rest of its line" {
  expect parse_event("effect  1,2 a  hit  for 3 ⚔ ")
    == :effect(Effect { at: tile(1, 2), source: "a", label: "hit  for 3 ⚔" })
  expect parse_event("effect 1,2 ? rain")
    == :effect(Effect { at: tile(1, 2), source: none, label: "rain" })
}

test "a tell is for one team or for all, and its text is like a label" {
  expect parse_event("tell  red  gold  40 ") == :tell(Message { team: "red", text: "gold  40" })
  expect parse_event("tell * turn 1") == :tell(Message { team: none, text: "turn 1" })
  expect parse_event("tell {each("red", "* ", "? hi", "red a\tb", "* a\u{2029}b")}") is none
}

test "a malformed event isn't read" {
  expect parse_event("move a {each("", "1", "1,", ",1", "1,2,3", "-1,0", "256,0", "1,1 x")}")
    is none
  expect parse_event("spawn {each("a red scout 0,0 401", "? red scout 0,0 1", "a red")}") is none
  expect parse_event("effect 1,2 {each("a", "a hit\rend")}") is none
  expect parse_event(concat(["effect 1,2 a ", [0xff]])) is none
}

test "a label can't hold a line break, but may hold the characters beside them" {
  line_break = each("\u{85}", "\u{2028}", "\u{2029}")
  expect parse_event("effect 1,2 ? hit{line_break}{each("", "end")}") is none
  expect parse_event("effect 1,2 ? café Å … \u{84}\u{86}\u{2027}\u{202a}") is not none
}

test "a move has at most 64 steps" {
  expect parse_event("move a{" 1,1".repeat(64)}") is not none
  expect parse_event("move a{" 1,1".repeat(65)}") is none
}

test "an order is read" {
  expect parse_order(" order  a  b  hit  hard ")
    == Order { unit: "a", target: :unit("b"), text: "hit  hard" }
  expect parse_order("order a 255,0 go")
    == Order { unit: "a", target: :tile(tile(255, 0)), text: "go" }
  expect parse_order("order ? ? café") == Order { unit: none, target: :nothing, text: "café" }
}

test "a malformed order isn't read" {
  expect parse_order(each("", "order a ? ", "orders a ? go", "order 1,1 ? go").bytes) is none
  expect parse_order("order a {each("256,0", "1,", "1,2,3", "*")} go") is none
  expect parse_order("order ? ? a{each("\r", "\u{85}", "\u{2028}", "\u{2029}")}b") is none
}

test "a host may wait up to an hour for orders" {
  expect parse_orders_request("orders 0") == 0s
  expect parse_orders_request(" orders  3600 ") == 1h
  expect parse_orders_request("orders{each("", " ", "1", " 3601", " -1", " 1.5", " 1 2", " 1\t")}")
    is none
}

test "no line makes a parser panic" (rest: List<u8>) {
  line =
    concat([each("host 1 1 ", "spawn ", "move a ", "effect 1,1 ", "effect 1,1 ? ").bytes, rest])
  _ = parse_opening(line)
  _ = parse_event(line)
  _ = parse_order(concat(["order ? ", rest]))
}
