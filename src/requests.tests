test "an opening hosts or joins a game" {
  expect parse_opening("host 256 1 red blue")
    == :host(Setup { width: 256, height: 1, teams: ["red", "blue"] })
  expect parse_opening("join abc") == :join("abc")
}

test "a map's sides are from 1 to 256" {
  sides = each("0 5", "5 0", "257 5", "5 257", "-1 5", "5 99999999999999999999")
  expect parse_opening("host {sides} red") is none
}

test "a game has 1 to 16 teams, with different, plain names" {
  teams = List.filled_by(17, i => "team-{i}")
  expect parse_opening("host 5 5 {teams[..16].join(" ")}") is not none
  expect parse_opening("host 5 5 {teams.join(" ")}") is none
  expect parse_opening("host 5 5 {"a".repeat(40)}") is not none
  expect parse_opening("host 5 5 {"a".repeat(41)}") is none
  expect parse_opening("host 5 5 {each("", "red red", "?", "röd")}") is none
}

test "a row has a floor or a wall for each column" {
  expect parse_row(".#.", 3) == [false, true, false]
  expect parse_row(each("", "..", "....", ".x.").bytes, 3) is none
}
