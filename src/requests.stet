// Reads the lines that clients send. Every number's range and every name's spelling is checked
// here.
import ./game { Event }
import ./inbox { Order, Target }
import ./notice { Effect, Message }
import ./sight { Range }
import ./terrain { Coordinate, Side, Tile }
import ./units { Unit }

pub const max_line_size = 1024
const max_teams = 16
const max_name_size = 40
const max_steps = 64
const unicode_line_breaks: [Str] = ["\u{85}", "\u{2028}", "\u{2029}"]

type DelaySeconds = Int where 0 <= it <= 24 * 60 * 60
type WaitSeconds = Int where 0 <= it <= 60 * 60

pub data Setup { width: Side, height: Side, spectator_delay: Duration, teams: List<Text> }

// A connection's first line, which says what it's for.
pub type Opening = host(Setup) | join(token: Text)

pub fn parse_opening(line: [u8]) -> Opening? {
  words = (try line.utf8()).words().list()
  match words {
    ["host", width, height, delay, ..] => :host(Setup {
      width: try Side.of(try width.parse_digits(10)),
      height: try Side.of(try height.parse_digits(10)),
      spectator_delay: Duration.from_seconds(try DelaySeconds.of(try delay.parse_digits(10))),
      teams: try parse_teams(words[4..]),
    })
    ["join", token] => :join(token)
    else => none
  }
}

// Returns whether each tile of the row is a wall.
pub fn parse_row(line: [u8], width: Side) -> List<Bool>? {
  if line.size != width or not line.all(tile => tile is '.' | '#') { return none }
  line.map(tile => tile == '#')
}

// With a control character, such as CR, or one of Unicode's line breaks, part of a label could pass
// for a line of its own.
fn as_one_line(line: [u8]) -> Str? {
  text = try line.utf8()
  if line.any(byte => byte < ' ') { return none }
  if not line.is_ascii() and unicode_line_breaks.any(each => text.contains(each)) { return none }
  text
}

pub fn parse_event(line: [u8]) -> Event? {
  text = try as_one_line(line)
  words = text.words().list()
  match words {
    ["spawn", name, team, kind, at, range] => :spawn(try parse_name(name), Unit {
      team: try parse_name(team),
      kind: try parse_name(kind),
      at: try parse_tile(at),
      range: try Range.of(try range.parse_digits(10)),
    })
    ["move", name, _, ..] => :move(try parse_name(name), try parse_path(words[2..]))
    ["remove", name] => :remove(try parse_name(name))
    ["give", name, team] => :give(try parse_name(name), try parse_name(team))
    ["effect", at, source, _, ..] => :effect(Effect {
      at: try parse_tile(at),
      source: if source == "?" { none } else { try parse_name(source) },
      label: after_words(text, 3),
    })
    ["ally", a, b] => :alliance(try parse_name(a), try parse_name(b), true)
    ["unally", a, b] => :alliance(try parse_name(a), try parse_name(b), false)
    ["tell", team, _, ..] => :tell(Message {
      team: if team == "*" { none } else { try parse_name(team) },
      text: after_words(text, 2),
    })
    else => none
  }
}

// Returns how long the host will wait for an order.
pub fn parse_orders_request(line: [u8]) -> Duration? {
  seconds = try line.trim_chars(" ").strip_prefix("orders ")
  Duration.from_seconds(try WaitSeconds.of(try seconds.trim_chars(" ").parse_digits(10)))
}

pub fn parse_order(line: [u8]) -> Order? {
  text = try as_one_line(line)
  ["order", unit, target, _, ..] = text.words().list() else return none
  Order {
    unit: if unit == "?" { none } else { try parse_name(unit) },
    target: try parse_target(target),
    text: after_words(text, 3),
  }
}

fn parse_target(word: Str) -> Target? {
  if word == "?" { return :nothing }
  if word.has(',') { :tile(try parse_tile(word)) } else { :unit(try parse_name(word)) }
}

fn after_words(text: Str, count: Size) -> Str {
  var rest = text.trim()
  for _ in 0..count { rest = rest[rest.find_or_end(' ')..].trim_start() }
  rest
}

fn parse_path(words: [Str]) -> List<Tile>? {
  if words.size > max_steps { return none }
  var path = List<Tile>()
  for word in words { path.push(try parse_tile(word)) }
  path
}

fn parse_tile(word: Str) -> Tile? {
  (x, y) = word.cut(',')
  Tile {
    x: try Coordinate.of(try x.parse_digits(10)),
    y: try Coordinate.of(try y?.parse_digits(10)),
  }
}

fn parse_teams(words: [Str]) -> List<Text>? {
  if words.is_empty() or words.size > max_teams { return none }
  var teams = List<Text>()
  for word in words {
    team = try parse_name(word)
    if teams.has(team) { return none }
    teams.push(team)
  }

  teams
}

fn parse_name(word: Str) -> Text? {
  is_plain = word.bytes.all(byte => byte.is_letter() or byte.is_digit() or byte is '_' | '-')
  if is_plain and 1 <= word.size <= max_name_size { word } else { none }
}
