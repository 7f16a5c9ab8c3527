// Reads the lines that clients send. Every number's range and every name's spelling is checked
// here.
import ./terrain { Side }

pub const max_line_size = 1024
const max_teams = 16
const max_name_size = 40

pub data Setup { width: Side, height: Side, teams: List<Text> }

// A connection's first line, which says what it's for.
pub type Opening = host(Setup) | join(token: Text)

pub fn parse_opening(line: [u8]) -> Opening? {
  words = (try line.utf8()).words().list()
  match words {
    ["host", width, height, ..] => :host(Setup {
      width: try Side.of(try width.parse_digits(10)),
      height: try Side.of(try height.parse_digits(10)),
      teams: try parse_teams(words[3..]),
    })
    ["join", token] => :join(token)
    else => none
  }
}

// Returns whether each tile of the row is a wall.
pub fn parse_row(line: [u8], width: Side) -> List<Bool>? {
  if line.size != width or not line.all(tile => tile is '.' | '#') { return none }
  line.map(tile => tile == '#')
}

fn parse_teams(words: [Str]) -> List<Text>? {
  if words.is_empty() or words.size > max_teams { return none }
  var teams = List<Text>()
  for word in words {
    team = try parse_name(word)
    if teams.has(team) { return none }
    teams.push(team)
  }

  teams
}

fn parse_name(word: Str) -> Text? {
  is_plain = word.bytes.all(byte => byte.is_letter() or byte.is_digit() or byte is '_' | '-')
  if is_plain and 1 <= word.size <= max_name_size { word } else { none }
}
