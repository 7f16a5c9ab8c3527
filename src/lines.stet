// Writes the lines that players and spectators receive, and the orders that hosts do.
import ./inbox { Accepted }
import ./notice { Notice }
import ./requests { Setup }
import ./terrain { Terrain, Tile }
import ./world { Audience }

// The part of a game that's no secret and never changes.
pub fn greeting(audience: Audience, setup: Setup, map: Terrain) -> Text {
  role = match audience {
    :team(team) => "team {team}"
    :spectators => "spectator {setup.spectator_delay.seconds()}"
  }

  var text = "welcome {role}\nteams {setup.teams.join(" ")}\nmap {map.width} {map.height}\n"
  for row in map.walls.chunks(map.width) {
    text.add("row ")
    for is_wall in row {
      text.push(if is_wall { '#' } else { '.' })
    }

    text.push('\n')
  }

  text
}

// Each notice gets a line, except that a unit's consecutive steps share one.
pub fn of_notices(notices: [Notice]) -> Text {
  claim result.bytes == written(notices)

  var text = ""
  for i, each in notices {
    invariant text.bytes == written(notices[..i])

    if each is :step(name, to)
        and i > 0
        and notices[i - 1] is :step(previous, _)
        and previous == name {
      _ = text.pop()
      text.add(" {of_tile(to)}\n")
    } else {
      text.add(of_notice(each))
    }
  }

  text
}

fn of_notice(told: Notice) -> Text {
  claim result.bytes == words_of(told) + ['\n']

  match told {
    :appear(name, unit) => "appear {name} {unit.team} {unit.kind} {of_tile(unit.at)} {unit.range}\n"
    :step(name, to) => "move {name} {of_tile(to)}\n"
    :disappear(name, cause) => "disappear {name} {cause.name}\n"
    :give(name, team) => "give {name} {team}\n"
    :effect(effect) => "effect {of_tile(effect.at)} {effect.source else "?"} {effect.label}\n"
    :alliance(a, b, true) => "ally {a} {b}\n"
    :alliance(a, b, false) => "unally {a} {b}\n"
    :tell(message) => "tell {message.team else "*"} {message.text}\n"
  }
}

pub fn of_order(accepted: Accepted) -> Text {
  order = accepted.order
  target = match order.target {
    :nothing => "?"
    :unit(name) => name
    :tile(tile) => of_tile(tile)
  }

  "order {accepted.team} {order.unit else "?"} {target} {order.text}\n"
}

fn of_tile(tile: Tile) -> Text { "{tile.x},{tile.y}" }

// ## The format, for claims

pub spec fn written(notices: [Notice]) -> [u8] {
  if notices.is_empty() { [] } else { without_last_newline(notices) + ['\n'] }
}

spec fn without_last_newline(notices: [Notice]) -> [u8] {
  last = notices.last() else return []
  earlier = notices[..notices.size - 1]
  if earlier.is_empty() { return words_of(last) }
  if last is :step(name, to) and earlier.last() is some(:step(previous, _)) and previous == name {
    without_last_newline(earlier) + [' '] + word_of(to)
  } else {
    without_last_newline(earlier) + ['\n'] + words_of(last)
  }
}

spec fn words_of(told: Notice) -> [u8] {
  match told {
    :appear(name, unit) => "appear "
      + name
      + " "
      + unit.team
      + " "
      + unit.kind
      + " "
      + word_of(unit.at)
      + " "
      + signed_decimal(unit.range)
    :step(name, to) => "move " + name + " " + word_of(to)
    :disappear(name, :fog) => "disappear " + name + " fog"
    :disappear(name, :removed) => "disappear " + name + " removed"
    :give(name, team) => "give " + name + " " + team
    :effect(effect) =>
      "effect " + word_of(effect.at) + " " + (effect.source else "?") + " " + effect.label
    :alliance(a, b, true) => "ally " + a + " " + b
    :alliance(a, b, false) => "unally " + a + " " + b
    :tell(message) => "tell " + (message.team else "*") + " " + message.text
  }
}

spec fn word_of(tile: Tile) -> [u8] { signed_decimal(tile.x) + "," + signed_decimal(tile.y) }
