// Writes the lines that players and spectators receive.
import ./notice { Notice }
import ./requests { Setup }
import ./terrain { Terrain, Tile }
import ./world { Audience }

// The part of a game that's no secret and never changes.
pub fn greeting(audience: Audience, setup: Setup, map: Terrain) -> Text {
  role = match audience {
    :team(team) => "team {team}"
    :spectators => "spectator {setup.spectator_delay.seconds()}"
  }

  var text = "welcome {role}\nteams {setup.teams.join(" ")}\nmap {map.width} {map.height}\n"
  for row in map.walls.chunks(map.width) {
    text.add("row ")
    for is_wall in row {
      text.push(if is_wall { '#' } else { '.' })
    }

    text.push('\n')
  }

  text
}

// Each notice gets a line, except that a unit's consecutive steps share one.
pub fn of_notices(notices: [Notice]) -> Text {
  var text = ""
  for i, each in notices {
    if each is :step(name, to)
        and i > 0
        and notices[i - 1] is :step(previous, _)
        and previous == name {
      _ = text.pop()
      text.add(" {of_tile(to)}\n")
    } else {
      text.add(of_notice(each))
    }
  }

  text
}

fn of_notice(told: Notice) -> Text {
  match told {
    :appear(name, unit) => "appear {name} {unit.team} {unit.kind} {of_tile(unit.at)} {unit.range}\n"
    :step(name, to) => "move {name} {of_tile(to)}\n"
    :disappear(name, cause) => "disappear {name} {cause.name}\n"
    :effect(effect) => "effect {of_tile(effect.at)} {effect.source else "?"} {effect.label}\n"
    :alliance(a, b, true) => "ally {a} {b}\n"
    :alliance(a, b, false) => "unally {a} {b}\n"
  }
}

fn of_tile(tile: Tile) -> Text { "{tile.x},{tile.y}" }
