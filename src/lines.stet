// Writes the lines that players and spectators receive.
import ./terrain { Terrain }

// The part of a game that's no secret and never changes.
pub fn greeting(team: Str, teams: [Text], map: Terrain) -> Text {
  var text = "welcome team {team}\nteams {teams.join(" ")}\nmap {map.width} {map.height}\n"
  for row in map.walls.chunks(map.width) {
    text.add("row ")
    for is_wall in row {
      text.push(if is_wall { '#' } else { '.' })
    }

    text.push('\n')
  }

  text
}
