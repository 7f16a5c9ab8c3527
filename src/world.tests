import ./helpers { map_of, scout, tile }

// Each team has one unit, which sees only its own tile.
fn three_loners() -> World {
  teams: List<Text> = ["red", "green", "blue"]
  var world = World(map_of("..."), teams)
  for x, team in teams { _ = world.put("{team}-1", scout(team, x, 0, 0)) }
  world
}

fn World.seen_by(self, audience: Audience) -> List<Text> {
  @units.by_name.keys().filter(name => @seen_unit(audience, name) is not none)
}

test "a team sees its own units, and spectators see all" {
  world = three_loners()
  expect world.seen_by(:team("red")) == ["red-1"]
  expect world.seen_by(:spectators) == ["red-1", "green-1", "blue-1"]
}

test "allies share sight, but an ally's ally doesn't" {
  var world = three_loners()
  world.set_alliance("red", "green", true)
  world.set_alliance("blue", "green", true)
  expect world.seen_by(:team("red")) == ["red-1", "green-1"]
  expect world.seen_by(:team("green")) == ["red-1", "green-1", "blue-1"]
  expect world.sees_tile(:team("red"), tile(1, 0)) and not world.sees_tile(:team("red"), tile(2, 0))
}

test "an alliance ends for both teams, whichever is named first" {
  var world = three_loners()
  world.set_alliance("red", "green", true)
  world.set_alliance("green", "red", false)
  expect world.seen_by(:team("red")) == ["red-1"]
  expect world.seen_by(:team("green")) == ["green-1"]
}
