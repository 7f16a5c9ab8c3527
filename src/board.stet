// The rules of a game, written for claims alone: which events make sense, what each does, and who
// sees what. It calls none of the code that it checks.
import ./game { Event }
import ./sight
import ./terrain { Terrain, Tile }
import ./units { Unit }
import ./world { Audience }

// `allies` has each alliance both ways around.
pub spec data Board {
  map: Terrain,
  teams: SpecSet<Text>,
  units: SpecMap<Text, Unit>,
  allies: SpecSet<(Text, Text)>,
}

pub spec fn empty(map: Terrain, teams: [Text]) -> Board {
  Board {
    map,
    teams: SpecSet.of(teams),
    units: SpecMap<Text, Unit>(),
    allies: SpecSet<(Text, Text)>(),
  }
}

// Whether `team` sees through the units of `other`.
pub spec fn Board.has_sight_of(self, team: Text, other: Text) -> Bool {
  (team == other and @teams.has(team)) or @allies.has((team, other))
}

pub spec fn Board.has_tile(self, tile: Tile) -> Bool {
  tile.x < @map.width and tile.y < @map.height
}

pub spec fn Board.has_audience(self, audience: Audience) -> Bool {
  if audience is :team(team) { @teams.has(team) } else { true }
}

pub spec fn Board.sees(self, audience: Audience, tile: Tile) -> Bool {
  :team(team) = audience else return true
  any name: Text {
    @units.get(name) is some(eye)
      and @has_sight_of(team, eye.team)
      and sight.is_in_sight(@map, eye.at, eye.range, tile)
  }
}

// The units in the audience's sight.
pub spec fn Board.scene(self, audience: Audience) -> SpecMap<Text, Unit> {
  claim every name: Text {
    result.get(name)
      == if @units.get(name) is some(unit) and @sees(audience, unit.at) { unit } else { none }
  }

  @units.filter((_, unit) => @sees(audience, unit.at))
}

// ## Events

pub spec fn Board.accepts(self, event: Event) -> Bool {
  match event {
    :spawn(name, unit) =>
      not @units.has(name) and @units.size() < 1000 and @teams.has(unit.team) and @has_tile(unit.at)
    :move(name, path) => @units.has(name) and every tile in path { @has_tile(tile) }
    :remove(name) => @units.has(name)
    :give(name, team) => @units.get(name) is some(unit) and @teams.has(team) and unit.team != team
    :effect(effect) => @has_tile(effect.at)
      and if effect.source is some(name) { @units.has(name) } else { true }
    :alliance(a, b, are_allied) =>
      a != b and @teams.has(a) and @teams.has(b) and @allies.has((a, b)) != are_allied
    :tell(message) => if message.team is some(team) { @teams.has(team) } else { true }
  }
}

pub spec fn Board.after(self, event: Event) -> Board {
  match event {
    :spawn(name, unit) => @with_unit(name, unit)
    :move(name, path) => @walked(name, path)
    :remove(name) => @with_unit(name, none)
    :give(name, team) => @with_owner(name, team)
    :effect(_) | :tell(_) => self
    :alliance(a, b, are_allied) => @with_alliance(a, b, are_allied)
  }
}

pub spec fn Board.with_unit(self, name: Text, unit: Unit?) -> Board {
  Board {
    ..self,
    units: if unit is some(it) { @units.with_entry(name, it) } else { @units.without(name) },
  }
}

// The unit stands on each tile in turn, and nothing else about it changes.
pub spec fn Board.walked(self, name: Text, path: [Tile]) -> Board {
  at = path.last() else return self
  before = @walked(name, path[..path.size - 1])
  unit = before.units.get(name) else return before
  before.with_unit(name, Unit { ..unit, at })
}

// The unit keeps its name, kind, tile and range.
spec fn Board.with_owner(self, name: Text, team: Text) -> Board {
  unit = @units.get(name) else return self
  @with_unit(name, Unit { ..unit, team })
}

pub spec fn Board.with_alliance(self, a: Text, b: Text, are_allied: Bool) -> Board {
  allies = if are_allied {
    @allies.with_key((a, b)).with_key((b, a))
  } else {
    @allies.without((a, b)).without((b, a))
  }

  Board { ..self, allies }
}
