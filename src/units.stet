// The units on a map, and which teams have eyes on each.
import ./sight { Range }
import ./terrain { Terrain, Tile }

pub data Unit { team: Text, kind: Text, at: Tile, range: Range }

// For each team, how many of its own units see a certain unit. With these counts, a step costs a
// few lines of sight for each unit, and not one for each pair of units.
type Watchers = Map<Text, Int>

pub type Units {
  pub readonly map: Terrain,
  pub readonly by_name: Map<Text, Unit> = Map(),
  watchers: Map<Text, Watchers> = Map(),
}
  claim every _, unit in @by_name { @map.has(unit.at) }
  // The counts are never stale.
  claim every name, unit in @by_name {
    @watchers.get(name) is some(counts) and are_right(counts, @map, @by_name, unit.at)
  }

spec fn watches(map: Terrain, unit: Unit, team: Str, tile: Tile) -> Bool {
  unit.team == team and sight.is_in_sight(map, unit.at, unit.range, tile)
}

spec fn are_right(counts: Watchers, map: Terrain, units: Map<Text, Unit>, tile: Tile) -> Bool {
  every team: Text {
    (counts.get(team) else 0) == units.values().count(unit => watches(map, unit, team, tile))
  }
}

// Whether a unit of one of these teams has the tile in sight.
pub spec fn Units.is_in_sight_of(self, teams: Set<Text>, tile: Tile) -> Bool {
  any_sees(@map, @by_name, teams, tile)
}

spec fn any_sees(map: Terrain, units: Map<Text, Unit>, teams: Set<Text>, tile: Tile) -> Bool {
  any unit in units.values() {
    teams.has(unit.team) and sight.is_in_sight(map, unit.at, unit.range, tile)
  }
}

// The unit with this name, if it's in sight of these teams.
pub spec fn Units.in_sight_of(self, teams: Set<Text>, name: Str) -> Unit? {
  if @by_name.get(name) is some(unit) and @is_in_sight_of(teams, unit.at) { unit } else { none }
}

pub fn Units.new(take map: Terrain) -> Units { Units { map } }

pub fn Units.sees_tile(self, teams: Set<Text>, tile: Tile) -> Bool {
  proved require @map.has(tile)
  claim result == @is_in_sight_of(teams, tile)

  @by_name.any((_, unit) => teams.has(unit.team) and sight.sees(@map, unit.at, unit.range, tile))
}

pub fn Units.sees_unit(self, teams: Set<Text>, name: Str) -> Bool {
  claim result == (@in_sight_of(teams, name) is not none)

  unit = @by_name.get(name) else return false
  proof counts_tell_who_sees(@watchers[name], @map, @by_name, teams, unit.at)
  has_watcher(@watchers[name], teams)
}

fn has_watcher(counts: Watchers, teams: Set<Text>) -> Bool {
  claim result == any team in teams { (counts.get(team) else 0) > 0 }

  counts.any((team, count) => count > 0 and teams.has(team))
}

fn count_watchers(map: Terrain, units: Map<Text, Unit>, tile: Tile) -> Watchers {
  proved require map.has(tile), every _, unit in units { map.has(unit.at) }
  claim are_right(result, map, units, tile)

  var counts: Watchers = Map()
  for i in 0..units.size {
    invariant every team: Text {
      (counts.get(team) else 0) == units.values()[..i].count(each => watches(map, each, team, tile))
    }

    unit = units.value_at(i)
    if sight.sees(map, unit.at, unit.range, tile) { counts.increment(unit.team) }
  }

  counts
}

// Adds or replaces a unit, or removes it if `after` is none. Returns the other units that it has
// begun or ceased to see.
pub fn Units.put(edit self, name: Str, after: Unit?) -> List<Text> {
  proved require if after is some(unit) { @map.has(unit.at) }
  claim identical(@map, old @map)
  claim @by_name.get(name) == after
  claim @by_name.size == old @by_name.size + Int(after is not none) - Int((old @by_name).has(name))
  claim every other: Text {
    other == name or @by_name.get(other) == (old @by_name).get(other)
  }

  claim every each in result {
    each != name and @by_name.has(each) and result.count_of(each) == 1
  }

  claim every other: Text {
    every teams: Set<Text> {
      other == name
        or result.has(other)
        or @in_sight_of(teams, other) == (old self).in_sight_of(teams, other)
    }
  }

  before = if after is some(unit) { @by_name.put(name, unit) } else { @by_name.swap_remove(name) }
  var affected = List<Text>()
  for other, target in @by_name {
    invariant every each, unit in @by_name {
      each == name
        or (@watchers.get(each) is some(counts)
          and are_right(
            counts,
            @map,
            if _rest.has(each) { old @by_name } else { @by_name },
            unit.at,
          )
          and (affected.has(each) or are_right(counts, @map, old @by_name, unit.at)))
    }

    invariant every each in affected {
      each != name and @by_name.has(each) and not _rest.has(each) and affected.count_of(each) == 1
    }

    lost = watching_team(@map, before, target.at)
    gained = watching_team(@map, after, target.at)
    if lost == gained or other == name { continue }
    edit counts = @watchers[other]
    if lost is some(team) { counts.get_or_insert(team, 0) -= 1 }
    if gained is some(team) { counts.increment(team) }
    affected.push(other)
  }

  if after is some(unit) {
    @watchers[name] = count_watchers(@map, @by_name, unit.at)
  } else {
    @watchers.swap_remove(name)
  }

  prove every other, target in @by_name {
    if other != name and not affected.has(other) {
      looks_same(@map, old @by_name, @by_name, target.at)
    }
  } by {
    same_counts_look_same(@watchers[other], @map, old @by_name, @by_name, target.at)
  }

  affected
}

// The unit's team, if there's a unit and it sees the tile.
fn watching_team(map: Terrain, watcher: Unit?, tile: Tile) -> Str? {
  proved require map.has(tile), if watcher is some(unit) { map.has(unit.at) }

  if watcher is some(unit) and sight.sees(map, unit.at, unit.range, tile) {
    unit.team
  } else {
    none
  }
}

// ## Lemmas

proof fn counts_tell_who_sees(
  counts: Watchers,
  map: Terrain,
  units: Map<Text, Unit>,
  teams: Set<Text>,
  tile: Tile,
) {
  require are_right(counts, map, units, tile)
  claim any_sees(map, units, teams, tile) == any team in teams { (counts.get(team) else 0) > 0 }
}

spec fn looks_same(map: Terrain, a: Map<Text, Unit>, b: Map<Text, Unit>, tile: Tile) -> Bool {
  every teams: Set<Text> {
    any_sees(map, a, teams, tile) == any_sees(map, b, teams, tile)
  }
}

proof fn same_counts_look_same(
  counts: Watchers,
  map: Terrain,
  a: Map<Text, Unit>,
  b: Map<Text, Unit>,
  tile: Tile,
) {
  claim if are_right(counts, map, a, tile) and are_right(counts, map, b, tile) {
    looks_same(map, a, b, tile)
  }
}
