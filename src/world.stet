// The whole truth about a game, and how much of it each audience may know.
import ./board { Board }
import ./terrain { Terrain, Tile }
import ./units { Unit, Units }

pub type Audience = team(Text) | spectators

pub type World {
  pub readonly units: Units,
  friends: Map<Text, Set<Text>>,  // for each team, itself and its allies
  pub readonly board: ProofOnly<Board>,
}
  // The world is the one that the rules describe.
  claim identical(@units.map, @board.map) and @units.by_name.size == @board.units.size()
  claim every name: Text { @units.by_name.get(name) == @board.units.get(name) }
  claim every team: Text { @friends.has(team) == @board.teams.has(team) }
  claim every team: Text {
    every other: Text {
      (@friends.get(team) is some(friends) and friends.has(other))
        == @board.has_sight_of(team, other)
    }
  }

// Whether `team` sees through the units of `other`.
pub spec fn World.has_sight_of(self, team: Str, other: Str) -> Bool {
  @friends.get(team) is some(friends) and friends.has(other)
}

pub spec fn World.is_visible(self, audience: Audience, tile: Tile) -> Bool {
  match audience {
    :spectators => true
    :team(team) => @friends.get(team) is some(friends) and @units.is_in_sight_of(friends, tile)
  }
}

// Where the unit is, if it exists and the audience can see it.
pub spec fn World.visible_position(self, audience: Audience, name: Str) -> Tile? {
  unit = @units.by_name.get(name) else return none
  if @is_visible(audience, unit.at) { unit.at } else { none }
}

// What the world works out from its counts is what the rules say can be seen.
pub proof fn sight_is_the_boards(truth: World, audience: Audience) {
  claim every tile: Tile {
    truth.is_visible(audience, tile) == truth.board.sees(audience, tile)
  }

  claim every name: Text {
    truth.visible_position(audience, name) == truth.board.scene(audience).get(name)?.at
  }
}

pub fn World.new(take map: Terrain, teams: [Text]) -> World {
  claim identical(result.board, board.empty(map, teams))
  claim result.units.by_name.is_empty()
  claim every team: Text {
    every other: Text {
      result.has_sight_of(team, other) == (teams.has(team) and other == team)
    }
  }

  var friends = Map<Text, Set<Text>>()
  for i, team in teams {
    invariant every each: Text { friends.has(each) == teams[..i].has(each) }
    invariant every each, own in friends {
      every other: Text { own.has(other) == (other == each) }
    }

    friends[team] = Set.of([team])
  }

  World { board: proof_only(board.empty(map, teams)), units: Units(map), friends }
}

pub fn World.has_team(self, team: Str) -> Bool { @friends.has(team) }

pub fn World.are_allies(self, a: Str, b: Str) -> Bool {
  a != b and @friends.get(a) is some(friends) and friends.has(b)
}

pub fn World.sees_tile(self, audience: Audience, tile: Tile) -> Bool {
  proved require @board.has_audience(audience), @board.has_tile(tile)
  claim result == @is_visible(audience, tile)

  match audience {
    :spectators => true
    :team(team) => @units.sees_tile(@friends[team], tile)
  }
}

pub fn World.seen_unit(self, audience: Audience, name: Str) -> read Unit? {
  proved require @board.has_audience(audience)
  claim result?.at == @visible_position(audience, name)
  claim result is none or result == @units.by_name.get(name)

  if audience is :team(team) and not @units.sees_unit(@friends[team], name) { return none }
  @units.by_name.get(name)
}

// Adds or replaces a unit, or removes it if `after` is none. Returns the other units that may have
// entered or left someone's sight.
pub fn World.put(edit self, name: Str, after: Unit?) -> List<Text> {
  proved require if after is some(unit) { @board.has_tile(unit.at) }
  claim identical(@board, (old @board).with_unit(name, after))
  claim @units.by_name.get(name) == after
  claim identical(@friends, old @friends)
  claim every each in result {
    each != name and @units.by_name.has(each) and result.count_of(each) == 1
  }

  claim every audience: Audience {
    every other: Text {
      other == name
        or result.has(other)
        or @visible_position(audience, other) == (old self).visible_position(audience, other)
    }
  }

  @board = proof_only(@board.with_unit(name, after))
  @units.put(name, after)
}

pub fn World.set_alliance(edit self, a: Str, b: Str, are_allied: Bool) {
  require a != b
  proved require @has_team(a), @has_team(b)
  claim identical(@board, (old @board).with_alliance(a, b, are_allied))

  // Sight is shared or withdrawn both ways, and no other pair of teams is affected.
  claim every team: Text {
    every other: Text {
      is_the_pair = (team == a and other == b) or (team == b and other == a)
      @has_sight_of(team, other)
        == if is_the_pair { are_allied } else { (old self).has_sight_of(team, other) }
    }
  }

  @board = proof_only(@board.with_alliance(a, b, are_allied))
  if are_allied {
    @friends[a].add(b)
    @friends[b].add(a)
  } else {
    @friends[a].swap_remove(b)
    @friends[b].swap_remove(a)
  }
}
