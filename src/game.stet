// Applies a host's events to the world, and trims each one for each audience.
import ./board
import ./inbox { Order }
import ./notice { Effect, Message, Notice }
import ./report
import ./sight
import ./terrain { Terrain, Tile }
import ./units { Unit }
import ./view { View }
import ./world { Audience, World }

const max_units = 1000

pub type Event =
  | spawn(name: Text, unit: Unit)
  | move(name: Text, path: List<Tile>)
  | remove(name: Text)
  | give(name: Text, team: Text)
  | effect(Effect)
  | alliance(a: Text, b: Text, are_allied: Bool)
  | tell(Message)

pub type Refusal =
  | unknown_team
  | unknown_unit
  | unit_exists
  | too_many_units
  | off_map
  | same_team
  | already_allied
  | not_allied

pub type Game { pub readonly truth: World, pub readonly views: List<View> }
  // Between events, each stream shows exactly the units that its audience can see, where they are.
  claim every each in @views { each.is_current(@truth) }
  claim every each in @views { each.has_right_teams(@truth) }
  claim every each in @views { @truth.board.has_audience(each.audience) }

// The views are in the order of `teams`, and then comes the spectators'.
pub fn Game.new(take map: Terrain, teams: [Text]) -> Game {
  claim identical(result.truth.board, board.empty(map, teams))
  claim result.views.size == teams.size + 1 and result.views[teams.size].audience is :spectators
  claim every i, team in teams { result.views[i].audience == :team(team) }

  audiences = teams.map(team => Audience.team(team)) + [Audience.spectators]
  Game { truth: World(map, teams), views: audiences.map(audience => View(audience)) }
}

// Fails just as `apply` would.
pub fn Game.check(self, event: Event) {
  claim succeeds == @truth.board.accepts(event)

  if refusal(@truth, event) is some(reason) { fail reason }
}

pub fn Game.apply(edit self, event: Event) {
  // An event is carried out as the host asked if it makes sense, and otherwise changes nothing.
  claim succeeds == (old @truth.board).accepts(event)
  claim if succeeds { identical(@truth.board, (old @truth.board).after(event)) }
  claim if fails { identical(self, old self) }
  claim never panics

  // Each audience is told all that it should be, step by step, and nothing else.
  claim @views.size == old @views.size
  claim if succeeds {
    every i, each in old @views {
      @views[i].audience == each.audience
        and @views[i].unsent
          == each.unsent + report.of_event(old @truth.board, each.audience, event)
    }
  }

  @check(event)
  match event {
    :spawn(name, unit) => @put(name, unit)
    :move(name, path) => @walk(name, path, _ => {})
    :remove(name) => @put(name, none)
    :give(name, team) => {
      spec earlier = @truth
      others = sort_names(@truth.put(name, Unit { ..@truth.units.by_name[name], team }))
      for edit each in @views {
        each.relay_give(@truth, name, team, others, proof_only(earlier))
      }
    }
    :effect(effect) => {
      for edit each in @views { each.relay_effect(@truth, effect) }
    }
    :alliance(a, b, are_allied) => {
      spec earlier = @truth
      @truth.set_alliance(a, b, are_allied)
      names = sort_names(@truth.units.by_name.keys())
      for edit each in @views {
        each.relay_alliance(@truth, a, b, are_allied, names, proof_only(earlier))
      }
    }
    :tell(message) => {
      for edit each in @views { each.relay_message(@truth, message) }
    }
  }
}

// Carries out a move that has passed `check`, and shows `before_step` the game before each step.
// Sight is worked out at every step, both of the unit and by it.
pub fn Game.walk(edit self, name: Text, path: [Tile], before_step: fn(Game)) {
  proved require @truth.units.by_name.has(name), every at in path { @truth.board.has_tile(at) }
  claim @has_walked(old self, name, path)

  for i, at in path {
    invariant @has_walked(old self, name, path[..i]) and @truth.units.by_name.has(name)

    before_step(self)
    @put(name, Unit { ..@truth.units.by_name[name], at })
  }
}

pub spec fn Game.has_walked(self, before: Game, name: Text, path: [Tile]) -> Bool {
  identical(@truth.board, before.truth.board.walked(name, path))
    and @views.size == before.views.size
    and every i, each in before.views {
      @views[i].audience == each.audience
        and @views[i].unsent
          == each.unsent + report.of_move(before.truth.board, each.audience, name, path)
    }
}

// Returns what each view has been told since the last call.
pub fn Game.take_notices(edit self) -> List<List<Notice>> {
  claim identical(@truth, old @truth)

  // No audience is handed another's notices.
  claim result.size == @views.size and @views.size == old @views.size
  claim every i, each in old @views {
    result[i] == each.unsent and @views[i].unsent.is_empty() and @views[i].audience == each.audience
  }

  var notices = List<List<Notice>>()
  for edit each in @views { notices.push(each.take_unsent()) }
  notices
}

fn Game.put(edit self, name: Str, unit: Unit?) {
  proved require if unit is some(placed) { @truth.board.has_tile(placed.at) }
  proved require if unit is some(placed) and @truth.units.by_name.get(name) is some(before) {
    placed.team == before.team
  }

  claim identical(@truth.board, (old @truth.board).with_unit(name, unit))
  claim @views.size == old @views.size
  claim every i, each in old @views {
    before = (old @truth.board).scene(each.audience)
    after = @truth.board.scene(each.audience)
    @views[i].audience == each.audience
      and @views[i].unsent
        == each.unsent
          + report.of_change(name, before, after, if unit is none { :removed } else { :fog })
  }

  spec earlier = @truth
  others = sort_names(@truth.put(name, unit))
  for edit each in @views { each.relay_change(@truth, name, others, proof_only(earlier)) }
}

// The world's own order would give away spawns and removals in the fog.
fn sort_names(take names: List<Text>) -> List<Text> {
  proved require every name in names { names.count_of(name) == 1 }
  claim report.is_ascending(result)
  claim every name: Text { result.has(name) == (old names).has(name) }

  names.sort()
  prove every j in 0..names.size {
    every i in 0..j { names[i] != names[j] }
  } by {
    prove names[j..].count_of(names[j]) > 0
  }

  names
}

// The host is the referee, so an event is refused only if the broker can't make sense of it.
fn refusal(truth: World, event: Event) -> Refusal? {
  claim (result is none) == truth.board.accepts(event)

  map = truth.units.map
  by_name = truth.units.by_name
  match event {
    :spawn(name, unit) => {
      if not truth.has_team(unit.team) { return :unknown_team }
      if by_name.has(name) { return :unit_exists }
      if by_name.size >= max_units { return :too_many_units }
      if not map.has(unit.at) { return :off_map }
    }
    :move(name, path) => {
      if not by_name.has(name) { return :unknown_unit }
      if not path.all(tile => map.has(tile)) { return :off_map }
    }
    :remove(name) => if not by_name.has(name) { return :unknown_unit }
    :give(name, team) => {
      unit = by_name.get(name) else return :unknown_unit
      if not truth.has_team(team) { return :unknown_team }
      if unit.team == team { return :same_team }
    }
    :effect(effect) => {
      if effect.source is some(name) and not by_name.has(name) { return :unknown_unit }
      if not map.has(effect.at) { return :off_map }
    }
    :alliance(a, b, are_allied) => {
      if not truth.has_team(a) or not truth.has_team(b) { return :unknown_team }
      if a == b { return :same_team }
      if truth.are_allies(a, b) == are_allied {
        return if are_allied { :already_allied } else { :not_allied }
      }
    }
    :tell(message) => {
      if message.team is some(team) and not truth.has_team(team) { return :unknown_team }
    }
  }

  none
}

// What the claims come to for a player, with none of the bookkeeping.
pub proof fn a_team_is_shown_what_it_sees(game: Game, stream: View, team: Text, name: Text) {
  require any each in game.views { identical(each, stream) }
  require stream.audience == :team(team), game.truth.units.by_name.has(name)

  spec target = game.truth.units.by_name[name].at
  spec is_seen = any eye in game.truth.units.by_name.values() {
    game.truth.has_sight_of(team, eye.team)
      and sight.is_in_sight(game.truth.units.map, eye.at, eye.range, target)
  }

  spec shown = notice.shown_position(stream.sent + stream.unsent, name)
  claim if is_seen { shown == target } else { shown is none }

  // Whatever the walls and ranges, a team never loses track of a unit whose sight it has.
  claim if game.truth.has_sight_of(team, game.truth.units.by_name[name].team) { shown == target }
}

// However often a unit has changed sides, and whoever was watching when it did.
pub proof fn a_shown_unit_is_under_its_true_team(game: Game, stream: View, name: Text) {
  require any each in game.views { identical(each, stream) }

  spec told = stream.sent + stream.unsent
  claim if notice.shown_position(told, name) is not none {
    game.truth.units.by_name.get(name) is some(unit) and notice.shown_team(told, name) == unit.team
  }

  notice.a_shown_unit_has_a_team(told, name)
}

// Every waiting order fits its team's stream. This is what that comes to for the host.
pub proof fn a_fitting_order_is_true(game: Game, stream: View, team: Text, order: Order) {
  require any each in game.views { identical(each, stream) }
  require stream.audience == :team(team), order.fits(team, stream.sent + stream.unsent)

  spec now = game.truth.board
  claim if order.unit is some(name) { now.units.get(name) is some(unit) and unit.team == team }
  claim if order.target is :unit(name) {
    now.units.get(name) is some(unit) and now.sees(:team(team), unit.at)
  }

  world.sight_is_the_boards(game.truth, :team(team))
}
