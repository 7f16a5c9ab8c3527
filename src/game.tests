import random
import ./helpers { map_of, model_sees, scout, tile }

const teams: List<Text> = ["red", "green", "blue"]

// A slow model of the broker, which looks at everything afresh before and after each change.
type Model { map: Terrain, pieces: Map<Text, Unit> = Map(), allies: Set<(Text, Text)> = Set() }

fn Model.sees(self, audience: Audience, target: Tile) -> Bool {
  :team(team) = audience else return true
  @pieces.any((_, eye) => {
    is_friend = eye.team == team or @allies.has((team, eye.team))
    is_friend and model_sees(@map, eye.at, eye.range, target)
  })
}

fn Model.seen(self, audience: Audience) -> Map<Text, Unit> {
  @pieces.filter((_, unit) => @sees(audience, unit.at))
}

// Returns what the audience should be told, in groups within which the order is free.
fn Model.apply(edit self, audience: Audience, event: Event) -> List<List<Notice>> {
  var before = @seen(audience), groups = List<List<Notice>>()
  match event {
    :spawn(name, unit) => @pieces[name] = unit
    :remove(name) => @pieces.swap_remove(name)
    :move(name, path) => {
      for at in path {
        @pieces[name].at = at
        groups.push(@changes_since(before, audience))
        before = @seen(audience)
      }
    }
    :effect(effect) => if @sees(audience, effect.at) {
      source = if effect.source is some(name) and before.has(name) { effect.source } else { none }
      groups.push([:effect(Effect { ..effect, source })])
    }
    :alliance(a, b, are_allied) => {
      for pair in [(a, b), (b, a)] {
        if are_allied { @allies.add(pair) } else { @allies.swap_remove(pair) }
      }

      if audience is :spectators or audience == :team(a) or audience == :team(b) {
        groups.push([:alliance(a, b, are_allied)])
      }
    }
  }

  groups + [@changes_since(before, audience)]
}

fn Model.changes_since(self, before: Map<Text, Unit>, audience: Audience) -> List<Notice> {
  after = @seen(audience)
  var notices = List<Notice>()
  for name, unit in after {
    if not before.has(name) {
      notices.push(:appear(name, unit))
    } else if before[name] != unit {
      notices.push(:step(name, unit.at))
    }
  }

  for name, _ in before {
    if after.has(name) { continue }
    notices.push(:disappear(name, if @pieces.has(name) { :fog } else { :removed }))
  }

  notices
}

fn random_tile(edit rng: random.Rng) -> Tile { tile(rng.below(7), rng.below(5)) }

fn Model.random_event(self, edit rng: random.Rng) -> Event {
  name = "unit-{rng.below(7)}"
  first = rng.below(3)
  (team, other) = (teams[first], teams[(first + 1 + rng.below(2)) % 3])
  at = random_tile(edit rng)
  if not @pieces.has(name) { return :spawn(name, scout(team, at.x, at.y, rng.below(5))) }
  match rng.below(8) {
    0 => :remove(name)
    1 => :alliance(team, other, not @allies.has((team, other)))
    2 => :effect(Effect { at, source: none, label: "rain" })
    3 | 4 => :effect(Effect { at, source: name, label: "hit" })
    else => :move(name, List.filled_by(1 + rng.below(4), _ => random_tile(edit rng)))
  }
}

test "every audience is told what the model says, in random games" (seed: u32) {
  var rng = random.new(seed)
  map = Terrain { width: 7, height: 5, walls: List.filled_by(35, _ => rng.below(5) == 0) }
  var game = Game(map, teams), models = List.filled(teams.size + 1, Model { map })
  for _ in 0..40 {
    event = models[0].random_event(edit rng)
    game.apply(event)
    for i, notices in game.take_notices() {
      var at = 0
      for group in models[i].apply(
        if i < teams.size { :team(teams[i]) } else { :spectators },
        event,
      ) {
        expect group.all(expected => notices[at..].first_items(group.size).has(expected))
        at += group.size
      }

      expect at == notices.size
    }
  }
}

test "an event that makes no sense is refused, and nobody hears of it" {
  var game = Game(map_of("...\n..."), teams)
  game.apply(:spawn("a", scout("red", 0, 0, 1)))
  game.apply(:alliance("red", "green", true))
  _ = game.take_notices()

  expect game.apply(:spawn("a", scout("blue", 1, 0, 1))) fails :unit_exists
  expect game.apply(:spawn("b", scout("pink", 1, 0, 1))) fails :unknown_team
  expect game.apply(:spawn("b", scout("red", 3, 0, 1))) fails :off_map
  expect game.apply(:move("a", [tile(0, 1), tile(0, 2)])) fails :off_map
  expect game.apply(:move("b", [tile(0, 1)])) fails :unknown_unit
  expect game.apply(:remove("b")) fails :unknown_unit
  expect game.apply(:effect(Effect { at: tile(0, 0), source: "b", label: "x" })) fails :unknown_unit
  expect game.apply(:effect(Effect { at: tile(3, 0), source: "a", label: "x" })) fails :off_map
  expect game.apply(:alliance("red", "pink", true)) fails :unknown_team
  expect game.apply(:alliance("pink", "red", true)) fails :unknown_team
  expect game.apply(:alliance("red", "red", false)) fails :same_team
  expect game.apply(:alliance("green", "red", true)) fails :already_allied
  expect game.apply(:alliance("red", "blue", false)) fails :not_allied
  expect game.take_notices().all(notices => notices.is_empty())
}

test "a game holds 1,000 units at a time" {
  var game = Game(map_of("."), teams)
  for i in 0..1000 { game.apply(:spawn("unit-{i}", scout("red", 0, 0, 0))) }
  expect game.apply(:spawn("extra", scout("red", 0, 0, 0))) fails :too_many_units
  game.apply(:remove("unit-0"))
  game.apply(:spawn("extra", scout("red", 0, 0, 0)))
}
