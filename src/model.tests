// A slow model of the broker, which looks at everything afresh before and after each change.
import random
import ./game { Event }
import ./helpers { model_sees, scout, tile }
import ./notice { Effect, Notice }
import ./terrain { Terrain, Tile }
import ./units { Unit }
import ./world { Audience }

pub const teams: List<Text> = ["red", "green", "blue"]
pub const audiences: List<Audience> = [:team("red"), :team("green"), :team("blue"), :spectators]

pub data Model { map: Terrain, pieces: Map<Text, Unit> = Map(), allies: Set<(Text, Text)> = Set() }

pub fn Model.sees(self, audience: Audience, target: Tile) -> Bool {
  :team(team) = audience else return true
  @pieces.any((_, eye) => {
    is_friend = eye.team == team or @allies.has((team, eye.team))
    is_friend and model_sees(@map, eye.at, eye.range, target)
  })
}

fn Model.seen(self, audience: Audience) -> Map<Text, Unit> {
  @pieces.filter((_, unit) => @sees(audience, unit.at))
}

// Returns what the audience should be told.
pub fn Model.apply(edit self, audience: Audience, event: Event) -> List<Notice> {
  var before = @seen(audience), notices = List<Notice>(), subject = ""
  match event {
    :spawn(name, unit) => {
      @pieces[name] = unit
      subject = name
    }
    :remove(name) => {
      @pieces.swap_remove(name)
      subject = name
    }
    :move(name, path) => {
      for at in path {
        @pieces[name].at = at
        notices.append(@changes_since(before, audience, name))
        before = @seen(audience)
      }
    }
    :effect(effect) => if @sees(audience, effect.at) {
      source = if effect.source is some(name) and before.has(name) { effect.source } else { none }
      notices.push(:effect(Effect { ..effect, source }))
    }
    :alliance(a, b, are_allied) => {
      for pair in [(a, b), (b, a)] {
        if are_allied { @allies.add(pair) } else { @allies.swap_remove(pair) }
      }

      if audience is :spectators or audience == :team(a) or audience == :team(b) {
        notices.push(:alliance(a, b, are_allied))
      }
    }
  }

  notices + @changes_since(before, audience, subject)
}

// The event's own unit comes first, and the rest by name.
fn Model.changes_since(
  self,
  before: Map<Text, Unit>,
  audience: Audience,
  subject: Str,
) -> List<Notice> {
  after = @seen(audience)
  var notices = List<Notice>()
  names = Set.of(before.keys() + after.keys()).keys()
  for name in names.sorted_by(each => (each != subject, each[..])) {
    if not before.has(name) {
      notices.push(:appear(name, after[name]))
    } else if not after.has(name) {
      notices.push(:disappear(name, if @pieces.has(name) { :fog } else { :removed }))
    } else if before[name] != after[name] {
      notices.push(:step(name, after[name].at))
    }
  }

  notices
}

// ## Random games

pub fn random_map(edit rng: random.Rng) -> Terrain {
  Terrain { width: 7, height: 5, walls: List.filled_by(35, _ => rng.below(5) == 0) }
}

fn random_tile(edit rng: random.Rng) -> Tile { tile(rng.below(7), rng.below(5)) }

pub fn Model.random_event(self, edit rng: random.Rng) -> Event {
  name = "unit-{rng.below(7)}"
  first = rng.below(3)
  (team, other) = (teams[first], teams[(first + 1 + rng.below(2)) % 3])
  at = random_tile(edit rng)
  if not @pieces.has(name) { return :spawn(name, scout(team, at.x, at.y, rng.below(5))) }
  match rng.below(8) {
    0 => :remove(name)
    1 => :alliance(team, other, not @allies.has((team, other)))
    2 => :effect(Effect { at, source: none, label: "rain" })
    3 | 4 => :effect(Effect { at, source: name, label: "hit" })
    else => :move(name, List.filled_by(1 + rng.below(4), _ => random_tile(edit rng)))
  }
}
