// Exactly what an audience is told of an event, written for claims alone. What it's told of units
// is worked out from its scenes before and after, which hold only the units in its sight.
import ./board { Board }
import ./game { Event }
import ./notice { Cause, Effect, Message, Notice }
import ./terrain { Tile }
import ./units { Unit }
import ./world { Audience }

pub spec fn of_event(start: Board, audience: Audience, event: Event) -> [Notice] {
  before = start.scene(audience)
  after = start.after(event).scene(audience)
  match event {
    :spawn(name, _) => of_change(name, before, after, :fog)
    :remove(name) => of_change(name, before, after, :removed)
    :give(name, team) => of_give(name, team, before, after)
    :move(name, path) => of_move(start, audience, name, path)
    :effect(effect) => if start.sees(audience, effect.at) {
      [of_effect(effect, before)]
    } else {
      []
    }
    :alliance(a, b, are_allied) =>
      of_alliance(audience, a, b, are_allied) + of_differences(before, after)
    :tell(message) => of_message(audience, message)
  }
}

pub spec fn of_move(start: Board, audience: Audience, name: Text, path: [Tile]) -> [Notice] {
  if path.is_empty() { return [] }
  earlier = path[..path.size - 1]
  before = start.walked(name, earlier).scene(audience)
  after = start.walked(name, path).scene(audience)
  of_move(start, audience, name, earlier) + of_change(name, before, after, :fog)
}

pub spec fn of_give(
  name: Text,
  team: Text,
  before: SpecMap<Text, Unit>,
  after: SpecMap<Text, Unit>,
) -> [Notice] {
  changes = of_change(name, before, after, :fog)
  if before.has(name) { [Notice.give(name, team)] + changes } else { changes }
}

pub spec fn of_effect(effect: Effect, scene: SpecMap<Text, Unit>) -> Notice {
  sees_source = effect.source is some(name) and scene.has(name)
  :effect(if sees_source { effect } else { Effect { ..effect, source: none } })
}

pub spec fn of_alliance(audience: Audience, a: Text, b: Text, are_allied: Bool) -> [Notice] {
  if audience is :spectators or audience == :team(a) or audience == :team(b) {
    [:alliance(a, b, are_allied)]
  } else {
    []
  }
}

pub spec fn of_message(audience: Audience, message: Message) -> [Notice] {
  team = message.team else return [:tell(message)]
  if audience is :spectators or audience == :team(team) { [:tell(message)] } else { [] }
}

// The unit that the event names comes first. If it has gone out of sight, `cause` says why.
pub spec fn of_change(
  name: Text,
  before: SpecMap<Text, Unit>,
  after: SpecMap<Text, Unit>,
  cause: Cause,
) -> [Notice] {
  of_unit(name, before.get(name)?.at, after.get(name), cause)
    + of_differences(before.without(name), after.without(name))
}

pub spec fn of_differences(before: SpecMap<Text, Unit>, after: SpecMap<Text, Unit>) -> [Notice] {
  of_units(in_order(before.keys() + after.keys()), before, after)
}

pub spec fn of_units(
  names: [Text],
  before: SpecMap<Text, Unit>,
  after: SpecMap<Text, Unit>,
) -> [Notice] {
  name = names.last() else return []
  of_units(names[..names.size - 1], before, after)
    + of_unit(name, before.get(name)?.at, after.get(name), :fog)
}

pub spec fn of_unit(name: Text, before: Tile?, after: Unit?, cause: Cause) -> [Notice] {
  if after is some(unit) {
    if before is none { return [:appear(name, unit)] }
    if before != unit.at { return [:step(name, unit.at)] }
  } else if before is not none {
    return [:disappear(name, cause)]
  }

  []
}

// When a unit changes sides, no unit seems to die, and none that stays in sight blinks out.
pub proof fn a_give_makes_nothing_blink(start: Board, audience: Audience, name: Text, team: Text) {
  spec before = start.scene(audience)
  spec after = start.after(:give(name, team)).scene(audience)
  claim every each in of_event(start, audience, :give(name, team)) {
    is_only_a_change_of_sight(each, before, after)
  }

  units_only_change_sight(
    in_order(before.without(name).keys() + after.without(name).keys()),
    before.without(name),
    after.without(name),
  )
}

spec fn is_only_a_change_of_sight(
  told: Notice,
  before: SpecMap<Text, Unit>,
  after: SpecMap<Text, Unit>,
) -> Bool {
  match told {
    :appear(name, _) => after.has(name) and not before.has(name)
    :disappear(name, cause) => cause is :fog and before.has(name) and not after.has(name)
    else => true
  }
}

proof fn units_only_change_sight(
  names: [Text],
  before: SpecMap<Text, Unit>,
  after: SpecMap<Text, Unit>,
) {
  claim every each in of_units(names, before, after) {
    is_only_a_change_of_sight(each, before, after)
  }

  if not names.is_empty() {
    units_only_change_sight(names[..names.size - 1], before, after)
  }
}

// ## The order of names

pub spec fn is_ascending(names: [Text]) -> Bool {
  every j in 0..names.size {
    every i in 0..j { names[i] < names[j] }
  }
}

spec fn in_order(names: [Text]) -> [Text] {
  claim is_ascending(result) and every name: Text { result.has(name) == names.has(name) }

  last = names.last() else return []
  inserted(in_order(names[..names.size - 1]), last)
}

spec fn inserted(names: [Text], new: Text) -> [Text] {
  claim every name: Text { result.has(name) == (name == new or names.has(name)) }
  claim if is_ascending(names) { is_ascending(result) }

  last = names.last() else return [new]
  if last < new { return names + [new] }
  if last == new { return names }
  inserted(names[..names.size - 1], new) + [last]
}

// Any ascending list of names gives the same notices, so long as it has all that have changed.
pub proof fn unchanged_names_are_ignored(
  names: [Text],
  before: SpecMap<Text, Unit>,
  after: SpecMap<Text, Unit>,
) {
  require is_ascending(names)
  require every name: Text {
    names.has(name) or before.get(name)?.at == after.get(name)?.at
  }

  claim of_units(names, before, after) == of_differences(before, after)

  lists_agree(names, in_order(before.keys() + after.keys()), before, after)
}

// The order of a scene's own entries makes no difference.
pub proof fn equal_scenes_agree(
  before: SpecMap<Text, Unit>,
  after: SpecMap<Text, Unit>,
  other_before: SpecMap<Text, Unit>,
  other_after: SpecMap<Text, Unit>,
) {
  require every name: Text {
    before.get(name) == other_before.get(name) and after.get(name) == other_after.get(name)
  }

  claim of_differences(before, after) == of_differences(other_before, other_after)

  names = in_order(before.keys() + after.keys())

  unchanged_names_are_ignored(names, other_before, other_after)
}

proof fn lists_agree(
  a: [Text],
  b: [Text],
  before: SpecMap<Text, Unit>,
  after: SpecMap<Text, Unit>,
) {
  require is_ascending(a), is_ascending(b)
  require every name: Text {
    a.has(name) == b.has(name) or before.get(name)?.at == after.get(name)?.at
  }

  claim of_units(a, before, after) == of_units(b, before, after)
  decreases a.size + b.size

  if a.is_empty() and b.is_empty() { return }
  drops_a = a.last() is some(x) and not (b.last() is some(y) and x < y)
  drops_b = b.last() is some(y) and not (a.last() is some(x) and y < x)
  lists_agree(a[..a.size - Int(drops_a)], b[..b.size - Int(drops_b)], before, after)
}
