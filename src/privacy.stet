// Proves that nothing in the fog makes any difference to a team. `Game.apply` is proved to tell
// just what report.stet says, so these hold of the real notices.
import ./board { Board }
import ./game { Event }
import ./notice { Cause, Effect }
import ./report
import ./terrain { Tile }
import ./units { Unit }
import ./world { Audience }

spec fn look_alike(a: Board, b: Board, audience: Audience) -> Bool {
  every name: Text { a.scene(audience).get(name) == b.scene(audience).get(name) }
}

// If two games look alike before an event, after it and at each step, they give the same notices in
// the same order, whatever else is in them and however they came about.
pub proof fn only_sight_matters(a: Board, b: Board, audience: Audience, event: Event) {
  require look_alike(a, b, audience), look_alike(a.after(event), b.after(event), audience)
  require if event is :move(name, path) {
    every steps in 0..=path.size {
      look_alike(a.walked(name, path[..steps]), b.walked(name, path[..steps]), audience)
    }
  }

  require if event is :effect(effect) { a.sees(audience, effect.at) == b.sees(audience, effect.at) }
  claim report.of_event(a, audience, event) == report.of_event(b, audience, event)

  match event {
    :spawn(name, _) | :remove(name) | :give(name, _) => same_changes(
      name,
      a.scene(audience),
      a.after(event).scene(audience),
      b.scene(audience),
      b.after(event).scene(audience),
    )
    :move(name, path) => same_moves(a, b, audience, name, path)
    :effect(_) | :tell(_) => {}
    :alliance(_, _, _) => report.equal_scenes_agree(
      a.scene(audience),
      a.after(event).scene(audience),
      b.scene(audience),
      b.after(event).scene(audience),
    )
  }
}

// The event concerns only tiles that the team can't see, and units and teams whose sight it lacks.
// What any other team is told counts too, even an ally.
spec fn is_in_fog(start: Board, team: Text, event: Event) -> Bool {
  match event {
    :spawn(_, unit) => is_hidden(start, team, unit)
    :move(name, path) => start.units.get(name) is some(unit)
      and is_hidden(start, team, unit)
      and every tile in path { not start.sees(:team(team), tile) }
    :remove(name) => start.units.get(name) is some(unit) and is_hidden(start, team, unit)
    :give(name, owner) => start.units.get(name) is some(unit)
      and is_hidden(start, team, unit)
      and not start.has_sight_of(team, owner)
    :effect(effect) => not start.sees(:team(team), effect.at)
    :alliance(a, b, _) => team != a and team != b
    :tell(message) => message.team is some(other) and other != team
  }
}

spec fn is_hidden(start: Board, team: Text, unit: Unit) -> Bool {
  not start.has_sight_of(team, unit.team) and not start.sees(:team(team), unit.at)
}

spec fn has_same_sight(a: Board, b: Board, team: Text) -> Bool {
  look_alike(a, b, :team(team))
    and every tile: Tile { a.sees(:team(team), tile) == b.sees(:team(team), tile) }
}

// A team is told nothing of an event in the fog, and afterward sees just what it saw before.
pub proof fn the_fog_is_silent(start: Board, team: Text, event: Event) {
  require start.accepts(event), is_in_fog(start, team, event)
  claim report.of_event(start, :team(team), event).is_empty()
  claim has_same_sight(start, start.after(event), team)

  match event {
    :spawn(name, unit) => hidden_change_is_silent(start, team, name, unit)
    :move(name, path) => hidden_move_is_silent(start, team, name, path)
    :remove(name) => hidden_change_is_silent(start, team, name, none)
    :give(name, _) => hidden_change_is_silent(start, team, name, start.after(event).units.get(name))
    :effect(_) | :tell(_) => {}
    :alliance(_, _, _) => {
      report.unchanged_names_are_ignored(
        [],
        start.scene(:team(team)),
        start.after(event).scene(:team(team)),
      )
    }
  }
}

// An effect whose source is hidden is told just as one that has none.
pub proof fn a_hidden_source_is_no_source(start: Board, team: Text, effect: Effect) {
  require effect.source is some(name)
    and start.units.get(name) is some(unit)
    and not start.sees(:team(team), unit.at)
  claim report.of_event(start, :team(team), :effect(effect))
    == report.of_event(start, :team(team), :effect(Effect { ..effect, source: none }))
}

// ## Lemmas

proof fn same_changes(
  name: Text,
  before: SpecMap<Text, Unit>,
  after: SpecMap<Text, Unit>,
  other_before: SpecMap<Text, Unit>,
  other_after: SpecMap<Text, Unit>,
) {
  require every each: Text {
    before.get(each) == other_before.get(each) and after.get(each) == other_after.get(each)
  }

  claim every cause: Cause {
    report.of_change(name, before, after, cause)
      == report.of_change(name, other_before, other_after, cause)
  }

  report.equal_scenes_agree(
    before.without(name),
    after.without(name),
    other_before.without(name),
    other_after.without(name),
  )
}

proof fn same_moves(a: Board, b: Board, audience: Audience, name: Text, path: [Tile]) {
  require every steps in 0..=path.size {
    look_alike(a.walked(name, path[..steps]), b.walked(name, path[..steps]), audience)
  }

  claim report.of_move(a, audience, name, path) == report.of_move(b, audience, name, path)

  if path.is_empty() { return }
  earlier = path[..path.size - 1]
  same_moves(a, b, audience, name, earlier)
  prove look_alike(a.walked(name, path[..path.size]), b.walked(name, path[..path.size]), audience)
  same_changes(
    name,
    a.walked(name, earlier).scene(audience),
    a.walked(name, path).scene(audience),
    b.walked(name, earlier).scene(audience),
    b.walked(name, path).scene(audience),
  )
}

proof fn hidden_change_is_silent(start: Board, team: Text, name: Text, changed: Unit?) {
  require if start.units.get(name) is some(unit) { is_hidden(start, team, unit) }
  require if changed is some(unit) { is_hidden(start, team, unit) }

  spec end = start.with_unit(name, changed)
  claim has_same_sight(start, end, team)
  claim every cause: Cause {
    report.of_change(name, start.scene(:team(team)), end.scene(:team(team)), cause).is_empty()
  }

  report.unchanged_names_are_ignored(
    [],
    start.scene(:team(team)).without(name),
    end.scene(:team(team)).without(name),
  )
}

proof fn hidden_move_is_silent(start: Board, team: Text, name: Text, path: [Tile]) {
  require start.units.get(name) is some(unit) and is_hidden(start, team, unit)
  require every tile in path { not start.sees(:team(team), tile) }

  spec end = start.walked(name, path)
  claim has_same_sight(start, end, team)
    and report.of_move(start, :team(team), name, path).is_empty()
  claim end.units.get(name) is some(unit) and is_hidden(end, team, unit)

  at = path.last() else return
  earlier = path[..path.size - 1]
  hidden_move_is_silent(start, team, name, earlier)
  before = start.walked(name, earlier)
  if before.units.get(name) is some(unit) {
    hidden_change_is_silent(before, team, name, Unit { ..unit, at })
  }
}
