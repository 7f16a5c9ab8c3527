// One audience's stream. Every notice passes through `View.tell`, whose callers have to prove that
// it gives nothing away.
import ./notice { Effect, Message, Notice, is_orderly, may_follow, shown_position, shown_team }
import ./report
import ./terrain { Tile }
import ./units { Unit }
import ./world { Audience, World }

pub type View {
  pub readonly audience: Audience,
  pub readonly sent: ProofOnly<List<Notice>> = proof_only([]),
  pub readonly unsent: List<Notice> = [],
  shown: Map<Text, Tile> = Map(),
}
  claim is_orderly(@sent + @unsent)
  claim every name: Text { @shown.get(name) == shown_position(@sent + @unsent, name) }

// The notice is true of the world, and holds no position that the audience can't see.
spec fn may_be_told(truth: World, audience: Audience, told: Notice) -> Bool {
  match told {
    :appear(name, unit) =>
      truth.units.by_name.get(name) == unit and truth.is_visible(audience, unit.at)
    :step(name, to) => truth.visible_position(audience, name) == to
    :disappear(name, _) => truth.visible_position(audience, name) is none
    :give(name, team) => truth.units.by_name.get(name)?.team == team
    :effect(effect) => truth.is_visible(audience, effect.at)
      and if effect.source is some(name) {
        truth.visible_position(audience, name) is not none
      } else {
        true
      }
    :alliance(a, b, _) => if audience is :team(team) { team == a or team == b } else { true }
    :tell(message) => if audience is :team(team) and message.team is some(named) {
      team == named
    } else {
      true
    }
  }
}

// The stream shows this unit where it is if the audience can see it, and otherwise doesn't show it.
pub spec fn View.is_right_about(self, truth: World, name: Str) -> Bool {
  @shown.get(name) == truth.visible_position(@audience, name)
}

pub spec fn View.is_current(self, truth: World) -> Bool {
  every name: Text { @is_right_about(truth, name) }
}

// No unit is shown as another team's. Orders are judged by this.
pub spec fn View.has_right_teams(self, truth: World) -> Bool {
  every name: Text {
    if shown_team(@sent + @unsent, name) is some(team)
        and truth.units.by_name.get(name) is some(unit) {
      unit.team == team
    }
  }
}

pub fn View.new(take audience: Audience) -> View { View { audience } }

pub fn View.take_unsent(edit self) -> List<Notice> {
  claim result == old @unsent and @sent == old @sent + result and @unsent.is_empty()
  claim @audience == old @audience and identical(@shown, old @shown)

  @sent = proof_only(@sent + @unsent)
  replace(edit @unsent, [])
}

fn View.tell(edit self, truth: World, take told: Notice) {
  proved require may_be_told(truth, @audience, told)
  proved require may_follow(@sent + @unsent, told)

  match told {
    :appear(name, unit) => @shown[name] = unit.at
    :step(name, to) => @shown[name] = to
    :disappear(name, _) => @shown.swap_remove(name)
    :give(_, _) | :effect(_) | :alliance(_, _, _) | :tell(_) => {}
  }

  @unsent.push(told)
}

// Tells the audience whatever has changed in its sight of one unit.
pub fn View.update(edit self, truth: World, name: Str) {
  proved require truth.board.has_audience(@audience)
  claim @audience == old @audience and @is_right_about(truth, name)
  claim if (old self).has_right_teams(truth) { @has_right_teams(truth) }
  claim every other: Text {
    other == name or @shown.get(other) == (old @shown).get(other)
  }

  claim @unsent
    == old @unsent + report.of_unit(
      name,
      (old @shown).get(name),
      truth.board.scene(@audience).get(name),
      if truth.units.by_name.has(name) { :fog } else { :removed },
    )

  proof world.sight_is_the_boards(truth, @audience)
  before = @shown.get(name)
  if truth.seen_unit(@audience, name) is some(unit) {
    if before is none {
      @tell(truth, :appear(name, unit))
    } else if before != unit.at {
      @tell(truth, :step(name, unit.at))
    }
  } else if before is not none {
    @tell(truth, :disappear(name, if truth.units.by_name.has(name) { :fog } else { :removed }))
  }
}

fn View.update_all(
  edit self,
  truth: World,
  names: [Text],
  before: ProofOnly<SpecMap<Text, Unit>>,
  after: ProofOnly<SpecMap<Text, Unit>>,
) {
  proved require truth.board.has_audience(@audience), report.is_ascending(names)
  proved require every name: Text { names.has(name) or @is_right_about(truth, name) }
  proved require every name in names {
    truth.units.by_name.has(name)
      and before.get(name)?.at == @shown.get(name)
      and after.get(name) == truth.board.scene(@audience).get(name)
  }

  claim @audience == old @audience and @is_current(truth)
  claim if (old self).has_right_teams(truth) { @has_right_teams(truth) }
  claim @unsent == old @unsent + report.of_units(names, before, after)

  for i, name in names {
    invariant every each: Text { names[i..].has(each) or @is_right_about(truth, each) }
    invariant every j in i..names.size { @shown.get(names[j]) == (old @shown).get(names[j]) }
    invariant @unsent == old @unsent + report.of_units(names[..i], before, after)

    @update(truth, name)
  }
}

// Tells of a change to one unit, and then of the `others` that it may have revealed or hidden.
pub fn View.relay_change(
  edit self,
  truth: World,
  name: Str,
  others: [Text],
  earlier: ProofOnly<World>,
) {
  proved require truth.board.has_audience(@audience), @is_current(earlier)
  proved require report.is_ascending(others),
    every other in others { other != name and truth.units.by_name.has(other) }
  proved require every other: Text {
    other == name or others.has(other) or @is_right_about(truth, other)
  }

  claim @audience == old @audience and @is_current(truth)
  claim if (old self).has_right_teams(truth) { @has_right_teams(truth) }
  claim @unsent
    == old @unsent + report.of_change(
      name,
      earlier.board.scene(@audience),
      truth.board.scene(@audience),
      if truth.units.by_name.has(name) { :fog } else { :removed },
    )

  spec before = earlier.board.scene(@audience).without(name)
  spec after = truth.board.scene(@audience).without(name)
  proof world.sight_is_the_boards(truth, @audience)
  proof world.sight_is_the_boards(earlier, @audience)
  proof report.unchanged_names_are_ignored(others, before, after)
  @update(truth, name)
  @update_all(truth, others, proof_only(before), proof_only(after))
}

// Whoever saw the unit just before is told of its new team, and then of what that has changed.
pub fn View.relay_give(
  edit self,
  truth: World,
  name: Str,
  team: Str,
  others: [Text],
  earlier: ProofOnly<World>,
) {
  proved require truth.board.has_audience(@audience), @is_current(earlier)
  proved require truth.units.by_name.get(name)?.team == team
  proved require report.is_ascending(others),
    every other in others { other != name and truth.units.by_name.has(other) }
  proved require every other: Text {
    other == name or others.has(other) or @is_right_about(truth, other)
  }

  proved require @has_right_teams(earlier),
    every other: Text {
      other == name or truth.units.by_name.get(other) == earlier.units.by_name.get(other)
    }

  claim @audience == old @audience and @is_current(truth) and @has_right_teams(truth)
  claim @unsent
    == old @unsent
      + report.of_give(name, team, earlier.board.scene(@audience), truth.board.scene(@audience))

  proof world.sight_is_the_boards(earlier, @audience)
  if @shown.has(name) { @tell(truth, :give(name, team)) }
  @relay_change(truth, name, others, earlier)
}

// An effect whose source is hidden looks just like one that has none.
pub fn View.relay_effect(edit self, truth: World, effect: Effect) {
  proved require truth.board.has_audience(@audience), truth.board.has_tile(effect.at)
  proved require @is_current(truth)
  claim @audience == old @audience and @is_current(truth)
  claim if (old self).has_right_teams(truth) { @has_right_teams(truth) }
  claim @unsent == old @unsent + report.of_event(truth.board, @audience, :effect(effect))

  proof world.sight_is_the_boards(truth, @audience)
  if not truth.sees_tile(@audience, effect.at) { return }
  sees_source = effect.source is some(name) and @shown.has(name)
  @tell(truth, :effect(if sees_source { effect } else { Effect { ..effect, source: none } }))
}

// An alliance is kept from the teams that aren't in it.
pub fn View.relay_alliance(
  edit self,
  truth: World,
  a: Str,
  b: Str,
  are_allied: Bool,
  names: [Text],
  earlier: ProofOnly<World>,
) {
  proved require truth.board.has_audience(@audience),
    @is_current(earlier),
    identical(earlier.board.units, truth.board.units)
  proved require report.is_ascending(names),
    every name: Text { names.has(name) == truth.units.by_name.has(name) }
  claim @audience == old @audience and @is_current(truth)
  claim if (old self).has_right_teams(truth) { @has_right_teams(truth) }
  claim @unsent
    == old @unsent
      + report.of_alliance(@audience, a, b, are_allied)
      + report.of_differences(earlier.board.scene(@audience), truth.board.scene(@audience))

  spec before = earlier.board.scene(@audience)
  spec after = truth.board.scene(@audience)
  proof world.sight_is_the_boards(earlier, @audience)
  proof report.unchanged_names_are_ignored(names, before, after)
  is_outsider = @audience is :team(team) and team != a and team != b
  if not is_outsider { @tell(truth, :alliance(a, b, are_allied)) }
  @update_all(truth, names, proof_only(before), proof_only(after))
}

// What one team is told is kept even from its allies.
pub fn View.relay_message(edit self, truth: World, message: Message) {
  proved require @is_current(truth)
  claim @audience == old @audience and @is_current(truth)
  claim if (old self).has_right_teams(truth) { @has_right_teams(truth) }
  claim @unsent == old @unsent + report.of_message(@audience, message)

  is_outsider = @audience is :team(team) and message.team is some(named) and team != named
  if not is_outsider { @tell(truth, :tell(message)) }
}
