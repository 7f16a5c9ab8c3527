// One team's orders that the host has yet to collect. They're judged by the team's own picture of
// the game, so a refusal can't give away anything that's hidden.
import shared_state { Table, Visitor }
import ./notice { Notice, is_orderly, shown_team }
import ./picture { Picture }
import ./terrain { Side, Tile }

const max_waiting = 1000

pub type Target = nothing | unit(Text) | tile(Tile)
pub data Order { unit: Text?, target: Target, text: Text }

// `number` gives its place among the orders of all teams.
pub data Accepted { number: Int, team: Text, order: Order }

pub type Refusal = not_yours | not_in_sight | off_map | too_many_orders

pub type Inbox {
  pub readonly team: Text,
  pub readonly spectators_token: Frozen<Text>,  // which stands for the game, and so for its host
  pub readonly width: Side,
  pub readonly height: Side,
  pub readonly waiting: Frozen<List<Frozen<Accepted>>> = Frozen.of([]),

  // The units that an order has named since they last appeared. Without this, a full inbox would
  // slow down every event in which some unit disappears.
  named: Table<Text, Bool> = Table(),
}
  claim @waiting.size <= 1000
  claim every each in @waiting { each.team == @team }
  claim every each in @waiting {
    every name: Text { @named.has(name) or not each.order.names(name) }
  }

spec fn Order.names(self, name: Text) -> Bool { @unit == name or @target == :unit(name) }

// The notices show the order's unit as the team's own, and show its target unit.
pub spec fn Order.fits(self, team: Text, told: [Notice]) -> Bool {
  (if @unit is some(name) { shown_team(told, name) == team } else { true })
    and if @target is :unit(other) { shown_team(told, other) is not none } else { true }
}

pub spec fn Order.is_withdrawn_by(self, notices: [Notice]) -> Bool {
  (@unit is some(name) and (disappears(name, notices) or is_given(name, notices)))
    or (@target is :unit(other) and disappears(other, notices))
}

spec fn disappears(name: Text, notices: [Notice]) -> Bool {
  any each in notices { each is :disappear(who, _) and who == name }
}

spec fn is_given(name: Text, notices: [Notice]) -> Bool {
  any each in notices { each is :give(who, _) and who == name }
}

// Why an order should be refused. Nothing here knows of a unit that the team isn't shown.
pub spec fn Inbox.verdict(self, order: Order, told: [Notice]) -> Refusal? {
  if not Order { ..order, target: :nothing }.fits(@team, told) { return :not_yours }
  if not order.fits(@team, told) { return :not_in_sight }
  if order.target is :tile(tile) and not (tile.x < @width and tile.y < @height) { return :off_map }
  if @waiting.size == 1000 { :too_many_orders } else { none }
}

pub fn Inbox.new(take team: Text, take spectators_token: Text, width: Side, height: Side) -> Inbox {
  Inbox { team, spectators_token: Frozen.of(spectators_token), width, height }
}

pub fn Inbox.visit_tables(edit self, edit visitor: Visitor) { @named.visit(edit visitor) }

fn Inbox.refusal(self, order: Order, seen: Picture) -> Refusal? {
  claim result == @verdict(order, seen.told)

  if order.unit is some(name) and seen.team_of(name) != @team { return :not_yours }
  match order.target {
    :nothing => {}
    :unit(name) => if seen.team_of(name) is none { return :not_in_sight }
    :tile(tile) => if tile.x >= @width or tile.y >= @height { return :off_map }
  }

  if @waiting.size >= max_waiting { :too_many_orders } else { none }
}

pub fn Inbox.add(edit self, order: Order, number: Int, seen: Picture) {
  claim if (old self).verdict(order, seen.told) is some(expected) {
    fails Refusal(reason) and reason == expected and identical(self, old self)
  } else {
    succeeds
      and @waiting[..] == (old @waiting)[..] + [Frozen.of(Accepted { number, team: @team, order })]
  }

  if @refusal(order, seen) is some(reason) { fail reason }
  if order.unit is some(name) { @named.put(name, true) }
  if order.target is :unit(name) { @named.put(name, true) }
  @waiting = Frozen.of(@waiting[..] + [Frozen.of(Accepted { number, team: @team, order })])
}

// Withdraws the orders that name a unit which disappears in these notices, even if it comes back.
// A unit that changes sides loses its own orders, but those that are aimed at it keep waiting.
pub fn Inbox.withdraw(edit self, notices: [Notice]) {
  claim @waiting[..] == (old @waiting).filter(each => not each.order.is_withdrawn_by(notices))

  var gone = Set<Text>(), given = Set<Text>()
  for i, each in notices {
    invariant every name: Text {
      gone.has(name) == ((old @named).has(name) and disappears(name, notices[..i]))
        and @named.has(name) == ((old @named).has(name) and not gone.has(name))
    }

    invariant every name: Text {
      not @named.has(name) or given.has(name) == is_given(name, notices[..i])
    }

    if each is :give(name, _) and @named.has(name) { given.add(name) }
    if each is :disappear(name, _) and @named.has(name) {
      @named.remove(name)
      gone.add(name)
    }
  }

  prove every each in @waiting {
    each.order.is_void(gone, given) == each.order.is_withdrawn_by(notices)
  }

  if gone.is_empty() and given.is_empty() { return }
  @waiting = Frozen.of(@waiting.filter(each => not each.order.is_void(gone, given)))
}

fn Order.is_void(self, gone: Set<Text>, given: Set<Text>) -> Bool {
  (@unit is some(name) and (gone.has(name) or given.has(name)))
    or (@target is :unit(other) and gone.has(other))
}

pub fn Inbox.take_all(edit self) -> Frozen<List<Frozen<Accepted>>> {
  claim result == old @waiting and @waiting.is_empty()

  replace(edit @waiting, Frozen.of([]))
}

// For when the host has left.
pub fn Inbox.clear(edit self) {
  claim @waiting.is_empty()

  @waiting = Frozen.of([])
  @named = Table()
}

pub proof fn a_kept_order_still_fits(order: Order, team: Text, told: [Notice], more: [Notice]) {
  require is_orderly(told + more), not order.is_withdrawn_by(more)
  claim is_orderly(told)
  claim if order.fits(team, told) { order.fits(team, told + more) }

  if not more.is_empty() {
    a_kept_order_still_fits(order, team, told, more[..more.size - 1])
  }
}
