// One team's orders that the host has yet to collect. They're judged by the team's own picture of
// the game, so a refusal can't give away anything that's hidden.
import shared_state { Table, Visitor }
import ./notice { Notice }
import ./picture { Picture }
import ./terrain { Side, Tile }

const max_waiting = 1000

pub type Target = nothing | unit(Text) | tile(Tile)
pub data Order { unit: Text?, target: Target, text: Text }

// `number` gives its place among the orders of all teams.
pub data Accepted { number: Int, team: Text, order: Order }

pub type Refusal = not_yours | not_in_sight | off_map | too_many_orders

pub type Inbox {
  pub readonly team: Text,
  width: Side,
  height: Side,
  pub readonly waiting: Frozen<List<Frozen<Accepted>>> = Frozen.of([]),

  // The units that an order has named since they last appeared. Without this, a full inbox would
  // slow down every event in which some unit disappears.
  named: Table<Text, Bool> = Table(),
}

pub fn Inbox.new(take team: Text, width: Side, height: Side) -> Inbox {
  Inbox { team, width, height }
}

pub fn Inbox.visit_tables(edit self, edit visitor: Visitor) { @named.visit(edit visitor) }

fn Inbox.refusal(self, order: Order, seen: Picture) -> Refusal? {
  if order.unit is some(name) and seen.team_of(name) != @team { return :not_yours }
  match order.target {
    :nothing => {}
    :unit(name) => if seen.team_of(name) is none { return :not_in_sight }
    :tile(tile) => if tile.x >= @width or tile.y >= @height { return :off_map }
  }

  if @waiting.size >= max_waiting { :too_many_orders } else { none }
}

pub fn Inbox.add(edit self, order: Order, number: Int, seen: Picture) {
  if @refusal(order, seen) is some(reason) { fail reason }
  if order.unit is some(name) { @named.put(name, true) }
  if order.target is :unit(name) { @named.put(name, true) }
  @waiting = Frozen.of(@waiting[..] + [Frozen.of(Accepted { number, team: @team, order })])
}

// Withdraws the orders that name a unit which disappears in these notices, even if it comes back.
pub fn Inbox.withdraw(edit self, notices: [Notice]) {
  var gone = Set<Text>()
  for each in notices {
    if each is :disappear(name, _) and @named.has(name) {
      @named.remove(name)
      gone.add(name)
    }
  }

  if gone.is_empty() { return }
  @waiting = Frozen.of(@waiting.filter(each => not each.order.names_any(gone)))
}

fn Order.names_any(self, names: Set<Text>) -> Bool {
  (@unit is some(name) and names.has(name)) or (@target is :unit(other) and names.has(other))
}

pub fn Inbox.take_all(edit self) -> Frozen<List<Frozen<Accepted>>> {
  replace(edit @waiting, Frozen.of([]))
}
