// A host's request for its players' orders.
import shared_state
import server/listener { Connection }
import ./broadcast { Broadcast }
import ./hub { Shared }
import ./input
import ./lines
import ./memory

const orders_per_write = 64  // All of them at once could be 17 MB.

// Sends the game's waiting orders, after waiting for one if there's none.
pub fn collect(edit connection: Connection, broadcast: Broadcast, patience: Duration) {
  if wait_for_orders(edit connection, broadcast, patience) {
    send_orders(edit connection, broadcast)
  }
}

// Returns whether any is waiting. The host's next line ends the wait, and is left unread.
fn wait_for_orders(edit connection: Connection, broadcast: Broadcast, patience: Duration) -> Bool {
  deadline = Clock.monotonic() + patience
  order_added = hub.orders_for(broadcast.spectators_token)
  while not has_orders(broadcast) {
    left = deadline - Clock.monotonic()
    if left <= 0s { return false }
    connection.mark_idle()  // A shutdown needn't wait for this reply.
    if input.wait_for_line_or(edit connection, order_added, left, () => has_orders(broadcast)) {
      return has_orders(broadcast)
    }
  }

  true
}

fn has_orders(broadcast: Broadcast) -> Bool {
  shared_state.read(Shared, state => broadcast.channels.any(each => state.has_orders(each.token)))
}

fn send_orders(edit connection: Connection, broadcast: Broadcast) {
  _ = memory.make_room()
  tokens = broadcast.channels.map(each => each.token)
  orders = shared_state.change(Shared, (state, _) => state.take_orders(tokens))
  for batch in orders.chunks(orders_per_write) {
    connection.send(batch.map(each => lines.of_order(each)).join(""))
  }
}
