// A host's request for its players' orders.
import shared_state
import server/listener { Connection }
import ./hub { Shared }
import ./input
import ./lines
import ./memory

const orders_per_write = 64  // All of them at once could be 17 MB.

// Sends the orders that were given with these tokens, after waiting for one if there's none.
pub fn collect(edit connection: Connection, tokens: [Text], patience: Duration) {
  if wait_for_orders(edit connection, tokens, patience) { send_orders(edit connection, tokens) }
}

// Returns whether any is waiting. The host's next line ends the wait, and is left unread.
fn wait_for_orders(edit connection: Connection, tokens: [Text], patience: Duration) -> Bool {
  deadline = Clock.monotonic() + patience
  order_added = hub.orders_for(tokens[tokens.size - 1])
  while not has_orders(tokens) {
    left = deadline - Clock.monotonic()
    if left <= 0s { break }
    connection.mark_idle()  // A shutdown needn't wait for this reply.
    if input.wait_for_line_or(edit connection, order_added, left, () => has_orders(tokens)) {
      break
    }
  }

  has_orders(tokens)
}

fn has_orders(tokens: [Text]) -> Bool {
  shared_state.read(Shared, state => state.has_orders(tokens))
}

fn send_orders(edit connection: Connection, tokens: [Text]) {
  _ = memory.make_room()
  orders = shared_state.change(Shared, (state, _) => state.take_orders(tokens))
  for batch in orders.chunks(orders_per_write) {
    connection.send(batch.map(each => lines.of_order(each)).join(""))
  }
}
