// Reads lines from a client that may have to be sent something in the meantime.
import net
import tasks
import server/listener { Connection }
import ./requests { max_line_size }

// Returns none for a line that's too long.
pub fn read_line(edit connection: Connection) -> List<u8>? {
  connection.read_line(max_line_size) catch :too_long {
    connection.skip_line()
    return none
  }
}

pub fn has_line(connection: Connection) -> Bool { connection.buffered().has('\n') }

// Waits for more input, for `test` or for the timeout. Returns whether a whole line has arrived, in
// which case `read_line` won't wait.
pub fn wait_for_line_or(
  edit connection: Connection,
  key: tasks.Notify,
  timeout: Duration,
  test: concurrent nonblocking fn() -> Bool,
) -> Bool {
  if has_line(connection) { return true }

  // Of an endless line, this keeps just enough that it's still too long without a final CR.
  excess = connection.buffered_size() - (max_line_size + 2)
  if excess > 0 { connection.skip(excess) }

  connection.flush()
  if not test() {
    _ = connection.wait_for_more_input_or(key, timeout, test)
  } else if Net.peek(connection.socket) is :has_input {
    connection.fill_buffer()  // A client that always has more to be sent is still heard.
  }

  has_line(connection)
}
