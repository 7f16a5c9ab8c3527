// How every connection begins and ends.
import net
import tasks
import server/listener
import ./follower
import ./host
import ./requests

pub const options: listener.Options = listener.Options {
  read_timeout: 60s,
  shutdown_timeout: 4s,
  files_per_connection: 0,
  memory_per_connection: 1 << 20,
}

pub fn handle_connection(edit connection: listener.Connection) {
  connection.mark_idle()
  line = connection.read_line(requests.max_line_size)

  // A bad first line closes the connection, since the client may be speaking some other protocol.
  opening = requests.parse_opening(line) else return connection.send("error bad_line\n")
  match opening {
    :host(setup) => host.serve(edit connection, setup)
    :join(token) => follower.serve(edit connection, token)
  }
}

pub fn send_goodbye(socket: net.Conn, reason: listener.EndReason) {
  word = match reason {
    :full => "full"
    :idle => "idle"
    :draining => "shutdown"
    :too_long => "too_long"
    :stopped(_) | :closed | :aborted => return
  }

  _ = Net.write(socket, "error {word}\n")
}
