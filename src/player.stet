// A follower with a team's token, who may also give orders.
import net
import shared_state
import tasks
import server/listener { Connection }
import ./follower { deliver }
import ./hub { Hub, Shared }
import ./inbox { Refusal }
import ./input
import ./memory
import ./places { FollowerId }
import ./requests

// Orders leave this much memory unused, since a shortage would end their host's game.
const bytes_kept_for_hosts = 4 << 20

const linger_timeout = 60s

pub fn serve(edit connection: Connection, token: Str, id: FollowerId) {
  socket = connection.socket
  tasks.cancel_when(
    () => relay(edit connection, token, id),
    () => ignore_input_after_game(socket, token),
  )
}

fn relay(edit connection: Connection, token: Str, id: FollowerId) {
  while not deliver(edit connection, token, id).is_last {
    connection.mark_idle()

    // Once the host has left, another task takes the input, and a read here might never end. So
    // anything that may wait comes before the check.
    if not input.has_line(connection) { connection.flush() }
    if not has_host(token) { continue }
    has_line = input.wait_for_line_or(
      edit connection,
      hub.changes_to(token),
      forever,
      () => shared_state.read(Shared, state => state.has_news(token, id, none)),
    )

    if has_line and answer_line(edit connection, token, id) is :stream_ended { return }

    // With a whole time slice each, a few players who never stop sending would slow every host.
    if connection.buffered_size() > 0 { _ = tasks.sleep(0s) }
  }
}

fn has_host(token: Str) -> Bool { shared_state.read(Shared, state => state.has_host(token)) }

type Outcome = goes_on | stream_ended

// The reply goes at just the place in the stream where the order was judged. Otherwise a player
// couldn't tell whether a `disappear` near its `ok` had withdrawn the order.
fn answer_line(edit connection: Connection, token: Str, id: FollowerId) -> Outcome {
  line = input.read_line(edit connection)
  if not has_host(token) { return :goes_on }
  reply = if line is some(whole) { submit(token, whole) } else { "error too_long" }
  place = shared_state.read(Shared, state => state.end_of_stream(token))
  while not shared_state.read(Shared, state => state.has_reached(token, id, place)) {
    if deliver(edit connection, token, id, stop: place).is_last { return :stream_ended }
  }

  connection.send("{reply}\n")
  connection.mark_idle()
  :goes_on
}

fn submit(token: Str, line: [u8]) -> Text {
  // The player is told `ok` just when its order was accepted, under its own token.
  claim before Hub.submit(_, _, sender, _) { sender == token }
  claim if succeeds { (result == "ok") == (last Hub.submit returned _) }

  order = requests.parse_order(line) else return "error bad_line"
  has_room = memory.make_room(bytes_kept_for_hosts)
  shared_state.change(Shared, (state, tx) => {
    state.submit(edit tx, token, order)
    if not has_room { fail listener.EndReason.full }  // A refusal needs no room.
  }) catch Refusal(reason) {
    return "error {reason.name}"
  }

  "ok"
}

// ## Players who are still sending when their stream ends

// This has a task of its own, since a player that's stuck in a write may not be reading, and the
// write of its last notices would then be stuck too.
fn ignore_input_after_game(socket: net.ConnId, token: Str) {
  _ = hub.closing_of(token).wait_until(forever, () => not has_host(token))
  _ = tasks.sleep(100ms)  // This lets a read that has already begun take its input first.
  var ignored = List<u8>()
  while tasks.yield_now() and Net.read(socket, edit ignored, 64 << 10) is :ok(_) { ignored.clear() }
  _ = tasks.sleep(forever)  // To return would cancel those notices.
}

// Input on a closed socket resets it, and the player would lose the lines that it hadn't read.
pub fn linger(edit connection: Connection) {
  connection.flush()
  Net.shutdown(connection.socket)
  connection.idle_timeout = linger_timeout
  loop {
    connection.skip(connection.buffered_size())
    connection.mark_idle()
    connection.fill_buffer()  // This fails once the player has left or fallen silent.
  }
}
