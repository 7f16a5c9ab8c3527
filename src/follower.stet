// A player's or a spectator's connection, which follows the channel that its token names.
import shared_state
import server/listener { Connection }
import ./channel { Delivery }
import ./hub { Shared }
import ./memory
import ./places { FollowerId }
import ./player

unique type Follower { token: Text, id: FollowerId } cleanup leave(token, id)

fn leave(token: Str, id: FollowerId) {
  shared_state.change(Shared, (state, tx) => state.leave(edit tx, token, id))
}

pub fn serve(edit connection: Connection, token: Str) {
  claim before hub.Hub.join { hub.has_memory() }

  // Nothing follows a last delivery, such as `error too_slow`.
  claim before Connection.send {
    every deliver returned delivery { not delivery.is_last }
  }

  memory.catch_up(token)
  if not memory.make_room() { fail listener.EndReason.full }
  (id, welcome) = shared_state.change(Shared, (state, _) => state.join(token))
    else return connection.send("error bad_token\n")
  follower = Follower { token, id }
  connection.send(welcome)
  _ = take welcome                   // It can be 200 KB, and the connection may last for hours.
  connection.idle_timeout = forever  // TCP keepalive drops a dead follower.
  if shared_state.read(Shared, state => state.is_for_team(token)) {
    player.serve(edit connection, token, follower.id)
    _ = take follower
    player.linger(edit connection)
  } else {
    watch(edit connection, token, follower.id)
  }
}

fn watch(edit connection: Connection, token: Str, id: FollowerId) {
  loop {
    Delivery { is_last, next_due, .. } = deliver(edit connection, token, id)
    if is_last { return }

    connection.mark_idle()
    woken_by = connection.wait_for_input_or(
      hub.changes_to(token),
      if next_due is some(due) { due - Clock.monotonic() } else { forever },
      () => shared_state.read(Shared, state => state.has_news(token, id, next_due)),
    )
    if woken_by is :input { return connection.send("error only_host_sends\n") }
  }
}

pub fn deliver(
  edit connection: Connection,
  token: Str,
  id: FollowerId,
  stop: Int? = none,
) -> Delivery {
  // The follower is sent what it collected, once, and nothing else.
  claim Connection.send.calls.size <= 1
  claim if succeeds {
    (last hub.Hub.collect(_, token, id, _) returned collected and collected == result)
      and any Connection.send(_, bytes) returned _ { bytes == result.text.bytes }
  }

  memory.catch_up(token)
  delivery = shared_state.change(Shared, (state, _) => state.collect(token, id, stop))
  connection.send(delivery.text.bytes)
  delivery
}
