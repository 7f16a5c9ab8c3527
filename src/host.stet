// A host's connection. It owns the game, so no other connection can reach what's hidden, and the
// game lasts as long as it does.
import tasks
import server/listener { Connection }
import ./broadcast { Broadcast }
import ./game { Event, Game, Refusal }
import ./hub { Hub, Shared }
import ./input
import ./memory
import ./orders
import ./report
import ./requests { Setup }
import ./terrain { Terrain }
import ./work { Pace, Plan }

pub fn serve(edit connection: Connection, setup: Setup) {
  claim before play { hub.has_memory() }
  claim before Broadcast.end_for_lack_of_memory { last memory.make_room returned false }

  map = read_map(edit connection, setup) else return connection.send("error bad_map\n")
  if not memory.make_room() { fail listener.EndReason.full }
  var hosted = Game(map, setup.teams)
  broadcast = Broadcast(hosted.views, setup, map)
  connection.send("{broadcast.token_lines()}ok\n")

  connection.idle_timeout = forever  // A turn may take hours. TCP keepalive drops a dead host.
  loop {
    invariant is_served_by(hosted, broadcast)

    connection.mark_idle()
    line = input.read_line(edit connection) else {
      connection.send("error too_long\n")
      continue
    }

    if requests.parse_orders_request(line) is some(patience) {
      orders.collect(edit connection, broadcast, patience)
      connection.send("ok\n")
      continue
    }

    event = requests.parse_event(line)
    Plan { pace, room } = work.plan(hosted, event) else broadcast.end_for_lack_of_memory()
    reply = play(edit hosted, broadcast, event, pace)
    _ = take room
    connection.send("{reply}\n")
    _ = tasks.yield_now()  // A burst of events mustn't keep followers and other games waiting.
  }
}

// Each view has its audience's channel, and has no notices left over.
spec fn is_served_by(hosted: Game, broadcast: Broadcast) -> Bool {
  broadcast.channels.size == hosted.views.size and every i, view in hosted.views {
    broadcast.channels[i].audience == view.audience and view.unsent.is_empty()
  }
}

// Applies one event, publishes what each audience may know of it, and returns the host's reply.
fn play(edit hosted: Game, broadcast: Broadcast, parsed: Event?, pace: Pace) -> Text {
  proved require is_served_by(hosted, broadcast)
  claim if succeeds { is_served_by(hosted, broadcast) }

  // The host is told `ok` just when its event was carried out, and each audience was told of it
  // once.
  spec start = old hosted.truth.board
  claim if succeeds {
    if parsed is some(event) and start.accepts(event) {
      result == "ok"
        and identical(hosted.truth.board, start.after(event))
        and every each in broadcast.channels { Hub.publish(token: each.token) called }
        and Broadcast.publish_at_once.calls.size == 1
    } else {
      result != "ok" and identical(hosted, old hosted) and Hub.publish never called
    }
  }

  // A token is sent only what its own audience should be told of this line's event.
  claim before Hub.publish(_, _, token, notices) {
    parsed is some(event) and any each in broadcast.channels {
      each.token == token and notices == report.of_event(start, each.audience, event)
    }
  }

  event = parsed else return "error bad_line"
  batches = work.carry_out(edit hosted, event, pace) catch Refusal(reason) {
    return "error {reason.name}"
  }

  broadcast.publish(batches)
  "ok"
}

fn read_map(edit connection: Connection, setup: Setup) -> Terrain? {
  var walls = List<Bool>()
  for _ in 0..setup.height {
    walls.append(try requests.parse_row(connection.read_line(requests.max_line_size), setup.width))
  }

  Terrain { width: setup.width, height: setup.height, walls }
}
