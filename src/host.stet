// A host's connection. It owns the game, so no other connection can reach what's hidden, and the
// game lasts as long as it does.
import codec
import shared_state
import tasks
import server/listener { Connection }
import ./channel { Channel }
import ./game { Event, Game, Refusal }
import ./hub { Hub, Shared }
import ./inbox { Inbox }
import ./input
import ./lines
import ./memory
import ./notice { Notice }
import ./report
import ./requests { Setup }
import ./terrain { Terrain }
import ./work { Pace, Plan }
import ./world { Audience }

const orders_per_write = 64  // All of them at once could be 17 MB.

// However the host's connection ends, dropping this closes the channel.
unique type OpenChannel { audience: Audience, token: Text } cleanup close_channel(token)

fn close_channel(token: Str) {
  claim before Hub.close { hub.has_memory() }

  if memory.make_room() {
    shared_state.change(Shared, (state, tx) => state.close(edit tx, token))
  } else {
    shared_state.change(Shared, (state, tx) => state.discard(edit tx, token))
  }
}

fn open_channel(audience: Audience, setup: Setup, map: Terrain) -> OpenChannel {
  claim result.audience == audience

  // The token can't be guessed, and only the spectators' channel is delayed.
  claim any Random.bytes(size) returned secret { size == 16 and result.token == codec.hex(secret) }
  claim any Hub.open(_, token, opened) returned _ {
    token == result.token
      and opened.backlog.delay == if audience is :spectators { setup.spectator_delay } else { 0s }
  }

  // Orders that are given with a team's token bear that team's name.
  claim before Hub.open(_, _, opened) {
    if opened.inbox() is some(orders) {
      audience == :team(orders.team) and orders.width == map.width and orders.height == map.height
    } else {
      audience is :spectators
    }
  }

  greeting = lines.greeting(audience, setup, map)
  delay = if audience is :spectators { setup.spectator_delay } else { 0s }
  token = codec.hex(Random.bytes(16))
  orders = if audience is :team(team) { some(Inbox(team, map.width, map.height)) } else { none }
  shared_state.change(Shared, (state, _) => state.open(token, Channel(greeting, delay, orders)))
  OpenChannel { audience, token }
}

fn OpenChannel.token_line(self) -> Text {
  match @audience {
    :team(team) => "team {team} {@token}\n"
    :spectators => "spectators {@token}\n"
  }
}

pub fn serve(edit connection: Connection, setup: Setup) {
  claim before play { hub.has_memory() }
  claim before end_for_lack_of_memory { last memory.make_room returned false }

  map = read_map(edit connection, setup) else return connection.send("error bad_map\n")
  if not memory.make_room() { fail listener.EndReason.full }
  var hosted = Game(map, setup.teams)
  channels = hosted.views.map(view => open_channel(view.audience, setup, map))
  tokens = channels.map(each => each.token)
  shared_state.change(Shared, (state, _) => state.link(tokens))
  connection.send("{channels.map(each => each.token_line()).join("")}ok\n")

  connection.idle_timeout = forever  // A turn may take hours. TCP keepalive drops a dead host.
  loop {
    invariant is_served_by(hosted, channels)

    connection.mark_idle()
    line = input.read_line(edit connection) else {
      connection.send("error too_long\n")
      continue
    }

    if requests.parse_orders_request(line) is some(patience) {
      if wait_for_orders(edit connection, tokens, patience) { send_orders(edit connection, tokens) }
      connection.send("ok\n")
      continue
    }

    event = requests.parse_event(line)
    Plan { pace, room } = work.plan(hosted, event) else end_for_lack_of_memory(channels)
    reply = play(edit hosted, channels, event, pace)
    _ = take room
    connection.send("{reply}\n")
    _ = tasks.yield_now()  // A burst of events mustn't keep followers and other games waiting.
  }
}

// Refusing just the event would leave the broker judging sight from an old world. All of the
// channels go, even if the first frees just enough, or the next game would be ended too.
fn end_for_lack_of_memory(channels: [OpenChannel]) -> never {
  shared_state.change(Shared, (state, tx) => {
    for each in channels { state.discard(edit tx, each.token) }
  })

  fail listener.EndReason.full
}

// Each view has its audience's channel, and has no notices left over.
spec fn is_served_by(hosted: Game, channels: [OpenChannel]) -> Bool {
  channels.size == hosted.views.size and every i, view in hosted.views {
    channels[i].audience == view.audience and view.unsent.is_empty()
  }
}

// Applies one event, publishes what each audience may know of it, and returns the host's reply.
fn play(edit hosted: Game, channels: [OpenChannel], parsed: Event?, pace: Pace) -> Text {
  proved require is_served_by(hosted, channels)
  claim if succeeds { is_served_by(hosted, channels) }

  // The host is told `ok` just when its event was carried out, and each audience was told of it
  // once.
  spec start = old hosted.truth.board
  claim if succeeds {
    if parsed is some(event) and start.accepts(event) {
      result == "ok"
        and identical(hosted.truth.board, start.after(event))
        and every each in channels { Hub.publish(token: each.token) called }
        and publish.calls.size == 1
    } else {
      result != "ok" and identical(hosted, old hosted) and Hub.publish never called
    }
  }

  // A token is sent only what its own audience should be told of this line's event.
  claim before Hub.publish(_, _, token, notices) {
    parsed is some(event) and any each in channels {
      each.token == token and notices == report.of_event(start, each.audience, event)
    }
  }

  event = parsed else return "error bad_line"
  batches = work.carry_out(edit hosted, event, pace) catch Refusal(reason) {
    return "error {reason.name}"
  }

  // An event that spectators don't hear of releases nothing, so it mustn't pay for what's due.
  spectators = channels.size - 1
  if not batches[spectators].is_empty() { memory.catch_up(channels[spectators].token) }
  publish(channels, batches)
  "ok"
}

fn publish(channels: [OpenChannel], batches: [Frozen<List<Notice>>]) {
  claim shared_state.change.calls.size == 1

  shared_state.change(Shared, (state, tx) => {
    claim Hub.publish.calls.size == channels.size

    for i, each in channels { state.publish(edit tx, each.token, batches[i]) }
  })
}

fn read_map(edit connection: Connection, setup: Setup) -> Terrain? {
  var walls = List<Bool>()
  for _ in 0..setup.height {
    walls.append(try requests.parse_row(connection.read_line(requests.max_line_size), setup.width))
  }

  Terrain { width: setup.width, height: setup.height, walls }
}

// ## Orders

// Returns whether any is waiting. The host's next line ends the wait, and is left unread.
fn wait_for_orders(edit connection: Connection, tokens: [Text], patience: Duration) -> Bool {
  deadline = Clock.monotonic() + patience
  order_added = hub.orders_for(tokens[tokens.size - 1])
  while not has_orders(tokens) {
    left = deadline - Clock.monotonic()
    if left <= 0s { break }
    connection.mark_idle()  // A shutdown needn't wait for this reply.
    if input.wait_for_line_or(edit connection, order_added, left, () => has_orders(tokens)) {
      break
    }
  }

  has_orders(tokens)
}

fn has_orders(tokens: [Text]) -> Bool {
  shared_state.read(Shared, state => state.has_orders(tokens))
}

fn send_orders(edit connection: Connection, tokens: [Text]) {
  _ = memory.make_room()
  orders = shared_state.change(Shared, (state, _) => state.take_orders(tokens))
  for batch in orders.chunks(orders_per_write) {
    connection.send(batch.map(each => lines.of_order(each)).join(""))
  }
}
