// The host's end of a game's channels, one for each audience. It opens them, publishes each event
// to them and closes them.
import codec
import shared_state
import server/listener
import ./channel { Channel }
import ./hub { Hub, Shared }
import ./inbox { Inbox }
import ./lines
import ./memory
import ./requests { Setup }
import ./terrain { Terrain }
import ./work { Batches }
import ./world { Audience }

// However the host's connection ends, dropping this closes the channel.
pub unique type OpenChannel { pub readonly audience: Audience, pub readonly token: Text }
  cleanup close_channel(token)

fn close_channel(token: Str) {
  claim before Hub.close { hub.has_memory() }

  if memory.make_room() {
    shared_state.change(Shared, (state, tx) => state.close(edit tx, token))
  } else {
    shared_state.change(Shared, (state, tx) => state.discard(edit tx, token))
  }
}

pub fn open_channel(audience: Audience, setup: Setup, map: Terrain) -> OpenChannel {
  claim result.audience == audience

  // The token can't be guessed, and only the spectators' channel is delayed.
  claim any Random.bytes(size) returned secret { size == 16 and result.token == codec.hex(secret) }
  claim any Hub.open(_, token, opened) returned _ {
    token == result.token
      and opened.backlog.delay == if audience is :spectators { setup.spectator_delay } else { 0s }
  }

  // Orders that are given with a team's token bear that team's name.
  claim before Hub.open(_, _, opened) {
    if opened.inbox() is some(orders) {
      audience == :team(orders.team) and orders.width == map.width and orders.height == map.height
    } else {
      audience is :spectators
    }
  }

  greeting = lines.greeting(audience, setup, map)
  delay = if audience is :spectators { setup.spectator_delay } else { 0s }
  token = codec.hex(Random.bytes(16))
  orders = if audience is :team(team) { some(Inbox(team, map.width, map.height)) } else { none }
  shared_state.change(Shared, (state, _) => state.open(token, Channel(greeting, delay, orders)))
  OpenChannel { audience, token }
}

pub fn OpenChannel.token_line(self) -> Text {
  match @audience {
    :team(team) => "team {team} {@token}\n"
    :spectators => "spectators {@token}\n"
  }
}

pub fn publish(channels: [OpenChannel], batches: Batches) {
  // An event that spectators don't hear of releases nothing, so it mustn't pay for what's due.
  spectators = channels.size - 1
  if not batches[spectators].is_empty() { memory.catch_up(channels[spectators].token) }
  publish_at_once(channels, batches)
}

fn publish_at_once(channels: [OpenChannel], batches: Batches) {
  claim shared_state.change.calls.size == 1

  shared_state.change(Shared, (state, tx) => {
    claim Hub.publish.calls.size == channels.size

    for i, each in channels { state.publish(edit tx, each.token, batches[i]) }
  })
}

// Refusing just one event would leave the broker judging sight from an old world. All of the
// channels go, even if the first frees just enough, or the next game would be ended too.
pub fn end_for_lack_of_memory(channels: [OpenChannel]) -> never {
  shared_state.change(Shared, (state, tx) => {
    for each in channels { state.discard(edit tx, each.token) }
  })

  fail listener.EndReason.full
}
