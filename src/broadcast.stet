// The host's end of a game's channels, one for each audience. It opens them, publishes each event
// to them and closes them.
import codec
import shared_state
import server/listener
import ./channel { Channel }
import ./hub { Hub, Shared }
import ./inbox { Inbox }
import ./lines
import ./memory
import ./requests { Setup }
import ./terrain { Terrain }
import ./view { View }
import ./work { Batches }
import ./world { Audience }

// The channels are in the order of the game's views. A game is known by its spectators' token.
pub type Broadcast { pub readonly channels: List<OpenChannel>, pub readonly spectators_token: Text }

// However the host's connection ends, dropping this closes the channel.
pub unique type OpenChannel { pub readonly audience: Audience, pub readonly token: Text }
  cleanup close_channel(token)

pub fn Broadcast.new(views: [View], setup: Setup, map: Terrain) -> Broadcast {
  claim result.channels.size == views.size
  claim every i, view in views { result.channels[i].audience == view.audience }
  claim before open_channel(spectators_token: token) { new_token returned token }

  spectators_token = new_token()
  channels = views.map(view => open_channel(view.audience, spectators_token, setup, map))
  Broadcast { channels, spectators_token }
}

fn new_token() -> Text {
  // It can't be guessed.
  claim any Random.bytes(size) returned secret { size == 16 and result == codec.hex(secret) }

  codec.hex(Random.bytes(16))
}

fn open_channel(
  audience: Audience,
  spectators_token: Str,
  setup: Setup,
  map: Terrain,
) -> OpenChannel {
  claim result.audience == audience

  // Each team has a token of its own, and only the spectators' channel is delayed.
  claim if audience is :spectators {
    result.token == spectators_token
  } else {
    any new_token returned token { token == result.token }
  }

  claim any Hub.open(_, token, opened) returned _ {
    token == result.token
      and opened.backlog.delay == if audience is :spectators { setup.spectator_delay } else { 0s }
  }

  // Orders that are given with a team's token bear that team's name, and wake this game's host.
  claim before Hub.open(_, _, opened) {
    if opened.inbox() is some(orders) {
      audience == :team(orders.team)
        and orders.spectators_token[..] == spectators_token
        and orders.width == map.width
        and orders.height == map.height
    } else {
      audience is :spectators
    }
  }

  greeting = lines.greeting(audience, setup, map)
  (token, opened) = match audience {
    :team(team) => {
      orders = Inbox(team, spectators_token, map.width, map.height)
      (new_token(), Channel(greeting, 0s, orders))
    }
    :spectators => (Text(spectators_token), Channel(greeting, setup.spectator_delay))
  }

  shared_state.change(Shared, (state, _) => state.open(token, opened))
  OpenChannel { audience, token }
}

fn close_channel(token: Str) {
  claim before Hub.close { hub.has_memory() }

  if memory.make_room() {
    shared_state.change(Shared, (state, tx) => state.close(edit tx, token))
  } else {
    shared_state.change(Shared, (state, tx) => state.discard(edit tx, token))
  }
}

pub fn Broadcast.token_lines(self) -> Text {
  @channels
    .map(each => match each.audience {
      :team(team) => "team {team} {each.token}\n"
      :spectators => "spectators {each.token}\n"
    })
    .join("")
}

pub fn Broadcast.publish(self, batches: Batches) {
  // An event that spectators don't hear of releases nothing, so it mustn't pay for what's due.
  for i, each in @channels {
    if each.audience is :spectators and not batches[i].is_empty() { memory.catch_up(each.token) }
  }

  @publish_at_once(batches)
}

fn Broadcast.publish_at_once(self, batches: Batches) {
  claim shared_state.change.calls.size == 1

  shared_state.change(Shared, (state, tx) => {
    claim Hub.publish.calls.size == @channels.size

    for i, each in @channels { state.publish(edit tx, each.token, batches[i]) }
  })
}

// Refusing just one event would leave the broker judging sight from an old world. All of the
// channels go, even if the first frees just enough, or the next game would be ended too.
pub fn Broadcast.end_for_lack_of_memory(self) -> never {
  shared_state.change(Shared, (state, tx) => {
    for each in @channels { state.discard(edit tx, each.token) }
  })

  fail listener.EndReason.full
}
