type Which = Int where 0 <= it < 3

type Step = open(delay_seconds: u8) | close(Which) | join(Which) | leave(Which) | wait(seconds: u8)

// What decides whether a token works. `ends_at` is none until the host has left.
data ModelGame {
  token: Text,
  delay: Duration,
  ends_at: MonotonicTime?,
  fans: List<FollowerId> = [],
}

fn ModelGame.is_kept(self) -> Bool {
  ends_at = @ends_at else return true
  not @fans.is_empty() or Clock.monotonic() < ends_at
}

fn take_step(edit games: List<ModelGame>, step: Step) {
  match step {
    :open(seconds) => {
      game = ModelGame {
        token: "{games.size}",
        delay: Duration.from_seconds(seconds),
        ends_at: none,
      }

      shared_state.change(Shared, (state, _) => state.open(game.token, Channel("", game.delay)))
      games.insert(0, game)
    }
    :close(which) => if edit games.get(which) is some(game) {
      shared_state.change(Shared, (state, tx) => state.close(edit tx, game.token))
      if game.ends_at is none { game.ends_at = Clock.monotonic() + game.delay }
    }
    :join(which) => if edit games.get(which) is some(game) {
      joined = shared_state.change(Shared, (state, _) => state.join(game.token))
      expect (joined is not none) == game.is_kept()
      if joined is some((fan, _)) { game.fans.push(fan) }
    }
    :leave(which) => if edit games.get(which) is some(game) and game.fans.pop() is some(fan) {
      shared_state.change(Shared, (state, tx) => state.leave(edit tx, game.token, fan))
    }
    :wait(seconds) => _ = tasks.sleep(Duration.from_seconds(seconds) + 1ms)
  }
}

fn kept_tokens() -> List<Text> {
  shared_state.read(Shared, state => state.channels.keys().sorted())
}

test "a channel is kept just as long as its token works" (steps: List<Step>) with Shared = new() {
  tasks.cancel_when(() => {
    var games = List<ModelGame>()
    for step in steps {
      take_step(edit games, step)
      expect kept_tokens() == games.filter(game => game.is_kept()).map(game => game.token).sorted()
      expect shared_state.read(Shared, state => state.endings.size()) <= kept_tokens().size
    }
  }, expire_games)
}

test "a token stops working on time, even if its channel is dropped late" (steps: List<Step>)
    with Shared = new() {
  var games = List<ModelGame>()
  for step in steps { take_step(edit games, step) }
}

test "a discarded channel's followers are told why their streams have ended" {
  var state = Hub {}, tx = Tx.for_test()
  state.open("t", Channel("", 0s))
  (stalled, _) = state.join("t") else panic("the token should work")
  message = notice.Message { team: none, text: "z".repeat(1 << 20) }
  state.publish(edit tx, "t", Frozen.of([Notice.tell(message)]))
  (keen, _) = state.join("t") else panic("the token should work")
  state.cut_off_furthest("t")
  state.discard(edit tx, "t")
  for (follower, words) in [(stalled, "error too_slow\n"), (keen, "error full\n")] {
    delivery = state.collect("t", follower, none)
    expect delivery.text[..] == words and delivery.is_last
    state.leave(edit tx, "t", follower)
  }

  expect state.owed_too_slow.is_empty()
}

type Who = Int where 0 <= it < 6

// At each step a follower joins one of three streams, if it hasn't yet, or its stream grows.
test "followers are cut off furthest first, down to 1 MiB" (steps: List<Who>) {
  var state = Hub {}, tx = Tx.for_test(), lags = Map<(Text, FollowerId), Int>()
  var joined = Set<Int>()
  for token in ["0", "1", "2"] { state.open(token, Channel("", 0s)) }
  for i, who in steps.first_items(20) {
    token = "{who % 3}"
    if joined.add(who) {
      lags[(token, (state.join(token) else panic("it's open")).0)] = 0
    }

    message = notice.Message { team: none, text: "z".repeat(300_000 + i) }
    state.publish(edit tx, token, Frozen.of([Notice.tell(message)]))
    for key in lags.keys() {
      if key.0 == token { lags[key] += "tell * \n".size + message.text.size + 64 }
    }
  }

  while state.find_furthest_behind() is some(token) {
    state.cut_off_furthest(token)
    while state.find_lines_to_free() is some(untidy) { state.free_lines(untidy) }
    greatest = lags.values().max() else 0
    for id in state.channels.at(token).followers_already_cut_off() {
      if lags.swap_remove((token, id)) is some(lag) { expect lag == greatest and lag > 1 << 20 }
    }
  }

  expect lags.values().all(lag => lag <= 1 << 20)
}
