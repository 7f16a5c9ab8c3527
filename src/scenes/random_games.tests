// Random games, whose every line is compared with the slow model.
import random
import server/scenarios { close, wait }
import ../game { Event }
import ../main { Hosted, expect_last_words, host_game, receive, red, send, with_broker }
import ../model { Model, ModelOrder, audiences }
import ../terrain { Terrain }

fn host_model_game(connection: Str, map: Terrain, delay: Duration) -> Hosted {
  host_game(connection, delay.seconds(), model.teams.join(" "), model.rows_of(map).join("\n"))
}

fn play_events(connection: Str, events: [Event]) {
  if events.is_empty() { return }
  expect send(connection, events.map(model.event_line).join("")) == "ok\n".repeat(events.size)
}

// All that a follower should get on joining a game that's in this state.
fn welcome(state: Model, audience_index: Size, delay: Duration) -> Text {
  audience = audiences[audience_index]
  role = if audience is :team(team) { "team {team}" } else { "spectator {delay.seconds()}" }
  rows = model.rows_of(state.map).map(row => "row {row}\n").join("")
  recap = model.notice_lines(state.recap(audience))
  "welcome {role}\nteams red green blue\nmap 7 5\n{rows}{recap}ready\n"
}

test "every follower gets the model's lines on time, whenever it joins" (seed: u32) with scenarios {
  with_broker(() => {
    // The host sends a round of events each minute, and the spectators are two rounds behind.
    (round_count, delay) = (8, 90s)
    var rng = random.new(seed)
    map = model.random_map(edit rng)
    game = host_model_game("host", map, delay)
    var truth = Model { map }, models = List.filled(audiences.size, Model { map })
    var rounds = List<List<Event>>(), followers = List<(Text, Size)>()
    for round in 0..round_count {
      game.wait_until(round * 60)
      rounds.push(truth.random_events(edit rng, 5))
      play_events("host", rounds[round])

      for i, audience in audiences {
        due = rounds.get(if audience is :spectators { round - 2 } else { round }) else []
        var expected = ""
        for event in due {
          expected.add(model.notice_lines(models[i].apply(audience, event)))
        }

        for (name, audience_index) in followers {
          if audience_index == i { expect receive(name) == expected }
        }

        if round == round_count - 1 or rng.below(3) == 0 {
          name = "follower-{followers.size}"
          expect send(name, game.join_line(audience)) == welcome(models[i], i, delay)
          followers.push((name, i))
        }
      }
    }

    close("host")
    wait(delay)
    var last_lines = ""
    for event in rounds[round_count - 2] + rounds[round_count - 1] {
      last_lines.add(model.notice_lines(models[3].apply(:spectators, event)))
    }

    for (name, i) in followers {
      expect_last_words(
        name,
        "",
        if audiences[i] is :spectators { "{last_lines}end\n" } else { "end\n" },
      )
    }
  })
}

test "red can't tell apart two games that differ only in the fog" (seed: u32) with scenarios {
  with_broker(() => {
    var rng = random.new(seed)
    map = model.random_map(edit rng)
    var truth = Model { map }, quiet = List<Event>(), busy = List<Event>()
    for _ in 0..30 {
      busy.append(truth.random_detour(edit rng))
      event = truth.random_events(edit rng, 1)[0]
      busy.push(event)
      if truth.as_red_knows_it(event) is some(known) { quiet.push(known) }
    }

    var streams = List<Text>()
    for i, events in [quiet, busy] {
      game = host_model_game("host-{i}", map, 0s)
      var stream = send("early-{i}", game.join_line(red))
      play_events("host-{i}", events)
      stream.add(receive("early-{i}"))
      stream.add(send("late-{i}", game.join_line(red)))
      streams.push(stream)
    }

    expect streams[0] == streams[1]
  })
}

test "orders are judged, withdrawn and collected as the model says" (seed: u32) with scenarios {
  with_broker(() => {
    var rng = random.new(seed)
    map = model.random_map(edit rng)
    game = host_model_game("host", map, 0s)
    var truth = Model { map }, waiting = List<ModelOrder>()
    for team in model.teams { _ = game.join(team, :team(team)) }
    for round in 0..8 {
      var events = List<Event>()
      for _ in 0..5 {
        event = truth.random_event(edit rng)
        waiting = truth.orders_kept(event, waiting)
        _ = truth.apply(:spectators, event)
        events.push(event)
      }

      play_events("host", events)
      if round == 7 or rng.below(3) == 0 {
        collected = waiting.map(order => "order {order.team} {order.words()}\n").join("")
        expect send("host", "orders 0\n") == "{collected}ok\n"
        waiting.clear()
      }

      for _ in 0..2 {
        team = model.teams[rng.below(3)]
        expect not receive(team).contains("plan")
        orders = List.filled_by(6, _ => model.random_order(edit rng, team))
        expect send(team, orders.map(order => "order {order.words()}\n").join(""))
          == orders.map(order => truth.reply_to(order)).join("")
        waiting.append(orders.filter(order => truth.reply_to(order) == "ok\n"))
      }
    }
  })
}
