import random
import ./helpers { map_of, scout, tile }
import ./model { Model, audiences, teams }

test "events that are worked out on another thread are told as the model says" (seed: u32) {
  var rng = random.new(seed)
  map = model.random_map(edit rng)
  var hosted = Game(map, teams), models = List.filled(audiences.size, Model { map })
  for _ in 0..20 {
    event = models[0].random_event(edit rng)
    batches = trim_on_thread(edit hosted, event)
    for i, audience in audiences { expect batches[i][..] == models[i].apply(audience, event) }
  }
}

test "events that are worked out a step at a time are told as the model says" (seed: u32)
    with Shared = hub.new() {
  var rng = random.new(seed)
  map = model.random_map(edit rng)
  var hosted = Game(map, teams), models = List.filled(audiences.size, Model { map })
  for _ in 0..20 {
    event = models[0].random_event(edit rng)
    batches = trim_while_making_room(edit hosted, event)
    for i, audience in audiences { expect batches[i][..] == models[i].apply(audience, event) }
  }
}

test "a move that leaves the map takes none of its steps" with Shared = hub.new() {
  var hosted = Game(map_of("..."), teams)
  _ = trim(edit hosted, :spawn("a", scout("red", 0, 0, 0)))
  expect trim_while_making_room(edit hosted, :move("a", [tile(1, 0), tile(3, 0)])) fails Refusal(
    :off_map
  )
  expect trim(edit hosted, :move("a", [tile(1, 0)]))[0][..] == [:step("a", tile(1, 0))]
}

test "a refusal on another thread leaves the game as it was" {
  var hosted = Game(map_of("..."), teams)
  _ = trim(edit hosted, :spawn("a", scout("red", 0, 0, 0)))
  expect trim_on_thread(edit hosted, :move("a", [tile(1, 0), tile(3, 0)])) fails Refusal(:off_map)
  expect trim(edit hosted, :move("a", [tile(1, 0)]))[0][..] == [:step("a", tile(1, 0))]
}
