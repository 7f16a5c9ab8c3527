import random
import ./helpers { map_of, scout, tile }
import ./hub { Shared }
import ./model { Model, audiences, teams }

test "at every pace, events are told as the model says" (seed: u32) with Shared = hub.new() {
  for pace in Pace.all {
    var rng = random.new(seed)
    map = model.random_map(edit rng)
    var hosted = Game(map, teams), models = List.filled(audiences.size, Model { map })
    for _ in 0..20 {
      event = models[0].random_event(edit rng)
      batches = carry_out(edit hosted, event, pace)
      for i, audience in audiences { expect batches[i][..] == models[i].apply(audience, event) }
    }
  }
}

test "at every pace, a move that leaves the map takes none of its steps" with Shared = hub.new() {
  var hosted = Game(map_of("..."), teams)
  _ = carry_out(edit hosted, :spawn("a", scout("red", 0, 0, 0)), :at_once)
  too_far = Event.move("a", [tile(1, 0), tile(3, 0)])
  expect carry_out(edit hosted, too_far, each(Pace.all)) fails Refusal(:off_map)
  batches = carry_out(edit hosted, :move("a", [tile(1, 0)]), :at_once)
  expect batches[0][..] == [:step("a", tile(1, 0))]
}
