import random
import ./helpers { map_of, scout, tile }
import ./model { Model, audiences, teams }

test "every audience is told what the model says, in random games" (seed: u32) {
  var rng = random.new(seed)
  map = model.random_map(edit rng)
  var game = Game(map, teams), models = List.filled(audiences.size, Model { map })
  for _ in 0..40 {
    event = models[0].random_event(edit rng)
    game.apply(event)
    for i, notices in game.take_notices() { expect notices == models[i].apply(audiences[i], event) }
  }
}

test "the order of a team's notices doesn't tell it of a removal in the fog" {
  var game = Game(map_of(".".repeat(20)), teams)
  game.apply(:spawn("far", scout("blue", 19, 0, 0)))
  game.apply(:spawn("a", scout("blue", 1, 0, 0)))
  game.apply(:spawn("b", scout("blue", 2, 0, 0)))
  if each(false, true) { game.apply(:remove("far")) }
  game.apply(:spawn("eye", scout("red", 0, 0, 2)))
  expect game.take_notices()[0] == [
    :appear("eye", scout("red", 0, 0, 2)),
    :appear("a", scout("blue", 1, 0, 0)),
    :appear("b", scout("blue", 2, 0, 0)),
  ]
}

test "the order of a team's notices doesn't tell it which unit was spawned first" {
  var game = Game(map_of("..."), teams)
  for x in each([1, 2], [2, 1]) { game.apply(:spawn("unit-{x}", scout("blue", x, 0, 0))) }
  game.apply(:alliance("red", "blue", true))
  expect game.take_notices()[0] == [
    :alliance("red", "blue", true),
    :appear("unit-1", scout("blue", 1, 0, 0)),
    :appear("unit-2", scout("blue", 2, 0, 0)),
  ]
}

test "an event that makes no sense is refused, and nobody hears of it" {
  var game = Game(map_of("...\n..."), teams)
  game.apply(:spawn("a", scout("red", 0, 0, 1)))
  game.apply(:alliance("red", "green", true))
  _ = game.take_notices()

  expect game.apply(:spawn("a", scout("blue", 1, 0, 1))) fails :unit_exists
  expect game.apply(:spawn("b", scout("pink", 1, 0, 1))) fails :unknown_team
  expect game.apply(:spawn("b", scout("red", 3, 0, 1))) fails :off_map
  expect game.apply(:move("a", [tile(0, 1), tile(0, 2)])) fails :off_map
  expect game.apply(:move("b", [tile(0, 1)])) fails :unknown_unit
  expect game.apply(:remove("b")) fails :unknown_unit
  expect game.apply(:effect(Effect { at: tile(0, 0), source: "b", label: "x" })) fails :unknown_unit
  expect game.apply(:effect(Effect { at: tile(3, 0), source: "a", label: "x" })) fails :off_map
  expect game.apply(:alliance("red", "pink", true)) fails :unknown_team
  expect game.apply(:alliance("pink", "red", true)) fails :unknown_team
  expect game.apply(:alliance("red", "red", false)) fails :same_team
  expect game.apply(:alliance("green", "red", true)) fails :already_allied
  expect game.apply(:alliance("red", "blue", false)) fails :not_allied
  expect game.apply(:tell(Message { team: "pink", text: "hi" })) fails :unknown_team
  expect game.take_notices().all(notices => notices.is_empty())
}

test "a game holds 1,000 units at a time" {
  var game = Game(map_of("."), teams)
  for i in 0..1000 { game.apply(:spawn("unit-{i}", scout("red", 0, 0, 0))) }
  expect game.apply(:spawn("extra", scout("red", 0, 0, 0))) fails :too_many_units
  game.apply(:remove("unit-0"))
  game.apply(:spawn("extra", scout("red", 0, 0, 0)))
}
