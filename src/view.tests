import ./helpers { map_of, scout, tile }

// Red's guard sees the first three tiles.
fn guarded_corridor() -> World {
  var truth = World(map_of("......"), ["red", "blue"])
  _ = truth.put("guard", scout("red", 0, 0, 2))
  truth
}

test "a unit appears, steps and disappears, and nothing is said twice" {
  var truth = guarded_corridor(), red = View(:team("red"))
  for x in [4, 3, 2, 2, 1, 3, 4] {
    _ = truth.put("spy", scout("blue", x, 0, 0))
    red.update(truth, "spy")
  }

  expect red.take_unsent()
    == [:appear("spy", scout("blue", 2, 0, 0)), :step("spy", tile(1, 0)), :disappear("spy", :fog)]
  expect red.take_unsent().is_empty()
}

test "an effect is told only where it's seen, and without a hidden source" {
  var truth = guarded_corridor(), red = View(:team("red"))
  _ = truth.put("sniper", scout("blue", 5, 0, 9))
  for name in ["guard", "sniper"] { red.update(truth, name) }
  _ = red.take_unsent()

  for x in [2, 3] {
    red.relay_effect(truth, Effect { at: tile(x, 0), source: "sniper", label: "hit" })
  }

  expect red.take_unsent() == [:effect(Effect { at: tile(2, 0), source: none, label: "hit" })]
}
