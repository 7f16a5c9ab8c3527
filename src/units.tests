import random
import ./helpers { map_of, model_sees, scout }

test "a unit stays in sight until the last of its watchers has gone" {
  var units = Units(map_of("......"))
  red = Set.of<Text>(["red"])
  _ = units.put("target", scout("blue", 0, 0, 0))
  expect not units.sees_unit(red, "target")
  expect units.put("a", scout("red", 2, 0, 2)) == ["target"]
  _ = units.put("b", scout("red", 5, 0, 5))

  _ = units.put("a", scout("red", 3, 0, 2))
  expect units.sees_unit(red, "target")
  _ = units.put("b", none)
  expect not units.sees_unit(red, "target")
}

test "the counts agree with looking afresh" (seed: u32) {
  var rng = random.new(seed), units = Units(map_of("..#..\n.....\n.#.#."))
  for _ in 0..20 {
    unit = scout("team-{rng.below(3)}", rng.below(5), rng.below(3), rng.below(4))
    _ = units.put("unit-{rng.below(5)}", if rng.below(4) == 0 { none } else { unit })

    teams = Set.of(["team-{rng.below(3)}", "team-{rng.below(3)}"])
    for name, target in units.by_name {
      is_seen = units.by_name.any((_, eye) => {
        teams.has(eye.team) and model_sees(units.map, eye.at, eye.range, target.at)
      })

      expect units.sees_unit(teams, name) == is_seen
      expect units.sees_tile(teams, target.at) == is_seen
    }
  }
}
