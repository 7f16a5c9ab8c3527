import ./helpers { scout, tile }
import ./notice { Effect }

test "each visible stretch of a move is one line" {
  notices: List<Notice> = [
    :step("a", tile(1, 0)),
    :step("a", tile(2, 0)),
    :disappear("a", :fog),
    :appear("a", scout("red", 5, 0, 3)),
    :step("a", tile(6, 0)),
    :step("b", tile(7, 0)),
  ]
  expect of_notices(notices)
    == "move a 1,0 2,0\ndisappear a fog\nappear a red scout 5,0 3\nmove a 6,0\nmove b 7,0\n"
}

test "effects and alliances are written as the host writes them" {
  hit = Effect { at: tile(1, 2), source: "a", label: "hit 3" }
  expect of_notice(:effect(hit)) == "effect 1,2 a hit 3\n"
  expect of_notice(:effect(Effect { ..hit, source: none })) == "effect 1,2 ? hit 3\n"
  expect of_notice(:alliance("red", "blue", true)) == "ally red blue\n"
  expect of_notice(:alliance("red", "blue", false)) == "unally red blue\n"
}
