import random
import ./helpers { map_of, model_sees, tile, tiles_of }

// Redraws a map with `?` on each tile that the unit at `@` can't see.
fn fogged(picture: Str, range: Range) -> Text {
  map = map_of(picture)
  marks = picture.lines().join("")
  eye = tiles_of(map)[marks.find('@') else panic("the picture has no unit")]
  var text = ""
  for i, target in tiles_of(map) {
    if i > 0 and target.x == 0 { text.push('\n') }
    text.push(if sees(map, eye, range, target) { marks[i] } else { '?' })
  }

  text
}

test "a range is a circle" {
  expect fogged("@....\n.....\n.....\n.....", 3) == """
    @...?
    ...??
    ...??
    .????
    """
  expect fogged("@.", 0) == "@?"
}

test "a wall is seen, and casts a shadow that widens" {
  expect fogged(".......\n@.#....\n.......", 9) == """
    ....???
    @.#????
    ....???
    """
}

test "sight grazes one corner, but doesn't slip between two" {
  expect fogged("@#\n..", 9) == "@#\n.."
  expect fogged("@#\n#.", 9) == "@#\n#?"
}

test "the longest range spans the largest map" {
  map = Terrain { width: 256, height: 256, walls: List.filled(256 * 256, false) }
  expect sees(map, tile(0, 255), 400, tile(255, 0))
}

test "sight agrees with the model, and is the same both ways" (seed: u32) {
  var rng = random.new(seed)
  map = Terrain { width: 7, height: 4, walls: List.filled_by(28, _ => rng.below(4) == 0) }
  from = tile(rng.below(7), rng.below(4))
  range = rng.below(8)
  for to in tiles_of(map) {
    expect sees(map, from, range, to) == model_sees(map, from, range, to)
    expect sees(map, from, range, to) == sees(map, to, range, from)
  }
}
