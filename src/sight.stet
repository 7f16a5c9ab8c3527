// Lines of sight. The specs say in plain geometry what can be seen, and the code walks the line.
import ./terrain { Coordinate, Terrain, Tile }

// The largest map's diagonal is shorter than this.
pub type Range = Int where 0 <= it <= 400

// ## The geometry
//
// Sight runs straight from the center of one tile to the center of another, which is `wide` columns
// and `tall` rows away. The tile (i, j) is i columns and j rows from the first, toward the second.

pub spec fn is_in_sight(map: Terrain, from: Tile, range: Int, to: Tile) -> Bool {
  wide = (to.x - from.x).abs()
  tall = (to.y - from.y).abs()
  wide * wide + tall * tall <= range * range and is_unblocked(map, from, to)
}

spec fn is_unblocked(map: Terrain, from: Tile, to: Tile) -> Bool {
  every i in 0..=(to.x - from.x).abs() {
    every j in 0..=(to.y - from.y).abs() { not is_blocked_at(map, from, to, i, j) }
  }
}

// The line is blocked by a wall that it crosses between its ends, and by two walls whose corners
// meet on it. It may graze the corner of one.
spec fn is_blocked_at(map: Terrain, from: Tile, to: Tile, i: Int, j: Int) -> Bool {
  wide = (to.x - from.x).abs()
  tall = (to.y - from.y).abs()
  is_end = (i == 0 and j == 0) or (i == wide and j == tall)
  leaves_by_corner = i < wide and j < tall and (2 * i + 1) * tall == (2 * j + 1) * wide
  is_pinched = is_wall_along(map, from, to, i + 1, j) and is_wall_along(map, from, to, i, j + 1)
  (crosses(wide, tall, i, j) and not is_end and is_wall_along(map, from, to, i, j))
    or (leaves_by_corner and is_pinched)
}

// The line crosses a tile that has a corner on each side of it.
spec fn crosses(wide: Int, tall: Int, i: Int, j: Int) -> Bool {
  2 * (i * tall - j * wide).abs() < wide + tall
}

spec fn is_wall_along(map: Terrain, from: Tile, to: Tile, i: Int, j: Int) -> Bool {
  x = if to.x < from.x { from.x - i } else { from.x + i }
  y = if to.y < from.y { from.y - j } else { from.y + j }
  map.walls.get(y * map.width + x) == true
}

// Walls favor nobody: if a unit can see another, one with the same range can see it back.
pub proof fn sight_is_mutual(map: Terrain, a: Tile, range: Int, b: Tile) {
  require is_in_sight(map, a, range, b)
  claim is_in_sight(map, b, range, a)

  wide = (b.x - a.x).abs()
  tall = (b.y - a.y).abs()
  prove every i in 0..=wide {
    every j in 0..=tall { not is_blocked_at(map, b, a, i, j) }
  } by {
    prove not is_blocked_at(map, a, b, wide - i, tall - j)
    prove i == wide or j == tall or not is_blocked_at(map, a, b, wide - i - 1, tall - j - 1)
  }
}

// ## The code

pub fn sees(map: Terrain, from: Tile, range: Range, to: Tile) -> Bool {
  proved require map.has(from), map.has(to)
  claim result == is_in_sight(map, from, range, to)

  wide = (to.x - from.x).abs()
  tall = (to.y - from.y).abs()
  wide * wide + tall * tall <= range * range and has_clear_line(map, from, to)
}

fn has_clear_line(map: Terrain, from: Tile, to: Tile) -> Bool {
  require map.has(from), map.has(to)
  claim result == is_unblocked(map, from, to)

  wide = (to.x - from.x).abs()
  tall = (to.y - from.y).abs()
  var i = 0, j = 0
  while i < wide or j < tall {
    invariant 0 <= i <= wide and 0 <= j <= tall
    invariant crosses(wide, tall, i, j) or wide + tall == 0
    invariant every p in 0..=wide {
      every q in 0..=tall {
        (p >= i and q >= j) or not is_blocked_at(map, from, to, p, q)
      }
    }

    if i + j > 0 and has_wall_along(map, from, to, i, j) { return false }

    // This is negative if the line reaches the next column before the next row.
    lead = (2 * i + 1) * tall - (2 * j + 1) * wide
    if lead == 0
        and has_wall_along(map, from, to, i + 1, j)
        and has_wall_along(map, from, to, i, j + 1) {
      return false
    }

    if lead <= 0 { i += 1 }
    if lead >= 0 { j += 1 }
  }

  true
}

fn has_wall_along(map: Terrain, from: Tile, to: Tile, i: Coordinate, j: Coordinate) -> Bool {
  claim result == is_wall_along(map, from, to, i, j)

  x = if to.x < from.x { from.x - i } else { from.x + i }
  y = if to.y < from.y { from.y - j } else { from.y + j }
  map.walls[y * map.width + x]
}
