import ./sight { Range }
import ./terrain { Terrain, Tile }
import ./units { Unit }

pub fn tile(x: Int, y: Int) -> Tile { Tile { x, y } }

pub fn scout(team: Str, x: Int, y: Int, range: Range) -> Unit {
  Unit { team, kind: "scout", at: tile(x, y), range }
}

pub fn map_of(picture: Str) -> Terrain {
  rows = picture.lines()
  walls = rows.join("").bytes.map(byte => byte == '#')
  Terrain { width: rows[0].size, height: rows.size, walls }
}

pub fn tiles_of(map: Terrain) -> List<Tile> {
  List.filled_by(map.walls.size, i => tile(i % map.width, i / map.width))
}

// A slow model of sight. It slides a point along the line, in steps so small that it stops on every
// edge and inside every tile that the line meets.
pub fn model_sees(map: Terrain, from: Tile, range: Int, to: Tile) -> Bool {
  (dx, dy) = (to.x - from.x, to.y - from.y)
  if F64(dx * dx + dy * dy).sqrt() > F64(range) { return false }
  steps = 4 * max(dx.abs(), 1) * max(dy.abs(), 1)
  for step in 0..=steps {
    x = from.x * steps + steps / 2 + dx * step
    y = from.y * steps + steps / 2 + dy * step
    here = tile(x / steps, y / steps)
    index = here.y * map.width + here.x
    if x % steps == 0 and y % steps == 0 {
      above = index - map.width
      beside = if dx * dy > 0 { [above, index - 1] } else { [above - 1, index] }
      if beside.all(each => map.walls[each]) { return false }
    } else if x % steps != 0 and y % steps != 0 {
      if here != from and here != to and map.walls[index] { return false }
    }
  }

  true
}
