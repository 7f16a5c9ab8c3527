// The tile map.

pub const max_side = 256

pub type Side = Int where 1 <= it <= max_side
pub type Coordinate = Int where 0 <= it < max_side

// 0,0 is the first tile of the first row.
pub data Tile { x: Coordinate, y: Coordinate }

// `walls` lists the tiles row by row.
pub data Terrain { width: Side, height: Side, walls: List<Bool> } where walls.size == width * height

pub fn Terrain.has(self, tile: Tile) -> Bool { tile.x < @width and tile.y < @height }
