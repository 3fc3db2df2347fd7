// Where a child is and how they're moving. Distances are in tiles, and speeds in tiles a second.
import vectors { Vec2, vec2 }
import ./yard { Tile }

pub const ticks_per_second = 25
pub const tick_seconds = 1.0 / F64(ticks_per_second)

// x runs right and y runs down, from the yard's top left corner.
pub type Vector = Vec2<F64>

pub const still: Vector = vec2(0.0, 0.0)

pub data Body { position: Vector, velocity: Vector = still }

pub fn distance(a: Vector, b: Vector) -> F64 { (b - a).length() }

// Returns a vector of length 1, or of length 0 if the two points are the same.
pub fn direction(from: Vector, to: Vector) -> Vector { (to - from).normalize_or_zero() }

pub fn at_most(vector: Vector, length: F64) -> Vector {
  if vector.length() > length { vector.normalize_or_zero() * length } else { vector }
}

// The fence stops a child at the middle of the last tile.
pub fn within_fence(point: Vector) -> Vector {
  vec2(point.x.clamp(0.5, F64(yard.columns) - 0.5), point.y.clamp(0.5, F64(yard.rows) - 0.5))
}

// Returns none for a point that's outside the fence.
pub fn find_tile(point: Vector) -> Tile? {
  column = try point.x.floor().to_int(0, yard.columns - 1)
  row = try point.y.floor().to_int(0, yard.rows - 1)
  yard.tile_at(column, row)
}

pub fn tile_under(point: Vector) -> Tile { find_tile(point) else panic("nobody crosses the fence") }

pub fn middle_of(tile: Tile) -> Vector {
  claim find_tile(result) == tile

  prove (F64(yard.column_of(tile)) + 0.5).floor() == F64(yard.column_of(tile))
  prove (F64(yard.row_of(tile)) + 0.5).floor() == F64(yard.row_of(tile))
  vec2(F64(yard.column_of(tile)) + 0.5, F64(yard.row_of(tile)) + 0.5)
}

pub fn Body.tile(self) -> Tile { tile_under(@position) }

// Speeds up or turns toward a velocity, by as much as a child can in one tick.
pub fn Body.accelerate(edit self, wanted: Vector, acceleration: F64) {
  @velocity += at_most(wanted - @velocity, acceleration * tick_seconds)
}

// Returns where one more tick at this velocity leads.
pub fn Body.next_position(self) -> Vector { within_fence(@position + @velocity * tick_seconds) }
