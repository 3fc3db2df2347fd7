// The fixtures that stand in each day's yard, and what they get in the way of.
import random { Rng }
import vectors { vec2 }
import ./body { Vector, distance, find_tile, middle_of, tile_under }
import ./yard { Tile, TileSet, column_of, row_of }

pub type Kind = shed | railing | bed

// A block of tiles. Its columns and rows include both ends.
pub data Fixture { kind: Kind, left: Size, right: Size, top: Size, bottom: Size }

pub table Layout | title: Str       | hint: Str {
  blacktop       | "The blacktop"   | "There's nowhere to hide, so circle wide."
  shed           | "The shed"       | "Chase them round it, then swap ends to meet them."
  bike_racks     | "The bike racks" | "Stretch from a railing to the fence to pen them."
  ball_court     | "The ball court" | "Cover both gates at once to shut them in."
  garden         | "The garden"     | "Herd them inside the railings, then close the open side."
}

table fixtures_in(layout: Layout) -> [Fixture] {
  :blacktop   => []
  :shed       => shed
  :bike_racks => bike_racks
  :ball_court => ball_court
  :garden     => garden
}

const shed: List<Fixture> = [Fixture { kind: :shed, left: 18, right: 22, top: 8, bottom: 11 }]

const bike_racks: List<Fixture> = [
  Fixture { kind: :railing, left: 13, right: 13, top: 0, bottom: 7 },
  Fixture { kind: :railing, left: 26, right: 26, top: 12, bottom: 19 },
]

const ball_court: List<Fixture> = [
  Fixture { kind: :railing, left: 26, right: 26, top: 0, bottom: 2 },
  Fixture { kind: :railing, left: 26, right: 26, top: 7, bottom: 12 },
  Fixture { kind: :railing, left: 26, right: 26, top: 17, bottom: 19 },
]

const garden: List<Fixture> = [
  Fixture { kind: :railing, left: 24, right: 32, top: 5, bottom: 5 },
  Fixture { kind: :railing, left: 24, right: 32, top: 14, bottom: 14 },
  Fixture { kind: :railing, left: 32, right: 32, top: 6, bottom: 13 },
  Fixture { kind: :bed, left: 11, right: 14, top: 4, bottom: 6 },
  Fixture { kind: :bed, left: 11, right: 14, top: 13, bottom: 15 },
]

fn Fixture.covers(self, tile: Tile) -> Bool {
  @left <= column_of(tile) <= @right and @top <= row_of(tile) <= @bottom
}

pub fn Layout.is_bare(self) -> Bool { fixtures_in(self).is_empty() }

pub fn Layout.kind_at(self, tile: Tile) -> Kind? {
  fixtures_in(self).first_where(fixture => fixture.covers(tile))?.kind
}

pub fn Layout.is_solid(self, tile: Tile) -> Bool { @kind_at(tile) is not none }

pub fn Layout.solid_tiles(self) -> TileSet {
  claim every tile: Tile { result[tile] == @is_solid(tile) }

  var tiles = yard.no_tiles()
  for tile in 0..yard.tile_count { tiles[tile] = @is_solid(tile) }
  tiles
}

// The line's ends are on tiles `a` and `b`. If it only touches a corner, it doesn't cross.
fn Fixture.is_crossed(self, from: Vector, to: Vector, a: Tile, b: Tile) -> Bool {
  if max(column_of(a), column_of(b)) < @left or min(column_of(a), column_of(b)) > @right {
    return false
  }

  if max(row_of(a), row_of(b)) < @top or min(row_of(a), row_of(b)) > @bottom { return false }
  if @covers(a) or @covers(b) or column_of(a) == column_of(b) or row_of(a) == row_of(b) {
    return true
  }

  // A line along a diagonal of tiles crosses each of them, even if it runs by their corners.
  is_diagonal = (column_of(a) - column_of(b)).abs() == (row_of(a) - row_of(b)).abs()
  @straddles(from, to) or (is_diagonal and @straddles(middle_of(a), middle_of(b)))
}

fn Fixture.straddles(self, from: Vector, to: Vector) -> Bool {
  @has_corner_to_right(from, to) and @has_corner_to_right(to, from)
}

// Returns whether any corner is on the right of someone who runs along the line.
fn Fixture.has_corner_to_right(self, from: Vector, to: Vector) -> Bool {
  (left, right, top, bottom) = (F64(@left), F64(@right + 1), F64(@top), F64(@bottom + 1))
  corners = [vec2(left, top), vec2(right, top), vec2(left, bottom), vec2(right, bottom)]
  corners.any(corner => (from - corner).cross(to - corner) > 0.0)
}

// The point is in the yard, on a tile that has no fixture.
pub spec fn Layout.has_room_at(self, point: Vector) -> Bool {
  find_tile(point) is some(tile) and not @is_solid(tile)
}

// A random spot has at least this many tiles between it and the fence.
const fence_clearance = 4

// Returns the middle of a tile that's well clear of the fence, and isn't a fixture's.
pub fn Layout.random_spot(self, edit rng: Rng, first_column: Int = fence_clearance) -> Vector {
  claim @has_room_at(result)

  loop {
    column = rng.between(first_column, yard.columns - 1 - fence_clearance)
    tile = yard.tile_at(column, rng.between(fence_clearance, yard.rows - 1 - fence_clearance))
    if not @is_solid(tile) { return middle_of(tile) }
  }
}

// Returns whether the straight line between two points stays in the yard and off every fixture.
pub fn Layout.is_clear(self, from: Vector, to: Vector) -> Bool {
  claim never panics
  claim if result { @has_room_at(from) and @has_room_at(to) }
  claim if find_tile(from) == find_tile(to) { result == @has_room_at(from) }

  (some(a), some(b)) = (find_tile(from), find_tile(to)) else return false
  not fixtures_in(self).any(fixture => fixture.is_crossed(from, to, a, b))
}

pub proof fn is_clear_both_ways(layout: Layout) {
  claim every a: Vector, b: Vector { layout.is_clear(a, b) == layout.is_clear(b, a) }
}

// Returns the tiles for arms that lead from `a` to `b`. Where the nearest to a straight line would
// clip a fixture's corner, they pass beside it. Arms always fit if the line itself is clear.
pub fn Layout.wall_between(self, a: Tile, b: Tile) -> List<Tile>? {
  claim if result is some(wall) {
    yard.is_straight_wall(wall, a, b) and every tile in wall { not @is_solid(tile) }
  }

  straight = yard.tiles_between(a, b)
  if not straight.any(tile => @is_solid(tile)) { return straight }
  if @is_solid(a) { return none }
  for next in yard.moves_toward(a, b) {
    if @wall_between(next, b) is some(rest) { return [a] + rest }
  }

  none
}

// Like the fence, a fixture holds a catcher back to the middle of the tile beside it.
pub fn Layout.held_back(self, point: Vector) -> Vector {
  tile = tile_under(point)
  middle = middle_of(tile)
  [left, right, above, below] = yard.sides(tile)
  var spot = point
  if @is_solid(left) { spot.x = max(spot.x, middle.x) }
  if @is_solid(right) { spot.x = min(spot.x, middle.x) }
  if @is_solid(above) { spot.y = max(spot.y, middle.y) }
  if @is_solid(below) { spot.y = min(spot.y, middle.y) }
  spot
}

// Returns the point to run straight at in order to get to `goal`. If a fixture is in the way, it's
// the tile in sight that leaves the shortest walk, so getting there always brings the goal nearer.
pub fn Layout.waypoint(self, from: Vector, goal: Vector) -> Vector {
  if @is_clear(from, goal) { return goal }

  var hidden = yard.no_tiles()
  for tile in 0..yard.tile_count { hidden[tile] = not @is_clear(from, middle_of(tile)) }
  in_sight = yard.nearest_exits(hidden, tile_under(goal), @solid_tiles())
  nearest = in_sight.min_by(tile => distance(from, middle_of(tile)))
  middle_of(nearest else panic("the fixtures cut nothing off"))
}
