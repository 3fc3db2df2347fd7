// The fenced yard, and which parts of it the chain has cut off. It's a grid of square tiles, with
// the fence just outside them.
part yard_lemmas

// A tile is two characters wide, so with the fence and two lines of text this fills 80 by 24.
pub const columns = 39
pub const rows = 20
pub const tile_count = columns * rows

// Tiles are numbered row by row from the top left.
pub type Tile = Int where 0 <= it < tile_count

// Says of each tile whether it's in the set.
pub type TileSet = [Bool; tile_count]

pub fn no_tiles() -> TileSet { [false; tile_count] }

pub fn tile_at(column: Int, row: Int) -> Tile {
  require 0 <= column < columns and 0 <= row < rows

  row * columns + column
}

pub fn column_of(tile: Tile) -> Size { tile % columns }

pub fn row_of(tile: Tile) -> Size { tile / columns }

// Tiles that only meet at a corner aren't side by side, so a diagonal line of arms is a wall.
pub spec fn are_side_by_side(a: Int, b: Int) -> Bool {
  (a % columns - b % columns).abs() + (a / columns - b / columns).abs() == 1
}

// Returns the tiles to the left, right, above and below. Where the fence is, it's `tile` itself.
pub fn sides(tile: Tile) -> [Tile; 4] {
  claim every other: Tile {
    result.has(other) == are_side_by_side(tile, other) or other == tile
  }

  [
    if column_of(tile) > 0 { tile - 1 } else { tile },
    if column_of(tile) < columns - 1 { tile + 1 } else { tile },
    if row_of(tile) > 0 { tile - columns } else { tile },
    if row_of(tile) < rows - 1 { tile + columns } else { tile },
  ]
}

pub fn add_tiles(edit set: TileSet, tiles: [Tile]) {
  claim every tile: Tile { set[tile] == ((old set)[tile] or tiles.has(tile)) }

  for tile in tiles { set[tile] = true }
}

// How many moves a king in chess takes to get from one tile to another.
pub spec fn moves_apart(a: Int, b: Int) -> Int {
  max((a % columns - b % columns).abs(), (a / columns - b / columns).abs())
}

spec fn is_between(n: Int, a: Int, b: Int) -> Bool { min(a, b) <= n <= max(a, b) }

// The wall leads from `a` to `b` with no detour, and each tile touches the next, at least at a
// corner.
pub spec fn is_straight_wall(wall: [Tile], a: Tile, b: Tile) -> Bool {
  wall.size == moves_apart(a, b) + 1
    and wall[0] == a
    and wall[wall.size - 1] == b
    and (every i in 1..wall.size { moves_apart(wall[i - 1], wall[i]) <= 1 })
    and every tile in wall {
      is_between(tile % columns, a % columns, b % columns)
        and is_between(tile / columns, a / columns, b / columns)
    }
}

// Returns the tiles that are nearest to a straight line from the middle of `a` to that of `b`.
pub fn tiles_between(a: Tile, b: Tile) -> List<Tile> {
  claim is_straight_wall(result, a, b)

  steps = max((column_of(a) - column_of(b)).abs(), (row_of(a) - row_of(b)).abs())
  var tiles: List<Tile> = [a]
  for step in 1..steps + 1 {
    invariant tiles.size == step and tiles[0] == a
    invariant step == 1
      or tiles[step - 1] % columns == part_way(column_of(a), column_of(b), step - 1, steps)
    invariant step == 1
      or tiles[step - 1] / columns == part_way(row_of(a), row_of(b), step - 1, steps)

    column = part_way(column_of(a), column_of(b), step, steps)
    row = part_way(row_of(a), row_of(b), step, steps)
    proof moves_by_one(column_of(a), column_of(b), step, steps)
    proof moves_by_one(row_of(a), row_of(b), step, steps)
    tiles.push(tile_at(column, row))
  }

  tiles
}

// Returns the tiles that can follow `a` in a straight wall to `b`.
pub fn moves_toward(a: Tile, b: Tile) -> List<Tile> {
  claim every next in result {
    moves_apart(a, next) == 1
      and moves_apart(next, b) == moves_apart(a, b) - 1
      and is_between(next % columns, a % columns, b % columns)
      and is_between(next / columns, a / columns, b / columns)
  }

  if a == b { return [] }
  (across, down) = (column_of(b) - column_of(a), row_of(b) - row_of(a))
  (column, row) = (column_of(a) + across.sign(), row_of(a) + down.sign())
  var moves: List<Tile> = [tile_at(column, row)]
  if across.abs() > down.abs() { moves.push_unique(tile_at(column, row_of(a))) }
  if down.abs() > across.abs() { moves.push_unique(tile_at(column_of(a), row)) }
  moves
}

// Rounds to the nearest whole number, and a half upward.
fn part_way(from: Size, to: Size, step: Size, steps: Size) -> Size {
  require step <= steps and steps > 0
  claim is_between(result, from, to)
  claim if step == 0 { result == from }
  claim if step == steps { result == to }

  (2 * (from * (steps - step) + to * step) + steps) / (2 * steps)
}

// Returns the tiles of a small outline, and those that have it on all four sides.
pub fn filled_in(outline: [Tile]) -> List<Tile> {
  var tiles = copy outline
  for left in outline {
    for right in outline {
      if row_of(left) != row_of(right) { continue }
      for tile in left + 1..right {
        in_column = outline.filter(other => column_of(other) == column_of(tile))
        if in_column.any(above => above < tile) and in_column.any(below => below > tile) {
          tiles.push_unique(tile)
        }
      }
    }
  }

  tiles
}

// No step leads out of `area`, except onto a wall.
spec fn is_sealed(area: TileSet, walls: TileSet) -> Bool {
  every from: Tile, to: Tile {
    if area[from] and are_side_by_side(from, to) { area[to] or walls[to] }
  }
}

pub spec fn is_within(inner: TileSet, outer: TileSet) -> Bool {
  every tile: Tile { not inner[tile] or outer[tile] }
}

// Returns all the tiles that can be walked to from `start`.
pub fn patch_around(start: Tile, walls: TileSet) -> TileSet {
  claim never panics
  claim terminates
  claim result[start] and is_sealed(result, walls)

  // It has no tile that can't be walked to, since it stays inside anything that's sealed.
  claim every area: TileSet {
    if area[start] and is_sealed(area, walls) { is_within(result, area) }
  }

  claim every tile: Tile { tile == start or not (result[tile] and walls[tile]) }

  var patch = no_tiles(), to_visit: List<Tile> = [start]
  patch[start] = true
  while not to_visit.is_empty() {
    invariant every from: Tile, to: Tile {
      if patch[from] and are_side_by_side(from, to) { patch[to] or walls[to] or to_visit.has(from) }
    }

    invariant every tile in to_visit { patch[tile] }
    invariant every area: TileSet {
      if area[start] and is_sealed(area, walls) { is_within(patch, area) }
    }

    invariant to_visit.size + patch.count(is_in => not is_in) <= tile_count + 1
    decreases to_visit.size + patch.count(is_in => not is_in)

    tile = to_visit.remove(to_visit.size - 1)
    spec left = to_visit.size + patch.count(is_in => not is_in)
    spec (patch_before, waiting) = (patch, to_visit)
    prove every area: TileSet, side: Tile {
      if area[start] and is_sealed(area, walls) and sides(tile).has(side) {
        area[side] or walls[side]
      }
    }

    for at, side in sides(tile) {
      invariant every each: Tile {
        patch[each] == (patch_before[each] or (sides(tile)[..at].has(each) and not walls[each]))
      }

      invariant every each: Tile {
        to_visit.has(each) == (waiting.has(each) or (patch[each] and not patch_before[each]))
      }

      invariant to_visit.size + patch.count(is_in => not is_in) == left

      if not walls[side] and not patch[side] {
        patch[side] = true
        to_visit.push(side)
      }
    }
  }

  patch
}

// Returns the tiles outside `area` that take the fewest steps to walk to from `start`.
pub fn nearest_exits(area: TileSet, start: Tile, walls: TileSet) -> List<Tile> {
  claim terminates
  claim every tile in result { patch_around(start, walls)[tile] and not area[tile] }
  claim if result.is_empty() { is_within(patch_around(start, walls), area) }

  var reached = no_tiles(), edge: List<Tile> = [start]
  reached[start] = true
  while not edge.is_empty() and edge.all(tile => area[tile]) {
    invariant reached[start] and is_within(reached, patch_around(start, walls))
    invariant every tile in edge { reached[tile] }
    invariant every tile: Tile {
      if reached[tile] { area[tile] or edge.has(tile) }
    }

    invariant every from: Tile, to: Tile {
      if reached[from] and are_side_by_side(from, to) { reached[to] or walls[to] or edge.has(from) }
    }

    decreases edge.size + reached.count(is_in => not is_in)

    edge = spread(edit reached, edge, walls)
  }

  edge.filter(tile => not area[tile])
}

// Adds the clear tiles that are one step from `edge`, and returns those that are new.
fn spread(edit reached: TileSet, edge: [Tile], walls: TileSet) -> List<Tile> {
  claim every tile: Tile { reached[tile] == ((old reached)[tile] or result.has(tile)) }
  claim result.size + reached.count(is_in => not is_in) == (old reached).count(is_in => not is_in)
  claim every tile in result {
    not walls[tile] and any from in edge { sides(from).has(tile) }
  }

  claim every from in edge {
    every tile in sides(from) { reached[tile] or walls[tile] }
  }

  var added = List<Tile>()
  for from in edge {
    for tile in sides(from) {
      if not walls[tile] and not reached[tile] {
        reached[tile] = true
        added.push(tile)
      }
    }
  }

  added
}

// How many tiles can be walked to from this one.
spec fn room_at(tile: Tile, walls: TileSet) -> Int {
  if walls[tile] { 0 } else { patch_around(tile, walls).count(is_in => is_in) }
}

// Returns the largest patch that the walls leave, or all of the largest if there's a tie.
pub fn open_yard(walls: TileSet) -> TileSet {
  claim is_sealed(result, walls)
  claim every tile: Tile {
    result[tile]
      == (not walls[tile] and every other: Tile { room_at(other, walls) <= room_at(tile, walls) })
  }

  var open = no_tiles(), seen = walls, largest = 0
  spec var roomiest: Tile = 0
  for start in 0..tile_count {
    invariant every tile: Tile {
      if tile < start or walls[tile] { seen[tile] }
    }

    invariant every tile: Tile {
      if seen[tile] { room_at(tile, walls) <= largest }
    }

    invariant every tile: Tile {
      open[tile] == (seen[tile] and not walls[tile] and room_at(tile, walls) == largest)
    }

    invariant 0 <= largest <= room_at(roomiest, walls)
    invariant is_sealed(open, walls)

    if seen[start] { continue }
    patch = patch_around(start, walls)
    seen = union(seen, patch)
    size = patch.count(is_in => is_in)
    prove every tile: Tile {
      if patch[tile] { room_at(tile, walls) == size }
    } by {
      shares_patch(start, tile, walls)
    }

    if size > largest {
      (open, largest) = (patch, size)
      spec roomiest = start
    } else if size == largest {
      open = union(open, patch)
    }
  }

  open
}

// Returns the tiles that are neither in `area` nor under a wall.
fn outside(area: TileSet, walls: TileSet) -> TileSet {
  claim never panics
  claim every tile: Tile { result[tile] == (not walls[tile] and not area[tile]) }

  var rest = no_tiles()
  for tile in 0..tile_count { rest[tile] = not walls[tile] and not area[tile] }
  rest
}

fn union(a: TileSet, b: TileSet) -> TileSet {
  claim every tile: Tile { result[tile] == (a[tile] or b[tile]) }

  var both = a
  for tile in 0..tile_count { both[tile] = a[tile] or b[tile] }
  both
}

// Returns the tiles on which a runner is surrounded.
pub fn cut_off(walls: TileSet) -> TileSet {
  claim every tile: Tile {
    result[tile] == (not walls[tile] and not open_yard(walls)[tile])
  }

  outside(open_yard(walls), walls)
}

pub spec fn is_clear_path(path: [Tile], walls: TileSet) -> Bool {
  (every tile in path { not walls[tile] })
    and every i in 1..path.size { are_side_by_side(path[i - 1], path[i]) }
}

// However long and winding it is, no path leads from a tile that's cut off to the open yard.
pub proof fn no_way_out(walls: TileSet, path: [Tile]) {
  require path.size > 0 and is_clear_path(path, walls)
  claim if cut_off(walls)[path[0]] { not open_yard(walls)[path[path.size - 1]] }

  if path.size > 1 { no_way_out(walls, path[..path.size - 1]) }
}

// Whatever else the chain does, a runner who has the run of half the yard is never surrounded.
pub proof fn half_the_yard_is_open(walls: TileSet, tile: Tile) {
  require 2 * room_at(tile, walls) >= tile_count
  claim not cut_off(walls)[tile]

  prove every other: Tile { room_at(other, walls) <= room_at(tile, walls) } by {
    no_larger_patch(walls, tile, other)
  }
}
