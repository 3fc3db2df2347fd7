import random

// Each '#' is a wall. The drawing is of the yard's top left corner.
fn walls_of(drawing: [Str]) -> TileSet {
  var walls = no_tiles()
  for row, line in drawing {
    for column, mark in line.bytes { walls[tile_at(column, row)] = mark == '#' }
  }

  walls
}

fn size_of(tiles: TileSet) -> Int { tiles.count(is_in => is_in) }

fn wall_down(column: Int) -> TileSet {
  var walls = no_tiles()
  for row in 0..rows { walls[tile_at(column, row)] = true }
  walls
}

test "a closed ring cuts off what's inside it, even if it's only joined at corners" {
  pockets = cut_off(walls_of(["", "..##", ".#..#", "..##"]))
  expect size_of(pockets) == 2 and pockets[tile_at(2, 2)] and pockets[tile_at(3, 2)]
}

test "a ring with a gap of one tile cuts off nothing" {
  expect size_of(cut_off(walls_of(["", ".####", ".#..#", ".#.##"]))) == 0
}

test "the fence counts as part of the ring" {
  expect size_of(cut_off(walls_of(["..#", ".#", "#"]))) == 3
  expect size_of(cut_off(walls_of(["..#", ".#"]))) == 0
}

test "a line right across the yard cuts off the smaller side" {
  expect cut_off(wall_down(18))[0] and size_of(cut_off(wall_down(18))) == 18 * 20
  expect not cut_off(wall_down(20))[0] and size_of(cut_off(wall_down(20))) == 18 * 20
}

test "exact halves are both open" { expect size_of(cut_off(wall_down(19))) == 0 }

test "an outline is filled in where it's closed, and not where it's open on any side" {
  middle = tile_at(5, 5)
  diamond = [tile_at(4, 5), tile_at(6, 5), tile_at(5, 4), tile_at(5, 6)]
  expect Set.of(filled_in(diamond)) == Set.of(diamond[..] + [middle])

  missing = diamond[each(0..4)]
  cup = diamond.filter(tile => tile != missing)
  expect filled_in(cup) == cup
}

// A plain version, in which neighbors keep taking each other's lowest label until nothing changes.
fn cut_off_slowly(walls: TileSet) -> List<Bool> {
  var labels = List.filled_by(780, i => i), has_changed = true
  while has_changed {
    has_changed = false
    for a in 0..780 {
      for b in [if a % 39 == 38 { a } else { a + 1 }, a + 39] {
        if b < 780 and not walls[a] and not walls[b] and labels[a] != labels[b] {
          lowest = min(labels[a], labels[b])
          (labels[a], labels[b], has_changed) = (lowest, lowest, true)
        }
      }
    }
  }

  var sizes = List.filled(780, 0)
  for tile, label in labels {
    if not walls[tile] { sizes[label] += 1 }
  }

  largest = sizes.max() else panic("there are tiles")
  List.filled_by(780, tile => not walls[tile] and sizes[labels[tile]] < largest)
}

test "what's cut off matches a plain version, from an empty yard to a full one" (
  seed: u32,
  density: u8,
) {
  var rng = random.new(seed), walls = no_tiles()
  for edit is_wall in walls { is_wall = rng.below(255) < density }
  expect cut_off(walls)[..] == cut_off_slowly(walls)[..]
}

// A plain version, which walks a straight line between the tiles' middles.
fn tiles_between_slowly(a: Tile, b: Tile) -> List<Tile> {
  (across, down) = (b % 39 - a % 39, b / 39 - a / 39)
  steps = max(across.abs(), down.abs())
  if steps == 0 { return [a] }
  List.filled_by(steps + 1, step => {
    x = F64(a % 39) + 0.5 + F64(across) * F64(step) / F64(steps)
    y = F64(a / 39) + 0.5 + F64(down) * F64(step) / F64(steps)
    y.floor().to_int_clamped(0, 19) * 39 + x.floor().to_int_clamped(0, 38)
  })
}

test "the tiles between two others are those under a straight line" {
  for a in 0..780 {
    for b in 0..780 { expect tiles_between(a, b) == tiles_between_slowly(a, b) }
  }
}
