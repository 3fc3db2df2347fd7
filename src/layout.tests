import random { Rng }

// A plain version, in the owner's words.
fn kind_in_words(layout: Layout, column: Int, row: Int) -> Kind? {
  match layout {
    :shed if column is 18..=22 and row is 8..=11 => :shed
    :bike_racks if (column == 13 and row <= 7) or (column == 26 and row >= 12) => :railing
    :ball_court if column == 26 and row is not 3..=6 | 13..=16 => :railing
    :garden if row is 5 | 14 and column is 24..=32 => :railing
    :garden if column == 32 and row is 6..=13 => :railing
    :garden if column is 11..=14 and row is 4..=6 | 13..=15 => :bed
    else => none
  }
}

test "each yard has its fixtures, and no others" {
  layout = each(Layout.all)
  for tile in 0..780 {
    expect layout.kind_at(tile) == kind_in_words(layout, tile % 39, tile / 39)
  }
}

test "the fixtures cut nothing off by themselves" {
  expect yard.cut_off(each(Layout.all).solid_tiles()) == yard.no_tiles()
}

// Half of these are on a grid of quarter tiles, so that lines meet edges and corners exactly.
fn point_near(center: Vector, spread: F64, edit rng: Rng) -> Vector {
  point = body.within_fence(center + vec2(rng.float() - 0.5, rng.float() - 0.5) * spread * 2.0)
  if rng.chance(0.5) { point.map(part => (part * 4.0).round() / 4.0) } else { point }
}

// Returns the share of the way at which a line enters a column or a row, and at which it leaves.
fn span_in(strip: Int, from: F64, to: F64) -> (F64, F64) {
  if from == to {
    return if from.floor() == F64(strip) { (0.0, 1.0) } else { (1.0, 0.0) }
  }

  (a, b) = ((F64(strip) - from) / (to - from), (F64(strip + 1) - from) / (to - from))
  (max(min(a, b), 0.0), min(max(a, b), 1.0))
}

// A plain version, which cuts the line down to each solid tile in turn.
fn is_clear_slowly(solid: TileSet, from: Vector, to: Vector) -> Bool {
  (a, b) = (tile_under(from), tile_under(to))
  is_diagonal = (a % 39 - b % 39).abs() == (a / 39 - b / 39).abs()
  if is_diagonal and yard.tiles_between(a, b).any(tile => solid[tile]) { return false }

  for tile, is_solid in solid {
    if not is_solid { continue }
    (across, down) = (span_in(tile % 39, from.x, to.x), span_in(tile / 39, from.y, to.y))
    if max(across.0, down.0) < min(across.1, down.1) { return false }
  }

  not solid[a] and not solid[b]
}

test "a line is clear unless it crosses a fixture's tile, from either end" (
  layout: Layout,
  seed: Int,
) {
  var rng = random.new(seed)
  solid = layout.solid_tiles()
  for _ in 0..1000 {
    from = point_near(vec2(20.0, 10.0), 14.0, edit rng)
    to = point_near(from, if rng.chance(0.5) { 3.0 } else { 20.0 }, edit rng)
    expect layout.is_clear(from, to) == is_clear_slowly(solid, from, to)
    expect layout.is_clear(from, to) == layout.is_clear(to, from)
  }
}

// One line touches a corner, and the other runs along the seam between two railings.
expect Layout.bike_racks.is_clear(vec2(12.5, 7.5), vec2(13.5, 8.5))
expect not Layout.garden.is_clear(vec2(31.5, 6.0), vec2(33.5, 6.0))

// These two are at the very corners of their tiles, and the one tile between them is the shed's.
expect not Layout.shed.is_clear(vec2(17.0, 9.0), vec2(19.0, 7.0))

test "arms that would clip the end of a railing pass beside it" {
  (a, b) = (yard.tile_at(25, 12), yard.tile_at(27, 11))
  expect Layout.blacktop.wall_between(a, b) == [a, yard.tile_at(26, 12), b]
  expect Layout.bike_racks.wall_between(a, b) == [a, yard.tile_at(26, 11), b]
}

test "arms fit along every clear line" (layout: Layout, seed: Int) {
  var rng = random.new(seed)
  for _ in 0..5000 {
    from = point_near(vec2(22.0, 10.0), 12.0, edit rng)
    to = point_near(from, 3.2, edit rng)
    if layout.is_clear(from, to) {
      expect layout.wall_between(tile_under(from), tile_under(to)) is not none
    }
  }
}
