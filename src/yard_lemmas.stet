// Steps toward the claims in yard.stet.
part of yard

proof fn moves_by_one(from: Size, to: Size, step: Size, steps: Size) {
  require 1 <= step <= steps <= columns and (to - from).abs() <= steps and from <= columns
  claim (part_way(from, to, step, steps) - part_way(from, to, step - 1, steps)).abs() <= 1
}

// Any two tiles in a patch have the same patch around them.
proof fn shares_patch(start: Tile, tile: Tile, walls: TileSet) {
  require not walls[start] and patch_around(start, walls)[tile]
  claim patch_around(tile, walls) == patch_around(start, walls)

  elsewhere = outside(patch_around(tile, walls), walls)
  prove is_sealed(elsewhere, walls)
  prove not elsewhere[start]
  prove is_within(patch_around(tile, walls), patch_around(start, walls))
  prove is_within(patch_around(start, walls), patch_around(tile, walls))
}

proof fn no_larger_patch(walls: TileSet, tile: Tile, other: Tile) {
  require 2 * room_at(tile, walls) >= tile_count
  claim room_at(other, walls) <= room_at(tile, walls)

  if not walls[other] {
    (a, b) = (patch_around(tile, walls), patch_around(other, walls))
    if range_list(0, tile_count).first_where(each => a[each] and b[each]) is some(common) {
      shares_patch(tile, common, walls)
      shares_patch(other, common, walls)
    } else {
      disjoint_sets_fit(a, b)
    }
  }
}

proof fn disjoint_sets_fit(a: [Bool], b: [Bool]) {
  require a.size == b.size and every i in 0..a.size { not (a[i] and b[i]) }
  claim a.count(is_in => is_in) + b.count(is_in => is_in) <= a.size

  if a.size > 0 { disjoint_sets_fit(a[..a.size - 1], b[..b.size - 1]) }
}
