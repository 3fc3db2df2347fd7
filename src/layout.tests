// A plain version, in the owner's words.
fn kind_in_words(layout: Layout, column: Int, row: Int) -> Kind? {
  match layout {
    :shed if column is 18..=22 and row is 8..=11 => :shed
    :bike_racks if (column == 13 and row <= 7) or (column == 26 and row >= 12) => :railing
    :ball_court if column == 26 and row is not 3..=6 | 13..=16 => :railing
    :garden if row is 5 | 14 and column is 24..=32 => :railing
    :garden if column == 32 and row is 6..=13 => :railing
    :garden if column is 11..=14 and row is 4..=6 | 13..=15 => :bed
    else => none
  }
}

test "each yard has its fixtures, and no others" {
  layout = each(Layout.all)
  for tile in 0..780 {
    expect layout.kind_at(tile) == kind_in_words(layout, tile % 39, tile / 39)
  }
}

test "the fixtures cut nothing off by themselves" {
  expect yard.cut_off(each(Layout.all).solid_tiles()) == yard.no_tiles()
}
