test "a point is on the tile whose square it's in" {
  for tile in 0..780 {
    for (x, y) in [(0.0, 0.0), (0.99, 0.0), (0.0, 0.99), (0.99, 0.99)] {
      expect Body { position: vec2(F64(tile % 39) + x, F64(tile / 39) + y) }.tile() == tile
    }

    expect middle_of(tile) == vec2(F64(tile % 39) + 0.5, F64(tile / 39) + 0.5)
  }
}

expect distance(vec2(1.0, 6.0), vec2(4.0, 2.0)) == 5.0
expect within_fence(vec2(-3.0, 25.0)) == vec2(0.5, 19.5)
expect within_fence(vec2(45.0, -3.0)) == vec2(38.5, 0.5)
