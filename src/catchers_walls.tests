import vectors { vec2 }

fn Field.tiles_cut_off(self) -> Int {
  yard.cut_off(@catchers.walls(@bodies, @layout)).count(is_in => is_in)
}

test "a long chain can fence off nearly half of the yard" {
  var field = Field(to_left_fence(12, y: 19.5))
  field.run(up, 66)
  expect field.tiles_cut_off() > 300
}

test "running in a square closes a ring" {
  var field = Field(to_left_fence(12)), largest = 0
  field.run(right, 20)
  for toward in [up, left, down, right] {
    for _ in 0..17 {
      field.run(toward, 1)
      largest = max(largest, field.tiles_cut_off())
    }
  }

  expect largest >= 12
}

fn Field.wall_tiles(self) -> List<(Int, Int)> {
  walls = @catchers.walls(@bodies, @layout)
  List.filled_by(780, tile => tile).filter(tile => walls[tile]).map(tile => (tile % 39, tile / 39))
}

test "the walls are the tiles under the children and their arms, and no others" {
  expect Field(to_left_fence(3)).wall_tiles() == [(0, 15), (1, 15), (2, 15), (3, 15), (4, 15)]
}

test "the ends of a chain of four or more join hands when they're within two reaches" {
  (size, apart, is_ring) = each((4, 3.15, true), (4, 3.25, false), (3, 3.15, false))
  var field = Field(to_left_fence(size))
  field.bodies[0].position = vec2(10.5, 10.5)
  field.bodies[1].position = vec2(11.9, 11.5)
  field.bodies[size - 2].position = vec2(12.1, 11.5)
  field.bodies[size - 1].position = vec2(10.5 + apart, 10.5)
  expect field.catchers.holds(field.bodies, field.layout).size
    == if is_ring { size } else { size - 1 }
}

test "a broken grip is no wall, until the loose half catches up" {
  var field = Field(to_left_fence(10))
  expect field.breaks_on(hairpin)
  if each(false, true) { field.swap_ends() }
  field.run(up, 15)
  expect field.catchers.holds(field.bodies, field.layout).size == 8

  field.wait(75)
  expect field.catchers.chain.is_whole()
    and field.catchers.chain.order == List.filled_by(10, i => i)
}
