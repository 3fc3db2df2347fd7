import random

const far_away: Vector = vec2(0.5, 0.5)

// Returns where a runner is after some seconds, if nothing else moves.
fn after(seconds: Size, start: Vector, outlook: Outlook) -> Vector {
  var runner = Runner.new(), own = Body { position: start }
  for tick in 0..seconds * body.ticks_per_second {
    if tick % 5 == 0 { runner.think(own.position, outlook) }
    runner.run(edit own, 8.0, outlook.walls)
  }

  own.position
}

fn walls_down(columns: [Int]) -> TileSet {
  var walls = yard.no_tiles()
  for column in columns {
    for row in 0..yard.rows { walls[yard.tile_at(column, row)] = true }
  }

  walls
}

test "a runner who's left alone strolls over to their friends" {
  hangout = vec2(30.0, 12.0)
  outlook = Outlook {
    walls: yard.no_tiles(),
    hands: [far_away, far_away],
    others: [],
    hangout,
    layout: :blacktop,
  }

  expect distance(after(6, vec2(20.0, 6.0), outlook), hangout) < 2.5
}

test "a runner keeps away from a hand, even one that's at their hangout" {
  hand = vec2(20.0, 10.0)
  outlook = Outlook {
    walls: yard.no_tiles(),
    hands: [far_away, hand],
    others: [],
    hangout: hand,
    layout: :blacktop,
  }

  expect distance(after(each(1, 5), vec2(22.0, 10.0), outlook), hand) > 4.0
}

test "a runner who keeps sprinting slows down" {
  var runner = Runner { heading: vec2(1.0, 0.0), is_alarmed: true }
  var own = Body { position: vec2(0.5, 5.0) }
  for _ in 0..10 { runner.run(edit own, 8.0, yard.no_tiles()) }
  expect own.velocity.x > 7.5
  for _ in 0..80 { runner.run(edit own, 8.0, yard.no_tiles()) }
  expect own.velocity.x < 5.3
}

test "a runner can't leave their patch, wherever they head" (seed: u32) {
  var rng = random.new(seed), walls = yard.no_tiles(), own = Body { position: vec2(20.5, 10.5) }
  for edit is_wall in walls { is_wall = rng.chance(0.4) }
  walls[own.tile()] = false
  pockets = yard.cut_off(walls)
  was_cut_off = pockets[own.tile()]
  for _ in 0..50 {
    var runner = Runner {
      heading: direction(still, vec2(rng.normal(), rng.normal())),
      is_alarmed: true,
    }

    for _ in 0..8 {
      runner.run(edit own, 10.0, walls)
      expect not walls[own.tile()] and pockets[own.tile()] == was_cut_off
    }
  }
}

test "a moving chain sweeps a runner ahead of it" {
  var own = Body { position: vec2(10.1, 5.5) }
  shove(edit own, walls_down([10]), previous_walls: walls_down([9]), layout: :blacktop)
  expect own.position == vec2(11.5, 5.5)
}

test "of the tiles that are as few steps away, a runner is shoved to the nearest" {
  (x, shoved_x) = each((10.4, 9.5), (10.6, 11.5))
  var own = Body { position: vec2(x, 5.5) }
  shove(edit own, walls_down([10]), previous_walls: yard.no_tiles(), layout: :blacktop)
  expect own.position == vec2(shoved_x, 5.5)
}

test "a runner who's cut off and has no room left ducks under the arms" {
  var own = Body { position: vec2(0.5, 5.5) }
  shove(edit own, walls_down([0, 1]), previous_walls: walls_down([1]), layout: :blacktop)
  expect own.position == vec2(2.5, 5.5)
}

test "a runner who has no room left ducks under the arms, and not under a nearer railing" {
  var own = Body { position: vec2(12.9, 2.5) }
  shove(edit own, walls_down([10, 11, 12, 13]), walls_down([11, 13]), :bike_racks)
  expect own.position == vec2(9.5, 2.5)
}
