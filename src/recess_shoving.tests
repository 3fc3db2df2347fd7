import math
import ./players { ChainSize }

test "a chain that moves sideways sweeps a runner ahead of it" {
  var game = scene(line_from((10.9, 2.5), (0.0, 1.0), 5), [(11.1, 4.5)])
  for child in 0..5 { game.bodies[child].velocity = vec2(12.0, 0.0) }
  game.steer(vec2(1.0, 0.0))
  game.tick()
  expect game.bodies[2].tile() == yard.tile_at(11, 4)
  expect game.bodies[5].tile() == yard.tile_at(12, 4)
}

// Sets the whole chain sliding. The middle soon stops, but moves about 0.14 tiles in the next tick.
fn Recess.slide(edit self, across: F64, down: F64) {
  for child in @order() { @bodies[child].velocity = vec2(across, down) * 12.0 }
}

test "a ring that bumps a runner from outside doesn't swallow them" {
  var game = scene(diamond.map(((x, y)) => (x - 0.45, y)), [(17.9, 12.1)])
  game.slide(-1.0, 0.0)
  game.tick()
  expect game.bodies[10].tile() == yard.tile_at(17, 12)
  expect game.runners() == [15] and game.last_ring is none
}

test "a slanting chain doesn't hop over a runner" {
  var game = scene(line_from((10.95, 10.95), (1.0, -1.0), 7), [(14.5, 7.5)])
  game.slide(1.0, 1.0)
  game.tick()
  expect game.bodies[3].tile() == yard.tile_at(14, 8)

  tile = game.bodies[7].tile()
  expect yard.column_of(tile) + yard.row_of(tile) == 14 + 8 + 1
}

test "a runner who's squeezed against the fence slips out along it, and not through the chain" {
  var game = scene(line_from((10.5, 1.05), (1.0, 0.0), 7), [(12.5, 0.5)])
  game.slide(0.0, -1.0)
  game.move_everyone()
  expect game.bodies[2].tile() == yard.tile_at(12, 0)
  expect game.bodies[7].tile() == yard.tile_at(9, 0)
}

test "a runner who's squeezed against a railing slips out along it, and not through it" {
  var game = scene(line_from((25.5, 7.05), (1.0, 0.0), 7), [(27.5, 6.5)], :garden)
  game.slide(0.0, -1.0)
  game.move_everyone()
  expect game.bodies[2].tile() == yard.tile_at(27, 6)
  expect game.bodies[7].tile() == yard.tile_at(24, 6)
}

test "a chain that slides past runners without touching them leaves them where they are" {
  spots = [(12.5, 7.5), (13.5, 8.5)]
  var game = scene(line_from((10.05, 10.95), (1.0, -1.0), 7), spots)
  game.slide(-1.0, 1.0)
  game.tick()
  expect game.bodies[3].tile() == yard.tile_at(12, 8)
  for i, (x, y) in spots { expect game.bodies[7 + i].position == vec2(x, y) }
}

// Returns the angle that these arms take up, as a runner sees them. It changes gradually while the
// runner keeps to one side, and jumps by a whole turn if an arm passes through them.
fn Recess.angle_around(self, runner: Child, holds: [catchers.Hold]) -> F64 {
  eye = body.middle_of(@bodies[runner].tile())
  var angle = 0.0
  for hold in holds {
    ways = hold.tiles(@bodies, @setup.layout).map(tile => body.middle_of(tile) - eye)
    for i in 1..ways.size {
      (a, b) = (ways[i - 1], ways[i])
      angle += (a.x * b.y - a.y * b.x).atan2(a.dot(b))
    }
  }

  angle
}

// Puts each runner somewhere in the open yard that's right beside the chain.
fn Recess.crowd_the_chain(edit self, edit rng: Rng) {
  walls = @walls()
  open = yard.open_yard(walls)
  beside = List
    .filled_by(yard.tile_count, tile => tile)
    .filter(tile => open[tile] and yard.sides(tile).any(side => walls[side]))
  for child in @runners() {
    tile = rng.choice(beside) else panic("the open yard borders the chain")
    offset = vec2(rng.float() - 0.5, rng.float() - 0.5) * 0.99
    @bodies[child] = Body { position: body.within_fence(body.middle_of(tile) + offset) }
  }
}

// Returns whether a runner is by a loose end of these arms, and so may have gone round it.
fn Recess.is_by_loose_end(self, runner: Child, holds: [catchers.Hold]) -> Bool {
  @order().any(child => {
    holds.count(hold => hold.from == child or hold.to == child) < 2
      and body.distance(@bodies[child].position, @bodies[runner].position) < 2.5
  })
}

test "however the chain moves, it never passes through a runner in the open yard" (
  size: ChainSize,
  seed: Int,
) {
  set_time_limit(120s)
  play_in_a_crowd(scene(List.filled(size, (19.5, 10.5)), List.filled(12, (0.5, 0.5))), seed)
}

test "among fixtures, the chain passes through no runner, and shoves none onto one" (
  size: ChainSize,
  seed: Int,
) {
  set_time_limit(120s)
  (layout, start) = each(
    (Layout.shed, (17.5, 10.5)),
    (Layout.bike_racks, (12.5, 5.5)),
    (Layout.ball_court, (25.5, 10.5)),
    (Layout.garden, (28.5, 10.5)),
  )

  play_in_a_crowd(scene(List.filled(size, start), List.filled(12, (0.5, 0.5)), layout), seed)
}

fn play_in_a_crowd(take game: Recess, seed: Int) {
  var rng = random.new(seed)
  for _ in 0..250 {
    players.press_wildly(edit game, edit rng)
    game.crowd_the_chain(edit rng)
    before = copy game
    game.move_everyone()

    (walls, holds) = (game.walls(), game.holds())
    kept = before.holds().filter(hold => holds.any(it => it.from == hold.from))
    for child in game.runners() {
      turns = (game.angle_around(child, kept) - before.angle_around(child, kept)) / math.tau
      expect not walls[game.bodies[child].tile()]
      expect turns.abs() < 0.75 or game.is_by_loose_end(child, kept)
    }
  }
}
