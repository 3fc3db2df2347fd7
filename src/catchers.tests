import vectors { vec2 }

const right: Vector = vec2(1.0, 0.0)
const left: Vector = vec2(-1.0, 0.0)
const up: Vector = vec2(0.0, -1.0)
const down: Vector = vec2(0.0, 1.0)

type Field { catchers: Catchers, bodies: List<Body> }

// The chain lies straight along a row, with its back at the left fence and child 0 in the lead.
fn field_of(size: Size, row: F64 = 15.5) -> Field {
  var catchers = Catchers.new()
  for child in 2..size { catchers.join(child, :back) }
  bodies = List.filled_by(size, i => Body { position: vec2(0.5 + 2.0 * F64(size - 1 - i), row) })
  Field { catchers, bodies }
}

fn Field.wait(edit self, ticks: Size) {
  for _ in 0..ticks { @catchers.advance(edit @bodies) }
}

fn Field.run(edit self, toward: Vector, ticks: Size) {
  @catchers.steer(toward)
  @wait(ticks)
}

fn Field.tiles_cut_off(self) -> Int { yard.cut_off(@catchers.walls(@bodies)).count(is_in => is_in) }

test "the middle is pulled along behind the leader" {
  var field = field_of(4)
  field.run(right, 25)
  expect field.bodies[0].position.x > 13.5
  for i in 1..4 {
    expect 1.7 < field.bodies[i - 1].position.x - field.bodies[i].position.x < 2.001
  }
}

test "after a swap, the other end is the one that's steered" {
  var field = field_of(6)
  field.catchers.swap_ends()
  field.run(up, 10)
  expect field.bodies[5].position.y < 13.5 and field.bodies[0].position.y > 15.4
}

test "a long chain can fence off nearly half of the yard" {
  var field = field_of(12, row: 19.5)
  field.run(up, 66)
  expect field.tiles_cut_off() > 300
}

test "running in a square closes a ring" {
  var field = field_of(12), largest = 0
  field.run(right, 20)
  for toward in [up, left, down, right] {
    for _ in 0..17 {
      field.run(toward, 1)
      largest = max(largest, field.tiles_cut_off())
    }
  }

  expect largest >= 12
}

type Slope = Int where -1 <= it <= 1
type Move = run(Slope, Slope, Ticks) | swap
type Ticks = Int where 1 <= it <= 30
type ChainSize = Int where 2 <= it <= 20

fn Field.expect_unbroken_walls(self) {
  chain = @catchers.chain
  for hold in @catchers.holds(@bodies) {
    (a, b) = (@bodies[hold.from], @bodies[hold.to])
    closes_ring = hold.from == chain.child_from(:back)
    expect distance(a.position, b.position) < if closes_ring { 3.201 } else { 2.001 }

    tiles = hold.tiles(@bodies)
    expect tiles.first() == a.tile() and tiles.last() == b.tile()
    for i in 1..tiles.size {
      expect distance(body.middle_of(tiles[i - 1]), body.middle_of(tiles[i])) < 1.5
    }
  }
}

test "however it's steered, joined hands stay in reach and leave no hole" (
  size: ChainSize,
  moves: List<Move>,
) {
  var field = field_of(size)
  for move in moves {
    match move {
      :swap => field.catchers.swap_ends()
      :run(x, y, ticks) => for _ in 0..ticks {
        field.run(vec2(F64(x), F64(y)), 1)
        field.expect_unbroken_walls()
      }
    }
  }
}
