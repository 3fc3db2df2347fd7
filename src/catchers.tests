import random
import vectors { vec2 }
import ./players { ChainSize, Move }
import ./recess { Point, along_row_15, line_from, point_on }

const right: Vector = vec2(1.0, 0.0)
const left: Vector = vec2(-1.0, 0.0)
const up: Vector = vec2(0.0, -1.0)
const down: Vector = vec2(0.0, 1.0)

// Lets a test of the screen choose the strain.
pub fn strain_every_grip(edit catchers: Catchers, strain: Size) {
  catchers.chain.bear(List.filled(catchers.chain.strains.size, strain))
}

// A chain that has the yard to itself, with no runners and no clock.
type Field { catchers: Catchers, bodies: List<Body>, layout: Layout }

// Takes the chain from a scene, so `line` starts with the leader.
fn Field.new(line: [Point], layout: Layout = :blacktop, lead: End = :front) -> Field {
  game = recess.scene(line, [], layout, lead)
  Field { catchers: game.catchers, bodies: game.bodies, layout }
}

// A line along a row, which stretches from its leader back to the left fence. Any who don't fit
// stand with the leader, at the right fence.
fn to_left_fence(size: Size, y: F64 = 15.5) -> List<Point> {
  line_from((0.5, y), (2.0, 0.0), size).reversed()
}

fn Field.wait(edit self, ticks: Size) {
  for _ in 0..ticks { @catchers.advance(edit @bodies, @layout) }
}

fn Field.run(edit self, toward: Vector, ticks: Size) {
  @catchers.steer(toward)
  @wait(ticks)
}

fn Field.swap_ends(edit self) { @catchers.swap_ends(@bodies) }

test "the middle is pulled along behind the leader" {
  var field = Field(to_left_fence(4))
  field.run(right, 25)
  expect field.bodies[0].position.x > 13.5
  for i in 1..4 {
    expect 1.7 < field.bodies[i - 1].position.x - field.bodies[i].position.x < 2.001
  }
}

test "after a swap, the other end is the one that's steered" {
  var field = Field(to_left_fence(6))
  field.swap_ends()
  field.run(up, 10)
  expect field.bodies[5].position.y < 13.5 and field.bodies[0].position.y > 15.4
}

test "a swap just after a turn whips the old leader round, faster than they can run" {
  var field = Field(to_left_fence(6))
  field.run(right, 15)
  field.run(up, 6)
  var steered = copy field
  steered.wait(10)
  anchor = field.bodies[5].position
  field.swap_ends()
  field.wait(10)
  expect field.bodies[0].position.y < steered.bodies[0].position.y - 1.0
  expect distance(field.bodies[5].position, anchor) < 0.5
}

test "a swap leaves an end that's standing where it is" {
  var field = Field(to_left_fence(6))
  field.swap_ends()
  field.wait(30)
  expect field.bodies == Field(to_left_fence(6)).bodies
}

// The chain has run right and then turned up, with this end in the lead.
fn turning_field(lead: End) -> Field {
  var field = Field(to_left_fence(6), lead: lead)
  field.run(right, 15)
  field.run(up, 6)
  field
}

test "a ring is credited to the whipped end until the whip dies down, and else to the leader" {
  whipped = each(End.all)
  var field = turning_field(whipped)
  expect field.catchers.closing_end() == whipped

  field.swap_ends()
  heading = each(still, down)
  for _ in 0..10 {
    field.run(heading, 1)
    expect field.catchers.closing_end() == whipped
  }

  field.run(heading, 20)
  expect field.catchers.closing_end() == whipped.other()
}

test "a whip starts at twice the old leader's speed, and never goes faster" {
  whipped = each(End.all)
  var field = turning_field(whipped)
  child = field.catchers.chain.child_from(whipped)
  speed = field.bodies[child].velocity.length()
  field.swap_ends()
  field.wait(1)
  expect field.bodies[child].velocity.length() > 1.5 * speed
  for _ in 0..30 {
    expect field.bodies[child].velocity.length() <= 2.0 * speed
    field.wait(1)
  }
}

test "the new leader can be steered at once, while the old one is still being whipped" {
  whipped = each(End.all)
  var field = turning_field(whipped)
  leader = field.catchers.chain.child_from(whipped.other())
  field.swap_ends()
  field.run(down, 6)
  expect field.catchers.closing_end() == whipped and field.bodies[leader].velocity.y > 7.0
}

test "a swap from standing is no whip, so the new leader gets the credit" {
  var field = Field(to_left_fence(6))
  field.swap_ends()
  field.wait(1)
  expect field.catchers.closing_end() == :back
}

// Returns whether a grip broke, and stops there if one did.
fn Field.breaks_on(edit self, legs: [(Vector, Int)]) -> Bool {
  for (toward, ticks) in legs {
    for _ in 0..ticks {
      @run(toward, 1)
      if not @catchers.chain.is_whole() { return true }
    }
  }

  false
}

const hairpin: List<(Vector, Int)> = [(right, 15), (up, 5), (left, 50)]

test "right angles and wide turns hold, however long the chain" {
  var field = Field(to_left_fence(each(2..=16)))
  expect not field.breaks_on([(right, 15), (up, 20), (left, 20), (down, 20), (right, 20)])
}

test "a hairpin breaks a long chain at its most strained grip, and keeps the order" {
  var field = Field(to_left_fence(each(6..=16)))
  order = field.catchers.chain.order
  expect field.breaks_on(hairpin)

  chain = field.catchers.chain
  expect chain.gap is some(gap) and chain.strains[gap] == chain.strains.max()
  expect chain.order == order
}

test "doubling back breaks a long chain, but swapping ends to go back doesn't" {
  var field = Field(to_left_fence(10))
  expect field.breaks_on([(right, 15), (left, 60)])

  field = Field(to_left_fence(10))
  field.run(right, 40)
  field.swap_ends()
  expect not field.breaks_on([(left, 60)])
}

test "a short chain can turn as it likes" {
  var field = Field(to_left_fence(each(2, 3)))
  expect not field.breaks_on(hairpin)
}

test "the break is near whichever end is leading" {
  var field = Field(to_left_fence(12))
  field.run(right, 50)
  field.swap_ends()
  expect field.breaks_on([(left, 15), (up, 5), (right, 50)])
  expect field.catchers.chain.gap is some(gap) and gap >= 7
}

// Returns a chain of ten that has just broken, and the two who let go, with the loose one last.
fn broken_field(lead: End) -> (Field, Child, Child) {
  var field = Field(to_left_fence(10))
  expect field.breaks_on(hairpin)
  gap = field.catchers.chain.gap else panic("it has broken")
  if lead is :front { return (field, gap, gap + 1) }
  field.swap_ends()
  (field, gap + 1, gap)
}

fn Field.apart(self, a: Child, b: Child) -> F64 {
  distance(@bodies[a].position, @bodies[b].position)
}

test "either end of a broken chain can be steered, and the loose half stumbles for a second" {
  lead = each(End.all)
  var (field, _, loose) = broken_field(lead)
  leader = field.catchers.chain.child_from(lead)
  start = field.bodies[leader].position
  field.run(up, 25)
  expect field.bodies[leader].position.y < start.y - 5.0
  expect field.bodies[loose].velocity == still and not field.catchers.chain.is_whole()

  field.wait(1)
  expect field.bodies[loose].velocity != still
}

test "the halves rejoin as soon as the two who let go can reach each other, and not before" {
  var (field, held, loose) = broken_field(each(End.all))
  field.run(up, 25)
  expect field.apart(held, loose) > 2.0
  for _ in 0..75 {
    field.wait(1)
    expect field.catchers.chain.is_whole() == (field.apart(held, loose) <= 2.0)
    if field.catchers.chain.is_whole() { break }
  }

  expect field.catchers.chain.is_whole() and field.catchers.chain.strains.all(strain => strain == 0)
}

data Break { tick: Size, grip: Size }

// Runs every leg to its end, and returns all the breaks.
fn Field.all_breaks_on(edit self, legs: [(Vector, Int)]) -> List<Break> {
  var breaks = List<Break>(), tick = 0
  for (toward, ticks) in legs {
    for _ in 0..ticks {
      was_whole = @catchers.chain.is_whole()
      @run(toward, 1)
      tick += 1
      if was_whole and @catchers.chain.gap is some(grip) { breaks.push(Break { tick, grip }) }
    }
  }

  breaks
}

test "one hairpin breaks a chain of 14 once, behind its second child, after 2.44 seconds" {
  var field = Field(along_row_15(14))
  expect field.all_breaks_on([(right, 30), (up, 5), (left, 300)]) == [Break { tick: 61, grip: 1 }]
}

test "one tighter hairpin breaks a chain of 20 once" {
  var field = Field(along_row_15(20))
  expect field.all_breaks_on([(right, 30), (up, 3), (left, 300)]).size == 1
}

test "two hairpins break a chain of 10 once each" {
  var field = Field(along_row_15(10))
  expect field.all_breaks_on([(right, 30), (up, 5), (left, 150)]).size == 1
  expect field.all_breaks_on([(up, 5), (right, 300)]).size == 1
}

test "a turn strains the same children's grips, whichever end is leading" {
  var forward = Field(to_left_fence(10)), backward = Field(to_left_fence(10), lead: :back)
  expect forward.breaks_on(hairpin) and backward.breaks_on(hairpin)
  expect backward.catchers.chain.strains == forward.catchers.chain.strains.reversed()
}

test "a longer chain runs more slowly" {
  size = each(2..12)
  var short = Field(to_left_fence(size)), long = Field(to_left_fence(size + 1))
  short.run(right, 20)
  long.run(right, 20)
  expect long.bodies[0].velocity.x < short.bodies[0].velocity.x - 0.01
}

fn Field.expect_unbroken_walls(self) {
  chain = @catchers.chain
  for hold in @catchers.holds(@bodies, @layout) {
    (a, b) = (@bodies[hold.from], @bodies[hold.to])
    closes_ring = hold.from == chain.child_from(:back)
    expect distance(a.position, b.position) < if closes_ring { 3.201 } else { 2.001 }

    tiles = hold.tiles(@bodies, @layout)
    expect tiles.first() == a.tile() and tiles.last() == b.tile()
    for i in 1..tiles.size {
      expect distance(body.middle_of(tiles[i - 1]), body.middle_of(tiles[i])) < 1.5
    }
  }
}

test "however it's steered, joined hands stay in reach and leave no hole" (
  size: ChainSize,
  moves: List<Move>,
) {
  var field = Field(to_left_fence(size))
  for move in moves {
    match move {
      :swap => field.swap_ends()
      :run(x, y, ticks) => for _ in 0..ticks {
        field.run(vec2(F64(x), F64(y)), 1)
        field.expect_unbroken_walls()
      }
    }
  }
}

test "however it's steered, the leader gets the credit for a ring unless a swap has just come" (
  size: ChainSize,
  moves: List<Move>,
) {
  var field = Field(to_left_fence(size)), lead = End.front, ticks_since_swap: Int? = none
  for move in moves {
    match move {
      :swap => {
        field.swap_ends()
        (lead, ticks_since_swap) = (lead.other(), 0)
      }
      :run(x, y, ticks) => for _ in 0..ticks {
        field.run(vec2(F64(x), F64(y)), 1)
        ticks_since_swap = ticks_since_swap.map(count => count + 1)
        may_be_whipping = ticks_since_swap is some(count) and count < 30
        expect may_be_whipping or field.catchers.closing_end() == lead
      }
    }
  }
}

test "grips take no strain for two seconds after a rejoin, and all of it at any other time" (
  size: ChainSize,
  seed: Int,
) {
  var field = Field(to_left_fence(size)), rng = random.new(seed), rejoined_at: Int? = none
  for tick in 0..750 {
    if rng.chance(0.03) { field.swap_ends() }
    if rng.chance(0.1) {
      field.catchers.steer(vec2(rng.float() - 0.5, rng.float() - 0.5))
    }

    if rng.chance(0.01) and field.catchers.chain.is_whole() {
      end: End = if rng.chance(0.5) { :front } else { :back }
      field.bodies.push(field.bodies[field.catchers.chain.child_from(end)])
      field.catchers.join(field.bodies.size - 1, end)
    }

    before = copy field.catchers
    field.wait(1)
    chain = field.catchers.chain
    if not before.chain.is_whole() {
      if chain.is_whole() { rejoined_at = tick }
    } else if rejoined_at is some(start) and tick <= start + 50 {
      expect chain.is_whole() and chain.strains.all(strain => strain == 0)
    } else {
      line = before.from_lead().map(child => field.bodies[child])
      expect chain.strains == before.strains_in(line)
    }
  }
}

fn Field.place_of(self, child: Child) -> (Int, Int) {
  (yard.column_of(@bodies[child].tile()), yard.row_of(@bodies[child].tile()))
}

// Like `run`, but checks on every tick that the fixtures are solid and the arms are in reach.
fn Field.run_checked(edit self, toward: Vector, ticks: Size) {
  for _ in 0..ticks {
    before = copy @bodies
    @run(toward, 1)
    @expect_unbroken_walls()
    for child, own in @bodies {
      expect not @layout.is_solid(own.tile())
      expect @layout.is_clear(before[child].position, own.position)
    }

    for hold in @catchers.holds(@bodies, @layout) {
      expect @layout.is_clear(@bodies[hold.from].position, @bodies[hold.to].position)
      expect not hold.tiles(@bodies, @layout).any(tile => @layout.is_solid(tile))
    }
  }
}

test "the shed stops a leader, who slides along it at a slant and goes on past its corner" {
  var field = Field([(6.5, 10.5), (4.5, 10.5)], :shed)
  for ticks in [75, 25] {
    field.run_checked(right, ticks)
    expect field.bodies[0] == Body { position: vec2(17.5, 10.5) }
  }

  field.run_checked(right + down, 50)
  for child in 0..2 { expect field.place_of(child) is (19..=38, 12..=19) }
}

test "a leader meets a fixture just as they meet the fence" {
  var at_fence = Field([(36.5, 0.5), (34.5, 0.5)], :blacktop)
  var at_railing = Field([(10.5, 0.5), (8.5, 0.5)], :bike_racks)
  toward = each(right, right + down)
  for _ in 0..25 {
    at_fence.run(toward, 1)
    at_railing.run_checked(toward, 1)
    expect distance(at_fence.bodies[0].velocity, at_railing.bodies[0].velocity) < 0.000001
  }
}

test "a leader who brushes past a fixture keeps their speed and their row" {
  var field = Field([(10.5, 12.5), (8.5, 12.5)], :shed)
  field.bodies[0].position.y = each(12.0, 12.01, 12.4)
  field.run(right, 5)
  for _ in 0..50 {
    field.run_checked(right, 1)
    expect field.place_of(0).1 == 12 and field.bodies[0].velocity.x > 8.8
  }
}

// Returns how long a whip lasts that's flung to the right from this column.
fn whip_ticks(layout: Layout, column: Int) -> Int {
  var field = Field(line_from((F64(column) + 0.5, 3.5), (-1.0, 0.0), 5), layout)
  var ticks = 0
  field.bodies[0].velocity = right * 8.0
  field.swap_ends()
  while field.catchers.closing_end() == :front {
    field.run_checked(still, 1)
    ticks += 1
  }

  ticks
}

test "a railing stops a whip as short as the fence does" {
  expect whip_ticks(:bike_racks, 11) == whip_ticks(:blacktop, 37)
  expect whip_ticks(:bike_racks, 11) < whip_ticks(:blacktop, 11)
}

test "a right angle round the shed's corner holds, however long the chain" {
  var field = Field(line_from((14.5, 12.5), (-2.0, 0.0), each(2..=24)), :shed)
  while field.bodies[0].position.x < 22.8 { field.run_checked(right, 1) }
  expect not field.breaks_on([(up, 50)]) and field.place_of(0) == (23, 0)
}

test "a hairpin round the end of a railing breaks a long chain, and not a short one" {
  (size, breaks) = each((3, false), (12, true))
  var field = Field(line_from((28.5, 4.5), (2.0, 0.0), size), :garden)
  while field.bodies[0].position.x > 24.0 { field.run_checked(left, 1) }
  expect field.breaks_on([(down, 7), (right, 25)]) == breaks
}

fn play_wildly(layout: Layout, size: Size, seed: Int) {
  var field = Field(line_from((16.5, 10.5), (-2.0, 0.0), size), layout)
  var rng = random.new(seed)
  for _ in 0..60 {
    if rng.chance(0.3) { field.swap_ends() }
    aim = vec2(8.0 + 28.0 * rng.float(), 20.0 * rng.float())
    leader = field.bodies[field.catchers.chain.child_from(field.catchers.lead)]
    field.run_checked(aim - leader.position, rng.between(1, 30))
  }
}

test "however it's steered, whipped or broken, the chain stays off the fixtures" (
  layout: Layout,
  size: ChainSize,
  seed: Int,
) {
  set_time_limit(120s)
  play_wildly(layout, size, seed)
}

// A whip can fling the middle of a long chain for several tiles in a tick.
test "the longest chain stays within arm's length when it's whipped among fixtures" {
  set_time_limit(120s)
  play_wildly(each(Layout.all), 24, each(0..10))
}

fn Field.break_at(edit self, grip: Size) {
  @catchers.chain.bear(List.filled_by(@bodies.size - 1, i => if i == grip { 1000 } else { 0 }))
  @catchers.stumble_left = 25
}

// Stands still until the chain is whole, and returns how many ticks that took.
fn Field.wait_to_rejoin(edit self) -> Int {
  var ticks = 0
  while not @catchers.chain.is_whole() and ticks < 1000 {
    @run_checked(still, 1)
    ticks += 1
  }

  ticks
}

test "a loose half runs round the end of a railing to rejoin, and not through it" {
  var field = Field([(10.5, 2.5), (12.5, 2.5), (14.5, 2.5), (16.5, 2.5)], :bike_racks)
  field.break_at(1)
  field.run_checked(still, 25)
  expect field.place_of(2) == (14, 2) and field.wait_to_rejoin() <= 100
  expect field.bodies.all(own => own.position.x < 13.0)
  expect field.catchers.chain.order == [0, 1, 2, 3] and field.catchers.hold_tight_left == 50
}

fn clear_tiles(layout: Layout) -> List<Int> {
  List.filled_by(780, tile => tile).filter(tile => not layout.is_solid(tile))
}

test "wherever the halves are, they rejoin within ten seconds if the leader stands" (
  layout: Layout,
  seed: Int,
) {
  set_time_limit(120s)
  var rng = random.new(seed), tiles = clear_tiles(layout)
  rng.shuffle(edit tiles)
  for pair in tiles[..20].chunks(2) {
    size = rng.between(2, 24)
    grip = rng.below(size - 1)
    line = List.filled_by(size, i => point_on(pair[if i <= grip { 0 } else { 1 }]))
    var field = Field(line, layout)
    field.break_at(grip)
    if rng.chance(0.5) { field.swap_ends() }
    expect field.wait_to_rejoin() <= 250
  }
}

// Steers a tile at a time, with four keys, and returns whether the leader got there in ten seconds.
fn Field.leads_to(edit self, goal: Tile) -> Bool {
  var steps = List.filled(780, 780), queue = Deque<Tile>()
  steps[goal] = 0
  queue.push_back(goal)
  while queue.pop_front() is some(tile) {
    for side in yard.sides(tile) {
      if steps[side] < 780 or @layout.is_solid(side) { continue }
      steps[side] = steps[tile] + 1
      queue.push_back(side)
    }
  }

  for _ in 0..250 {
    tile = @bodies[0].tile()
    if tile == goal { return true }
    next = yard.sides(tile).min_by(side => steps[side]) else panic("a tile has sides")
    @run_checked(body.middle_of(next) - body.middle_of(tile), 1)
  }

  false
}

test "a whole chain can be led to every clear tile, one after another" {
  set_time_limit(120s)
  var field = Field(line_from((16.5, 10.5), (-2.0, 0.0), each(3, 24)), each(Layout.all))

  // With no strain, a chain that snagged couldn't get free by breaking.
  field.catchers.hold_tight_left = 1_000_000
  var tiles = clear_tiles(field.layout), rng = random.new(1)
  rng.shuffle(edit tiles)
  for tile in tiles { expect field.leads_to(tile) }
}
