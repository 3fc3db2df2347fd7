// Helpers for any test that sets up a yard. The tests themselves are beside the part that they're
// about: recess_catching, recess_scoring, recess_roaming or recess_shoving.
//
// To start a recess with everyone where you want them, call `scene`. To move the chain in one that
// has begun, call `stand_chain`. Both take points, and start with the leader.

// A position in the yard. The middle of the tile in column 3 and row 4 is (3.5, 4.5).
pub type Point = (F64, F64)

// Starts a recess with the chain on `line`, leader first. Children are numbered from the chain's
// front to its back, and then the runners. Runners have no top speed, so they only stroll, and
// hardly move in a tick or two.
pub fn scene(
  line: [Point],
  runners: [Point],
  layout: Layout = :blacktop,
  lead: End = :front,
  seconds: Size = 60,
) -> Recess {
  setup = Setup { runner_count: line.size + runners.size - 2, runner_speed: 0.0, seconds, layout }
  var game = Recess.new(setup, 1)
  if lead is :back { game.swap_ends() }
  stand_chain(edit game, line)
  for i, (x, y) in runners { put_at(edit game, line.size + i, vec2(x, y)) }
  game
}

// Stands the chain of a recess that has begun on `line`, leader first. If the chain is too short
// for that, the first runners join its back, and score nothing.
pub fn stand_chain(edit game: Recess, line: [Point]) {
  for child in game.runners()[..line.size - game.order().size] { game.catchers.join(child, :back) }
  for place, (x, y) in line {
    put_at(edit game, game.catchers.chain.child_from(game.catchers.lead, place), vec2(x, y))
  }
}

pub fn put_at(edit game: Recess, child: Child, position: Vector) {
  game.bodies[child] = Body { position }
}

// Points to stand on

pub fn point_on(tile: Tile) -> Point { (body.middle_of(tile).x, body.middle_of(tile).y) }

// Returns evenly spaced points. Any that don't fit in the yard are at the fence.
pub fn line_from(first: Point, step: Point, size: Size) -> List<Point> {
  List.filled_by(size, i => {
    point = body.within_fence(vec2(first.0, first.1) + vec2(step.0, step.1) * F64(i))
    (point.x, point.y)
  })
}

// The leader is in column 28 of row 15, and the rest are at arm's length to the left.
pub fn along_row_15(size: Size) -> List<Point> { line_from((28.5, 15.5), (-2.0, 0.0), size) }

// This is where the two who are it start every recess.
pub const starting_pair: List<Point> = [(6.5, 10.5), (4.5, 10.5)]

const straight: List<Point> = [(16.5, 5.5), (14.5, 5.5), (12.5, 5.5), (10.5, 5.5)]

// A diamond around (20.5, 10.5), with both ends at its top.
const diamond: List<Point> = [
  (20.5, 6.5),
  (21.5, 7.5),
  (22.5, 8.5),
  (23.5, 9.5),
  (24.5, 10.5),
  (23.5, 11.5),
  (22.5, 12.5),
  (21.5, 13.5),
  (20.5, 14.5),
  (19.5, 13.5),
  (18.5, 12.5),
  (17.5, 11.5),
  (16.5, 10.5),
  (17.5, 9.5),
  (18.5, 8.5),
]

pub const round_the_railing: List<Point> = [
  (12.5, 4.5),
  (12.5, 6.5),
  (12.5, 8.5),
  (14.5, 8.5),
  (14.5, 6.5),
  (14.5, 4.5),
]

// Scenes that are already moving

// The chain is along row 15, and its leader is running up. One more runner is far away.
pub fn running_chain(size: Size, runners: [Point], lead: End = :front) -> Recess {
  var game = scene(along_row_15(size), runners + [(36.5, 2.5)], lead: lead)
  game.run_up()
  game
}

// A chain of eight has just been whipped, and is about to fence off the top left corner.
pub fn whip_round_corner(runners: [Point]) -> Recess {
  var game = scene(line_from((10.5, 5.5), (-1.4, 0.4), 8), runners)
  game.bodies[0].velocity = vec2(0.0, -8.0)
  game.swap_ends()
  game
}

// Changes to a recess that has begun

fn Recess.run_up(edit self) {
  @bodies[@catchers.chain.child_from(@catchers.lead)].velocity = vec2(0.0, -7.0)
}

// The runner sees a hand beside them, and starts to sprint.
pub fn startle(edit game: Recess, child: Child) {
  spot = game.bodies[child].position
  outlook = Outlook {
    walls: game.walls(),
    hands: [spot, spot],
    others: [],
    hangout: spot,
    layout: game.setup.layout,
  }

  game.minds[child].think(spot, outlook)
}

pub fn strain_every_grip(edit game: Recess, strain: Size) {
  catchers.strain_every_grip(edit game.catchers, strain)
}

pub fn leave_seconds(edit game: Recess, seconds: Size) {
  game.ticks = (game.setup.seconds - seconds) * body.ticks_per_second
}

pub fn ring_bell(edit game: Recess) { leave_seconds(edit game, 0) }

// Has the leader catch the first runner in the next tick, by a whip or a plain tag.
pub fn catch_next(edit game: Recess, by_whip: Bool) {
  for child in game.runners() { put_at(edit game, child, vec2(36.5, 2.5)) }
  size = game.order().size
  stand_chain(edit game, line_from((28.5, 15.5), (-1.0, 0.0), size))
  game.ready_ticks = [0, 0]
  put_at(edit game, game.runners()[0], vec2(28.5, 14.0))
  if by_whip {
    game.run_up()
    game.swap_ends()
  }

  game.tick()
  expect game.order().size == size + 1
}

// Has a chain of eight catch three runners in the next tick, in the top left corner.
pub fn ring_three(edit game: Recess) {
  expect game.order().size == 8
  stand_chain(edit game, line_from((7.5, 0.5), (-1.0, 1.0), 8))
  for i, child in game.runners()[..3] { put_at(edit game, child, vec2(1.5 + F64(i), 1.5)) }
  game.tick()
  expect game.order().size == 11
}

// Returns the score after each of these ticks.
fn Recess.scores_over(edit self, ticks: Size) -> List<Int> {
  var scores = List<Int>()
  for _ in 0..ticks {
    @tick()
    scores.push(@score())
  }

  scores
}

// Questions about a recess

fn Recess.order(self) -> List<Child> { @catchers.chain.order }

fn Recess.after_moving(self) -> Recess {
  var game = self
  game.move_everyone()
  game
}

// They're over 7 tiles from where their friends are meeting, and over 8 from every catcher.
pub fn is_on_their_own(game: Recess, child: Child) -> Bool {
  own = game.bodies[child].position
  body.distance(own, game.hangouts.spot_for(child)) > 7.0
    and game.order().all(catcher => body.distance(own, game.bodies[catcher].position) > 8.0)
}
