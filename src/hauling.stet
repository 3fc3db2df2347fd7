// How children who are holding hands pull each other along, and how hard that tugs at each grip.
// A `line` is their bodies in order, starting with the one who pulls.
import vectors { vec2 }
import ./body { Body, Vector, at_most, direction, distance, still, tick_seconds }
import ./layout { Layout }

// How far apart two children can be while they hold hands.
pub const arm_span = 2.0

const acceleration = 70.0
const tug_scale = 15.0

// A child who's blocked tries this many spots along their arms, which is at least 20 in each tile.
const detour_tries = 40

// A whipped line may never reach both its ends, so it's drawn out this many times and no more.
const settling_rounds = 20

// Nobody in the line is on a fixture, or has one between them and the child ahead.
pub spec fn has_clear_arms(line: [Body], layout: Layout) -> Bool {
  (every place in 0..line.size { layout.has_room_at(line[place].position) })
    and every place in 1..line.size {
      layout.is_clear(line[place].position, line[place - 1].position)
    }
}

// Nobody's step from `before` has crossed a fixture.
pub spec fn has_clear_steps(before: [Body], line: [Body], layout: Layout) -> Bool {
  every place in 0..line.size {
    layout.is_clear(before[place].position, line[place].position)
  }
}

// Moves a line by one tick. The first child tries to run at `wanted`, and the others follow.
pub fn haul(edit line: [Body], wanted: Vector, layout: Layout) {
  require line.size > 0
  claim if has_clear_arms(old line, layout) {
    has_clear_arms(line, layout) and has_clear_steps(old line, line, layout)
  }

  before = copy line
  for place in 1..line.size { line[place].velocity = following_velocity(before, place) }
  intended = take_steps(edit line, wanted, layout)
  close_up(edit line, before, layout)
  set_velocities(edit line, before, intended)
}

// Like `haul`, but the last child keeps to `speed` and pulls too, though they can't move the first.
// The middle swings freely, so that the whole line sweeps round and not just its tip.
pub fn whip(edit line: [Body], wanted: Vector, speed: F64, layout: Layout) {
  require line.size > 0
  claim if has_clear_arms(old line, layout) {
    has_clear_arms(line, layout) and has_clear_steps(old line, line, layout)
  }

  before = copy line
  last = line.size - 1
  line[last].velocity = before[last].velocity.normalize_or_zero() * speed
  intended = take_steps(edit line, wanted, layout)
  draw_out(edit line)
  close_up(edit line, before, layout)
  set_velocities(edit line, before, intended)
}

// The first child speeds up toward `wanted`, and everyone steps as if they weren't holding hands.
// Returns the velocity that the first would then have in a yard with no fixtures.
fn take_steps(edit line: [Body], wanted: Vector, layout: Layout) -> Vector {
  claim if layout.has_room_at((old line)[0].position) {
    layout.is_clear((old line)[0].position, line[0].position)
  }

  line[0].accelerate(wanted, acceleration)
  stride = line[0].next_position() - line[0].position
  for edit each in line {
    each.position = step(each.position, each.next_position(), layout)
  }

  stride / tick_seconds
}

// Brings each child in turn to within arm's length of the one ahead, with no fixture between them.
fn close_up(edit line: [Body], before: [Body], layout: Layout) {
  proved require before.size == line.size and line.size > 0
  claim if has_clear_arms(before, layout)
      and layout.is_clear(before[0].position, (old line)[0].position) {
    has_clear_arms(line, layout) and has_clear_steps(before, line, layout)
  }

  for place in 1..line.size {
    invariant if has_clear_arms(before, layout)
        and layout.is_clear(before[0].position, (old line)[0].position) {
      has_clear_arms(line[..place], layout) and has_clear_steps(before, line[..place], layout)
    }

    pull(edit line, place, toward: place - 1)
    line[place].position = round_fixtures(before, line, place, layout)
  }
}

// Gives everyone the velocity of the move that they really made.
fn set_velocities(edit line: [Body], before: [Body], intended: Vector) {
  claim every place in 0..line.size { identical(line[place].position, (old line)[place].position) }

  for place in 0..line.size {
    line[place].velocity = (line[place].position - before[place].position) / tick_seconds
  }

  // Being held back from a fixture can stop the first child, but doesn't send them off course.
  edit first = line[0].velocity
  first =
    vec2(no_more_than_intended(first.x, intended.x), no_more_than_intended(first.y, intended.y))
}

// Both speeds are along one axis. The result is between standing still and the intended one.
fn no_more_than_intended(speed: F64, intended: F64) -> F64 {
  if intended > 0.0 { speed.clamp(0.0, intended) } else { speed.clamp(intended, 0.0) }
}

// A child who's blocked by a fixture may have to take the spot that the one ahead has just left, so
// among fixtures no step is longer than an arm span. A bare yard blocks nobody, and there the limit
// would only cut a whip short.
fn can_step(from: Vector, to: Vector, layout: Layout) -> Bool {
  layout.is_clear(from, to) and (layout.is_bare() or distance(from, to) <= arm_span)
}

// Returns where a child's own step ends. If a fixture is in the way, they slide along it or stop.
fn step(from: Vector, to: Vector, layout: Layout) -> Vector {
  claim if layout.has_room_at(from) { layout.is_clear(from, result) }

  for aim in [to, vec2(to.x, from.y), vec2(from.x, to.y)] {
    spot = layout.held_back(aim)
    if can_step(from, spot, layout) { return spot }
  }

  from
}

// Returns where a child ends up, once the one ahead has moved. If a fixture is in the way of their
// step or their arms, they go along where those arms were, as far as it takes to get round it.
fn round_fixtures(before: [Body], line: [Body], place: Size, layout: Layout) -> Vector {
  proved require 0 < place < line.size and before.size == line.size
  claim if layout.is_clear(before[place].position, before[place - 1].position)
      and layout.is_clear(before[place - 1].position, line[place - 1].position) {
    layout.is_clear(before[place].position, result)
      and layout.is_clear(result, line[place - 1].position)
  }

  (stood, ahead_stood) = (before[place].position, before[place - 1].position)
  ahead = line[place - 1].position
  var spot = line[place].position
  for part in 0..detour_tries {
    if can_step(stood, spot, layout) and layout.is_clear(spot, ahead) { return spot }
    along = layout.held_back(stood.mix(ahead_stood, F64(part) / F64(detour_tries)))
    spot = ahead + at_most(along - ahead, arm_span)
  }

  // Their arms led here and the child ahead has just left, so the chain can't snag.
  ahead_stood
}

// Lets the last child straighten the line, without moving the first. Pulling from each end in turn
// settles on a shape that reaches both, if there is one.
fn draw_out(edit line: [Body]) {
  claim line.is_empty() or identical(line[0], (old line)[0])

  last = line.size - 1
  for _ in 0..settling_rounds {
    for place in 1..last { pull(edit line, place, toward: place - 1) }
    for place in reverse 1..last { pull(edit line, place, toward: place + 1) }
  }
}

// Returns how hard a child is tugged by the one ahead. That grows with the speed, with the bend in
// the line at that child, and with the number of children on both sides of the grip.
pub fn tug(line: [Body], place: Size) -> F64 {
  if place == line.size - 1 or is_slack(line, place) { return 0.0 }

  // Children who have just joined may be on one spot, and there's no bend between those.
  if distance(line[place].position, line[place + 1].position) < 0.5 { return 0.0 }

  // This is 0 for a straight line, 1 for a right angle and 2 for a line that doubles back.
  bend = 1.0 - arm_direction(line, place).dot(arm_direction(line, place + 1))
  weight = F64(place * (line.size - place)) / F64(line.size)
  tug_scale * line[place - 1].velocity.length() * min(bend * bend, 1.0) * weight
}

fn is_slack(line: [Body], place: Size) -> Bool {
  distance(line[place].position, line[place - 1].position) < arm_span * 0.9
}

// A child runs along the curve of the line, and not straight at the child ahead, which would cut
// every corner and shrink a ring to nothing. They slow down when the arm ahead goes slack.
fn following_velocity(line: [Body], place: Size) -> Vector {
  own = line[place]
  ahead = arm_direction(line, place)
  behind = arm_direction(line, min(place + 1, line.size - 1))
  further_ahead = arm_direction(line, max(place - 1, 1))

  // These weights estimate the curve's tangent in a way that damps any zigzag.
  along = (behind * 2.0 + ahead * 5.0 - further_ahead).normalize_or_zero()
  pace = if is_slack(line, place) {
    0.0
  } else {
    max(line[place - 1].velocity.dot(further_ahead), 0.0)
  }

  own.velocity.mix(along * pace, 0.7)
}

// Returns the direction from a child to the one ahead of them.
fn arm_direction(line: [Body], place: Size) -> Vector {
  direction(line[place].position, line[place - 1].position)
}

// Drags a child to within an arm span of a neighbor.
fn pull(edit line: [Body], place: Size, toward: Size) {
  anchor = line[toward].position
  line[place].position = anchor + at_most(line[place].position - anchor, arm_span)
}
