// How the chain moves: the player steers one end, and the rest are pulled along behind it.
part catchers_walls

import vectors { vec2 }
import ./body { Body, Vector, at_most, direction, distance, still, tick_seconds }
import ./chain { Chain, Child, End }
import ./layout { Layout, is_clear_both_ways }
import ./yard { Tile, TileSet }

// How far apart two children can be while they hold hands.
pub const arm_span = 2.0

// How far a child at an end can stretch their free hand.
pub const reach = 1.6

const acceleration = 70.0

// A grip's strain is its recent tugs added up, and this much of it is left after each tick.
const strain_kept = 0.93
const tug_scale = 15.0

// At a swap, the end that's let go is flung on at this many times its speed, and then slows.
const whip_boost = 2.0
const whip_speed_kept = 0.97
const min_whip_speed = 8.0

// After a break the loose half stumbles, and then runs back faster than any leader.
const stumble_ticks = body.ticks_per_second
const rejoining_speed = 11.0

// After the halves rejoin, everyone holds tight for this long, and no grip takes any strain.
const hold_tight_ticks = 2 * body.ticks_per_second

// `heading` is where the lead end is told to run, and is `still` if it's told to stand.
pub type Catchers {
  pub readonly chain: Chain = Chain.new(),
  pub readonly lead: End = :front,
  pub readonly heading: Vector = still,
  pub readonly hold_tight_left: Size = 0,
  stumble_left: Size = 0,
  whip_speed: F64? = none,
}
  // While they hold tight, no grip is broken or has any strain, not even a new catcher's.
  claim if @hold_tight_left > 0 {
    @chain.gap is none and every strain in @chain.strains { strain == 0 }
  }

pub fn Catchers.new() -> Catchers {
  claim not result.is_whipping() and result.hold_tight_left == 0

  Catchers {}
}

// Only a swap starts a whip, and it's the end that isn't steered that's whipped.
pub spec fn Catchers.is_whipping(self) -> Bool { @whip_speed is not none }

pub fn Catchers.is_holding_tight(self) -> Bool { @hold_tight_left > 0 }

// Only a rejoin starts the two seconds of holding tight, and each tick after it uses one up.
pub spec fn Catchers.has_timed_holding_tight(self, before: Catchers) -> Bool {
  if before.chain.gap is not none and @chain.gap is none {
    @hold_tight_left == 2 * body.ticks_per_second
  } else {
    @hold_tight_left == max(before.hold_tight_left - 1, 0)
  }
}

pub fn Catchers.steer(edit self, toward: Vector) {
  claim identical(self, Catchers { ..old self, heading: @heading })

  @heading = toward.normalize_or_zero()
}

// The new leader stands until they're steered, so that they don't drag the other end out of place.
// The old one is flung on the way that they were going, and swings round if the chain is taut.
pub fn Catchers.swap_ends(edit self, bodies: [Body]) {
  claim @lead != old @lead and @chain == old @chain and @heading == still
  claim @stumble_left == old @stumble_left and @hold_tight_left == old @hold_tight_left

  speed = bodies[@chain.child_from(@lead)].velocity.length()
  @whip_speed = min(speed, @top_speed()) * whip_boost
  @lead = @lead.other()
  @heading = still
}

pub fn Catchers.join(edit self, child: Child, end: End) {
  proved require @chain.is_whole() and not @chain.order.has(child)

  // A whip goes on until the whipped end catches someone.
  claim @lead == old @lead and @is_whipping() == ((old self).is_whipping() and end == @lead)
  claim @hold_tight_left == old @hold_tight_left

  @chain.join(child, end)
  if end != @lead { @whip_speed = none }
}

// Returns none unless a whip is under way.
pub fn Catchers.whipped_end(self) -> End? {
  if @whip_speed is none { none } else { @lead.other() }
}

// Returns the end that gets the credit for closing a ring.
pub fn Catchers.closing_end(self) -> End {
  claim (result == @lead) == not @is_whipping()

  @whipped_end() else @lead
}

// A long chain is heavier to pull.
fn Catchers.top_speed(self) -> F64 { 6.5 + 12.0 / F64(@chain.order.size + 3) }

// Returns the children in order, starting with the leader.
fn Catchers.from_lead(self) -> List<Child> {
  claim result.size == @chain.order.size
  claim every place, child in result { child == @chain.child_from(@lead, place) }

  if @lead is :front { @chain.order } else { @chain.order.reversed() }
}

// Returns how many children are still attached to the leader, counting the leader.
fn Catchers.led_count(self) -> Size {
  // The line comes apart at the grip that broke, whichever end is leading.
  claim if @chain.gap is some(gap) {
    0 < result < @chain.order.size and @chain.grip_from(@lead, result - 1) == gap
  } else {
    result == @chain.order.size
  }

  gap = @chain.gap else return @chain.order.size
  if @lead is :front { gap + 1 } else { @chain.strains.size - gap }
}

// No catcher is on a fixture, and no fixture is between two neighbors who are holding hands.
pub spec fn Catchers.are_clear(self, bodies: [Body], layout: Layout) -> Bool {
  order = @chain.order
  (every child in order {
    child < bodies.size and layout.has_room_at(bodies[child].position)
  })
    and every grip in 0..order.size - 1 {
      @chain.gap == grip
        or layout.is_clear(bodies[order[grip]].position, bodies[order[grip + 1]].position)
    }
}

// Moves everyone in the chain by one tick. `bodies` has the whole class.
pub fn Catchers.advance(edit self, edit bodies: [Body], layout: Layout) {
  claim @chain.order == old @chain.order and @lead == old @lead
  claim every child in 0..bodies.size {
    @chain.order.has(child) or identical(bodies[child], (old bodies)[child])
  }

  claim if @is_whipping() { (old self).is_whipping() and (old @chain).is_whole() }
  claim @has_timed_holding_tight(old self)

  // Fixtures are solid, even in a whip or a rejoin. No child's step crosses one.
  claim if (old self).are_clear(old bodies, layout) {
    @are_clear(bodies, layout) and every child in @chain.order {
      layout.is_clear((old bodies)[child].position, bodies[child].position)
    }
  }

  // A whole chain bears the strain of every move, even in a whip, unless it's holding tight.
  claim if (old @chain).is_whole() and old @hold_tight_left == 0 {
    @chain.strains == (old self).strains_in(@from_lead().map(child => bodies[child]))
  }

  // A break stays where it is until it's mended, and the loose half first stumbles for a second.
  claim if (old @chain).is_whole() {
    @chain.is_whole() or @stumble_left == body.ticks_per_second
  } else if old @stumble_left > 0 {
    @chain == old @chain and @stumble_left == old @stumble_left - 1
  } else {
    @chain == old @chain or @chain.is_whole()
  }

  var line = @from_lead().map(child => bodies[child])
  led = @led_count()
  spec (was_clear, start) = (@are_clear(bodies, layout), line)
  proof clear_from_lead(self, bodies, line, layout)

  @slow_whip(line[line.size - 1])
  haul(edit line[..led], @heading * @top_speed(), layout, @whip_speed)
  if @is_holding_tight() {
    @hold_tight_left -= 1
  } else if @chain.is_whole() {
    @chain.bear(@strains_in(line))
    if not @chain.is_whole() { @stumble_left = stumble_ticks }
  } else if @stumble_left > 0 {
    @stumble_left -= 1
    haul(edit line[led..], still, layout)
  } else {
    partner = line[led - 1].position
    aim = layout.waypoint(line[led].position, partner)
    haul(edit line[led..], direction(line[led].position, aim) * rejoining_speed, layout)
    loose = line[led].position
    if distance(loose, partner) <= arm_span and layout.is_clear(loose, partner) {
      @chain.mend()
      @hold_tight_left = hold_tight_ticks
    }
  }

  prove if was_clear { has_clear_halves(line, @led_count(), layout) }
  prove if was_clear {
    every place in 0..line.size { layout.is_clear(start[place].position, line[place].position) }
  }

  @put_back(line, edit bodies)
}

// Stores each child's place in `line`, which starts with the leader.
fn Catchers.put_back(self, line: [Body], edit bodies: [Body]) {
  claim every place, child in @from_lead() { identical(bodies[child], line[place]) }
  claim every child in 0..bodies.size {
    @chain.order.has(child) or identical(bodies[child], (old bodies)[child])
  }

  for place, child in @from_lead() { bodies[child] = line[place] }
}

// It makes no difference which end the chain is read from.
proof fn clear_from_lead(catchers: Catchers, bodies: [Body], line: [Body], layout: Layout) {
  require line.size == catchers.chain.order.size
  require every place, child in catchers.from_lead() {
    child < bodies.size and identical(bodies[child], line[place])
  }

  claim catchers.are_clear(bodies, layout) == has_clear_halves(line, catchers.led_count(), layout)

  is_clear_both_ways(layout)
}

// Nobody in the line is on a fixture, and only the one at `loose` may have one between them and the
// child ahead.
spec fn has_clear_halves(line: [Body], loose: Int, layout: Layout) -> Bool {
  (every place in 0..line.size { layout.has_room_at(line[place].position) })
    and every place in 1..line.size {
      place == loose or layout.is_clear(line[place].position, line[place - 1].position)
    }
}

spec fn has_clear_arms(line: [Body], layout: Layout) -> Bool { has_clear_halves(line, 0, layout) }

// Moves children who are holding hands. The first tries to run at `wanted`, and pulls the others.
// If the last is being whipped, they keep to `whip_speed` and pull too, but can't move the first.
fn haul(edit line: [Body], wanted: Vector, layout: Layout, whip_speed: F64? = none) {
  claim if has_clear_arms(old line, layout) {
    has_clear_arms(line, layout) and every place in 0..line.size {
      layout.is_clear((old line)[place].position, line[place].position)
    }
  }

  before = copy line
  last = line.size - 1
  line[0].accelerate(wanted, acceleration)
  if whip_speed is some(speed) {
    // The middle swings freely, so that the whole line sweeps round and not just its tip.
    line[last].velocity = before[last].velocity.normalize_or_zero() * speed
  } else {
    for place in 1..line.size { line[place].velocity = following_velocity(before, place) }
  }

  stride = line[0].next_position() - line[0].position
  for edit each in line {
    each.position = step(each.position, each.next_position(), layout)
  }

  if whip_speed is not none { draw_out(edit line) }
  for place in 1..line.size {
    invariant if has_clear_arms(before, layout) {
      has_clear_arms(line[..place], layout)
        and every done in 0..place { layout.is_clear(before[done].position, line[done].position) }
    }

    pull(edit line, place, toward: place - 1)
    line[place].position = round_fixtures(before, line, place, layout)
  }

  for place in 0..line.size {
    line[place].velocity = (line[place].position - before[place].position) / tick_seconds
  }

  // Being held back from a fixture can stop the first child, but doesn't send them off course.
  own = stride / tick_seconds
  line[0].velocity = line[0].velocity.max(own.min(still)).min(own.max(still))
}

// Among fixtures, not even a whip flings a child further than the next one could follow.
fn can_step(from: Vector, to: Vector, layout: Layout) -> Bool {
  layout.is_clear(from, to) and (layout.is_bare() or distance(from, to) <= arm_span)
}

// Returns where a child's own step ends. If a fixture is in the way, they slide along it or stop.
fn step(from: Vector, to: Vector, layout: Layout) -> Vector {
  claim if layout.has_room_at(from) { layout.is_clear(from, result) }

  for aim in [to, vec2(to.x, from.y), vec2(from.x, to.y)] {
    spot = layout.held_back(aim)
    if can_step(from, spot, layout) { return spot }
  }

  from
}

// Returns where a child ends up, once the one ahead has moved. If a fixture is in the way of their
// step or their arms, they go along where those arms were, as far as it takes to get round it.
fn round_fixtures(before: [Body], line: [Body], place: Size, layout: Layout) -> Vector {
  proved require 0 < place < line.size and before.size == line.size
  claim if layout.is_clear(before[place].position, before[place - 1].position)
      and layout.is_clear(before[place - 1].position, line[place - 1].position) {
    layout.is_clear(before[place].position, result)
      and layout.is_clear(result, line[place - 1].position)
  }

  (stood, ahead_stood) = (before[place].position, before[place - 1].position)
  ahead = line[place - 1].position
  var spot = line[place].position
  for part in 0..40 {
    if can_step(stood, spot, layout) and layout.is_clear(spot, ahead) { return spot }
    along = layout.held_back(stood.mix(ahead_stood, F64(part) / 40.0))
    spot = ahead + at_most(along - ahead, arm_span)
  }

  // Their arms led here and the child ahead has just left, so the chain can't snag.
  ahead_stood
}

// Lets the last child straighten the line, without moving the first. Pulling from each end in turn
// settles on a shape that reaches both, if there is one.
fn draw_out(edit line: [Body]) {
  claim line.is_empty() or identical(line[0], (old line)[0])

  last = line.size - 1
  for _ in 0..20 {
    for place in 1..last { pull(edit line, place, toward: place - 1) }
    for place in reverse 1..last { pull(edit line, place, toward: place + 1) }
  }
}

// A whip slows down, and ends early if the fence, a fixture or a straight pull stops it short.
fn Catchers.slow_whip(edit self, far_end: Body) {
  speed = @whip_speed else return
  is_over = speed < min_whip_speed or far_end.velocity.length() < speed * 0.25
  @whip_speed = if is_over or not @chain.is_whole() { none } else { speed * whip_speed_kept }
}

// Returns each grip's strain after this tick. `line` starts with the leader.
fn Catchers.strains_in(self, line: [Body]) -> List<Size> {
  claim result.size == @chain.strains.size

  var strains = @chain.strains
  for place in 1..line.size {
    grip = @chain.grip_from(@lead, place - 1)
    strain = F64(strains[grip]) * strain_kept + tug(line, place)
    strains[grip] = strain.to_int(0, Size.largest()) else panic("a tug is never negative or huge")
  }

  strains
}

// Returns how hard a child is tugged by the one ahead. That grows with the speed, with the bend in
// the line at that child, and with the number of children on both sides of the grip.
fn tug(line: [Body], place: Size) -> F64 {
  if place == line.size - 1 or is_slack(line, place) { return 0.0 }

  // Children who have just joined may be on one spot, and there's no bend between those.
  if distance(line[place].position, line[place + 1].position) < 0.5 { return 0.0 }

  // This is 0 for a straight line, 1 for a right angle and 2 for a line that doubles back.
  bend = 1.0 - arm_direction(line, place).dot(arm_direction(line, place + 1))
  weight = F64(place * (line.size - place)) / F64(line.size)
  tug_scale * line[place - 1].velocity.length() * min(bend * bend, 1.0) * weight
}

fn is_slack(line: [Body], place: Size) -> Bool {
  distance(line[place].position, line[place - 1].position) < arm_span * 0.9
}

// A child runs along the curve of the line, and not straight at the child ahead, which would cut
// every corner and shrink a ring to nothing. They slow down when the arm ahead goes slack.
fn following_velocity(line: [Body], place: Size) -> Vector {
  own = line[place]
  ahead = arm_direction(line, place)
  behind = arm_direction(line, min(place + 1, line.size - 1))
  further_ahead = arm_direction(line, max(place - 1, 1))

  // These weights estimate the curve's tangent in a way that damps any zigzag.
  along = (behind * 2.0 + ahead * 5.0 - further_ahead).normalize_or_zero()
  pace = if is_slack(line, place) {
    0.0
  } else {
    max(line[place - 1].velocity.dot(further_ahead), 0.0)
  }

  own.velocity.mix(along * pace, 0.7)
}

// Returns the direction from a child to the one ahead of them.
fn arm_direction(line: [Body], place: Size) -> Vector {
  direction(line[place].position, line[place - 1].position)
}

// Drags a child to within an arm span of a neighbor.
fn pull(edit line: [Body], place: Size, toward: Size) {
  anchor = line[toward].position
  line[place].position = anchor + at_most(line[place].position - anchor, arm_span)
}
