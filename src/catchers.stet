// The chain in play: which end is steered, and the course of a whip or a break.
part catchers_walls

import ./body { Body, Vector, direction, distance, still }
import ./chain { Chain, Child, End }
import ./hauling { arm_span, has_clear_arms, has_clear_steps, haul, tug, whip }
import ./layout { Layout, is_clear_both_ways }
import ./yard { Tile, TileSet }

// How far a child at an end can stretch their free hand.
pub const reach = 1.6

// A leader's top speed is `base_speed`, plus a share of `spare_speed` that shrinks as the chain
// grows. Counting three extra children softens the first few catches, so a pair runs at 8.9 and the
// largest class at 6.9.
const base_speed = 6.5
const spare_speed = 12.0
const extra_children = 3

// A grip's strain is its recent tugs added up, and this much of it is left after each tick.
const strain_kept = 0.93

// At a swap, the end that's let go is flung on at this many times its speed, and then slows.
const whip_boost = 2.0
const whip_speed_kept = 0.97
const min_whip_speed = 8.0

// A whipped child who moves at less than this share of the whip's speed has been stopped short, and
// isn't just swinging round a bend.
const stopped_short_share = 0.25

// After a break the loose half stumbles, and then runs back faster than any leader.
const stumble_ticks = body.ticks_per_second
const rejoining_speed = 11.0

// After the halves rejoin, everyone holds tight for this long, and no grip takes any strain.
const hold_tight_ticks = 2 * body.ticks_per_second

// `heading` is where the lead end is told to run, and is `still` if it's told to stand.
pub type Catchers {
  pub readonly chain: Chain = Chain.new(),
  pub readonly lead: End = :front,
  pub readonly heading: Vector = still,
  pub readonly hold_tight_left: Size = 0,
  stumble_left: Size = 0,
  whip_speed: F64? = none,
}
  // While they hold tight, no grip is broken or has any strain, not even a new catcher's.
  claim if @hold_tight_left > 0 {
    @chain.gap is none and every strain in @chain.strains { strain == 0 }
  }

pub fn Catchers.new() -> Catchers {
  claim not result.is_whipping() and result.hold_tight_left == 0

  Catchers {}
}

// Only a swap starts a whip, and it's the end that isn't steered that's whipped.
pub spec fn Catchers.is_whipping(self) -> Bool { @whip_speed is not none }

pub fn Catchers.is_holding_tight(self) -> Bool { @hold_tight_left > 0 }

// Only a rejoin starts the two seconds of holding tight, and each tick after it uses one up.
pub spec fn Catchers.has_timed_holding_tight(self, before: Catchers) -> Bool {
  if before.chain.gap is not none and @chain.gap is none {
    @hold_tight_left == 2 * body.ticks_per_second
  } else {
    @hold_tight_left == max(before.hold_tight_left - 1, 0)
  }
}

pub fn Catchers.steer(edit self, toward: Vector) {
  claim identical(self, Catchers { ..old self, heading: @heading })

  @heading = toward.normalize_or_zero()
}

// The new leader stands until they're steered, so that they don't drag the other end out of place.
// The old one is flung on the way that they were going, and swings round if the chain is taut.
pub fn Catchers.swap_ends(edit self, bodies: [Body]) {
  claim @lead != old @lead and @chain == old @chain and @heading == still
  claim @stumble_left == old @stumble_left and @hold_tight_left == old @hold_tight_left

  speed = bodies[@chain.child_from(@lead)].velocity.length()
  @whip_speed = min(speed, @top_speed()) * whip_boost
  @lead = @lead.other()
  @heading = still
}

pub fn Catchers.join(edit self, child: Child, end: End) {
  proved require @chain.is_whole() and not @chain.order.has(child)

  // A whip goes on until the whipped end catches someone.
  claim @lead == old @lead and @is_whipping() == ((old self).is_whipping() and end == @lead)
  claim @hold_tight_left == old @hold_tight_left

  @chain.join(child, end)
  if end != @lead { @whip_speed = none }
}

// Returns none unless a whip is under way.
pub fn Catchers.whipped_end(self) -> End? {
  if @whip_speed is none { none } else { @lead.other() }
}

// Returns the end that gets the credit for closing a ring.
pub fn Catchers.closing_end(self) -> End {
  claim (result == @lead) == not @is_whipping()

  @whipped_end() else @lead
}

// A long chain is heavier to pull.
fn Catchers.top_speed(self) -> F64 {
  base_speed + spare_speed / F64(@chain.order.size + extra_children)
}

// Returns the children in order, starting with the leader.
fn Catchers.from_lead(self) -> List<Child> {
  claim result.size == @chain.order.size
  claim every place, child in result { child == @chain.child_from(@lead, place) }

  if @lead is :front { @chain.order } else { @chain.order.reversed() }
}

// Returns how many children are still attached to the leader, counting the leader.
fn Catchers.led_count(self) -> Size {
  // The line comes apart at the grip that broke, whichever end is leading.
  claim if @chain.gap is some(gap) {
    0 < result < @chain.order.size and @chain.grip_from(@lead, result - 1) == gap
  } else {
    result == @chain.order.size
  }

  gap = @chain.gap else return @chain.order.size
  if @lead is :front { gap + 1 } else { @chain.strains.size - gap }
}

// No catcher is on a fixture, and no fixture is between two neighbors who are holding hands.
pub spec fn Catchers.are_clear(self, bodies: [Body], layout: Layout) -> Bool {
  order = @chain.order
  (every child in order {
    child < bodies.size and layout.has_room_at(bodies[child].position)
  })
    and every grip in 0..order.size - 1 {
      @chain.gap == grip
        or layout.is_clear(bodies[order[grip]].position, bodies[order[grip + 1]].position)
    }
}

// Moves everyone in the chain by one tick. `bodies` has the whole class.
pub fn Catchers.advance(edit self, edit bodies: [Body], layout: Layout) {
  claim @chain.order == old @chain.order and @lead == old @lead
  claim every child in 0..bodies.size {
    @chain.order.has(child) or identical(bodies[child], (old bodies)[child])
  }

  claim if @is_whipping() { (old self).is_whipping() and (old @chain).is_whole() }
  claim @has_timed_holding_tight(old self)

  // Fixtures are solid, even in a whip or a rejoin. No child's step crosses one.
  claim if (old self).are_clear(old bodies, layout) {
    @are_clear(bodies, layout) and every child in @chain.order {
      layout.is_clear((old bodies)[child].position, bodies[child].position)
    }
  }

  // A whole chain bears the strain of every move, even in a whip, unless it's holding tight.
  claim if (old @chain).is_whole() and old @hold_tight_left == 0 {
    @chain.strains == (old self).strains_in(@from_lead().map(child => bodies[child]))
  }

  // A break stays where it is until it's mended, and the loose half first stumbles for a second.
  claim if (old @chain).is_whole() {
    @chain.is_whole() or @stumble_left == body.ticks_per_second
  } else if old @stumble_left > 0 {
    @chain == old @chain and @stumble_left == old @stumble_left - 1
  } else {
    @chain == old @chain or @chain.is_whole()
  }

  var line = @from_lead().map(child => bodies[child])
  led = @led_count()
  spec (was_clear, start) = (@are_clear(bodies, layout), line)
  proof clear_from_lead(self, bodies, line, layout)

  @slow_whip(line[line.size - 1])
  @move_led_part(edit line[..led], layout)
  if @chain.is_whole() {
    @take_strain(line)
  } else {
    @move_loose_half(edit line[led..], line[led - 1].position, layout)
  }

  prove if was_clear { has_clear_halves(line, @led_count(), layout) }
  prove if was_clear { has_clear_steps(start, line, layout) }

  @put_back(line, edit bodies)
}

// Moves the leader and everyone who's still attached to them.
fn Catchers.move_led_part(self, edit line: [Body], layout: Layout) {
  wanted = @heading * @top_speed()
  match @whip_speed {
    some(speed) => whip(edit line, wanted, speed, layout)
    none => haul(edit line, wanted, layout)
  }
}

// A whole chain bears the strain of its move, and may break, unless it's holding tight.
fn Catchers.take_strain(edit self, line: [Body]) {
  proved require @chain.is_whole()

  if @is_holding_tight() {
    @hold_tight_left -= 1
    return
  }

  @chain.bear(@strains_in(line))
  if not @chain.is_whole() { @stumble_left = stumble_ticks }
}

// The loose half stumbles to a stop, and then runs back to `partner`, the child who let go of it.
fn Catchers.move_loose_half(edit self, edit half: [Body], partner: Vector, layout: Layout) {
  if @stumble_left > 0 {
    @stumble_left -= 1
    haul(edit half, still, layout)
  } else {
    aim = layout.waypoint(half[0].position, partner)
    haul(edit half, direction(half[0].position, aim) * rejoining_speed, layout)
    @rejoin_if_in_reach(half[0].position, partner, layout)
  }
}

fn Catchers.rejoin_if_in_reach(edit self, loose: Vector, partner: Vector, layout: Layout) {
  if distance(loose, partner) <= arm_span and layout.is_clear(loose, partner) {
    @chain.mend()
    @hold_tight_left = hold_tight_ticks
  }
}

// Stores each child's place in `line`, which starts with the leader.
fn Catchers.put_back(self, line: [Body], edit bodies: [Body]) {
  claim every place, child in @from_lead() { identical(bodies[child], line[place]) }
  claim every child in 0..bodies.size {
    @chain.order.has(child) or identical(bodies[child], (old bodies)[child])
  }

  for place, child in @from_lead() { bodies[child] = line[place] }
}

// It makes no difference which end the chain is read from.
proof fn clear_from_lead(catchers: Catchers, bodies: [Body], line: [Body], layout: Layout) {
  require line.size == catchers.chain.order.size
  require every place, child in catchers.from_lead() {
    child < bodies.size and identical(bodies[child], line[place])
  }

  claim catchers.are_clear(bodies, layout) == has_clear_halves(line, catchers.led_count(), layout)

  is_clear_both_ways(layout)
}

// The first `led` children hold hands clear of the fixtures, and so do any who are loose.
spec fn has_clear_halves(line: [Body], led: Size, layout: Layout) -> Bool {
  led <= line.size and has_clear_arms(line[..led], layout) and has_clear_arms(line[led..], layout)
}

// A whip slows down, and ends early if the fence, a fixture or a straight pull stops it short.
fn Catchers.slow_whip(edit self, far_end: Body) {
  speed = @whip_speed else return
  is_over = speed < min_whip_speed or far_end.velocity.length() < speed * stopped_short_share
  @whip_speed = if is_over or not @chain.is_whole() { none } else { speed * whip_speed_kept }
}

// Returns each grip's strain after this tick. `line` starts with the leader.
fn Catchers.strains_in(self, line: [Body]) -> List<Size> {
  claim result.size == @chain.strains.size

  var strains = @chain.strains
  for place in 1..line.size {
    grip = @chain.grip_from(@lead, place - 1)
    strain = F64(strains[grip]) * strain_kept + tug(line, place)
    strains[grip] = strain.to_int(0, Size.largest()) else panic("a tug is never negative or huge")
  }

  strains
}
