// One recess: everyone in the yard, a tick at a time.
part recess_roaming, recess_scoring, recess_shoving, recess_rules

import random { Rng }
import vectors { vec2 }
import ./body { Body, Vector }
import ./catchers { Catchers, Hold }
import ./chain { Child, End }
import ./layout { Layout }
import ./runner { Outlook, Runner }
import ./yard { Tile, TileSet }

// Each name fills one tile.
const names: List<Text> =
  "Al Bo Cy Di Ed Em Fi Hu Io Jo Ka Lu Mo Ni Oz Pa Ro Su Ty Vi Wu Xi Yu Zo".words()
    .map(name => "{name}")

pub fn name_of(child: Child) -> Text { names[child] }

// Runners hang around in this many groups of friends, and a group moves on every so often.
const group_count = 3
const ticks_between_moves = 4 * body.ticks_per_second

// A new catcher takes this long to get a grip, and can't tag until then.
const ticks_to_take_hold = 15

pub data Setup { runner_count: Size, runner_speed: F64, seconds: Size, layout: Layout = :blacktop }

// Some runners who were surrounded at once, and the tiles that were cut off.
pub data Ring { tick: Size, count: Size, tiles: TileSet }

pub type Outcome = caught_everyone | bell_rang

// `bodies` and `minds` have the whole class, in the order of the register. A runner is any child
// who isn't in the chain.
pub type Recess {
  pub readonly setup: Setup,
  pub readonly catchers: Catchers = Catchers.new(),
  pub readonly bodies: List<Body>,
  pub readonly minds: List<Runner>,
  pub readonly ticks: Size = 0,
  pub readonly points: Points = Points {},
  pub readonly last_ring: Ring? = none,
  pub readonly last_whip_tag: WhipTag? = none,
  front_ready_at: Size = 0,
  back_ready_at: Size = 0,
  hangouts: List<Vector>,
  rng: Rng,
}
  // Nobody leaves the yard or comes into it, so the only way to win is to catch the whole class.
  claim @bodies.size == @setup.runner_count + 2 and @minds.size == @bodies.size
  claim every child in @catchers.chain.order { child < @bodies.size }

  // No child is ever on a fixture, and no two neighbors hold hands through one.
  claim every own in @bodies { @setup.layout.has_room_at(own.position) }
  claim @catchers.are_clear(@bodies, @setup.layout)

  // No tick is played after the bell.
  claim @ticks <= @setup.seconds * body.ticks_per_second

// The two who are it start on the left, and the runners well away from them.
pub fn Recess.new(setup: Setup, seed: Int) -> Recess {
  claim identical(result.setup, setup) and result.catchers.chain.order == [0, 1]
  claim result.ticks == 0 and result.points.total() == 0 and result.catchers.hold_tight_left == 0
  claim result.last_whip_tag is none

  var rng = random.new(seed)
  var bodies: List<Body> = [Body { position: vec2(6.5, 10.5) }, Body { position: vec2(4.5, 10.5) }]
  for _ in 0..setup.runner_count {
    bodies.push(Body { position: random_spot(edit rng, 14, setup.layout) })
  }

  hangouts = List.filled_by(group_count, _ => random_spot(edit rng, 14, setup.layout))
  minds = List.filled(bodies.size, Runner.new())
  Recess { setup, bodies, minds, hangouts, rng }
}

// Returns a spot that's clear of the fence, and isn't on a fixture.
fn random_spot(edit rng: Rng, first_column: Int, layout: Layout) -> Vector {
  claim layout.has_room_at(result)

  loop {
    column = rng.between(first_column, yard.columns - 5)
    tile = yard.tile_at(column, rng.between(4, yard.rows - 5))
    if not layout.is_solid(tile) { return body.middle_of(tile) }
  }
}

pub fn Recess.is_runner(self, child: Child) -> Bool {
  child < @bodies.size and not @catchers.chain.order.has(child)
}

pub fn Recess.runners(self) -> List<Child> {
  claim every child: Child { result.has(child) == @is_runner(child) }
  claim every child: Child {
    result.has(child) != (child >= @bodies.size or @catchers.chain.order.has(child))
  }

  claim is_rising(result)

  var runners = List<Child>()
  for child in 0..@bodies.size {
    if @is_runner(child) { runners.push(child) }
  }

  runners
}

pub fn Recess.ticks_left(self) -> Int { @setup.seconds * body.ticks_per_second - @ticks }

// A second that has begun still shows on the clock.
pub fn Recess.seconds_left(self) -> Int { @ticks_left().ceil_div(body.ticks_per_second) }

// Returns none while play goes on.
pub fn Recess.outcome(self) -> Outcome? {
  claim (result == :caught_everyone)
    == every child in 0..@bodies.size { @catchers.chain.order.has(child) }
  claim if @ticks >= @setup.seconds * body.ticks_per_second { result is not none }
  claim if result == :bell_rang { @ticks >= @setup.seconds * body.ticks_per_second }

  if @runners().is_empty() {
    :caught_everyone
  } else if @ticks_left() <= 0 {
    :bell_rang
  } else {
    none
  }
}

pub fn Recess.steer(edit self, toward: Vector) {
  claim identical(self, Recess { ..old self, catchers: @catchers })

  @catchers.steer(toward)
}

pub fn Recess.swap_ends(edit self) {
  // So a swap moves nobody, and doesn't cut short a new catcher's wait.
  claim identical(self, Recess { ..old self, catchers: @catchers })

  @catchers.swap_ends(@bodies)
}

pub fn Recess.tick(edit self) {
  claim only_grew_at_ends(old @catchers.chain.order, @catchers.chain.order)

  // Nothing is caught or scored once it's over.
  claim if (old self).outcome() is not none { identical(self, old self) }
  claim if (old self).outcome() is none { @ticks == old @ticks + 1 }

  // Only the player swaps ends or starts a whip.
  claim @catchers.lead == old @catchers.lead
  claim if @catchers.is_whipping() { (old @catchers).is_whipping() }

  // Holding tight keeps time with the clock, whoever is caught.
  claim if (old self).outcome() is none { @catchers.has_timed_holding_tight(old @catchers) }

  // However long the chain, no two whip bonuses add up to the bonus for a ring of two.
  claim 2 * (@points.whips - old @points.whips) < ring_bonus(2)

  // A whip pays only if it was under way and its end has a new catcher, and then it's over.
  claim if @points.whips != old @points.whips {
    (old @catchers).is_whipping()
      and not @catchers.is_whipping()
      and (old self).is_runner(@end_child(@catchers.lead.other()))
  }

  // A whole chain catches all that it should and no more, and a broken one catches nobody.
  claim if (old self).outcome() is none {
    moved = (old self).moved()
    if moved.catchers.chain.is_whole() { @has_made_catches(moved) } else { identical(self, moved) }
  }

  if @outcome() is not none { return }
  @move_everyone()

  // As on any playground, a broken chain can't catch.
  if @catchers.chain.is_whole() { @make_catches() }
}

fn Recess.make_catches(edit self) {
  proved require @catchers.chain.is_whole()
  claim @has_made_catches(old self) and @is_same_moment(old self)

  spec start = self
  spec at = if @catchers.closing_end() is :front { @surrounded().size } else { 0 }
  @catch_surrounded()
  spec ringed = self
  prove @has_joined_fairly(start, at)
  @tag_runners()

  // A tag that follows a ring in the same tick was already due before the ring.
  prove every later: Int {
    if @has_tagged_fairly(ringed, later) { @has_joined_fairly(start, later + at) }
  }
}

pub fn Recess.holds(self) -> List<Hold> {
  // No hands are ever joined through a fixture, in the line or to close a ring.
  claim every hold in result {
    @setup.layout.is_clear(@bodies[hold.from].position, @bodies[hold.to].position)
  }

  @catchers.holds(@bodies, @setup.layout)
}

pub fn Recess.walls(self) -> TileSet { @catchers.walls(@bodies, @setup.layout) }

fn Recess.pockets(self) -> TileSet { yard.cut_off(@walls()) }

fn Recess.surrounded(self) -> List<Child> {
  claim is_rising(result)
  claim every child: Child {
    result.has(child) == (@is_runner(child) and @pockets()[@bodies[child].tile()])
  }

  // Nobody is surrounded who could walk to the open yard, past the fixtures and the chain.
  claim every child in result {
    walls = @walls()
    every path: List<Tile> {
      if path.first() == @bodies[child].tile() and yard.is_clear_path(path, walls) {
        not yard.open_yard(walls)[path[path.size - 1]]
      }
    }
  }

  claim every child in @runners() {
    (walls, tile) = (@walls(), @bodies[child].tile())
    result.has(child) or walls[tile] or yard.open_yard(walls)[tile]
  }

  tiles = @pockets()
  spec walls = @walls()
  prove every path: List<Tile> {
    if path.size > 0 and yard.is_clear_path(path, walls) and tiles[path[0]] {
      not yard.open_yard(walls)[path[path.size - 1]]
    }
  } by {
    yard.no_way_out(walls, path)
  }

  @runners().filter(child => tiles[@bodies[child].tile()])
}

// Everyone who is cut off from the open yard is caught at once, by the end that closed the ring.
fn Recess.catch_surrounded(edit self) {
  proved require @catchers.chain.is_whole()
  claim @catchers.chain.order
    == if (old @catchers).closing_end() is :front {
      (old self).surrounded().reversed() + old @catchers.chain.order
    } else {
      old @catchers.chain.order + (old self).surrounded()
    }

  claim @points.runners == old @points.runners + 100 * (old self).surrounded().size
  claim @points.rings == old @points.rings + ring_bonus((old self).surrounded().size)

  // A ring earns no whip bonus, and ends any whip.
  claim @has_same_whip_bonuses(old self)
  claim (old self).surrounded().is_empty() or not @catchers.is_whipping()

  claim @is_same_moment(old self) and @new_catchers_wait(old self)
  claim if (old self).surrounded().is_empty() { identical(self, old self) }

  (tiles, surrounded) = (@pockets(), @surrounded())
  if surrounded.is_empty() { return }

  end = @catchers.closing_end()
  for at, child in surrounded {
    invariant @catchers.chain.order
      == if end is :front {
        surrounded[..at].reversed() + old @catchers.chain.order
      } else {
        old @catchers.chain.order + surrounded[..at]
      }

    invariant @catchers.is_whipping() == ((old @catchers).is_whipping() and at == 0)

    @catch_runner(child, end)
  }

  @points.rings += ring_bonus(surrounded.size)
  @last_ring = Ring { tick: @ticks, count: surrounded.size, tiles }
}

fn Recess.tag_runners(edit self) {
  proved require @catchers.chain.is_whole()
  claim (any at: Int { @has_tagged_fairly(old self, at) }) and @right_end_tagged(old self)
  claim every child in @runners() { not @can_tag(:front, child) and not @can_tag(:back, child) }
  claim @is_same_moment(old self) and @new_catchers_wait(old self)
  claim @points.runners == old @points.runners + 100 * @caught_since(old self)
  claim @points.rings == old @points.rings
  claim @has_scored_whip(old self, @has_new_whipped_end(old self))

  spec var joined_front = 0
  runners = @runners()

  // A ring ends a whip, so if there still is one, nobody has joined yet in this tick.
  chain_size = @catchers.chain.order.size
  for at, child in runners {
    // The old chain is still there, behind those who have joined its front.
    invariant @has_tagged_fairly(old self, joined_front) and @right_end_tagged(old self)
    invariant @is_same_moment(old self) and @new_catchers_wait(old self)
    invariant every each in runners[..at] {
      not @is_runner(each) or (not @can_tag(:front, each) and not @can_tag(:back, each))
    }

    invariant @points.runners == old @points.runners + 100 * @caught_since(old self)
    invariant @has_scored_whip(old self, @has_new_whipped_end(old self))
    invariant @catchers.is_whipping()
      == ((old @catchers).is_whipping() and not @has_new_whipped_end(old self))
    invariant every later in at..runners.size { @is_runner(runners[later]) }

    end = @tagging_end(child) else continue
    spec before = self
    if end == @catchers.whipped_end() { @reward_whip(child, chain_size) }
    @catch_runner(child, end)

    // This step keeps the search short.
    proof right_end_tags_next(old self, before, self, end, child)
    spec joined_front += if end is :front { 1 } else { 0 }
  }
}

// Only the ends have a hand free. If both can reach a runner, the nearer one tags them.
fn Recess.tagging_end(self, child: Child) -> End? {
  claim (result is none) == (not @can_tag(:front, child) and not @can_tag(:back, child))
  claim if result is some(end) { @can_tag(end, child) }

  // The front wins a tie.
  claim if @can_tag(:front, child) and @can_tag(:back, child) {
    (result == :front) == (@distance_to(:front, child) <= @distance_to(:back, child))
  }

  ends = End.all.filter(
    end => @is_ready(end)
      and @distance_to(end, child) <= catchers.reach
      and @has_clear_line(end, child)
  )
  ends.min_by(end => @distance_to(end, child))
}

fn Recess.is_ready(self, end: End) -> Bool {
  @ticks >= if end is :front { @front_ready_at } else { @back_ready_at }
}

fn Recess.distance_to(self, end: End, child: Child) -> F64 {
  claim identical(result, body.distance(@bodies[@end_child(end)].position, @bodies[child].position))

  body.distance(@end_body(end).position, @bodies[child].position)
}

fn Recess.has_clear_line(self, end: End, child: Child) -> Bool {
  claim result == @setup.layout.is_clear(@bodies[@end_child(end)].position, @bodies[child].position)

  @setup.layout.is_clear(@end_body(end).position, @bodies[child].position)
}

// The runner starts from the end's own spot, so that a catch doesn't jerk the chain aside.
fn Recess.catch_runner(edit self, child: Child, end: End) {
  proved require @catchers.chain.is_whole() and @is_runner(child)
  claim @catchers.chain.order
    == if end is :front {
      [child] + old @catchers.chain.order
    } else {
      old @catchers.chain.order + [child]
    }

  claim @points.runners == old @points.runners + 100 and @points.rings == old @points.rings
  claim @has_same_whip_bonuses(old self)
  claim @catchers.is_whipping() == ((old @catchers).is_whipping() and end == @catchers.lead)

  // The new catcher waits 0.6 seconds, and the other end doesn't.
  claim @ready_at(end) == @ticks + 6 * body.ticks_per_second / 10
  claim @ready_at(end.other()) == (old self).ready_at(end.other())

  claim identical(@bodies[..], (old @bodies).with_item_at(child, (old self).end_body(end)))
  claim @is_same_moment(old self)

  @bodies[child] = @end_body(end)
  @catchers.join(child, end)
  @points.runners += points_per_runner
  ready_at = @ticks + ticks_to_take_hold
  if end is :front { @front_ready_at = ready_at } else { @back_ready_at = ready_at }
}

pub fn Recess.end_body(self, end: End) -> Body { @bodies[@catchers.chain.child_from(end)] }
