// One recess: everyone in the yard, a tick at a time.
part recess_catching, recess_roaming, recess_scoring, recess_shoving, recess_rules

import random { Rng }
import vectors { vec2 }
import ./body { Body, Vector }
import ./catchers { Catchers, Hold }
import ./chain { Child, End }
import ./hangouts { Hangouts }
import ./layout { Layout }
import ./runner { Outlook, Runner }
import ./yard { Tile, TileSet }

// Each name fills one tile.
const names: List<Text> =
  "Al Bo Cy Di Ed Em Fi Hu Io Jo Ka Lu Mo Ni Oz Pa Ro Su Ty Vi Wu Xi Yu Zo".words()
    .map(name => "{name}")

pub fn name_of(child: Child) -> Text { names[child] }

// Runners start no further left than this, and so do the places where they first meet.
const first_runner_column = 14

pub data Setup { runner_count: Size, runner_speed: F64, seconds: Size, layout: Layout = :blacktop }

pub type Outcome = caught_everyone | bell_rang

// `bodies` and `minds` have the whole class, in the order of the register. A runner is any child
// who isn't in the chain. `ready_ticks` has the first tick on which each end may tag.
pub type Recess {
  pub readonly setup: Setup,
  pub readonly catchers: Catchers = Catchers.new(),
  pub readonly bodies: List<Body>,
  pub readonly minds: List<Runner>,
  pub readonly ticks: Size = 0,
  pub readonly points: Points = Points {},
  pub readonly last_ring: Ring? = none,
  pub readonly last_whip_tag: WhipTag? = none,
  ready_ticks: [Size; 2] = [0, 0],
  hangouts: Hangouts,
  rng: Rng,
}
  // Nobody leaves the yard or comes into it, so the only way to win is to catch the whole class.
  claim @bodies.size == @setup.runner_count + 2 and @minds.size == @bodies.size
  claim every child in @catchers.chain.order { child < @bodies.size }

  // No child is ever on a fixture, and no two neighbors hold hands through one.
  claim every own in @bodies { @setup.layout.has_room_at(own.position) }
  claim @catchers.are_clear(@bodies, @setup.layout)

  // No tick is played after the bell.
  claim @ticks <= @setup.seconds * body.ticks_per_second

// The two who are it start on the left, and the runners well away from them.
pub fn Recess.new(setup: Setup, seed: Int) -> Recess {
  claim identical(result.setup, setup) and result.catchers.chain.order == [0, 1]
  claim result.ticks == 0 and result.points.total() == 0 and result.catchers.hold_tight_left == 0
  claim result.last_whip_tag is none

  var rng = random.new(seed)
  var bodies: List<Body> = [Body { position: vec2(6.5, 10.5) }, Body { position: vec2(4.5, 10.5) }]
  for _ in 0..setup.runner_count {
    bodies.push(Body { position: setup.layout.random_spot(edit rng, first_runner_column) })
  }

  hangouts = Hangouts.new(edit rng, setup.layout, first_runner_column)
  minds = List.filled(bodies.size, Runner.new())
  Recess { setup, bodies, minds, hangouts, rng }
}

pub fn Recess.is_runner(self, child: Child) -> Bool {
  child < @bodies.size and not @catchers.chain.order.has(child)
}

pub fn Recess.runners(self) -> List<Child> {
  claim every child: Child {
    result.has(child) == (child < @bodies.size and not @catchers.chain.order.has(child))
  }

  claim is_rising(result)

  var runners = List<Child>()
  for child in 0..@bodies.size {
    if @is_runner(child) { runners.push(child) }
  }

  runners
}

pub fn Recess.ticks_left(self) -> Int { @setup.seconds * body.ticks_per_second - @ticks }

// A second that has begun still shows on the clock.
pub fn Recess.seconds_left(self) -> Int { @ticks_left().ceil_div(body.ticks_per_second) }

// Returns none while play goes on.
pub fn Recess.outcome(self) -> Outcome? {
  claim (result == :caught_everyone)
    == every child in 0..@bodies.size { @catchers.chain.order.has(child) }
  claim if @ticks >= @setup.seconds * body.ticks_per_second { result is not none }
  claim if result == :bell_rang { @ticks >= @setup.seconds * body.ticks_per_second }

  if @runners().is_empty() {
    :caught_everyone
  } else if @ticks_left() <= 0 {
    :bell_rang
  } else {
    none
  }
}

pub fn Recess.steer(edit self, toward: Vector) {
  claim identical(self, Recess { ..old self, catchers: @catchers })

  @catchers.steer(toward)
}

pub fn Recess.swap_ends(edit self) {
  // So a swap moves nobody, and doesn't cut short a new catcher's wait.
  claim identical(self, Recess { ..old self, catchers: @catchers })

  @catchers.swap_ends(@bodies)
}

pub fn Recess.tick(edit self) {
  claim only_grew_at_ends(old @catchers.chain.order, @catchers.chain.order)

  // Nothing is caught or scored once it's over.
  claim if (old self).outcome() is not none { identical(self, old self) }
  claim if (old self).outcome() is none { @ticks == old @ticks + 1 }

  // Only the player swaps ends or starts a whip.
  claim @catchers.lead == old @catchers.lead
  claim if @catchers.is_whipping() { (old @catchers).is_whipping() }

  // Holding tight keeps time with the clock, whoever is caught.
  claim if (old self).outcome() is none { @catchers.has_timed_holding_tight(old @catchers) }

  // However long the chain, no two whip bonuses add up to the bonus for a ring of two.
  claim 2 * (@points.whips - old @points.whips) < ring_bonus(2)

  // A whip pays only if it was under way and its end has a new catcher, and then it's over.
  claim if @points.whips != old @points.whips {
    (old @catchers).is_whipping()
      and not @catchers.is_whipping()
      and (old self).is_runner(@end_child(@catchers.lead.other()))
  }

  // A whole chain catches all that it should and no more, and a broken one catches nobody.
  claim if (old self).outcome() is none {
    moved = (old self).moved()
    if moved.catchers.chain.is_whole() { @has_made_catches(moved) } else { identical(self, moved) }
  }

  if @outcome() is not none { return }
  @move_everyone()

  // As on any playground, a broken chain can't catch.
  if @catchers.chain.is_whole() { @make_catches() }
}

pub fn Recess.holds(self) -> List<Hold> {
  // No hands are ever joined through a fixture, in the line or to close a ring.
  claim every hold in result {
    @setup.layout.is_clear(@bodies[hold.from].position, @bodies[hold.to].position)
  }

  @catchers.holds(@bodies, @setup.layout)
}

pub fn Recess.walls(self) -> TileSet { @catchers.walls(@bodies, @setup.layout) }

pub fn Recess.end_body(self, end: End) -> Body { @bodies[@catchers.chain.child_from(end)] }
