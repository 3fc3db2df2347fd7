// One recess: everyone in the yard, a tick at a time.
import random { Rng }
import vectors { vec2 }
import ./body { Body, Vector }
import ./catchers { Catchers }
import ./chain { Child, End }
import ./runner { Outlook, Runner }
import ./yard { TileSet }

// Each name fills one tile.
const names: List<Text> =
  "Al Bo Cy Di Ed Em Fi Hu Io Jo Ka Lu Mo Ni Oz Pa Ro Su Ty Vi Wu Xi Yu Zo".words()
    .map(name => "{name}")

pub fn name_of(child: Child) -> Text { names[child] }

// Runners hang around in this many groups of friends, and a group moves on every so often.
const group_count = 3
const ticks_between_moves = 3 * body.ticks_per_second

// A runner takes this long to notice what has changed.
const reaction_ticks = 5

pub data Setup { runner_count: Size, runner_speed: F64 }

// `bodies` and `minds` have the whole class, in the order of the register. A runner is any child
// who isn't in the chain.
pub type Recess {
  pub readonly setup: Setup,
  pub readonly catchers: Catchers = Catchers.new(),
  pub readonly bodies: List<Body>,
  pub readonly minds: List<Runner>,
  pub readonly ticks: Size = 0,
  hangouts: List<Vector>,
  rng: Rng,
}

// The two who are it start on the left, and the runners well away from them.
pub fn Recess.new(setup: Setup, seed: Int) -> Recess {
  var rng = random.new(seed)
  var bodies: List<Body> = [Body { position: vec2(6.5, 10.5) }, Body { position: vec2(4.5, 10.5) }]
  for _ in 0..setup.runner_count { bodies.push(Body { position: random_spot(edit rng, 14) }) }
  hangouts = List.filled_by(group_count, _ => random_spot(edit rng, 14))
  minds = List.filled(bodies.size, Runner.new())
  Recess { setup, bodies, minds, hangouts, rng }
}

// Returns a spot that's clear of the fence.
fn random_spot(edit rng: Rng, first_column: Int) -> Vector {
  column = rng.between(first_column, yard.columns - 5)
  body.middle_of(yard.tile_at(column, rng.between(4, yard.rows - 5)))
}

pub fn Recess.runners(self) -> List<Child> {
  var runners = List<Child>()
  for child in 0..@bodies.size {
    if not @catchers.chain.order.has(child) { runners.push(child) }
  }

  runners
}

pub fn Recess.steer(edit self, toward: Vector) { @catchers.steer(toward) }

pub fn Recess.swap_ends(edit self) { @catchers.swap_ends(@bodies) }

pub fn Recess.tick(edit self) {
  @ticks += 1
  previous_walls = @catchers.walls(@bodies)
  @catchers.advance(edit @bodies)
  @move_runners(@catchers.walls(@bodies), previous_walls)
}

fn Recess.move_runners(edit self, walls: TileSet, previous_walls: TileSet) {
  if @ticks % ticks_between_moves == 0 {
    @hangouts[@ticks / ticks_between_moves % group_count] = random_spot(edit @rng, 4)
  }

  runners = @runners()
  hands = [@end_body(:front).position, @end_body(:back).position]
  for child in runners {
    runner.shove(edit @bodies[child], walls, previous_walls)
    if (@ticks + child) % reaction_ticks == 0 {
      others = runners.filter(other => other != child).map(other => @bodies[other].position)
      outlook = Outlook { walls, hands, others, hangout: @hangouts[child % group_count] }
      @minds[child].think(@bodies[child].position, outlook)
    }

    @minds[child].run(edit @bodies[child], @setup.runner_speed, walls)
  }
}

pub fn Recess.end_body(self, end: End) -> Body { @bodies[@catchers.chain.child_from(end)] }
