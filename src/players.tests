// The classes and the scripted players that several tests share.
import random { Rng }
import vectors { vec2 }
import ./app { Day }
import ./layout { Layout }
import ./recess { Recess, Setup }

// Generated play is a list of moves. A run has its way across, its way down and its length.
pub type Move = run(Slope, Slope, Ticks) | swap
pub type Slope = Int where -1 <= it <= 1

// The longest run outlasts a whip.
pub type Ticks = Int where 1 <= it <= 30

// These go up to the most that Friday has while it's being played.
pub type RunnerCount = Int where 1 <= it <= Day.friday.runner_count
pub type ChainSize = Int where 2 <= it <= Day.friday.runner_count + 1

// Friday has the largest and fastest class. This puts it in any yard.
pub fn friday_in(layout: Layout) -> Setup { Setup { ..Day.friday.setup(), layout } }

// The largest class, with runners who are slow enough for a wild player to catch.
pub fn slow_class(seed: Int, layout: Layout = :blacktop) -> Recess {
  Recess.new(Setup { ..friday_in(layout), runner_speed: 2.0 }, seed)
}

// Presses whatever keys a wild player would in one tick.
pub fn press_wildly(edit game: Recess, edit rng: Rng) {
  if rng.chance(0.02) { game.swap_ends() }
  if rng.chance(0.12) {
    game.steer(vec2(F64(rng.between(-1, 1)), F64(rng.between(-1, 1))))
  }

  // Random keys alone catch too few to make a long chain.
  if rng.chance(0.12) and rng.choice(game.runners()) is some(target) {
    game.steer(game.bodies[target].position - game.end_body(game.catchers.lead).position)
  }
}

// Plays a slow class to the end, and returns how it ended. `watch` sees the recess just before and
// just after each tick.
pub fn play_wild_game(seed: Int, layout: Layout, watch: fn(Recess, Recess)) -> Recess {
  var game = slow_class(seed, layout), rng = random.new(seed)
  while game.outcome() is none {
    press_wildly(edit game, edit rng)
    before = copy game
    game.tick()
    watch(before, game)
  }

  game
}

// The seeds of six wild games on the blacktop.
pub const wild_seeds: List<Int> = [0, 1, 2, 3, 4, 5]

// Three of those games happen to be won by tags alone.
pub fn has_ring(wild_seed: Int) -> Bool { wild_seed is not 0 | 1 | 4 }
