// A scripted player, for tests that need whole games.
import random { Rng }
import vectors { vec2 }
import ./layout { Layout }
import ./recess { Recess, Setup }

// The largest class, with runners who are slow enough for a wild player to catch.
pub fn slow_class(seed: Int, layout: Layout = :blacktop) -> Recess {
  Recess.new(Setup { runner_count: 22, runner_speed: 2.0, seconds: 120, layout }, seed)
}

// Presses whatever keys a wild player would in one tick, and returns whether they swapped ends.
pub fn press_wildly(edit game: Recess, edit rng: Rng) -> Bool {
  swaps = rng.chance(0.02)
  if swaps { game.swap_ends() }
  if rng.chance(0.12) {
    game.steer(vec2(F64(rng.between(-1, 1)), F64(rng.between(-1, 1))))
  }

  // Random keys alone catch too few to make a long chain.
  if rng.chance(0.12) and rng.choice(game.runners()) is some(target) {
    game.steer(game.bodies[target].position - game.end_body(game.catchers.lead).position)
  }

  swaps
}
