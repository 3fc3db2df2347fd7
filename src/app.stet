// The state of the whole program. This module knows nothing about the screen.
import ./recess { Recess, Setup }

pub data App { game: Recess }

pub fn App.new(seed: Int) -> App {
  App { game: Recess.new(Setup { runner_count: 8, runner_speed: 7.0, seconds: 60 }, seed) }
}
