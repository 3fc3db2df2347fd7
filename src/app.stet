// The state of the whole program. This module knows nothing about the screen.
import ./recess { Recess }

pub data App { game: Recess }

pub fn App.new() -> App { App { game: Recess.new() } }
