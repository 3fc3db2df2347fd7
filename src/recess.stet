// One recess: everyone in the yard, a tick at a time.
import vectors { vec2 }
import ./body { Body, Vector }
import ./catchers { Catchers }
import ./chain { Child }

// Each name fills one tile.
const names: List<Text> =
  "Al Bo Cy Di Ed Em Fi Hu Io Jo Ka Lu Mo Ni Oz Pa Ro Su Ty Vi Wu Xi Yu Zo".words()
    .map(name => "{name}")

pub fn name_of(child: Child) -> Text { names[child] }

// `bodies` has the whole class, in the order of the register.
pub type Recess { pub readonly catchers: Catchers, pub readonly bodies: List<Body> }

pub fn Recess.new() -> Recess {
  bodies: List<Body> = [Body { position: vec2(6.5, 10.5) }, Body { position: vec2(4.5, 10.5) }]
  Recess { catchers: Catchers.new(), bodies }
}

pub fn Recess.steer(edit self, toward: Vector) { @catchers.steer(toward) }

pub fn Recess.swap_ends(edit self) { @catchers.swap_ends(@bodies) }

pub fn Recess.tick(edit self) { @catchers.advance(edit @bodies) }
