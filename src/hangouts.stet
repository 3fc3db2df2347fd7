// Where the runners' groups of friends are meeting.
import random { Rng }
import ./body { Vector }
import ./chain { Child }
import ./layout { Layout }

const group_count = 3

// The groups take turns to move on, one every so often.
const ticks_between_moves = 4 * body.ticks_per_second

// There's a spot for each group.
pub data Hangouts { spots: List<Vector> }

pub fn Hangouts.new(edit rng: Rng, layout: Layout, first_column: Int) -> Hangouts {
  Hangouts { spots: List.filled_by(group_count, _ => layout.random_spot(edit rng, first_column)) }
}

// Returns where a child's friends are meeting. The register is dealt out to the groups in turn.
pub fn Hangouts.spot_for(self, child: Child) -> edit Vector { @spots[child % group_count] }

// If it's a group's turn on this tick, it picks a new spot, on either side of the yard.
pub fn Hangouts.move_on(edit self, tick: Size, edit rng: Rng, layout: Layout) {
  if tick % ticks_between_moves == 0 {
    @spots[tick / ticks_between_moves % group_count] = layout.random_spot(edit rng)
  }
}
