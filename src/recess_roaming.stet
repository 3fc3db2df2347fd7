// The runners' turn in each tick: what they see, and where they go.
part of recess

// A runner takes this long to notice what has changed.
const reaction_ticks = 5

fn Recess.move_runners(edit self, walls: TileSet, swept: TileSet, previous_walls: TileSet) {
  proved require yard.is_within(@setup.layout.solid_tiles(), walls) and yard.is_within(walls, swept)

  // The chain stays where it is, so these are still its walls when a ring is looked for.
  claim every child in @catchers.chain.order { identical(@bodies[child], (old @bodies)[child]) }

  @hangouts.move_on(@ticks, edit @rng, @setup.layout)
  runners = @runners()
  hands = [@looming_hand(:front), @looming_hand(:back)]
  for child in runners {
    invariant every own in @bodies { @setup.layout.has_room_at(own.position) }

    runner.shove(edit @bodies[child], swept, previous_walls, @setup.layout)
    if (@ticks + child) % reaction_ticks == 0 {
      others = runners.filter(other => other != child).map(other => @bodies[other].position)
      hangout = @hangouts.spot_for(child)
      outlook = Outlook { walls, hands, others, hangout, layout: @setup.layout }
      @minds[child].think(@bodies[child].position, outlook)
    }

    @minds[child].run(edit @bodies[child], @setup.runner_speed, walls)
  }
}

// Runners watch where an end is about to be. So they scatter from one that comes straight at them,
// and take less notice of one that circles them.
fn Recess.looming_hand(self, end: End) -> Vector {
  @end_body(end).position + @end_body(end).velocity * 0.15
}
