// The chain moves first in each tick, and runners are shoved off the tiles that it has swept.
part of recess

fn Recess.move_everyone(edit self) {
  proved require @ticks_left() > 0
  claim @ticks == old @ticks + 1 and @points == old @points and identical(@setup, old @setup)
  claim @catchers.chain.order == old @catchers.chain.order and @catchers.lead == old @catchers.lead
  claim every end: End { @ready_at(end) == (old self).ready_at(end) }
  claim @has_same_whip_bonuses(old self)

  // The chain makes just one move in a tick, so a break lasts its second by the clock.
  claim identical(@catchers, (old self).catchers_after_one_move())
  claim if @catchers.is_whipping() { (old @catchers).is_whipping() }
  claim @catchers.has_timed_holding_tight(old @catchers)

  @ticks += 1
  (before, previous_walls) = (@bodies, @walls())
  holds = @holds()
  @catchers.advance(edit @bodies, @setup.layout)

  walls = @walls()
  var swept = copy walls
  for hold in holds {
    yard.add_tiles(edit swept, hold.tiles_swept(before, @bodies, @setup.layout))
  }

  @move_runners(walls, swept, previous_walls)
}
