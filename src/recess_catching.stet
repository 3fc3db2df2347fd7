// Who is caught, by a ring or a tag, and which end they join.
part of recess

// A new catcher takes this long to get a grip, and can't tag until then.
const ticks_to_take_hold = 15

// Some runners who were surrounded at once, and the tiles that were cut off.
pub data Ring { tick: Size, count: Size, tiles: TileSet }

fn Recess.make_catches(edit self) {
  proved require @catchers.chain.is_whole()
  claim @has_made_catches(old self) and @is_same_moment(old self)

  spec start = self
  spec at = if @catchers.closing_end() is :front { @surrounded().size } else { 0 }
  @catch_surrounded()
  spec ringed = self
  prove @has_joined_fairly(start, at)
  @tag_runners()

  // A tag that follows a ring in the same tick was already due before the ring.
  prove every later: Int {
    if @has_tagged_fairly(ringed, later) { @has_joined_fairly(start, later + at) }
  }
}

fn Recess.pockets(self) -> TileSet { yard.cut_off(@walls()) }

fn Recess.surrounded(self) -> List<Child> {
  claim is_rising(result)
  claim every child: Child {
    result.has(child) == (@is_runner(child) and @pockets()[@bodies[child].tile()])
  }

  // Nobody is surrounded who could walk to the open yard, past the fixtures and the chain.
  claim every child in result {
    walls = @walls()
    every path: List<Tile> {
      if path.first() == @bodies[child].tile() and yard.is_clear_path(path, walls) {
        not yard.open_yard(walls)[path[path.size - 1]]
      }
    }
  }

  claim every child in @runners() {
    (walls, tile) = (@walls(), @bodies[child].tile())
    result.has(child) or walls[tile] or yard.open_yard(walls)[tile]
  }

  tiles = @pockets()
  spec walls = @walls()
  prove every path: List<Tile> {
    if path.size > 0 and yard.is_clear_path(path, walls) and tiles[path[0]] {
      not yard.open_yard(walls)[path[path.size - 1]]
    }
  } by {
    yard.no_way_out(walls, path)
  }

  @runners().filter(child => tiles[@bodies[child].tile()])
}

// Everyone who is cut off from the open yard is caught at once, by the end that closed the ring.
fn Recess.catch_surrounded(edit self) {
  proved require @catchers.chain.is_whole()
  claim @catchers.chain.order
    == if (old @catchers).closing_end() is :front {
      (old self).surrounded().reversed() + old @catchers.chain.order
    } else {
      old @catchers.chain.order + (old self).surrounded()
    }

  claim @points.runners == old @points.runners + 100 * (old self).surrounded().size
  claim @points.rings == old @points.rings + ring_bonus((old self).surrounded().size)

  // A ring earns no whip bonus, and ends any whip.
  claim @has_same_whip_bonuses(old self)
  claim (old self).surrounded().is_empty() or not @catchers.is_whipping()

  claim @is_same_moment(old self) and @new_catchers_wait(old self)
  claim if (old self).surrounded().is_empty() { identical(self, old self) }

  (tiles, surrounded) = (@pockets(), @surrounded())
  if surrounded.is_empty() { return }

  end = @catchers.closing_end()
  for at, child in surrounded {
    invariant @catchers.chain.order
      == if end is :front {
        surrounded[..at].reversed() + old @catchers.chain.order
      } else {
        old @catchers.chain.order + surrounded[..at]
      }

    invariant @catchers.is_whipping() == ((old @catchers).is_whipping() and at == 0)

    @catch_runner(child, end)
  }

  @points.rings += ring_bonus(surrounded.size)
  @last_ring = Ring { tick: @ticks, count: surrounded.size, tiles }
}

fn Recess.tag_runners(edit self) {
  proved require @catchers.chain.is_whole()
  claim (any at: Int { @has_tagged_fairly(old self, at) }) and @right_end_tagged(old self)
  claim every child in @runners() { not @can_tag(:front, child) and not @can_tag(:back, child) }
  claim @is_same_moment(old self) and @new_catchers_wait(old self)
  claim @points.runners == old @points.runners + 100 * @caught_since(old self)
  claim @points.rings == old @points.rings
  claim @has_scored_whip(old self, @has_new_whipped_end(old self))

  spec var joined_front = 0
  runners = @runners()

  // A ring ends a whip, so if there still is one, nobody has joined yet in this tick.
  chain_size = @catchers.chain.order.size
  for at, child in runners {
    // The old chain is still there, behind those who have joined its front.
    invariant @has_tagged_fairly(old self, joined_front) and @right_end_tagged(old self)
    invariant @is_same_moment(old self) and @new_catchers_wait(old self)
    invariant every each in runners[..at] {
      not @is_runner(each) or (not @can_tag(:front, each) and not @can_tag(:back, each))
    }

    invariant @points.runners == old @points.runners + 100 * @caught_since(old self)
    invariant @has_scored_whip(old self, @has_new_whipped_end(old self))
    invariant @catchers.is_whipping()
      == ((old @catchers).is_whipping() and not @has_new_whipped_end(old self))
    invariant every later in at..runners.size { @is_runner(runners[later]) }

    end = @tagging_end(child) else continue
    spec before = self
    if end == @catchers.whipped_end() { @reward_whip(child, chain_size) }
    @catch_runner(child, end)

    // This step keeps the search short.
    proof right_end_tags_next(old self, before, self, end, child)
    spec joined_front += if end is :front { 1 } else { 0 }
  }
}

// Only the ends have a hand free. If both can reach a runner, the nearer one tags them.
fn Recess.tagging_end(self, child: Child) -> End? {
  claim (result is none) == (not @can_tag(:front, child) and not @can_tag(:back, child))
  claim if result is some(end) { @can_tag(end, child) }

  // The front wins a tie.
  claim if @can_tag(:front, child) and @can_tag(:back, child) {
    (result == :front) == (@distance_to(:front, child) <= @distance_to(:back, child))
  }

  ends = End.all.filter(
    end => @is_ready(end)
      and @distance_to(end, child) <= catchers.reach
      and @has_clear_line(end, child)
  )
  ends.min_by(end => @distance_to(end, child))
}

fn Recess.is_ready(self, end: End) -> Bool { @ticks >= @ready_ticks[Int(end)] }

fn Recess.distance_to(self, end: End, child: Child) -> F64 {
  claim identical(result, body.distance(@bodies[@end_child(end)].position, @bodies[child].position))

  body.distance(@end_body(end).position, @bodies[child].position)
}

fn Recess.has_clear_line(self, end: End, child: Child) -> Bool {
  claim result == @setup.layout.is_clear(@bodies[@end_child(end)].position, @bodies[child].position)

  @setup.layout.is_clear(@end_body(end).position, @bodies[child].position)
}

// The runner starts from the end's own spot, so that a catch doesn't jerk the chain aside.
fn Recess.catch_runner(edit self, child: Child, end: End) {
  proved require @catchers.chain.is_whole() and @is_runner(child)
  claim @catchers.chain.order
    == if end is :front {
      [child] + old @catchers.chain.order
    } else {
      old @catchers.chain.order + [child]
    }

  claim @points.runners == old @points.runners + 100 and @points.rings == old @points.rings
  claim @has_same_whip_bonuses(old self)
  claim @catchers.is_whipping() == ((old @catchers).is_whipping() and end == @catchers.lead)

  // The new catcher waits 0.6 seconds, and the other end doesn't.
  claim @ready_at(end) == @ticks + 6 * body.ticks_per_second / 10
  claim @ready_at(end.other()) == (old self).ready_at(end.other())

  claim identical(@bodies[..], (old @bodies).with_item_at(child, (old self).end_body(end)))
  claim @is_same_moment(old self)

  @bodies[child] = @end_body(end)
  @catchers.join(child, end)
  @points.runners += points_per_runner
  @ready_ticks[Int(end)] = @ticks + ticks_to_take_hold
}
