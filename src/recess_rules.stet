// The rules of catching, as terms for the claims in recess.stet. None of this runs.
part of recess

// They're in the order of the register, and nobody is listed twice.
spec fn is_rising(children: [Child]) -> Bool {
  every later in 0..children.size {
    every at in 0..later { children[at] < children[later] }
  }
}

// `before` is all in `after`, in one piece and in the same order, starting at `at`.
spec fn is_kept_at(before: [Child], after: [Child], at: Int) -> Bool {
  0 <= at <= after.size - before.size and after[at..at + before.size] == before
}

spec fn only_grew_at_ends(before: [Child], after: [Child]) -> Bool {
  any at: Int { is_kept_at(before, after, at) }
}

// The recess partway through its next tick, when everyone has moved and nobody has been caught.
spec fn Recess.moved(self) -> Recess {
  var game = self
  if game.ticks_left() > 0 { game.move_everyone() }
  game
}

// What the next tick scores for a tag by the whip, if it has one. This isn't a spec function, so
// that a claim which calls it may suppose that the tick returns.
fn Recess.next_whip_bonus(self) -> Int? {
  var game = self
  game.tick()
  if game.last_whip_tag == @last_whip_tag { none } else { game.points.whips - @points.whips }
}

spec fn Recess.catchers_after_one_move(self) -> Catchers {
  var moving = @catchers, bodies = @bodies
  moving.advance(edit bodies, @setup.layout)
  moving
}

spec fn Recess.end_child(self, end: End) -> Child {
  order = @catchers.chain.order
  match end {
    :front => order[0]
    :back => order[order.size - 1]
  }
}

// The first tick on which this end may tag.
spec fn Recess.ready_at(self, end: End) -> Int { @ready_ticks[Int(end)] }

spec fn Recess.can_tag(self, end: End, child: Child) -> Bool {
  @ticks >= @ready_at(end)
    and @distance_to(end, child) <= catchers.reach
    and @has_clear_line(end, child)
}

// Of two ends that can tag a runner, the nearer one does, and the front wins a tie.
spec fn Recess.is_first_to_tag(self, end: End, child: Child) -> Bool {
  front_is_nearer = @distance_to(:front, child) <= @distance_to(:back, child)
  @can_tag(end, child) and (not @can_tag(end.other(), child) or front_is_nearer == (end is :front))
}

// An end catches a runner by closing a ring on them or by tagging them.
spec fn Recess.catches(self, end: End, child: Child) -> Bool {
  @is_runner(child)
    and ((@surrounded().has(child) and end == @catchers.closing_end()) or @can_tag(end, child))
}

// An end makes one catch at a time, which is either a single tag or a ring.
spec fn Recess.is_one_catch(self, caught: [Child]) -> Bool {
  caught.size <= 1 or every child in caught { @surrounded().has(child) }
}

// The chain is that of `start`, from `at` on. Everyone before it was caught by the front, and
// everyone after it by the back.
spec fn Recess.has_joined_fairly(self, start: Recess, at: Int) -> Bool {
  (before, after) = (start.catchers.chain.order, @catchers.chain.order)
  is_kept_at(before, after, at)
    and (every i in 0..at { start.catches(:front, after[i]) })
    and (every i in at + before.size..after.size { start.catches(:back, after[i]) })
    and start.is_one_catch(after[..at])
    and start.is_one_catch(after[at + before.size..])
}

// An end that has a new catcher waits 0.6 seconds from now, and no other wait changes.
spec fn Recess.new_catchers_wait(self, start: Recess) -> Bool {
  every end: End {
    child = @end_child(end)
    if child == start.end_child(end) {
      @ready_at(end) == start.ready_at(end)
    } else {
      start.is_runner(child) and @ready_at(end) == @ticks + 6 * body.ticks_per_second / 10
    }
  }
}

// If only one end has a new catcher, then it was the one to tag them, and not the other.
spec fn Recess.right_end_tagged(self, start: Recess) -> Bool {
  every end: End {
    if @end_child(end) != start.end_child(end)
        and @end_child(end.other()) == start.end_child(end.other()) {
      start.is_runner(@end_child(end)) and start.is_first_to_tag(end, @end_child(end))
    }
  }
}

spec fn Recess.caught_since(self, start: Recess) -> Int {
  @catchers.chain.order.size - start.catchers.chain.order.size
}

// All the catches that were due in `start` have been made and scored, and no others.
spec fn Recess.has_made_catches(self, start: Recess) -> Bool {
  (any at: Int { @has_joined_fairly(start, at) })
    and (every child in start.surrounded() { not @is_runner(child) })
    and (every child in @runners() { not @can_tag(:front, child) and not @can_tag(:back, child) })
    and (not start.surrounded().is_empty() or @right_end_tagged(start))
    and @new_catchers_wait(start)
    and @points.runners == start.points.runners + 100 * @caught_since(start)
    and @points.rings == start.points.rings + ring_bonus(start.surrounded().size)
    and @has_scored_whip(start, @has_new_whipped_end(start) and start.surrounded().is_empty())
}

// A whip was under way, and the end that wasn't steered has caught someone.
spec fn Recess.has_new_whipped_end(self, start: Recess) -> Bool {
  end = start.catchers.lead.other()
  start.catchers.is_whipping() and @end_child(end) != start.end_child(end)
}

// A tag by the whip earns 10 for each child in the chain of `start`, up to 90. It ends the whip,
// and nothing else earns a whip bonus.
spec fn Recess.has_scored_whip(self, start: Recess, has_tagged: Bool) -> Bool {
  if not has_tagged { return @has_same_whip_bonuses(start) }
  tag = @last_whip_tag else return false
  tag.tick == @ticks
    and tag.child == @end_child(start.catchers.lead.other())
    and tag.bonus == min(10 * start.catchers.chain.order.size, 90)
    and @points.whips == start.points.whips + tag.bonus
    and not @catchers.is_whipping()
}

spec fn Recess.has_same_whip_bonuses(self, start: Recess) -> Bool {
  @points.whips == start.points.whips and @last_whip_tag == start.last_whip_tag
}

// Catching takes no time, starts no whip, and leaves the ends and the other runners in place.
spec fn Recess.is_same_moment(self, start: Recess) -> Bool {
  @ticks == start.ticks
    and @catchers.lead == start.catchers.lead
    and @catchers.hold_tight_left == start.catchers.hold_tight_left
    and identical(@setup, start.setup)
    and (start.catchers.is_whipping() or not @catchers.is_whipping())
    and (every end: End { identical(@end_body(end), start.end_body(end)) })
    and every child: Child {
      if @is_runner(child) {
        start.is_runner(child) and identical(@bodies[child], start.bodies[child])
      }
    }
}

// Like `has_joined_fairly`, but only tags count.
spec fn Recess.has_tagged_fairly(self, start: Recess, at: Int) -> Bool {
  (before, after) = (start.catchers.chain.order, @catchers.chain.order)
  is_kept_at(before, after, at)
    and at <= 1
    and after.size - at - before.size <= 1
    and (every i in 0..at {
      start.is_runner(after[i]) and start.can_tag(:front, after[i])
    })
    and every i in at + before.size..after.size {
      start.is_runner(after[i]) and start.can_tag(:back, after[i])
    }
}

proof fn right_end_tags_next(start: Recess, before: Recess, after: Recess, end: End, child: Child) {
  require before.is_same_moment(start) and before.new_catchers_wait(start)
  require before.is_runner(child) and before.is_first_to_tag(end, child)
  require after.end_child(end) == child
    and after.end_child(end.other()) == before.end_child(end.other())
  claim after.right_end_tagged(start)

  prove every each: End {
    identical(before.distance_to(each, child), start.distance_to(each, child))
  }
}
