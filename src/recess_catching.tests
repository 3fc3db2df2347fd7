import ./players { Move, RunnerCount }

test "a runner joins at the end that tagged them, whichever end is leading" {
  var game = scene(straight, [(9.2, 5.5), (17.8, 5.5), (30.0, 15.0)])
  if each(false, true) { game.swap_ends() }
  game.tick()
  expect game.order() == [5, 0, 1, 2, 3, 4] and game.runners() == [6] and game.score() == 200
}

test "the middle has no hand free, and the ends only reach so far" {
  var game = scene(straight, [(13.5, 6.5), (18.2, 5.5)])
  game.tick()
  expect game.runners() == [4, 5]
}

test "if both ends can reach a runner, the nearer one gets them" {
  pair = [(12.5, 5.5), (10.5, 5.5)]
  var game = scene(pair, [(11.4, 6.5)])
  game.tick()
  expect game.order() == [0, 1, 2]

  game = scene(pair, [(11.6, 6.5)])
  game.tick()
  expect game.order() == [2, 0, 1]
}

test "if both ends are as near to a runner, the front gets them, whichever end is leading" {
  var game = scene([(12.5, 5.5), (10.5, 5.5)], [(11.5, 6.5)])
  if each(false, true) { game.swap_ends() }
  expect game.distance_to(:front, 2) == game.distance_to(:back, 2)
  game.tag_runners()
  expect game.order() == [2, 0, 1]
}

test "an end reaches 1.6 tiles" {
  (x, is_caught) = each((18.05, true), (18.15, false), (8.95, true), (8.85, false))
  var game = scene(straight, [(x, 5.5)])
  game.tag_runners()
  expect game.runners().is_empty() == is_caught
}

test "of two runners in reach, an end tags the one whose name comes first, and not the nearer" {
  var game = scene([(16.5, 5.5), (14.5, 5.5)], [(17.5, 6.5), (17.5, 5.5)])
  expect (name_of(2), name_of(3)) == ("Cy", "Di")
  expect game.distance_to(:front, 3) < game.distance_to(:front, 2) < 1.6
  game.tick()
  expect game.order() == [2, 0, 1] and game.runners() == [3]
}

test "a new catcher at the back can't tag until they have a grip" {
  var game = scene(straight, [(9.5, 5.5), (10.5, 6.5)])
  for _ in 0..15 { game.tick() }
  expect game.order() == [0, 1, 2, 3, 4]
  game.tick()
  expect game.order() == [0, 1, 2, 3, 4, 5]
}

test "while the nearer end takes hold, the other can still tag" {
  (first, second, order) =
    each(((13.5, 5.5), (11.6, 6.5), [2, 0, 1, 3]), ((9.5, 5.5), (11.4, 6.5), [3, 0, 1, 2]))
  var game = scene([(12.5, 5.5), (10.5, 5.5)], [first, second])
  game.tick()
  expect game.order() == order
}

test "a new catcher can't tag until they have a grip" {
  var game = scene(straight, [(17.5, 5.5), (16.5, 6.5)])
  for _ in 0..15 { game.tick() }
  expect game.order() == [4, 0, 1, 2, 3]
  game.tick()
  expect game.order() == [5, 4, 0, 1, 2, 3]
}

// A chain of ten that has just broken in a hairpin turn, and a runner in the far corner.
fn broken_chain() -> Recess {
  var game = scene(line_from((18.5, 17.5), (-2.0, 0.0), 10), [(38.5, 0.5)])
  for (toward, ticks) in [(vec2(1.0, 0.0), 15), (vec2(0.0, -1.0), 5), (vec2(-1.0, 0.0), 50)] {
    game.steer(toward)
    for _ in 0..ticks {
      game.tick()
      if not game.catchers.chain.is_whole() { return game }
    }
  }

  panic("it didn't break")
}

test "a broken chain tags nobody" {
  var game = broken_chain()
  game.bodies[10] = Body { position: game.end_body(each(End.all)).position + vec2(0.0, -1.0) }
  game.tick()
  expect game.runners() == [10]
}

// The last two of ten stand across the runner's corner, and the rest are along the top fence.
fn Recess.corner_the_runner(edit self) {
  stand_chain(edit self, line_from((29.5, 0.5), (1.0, 0.0), 9) + [(38.5, 1.5)])
  put_at(edit self, 10, vec2(38.5, 0.5))
}

test "a broken chain surrounds nobody, even if one half has cut them off" {
  var game = broken_chain()
  game.steer(body.still)
  game.corner_the_runner()
  game.tick()
  expect game.surrounded() == [10] and game.runners() == [10]
}

test "a chain that's holding tight surrounds as usual, and goes on holding tight" {
  var game = broken_chain()
  game.steer(body.still)
  while not game.catchers.chain.is_whole() { game.tick() }
  game.corner_the_runner()
  game.tick()
  expect game.last_ring?.count == 1 and game.order()[0] == 10 and game.points.total() == 100
  expect game.catchers.hold_tight_left == 49
}

test "everyone in a ring is caught at once, joins at the steered end and earns a bonus" {
  var game = scene(diamond, [(19.5, 11.5), (30.5, 10.5), (20.5, 10.5), (21.5, 11.5)])
  order = game.order()
  leads_with_back = each(false, true)
  if leads_with_back { game.swap_ends() }
  game.tick()
  expect game.order() == if leads_with_back { order + [15, 17, 18] } else { [18, 17, 15] + order }
  expect game.runners() == [16] and game.score() == 300 + 600 and game.last_ring?.count == 3
  expect game.points == Points { runners: 300, rings: 600 }
  expect game.last_ring is some(ring) and ring.tiles.count(is_in => is_in) == 25
}

test "two runners who share a tile in a ring both join the chain" {
  var game = scene(diamond, [(20.5, 10.5), (20.5, 10.5), (30.5, 10.5)])
  order = game.order()
  expect game.after_moving().bodies[15].tile() == game.after_moving().bodies[16].tile()
  game.tick()
  expect game.order() == [16, 15] + order and game.score() == 400
}

test "a ring that's closed by a whip is joined at the whipped end" {
  var game = whip_round_corner([(2.5, 2.5), (4.5, 2.5), (30.5, 10.5)])
  for _ in 0..15 { game.tick() }
  expect game.catchers.lead == :back and game.order() == [9, 8, 0, 1, 2, 3, 4, 5, 6, 7]
  expect game.points == Points { runners: 200, rings: 200 }
}

test "a ring that the steered end closes during a whip is still joined at the whipped end" {
  var game = scene(line_from((0.5, 7.5), (1.0, -1.0), 7), [(1.5, 1.5), (2.5, 2.5), (36.5, 10.5)])
  game.bodies[0].velocity = vec2(0.0, 7.0)
  game.swap_ends()
  game.steer(vec2(0.0, -1.0))
  expect game.scores_over(3) == [0, 0, 400] and yard.row_of(game.bodies[6].tile()) == 0
  expect game.catchers.lead == :back and game.order() == [8, 7, 0, 1, 2, 3, 4, 5, 6]
}

test "a ring whose ends can't reach each other catches nobody" {
  var game = scene(diamond[..14], [(19.5, 11.5), (20.5, 10.5)])
  game.tick()
  expect game.runners().size == 2 and game.last_ring is none
}

test "a corner can be fenced off, and one runner alone earns no bonus" {
  line = line_from((6.5, 0.5), (-1.0, 1.0), 7)
  var game = scene(line, [(1.5, 1.5), (30.5, 10.5)])
  game.tick()
  expect game.runners() == [8] and game.score() == 100

  // Without the last child, there's a way out along the fence.
  game = scene(line[..6], [(1.5, 1.5), (30.5, 10.5)])
  game.tick()
  expect game.runners() == [6, 7]
}

test "a line across the yard catches those on its smaller side" {
  line = line_from((15.5, 0.5), (0.0, 1.9), 11)
  var game = scene(line, [(5.5, 5.5), (30.5, 10.5), (13.5, 10.5), (17.5, 10.5)])
  game.tick()
  expect game.runners() == [12, 14] and game.score() == 200 + 200
}

test "runners in two pockets count as one ring" {
  // The line touches the top fence, the left one and then the bottom one.
  line = List.filled_by(20, row => (0.5 + F64((row - 9).abs()), 0.5 + F64(row)))
  var game = scene(line, [(1.5, 1.5), (1.5, 18.5), (30.5, 10.5)])
  game.tick()
  expect game.runners() == [22] and game.score() == 200 + 200 and game.last_ring?.count == 2
}

test "a runner who's surrounded and in reach is caught once, by the end that closed the ring" {
  var game = scene(diamond, [(19.5, 9.5), (30.5, 10.5)])
  order = game.order()
  expect game.distance_to(:back, 15) < 1.6
  game.tick()
  expect game.order() == [15] + order and game.score() == 100
}

test "a chain across both gates of the ball court catches everyone in it" {
  runners = [(30.5, 4.5), (33.5, 10.5), (36.5, 16.5), (10.5, 10.5)]
  var game = scene(line_from((25.5, 2.5), (0.0, 2.0), 8), runners, :ball_court)
  order = game.order()
  game.tick()
  expect game.order() == [10, 9, 8] + order and game.score() == 900

  (layout, size) = each((Layout.ball_court, 7), (Layout.blacktop, 8))
  game = scene(line_from((25.5, 2.5), (0.0, 2.0), size), runners, layout)
  game.tick()
  expect game.runners().size == 4
}

test "a chain closes the garden even if it only touches a railing at a corner" {
  runners = [(28.5, 8.5), (30.5, 11.5), (36.5, 10.5)]
  var game = scene(line_from((23.5, 5.5), (0.0, 2.0), 5), runners, :garden)
  game.tick()
  expect game.runners() == [7] and game.score() == 400
  expect game.last_ring is some(ring) and ring.tiles.count(is_in => is_in) == 64

  game = scene(line_from((23.5, 4.5), (0.0, 2.0), 5), runners, :garden)
  game.tick()
  expect game.runners() == [5, 6, 7]
}

test "a fixture's tiles count for neither side of a line down the middle" {
  layout = each(Layout.blacktop, Layout.bike_racks, Layout.ball_court)
  var game = scene(
    line_from((19.5, 0.5), (0.0, 2.0), 10) + [(19.5, 19.5)],
    [(5.5, 10.5), (33.5, 10.5)],
    layout,
  )
  game.tick()
  if layout is :ball_court {
    expect game.runners() == [11] and game.score() == 100
    expect game.last_ring is some(ring) and ring.tiles.count(is_in => is_in) == 368
  } else {
    expect game.runners() == [11, 12]
  }
}

test "the ends don't join hands through a railing" {
  (layout, hold_count) = each((Layout.bike_racks, 5), (Layout.blacktop, 6))
  var game = scene(round_the_railing, [(36.5, 10.5)], layout)
  game.tick()
  expect game.holds().size == hold_count
}

test "nobody is tagged through a railing, however close to it they both are" {
  var game = scene([(12.5, 3.5), (10.5, 3.5)], [(14.5, 3.5)], :bike_racks)
  game.bodies[0].position = vec2(each(12.5, 12.999), each(3.0, 3.5))
  game.bodies[2].position = vec2(14.0, each(3.2, 3.5))
  expect game.distance_to(:front, 2) < 1.6
  game.tag_runners()
  game.tick()
  expect game.runners() == [2]
}

test "if the nearer end is behind a railing, the other one tags" {
  var game = scene([(12.9, 7.5), (13.9, 8.9)], [(14.1, 7.5)], :bike_racks)
  game.tag_runners()
  expect game.order() == [0, 1, 2]
}

test "whatever the player does, the chain only grows at its ends, and nobody is lost" (
  runner_count: RunnerCount,
  seed: Int,
  moves: List<Move>,
) {
  var game = Recess.new(Setup { runner_count, runner_speed: 3.0, seconds: 20 }, seed)
  for move in moves {
    match move {
      :swap => game.swap_ends()
      :run(x, y, ticks) => for _ in 0..ticks {
        before = game.order()
        game.steer(vec2(F64(x), F64(y)))
        game.tick()

        after = game.order()
        expect after.find(before[0]) is some(at)
          and after[at..].first_items(before.size) == before[..]
        expect (after + game.runners()).sorted() == List.filled_by(runner_count + 2, i => i)
      }
    }
  }
}

test "runners let an end circle them, so a ring can be closed in real play" {
  var game = Recess.new(Setup { runner_count: 15, runner_speed: 8.0, seconds: 60 }, 1)
  lead = each(End.all)
  if lead is :back { game.swap_ends() }
  stand_chain(edit game, line_from((14.5, 14.5), (-1.0, 0.0), 14))
  for child in 14..17 { put_at(edit game, child, vec2(F64(child) + 5.5, 10.5)) }
  game.hangouts.spots.fill(vec2(20.5, 10.5))

  legs = [(vec2(1.0, 0.0), 36), (vec2(0.0, -1.0), 28), (vec2(-1.0, 0.0), 28), (vec2(0.0, 1.0), 30)]
  for (toward, ticks) in legs {
    game.steer(toward)
    for _ in 0..ticks {
      other_end = game.catchers.chain.child_from(lead.other())
      game.tick()

      // The ring's runners join the end that ran round them.
      if game.last_ring?.tick == game.ticks {
        expect game.catchers.chain.child_from(lead.other()) == other_end
      }
    }
  }

  expect game.last_ring is some(ring) and ring.count >= 2
}

// Generated moves are too few to grow a long chain, so this plays the largest class to the end.
test "in a long wild game, no runner is left under the chain or inside a whole one" {
  set_time_limit(120s)
  var has_broken = false
  ending = players.play_wild_game(each(players.wild_seeds), :blacktop, (before, game) => {
    // A catch changes the walls, and the runners only meet those on the next tick.
    if game.order().size > before.order().size { return }
    (walls, pockets) = (game.walls(), game.pockets())
    is_whole = game.catchers.chain.is_whole()
    has_broken = has_broken or not is_whole
    for child in game.runners() {
      tile = game.bodies[child].tile()
      expect not walls[tile] and not (is_whole and pockets[tile])
    }
  })

  expect has_broken and ending.order().size > 12
}
