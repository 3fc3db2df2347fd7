import ./players { RunnerCount, friday_in }

// Returns where a runner is on each tick, and expects them to reach friends who stay put, in time.
fn stroll(layout: Layout, from: Tile, friends: Tile, seconds: Size) -> List<Tile> {
  var game = scene(starting_pair, [point_on(from)], layout)
  var way: List<Tile> = [from]
  game.hangouts.spot_for(2) = body.middle_of(friends)
  while game.ticks < seconds * 25 and not game.is_with_friends(2) {
    game.tick_with_friends_staying()
    expect game.runners() == [2] and not layout.is_solid(game.bodies[2].tile())
    way.push(game.bodies[2].tile())
  }

  expect game.is_with_friends(2)
  way
}

fn Recess.is_with_friends(self, child: Child) -> Bool {
  (own, hangout) = (@bodies[child].position, @hangouts.spot_for(child))
  body.distance(own, hangout) < 2.5 and @setup.layout.is_clear(own, hangout)
}

fn Recess.tick_with_friends_staying(edit self) {
  hangouts = @hangouts
  @tick()
  @hangouts = hangouts
}

// Expects every runner to reach friends who stay put, in time.
fn Recess.expect_everyone_arrives(edit self, seconds: Size) {
  var on_the_way = @runners()
  while @ticks < seconds * 25 and not on_the_way.is_empty() {
    @tick_with_friends_staying()
    on_the_way.retain(child => not @is_with_friends(child))
  }

  expect on_the_way == []
}

test "two runners who meet head on get past each other" {
  (layout, first, second, seconds) = each(
    (Layout.blacktop, (25.5, 10.5), (15.5, 10.5), 10),
    (Layout.ball_court, (30.5, 10.5), (22.5, 10.5), 10),
    (Layout.garden, (31.5, 10.5), (35.5, 10.5), 20),
  )

  var game = scene(starting_pair, [first, second], layout)
  game.hangouts.spot_for(2) = game.bodies[3].position
  game.hangouts.spot_for(3) = game.bodies[2].position
  game.expect_everyone_arrives(seconds)
}

// They have as long as a runner who's alone.
test "wherever they start and meet, runners never keep each other from their friends" (
  layout: Layout,
  runner_count: RunnerCount,
  seed: Int,
) {
  set_time_limit(120s)
  var game = Recess.new(Setup { ..friday_in(layout), runner_count }, seed)
  game.expect_everyone_arrives(30)
}

// In these games, a careless step aside would lose the way round a fixture again and again.
test "nobody dithers in a crowd at a corner, or between the two ways out of the garden" {
  (layout, seed) = each(
    (Layout.shed, 95),
    (Layout.bike_racks, 467),
    (Layout.ball_court, 382),
    (Layout.garden, 472),
  )
  var game = Recess.new(friday_in(layout), seed)
  game.expect_everyone_arrives(30)
}

test "friends gather in loose groups, and scatter when the chain comes" (seed: Int) {
  set_time_limit(120s)
  var game = Recess.new(friday_in(:blacktop), seed)
  game.hangouts.spots = [vec2(16.5, 4.5), vec2(24.5, 14.5), vec2(33.5, 5.5)]
  for _ in 0..20 * 25 { game.tick_with_friends_staying() }
  runners = game.runners()
  for child in runners {
    own = game.bodies[child]
    expect body.distance(own.position, game.hangouts.spot_for(child)) < 4.5
    expect runners.count(other => game.bodies[other].tile() == own.tile()) == 1
  }

  // The two catchers stand among one group, and don't tag.
  hand = game.hangouts.spots[1]
  for child in game.order() { put_at(edit game, child, hand) }
  for _ in 0..2 * 25 { game.move_everyone() }
  expect runners.all(child => body.distance(hand, game.bodies[child].position) > 3.0)
}

test "a runner gets through a crowd that won't budge, wherever it stands" (
  layout: Layout,
  seed: Int,
) {
  set_time_limit(120s)
  var game = Recess.new(friday_in(layout), seed), rng = random.new(seed)

  // The rest of the class stand round a tile on the way that the runner would take alone.
  way = stroll(layout, game.bodies[2].tile(), body.tile_under(game.hangouts.spot_for(2)), 30)
  middle = body.middle_of(rng.choice(way) else panic("the way has a tile"))
  nearby = List
    .filled_by(780, tile => tile)
    .filter(tile => body.distance(body.middle_of(tile), middle) < 3.0 and not layout.is_solid(tile))
  crowd = List.filled_by(
    game.runners().size - 1,
    _ => rng.choice(nearby) else panic("that tile is clear"),
  )
  while game.ticks < 30 * 25 and not game.is_with_friends(2) {
    for i, tile in crowd { put_at(edit game, 3 + i, body.middle_of(tile)) }
    game.tick_with_friends_staying()
  }

  expect game.is_with_friends(2)
}

test "a runner leaves the garden by its open side, to reach friends behind its railing" {
  columns = stroll(:garden, yard.tile_at(31, 10), yard.tile_at(35, 10), 20).map(tile => tile % 39)
  expect columns.has(23) and columns[columns.size - 1] > 32
}

test "no fixture keeps a runner from their friends" (layout: Layout, seed: Int) {
  set_time_limit(120s)
  var rng = random.new(seed)
  starts =
    List.filled_by(780, tile => tile).filter(tile => tile % 39 > 11 and not layout.is_solid(tile))
  from = rng.choice(starts) else panic("most tiles are clear")
  _ = stroll(layout, from, body.tile_under(layout.random_spot(edit rng, 12)), 30)
}

test "runners who are left alone roam on every side of the fixtures" {
  set_time_limit(120s)
  setup = Setup { ..friday_in(each(Layout.all)), runner_count: 9 }
  var game = Recess.new(setup, 1), parts = Set<(Int, Int)>()
  while game.outcome() is none {
    game.tick()
    for child in game.runners() {
      tile = game.bodies[child].tile()
      parts.add((yard.column_of(tile) / 13, yard.row_of(tile) / 7))
    }
  }

  // The yard is three parts wide and three high.
  expect parts.size == 9
}

test "everyone starts on a clear tile, and so do the places where friends meet" (
  layout: Layout,
  seed: Int,
) {
  game = Recess.new(friday_in(layout), seed)
  for spot in game.bodies.map(own => own.position) + game.hangouts.spots {
    expect not layout.is_solid(body.tile_under(spot))
  }
}
