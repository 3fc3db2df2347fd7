// Places a chain, from its front to its back, and then the runners. Children are numbered in that
// order. Runners have no speed, so they hardly move in a tick or two.
fn scene(line: [(F64, F64)], runners: [(F64, F64)], seconds: Size = 60) -> Recess {
  setup = Setup { runner_count: line.size + runners.size - 2, runner_speed: 0.0, seconds }
  var game = Recess.new(setup, 1)
  for child in 2..line.size { game.catchers.join(child, :back) }
  for child, (x, y) in line + runners { game.bodies[child] = Body { position: vec2(x, y) } }
  game
}

fn Recess.order(self) -> List<Child> { @catchers.chain.order }

const straight: List<(F64, F64)> = [(16.5, 5.5), (14.5, 5.5), (12.5, 5.5), (10.5, 5.5)]

test "a runner joins at the end that tagged them, whichever end is leading" {
  var game = scene(straight, [(9.2, 5.5), (17.8, 5.5), (30.0, 15.0)])
  if each(false, true) { game.swap_ends() }
  game.tick()
  expect game.order() == [5, 0, 1, 2, 3, 4] and game.runners() == [6] and game.score() == 200
}

test "the middle has no hand free, and the ends only reach so far" {
  var game = scene(straight, [(13.5, 6.5), (18.2, 5.5)])
  game.tick()
  expect game.runners() == [4, 5]
}

test "if both ends can reach a runner, the nearer one gets them" {
  pair = [(12.5, 5.5), (10.5, 5.5)]
  var game = scene(pair, [(11.4, 6.5)])
  game.tick()
  expect game.order() == [0, 1, 2]

  game = scene(pair, [(11.6, 6.5)])
  game.tick()
  expect game.order() == [2, 0, 1]
}

test "a new catcher can't tag until they have a grip" {
  var game = scene(straight, [(17.5, 5.5), (16.5, 6.5)])
  for _ in 0..15 { game.tick() }
  expect game.order() == [4, 0, 1, 2, 3]
  game.tick()
  expect game.order() == [5, 4, 0, 1, 2, 3]
}

// A chain of ten that has just broken in a hairpin turn, and a runner in the far corner.
fn broken_chain() -> Recess {
  var game = scene(List.filled_by(10, i => (18.5 - 2.0 * F64(i), 17.5)), [(38.5, 0.5)])
  for (toward, ticks) in [(vec2(1.0, 0.0), 15), (vec2(0.0, -1.0), 5), (vec2(-1.0, 0.0), 50)] {
    game.steer(toward)
    for _ in 0..ticks {
      game.tick()
      if not game.catchers.chain.is_whole() { return game }
    }
  }

  panic("it didn't break")
}

test "a broken chain tags nobody" {
  var game = broken_chain()
  game.bodies[10] = Body { position: game.end_body(each(End.all)).position + vec2(0.0, -1.0) }
  game.tick()
  expect game.runners() == [10]
}

test "catching the last runner wins, with points for each second to spare" {
  var game = scene(straight, [(17.5, 5.5)], seconds: 30)
  expect game.outcome() is none
  game.tick()
  expect game.outcome() == :caught_everyone and game.score() == 100 + 300
}

test "a catch on the last tick counts, and one after the bell doesn't" {
  var game = scene(straight, [(35.5, 15.5)], seconds: 2)
  for _ in 0..49 { game.tick() }
  expect game.outcome() is none and game.seconds_left() == 1

  is_late = each(false, true)
  if is_late { game.tick() }
  game.bodies[4] = Body { position: vec2(17.5, 5.5) }
  game.tick()
  expect (game.outcome(), game.score())
    == if is_late { (:bell_rang, 0) } else { (:caught_everyone, 100) }
}
