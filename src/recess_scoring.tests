import random
import ./players

expect [0, 1, 2, 3, 5].map(count => ring_bonus(count)) == [0, 0, 200, 600, 2000]

test "catching the last runner wins, with points for each second to spare" {
  var game = scene(straight, [(17.5, 5.5)], seconds: 30)
  expect game.outcome() is none
  game.tick()
  expect game.outcome() == :caught_everyone and game.score() == 100 + 300
}

test "a catch on the last tick counts, and one after the bell doesn't" {
  var game = scene(straight, [(35.5, 15.5)], seconds: 2)
  for _ in 0..49 { game.tick() }
  expect game.outcome() is none and game.seconds_left() == 1

  is_late = each(false, true)
  if is_late { game.tick() }
  game.bodies[4] = Body { position: vec2(17.5, 5.5) }
  game.tick()
  expect (game.outcome(), game.score())
    == if is_late { (:bell_rang, 0) } else { (:caught_everyone, 100) }
}

test "a tag by the whip earns 10 for each child in the chain, once, whichever end was leading" {
  (size, y, scores) =
    each((6, 12.5, [0, 0, 160]), (8, 12.5, [0, 0, 180]), (2, 13.5, [120, 120, 120]))
  lead = each(End.all)
  var game = running_chain(size, [(28.5, y)], lead)
  game.swap_ends()
  expect game.scores_over(3) == scores and game.catchers.chain.child_from(lead) == size
  _ = game.scores_over(25)
  expect game.points == Points { runners: 100, whips: 10 * size }
}

test "a tag by the leader earns no whip bonus" {
  var game = running_chain(6, [(28.5, 12.5)], each(End.all))
  game.steer(vec2(0.0, -1.0))
  expect game.scores_over(5) == [0, 0, 0, 0, 100]
}

test "a swap from standing is no whip, and earns no bonus" {
  var game = scene(along_row_15(6), [(28.5, 14.5), (36.5, 2.5)], lead: each(End.all))
  game.swap_ends()
  expect game.scores_over(1) == [100]
}

test "the steered end earns no bonus during a whip, and its catch doesn't end the whip" {
  var game = running_chain(6, [(17.5, 15.5), (28.5, 12.5)], each(End.all))
  game.swap_ends()

  // By the time that the whip lands, the chain has seven.
  expect game.scores_over(3) == [100, 100, 270]
}

test "a catch by the other end in the same tick doesn't count toward the whip's bonus" {
  runners = each([(17.5, 15.5), (28.5, 14.5)], [(28.5, 14.5), (17.5, 15.5)])
  var game = running_chain(6, runners, each(End.all))
  game.swap_ends()
  expect game.scores_over(1) == [260]
}

test "a tag on a whip's last tick earns the bonus, and one on the next doesn't" {
  var game = running_chain(6, [(5.5, 2.5)])
  game.swap_ends()
  while game.after_moving().after_moving().catchers.whipped_end() is not none { game.tick() }
  expect game.ticks > 10

  is_late = each(false, true)
  if is_late { game.tick() }
  put_at(edit game, 6, game.after_moving().bodies[0].position + vec2(1.0, -1.0))
  expect game.scores_over(1) == [if is_late { 100 } else { 160 }]
}

test "a runner who's surrounded by a whip earns no whip bonus, even in reach of that end" {
  var game = whip_round_corner([(2.5, 2.5), (30.5, 10.5)])
  while game.after_moving().surrounded().is_empty() { game.tick() }
  put_at(edit game, 8, game.after_moving().bodies[0].position + vec2(-1.2, 0.0))
  moved = game.after_moving()
  expect moved.surrounded() == [8] and moved.distance_to(:front, 8) < 1.6
  expect moved.catchers.whipped_end() == :front
  game.tick()
  expect game.runners() == [9] and game.score() == 100
}

// Returns what each whip earns, in a recess that has one with a chain of each of these sizes.
fn bonuses_for(sizes: [Int]) -> List<Int> {
  var game = Recess.new(Setup { ..players.friday_in(:blacktop), runner_speed: 0.0 }, 1)
  var bonuses = List<Int>()
  for size in sizes {
    while game.order().size < size { catch_next(edit game, false) }
    before = game.points.whips
    catch_next(edit game, true)
    bonuses.push(game.points.whips - before)
  }

  bonuses
}

test "a whip's bonus grows with the chain up to 90, whatever came before it" {
  expect bonuses_for([4, 15, 16, 23]) == [40, 90, 90, 90]
  expect bonuses_for([8, 9, 10]) == [80, 90, 90]
  expect bonuses_for([2, 3, 4, 5, 6, 7, 8, 9, 10]) == [20, 30, 40, 50, 60, 70, 80, 90, 90]
  expect bonuses_for([4, 15]) == [40, 90] and bonuses_for([19]) == [90]
  expect bonuses_for([10, 11]) == [90, 90] and bonuses_for([12, 13, 14]) == [90, 90, 90]
  expect bonuses_for([20, 23]) == [90, 90]
}

test "runners who are whipped one by one never score as much as a ring round them" (seed: Int) {
  var rng = random.new(seed)
  sizes = List.filled_by(22, i => i + 2).filter(_ => rng.chance(0.3))

  // The 0 is for a runner who's tagged without the whip.
  best_first = (bonuses_for(sizes) + [0]).sorted().reversed()
  for count in 2..=best_first.size { expect best_first[..count].sum() < ring_bonus(count) }
}
