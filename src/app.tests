import vectors { vec2 }
import ./card
import ./chain

// The week has reached this day's opening message.
pub fn ready_on(day: Day) -> App {
  var app = App.new(1)
  app.line_up(day, 0)
  app
}

// Play has just begun on this day.
pub fn playing_on(day: Day) -> App {
  var app = ready_on(day)
  app.proceed()
  app
}

// Lets a test of the view set up the yard.
pub fn arrange(edit app: App, change: fn(edit Recess)) { change(edit app.game) }

// Chases the nearest runner from the nearer end, with four arrows and Space, at four keys a second.
fn App.chase(edit self) {
  @proceed()
  while @phase() is :playing {
    (from, to) = @closest_pair(@game.catchers.lead)
    (other_from, other_to) = @closest_pair(@game.catchers.lead.other())
    way = @day.layout.waypoint(from, body.within_fence(to)) - from
    if (other_to - other_from).length() + 2.0 < (to - from).length() {
      @swap_ends()
    } else {
      arrows = [vec2(0.0, way.y), vec2(way.x, 0.0)].filter(
        arrow => @day.layout.is_clear(from, body.within_fence(from + arrow.normalize_or_zero()))
      )
      @steer(arrows.max_by(arrow => arrow.length()) else body.still)
    }

    for _ in 0..(if @game.ticks % 25 == 0 { 7 } else { 6 }) { @tick() }
  }
}

// Returns where an end is, and where the nearest runner is about to be.
fn App.closest_pair(self, end: chain.End) -> (Vector, Vector) {
  from = @game.end_body(end).position
  spots = @game.runners().map(child => {
    own = @game.bodies[child]
    soon = own.position + own.velocity * 0.25
    if @day.layout.is_clear(own.position, body.within_fence(soon)) { soon } else { own.position }
  })

  (from, spots.min_by(spot => body.distance(from, spot)) else panic("play is over"))
}

test "the whole week can be won, the scores add up, and then it starts again" {
  set_time_limit(120s)
  var app = App.new(1), total = 0
  for day in Day.all {
    for _ in 0..5 {
      expect app.day == day and app.phase() == :ready and app.score() == total
      app.chase()
      if app.phase() == :over(:caught_everyone) { break }
      app.proceed()
    }

    expect app.phase() == :over(:caught_everyone) and app.game.score() >= 100 * day.runner_count
    expect card.card_for(app)?.title
      == if day is :friday { "You won the whole week!" } else { "Everyone's caught!" }
    total += app.game.score()
    expect app.score() == total
    app.proceed()
  }

  expect app.day == :monday and app.score() == 0
}

test "a day that's lost is played again, without its points" {
  var app = App.new(1)
  app.line_up(:tuesday, 1500)
  app.proceed()
  while app.game.points.total() == 0 and app.phase() is :playing {
    (from, to) = app.closest_pair(:front)
    app.steer(to - from)
    app.tick()
  }

  app.steer(body.still)
  for _ in 0..90 * 25 { app.tick() }
  expect app.phase() == :over(:bell_rang) and app.score() > 1500

  app.proceed()
  expect app.day == :tuesday and app.phase() == :ready and app.score() == 1500
}

test "nothing moves before the start or during a pause" {
  var app = App.new(1)
  if each(false, true) {
    app.proceed()
    app.toggle_pause()
  }

  app.steer(vec2(1.0, 0.0))
  app.swap_ends()
  app.tick()
  expect app.game.ticks == 0 and app.game.catchers == App.new(1).game.catchers
}

test "every child on every day has a name of their own" {
  count = each(Day.all).runner_count + 2
  expect Set.of(List.filled_by(count, child => recess.name_of(child))).size == count
}

// Plays Monday with plenty of whips and breaks, and returns its length, its score without the whip
// bonuses, and the chain.
fn monday_with(seed: Int) -> Text {
  var app = App.new(seed)
  app.proceed()
  while app.phase() is :playing {
    (from, to) = app.closest_pair(app.game.catchers.lead)
    if app.game.ticks % 150 == 144 { app.swap_ends() } else { app.steer(to - from) }
    for _ in 0..6 { app.tick() }
  }

  "{app.game.ticks} {app.score() - app.game.points.whips} {app.game.catchers.chain.order}"
}

// These were recorded from the program. A whole game magnifies the least change in how anyone
// moves.
test "Monday plays as it was recorded, for the same seed and keys" {
  expect monday_with(1) == "372 1760 [9, 7, 4, 2, 10, 0, 1, 6, 3, 8, 5, 11]"
  expect monday_with(2) == "474 1720 [4, 9, 11, 10, 6, 2, 3, 0, 1, 8, 5, 7]"
  expect monday_with(3) == "401 1740 [8, 6, 3, 4, 10, 0, 1, 7, 9, 11, 2, 5]"
  expect monday_with(7) == "344 1770 [8, 4, 3, 10, 11, 5, 0, 1, 7, 6, 9, 2]"
}

fn starting_tiles(day: Day, seed: Int) -> List<Int> {
  App.practice(day, seed).game.bodies.map(own => own.tile())
}

test "a seed starts everyone where it always has" {
  expect starting_tiles(:monday, 1) == [396, 394, 418, 338, 223, 327, 422, 618, 501, 572, 366, 170]
  expect starting_tiles(:wednesday, 17)
    == [396, 394, 495, 618, 612, 578, 454, 599, 256, 216, 249, 423, 189, 413, 328, 561, 289, 326]
}

// Presses only Enter, and expects that nobody stays on one tile for five seconds, far from both
// their friends and the chain.
fn expect_nobody_stuck(day: Day, seed: Int) {
  var app = App.practice(day, seed), ticks_stood = List.filled(day.runner_count + 2, 0)
  app.proceed()
  while app.phase() is :playing {
    tiles = app.game.bodies.map(own => own.tile())
    app.tick()
    for child in app.game.runners() {
      is_standing =
        app.game.bodies[child].tile() == tiles[child] and recess.is_on_their_own(app.game, child)
      ticks_stood[child] = if is_standing { ticks_stood[child] + 1 } else { 0 }
      expect ticks_stood[child] < 5 * 25
    }
  }
}

test "nobody is stuck in a knot at the railing's end, on Wednesday with seed 17" {
  expect_nobody_stuck(:wednesday, 17)
}

test "on every day, runners who are left alone keep going to their friends until the bell" {
  set_time_limit(120s)
  expect_nobody_stuck(each(Day.all), each(0..10))
}
