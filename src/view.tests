// A Session runs the view with no terminal.

type Player { app: App, session: ui.Session }

// Play has just begun.
fn Player.new(size: (Int, Int) = (80, 24)) -> Player {
  var player = Player { app: App.new(1), session: ui.Session.new(size) }
  _ = player.play("\r")
  player
}

fn Player.look(edit self) -> Text {
  @session.render((edit provider) => with ui.View = edit provider { show(edit @app) }).text()
}

// Types the keys, lets this many ticks pass, and returns the screen.
fn Player.play(edit self, keys: Str, ticks: Size = 0) -> Text {
  @session.send_keys(keys)
  for _ in 0..ticks {
    _ = @look()
    @session.advance(tick)
  }

  @look()
}

fn row_with(screen: Str, text: Str) -> Int? { screen.lines().find_where(row => row.contains(text)) }

test "the two who are it hold hands, with the leader in capitals" {
  var player = Player.new()
  expect player.look().contains("Bo━━AL")
  expect player.play(" ").contains("BO━━Al")
}

test "arrows, letters and digits all steer" {
  var player = Player.new()
  expect row_with(player.look(), "AL") == 12
  expect row_with(player.play(each("\x1b[A", "w", "W", "8", "7", "9"), 15), "AL") is some(row)
    and row < 10
}

test "a larger window has the yard in its middle" {
  var player = Player.new((120, 40))
  expect player.look().lines()[9].starts_with(" ".repeat(20) + "╬")
}

test "play waits while the window is too small" {
  var player = Player.new(each((79, 24), (80, 23)))
  expect player.play("w", 15).contains("The yard needs a window of 80 by 24")
  player.session.resize((80, 24))
  expect row_with(player.look(), "AL") == 12
}

test "the runners are in the yard, and move about by themselves" {
  var player = Player.new()
  before = player.look()
  expect before.contains("Cy") and player.play("", 25) != before
}

test "the top line has the clock, the runners left and the score" {
  var player = Player.new()
  top = player.play("", 26).lines()[0].words().list().join(" ")
  expect top == "Monday Bell in 1:29 10 to catch Strain ░░░░░░░░░░ Score 0"
}

test "the rules show first, and only Enter starts the clock" {
  var player = Player { app: App.new(1), session: ui.Session.new((80, 24)) }
  screen = player.play(" w", 30)
  expect screen.contains("CRACK THE CHAIN")
    and screen.contains("Catch all 10 runners in 90 seconds.")
  expect screen.contains("Bell in 1:30") and player.play("\r", 30).contains("Bell in 1:29")
}

test "a pause stops the clock" {
  var player = Player.new()
  screen = player.play("p", 50)
  expect screen.contains("Paused") and screen.contains("Bell in 1:30")
  expect player.play(each("p", "\r"), 30).contains("Bell in 1:29")
}

test "the bell ends play, and keys that are still being hit don't dismiss it" {
  var player = Player.new()
  for _ in 0..90 * 25 { player.app.tick() }
  expect player.play(" wp").contains("Recess is over")
  expect player.play("\r").contains("Enter to start")
}

// Steers straight at the nearest runner, with one of four keys.
fn key_to_chase(game: Recess) -> Str {
  from = game.end_body(game.catchers.lead).position
  ways = game.runners().map(child => game.bodies[child].position - from)
  way = ways.min_by(each => each.length()) else panic("play is over")
  if way.x.abs() > way.y.abs() {
    if way.x > 0.0 { "d" } else { "a" }
  } else {
    if way.y > 0.0 { "s" } else { "w" }
  }
}

test "a whole game shows who let go at a break, and ends with the tally" {
  var player = Player.new(), breaks_seen = 0
  while player.app.phase() is :playing {
    shown = player.play(key_to_chase(player.app.game), 6)
    bottom = shown.lines()[23].trim_start()
    line = player.app.game.catchers.chain
    expect bottom.starts_with("CRACK!") == not line.is_whole()
    if line.gap is some(gap) {
      expect bottom.contains("{name_of(line.order[gap])} and {name_of(line.order[gap + 1])} let go")
      breaks_seen += 1
    }
  }

  screen = player.look()
  expect breaks_seen > 0 and screen.contains("Everyone's caught!")
  expect screen.contains("This week          {player.app.score().with_commas()}")
  expect screen.contains("Enter for Tuesday, or q to quit")
}

expect ring_news(4) == "Surrounded 4 at once! Bonus 1,200"
