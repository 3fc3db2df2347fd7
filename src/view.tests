// A Session runs the view with no terminal.

type Player { app: App, session: ui.Session }

fn Player.new(size: (Int, Int) = (80, 24)) -> Player {
  var player = Player { app: App.new(1), session: ui.Session.new(size) }
  _ = player.look()
  player
}

fn Player.look(edit self) -> Text {
  @session.render((edit provider) => with ui.View = edit provider { show(edit @app) }).text()
}

// Types the keys, lets this many ticks pass, and returns the screen.
fn Player.play(edit self, keys: Str, ticks: Size = 0) -> Text {
  @session.send_keys(keys)
  for _ in 0..ticks {
    _ = @look()
    @session.advance(tick)
  }

  @look()
}

fn row_with(screen: Str, text: Str) -> Int? { screen.lines().find_where(row => row.contains(text)) }

test "the two who are it hold hands, with the leader in capitals" {
  var player = Player.new()
  expect player.look().contains("Bo━━AL")
  expect player.play(" ").contains("BO━━Al")
}

test "arrows, letters and digits all steer" {
  var player = Player.new()
  expect row_with(player.look(), "AL") == 12
  expect row_with(player.play(each("\x1b[A", "w", "W", "8", "7", "9"), 15), "AL") is some(row)
    and row < 10
}

test "a larger window has the yard in its middle" {
  var player = Player.new((120, 40))
  expect player.look().lines()[9].starts_with(" ".repeat(20) + "╬")
}

test "play waits while the window is too small" {
  var player = Player.new(each((79, 24), (80, 23)))
  expect player.play("w", 15).contains("The yard needs a window of 80 by 24")
  player.session.resize((80, 24))
  expect row_with(player.look(), "AL") == 12
}

test "the runners are in the yard, and move about by themselves" {
  var player = Player.new()
  before = player.look()
  expect before.contains("Cy") and player.play("", 25) != before
}

test "the top line has the clock, the runners left and the score" {
  var player = Player.new()
  top = player.play("", 26).lines()[0].words().list().join(" ")
  expect top == "Bell in 0:59 8 to catch Grip ░░░░░░░░░░ Score 0"
}
