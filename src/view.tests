// A Session runs the view with no terminal.
import ./players

type Player { app: App, session: ui.Session }

fn Player.of(app: App, size: (Int, Int) = (80, 24)) -> Player {
  Player { app, session: ui.Session.new(size) }
}

// Play has just begun.
fn Player.new(size: (Int, Int) = (80, 24)) -> Player {
  var player = Player.of(App.new(1), size)
  _ = player.play("\r")
  player
}

fn Player.look(edit self) -> Text {
  @session.render((edit provider) => with ui.View = edit provider { show(edit @app) }).text()
}

// Types the keys, lets this many ticks pass, and returns the screen.
fn Player.play(edit self, keys: Str, ticks: Size = 0) -> Text {
  @session.send_keys(keys)
  for _ in 0..ticks {
    _ = @look()
    @session.advance(tick)
  }

  @look()
}

fn row_with(screen: Str, text: Str) -> Int? { screen.lines().find_where(row => row.contains(text)) }

test "the two who are it hold hands, with the leader in capitals" {
  var player = Player.new()
  expect player.look().contains("Bo━━AL")
  expect player.play(" ").contains("BO━━Al")
}

test "arrows, letters and digits all steer" {
  var player = Player.new()
  expect row_with(player.look(), "AL") == 12
  expect row_with(player.play(each("\x1b[A", "w", "W", "8", "7", "9"), 15), "AL") is some(row)
    and row < 10
}

// The keys that steer one way, and the arrow that then shows beside the leader.
const steering: List<(List<Text>, (F64, F64), Text)> = [
  (["\x1b[A", "w", "W", "8"], (0.0, -1.0), "↑"),
  (["\x1b[B", "s", "S", "2"], (0.0, 1.0), "↓"),
  (["\x1b[D", "a", "A", "4"], (-1.0, 0.0), "←"),
  (["\x1b[C", "d", "D", "6"], (1.0, 0.0), "→"),
  (["\x1b[H", "7"], (-1.0, -1.0), "↖"),
  (["\x1b[5~", "9"], (1.0, -1.0), "↗"),
  (["\x1b[F", "1"], (-1.0, 1.0), "↙"),
  (["\x1b[6~", "3"], (1.0, 1.0), "↘"),
]

test "each steering key points its own way, until a key says to stand" {
  (keys, (x, y), arrow) = steering[each(0..steering.size)]
  stand = each("x", "X", "5")
  for key in keys {
    var player = Player.new()

    // An arrow toward the other catcher would be hidden by their arms, so the far end leads.
    if x < 0.0 { _ = player.play(" ") }
    expect player.play(key).contains(arrow)

    // A key that means nothing doesn't stop them.
    _ = player.play("z")
    expect player.app.game.catchers.heading == vec2(x, y).normalize_or_zero()
    expect not player.play(stand).contains(arrow)
    expect player.app.game.catchers.heading == body.still
  }
}

test "Up with Shift, Alt or Ctrl does nothing, and nor does the middle key with Num Lock off" {
  var player = Player.new()
  _ = player.play("d", 5)
  _ = player.play(each("\x1b[1;2A", "\x1b[1;3A", "\x1b[1;5A", "\x1b[E"), 5)
  expect player.app.game.catchers.heading == vec2(1.0, 0.0)
  expect player.app.phase() == :playing and player.app.game.ticks == 10
}

test "a larger window has the yard in its middle" {
  var player = Player.new((120, 40))
  expect player.look().lines()[9].starts_with(" ".repeat(20) + "╬")
}

test "play waits while the window is too small" {
  var player = Player.new()
  _ = player.play("w")
  player.session.resize(each((79, 24), (80, 23)))
  expect player.play("w", 15).contains("The yard needs a window of 80 by 24")
  player.session.resize((80, 24))
  expect row_with(player.look(), "AL") == 12
}

test "keys that are pressed in a small window don't get past the title" {
  var player = Player.of(App.new(1), (70, 20))
  expect player.play("\r d", 30).contains("The yard needs a window of 80 by 24")
  player.session.resize((80, 24))
  title = player.play("", 30)
  expect title.contains("CRACK THE CHAIN") and title.contains("Bell in 1:30")
  expect player.play("\r", 10).contains("Bo━━AL")
  expect player.app.game.bodies[0] == App.new(1).game.bodies[0]
}

test "Enter doesn't end a pause that can't be seen" {
  var player = Player.new()
  _ = player.play("p")
  player.session.resize((70, 20))
  _ = player.play("\r")
  player.session.resize((80, 24))
  expect player.look().contains("Paused")
}

type Narrow = Int where 1 <= it < 80
type Short = Int where 1 <= it < 24
type SmallWindow = narrow(Narrow) | short(Short)

// Every key that means something, except those that quit.
const game_keys: List<Text> =
  steering.flat_map(((keys, _, _)) => keys) + ["x", "5", " ", "\r", "p", "\x1b"]

fn is_same_game(a: App, b: App) -> Bool {
  (a.day, a.phase(), a.score(), a.game.ticks) == (b.day, b.phase(), b.score(), b.game.ticks)
    and a.game.catchers == b.game.catchers
    and a.game.bodies == b.game.bodies
}

type Stage = title | running | paused | after_bell

fn player_at(stage: Stage) -> Player {
  var player = Player.of(App.new(1))
  match stage {
    :title => {}
    :running => _ = player.play("\rw", 5)
    :paused => _ = player.play("\rp")
    :after_bell => app.arrange(edit player.app, recess.ring_bell)
  }

  player
}

test "a spell in a small window leaves the game as it was, whatever is pressed" (
  stage: Stage,
  window: SmallWindow,
  choices: List<u8>,
) {
  // The twin's window never shrinks.
  var player = player_at(stage), twin = player_at(stage)
  player.session.resize(match window {
    :narrow(columns) => (columns, 40)
    :short(rows) => (120, rows)
  })

  for choice in choices {
    _ = player.play(game_keys[choice % game_keys.size], 1)
    expect is_same_game(player.app, twin.app)
  }

  // Nothing was kept for later, and keys work again at once.
  player.session.resize((80, 24))
  for key in [" ", "\r"] {
    expect player.play(key, 3) == twin.play(key, 3) and is_same_game(player.app, twin.app)
  }
}

test "the runners are in the yard, and move about by themselves" {
  var player = Player.new()
  before = player.look()
  expect before.contains("Cy") and player.play("", 25) != before
}

test "the top line has the clock, the runners left and the score" {
  var player = Player.new()
  top = player.play("", 26).lines()[0].words().list().join(" ")
  expect top == "Monday Bell in 1:29 10 to catch Strain ░░░░░░░░░░ Score 0"
}

// Returns the color of the top line where it has this text.
fn Player.top_color(self, text: Str) -> tui.Color? {
  screen(@app).runs()[0].first_where(run => run.text.contains(text))?.style.color
}

test "the clock is red for its last ten seconds" {
  (seconds, text, color) = each(
    (11, "Bell in 0:11", tui.Color.usual),
    (10, "Bell in 0:10", tui.Color.red),
    (0, "Bell in 0:00", tui.Color.red),
  )

  var player = Player.new()
  app.arrange(edit player.app, (edit game) => recess.leave_seconds(edit game, seconds))
  expect player.top_color(text) == color
}

test "the meter's filled part turns yellow at a strain of 300, and red at 600" {
  (strain, color) = each((299, 223), (300, 226), (599, 226), (600, 196))
  var player = Player.new()
  app.arrange(edit player.app, (edit game) => recess.strain_every_grip(edit game, strain))
  expect player.top_color("█") == :numbered(u8(color))
}

test "a second on the clock takes a second" {
  var player = Player.new()
  for _ in 0..300 {
    _ = player.look()
    player.session.advance(10ms)
  }

  expect player.look().contains("Bell in 1:27") and player.app.game.ticks == 75
}

test "the top line keeps up with the runners left, the worst strain and the score" {
  var player = Player.new(), fullest = 0
  while player.app.phase() is :playing {
    top = player.play(key_to_chase(player.app.game), 6).lines()[0].words().list().join(" ")
    chain = player.app.game.catchers.chain
    filled = min(chain.strains.sorted()[chain.strains.size - 1] / 100, 10)
    meter = if player.app.game.catchers.is_holding_tight() {
      "hold tight"
    } else {
      "█".repeat(filled) + "░".repeat(10 - filled)
    }

    score = player.app.score().with_commas()
    expect top.ends_with(" {12 - chain.order.size} to catch Strain {meter} Score {score}")
    fullest = max(fullest, filled)
  }

  expect fullest == 10
}

// Plays with the runners held at the top fence, where the chain doesn't go.
fn Player.play_alone(edit self, keys: Str, ticks: Size) {
  _ = @play(keys)
  for _ in 0..ticks {
    app.arrange(
      edit @app,
      (edit game) => for child in game.runners() {
        recess.put_at(edit game, child, vec2(20.5, 0.5))
      },
    )
    _ = @play("", 1)
  }
}

fn Player.is_told_to_hold_tight(edit self) -> Bool { @look().contains("Strain hold tight    ") }

// A chain of 14 has broken in a hairpin through a gate, and its halves have just rejoined.
fn player_at_rejoin() -> Player {
  var player = Player.of(app.playing_on(:thursday))
  app.arrange(
    edit player.app,
    (edit game) => recess.stand_chain(edit game, recess.along_row_15(14)),
  )
  for (key, ticks) in [("d", 30), ("w", 5), ("a", 26)] { player.play_alone(key, ticks) }
  expect player.app.game.catchers.chain.gap == 1
  while not player.app.game.catchers.chain.is_whole() {
    expect not player.is_told_to_hold_tight()
    player.play_alone("", 1)
  }

  player
}

// The words stay for just this many ticks, and then there's an empty meter.
fn Player.expect_hold_tight_for(edit self, ticks: Size) {
  for _ in 0..ticks {
    expect @is_told_to_hold_tight()
    @play_alone("", 1)
  }

  expect @look().contains("Strain ░░░░░░░░░░")
}

test "the meter reads `hold tight`, in green, for two seconds from a rejoin" {
  var player = player_at_rejoin()
  top = screen(player.app).runs()[0]
  expect top.any(run => run.text == "hold tight" and run.style.color == :green)
  player.expect_hold_tight_for(50)
}

test "the time to hold tight stops in a pause, and while the window is too small" {
  var player = player_at_rejoin()
  player.play_alone("", 25)
  if each(false, true) {
    expect player.play("p", 250).contains("Paused") and player.is_told_to_hold_tight()
    _ = player.play("\r")
  } else {
    player.session.resize((70, 20))
    _ = player.play("", 250)
    player.session.resize((80, 24))
  }

  player.expect_hold_tight_for(25)
}

test "a swap and a tag neither end the time to hold tight nor start it again" {
  var player = player_at_rejoin()
  player.play_alone("", 12)
  player.play_alone(" ", 1)
  expect player.app.game.catchers.lead == :back

  // The front is being whipped, with a chain of 14.
  (end, score) = each((chain.End.front, 190), (chain.End.back, 100))
  app.arrange(
    edit player.app,
    (edit game) => recess.put_at(edit game, 14, game.end_body(end).position + vec2(0.0, 1.0)),
  )
  expect player.play("", 1).contains("Score {score}")
  expect player.app.game.catchers.chain.child_from(end) == 14
  player.expect_hold_tight_for(36)
}

// Wins by bringing the runners to the chain's ends.
fn Player.catch_everyone(edit self) {
  while @app.phase() is :playing {
    app.arrange(
      edit @app,
      (edit game) => for child in game.runners() {
        recess.put_at(edit game, child, game.end_body(chain.End.all[child % 2]).position)
      },
    )
    _ = @play("", 1)
  }
}

test "a new recess doesn't hold tight, even if the last one ended that way" {
  var player = player_at_rejoin()
  player.catch_everyone()
  expect player.is_told_to_hold_tight()
  expect player.play("\r\r").contains("Friday") and not player.is_told_to_hold_tight()
}

test "the bottom line tells of the latest ring or whip for three seconds, but a break comes first" {
  seed = each(players.wild_seeds)
  var news = "", told_until = 0, ticks_told = 0
  _ = players.play_wild_game(seed, :blacktop, (before, game) => {
    (whipped, whip_points) = (before.catchers.lead.other(), before.points.whips)
    if game.last_ring is some(ring) and ring.tick == game.ticks {
      news = if ring.count == 1 { "Surrounded one!" } else { "Surrounded {ring.count} at" }
      told_until = game.ticks + 75
    } else if game.last_whip_tag?.tick == game.ticks {
      name = name_of(game.catchers.chain.child_from(whipped))
      news = "Whipped {name}! Bonus {game.points.whips - whip_points}"
      told_until = game.ticks + 75
    }

    var frame = Frame.new((80, 24))
    draw_news(edit frame, game)
    bottom = frame.text().trim()
    if not game.catchers.chain.is_whole() {
      expect bottom.starts_with("CRACK!")
    } else if game.ticks < told_until {
      expect bottom.starts_with(news)
      if news.starts_with("Surrounded") { ticks_told += 1 }
    } else {
      expect bottom.starts_with("arrows steer")
    }
  })

  expect (ticks_told > 0) == players.has_ring(seed)
}

// Play has just begun, in a yard that's set out like this.
fn player_in(game: Recess) -> Player {
  var player = Player.new()
  app.arrange(edit player.app, (edit own) => { own = game })
  player
}

fn bottom_line(screen: Str) -> Text { screen.lines()[23].trim() }

test "the bottom line names a whipped runner for three seconds of play, in a ring's style" {
  var player = player_in(recess.running_chain(6, [(28.5, 12.5)], each(chain.End.all)))
  expect bottom_line(player.play(" ", 2)) == key_help
  shown = player.play("", 1)
  expect shown.contains("Score 160") and bottom_line(shown) == "Whipped Fi! Bonus 60"
  expect screen(player.app)
    .runs()[23]
    .any(run => run.text.contains("Whipped") and run.style == Style { color: :green, bold: true })

  _ = player.play("", 30)
  expect player.play("p", 250).contains("Paused")
  expect bottom_line(player.play("p", 44)) == "Whipped Fi! Bonus 60"
  expect bottom_line(player.play("", 1)) == key_help
}

test "whips with chains of 19 and 20 score 190 each, which is less than a ring of two" {
  var player = player_in(players.slow_class(1))
  player.catch_in_turn(List.filled(17, false))
  start = player.app.score()
  player.catch_in_turn([true])
  expect bottom_line(player.look()) == "Whipped Vi! Bonus 90" and player.app.score() == start + 190
  player.catch_in_turn([true])
  expect bottom_line(player.look()) == "Whipped Wu! Bonus 90" and player.app.score() == start + 380
}

test "a tag by the leader is no news" {
  var player = player_in(recess.running_chain(6, [(28.5, 12.5)]))
  shown = player.play("\x1b[A", 5)
  expect shown.contains("Score 100") and bottom_line(shown) == key_help
}

test "a ring that's closed by a whip is told of as a ring" {
  var player = player_in(recess.whip_round_corner([(2.5, 2.5), (4.5, 2.5), (30.5, 10.5)]))
  shown = player.play("", 15)
  expect shown.contains("Score 400") and bottom_line(shown) == "Surrounded 2 at once! Bonus 200"
}

test "news of a ring replaces that of a whip, and the other way round" {
  var player = Player.of(app.playing_on(:tuesday))
  player.catch_in_turn([false, false, false, false, true])
  expect bottom_line(player.look()) == "Whipped Fi! Bonus 60"
  player.catch_in_turn([true])
  expect bottom_line(player.look()) == "Whipped Hu! Bonus 70"
  app.arrange(edit player.app, recess.ring_three)
  expect bottom_line(player.look()) == "Surrounded 3 at once! Bonus 600"
  player.catch_in_turn([true, false])
  expect bottom_line(player.look()) == "Whipped Lu! Bonus 90"
}

test "the next day opens with no news of a whip" {
  var player = Player.new()
  player.catch_in_turn(List.filled(9, false) + [true])
  expect bottom_line(player.look()) == "Whipped Lu! Bonus 90"
  for _ in 0..2 { expect bottom_line(player.play("\r")) == key_help }
}

test "the rules show first, and only Enter starts the clock" {
  var player = Player.of(App.new(1))
  screen = player.play(" w", 30)
  expect screen.contains("CRACK THE CHAIN")
    and screen.contains("Catch all 10 runners in 90 seconds.")
  expect screen.contains("Bell in 1:30") and player.play("\r", 30).contains("Bell in 1:29")
}

test "a pause stops the clock" {
  var player = Player.new()
  screen = player.play(each("p", "\x1b"), 50)
  expect screen.contains("Paused") and screen.contains("Bell in 1:30")
  expect player.play(each("p", "\r"), 30).contains("Bell in 1:29")
}

test "the bell ends play, and keys that are still being hit don't dismiss it" {
  var player = Player.new()
  for _ in 0..90 * 25 { player.app.tick() }
  expect player.play(" wp").contains("Recess is over")
  expect player.look()
    .contains("{12 - player.app.game.catchers.chain.order.size} runners got away.")
  expect player.play("\r").contains("Enter to start")
}

test "a loss by one runner says so, and offers the same day again" {
  var player = Player.of(app.playing_on(:tuesday))
  player.catch_in_turn(List.filled(12, false))
  app.arrange(edit player.app, recess.ring_bell)
  expect player.look().contains(" 1 runner got away. ")
  expect player.look().contains(" Enter to try Tuesday again, or q to quit ")
}

test "a win on Friday offers a new week" {
  var player = Player.of(app.playing_on(:friday))
  player.catch_everyone()
  expect player.look().contains(" Enter for a new week, or q to quit ")
}

test "after a loss, everyone starts where the next seed puts them, and the last seed wraps round" {
  (seed, next) = each((7, 8), (Int.max_value(), Int.min_value()))
  var player = Player.of(App.new(seed))
  _ = player.play("\r")
  for _ in 0..90 * 25 { player.app.tick() }
  expect player.look().contains("Recess is over")
  _ = player.play("\r")
  expect player.app.game.bodies == App.new(next).game.bodies
}

// Steers straight at the nearest runner, with one of four keys.
fn key_to_chase(game: Recess) -> Str {
  from = game.end_body(game.catchers.lead).position
  ways = game.runners().map(child => game.bodies[child].position - from)
  way = ways.min_by(each => each.length()) else panic("play is over")
  if way.x.abs() > way.y.abs() {
    if way.x > 0.0 { "d" } else { "a" }
  } else {
    if way.y > 0.0 { "s" } else { "w" }
  }
}

test "a whole game shows who let go at a break, and ends with the tally" {
  var player = Player.new(), breaks_seen = 0
  while player.app.phase() is :playing {
    shown = player.play(key_to_chase(player.app.game), 6)
    bottom = shown.lines()[23].trim_start()
    chain = player.app.game.catchers.chain
    expect bottom.starts_with("CRACK!") == not chain.is_whole()
    if chain.gap is some(gap) {
      expect bottom.contains(
        "{name_of(chain.order[gap])} and {name_of(chain.order[gap + 1])} let go"
      )
      breaks_seen += 1
    }
  }

  screen = player.look()
  expect breaks_seen > 0 and screen.contains("Everyone's caught!")
  expect screen.contains("This week          {player.app.score().with_commas()}")
  expect screen.contains("Enter for Tuesday, or q to quit")

  words = screen.words().list().join(" ")
  game = player.app.game
  expect words.contains("Runners 1,000 ")
  expect words.contains("Ring bonuses {(game.points.total() - 1000).with_commas()} ")
  expect words.contains("Whip bonuses 0 ")
  expect words.contains("Time to spare {10 * game.seconds_left()} ")
  expect player.play("\r").contains("Catch all 13 runners in 90 seconds.")
}

// Catches a runner for each of these, by the whip if it's true.
fn Player.catch_in_turn(edit self, whips: [Bool]) {
  for by_whip in whips {
    app.arrange(edit @app, (edit game) => recess.catch_next(edit game, by_whip))
  }
}

// Returns the four kinds of points and the total, as the screen has them.
fn Player.tally(edit self) -> Text {
  rows = @look().lines().filter_map(row => row.split_text("│").get(1))
  rows[2..7].map(row => row.words().list().join(" ")).join("; ")
}

test "the tally has a line for each kind of points, and a win keeps them all" {
  var player = Player.new()
  player.catch_in_turn([false, false, true, false, false, true])
  app.arrange(edit player.app, recess.ring_three)
  app.arrange(edit player.app, (edit game) => recess.leave_seconds(edit game, 20))
  player.catch_in_turn([false])
  expect player.tally()
    == "Runners 1,000; Ring bonuses 600; Whip bonuses 110; Time to spare 200; This week 1,910"

  tuesday = player.play("\r")
  expect tuesday.contains("The shed") and tuesday.contains("Score 1,910")
  _ = player.play("\r")
  player.catch_in_turn(List.filled(13, false))
  expect player.tally()
    == "Runners 1,300; Ring bonuses 0; Whip bonuses 0; Time to spare 900; This week 4,110"
}

test "whip bonuses are lost with the day, and practice doesn't carry them over" {
  is_practice = each(false, true)
  var player = Player.new()
  if is_practice { player.app = App.practice(:monday, 1) }
  _ = player.play("\r")
  player.catch_in_turn([true])
  expect player.look().contains("Score 120")
  if is_practice {
    player.catch_in_turn(List.filled(9, false))
    expect player.tally()
      == "Runners 1,000; Ring bonuses 0; Whip bonuses 20; Time to spare 900; Total 1,920"
  } else {
    app.arrange(edit player.app, recess.ring_bell)
  }

  expect player.play("\r").contains("Score 0")
}

test "during play, nothing is drawn over the yard" {
  var player = Player.new()
  while player.app.phase() is :playing {
    var frame = Frame.new((80, 22))
    picture.draw(edit frame, player.app.game)
    expect player.look().lines()[1..23] == frame.text().lines()[..]
    _ = player.play(key_to_chase(player.app.game), 6)
  }
}

test "Space swaps ends at every moment of a game, even while the chain is broken" {
  var player = Player.new(), swaps_while_broken = 0
  while player.app.phase() is :playing {
    before = copy player.app.game.catchers

    // The second swap comes in the whip that the first one starts.
    var trial = Player.of(player.app)
    for lead in [before.lead.other(), before.lead] {
      shown = trial.play(" ")
      expect trial.app.game.catchers.lead == lead and trial.app.game.catchers.chain == before.chain
      expect shown.contains(name_of(before.chain.child_from(lead)).upper_ascii())
    }

    if not before.chain.is_whole() { swaps_while_broken += 1 }
    _ = player.play(key_to_chase(player.app.game), 6)
  }

  expect swaps_while_broken > 0
}

test "no key is dropped, on any tick from the start to the bell" {
  set_time_limit(120s)
  var player = Player.new()
  while player.app.phase() is :playing {
    lead = player.app.game.catchers.lead
    _ = player.play(" w")
    expect player.app.game.catchers.lead == lead.other()
    expect player.app.game.catchers.heading == vec2(0.0, -1.0)
    _ = player.play("x", 1)
  }

  expect player.app.game.ticks == 90 * 25
}

expect ring_news(4) == "Surrounded 4 at once! Bonus 1,200"

test "each day has its own yard, and its opening message says which and how to use it" {
  (day, name, glyph) = each(
    (app.Day.monday, "The blacktop", "· "),
    (app.Day.tuesday, "The shed", "▒▒▒▒▒▒▒▒▒▒"),
    (app.Day.wednesday, "The bike racks", "╫╫"),
    (app.Day.thursday, "The ball court", "╫╫"),
    (app.Day.friday, "The garden", "%%%%%%%%"),
  )

  var player = Player.of(app.ready_on(day))
  expect player.look().contains(name) and player.look().contains(day.layout.hint)
  expect player.play("\r").contains(glyph)
}

test "Friday's clock keeps time too" {
  var player = Player.of(app.playing_on(:friday))
  expect player.play("", 75).contains("Bell in 1:57") and player.app.game.ticks == 75
}

test "practice opens on its day's yard, with the rules" {
  var player = Player.of(App.practice(:friday, 7))
  shown = player.look()
  expect ["Practice", "The garden", "Space swaps ends."].all(text => shown.contains(text))
  top = shown.lines()[0].words().list().join(" ")
  expect top == "Friday Bell in 2:00 22 to catch Strain ░░░░░░░░░░ Score 0"
}

test "the rules end with the whip's bonus, and their whole border fits in 80 by 24" {
  var player = Player.of(App.practice(:friday, 7))
  shown = player.play(each("", "\rp"))
  expect row_with(shown, "crack the whip!") is some(row)
    and row_with(shown, "Tag someone with the whip for a bonus.") == row + 1

  top = row_with(shown, "╭─") else panic("it has no top")
  bottom = row_with(shown, "╰─") else panic("it has no bottom")
  rows = shown.lines()
  expect rows[top].contains("─╮") and rows[bottom].contains("─╯")
  expect rows[top + 1..bottom].all(row => row.count("│") == 2)
  expect row_with(shown, "Tag someone") == bottom - 3
}

test "after a win or a loss, practice lines up the same day afresh, and speaks of no other" {
  day = each(app.Day.all)
  var player = Player.of(App.practice(day, 7))
  start = copy player.app.game.bodies
  var messages: List<Text> = [player.look(), player.play("\rp"), player.play("\r")]
  wins = each(false, true)
  if wins { player.catch_everyone() } else { app.arrange(edit player.app, recess.ring_bell) }
  expect player.look().contains(if wins { "Everyone's caught!" } else { "Recess is over" })
  messages.push(player.look())

  again = player.play("\r")
  expect again.contains("Practice") and again.contains("Score 0") and again.contains(day.title)
  expect player.app.game.bodies != start
  for shown in messages + [again] {
    expect not shown.lower_ascii().contains("week")
    expect app.Day.all.all(other => other == day or not shown.contains(other.title))
  }
}
