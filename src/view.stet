// What the screen shows, and what each key does.
import bytes { encode_to, try_decode }
import vectors { vec2 }
import extra/term_ui as ui
import extra/tui { Event, Frame, Key, Style }
import ./app { App }
import ./body { Vector }
import ./card
import ./catchers { Catchers }
import ./chain
import ./picture
import ./recess { Recess, name_of }

const tick = 1s / body.ticks_per_second

// The library holds Esc back for this long, in case it begins another key, such as an arrow.
const escape_delay = 50ms

// There's a line of text above the yard and another below it.
const width = picture.width
const height = picture.height + 2

// Where each part of the top line starts. The score is at the right of its width.
const day_column = 1
const clock_column = 13
const runners_column = 29
const strain_column = 42
const meter_column = 49
const meter_width = 10
const score_column = 63
const score_width = 16

// The clock is red for this many seconds before the bell.
const warning_seconds = 10

const news_ticks = 3 * body.ticks_per_second
const key_help = "arrows steer  space swap ends  x stand  p pause  q quit"

// The digits are laid out as on a number pad.
table heading_for(key: Key) -> Vector? {
  :up or :char('w' | '8')    => vec2(0.0, -1.0)
  :down or :char('s' | '2')  => vec2(0.0, 1.0)
  :left or :char('a' | '4')  => vec2(-1.0, 0.0)
  :right or :char('d' | '6') => vec2(1.0, 0.0)
  :home or :char('7')        => vec2(-1.0, -1.0)
  :page_up or :char('9')     => vec2(1.0, -1.0)
  :end or :char('1')         => vec2(-1.0, 1.0)
  :page_down or :char('3')   => vec2(1.0, 1.0)
  :char('x' | '5')           => body.still
  else                       => none
}

// This runs again after every key or timer, so the state only changes inside a handler.
pub fn show(edit app: App) {
  ui.with_size((columns, rows) => {
    drop_late_escape(is_too_small(columns, rows))
    ui.intercept_keys(event => handle(edit app, event, columns, rows))
    if is_too_small(columns, rows) {
      ui.text("The yard needs a window of {width} by {height}, and this is {columns} by {rows}.")
      return
    }

    if app.phase() is :playing and ui.every("tick", tick) { app.tick() }
    ui.canvas((edit frame) => {
      frame.put_frame((columns - width) / 2, (rows - height) / 2, screen(app))
    })
  })
}

fn is_too_small(columns: Size, rows: Size) -> Bool { columns < width or rows < height }

// An Esc that arrives just after the window has grown was pressed while the yard was hidden.
fn drop_late_escape(is_small: Bool) {
  ui.with_state("window", "", false, try_decode<Bool>, encode_to<Bool>, (edit was_small) => {
    if is_small {
      was_small = true
    } else if was_small and ui.after("grown", escape_delay) {
      was_small = false
    }

    ui.intercept_keys(event => was_small and event is :key(:escape, :plain))
  })
}

// Returns false to leave the event to the library, which quits at Ctrl-C and suspends at Ctrl-Z.
fn handle(edit app: App, event: Event, columns: Size, rows: Size) -> Bool {
  // While the yard is hidden, no key changes the game.
  claim if columns < 80 or rows < 24 { identical(app, old app) }

  if is_too_small(columns, rows) {
    if event is :key(:char('q' | 'Q'), :plain) { ui.quit() }
    return event is not :key(:char('c'), :ctrl)
  }

  if event is :key(key, :plain) { press(edit app, key) } else { false }
}

// Returns false if the key doesn't mean anything.
fn press(edit app: App, typed: Key) -> Bool {
  // Space swaps ends at any moment of play, and no other key does.
  claim if (old app).phase() is :playing {
    (app.game.catchers.lead != old app.game.catchers.lead) == (typed == :char(' '))
  }

  claim if (old app).phase() is :playing and typed != :char(' ') {
    app.game.catchers.is_whipping() == (old app).game.catchers.is_whipping()
  }

  // Until the recess is over, no key changes the chain, the clock or the score, or moves anyone.
  claim if (old app).phase() is not :over(_) {
    app.game.catchers.chain == old app.game.catchers.chain
      and app.game.catchers.hold_tight_left == old app.game.catchers.hold_tight_left
      and (app.game.ticks, app.game.points) == old (app.game.ticks, app.game.points)
      and identical(app.game.bodies, old app.game.bodies)
      and (app.day, app.banked) == old (app.day, app.banked)
  }

  // No key leads out of practice, or to another day in it.
  claim app.is_practice == old app.is_practice and (not app.is_practice or app.day == old app.day)

  // Caps Lock makes no difference.
  key: Key = if typed is :char(letter) { :char(letter.lower_ascii()) } else { typed }
  match key {
    :char(' ') => app.swap_ends()
    :enter => app.proceed()
    :char('p') | :escape => app.toggle_pause()
    :char('q') => ui.quit()
    else => app.steer(heading_for(key) else return false)
  }

  true
}

fn screen(app: App) -> Frame {
  var frame = Frame.new((width, height)), yard_frame = Frame.new((picture.width, picture.height))
  picture.draw(edit yard_frame, app.game)
  frame.put_frame(0, 1, yard_frame)
  draw_status(edit frame, app)
  if card.card_for(app) is some(message) {
    shown = message.picture()
    frame.put_frame((width - shown.columns) / 2, (height - shown.rows) / 2, shown)
  }

  draw_news(edit frame, app.game)
  frame
}

fn draw_status(edit frame: Frame, app: App) {
  game = app.game
  frame.put(day_column, 0, app.day.title, Style { bold: true })
  seconds = game.seconds_left()
  clock = Style { bold: true, color: if seconds <= warning_seconds { :red } else { :usual } }
  frame.put(clock_column, 0, "Bell in {seconds / 60}:{(seconds % 60).zero_pad(2)}", clock)
  frame.put(runners_column, 0, "{game.runners().size} to catch", Style { bold: true })
  frame.put(strain_column, 0, "Strain", Style {})
  draw_meter(edit frame, game.catchers)
  score = "Score {app.score().with_commas()}"
  frame.put(score_column, 0, score.pad_start(score_width), Style { bold: true })
}

// The meter shows the most strained grip, and is full when that breaks.
fn draw_meter(edit frame: Frame, catchers: Catchers) {
  if catchers.is_holding_tight() {
    frame.put(meter_column, 0, "hold tight", Style { color: :green })
    return
  }

  strain = catchers.chain.strains.max() else panic("a chain has a grip")
  filled = min(strain * meter_width / chain.breaking_strain, meter_width)
  frame.put(meter_column, 0, "░".repeat(meter_width), Style { dim: true })
  frame.put(meter_column, 0, "█".repeat(filled), Style { color: picture.strain_color(strain) })
}

// The bottom line tells of a break, a ring or a whip, and otherwise lists the keys.
fn draw_news(edit frame: Frame, game: Recess) {
  chain = game.catchers.chain
  (text, style): (Text, Style) = if chain.gap is some(gap) {
    pair = "{name_of(chain.order[gap])} and {name_of(chain.order[gap + 1])}"
    ("CRACK! {pair} let go. No catching until they join hands.", Style { color: :red, bold: true })
  } else if latest_news(game) is some((told_at, news)) and game.ticks - told_at < news_ticks {
    (news, Style { color: :green, bold: true })
  } else {
    (key_help, Style { dim: true })
  }

  frame.put(1, height - 1, text, style)
}

// Returns the tick of the last ring or whip tag, whichever came later, and what to say of it.
fn latest_news(game: Recess) -> (Size, Text)? {
  var news = List<(Size, Text)>()
  if game.last_ring is some(ring) { news.push((ring.tick, ring_news(ring.count))) }
  if game.last_whip_tag is some(tag) {
    news.push((tag.tick, "Whipped {name_of(tag.child)}! Bonus {tag.bonus}"))
  }

  news.max_by(((told_at, _)) => told_at)
}

fn ring_news(count: Size) -> Text {
  if count == 1 { return "Surrounded one! Get several at once for a bonus." }
  "Surrounded {count} at once! Bonus {recess.ring_bonus(count).with_commas()}"
}
