// The messages that are shown over the yard while play is stopped.
import extra/tui { Frame, Style }
import ./app { App }
import ./picture { dark_green, white, yellow }

pub data Card { title: Text, lines: List<Text>, prompt: Text }

const rules: List<Text> = [
  "Tag runners with either end of the chain, and they join it.",
  "Ring them, or pen them against the fence, for a bonus.",
  "Hairpin turns break grips, and a broken chain can't catch.",
  "",
  "Arrows or WASD steer the end that's in CAPITALS.",
  "Space swaps ends. Turn and then swap to crack the whip!",
  "Tag someone with the whip for a bonus.",
]

pub fn card_for(app: App) -> Card? {
  match app.phase() {
    :playing => none
    :paused => Card { title: "Paused", lines: rules, prompt: "Enter to play on" }
    :ready => opening(app)
    :over(:bell_rang) => loss(app)
    :over(:caught_everyone) => win(app)
  }
}

fn opening(app: App) -> Card {
  (title, shows_rules): (Str, Bool) = if app.is_practice {
    ("Practice", true)
  } else if app.day is :monday {
    ("CRACK THE CHAIN", true)
  } else {
    (app.day.title, false)
  }

  task = "Catch all {app.game.runners().size} runners in {app.day.seconds} seconds."
  var lines: List<Text> = [app.day.layout.title, app.day.layout.hint, "", task]
  if shows_rules { lines += [""] + rules }
  Card { title, lines, prompt: "Enter to start" }
}

fn loss(app: App) -> Card {
  Card {
    title: "RIIING! Recess is over",
    lines: ["{app.game.runners().size.with_noun("runner", "runners")} got away."],
    prompt: "Enter to try {app.day.title} again",
  }
}

fn win(app: App) -> Card {
  ends_week = not app.is_practice and app.day.next() is none
  title = if ends_week { "You won the whole week!" } else { "Everyone's caught!" }
  Card { title, lines: tally(app), prompt: prompt_after_win(app) }
}

fn prompt_after_win(app: App) -> Text {
  if app.is_practice { return "Enter to play again" }
  if app.day.next() is some(day) { "Enter for {day.title}" } else { "Enter for a new week" }
}

fn tally(app: App) -> List<Text> {
  rows = [
    ("Runners", app.game.points.runners),
    ("Ring bonuses", app.game.points.rings),
    ("Whip bonuses", app.game.points.whips),
    ("Time to spare", app.game.time_bonus()),
    (if app.is_practice { "Total" } else { "This week" }, app.score()),
  ]
  rows.map(((label, points)) => label.pad_end(16) + points.with_commas().pad_start(8))
}

pub fn Card.picture(self) -> Frame {
  lines = [@title, ""] + @lines + ["", "{@prompt}, or q to quit"]
  inner = 2 + (lines.map(line => line.char_count()).max() else panic("there's a title"))
  paper = Style { color: white, background: dark_green }
  accent = Style { ..paper, color: yellow, bold: true }

  var frame = Frame.new((inner + 2, lines.size + 2))
  frame.put(0, 0, "╭{"─".repeat(inner)}╮", paper)
  for i, line in lines {
    frame.put(0, i + 1, "│{" ".repeat(inner)}│", paper)
    style = if i == 0 or i == lines.size - 1 { accent } else { paper }
    frame.put(1 + (inner - line.char_count()) / 2, i + 1, line, style)
  }

  frame.put(0, lines.size + 1, "╰{"─".repeat(inner)}╯", paper)
  frame
}
