// The messages that are shown over the yard while play is stopped.
import extra/tui { Frame, Style }
import ./app { App }

pub data Card { title: Text, lines: List<Text>, prompt: Text }

const rules: List<Text> = [
  "Tag runners with either end of the chain, and they join it.",
  "Ring them, or pen them against the fence, for a bonus.",
  "Hairpin turns break grips, and a broken chain can't catch.",
  "",
  "Arrows or WASD steer the end that's in CAPITALS.",
  "Space swaps ends. Turn and then swap to crack the whip!",
  "Tag someone with the whip for a bonus.",
]

pub fn card_for(app: App) -> Card? {
  game = app.game
  left = game.runners().size
  match app.phase() {
    :playing => none
    :paused => Card { title: "Paused", lines: rules, prompt: "Enter to play on" }
    :ready => {
      task = "Catch all {left} runners in {app.day.seconds} seconds."
      lines: List<Text> = [app.day.layout.title, app.day.layout.hint, "", task]
      if app.is_practice {
        Card { title: "Practice", lines: lines + [""] + rules, prompt: "Enter to start" }
      } else if app.day is :monday {
        Card { title: "CRACK THE CHAIN", lines: lines + [""] + rules, prompt: "Enter to start" }
      } else {
        Card { title: app.day.title, lines, prompt: "Enter to start" }
      }
    }
    :over(:bell_rang) => Card {
      title: "RIIING! Recess is over",
      lines: ["{left.with_noun("runner", "runners")} got away."],
      prompt: "Enter to try {app.day.title} again",
    }
    :over(:caught_everyone) => if app.is_practice {
      Card { title: "Everyone's caught!", lines: tally(app), prompt: "Enter to play again" }
    } else if app.day.next() is some(day) {
      Card { title: "Everyone's caught!", lines: tally(app), prompt: "Enter for {day.title}" }
    } else {
      Card { title: "You won the whole week!", lines: tally(app), prompt: "Enter for a new week" }
    }
  }
}

fn tally(app: App) -> List<Text> {
  rows = [
    ("Runners", app.game.points.runners),
    ("Ring bonuses", app.game.points.rings),
    ("Whip bonuses", app.game.points.whips),
    ("Time to spare", app.game.time_bonus()),
    (if app.is_practice { "Total" } else { "This week" }, app.score()),
  ]
  rows.map(((label, points)) => label.pad_end(16) + points.with_commas().pad_start(8))
}

pub fn Card.picture(self) -> Frame {
  lines = [@title, ""] + @lines + ["", "{@prompt}, or q to quit"]
  inner = 2 + (lines.map(line => line.char_count()).max() else panic("there's a title"))
  paper = Style { color: :numbered(231), background: :numbered(22) }
  accent = Style { ..paper, color: :numbered(226), bold: true }

  var frame = Frame.new((inner + 2, lines.size + 2))
  frame.put(0, 0, "╭{"─".repeat(inner)}╮", paper)
  for i, line in lines {
    frame.put(0, i + 1, "│{" ".repeat(inner)}│", paper)
    style = if i == 0 or i == lines.size - 1 { accent } else { paper }
    frame.put(1 + (inner - line.char_count()) / 2, i + 1, line, style)
  }

  frame.put(0, lines.size + 1, "╰{"─".repeat(inner)}╯", paper)
  frame
}
