// crack-the-chain
//
// Plays chain tag on the terminal until the player quits.
import cli
import io
import screen_io { ScreenIo }
import terminal
import extra/term_ui as ui
import ./app { App, Day }
import ./view

// Lead a playground chain, and catch everyone before recess ends.
data Options {
  seed: Int?,  // start the runners in the same places each time
  day: Day?,   // practice in this day's yard
}

Options is cli.Cli { day as "--day" }

// How long the program has to finish after a signal such as SIGTERM.
const time_to_stop = 5s

// Takes over the terminal, runs the view until it ends, and then puts the terminal back.
fn run_on_screen(edit app: App) -> ui.Ending {
  (ending, received) = terminal.full_screen(time_to_stop, screen => with ScreenIo = screen.io() {
    // With Alt on, Esc and a quick second key would be read as one key that means nothing.
    options = ui.Options { uses_mouse: false, uses_alt: false }
    ui.run(edit app, options, (edit draft, edit provider) => with ui.View = edit provider {
      view.show(edit draft)
    })
  })

  // If a signal stopped the program, it exits by that signal once main has returned.
  if received is some(signal) { Signals.exit_with_signal(signal) }
  ending
}

fn main() -> u8 {
  options = cli.read<Options>("crack-the-chain") catch e { return cli.report(e) }
  seed = options.seed else Random.below(Int.max_value())
  var app = if options.day is some(day) { App.practice(day, seed) } else { App.new(seed) }
  ending = run_on_screen(edit app) catch e {
    return io.report(1, "crack-the-chain: can't use the terminal: {e}")
  }

  match ending {
    :quit => 0
    :interrupted => 130  // as a shell reports Ctrl-C
  }
}
