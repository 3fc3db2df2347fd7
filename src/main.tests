// These tests run the real main on a fake terminal. Time is simulated, so waiting takes no time.
import sockets { FakeSignals }
import system { FakeEnv, FakeLog, FakeStdin, FakeStdout }
import unix { FakeTerminal }

with Env = FakeEnv.new(),
  Log = FakeLog.new(),
  Signals = FakeSignals.new(),
  Stdin = FakeStdin { input: [], stays_open: true },
  Stdout, Console = FakeStdout.new(),
  Terminal = FakeTerminal.new()

test "q quits, and the terminal is put back" {
  // If the q were lost, the program would rightly keep running.
  run_as_written()
  Stdin.after(1s, "\r ")
  Stdin.after(2s, "q")
  expect main() == 0 and Terminal.mode is :normal
  expect Stdout.out.contains("swap ends")
}

test "Esc pauses, and plays on, even if another key follows at once" {
  run_as_written()
  Stdin.after(1s, "\r")
  Stdin.after(2s, "\x1b{each(" ", "w", "\x1b[A")}")
  Stdin.after(3s, "\x1b ")
  Stdin.after(4s, "q")
  expect main() == 0 and Stdout.out.contains("Paused")

  // The last Space has made Bo the leader.
  expect Stdout.out.contains("BO")
}

test "Ctrl-C isn't a success" {
  run_as_written()
  Stdin.after(1s, "\x03")
  expect main() == 130
}

fn resize_after(time: Duration, columns: Int, rows: Int) {
  Terminal.after(time, columns, rows)
  Signals.after(time, :winch)
}

test "Q and Ctrl-C quit while the window is too small" {
  run_as_written()
  (key, status) = each(("q", 0), ("Q", 0), ("\x03", 130))
  (columns, rows) = each((70, 20), (1, 1))
  Stdin.after(1s, "\rp")
  resize_after(2s, columns, rows)
  Stdin.after(3s, key)
  expect main() == status and Terminal.mode is :normal
  expect columns == 1 or Stdout.out.contains("window")
}

test "Esc pauses only if the window was large enough when it was pressed" {
  run_as_written()
  pressed_at = each(1900ms, 2010ms, 2900ms, 2960ms, 2995ms, 3005ms, 3040ms, 3100ms)
  Stdin.after(1s, "\r")
  resize_after(2s, 70, 20)
  resize_after(3s, 80, 24)
  Stdin.after(pressed_at, "\x1b")
  Stdin.after(4s, "q")
  expect main() == 0 and Stdout.out.contains("Paused") == not (2s < pressed_at < 3s)
}

test "Ctrl-Z gives up the screen, but not while the window is too small" {
  run_as_written()
  (columns, times_left) = each((80, 2), (70, 1))
  resize_after(1s, columns, 24)
  Stdin.after(2s, "\x1a")
  Stdin.after(3s, "q")
  expect main() == 0 and Stdout.out.utf8_lossy().count("\x1b[?1049l") == times_left
}

test "the terminal is put back after SIGTERM" {
  run_as_written()  // If the signal were lost, the program would rightly keep running.
  Signals.after(1s, :term)
  _ = main()
  expect Terminal.mode is :normal and Signals.exit_signal == :term
}

test "it says so if there's no terminal" {
  Terminal.attached = false
  expect main() == 1 and Log.lines.any(line => line.contains("can't use the terminal"))
}

// Starts play with these options, types these keys, quits, and returns all that was drawn.
fn drawn_with(arguments: List<Text>, keys: Str = "") -> List<u8> {
  with Env = FakeEnv { arguments },
      Stdin = FakeStdin { input: [], stays_open: true },
      Stdout, Console = FakeStdout.new() {
    Stdin.after(1s, "\r{keys}")
    Stdin.after(2s, "q")
    expect main() == 0
    Stdout.out
  }
}

// Main has the library read Alt as Esc, which a Session doesn't.
test "Up with Shift, Alt or Ctrl, or the middle key, changes nothing that's drawn" {
  run_as_written()
  key = each("\x1b[1;2A", "\x1b[1;3A", "\x1b[1;5A", "\x1b[E")
  expect drawn_with(["--seed", "7"], "d{key}") == drawn_with(["--seed", "7"], "d")
}

test "the same seed starts the runners in the same places, and another doesn't" {
  run_as_written()
  day: List<Text> = each([], ["--day", "friday"])
  drawn = drawn_with(day + ["--seed", "7"])
  expect drawn == drawn_with(day + ["--seed", "7"]) and drawn != drawn_with(day + ["--seed", "-8"])
}

test "--day starts practice on that day" {
  run_as_written()
  day = each(Day.all)
  drawn = drawn_with(["--day", day.title.lower_ascii()])
  expect ["Practice", day.title, day.layout.title].all(text => drawn.contains(text))
  expect not drawn_with([]).contains("Practice")
}

test "--day takes only the five days' names, in lower case" {
  with Env = FakeEnv { arguments: ["--day", each("saturday", "Friday", "fri", "4", "")] } {
    expect main() == 2 and Log.lines.any(line => line.contains("--day"))
  }
}
