// These tests run the real main on a fake terminal. Time is simulated, so waiting takes no time.
import sockets { FakeSignals }
import system { FakeDisk, FakeEnv, FakeLog, FakeStdin, FakeStdout }
import unix { FakeTerminal }
import extra/tui
import ./helpers/cells { cells_in, leave_screen, panel_column }

fn env_with_home() -> FakeEnv {
  var env = FakeEnv.new()
  env.vars["HOME"] = "/home/me"
  env
}

with Env = env_with_home(),
  Fs, Disk, FileInfo, FileControl = FakeDisk.new(),
  Log = FakeLog.new(),
  Signals = FakeSignals.new(),
  Stdin = FakeStdin { input: [], stays_open: true },
  Stdout, Console = FakeStdout.new(),
  Terminal = FakeTerminal.new()

test "q or Q quits, and the terminal is put back" {
  // If the q were lost, the program would rightly keep running.
  run_as_written()
  Stdin.after(1s, "\x1b[A")
  Stdin.after(2s, each("q", "Q"))
  expect main() == 0 and Terminal.mode is :normal
  expect Stdout.out.contains("quit")
}

// Returns all that's drawn while the guide leads the first round's walk.
fn opening_drawn(seed: Str?) -> List<u8> {
  Env.arguments = if seed is some(number) { ["--seed", number] } else { ["--new"] }
  start = Stdout.out.size
  Stdin.after(1s, "\r")
  Stdin.after(3s, "q")
  expect main() == 0
  copy Stdout.out[start..].cut_bytes(leave_screen).0
}

test "the same seed gives the same game, and another seed another" {
  run_as_written()
  first = opening_drawn("7")
  expect opening_drawn("7") == first and opening_drawn("8") != first
}

test "with no seed, each new game is a different one" {
  run_as_written()
  expect opening_drawn(none) != opening_drawn(none)
}

test "a seed has to be a number" {
  Env.arguments = ["--seed", "-1"]
  expect main() == 2
}

test "Ctrl-C isn't a success" {
  run_as_written()
  Stdin.after(1s, "\x03")
  expect main() == 130
}

test "the terminal is put back after SIGTERM" {
  run_as_written()  // If the signal were lost, the program would rightly keep running.
  Signals.after(1s, :term)
  _ = main()
  expect Terminal.mode is :normal and Signals.exit_signal == :term
}

test "it says so if there's no terminal" {
  Terminal.attached = false
  expect main() == 1 and Log.lines.any(line => line.contains("can't use the terminal"))
}

test "chalk at home leaves its ⌂ showing, with colors and without" {
  run_as_written()
  has_colors = each(true, false)
  Env.vars["TERM"] = "xterm-256color"
  if not has_colors { Env.vars["NO_COLOR"] = "1" }
  Env.arguments = ["--seed", "7"]
  Stdin.after(1s, each("c", "cw"))
  Stdin.after(2s, "q")
  expect main() == 0

  // This plays the output as far as where the program gives the screen back.
  var pane = tui.Pane.new(80, 24, 0)
  _ = pane.push(Stdout.out.cut_bytes(leave_screen).0)
  disk = cells_in(pane.frame(0)).filter(cell => cell.column < panel_column)
  expect disk.any(cell => cell.style != tui.Style {}) == has_colors
  for glyph in "⌂A".chars { expect disk.count(cell => cell.glyph == glyph) == 1 }
}

test "the usual save is under XDG_STATE_HOME if that's a full path, and otherwise under HOME" {
  run_as_written()
  in_home = "/home/me/.local/state/curved-maze/save"
  (state, path) = each(("/state", "/state/curved-maze/save"), ("", in_home), ("state", in_home))
  Env.vars["XDG_STATE_HOME"] = state
  Stdin.after(1s, "q")
  expect main() == 0 and Fs.files.keys() == [path]
}

test "LOCALAPPDATA comes before HOME, and after a full path in XDG_STATE_HOME" {
  run_as_written()
  Env.vars["LOCALAPPDATA"] = "/local"
  (state, folder) = each<(Str?, Str)>((none, "/local"), ("state", "/local"), ("/state", "/state"))
  if state is some(value) { Env.vars["XDG_STATE_HOME"] = value }
  Stdin.after(1s, "q")
  expect main() == 0 and Fs.files.keys() == ["{folder}/curved-maze/save"]
}

test "with no home folder, the game can be played, and q says that it isn't saved" {
  run_as_written()
  Env.vars.clear()
  Stdin.after(1s, "wq")
  expect main() == 1 and Stdout.out.contains("Practice") and not Stdout.out.contains("Saved")
  expect Log.lines.size == 1 and Log.lines[0].contains("curved-maze/save")
}

test "a last try that fails is reported on standard error, and SIGTERM still ends the game" {
  run_as_written()
  Fs.files["F"] = []
  Env.arguments = ["--save", "F/S", "--seed", "7"]
  Stdin.after(1s, "wc")
  is_signaled = each(false, true)
  if is_signaled { Signals.after(2s, :term) } else { Stdin.after(2s, "\x03") }
  status = main()
  expect if is_signaled { Signals.exit_signal == :term } else { status == 130 }
  expect Log.lines == ["curved-maze: can't save to F/S: it isn't a folder"]
}
