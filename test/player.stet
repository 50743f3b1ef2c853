// Types into the built program, PROGRAM, on a terminal of its own, and reads its screen.
import exec
import net
import settings
import tasks
import extra/tui

// `screen` is a terminal emulator, which plays the program's output.
pub type Player { pub child: exec.Child, pub terminal: net.ConnId, screen: tui.Pane }

// A game that's saved gets a new maze, and one that isn't has seed 7.
pub fn Player.start(is_saved: Bool = true, columns: u16 = 80, rows: u16 = 24) -> Player {
  program = settings.text("PROGRAM") else panic("PROGRAM isn't set")
  options = exec.Start {
    input: :terminal,
    output: :terminal,
    rows,
    columns,
    input_permit: exec.any_input(),
  }

  outcome = if is_saved {
    exec.start("{program} --save games/S", options)
  } else {
    exec.start("{program} --seed 7", options)
  }

  :started(child) = take outcome else panic("it didn't start")
  terminal = Exec.stream(child, :input) else panic("it has no terminal")
  Player { child, terminal, screen: tui.Pane.new(columns, rows, 0) }
}

// Reads to the end, since the program can't end while the terminal's buffer is full.
pub fn Player.read_to_end(edit self) {
  while tasks.limit_waits(10s, () => @terminal.next()) is not none {}
}

// Closes the terminal, and starts the game again in another.
pub fn Player.close_terminal(edit self) {
  _ = @terminal.into_owner()  // Dropping it closes it.
  _ = exec.wait_for_end(@child)
  self = Player.start()
}

pub fn Player.sees(self, text: Str) -> Bool { @screen.frame(0).text().contains(text) }

// Types `keys`, and waits until the screen shows `text`.
pub fn Player.press(edit self, keys: Str, text: Str) {
  @terminal.add(keys.bytes)
  while not @sees(text) {
    output = tasks.limit_waits(30s, () => @terminal.next()) catch _ { none }
    _ = @screen.push(output else panic("it didn't show {text}, but {@screen.frame(0).text()}"))
  }
}

// Returns all of the screen's text and styles.
pub fn Player.picture(self) -> List<List<tui.Run>> { @screen.frame(0).runs() }

// Types a key every `pace`, and then waits until the screen has been still for a second. Returns
// the longest that it stood still until then, and how long after the last key it came to rest.
pub fn Player.hold(edit self, keys: Str, pace: Duration) -> (Duration, Duration) {
  start = Clock.monotonic()
  var output = List<u8>(), typed = 0, last_key = start, last_change = start, longest_still = 0s
  loop {
    due = if typed < keys.size { start + pace * typed } else { max(last_key, last_change) + 1s }
    if Clock.monotonic() >= due {
      if typed == keys.size { break }
      @terminal.add([keys[typed]])
      (typed, last_key) = (typed + 1, Clock.monotonic())
      continue
    }

    piece = tasks.limit_waits(due - Clock.monotonic(), () => @terminal.next()) catch _ { none }
    output.extend(piece else continue)
    longest_still = max(longest_still, Clock.monotonic() - last_change)
    last_change = Clock.monotonic()
  }

  // The emulator is slow, and would hold the program up if it ran any earlier.
  _ = @screen.push(output)
  (max(longest_still, last_key - last_change), last_change - last_key)
}
