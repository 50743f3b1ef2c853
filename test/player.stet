// Types into the built program, PROGRAM, on a terminal of its own, and reads its screen.
import exec
import net
import settings
import tasks
import extra/tui

// A screen that hasn't changed for this long is at rest.
const still_time = 1s

// `screen` is a terminal emulator, which plays the program's output.
pub type Player { pub child: exec.Child, pub terminal: net.ConnId, screen: tui.Pane }

// The command line that the program is started with.
pub type Launch = saved_with_any_seed | saved_with_seed_7 | unsaved_with_seed_7

fn Launch.command(self) -> Command {
  program = settings.text("PROGRAM") else panic("PROGRAM isn't set")
  match self {
    :saved_with_any_seed => "{program} --save games/S"
    :saved_with_seed_7 => "{program} --save games/seven --seed 7"
    :unsaved_with_seed_7 => "{program} --seed 7"
  }
}

pub fn Player.start(launch: Launch, columns: u16 = 80, rows: u16 = 24) -> Player {
  options = exec.Start {
    input: :terminal,
    output: :terminal,
    rows,
    columns,
    input_permit: exec.any_input(),
  }

  :started(child) = exec.start(launch.command(), options) else panic("it didn't start")
  terminal = Exec.stream(child, :input) else panic("it has no terminal")
  Player { child, terminal, screen: tui.Pane.new(columns, rows, 0) }
}

// Reads all the output first, since the program can't end while the terminal's buffer is full.
pub fn Player.wait_for_end(edit self) -> exec.StopResult {
  while tasks.limit_waits(10s, () => @terminal.next()) is not none {}
  exec.wait_for_end(@child)
}

// Closes the terminal, and starts the game again in another.
pub fn Player.change_terminal(edit self, launch: Launch) {
  _ = @terminal.into_owner()  // Dropping it closes it.
  _ = exec.wait_for_end(@child)
  self = Player.start(launch)
}

// Returns none if nothing comes in time.
fn Player.next_output(edit self, limit: Duration) -> List<u8>? {
  tasks.limit_waits(limit, () => @terminal.next()) catch _ { none }
}

pub fn Player.sees(self, text: Str) -> Bool { @screen.frame(0).text().contains(text) }

// Types `keys`, and waits until the screen shows `text`.
pub fn Player.press(edit self, keys: Str, text: Str) {
  @terminal.add(keys.bytes)
  while not @sees(text) {
    output = @next_output(30s)
    _ = @screen.push(output else panic("it didn't show {text}, but {@screen.frame(0).text()}"))
  }
}

// Returns all of the screen's text and styles.
pub fn Player.picture(self) -> List<List<tui.Run>> { @screen.frame(0).runs() }

// Reads the output until the screen is at rest.
pub fn Player.wait_until_still(edit self) {
  while @next_output(still_time) is some(output) { _ = @screen.push(output) }
}

// Types a key every `pace`, and then waits until the screen is at rest. Returns the longest that it
// stood still until then, and how long after the last key it came to rest.
pub fn Player.hold(edit self, keys: Str, pace: Duration) -> (Duration, Duration) {
  start = Clock.monotonic()
  var output = List<u8>(), typed = 0, last_key = start, last_change = start, longest_still = 0s
  loop {
    due = if typed < keys.size {
      start + pace * typed
    } else {
      max(last_key, last_change) + still_time
    }

    if Clock.monotonic() >= due {
      if typed == keys.size { break }
      @terminal.add([keys[typed]])
      (typed, last_key) = (typed + 1, Clock.monotonic())
      continue
    }

    output.extend(@next_output(due - Clock.monotonic()) else continue)
    longest_still = max(longest_still, Clock.monotonic() - last_change)
    last_change = Clock.monotonic()
  }

  // The emulator is slow, and would hold the program up if it ran any earlier.
  _ = @screen.push(output)
  (max(longest_still, last_key - last_change), last_change - last_key)
}
