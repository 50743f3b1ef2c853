// Plays the built program, PROGRAM, on a terminal of its own: a very long wander, and then a round.
// It's a new maze each time, and everything here has to hold in any of them.
import exec
import net
import settings
import tasks
import extra/tui

// A corridor leads straight ahead from where practice starts.
const long_walk = 1_000

// `screen` is a terminal emulator, which plays the program's output.
type Player { terminal: net.ConnId, screen: tui.Pane }

fn Player.sees(self, text: Str) -> Bool { @screen.frame(0).text().contains(text) }

// Types `keys`, and waits until the screen shows `text`.
fn Player.press(edit self, keys: Str, text: Str) {
  @terminal.add(keys.bytes)
  while not @sees(text) {
    output = tasks.limit_waits(30s, () => @terminal.next()) catch _ { none }
    _ = @screen.push(output else panic("it didn't show {text}, but {@screen.frame(0).text()}"))
  }
}

// Walks a hundred steps at a time. The chalk shows when the program has caught up.
fn Player.walk(edit self, key: Str, steps: Int) {
  for _ in 0..steps / 100 {
    @press(key.repeat(100) + "c", "Your chalk mark")
    @press("c", "Five rooms")
  }
}

fn Player.wander(edit self) {
  @press("wc", "Your chalk mark A is here.")
  @press("w", "Five rooms")
  @walk("w", long_walk)
  @walk("s", long_walk)
  @press("s", "Your chalk mark A is here.")
}

// Takes the door that a hint names, and waits for the step to be counted.
fn Player.follow_hint(edit self, step: Int) {
  @press("h", "Home is {5 - step} steps away.")
  moves = [("ahead", "w"), ("on your right", "dw"), ("behind you", "sdd"), ("on your left", "aw")]
  (_, keys) = moves.first_where(((words, _)) => @sees("Take the door {words}."))
    else panic("the hint names no door")
  @press(keys, "Steps {step}")
}

fn Player.play_round(edit self) {
  @press("\r", "The guide has left you.")
  for step in 1..=3 { @follow_hint(step) }

  @press("h", "You have no hints left.")
  @press("g", "The guide has led you home.")
}

fn main() {
  program = settings.program("PROGRAM") else panic("PROGRAM isn't set")
  options = exec.Start {
    input: :terminal,
    output: :terminal,
    rows: 24,
    columns: 80,
    input_permit: exec.any_input(),
  }

  :started(child) = exec.start(program, options) else panic("it didn't start")
  terminal = Exec.stream(child, :input) else panic("it has no terminal")
  var player = Player { terminal, screen: tui.Pane.new(80, 24, 0) }
  player.press("", "Practice")
  player.wander()
  player.play_round()
  player.press("q", "")

  // Read to the end, since it can't end while the terminal's buffer is full.
  while tasks.limit_waits(10s, () => player.terminal.next()) is not none {}
  if not exec.wait_for_end(child) is :exited(0) { panic("it didn't end cleanly") }
}
