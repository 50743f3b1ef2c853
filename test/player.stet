// Types into the built program, PROGRAM, on a terminal of its own, and reads its screen.
import exec
import net
import settings
import tasks
import extra/tui

// `screen` is a terminal emulator, which plays the program's output.
pub type Player { pub child: exec.Child, pub terminal: net.ConnId, screen: tui.Pane }

pub fn Player.start() -> Player {
  program = settings.text("PROGRAM") else panic("PROGRAM isn't set")
  options = exec.Start {
    input: :terminal,
    output: :terminal,
    rows: 24,
    columns: 80,
    input_permit: exec.any_input(),
  }

  :started(child) = exec.start("{program} --save games/S", options) else panic("it didn't start")
  terminal = Exec.stream(child, :input) else panic("it has no terminal")
  Player { child, terminal, screen: tui.Pane.new(80, 24, 0) }
}

// Reads to the end, since the program can't end while the terminal's buffer is full.
pub fn Player.read_to_end(edit self) {
  while tasks.limit_waits(10s, () => @terminal.next()) is not none {}
}

// Closes the terminal, and starts the game again in another.
pub fn Player.close_terminal(edit self) {
  _ = @terminal.into_owner()  // Dropping it closes it.
  _ = exec.wait_for_end(@child)
  self = Player.start()
}

pub fn Player.sees(self, text: Str) -> Bool { @screen.frame(0).text().contains(text) }

// Types `keys`, and waits until the screen shows `text`.
pub fn Player.press(edit self, keys: Str, text: Str) {
  @terminal.add(keys.bytes)
  while not @sees(text) {
    output = tasks.limit_waits(30s, () => @terminal.next()) catch _ { none }
    _ = @screen.push(output else panic("it didn't show {text}, but {@screen.frame(0).text()}"))
  }
}
