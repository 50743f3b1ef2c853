// Plays one run of the real main, on a simulated terminal.
import extra/tui
import server/scenarios { HostProcess, wait }
import ./cells { Cell, cells_in, leave_screen, panel_column, words_of }

// `pane` is a terminal emulator, which has played the first `played` bytes of the output.
pub type Sitting {
  pub process: HostProcess,
  pane: tui.Pane = tui.Pane.new(80, 24, 0),
  played: Size = 0,
}

pub fn sit(arguments: Str) -> Sitting {
  process = scenarios.start_command(arguments, has_terminal: true)
  wait(250ms)
  Sitting { process }
}

fn Sitting.cells(edit self) -> List<Cell> {
  output = @process.terminal_output()
  _ = @pane.push(output.bytes[@played..])
  @played = output.size
  cells_in(@pane.frame(0))
}

// Blank cells are left out, since a row may or may not end with some.
pub fn Sitting.disk(edit self) -> List<Cell> {
  @cells()
    .filter(cell => cell.column < panel_column and (cell.glyph, cell.style) != (' ', tui.Style {}))
}

pub fn Sitting.disk_at_rest(edit self) -> List<Cell> {
  wait(1s)
  @disk()
}

pub fn Sitting.panel(edit self) -> Text {
  words_of(@cells().filter(cell => cell.column >= panel_column))
}

// Types the keys, lets the view come to rest, and expects the words.
pub fn Sitting.press(edit self, keys: Str, words: Str) {
  @process.type_text(keys)
  wait(250ms)
  expect @panel().contains(words)
}

pub fn Sitting.wait_for(edit self, words: Str) {
  for _ in 0..40 {
    if @panel().contains(words) { return }
    wait(800ms)
  }

  expect @panel().contains(words)
}

pub fn Sitting.be_led_out(edit self) {
  @process.type_text("\r")
  @wait_for("The guide has left you.")
}

// Presses Enter, and expects what the guide says after each move of its walk out.
pub fn Sitting.expect_walk(edit self, moves: [Text]) {
  @process.type_text("\r")
  wait(400ms)
  for at, move in moves {
    wait(800ms)
    words = if at == moves.size - 1 { "has left you" } else { move }
    expect @panel().contains("The guide {words}.")
  }
}

// Presses Ctrl-Z. A simulated process doesn't stop itself, so it's stopped as it leaves the screen.
pub fn Sitting.suspend(self, keys_first: Str = "") {
  times_left = @process.terminal_output().count(leave_screen)
  @process.type_text("{keys_first}\x1a")
  for _ in 0..1000 {
    wait(10ms)
    if @process.terminal_output().count(leave_screen) > times_left { return @process.signal(:stop) }
  }

  panic("it didn't suspend")
}

pub fn Sitting.resume(self) {
  @process.signal(:cont)
  wait(250ms)
}

// Returns what was printed on the ordinary screen.
pub fn Sitting.ending(self, status: Int) -> Text {
  expect @process.wait_for_exit(5s) == status
  screens = @process.terminal_output().split_text(leave_screen).list()
  expect screens.size > 1
  screens[screens.size - 1].replace("\r\n", "\n")
}

pub fn Sitting.quit(self, keys_first: Str = "") -> Text {
  @process.type_text("{keys_first}q")
  @ending(0)
}

pub fn Sitting.kill_after(self, time: Duration) {
  wait(time)
  @process.signal(:kill)
  expect @process.wait_for_exit(1s) is not none
}
