// These tests run the real main as processes that share a simulated disk.
import extra/tui
import server/scenarios { HostProcess, main_host, read_file_bytes, wait, write_file }
import ./cells { Cell, cells_in }
import ./main as program

const start = "--save games/S --seed 7"
const go_on = "--save games/S"
const panel_column = 48

fn sittings(scene: fn()) {
  scenarios.run(program.main, autostart: false, settings: ["HOME=/home/me"], scene)
}

// `pane` is a terminal emulator, which has played the first `played` bytes of the output.
type Sitting { process: HostProcess, pane: tui.Pane = tui.Pane.new(80, 24, 0), played: Size = 0 }

fn sit(arguments: Str) -> Sitting {
  process = scenarios.start_command(arguments, has_terminal: true)
  wait(250ms)
  Sitting { process }
}

fn Sitting.cells(edit self) -> List<Cell> {
  output = @process.terminal_output()
  _ = @pane.push(output.bytes[@played..])
  @played = output.size
  cells_in(@pane.frame(0))
}

// Blank cells are left out, since a row may or may not end with some.
fn Sitting.disk(edit self) -> List<Cell> {
  @cells()
    .filter(cell => cell.column < panel_column and (cell.glyph, cell.style) != (' ', tui.Style {}))
}

// Returns the panel's words, with one space between each two.
fn Sitting.panel(edit self) -> Text {
  var text = ""
  for cell in @cells() {
    if cell.column == 0 { text.push(' ') }
    if cell.column >= panel_column { text.push_char(cell.glyph) }
  }

  text.words().list().join(" ")
}

// Types the keys, lets the view come to rest, and expects the words.
fn Sitting.press(edit self, keys: Str, words: Str) {
  @process.type_text(keys)
  wait(250ms)
  expect @panel().contains(words)
}

fn Sitting.wait_for(edit self, words: Str) {
  for _ in 0..40 {
    if @panel().contains(words) { return }
    wait(800ms)
  }

  expect @panel().contains(words)
}

fn Sitting.be_led_out(edit self) {
  @process.type_text("\r")
  @wait_for("The guide has left you.")
}

// Returns what was printed on the ordinary screen.
fn Sitting.ending(self, status: Int) -> Text {
  expect @process.wait_for_exit(5s) == status
  (_, printed) = @process.terminal_output().cut_text("\x1b[?1049l")
  (printed else panic("it kept the screen")).replace("\r\n", "\n")
}

fn Sitting.quit(self, keys_first: Str = "") -> Text {
  @process.type_text("{keys_first}q")
  @ending(0)
}

fn expect_refusal(arguments: Str, reason: Str) {
  before = read_file_bytes("games/S")
  refused = scenarios.run_command(arguments)
  expect refused.exit_code == 1 and refused.stdout == "" and refused.stderr.lines().size == 1
  expect refused.stderr.contains("games/S") and refused.stderr.contains(reason)
  expect read_file_bytes("games/S") == before
}

test "practice goes on with its chalk" with scenarios {
  sittings(() => {
    var first = sit(start)
    first.press("wcwcc", "Practice")
    disk = first.disk()
    expect first.quit() == "Saved practice, seed 7. Use --new to start over.\n"
    var second = sit(go_on)
    expect second.disk() == disk and second.panel().contains("Practice Best 0")
    second.press("wc", "Your chalk mark C is here.")
    second.press("ss", "Your chalk mark A is here.")
  })
}

type Stop = ctrl_c | terminate | hang_up

test "a search goes on with its hint, however the game was stopped" with scenarios {
  set_time_limit(120s)
  stop = each(Stop.all)
  sittings(() => {
    var first = sit(start)
    first.be_led_out()
    first.press("ddwch", "Hints 2")
    match stop {
      :ctrl_c => first.process.type_text("\x03")
      :terminate => first.process.signal(:term)
      :hang_up => first.process.signal(:hup)
    }

    expect first.ending([130, 143, 129][Int(stop)]) == ""
    var second = sit(go_on)
    second.press("", "Steps 1 Par 4 Hints 2 Best 0 Your chalk mark A is here.")
    second.press("", "Take the door on your right. Home is 3 steps away.")
    second.press("h", "Hints 2")
    second.press("dwc", "Your chalk mark B is here.")
    second.press("waw", "Best 66 Home in 4 steps! You earn 66 points.")
  })
}

test "the score goes on, and --new keeps the best" with scenarios {
  set_time_limit(120s)
  sittings(() => {
    var first = sit(start)
    first.be_led_out()
    first.press("ddwdwwaw", "Score 100")
    expect first.quit() == "Saved round 1, score 100, seed 7. Use --new to start over.\n"
    var second = sit(go_on)
    second.press("", "Score 100")
    second.be_led_out()
    second.press("ddwwawawww", "Score 250 Steps 6 Par 6 Hints 4 Best 250")
    _ = second.quit()
    var third = sit("{start} --new")
    third.press("", "Practice Best 250")
    third.be_led_out()
    third.press("ddwdwwaw", "Score 100 Steps 4 Par 4 Hints 3 Best 250")
    _ = third.quit()
    expect not sit("{go_on} --new").quit().contains("seed 7.")
    var last = sit(go_on)
    last.press("", "Practice Best 250")
  })
}

// Presses Enter, and expects what the guide says after each of its moves.
fn Sitting.expect_walk(edit self, moves: [Str]) {
  @process.type_text("\r")
  wait(400ms)
  for move in moves {
    wait(800ms)
    expect @panel().contains("The guide {move}.")
  }
}

test "the guide waits where it was, on the way out and on the way home" with scenarios {
  set_time_limit(120s)
  (left, right, step) = ("turns left", "turns right", "steps forward")
  sittings(() => {
    var first = sit(start)
    first.press("\r", "Remember the way.")
    var steps = 0
    while steps < 2 {
      wait(800ms)
      if first.panel().contains(step) { steps += 1 }
    }

    wait(400ms)
    disk = first.disk()
    _ = first.quit()
    var second = sit(go_on)
    wait(3s)
    expect second.disk() == disk and second.panel().contains("Press Enter to go on.")
    second.expect_walk([left, step, right, step, left, "has left you"])
    _ = second.quit("g")
    var third = sit(go_on)
    third.press("", "Press Enter to go on.")
    third.press("\r", "Score 0")
    third.wait_for("The guide has led you home.")
    third.press("", "Score 0")
    third.expect_walk([right, step, right, step, right, step, step, right, "has left you"])
  })
}

test "a save that's in use or has another seed is refused, and a failed start changes nothing"
    with scenarios {
  sittings(() => {
    expect scenarios.run_command(start).exit_code == 1
    expect not main_host().edit_disk(disk => disk.is_folder("games"))
    var first = sit(start)
    first.press("wc", "Your chalk mark A is here.")
    wait(2s)
    for arguments in [go_on, "{go_on} --new"] { expect_refusal(arguments, "another game") }
    _ = first.quit()
    before = read_file_bytes("games/S")
    expect_refusal("{go_on} --seed 8", "seed 7")
    expect scenarios.run_command("{go_on} --new").exit_code == 1
    expect read_file_bytes("games/S") == before
    var last = sit(start)
    last.press("", "Your chalk mark A is here.")
  })
}

test "a file that isn't a whole save is refused, even with --new" with scenarios {
  sittings(() => {
    _ = sit(start).quit("wc")
    good = read_file_bytes("games/S") else panic("nothing was saved")
    var flipped = copy good
    flipped[good.size / 2] ^= 1
    for (contents, reason) in [
      (List<u8>(), "empty"),
      (copy "shopping list".bytes, "isn't a saved game"),
      (copy good[..good.size / 2], "cut short"),
      (flipped, "altered"),
    ] {
      write_file("games/S", contents)
      for arguments in [go_on, "{go_on} --new"] { expect_refusal(arguments, reason) }
    }
  })
}

test "with no options the game is saved, and its seed alone plays that maze and saves nothing"
    with scenarios {
  sittings(() => {
    var first = sit("")
    first.press("c", "Best 0")
    disk = first.disk()
    line = first.quit()
    seed = line.trim_prefix("Saved practice, seed ").cut('.').0
    files = main_host().edit_disk(machine => machine.files)
    for arguments in ["--seed {seed}", "--seed {seed} --new"] {
      var friend = sit(arguments)
      friend.press("c", "Your chalk mark A is here.")
      expect friend.disk() == disk and not friend.panel().contains("Best")
      expect friend.quit("w") == "" and main_host().edit_disk(machine => machine.files) == files
    }

    var again = sit("")
    expect again.disk() == disk and again.panel().contains("Your chalk mark A is here.")
  })
}
