// Plays the view in a Session, which has no terminal and whose time only passes when it's told to.
import extra/term_ui as ui
import extra/tui { Frame }
import ../app { App }
import ../game { Round }
import ../tiling { Pose, Side }
import ../view { State, show }
import ../view/keys { bindings }
import ../walker { Move }
import ./cells { Cell, cells_in, is_disk, player_red, words_in }
import ./play { Playable }

pub const guide_pace = 800ms
pub const enlarge = "Enlarge the window to see the maze."

// These are the arrow keys.
pub const up = "\x1b[A"
pub const down = "\x1b[B"
pub const right = "\x1b[C"
pub const left = "\x1b[D"

pub data Player { state: State, size: (Int, Int), session: ui.Session, has_save_failed: Bool }

pub fn Player.new(size: (Int, Int) = (80, 24), seed: u64 = 1) -> Player {
  Player.of(App.new(seed), size)
}

pub fn Player.of(take app: App, size: (Int, Int), has_save_failed: Bool = false) -> Player {
  Player { state: State.new(app), size, session: ui.Session.new(size), has_save_failed }
}

pub fn Player.round(self) -> Round { @state.app.round() }

pub fn Player.pose(self) -> Pose { @state.app.round().walker.pose }

pub fn Player.frame(edit self) -> Frame {
  (size, has_save_failed) = (@size, @has_save_failed)
  edit state = @state
  @session.render((edit provider) => with ui.View = edit provider {
    show(edit state, size, has_save_failed)
  })
}

pub fn Player.screen(edit self) -> Text { @frame().text() }

pub fn frame_of(app: App, columns: Int, rows: Int, has_save_failed: Bool = false) -> Frame {
  var player = Player.of(app, (columns, rows), has_save_failed)
  player.frame()
}

pub fn Player.press(edit self, keys: Str) -> Text {
  @session.send_keys(keys)
  @screen()
}

// Any number picks one of the game's keys. The view doesn't run until the next frame.
pub fn Player.send_any_key(edit self, choice: u8) {
  @session.send_event(:key(bindings[choice % bindings.size].0, :plain))
}

// Returns the round and the screen that a key leaves, and whether it quit.
pub fn outcome(app: App, key: Char) -> (Round, Text, Bool) {
  var player = Player.of(app, (30, 16))
  screen = player.press("{key}")
  (player.round(), screen, player.session.has_quit())
}

// The view doesn't run until the next frame.
pub fn Player.set_size(edit self, size: (Int, Int)) {
  @size = size
  @session.resize(size)
}

pub fn Player.resize(edit self, size: (Int, Int)) {
  @set_size(size)
  _ = @screen()
}

pub fn Player.wait(edit self, time: Duration) -> Text {
  @session.advance(time)
  @screen()
}

// Unlike `wait`, this lets a timer come round many times.
pub fn Player.idle(edit self, seconds: Size) {
  for _ in 0..5 * seconds { _ = @wait(200ms) }
}

pub fn Player.finish_glide(edit self) {
  while @state.app.lag() is not none { @state.app.next_frame(0s) }
}

pub Player is Playable {
  fn current_round(self) -> read Round { @state.app.round() }

  fn carry_on(edit self) { _ = @press("\r") }

  fn let_guide_move(edit self) { _ = @wait(guide_pace) }

  fn make_move(edit self, move: Move) {
    _ = @press(match move {
      :forward => up
      :backward => down
      :turn_left => left
      :turn_right => right
    })
  }
}

// Returns the words for the move from one pose to the next.
pub fn words_for(before: Pose, after: Pose) -> Str {
  if after == before.turned(1) { return "turns right" }
  if after == before.turned(3) { return "turns left" }
  expect after == before.stepped()
  "steps forward"
}

// Waits until the guide has finished, and returns the moves that it made.
pub fn Player.watch_guide(edit self) -> List<Text> {
  var moves = List<Text>()
  while @round().is_guides_turn() {
    before = @pose()
    _ = @wait(guide_pace)
    moves.push(words_for(before, @pose()))
  }

  moves
}

pub fn Player.expect_words(edit self, phrases: [Str]) {
  words = words_in(@frame())
  for phrase in phrases { expect words.contains(phrase) }
}

pub fn Player.expect_after(edit self, keys: Str, phrases: [Str]) {
  _ = @press(keys)
  @expect_words(phrases)
}

// Returns where the player sees the cells that `is_wanted` picks, once the view is at rest, in
// quarter turns to the right of straight up. Returns none if there are no such cells.
pub fn Player.sees(edit self, is_wanted: fn(Cell) -> Bool) -> Side? {
  @finish_glide()
  cells = cells_in(@frame())
  (player_x, player_y) = middle_of(cells.filter(cell => cell.style.color == player_red))
    else panic("the player isn't drawn")
  (x, y) = try middle_of(cells.filter(cell => is_wanted(cell)))
  (across, above) = (x - player_x, player_y - y)
  if above.abs() > across.abs() {
    if above > 0.0 { 0 } else { 2 }
  } else {
    if across > 0.0 { 1 } else { 3 }
  }
}

// A row counts as two columns.
fn middle_of(cells: [Cell]) -> (F64, F64)? {
  if cells.is_empty() { return none }
  count = F64(cells.size)
  (F64(cells.sum(cell => cell.column)) / count, F64(cells.sum(cell => 2 * cell.row)) / count)
}

pub type Columns = Int where 20 <= it <= 100
pub type Rows = Int where 2 <= it <= 30

// A key may be pressed and the window may change. Up to 1,275 ms then pass.
pub data Spell { size: (Columns, Rows)?, key: u8?, fives_of_ms: u8 }

pub fn Spell.time(self) -> Duration { 5ms * Int(@fives_of_ms) }
