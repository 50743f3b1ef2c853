// What the screen shows, and what each key does.
import unicode
import extra/term_ui as ui
import extra/tui { Key, Run, Style }
import ./app { Action, App, frame_time }
import ./disk { Picture, Scene }
import ./game { Phase, hint_allowance, par_for_round }
import ./lines { Line }
import ./tiling { Side }
import ./walker { Move }

const guide_pace = 800ms
const panel_width = 30
const panel_height = 18

// In this many columns, any message of a round fits in this many rows.
const fewest_columns = 30
const round_message_rows = 3

// The status has room kept for this many steps, which is days of holding a key down. A longer count
// is still shown whole, but may take a row from the disk.
const planned_steps = 9_999_999

const too_small_notice = "Enlarge the window to see the maze."
const welcome = "Five rooms meet at each pillar. Try circling one! The gold room is home."

const bindings: List<(Key, Action)> = [
  (:up, :move(:forward)),
  (:char('w'), :move(:forward)),
  (:down, :move(:backward)),
  (:char('s'), :move(:backward)),
  (:left, :move(:turn_left)),
  (:char('a'), :move(:turn_left)),
  (:right, :move(:turn_right)),
  (:char('d'), :move(:turn_right)),
  (:char('c'), :chalk),
  (:char(' '), :chalk),
  (:char('h'), :hint),
  (:char('g'), :give_up),
  (:char('r'), :retry),
  (:enter, :carry_on),
]

const key_help: List<(Text, Text)> = [
  ("↑ w", "step forward"),
  ("↓ s", "step back"),
  ("← → a d", "turn"),
  ("c Space", "chalk, or rub out"),
  ("h", "spend a hint"),
  ("g", "give up"),
  ("q", "quit"),
]

const brief_key_help: List<(Text, Text)> = [
  ("↑↓", "step"),
  ("←→", "turn"),
  ("c", "chalk"),
  ("h", "hint"),
  ("g", "give up"),
  ("q", "quit"),
]

const heading = Style { color: :yellow, bold: true }
const key_style = Style { color: :cyan, bold: true }
const not_saved = Run { text: "Not saved", style: Style { color: :red, bold: true } }

// This runs again after every key or timer, so the state changes only inside a handler. The picture
// is the exception, since it's only a cache.
//
// `size` is the screen's. `ui.with_size` won't do, since after a resize it gives the old size until
// the timers have fired, and the guide could then move unseen.
pub fn show(edit app: App, size: (Int, Int), has_save_failed: Bool = false) {
  warnings: List<Line> = if has_save_failed { [[not_saved]] } else { [] }
  var shown: Frozen<Picture>? = none
  lay_out(app, warnings, size.0, size.1, width => ui.canvas(width: width, (edit frame) => {
    picture = maze_picture(app, frame.columns, frame.rows)
    frame.put_frame(0, 0, picture.frame)
    shown = picture
  }))

  app.keep_picture(shown)

  for (key, action) in bindings {
    if is_pressed_in_any_case(key) { app.act(action) }
  }

  if is_pressed_in_any_case(:char('q')) { ui.quit() }
  if app.lag() is not none and ui.every("glide", frame_time) { app.next_frame(ui.elapsed()) }

  // The timer is named after the phase, so that each of the guide's walks begins with a full pause.
  // It's dropped while the disk is hidden, so there's a full pause after that too.
  if app.picture is not none
      and app.is_guide_leading()
      and ui.every(app.round().phase.name, guide_pace) {
    app.follow_guide()
  }
}

// With Caps Lock on, a letter arrives as its capital.
fn is_pressed_in_any_case(key: Key) -> Bool {
  ui.is_pressed(key) or (key is :char(small) and ui.is_pressed(:char(unicode.upper_char(small))))
}

// Shows the words, and calls `show_disk` with the disk's width if there's room for it.
fn lay_out(app: App, warnings: [Line], columns: Size, rows: Size, show_disk: fn(ui.Length)) {
  has_room_beside = columns > 2 * rows + panel_width and rows >= panel_height
  if has_room_beside {
    wide_layout(app, warnings, rows, show_disk)
  } else {
    narrow_layout(app, warnings, columns, rows, show_disk)
  }
}

// The disk has the screen's whole height, and the words are beside it.
fn wide_layout(app: App, warnings: [Line], rows: Size, show_disk: fn(ui.Length)) {
  ui.row(height: :fill, () => {
    ui.spacer()
    show_disk(:fixed(2 * rows))
    ui.spacer()
    ui.column(width: :fixed(panel_width), gap: 1, () => {
      ui.column(() => {
        title: List<Line> = [[Run { text: "CURVED SPACE MAZE", style: heading }]]
        ui.styled_text((title + warnings).join([Run { text: "  " }]), wraps: false)
        for pair in status(app).chunks(2) { ui.label(pair.join("  ")) }
      })

      ui.column(height: :fill, () => ui.text(message(app).join("\n\n")))
      ui.column(
        () => for (keys, job) in key_help { ui.styled_text(key_runs(keys.pad_end(9), job)) }
      )
    })

    ui.spacer()
  })
}

// The words are above and below the disk. They keep as many rows as they can need in this round, so
// that the disk doesn't move when they change.
fn narrow_layout(app: App, warnings: [Line], columns: Size, rows: Size, show_disk: fn(ui.Length)) {
  status_now = status_lines(status(app), columns)
  message_now = lines.wrapped(message(app).join(" "), columns)
  most_key_rows = key_lines(if app.has_save_file { [[not_saved]] } else { [] }, columns).size
  above = lines.padded(status_now, status_lines(longest_status(app), columns).size)
  below = lines.padded(message_now, most_message_rows(app, columns))
    + lines.padded(key_lines(warnings, columns), most_key_rows)
  spare_rows = rows - above.size - below.size
  notice = lines.wrapped(too_small_notice, columns)
  if spare_rows < notice.size {
    // The message ends by offering a retry, so that's said earlier if it would be cut off.
    is_message_cut = warnings.size + status_now.size + notice.size + message_now.size > rows
    offers: List<Line> = if is_message_cut and app.save.game.can_retry() {
      [key_runs("r", " retry")]
    } else {
      []
    }

    // The notice gets its rows first, and the other words get what's left, from the top down.
    top = copy (warnings + offers + status_now).first_items(max(rows - notice.size, 0))
    show_lines((top + notice + message_now + key_lines([], columns)).first_items(rows))
    return
  }

  has_disk = columns >= fewest_columns and spare_rows >= disk.fewest_rows
  show_lines(above)
  if has_disk { show_disk(:fill) } else { show_lines(lines.centered(notice, spare_rows)) }
  show_lines(below)
}

fn show_lines(shown: [Line]) {
  for line in shown { ui.styled_text(line, wraps: false, align: :center) }
}

fn status_lines(phrases: [Text], columns: Size) -> List<Line> {
  runs: List<Line> = phrases.map(text => [Run { text, style: heading }])
  lines.packed(runs, Run { text: "  ", style: heading }, columns)
}

fn key_lines(warnings: [Line], columns: Size) -> List<Line> {
  phrases = brief_key_help.map(((keys, job)) => key_runs(keys, " {job}"))
  lines.packed(phrases + warnings, Run { text: " " }, columns)
}

// Only the message that opens practice can be longer than a round's.
fn most_message_rows(app: App, columns: Size) -> Size {
  if app.round().phase is not :practice { return round_message_rows }
  max(round_message_rows, lines.wrapped("{welcome} {task_text(:practice)}", columns).size)
}

fn key_runs(keys: Str, job: Str) -> List<Run> {
  [Run { text: keys, style: key_style }, Run { text: job }]
}

// The view runs twice for each key, even if more are waiting, and a large disk takes longer to draw
// than a held key takes to repeat. So the last picture is kept while nothing has changed, and also
// stands for a glide's first frame. A move is then drawn by the glide's timer, and not by its key.
fn maze_picture(app: App, columns: Size, rows: Size) -> Frozen<Picture> {
  round = app.round()
  scene = Scene {
    maze: round.walker.maze,
    pose: round.walker.pose,
    chalk: round.chalk,
    hint: round.hint_direction(),
    lag: app.lag(),
  }

  if app.picture is some(last)
      and (last.frame.columns, last.frame.rows) == (columns, rows)
      and (app.is_glide_starting() or last.scene == scene) {
    return last
  }

  Frozen.of(Picture.new(scene, columns, rows))
}

fn status(app: App) -> List<Text> {
  round = app.round()
  status_with(app, score: app.save.game.score(), steps: round.steps, hints: round.hints_left())
}

// Returns the status with each number at its largest for this round.
fn longest_status(app: App) -> List<Text> {
  hints = hint_allowance(app.round().number)
  status_with(app, score: app.save.game.perfect_score(), steps: planned_steps, hints: hints)
}

fn status_with(app: App, score: Size, steps: Size, hints: Size) -> List<Text> {
  round = app.round()
  par = par_for_round(round.number)
  var phrases: List<Text> = if round.phase is :practice {
    ["Practice"]
  } else {
    ["Round {round.number}", "Score {score}", "Steps {steps}", "Par {par}", "Hints {hints}"]
  }

  if app.has_save_file { phrases.push("Best {max(app.save.best(), score)}") }
  phrases
}

table move_text(move: Move) -> Str {
  :forward    => "steps forward"
  :backward   => "steps back"
  :turn_left  => "turns left"
  :turn_right => "turns right"
}

table direction_text(quarters_right: Side) -> Str {
  0 => "ahead"
  1 => "on your right"
  2 => "behind you"
  _ => "on your left"
}

// Returns what has just happened, if anything, and then what to do.
fn message(app: App) -> List<Text> {
  if app.is_guide_waiting { return ["Press Enter to go on."] }
  round = app.round()
  var sentences = List<Text>()
  if event_text(app) is some(event) { sentences.push(event) }
  if round.hint is some(hint) and round.hint_direction() is some(direction) {
    sentences.push("Take the door {direction_text(direction)}.")
    sentences.push("Home is {hint.steps_home.with_noun("step", "steps")} away.")
  } else {
    sentences.push(task_text(round.phase))
  }

  sentences
}

fn event_text(app: App) -> Text? {
  round = app.round()
  match (round.phase, app.news) {
    (_, some(:bumped)) => "A wall is in the way."
    (_, some(:out_of_hints)) => "You have no hints left."
    (:practice | :searching, _) if round.chalk.mark_in(round.walker.pose.room) is some(mark) =>
      "Your chalk mark {mark.letter()} is here."
    (:practice, _) => welcome
    (:found, _) => "Home in {round.steps} steps! You earn {round.points().with_noun("point")}."
    (:lost, _) => "The guide has led you home."
    (:searching, some(:guide_moved(_))) => "The guide has left you."
    (_, some(:guide_moved(move))) => "The guide {move_text(move)}."
    (_, none) => none
  }
}

table task_text(phase: Phase) -> Str {
  :practice          => "Press Enter to be led away."
  :led_out           => "Remember the way."
  :searching         => "Find your way home."
  :found             => "Press Enter to go farther, or r to retry."
  :led_home or :lost => "Press Enter to try the same distance in a new maze."
}
