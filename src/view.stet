// What the screen shows, and what each key does.
import extra/term_ui as ui
import extra/tui { Key, Run, Style }
import ./app { Action, App }
import ./disk { Scene }
import ./game { Phase, start_distance }
import ./tiling { Side }
import ./walker { Move }

const guide_pace = 800ms
const frame_time = 25ms
const panel_width = 30
const panel_height = 18

const bindings: List<(Key, Action)> = [
  (:up, :move(:forward)),
  (:char('w'), :move(:forward)),
  (:down, :move(:backward)),
  (:char('s'), :move(:backward)),
  (:left, :move(:turn_left)),
  (:char('a'), :move(:turn_left)),
  (:right, :move(:turn_right)),
  (:char('d'), :move(:turn_right)),
  (:char('c'), :chalk),
  (:char(' '), :chalk),
  (:char('h'), :hint),
  (:char('g'), :give_up),
  (:enter, :carry_on),
]

const key_help: List<(Text, Text)> = [
  ("↑ w", "step forward"),
  ("↓ s", "step back"),
  ("← → a d", "turn"),
  ("c Space", "chalk, or rub out"),
  ("h", "spend a hint"),
  ("g", "give up"),
  ("q", "quit"),
]

const brief_key_help: List<(Text, Text)> = [
  ("↑↓", "step"),
  ("←→", "turn"),
  ("c", "chalk"),
  ("h", "hint"),
  ("g", "give up"),
  ("q", "quit"),
]

const heading = Style { color: :yellow, bold: true }
const key_style = Style { color: :cyan, bold: true }

// This runs again after every key or timer, so the state changes only inside a handler.
pub fn show(edit app: App) {
  ui.with_size((columns, rows) => {
    has_room_beside = columns > 2 * rows + panel_width and rows >= panel_height
    if has_room_beside { wide_layout(app, rows) } else { narrow_layout(app) }
  })

  for (key, action) in bindings {
    if ui.is_pressed(key) { app.act(action) }
  }

  if ui.is_pressed(:char('q')) { ui.quit() }
  if app.lag() is not none and ui.every("glide", frame_time) { app.next_frame() }

  // The timer is named after the phase, so that each of the guide's walks begins with a full pause.
  if app.game.round.is_guides_turn() and ui.every(app.game.round.phase.name, guide_pace) {
    app.follow_guide()
  }
}

// The disk has the screen's whole height, and the words are beside it.
fn wide_layout(app: App, rows: Size) {
  ui.row(height: :fill, () => {
    ui.spacer()
    maze_disk(app, :fixed(2 * rows))
    ui.spacer()
    ui.column(width: :fixed(panel_width), gap: 1, () => {
      ui.column(() => {
        ui.label("CURVED SPACE MAZE", style: heading)
        for line in status(app) { ui.label(line) }
      })

      ui.column(height: :fill, () => ui.text(message(app).join("\n\n")))
      ui.column(
        () => for (keys, job) in key_help { ui.styled_text(key_runs(keys.pad_end(9), job)) }
      )
    })

    ui.spacer()
  })
}

// The words have a fixed height, so that the disk doesn't move when they change.
fn narrow_layout(app: App) {
  ui.label(status(app).join("  "), style: heading, align: :center)
  maze_disk(app, :fill)
  ui.column(height: :fixed(3), () => ui.text(message(app).join(" "), align: :center))
  ui.styled_text(
    brief_key_help.flat_map(((keys, job)) => key_runs(keys, " {job} ")),
    align: :center,
  )
}

fn key_runs(keys: Str, job: Str) -> List<Run> {
  [Run { text: keys, style: key_style }, Run { text: job }]
}

fn maze_disk(app: App, width: ui.Length) {
  round = app.game.round
  ui.canvas(width: width, (edit frame) => disk.draw(edit frame, Scene {
    maze: round.walker.maze,
    pose: round.walker.pose,
    chalk: round.chalk,
    hint: round.hint_direction(),
    lag: app.lag(),
  }))
}

fn status(app: App) -> List<Text> {
  round = app.game.round
  if round.phase is :practice { return ["Practice"] }
  [
    "Round {round.number}  Score {app.game.score()}",
    "Steps {round.steps}  Par {start_distance(round.number)}",
    "Hints {round.hints_left()}",
  ]
}

table move_text(move: Move) -> Str {
  :forward    => "steps forward"
  :backward   => "steps back"
  :turn_left  => "turns left"
  :turn_right => "turns right"
}

table direction_text(quarters_right: Side) -> Str {
  0 => "ahead"
  1 => "on your right"
  2 => "behind you"
  _ => "on your left"
}

// Returns what has just happened, if anything, and then what to do.
fn message(app: App) -> List<Text> {
  round = app.game.round
  var sentences = List<Text>()
  if event_text(app) is some(event) { sentences.push(event) }
  if round.hint is some(hint) and round.hint_direction() is some(direction) {
    sentences.push("Take the door {direction_text(direction)}.")
    sentences.push("Home is {hint.steps_home.with_noun("step", "steps")} away.")
  } else {
    sentences.push(task_text(round.phase))
  }

  sentences
}

fn event_text(app: App) -> Text? {
  round = app.game.round
  match (round.phase, app.news) {
    (_, some(:bumped)) => "A wall is in the way."
    (_, some(:out_of_hints)) => "You have no hints left."
    (:practice | :searching, _) if round.chalk.mark_in(round.walker.pose.room) is some(mark) =>
      "Your chalk mark {mark.letter()} is here."
    (:practice, _) => "Five rooms meet at each pillar. Try circling one! The gold room is home."
    (:found, _) => "Home in {round.steps} steps! You earn {round.points().with_noun("point")}."
    (:lost, _) => "The guide has led you home."
    (:searching, some(:guide_moved(_))) => "The guide has left you."
    (_, some(:guide_moved(move))) => "The guide {move_text(move)}."
    (_, none) => none
  }
}

table task_text(phase: Phase) -> Str {
  :practice          => "Press Enter to be led away."
  :led_out           => "Remember the way."
  :searching         => "Find your way home."
  :found             => "Press Enter to go farther out."
  :led_home or :lost => "Press Enter to try the same distance in a new maze."
}
