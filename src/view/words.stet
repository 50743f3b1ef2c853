// All that the screen says. Where it goes is up to the layout.
import ../app { App }
import ../game { Phase, hint_allowance, par_for_round }
import ../tiling { Side }
import ../walker { Move }

pub const title = "CURVED SPACE MAZE"
pub const not_saved = "Not saved"
pub const too_small_notice = "Enlarge the window to see the maze."
const welcome = "Five rooms meet at each pillar. Try circling one! The gold room is home."

// Some keys, and what they do.
pub type KeyHelp = (Text, Text)

pub const key_help: List<KeyHelp> = [
  ("↑ w", "step forward"),
  ("↓ s", "step back"),
  ("← → a d", "turn"),
  ("c Space", "chalk, or rub out"),
  ("h", "spend a hint"),
  ("g", "give up"),
  ("q", "quit"),
]

pub const brief_key_help: List<KeyHelp> = [
  ("↑↓", "step"),
  ("←→", "turn"),
  ("c", "chalk"),
  ("h", "hint"),
  ("g", "give up"),
  ("q", "quit"),
]

pub const retry_help: KeyHelp = ("r", "retry")

// The status has room kept for this many steps, which is days of holding a key down. A longer count
// is still shown whole, but may take a row from the disk.
const planned_steps = 9_999_999

pub fn status(app: App) -> List<Text> {
  round = app.round()
  status_with(app, score: app.save.game.score(), steps: round.steps, hints: round.hints_left())
}

// Returns the status with each number at its largest for this round.
pub fn longest_status(app: App) -> List<Text> {
  hints = hint_allowance(app.round().number)
  status_with(app, score: app.save.game.perfect_score(), steps: planned_steps, hints: hints)
}

fn status_with(app: App, score: Size, steps: Size, hints: Size) -> List<Text> {
  round = app.round()
  par = par_for_round(round.number)
  var phrases: List<Text> = if round.phase is :practice {
    ["Practice"]
  } else {
    ["Round {round.number}", "Score {score}", "Steps {steps}", "Par {par}", "Hints {hints}"]
  }

  if app.has_save_file { phrases.push("Best {max(app.save.best(), score)}") }
  phrases
}

table move_text(move: Move) -> Str {
  :forward    => "steps forward"
  :backward   => "steps back"
  :turn_left  => "turns left"
  :turn_right => "turns right"
}

table direction_text(quarters_right: Side) -> Str {
  0 => "ahead"
  1 => "on your right"
  2 => "behind you"
  _ => "on your left"
}

// Returns what has just happened, if anything, and then what to do.
pub fn message(app: App) -> List<Text> {
  if app.is_guide_waiting { return ["Press Enter to go on."] }
  round = app.round()
  var sentences = List<Text>()
  if event_text(app) is some(event) { sentences.push(event) }
  if round.hint is some(hint) and round.hint_direction() is some(direction) {
    sentences.push("Take the door {direction_text(direction)}.")
    sentences.push("Home is {hint.steps_home.with_noun("step", "steps")} away.")
  } else {
    sentences.push(task_text(round.phase))
  }

  sentences
}

// Only this message, which opens practice, can be longer than a round's.
pub fn opening_message() -> List<Text> { [welcome, task_text(:practice)] }

fn event_text(app: App) -> Text? {
  round = app.round()
  match (round.phase, app.news) {
    (_, some(:bumped)) => "A wall is in the way."
    (_, some(:out_of_hints)) => "You have no hints left."
    (:practice | :searching, _) if round.chalk.mark_in(round.walker.pose.room) is some(mark) =>
      "Your chalk mark {mark.letter()} is here."
    (:practice, _) => welcome
    (:found, _) => "Home in {round.steps} steps! You earn {round.points().with_noun("point")}."
    (:lost, _) => "The guide has led you home."
    (:searching, some(:guide_moved(_))) => "The guide has left you."
    (_, some(:guide_moved(move))) => "The guide {move_text(move)}."
    (_, none) => none
  }
}

table task_text(phase: Phase) -> Str {
  :practice          => "Press Enter to be led away."
  :led_out           => "Remember the way."
  :searching         => "Find your way home."
  :found             => "Press Enter to go farther, or r to retry."
  :led_home or :lost => "Press Enter to try the same distance in a new maze."
}
