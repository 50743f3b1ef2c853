// curved-maze [--seed N] [--save FILE] [--new]
//
// A game of finding the way home through a hyperbolic maze, which fills the terminal.
import cli
import io
import screen_io { ScreenIo }
import tasks
import terminal
import extra/term_ui as ui
import ./app { App }
import ./autosave { Handover, SavingScreen, Tray }
import ./save { OtherSeed, Save }
import ./save_file { Problem, SaveFile }
import ./view

// Find your way home through a maze where five square rooms meet at every corner.
data Options {
  seed: u64?,       // play the same mazes each time, and save nothing unless --save is given
  save: cli.File?,  // keep the game in FILE, and not in the usual place
  new: Bool,        // replace the saved game with a new one, and keep the best score
}

Options is cli.Cli { seed as "--seed N", save as "--save FILE" }

// How long the program has to finish after a signal such as SIGTERM.
const time_to_stop = 5s

data NoScreen { reason: LogLine }

// Takes over the terminal, calls `f`, and then puts the terminal back.
fn on_screen<R: Plain>(f: fn(terminal.Screen) -> R fails Problem) -> R {
  (result, received) = terminal.full_screen(time_to_stop, f) catch e {
    match e {
      Problem(problem) => fail problem
      else => fail NoScreen { reason: "{e}" }
    }
  }

  // If a signal stopped the program, it exits by that signal once main has returned.
  if received is some(signal) { Signals.exit_with_signal(signal) }
  result
}

table exit_code(ending: ui.Ending) -> u8 {
  :quit        => 0
  :interrupted => 130  // as a shell reports Ctrl-C
}

// Runs the view until it ends. Returns how it ended, and the game as it was then.
fn run_view(take app: App, screen: terminal.Screen) -> (ui.Ending, Save) {
  var state = view.State.new(app)
  options = ui.Options { uses_mouse: false, redraw_on: autosave.view_waker }
  ending = with ScreenIo = screen.io() {
    with ScreenIo = SavingScreen {} {
      ui.run(edit state, options, (edit draft, edit provider) => with ui.View = edit provider {
        run_pass(edit draft)
      })
    }
  }

  // A view that quit because of a signal wasn't quit by the player.
  (if tasks.is_canceled() { ui.Ending.interrupted } else { ending }, state.app.save)
}

fn run_pass(edit state: view.State) {
  view.show(edit state, ScreenIo.size(), has_save_failed: Handover.has_failed())
  if state.app.has_save_file {
    Handover.offer(state.app)
    quit_if_signaled()
  }
}

// `ui.run` only notices a signal once it has taken all the keys that are waiting. That can be
// longer than `time_to_stop`, and the program would then be ended before its last try at saving.
// test/rush.stet shows it.
fn quit_if_signaled() {
  if not tasks.yield_now() { ui.quit() }
}

fn play_unsaved(seed: u64) -> u8 {
  exit_code(on_screen(screen => with Handover = Tray.without_saver() {
    run_view(App.new(seed), screen).0
  }))
}

// What there is to say once a saved game has left the screen. `round` is none in practice.
data Outcome { ending: ui.Ending, last_problem: Problem?, round: Size?, score: Size, seed: u64 }

// Saves before the view runs, beside it and after it.
fn run_and_save(start: Save, edit file: SaveFile, screen: terminal.Screen) -> Outcome {
  first_problem = file.try_to_store(start)

  // If there was no save, another game may have made one since.
  if first_problem is some(problem) and problem is :in_use | :replaced { fail problem }

  (_, (ending, last)) = with Handover = Tray.new(first_problem) {
    tasks.all(
      () => autosave.keep_saving(edit file, start),
      () => {
        ended = run_view(App.from_save(start), screen)
        Handover.close()
        ended
      },
    )
  }

  game = last.game
  Outcome {
    ending,
    last_problem: file.try_to_store(last),
    round: if game.round.phase is :practice { none } else { game.round.number },
    score: game.score(),
    seed: game.seed,
  }
}

// Nothing is written until the terminal is ready, so that a start that fails changes nothing.
fn play_saved(options: Options, edit file: SaveFile) -> u8 {
  start = save.opening(file.load(), options.new, options.seed, Random.bytes(8).load_le64(0))
  outcome = on_screen(screen => run_and_save(start, edit file, screen))
  if outcome.last_problem is some(problem) {
    Log.line("curved-maze: can't save to {file.name()}: {problem}")
    return if outcome.ending is :quit { 1 } else { exit_code(outcome.ending) }
  }

  if outcome.ending is :quit { Console.print(farewell(outcome)) }
  exit_code(outcome.ending)
}

fn farewell(outcome: Outcome) -> Text {
  progress: Text = if outcome.round is some(number) {
    "round {number}, score {outcome.score}"
  } else {
    "practice"
  }

  "Saved {progress}, seed {outcome.seed}. Use --new to start over."
}

fn play(options: Options) -> u8 {
  if options.seed is some(seed) and options.save is none { return play_unsaved(seed) }
  var file = SaveFile.new(options.save?.path() else save_file.usual_path())
  play_saved(options, edit file) catch e {
    reason: LogLine = match e {
      Problem(problem) => "{problem}"
      OtherSeed(other) => "its game has seed {other.seed}, and only --new replaces it"
      NoScreen(failure) => fail failure
    }

    io.report(1, "curved-maze: can't use the save {file.name()}: {reason}")
  }
}

pub fn main() -> u8 {
  options = cli.read<Options>("curved-maze") catch e { return cli.report(e) }
  play(options) catch NoScreen(failure) {
    io.report(1, "curved-maze: can't use the terminal: {failure.reason}")
  }
}
