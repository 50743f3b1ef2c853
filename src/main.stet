// curved-maze [--seed N] [--save FILE] [--new]
//
// A game of finding the way home through a hyperbolic maze, which fills the terminal.
import cli
import io
import screen_io { ScreenIo }
import tasks
import terminal
import extra/term_ui as ui
import ./app { App }
import ./autosave { Handover, SavingScreen, Tray }
import ./game { Game }
import ./save { OtherSeed, Save }
import ./save_file { Problem, SaveFile }
import ./view

// Find your way home through a maze where five square rooms meet at every corner.
data Options {
  seed: u64?,       // play the same mazes each time, and save nothing unless --save is given
  save: cli.File?,  // keep the game in FILE, and not in the usual place
  new: Bool,        // replace the saved game with a new one, and keep the best score
}

Options is cli.Cli { seed as "--seed N", save as "--save FILE" }

// How long the program has to finish after a signal such as SIGTERM.
const time_to_stop = 5s

const screen_options = ui.Options { uses_mouse: false }

data NoScreen { reason: LogLine }

// Takes over the terminal, calls `f`, and then puts the terminal back.
fn on_screen<R: Plain>(f: fn(terminal.Screen) -> R fails Problem) -> R {
  (result, received) = terminal.full_screen(time_to_stop, f) catch e {
    match e {
      Problem(problem) => fail problem
      else => fail NoScreen { reason: "{e}" }
    }
  }

  // If a signal stopped the program, it exits by that signal once main has returned.
  if received is some(signal) { Signals.exit_with_signal(signal) }
  result
}

table exit_code(ending: ui.Ending) -> u8 {
  :quit        => 0
  :interrupted => 130  // as a shell reports Ctrl-C
}

fn play_unsaved(seed: u64) -> u8 {
  var state = view.State.new(App.new(seed))
  exit_code(on_screen(screen => with ScreenIo = screen.io() {
    ui.run(edit state, screen_options, (edit draft, edit provider) => with ui.View = edit provider {
      view.show(edit draft, ScreenIo.size())
    })
  }))
}

// `ui.run` only notices a signal once it has taken all the keys that are waiting. That can be
// longer than `time_to_stop`, and the program would then be ended before its last try at saving.
// test/rush.stet shows it.
fn quit_if_signaled() {
  if not tasks.yield_now() { ui.quit() }
}

// Runs the view, and saves beside it. Returns how the view ended, and the game as it was then.
fn run_and_save(start: Save, edit file: SaveFile, screen: terminal.Screen) -> (ui.Ending, Save) {
  first_problem = file.try_to_store(start)

  // If there was no save, another game may have made one since.
  if first_problem is some(problem) and problem is :in_use | :replaced { fail problem }

  with Handover = Tray.new(first_problem) {
    (_, outcome) = tasks.all(
      () => autosave.keep_saving(edit file, start),
      () => {
        var state = view.State.new(App.from_save(start))
        options = ui.Options { ..screen_options, redraw_on: autosave.view_waker }
        ending = with ScreenIo = screen.io() {
          with ScreenIo = SavingScreen {} {
            ui.run(
              edit state,
              options,
              (edit draft, edit provider) => with ui.View = edit provider {
                view.show(edit draft, ScreenIo.size(), has_save_failed: Handover.has_failed())
                Handover.offer(draft.app)
                quit_if_signaled()
              },
            )
          }
        }

        Handover.close()

        // A view that quit because of a signal wasn't quit by the player.
        (if tasks.is_canceled() { ui.Ending.interrupted } else { ending }, state.app.save)
      },
    )

    outcome
  }
}

// Nothing is written until the terminal is ready, so that a start that fails changes nothing.
fn play_saved(options: Options, edit file: SaveFile) -> u8 {
  start = save.opening(file.load(), options.new, options.seed, Random.bytes(8).load_le64(0))
  var last = start
  (ending, last_problem) = on_screen(screen => {
    (ending, reached) = run_and_save(start, edit file, screen)
    last = reached
    (ending, file.try_to_store(last))
  })

  if last_problem is some(problem) {
    Log.line("curved-maze: can't save to {file.name()}: {problem}")
    return if ending is :quit { 1 } else { exit_code(ending) }
  }

  if ending is :quit { Console.print(farewell(last.game)) }
  exit_code(ending)
}

fn farewell(game: Game) -> Text {
  progress: Text = if game.round.phase is :practice {
    "practice"
  } else {
    "round {game.round.number}, score {game.score()}"
  }

  "Saved {progress}, seed {game.seed}. Use --new to start over."
}

fn play(options: Options) -> u8 {
  if options.seed is some(seed) and options.save is none { return play_unsaved(seed) }
  var file = SaveFile.new(options.save?.path() else save_file.usual_path())
  play_saved(options, edit file) catch e {
    reason: LogLine = match e {
      Problem(problem) => "{problem}"
      OtherSeed(other) => "its game has seed {other.seed}, and only --new replaces it"
      NoScreen(failure) => fail failure
    }

    io.report(1, "curved-maze: can't use the save {file.name()}: {reason}")
  }
}

pub fn main() -> u8 {
  options = cli.read<Options>("curved-maze") catch e { return cli.report(e) }
  play(options) catch NoScreen(failure) {
    io.report(1, "curved-maze: can't use the terminal: {failure.reason}")
  }
}
