// curved-maze [--seed N]
//
// A game of finding the way home through a hyperbolic maze, which fills the terminal.
import cli
import io
import screen_io { ScreenIo }
import terminal
import extra/term_ui as ui
import ./app { App }
import ./view

// Find your way home through a maze where five square rooms meet at every corner.
data Options {
  seed: u64?,  // play the same mazes each time
}

Options is cli.Cli { seed as "--seed N" }

// How long the program has to finish after a signal such as SIGTERM.
const time_to_stop = 5s

const screen_options = ui.Options { uses_mouse: false }

// Takes over the terminal, runs the view until it ends, and then puts the terminal back.
fn run_on_screen(edit app: App) -> ui.Ending {
  (ending, received) = terminal.full_screen(time_to_stop, screen => with ScreenIo = screen.io() {
    ui.run(edit app, screen_options, (edit draft, edit provider) => with ui.View = edit provider {
      view.show(edit draft)
    })
  })

  // If a signal stopped the program, it exits by that signal once main has returned.
  if received is some(signal) { Signals.exit_with_signal(signal) }
  ending
}

fn main() -> u8 {
  options = cli.read<Options>("curved-maze") catch e { return cli.report(e) }
  seed = options.seed else Random.bytes(8).load_le64(0)
  var app = App.new(seed)
  ending = run_on_screen(edit app) catch e {
    return io.report(1, "curved-maze: can't use the terminal: {e}")
  }

  match ending {
    :quit => 0
    :interrupted => 130  // as a shell reports Ctrl-C
  }
}
