// curved-maze [--seed N]
//
// A game of finding the way home through a hyperbolic maze, which fills the terminal.
import cli
import io
import screen_io { ScreenIo }
import terminal
import extra/term_ui as ui
import ./maze { Maze }
import ./view
import ./walker { Walker }

// Find your way home through a maze where five square rooms meet at every corner.
data Options {
  seed: u64?,  // play the same mazes each time
}

Options is cli.Cli { seed as "--seed N" }

// How long the program has to finish after a signal such as SIGTERM.
const time_to_stop = 5s

// Takes over the terminal, runs the view until it ends, and then puts the terminal back.
fn run_on_screen(edit walker: Walker) -> ui.Ending {
  (ending, received) = terminal.full_screen(time_to_stop, screen => with ScreenIo = screen.io() {
    ui.run(edit walker, (edit draft, edit provider) => with ui.View = edit provider {
      view.show(edit draft)
    })
  })

  // If a signal stopped the program, it exits by that signal once main has returned.
  if received is some(signal) { Signals.exit_with_signal(signal) }
  ending
}

fn main() -> u8 {
  options = cli.read<Options>("curved-maze") catch e { return cli.report(e) }
  seed = options.seed else Random.bytes(8).load_le64(0)
  var walker = Walker.new(Maze { seed }, 0)
  ending = run_on_screen(edit walker) catch e {
    return io.report(1, "curved-maze: can't use the terminal: {e}")
  }

  match ending {
    :quit => 0
    :interrupted => 130  // as a shell reports Ctrl-C
  }
}
