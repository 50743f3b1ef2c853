// Stops the built program while thousands of steps are waiting, far more than it can take in the
// time in so large a window.
import tasks
import unix
import /src/save_file { SaveFile }
import ./player as players { Launch, Player }

const waiting_steps = 3_000
const sigterm_number = 15

fn start(launch: Launch) -> Player { Player.start(launch, columns: 480, rows: 135) }

fn rush(edit player: Player, signal: unix.SignalKind, after: Duration) {
  player.wait_until_still()  // It takes no keys until all of its frame has been read.
  player.terminal.add("w".repeat(waiting_steps).bytes)
  _ = tasks.sleep(after)
  _ = Exec.signal(player.child, signal, false)
}

fn steps_saved_in(path: Path) -> Size {
  var file = SaveFile.new(path)
  (file.load() else panic("there's no save")).game.round.walker.steps
}

// This fails without the view's own check for a signal.
fn expect_sigterm_not_to_wait_for_keys() {
  var player = start(:saved_with_seed_7)
  player.press("", "Practice")
  rush(edit player, :term, after: 1s)
  signaled_at = Clock.monotonic()
  ending = player.wait_for_end()
  late = Clock.monotonic() - signaled_at
  steps = steps_saved_in("games/seven")
  Console.print("it ended {late} after SIGTERM, and had taken {steps} steps")
  if ending != :killed(sigterm_number) { panic("it didn't end by the signal") }
  if late > 1s or steps == waiting_steps { panic("it worked through the waiting keys") }

  player = start(:saved_with_seed_7)
  player.press("", "Practice")
  player.wait_until_still()
  if player.sees("⌂") { panic("its steps weren't saved") }
  player.terminal.add("q".bytes)
  _ = player.wait_for_end()
}

fn expect_steps_taken_to_be_saved() {
  var player = start(:saved_with_any_seed)
  player.press("", "Practice")
  for signal in [unix.SignalKind.kill, :term] {
    player.press("c", "Your chalk mark")
    rush(edit player, signal, after: 3s)
    _ = player.wait_for_end()
    player = start(:saved_with_any_seed)
    player.press("", "Five rooms")
  }
}

fn main() {
  expect_sigterm_not_to_wait_for_keys()
  expect_steps_taken_to_be_saved()
}
