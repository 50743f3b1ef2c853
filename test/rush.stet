// Stops the built program while thousands of steps are waiting, far more than it can take in the
// time in so large a window. Those that it has taken have to be saved.
import tasks
import unix
import ./player as players { Player }

fn main() {
  var player = Player.start(:saved_with_any_seed, columns: 480, rows: 135)
  player.press("", "Practice")
  for signal in [unix.SignalKind.kill, :term] {
    player.press("c", "Your chalk mark")
    player.wait_until_still()  // It takes no keys until all of its frame has been read.
    player.terminal.add("w".repeat(3_000).bytes)
    _ = tasks.sleep(3s)
    _ = Exec.signal(player.child, signal, false)
    _ = player.wait_for_end()
    player = Player.start(:saved_with_any_seed, columns: 480, rows: 135)
    player.press("", "Five rooms")
  }
}
