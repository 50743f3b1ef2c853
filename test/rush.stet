// Stops the built program while thousands of steps are waiting, far more than it can take in the
// time in so large a window. Those that it has taken have to be saved.
import exec
import tasks
import unix
import ./player as players { Player }

fn main() {
  var player = Player.start(columns: 480, rows: 135)
  player.press("", "Practice")
  for signal in [unix.SignalKind.kill, :term] {
    player.press("c", "Your chalk mark")
    _ = player.hold("", 0s)  // It takes no keys until all of its frame has been read.
    player.terminal.add("w".repeat(3_000).bytes)
    _ = tasks.sleep(3s)
    _ = Exec.signal(player.child, signal, false)
    player.read_to_end()
    _ = exec.wait_for_end(player.child)
    player = Player.start(columns: 480, rows: 135)
    player.press("", "Five rooms")
  }
}
