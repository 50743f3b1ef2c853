// Holds keys down in the largest window that the built program has to keep up with.
import exec
import ./player as players { Player }

const repeat_pace = 1s / 30

fn expect_to_keep_up(edit player: Player, keys: Str, pace: Duration) {
  (still, late) = player.hold(keys, pace)
  Console.print("{keys.first_bytes(10)} every {pace}: still for {still}, and at rest after {late}")
  if still > 500ms or late > 1s { panic("it didn't keep up") }
}

fn main() {
  var player = Player.start(is_saved: false, columns: 480, rows: 135)
  player.press("", "quit")
  _ = player.hold("", repeat_pace)
  first = player.picture()
  expect_to_keep_up(edit player, "w".repeat(90), repeat_pace)
  if player.picture() == first { panic("it didn't move") }
  expect_to_keep_up(edit player, "s".repeat(90), repeat_pace)
  if player.picture() != first { panic("it didn't come back to the first screen") }

  player.terminal.add("q".bytes)
  player.read_to_end()
  _ = exec.wait_for_end(player.child)
}
