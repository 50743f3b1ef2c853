// Holds keys down in the largest window that the built program has to keep up with.
import exec
import ./player as players { Player }

const repeat_pace = 1s / 30

// Each of these is a way out and a way back: straight, turning on the spot, round a pillar, with
// chalk, and bumping into a wall.
const walks: List<(Text, Text)> = [
  ("w".repeat(90), "s".repeat(90)),
  ("d".repeat(45), "a".repeat(45)),
  ("wd".repeat(22), "as".repeat(22)),
  ("wc".repeat(22), "cs".repeat(22)),
  ("wdwa" + "wwwda".repeat(9), "dsas"),
]

fn expect_to_keep_up(edit player: Player, keys: Str, pace: Duration) {
  (still, late) = player.hold(keys, pace)
  Console.print("{keys.first_bytes(10)} every {pace}: still for {still}, and at rest after {late}")
  if still > 500ms or late > 1s { panic("it didn't keep up") }
}

fn main() {
  var player = Player.start(is_saved: false, columns: 480, rows: 135)
  player.press("", "quit")
  _ = player.hold("", repeat_pace)
  first = player.picture()

  // Keys that all come at once show what each costs, even on a machine that's fast enough to hide
  // it.
  for pace in [repeat_pace, 0s] {
    for (out, back) in walks {
      expect_to_keep_up(edit player, out, pace)
      if player.picture() == first { panic("it didn't move") }
      expect_to_keep_up(edit player, back, pace)
      if player.picture() != first { panic("it didn't come back to the first screen") }
    }
  }

  player.terminal.add("q".bytes)
  player.read_to_end()
  _ = exec.wait_for_end(player.child)
}
