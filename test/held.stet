// Holds keys down in the largest window that the built program has to keep up with.
import ./player as players { Player }

const repeat_pace = 1s / 30

// This shows up a key that costs too much, even on a fast machine.
const quick_pace = repeat_pace / 3

// Each of these has a way out and a way back: straight, turning on the spot, round a pillar, with
// chalk, and bumping into a wall.
const walks: List<(Text, Text, Duration)> = [
  ("w".repeat(90), "s".repeat(90), repeat_pace),
  ("w".repeat(90), "s".repeat(90), quick_pace),
  ("d".repeat(45), "a".repeat(45), quick_pace),
  ("wd".repeat(22), "as".repeat(22), quick_pace),
  ("wc".repeat(22), "cs".repeat(22), quick_pace),
  ("wdwa" + "wwwda".repeat(9), "dsas", quick_pace),
]

fn expect_to_keep_up(edit player: Player, keys: Str, pace: Duration) {
  (still, late) = player.hold(keys, pace)
  Console.print("{keys.first_bytes(10)} every {pace}: still for {still}, and at rest after {late}")
  if still > 500ms or late > 1s { panic("it didn't keep up") }
}

fn main() {
  var player = Player.start(:unsaved_with_seed_7, columns: 480, rows: 135)
  player.press("", "quit")
  player.wait_until_still()
  first = player.picture()
  for (out, back, pace) in walks {
    expect_to_keep_up(edit player, out, pace)
    if player.picture() == first { panic("it didn't move") }
    expect_to_keep_up(edit player, back, pace)
    if player.picture() != first { panic("it didn't come back to the first screen") }
  }

  player.terminal.add("q".bytes)
  _ = player.wait_for_end()
}
