// Plays the built program: a very long wander, whose terminal is closed at the far end, and then a
// round. It's a new maze each time, and everything here has to hold in any of them.
import ./player as players { Player }

// A corridor leads straight ahead from where practice starts.
const long_walk = 1_000

// Walks a hundred steps at a time. The chalk shows when the program has caught up.
fn walk(edit player: Player, key: Str, steps: Int) {
  for _ in 0..steps / 100 {
    player.press(key.repeat(100) + "c", "Your chalk mark")
    player.press("c", "Five rooms")
  }
}

fn wander(edit player: Player) {
  player.press("wc", "Your chalk mark A is here.")
  player.press("w", "Five rooms")
  walk(edit player, "w", long_walk)
  player.press("c", "Your chalk mark L is here.")
  player.change_terminal(:saved_with_any_seed)
  player.press("", "Your chalk mark L is here.")
  walk(edit player, "s", long_walk)
  player.press("s", "Your chalk mark A is here.")
}

// Takes the door that a hint names, and waits for the step to be counted.
fn follow_hint(edit player: Player, step: Int) {
  player.press("h", "Home is {5 - step} steps away.")
  moves = [("ahead", "w"), ("on your right", "dw"), ("behind you", "sdd"), ("on your left", "aw")]
  (_, keys) = moves.first_where(((words, _)) => player.sees("Take the door {words}."))
    else panic("the hint names no door")
  player.press(keys, "Steps {step}")
}

fn play_round(edit player: Player) {
  player.press("\r", "The guide has left you.")
  for step in 1..=3 { follow_hint(edit player, step) }

  player.press("h", "You have no hints left.")
  player.press("g", "The guide has led you home.")
}

fn main() {
  var player = Player.start(:saved_with_any_seed)
  player.press("", "Practice")
  wander(edit player)
  play_round(edit player)
  player.press("q", "Saved round 1, score 0, seed ")
  if player.wait_for_end() is not :exited(0) { panic("it didn't end cleanly") }
}
