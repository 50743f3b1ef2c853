// What the screen says as a game goes on.
import ../helpers/moments { saved_game }
import ../helpers/play { Playable }
import ../helpers/player as players { Player, up }

test "the first screen says how to play, on a wide terminal or a narrow one" {
  var player =
    Player.new(each((80, 24), (60, 30), (50, 24), (80, 14), (80, 18), (100, 50), (200, 50)))
  screen = player.screen()
  for words in ["Practice", "Five rooms", "Enter", "away.", "step", "turn", "quit"] {
    expect screen.contains(words)
  }
}

test "the panel says what each key does" {
  var player = Player.new()
  screen = player.screen().words().list().join(" ")
  for help in [
    "↑ w step forward", "↓ s step back", "← → a d turn", "c Space chalk", "h spend a hint",
    "g give up", "q quit",
  ] {
    expect screen.contains(help)
  }
}

test "walking into a wall says so" {
  var player = Player.new()
  player.start_search()
  while player.round().walker.maze.is_open(player.pose()) { _ = player.press(up) }

  before = player.round()
  expect player.press(up).contains("A wall is in the way.") and player.round() == before
}

test "chalk is found again by the long way round a pillar, and can be rubbed out" {
  var player = Player.new()
  expect player.press("wc").contains("Your chalk mark A is here.")
  for _ in 0..4 { expect not player.press("dw").contains("Your chalk") }
  expect player.press("dw").contains("Your chalk mark A is here.")
  expect not player.press(" ").contains("Your chalk")
  expect player.press("c").contains("Your chalk mark B is here.")
}

test "chalk works in a round too, and its letters start again after Z" {
  var player = Player.new((40, 16))
  player.start_search()
  for letter in "ABCDEFGHIJKLMNOPQRSTUVWXYZA".chars {
    expect player.press("c").contains("Your chalk mark {letter} is here.")
    expect not player.press("c").contains("Your chalk")
  }
}

test "a round starts with no chalk" {
  var player = Player.new()
  _ = player.press("c\r")
  expect player.round().chalk.mark_in(player.pose().room) is none
}

test "doing what each hint says is a shortest route" {
  var player = Player.new(seed: u64(each(1..=5)))
  player.start_search()
  for distance in ["4 steps", "3 steps", "2 steps"] {
    _ = player.press("a".repeat(each(0, 1)))
    screen = player.press("h")
    expect screen.contains(distance)
    keys = [("door ahead", "w"), ("your right", "dw"), ("behind you", "s"), ("your left", "aw")]
    for (phrase, typed) in keys {
      if screen.contains(phrase) { _ = player.press(typed) }
    }
  }

  expect player.press("h").contains("You have no hints left.")
  player.walk_home()
  expect player.screen().contains("Home in 4 steps!")
}

test "getting home is scored, and Enter starts the next round" {
  var player = Player.new()
  player.win_round()
  expect player.screen().contains("Home in 4 steps!")
  screen = player.press("\r")
  expect screen.contains("Round 2  Score 100") and screen.contains("Steps 0  Par 6")
}

test "a later round shows its own hints, steps and points, and the total score" {
  var player = Player.new()
  player.win_round()
  player.start_search()
  expect player.screen().contains("Hints 4") and player.press("h").contains("Hints 3")
  player.walk_home()
  for words in ["Home in 6 steps!", "112", "Round 2  Score 212", "Steps 6  Par 6"] {
    expect player.screen().contains(words)
  }
}

test "a very long way home earns 1 point, and not 1 points" {
  var player = Player.new((70, 12))
  player.start_search()
  _ = player.press("sw".repeat(100))
  player.walk_home()
  expect player.screen().contains("Home in 204 steps! You earn 1 point.")
}

test "the best is the higher of this game's score and an earlier game's" {
  var player = Player.of(saved_game(120), (80, 24))
  expect player.screen().contains("Practice  Best 120")
  for words in ["Hints 3  Best 120", "Hints 4  Best 250"] {
    player.win_round()
    expect player.screen().contains(words)
  }
}
