// Retrying a round, as a player sees it.
import ../helpers/cells { cells_in, disk_bounds }
import ../helpers/moments { moments_of, saved_game, saved_moments_of }
import ../helpers/play { Playable }
import ../helpers/player as players { Player, frame_of, guide_pace, outcome }
import ../helpers/seed_7

fn Player.retry(edit self) {
  _ = @press("r")
  _ = @watch_guide()
}

test "r takes the points back and repeats the walk, and the short way then earns more" {
  var player = Player.new(seed: 7)
  opening = player.press("\r")
  _ = player.watch_guide()
  player.finish_glide()
  left_alone = cells_in(player.frame())
  player.expect_after(seed_7.round_1_detour, ["Home in 6 steps! You earn 66 points.", "retry"])
  player.expect_after("r", ["Round 1", "Score 0", "Steps 0"])
  expect player.screen() == opening and player.watch_guide() == seed_7.first_walk
  player.finish_glide()
  expect cells_in(player.frame()) == left_alone
  player.expect_after(seed_7.round_1_home, ["Home in 4 steps! You earn 100 points.", "Score 100"])
}

test "a retry that earns less is the one that counts" {
  var player = Player.new(seed: 7)
  player.start_search()
  player.expect_after(seed_7.round_1_home, ["Score 100"])
  player.retry()
  player.expect_after(seed_7.round_1_detour, ["Score 66"])
  player.start_search()
  player.expect_words(["Round 2", "Par 6"])
  player.expect_after(seed_7.round_2_home, ["Score 216"])
}

test "a retry has all its hints and no chalk, and starts again at A" {
  var player = Player.new(seed: 7)
  player.start_search()
  player.expect_after("ddwchdwwaw", ["Score 66", "Hints 2"])
  player.retry()
  player.expect_words(["Hints 3"])
  expect not player.press("ddw").contains("Your chalk")
  player.expect_after("c", ["Your chalk mark A is here."])
  player.expect_after("dwwaw", ["Score 100"])
}

test "round 2 can be retried again and again, and round 3 is unchanged" {
  var player = Player.new(seed: 7)
  player.start_search()
  _ = player.press(seed_7.round_1_home)
  player.start_search()
  player.expect_after(seed_7.round_2_home, ["Score 250"])
  for _ in 0..2 {
    player.retry()
    player.expect_words(["Round 2", "Score 100", "Par 6", "Hints 4"])
    player.expect_after(seed_7.round_2_home, ["Score 250"])
  }

  player.start_search()
  player.expect_after(seed_7.round_3_home, ["Round 3", "Score 450"])
}

test "a retry that's given up earns nothing, and the try in the new maze can be retried" {
  var player = Player.new(seed: 7)
  player.start_search()
  _ = player.press(seed_7.round_1_home)
  player.retry()
  _ = player.press("g")
  player.be_led()
  player.expect_words(["Score 0", "The guide has led you home."])
  led_home = player.screen()
  expect player.press("r") == led_home
  for key in ["\r", "r"] {
    _ = player.press(key)
    expect player.watch_guide() == seed_7.second_try_walk
    player.expect_after(seed_7.second_try_home, ["Score 100"])
  }
}

test "r does nothing in practice, while the guide leads or during a search" {
  var player = Player.new(seed: 7)
  player.expect_after("wcr", ["Your chalk mark A is here."])
  _ = player.press("\r")
  _ = player.wait(guide_pace)
  player.expect_after("r", ["The guide turns right."])
  expect player.watch_guide() == seed_7.first_walk[1..]
  player.expect_after("ddwr", ["Steps 1"])
  player.expect_after("dwwaw", ["Score 100"])
}

test "r works just after a win, and that's just when the screen says retry" {
  for app in moments_of(:practice) + saved_moments_of(:round(each(1, 3)), 0) {
    (before, screen, _) = outcome(app, 'x')
    is_won = before.phase is :found
    expect screen.contains("retry") == is_won
    expect frame_of(app, 80, 24).text().contains("retry") == is_won
    (after, next_screen, _) = outcome(app, 'r')
    if is_won {
      expect after.phase is :led_out
    } else {
      expect (after, next_screen) == (before, screen)
    }
  }
}

test "a retry lowers the score and not the best, and leaves the disk where it was" {
  var player = Player.of(saved_game(), each((80, 24), (30, 16)))
  player.start_search()
  bounds = disk_bounds(player.frame())
  player.expect_after(seed_7.round_1_detour, ["Score 66", "Best 66"])
  for (best, keys, score) in [(66, seed_7.round_1_home, 100), (100, seed_7.round_1_detour, 66)] {
    player.retry()
    player.expect_words(["Score 0", "Best {best}"])
    expect disk_bounds(player.frame()) == bounds
    player.expect_after(keys, ["Score {score}", "Best 100"])
  }
}
